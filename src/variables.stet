// Numbers a routine's variables. After the unit come the values that its names had on entry, then
// the names themselves, and last the temporaries. An equation gives a later variable in terms of
// earlier ones, so a temporary only appears in equations that are about temporaries. The first of
// those hold the names' lengths.
import ./form { Variable }
import ./linear { Linear }
import ./syntax { Name, Sort }

pub type Variables {
  names: List<Name>,
  positions: Map<Text, Size>,
  kept: Set<Variable> = Set(),
  pub objects: Set<Variable> = Set(),
}
  claim every text, position in @positions {
    @names.get(position) is some(name) and name.text == text
  }

pub fn Variables.new(names: [Name]) -> Variables {
  var positions = Map<Text, Size>()
  for position, name in names { positions[name.text] = position }
  Variables { names: copy names, positions }
}

pub fn Variables.find(self, name: Str) -> Variable? { 1 + @names.size + (try @positions.get(name)) }

pub fn Variables.named(self, name: Str) -> Variable {
  @find(name) else panic("a routine lists every name that it uses")
}

pub fn Variables.details(self, name: Str) -> Name {
  @name_of(@named(name)) else panic("a name's variable has that name")
}

// Where its name is among the routine's, or none if it isn't a name's current value.
pub fn Variables.position(self, variable: Variable) -> Size? {
  if @name_of(variable) is none { none } else { variable - 1 - @names.size }
}

pub fn Variables.sorts_on_entry(self) -> List<Sort> { @names.map(name => name.on_entry) }

// Returns none for a variable that isn't a name's current value.
pub fn Variables.name_of(self, variable: Variable) -> read Name? {
  @names.get(variable - 1 - @names.size)
}

// The variables of the names that pass a test.
pub fn Variables.those(self, is_wanted: fn(Name) -> Bool) -> List<Variable> {
  @names.filter_map(name => if is_wanted(name) { @find(name.text) } else { none })
}

// Sets aside a variable for what an input held on entry, and returns it.
pub fn Variables.keep_on_entry(edit self, input: Variable) -> Variable {
  @kept.add(input)
  @on_entry(input)
}

// The variable that holds what an input held on entry. One that never changes is its own.
pub fn Variables.on_entry(self, input: Variable) -> Variable {
  if @kept.has(input) { input - @names.size } else { input }
}

// Finds a counter by how an equation writes it, which is `x` or, for an input, `old(x)`.
pub fn Variables.find_counter(self, label: Str) -> Variable? {
  // It's the variable that the report writes that way. An input that never changes has both labels.
  claim if result is some(counter) {
    0 < counter < @first_temporary()
      and (label == @label(counter)
        or (label == "old({@label(counter)})" and not @kept.has(counter)))
  }

  old_name = label.strip_prefix("old(")?.strip_suffix(")")
  variable = try @find(old_name else label)
  if @objects.has(variable) { return none }
  if old_name is none { return variable }
  if (try @name_of(variable)).is_input { @on_entry(variable) } else { none }
}

// Whether they're all counters that have values on entry.
pub fn Variables.are_inputs(self, labels: [Text]) -> Bool {
  labels.all(label => @find_counter(label) is some(counter) and @name_of(counter)?.is_input == true)
}

pub fn Variables.first_temporary(self) -> Variable { 1 + 2 * @names.size }

// The variable for the length of what a name holds.
pub fn Variables.length_of(self, variable: Variable) -> Variable {
  require @name_of(variable) is not none

  // It's no counter, and no other name or passing value has it.
  claim @first_temporary() <= result < @first_after_lengths()
  claim @measured_by(result) == @name_of(variable)

  variable + @names.size
}

// The name whose length it is, or none for any other variable.
pub fn Variables.measured_by(self, variable: Variable) -> read Name? {
  @names.get(variable - @first_temporary())
}

pub fn Variables.first_after_lengths(self) -> Variable { @first_temporary() + @names.size }

pub fn Variables.lengths_in(self, value: Linear) -> List<Variable> {
  value.numerator.variables().filter(each => @measured_by(each) is not none)
}

// Whether it's made of lengths, with no other variable, as `2 * len(batch) + 1` is.
pub fn Variables.is_just_lengths(self, value: Linear) -> Bool {
  0 < @lengths_in(value).size == value.numerator.variables().size
}

// How the report writes a variable: by its name, or as old(name) for what that held on entry.
pub spec fn Variables.spelling(self, variable: Variable) -> [u8] {
  (@names.map(name => "old(" + name.text + ")") + @names.map(name => name.text)).get(variable - 1)
    else ""
}

pub fn Variables.label(self, variable: Variable) -> Text {
  require 0 < variable < @first_temporary()
  claim result == @spelling(variable)

  if @name_of(variable) is some(name) { name.text } else { "old({@names[variable - 1].text})" }
}
