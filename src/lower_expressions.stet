// The edges that expressions and assignments add.
part of lower

// A linear value is in terms of what the variables hold at the builder's current node.
type Value =
  | linear(Linear)
  | items(List<Value>, whole: Variable?)  // A temporary may stand for the tuple or list itself.
  | truth
  | nothing
  | object
  | unknown

fn Builder.assignment(edit self, targets: [Target], expression: Expression) {
  start = @at
  var value = @evaluate(expression, targets)
  read_at = [start, @at]
  if value is :truth | :unknown and targets.all(target => target is :variable(_, _)) {
    // Nothing can come between plain names, so each one copies the one before.
    for i, variable in @variables_among(targets) {
      @store(targets[i], value, read_at)
      value = :linear(Linear.of(variable))
    }
  } else {
    // In `a, b = b, a` and `a = b = a + 1`, one target changes what the next is given.
    if targets.size > 1 or (targets is [only] and bare(only) is :unpack(_)) {
      @hold(edit value, targets)
    }

    for target in targets { @store(target, value, read_at) }
  }

  @release_temporaries()
}

// The target without what happens before and after it.
fn bare(target: Target) -> Target {
  if target is :around(_, inner, _) { inner } else { target }
}

fn Builder.variables_among(self, targets: [Target]) -> List<Variable> {
  targets.filter_map(target => if bare(target) is :variable(name, _) {
    @variables.named(name)
  } else {
    none
  })
}

// The targets that one item goes to, when `targets` are given a sequence of this size.
fn targets_of_item(targets: [Target], index: Size, size: Size) -> List<Target> {
  targets.filter_map(target => {
    if bare(target) is :unpack(parts) and parts.size == size { parts[index] } else { none }
  })
}

fn Builder.store(edit self, target: Target, value: Value, read_at: [Node; 2]) {
  match target {
    :variable(name, origin) => @give(name, value, Giving { origin, read_at })
    :other(expression) => { _ = @evaluate(expression) }
    :around(before, inner, after) => {
      _ = @evaluate(before)
      @store(inner, value, read_at)
      @affect(after)
    }
    :unpack(targets) => if value is :items(items, _) and items.size == targets.size {
      for i, item in items { @store(targets[i], item, read_at) }
    } else {
      @run_other_code()
      for each in targets { @store(each, :unknown, read_at) }
    }
  }
}

fn Builder.give(edit self, name: Str, value: Value, take giving: Giving, targets: [Target] = []) {
  variable = @variables.named(name)
  @set(variable, value, targets)
  @givings[@at] = giving
  if @variables.details(name).is_measured { @act(:forget(@variables.length_of(variable))) }
}

// If the value is on its way to several targets, a drift names it after those.
fn Builder.set(edit self, variable: Variable, value: Value, targets: [Target] = []) {
  if value is :linear(linear) { return @act(:assign(variable, linear)) }
  if value is :items(_, some(whole)) { return @act(:assign(variable, Linear.of(whole))) }
  given_to = @variables_among(targets)
  if given_to.size > 1 { @act(:forget(variable), given_to) } else { @act(:forget(variable)) }
}

// `targets` are the ones that will be given the value, from left to right.
fn Builder.evaluate(edit self, expression: Expression, targets: [Target] = []) -> Value {
  match expression {
    :number(number) => :linear(Linear.fraction(number.numerator, number.denominator))
    :truth(_) => :truth
    :nothing => :nothing
    :unknown => :unknown
    :variable(name) => {
      value: Value = :linear(Linear.of(@variables.named(name)))
      @operate_on(value)
      value
    }
    :field(name, is_key) => {
      variable = @variables.named(name)
      @may_slip_unless_numbers([variable])
      @may_slip_unless_numbers([variable], :missing(is_key))
      :linear(Linear.of(variable))
    }
    :length(name) => {
      length = @variables.length_of(@variables.named(name))
      @may_slip_unless_numbers([length], :exception)  // It can't fail once it has given a number.
      :linear(Linear.of(length))
    }
    :affecting(inner, effects) => {
      value = @evaluate(inner, targets)
      @affect(effects)
      value
    }
    :arithmetic(first, rest) => @arithmetic(first, rest)
    :choice(condition, yes, no) => @choice(condition, yes, no, targets)
    :sequence(items) => :items(@evaluate_all(items, targets), none)
    :object(inner) => {
      _ = @evaluate(inner)
      :object
    }
    :bind(name, value, origin) => {
      all_targets = targets + [Target.variable(name, origin)]
      start = @at
      given = @evaluate(value, all_targets)
      @give(name, given, Giving { origin, read_at: [start, @at] }, all_targets)
      :linear(Linear.of(@variables.named(name)))
    }
    :logic(parts) => {
      for value in @evaluate_all(parts) { @operate_on(value) }
      :truth
    }
    :opaque(parts) => {
      for each in parts { _ = @evaluate(each) }
      @run_other_code()
      :unknown
    }
  }
}

fn Builder.run_other_code(edit self) {
  for name in copy @shared_names { @lose(name) }
  @may_raise()
}

// Other code may have assigned it.
fn Builder.lose(edit self, name: Name) {
  origin = Origin.either([:variable(name.text), :known(name.after_call)])
  @store(:variable(name.text, origin), :unknown, [@at, @at])
}

fn Builder.affect(edit self, effects: [Effect]) {
  for effect in effects {
    match effect {
      :loses(field, unless_private) => {
        @lose(@variables.details(field))
        if not unless_private.is_empty() { @marks[@at] = :unless_private(unless_private) }
      }
      :makes(name) => @mark(:makes(name))
      :exposes(name) => @mark(:exposes(name))
      :resizes(name) => @act(:forget(@variables.length_of(@variables.named(name))))
      :zeroes(field) => {
        zero = Linear.fraction(whole(0), whole(1))
        @store(:variable(field, :known(:number)), :linear(zero), [@at, @at])
      }
    }
  }
}

fn Builder.mark(edit self, take mark: Mark) {
  @act(:skip)
  @marks[@at] = mark
}

// Reads, tests or computes with a value, which fails if it's not the number that it should be.
fn Builder.operate_on(edit self, value: Value) {
  match value {
    :linear(linear) => @may_slip_unless_numbers(linear.numerator.variables())
    :truth => {}
    :items(_, _) | :nothing | :object | :unknown => @may_slip()
  }
}

fn Builder.evaluate_all(
  edit self,
  expressions: [Expression],
  targets: [Target] = [],
) -> List<Value> {
  last_change = expressions.find_last_where(each => may_assign(each)) else 0
  var values = List<Value>()
  for i, expression in expressions {
    values.push(@evaluate(expression, targets_of_item(targets, i, expressions.size)))
    if i < last_change { @hold(edit values[i]) }
  }

  values
}

fn Builder.arithmetic(edit self, first: Expression, rest: [Operation]) -> Value {
  var total = @evaluate(first)
  for operation in rest {
    if may_assign(operation.operand) { @hold(edit total) }
    operand = @evaluate(operation.operand)
    @operate_on(total)
    @operate_on(operand)
    total = if total is :linear(left)
        and operand is :linear(right)
        and left.apply(operation.operator, right) is some(linear) {
      :linear(linear)
    } else {
      @may_slip()  // It may be a division by zero.
      :unknown
    }
  }

  total
}

fn Builder.choice(
  edit self,
  condition: Expression,
  yes: Expression,
  no: Expression,
  targets: [Target],
) -> Value {
  chosen = @new_temporary()
  after = @new_node()
  @operate_on(@evaluate(condition))
  if_not = @split(:condition, condition)
  @set(chosen, @evaluate(yes, targets), targets)
  @fork(after)

  @at = if_not
  @set(chosen, @evaluate(no, targets), targets)
  @join(after)
  :linear(Linear.of(chosen))
}

// Whether evaluating it may change a variable that an earlier value is in terms of.
fn may_assign(expression: Expression) -> Bool {
  match expression {
    :number(_) | :truth(_) | :nothing | :unknown | :variable(_) | :field(_, _) | :length(_) => false
    :bind(_, _, _) | :affecting(_, _) | :opaque(_) => true
    :arithmetic(first, rest) => may_assign(first) or rest.any(each => may_assign(each.operand))
    :choice(condition, yes, no) => may_assign(condition) or may_assign(yes) or may_assign(no)
    :object(inner) => may_assign(inner)
    :sequence(parts) | :logic(parts) => parts.any(each => may_assign(each))
  }
}

// Puts the value in terms of temporaries, which no assignment changes. An unknown value needs one
// if it goes to several names, or each of them would get an unknown of its own.
fn Builder.hold(edit self, edit value: Value, targets: [Target] = []) {
  if edit value is :items(items, _) {
    for i in 0..items.size {
      @hold(edit items[i], targets_of_item(targets, i, items.size))
    }
  }

  needs_temporary = match value {
    :linear(linear) => not linear.numerator.is_constant()
    :truth | :nothing | :unknown | :object | :items(_, _) => @variables_among(targets).size > 1
  }

  if not needs_temporary { return }
  temporary = @new_temporary()
  if value is :nothing | :object | :items(_, _) { @non_numbers.add(temporary) }
  @set(temporary, value, targets)
  value = if value is :items(items, _) {
    :items(items, temporary)
  } else {
    :linear(Linear.of(temporary))
  }
}

fn Builder.new_temporary(edit self) -> Variable {
  @live_temporaries.push(@next_temporary)
  @next_temporary += 1
  @next_temporary - 1
}

// Their equations would otherwise be carried through the rest of the routine.
fn Builder.release_temporaries(edit self) {
  // With a line, a drift would count these among that line's unknown values.
  line = replace(edit @line, none)
  for temporary in replace(edit @live_temporaries, []) { @act(:forget(temporary)) }
  @line = line
}
