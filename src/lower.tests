// Makes up assignments that give unknown values to counters, and compares the report with a model
// that only keeps track of which value each counter was given last.
import ./tests/helpers { function, report_on, verdicts_in }

type Counter = a | b | c | d

table Source | code: Str {
  call       | "g()"
  product    | "a * b"
  comparison | "c > 1"
  fallback   | "d or 0"
  nothing    | "None"
  choice     | "(g() if n else h())"
}

// A value, and the counters that := gives it to, from left to right.
data Part { source: Source, bound: List<Counter> } where bound.size <= 2

// What stands before one of the = signs. None is an attribute.
type Places = [Counter?; 2]

// Unless it's a pair, only the first part and the first of each two places are used.
data Assignment { targets: List<Places>, parts: [Part; 2], is_pair: Bool } where targets.size <= 4

fn Assignment.width(self) -> Size {
  if @is_pair { 2 } else { 1 }
}

fn Assignment.code(self) -> Text {
  var code = ""
  for places in @targets {
    code.add(places[..@width()].map(place => "{place?.name else "box.total"}").join(", ") + " = ")
  }

  values = @parts[..@width()].map(part => {
    part.bound.map(each => "({each} := ").join("") + part.source.code + ")".repeat(part.bound.size)
  })

  code + values.join(", ")
}

// The position of the part whose value the counter ends with, if it's given one.
fn Assignment.held_by(self, counter: Counter) -> Size? {
  var held: Size? = none
  for i in 0..@width() {
    if @parts[i].bound.has(counter) { held = i }
  }

  for places in @targets {
    for i in 0..@width() {
      if places[i] == counter { held = i }
    }
  }

  held
}

// All the counters that a part's value is given to, from left to right.
fn Assignment.given(self, part: Size) -> List<Counter> {
  @targets.filter_map(places => places[part]) + @parts[part].bound
}

// The assignment is on line 3.
fn verdicts(assignment: Assignment, equations: List<Text>) -> List<Text> {
  source = function("n", "a = b = c = d = n\n{assignment.code()}")
  verdicts_in(report_on(source, ["f"], equations))
}

test "counters are known to be equal exactly if they hold one value" (assignment: Assignment) {
  var equations = List<Text>(), wanted = List<Bool>()
  for x in Counter.all {
    equations.push("{x} == n")
    wanted.push(assignment.held_by(x) is none)
    for y in Counter.all {
      equations.push("{x} == {y}")
      wanted.push(assignment.held_by(x) == assignment.held_by(y))
    }
  }

  expect verdicts(assignment, equations).map(verdict => verdict == "holds") == wanted
}

test "each value has one name in a drift, after its leftmost counter" (assignment: Assignment) {
  names = verdicts(assignment, Counter.all.map(counter => "{counter} == 0"))
  for i, x in Counter.all {
    for j, y in Counter.all {
      expect (names[i] == names[j]) == (assignment.held_by(x) == assignment.held_by(y))
    }

    given = assignment.given(assignment.held_by(x) else continue)
    if Set.of(given).size > 1 {
      expect names[i].starts_with("left - right ends as <{given[0]} from line 3")
    }
  }
}
