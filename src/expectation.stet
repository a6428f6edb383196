// An equation that the user expects to hold.
import ./form { Variable }
import ./linear { Linear }
import ./syntax { Expression, Python, Unreadable }
import ./variables { Variables }

// The gap is the left side minus the right. Its variable i + 1 stands for `names[i]`.
pub type Expectation { pub readonly text: Text, pub readonly names: List<Text>, gap: Linear }

pub fn Expectation.parse(text: Str) -> Expectation {
  sides = Python.parse_equation(text)
  var names = List<Text>()
  left = linear_of(sides.left, edit names) else fail not_linear()
  right = linear_of(sides.right, edit names) else fail not_linear()
  Expectation { text: text.words().list().join(" "), names, gap: left.minus(right) }
}

fn not_linear() -> Unreadable {
  Unreadable { line: none, message: "it has to be linear, in plain names and numbers" }
}

fn linear_of(expression: Expression, edit names: List<Text>) -> Linear? {
  match expression {
    :number(number) => Linear.fraction(number.numerator, number.denominator)
    :variable(name) => {
      names.push_unique(name)
      Linear.of(1 + (names.find(name) else panic("the name was just added")))
    }
    :arithmetic(first, rest) => {
      var total = try linear_of(first, edit names)
      for each in rest {
        total = try total.apply(each.operator, try linear_of(each.operand, edit names))
      }

      total
    }
    else => none
  }
}

// The names in it that a routine has no counter for.
pub fn Expectation.missing_from(self, variables: Variables) -> List<Text> {
  @names.filter(name => variables.find_counter(name) is none)
}

// The left side minus the right, in a routine's variables, or none if the routine lacks a counter.
pub fn Expectation.gap_in(self, variables: Variables) -> Linear? {
  var counters = Map<Variable, Linear>()
  for i, name in @names {
    counters[i + 1] = Linear.of(try variables.find_counter(name))
  }

  @gap.given(counters)
}
