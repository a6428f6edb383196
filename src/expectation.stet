// An equation that the user expects to hold.
part proofs/expectation

import ./form { State, Term, Variable, adjusted, adjusted_total, unit, weight_is_coefficient }
import ./linear {
  Linear, Ratio, apply_to_equals, cancel, equals_passes_on, is_given, zero_difference,
}
import ./syntax { Expression, Operation, Operator, Python, Sides, Unreadable }
import ./variables { Variables }

// The gap is the left side minus the right. Its variable i + 1 stands for `names[i]`.
pub type Expectation {
  pub readonly text: Text,
  pub readonly names: List<Text>,
  pub readonly sides: ProofOnly<Sides>,
  gap: Linear,
}
  claim is_gap_of(@gap, @sides, @names)

// What an expression comes to in a state of a routine. It's 0/0 unless it's arithmetic on numbers
// and the routine's counters.
pub spec fn value_of(expression: Expression, variables: Variables, state: State) -> Ratio {
  match expression {
    :number(number) => Ratio { above: number.numerator.value(), below: number.denominator.value() }
    :variable(name) if variables.find_counter(name) is some(counter) => Ratio {
      above: state.of(counter),
      below: state.of(unit),
    }
    :arithmetic(first, rest) =>
      value_after(value_of(first, variables, state), rest, rest.size, variables, state)
    else => Ratio { above: 0, below: 0 }
  }
}

// Applies the first `count` operations, from left to right.
spec fn value_after(
  start: Ratio,
  operations: [Operation],
  count: Int,
  variables: Variables,
  state: State,
) -> Ratio {
  if count <= 0 or count > operations.size { return start }
  last = operations[count - 1]
  value_after(start, operations, count - 1, variables, state)
    .apply(last.operator, value_of(last.operand, variables, state))
}

pub spec fn difference(sides: Sides, variables: Variables, state: State) -> Ratio {
  value_of(sides.left, variables, state).apply(:subtract, value_of(sides.right, variables, state))
}

pub spec fn Expectation.is_true_in(self, variables: Variables, state: State) -> Bool {
  value_of(@sides.left, variables, state).equals(value_of(@sides.right, variables, state))
}

pub fn Expectation.parse(text: Str) -> Expectation {
  claim if succeeds {
    any Python.parse_equation(asked) returned parsed { asked == text and result.sides == parsed }
  }

  sides = Python.parse_equation(text)
  var names = List<Text>()
  gap = gap_of(sides, edit names) else fail not_linear()
  Expectation { text: text.words().list().join(" "), names, sides: proof_only(sides), gap }
}

fn not_linear() -> Unreadable {
  Unreadable {
    line: none,
    message: "it has to be linear, in plain names and numbers, or in fields such as self.counted",
  }
}

fn gap_of(sides: Sides, edit names: List<Text>) -> Linear? {
  claim if result is some(gap) { is_gap_of(gap, sides, names) }

  left = try linear_of(sides.left, edit names)
  right = try linear_of(sides.right, edit names)
  gap = try left.apply(:subtract, right)
  proof sides_subtract(gap, left, right, sides, names)
  gap
}

fn linear_of(expression: Expression, edit names: List<Text>) -> Linear? {
  claim (old names).is_prefix_of(names)
  claim if result is some(linear) { stands_for(linear, expression, names) }

  match expression {
    :number(number) => Linear.fraction(number.numerator, number.denominator)
    :variable(name) => {
      names.push_unique(name)
      Linear.of(1 + (names.find(name) else panic("the name was just added")))
    }
    :arithmetic(first, rest) => {
      var total = try linear_of(first, edit names)
      for at, each in rest {
        invariant stands_for_part(total, first, rest, at, names)

        spec earlier = total
        operand = try linear_of(each.operand, edit names)
        total = try total.apply(each.operator, operand)
        proof one_more_operation(total, earlier, operand, first, rest, at, names)
      }

      total
    }
    else => none
  }
}

// The names in it that a routine has no counter for.
pub fn Expectation.missing_from(self, variables: Variables) -> List<Text> {
  @names.filter(name => variables.find_counter(name) is none)
}

// The left side minus the right, in a routine's variables, or none if the routine lacks a counter.
pub fn Expectation.gap_in(self, variables: Variables) -> Linear? {
  claim (result is not none) == every name in @names { variables.find_counter(name) is not none }
  claim if result is some(gap) { gap.numerator.is_below(variables.first_temporary()) }
  claim every state: State {
    if result is some(gap) and state.of(unit) != 0 {
      gap.value_in(state).equals(difference(@sides, variables, state))
    }
  }

  claim every state: State {
    if result is some(gap) and state.of(unit) != 0 {
      (gap.numerator.at(state) == 0) == @is_true_in(variables, state)
    }
  } by {
    if result is some(gap) {
      zero_difference(
        gap.value_in(state),
        value_of(@sides.left, variables, state),
        value_of(@sides.right, variables, state),
      )
    }
  }

  var counters = Map<Variable, Linear>()
  for i, name in @names {
    invariant are_counters(counters, @names[..i], variables)

    counters[i + 1] = Linear.of(try variables.find_counter(name))
  }

  gap = @gap.given(counters)
  prove every state: State {
    if state.of(unit) != 0 {
      gap.value_in(state).equals(difference(@sides, variables, state))
    }
  } by {
    renaming_keeps_value(gap, self, counters, variables, state)
  }

  proof gap_has_no_temporary(gap, @sides, variables)
  gap
}
