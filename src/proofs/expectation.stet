// An expectation numbers its names in its own way. So each fact is about two states: a routine's,
// and one that has the same values in the expectation's order.
part of expectation

spec data Pairing { variables: Variables, state: State, own: State }

spec fn Pairing.lines_up(self, names: [Text]) -> Bool {
  @own.of(unit) == @state.of(unit) and @state.of(unit) != 0 and every i in 0..names.size {
    @variables.find_counter(names[i]) is some(counter) and @own.of(i + 1) == @state.of(counter)
  }
}

spec fn Pairing.value(self, expression: Expression) -> Ratio {
  value_of(expression, @variables, @state)
}

spec fn Pairing.part(self, first: Expression, rest: [Operation], count: Int) -> Ratio {
  value_after(@value(first), rest, count, @variables, @state)
}

spec fn stands_for(linear: Linear, expression: Expression, names: [Text]) -> Bool {
  every pair: Pairing {
    if pair.lines_up(names) { linear.value_in(pair.own).equals(pair.value(expression)) }
  }
}

spec fn stands_for_part(
  linear: Linear,
  first: Expression,
  rest: [Operation],
  count: Int,
  names: [Text],
) -> Bool {
  every pair: Pairing {
    if pair.lines_up(names) {
      linear.value_in(pair.own).equals(pair.part(first, rest, count))
    }
  }
}

spec fn is_gap_of(gap: Linear, sides: Sides, names: [Text]) -> Bool {
  every pair: Pairing {
    if pair.lines_up(names) {
      gap.value_in(pair.own).equals(difference(sides, pair.variables, pair.state))
    }
  }
}

spec fn is_applied(answer: Linear, a: Linear, operator: Operator, b: Linear) -> Bool {
  every state: State {
    if state.of(unit) != 0 {
      answer.value_in(state).equals(a.value_in(state).apply(operator, b.value_in(state)))
    }
  }
}

proof fn one_more_operation(
  total: Linear,
  earlier: Linear,
  operand: Linear,
  first: Expression,
  rest: [Operation],
  at: Int,
  names: [Text],
) {
  require 0 <= at < rest.size, is_applied(total, earlier, rest[at].operator, operand)
  require stands_for_part(earlier, first, rest, at, names),
    stands_for(operand, rest[at].operand, names)
  claim stands_for_part(total, first, rest, at + 1, names)

  prove every pair: Pairing {
    if pair.lines_up(names) {
      total.value_in(pair.own).equals(pair.part(first, rest, at + 1))
    }
  } by {
    apply_to_equals(
      total.value_in(pair.own),
      rest[at].operator,
      earlier.value_in(pair.own),
      operand.value_in(pair.own),
      pair.part(first, rest, at),
      pair.value(rest[at].operand),
    )
  }
}

proof fn sides_subtract(gap: Linear, left: Linear, right: Linear, sides: Sides, names: [Text]) {
  require is_applied(gap, left, :subtract, right)
  require stands_for(left, sides.left, names), stands_for(right, sides.right, names)
  claim is_gap_of(gap, sides, names)

  prove every pair: Pairing {
    if pair.lines_up(names) {
      gap.value_in(pair.own).equals(difference(sides, pair.variables, pair.state))
    }
  } by {
    apply_to_equals(
      gap.value_in(pair.own),
      :subtract,
      left.value_in(pair.own),
      right.value_in(pair.own),
      pair.value(sides.left),
      pair.value(sides.right),
    )
  }
}

spec fn is_variable(linear: Linear, variable: Variable) -> Bool {
  every state: State { linear.comes_to(state, state.of(variable), 1) }
}

spec fn are_counters(counters: Map<Variable, Linear>, names: [Text], variables: Variables) -> Bool {
  (every each: Variable { counters.has(each) == (1 <= each <= names.size) })
    and every i in 0..names.size {
      variables.find_counter(names[i]) is some(counter)
        and Variable.of(i + 1) is some(own)
        and counters.get(own) is some(linear)
        and is_variable(linear, counter)
    }
}

spec fn source_of(own: Int, names: [Text], variables: Variables) -> Int {
  if names.get(own - 1) is some(name) and variables.find_counter(name) is some(counter) {
    counter
  } else {
    own
  }
}

spec fn renamed(state: State, names: [Text], variables: Variables) -> State {
  opaque

  claim every each: Variable {
    result.of(each) == state.of(source_of(each, names, variables))
  }

  size = max(state.values.size, names.size + 1)
  State { values: range_list(0, size).map(each => state.of(source_of(each, names, variables))) }
}

proof fn renaming_keeps_value(
  gap: Linear,
  expected: Expectation,
  counters: Map<Variable, Linear>,
  variables: Variables,
  state: State,
) {
  require state.of(unit) != 0, are_counters(counters, expected.names, variables)
  require every after: State {
    if every term in expected.gap.numerator.terms {
      is_given(counters, term.variable, state, after)
    } {
      gap.comes_to(state, expected.gap.numerator.at(after), expected.gap.denominator.value())
    }
  }

  claim gap.value_in(state).equals(difference(expected.sides, variables, state))

  own = renamed(state, expected.names, variables)
  prove Pairing { variables, state, own }.lines_up(expected.names)
  prove every each: Variable { is_given(counters, each, state, own) }
  prove gap.value_in(state).equals(expected.gap.value_in(own))
}

proof fn value_ignores(
  expression: Expression,
  variables: Variables,
  a: State,
  b: State,
  temporary: Variable,
) {
  require temporary >= variables.first_temporary(), a.differs_only_at(b, temporary)
  claim value_of(expression, variables, a) == value_of(expression, variables, b)

  if expression is :arithmetic(first, rest) {
    value_ignores(first, variables, a, b, temporary)
    operations_ignore(value_of(first, variables, a), rest, rest.size, variables, a, b, temporary)
  }
}

proof fn operations_ignore(
  start: Ratio,
  operations: [Operation],
  count: Int,
  variables: Variables,
  a: State,
  b: State,
  temporary: Variable,
) {
  require temporary >= variables.first_temporary(), a.differs_only_at(b, temporary)
  claim value_after(start, operations, count, variables, a)
    == value_after(start, operations, count, variables, b)

  if 0 < count <= operations.size {
    operations_ignore(start, operations, count - 1, variables, a, b, temporary)
    value_ignores(operations[count - 1].operand, variables, a, b, temporary)
  }
}

// Changing a temporary changes neither side, so the gap can't mention one.
proof fn gap_has_no_temporary(gap: Linear, sides: Sides, variables: Variables) {
  require every state: State {
    if state.of(unit) != 0 {
      gap.value_in(state).equals(difference(sides, variables, state))
    }
  }

  claim gap.numerator.is_below(variables.first_temporary())

  prove every term in gap.numerator.terms { term.variable < variables.first_temporary() } by {
    if term.variable >= variables.first_temporary() {
      zeros = State { values: [1] }
      changed = adjusted(zeros, 1, term.variable, 1)
      value_ignores(sides.left, variables, changed, zeros, term.variable)
      value_ignores(sides.right, variables, changed, zeros, term.variable)
      equals_passes_on(
        gap.value_in(zeros),
        difference(sides, variables, zeros),
        gap.value_in(changed),
      )
      cancel(gap.denominator.value(), gap.numerator.at(zeros), gap.numerator.at(changed))
      weight_is_coefficient(gap.numerator.terms, term.variable)
      adjusted_total(gap.numerator.terms, zeros, 1, term.variable, 1)
    }
  }
}
