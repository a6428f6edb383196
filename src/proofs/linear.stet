part of linear

spec fn is_total_given(sum: Linear, terms: [Term], values: Map<Variable, Linear>) -> Bool {
  every before: State {
    every after: State {
      if every term in terms { is_given(values, term.variable, before, after) } {
        sum.comes_to(before, total(terms, after), 1)
      }
    }
  }
}

proof fn total_given_grows(
  earlier: Linear,
  sum: Linear,
  done: [Term],
  term: Term,
  value: Linear,
  values: Map<Variable, Linear>,
) {
  require is_total_given(earlier, done, values)
  require match values.get(term.variable) {
    some(given) => given == value
    none => every state: State { value.comes_to(state, state.of(term.variable), 1) }
  }

  require every state: State {
    sum.comes_to(
      state,
      earlier.numerator.at(state) * value.denominator.value()
        + term.coefficient.value() * value.numerator.at(state) * earlier.denominator.value(),
      earlier.denominator.value() * value.denominator.value(),
    )
  }

  claim is_total_given(sum, done + [term], values)

  prove every before: State {
    every after: State {
      if earlier.comes_to(before, total(done, after), 1)
          and value.comes_to(before, after.of(term.variable), 1) {
        sum.comes_to(
          before,
          total(done, after) + term.coefficient.value() * after.of(term.variable),
          1,
        )
      }
    }
  } by {
    whole_sum(
      sum,
      earlier,
      value,
      term.coefficient.value(),
      before,
      total(done, after),
      after.of(term.variable),
    )
  }
}

proof fn whole_sum(sum: Linear, a: Linear, b: Linear, times: Int, state: State, x: Int, y: Int) {
  claim if a.comes_to(state, x, 1)
      and b.comes_to(state, y, 1)
      and sum.comes_to(
        state,
        a.numerator.at(state) * b.denominator.value()
          + times * b.numerator.at(state) * a.denominator.value(),
        a.denominator.value() * b.denominator.value(),
      ) {
    sum.comes_to(state, x + times * y, 1)
  }

  cancel(
    a.denominator.value() * b.denominator.value(),
    sum.numerator.at(state),
    (x + times * y) * sum.denominator.value(),
  )
}

pub proof fn cancel(factor: Int, a: Int, b: Int) {
  claim if factor != 0 and a * factor == b * factor { a == b }
}

proof fn nonzero_product(a: Int, b: Int) { claim (a * b != 0) == (a != 0 and b != 0) }

proof fn nonzero_constant(form: Form) {
  claim every state: State {
    if form.is_constant() and not form.is_zero() and state.of(unit) != 0 { form.at(state) != 0 }
  }
}

// What each operation claims of its result.
spec fn is_result(answer: Linear, a: Linear, operator: Operator, b: Linear, state: State) -> Bool {
  (x, y) = (a.numerator.at(state), b.numerator.at(state))
  (p, q) = (a.denominator.value(), b.denominator.value())
  match operator {
    :add => answer.comes_to(state, x * q + y * p, p * q)
    :subtract => answer.comes_to(state, x * q - y * p, p * q)
    :multiply => answer.comes_to(state, x * y, p * q * state.of(unit))
    :divide => y != 0 and answer.comes_to(state, x * q * state.of(unit), p * y)
  }
}

proof fn exact_result(answer: Linear, a: Linear, operator: Operator, b: Linear, state: State) {
  claim if state.of(unit) != 0 and is_result(answer, a, operator, b, state) {
    answer.value_in(state).equals(a.value_in(state).apply(operator, b.value_in(state)))
  }

  nonzero_product(answer.denominator.value(), state.of(unit))
  nonzero_product(a.denominator.value(), state.of(unit))
  nonzero_product(b.denominator.value(), state.of(unit))
  nonzero_product(a.value_in(state).below, b.value_in(state).below)
  nonzero_product(a.value_in(state).below, b.value_in(state).above)
}

pub proof fn equals_passes_on(a: Ratio, b: Ratio, c: Ratio) {
  claim if a.equals(b) and b.equals(c) { a.equals(c) }
}

// Arithmetic doesn't depend on how its fractions are written.
pub proof fn apply_to_equals(
  answer: Ratio,
  operator: Operator,
  a: Ratio,
  b: Ratio,
  c: Ratio,
  d: Ratio,
) {
  claim if answer.equals(a.apply(operator, b)) and a.equals(c) and b.equals(d) {
    answer.equals(c.apply(operator, d))
  }

  if answer.equals(a.apply(operator, b)) and a.equals(c) and b.equals(d) {
    prove a.apply(operator, b).equals(c.apply(operator, d)) by { cases operator }
    equals_passes_on(answer, a.apply(operator, b), c.apply(operator, d))
  }
}

pub proof fn zero_difference(gap: Ratio, left: Ratio, right: Ratio) {
  claim if gap.equals(left.apply(:subtract, right)) { (gap.above == 0) == left.equals(right) }
}
