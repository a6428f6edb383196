part of form

spec fn is_ascending(terms: [Term]) -> Bool {
  every i in 1..terms.size { terms[i - 1].variable < terms[i].variable }
}

pub proof fn last_is_highest(terms: [Term]) {
  require is_ascending(terms)
  claim every i in 0..terms.size - 1 { terms[i].variable < terms[terms.size - 1].variable }

  if terms.size > 1 { last_is_highest(terms[..terms.size - 1]) }
}

pub proof fn weight_is_coefficient(terms: [Term], variable: Variable) {
  require is_ascending(terms)
  claim if every term in terms { term.variable != variable } { weight(terms, variable) == 0 }
  claim every term in terms {
    if term.variable == variable { weight(terms, variable) == term.coefficient.value() }
  }

  if terms.size > 0 {
    last_is_highest(terms)
    weight_is_coefficient(terms[..terms.size - 1], variable)
  }
}

pub proof fn change_one(terms: [Term], before: State, after: State, variable: Variable) {
  require after.differs_only_at(before, variable)
  claim total(terms, after)
    == total(terms, before) + weight(terms, variable) * (after.of(variable) - before.of(variable))

  if terms.size > 0 { change_one(terms[..terms.size - 1], before, after, variable) }
}

spec fn is_combination(terms: [Term], p: Int, a: [Term], q: Int, b: [Term]) -> Bool {
  every state: State {
    total(terms, state) == p * total(a, state) + q * total(b, state)
  }
}

spec fn adds(before: [Term], after: [Term], amount: Int, variable: Variable) -> Bool {
  every state: State {
    total(after, state) == total(before, state) + amount * state.of(variable)
  }
}

proof fn combination_grows(
  terms: [Term],
  more_terms: [Term],
  p: Int,
  a: [Term],
  more_a: [Term],
  from_a: Int,
  q: Int,
  b: [Term],
  more_b: [Term],
  from_b: Int,
  variable: Variable,
) {
  require is_combination(terms, p, a, q, b)
  require adds(a, more_a, from_a, variable), adds(b, more_b, from_b, variable)
  require adds(terms, more_terms, p * from_a + q * from_b, variable)
  claim is_combination(more_terms, p, more_a, q, more_b)
}

proof fn scaled_total(small: [Term], large: [Term], factor: Int, state: State) {
  require small.size == large.size
  require every i in 0..small.size {
    small[i].variable == large[i].variable
      and small[i].coefficient.value() * factor == large[i].coefficient.value()
  }

  claim total(small, state) * factor == total(large, state)

  if small.size > 0 {
    scaled_total(small[..small.size - 1], large[..large.size - 1], factor, state)
  }
}

pub proof fn constant_total(terms: [Term]) {
  claim every state: State {
    if terms.all(term => term.variable == unit) {
      total(terms, state) == weight(terms, unit) * state.of(unit)
    }
  }

  if terms.size > 0 { constant_total(terms[..terms.size - 1]) }
}

// Multiplies every value by `scale`, and then takes `amount` from one of them.
pub spec fn adjusted(state: State, scale: Int, variable: Variable, amount: Int) -> State {
  opaque

  claim every each: Variable {
    result.of(each) == scale * state.of(each) - if each == variable { amount } else { 0 }
  }

  size = max(state.values.size, variable + 1)
  State {
    values: range_list(0, size)
      .map(each => scale * state.of(each) - if each == variable { amount } else { 0 }),
  }
}

pub proof fn adjusted_total(
  terms: [Term],
  state: State,
  scale: Int,
  variable: Variable,
  amount: Int,
) {
  claim total(terms, adjusted(state, scale, variable, amount))
    == scale * total(terms, state) - weight(terms, variable) * amount

  if terms.size > 0 {
    adjusted_total(terms[..terms.size - 1], state, scale, variable, amount)
  }
}

pub spec fn State.times(self, scale: Int) -> State { adjusted(self, scale, unit, 0) }

pub proof fn multiplied_total(form: Form, state: State, scale: Int) {
  claim form.at(state.times(scale)) == scale * form.at(state)

  adjusted_total(form.terms, state, scale, unit, 0)
}

pub spec fn is_mix(state: State, p: Int, a: State, q: Int, b: State) -> Bool {
  every each: Variable { state.of(each) == p * a.of(each) + q * b.of(each) }
}

pub spec fn mixed(p: Int, a: State, q: Int, b: State) -> State {
  opaque

  claim is_mix(result, p, a, q, b)

  size = max(a.values.size, b.values.size)
  State { values: range_list(0, size).map(each => p * a.of(each) + q * b.of(each)) }
}

pub proof fn mixed_total(terms: [Term], state: State, p: Int, a: State, q: Int, b: State) {
  require is_mix(state, p, a, q, b)
  claim total(terms, state) == p * total(terms, a) + q * total(terms, b)

  if terms.size > 0 { mixed_total(terms[..terms.size - 1], state, p, a, q, b) }
}

pub proof fn zero_total(terms: [Term], state: State) {
  claim if every term in terms { state.of(term.variable) == 0 } { total(terms, state) == 0 }

  if terms.size > 0 { zero_total(terms[..terms.size - 1], state) }
}
