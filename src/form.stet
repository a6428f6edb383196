// Sums of variables with whole coefficients of any size. An equation is a form that comes to zero.
part proofs/form

import big { Integer }

pub type Variable = Size

// This variable always stands for the number 1, so its coefficient is a form's constant term.
pub const unit: Variable = 0

pub data Term { variable: Variable, coefficient: Integer }

// There's one way to write each form, so `==` compares what they mean.
pub type Form { pub readonly terms: List<Term> }
  where every term in terms { not term.coefficient.is_zero() },
    every i in 1..terms.size { terms[i - 1].variable < terms[i].variable }

// A value for each variable, for claims. To stand for fractions, the values are all multiplied by a
// common denominator, which is then the unit's value.
pub spec data State { values: List<Int> }

pub spec fn State.of(self, variable: Int) -> Int { @values.get(variable) else 0 }

pub spec fn State.differs_only_at(self, other: State, variable: Variable) -> Bool {
  every each: Variable { each == variable or @of(each) == other.of(each) }
}

pub spec fn total(terms: [Term], state: State) -> Int {
  terms.sum(term => term.coefficient.value() * state.of(term.variable))
}

pub spec fn Form.at(self, state: State) -> Int { total(@terms, state) }

pub spec fn Form.is_below(self, limit: Variable) -> Bool {
  every term in @terms { term.variable < limit }
}

// How many of a variable there are in some terms.
pub spec fn weight(terms: [Term], variable: Variable) -> Int {
  terms.sum(term => if term.variable == variable { term.coefficient.value() } else { 0 })
}

pub fn whole(n: Int) -> Integer { Integer.from_int(n) }

pub fn Form.zero() -> Form { Form { terms: [] } }

pub fn Form.of(variable: Variable) -> Form {
  claim every state: State { result.at(state) == state.of(variable) }

  Form { terms: [Term { variable, coefficient: whole(1) }] }
}

pub fn Form.is_zero(self) -> Bool { @terms.is_empty() }

pub fn Form.is_constant(self) -> Bool { @terms.all(term => term.variable == unit) }

pub fn Form.mentions(self, variable: Variable) -> Bool {
  @terms.any(term => term.variable == variable)
}

pub fn Form.coefficient(self, variable: Variable) -> Integer {
  claim result.value() == weight(@terms, variable)

  term = @terms.first_where(each => each.variable == variable) else return whole(0)
  term.coefficient
}

// The variables that it mentions, apart from the unit.
pub fn Form.variables(self) -> List<Variable> {
  claim every term in @terms { term.variable == unit or result.has(term.variable) }

  @terms.map(term => term.variable).filter(variable => variable != unit)
}

// Returns `a_times * a + b_times * b`.
pub fn combine(a_times: Integer, a: Form, b_times: Integer, b: Form) -> Form {
  claim every state: State {
    result.at(state) == a_times.value() * a.at(state) + b_times.value() * b.at(state)
  }

  var terms = List<Term>(), i = 0, j = 0
  while i < a.terms.size or j < b.terms.size {
    invariant is_combination(terms, a_times.value(), a.terms[..i], b_times.value(), b.terms[..j])

    spec before = (terms, a.terms[..i], b.terms[..j])
    variable = if j == b.terms.size {
      a.terms[i].variable
    } else if i == a.terms.size {
      b.terms[j].variable
    } else {
      min(a.terms[i].variable, b.terms[j].variable)
    }

    var coefficient = whole(0)
    spec var from_a = 0
    spec var from_b = 0
    if i < a.terms.size and a.terms[i].variable == variable {
      coefficient = a_times.mul(a.terms[i].coefficient)
      spec from_a = a.terms[i].coefficient.value()
      i += 1
    }

    if j < b.terms.size and b.terms[j].variable == variable {
      coefficient = coefficient.add(b_times.mul(b.terms[j].coefficient))
      spec from_b = b.terms[j].coefficient.value()
      j += 1
    }

    spec amount = coefficient.value()
    if not coefficient.is_zero() { terms.push(Term { variable, coefficient }) }

    // Each of the three lists has grown by some amount of this one variable.
    prove adds(before.1, a.terms[..i], from_a, variable)
    prove adds(before.2, b.terms[..j], from_b, variable)
    prove adds(before.0, terms, amount, variable)
    proof combination_grows(
      before.0,
      terms,
      a_times.value(),
      before.1,
      a.terms[..i],
      from_a,
      b_times.value(),
      before.2,
      b.terms[..j],
      from_b,
      variable,
    )
  }

  Form { terms }
}

pub fn Form.times(self, factor: Integer) -> Form { combine(factor, self, whole(0), Form.zero()) }

// The greatest common divisor of `start` and the coefficients.
pub fn Form.common_factor(self, start: Integer = whole(0)) -> Integer {
  var factor = copy start.magnitude
  for term in @terms { factor = factor.gcd(term.coefficient.magnitude) }
  factor.to_integer()
}

pub fn exact_quotient(number: Integer, factor: Integer) -> Integer {
  claim result.value() * factor.value() == number.value() and factor.value() != 0

  division = number.div_rem_truncated(factor) else panic("a common factor is never zero")
  if not division.remainder.is_zero() { panic("a common factor leaves no remainder") }
  division.quotient
}

pub fn Form.divided_by(self, factor: Integer) -> Form {
  claim @is_zero() or factor.value() != 0
  claim every state: State { result.at(state) * factor.value() == @at(state) } by {
    scaled_total(result.terms, @terms, factor.value(), state)
  }

  terms = @terms.map(term => Term { ..term, coefficient: exact_quotient(term.coefficient, factor) })
  Form { terms }
}

// The same equation with the smallest coefficients, of which the last is positive.
pub fn Form.in_lowest_terms(self) -> Form {
  claim every state: State { (result.at(state) == 0) == (@at(state) == 0) }

  last = @terms.last() else return self
  @divided_by(@common_factor().mul_int(last.coefficient.sign()))
}

// The highest variable that it mentions.
pub fn Form.pivot(self) -> Variable {
  require not @terms.is_empty()

  @terms[@terms.size - 1].variable
}
