// Linear expressions with exact fractions as coefficients.
part proofs/linear

import big { Integer }
import ./form {
  Form, State, Term, Variable, combine, constant_total, exact_quotient, total, unit,
  weight_is_coefficient, whole,
}
import ./syntax { Operator }

// The numerator and the denominator have no common factor.
pub type Linear { pub readonly numerator: Form, pub readonly denominator: Integer }
  where denominator.sign() > 0

// Says that it comes to `above / below`.
pub spec fn Linear.comes_to(self, state: State, above: Int, below: Int) -> Bool {
  @numerator.at(state) * below == above * @denominator.value()
}

// A fraction, for claims. It's only a number if `below` isn't zero.
pub spec data Ratio { above: Int, below: Int }

pub spec fn Ratio.apply(self, operator: Operator, other: Ratio) -> Ratio {
  below = @below * other.below
  match operator {
    :add => Ratio { above: @above * other.below + other.above * @below, below }
    :subtract => Ratio { above: @above * other.below - other.above * @below, below }
    :multiply => Ratio { above: @above * other.above, below }
    :divide => Ratio { above: @above * other.below, below: @below * other.above }
  }
}

pub spec fn Ratio.equals(self, other: Ratio) -> Bool {
  @below != 0 and other.below != 0 and @above * other.below == other.above * @below
}

pub spec fn Linear.value_in(self, state: State) -> Ratio {
  Ratio { above: @numerator.at(state), below: @denominator.value() * state.of(unit) }
}

pub fn Linear.new(numerator: Form, denominator: Integer) -> Linear {
  require not denominator.is_zero()
  claim every state: State {
    result.comes_to(state, numerator.at(state), denominator.value())
  }

  factor = numerator.common_factor(denominator).mul_int(denominator.sign())
  Linear {
    numerator: numerator.divided_by(factor),
    denominator: exact_quotient(denominator, factor),
  }
}

pub fn Linear.of(variable: Variable) -> Linear {
  claim every state: State { result.comes_to(state, state.of(variable), 1) }
  claim result.denominator.value() == 1

  Linear { numerator: Form.of(variable), denominator: whole(1) }
}

pub fn Linear.fraction(numerator: Integer, denominator: Integer) -> Linear {
  require not denominator.is_zero()
  claim every state: State {
    result.comes_to(state, numerator.value() * state.of(unit), denominator.value())
  }

  Linear(Form.of(unit).times(numerator), denominator)
}

pub fn Linear.plus(self, other: Linear) -> Linear {
  claim every state: State {
    result.comes_to(
      state,
      @numerator.at(state) * other.denominator.value()
        + other.numerator.at(state) * @denominator.value(),
      @denominator.value() * other.denominator.value(),
    )
  }

  @plus_multiple(other, whole(1))
}

pub fn Linear.negated(self) -> Linear {
  claim every state: State {
    result.comes_to(state, -@numerator.at(state), @denominator.value())
  }

  Linear(@numerator, @denominator.neg())
}

pub fn Linear.minus(self, other: Linear) -> Linear {
  claim every state: State {
    result.comes_to(
      state,
      @numerator.at(state) * other.denominator.value()
        - other.numerator.at(state) * @denominator.value(),
      @denominator.value() * other.denominator.value(),
    )
  }

  @plus(other.negated())
}

// Returns none unless one of the two is a constant.
pub fn Linear.times(self, other: Linear) -> Linear? {
  claim (result is not none) == (@numerator.is_constant() or other.numerator.is_constant())
  claim every state: State {
    if result is some(product) {
      product.comes_to(
        state,
        @numerator.at(state) * other.numerator.at(state),
        @denominator.value() * other.denominator.value() * state.of(unit),
      )
    }
  } by {
    constant_total(@numerator.terms)
    constant_total(other.numerator.terms)
  }

  denominator = @denominator.mul(other.denominator)
  if other.numerator.is_constant() {
    Linear(@numerator.times(other.numerator.coefficient(unit)), denominator)
  } else if @numerator.is_constant() {
    Linear(other.numerator.times(@numerator.coefficient(unit)), denominator)
  } else {
    none
  }
}

// Returns none unless the divisor is a constant other than zero.
pub fn Linear.over(self, divisor: Linear) -> Linear? {
  claim (result is not none)
    == (divisor.numerator.is_constant() and not divisor.numerator.is_zero())
  claim every state: State {
    if result is some(quotient) {
      quotient.comes_to(
        state,
        @numerator.at(state) * divisor.denominator.value() * state.of(unit),
        @denominator.value() * divisor.numerator.at(state),
      )
    }
  } by {
    constant_total(divisor.numerator.terms)
  }

  if divisor.numerator.is_zero() or not divisor.numerator.is_constant() { return none }
  Linear(
    @numerator.times(divisor.denominator),
    @denominator.mul(divisor.numerator.coefficient(unit)),
  )
}

// Returns none if the result isn't linear.
pub fn Linear.apply(self, operator: Operator, operand: Linear) -> Linear? {
  claim every state: State {
    if result is some(linear) and state.of(unit) != 0 {
      linear.value_in(state).equals(@value_in(state).apply(operator, operand.value_in(state)))
    }
  } by {
    if result is some(linear) { exact_result(linear, self, operator, operand, state) }
  }

  proof nonzero_constant(operand.numerator)
  match operator {
    :add => @plus(operand)
    :subtract => @minus(operand)
    :multiply => @times(operand)
    :divide => @over(operand)
  }
}

// Says that a variable holds in `after` what `values` gives for it in terms of `before`.
pub spec fn is_given(
  values: Map<Variable, Linear>,
  variable: Variable,
  before: State,
  after: State,
) -> Bool {
  match values.get(variable) {
    some(value) => value.comes_to(before, after.of(variable), 1)
    none => after.of(variable) == before.of(variable)
  }
}

// Puts each of `values` in place of its variable, all at once.
pub fn Linear.given(self, values: Map<Variable, Linear>) -> Linear {
  claim every before: State {
    every after: State {
      if every term in @numerator.terms { is_given(values, term.variable, before, after) } {
        result.comes_to(before, @numerator.at(after), @denominator.value())
      }
    }
  }

  var sum = Linear(Form.zero(), whole(1))
  for at, term in @numerator.terms {
    // The sum is what the terms so far come to, once the values are put in.
    invariant is_total_given(sum, @numerator.terms[..at], values)

    value = values.get(term.variable) else Linear.of(term.variable)
    spec earlier = sum
    sum = sum.plus_multiple(value, term.coefficient)
    proof total_given_grows(earlier, sum, @numerator.terms[..at], term, value, values)
  }

  Linear(sum.numerator, sum.denominator.mul(@denominator))
}

fn Linear.plus_multiple(self, other: Linear, times: Integer) -> Linear {
  claim every state: State {
    result.comes_to(
      state,
      @numerator.at(state) * other.denominator.value()
        + times.value() * other.numerator.at(state) * @denominator.value(),
      @denominator.value() * other.denominator.value(),
    )
  }

  sum = combine(other.denominator, @numerator, @denominator.mul(times), other.numerator)
  Linear(sum, @denominator.mul(other.denominator))
}
