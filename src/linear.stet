// Linear expressions with exact fractions as coefficients.
import big { Integer }
import ./form { Form, State, Variable, combine, constant_total, exact_quotient, unit, whole }
import ./syntax { Operator }

// The numerator and the denominator have no common factor.
pub type Linear { pub readonly numerator: Form, pub readonly denominator: Integer }
  where denominator.sign() > 0

// Says that it comes to `above / below`.
spec fn Linear.comes_to(self, state: State, above: Int, below: Int) -> Bool {
  @numerator.at(state) * below == above * @denominator.value()
}

pub fn Linear.new(numerator: Form, denominator: Integer) -> Linear {
  require not denominator.is_zero()
  claim every state: State {
    result.comes_to(state, numerator.at(state), denominator.value())
  }

  factor = numerator.common_factor(denominator).mul_int(denominator.sign())
  Linear {
    numerator: numerator.divided_by(factor),
    denominator: exact_quotient(denominator, factor),
  }
}

pub fn Linear.of(variable: Variable) -> Linear { Linear(Form.of(variable), whole(1)) }

pub fn Linear.fraction(numerator: Integer, denominator: Integer) -> Linear {
  require not denominator.is_zero()

  Linear(Form.of(unit).times(numerator), denominator)
}

pub fn Linear.plus(self, other: Linear) -> Linear {
  claim every state: State {
    result.comes_to(
      state,
      @numerator.at(state) * other.denominator.value()
        + other.numerator.at(state) * @denominator.value(),
      @denominator.value() * other.denominator.value(),
    )
  }

  sum = combine(other.denominator, @numerator, @denominator, other.numerator)
  Linear(sum, @denominator.mul(other.denominator))
}

pub fn Linear.negated(self) -> Linear {
  claim every state: State {
    result.comes_to(state, -@numerator.at(state), @denominator.value())
  }

  Linear(@numerator, @denominator.neg())
}

pub fn Linear.minus(self, other: Linear) -> Linear {
  claim every state: State {
    result.comes_to(
      state,
      @numerator.at(state) * other.denominator.value()
        - other.numerator.at(state) * @denominator.value(),
      @denominator.value() * other.denominator.value(),
    )
  }

  @plus(other.negated())
}

// Returns none unless one of the two is a constant.
pub fn Linear.times(self, other: Linear) -> Linear? {
  claim (result is not none) == (@numerator.is_constant() or other.numerator.is_constant())
  claim every state: State {
    if result is some(product) {
      product.comes_to(
        state,
        @numerator.at(state) * other.numerator.at(state),
        @denominator.value() * other.denominator.value() * state.of(unit),
      )
    }
  } by {
    constant_total(@numerator.terms)
    constant_total(other.numerator.terms)
  }

  denominator = @denominator.mul(other.denominator)
  if other.numerator.is_constant() {
    Linear(@numerator.times(other.numerator.coefficient(unit)), denominator)
  } else if @numerator.is_constant() {
    Linear(other.numerator.times(@numerator.coefficient(unit)), denominator)
  } else {
    none
  }
}

// Returns none unless the divisor is a constant other than zero.
pub fn Linear.over(self, divisor: Linear) -> Linear? {
  claim (result is not none)
    == (divisor.numerator.is_constant() and not divisor.numerator.is_zero())
  claim every state: State {
    if result is some(quotient) {
      quotient.comes_to(
        state,
        @numerator.at(state) * divisor.denominator.value() * state.of(unit),
        @denominator.value() * divisor.numerator.at(state),
      )
    }
  } by {
    constant_total(divisor.numerator.terms)
  }

  if divisor.numerator.is_zero() or not divisor.numerator.is_constant() { return none }
  Linear(
    @numerator.times(divisor.denominator),
    @denominator.mul(divisor.numerator.coefficient(unit)),
  )
}

// Returns none if the result isn't linear.
pub fn Linear.apply(self, operator: Operator, operand: Linear) -> Linear? {
  match operator {
    :add => @plus(operand)
    :subtract => @minus(operand)
    :multiply => @times(operand)
    :divide => @over(operand)
  }
}

// Puts each of `values` in place of its variable, all at once.
pub fn Linear.given(self, values: Map<Variable, Linear>) -> Linear {
  var sum = Linear(Form.zero(), whole(1))
  for term in @numerator.terms {
    value = values.get(term.variable) else Linear.of(term.variable)
    sum = sum.plus(Linear(value.numerator.times(term.coefficient), value.denominator))
  }

  Linear(sum.numerator, sum.denominator.mul(@denominator))
}
