// Small forms for tests, written as their coefficients: the constant first, and then each
// variable's.
import ./form { Form, combine, whole }
import ./linear { Linear }

pub type Small = Int where -3 <= it <= 3

pub fn form_of(coefficients: [Int]) -> Form {
  var sum = Form.zero()
  for variable, coefficient in coefficients {
    sum = combine(whole(1), sum, whole(coefficient), Form.of(variable))
  }

  sum
}

pub fn linear_of(coefficients: [Int], denominator: Int = 1) -> Linear {
  Linear(form_of(coefficients), whole(denominator))
}
