import ./samples { Small, form_of }

// Every equation among three variables that all of these points satisfy.
fn through(points: [[Small; 3]]) -> Equations {
  combinations_without_error([0, 1, 2, 3].map(variable => {
    errors = points.map(point => if variable == unit { 1 } else { point[variable - 1] })
    Trial { row: Form.of(variable), error: form_of(errors) }
  }))
}

test "two points leave the equations of a line" {
  line = through([[1, 0, 3], [3, 1, 3]])
  expect line.rows == [form_of([1, -1, 2]), form_of([-3, 0, 0, 1])]
  expect line.implies(form_of([-7, -2, 4, 3]))
  expect not line.implies(form_of([-6, -2, 4, 3]))
}

test "with no equations, only 0 = 0 follows" {
  expect Equations.empty().implies(Form.zero())
  expect not Equations.empty().implies(form_of([1]))
  expect not Equations.empty().implies(form_of([0, 1]))
}

test "an equation follows exactly if every point satisfies it" (
  first: [Small; 3],
  second: [Small; 3],
) {
  known = through([first, second])
  for code in 0..625 {
    c = [code % 5 - 2, code / 5 % 5 - 2, code / 25 % 5 - 2, code / 125 - 2]
    is_true = [first, second].all(p => c[0] + c[1] * p[0] + c[2] * p[1] + c[3] * p[2] == 0)
    expect known.implies(form_of(c)) == is_true
  }
}

test "equations are added one at a time, until one contradicts the rest" {
  var known = Equations.empty()
  for form in [form_of([0, 1, 0, -1]), form_of([1, -1, 1]), form_of([2, 0, 2, -2])] {
    known = known.and_zero(form) else panic("the third follows from the others")
  }

  expect known.rows.size == 2 and known.implies(form_of([1, 0, 1, -1]))
  expect known.and_zero(form_of([0, 0, 1, -1])) is none
}
