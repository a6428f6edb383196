import ./samples { Small, form_of }

test "forms combine coefficient by coefficient" (p: Small, a: [Small; 4], q: Small, b: [Small; 4]) {
  sum = combine(whole(p), form_of(a), whole(q), form_of(b))
  for variable in 0..4 {
    expected = p * a[variable] + q * b[variable]
    expect sum.coefficient(variable) == whole(expected)
    expect sum.mentions(variable) == (expected != 0)
  }
}

test "an equation has one spelling in lowest terms" {
  expect form_of([4, 0, -6]).in_lowest_terms() == form_of([-2, 0, 3])
  expect form_of([-2, 0, 3]).in_lowest_terms() == form_of([-2, 0, 3])
  expect Form.zero().in_lowest_terms() == Form.zero()
}
