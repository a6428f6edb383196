import ./samples { linear_of }

test "a tenth and two tenths are exactly three tenths" {
  expect linear_of([1], 10).plus(linear_of([2], 10)) == linear_of([3], 10)
}

test "fractions are kept in lowest terms" {
  expect linear_of([1, 1], 2).minus(linear_of([3, -1], 6)) == linear_of([0, 2], 3)
  expect linear_of([2, 4], -6) == linear_of([-1, -2], 3)
  expect linear_of([0, 5], 7).minus(linear_of([0, 5], 7)) == linear_of([])
}

test "only a constant can multiply or divide" {
  x = Linear.of(1)
  expect x.times(linear_of([2], 3)) == linear_of([0, 2], 3)
  expect linear_of([2], 3).times(x) == linear_of([0, 2], 3)
  expect x.over(linear_of([-2], 3)) == linear_of([0, -3], 2)
  expect x.times(x) is none and x.over(x) is none and x.over(linear_of([0])) is none
}

test "numbers outgrow a machine word and come back" {
  huge = Linear.fraction(whole(10).pow(40), whole(7))
  scaled = Linear.of(1).times(huge) else panic("a constant multiplies")
  expect scaled.plus(huge).over(huge) == linear_of([1, 1])
}
