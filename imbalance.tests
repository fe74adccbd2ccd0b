test "with even weights, imbalance is the widest gap in head count" {
  expect imbalance([7, 4], [1, 1]) == Fraction(3, 1)
  expect imbalance([5, 9, 2, 9], [1, 1, 1, 1]) == Fraction(7, 1)
  expect imbalance([0, 0], [1, 1]) == Fraction(0, 1)
}

test "with uneven weights, each count is divided by its weight" {
  expect imbalance([8, 4], [2, 1]) == Fraction(0, 1)
  expect imbalance([1, 0], [2, 1]) == Fraction(1, 2)
  expect imbalance([1, 1, 3], [3, 2, 4]) == Fraction(5, 12)
}

test "the largest weights don't overflow" {
  most = Int.max_value()
  expect imbalance([1, 1], [most, most - 1]) == Fraction(1, i128(most) * (most - 1))
}
