test "a fraction is shown and compared in lowest terms" {
  expect "{Fraction(6, 4)} {Fraction(8, 4)} {Fraction(0, 9)}" == "3/2 2 0"
  expect Fraction(6, 4) == Fraction(9, 6) and Fraction(6, 4).to_float() == 1.5
}

test "a limit is met by a fraction that equals it" {
  expect Fraction(4, 2).is_at_most(2) and Fraction(3, 2).is_at_most(2)
  expect not Fraction(5, 2).is_at_most(2) and not Fraction(0, 1).is_at_most(-1)
}

test "fractions of the same value are equal" (numerator: u32, denominator: u32, factor: u32) {
  (top, bottom, times) = (i128(numerator), i128(denominator) + 1, i128(factor) + 1)
  expect Fraction(top * times, bottom * times) == Fraction(top, bottom)
}
