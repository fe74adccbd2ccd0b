part of fraction

// A divisor of both reduced parts, times the greatest common divisor, would be a greater one.
proof fn nothing_more_divides(numerator: Int, denominator: Int, greatest: Int) {
  require greatest >= 1, denominator >= 1, denominator * greatest <= i128.max_value()
  require every other: i128 {
    if other >= 1
        and (numerator * greatest) % other == 0
        and (denominator * greatest) % other == 0 {
      greatest % other == 0
    }
  }

  claim is_in_lowest_terms(numerator, denominator)

  prove every divisor: i128 {
    if divisor >= 2 { numerator % divisor != 0 or denominator % divisor != 0 }
  } by {
    if divisor >= 2 and numerator % divisor == 0 and denominator % divisor == 0 {
      // The product would divide both parts as they were before they were reduced.
      prove (numerator * greatest) % (divisor * greatest) == 0
        and (denominator * greatest) % (divisor * greatest) == 0
    }
  }
}
