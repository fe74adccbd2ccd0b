part proofs/fraction

// An exact number that's at least 0. It's kept in lowest terms, so that `==` compares values.
//
// Its parts are i128s because they come from multiplying a weight by a count or by another weight.
pub type Fraction { pub readonly numerator: i128, pub readonly denominator: i128 }
  claim @numerator >= 0 and @denominator >= 1
  claim is_in_lowest_terms(@numerator, @denominator)

spec fn is_in_lowest_terms(numerator: Int, denominator: Int) -> Bool {
  opaque
  every divisor: i128 {
    if divisor >= 2 { numerator % divisor != 0 or denominator % divisor != 0 }
  }
}

pub Fraction is Equal

pub Fraction is Shown {
  fn text(self) -> Text {
    if @denominator == 1 { "{@numerator}" } else { "{@numerator}/{@denominator}" }
  }
}

pub fn Fraction.new(numerator: i128, denominator: i128) -> Fraction {
  require numerator >= 0, denominator >= 1
  claim result.numerator * denominator == numerator * result.denominator

  divisor = gcd(numerator, denominator)
  proof nothing_more_divides(numerator / divisor, denominator / divisor, divisor)
  Fraction { numerator: numerator / divisor, denominator: denominator / divisor }
}

pub fn Fraction.is_at_most(self, limit: i128) -> Bool {
  claim result == (@numerator <= limit * @denominator)

  whole = @numerator / @denominator
  whole < limit or (whole == limit and @numerator % @denominator == 0)
}

pub fn Fraction.to_float(self) -> F64 { F64(@numerator) / F64(@denominator) }

fn gcd(a: i128, b: i128) -> i128 {
  require a >= 0, b >= 1
  claim result >= 1 and a % result == 0 and b % result == 0
  claim every other: i128 {
    if other >= 1 and a % other == 0 and b % other == 0 { result % other == 0 }
  }

  decreases b

  rest = a % b

  // allow(deep-input): Euclid's algorithm takes fewer than 190 steps on any two i128s.
  if rest == 0 { b } else { gcd(b, rest) }
}
