part of design

// A divisor of the reduced weights, times the greatest common divisor, would be a greater one.
proof fn nothing_more_divides(weights: [Int], reduced: [Int], greatest: Int) {
  require greatest >= 1,
    weights.size == reduced.size,
    weights.size >= 1,
    1 <= weights[0] <= Int.max_value()
  require every at, weight in weights { weight == reduced[at] * greatest }
  require every other: Int {
    if divides_all(other, weights) { greatest % other == 0 }
  }

  claim is_in_lowest_terms(reduced)

  prove every divisor: Int {
    if divisor >= 2 { not divides_all(divisor, reduced) }
  } by {
    if divides_all(divisor, reduced) { prove divides_all(divisor * greatest, weights) }
  }
}
