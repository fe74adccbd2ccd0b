part of dealer

proof fn none_left(left: [Int]) {
  require every places in left { places >= 0 }
  claim if left.sum() == 0 {
    every places in left { places == 0 }
  }
}

// A place that's drawn from the open block follows the recipe, since what's left of that block is
// just what the earlier places leave.
proof fn one_more_draw(before: Dealer, open: Block, place: Place, seed: Seed) {
  spec ratio = before.ratio
  spec ticket = seed.drawn(:place, before.places.size + 1, before.stream, open.left.sum())

  require place.block == open.number,
    place.block_size == open.size,
    open.size % ratio.round_size == 0
  require open.left.size == ratio.weights.size, 0 <= place.group < open.left.size
  require every group, weight in ratio.weights {
    (in_block(before.places, open.number, group) + open.left[group]) * ratio.round_size
      == open.size * weight
  }

  require open.left[..place.group].sum()
    <= ticket
    < open.left[..place.group].sum() + open.left[place.group]

  claim if before.is_drawn_from(seed) {
    are_drawn(before.places + [place], ratio, before.stream, seed)
  }

  if before.is_drawn_from(seed) {
    places = before.places
    prove every group, left in open.left {
      left
        == open.size / ratio.round_size * ratio.weights[group]
          - in_block(places, open.number, group)
    }

    prove open.left == left_in(open.number, open.size, places, ratio)
  }
}
