part of dealer

proof fn none_left(left: [Int]) {
  require every places in left { places >= 0 }
  claim if left.sum() == 0 {
    every places in left { places == 0 }
  }
}

// A place that's drawn from the open block follows the recipe, since what's left of that block is
// just what the earlier places leave.
proof fn one_more_draw(before: Dealer, open: Block, place: Place, seed: Seed) {
  spec design = before.design
  spec sizes = design.block_sizes
  spec ticket = seed.drawn(:place, before.places.size + 1, before.category, open.left.sum())

  require place.block == open.number, place.block_size == open.size
  require open.left.size == design.weights.size, 0 <= place.group < open.left.size
  require every group, weight in design.weights {
    (in_block(before.places, open.number, group) + open.left[group]) * design.round_size
      == open.size * weight
  }

  require open.left[..place.group].sum()
    <= ticket
    < open.left[..place.group].sum() + open.left[place.group]
  require (before.places.size > 0 and open == before.block)
    or (sizes.get(seed.drawn(:size, open.number, before.category, sizes.size)) is some(size)
      and size == open.size)

  claim if before.is_drawn_from(seed) {
    are_drawn(before.places + [place], design, before.category, seed)
  }

  if before.is_drawn_from(seed) {
    places = before.places
    prove sizes.get(seed.drawn(:size, open.number, before.category, sizes.size)) is some(size)
        and size == open.size by {
      if places.size > 0 {
        prove is_drawn(
          places[places.size - 1],
          places[..places.size - 1],
          design,
          before.category,
          seed,
        )
      }
    }

    prove open.size % design.round_size == 0
    prove every group, left in open.left {
      left
        == open.size / design.round_size * design.weights[group]
          - in_block(places, open.number, group)
    }

    prove open.left == left_in(open.number, open.size, places, design)
  }
}
