import ./fraction { Fraction }
import ./helpers { first_places, numbered_secret, plan_of }
import ./imbalance { imbalance }

test "every finished block of a 3:2:1 plan has that ratio" (secret_number: Int) {
  places = first_places(Design(plan_of([3, 2, 1], [6, 12, 18])), 60, secret_number)
  var start = 0
  while start < places.size and start + places[start].block_size <= places.size {
    size = places[start].block_size
    counts = [0, 1, 2].map(group => places[start..start + size].count(each => each.group == group))
    expect counts == [size / 2, size / 3, size / 6]
    start += size
  }

  expect start > 60 - 18
}

// Each count is expected to be 500, with a standard deviation of about 20.
test "every order of a block is about equally likely" {
  var orders = Map<List<Int>, Int>()
  for block in first_places(Design(plan_of([1, 1], [4])), 12_000).chunks(4) {
    orders.increment(block.map(place => place.group))
  }

  expect orders.size == 6 and orders.all((_, count) => 420 <= count <= 580)
}

test "every block size is about equally likely" {
  var sizes = Map<Int, Int>()
  for place in first_places(Design(plan_of([1, 1], [2, 4, 6])), 6000) {
    if place.position == 1 { sizes.increment(place.block_size) }
  }

  expect sizes.size == 3 and sizes.all((_, count) => 420 <= count <= 580)
}

test "the largest block costs no more than a small one" {
  most = Int.max_value()
  places = first_places(Design(plan_of([1, 1], [2, most - 1])), 20, each(0..8))
  expect places[19].block_size == most - 1
  expect first_places(Design(plan_of([most - 1, 1], [most])), 3).map(place => place.group)
    == [0, 0, 0]
}

test "the stated bound is the worst imbalance that really occurs" {
  (weights, sizes, bound) = each(([1, 1], [2, 6], 3), ([2, 1], [6, 3], 2), ([4, 6], [5, 10], 2))
  seed = Seed(numbered_secret())
  design = Design(plan_of(weights, sizes))
  var dealer = Dealer(design.ratio, Stream { first_name: "all" }), is_reached = false
  expect design.most_rounds == bound
  for _ in 0..5000 {
    _ = dealer.deal(design, seed)
    now = imbalance(dealer.counts, dealer.ratio.weights)
    expect now.is_at_most(bound)
    if now == Fraction(bound, 1) { is_reached = true }
  }

  expect is_reached
}

test "a block that has begun keeps its size, and the next takes the sizes then in force" {
  seed = Seed(numbered_secret())
  changed_at = each(1..=4)
  var design = Design(plan_of([1, 1], [4]))
  var dealer = Dealer(design.ratio, Stream { first_name: "all" })
  for at in 0..8 {
    if at == changed_at { design.change_sizes([2]) }
    _ = dealer.deal(design, seed)
  }

  expect dealer.places.map(place => place.block_size) == [4, 4, 4, 4, 2, 2, 2, 2]
  expect dealer.places.map(place => place.block) == [1, 1, 1, 1, 2, 2, 3, 3]
}
