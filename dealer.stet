// Deals one category's places from shuffled blocks.
//
// A block is shuffled as it's dealt: each place is drawn from those that are left, like a ball from
// an urn. That makes every order equally likely, and no future assignment is ever stored.

part proofs/dealer

import ./design { Design, Ratio }
import ./imbalance { is_within, near_shares_are_within }
import ./seed { Seed, Stream }

// A place that has been dealt. The group is an index into the plan's groups, while blocks and the
// positions in them are numbered from 1.
pub data Place {
  group: Int,
  block: Int,
  block_size: Int,
  position: Int,
  // Which of the design's lists of sizes was in force. Its block may have begun under an earlier
  // one.
  size_list: Int,
}

// What a watcher can see of a place, which is nothing of its block.
pub data Outcome { group: Int, size_list: Int }

// The latest block. It has `left[group]` places still to deal for each group.
type Block { number: Int, size: Int, dealt: Int, left: List<Int> }

pub type Dealer {
  pub readonly ratio: Ratio,
  pub readonly stream: Stream,
  pub readonly places: List<Place>,
  // How many places each group has been dealt.
  pub readonly counts: List<Int>,
  // The rounds in all the blocks so far, including the latest.
  rounds: Int,
  block: Block,
}
  // Every finished block has the exact ratio.
  claim every last in @places {
    if last.position == last.block_size {
      every group, weight in @ratio.weights {
        in_block(@places, last.block, group) * @ratio.round_size == last.block_size * weight
      }
    }
  }

  // A block keeps its size, and is finished before the next one starts.
  claim if @places.size > 0 { @places[0].block == 1 and @places[0].position == 1 }
  claim every at in 1..@places.size { comes_next(@places[at - 1], @places[at]) }

  // No group is ever further ahead of another than the latest block has rounds.
  claim @counts.size == @ratio.weights.size
  claim is_within(@latest_rounds(), @counts, @ratio.weights)

  // The counts are those of the places.
  claim every place in @places { 0 <= place.group < @counts.size }
  claim every group, count in @counts { count == @places.count(place => place.group == group) }

  // What's left of the latest block is just what would bring each group to its share.
  claim @block.left.size == @counts.size and every left in @block.left { left >= 0 }
  claim @block.left.sum() == @block.size - @block.dealt
  claim @block.size % @ratio.round_size == 0
  claim every group, weight in @ratio.weights {
    @counts[group] + @block.left[group] == @rounds * weight
  }

  claim every group, weight in @ratio.weights {
    (in_block(@places, @block.number, group) + @block.left[group]) * @ratio.round_size
      == @block.size * weight
  }

  claim every group, weight in @ratio.weights { @block.left[group] <= @latest_rounds() * weight }

  // The latest block is the one that the last place came from.
  claim every place in @places {
    place.block < @block.number
      or (place.block == @block.number
        and place.block_size == @block.size
        and place.position <= @block.dealt)
  }

  claim if @places.last() is some(last) {
    last.block == @block.number and last.position == @block.dealt
  } else {
    @block.number == 0 and @block.size == 0 and @block.dealt == 0
  }

// The rounds in the latest block.
pub spec fn Dealer.latest_rounds(self) -> Int { @block.size / @ratio.round_size }

pub spec fn in_block(places: [Place], block: Int, group: Int) -> Int {
  places.count(place => place.block == block and place.group == group)
}

pub spec fn comes_next(before: Place, after: Place) -> Bool {
  if before.position == before.block_size {
    after.block == before.block + 1 and after.position == 1
  } else {
    after.block == before.block
      and after.block_size == before.block_size
      and after.position == before.position + 1
      and after.position <= after.block_size
  }
}

// Whether a place's block has the size that README.md's recipe draws from this list.
pub spec fn has_drawn_size(place: Place, sizes: [Int], stream: Stream, seed: Seed) -> Bool {
  sizes.get(seed.drawn(:size, place.block, stream, sizes.size)) is some(size)
    and place.block_size == size
}

// Whether every place so far is for the group that this seed gives.
pub spec fn Dealer.is_drawn_from(self, seed: Seed) -> Bool {
  are_drawn(@places, @ratio, @stream, seed)
}

spec fn are_drawn(places: [Place], ratio: Ratio, stream: Stream, seed: Seed) -> Bool {
  opaque
  every at, place in places { is_drawn(place, places[..at], ratio, stream, seed) }
}

// Whether a place is for the group that README.md's recipe gives, after these earlier ones.
spec fn is_drawn(place: Place, earlier: [Place], ratio: Ratio, stream: Stream, seed: Seed) -> Bool {
  opaque
  left = left_in(place.block, place.block_size, earlier, ratio)
  ticket = seed.drawn(:place, earlier.size + 1, stream, left.sum())
  0 <= place.group < left.size
    and left[..place.group].sum() <= ticket < left[..place.group].sum() + left[place.group]
}

// Each group's share of a block, less the places that it has had there.
spec fn left_in(block: Int, size: Int, places: [Place], ratio: Ratio) -> [Int] {
  range_list(0, ratio.weights.size).map(
    group => size / ratio.round_size * (ratio.weights.get(group) else 0)
      - in_block(places, block, group)
  )
}

pub fn Dealer.new(take ratio: Ratio, take stream: Stream) -> Dealer {
  claim result.ratio == old ratio and result.stream == old stream and result.places.size == 0
  claim result.latest_rounds() == 0

  zeros = List.filled(ratio.weights.size, 0)
  block = Block { number: 0, size: 0, dealt: 0, left: zeros }
  Dealer { ratio, stream, places: [], counts: zeros, rounds: 0, block }
}

pub fn Dealer.history(self) -> List<Outcome> {
  claim result.size == @places.size and every at, place in @places {
    result[at].group == place.group and result[at].size_list == place.size_list
  }

  @places.map(place => Outcome { group: place.group, size_list: place.size_list })
}

// Deals the next place, from a new block if the latest one is finished. Only a new block looks at
// the design's sizes.
pub fn Dealer.deal(edit self, design: Design, seed: Seed) -> Place {
  proved require design.ratio == @ratio
  claim @places == old @places + [result] and result.size_list == design.size_lists.size - 1
  claim @ratio == old @ratio and @stream == old @stream
  claim if (old self).is_drawn_from(seed) { @is_drawn_from(seed) }
  claim if result.position == 1 {
    has_drawn_size(result, design.block_sizes(), @stream, seed)
      and @latest_rounds() <= design.most_rounds
  } else {
    @latest_rounds() == (old self).latest_rounds()
  }

  if @block.dealt == @block.size {
    number = @block.number + 1
    sizes = design.block_sizes()
    size = sizes[seed.draw(:size, number, @stream, sizes.size)]
    @block = new_block(@ratio, number, size)
    @rounds += size / @ratio.round_size
  }

  spec open = @block
  ticket = seed.draw(:place, @places.size + 1, @stream, @block.size - @block.dealt)
  group = holder_of(ticket, @block.left)
  @block.left[group] -= 1
  @block.dealt += 1
  @counts[group] += 1
  place = Place {
    group,
    block: @block.number,
    block_size: @block.size,
    position: @block.dealt,
    size_list: design.size_lists.size - 1,
  }

  @places.push(place)

  // Earlier blocks are untouched, and if this one is finished then no group has a place left in it.
  prove every last in old @places {
    if last.position == last.block_size { last.block < place.block }
  }

  prove every block: Int, other: Int {
    if block < place.block {
      in_block(@places, block, other) == in_block(old @places, block, other)
    }
  }

  prove if @block.dealt == @block.size {
    every left in @block.left { left == 0 }
  } by {
    none_left(@block.left)
  }

  prove if @block.dealt == @block.size {
    every other, weight in @ratio.weights {
      in_block(@places, place.block, other) * @ratio.round_size == place.block_size * weight
    }
  }

  proof one_more_draw(old self, open, place, seed)
  proof near_shares_are_within(@block.size / @ratio.round_size, @rounds, @counts, @ratio.weights)
  place
}

// The dealer that `deal` would leave. It's for claims, which can't call a function that edits.
pub fn Dealer.after_dealing(self, design: Design, seed: Seed) -> Dealer {
  require design.ratio == @ratio

  var after = self
  _ = after.deal(design, seed)
  after
}

fn new_block(ratio: Ratio, number: Int, size: Int) -> Block {
  require size >= 1 and size % ratio.round_size == 0
  claim result.number == number and result.size == size and result.dealt == 0
  claim result.left.size == ratio.weights.size and result.left.sum() == size
  claim every group, weight in ratio.weights {
    result.left[group] == size / ratio.round_size * weight
      and result.left[group] * ratio.round_size == size * weight
  }

  rounds = size / ratio.round_size
  Block { number, size, dealt: 0, left: ratio.weights.map(weight => rounds * weight) }
}

// Lines up the places that are left, group by group, and returns the group of the one at `ticket`.
// So each group holds as many tickets as it has places.
fn holder_of(ticket: Int, left: [Int]) -> Int {
  proved require 0 <= ticket < left.sum()
  claim 0 <= result < left.size and left[result] > 0
  claim left[..result].sum() <= ticket < left[..result].sum() + left[result]

  var passed = 0
  for group, places in left {
    passed += places
    if ticket < passed { return group }
  }

  panic("a ticket is below the number of places left")
}
