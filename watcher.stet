// Replays a category's assignments to a watcher who guesses each one before it's made.
//
// The watcher knows the plan and the earlier assignments, but not the secret or where blocks end.
// Earlier blocks all have the exact ratio, so the only unknown that matters is the round with which
// the current block ends. The watcher keeps a probability for each such round, updates them by
// Bayes' rule, and guesses the likeliest group. No other way of guessing does better on average.
//
// The watcher also knows which sizes were allowed as each place was dealt. They only matter if that
// place begins a block, so a block that may be open keeps the ends that it could already have.

import ./dealer { Outcome }
import ./design { Design, Positive, Ratio }

pub data Guessability {
  assignments: Int,
  // How many the watcher guessed. A tie among n groups that includes the right one counts as 1/n.
  guessed: F64,
  // How many the watcher knew for sure, because no other group could have come next.
  certain: Int,
  // The rate to compare with: that of always guessing the heaviest group, without watching.
  blind_rate: F64,
}

// Returns the share of assignments that were guessed, from 0 to 1, or none if there are none yet.
pub fn Guessability.rate(self) -> F64? {
  if @assignments == 0 { none } else { @guessed / F64(@assignments) }
}

// Chances that are this close count as a tie, so that rounding doesn't decide a guess.
const tie_margin = 1e-12

type Watcher {
  ratio: Ratio,
  seen: Int,
  counts: List<Int>,
  // Each round, counted from the category's start, with which the current block could end, and its
  // probability. A round is only removed once it's impossible, however unlikely it becomes.
  ends: Map<i128, F64>,
}

// Scores a watcher on each history, which is what one category was dealt, in order.
pub fn score(design: Design, histories: [List<Outcome>]) -> Guessability {
  claim result.assignments == histories.sum(history => history.size)
  claim 0 <= result.certain <= result.assignments
  claim is_heaviest_share(result.blind_rate, design.ratio)

  ratio = design.ratio
  heaviest = ratio.weights.max() else panic("a design has groups")
  var assignments = 0, guessed = 0.0, certain = 0
  for done, history in histories {
    invariant assignments == histories[..done].sum(each => each.size)
      and 0 <= certain <= assignments

    first = history.first() else continue
    var watcher = Watcher(ratio, design.size_lists[first.size_list])
    for at, outcome in history {
      invariant assignments == histories[..done].sum(each => each.size) + at
        and 0 <= certain <= assignments

      group = outcome.group
      chances = watcher.chances()
      assignments += 1
      guessed += credit(chances, group)
      if watcher.is_sure_of(group) { certain += 1 }
      if history.get(at + 1) is some(next) {
        watcher.see(group, chances[group], design.size_lists[next.size_list])
      }
    }
  }

  Guessability { assignments, guessed, certain, blind_rate: F64(heaviest) / F64(ratio.round_size) }
}

pub spec fn is_heaviest_share(rate: F64, ratio: Ratio) -> Bool {
  any weight in ratio.weights {
    identical(rate, F64(weight) / F64(ratio.round_size))
      and every other in ratio.weights { other <= weight }
  }
}

fn credit(chances: [F64], actual: Int) -> F64 {
  var best = 0.0
  for chance in chances { best = max(best, chance) }
  if chances[actual] < best - tie_margin { return 0.0 }
  1.0 / F64(chances.count(chance => chance >= best - tie_margin))
}

// The first block will have one of these sizes.
fn Watcher.new(take ratio: Ratio, sizes: [Positive]) -> Watcher {
  var ends = Map<i128, F64>()
  add_next_block(edit ends, ratio, sizes, 0, 1.0)
  Watcher { counts: List.filled(ratio.weights.size, 0), ratio, seen: 0, ends }
}

// Shares a probability among the ends of a block that starts after this round.
fn add_next_block(
  edit ends: Map<i128, F64>,
  ratio: Ratio,
  sizes: [Positive],
  start: i128,
  probability: F64,
) {
  share = probability / F64(sizes.size)
  for size in sizes {
    ends.get_or_insert(start + size / ratio.round_size, 0.0) += share
  }
}

// The places that would be left if the block ended with this round, in all and for one group.
fn Watcher.left(self, end: i128) -> i128 { end * @ratio.round_size - @seen }

fn Watcher.left_for(self, end: i128, group: Int) -> i128 {
  end * @ratio.weights[group] - @counts[group]
}

fn Watcher.chance_if(self, end: i128, group: Int) -> F64 {
  F64(@left_for(end, group)) / F64(@left(end))
}

// Returns each group's chance of being next.
fn Watcher.chances(self) -> List<F64> {
  var chances = List.filled(@counts.size, 0.0)
  for end, probability in @ends {
    for group in 0..chances.size { chances[group] += probability * @chance_if(end, group) }
  }

  chances
}

fn Watcher.is_sure_of(self, group: Int) -> Bool {
  @ends.all((end, _) => @left_for(end, group) == @left(end))
}

// Learns that the next place went to this group, which had been given this chance. If that ended
// a block, the one after it will have one of these sizes.
fn Watcher.see(edit self, group: Int, chance: F64, next_sizes: [Positive]) {
  var ends = Map<i128, F64>()
  for end, before in @ends {
    if @left_for(end, group) == 0 { continue }
    after = before * @chance_if(end, group) / chance
    if @left(end) == 1 {
      add_next_block(edit ends, @ratio, next_sizes, end, after)
    } else {
      ends.get_or_insert(end, 0.0) += after
    }
  }

  @ends = ends
  @seen += 1
  @counts[group] += 1
}
