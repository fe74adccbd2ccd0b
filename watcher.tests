import ./dealer { Dealer }
import ./helpers { first_places, numbered_secret, plan_of }
import ./seed { Seed, Stream }

fn is_close(a: F64, b: F64) -> Bool { (a - b).abs() < 1e-9 }

// Scores histories in which the sizes never changed.
fn score_groups(design: Design, histories: [List<Int>]) -> Guessability {
  score(design, histories.map(groups => groups.map(group => Outcome { group, size_list: 0 })))
}

test "in blocks of two, every second place is certain" {
  result = score_groups(Design(plan_of([1, 1], [2])), [[0, 1, 1, 0]])
  expect result == Guessability { assignments: 4, guessed: 3.0, certain: 2, blind_rate: 0.5 }
  expect result.rate() == 0.75
}

// Blackwell and Hodges (1957) give 17/24 for the best strategy against blocks of four.
test "blocks of four have the published rate" {
  orders: List<List<Int>> = [
    [0, 0, 1, 1],
    [0, 1, 0, 1],
    [0, 1, 1, 0],
    [1, 0, 0, 1],
    [1, 0, 1, 0],
    [1, 1, 0, 0],
  ]
  result = score_groups(Design(plan_of([1, 1], [4])), orders)
  expect result.rate() == 17.0 / 24.0 and result.certain == 8
}

test "a second block size hides an end, until the history gives it away" {
  design = Design(plan_of([1, 1], [2, 4]))
  expect score_groups(design, [[0, 1]]).certain == 0
  expect score_groups(design, [[0, 0, 1, 1]]).certain == 2
}

test "with no assignments there's no rate" {
  result = score_groups(Design(plan_of([1, 3], [4])), [[]])
  expect result.rate() is none and result.blind_rate == 0.75
}

test "guessing blind backs the heaviest group, wherever it's listed" {
  var weights: List<Int> = [1, 1, 1, 1, 1]
  weights[each(0..5)] = 4
  expect score_groups(Design(plan_of(weights, [8])), []).blind_rate == 0.5
  expect score_groups(Design(plan_of([1, 1, 2], [4])), []).blind_rate == 0.5
}

// The first group's chance is higher by 1 in 2 * weight + 1, which at the least is 1.25e-12.
test "a group that's only just likelier isn't tied" {
  weight = each(1, 1000, 1_000_000, 400_000_000_000)
  design = Design(plan_of([weight + 1, weight], [2 * weight + 1]))
  expect score_groups(design, [[0]]).guessed == 1.0 and score_groups(design, [[1]]).guessed == 0.0
}

test "rounding doesn't break a tie" { expect credit([0.1 + 0.2, 0.3, 0.2, 0.2], each(0, 1)) == 0.5 }

test "the largest blocks don't overflow" {
  design = Design(plan_of([1, 1], [2, Int.max_value() - 1]))
  history = first_places(design, 40, each(0..4)).map(place => place.group)
  expect score_groups(design, [history]).rate() is some(rate) and 0.0 < rate < 1.0
}

// The slow model: the probability that dealing starts with these groups, summed over every way of
// cutting them into blocks. `allowed` has the sizes that were in force at each place.
fn likelihood(weights: [Int], allowed: [List<Int>], groups: [Int]) -> F64 {
  if groups.is_empty() { return 1.0 }
  sizes = allowed[0]
  var total = 0.0
  for size in sizes {
    var urn = weights.map(weight => size * weight / weights.sum()), chance = 1.0 / F64(sizes.size)
    block = groups.first_items(size)
    for at, group in block {
      chance *= F64(urn[group]) / F64(size - at)
      urn[group] -= 1
    }

    if chance > 0.0 {
      total += chance * likelihood(weights, allowed[block.size..], groups[block.size..])
    }
  }

  total
}

test "the watcher agrees with one who tries every way of cutting the history into blocks" {
  (weights, sizes): (List<Int>, List<Int>) =
    each(([1, 1], [2, 4, 6]), ([2, 1], [3, 9]), ([1, 1], [4, 6]), ([3, 1, 2], [12, 6]))
  design = Design(plan_of(weights, sizes))
  history = first_places(design, 18, each(0..10)).map(place => place.group)
  allowed = List.filled(18, sizes)
  var watcher = Watcher(design.ratio, design.block_sizes()), guessed = 0.0, certain = 0
  for at, actual in history {
    so_far = likelihood(weights, allowed, history[..at])
    chances = List.filled_by(
      weights.size,
      group => likelihood(weights, allowed, history[..at] + [group]) / so_far,
    )
    for group, chance in watcher.chances() { expect is_close(chance, chances[group]) }
    watcher.see(actual, watcher.chances()[actual], design.block_sizes())

    if chances.all(chance => chance < chances[actual] + 1e-9) {
      guessed += 1.0 / F64(chances.count(chance => is_close(chance, chances[actual])))
    }

    if chances.count(chance => chance > 0.0) == 1 { certain += 1 }
    result = score_groups(design, [copy history[..at + 1]])
    expect is_close(result.guessed, guessed) and result.certain == certain
  }
}

test "the watcher agrees with one who tries every way of cutting, when the sizes keep changing" {
  lists: List<List<Int>> = [[3, 9], [6], [12, 3, 6], [3]]
  seed = Seed(numbered_secret(each(0..10)))
  places_per_list = each(1, 2, 3, 5)
  var design = Design(plan_of([2, 1], [15]))
  var dealer = Dealer(design.ratio, Stream { first_name: "all" })
  var allowed = List<List<Int>>()
  var groups = List<Int>()
  var guessed = 0.0, certain = 0
  for at in 0..20 {
    allowed.push(lists[at / places_per_list % lists.size])
    if at % places_per_list == 0 { design.change_sizes(allowed[at]) }
    actual = dealer.deal(design, seed).group
    so_far = likelihood([2, 1], allowed, groups)
    other = likelihood([2, 1], allowed, groups + [1 - actual]) / so_far
    groups.push(actual)

    guessed += if is_close(other, 0.5) { 0.5 } else if other < 0.5 { 1.0 } else { 0.0 }
    if other == 0.0 { certain += 1 }
    result = score(design, [dealer.history()])
    expect is_close(result.guessed, guessed) and result.certain == certain
  }
}

// If the dealer had a pattern that the watcher doesn't know of, outcomes would stray from the
// watcher's odds. Each band has over 1,000 cases, so its standard deviation is below 0.016.
test "groups come up as often as the watcher expects" {
  design = Design(plan_of([2, 1], [3, 6, 9]))
  var watcher = Watcher(design.ratio, design.block_sizes()), cases = [0; 3], surplus = [0.0; 3]
  for group in first_places(design, 20_000).map(place => place.group) {
    chances = watcher.chances()
    band = if chances[0] < 0.6 { 0 } else if chances[0] < 0.75 { 1 } else { 2 }
    cases[band] += 1
    surplus[band] += (if group == 0 { 1.0 } else { 0.0 }) - chances[0]
    watcher.see(group, chances[group], design.block_sizes())
  }

  for band in 0..3 {
    expect cases[band] > 1000 and surplus[band].abs() < 0.03 * F64(cases[band])
  }
}
