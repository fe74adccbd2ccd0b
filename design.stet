// What the experimenter declares, and the checks that it has to pass before anyone is assigned.

part proofs/design

// A group's weight is its part of the ratio, so 2:1 is a group of weight 2 and one of weight 1.
pub data Group { name: Text, weight: Int = 1 }

pub data Plan {
  groups: List<Group>,
  // Each new block takes one of these sizes, all equally likely.
  block_sizes: List<Int>,
  // Each category is dealt from blocks of its own.
  categories: List<Text>,
}

pub type PlanError =
  | too_few_groups
  | no_block_sizes
  | no_categories
  | blank_name
  | repeated_group(Text)
  | repeated_category(Text)
  | repeated_block_size(Int)
  | weight_not_positive(Text)
  | block_size_misfits_ratio(Int)

PlanError is Shown {
  fn text(self) -> Text {
    match self {
      :too_few_groups => "a plan needs at least two groups"
      :no_block_sizes => "a plan needs at least one block size"
      :no_categories => "a plan needs at least one category"
      :blank_name => "a group or a category has a blank name"
      :repeated_group(name) => "the group \"{name}\" is listed twice"
      :repeated_category(name) => "the category \"{name}\" is listed twice"
      :repeated_block_size(size) => "the block size {size} is listed twice"
      :weight_not_positive(name) => "the group \"{name}\" needs a weight of at least 1"
      :block_size_misfits_ratio(size) => "a block of {size} can't hold the exact ratio"
    }
  }
}

pub type Positive = Int where it >= 1

// A round is the shortest run that holds the exact ratio, such as three places for 2:1.
pub type Ratio {
  // The ratio in lowest terms, which is each group's places in one round.
  pub readonly weights: List<Positive>,
  pub readonly round_size: Positive,
}
  claim @weights.size >= 2
  claim @round_size == @weights.sum() and is_in_lowest_terms(@weights)

// The numbers of a plan that has passed its checks. Every block is a whole number of rounds.
pub type Design {
  pub readonly ratio: Ratio,
  // Every list of block sizes that has been allowed, in order. The last one is in force.
  pub readonly size_lists: List<List<Positive>>,
  // The rounds in the largest block that was ever allowed. A group is furthest ahead when it gets
  // all its places in such a block before another gets any, so no category's imbalance passes this.
  pub readonly most_rounds: Int,
}
  claim @size_lists.size >= 1 and @most_rounds >= 1
  claim every sizes in @size_lists { @ratio.fits(sizes) }
  claim every sizes in @size_lists {
    every size in sizes { size / @ratio.round_size <= @most_rounds }
  }

  claim any sizes in @size_lists {
    any size in sizes { size / @ratio.round_size == @most_rounds }
  }

// Checks a plan. One with several faults gets the error for the first that's found, so callers can
// see the order of these checks, and it mustn't change. NOTES.md lists it.
pub fn Design.new(plan: Plan) -> Design fails PlanError {
  claim if succeeds { result.follows(plan) and plan.has_distinct_names() }
  claim if succeeds { result.size_lists.size == 1 }

  if plan.groups.size < 2 { fail :too_few_groups }
  check_has_size(plan.block_sizes)
  if plan.categories.is_empty() { fail :no_categories }
  check_names(plan)
  check_sizes_differ(plan.block_sizes)
  check_weights(plan.groups)

  weights = lowest_terms(plan.groups.map(group => group.weight))
  round_size = weights.sum(weight => i128(weight))
  sizes = in_whole_rounds(plan.block_sizes, round_size)
  ratio = Ratio { weights, round_size: Int(round_size) }
  Design { ratio, size_lists: [sizes], most_rounds: ratio.most_rounds_in(sizes) }
}

// The sizes that a block may have if it begins now.
pub fn Design.block_sizes(self) -> [Positive] { @size_lists[@size_lists.size - 1] }

// Puts other sizes in force, if they pass the checks that a new plan's do.
pub fn Design.change_sizes(edit self, sizes: [Int]) fails PlanError {
  claim succeeds == @ratio.accepts(sizes)
  claim @ratio == old @ratio and @most_rounds >= old @most_rounds
  claim if succeeds {
    @block_sizes() == sizes and @size_lists[..@size_lists.size - 1] == old @size_lists
  } else {
    identical(self, old self)
  }

  check_has_size(sizes)
  check_sizes_differ(sizes)
  checked = in_whole_rounds(sizes, @ratio.round_size)
  @most_rounds = max(@most_rounds, @ratio.most_rounds_in(checked))
  @size_lists.push(checked)
}

// These are the three rules for block sizes, for a new plan and an amendment alike. They aren't one
// function because a plan's other checks come between them.

fn check_has_size(sizes: [Int]) fails PlanError {
  if sizes.is_empty() { fail :no_block_sizes }
}

// Listing a size twice might be a slip, or a wish to make it likelier, and we can't tell which.
fn check_sizes_differ(sizes: [Int]) fails PlanError {
  if first_repeat(sizes) is some(size) { fail :repeated_block_size(size) }
}

fn in_whole_rounds(sizes: [Int], round_size: i128) -> List<Positive> fails PlanError {
  require round_size >= 1
  claim succeeds == every size in sizes { size >= round_size and size % round_size == 0 }
  claim if succeeds { result == sizes }

  var checked = List<Positive>()
  for size in sizes {
    if size < round_size or size % round_size != 0 { fail :block_size_misfits_ratio(size) }
    checked.push(size)
  }

  checked
}

fn Ratio.most_rounds_in(self, sizes: [Positive]) -> Int {
  claim every size in sizes { size / @round_size <= result }
  claim any size in sizes { size / @round_size == result }

  (sizes.max() else panic("a list of sizes was checked not to be empty")) / @round_size
}

// Whether there's a size, and each is a whole number of rounds.
pub spec fn Ratio.fits(self, sizes: [Int]) -> Bool {
  sizes.size >= 1 and every size in sizes { size >= @round_size and size % @round_size == 0 }
}

pub spec fn Ratio.accepts(self, sizes: [Int]) -> Bool {
  @fits(sizes) and every a in 0..sizes.size, b in 0..a { sizes[a] != sizes[b] }
}

// Whether this design has the plan's block sizes and the plan's ratio.
pub spec fn Design.follows(self, plan: Plan) -> Bool {
  @block_sizes() == plan.block_sizes and @ratio.follows(plan)
}

pub spec fn Ratio.follows(self, plan: Plan) -> Bool {
  @weights.size == plan.groups.size and every at, group in plan.groups {
    group.weight * @weights[0] == plan.groups[0].weight * @weights[at]
  }
}

pub spec fn Plan.total_weight(self) -> Int { @groups.sum(group => group.weight) }

pub spec fn Plan.has_distinct_names(self) -> Bool {
  (every a in 0..@groups.size, b in 0..a { @groups[a].name != @groups[b].name })
    and every a in 0..@categories.size, b in 0..a { @categories[a] != @categories[b] }
}

fn check_names(plan: Plan) fails PlanError {
  claim if succeeds { plan.has_distinct_names() }

  group_names = plan.groups.map(group => group.name)
  if group_names.any(name => name.is_blank()) or plan.categories.any(name => name.is_blank()) {
    fail :blank_name
  }

  if first_repeat(group_names) is some(name) { fail :repeated_group(name) }
  if first_repeat(plan.categories) is some(name) { fail :repeated_category(name) }
}

fn check_weights(groups: [Group]) fails PlanError {
  for group in groups {
    if group.weight < 1 { fail :weight_not_positive(group.name) }
  }
}

fn first_repeat<T: Key + Copy + Owned>(items: [T]) -> T? {
  claim (result is none) == every a in 0..items.size, b in 0..a { items[a] != items[b] }

  var seen = Set<T>()
  for at, item in items {
    invariant every other: T { seen.has(other) == items[..at].has(other) }

    if not seen.add(item) { return item }
  }

  none
}

fn lowest_terms(weights: [Int]) -> List<Positive> {
  require weights.size >= 1, every weight in weights { weight >= 1 }
  claim result.size == weights.size
  claim every at, weight in weights { weight * result[0] == weights[0] * result[at] }
  claim is_in_lowest_terms(result)

  divisor = common_divisor(weights)
  reduced: List<Positive> = weights.map(weight => weight / divisor)
  proof nothing_more_divides(weights, reduced, divisor)
  reduced
}

fn common_divisor(weights: [Int]) -> Int {
  require weights.size >= 1, every weight in weights { weight >= 1 }
  claim result >= 1 and divides_all(result, weights)
  claim every other: Int {
    if other >= 1 and divides_all(other, weights) { result % other == 0 }
  }

  var divisor = weights[0]
  for weight in weights { divisor = divisor.gcd(weight) }

  divisor
}

spec fn divides_all(divisor: Int, weights: [Int]) -> Bool {
  divisor >= 1 and every weight in weights { weight % divisor == 0 }
}

spec fn is_in_lowest_terms(weights: [Int]) -> Bool {
  every divisor: Int {
    if divisor >= 2 { not divides_all(divisor, weights) }
  }
}
