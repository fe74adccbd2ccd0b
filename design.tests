import ./blocks { Trial }
import ./helpers { plan_of, usual_secret }

test "a ratio is reduced to lowest terms" {
  design = Design(plan_of([6, 4, 2], [6, 12]))
  expect design.ratio.weights == [3, 2, 1] and design.ratio.round_size == 6
  expect Design(plan_of([2, 2], [2])).ratio.weights == [1, 1]
}

test "a block size has to hold the exact ratio" {
  size = each(-3, 0, 1, 2, 4, 7, Int.min_value(), Int.max_value())
  expect Design(plan_of([2, 1], [3, size])) fails :block_size_misfits_ratio(size)
}

test "a ratio too large for any block is refused, and doesn't overflow" {
  most = Int.max_value()
  expect Design(plan_of([most, most - 1], [most])) fails :block_size_misfits_ratio(most)
  expect Design(plan_of([most - 1, 1], [most])).ratio.round_size == most
}

test "a plan with something missing is refused" {
  expect Design(plan_of([1], [2])) fails :too_few_groups
  expect Design(plan_of([1, 1], [])) fails :no_block_sizes
  expect Design(plan_of([1, 1], [2], [])) fails :no_categories
  expect Design(plan_of([1, 1], [2], ["north", " "])) fails :blank_name
  expect Design(plan_of([1, each(0, -1)], [2])) fails :weight_not_positive("B")
}

test "a plan with something listed twice is refused" {
  expect Design(plan_of([1, 1], [2, 4, 2])) fails :repeated_block_size(2)
  expect Design(plan_of([1, 1], [2], ["x", "y", "x"])) fails :repeated_category("x")
}

test "each group needs a name of its own" {
  var plan = plan_of([1, 1], [2])
  plan.groups[1].name = "A"
  expect Design(plan) fails :repeated_group("A")
  plan.groups[1].name = ""
  expect Design(plan) fails :blank_name
}

fn error_for(groups: [(Str, Int)], block_sizes: [Int], categories: [Str]) -> Text {
  plan = Plan {
    groups: groups.map(((name, weight)) => Group { name, weight }),
    block_sizes,
    categories: categories.map(name => "{name}"),
  }

  _ = Trial.new(plan, usual_secret) catch PlanError(error) { return "{error}" }
  "no error"
}

// Each plan has the fault that's named, and the one that's checked next.
test "a plan with several faults gets the error for the first" {
  a = ("A", 1)
  b = ("B", 1)
  weightless = ("B", 0)
  sites = ["Leeds", "York"]
  expect error_for([a], [], []) == "a plan needs at least two groups"
  expect error_for([a, b], [], []) == "a plan needs at least one block size"
  expect error_for([a, a], [4], []) == "a plan needs at least one category"
  expect error_for([a, a], [4], [" "]) == "a group or a category has a blank name"
  expect error_for([a, a], [4], ["Leeds", "Leeds"]) == `the group "A" is listed twice`
  expect error_for([a, b], [4, 4], ["Leeds", "Leeds"]) == `the category "Leeds" is listed twice`
  expect error_for([a, weightless], [4, 4], sites) == "the block size 4 is listed twice"
  expect error_for([a, weightless], [5], sites) == `the group "B" needs a weight of at least 1`
  expect error_for([a, b], [5, 3], sites) == "a block of 5 can't hold the exact ratio"
}

test "a block size is accepted exactly when every group's share of it is whole" {
  weights = [each(1..=6), each(1..=4), each(1, 2, 6)]
  for size in 1..=32 {
    if weights.all(weight => size * weight % weights.sum() == 0) {
      expect Design(plan_of(weights, [size])).block_sizes() == [size]
    } else {
      expect Design(plan_of(weights, [size])) fails :block_size_misfits_ratio(size)
    }
  }
}

test "a long plan is checked to its end" {
  var plan = plan_of(List.filled(20, 6), List.filled_by(300, at => 20 * (at + 1)))
  plan.categories = List.filled_by(2000, site => "site {site}")
  expect Design(plan).ratio.weights == List.filled(20, 1)
  match each(0..5) {
    0 => {
      plan.categories.push("site 0")
      expect Design(plan) fails :repeated_category("site 0")
    }
    1 => {
      plan.categories.push("\t")
      expect Design(plan) fails :blank_name
    }
    2 => {
      plan.block_sizes.push(20)
      expect Design(plan) fails :repeated_block_size(20)
    }
    3 => {
      plan.block_sizes.push(30)
      expect Design(plan) fails :block_size_misfits_ratio(30)
    }
    else => {
      plan.groups[19].weight = 0
      expect Design(plan) fails :weight_not_positive("T")
    }
  }
}

test "new sizes are refused just as a new plan's are" {
  choices = [-3, 0, 3, 4, 6, 9, Int.min_value()]
  sizes = List.filled_by(each(0..=3), _ => choices[each(0..7)])
  before = Design(plan_of([4, 2], [6]))
  var design = copy before
  _ = Design(plan_of([4, 2], sizes)) catch problem {
    expect design.change_sizes(sizes) fails PlanError(e) and e == problem
    expect design == before
    return
  }

  design.change_sizes(sizes)
  expect design.block_sizes() == sizes
}

test "the bound is that of the largest size that was ever allowed" {
  var design = Design(plan_of([1, 1], [4]))
  for (size, bound) in [(2, 2), (8, 4), (2, 4), (6, 4), (10, 5)] {
    design.change_sizes([size])
    expect design.most_rounds == bound
  }
}
