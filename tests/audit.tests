// Audits long trials from outside. The model follows README.md's "Checking an assignment without
// this package", and shares no code with the package.

import sha256
import ../blocks { Assignment, Change, Plan, Trace }
import ../helpers { empty_trial, numbered_secret, plan_of }

fn draw(secret: [u8], kind: Str, number: Int, category: Str, limit: Int) -> Int {
  var remainder = 0
  for byte in sha256.hmac_bytes(secret, "{kind}:{number}:{category}") {
    remainder = (remainder * 256 + byte) % limit
  }

  remainder
}

// One category's latest block, with a slip of paper for each place that's left in it.
type Urn {
  first_name: Text,
  namesakes: Int = 0,
  places: Int = 0,
  block: Int = 0,
  block_size: Int = 0,
  slips: List<Text> = [],
}

fn Urn.pick(edit self, plan: Plan, secret: [u8]) -> Text {
  suffix = if @namesakes == 0 { "" } else { "+{@namesakes}" }
  if @slips.is_empty() {
    @block += 1
    @block_size =
      plan.block_sizes[draw(secret, "size{suffix}", @block, @first_name, plan.block_sizes.size)]
    total = plan.groups.sum(group => group.weight)
    for group in plan.groups {
      @slips.grow_by(@block_size * group.weight / total, group.name)
    }
  }

  @places += 1
  @slips.remove(draw(secret, "place{suffix}", @places, @first_name, @slips.size))
}

// Enrolls this many subjects, of whom half go to the first open category and every seventh
// withdraws. Each change is made after its number of subjects.
fn audit(start: Plan, secret: [u8], subjects: Int, changes: [(Int, Change)] = []) {
  var plan = copy start, open = copy start.categories
  var trial = empty_trial(start, secret)
  var urns = Map.of(start.categories, name => (name, Urn { first_name: name }))
  var told = List<Assignment>(), traces = List<Trace>()
  for number in 1..=subjects {
    for (after_subjects, change) in changes {
      if after_subjects != number - 1 { continue }
      expect trial.amend(change, "audited").after_subjects == after_subjects
      match change {
        :add_category(name) => {
          namesakes = urns.count((_, urn) => urn.first_name == name)
          urns[name] = Urn { first_name: name, namesakes }
          open.push(name)
        }
        :reopen_category(name) => open.push(name)
        :close_category(name) => open.retain(other => other != name)
        :set_block_sizes(sizes) => plan.block_sizes = sizes
        :rename_category(from, to) => {
          urn = urns.swap_remove(from) else panic("no such category")
          urns[to] = urn
          if open.find(from) is some(at) { open[at] = to }
        }
      }
    }

    subject = "subject {number}"
    category = open[if number % 2 == 0 { 0 } else { number / 2 % open.size }]
    edit urn = urns[category]
    group = urn.pick(plan, secret)
    told.push(Assignment { number, subject, category, group })
    traces.push(Trace {
      number,
      subject,
      category,
      group,
      block: urn.block,
      block_size: urn.block_size,
      position: urn.block_size - urn.slips.size,
      has_withdrawn: number % 7 == 0,
    })

    expect trial.assign(subject, category) == told[number - 1]
    if number % 7 == 0 { trial.withdraw(subject) }
  }

  expect trial.assignments() == told and trial.traces() == traces
  for each in traces { expect trial.trace_of(each.subject) == each }
}

test "a long trial can be worked out again from its plan and its secret" {
  (weights, sizes): (List<Int>, List<Int>) =
    each(([1, 1], [2]), ([2, 2, 4], [8, 4, 12]), ([3, 1, 2, 1, 1], [8, 400, 16, 24, 32]))
  audit(
    plan_of(weights, sizes, ["north", "North", "Zürich: over 65", "4:north"]),
    numbered_secret(),
    3000,
  )
}

test "a trial with any secret can be worked out again" (start: [u8; 16], rest: List<u8>) {
  audit(plan_of([2, 1], [6, 3], ["north", "south"]), concat([start, rest]), 20)
}

test "a saved trial with a long secret can be worked out again" {
  audit(plan_of([2, 1], [6, 3], ["north", "south"]), List.filled(each(65, 128, 1000), u8(7)), 200)
}

test "a long trial that keeps being amended can be worked out again" {
  lists: List<List<Int>> = [[30, 3], [9], [3, 6, 12], [12, 6, 3]]
  var changes = List<(Int, Change)>()
  for round in 0..50 {
    changes.push((41 * round, :set_block_sizes(lists[round % 4])))
    changes.push((41 * round, :add_category("site {round}")))
    changes.push((41 * round + 7, :close_category("north")))
    changes.push((41 * round + 9, :set_block_sizes(lists[(round + 2) % 4])))
    changes.push((41 * round + 20, :reopen_category("north")))
    if round % 8 != 0 {
      changes.push((41 * round + 40, :close_category("site {round}")))
    }
  }

  audit(plan_of([4, 2], [6], ["north", "south"]), numbered_secret(each(0..3)), 2100, changes)
}

// In each round two categories trade names, and a third gives its name up to a new one.
test "a long trial whose categories keep being renamed can be worked out again" {
  var changes = List<(Int, Change)>()
  for round in 0..12 {
    changes.push((83 * round, :rename_category("north", "spare")))
    changes.push((83 * round + 5, :close_category("south")))
    changes.push((83 * round + 5, :rename_category("south", "north")))
    changes.push((83 * round + 9, :rename_category("spare", "south")))
    changes.push((83 * round + 20, :reopen_category("north")))
    changes.push((83 * round + 31, :rename_category("east", "east {round}")))
    changes.push((83 * round + 40, :add_category("east")))
  }

  audit(
    plan_of([4, 2], [6, 3, 9], ["north", "south", "east"]),
    numbered_secret(each(0..3)),
    1100,
    changes,
  )
}
