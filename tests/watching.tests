// Checks the guessability of long trials against a plain watcher, who sees only the assignments.

import ../blocks { Guessability, Plan, Trial }
import ../helpers { numbered_secret, plan_of }

// The probability of each thing that the current block could still hold, as places for each group.
type Urns = Map<List<Int>, F64>

fn refilled(urns: Urns, plan: Plan) -> Urns {
  total = plan.groups.sum(group => group.weight)
  var filled = Urns()
  for urn, probability in urns {
    if urn.sum() > 0 {
      filled.get_or_insert(urn, 0.0) += probability
      continue
    }

    for size in plan.block_sizes {
      full = plan.groups.map(group => size * group.weight / total)
      filled.get_or_insert(full, 0.0) += probability / F64(plan.block_sizes.size)
    }
  }

  filled
}

fn chance_of(group: Int, urns: Urns) -> F64 {
  var chance = 0.0
  for urn, probability in urns { chance += probability * F64(urn[group]) / F64(urn.sum()) }
  chance
}

fn after_seeing(group: Int, urns: Urns) -> Urns {
  chance = chance_of(group, urns)
  var after = Urns()
  for urn, probability in urns {
    if urn[group] == 0 { continue }
    var rest = copy urn
    rest[group] -= 1
    after[rest] = probability * F64(urn[group]) / F64(urn.sum()) / chance
  }

  after
}

fn check_report(report: Guessability, trial: Trial, categories: [Text]) {
  plan = trial.plan
  var assignments = 0, guessed = 0.0, certain = 0
  for category in categories {
    var urns = Urns()
    urns[List.filled(plan.groups.size, 0)] = 1.0
    for told in trial.assignments().filter(each => each.category == category) {
      actual = plan.groups.find_where(group => group.name == told.group) else panic("no such group")
      urns = refilled(urns, plan)
      chances = List.filled_by(plan.groups.size, group => chance_of(group, urns))
      assignments += 1
      if chances.all(chance => chance <= chances[actual] + 1e-12) {
        guessed += 1.0 / F64(chances.count(chance => chance >= chances[actual] - 1e-12))
      }

      if urns.all((urn, _) => urn[actual] == urn.sum()) { certain += 1 }
      urns = after_seeing(actual, urns)
    }
  }

  weights = plan.groups.map(group => group.weight).sorted()
  expect report.assignments == assignments and report.certain == certain
  expect (report.guessed - guessed).abs() < 1e-6
  expect report.rate() == if assignments == 0 { none } else { report.guessed / F64(assignments) }
  expect report.blind_rate == F64(weights[weights.size - 1]) / F64(weights.sum())
}

test "a long trial's guessability is that of a plain watcher, in each category and in all" {
  (weights, sizes): (List<Int>, List<Int>) = each(
    ([1, 1], [2, 4, 6]),
    ([1, 1, 2], [4, 8, 12]),
    ([4, 2], [9, 3, 60]),
    ([1, 2, 1, 1, 3], [8, 16, 24, 32, 40]),
  )
  var plan = plan_of(weights, sizes)
  plan.categories = List.filled_by(40, site => "site {site}")

  // Site 7 gets over half of the subjects, and site 0 gets none.
  var trial = Trial.new(plan, numbered_secret())
  for number in 0..2400 {
    _ = trial.assign(
      "P{number}",
      plan.categories[if number % 2 == 0 { 7 } else { 1 + number % 39 }],
    )
    if number % 7 == 0 { trial.withdraw("P{number}") }
  }

  for site in plan.categories { check_report(trial.guessability(site), trial, [copy site]) }
  check_report(trial.overall_guessability(), trial, plan.categories)
}
