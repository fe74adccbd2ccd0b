// Runs a trial far larger than any real one through every call, and prints how long each took.

import blocks { Group, Plan, Trial }

const subjects = 500_000
const sites = 1000
const late_sites = 100_000

fn lap(edit start: MonotonicTime, job: Str) {
  now = Clock.monotonic()
  Console.print("{job}: {(now - start).ms()} ms")
  start = now
}

fn main() {
  plan = Plan {
    groups: [
      Group { name: "high", weight: 3 },
      Group { name: "low", weight: 2 },
      Group { name: "none" },
    ],
    block_sizes: [6, 12, 18, 60],
    categories: List.filled_by(sites, site => "site {site}"),
  }

  secret = "a fixed seed, so that a failure repeats"
  var trial = Trial.new(plan, secret), start = Clock.monotonic()
  for number in 0..subjects {
    // Half of the subjects go to one site, so that it has a long history.
    site = plan.categories[if number % 2 == 0 { 0 } else { number / 2 % sites }]
    _ = trial.assign("subject {number}", site)
    if number % 10 == 0 { trial.withdraw("subject {number}") }
    if not trial.balance(site).imbalance.is_at_most(10) { panic("a site passed its bound") }
  }

  lap(edit start, "assigning, with a balance after each")
  if trial.overall_balance().tallies.sum(tally => tally.remaining) != subjects / 10 * 9 {
    panic("the tallies are wrong")
  }

  watcher = trial.overall_guessability()
  if not (watcher.rate() is some(rate) and watcher.blind_rate < rate < 1.0) {
    panic("the watcher's rate is wrong")
  }

  lap(edit start, "watching")

  saved = trial.save()
  lap(edit start, "saving")
  var restored = Trial.restore(saved, secret)
  if restored.traces() != trial.traces() { panic("the restored trial differs") }
  lap(edit start, "restoring")

  for number in 0..subjects {
    _ = restored.assign("Subject {number} ", "site 0") catch :alike_subject(on_record) {
      if on_record != "subject {number}" { panic("a refusal named the wrong subject") }
      continue
    }

    panic("a retyped id got a place")
  }

  lap(edit start, "refusing every id, retyped")
  amend_often(plan, secret)
  rename_often(plan, secret)
}

// If any call searched the amendments, or an amendment visited every category, this would take
// minutes.
fn amend_often(plan: Plan, secret: Str) {
  var trial = Trial.new(plan, secret), start = Clock.monotonic()
  for round in 0..late_sites {
    site = "late site {round}"
    _ = trial.amend(:add_category(site), "it joined late")
    _ = trial.amend(:close_category(site), "it wasn't ready")
    _ = trial.amend(:set_block_sizes([6, 12 + round % 9 * 6]), "the blocks were guessable")
    _ = trial.amend(:reopen_category(site), "it's ready")
    _ = trial.assign("early subject {round}", "site 0")
  }

  lap(edit start, "amending")
  for number in late_sites..subjects {
    _ = trial.assign("subject {number}", "late site {number % late_sites}")
  }

  lap(edit start, "assigning after that")
  if trial.overall_balance().worst_possible != 10 * (sites + late_sites) {
    panic("the bound is wrong")
  }

  watcher = trial.overall_guessability()
  if not (watcher.rate() is some(rate) and watcher.blind_rate < rate < 1.0) {
    panic("the watcher's rate is wrong")
  }

  lap(edit start, "reporting on the amended trial")
  saved = trial.save()
  lap(edit start, "saving it")
  restored = Trial.restore(saved, secret)
  lap(edit start, "restoring it")
  if restored.save() != saved or restored.plan != trial.plan { panic("the restored trial differs") }
}

// If a rename visited its category's subjects or the other categories, or any call followed a chain
// of old names, this would take minutes.
fn rename_often(plan: Plan, secret: Str) {
  var trial = Trial.new(plan, secret), start = Clock.monotonic()
  for round in 0..late_sites {
    _ = trial.amend(:rename_category("site 1", "former site {round}"), "it gave up its name")
    _ = trial.amend(:add_category("site 1"), "it took that name")
    _ = trial.assign("early subject {round}", "site 1")
  }

  var name = "site 0"
  for number in late_sites..subjects {
    _ = trial.assign("subject {number}", name)
    if number % 2 == 0 {
      _ = trial.amend(:rename_category(name, "name {number}"), "it was mistyped")
      name = "name {number}"
    }
  }

  lap(edit start, "renaming and assigning")
  for number in late_sites..subjects by 2 { trial.withdraw("subject {number}") }
  if trial.balance(name).tallies.sum(tally => tally.remaining) != (subjects - late_sites) / 2 {
    panic("the tallies are wrong")
  }

  if trial.guessability(name).assignments != subjects - late_sites {
    panic("the watcher missed some")
  }

  lap(edit start, "withdrawing and reporting after that")
  saved = trial.save()
  lap(edit start, "saving the renamed trial")
  restored = Trial.restore(saved, secret)
  lap(edit start, "restoring it")
  for number in 0..subjects {
    is_early = number < late_sites
    subject = if is_early { "early subject {number}" } else { "subject {number}" }

    // Each early subject's category gave up its name in the next round, if there was one.
    category = if not is_early {
      name
    } else if number + 1 < late_sites {
      "former site {number + 1}"
    } else {
      "site 1"
    }

    if restored.category_of(subject) != some(category) { panic("a subject's category is wrong") }
    if restored.has_withdrawn(subject) != (not is_early and number % 2 == 0) {
      panic("a withdrawal is wrong")
    }

    if restored.category_of("{subject} ") != none { panic("a retyped id has a category") }
    _ = restored.has_withdrawn("{subject} ") catch :unknown_subject(_) { continue }
    panic("a retyped id was told whether it has withdrawn")
  }

  lap(edit start, "asking about every id, as it is and retyped")
  if restored.save() != saved or restored.overall_balance() != trial.overall_balance() {
    panic("the restored trial differs")
  }
}
