// Runs three trials far larger than any real one through every call, and prints how long each took.

import blocks { Group, Plan, Trial }

const subjects = 500_000
const sites = 1000

// Each of these rounds adds a category, makes three more amendments and assigns a subject.
const amending_rounds = 100_000

// In each of these, one category gives up its name to a new one, which gets a subject.
const renaming_rounds = 100_000

fn lap(edit start: MonotonicTime, job: Str) {
  now = Clock.monotonic()
  Console.print("{job}: {(now - start).ms()} ms")
  start = now
}

fn main() {
  plan = Plan {
    groups: [
      Group { name: "high", weight: 3 },
      Group { name: "low", weight: 2 },
      Group { name: "none" },
    ],
    block_sizes: [6, 12, 18, 60],
    categories: List.filled_by(sites, site => "site {site}"),
  }

  secret = "a fixed seed, so that a failure repeats"
  assign_many(plan, secret)
  amend_often(plan, secret)
  look_up_everyone(rename_often(plan, secret))
}

// If assigning, reporting a balance or refusing an id searched the subjects, this would take
// minutes.
fn assign_many(plan: Plan, secret: Str) {
  var trial = Trial.new(plan, secret), start = Clock.monotonic()
  for number in 0..subjects {
    // Half of the subjects go to one site, so that it has a long history.
    site = plan.categories[if number % 2 == 0 { 0 } else { number / 2 % sites }]
    _ = trial.assign("subject {number}", site)
    if number % 10 == 0 { trial.withdraw("subject {number}") }
    if not trial.balance(site).imbalance.is_at_most(10) { panic("a site passed its bound") }
  }

  lap(edit start, "assigning, with a balance after each")
  if trial.overall_balance().tallies.sum(tally => tally.remaining) != subjects / 10 * 9 {
    panic("the tallies are wrong")
  }

  watcher = trial.overall_guessability()
  if not (watcher.rate() is some(rate) and watcher.blind_rate < rate < 1.0) {
    panic("the watcher's rate is wrong")
  }

  lap(edit start, "watching")

  saved = trial.save()
  lap(edit start, "saving")
  var restored = Trial.restore(saved, secret)
  if restored.traces() != trial.traces() { panic("the restored trial differs") }
  lap(edit start, "restoring")

  for number in 0..subjects {
    _ = restored.assign("Subject {number} ", "site 0") catch :alike_subject(on_record) {
      if on_record != "subject {number}" { panic("a refusal named the wrong subject") }
      continue
    }

    panic("a retyped id got a place")
  }

  lap(edit start, "refusing every id, retyped")
}

// If any call searched the amendments, or an amendment visited every category, this would take
// minutes.
fn amend_often(plan: Plan, secret: Str) {
  var trial = Trial.new(plan, secret), start = Clock.monotonic()
  for round in 0..amending_rounds {
    site = "late site {round}"
    _ = trial.amend(:add_category(site), "it joined late")
    _ = trial.amend(:close_category(site), "it wasn't ready")
    _ = trial.amend(:set_block_sizes([6, 12 + round % 9 * 6]), "the blocks were guessable")
    _ = trial.amend(:reopen_category(site), "it's ready")
    _ = trial.assign("early subject {round}", "site 0")
  }

  lap(edit start, "amending")
  for number in amending_rounds..subjects {
    _ = trial.assign("subject {number}", "late site {number % amending_rounds}")
  }

  lap(edit start, "assigning after that")
  if trial.overall_balance().worst_possible != 10 * (sites + amending_rounds) {
    panic("the bound is wrong")
  }

  watcher = trial.overall_guessability()
  if not (watcher.rate() is some(rate) and watcher.blind_rate < rate < 1.0) {
    panic("the watcher's rate is wrong")
  }

  lap(edit start, "reporting on the amended trial")
  saved = trial.save()
  lap(edit start, "saving it")
  restored = Trial.restore(saved, secret)
  lap(edit start, "restoring it")
  if restored.save() != saved or restored.plan != trial.plan { panic("the restored trial differs") }
}

// If a rename visited its category's subjects or the other categories, or any call followed a chain
// of old names, this would take minutes. It returns the trial as restored.
fn rename_often(plan: Plan, secret: Str) -> Trial {
  var trial = Trial.new(plan, secret), start = Clock.monotonic()
  for round in 0..renaming_rounds {
    _ = trial.amend(:rename_category("site 1", "former site {round}"), "it gave up its name")
    _ = trial.amend(:add_category("site 1"), "it took that name")
    _ = trial.assign("early subject {round}", "site 1")
  }

  var name = "site 0"
  for number in renaming_rounds..subjects {
    _ = trial.assign("subject {number}", name)
    if number % 2 == 0 {
      _ = trial.amend(:rename_category(name, "name {number}"), "it was mistyped")
      name = "name {number}"
    }
  }

  lap(edit start, "renaming and assigning")
  for number in renaming_rounds..subjects by 2 { trial.withdraw("subject {number}") }
  if trial.balance(name).tallies.sum(tally => tally.remaining) != (subjects - renaming_rounds) / 2 {
    panic("the tallies are wrong")
  }

  if trial.guessability(name).assignments != subjects - renaming_rounds {
    panic("the watcher missed some")
  }

  lap(edit start, "withdrawing and reporting after that")
  saved = trial.save()
  lap(edit start, "saving the renamed trial")
  restored = Trial.restore(saved, secret)
  lap(edit start, "restoring it")
  if restored.save() != saved or restored.overall_balance() != trial.overall_balance() {
    panic("the restored trial differs")
  }

  restored
}

// Asks the trial from `rename_often` for each subject's category, and whether it has withdrawn.
fn look_up_everyone(trial: Trial) {
  // The later subjects are all in the first category, which was last renamed at the last even
  // number.
  last_name = "name {subjects - 2}"
  var start = Clock.monotonic()
  for number in 0..subjects {
    is_early = number < renaming_rounds
    subject = if is_early { "early subject {number}" } else { "subject {number}" }

    // Each early subject's category gave up its name in the next round, if there was one.
    category = if not is_early {
      last_name
    } else if number + 1 < renaming_rounds {
      "former site {number + 1}"
    } else {
      "site 1"
    }

    if trial.category_of(subject) != some(category) { panic("a subject's category is wrong") }
    if trial.has_withdrawn(subject) != (not is_early and number % 2 == 0) {
      panic("a withdrawal is wrong")
    }

    if trial.category_of("{subject} ") != none { panic("a retyped id has a category") }
    _ = trial.has_withdrawn("{subject} ") catch :unknown_subject(_) { continue }
    panic("a retyped id was told whether it has withdrawn")
  }

  lap(edit start, "asking about every id, as it is and retyped")
}
