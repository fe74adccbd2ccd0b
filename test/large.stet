// Runs a trial far larger than any real one through every call, and prints how long each took.

import blocks { Group, Plan, Trial }

const subjects = 500_000
const sites = 1000

fn lap(edit start: MonotonicTime, job: Str) {
  now = Clock.monotonic()
  Console.print("{job}: {(now - start).ms()} ms")
  start = now
}

fn main() {
  plan = Plan {
    groups: [
      Group { name: "high", weight: 3 },
      Group { name: "low", weight: 2 },
      Group { name: "none" },
    ],
    block_sizes: [6, 12, 18, 60],
    categories: List.filled_by(sites, site => "site {site}"),
  }

  secret = "a fixed seed, so that a failure repeats"
  var trial = Trial.new(plan, secret), start = Clock.monotonic()
  for number in 0..subjects {
    // Half of the subjects go to one site, so that it has a long history.
    site = plan.categories[if number % 2 == 0 { 0 } else { number / 2 % sites }]
    _ = trial.assign("subject {number}", site)
    if number % 10 == 0 { trial.withdraw("subject {number}") }
    if not trial.balance(site).imbalance.is_at_most(10) { panic("a site passed its bound") }
  }

  lap(edit start, "assigning, with a balance after each")
  if trial.overall_balance().tallies.sum(tally => tally.remaining) != subjects / 10 * 9 {
    panic("the tallies are wrong")
  }

  watcher = trial.overall_guessability()
  if not (watcher.rate() is some(rate) and watcher.blind_rate < rate < 1.0) {
    panic("the watcher's rate is wrong")
  }

  lap(edit start, "watching")

  saved = trial.save()
  lap(edit start, "saving")
  var restored = Trial.restore(saved, secret)
  if restored.traces() != trial.traces() { panic("the restored trial differs") }
  lap(edit start, "restoring")

  for number in 0..subjects {
    _ = restored.assign("Subject {number} ", "site 0") catch :alike_subject(on_record) {
      if on_record != "subject {number}" { panic("a refusal named the wrong subject") }
      continue
    }

    panic("a retyped id got a place")
  }

  lap(edit start, "refusing every id, retyped")
}
