// Enrolls forty patients at two sites, with amendments and a restart halfway, and prints the
// reports.

import blocks { Group, Plan, Trial }

fn enroll(edit trial: Trial, number: Int) {
  site = if number % 3 == 0 { "York" } else { "Leeds" }
  assignment = trial.assign("P{number.zero_pad(2)}", site)
  if number <= 3 {
    Console.print("{assignment.subject} at {site} gets the {assignment.group}")
  }
}

fn percent(share: F64) -> Text { "{(100.0 * share).to_fixed(0)}%" }

fn print_report(trial: Trial, site: Str) {
  balance = trial.balance(site)
  Console.print("\n{site}")
  for tally in balance.tallies {
    Console.print("  {tally.group}: {tally.assigned} assigned, {tally.remaining} remaining")
  }

  Console.print("  imbalance: {balance.imbalance}, and never more than {balance.worst_possible}")
  watcher = trial.guessability(site)
  rate = watcher.rate() else return
  Console.print(
    "  a watcher could have guessed {percent(rate)}, and been sure of {watcher.certain}"
  )
  Console.print("  guessing blind gets {percent(watcher.blind_rate)}")
}

fn main() {
  plan = Plan {
    groups: [Group { name: "drug", weight: 2 }, Group { name: "placebo", weight: 1 }],
    block_sizes: [3, 6, 9],
    categories: ["Leeds", "York"],
  }

  // A real program stores this once, away from the people who enroll patients.
  secret = Random.bytes(32)
  var trial = Trial.new(plan, secret)
  for number in 1..=20 { enroll(edit trial, number) }
  trial.withdraw("P02")
  _ = trial.amend(:set_block_sizes([6, 9]), "blocks of 3 proved guessable")
  _ = trial.amend(:add_category("Hull"), "Hull has ethics approval")

  // A real program saves after each change, before it tells anyone the result.
  saved = trial.save()
  trial = Trial.restore(saved, secret)
  for number in 21..=40 { enroll(edit trial, number) }

  Console.print("Asked again, P01 still gets the {trial.assign("P01", "Leeds").group}")
  if trial.trace_of("P01") is some(found) {
    Console.print("That was place {found.position} of {found.block_size} in block {found.block}")
  }

  for made in trial.amendments {
    Console.print("Amendment {made.number}, after {made.after_subjects} patients: {made.change}")
  }

  for site in trial.plan.categories { print_report(trial, site) }
}
