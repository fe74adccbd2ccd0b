// The helpers that several test files share.

import ./blocks { Change, Guessability, Trace, Trial }
import ./dealer { Dealer, Place }
import ./design { Design, Group, Plan }
import ./record
import ./seed { Seed, Stream }

// A plan whose groups are named A, B, C and so on.
pub fn plan_of(weights: [Int], block_sizes: [Int], categories: [Str] = ["all"]) -> Plan {
  Plan {
    groups: List.filled_by(weights.size, at => Group {
      name: "{Char(u8('A' + at))}",
      weight: weights[at],
    }),
    block_sizes,
    categories: categories.map(name => "{name}"),
  }
}

// A different secret for each number.
pub fn numbered_secret(number: Int = 0) -> List<u8> {
  concat(["a seed for tests, number {number}"])
}

// The first places that one category is dealt.
pub fn first_places(design: Design, count: Int, secret_number: Int = 0) -> List<Place> {
  seed = Seed(numbered_secret(secret_number))
  var dealer = Dealer(design.ratio, Stream { first_name: "all" })
  for _ in 0..count { _ = dealer.deal(design, seed) }
  dealer.places
}

// A trial with no subjects. If a new trial can't have its secret, it's a restored one.
pub fn empty_trial(plan: Plan, secret: [u8]) -> Trial {
  _ = Seed.for_new_trial(secret) catch _ {
    return Trial.restore(record.write(plan, [], [], Seed(secret)), secret)
  }

  Trial.new(plan, secret)
}

pub const usual_secret = "0123456789abcdef"

// The trial in the owner's examples, whose categories are Leeds and York.
pub fn usual_trial(
  secret: [u8] = usual_secret,
  weights: [Int] = [1, 1],
  sizes: [Int] = [4],
) -> Trial {
  Trial.new(plan_of(weights, sizes, ["Leeds", "York"]), secret)
}

// A trial whose ratio is uneven and whose blocks vary in size.
pub fn two_sites(secret_number: Int = 0) -> Trial {
  Trial.new(plan_of([2, 1], [3, 6], ["north", "south"]), numbered_secret(secret_number))
}

// Assigns the subjects with these numbers, such as P01 to P03, and returns their groups, as in
// "BAB".
pub fn enroll(edit trial: Trial, first: Int, last: Int, category: Str = "Leeds") -> Text {
  var groups = ""
  for number in first..=last {
    groups.add(trial.assign("P{number.zero_pad(2)}", category).group)
  }

  groups
}

// The trial that an earlier version would have had if these had been its subjects' ids. They may be
// alike, which `assign` would now refuse. It must have the usual secret.
pub fn with_ids(trial: Trial, ids: [Text]) -> Trial {
  traces = trial.traces().map(each => Trace { ..each, subject: ids[each.number - 1] })
  forged = record.write(trial.starting_plan, traces, trial.amendments, Seed(usual_secret))
  Trial.restore(forged, usual_secret)
}

pub fn score_of(report: Guessability) -> Text {
  "{report.guessed} of {report.assignments}, {report.certain} certain"
}

// A test that has a Run runs twice, and the second time its trial is saved and restored after every
// step.
pub type Run { pub trial: Trial, secret: List<u8>, restarts: Bool }

pub fn Run.new(take trial: Trial, secret: [u8] = usual_secret) -> Run {
  Run { trial, secret, restarts: each(false, true) }
}

pub fn Run.end_step(edit self) {
  if @restarts { @trial = Trial.restore(@trial.save(), @secret) }
}

// Enrolls each subject in a step of its own.
pub fn Run.enroll(edit self, first: Int, last: Int, category: Str = "Leeds") -> Text {
  var groups = ""
  for number in first..=last {
    groups.add(enroll(edit @trial, number, number, category))
    @end_step()
  }

  groups
}

pub fn Run.amend(edit self, change: Change, reason: Str = "protocol 2") {
  made = @trial.amend(change, reason)
  @end_step()
  expect @trial.amendments.last() == made
}
