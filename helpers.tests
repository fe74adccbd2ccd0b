// The helpers that several test files share.

import ./blocks { Change, Trial }
import ./design { Group, Plan }
import ./record
import ./seed { Seed }

// A plan whose groups are named A, B, C and so on.
pub fn plan_of(weights: [Int], block_sizes: [Int], categories: [Str] = ["all"]) -> Plan {
  Plan {
    groups: List.filled_by(weights.size, at => Group {
      name: "{Char(u8('A' + at))}",
      weight: weights[at],
    }),
    block_sizes,
    categories: categories.map(name => "{name}"),
  }
}

// A different seed for each number.
pub fn secret(number: Int = 0) -> List<u8> { concat(["a seed for tests, number {number}"]) }

// A trial with no subjects. If a new trial can't have its secret, it's a restored one.
pub fn empty_trial(plan: Plan, key: [u8]) -> Trial {
  if key.size <= 64 and key[11..].any(byte => byte != 0) { return Trial.new(plan, key) }
  Trial.restore(record.write(plan, [], [], Seed(key)), key)
}

pub const usual_secret = "0123456789abcdef"

// The trial in the owner's examples, whose categories are Leeds and York.
pub fn usual_trial(
  secret: [u8] = usual_secret,
  weights: [Int] = [1, 1],
  sizes: [Int] = [4],
) -> Trial {
  Trial.new(plan_of(weights, sizes, ["Leeds", "York"]), secret)
}

// A test that has a Run runs twice, and the second time its trial is saved and restored after every
// step.
pub type Run { pub trial: Trial, secret: List<u8>, restarts: Bool }

pub fn Run.new(take trial: Trial, secret: [u8] = usual_secret) -> Run {
  Run { trial, secret, restarts: each(false, true) }
}

pub fn Run.end_step(edit self) {
  if @restarts { @trial = Trial.restore(@trial.save(), @secret) }
}

// Assigns the subjects with these numbers, such as P01 to P03, and returns their groups.
pub fn Run.enroll(edit self, first: Int, last: Int, category: Str = "Leeds") -> Text {
  var groups = ""
  for number in first..=last {
    groups.add(@trial.assign("P{number.zero_pad(2)}", category).group)
    @end_step()
  }

  groups
}

pub fn Run.amend(edit self, change: Change, reason: Str = "protocol 2") {
  made = @trial.amend(change, reason)
  @end_step()
  expect @trial.amendments.last() == made
}
