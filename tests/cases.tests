// Helpers for the owner's examples, which share a plan and mostly a secret.

import ../blocks { Change, Trial }
import ../helpers { plan_of }

pub const key = "0123456789abcdef"

// Each test runs twice, and in one run the trial is saved and restored after every step.
pub type Run { pub trial: Trial, secret: List<u8>, restarts: Bool }

pub fn Run.new(take trial: Trial, secret: [u8]) -> Run {
  Run { trial, secret, restarts: each(false, true) }
}

pub fn start(weights: [Int] = [1, 1], sizes: [Int] = [4]) -> Run {
  Run(Trial.new(plan_of(weights, sizes, ["Leeds", "York"]), key), key)
}

pub fn Run.end_step(edit self) {
  if @restarts { @trial = Trial.restore(@trial.save(), @secret) }
}

// Assigns the subjects with these numbers, such as P01 to P03, and returns their groups.
pub fn Run.enroll(edit self, first: Int, last: Int, category: Str = "Leeds") -> Text {
  var groups = ""
  for number in first..=last {
    groups.add(@trial.assign("P{number.zero_pad(2)}", category).group)
    @end_step()
  }

  groups
}

pub fn Run.amend(edit self, change: Change, reason: Str = "protocol 2") {
  made = @trial.amend(change, reason)
  @end_step()
  expect @trial.amendments.last() == made
}
