// An id that's typed again with other capitals, or pasted with a space, mustn't get a second group.

import ../blocks { Trial }
import ../helpers { plan_of }

const key = "0123456789abcdef"

fn new_trial() -> Trial { Trial.new(plan_of([1, 1], [4], ["Leeds", "York"]), key) }

// Assigns a subject in Leeds, and returns its group and its number, as in "B1".
fn Trial.tell(edit self, subject: Str) -> Text {
  told = @assign(subject, "Leeds")
  "{told.group}{told.number}"
}

test "a retyped id is refused, and uses no place" {
  var trial = new_trial()
  expect trial.tell("P01") == "B1"
  saved = trial.save()
  for retyped in ["P01 ", "p01"] { expect trial.tell(retyped) fails _ }
  expect trial.save() == saved
  expect trial.tell("P02") == "A2" and trial.tell("P01") == "B1"
}
