// Someone may publish a secret's SHA-256, to show that it was fixed in advance. That mustn't give
// the trial away.

import ../blocks { Trial }
import ../helpers { plan_of }

const key = "0123456789abcdef"

fn start(secret: [u8]) -> Trial { Trial.new(plan_of([1, 1], [4], ["Leeds", "York"]), secret) }

test "a new trial takes a secret of 64 bytes, and none that's longer" {
  var trial = start(key.repeat(4))
  expect ["P01", "P02", "P03"].map(id => trial.assign(id, "Leeds").group) == ["B", "A", "A"]
  expect start(each(key.repeat(4) + "0", key.repeat(8))) fails _
}
