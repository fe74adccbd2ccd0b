// Someone may publish a secret's SHA-256, to show that it was fixed in advance. That mustn't give
// the trial away.

import sha256
import ../blocks { Trial }
import ../helpers { plan_of }

const key = "0123456789abcdef"

fn start(secret: [u8]) -> Trial { Trial.new(plan_of([1, 1], [4], ["Leeds", "York"]), secret) }

test "a new trial takes a secret of 64 bytes, and none that's longer" {
  var trial = start(key.repeat(4))
  expect ["P01", "P02", "P03"].map(id => trial.assign(id, "Leeds").group) == ["B", "A", "A"]
  expect start(each(key.repeat(4) + "0", key.repeat(8))) fails _
}

// Draws and seals use the same key, so a hash that can't open the record can't deal the trial.
test "no trial starts with a secret that its SHA-256 stands in for" (fill: u8) {
  for size in 0..=200 {
    secret = List.filled_by(size, at => fill +% u8(at))
    trial = start(secret) catch _ { continue }
    expect Trial.restore(trial.save(), sha256.sha256(secret)) fails :seal_mismatch
  }
}
