// Someone may publish a secret's SHA-256, to show that it was fixed in advance. That mustn't give
// the trial away.

import sha256
import ../blocks { LongSeed, ShortSeed, Trial }
import ../helpers { plan_of }

const key = "0123456789abcdef"

fn start(secret: [u8]) -> Trial { Trial.new(plan_of([1, 1], [4], ["Leeds", "York"]), secret) }

test "a new trial takes a secret of 64 bytes, and none that's longer" {
  var trial = start(key.repeat(4))
  expect ["P01", "P02", "P03"].map(id => trial.assign(id, "Leeds").group) == ["B", "A", "A"]
  expect start(each(key.repeat(4) + "0", key.repeat(8))) fails LongSeed { limit: 64 }
}

test "a long secret and a short one have their own errors, which give the limits" {
  expect start(key[..15]) fails ShortSeed {}
  expect "{ShortSeed {}}" == "a seed needs at least 16 bytes"
  expect "{LongSeed { limit: 64 }}" == "a new trial's seed can have at most 64 bytes"
}

// Draws and seals use the same key, so a hash that can't open the record can't deal the trial.
test "no trial starts with a secret that its SHA-256 stands in for" (fill: u8) {
  for size in 0..=200 {
    secret = List.filled_by(size, at => fill +% u8(at))
    trial = start(secret) catch _ { continue }
    expect Trial.restore(trial.save(), sha256.sha256(secret)) fails :seal_mismatch
  }
}
