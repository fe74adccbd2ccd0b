// Which secrets start a trial, which restore one, and that all of a secret counts.
//
// Nothing that's easier to come by may work just as a new trial's secret does. That goes for a few
// of its bytes, and for its SHA-256, which someone may publish to show that it was fixed in
// advance.

import sha256
import ../blocks { LongSeed, PlanError, RestoreError, ShortSeed, Trial }
import ../helpers {
  Run, empty_trial, enroll, numbered_secret, plan_of, two_sites, usual_secret, usual_trial,
}
import ../seed { Choice, Seed, Stream }
import ./saving { unamended }

const stream = Stream { first_name: "north" }

test "a trial needs a sound plan and a long enough secret" {
  expect Trial(plan_of([2, 1], [4]), numbered_secret()) fails PlanError.block_size_misfits_ratio(4)
  expect Trial(plan_of([2, 1], [3]), "1234") fails ShortSeed {}
}

test "a secret needs sixteen bytes" {
  expect Seed(List.filled(each(0, 15), u8(7))) fails ShortSeed {}
  expect Seed(List.filled(16, u8(7))).draw(:size, 1, stream, 1) == 0
}

test "a new trial takes a secret of 64 bytes, and none that's longer" {
  var trial = usual_trial(usual_secret.repeat(4))
  expect ["P01", "P02", "P03"].map(id => trial.assign(id, "Leeds").group) == ["B", "A", "A"]
  expect usual_trial(each(usual_secret.repeat(4) + "0", usual_secret.repeat(8))) fails LongSeed {
    limit: 64,
  }
}

test "a long secret and a short one have their own errors, which give the limits" {
  expect usual_trial(usual_secret[..15]) fails ShortSeed {}
  expect "{ShortSeed {}}"
    == "a seed needs at least 16 bytes, and a new trial's needs at least 12 "
      + "once the zero bytes at its end are dropped"
  expect "{LongSeed { limit: 64 }}" == "a new trial's seed can have at most 64 bytes"
}

// Draws and seals use the same secret, so a hash that can't open the record can't deal the trial.
test "no trial starts with a secret that its SHA-256 stands in for" (fill: u8) {
  for size in 0..=200 {
    secret = List.filled_by(size, at => fill +% u8(at))
    trial = usual_trial(secret) catch _ { continue }
    expect Trial.restore(trial.save(), sha256.sha256(secret)) fails :seal_mismatch
  }
}

fn padded(bytes: [u8], zeros: Size) -> List<u8> { concat([bytes, List.filled(zeros, u8(0))]) }

test "zeros at its end don't get a short secret accepted" {
  expect usual_trial(padded("", each(16, 64))) fails ShortSeed {}
  expect usual_trial(padded("1234", 28)) fails ShortSeed {}
  expect usual_trial(padded("0123456789a", 5)) fails ShortSeed {}
  expect usual_trial("0123456789ab") fails ShortSeed {}
}

// This asks HMAC itself which secrets work alike.
test "a secret of 16 to 64 bytes is refused just if it works like one of under 12" (
  head: [u8; 11],
  last: u8,
) {
  for size in [16, 17, 32, 63, 64] {
    for at in 0..size {
      var secret = padded(head, size - 11)
      secret[at] = last
      code = sha256.hmac_bytes(secret, "place:1:Leeds")
      if code == sha256.hmac_bytes(secret[..11], "place:1:Leeds") {
        expect usual_trial(secret) fails ShortSeed {}
      } else {
        _ = usual_trial(secret)
      }
    }
  }
}

test "a secret may end in zeros after its twelfth byte, and other zeros count" {
  (secret, groups) =
    each((padded("0123456789ab", 4), "AABBAABB"), (concat([padded("", 15), "1"]), "ABABBBAA"))
  var run = Run(usual_trial(secret), secret)
  expect run.enroll(1, 8) == groups
}

test "an unsound plan and a long secret keep their errors when the secret is all zeros" {
  expect usual_trial(padded("", 65)) fails LongSeed { limit: 64 }
  expect Trial.new(
    plan_of([1, 1], [3]),
    padded("", each(4, 16, 65)),
  ) fails PlanError.block_size_misfits_ratio(3)
}

test "the wrong secret is refused, even before anyone is assigned" {
  empty = Trial.new(plan_of([1, 1], [2]), numbered_secret()).save()
  expect Trial.restore(empty, numbered_secret(1)) fails :seal_mismatch
  expect Trial.restore(unamended, numbered_secret(1)) fails :seal_mismatch
}

test "a restore refuses a short secret before it reads the record, and none for being long" {
  var trial = usual_trial()
  expect enroll(edit trial, 1, 1) == "B"
  saved = trial.save()
  expect Trial.restore(saved, "0123456789abcde") fails ShortSeed {}
  expect Trial.restore("not a record", "0123456789abcde") fails ShortSeed {}
  expect Trial.restore("not a record", usual_secret) fails RestoreError(unread)
    and "{unread}".starts_with("the record can't be read: ")
  expect Trial.restore(saved, each("0123456789abcdeg", usual_secret.repeat(5))) fails RestoreError(
    wrong
  ) and "{wrong}" == "the seed isn't this trial's, or the record has been altered"
}

// HMAC pads its key with zeros, so this secret deals the very same trial (NOTES.md).
test "a zero byte added to the secret makes no difference, but any other byte does" {
  expect Trial.restore(unamended, concat([numbered_secret(), [u8(0)]])).save() == unamended
  expect Trial.restore(unamended, concat([
    numbered_secret(),
    [u8(each(1..256))],
  ])) fails :seal_mismatch
}

// HMAC replaces a longer key with its hash, so the README warns of saved trials that have one.
test "a secret's SHA-256 stands in for it only if it's over 64 bytes" {
  secret = List.filled_by(each(32, 64, 65, 128), at => u8(at))
  text = empty_trial(plan_of([1, 1], [2]), secret).save()
  if secret.size > 64 {
    expect Trial.restore(text, sha256.sha256(secret)).save() == text
  } else {
    expect Trial.restore(text, sha256.sha256(secret)) fails :seal_mismatch
  }
}

// Saved by a version that accepted 16 zero bytes. Every later version has to restore it.
const with_zero_secret = `{"plan":{"groups":[{"name":"A","weight":1},{"name":"B","weight":1}],`
  + `"block_sizes":[4],"categories":["Leeds","York"]},"traces":[`
  + `{"number":1,"subject":"P01","category":"Leeds","group":"A",`
  + `"block":1,"block_size":4,"position":1,"has_withdrawn":false},`
  + `{"number":2,"subject":"P02","category":"Leeds","group":"B",`
  + `"block":1,"block_size":4,"position":2,"has_withdrawn":false},`
  + `{"number":3,"subject":"P03","category":"Leeds","group":"A",`
  + `"block":1,"block_size":4,"position":3,"has_withdrawn":false},`
  + `{"number":4,"subject":"P04","category":"Leeds","group":"B",`
  + `"block":1,"block_size":4,"position":4,"has_withdrawn":false}],`
  + `"seal":"3e33c4f9b7aa3da8d856d7ab37a80e0a2d76004d5c7bb7863abe7edf281d34ae"}`

test "a running trial whose secret is all zeros goes on" {
  secret = padded("", 16)
  var run = Run(Trial.restore(with_zero_secret, secret), secret)
  expect run.trial.save() == with_zero_secret
  expect run.enroll(1, 4) == "ABAB" and run.enroll(5, 8) == "BABA"
}

test "another secret gives other groups" {
  var first = two_sites(1), second = two_sites(2)
  expect enroll(edit first, 1, 30, "north") != enroll(edit second, 1, 30, "north")
}

// HMAC treats a key of over 64 bytes differently, so there's a size on each side of that.
test "every byte of the secret changes the draws and the seal" {
  secret = List.filled_by(each(16, 32, 64, 65, 300), at => u8.wrap(at))
  seed = Seed(secret)
  limit = Int.max_value()
  for at in 0..secret.size {
    var changed = copy secret
    changed[at] ^= 1
    other = Seed(changed)
    for choice in Choice.all {
      expect other.draw(choice, 1, stream, limit) != seed.draw(choice, 1, stream, limit)
    }

    expect not other.is_seal_of(seed.seal("a record"), "a record")
  }
}

// These come from Python's hmac module.
test "a long secret matches another implementation" {
  seed = Seed(List.filled_by(300, at => u8.wrap(at)))
  expect seed.draw(:place, 5_000_000_000, stream, Int.max_value()) == 5362505853843762757
  expect seed.seal("a record") == "6cc670e71c27c7f41cdeb0e4a8164a2f82b0769c5682d8d1e40522852fdecb8a"
}
