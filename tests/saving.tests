import json
import sha256
import ../blocks { Trial }
import ../helpers { empty_trial, plan_of, secret }
import ../record
import ../seed { Seed }

// Written by a separate program in Python. Every later version has to restore it.
const saved = `{"plan":{"groups":[{"name":"A","weight":2},{"name":"B","weight":1}],`
  + `"block_sizes":[3,6],"categories":["north"]},"traces":[`
  + `{"number":1,"subject":"ann","category":"north","group":"B",`
  + `"block":1,"block_size":6,"position":1,"has_withdrawn":true},`
  + `{"number":2,"subject":"bob","category":"north","group":"A",`
  + `"block":1,"block_size":6,"position":2,"has_withdrawn":false}],`
  + `"seal":"aea475930ed3ab2260db76aa8e433a4e1ee9abc4537b853cd4fa8a954011e874"}`

fn ann_and_bob() -> Trial {
  var trial = Trial.new(plan_of([2, 1], [3, 6], ["north"]), secret())
  for subject in ["ann", "bob"] { _ = trial.assign(subject, "north") }
  trial.withdraw("ann")
  trial
}

test "the saved form doesn't change, and may be reformatted" {
  expect ann_and_bob().save() == saved
  expect Trial.restore(saved, secret()).traces() == ann_and_bob().traces()
  expect Trial.restore(json.pretty(saved), secret()).save() == saved
}

type Arrival { subject: Text, is_north: Bool, withdraws: Bool }

test "a trial that's restored after every arrival matches one that never stopped" (
  seed_number: Int,
  arrivals: List<Arrival>,
) {
  key = secret(seed_number)
  var steady = Trial.new(plan_of([2, 1], [3, 6], ["north", "so\"uth\n"]), key)
  var restarted = copy steady
  for arrival in arrivals {
    subject = "#{arrival.subject}"
    category = steady.plan.categories[if arrival.is_north { 0 } else { 1 }]
    told = steady.assign(subject, category) catch :alike_subject(on_record) {
      expect restarted.assign(subject, category) fails :alike_subject(named) and named == on_record
      continue
    }

    expect restarted.assign(subject, category) == told
    if arrival.withdraws {
      restarted.withdraw(subject)
      steady.withdraw(subject)
    }

    restarted = Trial.restore(restarted.save(), key)
    expect restarted.traces() == steady.traces()
    expect restarted.overall_balance() == steady.overall_balance()
  }
}

test "the wrong seed is refused, even before anyone is assigned" {
  empty = Trial.new(plan_of([1, 1], [2]), secret()).save()
  expect Trial.restore(empty, secret(1)) fails :seal_mismatch
  expect Trial.restore(saved, secret(1)) fails :seal_mismatch
}

test "a change to any one byte of a record is refused" {
  for at in 0..saved.size {
    var damaged = copy saved.bytes
    damaged[at] ^= 1
    expect Trial.restore(damaged, secret()) fails :seal_mismatch | :unreadable(_)
  }
}

test "a record that's cut short is refused" {
  for size in 0..saved.size {
    expect Trial.restore(saved.bytes[..size], secret()) fails :unreadable(_)
  }
}

test "swapped subjects and an erased withdrawal are refused" {
  swapped = saved.replace("ann", "tmp").replace("bob", "ann").replace("tmp", "bob")
  expect Trial.restore(swapped, secret()) fails :seal_mismatch
  expect Trial.restore(saved.replace("true", "false"), secret()) fails :seal_mismatch
}

test "even the seed's holder can't seal an assignment that wasn't dealt" {
  trial = ann_and_bob()
  var traces = trial.traces()
  match each(0..6) {
    0 => traces[1].group = if traces[1].group == "A" { "B" } else { "A" }
    1 => traces[1].category = "west"
    2 => traces[1].block_size = 9
    3 => traces[1].subject = each("ann", " ")
    4 => traces[1].number = 3
    else => traces[1] = traces[0]
  }

  forged = record.write(trial.plan, traces, [], Seed(secret()))
  expect Trial.restore(forged, secret()) fails :replay_differs(2)
}

// Nine subjects in ten go to the first of three categories, and every seventh withdraws.
fn trial_of(subjects: Int) -> Trial {
  var trial = Trial.new(plan_of([1, 1, 2], [4, 8, 12], ["north", "south", "east"]), secret())
  for number in 1..=subjects {
    _ = trial.assign("P{number}", if number % 10 == 0 { "south" } else { "north" })
    if number % 7 == 0 { trial.withdraw("P{number}") }
  }

  trial
}

// Most of these would pass a replay, so only the seal can refuse them.
test "a long record is refused if it's altered anywhere" {
  subjects = each(3, 50, 1200)
  text = trial_of(subjects).save()
  var altered = json.decode<record.Record>(text)
  expect Trial.restore(json.encode(altered), secret()).save() == text

  at = each(0, subjects / 2, subjects - 1)
  match each(0..8) {
    0 => altered.traces[at].subject = "someone else"
    1 => altered.traces[at].has_withdrawn = not altered.traces[at].has_withdrawn
    2 => altered.traces[at].group = "D"
    3 => altered.traces.truncate(at)
    4 => altered.plan.categories[2] = "west"
    5 => altered.plan.categories.push("west")
    6 => for edit group in altered.plan.groups { group.weight *= 2 }
    else => altered.seal.truncate(at % 64)
  }

  expect Trial.restore(json.encode(altered), secret()) fails :seal_mismatch
}

test "a long record's replay is checked to its end" {
  trial = trial_of(1200)
  var traces = trial.traces()
  traces[1199].block += 1
  forged = record.write(trial.plan, traces, [], Seed(secret()))
  expect Trial.restore(forged, secret()) fails :replay_differs(1200)
}

test "a sealed record with an unsound plan is refused" {
  forged = record.write(plan_of([2, 1], [4]), [], [], Seed(secret()))
  expect Trial.restore(forged, secret()) fails :unreadable(
    "a block of 4 can't hold the exact ratio"
  )
}

// HMAC pads a short key with zeros, so this secret deals the very same trial (NOTES.md).
test "a zero byte added to the secret makes no difference, but any other byte does" {
  expect Trial.restore(saved, concat([secret(), [u8(0)]])).save() == saved
  expect Trial.restore(saved, concat([secret(), [u8(each(1..256))]])) fails :seal_mismatch
}

// HMAC replaces a longer key with its hash, so the README warns of saved trials that have one.
test "a secret's SHA-256 stands in for it only if it's over 64 bytes" {
  key = List.filled_by(each(32, 64, 65, 128), at => u8(at))
  text = empty_trial(plan_of([1, 1], [2]), key).save()
  if key.size > 64 {
    expect Trial.restore(text, sha256.sha256(key)).save() == text
  } else {
    expect Trial.restore(text, sha256.sha256(key)) fails :seal_mismatch
  }
}

test "a weight may only be left out of a record if it's 1, which is the default" {
  expect Trial.restore(saved.replace(`,"weight":1`, ""), secret()).save() == saved
  expect Trial.restore(saved.replace(`,"weight":2`, ""), secret()) fails :seal_mismatch
}
