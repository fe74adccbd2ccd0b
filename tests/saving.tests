// The saved text, and trials that go on after a restore. tampering.tests alters these same records.

import json
import ../blocks { Trial }
import ../helpers { numbered_secret, plan_of, usual_secret, usual_trial }

// Written by a separate program in Python. Every later version has to restore it.
pub const unamended = `{"plan":{"groups":[{"name":"A","weight":2},{"name":"B","weight":1}],`
  + `"block_sizes":[3,6],"categories":["north"]},"traces":[`
  + `{"number":1,"subject":"ann","category":"north","group":"B",`
  + `"block":1,"block_size":6,"position":1,"has_withdrawn":true},`
  + `{"number":2,"subject":"bob","category":"north","group":"A",`
  + `"block":1,"block_size":6,"position":2,"has_withdrawn":false}],`
  + `"seal":"aea475930ed3ab2260db76aa8e433a4e1ee9abc4537b853cd4fa8a954011e874"}`

pub fn ann_and_bob() -> Trial {
  var trial = Trial.new(plan_of([2, 1], [3, 6], ["north"]), numbered_secret())
  for subject in ["ann", "bob"] { _ = trial.assign(subject, "north") }
  trial.withdraw("ann")
  trial
}

test "the saved form doesn't change, and may be reformatted" {
  expect ann_and_bob().save() == unamended
  expect Trial.restore(unamended, numbered_secret()).traces() == ann_and_bob().traces()
  expect Trial.restore(json.pretty(unamended), numbered_secret()).save() == unamended
}

type Arrival { subject: Text, is_north: Bool, withdraws: Bool }

test "a trial that's restored after every arrival matches one that never stopped" (
  secret_number: Int,
  arrivals: List<Arrival>,
) {
  secret = numbered_secret(secret_number)
  plan = plan_of([2, 1], [3, 6], ["north", "so\"uth\n"])
  var steady = Trial.new(plan, secret), restarted = Trial.new(plan, secret)
  for arrival in arrivals {
    subject = "#{arrival.subject}"
    category = steady.plan.categories[if arrival.is_north { 0 } else { 1 }]
    told = steady.assign(subject, category) catch :alike_subject(on_record) {
      expect restarted.assign(subject, category) fails :alike_subject(named) and named == on_record
      continue
    }

    expect restarted.assign(subject, category) == told
    if arrival.withdraws {
      restarted.withdraw(subject)
      steady.withdraw(subject)
    }

    restarted = Trial.restore(restarted.save(), secret)
    expect restarted.traces() == steady.traces()
    expect restarted.overall_balance() == steady.overall_balance()
  }
}

test "a weight may only be left out of a record if it's 1, which is the default" {
  expect Trial.restore(unamended.replace(`,"weight":1`, ""), numbered_secret()).save() == unamended
  expect Trial.restore(unamended.replace(`,"weight":2`, ""), numbered_secret()) fails :seal_mismatch
}

// Its draws and its seal come from a separate program in Python. Every later version has to
// restore it.
pub const amended = `{"plan":{"groups":[{"name":"A","weight":1},{"name":"B","weight":1}],`
  + `"block_sizes":[4],"categories":["Leeds","York"]},"traces":[`
  + `{"number":1,"subject":"P01","category":"Leeds","group":"B",`
  + `"block":1,"block_size":4,"position":1,"has_withdrawn":false},`
  + `{"number":2,"subject":"P02","category":"Hull","group":"A",`
  + `"block":1,"block_size":6,"position":1,"has_withdrawn":false}],"amendments":[`
  + `{"number":1,"change":{"close_category":"York"},"reason":"audit","after_subjects":0},`
  + `{"number":2,"change":{"add_category":"Hull"},"reason":"joined","after_subjects":1},`
  + `{"number":3,"change":{"set_block_sizes":[6,8]},"reason":"guessable","after_subjects":1},`
  + `{"number":4,"change":{"reopen_category":"York"},"reason":"cleared","after_subjects":2}],`
  + `"seal":"63d2bd6442796444886c6c526108ec3be2fb08fadd676a562f54c61babb36026"}`

test "an amended trial's saved form doesn't change, and may be reformatted" {
  var trial = usual_trial()
  _ = trial.amend(:close_category("York"), "audit")
  _ = trial.assign("P01", "Leeds")
  _ = trial.amend(:add_category("Hull"), "joined")
  _ = trial.amend(:set_block_sizes([6, 8]), "guessable")
  _ = trial.assign("P02", "Hull")
  _ = trial.amend(:reopen_category("York"), "cleared")
  expect trial.save() == amended
    and Trial.restore(json.pretty(amended), usual_secret).save() == amended
}

test "an empty list of amendments is the same as none" {
  plain = Trial.new(plan_of([1, 1], [4]), usual_secret).save()
  expect Trial.restore(plain.replace(`"seal"`, `"amendments":[],"seal"`), usual_secret).save()
    == plain
}

test "a record from before there were renames can have one" {
  var trial = Trial.restore(amended, usual_secret), untouched = Trial.restore(amended, usual_secret)
  _ = trial.amend(:rename_category("Hull", "Hull Royal"), "merged")
  trial = Trial.restore(trial.save(), usual_secret)
  for number in 3..30 {
    expect trial.assign("P{number}", "Hull Royal").group
      == untouched.assign("P{number}", "Hull").group
  }
}

// This one's draws and seal come from Python too. Its last subject is in a second Leeds.
pub const renamed = `{"plan":{"groups":[{"name":"A","weight":1},{"name":"B","weight":1}],`
  + `"block_sizes":[4],"categories":["Leeds","York"]},"traces":[`
  + `{"number":1,"subject":"P01","category":"Leeds","group":"B",`
  + `"block":1,"block_size":4,"position":1,"has_withdrawn":false},`
  + `{"number":2,"subject":"P02","category":"Leeds General","group":"A",`
  + `"block":1,"block_size":4,"position":2,"has_withdrawn":false},`
  + `{"number":3,"subject":"P03","category":"Leeds","group":"A",`
  + `"block":1,"block_size":4,"position":1,"has_withdrawn":false}],"amendments":[`
  + `{"number":1,"change":{"rename_category":["Leeds","Leeds General"]},`
  + `"reason":"merged","after_subjects":1},`
  + `{"number":2,"change":{"add_category":"Leeds"},"reason":"joined","after_subjects":2}],`
  + `"seal":"75d2c88c4729c93e7bd402170c06b698e8e8754873ef1edc97dbb645ddd826d9"}`

test "a renamed trial's saved form doesn't change" {
  var trial = usual_trial()
  _ = trial.assign("P01", "Leeds")
  _ = trial.amend(:rename_category("Leeds", "Leeds General"), "merged")
  _ = trial.assign("P02", "Leeds General")
  _ = trial.amend(:add_category("Leeds"), "joined")
  _ = trial.assign("P03", "Leeds")
  expect trial.save() == renamed
    and Trial.restore(json.pretty(renamed), usual_secret).save() == renamed
}
