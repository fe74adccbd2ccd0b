import json
import ../blocks { Amendment, Change, Trial }
import ../helpers { plan_of, usual_secret, usual_trial }
import ../record { Record }
import ../seed { Seed }

// Its draws and its seal come from a separate program in Python. Every later version has to
// restore it.
const saved = `{"plan":{"groups":[{"name":"A","weight":1},{"name":"B","weight":1}],`
  + `"block_sizes":[4],"categories":["Leeds","York"]},"traces":[`
  + `{"number":1,"subject":"P01","category":"Leeds","group":"B",`
  + `"block":1,"block_size":4,"position":1,"has_withdrawn":false},`
  + `{"number":2,"subject":"P02","category":"Hull","group":"A",`
  + `"block":1,"block_size":6,"position":1,"has_withdrawn":false}],"amendments":[`
  + `{"number":1,"change":{"close_category":"York"},"reason":"audit","after_subjects":0},`
  + `{"number":2,"change":{"add_category":"Hull"},"reason":"joined","after_subjects":1},`
  + `{"number":3,"change":{"set_block_sizes":[6,8]},"reason":"guessable","after_subjects":1},`
  + `{"number":4,"change":{"reopen_category":"York"},"reason":"cleared","after_subjects":2}],`
  + `"seal":"63d2bd6442796444886c6c526108ec3be2fb08fadd676a562f54c61babb36026"}`

test "an amended trial's saved form doesn't change, and may be reformatted" {
  var trial = usual_trial()
  _ = trial.amend(:close_category("York"), "audit")
  _ = trial.assign("P01", "Leeds")
  _ = trial.amend(:add_category("Hull"), "joined")
  _ = trial.amend(:set_block_sizes([6, 8]), "guessable")
  _ = trial.assign("P02", "Hull")
  _ = trial.amend(:reopen_category("York"), "cleared")
  expect trial.save() == saved and Trial.restore(json.pretty(saved), usual_secret).save() == saved
}

test "an empty list of amendments is the same as none" {
  plain = Trial.new(plan_of([1, 1], [4]), usual_secret).save()
  expect Trial.restore(plain.replace(`"seal"`, `"amendments":[],"seal"`), usual_secret).save()
    == plain
}

test "a change to any one byte of an amended record is refused" {
  text = each(saved, renamed)
  for at in 0..text.size {
    var damaged = copy text.bytes
    damaged[at] ^= 1
    expect Trial.restore(damaged, usual_secret) fails :seal_mismatch | :unreadable(_)
  }
}

fn renumber(edit amendments: [Amendment]) {
  for at in 0..amendments.size { amendments[at].number = at + 1 }
}

fn resealed(altered: Record) -> Text {
  record.write(altered.plan, altered.traces, altered.amendments, Seed(usual_secret))
}

test "the seal refuses an amendment that's altered, added, dropped or moved, where a replay can't" {
  var altered = json.decode<Record>(saved)
  edit amendments = altered.amendments
  match each(0..7) {
    0 => amendments[0].reason = "audit "
    1 => amendments[3].change = :close_category("Leeds")
    2 => amendments[2].change = :set_block_sizes([6, 10])
    3 => amendments.push(Amendment { ..amendments[3], change: :add_category("Bath") })
    4 => amendments.truncate(3)
    5 => amendments.swap(1, 2)
    else => amendments[0].after_subjects = 1
  }

  renumber(edit amendments)
  expect Trial.restore(json.encode(altered), usual_secret) fails :seal_mismatch
  expect Trial.restore(resealed(altered), usual_secret).amendments == altered.amendments
}

fn with_inserted(at: Int, take change: Change, after_subjects: Int) -> Text {
  var altered = json.decode<Record>(saved)
  altered.amendments.insert(at, Amendment { number: 0, change, reason: "forged", after_subjects })
  renumber(edit altered.amendments)
  resealed(altered)
}

test "even the seed's holder can't seal an amendment that would have been refused" {
  refused: List<Change> = [
    :add_category("York"),
    :add_category(" "),
    :close_category("York"),
    :close_category("Hull"),
    :reopen_category("Hull"),
    :reopen_category("Leeds"),
    :set_block_sizes([4]),
    :set_block_sizes([4, 5]),
    :set_block_sizes([6, 6]),
    :set_block_sizes([]),
    :rename_category("Hull", "Bath"),
    :rename_category("Leeds", " "),
    :rename_category("Leeds", "Leeds"),
    :rename_category("Leeds", "York"),
  ]
  for change in refused {
    expect Trial.restore(with_inserted(1, change, 1), usual_secret) fails :impossible_amendment(2)
  }
}

test "nor one with no reason, the wrong number or a point that's out of order" {
  var altered = json.decode<Record>(saved)
  edit last = altered.amendments[3]
  match each(0..3) {
    0 => last.reason = " "
    1 => last.number = each(0, 3, 5)
    else => last.after_subjects = each(Int.min_value(), -1, 0, 3, Int.max_value())
  }

  expect Trial.restore(resealed(altered), usual_secret) fails :impossible_amendment(4)
}

test "nor a subject whose category was then closed" {
  expect Trial.restore(
    with_inserted(1, :close_category("Leeds"), 0),
    usual_secret,
  ) fails :replay_differs(1)
  expect Trial.restore(
    with_inserted(3, :close_category("Hull"), 1),
    usual_secret,
  ) fails :replay_differs(2)
}

test "nor one who came before its category was added, or before its block's size was allowed" {
  var altered = json.decode<Record>(saved)
  late = altered.amendments.remove(each(1, 2))
  altered.amendments.push(Amendment { ..late, after_subjects: 2 })
  renumber(edit altered.amendments)
  expect Trial.restore(resealed(altered), usual_secret) fails :replay_differs(2)
}

test "nor one under a name that its category had given up" {
  forged = with_inserted(1, :rename_category("Leeds", "Bath"), 0)
  expect Trial.restore(forged, usual_secret) fails :replay_differs(1)
}

test "a record from before there were renames can have one" {
  var trial = Trial.restore(saved, usual_secret), untouched = Trial.restore(saved, usual_secret)
  _ = trial.amend(:rename_category("Hull", "Hull Royal"), "merged")
  trial = Trial.restore(trial.save(), usual_secret)
  for number in 3..30 {
    expect trial.assign("P{number}", "Hull Royal").group
      == untouched.assign("P{number}", "Hull").group
  }
}

// This one's draws and seal come from Python too. Its last subject is in a second Leeds.
const renamed = `{"plan":{"groups":[{"name":"A","weight":1},{"name":"B","weight":1}],`
  + `"block_sizes":[4],"categories":["Leeds","York"]},"traces":[`
  + `{"number":1,"subject":"P01","category":"Leeds","group":"B",`
  + `"block":1,"block_size":4,"position":1,"has_withdrawn":false},`
  + `{"number":2,"subject":"P02","category":"Leeds General","group":"A",`
  + `"block":1,"block_size":4,"position":2,"has_withdrawn":false},`
  + `{"number":3,"subject":"P03","category":"Leeds","group":"A",`
  + `"block":1,"block_size":4,"position":1,"has_withdrawn":false}],"amendments":[`
  + `{"number":1,"change":{"rename_category":["Leeds","Leeds General"]},`
  + `"reason":"merged","after_subjects":1},`
  + `{"number":2,"change":{"add_category":"Leeds"},"reason":"joined","after_subjects":2}],`
  + `"seal":"75d2c88c4729c93e7bd402170c06b698e8e8754873ef1edc97dbb645ddd826d9"}`

test "a renamed trial's saved form doesn't change" {
  var trial = usual_trial()
  _ = trial.assign("P01", "Leeds")
  _ = trial.amend(:rename_category("Leeds", "Leeds General"), "merged")
  _ = trial.assign("P02", "Leeds General")
  _ = trial.amend(:add_category("Leeds"), "joined")
  _ = trial.assign("P03", "Leeds")
  expect trial.save() == renamed
    and Trial.restore(json.pretty(renamed), usual_secret).save() == renamed
}

test "the seal covers where a rename's old name ends and its new one starts" {
  var trial = Trial.new(plan_of([1, 1], [4], ["Leeds", "Leeds General"]), usual_secret)
  _ = trial.amend(:rename_category("Leeds", "General Infirmary"), "merged")
  var altered = json.decode<Record>(trial.save())
  altered.amendments[0].change = :rename_category("Leeds General", "Infirmary")
  expect Trial.restore(json.encode(altered), usual_secret) fails :seal_mismatch
  expect Trial.restore(resealed(altered), usual_secret).amendments == altered.amendments
}
