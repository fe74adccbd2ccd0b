// Withdrawing a subject, and asking whether one has withdrawn.

import ../blocks { Refusal }
import ../helpers { Run, enroll, two_sites, usual_trial, with_ids }

test "a withdrawal changes no group, now or later" (secret_number: Int, leaves: List<Bool>) {
  var trial = two_sites(secret_number), nobody_left = two_sites(secret_number)
  for number, does_leave in leaves {
    expect enroll(edit trial, number, number, "north")
      == enroll(edit nobody_left, number, number, "north")
    if does_leave { trial.withdraw("P{number.zero_pad(2)}") }
  }

  expect trial.assignments() == nobody_left.assignments()
  for number, did_leave in leaves {
    expect trial.has_withdrawn("P{number.zero_pad(2)}") == did_leave
  }
}

test "a subject can't get a new draw by withdrawing and coming back" {
  var trial = two_sites()
  original = trial.assign("ann", "north")
  for _ in 0..each(1, 2) { trial.withdraw("ann") }
  expect trial.assign("ann", each("north", "south")) == original
  expect trial.has_withdrawn("ann") and trial.assignments() == [original]
}

test "only an assigned subject can withdraw" {
  var trial = two_sites()
  expect trial.withdraw("ann") fails :unknown_subject("ann")
  _ = trial.assign("ann", "north")
  expect not trial.has_withdrawn("ann")
}

test "only an id that's on record is told whether it has withdrawn" {
  var run = Run(usual_trial())
  expect run.enroll(1, 2) == "BA"
  run.trial.withdraw("P01")
  run.end_step()
  expect run.trial.has_withdrawn("P01") and not run.trial.has_withdrawn("P02")

  saved = run.trial.save()
  for id in ["p01", "P01 ", "P99", ""] {
    expect run.trial.has_withdrawn(id) fails Refusal.unknown_subject(named) and named == id
    run.end_step()
    expect run.trial.save() == saved
  }
}

test "each of an old record's alike ids withdraws by itself" {
  alike: List<Text> = ["P01", "P01 ", "p01"]
  var run = Run(usual_trial())
  expect run.enroll(1, 3) == "BAB"
  run.trial = with_ids(run.trial, alike)

  run.trial.withdraw("p01")
  run.end_step()
  expect alike.map(id => run.trial.has_withdrawn(id)) == [false, false, true]
  expect run.trial.has_withdrawn("p01 ") fails Refusal.unknown_subject("p01 ")
}
