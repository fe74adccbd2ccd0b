// The owner's examples of asking about a subject, whose id may be mistyped or used at two sites.

import ../blocks { Assignment, Refusal }
import ../helpers { Run, usual_trial, with_ids }

test "a subject's category shows that two sites used one id, whatever they're called" {
  var run = Run(usual_trial())
  original = Assignment { number: 1, subject: "001", category: "Leeds", group: "B" }
  for site in ["Leeds", "York"] {
    expect run.trial.assign("001", site) == original
    run.end_step()
    expect run.trial.category_of("001") == "Leeds"
  }

  run.amend(:rename_category("Leeds", "Leeds General"))
  run.amend(:add_category("Leeds"))
  expect run.trial.assign("001", "Leeds") == original
  run.end_step()
  expect run.trial.category_of("001") == "Leeds General"
  expect run.trial.assign("002", "Leeds").group == "A"
  run.end_step()
  expect run.trial.category_of("002") == "Leeds"

  run.amend(:close_category("Leeds General"))
  run.trial.withdraw("001")
  run.end_step()
  expect run.trial.category_of("001") == "Leeds General"
  for id in ["003", "001 "] { expect run.trial.category_of(id) is none }
}

test "only an id that's on record is told whether it has withdrawn" {
  var run = Run(usual_trial())
  expect run.enroll(1, 2) == "BA"
  run.trial.withdraw("P01")
  run.end_step()
  expect run.trial.has_withdrawn("P01") and not run.trial.has_withdrawn("P02")

  saved = run.trial.save()
  for id in ["p01", "P01 ", "P99", ""] {
    expect run.trial.has_withdrawn(id) fails Refusal.unknown_subject(named) and named == id
    run.end_step()
    expect run.trial.save() == saved
  }
}

test "each of an old record's alike ids withdraws by itself" {
  alike: List<Text> = ["P01", "P01 ", "p01"]
  var run = Run(usual_trial())
  expect run.enroll(1, 3) == "BAB"
  run.trial = with_ids(run.trial, alike)

  run.trial.withdraw("p01")
  run.end_step()
  expect alike.map(id => run.trial.has_withdrawn(id)) == [false, false, true]
  expect run.trial.has_withdrawn("p01 ") fails Refusal.unknown_subject("p01 ")
}
