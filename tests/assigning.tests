// Giving a subject a group, asking again, and looking a subject up.

import ../blocks { Assignment, Refusal }
import ../helpers { Run, enroll, two_sites, usual_trial }

// These were worked out by a separate program in Python. If they change, saved trials break.
test "a secret always gives the same groups" {
  var trial = two_sites()
  expect enroll(edit trial, 1, 30, "north") == "BAABAABBAAAAABAABAABBAAAAABAAB"
  expect enroll(edit trial, 31, 60, "south") == "AABAAAABBAAABBAAABBAAABAAABBAA"
}

test "a category's groups don't depend on who arrives in another" (secret_number: Int) {
  var quiet = two_sites(secret_number), busy = two_sites(secret_number)
  for number in 0..12 {
    _ = enroll(edit busy, 100 + 2 * number, 101 + 2 * number, "south")
    expect enroll(edit busy, number, number, "north") == enroll(edit quiet, number, number, "north")
  }
}

test "asking again gives the original assignment, and uses no place" {
  var trial = two_sites(), asked_once = two_sites()
  original = trial.assign("ann", "north")
  expect trial.assign("ann", each("north", "south", "nowhere")) == original
  expect trial.find("ann") == original and trial.assignments() == [original]

  _ = asked_once.assign("ann", "north")
  expect enroll(edit trial, 1, 20, "north") == enroll(edit asked_once, 1, 20, "north")
  expect enroll(edit trial, 21, 40, "south") == enroll(edit asked_once, 21, 40, "south")
}

test "assignments are listed in order of arrival" {
  var trial = two_sites()
  for (subject, category) in [("zoe", "south"), ("Zed", "north"), ("al", "south")] {
    _ = trial.assign(subject, category)
  }

  expect trial.assignments().map(each => "{each.number} {each.subject} {each.category}")
    == ["1 zoe south", "2 Zed north", "3 al south"]
}

test "a refused arrival leaves no trace" {
  var trial = two_sites()
  expect trial.assign(each("", " "), "north") fails :blank_subject
  expect trial.assign("ann", "North") fails :unknown_category("North")
  expect trial.find("ann") is none and trial.assignments().is_empty()
}

test "a blank subject is refused before an unknown category, and each refusal prints in words" {
  var trial = usual_trial()
  expect trial.assign(" ", "Hull") fails Refusal(blank) and "{blank}" == "a subject can't be blank"
  expect trial.assign("P01", "Hull") fails Refusal(no_site)
    and "{no_site}" == `the plan has no category "Hull"`
  expect trial.withdraw("P01") fails Refusal(no_subject)
    and "{no_subject}" == `the subject "P01" has no assignment`
}

test "a subject's category shows that two sites used one id, whatever they're called" {
  var run = Run(usual_trial())
  original = Assignment { number: 1, subject: "001", category: "Leeds", group: "B" }
  for site in ["Leeds", "York"] {
    expect run.trial.assign("001", site) == original
    run.end_step()
    expect run.trial.category_of("001") == "Leeds"
  }

  run.amend(:rename_category("Leeds", "Leeds General"))
  run.amend(:add_category("Leeds"))
  expect run.trial.assign("001", "Leeds") == original
  run.end_step()
  expect run.trial.category_of("001") == "Leeds General"
  expect run.trial.assign("002", "Leeds").group == "A"
  run.end_step()
  expect run.trial.category_of("002") == "Leeds"

  run.amend(:close_category("Leeds General"))
  run.trial.withdraw("001")
  run.end_step()
  expect run.trial.category_of("001") == "Leeds General"
  for id in ["003", "001 "] { expect run.trial.category_of(id) is none }
}
