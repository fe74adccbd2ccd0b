// The owner's examples of asking about a subject, whose id may be mistyped or used at two sites.

import ../blocks { Assignment }
import ./cases { start }

test "a subject's category shows that two sites used one id, whatever they're called" {
  var run = start()
  original = Assignment { number: 1, subject: "001", category: "Leeds", group: "B" }
  for site in ["Leeds", "York"] {
    expect run.trial.assign("001", site) == original
    run.end_step()
    expect run.trial.category_of("001") == "Leeds"
  }

  run.amend(:rename_category("Leeds", "Leeds General"))
  run.amend(:add_category("Leeds"))
  expect run.trial.assign("001", "Leeds") == original
  run.end_step()
  expect run.trial.category_of("001") == "Leeds General"
  expect run.trial.assign("002", "Leeds").group == "A"
  run.end_step()
  expect run.trial.category_of("002") == "Leeds"

  run.amend(:close_category("Leeds General"))
  run.trial.withdraw("001")
  run.end_step()
  expect run.trial.category_of("001") == "Leeds General"
  for id in ["003", "001 "] { expect run.trial.category_of(id) is none }
}
