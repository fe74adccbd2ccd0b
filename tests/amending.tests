// The owner's examples of amending a trial, and what an amendment is refused for.

import json
import ../blocks { Amendment, Change, Fraction, Refusal, Trial }
import ../helpers { plan_of }
import ../record { Record }

const key = "0123456789abcdef"

// Each test runs twice, and in one run the trial is saved and restored after every step.
type Run { trial: Trial, restarts: Bool }

fn start(weights: [Int] = [1, 1], sizes: [Int] = [4]) -> Run {
  trial = Trial.new(plan_of(weights, sizes, ["Leeds", "York"]), key)
  Run { trial, restarts: each(false, true) }
}

fn Run.end_step(edit self) {
  if @restarts { @trial = Trial.restore(@trial.save(), key) }
}

// Assigns the subjects with these numbers, such as P01 to P03, and returns their groups.
fn Run.enroll(edit self, first: Int, last: Int, category: Str = "Leeds") -> Text {
  var groups = ""
  for number in first..=last {
    groups.add(@trial.assign("P{number.zero_pad(2)}", category).group)
    @end_step()
  }

  groups
}

fn Run.amend(edit self, change: Change, reason: Str = "protocol 2") {
  made = @trial.amend(change, reason)
  @end_step()
  expect @trial.amendments.last() == made
}

test "a category that's added starts its own blocks" {
  var run = start()
  expect run.enroll(1, 2) == "BA" and run.trial.overall_balance().worst_possible == 4
  expect run.enroll(3, 3, "Hull") fails :unknown_category("Hull")
  run.amend(:add_category("Hull"))
  expect run.enroll(3, 6, "Hull") == "AABB" and run.enroll(7, 7) == "B"
  expect run.trial.trace_of("P03") is some(first) and first.block == 1 and first.position == 1
  expect run.trial.overall_balance().worst_possible == 6
  expect run.trial.amendments == [
    Amendment { number: 1, change: :add_category("Hull"), reason: "protocol 2", after_subjects: 2 },
  ]
  expect run.trial.starting_plan == plan_of([1, 1], [4], ["Leeds", "York"])
  expect run.trial.plan == plan_of([1, 1], [4], ["Leeds", "York", "Hull"])
}

// Leeds is closed after three subjects, and reopened after four.
fn suspend_leeds() -> Run {
  var run = start()
  expect run.enroll(1, 3) == "BAB"
  run.amend(:close_category("Leeds"))
  expect not run.trial.is_open("Leeds") and run.trial.is_open("York")
  expect run.enroll(4, 4) fails :closed_category("Leeds")
  expect run.trial.assign("p01", "Leeds") fails :alike_subject("P01")
  expect run.trial.assign(" ", "Leeds") fails :blank_subject
  expect run.enroll(1, 1) == "B"
  run.trial.withdraw("P01")
  run.end_step()

  balance = run.trial.balance("Leeds")
  expect balance.imbalance == Fraction.new(1, 1)
  expect balance.remaining_imbalance == Fraction.new(0, 1)
  expect run.trial.overall_balance().worst_possible == 4
  expect run.trial.plan == run.trial.starting_plan
  expect run.enroll(4, 4, "York") == "B"
  run.amend(:reopen_category("Leeds"))
  expect run.trial.is_open("Leeds") and run.enroll(5, 5) == "A"
  run
}

test "a closed category takes nobody new, and goes on where it stopped when it's reopened" {
  run = suspend_leeds()
  expect run.trial.trace_of("P05") is some(next) and next.block == 1 and next.position == 4
  expect run.trial.amendments.map(each => each.after_subjects) == [3, 4]
}

test "a record is refused if a reason is altered, or a closing is hidden or shortened" {
  var altered = json.decode<Record>(suspend_leeds().trial.save())
  match each(0..3) {
    0 => altered.amendments[0].reason = "protocol 3"
    1 => altered.amendments.clear()
    else => altered.amendments[1].after_subjects = 3
  }

  expect Trial.restore(json.encode(altered), key) fails :seal_mismatch
}

test "an unknown category is neither open nor closed" {
  expect start().trial.is_open("Hull") fails :unknown_category("Hull")
}

test "the refusal's message names the closed category" {
  expect "{Refusal.closed_category("Leeds")}" == `the category "Leeds" is closed`
}

test "a reason is kept as given" (middle: Text) {
  var run = start()
  run.amend(:add_category("Hull"), " \"{middle}\"\n")
  expect run.trial.amendments[0].reason == " \"{middle}\"\n"
}

test "a refused amendment says why, and changes nothing" {
  var run = start()
  run.amend(:close_category("York"))
  expect run.trial.amendments.map(each => (each.number, each.after_subjects)) == [(1, 0)]
  saved = run.trial.save()
  expect run.amend(:add_category("York")) fails :existing_category("York")
  expect run.amend(:close_category("York")) fails :already_closed("York")
  expect run.amend(:close_category("Hull")) fails :unknown_category("Hull")
  expect run.amend(:reopen_category("Hull")) fails :unknown_category("Hull")
  expect run.amend(:reopen_category("Leeds")) fails :already_open("Leeds")
  for blank in ["", " ", "\u{a0}\u{200b}"] {
    expect run.amend(:add_category(blank)) fails :blank_category
    expect run.amend(:add_category(each("Hull", "York", " ")), blank) fails :blank_reason
    expect run.amend(:close_category("Hull"), blank) fails :blank_reason
  }

  expect run.trial.save() == saved and run.trial.plan == run.trial.starting_plan
  expect run.enroll(1, 1) == "B"
}
