// Rules about several calls. This file is only here for its proofs, and users can't import it.

import ./blocks { Change, Trace, Trial }

// Two trials that differ only in who has withdrawn give an arrival the same answer, and then still
// differ only in that. So no withdrawal can change any later assignment.
pub fn assign_in_both(edit one: Trial, edit other: Trial, subject: Str, category: Str) -> Bool {
  proved require one.same_but_for_withdrawals(other)
  claim result and one.same_but_for_withdrawals(other)

  first = some(one.assign(subject, category)) catch _ { none }
  second = some(other.assign(subject, category)) catch _ { none }
  first == second
}

// The same goes for an amendment, so that holds however the trial is amended in between.
pub fn amend_in_both(edit one: Trial, edit other: Trial, change: Change, reason: Str) -> Bool {
  proved require one.same_but_for_withdrawals(other)
  claim result and one.same_but_for_withdrawals(other)

  first = some(one.amend(change, reason)) catch _ { none }
  second = some(other.amend(change, reason)) catch _ { none }
  first == second
}

// A rename leaves a trial the same but for names. Two such trials give an arrival the same group
// and place, each under its own name for the category, and then still differ only in names. So no
// rename can change what any category deals.
pub fn assign_under_both_names(
  edit one: Trial,
  edit other: Trial,
  subject: Str,
  index: Int,
) -> Bool {
  proved require one.same_but_for_names(other)
  proved require 0 <= index < one.plan.categories.size
  claim result and one.same_but_for_names(other)

  first = some(one.assign(subject, one.plan.categories[index]).group) catch _ { none }
  second = some(other.assign(subject, other.plan.categories[index]).group) catch _ { none }
  prove (first is none) == (second is none)
  prove one.deals_like(other)
  prove every each: Text { one.agrees_about(each, other) }
  prove one.same_but_for_names(other)
  first == second and one.trace_of(subject).map(place_of) == other.trace_of(subject).map(place_of)
}

fn place_of(shown: Trace) -> (Int, Int, Int) { (shown.block, shown.block_size, shown.position) }

// That holds whoever withdraws in between, and whatever other amendments both trials accept.
pub fn withdraw_under_both_names(edit one: Trial, edit other: Trial, subject: Str) {
  proved require one.same_but_for_names(other)
  claim one.same_but_for_names(other)

  one.withdraw(subject)
  other.withdraw(subject)
}

pub fn amend_under_both_names(
  edit one: Trial,
  edit other: Trial,
  change: Change,
  other_change: Change,
  reason: Str,
) {
  proved require one.same_but_for_names(other)
  proved require match (change, other_change) {
    (:close_category(a), :close_category(b)) | (:reopen_category(a), :reopen_category(b)) =>
      one.index_of(a) == other.index_of(b)
    else => change == other_change
  }

  claim if succeeds { one.same_but_for_names(other) }

  _ = one.amend(change, reason)
  _ = other.amend(other_change, reason)
  prove if change is :add_category(_) { one.same_but_for_names(other) }
  prove if change is :close_category(_) { one.same_but_for_names(other) }
  prove if change is :reopen_category(_) { one.same_but_for_names(other) }
  prove if change is :set_block_sizes(_) { one.same_but_for_names(other) }
  prove if change is :rename_category(_, _) { one.same_but_for_names(other) }
}

// Nor can a rename change a figure in any report.
pub proof fn reports_ignore_names(one: Trial, other: Trial, name: Text, other_name: Text) {
  require one.same_but_for_names(other)
  require one.index_of(name) is some(index) and other.index_of(other_name) == index
  claim one.balance(name) == other.balance(other_name)
  claim if one.guessability(name) returns score
      and other.guessability(other_name) returns other_score {
    identical(score, other_score)
  }
}

pub proof fn overall_reports_ignore_names(one: Trial, other: Trial) {
  require one.same_but_for_names(other)
  claim one.overall_balance() == other.overall_balance()
  claim identical(one.overall_guessability(), other.overall_guessability())
}

// A category that asks about an id is told its own name only if the id is in it, and no amendment
// changes which category that is. So a rename can't pass one site's subject off as another's.
pub fn amend_and_look_up(edit trial: Trial, change: Change, reason: Str, subject: Str, index: Int) {
  proved require 0 <= index < trial.plan.categories.size
  proved require trial.category_of(subject) == trial.plan.categories[index]
  claim index < trial.plan.categories.size
  claim every at, name in trial.plan.categories {
    (trial.category_of(subject) == name) == (at == index)
  }

  _ = trial.amend(change, reason)
}

// A new subject is in the category that enrolled it, and asking again from another doesn't move it.
pub fn assign_and_look_up(edit trial: Trial, subject: Str, category: Text) {
  claim if succeeds {
    trial.category_of(subject) == ((old trial).category_of(subject) else category)
  }

  _ = trial.assign(subject, category)
}

// Once a subject has withdrawn, no way of typing its id gets the answer that it hasn't, unless
// that's the exact id of someone else on record.
pub fn withdraw_and_ask(edit trial: Trial, subject: Str, typed: Str) -> Bool {
  claim if succeeds and not result { trial.find(typed) is some(told) and told.subject != subject }

  trial.withdraw(subject)
  trial.has_withdrawn(typed)
}
