// Rules about several calls. This file is only here for its proofs, and users can't import it.

import ./blocks { Change, Trial }

// Two trials that differ only in who has withdrawn give an arrival the same answer, and then still
// differ only in that. So no withdrawal can change any later assignment.
pub fn assign_in_both(edit one: Trial, edit other: Trial, subject: Str, category: Str) -> Bool {
  proved require one.same_but_for_withdrawals(other)
  claim result and one.same_but_for_withdrawals(other)

  first = some(one.assign(subject, category)) catch _ { none }
  second = some(other.assign(subject, category)) catch _ { none }
  first == second
}

// The same goes for an amendment, so that holds however the trial is amended in between.
pub fn amend_in_both(edit one: Trial, edit other: Trial, change: Change, reason: Str) -> Bool {
  proved require one.same_but_for_withdrawals(other)
  claim result and one.same_but_for_withdrawals(other)

  first = some(one.amend(change, reason)) catch _ { none }
  second = some(other.amend(change, reason)) catch _ { none }
  first == second
}
