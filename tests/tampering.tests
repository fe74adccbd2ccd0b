// A record that has been altered is refused for its seal. One that has been sealed again, by
// someone who holds the secret, is refused if it couldn't have come from a trial.

import json
import ../blocks { Amendment, Change, Trial }
import ../helpers { numbered_secret, plan_of, usual_secret }
import ../record { Record }
import ../seed { Seed }
import ./amending { rename_leeds, suspend_leeds }
import ./saving { amended, ann_and_bob, renamed, unamended }

test "a change to any one byte of a record is refused" {
  (text, its_secret): (Text, List<u8>) = each(
    (unamended, numbered_secret()),
    (amended, concat([usual_secret])),
    (renamed, concat([usual_secret])),
  )
  for at in 0..text.size {
    var damaged = copy text.bytes
    damaged[at] ^= 1
    expect Trial.restore(damaged, its_secret) fails :seal_mismatch | :unreadable(_)
  }
}

test "a record that's cut short is refused" {
  for size in 0..unamended.size {
    expect Trial.restore(unamended.bytes[..size], numbered_secret()) fails :unreadable(_)
  }
}

test "swapped subjects and an erased withdrawal are refused" {
  swapped = unamended.replace("ann", "tmp").replace("bob", "ann").replace("tmp", "bob")
  expect Trial.restore(swapped, numbered_secret()) fails :seal_mismatch
  expect Trial.restore(unamended.replace("true", "false"), numbered_secret()) fails :seal_mismatch
}

// Nine subjects in ten go to the first of three categories, and every seventh withdraws.
fn trial_of(subjects: Int) -> Trial {
  var trial =
    Trial.new(plan_of([1, 1, 2], [4, 8, 12], ["north", "south", "east"]), numbered_secret())
  for number in 1..=subjects {
    _ = trial.assign("P{number}", if number % 10 == 0 { "south" } else { "north" })
    if number % 7 == 0 { trial.withdraw("P{number}") }
  }

  trial
}

// Most of these would pass a replay, so only the seal can refuse them.
test "a long record is refused if it's altered anywhere" {
  subjects = each(3, 50, 1200)
  text = trial_of(subjects).save()
  var altered = json.decode<Record>(text)
  expect Trial.restore(json.encode(altered), numbered_secret()).save() == text

  at = each(0, subjects / 2, subjects - 1)
  match each(0..8) {
    0 => altered.traces[at].subject = "someone else"
    1 => altered.traces[at].has_withdrawn = not altered.traces[at].has_withdrawn
    2 => altered.traces[at].group = "D"
    3 => altered.traces.truncate(at)
    4 => altered.plan.categories[2] = "west"
    5 => altered.plan.categories.push("west")
    6 => for edit group in altered.plan.groups { group.weight *= 2 }
    else => altered.seal.truncate(at % 64)
  }

  expect Trial.restore(json.encode(altered), numbered_secret()) fails :seal_mismatch
}

test "a record is refused if a reason is altered, or a closing is hidden or shortened" {
  var altered = json.decode<Record>(suspend_leeds().trial.save())
  match each(0..3) {
    0 => altered.amendments[0].reason = "protocol 3"
    1 => altered.amendments.clear()
    else => altered.amendments[1].after_subjects = 3
  }

  expect Trial.restore(json.encode(altered), usual_secret) fails :seal_mismatch
}

test "a record is refused if a rename is hidden, moved or given another name" {
  saved = rename_leeds().trial.save()
  var altered = json.decode<Record>(saved)
  match each(0..3) {
    0 => altered.amendments.clear()
    1 => altered.amendments[0].after_subjects = 2
    else => altered = json.decode<Record>(saved.replace("Leeds General", "Leeds Royal"))
  }

  expect Trial.restore(json.encode(altered), usual_secret) fails :seal_mismatch
}

fn renumber(edit amendments: [Amendment]) {
  for at in 0..amendments.size { amendments[at].number = at + 1 }
}

fn resealed(altered: Record) -> Text {
  record.write(altered.plan, altered.traces, altered.amendments, Seed(usual_secret))
}

test "the seal refuses an amendment that's altered, added, dropped or moved, where a replay can't" {
  var altered = json.decode<Record>(amended)
  edit amendments = altered.amendments
  match each(0..7) {
    0 => amendments[0].reason = "audit "
    1 => amendments[3].change = :close_category("Leeds")
    2 => amendments[2].change = :set_block_sizes([6, 10])
    3 => amendments.push(Amendment { ..amendments[3], change: :add_category("Bath") })
    4 => amendments.truncate(3)
    5 => amendments.swap(1, 2)
    else => amendments[0].after_subjects = 1
  }

  renumber(edit amendments)
  expect Trial.restore(json.encode(altered), usual_secret) fails :seal_mismatch
  expect Trial.restore(resealed(altered), usual_secret).amendments == altered.amendments
}

test "the seal covers where a rename's old name ends and its new one starts" {
  var trial = Trial.new(plan_of([1, 1], [4], ["Leeds", "Leeds General"]), usual_secret)
  _ = trial.amend(:rename_category("Leeds", "General Infirmary"), "merged")
  var altered = json.decode<Record>(trial.save())
  altered.amendments[0].change = :rename_category("Leeds General", "Infirmary")
  expect Trial.restore(json.encode(altered), usual_secret) fails :seal_mismatch
  expect Trial.restore(resealed(altered), usual_secret).amendments == altered.amendments
}

test "a sealed record can't have an assignment that wasn't dealt" {
  trial = ann_and_bob()
  var traces = trial.traces()
  match each(0..6) {
    0 => traces[1].group = if traces[1].group == "A" { "B" } else { "A" }
    1 => traces[1].category = "west"
    2 => traces[1].block_size = 9
    3 => traces[1].subject = each("ann", " ")
    4 => traces[1].number = 3
    else => traces[1] = traces[0]
  }

  forged = record.write(trial.plan, traces, [], Seed(numbered_secret()))
  expect Trial.restore(forged, numbered_secret()) fails :replay_differs(2)
}

test "a long record's replay is checked to its end" {
  trial = trial_of(1200)
  var traces = trial.traces()
  traces[1199].block += 1
  forged = record.write(trial.plan, traces, [], Seed(numbered_secret()))
  expect Trial.restore(forged, numbered_secret()) fails :replay_differs(1200)
}

test "a sealed record with an unsound plan is refused" {
  forged = record.write(plan_of([2, 1], [4]), [], [], Seed(numbered_secret()))
  expect Trial.restore(forged, numbered_secret()) fails :unreadable(
    "a block of 4 can't hold the exact ratio"
  )
}

fn with_inserted(at: Int, take change: Change, after_subjects: Int) -> Text {
  var altered = json.decode<Record>(amended)
  altered.amendments.insert(at, Amendment { number: 0, change, reason: "forged", after_subjects })
  renumber(edit altered.amendments)
  resealed(altered)
}

test "a sealed record can't have an amendment that would have been refused" {
  refused: List<Change> = [
    :add_category("York"),
    :add_category(" "),
    :close_category("York"),
    :close_category("Hull"),
    :reopen_category("Hull"),
    :reopen_category("Leeds"),
    :set_block_sizes([4]),
    :set_block_sizes([4, 5]),
    :set_block_sizes([6, 6]),
    :set_block_sizes([]),
    :rename_category("Hull", "Bath"),
    :rename_category("Leeds", " "),
    :rename_category("Leeds", "Leeds"),
    :rename_category("Leeds", "York"),
  ]
  for change in refused {
    expect Trial.restore(with_inserted(1, change, 1), usual_secret) fails :impossible_amendment(2)
  }
}

test "a sealed record can't have an amendment with no reason, the wrong number or the wrong point" {
  var altered = json.decode<Record>(amended)
  edit last = altered.amendments[3]
  match each(0..3) {
    0 => last.reason = " "
    1 => last.number = each(0, 3, 5)
    else => last.after_subjects = each(Int.min_value(), -1, 0, 3, Int.max_value())
  }

  expect Trial.restore(resealed(altered), usual_secret) fails :impossible_amendment(4)
}

test "a sealed record can't have a subject whose category was then closed" {
  expect Trial.restore(
    with_inserted(1, :close_category("Leeds"), 0),
    usual_secret,
  ) fails :replay_differs(1)
  expect Trial.restore(
    with_inserted(3, :close_category("Hull"), 1),
    usual_secret,
  ) fails :replay_differs(2)
}

test "a sealed record can't have a subject before its category, or its block's size, was allowed" {
  var altered = json.decode<Record>(amended)
  late = altered.amendments.remove(each(1, 2))
  altered.amendments.push(Amendment { ..late, after_subjects: 2 })
  renumber(edit altered.amendments)
  expect Trial.restore(resealed(altered), usual_secret) fails :replay_differs(2)
}

test "a sealed record can't have a subject under a name that its category had given up" {
  forged = with_inserted(1, :rename_category("Leeds", "Bath"), 0)
  expect Trial.restore(forged, usual_secret) fails :replay_differs(1)
}
