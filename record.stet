// The record of a trial, as an auditor sees it and as it's saved.

part proofs/record

import json { Json }
import ./amendment { Amendment, Change }
import ./design { Group, Plan }
import ./seed { Seed }

// An assignment, and where it came from. Blocks are numbered from 1 in each category, and positions
// from 1 in each block. A block is finished once it has a position that equals its size.
pub data Trace {
  number: Int,
  subject: Text,
  category: Text,
  group: Text,
  block: Int,
  block_size: Int,
  position: Int,
  has_withdrawn: Bool,
}

pub data Record { plan: Plan, traces: List<Trace>, amendments: List<Amendment> = [], seal: Text }

// A trial that was never amended is saved with no "amendments", as it was before there were any.
Record is Json {
  is_saved = true
  omits_defaults = true
}

pub type RestoreError =
  | unreadable(Text)
  | seal_mismatch
  | replay_differs(Int)
  | impossible_amendment(Int)

RestoreError is Shown {
  fn text(self) -> Text {
    match self {
      :unreadable(reason) => "the record can't be read: {reason}"
      :seal_mismatch => "the seed isn't this trial's, or the record has been altered"
      :replay_differs(number) => "assignment {number} isn't the one that the plan and the seed give"
      :impossible_amendment(number) => "amendment {number} couldn't have been made as it's recorded"
    }
  }
}

pub fn write(
  take plan: Plan,
  take traces: List<Trace>,
  take amendments: List<Amendment>,
  seed: Seed,
) -> Text {
  claim json.spells(result, Record {
    plan: old plan,
    traces: old traces,
    amendments: old amendments,
    seal: seed.seal(sealed_text(old plan, old traces, old amendments)),
  })

  seal = seed.seal(sealed_text(plan, traces, amendments))
  json.encode(Record { plan, traces, amendments, seal })
}

// Reads a record, and checks that it's just what was written with this seed. A replay alone
// wouldn't notice two subjects being swapped, or a wrong secret that agrees on the first few
// groups.
pub fn read(saved: [u8], seed: Seed) -> Record fails RestoreError {
  claim if succeeds {
    json.decode_strict<Record>(saved) == result and result.is_sealed_by(seed)
  }

  record = json.decode_strict<Record>(saved) catch e { fail :unreadable("{e}") }
  if not record.is_sealed_by(seed) { fail :seal_mismatch }
  record
}

pub fn Record.is_sealed_by(self, seed: Seed) -> Bool {
  claim result == (@seal == seed.seal(sealed_text(@plan, @traces, @amendments)))

  seed.is_seal_of(@seal, sealed_text(@plan, @traces, @amendments))
}

// Spells out all that a record says. It isn't the JSON, which may be reformatted without harm.
// Each name follows its length, so no two records have the same text.
fn sealed_text(plan: Plan, traces: [Trace], amendments: [Amendment]) -> Text {
  claim result == spelled(plan, traces, amendments)

  var text = ""
  for at, group in plan.groups {
    invariant text == plan.groups[..at].flat_map(group_line)

    text.add("group {with_length(group.name)} {group.weight}\n")
  }

  text.add(size_lines(plan.block_sizes))
  spec sizes = text
  for at, category in plan.categories {
    invariant text == sizes + plan.categories[..at].flat_map(category_line)

    text.add("category {with_length(category)}\n")
  }

  spec categories = text
  for at, each in traces {
    invariant text == categories + traces[..at].flat_map(trace_line)

    text.add("subject {each.number} {with_length(each.subject)} {with_length(each.category)} ")
    text.add("{with_length(each.group)} {each.block} {each.block_size} {each.position} ")
    text.add("{each.has_withdrawn}\n")
  }

  spec subjects = text
  for at, each in amendments {
    invariant text == subjects + amendments[..at].flat_map(amendment_line)

    text.add("amendment {each.number} {each.after_subjects} ")
    text.add("{with_length(change_text(each.change))} {with_length(each.reason)}\n")
  }

  text
}

fn change_text(change: Change) -> Text {
  claim result == spelled_change(change)

  match change {
    :add_category(name) => "add {name}"
    :close_category(name) => "close {name}"
    :reopen_category(name) => "reopen {name}"
    :set_block_sizes(sizes) => size_lines(sizes)
    :rename_category(from, to) => "rename {with_length(from)} {to}"
  }
}

fn size_lines(sizes: [Int]) -> Text {
  claim result == sizes.flat_map(size_line)

  var text = ""
  for size in sizes { text.add("size {size}\n") }

  text
}

fn with_length(name: Str) -> Text {
  claim result == named(name)

  "{name.size}:{name}"
}

// No two records have the same sealed text, so a seal covers every part of its record.
pub proof fn seal_covers_everything(one: Record, other: Record) {
  claim if sealed_text(one.plan, one.traces, one.amendments)
      == sealed_text(other.plan, other.traces, other.amendments) {
    one.plan == other.plan and one.traces == other.traces and one.amendments == other.amendments
  } by {
    spellings_differ(one, other)
  }
}
