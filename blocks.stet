// Assigns arrivals to weighted groups through shuffled blocks of varying size, and keeps each
// category of arrivals balanced. Start with Trial.new.
//
// This file has the public types, and Trial is in its parts:
// - trial/starting.stet has `new`.
// - trial/subjects.stet has `assign`, `find`, `category_of`, `assignments`, `withdraw` and
//   `has_withdrawn`.
// - trial/amending.stet has `amend` and `is_open`.
// - trial/reporting.stet has `balance`, `overall_balance`, `guessability`, `overall_guessability`,
//   `trace_of` and `traces`.
// - trial/saving.stet has `save` and `restore`.
// - trial/state.stet has the fields, and the claims that hold of every trial.
// - trial/specs.stet and trial/comparing.stet have the terms that claims use, and
//   proofs/blocks.stet has the lemmas.

pub module

part trial/starting, trial/subjects, trial/amending, trial/reporting, trial/saving
part trial/state, trial/specs, trial/comparing, proofs/blocks

import ./amendment {
  categories_after, category_at, first_names_after, is_open_after, made_before, size_lists_after,
  sizes_after,
}
import ./audit { begins_allowed_blocks, fills_blocks_in_order, has_exact_ratio, traces_in }
import ./balance
import ./categories { Categories }
import ./dealer { Dealer, Outcome, Place, comes_next, has_drawn_size, in_block }
import ./design { Design, Ratio }
import ./fraction
import ./ids { are_alike }
import ./imbalance { bound_widens, bounds_add, is_within }
import ./record
import ./seed { Seed }
import ./watcher

pub type Plan = design.Plan
pub type Group = design.Group
pub type PlanError = design.PlanError
pub type ShortSeed = seed.ShortSeed
pub type LongSeed = seed.LongSeed
pub type Balance = balance.Balance
pub type Tally = balance.Tally
pub type Fraction = fraction.Fraction
pub type Guessability = watcher.Guessability
pub type Change = amendment.Change
pub type Amendment = amendment.Amendment
pub type AmendmentRefusal = amendment.AmendmentRefusal
pub type Trace = record.Trace
pub type RestoreError = record.RestoreError

// What the people who enroll subjects may see. It says nothing of blocks, since knowing where a
// block ends would give its last places away. The number counts the trial's arrivals from 1.
pub data Assignment { number: Int, subject: Text, category: Text, group: Text }

pub type Refusal =
  | blank_subject
  // Holds the id on record that the new one is alike to, or the earliest if there are several.
  | alike_subject(Text)
  | unknown_category(Text)
  | closed_category(Text)
  | unknown_subject(Text)

Refusal is Shown {
  fn text(self) -> Text {
    match self {
      :blank_subject => "a subject can't be blank"
      :alike_subject(on_record) => "the id is too like \"{on_record}\", which is already on record"
      :unknown_category(name) => "the plan has no category \"{name}\""
      :closed_category(name) => "the category \"{name}\" is closed"
      :unknown_subject(subject) => "the subject \"{subject}\" has no assignment"
    }
  }
}
