// The changes that may be made to a running trial, and what a list of them means.

import json { Json }
import ./design { Plan, PlanError }

pub type Change =
  | add_category(Text)
  | close_category(Text)
  | reopen_category(Text)
  // For every block that begins from now on, in any category.
  | set_block_sizes(List<Int>)
  // It's still the same category, and its old name becomes free.
  | rename_category(from: Text, to: Text)

// A change is saved as its parts, and not as the words that it prints in.
Change is Json

Change is Shown {
  fn text(self) -> Text {
    match self {
      :add_category(name) => "add category \"{name}\""
      :close_category(name) => "close category \"{name}\""
      :reopen_category(name) => "reopen category \"{name}\""
      :set_block_sizes(sizes) => "set block sizes to {sizes.map(size => "{size}").join(", ")}"
      :rename_category(from, to) => "rename category \"{from}\" to \"{to}\""
    }
  }
}

pub data Amendment {
  // Counts the trial's amendments from 1.
  number: Int,
  change: Change,
  reason: Text,
  // How many subjects the whole trial had when it was made.
  after_subjects: Int,
}

pub type AmendmentRefusal =
  | blank_reason
  | blank_category
  | existing_category(Text)
  | unknown_category(Text)
  | already_closed(Text)
  | already_open(Text)
  | same_block_sizes
  // Holds the error that a new plan with these sizes would get.
  | unsound_block_sizes(PlanError)

AmendmentRefusal is Shown {
  fn text(self) -> Text {
    match self {
      :blank_reason => "an amendment needs a reason"
      :blank_category => "a category can't have a blank name"
      :existing_category(name) => "the plan already has the category \"{name}\""
      :unknown_category(name) => "the plan has no category \"{name}\""
      :already_closed(name) => "the category \"{name}\" is already closed"
      :already_open(name) => "the category \"{name}\" is already open"
      :same_block_sizes => "those block sizes are already in force"
      :unsound_block_sizes(problem) => "{problem}"
    }
  }
}

// The amendments that had been made when the subject with this number arrived.
pub spec fn made_before(number: Int, amendments: [Amendment]) -> [Amendment] {
  amendments.filter(each => each.after_subjects < number)
}

pub spec fn categories_after(start: Plan, amendments: [Amendment]) -> [Text] {
  last = amendments.last() else return start.categories
  earlier = categories_after(start, amendments[..amendments.size - 1])
  match last.change {
    :add_category(name) => earlier + [name]
    :rename_category(from, to) => earlier.map(name => if name == from { to } else { name })
    else => earlier
  }
}

// The name that each category began with, in the plan's order.
pub spec fn first_names_after(start: Plan, amendments: [Amendment]) -> [Text] {
  last = amendments.last() else return start.categories
  earlier = first_names_after(start, amendments[..amendments.size - 1])
  if last.change is :add_category(name) { earlier + [name] } else { earlier }
}

// The index of the category that had this name when the subject with this number arrived.
pub spec fn category_at(number: Int, name: Text, start: Plan, amendments: [Amendment]) -> Int? {
  categories_after(start, made_before(number, amendments)).find(name)
}

pub spec fn is_open_after(category: Text, start: Plan, amendments: [Amendment]) -> Bool {
  last = amendments.last() else return start.categories.has(category)
  match last.change {
    :add_category(name) | :reopen_category(name) if name == category => true
    :rename_category(from, to) if to == category =>
      is_open_after(from, start, amendments[..amendments.size - 1])
    :close_category(name) | :rename_category(name, _) if name == category => false
    else => is_open_after(category, start, amendments[..amendments.size - 1])
  }
}

// Every list of block sizes that has been allowed, in order.
pub spec fn size_lists_after(start: Plan, amendments: [Amendment]) -> [List<Int>] {
  last = amendments.last() else return [start.block_sizes]
  earlier = size_lists_after(start, amendments[..amendments.size - 1])
  if last.change is :set_block_sizes(sizes) { earlier + [sizes] } else { earlier }
}

pub spec fn sizes_after(start: Plan, amendments: [Amendment]) -> [Int] {
  last = amendments.last() else return start.block_sizes
  if last.change is :set_block_sizes(sizes) { return sizes }
  sizes_after(start, amendments[..amendments.size - 1])
}
