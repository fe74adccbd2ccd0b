// The changes that may be made to a running trial, and what a list of them means.

import ./design { Plan }

pub type Change = add_category(Text)

pub data Amendment {
  // Counts the trial's amendments from 1.
  number: Int,
  change: Change,
  reason: Text,
  // How many subjects the whole trial had when it was made.
  after_subjects: Int,
}

pub type AmendmentRefusal = blank_reason | blank_category | existing_category(Text)

AmendmentRefusal is Shown {
  fn text(self) -> Text {
    match self {
      :blank_reason => "an amendment needs a reason"
      :blank_category => "a category can't have a blank name"
      :existing_category(name) => "the plan already has the category \"{name}\""
    }
  }
}

// The amendments that had been made when the subject with this number arrived.
pub spec fn made_before(number: Int, amendments: [Amendment]) -> [Amendment] {
  amendments.filter(each => each.after_subjects < number)
}

pub spec fn categories_after(start: Plan, amendments: [Amendment]) -> [Text] {
  last = amendments.last() else return start.categories
  earlier = categories_after(start, amendments[..amendments.size - 1])
  if last.change is :add_category(name) { earlier + [name] } else { earlier }
}
