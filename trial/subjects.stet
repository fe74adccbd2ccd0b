// Assigning, withdrawing and looking up subjects.

part of blocks

// Gives a new subject its category's next place. A subject that already has an assignment gets that
// one again, whatever category is passed. Any other id that differs from one on record only by
// white space at its ends, or by the case of A to Z, is refused.
pub fn Trial.assign(edit self, subject: Str, category: Str) -> Assignment fails Refusal {
  claim if (old self).find(subject) is some(original) {
    succeeds and result == original and identical(self, old self)
  } else if any other, _ in old @entries { are_alike(subject, other) } {
    fails Refusal.alike_subject(named) and (old self).is_earliest_alike(named, subject)
  } else {
    fails == (subject.is_blank() or not @plan.categories.has(category) or @is_closed(category))
      and not fails Refusal.alike_subject(_)
      and (fails Refusal.closed_category(named) and named == category)
        == (@is_closed(category) and not subject.is_blank())
      and if succeeds {
        result.category == category and result.number == old @entries.size + 1
      }
  }

  claim if succeeds { @find(subject) == result } else { identical(self, old self) }
  claim every other: Text { other == subject or @find(other) == (old self).find(other) }
  claim every other: Text {
    other == subject or @dealt_to(other) == (old self).dealt_to(other)
  }

  claim @entries.size == old @entries.size + Int(succeeds and not (old @entries).has(subject))
  claim identical(
    (@plan, @amendments, @seed, @withdrawn),
    old (@plan, @amendments, @seed, @withdrawn),
  )

  // A new subject's place is up to its category's dealer, which doesn't know the name in force.
  claim if succeeds and not (old @entries).has(subject) {
    @categories.index_of(category) is some(index)
      and @entries[subject].category_index == index
      and @categories.all[index].dealer.places.last() == @entries[subject].place
      and @categories.all.size == old @categories.all.size
      and every at, before in old @categories.all {
        identical(
          @categories.all[at].dealer,
          if at == index { before.dealer.after_dealing(@design, @seed) } else { before.dealer },
        )
      }
  }

  if @find(subject) is some(original) { return original }
  if @earliest.get(ids.folded(subject)) is some(on_record) { fail :alike_subject(on_record) }
  @give_place(subject, category)
}

// Gives a subject its category's next place, even if its id is alike to one on record.
fn Trial.give_place(edit self, subject: Str, category: Str) -> Assignment fails Refusal {
  proved require not @entries.has(subject)

  if subject.is_blank() { fail :blank_subject }
  index = @categories.index_of(category) else fail :unknown_category(category)
  if not @categories.all[index].is_open { fail :closed_category(category) }
  place = @categories.deal(index, @design, @seed)
  group = @plan.groups[place.group].name
  assignment = Assignment { number: @entries.size + 1, subject, category, group }
  @entries[subject] = Entry { assignment, category_index: index, place }
  _ = @earliest.get_or_insert(ids.folded(subject), subject)
  proof all_are_made_before(assignment.number, @amendments)
  spec entry = @entries[subject]
  prove @entries.values() == (old @entries).values() + [entry]
  prove every other: Int {
    places_in(@entries.values(), other)
      == places_in((old @entries).values(), other) + if other == index { [place] } else { [] }
  } by {
    one_more_entry((old @entries).values(), entry, other)
  }

  assignment
}

// Returns the subject's assignment, or none if it has none yet.
pub fn Trial.find(self, subject: Str) -> Assignment? {
  claim (result is not none) == @entries.has(subject)
  claim if result is some(told) {
    told.subject == subject and told == @entries[subject].assignment
  }

  @entries.get(subject)?.assignment
}

// Returns the present name of the subject's category, or none if that exact id isn't on record.
// Ask before an enrollment, to see whether another category has used the id. An assignment can't
// show that, since it keeps the name that it was made under.
pub fn Trial.category_of(self, subject: Str) -> Text? {
  claim if @find(subject) is some(told) {
    category_at(told.number, told.category, @starting_plan, @amendments) is some(index)
      and result is some(name)
      and categories_after(@starting_plan, @amendments).get(index) == name
  } else {
    result is none
  }

  entry = try @entries.get(subject)
  @plan.categories[entry.category_index]
}

// Returns every assignment, in order of arrival.
pub fn Trial.assignments(self) -> List<Assignment> {
  claim result.size == @entries.size
  claim every at, listed in result { listed.number == at + 1 and @find(listed.subject) == listed }
  claim every subject: Text {
    if @find(subject) is some(told) { result.has(told) }
  }

  @entries.map((_, entry) => entry.assignment)
}

// Records that a subject has left. It keeps its assignment, and its place stays used.
pub fn Trial.withdraw(edit self, subject: Str) fails Refusal {
  claim fails == ((old self).find(subject) is none)
  claim if fails { fails Refusal.unknown_subject(named) and named == subject }
  claim if succeeds { @withdrawn.has(subject) } else { identical(self, old self) }
  claim every other: Text {
    other == subject or @withdrawn.has(other) == (old @withdrawn).has(other)
  }

  claim @same_but_for_withdrawals(old self)

  entry = @entries.get(subject) else fail :unknown_subject(subject)
  if @withdrawn.add(subject) {
    @withdrawn_counts.increment((entry.category_index, entry.place.group))
    proof one_more_leaves(old self, subject, @withdrawn)
  }
}

// Refuses an id that isn't on record, since "no" would pass for a subject who's still taking part.
pub fn Trial.has_withdrawn(self, subject: Str) -> Bool fails Refusal {
  claim fails == (@find(subject) is none)
  claim if fails { fails Refusal.unknown_subject(named) and named == subject }
  claim if succeeds { result == @withdrawn.has(subject) }

  if not @entries.has(subject) { fail :unknown_subject(subject) }
  @withdrawn.has(subject)
}
