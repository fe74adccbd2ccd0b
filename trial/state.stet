// What a trial holds, and the claims that every call has to keep true.

part of blocks

// A subject's record. It has its category's index in the plan, since a rename doesn't change that.
type Entry { assignment: Assignment, category_index: Int, place: Place }

// A trial is `unique` because a copy would deal the same places again, and what was assigned on it
// would never be recorded. Stet would otherwise make one unasked, such as for a getter's result.
pub unique type Trial {
  // The plan that's now in force.
  pub readonly plan: Plan,
  pub readonly starting_plan: Plan,
  // In the order that they were made.
  pub readonly amendments: List<Amendment>,
  seed: Seed,
  design: Design,
  categories: Categories,
  // By subject, in order of arrival.
  entries: Map<Text, Entry>,
  // The earliest subject with each folded id, so that finding an alike one takes no search.
  earliest: Map<Text, Text>,
  // Who has left, and how many from each category and group. Dealing never looks at these.
  withdrawn: Set<Text>,
  withdrawn_counts: Map<(Int, Int), Int>,
}
  // The design and the categories are those of the plan in force.
  claim @design.follows(@plan) and @plan.has_distinct_names()
  claim @categories.are_named(@plan.categories)
  claim every category in @categories.all {
    category.dealer.ratio == @design.ratio
      and category.dealer.latest_rounds() <= @design.most_rounds
  }

  // The plan in force is the starting plan, as amended.
  claim @plan.groups == @starting_plan.groups
  claim @plan.categories == categories_after(@starting_plan, @amendments)
  claim @plan.block_sizes == sizes_after(@starting_plan, @amendments)
  claim @design.size_lists == size_lists_after(@starting_plan, @amendments)
  claim @categories.first_names() == first_names_after(@starting_plan, @amendments)
  claim every name: Text {
    is_open_after(name, @starting_plan, @amendments) == @categories.is_open(name)
  }

  claim every at, made in @amendments {
    made.number == at + 1 and made.after_subjects <= @entries.size
  }

  // A category's subjects have just the places that were dealt for it, in the same order.
  claim every index, category in @categories.all {
    places_in(@entries.values(), index) == category.dealer.places
  }
  claim @categories.places_dealt() == @entries.size

  // Every place can be worked out again from the starting plan, the amendments and the seed.
  claim every category in @categories.all { category.dealer.is_drawn_from(@seed) }
  claim every _, entry in @entries {
    0 <= entry.category_index < @categories.all.size
      and @design.size_lists.get(entry.place.size_list) is some(sizes)
      and sizes == sizes_after(@starting_plan, made_before(entry.assignment.number, @amendments))
      and if entry.place.position == 1 {
        has_drawn_size(
          entry.place,
          sizes,
          @categories.all[entry.category_index].dealer.stream,
          @seed,
        )
      }
  }

  // Each subject was told the group that its place is for.
  claim every subject, entry in @entries {
    entry.assignment.subject == subject
      and 0 <= entry.place.group < @plan.groups.size
      and entry.assignment.group == @plan.groups[entry.place.group].name
  }

  // Each subject was told the name that its category had when it arrived.
  claim every _, entry in @entries {
    category_at(entry.assignment.number, entry.assignment.category, @starting_plan, @amendments)
      == entry.category_index
  }

  // Each subject's category was open when it arrived.
  claim every _, entry in @entries {
    is_open_after(
      entry.assignment.category,
      @starting_plan,
      made_before(entry.assignment.number, @amendments),
    )
  }

  // Arrivals are numbered from 1, in order.
  claim every at, entry in @entries.values() { entry.assignment.number == at + 1 }

  // `earliest` covers every subject, and names only subjects.
  claim every key, subject in @earliest { @entries.has(subject) and ids.folded(subject) == key }
  claim every subject, entry in @entries {
    @earliest.get(ids.folded(subject)) is some(first)
      and @entries.get(first) is some(first_entry)
      and first_entry.assignment.number <= entry.assignment.number
  }

  // Only subjects on record have left, and the counts are those of them, by category and in all.
  claim every subject in @withdrawn { @entries.has(subject) }
  claim every index: Int, group: Int {
    (@withdrawn_counts.get((index, group)) else 0)
      == withdrawn_from(@entries.values(), @withdrawn, index, group)
  }

  claim every group: Int {
    total_for(@withdrawn_counts.entry_list(), group)
      == withdrawn_in_all(@entries.values(), @withdrawn, group)
  }

  // No call gives a place to a new subject whose id is alike to another on record. This is about
  // calls, and not every trial, since a restored record may have alike ids already.
  claim every pub method {
    every subject, _ in @entries, other, _ in @entries {
      if other != subject and are_alike(subject, other) { (old @entries).has(subject) }
    }
  }

  // No call changes anyone's assignment or place, the starting plan or an earlier amendment.
  claim every pub method {
    (old @entries).values().is_prefix_of(@entries.values())
      and @starting_plan == old @starting_plan
      and (old @amendments).is_prefix_of(@amendments)
  }

  // The stated bound never falls.
  claim every pub method { @design.most_rounds >= old @design.most_rounds }
