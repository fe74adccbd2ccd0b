// The reports on balance and guessability, and the traces.

part of blocks

// Reports how far a category is from the exact ratio, and how far the largest block that was
// ever allowed could take it.
pub fn Trial.balance(self, category: Str) -> Balance fails Refusal {
  claim fails == not @plan.categories.has(category)
  claim if succeeds { balance.measures_its_tallies(result, @design.ratio.weights) }
  claim if succeeds {
    result.imbalance.is_at_most(result.worst_possible)
      and result.worst_possible == @design.most_rounds
  }

  claim if succeeds {
    @categories.index_of(category) is some(index) and every group, tally in result.tallies {
      tally.group == @plan.groups[group].name
        and tally.assigned
          == places_in(@entries.values(), index).count(place => place.group == group)
        and tally.remaining
          == tally.assigned - withdrawn_from(@entries.values(), @withdrawn, index, group)
    }
  }

  index = @categories.index_of(category) else fail :unknown_category(category)
  dealer = @categories.all[index].dealer
  proof keeps_stated_bound(dealer, @design)
  withdrawn =
    List.filled_by(dealer.counts.size, group => @withdrawn_counts.get((index, group)) else 0)
  balance.of_counts(
    @plan.groups, @design.ratio.weights, dealer.counts, withdrawn, @design.most_rounds,
  )
}

// Reports the same for all categories together. They can all lean the same way at once, so the
// worst possible is that of one category, times the number of categories.
pub fn Trial.overall_balance(self) -> Balance {
  claim result.imbalance.is_at_most(result.worst_possible)
  claim result.worst_possible == @design.most_rounds * @plan.categories.size
  claim balance.measures_its_tallies(result, @design.ratio.weights)
  claim every group, tally in result.tallies {
    tally.group == @plan.groups[group].name
      and tally.assigned == @entries.values().count(entry => entry.place.group == group)
      and tally.remaining == tally.assigned - withdrawn_in_all(@entries.values(), @withdrawn, group)
  }

  var assigned = List.filled(@plan.groups.size, 0)
  for at, category in @categories.all {
    invariant assigned.size == @plan.groups.size
    invariant is_within(@design.most_rounds * at, assigned, @design.ratio.weights)
    invariant every group, count in assigned {
      count == assigned_among(@entries.values(), at, group)
    }

    spec before = assigned
    counts = category.dealer.counts
    assigned = List.filled_by(counts.size, group => assigned[group] + counts[group])
    proof bounds_add(
      @design.most_rounds * at,
      before,
      @design.most_rounds,
      counts,
      assigned,
      @design.ratio.weights,
    )

    proof one_more_category(@entries.values(), at)
  }

  proof categories_cover_everyone(self)
  withdrawn = totals_by_group(@withdrawn_counts, @plan.groups.size)
  worst_possible = i128(@design.most_rounds) * @categories.all.size
  balance.of_counts(@plan.groups, @design.ratio.weights, assigned, withdrawn, worst_possible)
}

fn totals_by_group(counts: Map<(Int, Int), Int>, groups: Size) -> List<Int> {
  claim result.size == groups
  claim every group, total in result { total == total_for(counts.entry_list(), group) }

  var totals = List.filled(groups, 0)
  for (_, group), count in counts { totals[group] += count }
  totals
}

// Reports how often a watcher who knew the plan, and saw each amendment and each of a category's
// assignments as it was made, could have guessed the next. It replays those assignments, so it
// takes time in proportion.
pub fn Trial.guessability(self, category: Str) -> Guessability fails Refusal {
  claim fails == not @plan.categories.has(category)
  claim if succeeds {
    @categories.index_of(category) is some(index)
      and result.assignments == places_in(@entries.values(), index).size
      and 0 <= result.certain <= result.assignments
      and watcher.is_heaviest_share(result.blind_rate, @design.ratio)
  }

  index = @categories.index_of(category) else fail :unknown_category(category)
  watcher.score(@design, [@categories.all[index].dealer.history()])
}

// Reports the same for all categories together, for a watcher who knows each arrival's category.
pub fn Trial.overall_guessability(self) -> Guessability {
  claim result.assignments == @entries.size and 0 <= result.certain <= result.assignments
  claim watcher.is_heaviest_share(result.blind_rate, @design.ratio)

  histories = @categories.all.map(category => category.dealer.history())
  watcher.score(@design, histories)
}

// Returns where a subject's assignment came from, or none if it has none. A trace says where its
// block ends, so keep it from anyone who enrolls subjects.
pub fn Trial.trace_of(self, subject: Str) -> Trace? {
  claim (result is none) == (@find(subject) is none)
  claim if result is some(found) {
    is_trace_of(found, @entries[subject]) and found.has_withdrawn == @withdrawn.has(subject)
  }

  @traced(try @entries.get(subject))
}

// Returns every subject's trace, in order of arrival.
pub fn Trial.traces(self) -> List<Trace> {
  claim result.size == @entries.size
  claim every at, listed in result {
    listed.number == at + 1 and @trace_of(listed.subject) == listed
  }

  claim every subject: Text {
    if @trace_of(subject) is some(found) { result.has(found) }
  }

  // The block rules hold of what an auditor is shown.
  claim every listed in result {
    category_at(listed.number, listed.category, @starting_plan, @amendments) is some(index)
      and 0 <= index < @plan.categories.size
  }

  claim begins_allowed_blocks(result, @starting_plan, @amendments)
  claim every index in 0..@plan.categories.size {
    fills_blocks_in_order(traces_in(result, index, @starting_plan, @amendments))
      and has_exact_ratio(traces_in(result, index, @starting_plan, @amendments), @plan)
  } by {
    traces_keep_block_rules(self, result, index)
  }

  @entries.map((_, entry) => @traced(entry))
}

fn Trial.traced(self, entry: Entry) -> Trace {
  Assignment { number, subject, category, group } = entry.assignment
  Place { block, block_size, position, .. } = entry.place
  Trace {
    number,
    subject,
    category,
    group,
    block,
    block_size,
    position,
    has_withdrawn: @withdrawn.has(subject),
  }
}
