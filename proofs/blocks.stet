part of blocks

proof fn one_more_entry(entries: [Entry], entry: Entry, index: Int) {
  claim places_in(entries + [entry], index)
    == places_in(entries, index) + if entry.category_index == index { [entry.place] } else { [] }
}

// Whether these traces show these places, one for one.
spec fn shows_places(run: [Trace], places: [Place], plan: Plan) -> Bool {
  run.size == places.size and every at, place in places { shows_place(run[at], place, plan) }
}

spec fn shows_place(shown: Trace, place: Place, plan: Plan) -> Bool {
  shown.block == place.block
    and shown.block_size == place.block_size
    and shown.position == place.position
    and 0 <= place.group < plan.groups.size
    and shown.group == plan.groups[place.group].name
}

// A category's traces show its dealer's places, so the dealer's rules carry over to them.
proof fn traces_keep_block_rules(trial: Trial, traces: [Trace], index: Int) {
  spec run = traces_in(traces, index, trial.starting_plan, trial.amendments)

  require 0 <= index < trial.plan.categories.size, traces.size == trial.entries.size
  require every at, entry in trial.entries.values() { is_trace_of(traces[at], entry) }

  claim fills_blocks_in_order(run)
  claim has_exact_ratio(run, trial.plan)

  category_shows_its_places(
    traces,
    trial.entries.values(),
    trial.plan,
    index,
    trial.starting_plan,
    trial.amendments,
  )
  ratio_carries_over(run, trial.categories.all[index].dealer, trial.plan)
}

proof fn category_shows_its_places(
  traces: [Trace],
  entries: [Entry],
  plan: Plan,
  index: Int,
  start: Plan,
  amendments: [Amendment],
) {
  require traces.size == entries.size
  require every at, entry in entries {
    category_at(traces[at].number, traces[at].category, start, amendments) == entry.category_index
      and shows_place(traces[at], entry.place, plan)
  }

  claim shows_places(traces_in(traces, index, start, amendments), places_in(entries, index), plan)

  if entries.size > 0 {
    last = entries.size - 1
    category_shows_its_places(traces[..last], entries[..last], plan, index, start, amendments)
  }
}

proof fn ratio_carries_over(run: [Trace], dealer: Dealer, plan: Plan) {
  require shows_places(run, dealer.places, plan)
  require dealer.ratio.follows(plan), plan.has_distinct_names()
  claim has_exact_ratio(run, plan)

  prove every at in 0..run.size, group in 0..plan.groups.size {
    if run[at].position == run[at].block_size {
      run.count(each => each.block == run[at].block and each.group == plan.groups[group].name)
          * plan.total_weight()
        == run[at].block_size * plan.groups[group].weight
    }
  } by {
    names_count_as_indexes(run, dealer.places, plan, run[at].block, group)
    if run[at].position == run[at].block_size {
      share_is_declared(
        dealer.ratio,
        plan,
        group,
        in_block(dealer.places, run[at].block, group),
        run[at].block_size,
      )
    }
  }
}

// No two groups have the same name, so counting by name is counting by index.
proof fn names_count_as_indexes(run: [Trace], places: [Place], plan: Plan, block: Int, group: Int) {
  require shows_places(run, places, plan), plan.has_distinct_names(), 0 <= group < plan.groups.size
  claim run.count(each => each.block == block and each.group == plan.groups[group].name)
    == in_block(places, block, group)

  if run.size > 0 {
    names_count_as_indexes(run[..run.size - 1], places[..run.size - 1], plan, block, group)
  }
}

// A share of the ratio in lowest terms is the same share of the ratio that was declared.
proof fn share_is_declared(ratio: Ratio, plan: Plan, group: Int, count: Int, size: Int) {
  require ratio.follows(plan), 0 <= group < plan.groups.size
  require count * ratio.round_size == size * ratio.weights[group]
  claim count * plan.total_weight() == size * plan.groups[group].weight

  totals_scale(plan.groups, ratio.weights, ratio.weights[0], plan.groups[0].weight)
}

proof fn totals_scale(groups: [Group], weights: [Int], a: Int, b: Int) {
  require groups.size == weights.size
  require every at, group in groups { group.weight * a == b * weights[at] }
  claim groups.sum(group => group.weight) * a == b * weights.sum()

  if groups.size > 0 {
    totals_scale(groups[..groups.size - 1], weights[..groups.size - 1], a, b)
  }
}

// When one more subject leaves, only the counts for its own category and group go up.
proof fn one_more_leaves(trial: Trial, subject: Text, after: Set<Text>) {
  require trial.entries.has(subject), not trial.withdrawn.has(subject)
  require every other: Text {
    after.has(other) == (other == subject or trial.withdrawn.has(other))
  }

  spec entries = trial.entries.values()
  spec leaver = trial.entries[subject]
  claim every index: Int, group: Int {
    withdrawn_from(entries, after, index, group)
      == withdrawn_from(entries, trial.withdrawn, index, group)
        + Int(index == leaver.category_index and group == leaver.place.group)
  }

  claim every group: Int {
    withdrawn_in_all(entries, after, group)
      == withdrawn_in_all(entries, trial.withdrawn, group) + Int(group == leaver.place.group)
  }

  at = leaver.assignment.number - 1
  prove every other, entry in entries { other == at or entry.assignment.subject != subject }
}

// How many a group has been assigned in the plan's first few categories.
spec fn assigned_among(entries: [Entry], categories: Int, group: Int) -> Int {
  entries.count(entry => entry.place.group == group and 0 <= entry.category_index < categories)
}

proof fn one_more_category(entries: [Entry], at: Int) {
  require at >= 0
  claim every group: Int {
    assigned_among(entries, at + 1, group)
      == assigned_among(entries, at, group)
        + places_in(entries, at).count(place => place.group == group)
  }
}

proof fn categories_cover_everyone(trial: Trial) {
  spec entries = trial.entries.values()
  claim every group: Int {
    assigned_among(entries, trial.categories.all.size, group)
      == entries.count(entry => entry.place.group == group)
  }
}

proof fn keeps_stated_bound(dealer: Dealer, design: Design) {
  require dealer.ratio == design.ratio, dealer.latest_rounds() <= design.most_rounds
  claim is_within(design.most_rounds, dealer.counts, design.ratio.weights)

  bound_widens(dealer.latest_rounds(), design.most_rounds, dealer.counts, dealer.ratio.weights)
}

proof fn all_are_made_before(number: Int, amendments: [Amendment]) {
  require every made in amendments { made.after_subjects < number }
  claim made_before(number, amendments) == amendments
}
