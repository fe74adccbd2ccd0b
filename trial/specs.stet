// The terms that a trial's claims use. They're never built. Each is written apart from the code
// that it checks, however alike they look, so that one slip can't change both.

part of blocks

spec fn places_in(entries: [Entry], index: Int) -> [Place] {
  entries.filter(entry => entry.category_index == index).map(entry => entry.place)
}

// A subject's category and place.
spec fn Trial.dealt_to(self, subject: Text) -> (Int, Place)? {
  entry = try @entries.get(subject)
  (entry.category_index, entry.place)
}

spec fn Trial.is_earliest_alike(self, named: Text, subject: Str) -> Bool {
  @entries.has(named) and are_alike(subject, named) and every other, entry in @entries {
    if are_alike(subject, other) { @entries[named].assignment.number <= entry.assignment.number }
  }
}

spec fn withdrawn_from(entries: [Entry], withdrawn: Set<Text>, index: Int, group: Int) -> Int {
  entries.count(
    entry => entry.category_index == index
      and entry.place.group == group
      and withdrawn.has(entry.assignment.subject)
  )
}

spec fn withdrawn_in_all(entries: [Entry], withdrawn: Set<Text>, group: Int) -> Int {
  entries.count(entry => entry.place.group == group and withdrawn.has(entry.assignment.subject))
}

spec fn total_for(counts: [MapEntry<(Int, Int), Int>], group: Int) -> Int {
  counts.sum(each => if each.key.1 == group { each.value } else { 0 })
}

spec fn Trial.is_closed(self, name: Str) -> Bool {
  @categories.index_of(name) is some(index) and not @categories.all[index].is_open
}

spec fn Trial.allows(self, change: Change) -> Bool {
  match change {
    :add_category(name) => not name.is_blank() and not @plan.categories.has(name)
    :close_category(name) => @plan.categories.has(name) and not @is_closed(name)
    :reopen_category(name) => @is_closed(name)
    :set_block_sizes(sizes) => sizes != @plan.block_sizes and @design.ratio.accepts(sizes)
    :rename_category(from, to) =>
      @plan.categories.has(from) and not to.is_blank() and not @plan.categories.has(to)
  }
}

// Whether a trace says just what its subject was told, and which place it was dealt.
spec fn is_trace_of(shown: Trace, entry: Entry) -> Bool {
  (shown.number, shown.subject) == (entry.assignment.number, entry.assignment.subject)
    and (shown.category, shown.group) == (entry.assignment.category, entry.assignment.group)
    and (shown.block, shown.block_size) == (entry.place.block, entry.place.block_size)
    and shown.position == entry.place.position
}

spec fn Trial.has_traces(self, traces: [Trace]) -> Bool {
  traces.size == @entries.size and every at, entry in @entries.values() {
    is_trace_of(traces[at], entry)
      and traces[at].has_withdrawn == @withdrawn.has(entry.assignment.subject)
  }
}

spec fn Trial.is_as_recorded(self, found: record.Record) -> Bool {
  @starting_plan == found.plan and @amendments == found.amendments and @has_traces(found.traces)
}
