// Assigns arrivals to weighted groups through shuffled blocks of varying size, and keeps each
// category of arrivals balanced. Start with Trial.new.

pub module

part proofs/blocks

import ./amendment {
  categories_after, category_at, first_names_after, is_open_after, made_before, size_lists_after,
  sizes_after,
}
import ./audit { begins_allowed_blocks, fills_blocks_in_order, has_exact_ratio, traces_in }
import ./balance
import ./dealer { Dealer, Outcome, Place, comes_next, has_drawn_size, in_block }
import ./design { Design, Ratio }
import ./fraction
import ./ids { are_alike }
import ./imbalance { bound_widens, bounds_add, is_imbalance, is_within }
import ./record
import ./seed { Seed, Stream }
import ./watcher

pub type Plan = design.Plan
pub type Group = design.Group
pub type PlanError = design.PlanError
pub type ShortSeed = seed.ShortSeed
pub type LongSeed = seed.LongSeed
pub type Balance = balance.Balance
pub type Tally = balance.Tally
pub type Fraction = fraction.Fraction
pub type Guessability = watcher.Guessability
pub type Change = amendment.Change
pub type Amendment = amendment.Amendment
pub type AmendmentRefusal = amendment.AmendmentRefusal
pub type Trace = record.Trace
pub type RestoreError = record.RestoreError

// What the people who enroll subjects may see. It says nothing of blocks, since knowing where a
// block ends would give its last places away. The number counts the trial's arrivals from 1.
pub data Assignment { number: Int, subject: Text, category: Text, group: Text }

pub type Refusal =
  | blank_subject
  // Holds the id on record that the new one is alike to, or the earliest if there are several.
  | alike_subject(Text)
  | unknown_category(Text)
  | closed_category(Text)
  | unknown_subject(Text)

Refusal is Shown {
  fn text(self) -> Text {
    match self {
      :blank_subject => "a subject can't be blank"
      :alike_subject(on_record) => "the id is too like \"{on_record}\", which is already on record"
      :unknown_category(name) => "the plan has no category \"{name}\""
      :closed_category(name) => "the category \"{name}\" is closed"
      :unknown_subject(subject) => "the subject \"{subject}\" has no assignment"
    }
  }
}

// Inside a trial, a category is known by its index in the plan.
type Entry { assignment: Assignment, category: Int, place: Place }

// A trial is `unique` because a copy would deal the same places again, and what was assigned on it
// would never be recorded. Stet would otherwise make one unasked, such as for a getter's result.
pub unique type Trial {
  // The plan that's now in force.
  pub readonly plan: Plan,
  pub readonly starting_plan: Plan,
  // In the order that they were made.
  pub readonly amendments: List<Amendment>,
  seed: Seed,
  design: Design,
  // Each category's index, by its name in the plan in force.
  indexes: Map<Text, Int>,
  // By category.
  dealers: List<Dealer>,
  // How many categories began with each name.
  first_names: Map<Text, Int>,
  // The categories that take no new subjects for now.
  closed: Set<Int>,
  // By subject, in order of arrival.
  entries: Map<Text, Entry>,
  // The earliest subject with each folded id, so that finding an alike one takes no search.
  earliest: Map<Text, Text>,
  // Who has left, and how many from each category and group. Dealing never looks at these.
  withdrawn: Set<Text>,
  withdrawn_counts: Map<(Int, Int), Int>,
}
  claim every subject in @withdrawn { @entries.has(subject) }
  claim @design.follows(@plan) and @plan.has_distinct_names()
  claim every name: Text { @indexes.has(name) == @plan.categories.has(name) }
  claim every name, category in @indexes { @plan.categories.get(category) == name }
  claim every category, name in @plan.categories { @indexes.get(name) == category }
  claim @dealers.size == @plan.categories.size
  claim every dealer in @dealers {
    dealer.ratio == @design.ratio and dealer.latest_rounds() <= @design.most_rounds
  }

  // The plan in force is the starting plan, as amended.
  claim @plan.groups == @starting_plan.groups
  claim @plan.categories == categories_after(@starting_plan, @amendments)
  claim @plan.block_sizes == sizes_after(@starting_plan, @amendments)
  claim @design.size_lists == size_lists_after(@starting_plan, @amendments)
  claim every category in @closed { 0 <= category < @dealers.size }
  claim every name: Text {
    is_open_after(name, @starting_plan, @amendments)
      == (@indexes.has(name) and not @is_closed(name))
  }

  claim every at, made in @amendments {
    made.number == at + 1 and made.after_subjects <= @entries.size
  }

  // A category's subjects have just the places that were dealt for it, in the same order.
  claim every category, dealer in @dealers {
    places_in(@entries.values(), category) == dealer.places
  }
  claim @dealers.sum(dealer => dealer.places.size) == @entries.size

  // A category draws from the name that it began with, and the number before it that did too.
  claim @dealers.map(dealer => dealer.stream.first_name)
    == first_names_after(@starting_plan, @amendments)
  claim every category, dealer in @dealers {
    dealer.stream.namesakes == first_names_after(@starting_plan, @amendments)[..category]
      .count(name => name == dealer.stream.first_name)
  }

  claim every name: Text {
    (@first_names.get(name) else 0)
      == first_names_after(@starting_plan, @amendments).count(other => other == name)
  }

  // No two categories share their draws.
  claim every a in 0..@dealers.size, b in 0..a { @dealers[a].stream != @dealers[b].stream }

  // Every place can be worked out again from the starting plan, the amendments and the seed.
  claim every dealer in @dealers { dealer.is_drawn_from(@seed) }
  claim every _, entry in @entries {
    0 <= entry.category < @dealers.size
      and @design.size_lists.get(entry.place.size_list) is some(sizes)
      and sizes == sizes_after(@starting_plan, made_before(entry.assignment.number, @amendments))
      and if entry.place.position == 1 {
        has_drawn_size(entry.place, sizes, @dealers[entry.category].stream, @seed)
      }
  }

  // Each subject was told the group that its place is for.
  claim every subject, entry in @entries {
    entry.assignment.subject == subject
      and 0 <= entry.place.group < @plan.groups.size
      and entry.assignment.group == @plan.groups[entry.place.group].name
  }

  // Each subject was told the name that its category had when it arrived.
  claim every _, entry in @entries {
    category_at(entry.assignment.number, entry.assignment.category, @starting_plan, @amendments)
      == entry.category
  }

  // Each subject's category was open when it arrived.
  claim every _, entry in @entries {
    is_open_after(
      entry.assignment.category,
      @starting_plan,
      made_before(entry.assignment.number, @amendments),
    )
  }

  // Arrivals are numbered from 1, in order.
  claim every at, entry in @entries.values() { entry.assignment.number == at + 1 }

  // `earliest` covers every subject, and names only subjects.
  claim every key, subject in @earliest { @entries.has(subject) and ids.folded(subject) == key }
  claim every subject, entry in @entries {
    @earliest.get(ids.folded(subject)) is some(first)
      and @entries.get(first) is some(first_entry)
      and first_entry.assignment.number <= entry.assignment.number
  }

  // The counts of those who left are those of the subjects who left, by category and in all.
  claim every category: Int, group: Int {
    (@withdrawn_counts.get((category, group)) else 0)
      == withdrawn_from(@entries.values(), @withdrawn, category, group)
  }

  claim every group: Int {
    total_for(@withdrawn_counts.entry_list(), group)
      == withdrawn_in_all(@entries.values(), @withdrawn, group)
  }

  // No call gives a place to a new subject whose id is alike to another on record. This is about
  // calls, and not every trial, since a restored record may have alike ids already.
  claim every pub method {
    every subject, _ in @entries, other, _ in @entries {
      if other != subject and are_alike(subject, other) { (old @entries).has(subject) }
    }
  }

  // No call changes anyone's assignment or place, the starting plan or an earlier amendment.
  claim every pub method {
    (old @entries).values().is_prefix_of(@entries.values())
      and @starting_plan == old @starting_plan
      and (old @amendments).is_prefix_of(@amendments)
  }

  // The stated bound never falls.
  claim every pub method { @design.most_rounds >= old @design.most_rounds }

spec fn Trial.is_closed(self, name: Str) -> Bool {
  @indexes.get(name) is some(category) and @closed.has(category)
}

spec fn places_in(entries: [Entry], category: Int) -> [Place] {
  entries.filter(entry => entry.category == category).map(entry => entry.place)
}

spec fn withdrawn_from(entries: [Entry], withdrawn: Set<Text>, category: Int, group: Int) -> Int {
  entries.count(
    entry => entry.category == category
      and entry.place.group == group
      and withdrawn.has(entry.assignment.subject)
  )
}

spec fn withdrawn_in_all(entries: [Entry], withdrawn: Set<Text>, group: Int) -> Int {
  entries.count(entry => entry.place.group == group and withdrawn.has(entry.assignment.subject))
}

spec fn total_for(counts: [MapEntry<(Int, Int), Int>], group: Int) -> Int {
  counts.sum(each => if each.key.1 == group { each.value } else { 0 })
}

// Starts a trial. The secret decides every assignment, so take it from `Random.bytes(32)`, use it
// for one trial only, and keep it from anyone who enrolls subjects. seed.stet says which secrets
// are accepted.
pub fn Trial.new(take plan: Plan, secret: [u8]) -> Trial fails PlanError | ShortSeed | LongSeed {
  claim if succeeds { result.plan == old plan and result.entries.size == 0 }
  claim if succeeds {
    result.starting_plan == old plan and result.amendments.size == 0
  }

  claim if succeeds { result.seed.is_from(secret) and 16 <= secret.size <= 64 }
  claim if fails LongSeed(refusal) { secret.size > 64 and refusal.limit == 64 }

  // HMAC pads its key with zeros, so such a secret works just like its first 11 bytes.
  spec is_padded = secret.size <= 64 and every at in 11..secret.size { secret[at] == 0 }
  claim if succeeds { not is_padded }
  claim if fails ShortSeed(_) { secret.size < 16 or is_padded }

  // An unsound plan's error comes before any about the secret.
  design = Design(plan)
  seed = Seed.for_new_trial(secret)
  Trial.empty(plan, design, seed)
}

// A trial with no subjects yet, from a plan that has passed its checks and given this design.
fn Trial.empty(take plan: Plan, take design: Design, take seed: Seed) -> Trial {
  proved require design.follows(plan) and design.size_lists.size == 1 and plan.has_distinct_names()
  claim result.plan == old plan and result.entries.size == 0
  claim result.starting_plan == old plan and result.amendments.size == 0
  claim result.seed == old seed

  var indexes = Map<Text, Int>(), first_names = Map<Text, Int>()
  for category, name in plan.categories {
    indexes[name] = category
    first_names[name] = 1
  }

  Trial {
    plan,
    starting_plan: plan,
    amendments: [],
    seed,
    design,
    indexes,
    dealers: plan.categories.map(name => Dealer(design.ratio, Stream { first_name: name })),
    first_names,
    closed: Set(),
    entries: Map(),
    earliest: Map(),
    withdrawn: Set(),
    withdrawn_counts: Map(),
  }
}

// Returns the subject's assignment, or none if it has none yet.
pub fn Trial.find(self, subject: Str) -> Assignment? {
  claim (result is not none) == @entries.has(subject)
  claim if result is some(told) {
    told.subject == subject and told == @entries[subject].assignment
  }

  @entries.get(subject)?.assignment
}

// Returns the present name of the subject's category, or none if that exact id isn't on record.
// Ask before an enrollment, to see whether another category has used the id. An assignment can't
// show that, since it keeps the name that it was made under.
pub fn Trial.category_of(self, subject: Str) -> Text? {
  claim if @find(subject) is some(told) {
    category_at(told.number, told.category, @starting_plan, @amendments) is some(category)
      and result is some(name)
      and categories_after(@starting_plan, @amendments).get(category) == name
  } else {
    result is none
  }

  entry = try @entries.get(subject)
  @plan.categories[entry.category]
}

// Returns every assignment, in order of arrival.
pub fn Trial.assignments(self) -> List<Assignment> {
  claim result.size == @entries.size
  claim every at, listed in result { listed.number == at + 1 and @find(listed.subject) == listed }
  claim every subject: Text {
    if @find(subject) is some(told) { result.has(told) }
  }

  @entries.map((_, entry) => entry.assignment)
}

// Gives a new subject its category's next place. A subject that already has an assignment gets that
// one again, whatever category is passed. Any other id that differs from one on record only by
// white space at its ends, or by the case of A to Z, is refused.
pub fn Trial.assign(edit self, subject: Str, category: Str) -> Assignment fails Refusal {
  claim if (old self).find(subject) is some(original) {
    succeeds and result == original and identical(self, old self)
  } else if any other, _ in old @entries { are_alike(subject, other) } {
    fails Refusal.alike_subject(named) and (old self).is_earliest_alike(named, subject)
  } else {
    fails == (subject.is_blank() or not @plan.categories.has(category) or @is_closed(category))
      and not fails Refusal.alike_subject(_)
      and (fails Refusal.closed_category(named) and named == category)
        == (@is_closed(category) and not subject.is_blank())
      and if succeeds {
        result.category == category and result.number == old @entries.size + 1
      }
  }

  claim if succeeds { @find(subject) == result } else { identical(self, old self) }
  claim every other: Text { other == subject or @find(other) == (old self).find(other) }
  claim every other: Text {
    other == subject or @dealt_to(other) == (old self).dealt_to(other)
  }

  claim (old @entries).values().is_prefix_of(@entries.values())
  claim @entries.size == old @entries.size + Int(succeeds and not (old @entries).has(subject))
  claim identical(
    (@plan, @amendments, @seed, @withdrawn),
    old (@plan, @amendments, @seed, @withdrawn),
  )

  // A new subject's place is up to its category's dealer, which doesn't know the name in force.
  claim if succeeds and not (old @entries).has(subject) {
    @entries[subject].category == @indexes[category]
      and @dealers[@indexes[category]].places.last() == @entries[subject].place
      and @dealers.size == old @dealers.size
      and every index, dealer in old @dealers {
        identical(
          @dealers[index],
          if index == @indexes[category] { dealer.after_dealing(@design, @seed) } else { dealer },
        )
      }
  }

  if @find(subject) is some(original) { return original }
  if @earliest.get(ids.folded(subject)) is some(on_record) { fail :alike_subject(on_record) }
  @give_place(subject, category)
}

spec fn Trial.is_earliest_alike(self, named: Text, subject: Str) -> Bool {
  @entries.has(named) and are_alike(subject, named) and every other, entry in @entries {
    if are_alike(subject, other) { @entries[named].assignment.number <= entry.assignment.number }
  }
}

// Gives a subject its category's next place, even if its id is alike to one on record.
fn Trial.give_place(edit self, subject: Str, category: Str) -> Assignment fails Refusal {
  proved require not @entries.has(subject)

  if subject.is_blank() { fail :blank_subject }
  index = @indexes.get(category) else fail :unknown_category(category)
  if @closed.has(index) { fail :closed_category(category) }
  place = @dealers[index].deal(@design, @seed)
  group = @plan.groups[place.group].name
  assignment = Assignment { number: @entries.size + 1, subject, category, group }
  @entries[subject] = Entry { assignment, category: index, place }
  _ = @earliest.get_or_insert(ids.folded(subject), subject)
  proof all_are_made_before(assignment.number, @amendments)
  spec entry = @entries[subject]
  prove @entries.values() == (old @entries).values() + [entry]
  prove every other: Int {
    places_in(@entries.values(), other)
      == places_in((old @entries).values(), other) + if other == index { [place] } else { [] }
  } by {
    one_more_entry((old @entries).values(), entry, other)
  }

  assignment
}

// Records that a subject has left. It keeps its assignment, and its place stays used.
pub fn Trial.withdraw(edit self, subject: Str) fails Refusal {
  claim fails == ((old self).find(subject) is none)
  claim if fails { fails Refusal.unknown_subject(named) and named == subject }
  claim if succeeds { @withdrawn.has(subject) } else { identical(self, old self) }
  claim every other: Text {
    other == subject or @withdrawn.has(other) == (old @withdrawn).has(other)
  }

  claim @same_but_for_withdrawals(old self)

  entry = @entries.get(subject) else fail :unknown_subject(subject)
  if @withdrawn.add(subject) {
    @withdrawn_counts.increment((entry.category, entry.place.group))
    proof one_more_leaves(old self, subject, @withdrawn)
  }
}

// Refuses an id that isn't on record, since "no" would pass for a subject who's still taking part.
pub fn Trial.has_withdrawn(self, subject: Str) -> Bool fails Refusal {
  claim fails == (@find(subject) is none)
  claim if fails { fails Refusal.unknown_subject(named) and named == subject }
  claim if succeeds { result == @withdrawn.has(subject) }

  if not @entries.has(subject) { fail :unknown_subject(subject) }
  @withdrawn.has(subject)
}

pub spec fn Trial.same_but_for_withdrawals(self, other: Trial) -> Bool {
  identical((@plan, @seed, @design), (other.plan, other.seed, other.design))
    and identical((@starting_plan, @amendments), (other.starting_plan, other.amendments))
    and identical((@indexes, @dealers), (other.indexes, other.dealers))
    and identical((@first_names, @closed), (other.first_names, other.closed))
    and identical(@entries, other.entries)
    and identical(@earliest, other.earliest)
}

// Changes the plan from now on, and records why. Nobody's assignment changes, and nor does any
// block that has begun.
pub fn Trial.amend(edit self, change: Change, reason: Str) -> Amendment fails AmendmentRefusal {
  claim fails == (reason.is_blank() or not (old self).allows(change))
  claim (fails AmendmentRefusal.blank_reason) == reason.is_blank()
  claim if succeeds {
    result.number == old @amendments.size + 1
      and result.change == change
      and result.reason == reason
      and result.after_subjects == @entries.size
      and @amendments == old @amendments + [result]
  } else {
    identical(self, old self)
  }

  claim identical((@seed, @entries, @withdrawn), old (@seed, @entries, @withdrawn))
  claim every category, dealer in old @dealers { identical(@dealers[category], dealer) }
  claim if succeeds and change is :rename_category(from, to) {
    @same_but_for_names(old self) and @index_of(to) == (old self).index_of(from)
  }

  if reason.is_blank() { fail :blank_reason }
  match change {
    :add_category(name) => {
      if name.is_blank() { fail :blank_category }
      if @indexes.has(name) { fail :existing_category(name) }
      @indexes[name] = @plan.categories.size
      @plan.categories.push(name)
      stream = Stream { first_name: name, namesakes: @first_names.get(name) else 0 }
      @dealers.push(Dealer(@design.ratio, stream))
      @first_names.increment(name)
    }
    :close_category(name) => {
      category = @indexes.get(name) else fail :unknown_category(name)
      if not @closed.add(category) { fail :already_closed(name) }
    }
    :reopen_category(name) => {
      category = @indexes.get(name) else fail :unknown_category(name)
      if not @closed.swap_remove(category) { fail :already_open(name) }
    }
    :set_block_sizes(sizes) => {
      if sizes == @plan.block_sizes { fail :same_block_sizes }
      @design.change_sizes(sizes) catch problem { fail :unsound_block_sizes(problem) }
      @plan.block_sizes = sizes
    }
    :rename_category(from, to) => {
      category = @indexes.get(from) else fail :unknown_category(from)
      if to.is_blank() { fail :blank_category }
      if @indexes.has(to) { fail :existing_category(to) }
      @indexes.swap_remove(from)
      @indexes[to] = category
      @plan.categories[category] = to
    }
  }

  made = Amendment { number: @amendments.size + 1, change, reason, after_subjects: @entries.size }
  @amendments.push(made)
  made
}

pub spec fn Trial.index_of(self, name: Str) -> Int? { @indexes.get(name) }

// Whether two trials differ only in what their categories are called, and were called.
pub spec fn Trial.same_but_for_names(self, other: Trial) -> Bool {
  @deals_like(other)
    and identical((@first_names, @closed), (other.first_names, other.closed))
    and identical(@earliest, other.earliest)
    and identical((@withdrawn, @withdrawn_counts), (other.withdrawn, other.withdrawn_counts))
    and every subject: Text { @agrees_about(subject, other) }
}

pub spec fn Trial.deals_like(self, other: Trial) -> Bool {
  identical((@plan.groups, @seed, @design), (other.plan.groups, other.seed, other.design))
    and identical(@dealers, other.dealers)
}

pub spec fn Trial.agrees_about(self, subject: Text, other: Trial) -> Bool {
  @dealt_to(subject) == other.dealt_to(subject)
}

// A subject's category and place.
spec fn Trial.dealt_to(self, subject: Text) -> (Int, Place)? {
  entry = try @entries.get(subject)
  (entry.category, entry.place)
}

spec fn Trial.allows(self, change: Change) -> Bool {
  match change {
    :add_category(name) => not name.is_blank() and not @plan.categories.has(name)
    :close_category(name) => @plan.categories.has(name) and not @is_closed(name)
    :reopen_category(name) => @is_closed(name)
    :set_block_sizes(sizes) => sizes != @plan.block_sizes and @design.ratio.accepts(sizes)
    :rename_category(from, to) =>
      @plan.categories.has(from) and not to.is_blank() and not @plan.categories.has(to)
  }
}

// Returns whether a category takes new subjects.
pub fn Trial.is_open(self, category: Str) -> Bool fails Refusal {
  claim fails == not @plan.categories.has(category)
  claim if succeeds {
    result == is_open_after(category, @starting_plan, @amendments)
  }

  index = @indexes.get(category) else fail :unknown_category(category)
  not @closed.has(index)
}

// Returns where a subject's assignment came from, or none if it has none. A trace says where its
// block ends, so keep it from anyone who enrolls subjects.
pub fn Trial.trace_of(self, subject: Str) -> Trace? {
  claim (result is none) == (@find(subject) is none)
  claim if result is some(found) {
    is_trace_of(found, @entries[subject]) and found.has_withdrawn == @withdrawn.has(subject)
  }

  @traced(try @entries.get(subject))
}

// Returns every subject's trace, in order of arrival.
pub fn Trial.traces(self) -> List<Trace> {
  claim result.size == @entries.size
  claim every at, listed in result {
    listed.number == at + 1 and @trace_of(listed.subject) == listed
  }

  claim every subject: Text {
    if @trace_of(subject) is some(found) { result.has(found) }
  }

  // The block rules hold of what an auditor is shown.
  claim every listed in result {
    category_at(listed.number, listed.category, @starting_plan, @amendments) is some(category)
      and 0 <= category < @plan.categories.size
  }

  claim begins_allowed_blocks(result, @starting_plan, @amendments)
  claim every category in 0..@plan.categories.size {
    fills_blocks_in_order(traces_in(result, category, @starting_plan, @amendments))
      and has_exact_ratio(traces_in(result, category, @starting_plan, @amendments), @plan)
  } by {
    traces_keep_block_rules(self, result, category)
  }

  @entries.map((_, entry) => @traced(entry))
}

// Whether a trace says just what its subject was told, and which place it was dealt.
spec fn is_trace_of(shown: Trace, entry: Entry) -> Bool {
  (shown.number, shown.subject) == (entry.assignment.number, entry.assignment.subject)
    and (shown.category, shown.group) == (entry.assignment.category, entry.assignment.group)
    and (shown.block, shown.block_size) == (entry.place.block, entry.place.block_size)
    and shown.position == entry.place.position
}

fn Trial.traced(self, entry: Entry) -> Trace {
  Assignment { number, subject, category, group } = entry.assignment
  Place { block, block_size, position, .. } = entry.place
  Trace {
    number,
    subject,
    category,
    group,
    block,
    block_size,
    position,
    has_withdrawn: @withdrawn.has(subject),
  }
}

// Reports how far a category is from the exact ratio, and how far the largest block that was
// ever allowed could take it.
pub fn Trial.balance(self, category: Str) -> Balance fails Refusal {
  claim fails == not @plan.categories.has(category)
  claim if succeeds { balance.measures_its_tallies(result, @design.ratio.weights) }
  claim if succeeds {
    result.imbalance.is_at_most(result.worst_possible)
      and result.worst_possible == @design.most_rounds
      and is_imbalance(result.imbalance, @dealers[@indexes[category]].counts, @design.ratio.weights)
  }

  claim if succeeds {
    every group, tally in result.tallies {
      tally.group == @plan.groups[group].name
        and tally.assigned
          == places_in(@entries.values(), @indexes[category]).count(place => place.group == group)
        and tally.remaining
          == tally.assigned
            - withdrawn_from(@entries.values(), @withdrawn, @indexes[category], group)
    }
  }

  index = @indexes.get(category) else fail :unknown_category(category)
  dealer = @dealers[index]
  proof keeps_stated_bound(dealer, @design)
  withdrawn =
    List.filled_by(dealer.counts.size, group => @withdrawn_counts.get((index, group)) else 0)
  balance.of_counts(
    @plan.groups, @design.ratio.weights, dealer.counts, withdrawn, @design.most_rounds,
  )
}

// Reports the same for all categories together. They can all lean the same way at once, so the
// worst possible is that of one category, times the number of categories.
pub fn Trial.overall_balance(self) -> Balance {
  claim result.imbalance.is_at_most(result.worst_possible)
  claim result.worst_possible == @design.most_rounds * @plan.categories.size
  claim balance.measures_its_tallies(result, @design.ratio.weights)
  claim every group, tally in result.tallies {
    tally.group == @plan.groups[group].name
      and tally.assigned == @entries.values().count(entry => entry.place.group == group)
      and tally.remaining == tally.assigned - withdrawn_in_all(@entries.values(), @withdrawn, group)
  }

  var assigned = List.filled(@plan.groups.size, 0)
  for at, dealer in @dealers {
    invariant assigned.size == @plan.groups.size
    invariant is_within(@design.most_rounds * at, assigned, @design.ratio.weights)
    invariant every group, count in assigned {
      count == assigned_among(@entries.values(), at, group)
    }

    spec before = assigned
    counts = dealer.counts
    assigned = List.filled_by(counts.size, group => assigned[group] + counts[group])
    proof bounds_add(
      @design.most_rounds * at,
      before,
      @design.most_rounds,
      counts,
      assigned,
      @design.ratio.weights,
    )

    proof one_more_category(@entries.values(), at)
  }

  proof categories_cover_everyone(self)
  withdrawn = totals_by_group(@withdrawn_counts, @plan.groups.size)
  worst_possible = i128(@design.most_rounds) * @dealers.size
  balance.of_counts(@plan.groups, @design.ratio.weights, assigned, withdrawn, worst_possible)
}

fn totals_by_group(counts: Map<(Int, Int), Int>, groups: Size) -> List<Int> {
  claim result.size == groups
  claim every group, total in result { total == total_for(counts.entry_list(), group) }

  var totals = List.filled(groups, 0)
  for (_, group), count in counts { totals[group] += count }
  totals
}

// Reports how often a watcher who knew the plan, and saw each amendment and each of a category's
// assignments as it was made, could have guessed the next. It replays those assignments, so it
// takes time in proportion.
pub fn Trial.guessability(self, category: Str) -> Guessability fails Refusal {
  claim fails == not @plan.categories.has(category)
  claim if succeeds {
    result.assignments == places_in(@entries.values(), @indexes[category]).size
      and 0 <= result.certain <= result.assignments
      and watcher.is_heaviest_share(result.blind_rate, @design.ratio)
  }

  index = @indexes.get(category) else fail :unknown_category(category)
  watcher.score(@design, [@dealers[index].history()])
}

// Reports the same for all categories together, for a watcher who knows each arrival's category.
pub fn Trial.overall_guessability(self) -> Guessability {
  claim result.assignments == @entries.size and 0 <= result.certain <= result.assignments
  claim watcher.is_heaviest_share(result.blind_rate, @design.ratio)

  histories = @dealers.map(dealer => dealer.history())
  watcher.score(@design, histories)
}

// Returns the starting plan, every trace and every amendment as JSON, for `restore`. The secret
// isn't in it, but the blocks are, so keep it from anyone who enrolls subjects.
pub fn Trial.save(self) -> Text {
  claim record.read(result, @seed).plan == @starting_plan
    and record.read(result, @seed).traces == @traces()
    and record.read(result, @seed).amendments == @amendments

  record.write(@starting_plan, @traces(), @amendments, @seed)
}

// Brings back a saved trial, which then goes on as if it had never stopped. Every assignment and
// amendment is made again and compared with the record, so this is also how to audit one.
pub fn Trial.restore(saved: [u8], secret: [u8]) -> Trial fails RestoreError | ShortSeed {
  claim if succeeds {
    result.seed.is_from(secret) and result.is_as_recorded(record.read(saved, Seed(secret)))
  }

  seed = Seed(secret)
  found = record.read(saved, seed)
  spec recorded = found
  design = Design(found.plan) catch e { fail RestoreError.unreadable("{e}") }
  var trial = Trial.empty(found.plan, design, seed)
  for at, expected in found.traces {
    invariant trial.starting_plan == recorded.plan
      and trial.seed.is_from(secret)
      and trial.entries.size == at
    invariant trial.has_traces(recorded.traces[..at])
    invariant trial.amendments.is_prefix_of(recorded.amendments)

    trial.replay_due(found.amendments)
    trial.replay_arrival(expected)
  }

  trial.replay_due(found.amendments)
  if trial.amendments.size < found.amendments.size {
    fail RestoreError.impossible_amendment(trial.amendments.size + 1)
  }

  trial
}

fn Trial.replay_arrival(edit self, expected: Trace) fails RestoreError {
  claim identical((@starting_plan, @amendments, @seed), old (@starting_plan, @amendments, @seed))
  claim if succeeds {
    not (old @entries).has(expected.subject)
      and @entries.get(expected.subject) is some(entry)
      and @entries.values() == (old @entries).values() + [entry]
      and is_trace_of(expected, entry)
      and expected.has_withdrawn == @withdrawn.has(expected.subject)
  }

  claim every other: Text {
    other == expected.subject or @withdrawn.has(other) == (old @withdrawn).has(other)
  }

  differs = RestoreError.replay_differs(@entries.size + 1)
  if @entries.has(expected.subject) { fail differs }
  {
    // A record may have alike ids, which `assign` would refuse, and each keeps its own place.
    _ = @give_place(expected.subject, expected.category)
    if expected.has_withdrawn { @withdraw(expected.subject) }
  } catch _ {
    fail differs
  }

  if @trace_of(expected.subject) != expected { fail differs }
}

// Makes those of a record's amendments that are still to be made before the next subject arrives.
fn Trial.replay_due(edit self, recorded: [Amendment]) fails RestoreError {
  claim identical((@starting_plan, @seed), old (@starting_plan, @seed))
  claim identical((@entries, @withdrawn), old (@entries, @withdrawn))
  claim if succeeds and (old @amendments).is_prefix_of(recorded) {
    @amendments.is_prefix_of(recorded)
  }

  for at in @amendments.size..recorded.size {
    invariant @amendments.size == at

    expected = recorded[at]
    if expected.after_subjects > @entries.size { return }
    impossible = RestoreError.impossible_amendment(at + 1)
    made = @amend(expected.change, expected.reason) catch _ { fail impossible }
    if made != expected { fail impossible }
  }
}

spec fn Trial.is_as_recorded(self, found: record.Record) -> Bool {
  @starting_plan == found.plan and @amendments == found.amendments and @has_traces(found.traces)
}

spec fn Trial.has_traces(self, traces: [Trace]) -> Bool {
  traces.size == @entries.size and every at, entry in @entries.values() {
    is_trace_of(traces[at], entry)
      and traces[at].has_withdrawn == @withdrawn.has(entry.assignment.subject)
  }
}
