// Runs a trial through generated steps, beside a model. There are three models, each with steps of
// its own: a plain list of answers, a plain trial that's amended, and a trial with no renames.

import ../blocks {
  Amendment, AmendmentRefusal, Assignment, Balance, Change, Group, Plan, Trace, Trial,
}
import ../helpers { empty_trial }

// What the models share.

type Subject = Int where 0 <= it < 24

// The categories of the first and third models, which never add one.
type Site = north | south

type Sizes = small | mixed | reversed | large

fn Sizes.list(self) -> List<Int> {
  match self {
    :small => [6]
    :mixed => [6, 12]
    :reversed => [12, 6]
    :large => [18]
  }
}

const groups: List<Group> = [
  Group { name: "high", weight: 3 },
  Group { name: "low", weight: 2 },
  Group { name: "none" },
]

// Returns the imbalance in sixths, which makes it whole for the weights 3, 2 and 1.
fn sixths(assignments: [Assignment]) -> Int {
  scaled =
    groups.map(group => assignments.count(each => each.group == group.name) * 6 / group.weight)
  scaled.sorted()[2] - scaled.sorted()[0]
}

fn check_balance(balance: Balance, assigned: [Assignment], gone: Set<Text>, bound: Int) {
  remaining = assigned.filter(each => not gone.has(each.subject))
  for at, group in groups {
    tally = balance.tallies[at]
    expect tally.group == group.name
    expect tally.assigned == assigned.count(each => each.group == group.name)
    expect tally.remaining == remaining.count(each => each.group == group.name)
  }

  expect balance.imbalance.numerator * 6 == sixths(assigned) * balance.imbalance.denominator
  expect balance.remaining_imbalance.numerator * 6
    == sixths(remaining) * balance.remaining_imbalance.denominator
  expect balance.worst_possible == bound and sixths(assigned) <= 6 * bound
}

// The first model is a plain list of what the trial has answered. Nothing is amended.

type ListStep = arrive(Subject, Site) | withdraw(Subject)

test "a trial agrees with a plain list" (secret: [u8; 16], steps: List<ListStep>) {
  var trial =
    empty_trial(Plan { groups, block_sizes: [6, 12], categories: ["north", "south"] }, secret)
  var answers = List<Assignment>(), gone = Set<Text>()
  for step in steps {
    match step {
      :arrive(subject, site) => {
        answer = trial.assign("{subject}", site.name)
        if answers.first_where(each => each.subject == "{subject}") is some(original) {
          expect answer == original
        } else {
          expect answer.subject == "{subject}" and answer.category == site.name
          expect answer.number == answers.size + 1
          answers.push(answer)
        }
      }
      :withdraw(subject) => if answers.any(each => each.subject == "{subject}") {
        trial.withdraw("{subject}")
        gone.add("{subject}")
      } else {
        expect trial.withdraw("{subject}") fails :unknown_subject(_)
      }
    }

    for subject in 0..24 {
      id = "{subject}"
      if answers.any(each => each.subject == id) {
        expect trial.has_withdrawn(id) == gone.has(id)
      } else {
        expect trial.has_withdrawn(id) fails :unknown_subject(named) and named == id
      }
    }

    expect trial.assignments() == answers
    check_balance(trial.overall_balance(), answers, gone, 4)
    for site in Site.all {
      check_balance(
        trial.balance(site.name),
        answers.filter(each => each.category == site.name),
        gone,
        2,
      )
    }
  }
}

// The second model is a PlainTrial, which is given every kind of amendment, sound or not.

// Only north is in the starting plan, so at any step a name may be in use or not.
type TriedName = north | south | east

type AmendingStep =
  | arrive(TriedName)
  | add(TriedName)
  | close(TriedName)
  | reopen(TriedName)
  | resize(Sizes)
  | rename(TriedName, TriedName)

// A plain trial, which works everything out from the amendments that it has accepted.
type PlainTrial { answers: List<Assignment> = [], amendments: List<Amendment> = [] }

// What a category is now called, if it had this name before these amendments.
fn name_after(name: Text, later: [Amendment]) -> Text {
  var now = name
  for made in later {
    if made.change is :rename_category(from, to) and from == now { now = to }
  }

  now
}

fn PlainTrial.sites(self) -> List<Text> {
  var sites: List<Text> = [name_after("north", @amendments)]
  for made in @amendments {
    if made.change is :add_category(name) {
      sites.push(name_after(name, @amendments[made.number..]))
    }
  }

  sites
}

fn PlainTrial.size_lists(self) -> List<List<Int>> {
  var lists: List<List<Int>> = [[6]]
  for made in @amendments {
    if made.change is :set_block_sizes(sizes) { lists.push(sizes) }
  }

  lists
}

fn PlainTrial.is_closed(self, site: Str) -> Bool {
  switches = @amendments.count(
    made => made.change is :close_category(name) | :reopen_category(name)
      and name_after(name, @amendments[made.number..]) == site
  )
  switches % 2 == 1
}

fn PlainTrial.answers_in(self, site: Str) -> List<Assignment> {
  @answers.filter(
    told => name_after(
      told.category,
      @amendments.filter(made => made.after_subjects >= told.number),
    ) == site
  )
}

fn PlainTrial.refusal(self, change: Change) -> AmendmentRefusal? {
  match change {
    :add_category(name) if @sites().has(name) => :existing_category(name)
    :close_category(name) if not @sites().has(name) => :unknown_category(name)
    :close_category(name) if @is_closed(name) => :already_closed(name)
    :reopen_category(name) if not @sites().has(name) => :unknown_category(name)
    :reopen_category(name) if not @is_closed(name) => :already_open(name)
    :set_block_sizes(sizes) if @size_lists().last() == sizes => :same_block_sizes
    :rename_category(from, _) if not @sites().has(from) => :unknown_category(from)
    :rename_category(_, to) if @sites().has(to) => :existing_category(to)
    else => none
  }
}

fn PlainTrial.check_amending(edit self, edit trial: Trial, change: Change) {
  if @refusal(change) is some(expected) {
    saved = trial.save()
    expect trial.amend(change, "why") fails AmendmentRefusal(refusal) and refusal == expected
    expect trial.save() == saved
    return
  }

  before = (trial.traces(), trial.overall_guessability())
  number = @amendments.size + 1
  @amendments.push(Amendment { number, change, reason: "why", after_subjects: @answers.size })
  expect trial.amend(change, "why") == @amendments[number - 1]
  expect (trial.traces(), trial.overall_guessability()) == before
}

fn PlainTrial.check_arrival(edit self, edit trial: Trial, site: Text) {
  subject = "P{@answers.size}"
  if not @sites().has(site) {
    expect trial.assign(subject, site) fails :unknown_category(named) and named == site
  } else if @is_closed(site) {
    expect trial.assign(subject, site) fails :closed_category(named) and named == site
  } else {
    @answers.push(trial.assign(subject, site))
    expect trial.trace_of(subject) is some(dealt)
      and (dealt.position > 1 or trial.plan.block_sizes.has(dealt.block_size))
  }
}

test "an amended trial agrees with a plain one, and with one that's restored" (
  secret: [u8; 16],
  steps: List<AmendingStep>,
  restarts: Bool,
) {
  var trial = empty_trial(Plan { groups, block_sizes: [6], categories: ["north"] }, secret)
  var model = PlainTrial {}
  for step in steps {
    match step {
      :arrive(site) => for _ in 0..4 { model.check_arrival(edit trial, site.name) }
      :add(site) => model.check_amending(edit trial, :add_category(site.name))
      :close(site) => model.check_amending(edit trial, :close_category(site.name))
      :reopen(site) => model.check_amending(edit trial, :reopen_category(site.name))
      :resize(sizes) => model.check_amending(edit trial, :set_block_sizes(sizes.list()))
      :rename(from, to) => model.check_amending(edit trial, :rename_category(from.name, to.name))
    }

    if restarts { trial = Trial.restore(trial.save(), secret) }
    expect trial.assignments() == model.answers and trial.amendments == model.amendments
    expect trial.plan.categories == model.sites()
    expect model.size_lists().last() == trial.plan.block_sizes

    bound = (model.size_lists().flat_map(sizes => sizes).max() else panic("no sizes")) / 6
    check_balance(trial.overall_balance(), model.answers, Set(), bound * model.sites().size)
    for site in model.sites() {
      expect trial.is_open(site) == not model.is_closed(site)
      answers = model.answers_in(site)
      check_balance(trial.balance(site), answers, Set(), bound)
      for told in answers { expect trial.category_of(told.subject) == site }
    }

    for id in ["p0", "P0 ", "P{model.answers.size}"] { expect trial.category_of(id) is none }
  }
}

// The third model is a second real trial, which takes every step but the renames.

// What a Site may be renamed to, which includes the name that the other has given up.
type NewName = north | south | east | west

type RenamingStep =
  | arrive(Site)
  | withdraw(Subject)
  | switch(Site)
  | resize(Sizes)
  | rename(Site, NewName)

test "a trial with renames deals and reports just as one without them" (
  secret: [u8; 16],
  steps: List<RenamingStep>,
  restarts: Bool,
) {
  plan = Plan { groups, block_sizes: [6, 12], categories: ["north", "south"] }
  var renamed = empty_trial(plan, secret), plain = empty_trial(plan, secret)
  var names = copy plan.categories, told_names = List<Text>()
  for step in steps {
    match step {
      :arrive(site) => if plain.is_open(site.name) {
        for _ in 0..4 {
          _ = plain.assign("{told_names.size}", site.name)
          _ = renamed.assign("{told_names.size}", names[Int(site)])
          told_names.push(names[Int(site)])
        }
      }
      :withdraw(subject) => if subject < told_names.size {
        plain.withdraw("{subject}")
        renamed.withdraw("{subject}")
      }
      :switch(site) => if plain.is_open(site.name) {
        _ = plain.amend(:close_category(site.name), "why")
        _ = renamed.amend(:close_category(names[Int(site)]), "why")
      } else {
        _ = plain.amend(:reopen_category(site.name), "why")
        _ = renamed.amend(:reopen_category(names[Int(site)]), "why")
      }
      :resize(sizes) => if sizes.list() != plain.plan.block_sizes {
        _ = plain.amend(:set_block_sizes(sizes.list()), "why")
        _ = renamed.amend(:set_block_sizes(sizes.list()), "why")
      }
      :rename(site, name) => if not names.has(name.name) {
        _ = renamed.amend(:rename_category(names[Int(site)], name.name), "why")
        names[Int(site)] = name.name
      }
    }

    if restarts { renamed = Trial.restore(renamed.save(), secret) }
    expect renamed.traces()
      == plain.traces().map(each => Trace { ..each, category: told_names[each.number - 1] })
    expect renamed.overall_balance() == plain.overall_balance()
    expect renamed.overall_guessability() == plain.overall_guessability()
    for at, site in plan.categories {
      expect renamed.balance(names[at]) == plain.balance(site)
      expect renamed.guessability(names[at]) == plain.guessability(site)
      expect renamed.is_open(names[at]) == plain.is_open(site)
    }
  }
}
