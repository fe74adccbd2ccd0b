// How two trials compare. These are `pub` for the sake of proved.stet, whose rules are about two
// trials and can't see their fields. They're only for proofs, and no running code can call them.

part of blocks

pub spec fn Trial.same_but_for_withdrawals(self, other: Trial) -> Bool {
  identical((@plan, @seed, @design), (other.plan, other.seed, other.design))
    and identical((@starting_plan, @amendments), (other.starting_plan, other.amendments))
    and identical(@categories, other.categories)
    and identical(@entries, other.entries)
    and identical(@earliest, other.earliest)
}

// Whether two trials differ only in what their categories are called, and were called.
pub spec fn Trial.same_but_for_names(self, other: Trial) -> Bool {
  @deals_like(other)
    and @categories.same_but_for_names(other.categories)
    and identical(@earliest, other.earliest)
    and identical((@withdrawn, @withdrawn_counts), (other.withdrawn, other.withdrawn_counts))
    and every subject: Text { @agrees_about(subject, other) }
}

pub spec fn Trial.deals_like(self, other: Trial) -> Bool {
  identical((@plan.groups, @seed, @design), (other.plan.groups, other.seed, other.design))
    and @categories.all.size == other.categories.all.size
    and every index, category in @categories.all {
      identical(category.dealer, other.categories.all[index].dealer)
    }
}

pub spec fn Trial.agrees_about(self, subject: Text, other: Trial) -> Bool {
  @dealt_to(subject) == other.dealt_to(subject)
}

pub spec fn Trial.index_of(self, name: Str) -> Int? { @categories.index_of(name) }
