// Changing the plan of a running trial.

part of blocks

// Changes the plan from now on, and records why. Nobody's assignment changes, and nor does any
// block that has begun.
pub fn Trial.amend(edit self, change: Change, reason: Str) -> Amendment fails AmendmentRefusal {
  claim fails == (reason.is_blank() or not (old self).allows(change))
  claim (fails AmendmentRefusal.blank_reason) == reason.is_blank()
  claim if succeeds {
    result.number == old @amendments.size + 1
      and result.change == change
      and result.reason == reason
      and result.after_subjects == @entries.size
      and @amendments == old @amendments + [result]
  } else {
    identical(self, old self)
  }

  claim identical((@seed, @entries, @withdrawn), old (@seed, @entries, @withdrawn))
  claim every index, before in old @categories.all {
    identical(@categories.all[index].dealer, before.dealer)
  }

  claim if succeeds and change is :rename_category(from, to) {
    @same_but_for_names(old self) and @index_of(to) == (old self).index_of(from)
  }

  if reason.is_blank() { fail :blank_reason }
  match change {
    :add_category(name) => {
      @check_new_name(name)
      prove places_in(@entries.values(), @categories.all.size).size == 0
      @categories.add(name, @design.ratio, edit @plan.categories)
    }
    :close_category(name) => {
      index = @categories.index_of(name) else fail :unknown_category(name)
      if not @categories.all[index].is_open { fail :already_closed(name) }
      @categories.set_open(index, false)
    }
    :reopen_category(name) => {
      index = @categories.index_of(name) else fail :unknown_category(name)
      if @categories.all[index].is_open { fail :already_open(name) }
      @categories.set_open(index, true)
    }
    :set_block_sizes(sizes) => {
      if sizes == @plan.block_sizes { fail :same_block_sizes }
      @design.change_sizes(sizes) catch problem { fail :unsound_block_sizes(problem) }
      @plan.block_sizes = sizes
    }
    :rename_category(from, to) => {
      index = @categories.index_of(from) else fail :unknown_category(from)
      @check_new_name(to)
      @categories.rename(index, to, edit @plan.categories)
    }
  }

  made = Amendment { number: @amendments.size + 1, change, reason, after_subjects: @entries.size }
  @amendments.push(made)
  made
}

fn Trial.check_new_name(self, name: Str) fails AmendmentRefusal {
  if name.is_blank() { fail :blank_category }
  if @categories.index_of(name) is not none { fail :existing_category(name) }
}

// Returns whether a category takes new subjects.
pub fn Trial.is_open(self, category: Str) -> Bool fails Refusal {
  claim fails == not @plan.categories.has(category)
  claim if succeeds {
    result == is_open_after(category, @starting_plan, @amendments)
  }

  index = @categories.index_of(category) else fail :unknown_category(category)
  @categories.all[index].is_open
}
