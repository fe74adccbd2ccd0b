// Changing the plan of a running trial.

part of blocks

// Changes the plan from now on, and records why. Nobody's assignment changes, and nor does any
// block that has begun.
pub fn Trial.amend(edit self, change: Change, reason: Str) -> Amendment fails AmendmentRefusal {
  claim fails == (reason.is_blank() or not (old self).allows(change))
  claim (fails AmendmentRefusal.blank_reason) == reason.is_blank()
  claim if succeeds {
    result.number == old @amendments.size + 1
      and result.change == change
      and result.reason == reason
      and result.after_subjects == @entries.size
      and @amendments == old @amendments + [result]
  } else {
    identical(self, old self)
  }

  claim identical((@seed, @entries, @withdrawn), old (@seed, @entries, @withdrawn))
  claim every index, dealer in old @dealers { identical(@dealers[index], dealer) }
  claim if succeeds and change is :rename_category(from, to) {
    @same_but_for_names(old self) and @index_of(to) == (old self).index_of(from)
  }

  if reason.is_blank() { fail :blank_reason }
  match change {
    :add_category(name) => {
      if name.is_blank() { fail :blank_category }
      if @indexes.has(name) { fail :existing_category(name) }
      @indexes[name] = @plan.categories.size
      @plan.categories.push(name)
      stream = Stream { first_name: name, namesakes: @first_names.get(name) else 0 }
      @dealers.push(Dealer(@design.ratio, stream))
      @first_names.increment(name)
    }
    :close_category(name) => {
      index = @indexes.get(name) else fail :unknown_category(name)
      if not @closed.add(index) { fail :already_closed(name) }
    }
    :reopen_category(name) => {
      index = @indexes.get(name) else fail :unknown_category(name)
      if not @closed.swap_remove(index) { fail :already_open(name) }
    }
    :set_block_sizes(sizes) => {
      if sizes == @plan.block_sizes { fail :same_block_sizes }
      @design.change_sizes(sizes) catch problem { fail :unsound_block_sizes(problem) }
      @plan.block_sizes = sizes
    }
    :rename_category(from, to) => {
      index = @indexes.get(from) else fail :unknown_category(from)
      if to.is_blank() { fail :blank_category }
      if @indexes.has(to) { fail :existing_category(to) }
      @indexes.swap_remove(from)
      @indexes[to] = index
      @plan.categories[index] = to
    }
  }

  made = Amendment { number: @amendments.size + 1, change, reason, after_subjects: @entries.size }
  @amendments.push(made)
  made
}

// Returns whether a category takes new subjects.
pub fn Trial.is_open(self, category: Str) -> Bool fails Refusal {
  claim fails == not @plan.categories.has(category)
  claim if succeeds {
    result == is_open_after(category, @starting_plan, @amendments)
  }

  index = @indexes.get(category) else fail :unknown_category(category)
  not @closed.has(index)
}
