// Saving a trial, and restoring one by replaying its record.

part of blocks

// Returns the starting plan, every trace and every amendment as JSON, for `restore`. The secret
// isn't in it, but the blocks are, so keep it from anyone who enrolls subjects.
pub fn Trial.save(self) -> Text {
  claim record.read(result, @seed).plan == @starting_plan
    and record.read(result, @seed).traces == @traces()
    and record.read(result, @seed).amendments == @amendments

  record.write(@starting_plan, @traces(), @amendments, @seed)
}

// Brings back a saved trial, which then goes on as if it had never stopped. Every assignment and
// amendment is made again and compared with the record, so this is also how to audit one.
pub fn Trial.restore(saved: [u8], secret: [u8]) -> Trial fails RestoreError | ShortSeed {
  claim if succeeds {
    result.seed.is_from(secret) and result.is_as_recorded(record.read(saved, Seed(secret)))
  }

  seed = Seed(secret)
  found = record.read(saved, seed)
  spec recorded = found
  design = Design(found.plan) catch e { fail RestoreError.unreadable("{e}") }
  var trial = Trial.empty(found.plan, design, seed)
  for at, expected in found.traces {
    invariant trial.starting_plan == recorded.plan
      and trial.seed.is_from(secret)
      and trial.entries.size == at
    invariant trial.has_traces(recorded.traces[..at])
    invariant trial.amendments.is_prefix_of(recorded.amendments)

    trial.replay_due(found.amendments)
    trial.replay_arrival(expected)
  }

  trial.replay_due(found.amendments)
  if trial.amendments.size < found.amendments.size {
    fail RestoreError.impossible_amendment(trial.amendments.size + 1)
  }

  trial
}

// Makes those of a record's amendments that are still to be made before the next subject arrives.
fn Trial.replay_due(edit self, recorded: [Amendment]) fails RestoreError {
  claim identical((@starting_plan, @seed), old (@starting_plan, @seed))
  claim identical((@entries, @withdrawn), old (@entries, @withdrawn))
  claim if succeeds and (old @amendments).is_prefix_of(recorded) {
    @amendments.is_prefix_of(recorded)
  }

  for at in @amendments.size..recorded.size {
    invariant @amendments.size == at

    expected = recorded[at]
    if expected.after_subjects > @entries.size { return }
    impossible = RestoreError.impossible_amendment(at + 1)
    made = @amend(expected.change, expected.reason) catch _ { fail impossible }
    if made != expected { fail impossible }
  }
}

fn Trial.replay_arrival(edit self, expected: Trace) fails RestoreError {
  claim identical((@starting_plan, @amendments, @seed), old (@starting_plan, @amendments, @seed))
  claim if succeeds {
    not (old @entries).has(expected.subject)
      and @entries.get(expected.subject) is some(entry)
      and @entries.values() == (old @entries).values() + [entry]
      and is_trace_of(expected, entry)
      and expected.has_withdrawn == @withdrawn.has(expected.subject)
  }

  claim every other: Text {
    other == expected.subject or @withdrawn.has(other) == (old @withdrawn).has(other)
  }

  differs = RestoreError.replay_differs(@entries.size + 1)
  if @entries.has(expected.subject) { fail differs }
  {
    // A record may have alike ids, which `assign` would refuse, and each keeps its own place.
    _ = @give_place(expected.subject, expected.category)
    if expected.has_withdrawn { @withdraw(expected.subject) }
  } catch _ {
    fail differs
  }

  if @trace_of(expected.subject) != expected { fail differs }
}
