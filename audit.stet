// The block rules, as an auditor would check them with only the saved record in hand.

import ./amendment { Amendment, category_at, made_before, sizes_after }
import ./design { Plan }
import ./record { Trace }

// The traces of the category at this index, under whichever name they came.
pub spec fn traces_in(
  traces: [Trace],
  index: Int,
  start: Plan,
  amendments: [Amendment],
) -> [Trace] {
  traces.filter(each => category_at(each.number, each.category, start, amendments) == index)
}

// Whether each block begins with one of the sizes that were then in force.
pub spec fn begins_allowed_blocks(traces: [Trace], start: Plan, amendments: [Amendment]) -> Bool {
  every each in traces {
    if each.position == 1 {
      sizes_after(start, made_before(each.number, amendments)).has(each.block_size)
    }
  }
}

// Whether one category's traces fill blocks one after another, with no gap or repeat.
pub spec fn fills_blocks_in_order(run: [Trace]) -> Bool {
  (if run.size > 0 { run[0].block == 1 and run[0].position == 1 })
    and every at in 1..run.size { is_next_trace(run[at - 1], run[at]) }
}

pub spec fn is_next_trace(before: Trace, after: Trace) -> Bool {
  if before.position == before.block_size {
    after.block == before.block + 1 and after.position == 1
  } else {
    (after.block, after.block_size) == (before.block, before.block_size)
      and after.position == before.position + 1
      and after.position <= after.block_size
  }
}

// Whether each group has just its share of every finished block in one category's traces. The
// shares are those that the plan declares, before they're reduced to lowest terms.
pub spec fn has_exact_ratio(run: [Trace], plan: Plan) -> Bool {
  every last in run, group in plan.groups {
    if last.position == last.block_size {
      run.count(each => each.block == last.block and each.group == group.name) * plan.total_weight()
        == last.block_size * group.weight
    }
  }
}
