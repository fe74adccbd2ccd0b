// Starting a trial.

part of blocks

// Starts a trial. The secret decides every assignment, so take it from `Random.bytes(32)`, use it
// for one trial only, and keep it from anyone who enrolls subjects. seed.stet says which secrets
// are accepted.
pub fn Trial.new(take plan: Plan, secret: [u8]) -> Trial fails PlanError | ShortSeed | LongSeed {
  claim if succeeds { result.plan == old plan and result.entries.size == 0 }
  claim if succeeds {
    result.starting_plan == old plan and result.amendments.size == 0
  }

  claim if succeeds { result.seed.is_from(secret) and 16 <= secret.size <= 64 }
  claim if fails LongSeed(refusal) { secret.size > 64 and refusal.limit == 64 }

  // HMAC pads its key with zeros, so such a secret works just like its first 11 bytes.
  spec is_padded = secret.size <= 64 and every at in 11..secret.size { secret[at] == 0 }
  claim if succeeds { not is_padded }
  claim if fails ShortSeed(_) { secret.size < 16 or is_padded }

  // An unsound plan's error comes before any about the secret.
  design = Design(plan)
  seed = Seed.for_new_trial(secret)
  Trial.empty(plan, design, seed)
}

// A trial with no subjects yet, from a plan that has passed its checks and given this design.
fn Trial.empty(take plan: Plan, take design: Design, take seed: Seed) -> Trial {
  proved require design.follows(plan) and design.size_lists.size == 1 and plan.has_distinct_names()
  claim result.plan == old plan and result.entries.size == 0
  claim result.starting_plan == old plan and result.amendments.size == 0
  claim result.seed == old seed

  var categories = Categories.with_room_for(plan.categories.size), names = List<Text>()
  names.reserve(plan.categories.size)
  for name in plan.categories { categories.add(name, design.ratio, edit names) }

  Trial {
    plan: Plan { groups: plan.groups, block_sizes: plan.block_sizes, categories: names },
    starting_plan: plan,
    amendments: [],
    seed,
    design,
    categories,
    entries: Map(),
    earliest: Map(),
    withdrawn: Set(),
    withdrawn_counts: Map(),
  }
}
