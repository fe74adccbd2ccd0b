// Shows that the sealed text can be read in only one way, a field at a time from the front.

part of record

spec fn spelled(plan: Plan, traces: [Trace], amendments: [Amendment]) -> List<u8> {
  plan.groups.flat_map(group_line)
    + plan.block_sizes.flat_map(size_line)
    + plan.categories.flat_map(category_line)
    + traces.flat_map(trace_line)
    + amendments.flat_map(amendment_line)
}

spec fn named(name: [u8]) -> List<u8> { signed_decimal(name.size) + [':'] + name }

spec fn group_line(group: Group) -> List<u8> {
  "group ".bytes + named(group.name) + [' '] + signed_decimal(group.weight) + ['\n']
}

spec fn size_line(size: Int) -> List<u8> { "size ".bytes + signed_decimal(size) + ['\n'] }

spec fn category_line(category: Text) -> List<u8> { "category ".bytes + named(category) + ['\n'] }

spec fn trace_line(each: Trace) -> List<u8> {
  opaque

  claim opens(result, 's', 'u')

  "subject ".bytes
    + signed_decimal(each.number)
    + [' ']
    + named(each.subject)
    + [' ']
    + named(each.category)
    + [' ']
    + named(each.group)
    + [' ']
    + signed_decimal(each.block)
    + [' ']
    + signed_decimal(each.block_size)
    + [' ']
    + signed_decimal(each.position)
    + [' ']
    + (if each.has_withdrawn { "true\n" } else { "false\n" }).bytes
}

spec fn amendment_line(each: Amendment) -> List<u8> {
  opaque

  claim opens(result, 'a', 'm')

  "amendment ".bytes
    + signed_decimal(each.number)
    + [' ']
    + signed_decimal(each.after_subjects)
    + [' ']
    + named(spelled_change(each.change))
    + [' ']
    + named(each.reason)
    + ['\n']
}

spec fn spelled_change(change: Change) -> List<u8> {
  opaque
  match change {
    :add_category(name) => "add ".bytes + name.bytes
    :close_category(name) => "close ".bytes + name.bytes
    :reopen_category(name) => "reopen ".bytes + name.bytes
    :set_block_sizes(sizes) => sizes.flat_map(size_line)
    :rename_category(from, to) => "rename ".bytes + named(from) + [' '] + to.bytes
  }
}

// A number ends at the first byte that can't be part of one.
proof fn number_ends(a: Int, b: Int, end: u8, after_a: [u8], after_b: [u8]) {
  require end is ' ' | ':' | '\n'
  require signed_decimal(a) + [end] + after_a == signed_decimal(b) + [end] + after_b
  claim a == b and after_a == after_b
}

// A name ends where its length says, whatever bytes it has.
proof fn name_ends(a: [u8], b: [u8], end: u8, after_a: [u8], after_b: [u8]) {
  require named(a) + [end] + after_a == named(b) + [end] + after_b
  claim a == b and after_a == after_b
}

// What the other text has past this one's end.
spec fn beyond(text: [u8], other: [u8]) -> [u8] { other[min(text.size, other.size)..] }

// Whether one of the texts starts with the other.
spec fn overlap(a: [u8], b: [u8]) -> Bool { a + beyond(a, b) == b + beyond(b, a) }

proof fn group_line_ends(a: Group, b: Group) {
  require overlap(group_line(a), group_line(b))
  claim a == b

  after_a = beyond(group_line(a), group_line(b))
  after_b = beyond(group_line(b), group_line(a))
  name_ends(
    a.name,
    b.name,
    ' ',
    signed_decimal(a.weight) + ['\n'] + after_a,
    signed_decimal(b.weight) + ['\n'] + after_b,
  )
}

proof fn size_line_ends(a: Int, b: Int) {
  require overlap(size_line(a), size_line(b))
  claim a == b
}

proof fn category_line_ends(a: Text, b: Text) {
  require overlap(category_line(a), category_line(b))
  claim a == b
}

// What follows the first `done` fields of a trace's line.
spec fn trace_from(done: Int, each: Trace, after: [u8]) -> List<u8> {
  decreases 7 - done

  if done < 0 or done >= 7 {
    return (if each.has_withdrawn { "true\n" } else { "false\n" }).bytes + after
  }

  field = match done {
    0 => signed_decimal(each.number)
    1 => named(each.subject)
    2 => named(each.category)
    3 => named(each.group)
    4 => signed_decimal(each.block)
    5 => signed_decimal(each.block_size)
    else => signed_decimal(each.position)
  }

  field + [' '] + trace_from(done + 1, each, after)
}

proof fn trace_line_ends(a: Trace, b: Trace) {
  require overlap(trace_line(a), trace_line(b))
  claim a == b

  after_a = beyond(trace_line(a), trace_line(b))
  after_b = beyond(trace_line(b), trace_line(a))
  prove trace_line(a) + after_a == "subject ".bytes + trace_from(0, a, after_a)

  prove trace_line(b) + after_b == "subject ".bytes + trace_from(0, b, after_b)

  number_ends(a.number, b.number, ' ', trace_from(1, a, after_a), trace_from(1, b, after_b))
  name_ends(a.subject, b.subject, ' ', trace_from(2, a, after_a), trace_from(2, b, after_b))
  name_ends(a.category, b.category, ' ', trace_from(3, a, after_a), trace_from(3, b, after_b))
  name_ends(a.group, b.group, ' ', trace_from(4, a, after_a), trace_from(4, b, after_b))
  number_ends(a.block, b.block, ' ', trace_from(5, a, after_a), trace_from(5, b, after_b))
  number_ends(a.block_size, b.block_size, ' ', trace_from(6, a, after_a), trace_from(6, b, after_b))
  number_ends(a.position, b.position, ' ', trace_from(7, a, after_a), trace_from(7, b, after_b))
  prove trace_from(7, a, after_a)[0] == trace_from(7, b, after_b)[0]
}

// What follows the first `done` fields of an amendment's line.
spec fn amendment_from(done: Int, each: Amendment, after: [u8]) -> List<u8> {
  decreases 3 - done

  if done < 0 or done >= 3 { return named(each.reason) + ['\n'] + after }

  field = match done {
    0 => signed_decimal(each.number)
    1 => signed_decimal(each.after_subjects)
    else => named(spelled_change(each.change))
  }

  field + [' '] + amendment_from(done + 1, each, after)
}

proof fn amendment_line_ends(a: Amendment, b: Amendment) {
  require overlap(amendment_line(a), amendment_line(b))
  claim a == b

  after_a = beyond(amendment_line(a), amendment_line(b))
  after_b = beyond(amendment_line(b), amendment_line(a))
  prove amendment_line(a) + after_a == "amendment ".bytes + amendment_from(0, a, after_a)

  number_ends(a.number, b.number, ' ', amendment_from(1, a, after_a), amendment_from(1, b, after_b))
  number_ends(
    a.after_subjects,
    b.after_subjects,
    ' ',
    amendment_from(2, a, after_a),
    amendment_from(2, b, after_b),
  )
  name_ends(
    spelled_change(a.change),
    spelled_change(b.change),
    ' ',
    amendment_from(3, a, after_a),
    amendment_from(3, b, after_b),
  )
  name_ends(a.reason, b.reason, '\n', after_a, after_b)
  changes_differ(a.change, b.change)
}

// The first few bytes tell the kinds of change apart.
proof fn changes_differ(a: Change, b: Change) {
  require spelled_change(a) == spelled_change(b)
  claim a == b

  if a is :set_block_sizes(sizes_a) and b is :set_block_sizes(sizes_b) {
    section_ends(sizes_a, sizes_b, size_line, 's', 'i', [], [])
  }

  if a is :rename_category(from_a, to_a) and b is :rename_category(from_b, to_b) {
    // The old name's length says where the new one starts.
    name_ends(from_a, from_b, ' ', to_a, to_b)
  }
}

// Whether a text starts with these two bytes, which tell the kinds of line apart.
spec fn opens(text: [u8], first: u8, second: u8) -> Bool {
  text.size >= 2 and text[0] == first and text[1] == second
}

proof fn first_line<T: Exact>(items: [T], line: fn(T) -> List<u8>) {
  require items.size > 0
  claim items.flat_map(line) == line(items[0]) + items[1..].flat_map(line)
}

// A run of lines of one kind ends where a line of that kind no longer follows.
proof fn section_ends<T: Exact>(
  a: [T],
  b: [T],
  line: fn(T) -> List<u8>,
  first: u8,
  second: u8,
  after_a: [u8],
  after_b: [u8],
) {
  require every x in a { opens(line(x), first, second) },
    every y in b { opens(line(y), first, second) }
  require every x in a, y in b {
    if overlap(line(x), line(y)) { identical(x, y) }
  }

  require not opens(after_a, first, second), not opens(after_b, first, second)
  require a.flat_map(line) + after_a == b.flat_map(line) + after_b
  claim identical(a, b) and after_a == after_b
  decreases a.size

  if a.size > 0 { first_line(a, line) }

  if b.size > 0 { first_line(b, line) }

  if a.size > 0 and b.size > 0 {
    section_ends(a[1..], b[1..], line, first, second, after_a, after_b)
  }
}

proof fn section_opens<T: Exact>(
  items: [T],
  line: fn(T) -> List<u8>,
  first: u8,
  second: u8,
  after: [u8],
) {
  require every item in items { opens(line(item), first, second) }
  claim if items.size == 0 {
    items.flat_map(line) + after == after
  } else {
    opens(items.flat_map(line) + after, first, second)
  }
}

// What follows a record's groups, its sizes and its categories.
spec fn after_groups(plan: Plan, traces: [Trace], amendments: [Amendment]) -> List<u8> {
  plan.block_sizes.flat_map(size_line) + after_sizes(plan, traces, amendments)
}

spec fn after_sizes(plan: Plan, traces: [Trace], amendments: [Amendment]) -> List<u8> {
  plan.categories.flat_map(category_line) + after_categories(traces, amendments)
}

spec fn after_categories(traces: [Trace], amendments: [Amendment]) -> List<u8> {
  traces.flat_map(trace_line) + amendments.flat_map(amendment_line)
}

proof fn sections_follow(plan: Plan, traces: [Trace], amendments: [Amendment]) {
  spec last = amendments.flat_map(amendment_line)
  claim not opens(after_groups(plan, traces, amendments), 'g', 'r')
  claim not opens(after_sizes(plan, traces, amendments), 's', 'i')
  claim not opens(after_categories(traces, amendments), 'c', 'a') and not opens(last, 's', 'u')

  section_opens(amendments, amendment_line, 'a', 'm', [])
  section_opens(traces, trace_line, 's', 'u', last)
  section_opens(plan.categories, category_line, 'c', 'a', after_categories(traces, amendments))
}

proof fn spellings_differ(a: Record, b: Record) {
  require spelled(a.plan, a.traces, a.amendments) == spelled(b.plan, b.traces, b.amendments)
  claim a.plan == b.plan and a.traces == b.traces and a.amendments == b.amendments

  sections_follow(a.plan, a.traces, a.amendments)
  sections_follow(b.plan, b.traces, b.amendments)
  prove every x in a.plan.groups, y in b.plan.groups {
    if overlap(group_line(x), group_line(y)) { x == y }
  } by {
    group_line_ends(x, y)
  }

  section_ends(
    a.plan.groups,
    b.plan.groups,
    group_line,
    'g',
    'r',
    after_groups(a.plan, a.traces, a.amendments),
    after_groups(b.plan, b.traces, b.amendments),
  )
  prove every x in a.plan.block_sizes, y in b.plan.block_sizes {
    if overlap(size_line(x), size_line(y)) { x == y }
  } by {
    size_line_ends(x, y)
  }

  section_ends(
    a.plan.block_sizes,
    b.plan.block_sizes,
    size_line,
    's',
    'i',
    after_sizes(a.plan, a.traces, a.amendments),
    after_sizes(b.plan, b.traces, b.amendments),
  )
  prove every x in a.plan.categories, y in b.plan.categories {
    if overlap(category_line(x), category_line(y)) { x == y }
  } by {
    category_line_ends(x, y)
  }

  section_ends(
    a.plan.categories,
    b.plan.categories,
    category_line,
    'c',
    'a',
    after_categories(a.traces, a.amendments),
    after_categories(b.traces, b.amendments),
  )
  prove every x in a.traces, y in b.traces {
    if overlap(trace_line(x), trace_line(y)) { x == y }
  } by {
    trace_line_ends(x, y)
  }

  section_ends(
    a.traces,
    b.traces,
    trace_line,
    's',
    'u',
    a.amendments.flat_map(amendment_line),
    b.amendments.flat_map(amendment_line),
  )
  prove every x in a.amendments, y in b.amendments {
    if overlap(amendment_line(x), amendment_line(y)) { x == y }
  } by {
    amendment_line_ends(x, y)
  }

  section_ends(a.amendments, b.amendments, amendment_line, 'a', 'm', [], [])
}
