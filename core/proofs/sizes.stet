// The planner only sees the sizes of records. These tie its account of a list to the list's own,
// for building, loading and taking a part.

part of byte_list

spec fn are_sizes_of(entries: [[u8]], sizes: [RecordSizes]) -> Bool {
  sizes.size == entries.size and every i in 0..sizes.size {
    sizes[i].full == record_size(entries, i, true)
      and sizes[i].change == record_size(entries, i, false)
  }
}

spec fn sizes_of(entries: [[u8]]) -> [RecordSizes] {
  require every entry in entries { entry.size <= max_items }

  claim are_sizes_of(entries, result)

  range_list(0, entries.size).map(i => RecordSizes {
    full: record_size(entries, i, true),
    change: record_size(entries, i, false),
  })
}

proof fn sizes_are_consistent(entries: [[u8]], sizes: [RecordSizes]) {
  require are_sizes_of(entries, sizes)

  claim placement.is_consistent(sizes)

  prove every i in 1..sizes.size { sizes[i].full <= sizes[i - 1].full + sizes[i].change } by {
    shared = shared_with_previous(entries, i)
    record.full_size_is_bounded(entries[i - 1].size, shared, entries[i].size - shared)
  }
}

// The placement's account of the costs, which only has the records' sizes, agrees with the list's.
proof fn same_costs(entries: [[u8]], sizes: [RecordSizes], is_restart: [Bool], count: Int) {
  require are_sizes_of(entries, sizes), is_restart.size == entries.size, 0 <= count <= entries.size

  claim every i in 0..count {
    work(entries, is_restart, i) == placement.work(sizes, is_restart, i)
  }

  claim total_size(entries, is_restart, count)
    == placement.total_size(sizes, is_restart, restart_size, count)

  if count > 0 { same_costs(entries, sizes, is_restart, count - 1) }
}

// No placement makes a lookup easier than a restart point at its own entry does.
proof fn full_is_least_work(entries: [[u8]], sizes: [RecordSizes], is_restart: [Bool], i: Int) {
  require are_sizes_of(entries, sizes), placement.is_consistent(sizes)
  require is_restart.size == entries.size, 0 <= i < entries.size

  claim work(entries, is_restart, i) >= sizes[i].full

  if i > 0 { full_is_least_work(entries, sizes, is_restart, i - 1) }
}

// The planner's account of the smallest list agrees with the list's own.
proof fn smallest_is_least(
  entries: [[u8]],
  sizes: [RecordSizes],
  is_restart: [Bool],
  limit: Int,
  least: Int,
) {
  require are_sizes_of(entries, sizes), is_restart.size == entries.size
  require every other: List<Bool> {
    if placement.respects(sizes, other, limit) {
      least <= placement.total_size(sizes, other, restart_size, sizes.size)
    }
  }

  require any best: List<Bool> {
    placement.respects(sizes, best, limit)
      and least == placement.total_size(sizes, best, restart_size, sizes.size)
  }

  claim (total_size(entries, is_restart, entries.size) <= least)
    == is_smallest(entries, is_restart, limit)

  prove every other: List<Bool> {
    if other.size == entries.size {
      respects(entries, other, limit) == placement.respects(sizes, other, limit)
        and total_size(entries, other, entries.size)
          == placement.total_size(sizes, other, restart_size, sizes.size)
    }
  } by {
    same_costs(entries, sizes, other, entries.size)
  }
}
