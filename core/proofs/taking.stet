part of byte_list

// Any entry of a list could be a restart point. That's why a part is never refused.
proof fn fits_in_full(list: ByteList, i: Int) {
  require 0 <= i < list.size

  claim record_size(list.entries, i, true) <= list.work(i) <= list.work_limit

  sizes_are_consistent(list.entries, sizes_of(list.entries))

  // Its lookup is within the limit, and goes through at least as much as the entry takes in full.
  full_is_least_work(list.entries, sizes_of(list.entries), list.is_restart, i)
}

// The restart points that a range has already, and one more at its first entry.
spec fn inherited(list: ByteList, start: Int, end: Int) -> [Bool] {
  require 0 <= start <= end <= list.size

  range_list(start, end).map(i => i == start or list.is_restart[i])
}

// With those, no lookup is harder than it was, and only the first entry takes more room.
proof fn inherited_costs(list: ByteList, start: Int, end: Int, count: Int) {
  require 0 <= start <= end <= list.size, 0 <= count <= end - start

  spec entries = list.entries[start..end]
  claim every i in 0..count {
    work(entries, inherited(list, start, end), i) <= list.work(start + i)
  }

  claim total_size(entries, inherited(list, start, end), count)
    <= list.reach(start, start + count) + restart_size

  if count > 0 {
    fits_in_full(list, start)
    inherited_costs(list, start, end, count - 1)
  }
}

proof fn total_grows(entries: [[u8]], is_restart: [Bool], fewer: Int, count: Int) {
  require 0 <= fewer <= count <= entries.size, count <= is_restart.size

  claim 0 <= total_size(entries, is_restart, fewer) <= total_size(entries, is_restart, count)

  if count > 0 {
    total_grows(entries, is_restart, min(fewer, count - 1), count - 1)
  }
}

// `is_smallest` only speaks of placements that a real list could hold.
proof fn none_is_smaller(entries: [[u8]], best: [Bool], other: [Bool], limit: Int) {
  require is_smallest(entries, best, limit),
    respects(entries, other, limit),
    other.size <= max_items

  claim best.size == entries.size
  claim total_size(entries, best, entries.size) <= total_size(entries, other, entries.size)

  // An importer has to find this proof again, so it isn't left to a last resort.
  unfold is_smallest(entries, best, limit)
}

proof fn best_is_no_larger(list: ByteList, start: Int, end: Int, best: [Bool]) {
  require 0 <= start <= end <= list.size
  require is_smallest(list.entries[start..end], best, list.work_limit)

  claim best.size == end - start
  claim 0
    <= total_size(list.entries[start..end], best, end - start)
    <= list.reach(start, end) + restart_size
  claim list.reach(start, end) <= 2 * list.stored_size()

  inherited_costs(list, start, end, end - start)
  none_is_smaller(list.entries[start..end], best, inherited(list, start, end), list.work_limit)

  // Neither the part nor what the range covers has a negative size.
  total_grows(list.entries[start..end], best, 0, end - start)
  total_grows(list.entries, list.is_restart, start, end)

  // The entries after the range only add to the list's size.
  total_grows(list.entries, list.is_restart, end, list.size)
  if start < end { work_is_stored(list, start) }
}

proof fn work_is_stored(list: ByteList, i: Int) {
  require 0 <= i < list.size

  claim list.work(i) <= total_size(list.entries, list.is_restart, i + 1) <= list.stored_size()

  if i > 0 { work_is_stored(list, i - 1) }
}
