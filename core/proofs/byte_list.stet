part of byte_list

spec fn are_sizes_of(entries: [[u8]], sizes: [RecordSizes]) -> Bool {
  sizes.size == entries.size and every i in 0..sizes.size {
    sizes[i].full == record_size(entries, i, true)
      and sizes[i].change == record_size(entries, i, false)
  }
}

proof fn sizes_are_consistent(entries: [[u8]], sizes: [RecordSizes]) {
  require are_sizes_of(entries, sizes)

  claim placement.is_consistent(sizes)

  prove every i in 1..sizes.size { sizes[i].full <= sizes[i - 1].full + sizes[i].change } by {
    shared = shared_with_previous(entries, i)
    record.full_size_is_bounded(entries[i - 1].size, shared, entries[i].size - shared)
  }
}

// The placement's account of the costs, which only has the records' sizes, agrees with the list's.
proof fn same_costs(entries: [[u8]], sizes: [RecordSizes], is_restart: [Bool], count: Int) {
  require are_sizes_of(entries, sizes), is_restart.size == entries.size, 0 <= count <= entries.size

  claim every i in 0..count {
    work(entries, is_restart, i) == placement.work(sizes, is_restart, i)
  }

  claim total_size(entries, is_restart, count)
    == placement.total_size(sizes, is_restart, restart_size, count)

  if count > 0 { same_costs(entries, sizes, is_restart, count - 1) }
}

// No placement makes a lookup easier than a restart point at its own entry does.
proof fn full_is_least_work(entries: [[u8]], sizes: [RecordSizes], is_restart: [Bool], i: Int) {
  require are_sizes_of(entries, sizes), placement.is_consistent(sizes)
  require is_restart.size == entries.size, 0 <= i < entries.size

  claim work(entries, is_restart, i) >= sizes[i].full

  if i > 0 { full_is_least_work(entries, sizes, is_restart, i - 1) }
}

// Later records leave the earlier ones as they were.
proof fn encoded_grows(entries: [[u8]], is_restart: [Bool], fewer: Int, count: Int) {
  require 0 <= fewer <= count <= entries.size, count <= is_restart.size

  claim appears_at(encoded(entries, is_restart, count), encoded(entries, is_restart, fewer), 0)

  if fewer < count { encoded_grows(entries, is_restart, fewer, count - 1) }
}

proof fn is_readable(list: ByteList, i: Int) {
  require 0 <= i < list.size

  claim record.parse(list.records, list.offset(i)) is some(parsed)
    and parsed.shared == stored_shared(list.entries, i, list.is_restart[i])
    and parsed.ending == list.entries[i][parsed.shared..]
    and parsed.end == list.offset(i + 1)

  shared = stored_shared(list.entries, i, list.is_restart[i])
  encoded_grows(list.entries, list.is_restart, i + 1, list.size)
  record.reads_back(list.records, list.offset(i), shared, list.entries[i][shared..])
}

// A restart point that comes before the table's row `last + 1` is in one of the rows up to `last`.
proof fn is_listed(list: ByteList, i: Int, last: Int) {
  require 0 <= i < list.size, 0 <= last < list.restarts.size
  require last + 1 == list.restarts.size or i < list.restarts[last + 1].index
  decreases last

  claim if list.is_restart[i] {
    any restart in list.restarts { restart.index == i }
  }

  if i < list.restarts[last].index { is_listed(list, i, last - 1) }
}

// A lookup's work is the distance from its restart point to the end of its record.
proof fn work_is_span(entries: [[u8]], is_restart: [Bool], restart: Int, i: Int) {
  require 0 <= restart <= i < entries.size, is_restart.size == entries.size, is_restart[restart]
  require every k in restart + 1..=i { not is_restart[k] }

  claim work(entries, is_restart, i)
    == encoded(entries, is_restart, i + 1).size - encoded(entries, is_restart, restart).size

  if restart < i { work_is_span(entries, is_restart, restart, i - 1) }
}

// An entry never sorts before its own prefix.
proof fn prefix_sorts_first(entry: [u8], prefix: [u8]) {
  require entry.starts_with(prefix)

  claim not entry.less(prefix)

  less_past(entry, prefix, prefix.size)
}

// Whatever sorts between a prefix and an entry that begins with it begins with it too.
proof fn matches_are_adjacent(prefix: [u8], between: [u8], entry: [u8]) {
  require entry.starts_with(prefix), not between.less(prefix), not entry.less(between)
  decreases prefix.size

  claim between.starts_with(prefix)

  if prefix.size > 0 and between.size > 0 {
    matches_are_adjacent(prefix[1..], between[1..], entry[1..])
  }
}

proof fn all_in_order(entries: [[u8]], i: Int, j: Int) {
  require is_in_order(entries), 0 <= i <= j < entries.size

  claim not entries[j].less(entries[i])

  if i < j { all_in_order(entries, i, j - 1) }
}

// In a sorted list, the entries on each side of a range's two ends settle what's in it.
proof fn range_is_exact(entries: [[u8]], prefix: [u8], start: Int, end: Int) {
  require is_in_order(entries), 0 <= start <= entries.size, 0 <= end <= entries.size
  require start == 0 or entries[start - 1].less(prefix)
  require start == entries.size or not entries[start].less(prefix)
  require end == 0 or entries[end - 1].less(prefix) or entries[end - 1].starts_with(prefix)
  require end == entries.size or not (entries[end].less(prefix) or entries[end].starts_with(prefix))

  claim start <= end
  claim every i in 0..entries.size {
    entries[i].starts_with(prefix) == (start <= i < end) and entries[i].less(prefix) == (i < start)
  }

  prove every i in 0..entries.size { entries[i].less(prefix) == (i < start) } by {
    if i < start { all_in_order(entries, i, start - 1) } else { all_in_order(entries, start, i) }
  }

  // The matches are side by side, so none is past the first entry that sorts after them.
  prove every i in 0..entries.size { entries[i].starts_with(prefix) == (start <= i < end) } by {
    if entries[i].starts_with(prefix) {
      // A match isn't before `start`. If it were past `end`, the entry there would match too.
      prefix_sorts_first(entries[i], prefix)
      if i >= end {
        all_in_order(entries, end, i)
        matches_are_adjacent(prefix, entries[end], entries[i])
      }
    } else if start <= i < end {
      // It lies between the prefix and the last match.
      all_in_order(entries, i, end - 1)
      matches_are_adjacent(prefix, entries[i], entries[end - 1])
    }
  }
}
