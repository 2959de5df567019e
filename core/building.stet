// Builds a list from entries that are given in full.

part of byte_list

// An entry takes more work than the limit even when it's written in full. `index` is the first of
// the longest entries, and `needed` is the lowest limit that the list can be built with.
pub data LimitTooLow { index: Size, needed: Size }

LimitTooLow is Shown {
  fn text(self) -> LogLine { "entry {@index} needs a work limit of at least {@needed}" }
}

// Builds the smallest list in which no lookup goes through more than `work_limit` stored bytes.
pub fn ByteList.new(entries: [[u8]], work_limit: Size) -> ByteList fails LimitTooLow {
  claim if succeeds {
    result.entries == entries and result.work_limit == work_limit
  }

  // No other placement within the limit is smaller, and it fails only if there's no such placement.
  claim every other: List<Bool> {
    if respects(entries, other, work_limit) {
      succeeds and result.stored_size() <= total_size(entries, other, entries.size)
    }
  }

  claim fails == any i in 0..entries.size { record_size(entries, i, true) > work_limit }
  claim if fails LimitTooLow { index, needed } { is_first_longest(entries, index, needed) }
  claim never panics

  sizes = measure_records(entries)
  proof sizes_are_consistent(entries, sizes)
  if sizes.find_max_by(size => size.full) is some(index) and sizes[index].full > work_limit {
    prove every other: List<Bool> { not respects(entries, other, work_limit) } by {
      if other.size == entries.size { full_is_least_work(entries, sizes, other, index) }
    }

    fail LimitTooLow { index, needed: sizes[index].full }
  }

  is_restart = placement.choose_restarts(sizes, work_limit, restart_size)
  proof same_costs(entries, sizes, is_restart, entries.size)
  prove every other: List<Bool> {
    if respects(entries, other, work_limit) {
      total_size(entries, is_restart, entries.size) <= total_size(entries, other, entries.size)
    }
  } by {
    same_costs(entries, sizes, other, entries.size)
  }

  Writer { records, restarts } = take write_records(entries, is_restart)
  ByteList {
    size: entries.size,
    is_sorted: entries.is_sorted(),
    work_limit,
    records,
    restarts,
    entries: proof_only(entries),
    is_restart: proof_only(is_restart),
  }
}

// The size of each entry's record, both in full and as a change from the entry before it.
fn measure_records(entries: [[u8]]) -> List<RecordSizes> {
  claim are_sizes_of(entries, result)
  claim never panics

  // This can't use `List.filled_by`, which has a plain `require`. Stet can't prove the claims of a
  // list in a constant if such a function reaches vector instructions, as `common_prefix` does.
  var sizes = List<RecordSizes>()
  sizes.reserve_exact(entries.size)
  for index, entry in entries {
    sizes.push(record_sizes(shared_size(entries, index), entry.size))
  }

  sizes
}

fn write_records(entries: [[u8]], is_restart: [Bool]) -> Writer {
  proved require is_restart.size == entries.size and (entries.size == 0 or is_restart[0])

  claim result.has_written(entries, is_restart, entries.size)

  var writer = Writer {}
  for index, entry in entries {
    // The entries before this one have been written.
    invariant writer.has_written(entries, is_restart, index)

    if is_restart[index] {
      writer.add_restart(index, entry)
    } else {
      writer.add_change(shared_size(entries, index), entry)
    }
  }

  // The room isn't set aside first, as it is for a part. Entries may borrow the same bytes, so
  // their total needn't be a size that can be asked for.
  writer.records.shrink_to_fit()
  writer.restarts.shrink_to_fit()
  writer
}

// How many bytes an entry has in common with the start of the one before it.
fn shared_size(entries: [[u8]], index: Size) -> Size {
  proved require index < entries.size

  claim result == shared_with_previous(entries, index)

  if index == 0 { 0 } else { entries[index].common_prefix(entries[index - 1]).size }
}

// The claims above are written in terms of these definitions.

// Whether an entry's full record takes `size` bytes, no other takes more, and none before it as
// many.
pub spec fn is_first_longest(entries: [[u8]], index: Int, size: Int) -> Bool {
  0 <= index < entries.size
    and record_size(entries, index, true) == size
    and (every i in 0..index { record_size(entries, i, true) < size })
    and every i in index..entries.size { record_size(entries, i, true) <= size }
}
