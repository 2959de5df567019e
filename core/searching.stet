// Finds the entries of a sorted list that begin with a prefix.

part of byte_list

// The entries from `start` up to, but not including, `end`.
pub data IndexRange { start: Size, end: Size } where start <= end

// The entries weren't in order when the list was built, so the matches needn't be side by side.
pub data NotSorted {}

NotSorted is Shown {
  fn text(self) -> LogLine {
    "the list can't be searched, since its entries aren't sorted"
  }
}

// Finds the entries that begin with a prefix. If there are none, the range is empty, and is where
// the prefix would go.
pub fn ByteList.prefix_range(self, prefix: [u8]) -> IndexRange fails NotSorted {
  claim fails == not is_in_order(@entries)
  claim if succeeds {
    result.end <= @size and every i, entry in @entries {
      entry.starts_with(prefix) == (result.start <= i < result.end)
        and entry.less(prefix) == (i < result.start)
    }
  }

  claim decoded_bytes() <= 2 * @work_limit
  claim ByteList.entry_in_full.calls.size <= 2 * halvings(@restarts.size)
  claim never uses record.read except [Decoder.advance, ByteList.entry_in_full]

  // However long the entries are, the limit bounds the comparing too, apart from the restart
  // points.
  claim compared_bytes() <= 2 * (@work_limit + @binary_search_work(prefix))
  claim never panics

  if not @is_sorted { fail NotSorted {} }
  start = @count_while(prefix, position => position is :before)
  end = @count_while(prefix, position => position is not :after)
  proof range_is_exact(@entries, prefix, start, end)
  IndexRange { start, end }
}

// Counts the entries whose positions pass a test, which have to come before all the others. Restart
// points are tested where they lie, so only the entries between two of them are decoded.
fn ByteList.count_while(self, prefix: [u8], passes: pure fn(Position) -> Bool) -> Size {
  claim result <= @size
  claim result == 0 or passes(@position(result - 1, prefix))
  claim result == @size or not passes(@position(result, prefix))
  claim decoded_bytes() <= @work_limit
  claim compared_bytes() <= @work_limit + @binary_search_work(prefix)
  claim ByteList.entry_in_full.calls.size <= halvings(@restarts.size)

  passing = @count_restarts_while(prefix, passes)
  if passing == 0 { return 0 }

  start = @restarts[passing - 1].index
  end = if passing < @restarts.size { @restarts[passing].index } else { @size }
  prove every i in start..end { @offset(i + 1) - @offset(start) <= @work_limit } by {
    work_is_span(@entries, @is_restart, start, i)
  }

  var decoder = Decoder.new(), offset = @restarts[passing - 1].offset

  // How much of the prefix the latest entry matched.
  var matched: Size = 0
  for index in start..end {
    invariant offset == @offset(index)
    invariant decoded_bytes() == offset - @offset(start) and decoded_bytes() <= @work_limit
    invariant compared_bytes() <= decoded_bytes() + @binary_search_work(prefix)
    invariant index == start
      or (decoder.entry() == @entries[index - 1] and passes(@position(index - 1, prefix)))
    invariant index == start or is_common_size(@entries[index - 1], prefix, matched)

    offset = @decode_next(edit decoder, offset, proof_only(index))

    // A short record may stand for a long entry, so what's known to match isn't compared again.
    known = min(matched, decoder.shared)
    proof comparison.resumes(@entries[index], prefix, known)
    rest = compare(decoder.entry()[known..], prefix[known..])
    if not passes(rest.position) { return index }
    matched = known + rest.matched
  }

  end
}

// The same for the restart points alone. This is `partition_point`, written out because a proof
// can't count the calls that that makes.
fn ByteList.count_restarts_while(self, prefix: [u8], passes: pure fn(Position) -> Bool) -> Size {
  claim result <= @restarts.size
  claim result == 0 or passes(@position(@restarts[result - 1].index, prefix))
  claim result == @restarts.size or not passes(@position(@restarts[result].index, prefix))
  claim ByteList.entry_in_full.calls.size <= halvings(@restarts.size)
  claim compared_bytes() <= @binary_search_work(prefix)

  var low = 0, high = @restarts.size
  while low < high {
    decreases high - low

    // The answer is always from `low` to `high`.
    invariant 0 <= low <= high <= @restarts.size
    invariant ByteList.entry_in_full.calls.size + halvings(high - low) <= halvings(@restarts.size)
    invariant compared_bytes() <= ByteList.entry_in_full.calls.size * (prefix.size + 1)

    // The restart point before `low` passes, and the one at `high` doesn't.
    invariant (low == 0 or passes(@position(@restarts[low - 1].index, prefix)))
      and (high == @restarts.size or not passes(@position(@restarts[high].index, prefix)))

    middle = (low + high) / 2
    found = compare(@entry_in_full(@restarts[middle]), prefix)
    if passes(found.position) { low = middle + 1 } else { high = middle }
  }

  low
}

fn ByteList.entry_in_full(self, restart: Restart) -> [u8] {
  proved require restart.index < @size and @is_restart[restart.index]
  proved require restart.offset == @offset(restart.index)

  claim result == @entries[restart.index]

  proof is_readable(self, restart.index)
  (record.read(@records, restart.offset) else panic("every entry has a record")).ending
}

// The claims above are written in terms of these definitions.

// The most items that a binary search looks at.
spec fn halvings(count: Size) -> Int { u64(count).bit_width() }

// The most bytes that a binary search of the restart points compares with a prefix.
spec fn ByteList.binary_search_work(self, prefix: [u8]) -> Int {
  halvings(@restarts.size) * (prefix.size + 1)
}

spec fn ByteList.position(self, i: Int, prefix: [u8]) -> Position {
  require 0 <= i < @size

  position_of(@entries[i], prefix)
}
