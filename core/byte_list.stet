// The list itself, for entries that are plain bytes.

import ./comparison { Position, compare, compared_bytes, is_common_size, position_of }
import ./placement { Planner, RecordSizes }
import ./record { Decoder, decoded_bytes }
import ./saved { Contents, LoadError }

part saving, taking, proofs/byte_list, proofs/saving, proofs/taking

// The memory that a Restart takes.
const restart_size = 16

// An entry that's written in full, and where its record starts.
type Restart { index: Size, offset: Size }

pub type ByteList {
  // The number of entries.
  pub readonly size: Size,
  // Whether each entry is at least the one before it. Only then can the list be searched.
  pub readonly is_sorted: Bool,
  // The most stored bytes that a lookup may go through.
  pub readonly work_limit: Size,
  // One record for each entry, in order.
  records: List<u8>,
  restarts: List<Restart>,
  // What the list was built from, and where it restarts. These take no memory.
  pub readonly entries: ProofOnly<List<List<u8>>>,
  pub readonly is_restart: ProofOnly<List<Bool>>,
}
  claim @entries.size == @size and respects(@entries, @is_restart, @work_limit)
  // These hold of any real list, but a proof's lists have no limit.
  claim @size <= 1 << 48 and every entry in @entries { entry.size <= 1 << 48 }
  claim @is_sorted == is_in_order(@entries)
  claim @records == encoded(@entries, @is_restart, @size)
  claim are_restarts(@entries, @is_restart, @restarts, @size)
  claim @stored_size() == total_size(@entries, @is_restart, @size)
  claim is_smallest(@entries, @is_restart, @work_limit)

// An entry takes more work than the limit even when it's written in full. `index` is the first of
// the longest entries, and `needed` is the lowest limit that the list can be built with.
pub data LimitTooLow { index: Size, needed: Size }

LimitTooLow is Shown {
  fn text(self) -> LogLine { "entry {@index} needs a work limit of at least {@needed}" }
}

// Builds the smallest list in which no lookup goes through more than `work_limit` stored bytes.
pub fn ByteList.new(entries: [[u8]], work_limit: Size) -> ByteList fails LimitTooLow {
  claim if succeeds {
    result.entries == entries and result.work_limit == work_limit
  }

  // No other placement within the limit is smaller, and it fails only if there's no such placement.
  claim every other: List<Bool> {
    if respects(entries, other, work_limit) {
      succeeds and result.stored_size() <= total_size(entries, other, entries.size)
    }
  }

  claim fails == any i in 0..entries.size { record_size(entries, i, true) > work_limit }
  claim if fails LimitTooLow { index, needed } { is_first_longest(entries, index, needed) }
  claim never panics

  sizes = measure_records(entries)
  proof sizes_are_consistent(entries, sizes)
  if sizes.find_max_by(size => size.full) is some(index) and sizes[index].full > work_limit {
    prove every other: List<Bool> { not respects(entries, other, work_limit) } by {
      if other.size == entries.size { full_is_least_work(entries, sizes, other, index) }
    }

    fail LimitTooLow { index, needed: sizes[index].full }
  }

  is_restart = placement.choose_restarts(sizes, work_limit, restart_size)
  proof same_costs(entries, sizes, is_restart, entries.size)
  prove every other: List<Bool> {
    if respects(entries, other, work_limit) {
      total_size(entries, is_restart, entries.size) <= total_size(entries, other, entries.size)
    }
  } by {
    same_costs(entries, sizes, other, entries.size)
  }

  (records, restarts) = write_records(entries, is_restart)
  ByteList {
    size: entries.size,
    is_sorted: entries.is_sorted(),
    work_limit,
    records,
    restarts,
    entries: proof_only(entries),
    is_restart: proof_only(is_restart),
  }
}

// Stet can't prove the claims of a list in a constant if its code reaches vector instructions, as
// `common_prefix` does, from a function with a plain `require`. `List.filled_by` has one.
fn measure_records(entries: [[u8]]) -> List<RecordSizes> {
  claim are_sizes_of(entries, result)
  claim never panics

  var sizes = List<RecordSizes>()
  sizes.reserve_exact(entries.size)
  for index, entry in entries {
    sizes.push(record_sizes(shared_size(entries, index), entry.size))
  }

  sizes
}

fn write_records(entries: [[u8]], is_restart: [Bool]) -> (List<u8>, List<Restart>) {
  proved require is_restart.size == entries.size and (entries.size == 0 or is_restart[0])

  claim result.0 == encoded(entries, is_restart, entries.size)
  claim are_restarts(entries, is_restart, result.1, entries.size)
  claim result.0.size + restart_size * result.1.size
    == total_size(entries, is_restart, entries.size)

  var records = List<u8>(), restarts = List<Restart>()
  for index, entry in entries {
    invariant records == encoded(entries, is_restart, index)
    invariant are_restarts(entries, is_restart, restarts, index)
    invariant records.size + restart_size * restarts.size == total_size(entries, is_restart, index)

    if is_restart[index] { restarts.push(Restart { index, offset: records.size }) }
    shared = if is_restart[index] { 0 } else { shared_size(entries, index) }
    record.write(edit records, shared, entry[shared..])
  }

  records.shrink_to_fit()
  restarts.shrink_to_fit()
  (records, restarts)
}

// How many bytes an entry has in common with the start of the one before it.
fn shared_size(entries: [[u8]], index: Size) -> Size {
  proved require index < entries.size

  claim result == shared_with_previous(entries, index)

  if index == 0 { 0 } else { entries[index].common_prefix(entries[index - 1]).size }
}

// For an entry of `size` bytes that could share the first `shared` of them.
fn record_sizes(shared: Size, size: Size) -> RecordSizes {
  require shared <= size <= 1 << 48

  claim result.full == record.size_of(0, size)
  claim result.change == record.size_of(shared, size - shared)
  claim never panics

  RecordSizes {
    full: record.stored_size(0, size),
    change: record.stored_size(shared, size - shared),
  }
}

// Returns the entry at an index, or none if there isn't one.
pub fn ByteList.get(self, index: Int) -> List<u8>? {
  claim if 0 <= index < @size {
    result is some(entry) and entry == @entries[index]
  } else {
    result is none
  }

  claim decoded_bytes() <= @work_limit
  claim decoded_bytes() == if 0 <= index < @size { @work(index) } else { 0 }
  claim never uses record.read except [Decoder.advance]  // Or some decoding would go uncounted.
  claim never panics

  if not (0 <= index < @size) { return none }
  var decoder = Decoder.new()
  _ = @decode(index, edit decoder)
  copy decoder.entry()
}

// Decodes the entry at an index, and returns where its record ends.
fn ByteList.decode(self, index: Size, edit decoder: Decoder) -> Size {
  proved require index < @size

  claim decoder.entry() == @entries[index] and result == @offset(index + 1)
  claim decoded_bytes() == @work(index)

  restart = @restart_for(index)
  proof work_is_span(@entries, @is_restart, restart.index, index)

  // Each record says where the next one is, so without this their cache misses come one at a time.
  for line in 1..6 { @records.prefetch(restart.offset + 64 * line) }

  var offset = restart.offset
  for next in restart.index..index + 1 {
    // Each record after the restart point's is applied to the entry before it.
    invariant next == restart.index or decoder.entry() == @entries[next - 1]
    invariant decoded_bytes() == offset - restart.offset

    offset = @decode_next(edit decoder, offset, proof_only(next))
  }

  offset
}

// Decodes the entry at `index`, whose record is at `offset`, and returns where that record ends.
inline fn ByteList.decode_next(
  self,
  edit decoder: Decoder,
  offset: Size,
  index: ProofOnly<Int>,
) -> Size {
  proved require 0 <= index < @size and offset == @offset(index)
  proved require @is_restart[index] or decoder.entry() == @entries[index - 1]

  claim decoder.entry() == @entries[index] and result == @offset(index + 1)
  claim decoded_bytes() == result - offset
  claim decoder.shared == stored_shared(@entries, index, @is_restart[index])
  claim decoder.entry().size - decoder.shared < result - offset

  proof is_readable(self, index)
  offset + decoder.advance(@records, offset)
}

fn ByteList.entry_in_full(self, restart: Restart) -> [u8] {
  proved require restart.index < @size and @is_restart[restart.index]
  proved require restart.offset == @offset(restart.index)

  claim result == @entries[restart.index]

  proof is_readable(self, restart.index)
  (record.read(@records, restart.offset) else panic("every entry has a record")).ending
}

// The last restart point that's at or before an index.
fn ByteList.restart_for(self, index: Size) -> Restart {
  proved require index < @size

  claim result.index <= index
    and @is_restart[result.index]
    and result.offset == @offset(result.index)
  claim every i in result.index + 1..=index { not @is_restart[i] }

  @restarts[@restarts.partition_point(restart => restart.index <= index) - 1]
}

// The number of stored bytes that `get` goes through for an index, or none if it has no entry.
pub fn ByteList.lookup_work(self, index: Int) -> Size? {
  claim (result is not none) == (0 <= index < @size)
  claim if result is some(bytes) { bytes == @work(index) and bytes <= @work_limit }
  claim never panics

  if not (0 <= index < @size) { return none }
  var decoder = Decoder.new()
  restart = @restart_for(index)
  proof work_is_span(@entries, @is_restart, restart.index, index)
  @decode(index, edit decoder) - restart.offset
}

// The indexes of the entries that lookups start from.
pub fn ByteList.restart_points(self) -> List<Size> {
  claim are_indexes_of(result, @is_restart)

  prove every index in 0..@size {
    if @is_restart[index] {
      any restart in @restarts { restart.index == index }
    }
  } by {
    is_listed(self, index, @restarts.size - 1)
  }

  @restarts.map(restart => restart.index)
}

// The bytes of memory that the list holds.
pub fn ByteList.stored_size(self) -> Int { @records.size + restart_size * @restarts.size }

// Goes through a run of a list's entries in order, reading one record for each.
pub type Entries {
  list: read ByteList,
  // The index of the next entry, and where its record starts.
  index: Size,
  offset: Size,
  end: Size,
  decoder: Decoder,
}
  claim @index <= @end <= @list.size
  claim if @index < @end {
    @offset == @list.offset(@index)
      and (@list.is_restart[@index] or @decoder.entry() == @list.entries[@index - 1])
  }

// The entries that it has yet to give.
pub spec fn Entries.remaining(self) -> [List<u8>] { @list.entries[@index..@end] }

// The size of the record that it will decode next, or 0 if it has ended.
pub spec fn Entries.next_work(self) -> Int {
  if @index == @end { 0 } else { record_size(@list.entries, @index, @list.is_restart[@index]) }
}

// Iterates from the entry at `start` to the last one.
pub fn ByteList.iter(self, start: Int = 0) -> Entries {
  require 0 <= start <= @size

  claim result.remaining() == @entries[start..]
  claim decoded_bytes() + result.next_work() <= @work_limit
  claim never panics

  @iter_range(start, @size)
}

// Iterates from the entry at `start`, and stops before the one at `end`.
pub fn ByteList.iter_range(self, start: Int, end: Int) -> Entries {
  require 0 <= start <= end <= @size

  claim result.remaining() == @entries[start..end]

  // Starting, and then taking the first entry, costs just what that entry's lookup does.
  claim decoded_bytes() + result.next_work() == if start < end { @work(start) } else { 0 }
  claim decoded_bytes() + result.next_work() <= @work_limit
  claim never uses record.read except [Decoder.advance]
  claim never panics

  restart = if start == end { Restart { index: start, offset: 0 } } else { @restart_for(start) }
  var entries = Entries {
    list: self,
    index: restart.index,
    offset: restart.offset,
    end,
    decoder: Decoder.new(),
  }

  for index in restart.index..start {
    invariant entries.index == index and entries.end == end and identical(entries.list, self)
    invariant start == end or decoded_bytes() + entries.next_work() == @work(index)

    _ = entries.advance()
  }

  entries
}

pub Entries is Iterator {
  fn next(edit self) -> List<u8>? {
    claim if result is some(entry) {
      (old self).remaining() == [entry] + @remaining()
    } else {
      (old self).remaining().size == 0 and @remaining().size == 0
    }

    claim decoded_bytes() == (old self).next_work()
    claim never uses record.read except [Decoder.advance]
    claim never panics

    if not @advance() { return none }
    copy @decoder.entry()
  }
}

// Decodes the next entry, or returns false if the run has ended.
fn Entries.advance(edit self) -> Bool {
  claim decoded_bytes() == (old self).next_work()

  if @index >= @end { return false }
  @offset = @list.decode_next(edit @decoder, @offset, proof_only(@index))
  @index += 1
  true
}

// The entries from `start` up to, but not including, `end`.
pub data IndexRange { start: Size, end: Size } where start <= end

// The entries weren't in order when the list was built, so the matches needn't be side by side.
pub data NotSorted {}

NotSorted is Shown {
  fn text(self) -> LogLine {
    "the list can't be searched, since its entries aren't sorted"
  }
}

// Finds the entries that begin with a prefix. If there are none, the range is empty, and is where
// the prefix would go.
pub fn ByteList.prefix_range(self, prefix: [u8]) -> IndexRange fails NotSorted {
  claim fails == not is_in_order(@entries)
  claim if succeeds {
    result.end <= @size and every i, entry in @entries {
      entry.starts_with(prefix) == (result.start <= i < result.end)
        and entry.less(prefix) == (i < result.start)
    }
  }

  claim decoded_bytes() <= 2 * @work_limit
  claim ByteList.entry_in_full.calls.size <= 2 * halvings(@restarts.size)
  claim never uses record.read except [Decoder.advance, ByteList.entry_in_full]

  // However long the entries are, the limit bounds the comparing too, apart from the restart
  // points.
  claim compared_bytes() <= 2 * (@work_limit + @binary_search_work(prefix))
  claim never panics

  if not @is_sorted { fail NotSorted {} }
  start = @count_while(prefix, position => position is :before)
  end = @count_while(prefix, position => position is not :after)
  proof range_is_exact(@entries, prefix, start, end)
  IndexRange { start, end }
}

// Counts the entries whose positions pass a test, which have to come before all the others. Restart
// points are tested where they lie, so only the entries between two of them are decoded.
fn ByteList.count_while(self, prefix: [u8], passes: pure fn(Position) -> Bool) -> Size {
  claim result <= @size
  claim result == 0 or passes(@position(result - 1, prefix))
  claim result == @size or not passes(@position(result, prefix))
  claim decoded_bytes() <= @work_limit
  claim compared_bytes() <= @work_limit + @binary_search_work(prefix)
  claim ByteList.entry_in_full.calls.size <= halvings(@restarts.size)

  passing = @count_restarts_while(prefix, passes)
  if passing == 0 { return 0 }

  start = @restarts[passing - 1].index
  end = if passing < @restarts.size { @restarts[passing].index } else { @size }
  prove every i in start..end { @offset(i + 1) - @offset(start) <= @work_limit } by {
    work_is_span(@entries, @is_restart, start, i)
  }

  var decoder = Decoder.new(), offset = @restarts[passing - 1].offset

  // How much of the prefix the latest entry matched.
  var matched: Size = 0
  for index in start..end {
    invariant offset == @offset(index)
    invariant decoded_bytes() == offset - @offset(start) and decoded_bytes() <= @work_limit
    invariant compared_bytes() <= decoded_bytes() + @binary_search_work(prefix)
    invariant index == start
      or (decoder.entry() == @entries[index - 1] and passes(@position(index - 1, prefix)))
    invariant index == start or is_common_size(@entries[index - 1], prefix, matched)

    offset = @decode_next(edit decoder, offset, proof_only(index))

    // A short record may stand for a long entry, so what's known to match isn't compared again.
    known = min(matched, decoder.shared)
    proof comparison.resumes(@entries[index], prefix, known)
    rest = compare(decoder.entry()[known..], prefix[known..])
    if not passes(rest.position) { return index }
    matched = known + rest.matched
  }

  end
}

// The same for the restart points alone. This is `partition_point`, written out because a proof
// can't count the calls that that makes.
fn ByteList.count_restarts_while(self, prefix: [u8], passes: pure fn(Position) -> Bool) -> Size {
  claim result <= @restarts.size
  claim result == 0 or passes(@position(@restarts[result - 1].index, prefix))
  claim result == @restarts.size or not passes(@position(@restarts[result].index, prefix))
  claim ByteList.entry_in_full.calls.size <= halvings(@restarts.size)
  claim compared_bytes() <= @binary_search_work(prefix)

  var low = 0, high = @restarts.size
  while low < high {
    decreases high - low
    invariant 0 <= low <= high <= @restarts.size
    invariant ByteList.entry_in_full.calls.size + halvings(high - low) <= halvings(@restarts.size)
    invariant compared_bytes() <= ByteList.entry_in_full.calls.size * (prefix.size + 1)

    // The restart point before `low` passes, and the one at `high` doesn't.
    invariant (low == 0 or passes(@position(@restarts[low - 1].index, prefix)))
      and (high == @restarts.size or not passes(@position(@restarts[high].index, prefix)))

    middle = (low + high) / 2
    found = compare(@entry_in_full(@restarts[middle]), prefix)
    if passes(found.position) { low = middle + 1 } else { high = middle }
  }

  low
}

// The claims above are written in terms of these definitions.

pub spec fn is_in_order(entries: [[u8]]) -> Bool {
  every i in 1..entries.size { not entries[i].less(entries[i - 1]) }
}

// The most items that a binary search looks at.
spec fn halvings(count: Size) -> Int { u64(count).bit_width() }

// The most bytes that a binary search of the restart points compares with a prefix.
spec fn ByteList.binary_search_work(self, prefix: [u8]) -> Int {
  halvings(@restarts.size) * (prefix.size + 1)
}

spec fn ByteList.position(self, i: Int, prefix: [u8]) -> Position {
  require 0 <= i < @size

  position_of(@entries[i], prefix)
}

// The size of the longest prefix that two entries have in common.
spec fn common_size(a: [u8], b: [u8]) -> Int {
  claim 0 <= result <= min(a.size, b.size) and a[..result] == b[..result]
  claim result == min(a.size, b.size) or a[result] != b[result]

  if a.size == 0 or b.size == 0 or a[0] != b[0] { 0 } else { 1 + common_size(a[1..], b[1..]) }
}

spec fn shared_with_previous(entries: [[u8]], i: Int) -> Int {
  require 0 <= i < entries.size

  if i == 0 { 0 } else { common_size(entries[i], entries[i - 1]) }
}

spec fn stored_shared(entries: [[u8]], i: Int, is_restart: Bool) -> Int {
  require 0 <= i < entries.size

  if is_restart { 0 } else { shared_with_previous(entries, i) }
}

spec fn record_size(entries: [[u8]], i: Int, is_restart: Bool) -> Int {
  require 0 <= i < entries.size

  shared = stored_shared(entries, i, is_restart)
  record.size_of(shared, entries[i].size - shared)
}

// Whether an entry's full record takes `size` bytes, no other takes more, and none before it as
// many.
pub spec fn is_first_longest(entries: [[u8]], index: Int, size: Int) -> Bool {
  0 <= index < entries.size
    and record_size(entries, index, true) == size
    and (every i in 0..index { record_size(entries, i, true) < size })
    and every i in index..entries.size { record_size(entries, i, true) <= size }
}

// The records of the first `count` entries.
spec fn encoded(entries: [[u8]], is_restart: [Bool], count: Int) -> [u8] {
  require 0 <= count <= entries.size, count <= is_restart.size

  if count == 0 { return [] }
  shared = stored_shared(entries, count - 1, is_restart[count - 1])
  encoded(entries, is_restart, count - 1) + record.encoding(shared, entries[count - 1][shared..])
}

// Where the record of entry i starts.
spec fn ByteList.offset(self, i: Int) -> Int {
  require 0 <= i <= @size

  encoded(@entries, @is_restart, i).size
}

// The work of looking up entry i.
spec fn work(entries: [[u8]], is_restart: [Bool], i: Int) -> Int {
  require 0 <= i < entries.size, i < is_restart.size

  record_size(entries, i, is_restart[i])
    + if i == 0 or is_restart[i] { 0 } else { work(entries, is_restart, i - 1) }
}

// The work of looking up entry i, with the restart points that the list has.
pub spec fn ByteList.work(self, i: Int) -> Int {
  require 0 <= i < @size

  work(@entries, @is_restart, i)
}

// Whether every entry has a restart point to start from, and is within the limit.
pub spec fn respects(entries: [[u8]], is_restart: [Bool], work_limit: Int) -> Bool {
  is_restart.size == entries.size
    and (entries.size == 0 or is_restart[0])
    and every i in 0..entries.size { work(entries, is_restart, i) <= work_limit }
}

// The memory that the first `count` entries take.
pub spec fn total_size(entries: [[u8]], is_restart: [Bool], count: Int) -> Int {
  require 0 <= count <= entries.size, count <= is_restart.size

  if count == 0 { return 0 }
  total_size(entries, is_restart, count - 1)
    + record_size(entries, count - 1, is_restart[count - 1])
    + if is_restart[count - 1] { restart_size } else { 0 }
}

// Whether no other placement within the limit takes less memory.
pub spec fn is_smallest(entries: [[u8]], is_restart: [Bool], work_limit: Int) -> Bool {
  opaque

  is_restart.size == entries.size and every other: List<Bool> {
    if respects(entries, other, work_limit) {
      total_size(entries, is_restart, entries.size) <= total_size(entries, other, entries.size)
    }
  }
}

// Whether `indexes` has just the indexes of the restart points, in order.
pub spec fn are_indexes_of(indexes: [Size], is_restart: [Bool]) -> Bool {
  (every i in 1..indexes.size { indexes[i - 1] < indexes[i] })
    and (every index in indexes { index < is_restart.size })
    and every index in 0..is_restart.size { indexes.has(index) == is_restart[index] }
}

// Whether `restarts` has just the restart points among the first `count` entries, in order.
spec fn are_restarts(entries: [[u8]], is_restart: [Bool], restarts: [Restart], count: Int) -> Bool {
  0 <= count <= entries.size
    and count <= is_restart.size
    and (count == 0 or (restarts.size > 0 and restarts[0].index == 0))
    and (every r in 0..restarts.size {
      restarts[r].index < count
        and is_restart[restarts[r].index]
        and restarts[r].offset == encoded(entries, is_restart, restarts[r].index).size
    })
    and (every r in 0..restarts.size {
      every q in 0..r { restarts[q].index < restarts[r].index }
    })
    and every r in 0..restarts.size {
      every i in restarts[r].index + 1..count {
        if r + 1 == restarts.size or i < restarts[r + 1].index { not is_restart[i] }
      }
    }
}
