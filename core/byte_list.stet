// The list itself, for entries that are plain bytes.

import ./placement { RecordSizes }
import ./record { Decoder }

part proofs/byte_list

// The memory that a Restart takes.
const restart_size = 16

// An entry that's written in full, and where its record starts.
type Restart { index: Size, offset: Size }

pub type ByteList {
  // The number of entries.
  pub readonly size: Size,
  // Whether each entry is at least the one before it. Only then can the list be searched.
  pub readonly is_sorted: Bool,
  // One record for each entry, in order.
  records: List<u8>,
  restarts: List<Restart>,
}

// An entry takes more work than the limit even when it's written in full. `index` is the first of
// the longest entries, and `needed` is the lowest limit that the list can be built with.
pub data LimitTooLow { index: Size, needed: Size }

LimitTooLow is Shown {
  fn text(self) -> LogLine { "entry {@index} needs a work limit of at least {@needed}" }
}

// Builds the smallest list in which no lookup goes through more than `work_limit` stored bytes.
pub fn ByteList.new(entries: [[u8]], work_limit: Size) -> ByteList fails LimitTooLow {
  sizes = List.filled_by(entries.size, index => record_sizes(entries, index))
  if sizes.find_max_by(size => size.full) is some(index) and sizes[index].full > work_limit {
    fail LimitTooLow { index, needed: sizes[index].full }
  }

  proof sizes_are_consistent(entries, sizes)
  is_restart = placement.choose_restarts(sizes, work_limit, restart_size)
  var records = List<u8>(), restarts = List<Restart>()
  for index, entry in entries {
    if is_restart[index] { restarts.push(Restart { index, offset: records.size }) }
    shared = if is_restart[index] { 0 } else { shared_size(entries, index) }
    record.write(edit records, shared, entry[shared..])
  }

  records.shrink_to_fit()
  restarts.shrink_to_fit()
  ByteList { size: entries.size, is_sorted: entries.is_sorted(), records, restarts }
}

// How many bytes an entry has in common with the start of the one before it.
fn shared_size(entries: [[u8]], index: Size) -> Size {
  require index < entries.size

  claim result == shared_with_previous(entries, index)

  if index == 0 { 0 } else { entries[index].common_prefix(entries[index - 1]).size }
}

fn record_sizes(entries: [[u8]], index: Size) -> RecordSizes {
  require index < entries.size

  claim result.full == record_size(entries, index, true)
  claim result.change == record_size(entries, index, false)

  size = entries[index].size
  shared = shared_size(entries, index)
  RecordSizes {
    full: record.stored_size(0, size),
    change: record.stored_size(shared, size - shared),
  }
}

// Returns the entry at an index, or none if there isn't one.
pub fn ByteList.get(self, index: Int) -> List<u8>? {
  if not (0 <= index < @size) { return none }
  var decoder = Decoder.new()
  _ = @decode(index, edit decoder)
  copy decoder.entry()
}

// Decodes the entry at an index, and returns where its record ends.
fn ByteList.decode(self, index: Size, edit decoder: Decoder) -> Size {
  restart = @restart_for(index)

  // Each record says where the next one is, so without this their cache misses come one at a time.
  for line in 1..6 { @records.prefetch(restart.offset + 64 * line) }

  var offset = restart.offset
  for _ in restart.index..=index { offset = decoder.advance(@records, offset) }

  offset
}

fn ByteList.entry_in_full(self, restart: Restart) -> [u8] {
  (record.read(@records, restart.offset) else panic("every entry has a record")).ending
}

// The last restart point that's at or before an index.
fn ByteList.restart_for(self, index: Size) -> Restart {
  @restarts[@restarts.partition_point(restart => restart.index <= index) - 1]
}

// The number of stored bytes that `get` goes through for an index, or none if it has no entry.
pub fn ByteList.lookup_work(self, index: Int) -> Size? {
  if not (0 <= index < @size) { return none }
  var decoder = Decoder.new()
  @decode(index, edit decoder) - @restart_for(index).offset
}

// The indexes of the entries that lookups start from.
pub fn ByteList.restart_points(self) -> List<Size> { @restarts.map(restart => restart.index) }

// The bytes of memory that the list holds.
pub fn ByteList.stored_size(self) -> Int { @records.size + restart_size * @restarts.size }

// Goes through a run of a list's entries in order, reading one record for each.
pub type Entries {
  list: read ByteList,
  // The index of the next entry, and where its record starts.
  index: Size,
  offset: Size,
  end: Size,
  decoder: Decoder,
}

// Iterates from the entry at `start` to the last one.
pub fn ByteList.iter(self, start: Int = 0) -> Entries {
  require 0 <= start <= @size

  @iter_range(start, @size)
}

// Iterates from the entry at `start`, and stops before the one at `end`.
pub fn ByteList.iter_range(self, start: Int, end: Int) -> Entries {
  require 0 <= start <= end <= @size

  // Starting from the restart point makes the first entry cost just what its lookup does.
  restart = if start == end { Restart { index: start, offset: 0 } } else { @restart_for(start) }
  var entries = Entries {
    list: self,
    index: restart.index,
    offset: restart.offset,
    end,
    decoder: Decoder.new(),
  }

  for _ in restart.index..start { _ = entries.advance() }
  entries
}

pub Entries is Iterator {
  fn next(edit self) -> List<u8>? {
    if not @advance() { return none }
    copy @decoder.entry()
  }
}

// Decodes the next entry, or returns false if the run has ended.
fn Entries.advance(edit self) -> Bool {
  if @index >= @end { return false }
  @offset = @decoder.advance(@list.records, @offset)
  @index += 1
  true
}

// The entries from `start` up to, but not including, `end`.
pub data IndexRange { start: Size, end: Size } where start <= end

// The entries weren't in order when the list was built, so the matches needn't be side by side.
pub data NotSorted {}

NotSorted is Shown {
  fn text(self) -> LogLine {
    "the list can't be searched, since its entries aren't sorted"
  }
}

// Finds the entries that begin with a prefix. If there are none, the range is empty, and is where
// the prefix would go.
pub fn ByteList.prefix_range(self, prefix: [u8]) -> IndexRange fails NotSorted {
  if not @is_sorted { fail NotSorted {} }
  IndexRange {
    start: @count_while(entry => entry.less(prefix)),
    end: @count_while(entry => entry.less(prefix) or entry.starts_with(prefix)),
  }
}

// Counts the entries that pass a test, which have to come before all the others. Restart points are
// tested where they lie, so only the entries between two of them are decoded.
fn ByteList.count_while(self, passes: pure fn([u8]) -> Bool) -> Size {
  passing = @restarts.partition_point(restart => passes(@entry_in_full(restart)))
  if passing == 0 { return 0 }

  start = @restarts[passing - 1].index
  end = if passing < @restarts.size { @restarts[passing].index } else { @size }
  var decoder = Decoder.new(), offset = @restarts[passing - 1].offset
  for index in start..end {
    offset = decoder.advance(@records, offset)
    if not passes(decoder.entry()) { return index }
  }

  end
}

// The claims above are written in terms of these definitions.

// The size of the longest prefix that two entries have in common.
spec fn common_size(a: [u8], b: [u8]) -> Int {
  claim 0 <= result <= min(a.size, b.size) and a[..result] == b[..result]
  claim result == min(a.size, b.size) or a[result] != b[result]

  if a.size == 0 or b.size == 0 or a[0] != b[0] { 0 } else { 1 + common_size(a[1..], b[1..]) }
}

spec fn shared_with_previous(entries: [[u8]], i: Int) -> Int {
  require 0 <= i < entries.size

  if i == 0 { 0 } else { common_size(entries[i], entries[i - 1]) }
}

spec fn record_size(entries: [[u8]], i: Int, is_restart: Bool) -> Int {
  require 0 <= i < entries.size

  shared = if is_restart { 0 } else { shared_with_previous(entries, i) }
  record.size_of(shared, entries[i].size - shared)
}
