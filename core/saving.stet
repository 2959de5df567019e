// Saves a list, and loads one from bytes that anyone may have made. layout.stet has the frame of
// those bytes, and this checks that what is inside it keeps the rules of a list.

part of byte_list

// The list as bytes that `load` takes. README.md has their layout.
pub fn ByteList.save(self) -> List<u8> {
  claim result == saved_form("bytes", self)
  claim never panics

  save_as("bytes", self)
}

// Gives back the list that was saved. It refuses any bytes that saving wouldn't have written.
pub fn ByteList.load(given: [u8]) -> ByteList fails LoadError {
  claim if succeeds { saved_form("bytes", result) == given }
  claim every list: ByteList {
    if saved_form("bytes", list) == given { succeeds and identical(result, list) }
  }

  claim never panics

  load_as("bytes", given)
}

pub fn save_as(kind: [u8], list: ByteList) -> List<u8> {
  claim result == saved_form(kind, list)

  layout.write(kind, Contents {
    work_limit: list.work_limit,
    size: list.size,
    restart_points: list.restart_points(),
    records: list.records,
  })
}

pub fn load_as(kind: [u8], given: [u8]) -> ByteList fails LoadError {
  claim if succeeds { saved_form(kind, result) == given }
  claim every list: ByteList {
    if saved_form(kind, list) == given { succeeds and identical(result, list) }
  }

  claim never panics

  prove every list: ByteList {
    (saved_form(kind, list) == given) == layout.holds(given, kind, contents_of(list))
  } by {
    layout.only_layout_holds(given, kind, contents_of(list))
  }

  from_contents(layout.read(kind, given)) else fail :invalid
}

fn from_contents(contents: Contents) -> ByteList? {
  claim if result is some(list) { contents_of(list) == contents }
  claim every list: ByteList {
    if contents_of(list) == contents { result is some(found) and identical(found, list) }
  }

  claim never panics

  Contents { work_limit, size, restart_points, records } = contents
  spec entries = entries_in(records, size)
  spec is_restart = placement_of(restart_points, size)
  prove every list: ByteList {
    if contents_of(list) == contents {
      list.entries == entries and list.is_restart == is_restart and is_table(restart_points, size)
    }
  } by {
    contents_read_back(list)
  }

  if not is_valid_table(restart_points, size) { return none }
  found = try check_records(contents, proof_only(entries), proof_only(is_restart))
  if records.size + restart_size * found.restarts.size > found.least_size { return none }

  ByteList {
    size,
    is_sorted: found.is_sorted,
    work_limit,
    records: copy records,
    restarts: take found.restarts,
    entries: proof_only(entries),
    is_restart: proof_only(is_restart),
  }
}

// Whether the restart points begin with the first entry, rise, and stay inside the list.
fn is_valid_table(points: [Size], size: Size) -> Bool {
  claim result == is_table(points, size)

  last = points.last() else return size == 0
  for row in 1..points.size {
    if points[row - 1] >= points[row] { return false }
  }

  points[0] == 0 and last < size
}

// What a list's records show. `least_size` is what it would take with the best placement.
data Findings { restarts: List<Restart>, is_sorted: Bool, least_size: i128 }

// Returns none unless the records are just what a build would write for these restart points, and
// each lookup is within the limit. It makes one pass, with only one entry in full at a time.
// It needs no Writer, since records that pass are kept as they are.
fn check_records(
  contents: Contents,
  entries: ProofOnly<List<List<u8>>>,
  is_restart: ProofOnly<List<Bool>>,
) -> Findings? {
  proved require is_table(contents.restart_points, contents.size)
  proved require entries == entries_in(contents.records, contents.size)
  proved require is_restart == placement_of(contents.restart_points, contents.size)

  claim (result is not none)
    == (contents.records == encoded(entries, is_restart, contents.size)
      and respects(entries, is_restart, contents.work_limit))
  claim if result is some(found) {
    are_restarts(entries, is_restart, found.restarts, contents.size)
      and indexes_of(found.restarts) == contents.restart_points
      and found.is_sorted == is_in_order(entries)
      and contents.size <= contents.records.size
      and contents.records.size + restart_size * found.restarts.size
        == total_size(entries, is_restart, contents.size)
      and (total_size(entries, is_restart, contents.size) <= found.least_size)
        == is_smallest(entries, is_restart, contents.work_limit)
  }

  claim never panics

  Contents { work_limit, size, restart_points, records } = contents
  spec sizes = sizes_of(entries)
  proof sizes_are_consistent(entries, sizes)

  var planner = Planner.new(work_limit, restart_size, proof_only(sizes))
  var decoder = Decoder.new(), offset: Size = 0, is_sorted = true, restarts = List<Restart>()
  restarts.reserve_exact(restart_points.size)
  for index in 0..size {
    invariant index <= offset <= records.size and offset == start_in(records, index)
    invariant records[..offset] == encoded(entries, is_restart, index)
    invariant decoder.entry() == entry_in(records, index - 1)
    invariant are_restarts(entries, is_restart, restarts, index)
    invariant restarts.size <= restart_points.size
      and every r in 0..restarts.size { restarts[r].index == restart_points[r] }
    invariant restarts.size == restart_points.size or index <= restart_points[restarts.size]
    invariant offset + restart_size * restarts.size == total_size(entries, is_restart, index)
    invariant every i in 0..index { work(entries, is_restart, i) <= work_limit }
    invariant is_sorted == is_in_order(entries[..index])
    invariant planner.is_at(sizes, work_limit, restart_size, index)

    restarts_here = restart_points.get(restarts.size) == index
    prove restarts_here == is_restart[index]
    if restarts_here { restarts.push(Restart { index, offset }) }
    prove are_restarts(entries, is_restart, restarts, index + 1)
    proof encoded_grows(entries, is_restart, index + 1, size)
    change =
      try check_record(records, offset, decoder.entry(), restarts_here, proof_only(entries[index]))
    offset += decoder.advance(records, offset)

    restart = restarts[restarts.size - 1]
    proof work_is_span(entries, is_restart, restart.index, index)
    if offset - restart.offset > work_limit { return none }

    is_sorted = is_sorted and change.is_in_order
    proof full_is_least_work(entries, sizes, is_restart, index)
    _ = planner.add(record_sizes(change.shared, decoder.entry().size))
  }

  if offset != records.size { return none }
  least_size = planner.least_size()
  proof smallest_is_least(entries, sizes, is_restart, work_limit, least_size)
  Findings { restarts, is_sorted, least_size }
}

// Returns none unless the record at `offset` is just what a build would write after `previous`.
// A part needs none of these checks, since it reads a list's own records.
inline fn check_record(
  records: [u8],
  offset: Size,
  previous: [u8],
  is_restart: Bool,
  entry: ProofOnly<List<u8>>,
) -> Change? {
  proved require entry == entry_after(previous, records, offset) and previous.size <= offset

  spec common = common_size(entry, previous)
  spec kept = if is_restart { 0 } else { common }
  claim (result is not none) == appears_at(records, record.encoding(kept, entry[kept..]), offset)
  claim if result is some(change) {
    record.parse(records, offset) is some(parsed)
      and parsed.shared == kept
      and parsed.end == offset + record.size_of(kept, entry.size - kept)
      and change.shared == common
      and change.is_in_order == not entry.less(previous)
  }

  claim never panics

  // A record that a build wrote is read as it was written, so none of these checks refuses it.
  prove if appears_at(records, record.encoding(kept, entry[kept..]), offset) {
    record.parse(records, offset) is some(parsed)
      and parsed.shared == kept
      and parsed.ending == entry[kept..]
      and parsed.end == offset + record.size_of(kept, entry.size - kept)
  } by {
    // That's so whatever bytes are around it.
    record.reads_back(records, offset, kept, entry[kept..])
  }

  found = try record.read(records, offset)
  if found.end - offset != record.written_size(found.shared, found.ending.size) { return none }
  proof record.is_as_written(records, offset)

  if found.shared > previous.size { return none }
  change = change_of(found, previous)
  if found.shared != (if is_restart { 0 } else { change.shared }) { return none }
  change
}

// Whether every entry passes a test. The test is told how many bytes were kept from the entry
// before, and mustn't go through those again, or its time would grow with the entries' full size.
pub fn all_entries(list: ByteList, passes: pure fn([u8], Size) -> Bool) -> Bool {
  claim result == every i in 0..list.size { passes(list.entries[i], shared_at(list, i)) }

  var decoder = Decoder.new(), offset: Size = 0
  for index in 0..list.size {
    offset = list.decode_next(edit decoder, offset, proof_only(index))
    if not passes(decoder.entry(), decoder.shared) { return false }
  }

  true
}

// The claims above are written in terms of these definitions.

// The bytes that a list is saved as.
pub spec fn saved_form(kind: [u8], list: ByteList) -> [u8] {
  layout.bytes_of(kind, contents_of(list))
}

spec fn contents_of(list: ByteList) -> Contents {
  Contents {
    work_limit: list.work_limit,
    size: list.size,
    restart_points: indexes_of(list.restarts),
    records: list.records,
  }
}

spec fn indexes_of(restarts: [Restart]) -> [Size] { restarts.map(restart => restart.index) }

// How many bytes entry i keeps from the one before it.
pub spec fn shared_at(list: ByteList, i: Int) -> Int {
  require 0 <= i < list.size

  claim 0 <= result <= list.entries[i].size
  claim if i == 0 {
    result == 0
  } else {
    result <= list.entries[i - 1].size
      and list.entries[i][..result] == list.entries[i - 1][..result]
  }

  stored_shared(list.entries, i, list.is_restart[i])
}
