// Saves a list, and loads one from bytes that anyone may have made.

part of byte_list

// The list as bytes that `load` takes. README.md has their layout.
pub fn ByteList.save(self) -> List<u8> { save_as("bytes", self) }

// Gives back the list that was saved. It refuses any bytes that saving wouldn't have written.
pub fn ByteList.load(saved_form: [u8]) -> ByteList fails LoadError { load_as("bytes", saved_form) }

pub fn save_as(kind: [u8], list: ByteList) -> List<u8> {
  saved.write(kind, Contents {
    work_limit: list.work_limit,
    size: list.size,
    restart_points: list.restart_points(),
    records: list.records,
  })
}

pub fn load_as(kind: [u8], bytes: [u8]) -> ByteList fails LoadError {
  from_contents(saved.read(kind, bytes)) else fail :invalid
}

// Checks every rule of a list in one pass over its records, with only one entry in full at a time.
fn from_contents(contents: Contents) -> ByteList? {
  Contents { work_limit, size, restart_points, records } = contents
  spec entries = entries_in(records, size)
  spec is_restart = range_list(0, size).map(i => restart_points.has(i))

  var planner = Planner.new(work_limit, restart_size, proof_only(sizes_of(entries)))
  var decoder = Decoder.new(), offset: Size = 0, is_sorted = true, restarts = List<Restart>()
  restarts.reserve_exact(restart_points.size)
  for index in 0..size {
    restarts_here = restart_points.get(restarts.size) == index
    if restarts_here { restarts.push(Restart { index, offset }) }
    step = try read_step(records, offset, decoder.entry(), restarts_here)
    offset += decoder.advance(records, offset)
    if offset - (try restarts.last()).offset > work_limit { return none }

    is_sorted = is_sorted and step.is_in_order
    _ = planner.add(step.sizes)
  }

  if offset != records.size or restarts.size != restart_points.size { return none }
  if records.size + restart_size * restarts.size > planner.least_size() { return none }
  ByteList {
    size,
    is_sorted,
    work_limit,
    records: copy records,
    restarts,
    entries: proof_only(entries),
    is_restart: proof_only(is_restart),
  }
}

// How an entry stands to the one before it.
data Step { sizes: RecordSizes, is_in_order: Bool }

// Returns none unless the record at `offset` is just what a build would write after `previous`. It
// doesn't look at the shared bytes, since a short record may stand for a long entry.
inline fn read_step(records: [u8], offset: Size, previous: [u8], is_restart: Bool) -> Step? {
  found = try record.read(records, offset)
  if found.end - offset != record.stored_size(found.shared, found.ending.size) { return none }

  rest = compare(found.ending, try previous.slice(found.shared, previous.size))
  shared = found.shared + rest.matched
  if found.shared != (if is_restart { 0 } else { shared }) { return none }

  Step {
    sizes: record_sizes(shared, found.shared + found.ending.size),
    is_in_order: rest.position is not :before,
  }
}

// Whether every entry passes a test. The test is told how many bytes were kept from the entry
// before, and mustn't go through those again, or its time would grow with the entries' full size.
pub fn all_entries(list: ByteList, passes: pure fn([u8], Size) -> Bool) -> Bool {
  var decoder = Decoder.new(), offset: Size = 0
  for index in 0..list.size {
    offset = list.decode_next(edit decoder, offset, proof_only(index))
    if not passes(decoder.entry(), decoder.shared) { return false }
  }

  true
}

// The claims above are written in terms of these definitions.

// Where record i starts, or the end if one before it isn't whole.
spec fn start_in(records: [u8], i: Int) -> Int {
  claim 0 <= result <= records.size

  if i <= 0 {
    0
  } else {
    record.parse(records, start_in(records, i - 1))?.end else records.size
  }
}

// What record i says that its entry is. It's empty if that makes no sense.
spec fn entry_in(records: [u8], i: Int) -> [u8] {
  claim result.size <= start_in(records, i + 1)

  if i < 0 { return [] }
  previous = entry_in(records, i - 1)
  parsed = record.parse(records, start_in(records, i)) else return []
  if parsed.shared <= previous.size { previous[..parsed.shared] + parsed.ending } else { [] }
}

spec fn entries_in(records: [u8], count: Int) -> [[u8]] {
  range_list(0, count).map(i => entry_in(records, i))
}

spec fn sizes_of(entries: [[u8]]) -> [RecordSizes] {
  range_list(0, entries.size).map(i => RecordSizes {
    full: record_size(entries, i, true),
    change: record_size(entries, i, false),
  })
}
