// Writes a new list's records, and its table of restart points. Building and taking a part differ
// in where their entries come from, so each has its own loop, but both write them here.

part of byte_list

data Writer { records: List<u8> = [], restarts: List<Restart> = [] }

// Writes the entry at `index` in full, and makes it a restart point.
inline fn Writer.add_restart(edit self, index: Size, entry: [u8]) {
  @restarts.push(Restart { index, offset: @records.size })
  record.write(edit @records, 0, entry)
}

// Writes an entry that has its first `shared` bytes in common with the one before it.
inline fn Writer.add_change(edit self, shared: Size, entry: [u8]) {
  record.write(edit @records, shared, entry[shared..])
}

// Whether it holds just the first `count` entries, with these restart points.
spec fn Writer.has_written(self, entries: [[u8]], is_restart: [Bool], count: Int) -> Bool {
  are_restarts(entries, is_restart, @restarts, count)
    and @records == encoded(entries, is_restart, count)
    and @records.size + restart_size * @restarts.size == total_size(entries, is_restart, count)
}
