// Looks up an entry by its index, by decoding from the restart point before it.

part of byte_list

const cache_line_size = 64

// How many cache lines a lookup asks for after its first. Five hold all the records of a lookup at
// a limit of 256, with one to spare.
const prefetched_lines = 5

// Returns the entry at an index, or none if there isn't one.
pub fn ByteList.get(self, index: Int) -> List<u8>? {
  claim if 0 <= index < @size {
    result is some(entry) and entry == @entries[index]
  } else {
    result is none
  }

  claim decoded_bytes() <= @work_limit
  claim decoded_bytes() == if 0 <= index < @size { @work(index) } else { 0 }
  claim never uses record.read except [Decoder.advance]  // Or some decoding would go uncounted.
  claim never panics

  if not (0 <= index < @size) { return none }
  var decoder = Decoder.new()
  _ = @decode(index, edit decoder)
  copy decoder.entry()
}

// Decodes the entry at an index, and returns where its record ends.
fn ByteList.decode(self, index: Size, edit decoder: Decoder) -> Size {
  proved require index < @size

  claim decoder.entry() == @entries[index] and result == @offset(index + 1)
  claim decoded_bytes() == @work(index)

  restart = @restart_for(index)
  proof work_is_span(@entries, @is_restart, restart.index, index)

  // Each record says where the next one is, so without this their cache misses come one at a time.
  for line in 1..prefetched_lines + 1 { @records.prefetch(restart.offset + cache_line_size * line) }

  var offset = restart.offset
  for next in restart.index..index + 1 {
    // Each record after the restart point's is applied to the entry before it.
    invariant next == restart.index or decoder.entry() == @entries[next - 1]
    invariant decoded_bytes() == offset - restart.offset

    offset = @decode_next(edit decoder, offset, proof_only(next))
  }

  offset
}

// Decodes the entry at `index`, whose record is at `offset`, and returns where that record ends.
inline fn ByteList.decode_next(
  self,
  edit decoder: Decoder,
  offset: Size,
  index: ProofOnly<Int>,
) -> Size {
  proved require 0 <= index < @size and offset == @offset(index)
  proved require @is_restart[index] or decoder.entry() == @entries[index - 1]

  claim decoder.entry() == @entries[index] and result == @offset(index + 1)
  claim decoded_bytes() == result - offset
  claim decoder.shared == stored_shared(@entries, index, @is_restart[index])
  claim decoder.entry().size - decoder.shared < result - offset

  proof is_readable(self, index)
  offset + decoder.advance(@records, offset)
}

// The last restart point that's at or before an index.
fn ByteList.restart_for(self, index: Size) -> Restart {
  proved require index < @size

  claim result.index <= index
    and @is_restart[result.index]
    and result.offset == @offset(result.index)
  claim every i in result.index + 1..=index { not @is_restart[i] }

  @restarts[@restarts.partition_point(restart => restart.index <= index) - 1]
}

// The number of stored bytes that `get` goes through for an index, or none if it has no entry.
pub fn ByteList.lookup_work(self, index: Int) -> Size? {
  claim (result is not none) == (0 <= index < @size)
  claim if result is some(bytes) { bytes == @work(index) and bytes <= @work_limit }
  claim never panics

  if not (0 <= index < @size) { return none }
  var decoder = Decoder.new()
  restart = @restart_for(index)
  proof work_is_span(@entries, @is_restart, restart.index, index)
  @decode(index, edit decoder) - restart.offset
}
