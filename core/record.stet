// How one entry is stored. A record is the number of bytes that the entry shares with the one
// before it, the size of its ending, and that ending. Both numbers are LEB128 varints. A record
// that shares nothing holds its entry in full.

import leb128
import ./limits { max_items }

part proofs/record

// A varint has seven bits in each byte, so the numbers below this take one.
const varint_base = 128

// `end` is where the next record starts.
pub data Record { shared: Size, ending: [u8], end: Size }

// The bytes that a record takes.
pub spec fn size_of(shared: Int, ending_size: Int) -> Int {
  require shared >= 0, ending_size >= 0

  leb128.encoding(shared).size + leb128.encoding(ending_size).size + ending_size
}

// The bytes that `write` would add for such a record.
pub fn written_size(shared: Size, ending_size: Size) -> Int {
  claim result == size_of(shared, ending_size)

  varint_size(shared) + varint_size(ending_size) + ending_size
}

fn varint_size(number: Size) -> Int {
  // A Size has at most 57 bits, which take nine bytes.
  claim result == leb128.encoding(number).size and result <= 9

  var size = 1, rest = number
  while rest >= varint_base {
    rest /= varint_base
    size += 1
  }

  size
}

pub fn write(edit out: List<u8>, shared: Size, ending: [u8]) {
  claim out == old out + encoding(shared, ending)

  leb128.put(edit out, u64(shared))
  leb128.put(edit out, u64(ending.size))
  out.extend(ending)
}

// Reads the record at `start`, or returns none if there isn't a whole one.
pub fn read(records: [u8], start: Size) -> Record? {
  claim if parse(records, start) is some(parsed) {
    result is some(found)
      and found.shared == parsed.shared
      and found.ending == parsed.ending
      and found.end == parsed.end
  }

  claim if result is some(found) and found.shared <= max_items { parse(records, start) is not none }

  var at: Int = start
  shared = try Size.of(try leb128.read(records, edit at))
  ending_size = try Size.of(try leb128.read(records, edit at))
  Record { shared, ending: try records.slice(at, at + ending_size), end: at + ending_size }
}

// Endings up to this size are copied in one move of this size.
const short_ending = 32

// Rebuilds entries from their records. The latest is the first `size` bytes of the buffer.
pub type Decoder {
  buffer: List<u8>,
  size: Size,
  // How many of the latest entry's bytes were kept from the one before it.
  pub readonly shared: Size,
} where size <= buffer.size

pub fn Decoder.new() -> Decoder {
  // This is room for a short ending after any shared size that takes one byte, which is all that
  // the short copy in `advance` needs.
  Decoder { buffer: List.filled(varint_base + short_ending, u8(0)), size: 0, shared: 0 }
}

pub fn Decoder.entry(self) -> [u8] { @buffer[..@size] }

// Decodes the record at `start`, which has to be in full or follow the one that was decoded last.
// Returns its size, which is the work that this took.
internal inline fn Decoder.advance(edit self, records: [u8], start: Size) -> Size {
  proved require parse(records, start) is some(parsed) and parsed.shared <= @size

  claim parse(records, start) is some(parsed)
    and @entry() == (old self).entry()[..parsed.shared] + parsed.ending
    and @shared == parsed.shared
    and result == parsed.end - start
  claim never panics

  // A copy of varying size mispredicts a branch on most records, so short ones copy too much.
  if start + 2 + short_ending <= records.size {
    shared = Int(records[start])
    ending_size = Int(records[start + 1])
    if shared < varint_base
        and ending_size <= short_ending
        and shared + short_ending <= @buffer.size {
      @buffer[shared..shared + short_ending].copy_from(records[start + 2..start + 2 + short_ending])
      @size = shared + ending_size
      @shared = shared
      return 2 + ending_size
    }
  }

  record = read(records, start) else panic("every entry has a record")
  size = record.shared + record.ending.size
  @buffer.grow_to(size, 0)
  @buffer[record.shared..size].copy_from(record.ending)
  @size = size
  @shared = record.shared
  record.end - start
}

// The claims above are written in terms of these definitions.

// The stored bytes that a call has decoded so far, with any decoder. A record that's decoded twice
// counts twice.
pub spec fn decoded_bytes() -> Int { Decoder.advance.calls.sum(call => call.result else 0) }

pub spec fn encoding(shared: Int, ending: [u8]) -> [u8] {
  require shared >= 0

  leb128.encoding(shared) + leb128.encoding(ending.size) + ending
}

pub spec data Parsed { shared: Int, ending: List<u8>, end: Int }

// The record at `start`. No entry is longer than `max_items`, so no record shares more.
pub spec fn parse(records: [u8], start: Int) -> Parsed? {
  opaque

  claim if result is some(parsed) {
    0 <= start < parsed.end <= records.size and 0 <= parsed.shared <= max_items
  }

  if not (0 <= start <= records.size) { return none }
  second = start + leb128.end(records[start..], 0)
  third = second + leb128.end(records[second..], 0)
  shared = Int(leb128.first(records[start..]))
  end = third + Int(leb128.first(records[second..]))
  if second == start or third == second or shared > max_items or end > records.size { return none }
  Parsed { shared, ending: records[third..end], end }
}
