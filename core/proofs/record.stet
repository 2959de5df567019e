part of record

proof fn varint_grows(a: Int, b: Int) {
  require 0 <= a <= b

  claim leb128.encoding(a).size <= leb128.encoding(b).size

  if a >= 128 { varint_grows(a / 128, b / 128) }
}

// An entry in full is no larger than the one before it in full and the change between them.
pub proof fn full_size_is_bounded(previous_size: Int, shared: Int, ending_size: Int) {
  require 0 <= shared <= previous_size, ending_size >= 0

  claim size_of(0, shared + ending_size) <= size_of(0, previous_size) + size_of(shared, ending_size)

  varint_grows(shared + ending_size, 128 * max(shared, ending_size))
}

// A record is read as it was written, whatever is around it.
pub proof fn reads_back(records: [u8], start: Int, shared: Int, ending: [u8]) {
  require 0 <= shared <= 1 << 48, ending.size <= 1 << 48
  require appears_at(records, encoding(shared, ending), start)

  claim parse(records, start)
    == Parsed { shared, ending, end: start + size_of(shared, ending.size) }

  second = start + leb128.encoding(shared).size
  leb128.reads_back(records[start..], u64(shared))
  leb128.reads_back(records[second..], u64(ending.size))
}
