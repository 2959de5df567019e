part of record

proof fn varint_grows(a: Int, b: Int) {
  require 0 <= a <= b

  claim leb128.encoding(a).size <= leb128.encoding(b).size

  if a >= 128 { varint_grows(a / 128, b / 128) }
}

// An entry in full is no larger than the one before it in full and the change between them.
pub proof fn full_size_is_bounded(previous_size: Int, shared: Int, ending_size: Int) {
  require 0 <= shared <= previous_size, ending_size >= 0

  claim size_of(0, shared + ending_size) <= size_of(0, previous_size) + size_of(shared, ending_size)

  varint_grows(shared + ending_size, 128 * max(shared, ending_size))
}

// A record is read as it was written, whatever is around it.
pub proof fn reads_back(records: [u8], start: Int, shared: Int, ending: [u8]) {
  require 0 <= shared <= max_items, ending.size <= max_items
  require appears_at(records, encoding(shared, ending), start)

  claim parse(records, start)
    == Parsed { shared, ending, end: start + size_of(shared, ending.size) }

  second = start + leb128.encoding(shared).size
  leb128.reads_back(records[start..], u64(shared))
  leb128.reads_back(records[second..], u64(ending.size))
}

// The number that the first `size` bytes hold, seven bits to each.
spec fn groups(bytes: [u8], size: Int) -> Int {
  require 0 <= size <= bytes.size

  claim result >= 0

  if size == 0 { 0 } else { bytes[0] % 128 + 128 * groups(bytes[1..], size - 1) }
}

proof fn group_is_added(low: u64, byte: u8, count: Int) {
  require 0 <= count <= 9, low < 1 << (7 * count), count < 9 or byte <= 1

  claim (low | u64(byte & 127) <<% (7 * count)) == low + (Int(byte % 128) << (7 * count))
}

proof fn last_group(bytes: [u8], count: Int) {
  require 0 <= count <= 9, count < bytes.size

  claim groups(bytes, count + 1) == groups(bytes, count) + (Int(bytes[count] % 128) << (7 * count))
  claim groups(bytes, count) < 1 << (7 * count)

  if count > 0 { last_group(bytes[1..], count - 1) }
}

proof fn value_is_groups(bytes: [u8], size: Int) {
  require 0 <= size <= min(10, bytes.size), size < 10 or bytes[9] <= 1

  claim leb128.value(bytes, size) == groups(bytes, size)

  if size > 0 {
    value_is_groups(bytes, size - 1)
    last_group(bytes, size - 1)
    group_is_added(leb128.value(bytes, size - 1), bytes[size - 1], size - 1)
  }
}

proof fn groups_are_shortest(bytes: [u8], size: Int) {
  require 1 <= size <= bytes.size, bytes[size - 1] < 128, every i in 0..size - 1 { bytes[i] >= 128 }

  spec shortest = leb128.encoding(groups(bytes, size))
  claim shortest.size < size or shortest == bytes[..size]

  if size > 1 { groups_are_shortest(bytes[1..], size - 1) }
}

proof fn end_is_first_low_byte(bytes: [u8], from: Int) {
  require 0 <= from <= 10, leb128.end(bytes, from) > 0
  decreases 10 - from

  spec size = leb128.end(bytes, from)
  claim from < size and bytes[size - 1] < 128 and (size < 10 or bytes[9] <= 1)
  claim every i in from..size - 1 { bytes[i] >= 128 }

  if bytes[from] >= 128 { end_is_first_low_byte(bytes, from + 1) }
}

// A varint is either padded, or just what would be written for its number.
proof fn varint_is_shortest(bytes: [u8]) {
  require leb128.end(bytes, 0) > 0

  spec shortest = leb128.encoding(leb128.first(bytes))
  claim shortest.size < leb128.end(bytes, 0) or shortest == bytes[..leb128.end(bytes, 0)]

  end_is_first_low_byte(bytes, 0)
  value_is_groups(bytes, leb128.end(bytes, 0))
  groups_are_shortest(bytes, leb128.end(bytes, 0))
}

// A record that takes no more room than it needs is just what `write` would write.
pub proof fn is_as_written(records: [u8], start: Int) {
  claim if parse(records, start) is some(parsed)
      and parsed.end - start == size_of(parsed.shared, parsed.ending.size) {
    appears_at(records, encoding(parsed.shared, parsed.ending), start)
  }

  // Neither of its numbers can be shorter than it needs, so neither can be longer.
  if parse(records, start) is not none {
    varint_is_shortest(records[start..])
    varint_is_shortest(records[start + leb128.end(records[start..], 0)..])
  }
}
