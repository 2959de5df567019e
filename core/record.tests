fn written(shared: Size, ending: [u8]) -> List<u8> {
  var out = List<u8>()
  write(edit out, shared, ending)
  out
}

test "the format, worked by hand" {
  expect written(0, "") == [0, 0]
  expect written(3, "ab") == [3, 2, 'a', 'b']
  expect written(300, "z") == [0xac, 0x02, 1, 'z']
}

test "a record reads back, whatever is around it" (
  before: List<u8>,
  shared: Size,
  ending: List<u8>,
  after: List<u8>,
) {
  record = written(shared, ending)
  records = before + record + after
  expect read(records, before.size) == Record { shared, ending, end: before.size + record.size }
  expect record.size == written_size(shared, ending.size)
}

test "the sizes at which a varint grows" {
  shared = each(0, 127, 128, 16_383, 16_384, 1 << 56)
  ending = List.filled(each(0, 127, 128, 16_383, 16_384), u8(0xff))
  record = written(shared, ending)
  expect record.size == written_size(shared, ending.size)
  expect read(record, 0) == Record { shared, ending, end: record.size }
}

test "a record that's cut short isn't read" {
  expect read(written(300, "ab")[..each(0..5)], 0) is none
}

test "a record replaces all but the shared bytes" {
  // These are on both sides of each condition for the short copy.
  first = List.filled_by(200, i => u8(i))
  shared = each(0, 1, 127, 128, 200)
  ending = List.filled(each(0, 1, 31, 32, 33, 128), u8(0xff))
  after = List.filled(each(0, 30, 31, 32), u8(0xee))
  records = written(0, first) + written(shared, ending) + after

  var decoder = Decoder.new()
  second = decoder.advance(records, 0)
  expect decoder.entry() == first
  expect decoder.advance(records, second) == written(shared, ending).size
  expect decoder.entry() == first[..shared] + ending and decoder.shared == shared
}
