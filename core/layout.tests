import codec
import ./model

fn sample() -> List<u8> {
  write("text", Contents {
    work_limit: 256,
    size: 2,
    restart_points: [0],
    records: "\0\u{1}a\u{1}\0",
  })
}

// Changes one of the sample's 8-byte numbers, and mends the checksum.
fn with_number(at: Int, number: u64) -> List<u8> {
  var bytes = sample()
  bytes.store_be64(at, number)
  model.with_checksum(bytes[..bytes.size - 4])
}

test "the layout, worked by hand" {
  expect codec.hex(sample())
    == [
      "5046584c4953540a",
      "00000001",
      "0000000000000004",
      "0000000000000100",
      "0000000000000002",
      "0000000000000001",
      "74657874",
      "0000000000000000",
      "0001610100",
      "7417c120",  // From Python's zlib.crc32.
    ].join("")
}

test "any contents read back" (
  kind: List<u8>,
  work_limit: Size,
  size: Size,
  restart_points: List<Size>,
  records: List<u8>,
) {
  contents = Contents { work_limit, size, restart_points, records }
  expect read(kind, write(kind, contents)) == contents
}

test "a refusal gives the first reason that applies" {
  var bytes = sample()
  expect read(each("", "tex", "texts", "Text"), bytes) fails :another_kind
  bytes[bytes.size - 1] ^= 1
  expect read("bytes", bytes) fails :invalid
  bytes[11] = 0
  expect read("bytes", bytes) fails :unknown_version(0)
  expect read("bytes", bytes[..12]) fails :unknown_version(0)
  expect read("bytes", bytes[..11]) fails :invalid
  bytes[7] = 0
  expect read("bytes", bytes) fails :not_a_saved_list
}

test "a right checksum doesn't make up for a missing part" {
  expect read("text", model.with_checksum(sample()[..each(12..56)])) fails :invalid
}

test "a number that's too large is refused before it's used" {
  expect read(
    "text",
    with_number(each(12, 20, 28, 36, 48), each((1 << 56) + 1, u64.max_value())),
  ) fails :invalid
  expect read("text", with_number(each(12, 36), each(1 << 40, 1 << 56))) fails :invalid
}

test "another kind is said before anything that's wrong with the contents" {
  expect read("bytes", with_number(each(20, 28, 36, 48), u64.max_value())) fails :another_kind
}

test "the wording of each refusal" {
  expect "{LoadError.not_a_saved_list}" == "the bytes aren't a saved list"
  expect "{LoadError.unknown_version(2)}" == "the list was saved in version 2, which is unknown"
  expect "{LoadError.another_kind}" == "the list was saved with another kind of entry"
  expect "{LoadError.invalid}" == "the saved list is invalid"
}
