// The layout of a saved list, which README.md describes. This checks the frame around the records,
// and doesn't look at what they hold.

import crc
import ./limits { largest_size }

part proofs/layout

const magic = "PFXLIST\n"
const version = 1

// Where each of the header's fields starts.
const version_at = 8
const kind_size_at = 12
const work_limit_at = 20
const size_at = 28
const restart_count_at = 36
const kind_at = 44

const checksum_size = 4

// Why some bytes weren't loaded. It's the first of these that applies.
pub type LoadError = not_a_saved_list | unknown_version(u32) | another_kind | invalid

LoadError is Shown {
  fn text(self) -> LogLine {
    match self {
      :not_a_saved_list => "the bytes aren't a saved list"
      :unknown_version(number) => "the list was saved in version {number}, which is unknown"
      :another_kind => "the list was saved with another kind of entry"
      :invalid => "the saved list is invalid"
    }
  }
}

// What saved bytes say about their list.
pub data Contents { work_limit: Size, size: Size, restart_points: List<Size>, records: [u8] }

// `kind` says what the entries are made of.
pub fn write(kind: [u8], contents: Contents) -> List<u8> {
  claim result == bytes_of(kind, contents)
  claim never panics

  var bytes = List<u8>()
  bytes.reserve_exact(
    kind_at + kind.size + 8 * contents.restart_points.size + contents.records.size + checksum_size
  )

  bytes.extend(magic)
  bytes.put_be32(version)
  bytes.put_be64(u64(kind.size))
  bytes.put_be64(u64(contents.work_limit))
  bytes.put_be64(u64(contents.size))
  bytes.put_be64(u64(contents.restart_points.size))
  bytes.extend(kind)

  spec head = bytes
  for row, index in contents.restart_points {
    invariant bytes == head + table_of(contents.restart_points[..row])

    bytes.put_be64(u64(index))
  }

  bytes.extend(contents.records)
  bytes.put_be32(crc.crc32(0, bytes))
  bytes
}

pub fn read(kind: [u8], bytes: [u8]) -> Contents fails LoadError {
  from bytes

  claim if succeeds { holds(bytes, kind, result) }
  claim every contents: Contents {
    if holds(bytes, kind, contents) { succeeds and result == contents }
  }

  claim (fails :not_a_saved_list) == not bytes.starts_with(magic)
  claim if fails :unknown_version(number) { bytes.be32(version_at) == number and number != version }
  claim if fails :another_kind { has_right_checksum(bytes) }
  claim never panics

  if not bytes.starts_with(magic) { fail :not_a_saved_list }
  found_version = bytes.be32(version_at) else fail :invalid
  if found_version != version { fail :unknown_version(found_version) }

  body = bytes[..bytes.size - checksum_size]
  if bytes.load_be32(body.size) != crc.crc32(0, body) { fail :invalid }

  kind_size = read_size(body, kind_size_at) else fail :invalid
  found_kind = body.slice(kind_at, kind_at + kind_size) else fail :invalid
  if found_kind != kind { fail :another_kind }

  read_contents(body, kind_at + kind_size) else fail :invalid
}

fn read_contents(body: [u8], table_at: Size) -> Contents? {
  work_limit = try read_size(body, work_limit_at)
  size = try read_size(body, size_at)
  restart_count = try read_size(body, restart_count_at)

  // The table has to be there before any memory is set aside for it.
  records = try body.slice(table_at + 8 * restart_count, body.size)
  var restart_points = List<Size>()
  restart_points.reserve_exact(restart_count)
  for row in 0..restart_count {
    // Each row gives one restart point.
    invariant restart_points.size == row

    restart_points.push(try read_size(body, table_at + 8 * row))
  }

  Contents { work_limit, size, restart_points, records }
}

fn read_size(bytes: [u8], at: Size) -> Size? {
  claim (result is not none) == (at + 8 <= bytes.size and number_at(bytes, at) <= largest_size)
  claim if result is some(number) { number == number_at(bytes, at) }

  Size.of(try bytes.be64(at))
}

// The claims above are written in terms of these definitions.

pub spec fn bytes_of(kind: [u8], contents: Contents) -> [u8] {
  opaque

  body_of(kind, contents)
    + big_endian_bytes(crc.crc32_of(0, body_of(kind, contents)), checksum_size)
}

spec fn body_of(kind: [u8], contents: Contents) -> [u8] {
  magic.bytes
    + big_endian_bytes(version, 4)
    + big_endian_bytes(kind.size, 8)
    + big_endian_bytes(contents.work_limit, 8)
    + big_endian_bytes(contents.size, 8)
    + big_endian_bytes(contents.restart_points.size, 8)
    + kind
    + table_of(contents.restart_points)
    + contents.records
}

spec fn table_of(points: [Size]) -> [u8] {
  claim result.size == 8 * points.size

  last = points.last() else return []
  table_of(points[..points.size - 1]) + big_endian_bytes(last, 8)
}

spec fn has_right_checksum(bytes: [u8]) -> Bool {
  bytes.size >= 4
    and big_endian(bytes[bytes.size - 4..]) == crc.crc32_of(0, bytes[..bytes.size - 4])
}

// The same as `bytes_of`, but field by field, as a reader sees it.
pub spec fn holds(bytes: [u8], kind: [u8], contents: Contents) -> Bool {
  points = contents.restart_points
  records = contents.records
  table_at = kind_at + kind.size
  records_at = table_at + 8 * points.size
  bytes.size == records_at + records.size + checksum_size
    and bytes[..version_at] == magic.bytes
    and big_endian(bytes[version_at..kind_size_at]) == version
    and number_at(bytes, kind_size_at) == kind.size
    and number_at(bytes, work_limit_at) == contents.work_limit
    and number_at(bytes, size_at) == contents.size
    and number_at(bytes, restart_count_at) == points.size
    and bytes[kind_at..table_at] == kind
    and (every row in 0..points.size { number_at(bytes, table_at + 8 * row) == points[row] })
    and bytes[records_at..records_at + records.size] == records
    and has_right_checksum(bytes)
}

spec fn number_at(bytes: [u8], at: Int) -> Int {
  require 0 <= at <= bytes.size - 8

  big_endian(bytes[at..at + 8])
}
