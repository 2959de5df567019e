// The layout of a saved list, which README.md describes. This checks the frame around the records,
// and doesn't look at what they hold.

import crc

const magic = "PFXLIST\n"
const version = 1

// Where each of the header's fields starts.
const version_at = 8
const kind_size_at = 12
const work_limit_at = 20
const size_at = 28
const restart_count_at = 36
const kind_at = 44

const checksum_size = 4

// Why some bytes weren't loaded. It's the first of these that applies.
pub type LoadError = not_a_saved_list | unknown_version(u32) | another_kind | invalid

LoadError is Shown {
  fn text(self) -> LogLine {
    match self {
      :not_a_saved_list => "the bytes aren't a saved list"
      :unknown_version(number) => "the list was saved in version {number}, which is unknown"
      :another_kind => "the list was saved with another kind of entry"
      :invalid => "the saved list is invalid"
    }
  }
}

// What saved bytes say about their list.
pub data Contents { work_limit: Size, size: Size, restart_points: List<Size>, records: [u8] }

// `kind` says what the entries are made of.
pub fn write(kind: [u8], contents: Contents) -> List<u8> {
  var bytes = List<u8>()
  bytes.reserve_exact(
    kind_at + kind.size + 8 * contents.restart_points.size + contents.records.size + checksum_size
  )

  bytes.extend(magic)
  bytes.put_be32(version)
  bytes.put_be64(u64(kind.size))
  bytes.put_be64(u64(contents.work_limit))
  bytes.put_be64(u64(contents.size))
  bytes.put_be64(u64(contents.restart_points.size))
  bytes.extend(kind)
  for index in contents.restart_points { bytes.put_be64(u64(index)) }
  bytes.extend(contents.records)
  bytes.put_be32(crc.crc32(0, bytes))
  bytes
}

pub fn read(kind: [u8], bytes: [u8]) -> Contents fails LoadError {
  from bytes

  if not bytes.starts_with(magic) { fail :not_a_saved_list }
  found_version = bytes.be32(version_at) else fail :invalid
  if found_version != version { fail :unknown_version(found_version) }

  body = bytes[..bytes.size - checksum_size]
  if bytes.load_be32(body.size) != crc.crc32(0, body) { fail :invalid }

  kind_size = read_size(body, kind_size_at) else fail :invalid
  found_kind = body.slice(kind_at, kind_at + kind_size) else fail :invalid
  if found_kind != kind { fail :another_kind }

  read_contents(body, kind_at + kind_size) else fail :invalid
}

fn read_contents(body: [u8], table_at: Size) -> Contents? {
  work_limit = try read_size(body, work_limit_at)
  size = try read_size(body, size_at)
  restart_count = try read_size(body, restart_count_at)

  // The table has to be there before any memory is set aside for it.
  records = try body.slice(table_at + 8 * restart_count, body.size)
  var restart_points = List<Size>()
  restart_points.reserve_exact(restart_count)
  for row in 0..restart_count { restart_points.push(try read_size(body, table_at + 8 * row)) }

  Contents { work_limit, size, restart_points, records }
}

fn read_size(bytes: [u8], at: Int) -> Size? { Size.of(try bytes.be64(at)) }
