// A slow, plain account of what a list should cost, and entries to try it on. It calls none of the
// package's code.

import crc

// With so few pieces, neighbors often share a start or are equal. A long run takes a length past
// what one byte of a varint holds.
pub type Piece = zero | letter | highest | short_run | long_run
pub type Pieces = List<Piece> where it.size <= 4

pub type EntriesUpTo<count> = List<Pieces> where it.size <= count

pub fn spelled(pieces: [Piece]) -> List<u8> {
  pieces.flat_map(piece => match piece {
    :zero => List.filled(1, u8(0))
    :letter => List.filled(1, u8('a'))
    :highest => List.filled(1, u8(0xff))
    :short_run => List.filled(9, u8('a'))
    :long_run => List.filled(126, u8('a'))
  })
}

// The entries as a ByteList takes them.
pub fn slices(entries: [List<u8>]) -> List<[u8]> { entries.map(entry => entry[..]) }

fn number_size(number: Int) -> Int {
  if number < 128 { 1 } else { 1 + number_size(number / 128) }
}

pub fn full_size(entry: [u8]) -> Int { 1 + number_size(entry.size) + entry.size }

fn shared_size(previous: [u8], entry: [u8]) -> Int {
  var shared = 0
  while shared < entry.size and previous.get(shared) == entry[shared] { shared += 1 }
  shared
}

fn change_size(previous: [u8], entry: [u8]) -> Int {
  shared = shared_size(previous, entry)
  number_size(shared) + number_size(entry.size - shared) + entry.size - shared
}

pub fn lowest_limit(entries: [[u8]]) -> Int { entries.map(entry => full_size(entry)).max() else 0 }

// The work of each lookup, and the size of the whole list.
pub data Costs { works: List<Int>, size: Int }

pub fn costs(entries: [[u8]], restart_points: [Size]) -> Costs {
  var works = List<Int>(), size = 16 * restart_points.size
  for i, entry in entries {
    if restart_points.has(i) {
      size += full_size(entry)
      works.push(full_size(entry))
    } else {
      size += change_size(entries[i - 1], entry)
      works.push(works[i - 1] + change_size(entries[i - 1], entry))
    }
  }

  Costs { works, size }
}

// Tries every placement of restart points.
pub fn smallest_size(entries: [[u8]], work_limit: Int) -> Int? {
  indexes = List<Size>.filled_by(entries.size, i => i)
  List
    .filled_by(1 << entries.size, bits => indexes.filter(i => i == 0 or (bits >> i) % 2 == 1))
    .map(restart_points => costs(entries, restart_points))
    .filter(found => found.works.all(work => work <= work_limit))
    .map(found => found.size)
    .min()
}

// The saved layout, written from README.md.

fn varint(number: Int) -> List<u8> {
  if number < 128 { [u8(number)] } else { [u8(128 + number % 128)].list() + varint(number / 128) }
}

pub fn record(shared: Int, ending: [u8]) -> List<u8> {
  concat([varint(shared), varint(ending.size), ending])
}

pub fn records(entries: [[u8]], restart_points: [Size]) -> List<u8> {
  var bytes = List<u8>()
  for i, entry in entries {
    shared = if i == 0 or restart_points.has(i) { 0 } else { shared_size(entries[i - 1], entry) }
    bytes.extend(record(shared, entry[shared..]))
  }

  bytes
}

pub fn with_checksum(body: [u8]) -> List<u8> { concat([body, crc.crc32(0, body).be_bytes()]) }

pub fn framed(
  kind: Str,
  work_limit: Int,
  count: Int,
  restart_points: [Size],
  all_records: [u8],
) -> List<u8> {
  var body = concat(["PFXLIST\n", [0, 0, 0, 1]])
  for number in [kind.size, work_limit, count, restart_points.size] { body.put_be64(u64(number)) }
  body.extend(kind)
  for index in restart_points { body.put_be64(u64(index)) }
  with_checksum(concat([body, all_records]))
}

pub fn saved(kind: Str, entries: [[u8]], work_limit: Int, restart_points: [Size]) -> List<u8> {
  framed(kind, work_limit, entries.size, restart_points, records(entries, restart_points))
}
