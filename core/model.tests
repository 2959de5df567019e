// A slow, plain account of what a list should cost, and entries to try it on. It calls none of the
// package's code.

// With so few pieces, neighbors often share a start or are equal. A long run takes a length past
// what one byte of a varint holds.
pub type Piece = zero | letter | highest | short_run | long_run
pub type Pieces = List<Piece> where it.size <= 4

pub fn spelled(pieces: [Piece]) -> List<u8> {
  pieces.flat_map(piece => match piece {
    :zero => List.filled(1, u8(0))
    :letter => List.filled(1, u8('a'))
    :highest => List.filled(1, u8(0xff))
    :short_run => List.filled(9, u8('a'))
    :long_run => List.filled(126, u8('a'))
  })
}

fn number_size(number: Int) -> Int {
  if number < 128 { 1 } else { 1 + number_size(number / 128) }
}

pub fn full_size(entry: [u8]) -> Int { 1 + number_size(entry.size) + entry.size }

fn change_size(previous: [u8], entry: [u8]) -> Int {
  var shared = 0
  while shared < entry.size and previous.get(shared) == entry[shared] { shared += 1 }
  number_size(shared) + number_size(entry.size - shared) + entry.size - shared
}

pub fn lowest_limit(entries: [[u8]]) -> Int { entries.map(entry => full_size(entry)).max() else 0 }

// The work of each lookup, and the size of the whole list.
pub data Costs { works: List<Int>, size: Int }

pub fn costs(entries: [[u8]], restart_points: [Size]) -> Costs {
  var works = List<Int>(), size = 16 * restart_points.size
  for i, entry in entries {
    if restart_points.has(i) {
      size += full_size(entry)
      works.push(full_size(entry))
    } else {
      size += change_size(entries[i - 1], entry)
      works.push(works[i - 1] + change_size(entries[i - 1], entry))
    }
  }

  Costs { works, size }
}

// Tries every placement of restart points.
pub fn smallest_size(entries: [[u8]], work_limit: Int) -> Int? {
  indexes = List<Size>.filled_by(entries.size, i => i)
  List
    .filled_by(1 << entries.size, bits => indexes.filter(i => i == 0 or (bits >> i) % 2 == 1))
    .map(restart_points => costs(entries, restart_points))
    .filter(found => found.works.all(work => work <= work_limit))
    .map(found => found.size)
    .min()
}
