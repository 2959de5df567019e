// How one entry is stored. A record is the number of bytes that the entry shares with the one
// before it, the size of its ending, and that ending. Both numbers are LEB128 varints. A record
// that shares nothing holds its entry in full.

import leb128

// `end` is where the next record starts.
pub data Record { shared: Size, ending: [u8], end: Size }

// The bytes that `write` takes for a record.
pub fn stored_size(shared: Size, ending_size: Size) -> Int {
  varint_size(shared) + varint_size(ending_size) + ending_size
}

fn varint_size(number: Size) -> Int {
  var size = 1, rest = number
  while rest >= 128 {
    rest /= 128
    size += 1
  }

  size
}

pub fn write(edit out: List<u8>, shared: Size, ending: [u8]) {
  leb128.put(edit out, u64(shared))
  leb128.put(edit out, u64(ending.size))
  out.extend(ending)
}

// Reads the record at `start`, or returns none if there isn't a whole one.
pub fn read(records: [u8], start: Size) -> Record? {
  var at: Int = start
  shared = try Size.of(try leb128.read(records, edit at))
  ending_size = try Size.of(try leb128.read(records, edit at))
  Record { shared, ending: try records.slice(at, at + ending_size), end: at + ending_size }
}

// Turns the entry before this record into the record's own.
pub fn Record.apply(self, edit entry: List<u8>) {
  entry.truncate(@shared)
  entry.extend(@ending)
}
