// Writes sequences of symbols as bytes. Each symbol is its code, in a fixed number of bytes with
// the highest first, so the bytes sort and share prefixes just as the sequences do.

import ./byte_list { ByteList, shared_at }

part saved_symbol, proofs/symbol, proofs/saved_symbol

// A value that can be numbered. Sequences are sorted by their symbols' codes.
//
// It's a Key because two Keys are only equal if they're the same. That isn't so of floats, or of a
// type with its own test, and for those `encode` couldn't tell whether a symbol comes back exactly.
pub trait Symbol: Key + Owned {
  // How many bytes a code takes, from 1 to 8.
  const width: Int

  code(self) -> u64 uses nothing

  // Undoes `code`. It's only given what `code` returned, or a code that a SavedSymbol has.
  from_code(code: u64) -> Self uses nothing
}

pub u8 is Symbol {
  width = 1

  fn code(self) -> u64 { self }
  fn from_code(code: u64) -> u8 { u8(code) }
}

pub u16 is Symbol {
  width = 2

  fn code(self) -> u64 { self }
  fn from_code(code: u64) -> u16 { u16(code) }
}

pub u32 is Symbol {
  width = 4

  fn code(self) -> u64 { self }
  fn from_code(code: u64) -> u32 { u32(code) }
}

pub u64 is Symbol {
  width = 8

  fn code(self) -> u64 { self }
  fn from_code(code: u64) -> u64 { code }
}

// A signed number's code is its distance from the lowest one, so negative numbers sort first.
pub i8 is Symbol {
  width = 1

  fn code(self) -> u64 { u64(Int(self) + (1 << 7)) }
  fn from_code(code: u64) -> i8 { i8(Int(code) - (1 << 7)) }
}

pub i16 is Symbol {
  width = 2

  fn code(self) -> u64 { u64(Int(self) + (1 << 15)) }
  fn from_code(code: u64) -> i16 { i16(Int(code) - (1 << 15)) }
}

pub i32 is Symbol {
  width = 4

  fn code(self) -> u64 { u64(Int(self) + (1 << 31)) }
  fn from_code(code: u64) -> i32 { i32(Int(code) - (1 << 31)) }
}

pub Int is Symbol {
  width = 8

  fn code(self) -> u64 { u64(i128(self) - Int.min_value()) }
  fn from_code(code: u64) -> Int { Int(i128(code) + Int.min_value()) }
}

pub Char is Symbol {
  width = 3

  fn code(self) -> u64 { u64(Int(self)) }
  fn from_code(code: u64) -> Char { Char.of(u32(code)) else panic("the code came from a Char") }
}

// `as_symbols`, in prefixlist.stet, undoes this.
//
// A mistake in a user's own Symbol would make entries come back wrong, so it's caught here.
pub fn encode<T: Symbol>(symbols: [T]) -> List<u8> {
  claim result == encoding(symbols) and are_storable(symbols)

  if not (1 <= T.width <= 8) { panic("a Symbol's width has to be from 1 to 8") }
  var bytes = List<u8>()
  bytes.reserve_exact(symbols.size * T.width)
  for index, symbol in symbols {
    invariant bytes == encoding(symbols[..index]) and are_storable(symbols[..index])

    code = symbol.code()
    if code.bit_width() > 8 * T.width { panic("a Symbol's code has to fit in its width") }
    if T.from_code(code) != symbol { panic("a Symbol's from_code has to undo its code") }
    proof low_bytes(code, T.width)
    bytes.extend(code.be_bytes()[8 - T.width..])
  }

  bytes
}

pub inline fn read_code(bytes: [u8]) -> u64 {
  require bytes.size <= 8

  claim result == big_endian(bytes)

  var code: u64 = 0
  for byte in bytes { code = code * 256 + byte }

  code
}

// The claims above are written in terms of these definitions.

pub spec fn codes<T: Symbol>(symbols: [T]) -> [u64] { symbols.map(symbol => symbol.code()) }

spec fn packed(codes: [u64], width: Int) -> [u8] {
  require width >= 0

  codes.flat_map(code => big_endian_bytes(code, width))
}

pub spec fn encoding<T: Symbol>(symbols: [T]) -> [u8] { packed(codes(symbols), T.width) }

// Whether the symbols pass the checks in `encode`.
pub spec fn are_storable<T: Symbol>(symbols: [T]) -> Bool {
  1 <= T.width <= 8 and every symbol in symbols {
    symbol.code() < pow256(T.width) and T.from_code(symbol.code()) == symbol
  }
}

pub spec fn are_encodings<T: Symbol>(stored: [[u8]], entries: [List<T>]) -> Bool {
  stored.size == entries.size
    and every i, entry in entries { are_storable(entry) and stored[i] == encoding(entry) }
}

// The first codes that differ decide, and a sequence comes before a longer one that it begins.
spec fn codes_precede(a: [u64], b: [u64]) -> Bool {
  b.size > 0 and (a.size == 0 or a[0] < b[0] or (a[0] == b[0] and codes_precede(a[1..], b[1..])))
}

pub spec fn precedes<T: Symbol>(a: [T], b: [T]) -> Bool { codes_precede(codes(a), codes(b)) }

pub spec fn is_in_order<T: Symbol>(entries: [List<T>]) -> Bool {
  every i in 1..entries.size { not precedes(entries[i], entries[i - 1]) }
}
