// Symbols that can be saved. Loading has to tell their type from any other, and their codes from
// numbers that stand for nothing.

part of symbol

pub trait SavedSymbol: Symbol {
  // With the width, this identifies the type in saved bytes.
  const name: Str

  // Whether some value has this code. It may be asked about any number that fits the width.
  has_code(code: u64) -> Bool uses nothing

  // Leave this out. It keeps a user's type that's named "u8" from being taken for a u8.
  const built_in: BuiltIn? = none
}

// Only this module can make one.
pub type BuiltIn { is_private: Bool = true }

pub u8 is SavedSymbol {
  name = "u8"
  built_in = BuiltIn {}

  fn has_code(code: u64) -> Bool { code < 1 << 8 }
}

pub u16 is SavedSymbol {
  name = "u16"
  built_in = BuiltIn {}

  fn has_code(code: u64) -> Bool { code < 1 << 16 }
}

pub u32 is SavedSymbol {
  name = "u32"
  built_in = BuiltIn {}

  fn has_code(code: u64) -> Bool { code < 1 << 32 }
}

pub u64 is SavedSymbol {
  name = "u64"
  built_in = BuiltIn {}

  fn has_code(_code: u64) -> Bool { true }
}

pub i8 is SavedSymbol {
  name = "i8"
  built_in = BuiltIn {}

  fn has_code(code: u64) -> Bool { code < 1 << 8 }
}

pub i16 is SavedSymbol {
  name = "i16"
  built_in = BuiltIn {}

  fn has_code(code: u64) -> Bool { code < 1 << 16 }
}

pub i32 is SavedSymbol {
  name = "i32"
  built_in = BuiltIn {}

  fn has_code(code: u64) -> Bool { code < 1 << 32 }
}

pub Int is SavedSymbol {
  name = "Int"
  built_in = BuiltIn {}

  fn has_code(_code: u64) -> Bool { true }
}

pub Char is SavedSymbol {
  name = "Char"
  built_in = BuiltIn {}

  fn has_code(code: u64) -> Bool { u32.of(code) is some(number) and Char.of(number) is not none }
}

// What a saved list calls this type. Only a user's type has a colon, which follows its width.
pub fn kind<T: SavedSymbol>() -> Text {
  if T.built_in is none { "{T.width}:{T.name}" } else { T.name }
}

// Whether each entry is whole symbols of this type.
pub fn has_only_symbols<T: SavedSymbol>(list: ByteList) -> Bool {
  claim result == every entry in list.entries { are_own_from<T>(entry, 0) }

  proof endings_decide<T>(list, list.size)
  byte_list.all_entries(list, (entry, shared) => ends_as_symbols<T>(entry, shared))
}

// Whether an entry is whole symbols, given that its first `shared` bytes are the start of one that
// is.
fn ends_as_symbols<T: SavedSymbol>(entry: [u8], shared: Size) -> Bool {
  claim result == are_own_from<T>(entry, shared)

  if not (1 <= T.width <= 8) or entry.size % T.width != 0 { return false }
  for index in shared / T.width..entry.size / T.width {
    invariant every i in shared / T.width..index { is_own<T>(code_at<T>(entry, i)) }

    code = read_code(entry.chunk(index, T.width))
    prove code == code_at<T>(entry, index)
    if symbol_for<T>(code) is none { return false }
  }

  true
}

// The symbol that has a code, if there is one.
fn symbol_for<T: SavedSymbol>(code: u64) -> T? {
  // A user's type needn't answer for a number that's too big for its width.
  proved require T.width >= 1 and code < pow256(T.width)

  claim (result is not none) == is_own<T>(code)
  claim if result is some(symbol) { symbol == T.from_code(code) }
  claim never panics
  claim terminates

  if not T.has_code(code) { return none }

  // A type may say that it has a code that none of its values gives. A search would miss that one.
  symbol = T.from_code(code)
  if symbol.code() == code { symbol } else { none }
}

// The claims above are written in terms of these definitions.

spec fn is_own<T: SavedSymbol>(code: u64) -> Bool {
  T.has_code(code) and T.from_code(code).code() == code
}

spec fn code_at<T: Symbol>(bytes: [u8], i: Int) -> u64 {
  require 1 <= T.width <= 8, 0 <= i < bytes.size / T.width

  u64(big_endian(bytes[i * T.width..i * T.width + T.width]))
}

// Whether some bytes are whole codes, and those that end after `start` are all the type's own.
pub spec fn are_own_from<T: SavedSymbol>(bytes: [u8], start: Int) -> Bool {
  require start >= 0

  1 <= T.width <= 8
    and bytes.size % T.width == 0
    and every i in start / T.width..bytes.size / T.width { is_own<T>(code_at<T>(bytes, i)) }
}

// The symbols that some bytes stand for.
pub spec fn symbols_in<T: SavedSymbol>(bytes: [u8]) -> [T] {
  if not (1 <= T.width <= 8) { return [] }
  range_list(0, bytes.size / T.width).filter_map(i => symbol_for<T>(code_at<T>(bytes, i)))
}

// Whether the type says that it has the code of each of these symbols.
pub spec fn has_codes<T: SavedSymbol>(entries: [List<T>]) -> Bool {
  every entry in entries {
    every symbol in entry { T.has_code(symbol.code()) }
  }
}
