// Symbols that can be saved. Loading has to tell their type from any other, and their codes from
// numbers that stand for nothing.

part of symbol

pub trait SavedSymbol: Symbol {
  // With the width, this identifies the type in saved bytes.
  const name: Str

  // Whether some value has this code. It may be asked about any number that fits the width.
  has_code(code: u64) -> Bool uses nothing

  // Leave this out. It keeps a user's type that's named "u8" from being taken for a u8.
  const built_in: BuiltIn? = none
}

// Only this module can make one.
pub type BuiltIn { is_private: Bool = true }

pub u8 is SavedSymbol {
  name = "u8"
  built_in = BuiltIn {}

  fn has_code(code: u64) -> Bool { code < 1 << 8 }
}

pub u16 is SavedSymbol {
  name = "u16"
  built_in = BuiltIn {}

  fn has_code(code: u64) -> Bool { code < 1 << 16 }
}

pub u32 is SavedSymbol {
  name = "u32"
  built_in = BuiltIn {}

  fn has_code(code: u64) -> Bool { code < 1 << 32 }
}

pub u64 is SavedSymbol {
  name = "u64"
  built_in = BuiltIn {}

  fn has_code(_code: u64) -> Bool { true }
}

pub i8 is SavedSymbol {
  name = "i8"
  built_in = BuiltIn {}

  fn has_code(code: u64) -> Bool { code < 1 << 8 }
}

pub i16 is SavedSymbol {
  name = "i16"
  built_in = BuiltIn {}

  fn has_code(code: u64) -> Bool { code < 1 << 16 }
}

pub i32 is SavedSymbol {
  name = "i32"
  built_in = BuiltIn {}

  fn has_code(code: u64) -> Bool { code < 1 << 32 }
}

pub Int is SavedSymbol {
  name = "Int"
  built_in = BuiltIn {}

  fn has_code(_code: u64) -> Bool { true }
}

pub Char is SavedSymbol {
  name = "Char"
  built_in = BuiltIn {}

  fn has_code(code: u64) -> Bool { u32.of(code) is some(number) and Char.of(number) is not none }
}

// What a saved list calls this type. Only a user's type has a colon, which follows its width.
pub fn kind<T: SavedSymbol>() -> Text {
  if T.built_in is none { "{T.width}:{T.name}" } else { T.name }
}

// Whether an entry is whole symbols, given that its first `shared` bytes are the start of one that
// is.
pub fn is_symbols<T: SavedSymbol>(entry: [u8], shared: Size) -> Bool {
  if not (1 <= T.width <= 8) or entry.size % T.width != 0 { return false }
  for index in shared / T.width..entry.size / T.width {
    if not is_own_code<T>(read_code(entry.chunk(index, T.width))) { return false }
  }

  true
}

// If a type said that it has a code that none of its values gives, a search would miss that symbol.
fn is_own_code<T: SavedSymbol>(code: u64) -> Bool {
  T.has_code(code) and T.from_code(code).code() == code
}

// The symbols that some bytes stand for.
pub spec fn symbols_in<T: Symbol>(bytes: [u8]) -> [T] {
  require 1 <= T.width <= 8

  range_list(0, bytes.size / T.width)
    .map(i => T.from_code(u64(big_endian(bytes[i * T.width..i * T.width + T.width]))))
}
