import prefixlist { ByteList, IndexRange, SavedSymbol, StringList, Symbol, SymbolList }
import sim
import ../core/model
import ./helpers { panic_of }

test "a list of numbers is saved and loaded" {
  bytes = SymbolList<i16>.new([[-1], [-1, 5], [0]], 64).save()
  expect bytes == model.saved("i16", [[0x7f, 0xff], [0x7f, 0xff, 0x80, 5], [0x80, 0]], 64, [0])

  list = SymbolList<i16>.load(bytes)
  expect list.stored_size() == 28 and list.work_limit == 64
  expect list.prefix_range([-1]) == IndexRange { start: 0, end: 2 }
  expect SymbolList<u16>.load(bytes) fails :another_kind
}

test "symbols of one byte aren't text or bytes" {
  words = StringList.new(["car", "card", "care", "cat", "dog"], 256)
  expect SymbolList<u8>.load(words.save()) fails :another_kind
  expect SymbolList<u8>.load(ByteList.new(["a"], 9).save()) fails :another_kind

  bytes = SymbolList<u8>.new([['a']], 9).save()
  expect StringList.load(bytes) fails :another_kind
  expect ByteList.load(bytes) fails :another_kind
}

fn comes_back<T: SavedSymbol + Copy>(kind: Str, entries: [List<T>]) -> Bool {
  built = SymbolList.new(entries, 8 * (entries.map(entry => entry.size).max() else 0) + 20)
  bytes = built.save()
  expect bytes.size <= built.stored_size() + 64
  expect bytes.be64(12) == u64(kind.size) and bytes[44..].starts_with(kind)

  list = SymbolList<T>.load(bytes)
  list.iter().list() == entries and list.is_sorted == built.is_sorted and list.save() == bytes
}

test "saved u8s" (entries: List<List<u8>>) { expect comes_back("u8", entries) }
test "saved u16s" (entries: List<List<u16>>) { expect comes_back("u16", entries) }
test "saved u32s" (entries: List<List<u32>>) { expect comes_back("u32", entries) }
test "saved u64s" (entries: List<List<u64>>) { expect comes_back("u64", entries) }
test "saved i8s" (entries: List<List<i8>>) { expect comes_back("i8", entries) }
test "saved i16s" (entries: List<List<i16>>) { expect comes_back("i16", entries) }
test "saved i32s" (entries: List<List<i32>>) { expect comes_back("i32", entries) }
test "saved Ints" (entries: List<List<Int>>) { expect comes_back("Int", entries) }
test "saved Chars" (entries: List<List<Char>>) { expect comes_back("Char", entries) }

test "a code that isn't a character is invalid, even if part of it is shared" {
  last = [u8(0x10), 0xff, 0xff]
  expect SymbolList<Char>.load(model.saved("Char", [last], 99, [0])).get(0) == ['\u{10ffff}'].list()

  entry: List<u8> = each([0, 0xd8, 0], [0, 0xdf, 0xff], [0x11, 0, 0], [0, 0, 'a', 0, 0xd8, 0])
  expect SymbolList<Char>.load(model.saved("Char", [entry], 99, [0])) fails :invalid
  expect SymbolList<Char>.load(model.saved("Char", [[0, 0, 'a'], entry], 99, [0])) fails :invalid
}

test "part of a symbol is invalid" {
  expect SymbolList<u16>.load(model.saved("u16", [[1, 2, 3]], 99, [0])) fails :invalid
  expect SymbolList<u16>.load(model.saved("u16", [[1, 2], [1]], 99, [0])) fails :invalid
}

// Describes a user's type. Each description below says only how it differs from these defaults.
trait Description: Key + Owned {
  const name: Str = "Move"
  const width: Int = 1

  // How many values the type has, and how many codes its `has_code` accepts.
  const value_count: Int = 3
  const code_count: Int = 3
}

data Correct {}
Correct is Description

data NamedTurn {}
NamedTurn is Description { name = "Turn" }

data NamedU8 {}
NamedU8 is Description { name = "u8" }

data NamedText {}
NamedText is Description { name = "text" }

data Nameless {}
Nameless is Description { name = "" }

data OfWidth<bytes> {}
OfWidth<bytes> is Description { width = bytes }

data WithTwoValues {}

WithTwoValues is Description {
  value_count = 2
  code_count = 2
}

data ClaimingAnExtraCode {}
ClaimingAnExtraCode is Description { value_count = 2 }

data DisowningItsLastCode {}
DisowningItsLastCode is Description { code_count = 2 }

// The type that's described.
data Own<D: Description> { number: u8 }

Own<D> is Symbol, SavedSymbol {
  width = D.width
  name = D.name

  fn code(self) -> u64 { @number }
  fn has_code(code: u64) -> Bool { code < D.code_count }
  fn from_code(code: u64) -> Own<D> {
    if code >= max(D.value_count, D.code_count) { panic("it was given a code that isn't its own") }
    Own { number: u8(Int(code) % D.value_count) }
  }
}

fn sequences<T: Symbol>() -> List<List<T>> {
  [[T.from_code(0)], [T.from_code(0), T.from_code(2)], [T.from_code(1)]]
}

fn saved_moves() -> List<u8> { SymbolList.new(sequences<Own<Correct>>(), 64).save() }

test "a user's type is saved under its width and name" {
  expect saved_moves() == model.saved("1:Move", [[0], [0, 2], [1]], 64, [0])
  expect SymbolList<Own<Correct>>.load(saved_moves()).iter().list() == sequences<Own<Correct>>()
}

test "another name or width is another kind" {
  expect SymbolList<Own<NamedTurn>>.load(saved_moves()) fails :another_kind
  expect SymbolList<Own<OfWidth<2>>>.load(saved_moves()) fails :another_kind
  expect SymbolList<Own<Nameless>>.load(saved_moves()) fails :another_kind
}

test "a user's type can't take the name of one of the package's kinds" {
  expect SymbolList<Own<NamedU8>>.load(SymbolList<u8>.new([], 9).save()) fails :another_kind
  expect SymbolList<u8>.load(SymbolList<Own<NamedU8>>.new([], 9).save()) fails :another_kind
  expect StringList.load(SymbolList<Own<NamedText>>.new([], 9).save()) fails :another_kind
}

test "a code that the type doesn't have is invalid, and is never turned into a symbol" {
  expect SymbolList<Own<WithTwoValues>>.load(saved_moves()) fails :invalid
}

test "so is a code that the type says it has, but turns into another's symbol" {
  expect SymbolList<Own<ClaimingAnExtraCode>>.load(saved_moves()) fails :invalid
}

test "a type whose width isn't from 1 to 8 loads no entries, and doesn't panic" {
  expect SymbolList<Own<OfWidth<0>>>.load(model.saved("0:Move", [[]], 9, [0])) fails :invalid
  expect SymbolList<Own<OfWidth<9>>>.load(model.saved("9:Move", [[]], 9, [0])) fails :invalid
}

test "a list that could never be loaded isn't saved" {
  sim.allow_panics(1)
  list = SymbolList.new(sequences<Own<DisowningItsLastCode>>(), 64)
  expect panic_of(() => list.save().size)
    == "a SavedSymbol's has_code has to accept each of its codes"
}

test "a part is saved if it leaves out the codes that its type disowns" {
  entries = List.filled_by(3, code => [Own<DisowningItsLastCode>.from_code(u64(code))].list())
  bytes = SymbolList.new(entries, 64).part(0, 2).save()
  expect bytes.size == 68
    and SymbolList<Own<DisowningItsLastCode>>.load(bytes).iter().list() == entries[..2]
}
