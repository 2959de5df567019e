import prefixlist { IndexRange, LimitTooLow, NotSorted, Symbol, SymbolList }
import sim
import ./helpers { Move, panic_of }

test "a list of a user's own symbols" {
  routes = SymbolList<Move>.new([[], [:left], [:left, :forward], [:right, :right]], 8)
  expect routes.size == 4 and routes.work_limit == 8 and routes.get(4) is none
  expect routes.get(2) == [Move.left, :forward].list()
  expect routes.prefix_range([:left]) == IndexRange { start: 1, end: 3 }
  expect routes.iter(3).list() == [[Move.right, :right].list()]
}

test "work and size count each symbol's bytes" {
  list = SymbolList<u16>.new([[1, 2], [1, 2, 3], [1, 4]], 13)
  expect list.restart_points() == [0] and list.stored_size() == 6 + 4 + 3 + 16
  expect list.lookup_work(2) == 13
  expect SymbolList<u32>.new([[1], [1, 2]], 9) fails LimitTooLow { index: 1, needed: 10 }
}

// What one symbol adds to the size of a list.
fn size_of<T: Symbol + Copy>(symbol: T) -> Int {
  SymbolList<T>.new([[symbol]], 99).stored_size() - SymbolList<T>.new([[]], 99).stored_size()
}

test "each type takes only the bytes that it needs" {
  expect size_of<u8>(0) == 1 and size_of<i8>(0) == 1
  expect size_of<u16>(0) == 2 and size_of<i16>(0) == 2
  expect size_of<Char>('a') == 3
  expect size_of<u32>(0) == 4 and size_of<i32>(0) == 4
  expect size_of<u64>(0) == 8 and size_of<Int>(0) == 8
}

test "sequences sort by their numbers" {
  expect SymbolList<u16>.new([[255], [256]], 99).is_sorted
  expect SymbolList<Int>.new([[Int.min_value()], [-1], [0], [Int.max_value()]], 99).is_sorted
  expect SymbolList<i8>.new([[1], [-1]], 99).prefix_range([1]) fails NotSorted {}
}

fn agrees_with_plain_list<T: Symbol + Ordered + Copy>(unsorted: [List<T>]) -> Bool {
  limit = 8 * (unsorted.map(entry => entry.size).max() else 0) + 20
  as_given = SymbolList.new(unsorted, limit)
  expect as_given.iter().list() == unsorted and as_given.is_sorted == unsorted.is_sorted()
  for i, entry in unsorted { expect as_given.get(i) == entry }

  entries = unsorted.sorted()
  list = SymbolList.new(entries, limit)
  for prefix in entries.map(entry => entry.first_items(1)) + entries.map(entry => entry[..]) {
    found = list.prefix_range(prefix)
    expect list.iter_range(found.start, found.end).list()
      == entries.filter(entry => entry.starts_with(prefix))
  }

  true
}

test "sequences of u8" (entries: List<List<u8>>) { expect agrees_with_plain_list(entries) }
test "sequences of u16" (entries: List<List<u16>>) { expect agrees_with_plain_list(entries) }
test "sequences of u32" (entries: List<List<u32>>) { expect agrees_with_plain_list(entries) }
test "sequences of u64" (entries: List<List<u64>>) { expect agrees_with_plain_list(entries) }
test "sequences of i8" (entries: List<List<i8>>) { expect agrees_with_plain_list(entries) }
test "sequences of i16" (entries: List<List<i16>>) { expect agrees_with_plain_list(entries) }
test "sequences of i32" (entries: List<List<i32>>) { expect agrees_with_plain_list(entries) }
test "sequences of Int" (entries: List<List<Int>>) { expect agrees_with_plain_list(entries) }
test "sequences of Char" (entries: List<List<Char>>) { expect agrees_with_plain_list(entries) }

// Its code can be too wide, and leaves out a field.
data Careless { number: u16, is_marked: Bool = false }

Careless is Symbol {
  width = 1

  fn code(self) -> u64 { @number }
  fn from_code(code: u64) -> Careless { Careless { number: u16(code) } }
}

// Has only one value, so any width would hold its code.
data Only<bytes> {}

Only<bytes> is Symbol {
  width = bytes

  fn code(self) -> u64 { 0 }
  fn from_code(_code: u64) -> Only<bytes> { Only {} }
}

fn building_panic<T: Symbol + Copy>(symbol: T) -> Text? {
  panic_of(() => SymbolList<T>.new([[symbol]], 99).size)
}

fn searching_panic<T: Symbol + Copy>(symbol: T) -> Text? {
  panic_of(() => SymbolList<T>.new([], 99).prefix_range([symbol]).end)
}

fn expect_panic<T: Symbol + Copy>(symbol: T, message: Text?) {
  expect building_panic(symbol) == message and searching_panic(symbol) == message
}

test "a symbol that wouldn't come back is never stored or searched for" {
  sim.allow_panics(4)
  expect_panic(Careless { number: 255 }, none)
  expect_panic(Careless { number: 256 }, "a Symbol's code has to fit in its width")
  expect_panic(Careless { number: 1, is_marked: true }, "a Symbol's from_code has to undo its code")
}

test "a width has to be from 1 to 8" {
  sim.allow_panics(4)
  message = "a Symbol's width has to be from 1 to 8"
  expect_panic(Only<0> {}, message)
  expect_panic(Only<1> {}, none)
  expect_panic(Only<8> {}, none)
  expect_panic(Only<9> {}, message)
}
