import prefixlist { IndexRange, LimitTooLow, NotSorted, Symbol, SymbolList }
import sim
import tasks

type Move = left | right | forward

Move is Symbol {
  width = 1

  fn code(self) -> u64 { u64(Int(self)) }
  fn from_code(code: u64) -> Move { Move.all[Int(code)] }
}

test "a list of a user's own symbols" {
  routes = SymbolList<Move>.new([[], [:left], [:left, :forward], [:right, :right]], 8)
  expect routes.size == 4 and routes.get(4) is none
  expect routes.get(2) == [Move.left, :forward].list()
  expect routes.prefix_range([:left]) == IndexRange { start: 1, end: 3 }
  expect routes.iter(3).list() == [[Move.right, :right].list()]
}

test "work and size count each symbol's bytes" {
  list = SymbolList<u16>.new([[1, 2], [1, 2, 3], [1, 4]], 13)
  expect list.restart_points() == [0] and list.stored_size() == 6 + 4 + 3 + 16
  expect list.lookup_work(2) == 13
  expect SymbolList<u32>.new([[1], [1, 2]], 9) fails LimitTooLow { index: 1, needed: 10 }
}

test "sequences sort by their numbers" {
  expect SymbolList<u16>.new([[255], [256]], 99).is_sorted
  expect SymbolList<Int>.new([[Int.min_value()], [-1], [0], [Int.max_value()]], 99).is_sorted
  expect SymbolList<i8>.new([[1], [-1]], 99).prefix_range([1]) fails NotSorted {}
}

fn agrees_with_plain_list<T: Symbol + Ordered + Copy>(unsorted: [List<T>]) -> Bool {
  limit = 8 * (unsorted.map(entry => entry.size).max() else 0) + 20
  as_given = SymbolList.new(unsorted, limit)
  expect as_given.iter().list() == unsorted and as_given.is_sorted == unsorted.is_sorted()
  for i, entry in unsorted { expect as_given.get(i) == entry }

  entries = unsorted.sorted()
  list = SymbolList.new(entries, limit)
  for prefix in entries.map(entry => entry.first_items(1)) + entries.map(entry => entry[..]) {
    found = list.prefix_range(prefix)
    expect list.iter_range(found.start, found.end).list()
      == entries.filter(entry => entry.starts_with(prefix))
  }

  true
}

test "sequences of u8" (entries: List<List<u8>>) { expect agrees_with_plain_list(entries) }
test "sequences of u16" (entries: List<List<u16>>) { expect agrees_with_plain_list(entries) }
test "sequences of u32" (entries: List<List<u32>>) { expect agrees_with_plain_list(entries) }
test "sequences of u64" (entries: List<List<u64>>) { expect agrees_with_plain_list(entries) }
test "sequences of i8" (entries: List<List<i8>>) { expect agrees_with_plain_list(entries) }
test "sequences of i16" (entries: List<List<i16>>) { expect agrees_with_plain_list(entries) }
test "sequences of i32" (entries: List<List<i32>>) { expect agrees_with_plain_list(entries) }
test "sequences of Int" (entries: List<List<Int>>) { expect agrees_with_plain_list(entries) }
test "sequences of Char" (entries: List<List<Char>>) { expect agrees_with_plain_list(entries) }

// Its code can be too wide, and leaves out a field.
data Careless { number: u16, is_marked: Bool = false }

Careless is Symbol {
  width = 1

  fn code(self) -> u64 { @number }
  fn from_code(code: u64) -> Careless { Careless { number: u16(code) } }
}

fn building_panics(symbol: Careless) -> Bool {
  _ = tasks.isolated(() => SymbolList<Careless>.new([[symbol]], 9).size) catch tasks.StopReport(_) {
    return true
  }

  false
}

test "a symbol that wouldn't come back is never stored" {
  sim.allow_panics(2)
  expect not building_panics(Careless { number: 255 })
  expect building_panics(Careless { number: 256 })
  expect building_panics(Careless { number: 1, is_marked: true })
}
