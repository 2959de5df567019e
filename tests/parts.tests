import prefixlist { IndexRange, StringList, SymbolList }
import sim
import ./helpers { Move, panic_of }

type FewTexts = List<Text> where it.size <= 8
type FewSequences = List<List<i16>> where it.size <= 8

fn word_list() -> StringList { StringList.new(["car", "card", "care", "cat", "dog"], 256) }

test "the entries with a prefix are taken, saved and loaded" {
  found = word_list().prefix_range("car")
  expect found == IndexRange { start: 0, end: 3 }

  taken = word_list().part(found.start, found.end)
  for list in [StringList.load(taken.save()), taken] {
    expect list.size == 3 and list.iter().list() == ["car", "card", "care"]
    expect list.work_limit == 256 and list.stored_size() == 27
    expect list.get(2) == "care" and list.lookup_work(2) == 11 and list.get(3) is none
  }
}

test "a part is numbered from 0, and has parts of its own" {
  list = word_list()
  taken = list.part(1, 4)
  expect taken.iter().list() == ["card", "care", "cat"] and taken.stored_size() == 28
  for i, work in [6, 9, 12] { expect taken.lookup_work(i) == work }
  expect taken.prefix_range("cat") == IndexRange { start: 2, end: 3 }

  inner = taken.part(1, 3)
  expect inner.iter().list() == ["care", "cat"] and inner.stored_size() == 25
  expect list.size == 5 and list.stored_size() == 35
}

test "a part may be the whole list, or none of it" {
  expect word_list().part(0, 5).save() == word_list().save()

  index = each(2, 5)
  empty = word_list().part(index, index)
  expect empty.size == 0 and empty.is_sorted and empty.work_limit == 256
  expect empty.stored_size() == 0
}

test "an empty part of an unsorted list is searched, saved and loaded" {
  empty = StringList.new(["b", "a"], 64).part(1, 1)
  expect empty.is_sorted and empty.prefix_range("a") == IndexRange { start: 0, end: 0 }
  expect empty.save().size == 52

  loaded = StringList.load(empty.save())
  expect loaded.size == 0 and loaded.work_limit == 64
}

test "a range that isn't inside the list panics" {
  sim.allow_panics(2)
  text = word_list()
  symbols = SymbolList<u8>.new([[1], [2], [3], [4], [5]], 256)
  expect panic_of(() => text.part(0, 5).size + symbols.part(0, 5).size) is none

  (start, end) = each((3, 2), (-1, 2), (0, 6))
  expect panic_of(() => text.part(start, end).size) is not none
  expect panic_of(() => symbols.part(start, end).size) is not none
}

test "a part of a loaded list may share part of a character" {
  list = StringList.load(StringList.new(["b", "", "", "é", "è", "è"], 9).save())
  taken = list.part(3, 6)
  expect taken.iter().list() == ["é", "è", "è"] and not taken.is_sorted
  expect taken.work_limit == 9 and taken.stored_size() == 25
  for i, work in [4, 7, 9] { expect taken.lookup_work(i) == work }

  // This one's first entry was stored as half a character.
  expect list.part(4, 6).iter().list() == ["è", "è"] and list.part(4, 6).is_sorted
}

test "any part of any text is the list that a build makes" (entries: FewTexts, slack: u8) {
  limit = (entries.map(entry => entry.size).max() else 0) + 4 + slack / 8
  list = StringList.new(entries, limit)
  for start in 0..=entries.size {
    for end in start..=entries.size {
      taken = list.part(start, end)
      expect taken.size == end - start and taken.iter().list() == entries[start..end]
      expect taken.is_sorted == entries[start..end].is_sorted()
      expect taken.save() == StringList.new(entries[start..end], limit).save()
    }
  }
}

test "a part of a list of numbers" {
  built = SymbolList<i16>.new([[-1], [-1, 5], [0]], 64)
  for list in [SymbolList<i16>.load(built.save()), built] {
    taken = list.part(1, 3)
    expect taken.iter().list() == [[i16(-1), 5].list(), [i16(0)].list()]
    expect taken.work_limit == 64 and taken.stored_size() == 26
    expect taken.prefix_range([0]) == IndexRange { start: 1, end: 2 }
  }
}

test "a part of a list of Chars may start at an entry that shared part of one" {
  list = SymbolList<Char>.new([['a'], ['b'], ['b', 'c']], 64)
  expect list.stored_size() == 29 and list.lookup_work(2) == 13
  expect list.prefix_range(['b']) == IndexRange { start: 1, end: 3 }

  taken = list.part(1, 3)
  expect taken.stored_size() == 26 and taken.save().size == 70
  expect SymbolList<Char>.load(taken.save()).iter().list() == ["b".char_list(), "bc".char_list()]
}

test "a part of a list that can't be saved" {
  taken = SymbolList<Move>.new([[:left], [:left, :forward], [:right]], 64).part(1, 3)
  expect taken.iter().list() == [[Move.left, :forward].list(), [Move.right].list()]
  expect taken.work_limit == 64 and taken.stored_size() == 23
}

test "any part of any sequences is the list that a build makes" (entries: FewSequences, slack: u8) {
  limit = 2 * (entries.map(entry => entry.size).max() else 0) + 4 + slack / 8
  list = SymbolList<i16>.new(entries, limit)
  for start in 0..=entries.size {
    for end in start..=entries.size {
      taken = list.part(start, end)
      expect taken.size == end - start and taken.iter().list() == entries[start..end]
      expect taken.is_sorted == entries[start..end].is_sorted()
      expect taken.save() == SymbolList<i16>.new(entries[start..end], limit).save()
    }
  }
}
