import prefixlist { IndexRange, LimitTooLow, NotSorted, StringList }
import sim
import ./helpers { panic_of }

test "a list of words" {
  words = StringList.new(["car", "card", "care", "cat", "dog"], work_limit: 16)
  expect words.size == 5 and words.is_sorted and words.work_limit == 16
  expect words.get(2) == "care" and words.get(5) is none and words.get(-1) is none
  expect words.iter(3).list() == ["cat", "dog"]

  found = words.prefix_range("car")
  expect found == IndexRange { start: 0, end: 3 }
  expect words.iter_range(found.start, found.end).list() == ["car", "card", "care"]

  expect words.restart_points() == [0, 4] and words.stored_size() == 19 + 2 * 16
  expect words.lookup_work(3) == 14
}

test "empty and repeated entries keep their places" {
  entries = ["", "", "b", "b", "", "a", "a", ""]
  list = StringList.new(entries, each(3, 5, 100))
  for i, entry in entries { expect list.get(i) == entry }
  expect list.iter().count() == 8
}

test "neighbors may share part of a character" {
  // These two letters have the same first byte, and the two faces the same first three.
  list = StringList.new(["è", "é", "é😀", "é😁"], 100)
  expect list.iter().list() == ["è", "é", "é😀", "é😁"]
  expect list.lookup_work(3) == 4 + 3 + 6 + 3
  expect list.prefix_range("é") == IndexRange { start: 1, end: 4 }
}

test "the refusals" {
  expect StringList.new(["a", "été"], 6) fails LimitTooLow { index: 1, needed: 7 }
  expect StringList.new(["a", "B"], 6).prefix_range("a") fails NotSorted {}
}

test "a length of 128 takes a second byte, in work and in size" {
  entries = ["a".repeat(127), "a".repeat(128)]
  expect StringList.new(entries, 130) fails LimitTooLow { index: 1, needed: 131 }

  tight = StringList.new(entries, 131)
  expect tight.restart_points() == [0, 1] and tight.stored_size() == 292

  roomy = StringList.new(entries, 132)
  expect roomy.restart_points() == [0] and roomy.stored_size() == 148
  expect roomy.lookup_work(1) == 132
}

test "text is in order when its UTF-8 bytes are" {
  // In UTF-16, the last two would be the other way round.
  list = StringList.new(["Z", "a", "\u{ffff}", "\u{1f600}"], 64)
  expect list.is_sorted and list.stored_size() == 33
  expect list.prefix_range("\u{1f600}") == IndexRange { start: 3, end: 4 }
  expect list.prefix_range("z") == IndexRange { start: 2, end: 2 }
}

test "any text comes back exactly" (entries: List<Text>, slack: u8) {
  limit = (entries.map(entry => entry.size).max() else 0) + 4 + slack
  list = StringList.new(entries, limit)
  expect list.size == entries.size and list.iter().list() == entries
  for i, entry in entries {
    expect list.get(i) == entry and list.iter(i).list() == entries[i..]
  }
}

test "text that's been sorted can be searched" (unsorted: List<Text>, cut: u8, slack: u8) {
  entries = unsorted.sorted()
  limit = (entries.map(entry => entry.size).max() else 0) + 4 + slack
  list = StringList.new(entries, limit)
  for prefix in entries.map(entry => entry.first_bytes(cut % 4)) {
    found = list.prefix_range(prefix)
    expect list.iter_range(found.start, found.end).list()
      == entries.filter(entry => entry.starts_with(prefix))
  }
}

test "iterating outside the list panics, as a slice would" {
  sim.allow_panics(3)
  list = StringList.new(["a", "b"], 9)
  for (start, end) in [(0, 2), (2, 2)] {
    expect panic_of(() => list.iter_range(start, end).count()) is none
  }

  for (start, end) in [(-1, 1), (0, 3), (2, 1)] {
    expect panic_of(() => list.iter_range(start, end).count()) is not none
  }
}
