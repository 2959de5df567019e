import ./model { EntriesUpTo, Pieces, slices }

test "an empty list has no entries, and takes no room" {
  list = ByteList.new([], 0)
  expect list.size == 0 and list.stored_size() == 0 and list.get(0) is none
}

test "a small list, worked by hand" {
  list = ByteList.new(["car", "card", "card", "", "cat"], 10)
  expect list.records == concat([[0, 3], "car", [3, 1], "d", [4, 0], [0, 0], [0, 3], "cat"])
  expect list.restart_points() == [0, 3]
  expect list.stored_size() == 17 + 2 * 16
  expect list.lookup_work(2) == 10 and list.lookup_work(4) == 7
}

test "there's nothing outside the list" {
  list = ByteList.new(["a", "b"], 10)
  index = each(Int.min_value(), -1, 2, Int.max_value())
  expect list.get(index) is none and list.lookup_work(index) is none
}

test "a limit that's too low is refused, with the one that would do" {
  expect ByteList.new(["abc", "abcde", "vwxyz"], 4) fails LimitTooLow { index: 1, needed: 7 }
  expect ByteList.new([""], 1) fails LimitTooLow { index: 0, needed: 2 }
  expect "{LimitTooLow { index: 1, needed: 7 }}" == "entry 1 needs a work limit of at least 7"
}

test "the highest limit needs one restart point" {
  expect ByteList.new(["a", "b", "", "c"], 1 << 56).restart_points() == [0]
}

test "a list tells the limit that it was given, and not the work that it needs" {
  work_limit = each(3, 256, 1 << 56)
  expect ByteList.new(["a"], work_limit).work_limit == work_limit
}

test "every entry comes back, within the limit" (shapes: List<Pieces>, slack: u8) {
  owned = shapes.map(pieces => model.spelled(pieces))
  entries = slices(owned)
  limit = model.lowest_limit(entries) + slack
  list = ByteList.new(entries, limit)
  costs = model.costs(entries, list.restart_points())
  expect list.size == entries.size and list.stored_size() == costs.size
  for i, entry in owned {
    expect list.get(i) == entry
    expect list.lookup_work(i) == costs.works[i] and costs.works[i] <= limit
  }
}

test "it's the smallest list, and is refused only if there's none" (
  shapes: EntriesUpTo<8>,
  slack: i8,
) {
  owned = shapes.map(pieces => model.spelled(pieces))
  entries = slices(owned)
  lowest = model.lowest_limit(entries)
  limit = max(lowest + slack, 0)
  if model.smallest_size(entries, limit) is some(smallest) {
    expect ByteList.new(entries, limit).stored_size() == smallest
  } else {
    index = try entries.find_where(entry => model.full_size(entry) == lowest)
    _ = ByteList.new(entries, limit) catch refusal {
      expect refusal == LimitTooLow { index, needed: lowest }
      return
    }

    panic("the list wasn't refused")
  }
}

test "iterating gives every run of entries, in order" (shapes: EntriesUpTo<8>, slack: u8) {
  owned = shapes.map(pieces => model.spelled(pieces))
  list = ByteList.new(slices(owned), model.lowest_limit(slices(owned)) + slack)
  expect list.iter().list() == owned
  for start in 0..=owned.size {
    expect list.iter(start).list() == owned[start..]
    for end in start..=owned.size {
      expect list.iter_range(start, end).list() == owned[start..end]
    }
  }
}

test "an iterator that has ended stays ended" {
  list = ByteList.new(["a", "b", "c"], 10)
  var entries = list.iter_range(1, 2)
  expect entries.next() == copy "b".bytes
  expect entries.next() is none and entries.next() is none
}

test "a search, worked by hand" {
  list = ByteList.new(["", "car", "car", "card", "cat", "dog"], each(6, 12, 100))
  expect list.prefix_range("") == IndexRange { start: 0, end: 6 }
  expect list.prefix_range("car") == IndexRange { start: 1, end: 4 }
  expect list.prefix_range("dog") == IndexRange { start: 5, end: 6 }
  expect list.prefix_range("cards") == IndexRange { start: 4, end: 4 }
  expect list.prefix_range("e") == IndexRange { start: 6, end: 6 }
}

test "a prefix may be all of the highest byte" {
  list = ByteList.new([[0xfe], [0xff], [0xff, 0xff]], 4)
  expect list.restart_points() == [0, 1, 2]
  expect list.prefix_range([0xff]) == IndexRange { start: 1, end: 3 }
  expect list.prefix_range([0xff, 0xff]) == IndexRange { start: 2, end: 3 }
  expect list.prefix_range([0xff, 0xff, 0xff]) == IndexRange { start: 3, end: 3 }
}

test "an empty list can be searched" {
  expect ByteList.new([], 0).prefix_range(each("", "a")) == IndexRange { start: 0, end: 0 }
}

test "a search finds the entries with the prefix, and no others" (
  shapes: List<Pieces>,
  other: Pieces,
  slack: u8,
) {
  owned = shapes.map(pieces => model.spelled(pieces)).sorted()
  list = ByteList.new(slices(owned), model.lowest_limit(slices(owned)) + slack)
  for pieces in shapes + [other] {
    prefix = model.spelled(pieces)
    range = list.prefix_range(prefix)
    expect range.start == owned.count(entry => entry < prefix)
    for i, entry in owned {
      expect entry.starts_with(prefix) == (range.start <= i < range.end)
    }
  }
}

test "a search is refused exactly if the entries weren't sorted" (shapes: EntriesUpTo<8>) {
  owned = shapes.map(pieces => model.spelled(pieces))
  list = ByteList.new(slices(owned), 1000)
  expect list.is_sorted == (owned == owned.sorted())
  if list.is_sorted {
    expect list.prefix_range("") == IndexRange { start: 0, end: owned.size }
  } else {
    expect list.prefix_range("") fails NotSorted {}
  }
}

test "an entry that follows a longer one that it begins isn't sorted" {
  expect ByteList.new(["a", "ab", "a"], each(4, 100)).prefix_range("a") fails NotSorted {}
  expect "{NotSorted {}}" == "the list can't be searched, since its entries aren't sorted"
}
