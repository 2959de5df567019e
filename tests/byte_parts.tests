import prefixlist { ByteList, IndexRange, NotSorted }
import sim
import ../core/model { EntriesUpTo, slices }
import ./helpers { panic_of }

test "a part of a loaded list of bytes" {
  list = ByteList.load(ByteList.new(["b", "", "", "é", "è", "è"], 9).save())
  taken = list.part(3, 6)
  expect taken.iter().list() == [copy "é".bytes, copy "è".bytes, copy "è".bytes]
  expect taken.work_limit == 9 and taken.stored_size() == 25
  for i, work in [4, 7, 9] { expect taken.lookup_work(i) == work }
}

test "a part has its range's entries, in the smallest list" (shapes: EntriesUpTo<6>, slack: u8) {
  owned = shapes.map(pieces => model.spelled(pieces))
  limit = model.lowest_limit(slices(owned)) + slack / 4
  list = ByteList.new(slices(owned), limit)
  bytes = list.save()
  for start in 0..=owned.size {
    for end in start..=owned.size {
      entries = slices(owned[start..end])
      taken = list.part(start, end)
      expect taken.iter().list() == owned[start..end] and taken.work_limit == limit
      expect taken.is_sorted == entries.is_sorted()
      expect taken.stored_size() == model.smallest_size(entries, limit)
      for i, work in model.costs(entries, taken.restart_points()).works {
        expect taken.lookup_work(i) == work and work <= limit
      }
    }
  }

  expect list.save() == bytes
}

test "a part, and a part of that, save as a build would" (shapes: EntriesUpTo<14>, slack: u8) {
  unsorted = shapes.map(pieces => model.spelled(pieces))
  for entries in [copy unsorted, unsorted.sorted()] {
    limit = model.lowest_limit(slices(entries)) + slack / 4
    list = ByteList.new(slices(entries), limit)
    for start in 0..=entries.size {
      rest = list.part(start, entries.size)
      for end in start..=entries.size {
        built = ByteList.new(slices(entries[start..end]), limit)
        for taken in [list.part(start, end), rest.part(0, end - start)] {
          expect taken.save() == built.save() and taken.is_sorted == built.is_sorted
        }
      }
    }
  }
}

test "a part places its own restart points" {
  list = ByteList.new(["aaa", "aab", "aac", "aad", "aae", "aaf"], 11)
  expect list.restart_points() == [0, 3]
  expect list.part(2, 5).restart_points() == [0]
  expect list.part(1, 6).restart_points() == [0, 3]
}

test "a part can be searched exactly if its own entries are sorted" {
  // At the lowest limit, every entry is a restart point.
  list = ByteList.new(["ac", "aa", "ab", "ab", "a"], each(4, 100))
  expect list.part(1, 4).prefix_range("ab") == IndexRange { start: 1, end: 3 }
  expect list.part(0, 2).prefix_range("ab") fails NotSorted {}
  expect list.part(1, 5).prefix_range("ab") fails NotSorted {}
}

test "a part has a build's placement, even if its list was loaded with another" {
  entries: List<[u8]> = ["", "", ""]
  list = ByteList.load(model.saved("bytes", entries, 4, [0, 1]))
  expect list.part(0, 3).save() == model.saved("bytes", entries, 4, [0, 2])
  expect list.restart_points() == [0, 1]
}

test "an empty list has an empty part" {
  expect ByteList.new([], 0).part(0, 0).save() == ByteList.new([], 0).save()
}

test "a range that isn't inside the list panics" {
  sim.allow_panics(1)
  list = ByteList.new(["a", "b"], 9)
  (start, end) = each((2, 1), (-1, 1), (0, 3), (3, 3), (-1, -1), (Int.min_value(), Int.max_value()))
  expect panic_of(() => list.part(start, end).size) is not none
  expect panic_of(() => list.part(0, 2).size) is none
}
