part of byte_list

// Any contents at all stand for some entries and some placement, which these definitions give.
// Loading then checks that a list of those would be saved as the same contents.

spec fn is_table(points: [Size], size: Int) -> Bool {
  (size == 0 or (points.size > 0 and points[0] == 0)) and every r in 0..points.size {
    points[r] < size and every q in 0..r { points[q] < points[r] }
  }
}

spec fn placement_of(points: [Size], size: Int) -> [Bool] {
  range_list(0, size).map(i => any point in points { point == i })
}

// Where record i starts, or the end if one before it isn't whole.
spec fn start_in(records: [u8], i: Int) -> Int {
  claim 0 <= result <= records.size

  if i <= 0 {
    0
  } else {
    record.parse(records, start_in(records, i - 1))?.end else records.size
  }
}

// What the record at `start` says that its entry is. It's empty if that makes no sense.
spec fn entry_after(previous: [u8], records: [u8], start: Int) -> [u8] {
  parsed = record.parse(records, start) else return []
  if parsed.shared <= previous.size { previous[..parsed.shared] + parsed.ending } else { [] }
}

spec fn entry_in(records: [u8], i: Int) -> [u8] {
  decreases i + 1

  claim result.size <= start_in(records, i + 1)

  if i < 0 {
    []
  } else {
    entry_after(entry_in(records, i - 1), records, start_in(records, i))
  }
}

spec fn entries_in(records: [u8], count: Int) -> [[u8]] {
  range_list(0, count).map(i => entry_in(records, i))
}

proof fn entries_read_back(list: ByteList, count: Int) {
  require 0 <= count <= list.size

  claim start_in(list.records, count) == list.offset(count)
  claim every i in 0..count { entry_in(list.records, i) == list.entries[i] }

  if count > 0 {
    entries_read_back(list, count - 1)
    is_readable(list, count - 1)
  }
}

proof fn contents_read_back(list: ByteList) {
  claim entries_in(list.records, list.size) == list.entries
  claim placement_of(indexes_of(list.restarts), list.size) == list.is_restart
  claim is_table(indexes_of(list.restarts), list.size)

  entries_read_back(list, list.size)
  prove every i in 0..list.size {
    list.is_restart[i] == any restart in list.restarts { restart.index == i }
  } by {
    is_listed(list, i, list.restarts.size - 1)
  }
}
