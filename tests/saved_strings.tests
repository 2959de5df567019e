import prefixlist { ByteList, IndexRange, NotSorted, StringList }
import ../core/model

fn word_entries() -> List<[u8]> { ["car", "card", "care", "cat", "dog"] }

fn saved_words() -> List<u8> {
  StringList.new(["car", "card", "care", "cat", "dog"], 256).save()
}

test "a list of words is saved and loaded" {
  bytes = saved_words()
  expect bytes.size <= 99 and bytes == model.saved("text", word_entries(), 256, [0])

  list = StringList.load(bytes)
  expect list.size == 5 and list.is_sorted and list.work_limit == 256
  expect list.stored_size() == 35 and list.restart_points() == [0]
  expect list.get(3) == "cat" and list.lookup_work(3) == 14
  expect list.prefix_range("car") == IndexRange { start: 0, end: 3 }
  expect list.save() == bytes
}

test "entries that are empty, repeated and out of order load as they were" {
  list = StringList.load(StringList.new(["b", "", "", "é", "è", "è"], 9).save())
  expect list.iter().list() == ["b", "", "", "é", "è", "è"]
  expect list.stored_size() == 48 and list.restart_points() == [0, 3]
  for i, work in [3, 5, 7, 4, 7, 9] { expect list.lookup_work(i) == work }
  expect list.prefix_range("b") fails NotSorted {}
}

test "an empty list loads" {
  list = StringList.load(StringList.new([], 0).save())
  expect list.size == 0 and list.is_sorted and list.work_limit == 0 and list.stored_size() == 0
}

test "any text loads as it was" (entries: List<Text>, slack: u8) {
  limit = (entries.map(entry => entry.size).max() else 0) + 4 + slack
  expect StringList.load(StringList.new(entries, limit).save()).iter().list() == entries
}

test "bytes that are cut short or added to are refused" {
  bytes = saved_words()
  for size in 0..8 {
    expect StringList.load(bytes[..size]) fails :not_a_saved_list
  }

  for size in 8..bytes.size { expect StringList.load(bytes[..size]) fails :invalid }
  for extra in 0..256 {
    expect StringList.load(concat([bytes, [u8(extra)]])) fails :invalid
  }
}

test "a change to any one byte is refused" {
  original = saved_words()
  for at in 0..original.size {
    for change in 1..256 {
      var bytes = copy original
      bytes[at] ^= u8(change)
      match at {
        0..=7 => { expect StringList.load(bytes) fails :not_a_saved_list }
        8..=11 => { expect StringList.load(bytes) fails :unknown_version(_) }
        else => { expect StringList.load(bytes) fails :invalid }
      }
    }
  }
}

test "other data isn't a saved list" {
  expect StringList.load(each("", "car card care cat dog")) fails :not_a_saved_list
}

test "a later version is refused, with its number" {
  var bytes = saved_words()
  bytes[11] += 1
  expect StringList.load(bytes) fails :unknown_version(2)
}

test "text and bytes are different kinds" {
  expect ByteList.load(saved_words()) fails :another_kind
  expect StringList.load(ByteList.new(word_entries(), 256).save()) fails :another_kind
}

test "a kind that isn't UTF-8 is another kind" {
  bytes = StringList.new(["a"], 64).save()
  expect bytes.size == 63 and bytes[44..48] == "text".bytes

  changed = model.with_checksum(concat([bytes[..44], [0xff, 0xff, 0xff, 0xff], bytes[48..59]]))
  expect StringList.load(changed) fails :another_kind
}

test "a lookup that's over the limit is invalid" {
  expect StringList.load(model.saved("text", word_entries(), 19, [0])).lookup_work(4) == 19
  expect StringList.load(model.saved("text", word_entries(), 18, [0])) fails :invalid
}

test "a placement that isn't the smallest is invalid" {
  expect StringList.load(model.saved("text", word_entries(), 256, [0, 4])) fails :invalid
}

test "an entry that shares less than it could is invalid" {
  records = [(0, "car"), (2, "rd"), (3, "e"), (2, "t"), (0, "dog")].flat_map(
    ((shared, ending)) => model.record(shared, ending)
  )
  expect StringList.load(model.framed("text", 256, 5, [0], records)) fails :invalid
}

test "an entry that isn't text is invalid" {
  // Each of these is a list of bytes, so only its text is at fault.
  records = model.record(0, "é") + each(
    model.record(1, "z"),
    model.record(1, ""),
    model.record(2, [0xa9]),
    model.record(0, [0xed, 0xa0, 0x80]),
  )
  expect ByteList.load(model.framed("bytes", 256, 2, [0], records)).size == 2
  expect StringList.load(model.framed("text", 256, 2, [0], records)) fails :invalid
}

test "a huge count or ending is refused at once" {
  bytes = each(
    model.framed("text", 1 << 56, 1 << 40, [0], model.record(0, "a")),
    model.framed("text", 1 << 56, 1, [0], [0, 0x80, 0x80, 0x80, 0x80, 0x80, 0x20, 'a']),
  )
  expect bytes.size < 100
  expect StringList.load(bytes) fails :invalid
}

test "either of two equally small placements loads, and is kept" {
  points: List<Size> = each([0, 1], [0, 2])
  bytes = model.saved("text", ["a", "b", "c"], 6, points)
  list = StringList.load(bytes)
  expect list.stored_size() == 41 and list.restart_points() == points and list.save() == bytes
}
