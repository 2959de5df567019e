import prefixlist { ByteList }
import ../core/model { EntriesUpTo, Pieces, slices }

type FewLengths = List<u8> where it.size <= 7

fn loaded(bytes: [u8]) -> ByteList? {
  ByteList.load(bytes) catch _ { none }
}

test "a list saves as the README says, and loads as it was" (shapes: List<Pieces>, slack: u8) {
  unsorted = shapes.map(pieces => model.spelled(pieces))
  for entries in [copy unsorted, unsorted.sorted()] {
    limit = model.lowest_limit(slices(entries)) + slack
    built = ByteList.new(slices(entries), limit)
    bytes = built.save()
    expect bytes == model.saved("bytes", slices(entries), limit, built.restart_points())
    expect bytes.size <= built.stored_size() + 64

    list = ByteList.load(bytes)
    expect list.size == entries.size and list.iter().list() == entries and list.save() == bytes
    expect list.work_limit == limit and list.is_sorted == built.is_sorted
    expect list.restart_points() == built.restart_points()
    expect list.stored_size() == built.stored_size()
    for i, entry in entries {
      expect list.get(i) == entry and list.lookup_work(i) == built.lookup_work(i)
      if list.is_sorted { expect list.prefix_range(entry) == built.prefix_range(entry) }
    }
  }
}

test "a placement loads exactly if it's within the limit and none is smaller" (
  shapes: EntriesUpTo<7>,
  slack: i8,
) {
  owned = shapes.map(pieces => model.spelled(pieces))
  entries = slices(owned)
  limit = max(model.lowest_limit(entries) + slack / 4, 0)
  smallest = model.smallest_size(entries, limit)
  indexes = List<Size>.filled_by(entries.size, i => i)
  for bits in 0..1 << entries.size {
    points = indexes.filter(i => (bits >> i) % 2 == 1)
    bytes = model.saved("bytes", entries, limit, points)
    if (entries.is_empty() or points.has(0))
        and model.costs(entries, points).works.all(work => work <= limit)
        and model.costs(entries, points).size == smallest {
      list = ByteList.load(bytes)
      expect list.restart_points() == points and list.save() == bytes
    } else {
      expect ByteList.load(bytes) fails :invalid
    }
  }
}

test "of the placements that load, a build chooses the one that restarts latest" (
  lengths: FewLengths,
  slack: u8,
) {
  // Entries this short and alike often tie.
  owned = lengths.map(length => List.filled(length % 3, u8('a')))
  entries = slices(owned)
  limit = 4 + slack % 8
  indexes = List<Size>.filled_by(entries.size, i => i)
  loadable = List
    .filled_by(1 << entries.size, bits => indexes.filter(i => (bits >> i) % 2 == 1))
    .filter(points => loaded(model.saved("bytes", entries, limit, points)) is not none)

  expect ByteList.new(entries, limit).restart_points() == loadable.last()
}

test "changed bytes with a right checksum only load if they're some list's" (
  shapes: EntriesUpTo<7>,
  slack: u8,
) {
  owned = shapes.map(pieces => model.spelled(pieces).first_items(3).list())
  bytes = ByteList.new(slices(owned), 5 + slack % 8).save()
  for at in 12..bytes.size - 4 {
    for change in [1, 2, 0x80, 0xff] {
      var body = copy bytes[..bytes.size - 4]
      body[at] +%= u8(change)
      changed = model.with_checksum(body)
      list = loaded(changed) else continue

      entries = list.iter().list()
      costs = model.costs(slices(entries), list.restart_points())
      expect changed
        == model.saved("bytes", slices(entries), list.work_limit, list.restart_points())
      expect list.is_sorted == entries.is_sorted()
      expect costs.works.all(work => work <= list.work_limit)
      expect costs.size == ByteList.new(slices(entries), list.work_limit).stored_size()
    }
  }
}

test "the table has to be in order, with no repeats and nothing past the end" {
  records = model.records(["a", "b", "c"], [0, 1, 2])
  expect ByteList.load(model.framed("bytes", 3, 3, [0, 1, 2], records)).size == 3

  points: List<Size> = each([0, 2, 1], [0, 1, 1, 2], [0, 0, 1, 2], [0, 1, 2, 2], [0, 1, 2, 3])
  expect ByteList.load(model.framed("bytes", 3, 3, points, records)) fails :invalid
  expect ByteList.load(model.framed("bytes", 3, 0, [0], [])) fails :invalid
}

test "the count has to be the number of records" {
  records = model.records(["a", "b", ""], [0])
  expect ByteList.load(model.framed("bytes", 99, each(0, 2, 4), [0], records)) fails :invalid
}

test "a record has to be just what a build would write" {
  first = model.record(0, "ab")
  expect ByteList.load(model.framed("bytes", 99, 2, [0], first + model.record(2, "c"))).size == 2

  second = each(
    model.record(3, "c"),  // It shares more than there is.
    model.record(1, "bc"),
    concat([[0x82, 0, 1], "c"]),  // These two have a padded number.
    concat([[2, 0x81, 0], "c"]),
  )
  expect ByteList.load(model.framed("bytes", 99, 2, [0], first + second)) fails :invalid
}

test "a restart point has to be in full" {
  records = model.record(0, "ab") + model.record(2, "")
  expect ByteList.load(model.framed("bytes", 4, 2, [0, 1], records)) fails :invalid
}
