// The proofs only count decoding and comparing. This catches other work that grows with the list or
// with its entries. Each case takes about 10^8 steps.
import crc
import leb128
import prefixlist { LimitTooLow, LoadError, NotSorted, StringList, SymbolList }
import tasks

const count = 500_000

// The script fails if `work` is stopped, or if it doesn't return `expected`.
fn check(
  name: Str,
  expected: Int,
  work: concurrent fn() -> Int fails LimitTooLow | LoadError | NotSorted,
) {
  Console.print(name)
  total = tasks.isolated(limits: tasks.Limits { cpu: :total(20s) }, () => work())
  if total != expected { panic("the total is wrong") }
}

// A scan of the restart points would take some 10^11 steps.
fn check_long_list() {
  entries = List.filled_by(count, number => number.zero_pad(6))

  // Any earlier entry is within this limit, so any could be the last restart point.
  check("building", count, () => StringList.new(entries, 1 << 56).size)

  // At this limit, every entry is a restart point.
  list = StringList.new(entries, 8)
  if list.restart_points().size != count { panic("there are too few restart points") }

  check("saving and loading", count, () => StringList.load(list.save()).size)

  indexes = List.filled_by(count, index => index)
  check("lookups", count, () => indexes.count(index => list.get(index) == entries[index]))
  check(
    "iterations",
    count,
    () => indexes.count(index => list.iter(index).first() == entries[index]),
  )
  check(
    "parts",
    count,
    () => indexes.count(index => list.part(index, index + 1).get(0) == entries[index]),
  )
  check("searches", count, () => {
    var total = 0
    for entry in entries {
      found = list.prefix_range(entry)
      total += found.end - found.start
    }

    total
  })
}

// A record of 4 bytes repeats an entry of 100,000. Going through the whole of each entry would take
// some 10^12 steps.
fn check_long_entries() {
  entry = "a".repeat(100_000)
  list = StringList.new(List.filled(20_000, entry[..]), 200_000)
  check("searches among long entries", 1000 * list.size, () => {
    var total = 0
    for _ in 0..1000 { total += list.prefix_range(entry).end }
    total
  })
}

// These entries are 2 GB in full.
fn check_loading_repeats() {
  entry = "a".repeat(100_000)
  built = StringList.new(List.filled(20_000, entry[..]), 1_000_000)
  bytes = built.save()
  if built.stored_size() != 180_016 or bytes.size > 180_080 { panic("the size is wrong") }

  limits = tasks.Limits { cpu: :total(50ms), memory: 1 << 20 }
  list = tasks.isolated(limits: limits, () => StringList.load(bytes))
  if list.get(19_999) != entry or list.lookup_work(19_999) != 180_000 {
    panic("the last entry is wrong")
  }
}

// This part is 1 GB in full.
fn check_part_of_repeats() {
  entry = "a".repeat(100_000)
  list = StringList.new(List.filled(20_000, entry[..]), 1_000_000)
  limits = tasks.Limits { cpu: :total(50ms), memory: 2_000_000 }
  taken = tasks.isolated(limits: limits, () => list.part(5_000, 15_000))
  if taken.size != 10_000 or taken.stored_size() != 140_016 { panic("the size is wrong") }
  if taken.get(9_999) != entry or taken.lookup_work(9_999) != 140_000 {
    panic("the last entry is wrong")
  }
}

// The saved form of entries that each add `ending` to the one before. They're over 10^12 bytes in
// full, so they couldn't be given to a build.
fn growing_entries(kind: Str, ending: [u8], size: Size) -> List<u8> {
  var bytes = concat(["PFXLIST\n", [0, 0, 0, 1]])
  for number in [kind.size, 1 << 56, size, 1] { bytes.put_be64(u64(number)) }
  bytes.extend(kind)
  bytes.put_be64(0)
  for index in 0..size {
    leb128.put(edit bytes, u64(index * ending.size))
    leb128.put(edit bytes, u64(ending.size))
    bytes.extend(ending)
  }

  bytes.put_be32(crc.crc32(0, bytes))
  bytes
}

fn check_loading_growing_entries() {
  size = 2_000_000
  text = growing_entries("text", "é", size)
  check("text that keeps growing", text.size, () => StringList.load(text).save().size)
  chars = growing_entries("Char", [0, 0, 'a'], size)
  check("symbols that keep growing", chars.size, () => SymbolList<Char>.load(chars).save().size)
}

fn check_parts_of_growing_entries() {
  size = 2_000_000
  text = StringList.load(growing_entries("text", "é", size))
  check("a part of text that keeps growing", size - 9, () => text.part(9, size).size)
  chars = SymbolList<Char>.load(growing_entries("Char", [0, 0, 'a'], size))
  check("a part of symbols that keep growing", size - 9, () => chars.part(9, size).size)
}

fn main() {
  check_long_list()
  check_long_entries()
  check_loading_repeats()
  check_loading_growing_entries()
  check_part_of_repeats()
  check_parts_of_growing_entries()
}
