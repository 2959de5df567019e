// The proofs only count decoding and comparing. This catches other work that grows with the list or
// with its entries. Each case takes about 10^8 steps.
import prefixlist { LimitTooLow, NotSorted, StringList }
import tasks

const count = 500_000

// The script fails if `work` is stopped, or if it doesn't return `expected`.
fn check(name: Str, expected: Int, work: concurrent fn() -> Int fails LimitTooLow | NotSorted) {
  Console.print(name)
  total = tasks.isolated(limits: tasks.Limits { cpu: :total(20s) }, () => work())
  if total != expected { panic("the total is wrong") }
}

// A scan of the restart points would take some 10^11 steps.
fn check_long_list() {
  entries = List.filled_by(count, number => number.zero_pad(6))

  // Any earlier entry is within this limit, so any could be the last restart point.
  check("building", count, () => StringList.new(entries, 1 << 56).size)

  // At this limit, every entry is a restart point.
  list = StringList.new(entries, 8)
  if list.restart_points().size != count { panic("there are too few restart points") }

  indexes = List.filled_by(count, index => index)
  check("lookups", count, () => indexes.count(index => list.get(index) == entries[index]))
  check(
    "iterations",
    count,
    () => indexes.count(index => list.iter(index).first() == entries[index]),
  )
  check("searches", count, () => {
    var total = 0
    for entry in entries {
      found = list.prefix_range(entry)
      total += found.end - found.start
    }

    total
  })
}

// A record of 4 bytes repeats an entry of 100,000. Going through the whole of each entry would take
// some 10^12 steps.
fn check_long_entries() {
  entry = "a".repeat(100_000)
  list = StringList.new(List.filled(20_000, entry[..]), 200_000)
  check("searches among long entries", 1000 * list.size, () => {
    var total = 0
    for _ in 0..1000 { total += list.prefix_range(entry).end }
    total
  })
}

fn main() {
  check_long_list()
  check_long_entries()
}
