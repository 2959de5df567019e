// The proofs only count decoding. This catches other work that grows with the list, such as a scan
// of the restart points. That would take some 10^11 steps here, where each case takes about 10^8.
import prefixlist { LimitTooLow, NotSorted, StringList }
import tasks

const count = 500_000

// The script fails if `work` is stopped, or if it doesn't return `count`.
fn check(name: Str, work: concurrent fn() -> Int fails LimitTooLow | NotSorted) {
  Console.print(name)
  total = tasks.isolated(limits: tasks.Limits { cpu: :total(20s) }, () => work())
  if total != count { panic("the total is wrong") }
}

fn main() {
  entries = List.filled_by(count, number => number.zero_pad(6))

  // Any earlier entry is within this limit, so any could be the last restart point.
  check("building", () => StringList.new(entries, 1 << 56).size)

  // At this limit, every entry is a restart point.
  list = StringList.new(entries, 8)
  if list.restart_points().size != count { panic("there are too few restart points") }

  indexes = List.filled_by(count, index => index)
  check("lookups", () => indexes.count(index => list.get(index) == entries[index]))
  check("iterations", () => indexes.count(index => list.iter(index).first() == entries[index]))
  check("searches", () => {
    var total = 0
    for entry in entries {
      found = list.prefix_range(entry)
      total += found.end - found.start
    }

    total
  })
}
