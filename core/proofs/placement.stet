part of placement

// `least[n]` is the least that restart points can add to the size of the first n entries, and
// `last[n - 1]` is the last restart point of a placement that adds just that.

// The size of the first `count` entries, if all were changes.
spec fn changes(sizes: [RecordSizes], count: Int) -> Int {
  require 0 <= count <= sizes.size

  claim 0 <= result <= count * largest_size

  if count == 0 { 0 } else { changes(sizes, count - 1) + sizes[count - 1].change }
}

// A Candidate's `skipped_work`.
spec fn skipped(sizes: [RecordSizes], j: Int) -> Int {
  require 0 <= j < sizes.size

  changes(sizes, j) - (sizes[j].full - sizes[j].change)
}

// A Candidate's `added_size`.
spec fn added(sizes: [RecordSizes], overhead: Int, least: [Int], j: Int) -> Int {
  require 0 <= j < sizes.size, j < least.size

  least[j] + sizes[j].full - sizes[j].change + overhead
}

// For each of the first `count` entries, `last` has the cheapest restart point within the limit.
spec fn is_solved(
  sizes: [RecordSizes],
  limit: Int,
  overhead: Int,
  last: [Size],
  least: [Int],
  count: Int,
) -> Bool {
  0 <= count <= sizes.size
    and last.size == count
    and least.size == count + 1
    and least[0] == 0
    and (every i in 0..count {
      last[i] <= i
        and changes(sizes, i + 1) - skipped(sizes, last[i]) <= limit
        and least[i + 1] == added(sizes, overhead, least, last[i])
    })
    and every i in 0..count {
      every j in 0..=i {
        if changes(sizes, i + 1) - skipped(sizes, j) <= limit {
          least[i + 1] <= added(sizes, overhead, least, j)
        }
      }
    }
}

// Each candidate is the cheapest entry within the limit that comes after the candidate before it.
spec fn is_window(
  sizes: [RecordSizes],
  limit: Int,
  overhead: Int,
  least: [Int],
  window: [Candidate],
  count: Int,
  total_changes: Int,
) -> Bool {
  0 <= count <= sizes.size
    and count <= least.size
    and (every k in 0..window.size {
      window[k].index < count
        and window[k].added_size == added(sizes, overhead, least, window[k].index)
        and window[k].skipped_work == skipped(sizes, window[k].index)
    })
    and (every k in 0..window.size {
      every l in 0..k { window[l].added_size <= window[k].added_size }
    })
    and every k in 0..window.size {
      every j in 0..count {
        if (k == 0 or window[k - 1].index < j) and total_changes - skipped(sizes, j) <= limit {
          window[k].added_size <= added(sizes, overhead, least, j)
        }
      }
    }
}

proof fn skipped_grows(sizes: [RecordSizes], i: Int) {
  require is_consistent(sizes), 0 <= i < sizes.size

  claim every j in 0..=i { skipped(sizes, j) <= skipped(sizes, i) }

  if i > 0 { skipped_grows(sizes, i - 1) }
}

// From `start` on, each run of entries begins at the restart point that `last` gives for its end.
spec fn is_traced(is_restart: [Bool], last: [Size], start: Int) -> Bool {
  0 <= start and is_restart.size == last.size and every i in start..last.size {
    if i + 1 == last.size or is_restart[i + 1] {
      start <= last[i] <= i
        and is_restart[last[i]]
        and every k in last[i] + 1..=i { not is_restart[k] }
    }
  }
}

// The placement that `last` gives for the first `count` entries.
spec fn traced(last: [Size], count: Int) -> [Bool] {
  require 0 <= count <= last.size, every i in 0..last.size { last[i] <= i }
  decreases count

  claim result.size == count and is_traced(result, last[..count], 0) and (count == 0 or result[0])

  if count == 0 { return [] }
  traced(last, last[count - 1]) + range_list(last[count - 1], count).map(i => i == last[count - 1])
}

// The work and the size of a run from the restart point j to entry i.
proof fn run_costs(sizes: [RecordSizes], is_restart: [Bool], overhead: Int, j: Int, i: Int) {
  require 0 <= j <= i < sizes.size, is_restart.size == sizes.size, is_restart[j]
  require every k in j + 1..=i { not is_restart[k] }

  claim work(sizes, is_restart, i) == changes(sizes, i + 1) - skipped(sizes, j)
  claim every k in j..=i { work(sizes, is_restart, k) <= work(sizes, is_restart, i) }
  claim total_size(sizes, is_restart, overhead, i + 1)
    == total_size(sizes, is_restart, overhead, j) + overhead + work(sizes, is_restart, i)

  if i > j { run_costs(sizes, is_restart, overhead, j, i - 1) }
}

proof fn traced_is_best(
  sizes: [RecordSizes],
  limit: Int,
  overhead: Int,
  last: [Size],
  least: [Int],
  is_restart: [Bool],
  count: Int,
) {
  require is_solved(sizes, limit, overhead, last, least, sizes.size), is_traced(is_restart, last, 0)
  require 0 <= count <= sizes.size, count == sizes.size or is_restart[count]
  decreases count

  claim every i in 0..count { work(sizes, is_restart, i) <= limit }
  claim total_size(sizes, is_restart, overhead, count) == changes(sizes, count) + least[count]

  if count > 0 {
    run_costs(sizes, is_restart, overhead, last[count - 1], count - 1)
    traced_is_best(sizes, limit, overhead, last, least, is_restart, last[count - 1])
  }
}

// The restart point that a lookup of entry i starts from.
spec fn restart_for(is_restart: [Bool], i: Int) -> Int {
  require 0 <= i < is_restart.size

  claim 0 <= result <= i and (result == 0 or is_restart[result])
  claim every k in result + 1..=i { not is_restart[k] }

  if i == 0 or is_restart[i] { i } else { restart_for(is_restart, i - 1) }
}

proof fn none_is_better(
  sizes: [RecordSizes],
  limit: Int,
  overhead: Int,
  last: [Size],
  least: [Int],
  other: [Bool],
  count: Int,
) {
  require is_solved(sizes, limit, overhead, last, least, sizes.size), respects(sizes, other, limit)
  require 0 <= count <= sizes.size
  decreases count

  claim total_size(sizes, other, overhead, count) >= changes(sizes, count) + least[count]

  if count > 0 {
    run_costs(sizes, other, overhead, restart_for(other, count - 1), count - 1)
    none_is_better(sizes, limit, overhead, last, least, other, restart_for(other, count - 1))
  }
}
