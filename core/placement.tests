fn sizes_of(pairs: [(Size, Size)]) -> List<RecordSizes> {
  pairs.map(((full, change)) => RecordSizes { full, change })
}

// The size of a placement, or none if it leaves a lookup over the limit or with nowhere to start.
fn size_within_limit(sizes: [RecordSizes], is_restart: [Bool], limit: Int, overhead: Int) -> Int? {
  if is_restart.first() == false { return none }
  var total = 0, work = 0
  for i, size in sizes {
    work = if is_restart[i] { size.full } else { work + size.change }
    total += if is_restart[i] { size.full + overhead } else { size.change }
    if work > limit { return none }
  }

  total
}

test "no entries need no restart points" { expect choose_restarts([], 0, 16).is_empty() }

test "a lookup may use the whole limit, and no more" {
  sizes = sizes_of([(5, 5), (6, 3), (7, 3)])
  expect choose_restarts(sizes, 11, 16) == [true, false, false]
  expect choose_restarts(sizes, 10, 16) == [true, true, false]
  expect choose_restarts(sizes, 7, 16) == [true, true, true]
}

test "it restarts before it has to, where that's cheaper" {
  // The last entry is the first that's over the limit, but the one before it shares nothing.
  sizes = sizes_of([(10, 10), (10, 3), (10, 10), (10, 3)])
  expect choose_restarts(sizes, 24, 16) == [true, false, true, false]
}

test "the totals may be too large for an Int" {
  sizes = List.filled(300, RecordSizes { full: 1 << 56, change: 1 << 56 })
  expect choose_restarts(sizes, 1 << 56, 16) == List.filled(300, true)
}

type Small = Int where 0 <= it <= 12
type Shapes = List<(Small, Small)> where it.size <= 10

test "no placement is smaller" (shapes: Shapes, slack: Small, overhead: Small) {
  var sizes = List<RecordSizes>(), length = 0
  for (wanted, ending) in shapes {
    length = min(wanted, length) + ending
    sizes.push(RecordSizes { full: 2 + length, change: 2 + ending })
  }

  limit = (sizes.map(size => size.full).max() else 0) + slack
  smallest = List
    .filled_by(1 << sizes.size, bits => bits)
    .map(bits => List.filled_by(sizes.size, i => (bits >> i) % 2 == 1))
    .filter_map(placement => size_within_limit(sizes, placement, limit, overhead))
    .min()

  chosen = choose_restarts(sizes, limit, overhead)
  expect smallest is not none and size_within_limit(sizes, chosen, limit, overhead) == smallest

  var placer = Placer.new(sizes.size, limit, overhead, proof_only(sizes))
  for size in sizes { placer.add(size) }
  expect Int(placer.planner.least_size()) == smallest and placer.best_restarts() == chosen
}
