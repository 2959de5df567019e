// Chooses the restart points that make a list smallest within a work limit.
//
// Restarting only when the limit forces it isn't enough. A restart costs the bytes that its entry
// would have shared, so an earlier one, where little is shared, is often cheaper.

import ./limits { largest_size, max_items }

part proofs/placement

// The size of an entry's record when it's written in full, and as a change from the entry before.
pub data RecordSizes { full: Size, change: Size }

// The work of looking up entry i.
pub spec fn work(sizes: [RecordSizes], is_restart: [Bool], i: Int) -> Int {
  require 0 <= i < sizes.size, i < is_restart.size

  if i == 0 or is_restart[i] {
    sizes[i].full
  } else {
    work(sizes, is_restart, i - 1) + sizes[i].change
  }
}

// Whether every entry has a restart point to start from, and is within the limit.
pub spec fn respects(sizes: [RecordSizes], is_restart: [Bool], work_limit: Int) -> Bool {
  is_restart.size == sizes.size
    and (sizes.size == 0 or is_restart[0])
    and every i in 0..sizes.size { work(sizes, is_restart, i) <= work_limit }
}

// The size of the first `count` entries.
pub spec fn total_size(sizes: [RecordSizes], is_restart: [Bool], overhead: Int, count: Int) -> Int {
  require 0 <= count <= sizes.size, count <= is_restart.size

  if count == 0 { return 0 }
  total_size(sizes, is_restart, overhead, count - 1)
    + if is_restart[count - 1] { sizes[count - 1].full + overhead } else { sizes[count - 1].change }
}

// No record is larger in full than the one before it and the change from that. So a later restart
// point never makes a lookup harder than an earlier one does.
pub spec fn is_consistent(sizes: [RecordSizes]) -> Bool {
  every i in 1..sizes.size { sizes[i].full <= sizes[i - 1].full + sizes[i].change }
}

// An entry that could be the last restart point so far. Entries may borrow the same bytes, so a
// total over all of them needn't fit in an Int.
data Candidate {
  index: Size,
  // The least that restart points add to the size, if this entry is the last of them.
  added_size: i128,
  // A lookup that starts here does work equal to the total of all changes so far, less this.
  skipped_work: i128,
}

// Returns whether each entry is a restart point. Each one takes `overhead` bytes besides its
// record. It takes linear time, whatever the limit is. A caller that has no room for a list of all
// the sizes can give them to a Placer one at a time.
internal fn choose_restarts(sizes: [RecordSizes], work_limit: Int, overhead: Size) -> List<Bool> {
  proved require is_consistent(sizes), every size in sizes { size.full <= work_limit }

  claim respects(sizes, result, work_limit)
  claim every other: List<Bool> {
    if respects(sizes, other, work_limit) {
      total_size(sizes, result, overhead, sizes.size)
        <= total_size(sizes, other, overhead, sizes.size)
    }
  }

  claim terminates

  var placer = Placer.new(sizes.size, work_limit, overhead, proof_only(sizes))
  for index, size in sizes {
    invariant placer.is_at(sizes, work_limit, overhead, index)

    placer.add(size)
  }

  placer.best_restarts()
}

// More than a restart point can add to a list's size, or take from it. It adds its full record and
// the overhead, less the record that it replaces, and each of those is a Size.
const max_added_size = 4 * largest_size

// Works out the smallest size of a list, one entry at a time. It only keeps the entries that could
// still be the last restart point.
pub type Planner {
  work_limit: Int,
  overhead: Size,
  // The entries so far, their size if all were changes, and the least that restart points add.
  count: Size,
  total_changes: i128,
  least_added: i128,
  // The candidates that are within the limit, oldest first. Each is cheaper than those after it,
  // since one that's both older and no cheaper than another is never needed.
  window: Deque<Candidate>,
  // The whole list, and what's been worked out for each entry so far. These take no memory.
  sizes: ProofOnly<List<RecordSizes>>,
  last: ProofOnly<List<Size>>,
  least: ProofOnly<List<i128>>,
}
  claim is_consistent(@sizes) and is_solved(@sizes, @work_limit, @overhead, @last, @least, @count)
  claim @total_changes == changes(@sizes, @count) and @least_added == @least[@count]
  claim is_window(@sizes, @work_limit, @overhead, @least, @window.items(), @count, @total_changes)
  claim @count == 0 or (@window.size > 0 and @window[@window.size - 1].index == @count - 1)
  // This shows that the totals fit in an i128.
  claim every i in 0..=@count { -i * max_added_size <= @least[i] <= i * max_added_size }

// Whether it has been given the first `count` entries of this list.
pub spec fn Planner.is_at(
  self,
  sizes: [RecordSizes],
  work_limit: Int,
  overhead: Int,
  count: Int,
) -> Bool {
  @sizes == sizes and @work_limit == work_limit and @overhead == overhead and @count == count
}

// Whether these are the sizes of its next entry, and that entry is within the limit in full.
spec fn Planner.is_next(self, size: RecordSizes) -> Bool {
  @count < @sizes.size <= largest_size and size == @sizes[@count] and size.full <= @work_limit
}

internal fn Planner.new(
  work_limit: Int,
  overhead: Size,
  sizes: ProofOnly<List<RecordSizes>>,
) -> Planner {
  proved require is_consistent(sizes)

  claim result.is_at(sizes, work_limit, overhead, 0)

  Planner {
    work_limit,
    overhead,
    count: 0,
    total_changes: 0,
    least_added: 0,
    window: Deque(),
    sizes,
    last: proof_only([]),
    least: proof_only([0]),
  }
}

// Takes the next entry, and returns the last restart point of the smallest list that ends with it.
internal inline fn Planner.add(edit self, size: RecordSizes) -> Size {
  proved require @is_next(size)

  claim @is_at(old @sizes, old @work_limit, old @overhead, old @count + 1)
  claim @last == old @last + [result]
  claim never panics

  repeated = size.full - size.change
  candidate = Candidate {
    index: @count,
    added_size: @least_added + repeated + @overhead,
    skipped_work: @total_changes - repeated,
  }

  while not @window.is_empty() and @window[@window.size - 1].added_size >= candidate.added_size {
    invariant is_window(
      @sizes,
      @work_limit,
      @overhead,
      @least,
      @window.items(),
      @count,
      @total_changes,
    )
    invariant every j in 0..@count {
      if (@window.size == 0 or @window[@window.size - 1].index < j)
          and @total_changes - skipped(@sizes, j) <= @work_limit {
        candidate.added_size <= added(@sizes, @overhead, @least, j)
      }
    }

    @window.pop_back()
  }

  @window.push_back(candidate)
  @total_changes += size.change
  @count += 1

  // This stops at the newest candidate at the latest, since every entry fits when it's in full.
  while @total_changes - @window[0].skipped_work > @work_limit {
    invariant @window.size > 0 and @window[@window.size - 1].index == candidate.index
    invariant is_window(
      @sizes,
      @work_limit,
      @overhead,
      @least,
      @window.items(),
      @count,
      @total_changes,
    )

    proof skipped_grows(@sizes, @window[0].index)
    @window.pop_front()
  }

  @least_added = @window[0].added_size
  @last = proof_only(@last + [@window[0].index])
  @least = proof_only(@least + [@least_added])
  @window[0].index
}

// The size of the smallest list, once it has been given all of the entries.
internal fn Planner.least_size(self) -> i128 {
  proved require @count == @sizes.size <= max_items

  claim every other: List<Bool> {
    if respects(@sizes, other, @work_limit) {
      result <= total_size(@sizes, other, @overhead, @count)
    }
  } by {
    none_is_better(@sizes, @work_limit, @overhead, @last, @least, other, @count)
  }

  claim any best: List<Bool> {
    respects(@sizes, best, @work_limit) and result == total_size(@sizes, best, @overhead, @count)
  }

  spec best = traced(@last, @count)
  proof traced_is_best(@sizes, @work_limit, @overhead, @last, @least, best, @count)
  @total_changes + @least_added
}

// A Planner that can also say where the restart points go. That takes 8 bytes for each entry, so
// loading, which only needs the least size, uses a Planner alone.
pub type Placer {
  pub readonly planner: Planner,
  // What the planner answered for each entry so far.
  last_restarts: List<Size>,
}

// Whether it has been given the first `count` entries of this list, and has kept every answer.
// That last part isn't a claim of the type's, and `add` has no claims, since with them an importer
// can't show that taking a part returns. test/never_panics.sh checks this.
pub spec fn Placer.is_at(
  self,
  sizes: [RecordSizes],
  work_limit: Int,
  overhead: Int,
  count: Int,
) -> Bool {
  @planner.is_at(sizes, work_limit, overhead, count) and @last_restarts == @planner.last
}

// Sets aside room for `count` entries.
internal fn Placer.new(
  count: Size,
  work_limit: Int,
  overhead: Size,
  sizes: ProofOnly<List<RecordSizes>>,
) -> Placer {
  proved require is_consistent(sizes)

  claim result.is_at(sizes, work_limit, overhead, 0)

  var last_restarts = List<Size>()
  last_restarts.reserve_exact(count)
  Placer { planner: Planner.new(work_limit, overhead, sizes), last_restarts }
}

internal inline fn Placer.add(edit self, size: RecordSizes) {
  proved require @planner.is_next(size)

  @last_restarts.push(@planner.add(size))
}

// Whether each entry is a restart point of the smallest list, once it has been given all of them.
internal fn Placer.best_restarts(self) -> List<Bool> {
  proved require @planner.count == @planner.sizes.size and @last_restarts == @planner.last

  spec sizes = @planner.sizes
  spec limit = @planner.work_limit
  spec overhead = @planner.overhead
  claim respects(sizes, result, limit)
  claim every other: List<Bool> {
    if respects(sizes, other, limit) {
      total_size(sizes, result, overhead, sizes.size)
        <= total_size(sizes, other, overhead, sizes.size)
    }
  } by {
    none_is_better(sizes, limit, overhead, @planner.last, @planner.least, other, sizes.size)
  }

  claim never panics
  claim terminates

  count = @planner.count
  var is_restart = List.filled(count, false), end = count
  while end > 0 {
    decreases end
    invariant every i in 0..end { not is_restart[i] }
    invariant end == count or is_restart[end]
    invariant is_traced(is_restart, @last_restarts, end)

    end = @last_restarts[end - 1]
    is_restart[end] = true
  }

  proof traced_is_best(sizes, limit, overhead, @planner.last, @planner.least, is_restart, count)
  is_restart
}
