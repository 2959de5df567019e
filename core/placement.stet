// Chooses the restart points that make a list smallest within a work limit.
//
// Restarting only when the limit forces it isn't enough. A restart costs the bytes that its entry
// would have shared, so an earlier one, where little is shared, is often cheaper.

// The size of an entry's record when it's written in full, and as a change from the entry before.
pub data RecordSizes { full: Size, change: Size }

// An entry that could be the last restart point so far.
data Candidate {
  index: Size,
  // The least that restart points add to the size, if this entry is the last of them.
  added_size: Int,
  // A lookup that starts here does work equal to the total of all changes so far, less this.
  skipped_work: Int,
}

// Returns whether each entry is a restart point. Each one takes `overhead` bytes besides its
// record. It takes linear time, whatever the limit is.
pub fn choose_restarts(sizes: [RecordSizes], work_limit: Int, overhead: Size) -> List<Bool> {
  require sizes.all(size => size.full <= work_limit)

  // So a later restart point never makes a lookup harder than an earlier one does.
  require every i in 1..sizes.size { sizes[i].full <= sizes[i - 1].full + sizes[i].change }

  last_restarts = best_last_restarts(sizes, work_limit, overhead)
  var is_restart = List.filled(sizes.size, false), end = sizes.size
  while end > 0 {
    end = last_restarts[end - 1]
    is_restart[end] = true
  }

  is_restart
}

// For each entry, finds the last restart point of the smallest list that ends with that entry.
fn best_last_restarts(sizes: [RecordSizes], work_limit: Int, overhead: Size) -> List<Size> {
  var last_restarts = List<Size>(), total_changes = 0, least_added = 0

  // The candidates that are within the limit, oldest first. Each is cheaper than those after it,
  // since one that's both older and no cheaper than another is never needed.
  var window = Deque<Candidate>()
  for index, size in sizes {
    repeated = size.full - size.change
    candidate = Candidate {
      index,
      added_size: least_added + repeated + overhead,
      skipped_work: total_changes - repeated,
    }

    while not window.is_empty() and window[window.size - 1].added_size >= candidate.added_size {
      window.pop_back()
    }

    window.push_back(candidate)
    total_changes += size.change

    // This stops at the newest candidate at the latest, since every entry fits when it's in full.
    while total_changes - window[0].skipped_work > work_limit { window.pop_front() }

    last_restarts.push(window[0].index)
    least_added = window[0].added_size
  }

  last_restarts
}
