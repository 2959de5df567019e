// Takes part of a list as a list of its own.
//
// The part's records can't just be copied. Its first entry has to be in full, and that may change
// where all the other restart points are best placed. So one pass over the range plans the part,
// and a second writes it. Each has only one entry in full at a time.

part of byte_list

// A new list of the entries from `start` up to, but not including, `end`, with the same work limit.
pub fn ByteList.part(self, start: Int, end: Int) -> ByteList {
  require 0 <= start <= end <= @size

  claim result.entries == @entries[start..end] and result.work_limit == @work_limit
  claim never panics

  plan = plan_part(@iter_range(start, end))
  (records, restarts) = write_part(@iter_range(start, end), plan)
  ByteList {
    size: end - start,
    is_sorted: plan.is_sorted,
    work_limit: @work_limit,
    records,
    restarts,
    entries: proof_only(@entries[start..end]),
    is_restart: proof_only(plan.is_restart),
  }
}

// The smallest list of some entries.
data Plan { is_restart: List<Bool>, stored_size: Int, is_sorted: Bool }

fn plan_part(take run: Entries) -> Plan {
  spec entries = run.remaining()
  spec sizes = sizes_of(entries)
  size = run.end - run.index
  var planner = Planner.new(run.list.work_limit, restart_size, proof_only(sizes))
  var last_restarts = List<Size>(), is_sorted = true
  last_restarts.reserve_exact(size)
  for index in 0..size {
    change = run.next_change()

    // Whatever came before the first entry isn't in the part.
    shared = if index == 0 { 0 } else { change.shared }
    is_sorted = is_sorted and (index == 0 or change.is_in_order)
    last_restarts.push(planner.add(record_sizes(shared, run.decoder.entry().size)))
  }

  Plan {
    is_restart: planner.best_restarts(last_restarts),
    stored_size: Int(planner.least_size()),
    is_sorted,
  }
}

fn write_part(take run: Entries, plan: Plan) -> (List<u8>, List<Restart>) {
  // A list that grew and was then shrunk would be held twice.
  var records = List<u8>(), restarts = List<Restart>()
  restart_count = plan.is_restart.count(is_restart => is_restart)
  restarts.reserve_exact(restart_count)
  records.reserve_exact(plan.stored_size - restart_size * restart_count)

  for index, is_restart in plan.is_restart {
    change = run.next_change()
    if is_restart { restarts.push(Restart { index, offset: records.size }) }
    shared = if is_restart { 0 } else { change.shared }
    record.write(edit records, shared, run.decoder.entry()[shared..])
  }

  (records, restarts)
}

// How an entry stands to the one that was decoded before it. `shared` is all that they have in
// common, even if the entry is a restart point.
data Change { shared: Size, is_in_order: Bool }

// Decodes the next entry. It doesn't look at the bytes that the record keeps from the one before,
// since a short record may stand for a long entry.
inline fn Entries.next_change(edit self) -> Change {
  proved require @index < @end

  found = record.read(@list.records, @offset) else panic("every entry has a record")
  rest = compare(found.ending, @decoder.entry()[found.shared..])
  _ = @advance()
  Change { shared: found.shared + rest.matched, is_in_order: rest.position is not :before }
}
