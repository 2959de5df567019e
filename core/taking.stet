// Takes part of a list as a list of its own.
//
// The part's records can't just be copied. Its first entry has to be in full, and that may change
// where all the other restart points are best placed. So one pass over the range plans the part,
// and a second writes it. Each has only one entry in full at a time.

part of byte_list

// A new list of the entries from `start` up to, but not including, `end`, with the same work limit.
pub fn ByteList.part(self, start: Int, end: Int) -> ByteList {
  require 0 <= start <= end <= @size

  claim result.entries == @entries[start..end] and result.work_limit == @work_limit

  // Its size and the work don't depend on the entries' full size, or on the rest of the list.
  claim result.stored_size() <= @reach(start, end) + restart_size
  claim decoded_bytes() <= 2 * @reach(start, end) and compared_bytes() <= 2 * @reach(start, end)
  claim never uses record.read except [Decoder.advance, Entries.next_change]
  claim never panics

  plan = @plan_part(start, end)
  proof best_is_no_larger(self, start, end, plan.is_restart)
  Writer { records, restarts } = take @write_part(start, end, plan)
  ByteList {
    size: end - start,
    is_sorted: plan.is_sorted,
    work_limit: @work_limit,
    records,
    restarts,
    entries: proof_only(@entries[start..end]),
    is_restart: proof_only(plan.is_restart),
  }
}

// The smallest list of some entries.
data Plan { is_restart: List<Bool>, stored_size: Size, is_sorted: Bool }

// A build gives `choose_restarts` a list of every record's sizes. That would take another 16 bytes
// for each entry, so this places each one as it's decoded.
fn ByteList.plan_part(self, start: Size, end: Size) -> Plan {
  proved require start <= end <= @size

  spec entries = @entries[start..end]
  claim respects(entries, result.is_restart, @work_limit)
  claim is_smallest(entries, result.is_restart, @work_limit)
  claim result.stored_size == total_size(entries, result.is_restart, entries.size)
  claim result.is_sorted == is_in_order(entries)
  claim decoded_bytes() <= @reach(start, end)
  claim compared_bytes() <= decoded_bytes()
  claim never panics

  spec sizes = sizes_of(entries)
  proof sizes_are_consistent(entries, sizes)
  size = end - start
  var placer = Placer.new(size, @work_limit, restart_size, proof_only(sizes)), is_sorted = true

  var run = @iter_range(start, end)
  for index in 0..size {
    invariant identical(run.list, self) and run.index == start + index and run.end == end
    invariant decoded_bytes() + @covered(run.index, end) <= @reach(start, end)
    invariant index == 0 or run.decoder.entry() == entries[index - 1]

    // Only the part's own entries decide whether it's sorted.
    invariant is_sorted == is_in_order(entries[..index])
    invariant placer.is_at(sizes, @work_limit, restart_size, index)

    proof fits_in_full(self, run.index)
    change = run.next_change()

    // Whatever came before the first entry isn't in the part.
    shared = if index == 0 { 0 } else { change.shared }
    is_sorted = is_sorted and (index == 0 or change.is_in_order)

    // Importers have to find this proof again, and without this step it takes a long search.
    prove run.decoder.entry() == entries[index] and shared == shared_with_previous(entries, index)
    placer.add(record_sizes(shared, run.decoder.entry().size))
  }

  is_restart = placer.best_restarts()
  least_size = placer.planner.least_size()
  proof same_costs(entries, sizes, is_restart, size)
  proof smallest_is_least(entries, sizes, is_restart, @work_limit, least_size)
  proof best_is_no_larger(self, start, end, is_restart)
  Plan { is_restart, stored_size: Int(least_size), is_sorted }
}

fn ByteList.write_part(self, start: Size, end: Size, plan: Plan) -> Writer {
  proved require start <= end <= @size
    and respects(@entries[start..end], plan.is_restart, @work_limit)

  spec entries = @entries[start..end]
  claim result.has_written(entries, plan.is_restart, entries.size)
  claim decoded_bytes() <= @reach(start, end)
  claim compared_bytes() <= decoded_bytes()
  claim never panics

  // A list that grew and was then shrunk would be held twice.
  var writer = Writer {}
  restart_count = plan.is_restart.count(is_restart => is_restart)
  writer.restarts.reserve_exact(restart_count)
  writer.records.reserve_exact(plan.stored_size - restart_size * restart_count)

  var run = @iter_range(start, end)
  for index, is_restart in plan.is_restart {
    invariant identical(run.list, self) and run.index == start + index and run.end == end
    invariant decoded_bytes() + @covered(run.index, end) <= @reach(start, end)
    invariant compared_bytes() <= decoded_bytes()
    invariant index == 0 or run.decoder.entry() == entries[index - 1]
    invariant writer.has_written(entries, plan.is_restart, index)

    change = run.next_change()
    if is_restart {
      writer.add_restart(index, run.decoder.entry())
    } else {
      writer.add_change(change.shared, run.decoder.entry())
    }
  }

  writer
}

// Decodes the next entry, and returns how it stands to the one that was decoded before it.
inline fn Entries.next_change(edit self) -> Change {
  proved require @index < @end

  spec entry = (old self).remaining()[0]
  spec previous = (old @decoder).entry()
  claim identical(@list, old @list) and @index == old @index + 1 and @end == old @end
  claim @decoder.entry() == entry
  claim result.shared == common_size(entry, previous)
  claim result.is_in_order == not entry.less(previous)
  claim decoded_bytes() == (old self).next_work() and compared_bytes() <= decoded_bytes()
  claim never panics

  proof is_readable(@list, @index)
  found = record.read(@list.records, @offset) else panic("every entry has a record")
  change = change_of(found, @decoder.entry())
  _ = @advance()
  change
}

// The claims above are written in terms of these definitions.

// What a range's records and restart points take.
spec fn ByteList.covered(self, start: Int, end: Int) -> Int {
  require 0 <= start <= end <= @size

  total_size(@entries, @is_restart, end) - total_size(@entries, @is_restart, start)
}

// The stored bytes that a range covers, and the work of looking up its first entry.
pub spec fn ByteList.reach(self, start: Int, end: Int) -> Int {
  require 0 <= start <= end <= @size

  if start == end { 0 } else { @covered(start, end) + @work(start) }
}
