// Goes through a range of entries in order.

part of byte_list

// Goes through a run of a list's entries in order, reading one record for each.
pub type Entries {
  list: read ByteList,
  // The index of the next entry, and where its record starts.
  index: Size,
  offset: Size,
  end: Size,
  decoder: Decoder,
}
  claim @index <= @end <= @list.size
  claim if @index < @end {
    @offset == @list.offset(@index)
      and (@list.is_restart[@index] or @decoder.entry() == @list.entries[@index - 1])
  }

// The entries that it has yet to give.
pub spec fn Entries.remaining(self) -> [List<u8>] { @list.entries[@index..@end] }

// The size of the record that it will decode next, or 0 if it has ended.
pub spec fn Entries.next_work(self) -> Int {
  if @index == @end { 0 } else { record_size(@list.entries, @index, @list.is_restart[@index]) }
}

// Iterates from the entry at `start` to the last one.
pub fn ByteList.iter(self, start: Int = 0) -> Entries {
  require 0 <= start <= @size

  claim result.remaining() == @entries[start..]
  claim decoded_bytes() + result.next_work() <= @work_limit
  claim never panics

  @iter_range(start, @size)
}

// Iterates from the entry at `start`, and stops before the one at `end`.
pub fn ByteList.iter_range(self, start: Int, end: Int) -> Entries {
  require 0 <= start <= end <= @size

  claim result.remaining() == @entries[start..end]

  // Starting, and then taking the first entry, costs just what that entry's lookup does.
  claim decoded_bytes() + result.next_work() == if start < end { @work(start) } else { 0 }
  claim decoded_bytes() + result.next_work() <= @work_limit
  claim never uses record.read except [Decoder.advance]
  claim never panics

  restart = if start == end { Restart { index: start, offset: 0 } } else { @restart_for(start) }
  var entries = Entries {
    list: self,
    index: restart.index,
    offset: restart.offset,
    end,
    decoder: Decoder.new(),
  }

  for index in restart.index..start {
    invariant entries.index == index and entries.end == end and identical(entries.list, self)
    invariant start == end or decoded_bytes() + entries.next_work() == @work(index)

    _ = entries.advance()
  }

  entries
}

pub Entries is Iterator {
  fn next(edit self) -> List<u8>? {
    claim if result is some(entry) {
      (old self).remaining() == [entry] + @remaining()
    } else {
      (old self).remaining().size == 0 and @remaining().size == 0
    }

    claim decoded_bytes() == (old self).next_work()
    claim never uses record.read except [Decoder.advance]
    claim never panics

    if not @advance() { return none }
    copy @decoder.entry()
  }
}

// Decodes the next entry, or returns false if the run has ended.
fn Entries.advance(edit self) -> Bool {
  claim decoded_bytes() == (old self).next_work()

  if @index >= @end { return false }
  @offset = @list.decode_next(edit @decoder, @offset, proof_only(@index))
  @index += 1
  true
}
