// How an entry stands to the one before it. Loading and taking a part work that out from a record.
// A build has no records yet, and has both entries in full, so it compares those.

part of byte_list

// `shared` is all that the two have in common at their start, even if the record keeps less, as a
// restart point's does.
data Change { shared: Size, is_in_order: Bool }

// The change that a record makes to the entry before it. It doesn't look at the bytes that the
// record keeps, since a short record may stand for a long entry.
inline fn change_of(found: Record, previous: [u8]) -> Change {
  proved require found.shared <= previous.size

  spec entry = previous[..found.shared] + found.ending
  claim result.shared == common_size(entry, previous)
  claim result.is_in_order == not entry.less(previous)
  claim compared_bytes() <= found.ending.size + 1
  claim never panics

  // The kept bytes match, so the ending alone settles the order.
  proof comparison.resumes(entry, previous, found.shared)
  rest = compare(found.ending, previous[found.shared..])
  Change { shared: found.shared + rest.matched, is_in_order: rest.position is not :before }
}

// What the planner needs to know of an entry of `size` bytes that could share the first `shared`.
fn record_sizes(shared: Size, size: Size) -> RecordSizes {
  require shared <= size <= max_items

  claim result.full == record.size_of(0, size)
  claim result.change == record.size_of(shared, size - shared)
  claim never panics

  RecordSizes {
    full: record.written_size(0, size),
    change: record.written_size(shared, size - shared),
  }
}
