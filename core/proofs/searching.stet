part of byte_list

// An entry never sorts before its own prefix.
proof fn prefix_sorts_first(entry: [u8], prefix: [u8]) {
  require entry.starts_with(prefix)

  claim not entry.less(prefix)

  // They agree as far as the prefix goes, and it has nothing after that.
  less_past(entry, prefix, prefix.size)
}

// Whatever sorts between a prefix and an entry that begins with it begins with it too.
proof fn matches_are_adjacent(prefix: [u8], between: [u8], entry: [u8]) {
  require entry.starts_with(prefix), not between.less(prefix), not entry.less(between)
  decreases prefix.size

  claim between.starts_with(prefix)

  if prefix.size > 0 and between.size > 0 {
    matches_are_adjacent(prefix[1..], between[1..], entry[1..])
  }
}

proof fn all_in_order(entries: [[u8]], i: Int, j: Int) {
  require is_in_order(entries), 0 <= i <= j < entries.size

  claim not entries[j].less(entries[i])

  if i < j { all_in_order(entries, i, j - 1) }
}

// In a sorted list, the entries on each side of a range's two ends settle what's in it.
proof fn range_is_exact(entries: [[u8]], prefix: [u8], start: Int, end: Int) {
  require is_in_order(entries), 0 <= start <= entries.size, 0 <= end <= entries.size
  require start == 0 or entries[start - 1].less(prefix)
  require start == entries.size or not entries[start].less(prefix)
  require end == 0 or entries[end - 1].less(prefix) or entries[end - 1].starts_with(prefix)
  require end == entries.size or not (entries[end].less(prefix) or entries[end].starts_with(prefix))

  claim start <= end
  claim every i in 0..entries.size {
    entries[i].starts_with(prefix) == (start <= i < end) and entries[i].less(prefix) == (i < start)
  }

  prove every i in 0..entries.size { entries[i].less(prefix) == (i < start) } by {
    // The two entries that meet at `start` settle it for all those on their side.
    if i < start { all_in_order(entries, i, start - 1) } else { all_in_order(entries, start, i) }
  }

  // The matches are side by side, so none is past the first entry that sorts after them.
  prove every i in 0..entries.size { entries[i].starts_with(prefix) == (start <= i < end) } by {
    if entries[i].starts_with(prefix) {
      // A match isn't before `start`. If it were past `end`, the entry there would match too.
      prefix_sorts_first(entries[i], prefix)
      if i >= end {
        // That entry lies between the prefix and this match.
        all_in_order(entries, end, i)

        // So it matches, which the entry at `end` doesn't.
        matches_are_adjacent(prefix, entries[end], entries[i])
      }
    } else if start <= i < end {
      // It lies between the prefix and the last match.
      all_in_order(entries, i, end - 1)

      // So it matches too.
      matches_are_adjacent(prefix, entries[i], entries[end - 1])
    }
  }
}
