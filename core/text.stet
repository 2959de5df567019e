// Checks that the entries of a loaded list are text.

import ./byte_list { ByteList, shared_at }

pub fn has_only_text(list: ByteList) -> Bool {
  claim result == every entry in list.entries { is_utf8(entry) }
  claim never panics

  proof endings_decide(list, list.size)
  byte_list.all_entries(list, ends_as_text)
}

// Whether an entry is UTF-8, given that its first `shared` bytes are the start of one that is.
fn ends_as_text(entry: [u8], shared: Size) -> Bool {
  // With a plain `require`, Stet couldn't prove the claims of a list that's loaded in a constant.
  proved require shared <= entry.size

  claim result == is_utf8(entry[last_start(entry, shared)..])

  // The last character that's shared may have been cut short, so the check starts at that one.
  var start = max(shared - 1, 0)
  while start > 0 and entry[start] is 0x80..=0xbf {
    invariant 0 <= start <= max(shared - 1, 0)
      and last_start(entry, start + 1) == last_start(entry, shared)

    start -= 1
  }

  entry[start..].utf8() is not none
}

// Where the last character that begins before `end` starts.
spec fn last_start(entry: [u8], end: Int) -> Int {
  claim result == 0 or (0 < result < end and not is_continuation_byte(entry, result))

  if end <= 1 {
    0
  } else if is_continuation_byte(entry, end - 1) {
    last_start(entry, end - 1)
  } else {
    end - 1
  }
}

proof fn endings_decide(list: ByteList, count: Int) {
  require 0 <= count <= list.size

  claim (every i in 0..count { is_utf8(list.entries[i]) }) == every i in 0..count {
    is_utf8(list.entries[i][last_start(list.entries[i], shared_at(list, i))..])
  }

  if count == 0 { return }
  endings_decide(list, count - 1)
  entry = list.entries[count - 1]
  start = last_start(entry, shared_at(list, count - 1))

  // Text can be cut where a character starts.
  if start > 0 and is_utf8(entry) { utf8_part(entry, start, entry.size) }

  // What comes before that is the previous entry's, cut in the same place.
  if start > 0 and is_utf8(list.entries[count - 2]) and is_utf8(entry[start..]) {
    utf8_part(list.entries[count - 2], 0, start)
    utf8_join(list.entries[count - 2][..start], entry[start..])
  }
}
