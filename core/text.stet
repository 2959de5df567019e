// Checks that the entries of a loaded list are text.

import ./byte_list { ByteList, shared_at }

part proofs/text

pub fn has_only_text(list: ByteList) -> Bool {
  claim result == every entry in list.entries { is_utf8(entry) }
  claim never panics

  proof endings_decide(list, list.size)
  byte_list.all_entries(list, ends_as_text)
}

// Whether an entry is UTF-8, given that its first `shared` bytes are the start of one that is.
fn ends_as_text(entry: [u8], shared: Size) -> Bool {
  // With a plain `require`, Stet couldn't prove the claims of a list that's loaded in a constant.
  proved require shared <= entry.size

  claim result == is_utf8(entry[last_start(entry, shared)..])

  // The last character that's shared may have been cut short, so the check starts at that one.
  var start = max(shared - 1, 0)
  while start > 0 and entry[start] is 0x80..=0xbf {
    invariant 0 <= start <= max(shared - 1, 0)
      and last_start(entry, start + 1) == last_start(entry, shared)

    start -= 1
  }

  entry[start..].utf8() is not none
}

// The claims above are written in terms of these definitions.

// Where the last character that begins before `end` starts.
spec fn last_start(entry: [u8], end: Int) -> Int {
  claim result == 0 or (0 < result < end and not is_continuation_byte(entry, result))

  if end <= 1 {
    0
  } else if is_continuation_byte(entry, end - 1) {
    last_start(entry, end - 1)
  } else {
    end - 1
  }
}
