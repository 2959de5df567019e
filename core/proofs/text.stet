part of text

proof fn endings_decide(list: ByteList, count: Int) {
  require 0 <= count <= list.size

  claim (every i in 0..count { is_utf8(list.entries[i]) }) == every i in 0..count {
    is_utf8(list.entries[i][last_start(list.entries[i], shared_at(list, i))..])
  }

  if count == 0 { return }
  endings_decide(list, count - 1)
  entry = list.entries[count - 1]
  start = last_start(entry, shared_at(list, count - 1))

  // Text can be cut where a character starts.
  if start > 0 and is_utf8(entry) { utf8_part(entry, start, entry.size) }

  // What comes before that is the previous entry's, cut in the same place.
  if start > 0 and is_utf8(list.entries[count - 2]) and is_utf8(entry[start..]) {
    utf8_part(list.entries[count - 2], 0, start)
    utf8_join(list.entries[count - 2][..start], entry[start..])
  }
}
