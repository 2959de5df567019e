part of byte_list

// Later records leave the earlier ones as they were.
proof fn encoded_grows(entries: [[u8]], is_restart: [Bool], fewer: Int, count: Int) {
  require 0 <= fewer <= count <= entries.size, count <= is_restart.size

  claim appears_at(encoded(entries, is_restart, count), encoded(entries, is_restart, fewer), 0)

  if fewer < count { encoded_grows(entries, is_restart, fewer, count - 1) }
}

proof fn is_readable(list: ByteList, i: Int) {
  require 0 <= i < list.size

  claim record.parse(list.records, list.offset(i)) is some(parsed)
    and parsed.shared == stored_shared(list.entries, i, list.is_restart[i])
    and parsed.ending == list.entries[i][parsed.shared..]
    and parsed.end == list.offset(i + 1)

  shared = stored_shared(list.entries, i, list.is_restart[i])
  encoded_grows(list.entries, list.is_restart, i + 1, list.size)
  record.reads_back(list.records, list.offset(i), shared, list.entries[i][shared..])
}

// A restart point that comes before the table's row `last + 1` is in one of the rows up to `last`.
proof fn is_listed(list: ByteList, i: Int, last: Int) {
  require 0 <= i < list.size, 0 <= last < list.restarts.size
  require last + 1 == list.restarts.size or i < list.restarts[last + 1].index
  decreases last

  claim if list.is_restart[i] {
    any restart in list.restarts { restart.index == i }
  }

  if i < list.restarts[last].index { is_listed(list, i, last - 1) }
}

// A lookup's work is the distance from its restart point to the end of its record.
proof fn work_is_span(entries: [[u8]], is_restart: [Bool], restart: Int, i: Int) {
  require 0 <= restart <= i < entries.size, is_restart.size == entries.size, is_restart[restart]
  require every k in restart + 1..=i { not is_restart[k] }

  claim work(entries, is_restart, i)
    == encoded(entries, is_restart, i + 1).size - encoded(entries, is_restart, restart).size

  if restart < i { work_is_span(entries, is_restart, restart, i - 1) }
}
