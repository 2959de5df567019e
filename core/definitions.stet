// What a list's records, work and size are. The claims on ByteList and its methods are written in
// these terms. A definition that only one job needs is at the end of that job's file.

part of byte_list

pub spec fn is_in_order(entries: [[u8]]) -> Bool {
  every i in 1..entries.size { not entries[i].less(entries[i - 1]) }
}

// The size of the longest prefix that two entries have in common.
spec fn common_size(a: [u8], b: [u8]) -> Int {
  claim 0 <= result <= min(a.size, b.size) and a[..result] == b[..result]
  claim result == min(a.size, b.size) or a[result] != b[result]

  if a.size == 0 or b.size == 0 or a[0] != b[0] { 0 } else { 1 + common_size(a[1..], b[1..]) }
}

spec fn shared_with_previous(entries: [[u8]], i: Int) -> Int {
  require 0 <= i < entries.size

  if i == 0 { 0 } else { common_size(entries[i], entries[i - 1]) }
}

spec fn stored_shared(entries: [[u8]], i: Int, is_restart: Bool) -> Int {
  require 0 <= i < entries.size

  if is_restart { 0 } else { shared_with_previous(entries, i) }
}

spec fn record_size(entries: [[u8]], i: Int, is_restart: Bool) -> Int {
  require 0 <= i < entries.size

  shared = stored_shared(entries, i, is_restart)
  record.size_of(shared, entries[i].size - shared)
}

// The records of the first `count` entries.
spec fn encoded(entries: [[u8]], is_restart: [Bool], count: Int) -> [u8] {
  require 0 <= count <= entries.size, count <= is_restart.size

  if count == 0 { return [] }
  shared = stored_shared(entries, count - 1, is_restart[count - 1])
  encoded(entries, is_restart, count - 1) + record.encoding(shared, entries[count - 1][shared..])
}

// Where the record of entry i starts.
spec fn ByteList.offset(self, i: Int) -> Int {
  require 0 <= i <= @size

  encoded(@entries, @is_restart, i).size
}

// The work of looking up entry i.
spec fn work(entries: [[u8]], is_restart: [Bool], i: Int) -> Int {
  require 0 <= i < entries.size, i < is_restart.size

  record_size(entries, i, is_restart[i])
    + if i == 0 or is_restart[i] { 0 } else { work(entries, is_restart, i - 1) }
}

// The work of looking up entry i, with the restart points that the list has.
pub spec fn ByteList.work(self, i: Int) -> Int {
  require 0 <= i < @size

  work(@entries, @is_restart, i)
}

// Whether every entry has a restart point to start from, and is within the limit.
pub spec fn respects(entries: [[u8]], is_restart: [Bool], work_limit: Int) -> Bool {
  is_restart.size == entries.size
    and (entries.size == 0 or is_restart[0])
    and every i in 0..entries.size { work(entries, is_restart, i) <= work_limit }
}

// The memory that the first `count` entries take.
pub spec fn total_size(entries: [[u8]], is_restart: [Bool], count: Int) -> Int {
  require 0 <= count <= entries.size, count <= is_restart.size

  if count == 0 { return 0 }
  total_size(entries, is_restart, count - 1)
    + record_size(entries, count - 1, is_restart[count - 1])
    + if is_restart[count - 1] { restart_size } else { 0 }
}

// Whether no other placement within the limit takes less memory.
pub spec fn is_smallest(entries: [[u8]], is_restart: [Bool], work_limit: Int) -> Bool {
  opaque

  is_restart.size == entries.size and every other: List<Bool> {
    if respects(entries, other, work_limit) {
      total_size(entries, is_restart, entries.size) <= total_size(entries, other, entries.size)
    }
  }
}

// Whether `indexes` has just the indexes of the restart points, in order.
pub spec fn are_indexes_of(indexes: [Size], is_restart: [Bool]) -> Bool {
  (every i in 1..indexes.size { indexes[i - 1] < indexes[i] })
    and (every index in indexes { index < is_restart.size })
    and every index in 0..is_restart.size { indexes.has(index) == is_restart[index] }
}

// Whether `restarts` has just the restart points among the first `count` entries, in order.
spec fn are_restarts(entries: [[u8]], is_restart: [Bool], restarts: [Restart], count: Int) -> Bool {
  0 <= count <= entries.size
    and count <= is_restart.size
    and (count == 0 or (restarts.size > 0 and restarts[0].index == 0))
    and (every r in 0..restarts.size {
      restarts[r].index < count
        and is_restart[restarts[r].index]
        and restarts[r].offset == encoded(entries, is_restart, restarts[r].index).size
    })
    and (every r in 0..restarts.size {
      every q in 0..r { restarts[q].index < restarts[r].index }
    })
    and every r in 0..restarts.size {
      every i in restarts[r].index + 1..count {
        if r + 1 == restarts.size or i < restarts[r + 1].index { not is_restart[i] }
      }
    }
}
