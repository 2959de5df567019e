// The list itself, for entries that are plain bytes. This file has the type, and the rules that it
// keeps. Each job has a part of its own, and definitions.stet has the terms that the claims use.

import ./comparison { Position, compare, compared_bytes, is_common_size, position_of }
import ./layout { Contents, LoadError }
import ./limits { max_items }
import ./placement { Placer, Planner, RecordSizes }
import ./record { Decoder, Record, decoded_bytes }

part building, lookup, iterating, searching, saving, taking, change, writer, definitions
part proofs/byte_list, proofs/sizes, proofs/searching, proofs/saving, proofs/taking

// The memory that a Restart takes.
const restart_size = 16

// An entry that's written in full, and where its record starts.
type Restart { index: Size, offset: Size }

pub type ByteList {
  // The number of entries.
  pub readonly size: Size,
  // Whether each entry is at least the one before it. Only then can the list be searched.
  pub readonly is_sorted: Bool,
  // The most stored bytes that a lookup may go through.
  pub readonly work_limit: Size,
  // One record for each entry, in order.
  records: List<u8>,
  restarts: List<Restart>,
  // What the list was built from, and where it restarts. These take no memory.
  pub readonly entries: ProofOnly<List<List<u8>>>,
  pub readonly is_restart: ProofOnly<List<Bool>>,
}
  claim @entries.size == @size and respects(@entries, @is_restart, @work_limit)
  // These hold of any real list, but a proof's lists have no limit.
  claim @size <= max_items and every entry in @entries { entry.size <= max_items }
  claim @is_sorted == is_in_order(@entries)
  claim @records == encoded(@entries, @is_restart, @size)
  claim are_restarts(@entries, @is_restart, @restarts, @size)
  claim @stored_size() == total_size(@entries, @is_restart, @size)
  claim is_smallest(@entries, @is_restart, @work_limit)

// The indexes of the entries that lookups start from.
pub fn ByteList.restart_points(self) -> List<Size> {
  claim are_indexes_of(result, @is_restart)

  prove every index in 0..@size {
    if @is_restart[index] {
      any restart in @restarts { restart.index == index }
    }
  } by {
    is_listed(self, index, @restarts.size - 1)
  }

  @restarts.map(restart => restart.index)
}

// The bytes of memory that the list holds.
pub fn ByteList.stored_size(self) -> Int { @records.size + restart_size * @restarts.size }
