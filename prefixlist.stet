// A frozen list of strings or symbol sequences that stores each as a change from the one before it.
//
// Some entries are restart points, which are written in full. A lookup decodes from the restart
// point before its entry, and its work is the number of stored bytes that it goes through. The
// restart points are placed to give the smallest list in which no lookup is over your limit.

pub module

import ./core/byte_list { are_indexes_of, is_first_longest, is_in_order, respects, total_size }
import ./core/layout
import ./core/record { decoded_bytes }
import ./core/symbol
import ./core/text

// A list of byte strings. The other lists are built on it, and have the same methods.
pub type ByteList = byte_list.ByteList
pub type ByteEntries = byte_list.Entries

pub type IndexRange = byte_list.IndexRange
pub type LimitTooLow = byte_list.LimitTooLow
pub type NotSorted = byte_list.NotSorted
pub type LoadError = layout.LoadError

// A part may need one restart point that its list didn't have, at its first entry. This is the
// figure that README.md promises, so it's written out here and not taken from the code.
const part_overhead = 16

pub type StringList {
  pub readonly size: Size,
  pub readonly is_sorted: Bool,
  pub readonly work_limit: Size,
  bytes: ByteList,
}
  claim @size == @bytes.size and @is_sorted == @bytes.is_sorted and @work_limit == @bytes.work_limit
  claim @is_sorted == is_in_order(@bytes.entries)
  claim every entry in @bytes.entries { is_utf8(entry) }

// The bytes of each entry that the list was built from.
pub spec fn StringList.entries(self) -> [List<u8>] { @bytes.entries }

// Builds the smallest list in which no lookup goes through more than `work_limit` stored bytes.
pub fn StringList.new(entries: [Str], work_limit: Size) -> StringList fails LimitTooLow {
  spec as_bytes = entries.map(entry => entry.bytes)

  claim if succeeds {
    result.size == entries.size
      and result.work_limit == work_limit
      and every i, entry in entries { result.entries()[i] == entry.bytes }
  }

  // No other placement within the limit is smaller, and it fails only if there's no such placement.
  claim every other: List<Bool> {
    if respects(as_bytes, other, work_limit) {
      succeeds and result.stored_size() <= total_size(as_bytes, other, entries.size)
    }
  }

  claim fails == any entry in entries { record.size_of(0, entry.size) > work_limit }
  claim if fails LimitTooLow { index, needed } { is_first_longest(as_bytes, index, needed) }
  claim never panics

  bytes = ByteList.new(entries.map(entry => entry.bytes), work_limit)
  StringList { size: bytes.size, is_sorted: bytes.is_sorted, work_limit, bytes }
}

// Returns the entry at an index, or none if there isn't one.
pub fn StringList.get(self, index: Int) -> Text? {
  claim if 0 <= index < @size {
    result is some(entry) and entry.bytes == @entries()[index]
  } else {
    result is none
  }

  claim decoded_bytes() <= @work_limit
  claim decoded_bytes() == if 0 <= index < @size { @bytes.work(index) } else { 0 }
  claim never panics

  as_text(try @bytes.get(index))
}

// Iterates from the entry at `start` to the last one.
pub fn StringList.iter(self, start: Int = 0) -> StringEntries {
  require 0 <= start <= @size

  claim result.remaining() == @entries()[start..]
  claim decoded_bytes() + result.bytes.next_work() <= @work_limit
  claim never panics

  @iter_range(start, @size)
}

// Iterates from the entry at `start`, and stops before the one at `end`.
pub fn StringList.iter_range(self, start: Int, end: Int) -> StringEntries {
  require 0 <= start <= end <= @size

  claim result.remaining() == @entries()[start..end]
  claim decoded_bytes() + result.bytes.next_work() <= @work_limit
  claim never panics

  StringEntries { bytes: @bytes.iter_range(start, end) }
}

// Finds the entries that begin with a prefix. If there are none, the range is empty, and is where
// the prefix would go.
pub fn StringList.prefix_range(self, prefix: Str) -> IndexRange fails NotSorted {
  claim fails == not @is_sorted
  claim if succeeds {
    result.end <= @size and every i, entry in @entries() {
      entry.starts_with(prefix.bytes) == (result.start <= i < result.end)
        and entry.less(prefix.bytes) == (i < result.start)
    }
  }

  claim decoded_bytes() <= 2 * @work_limit
  claim never panics

  @bytes.prefix_range(prefix)
}

// A new list of the entries from `start` up to, but not including, `end`, with the same work limit.
pub fn StringList.part(self, start: Int, end: Int) -> StringList {
  require 0 <= start <= end <= @size

  claim result.entries() == @entries()[start..end] and result.work_limit == @work_limit
  claim result.stored_size() <= @bytes.reach(start, end) + part_overhead
  claim decoded_bytes() <= 2 * @bytes.reach(start, end)
  claim never panics

  bytes = @bytes.part(start, end)
  StringList { size: bytes.size, is_sorted: bytes.is_sorted, work_limit: @work_limit, bytes }
}

// The bytes of memory that the list holds.
pub fn StringList.stored_size(self) -> Int {
  claim result == total_size(@entries(), @bytes.is_restart, @size)

  @bytes.stored_size()
}

// The indexes of the entries that lookups start from.
pub fn StringList.restart_points(self) -> List<Size> {
  claim are_indexes_of(result, @bytes.is_restart)

  @bytes.restart_points()
}

// The number of stored bytes that `get` goes through for an index, or none if it has no entry.
pub fn StringList.lookup_work(self, index: Int) -> Size? {
  claim (result is not none) == (0 <= index < @size)
  claim if result is some(work) { work == @bytes.work(index) and work <= @work_limit }

  @bytes.lookup_work(index)
}

// The list as bytes that `load` takes. README.md has their layout.
pub fn StringList.save(self) -> List<u8> {
  claim result == @saved_form()
  claim never panics

  byte_list.save_as("text", @bytes)
}

pub spec fn StringList.saved_form(self) -> [u8] { byte_list.saved_form("text", @bytes) }

// Gives back the list that was saved. It refuses any bytes that saving wouldn't have written.
pub fn StringList.load(given: [u8]) -> StringList fails LoadError {
  claim if succeeds { result.saved_form() == given }
  claim every list: StringList {
    if list.saved_form() == given { succeeds and identical(result, list) }
  }

  claim never panics

  bytes = byte_list.load_as("text", given)
  if not text.has_only_text(bytes) { fail :invalid }
  StringList { size: bytes.size, is_sorted: bytes.is_sorted, work_limit: bytes.work_limit, bytes }
}

pub type StringEntries { bytes: ByteEntries }
  claim every entry in @bytes.remaining() { is_utf8(entry) }

// The bytes of each entry that it has yet to give.
pub spec fn StringEntries.remaining(self) -> [List<u8>] { @bytes.remaining() }

pub StringEntries is Iterator {
  fn next(edit self) -> Text? {
    claim if result is some(entry) {
      (old self).remaining() == [entry.bytes] + @remaining()
    } else {
      (old self).remaining().size == 0 and @remaining().size == 0
    }

    claim decoded_bytes() == (old self).bytes.next_work()
    claim never panics

    as_text(try @bytes.next())
  }
}

// A shared length may end inside a character, but a whole entry never does.
fn as_text(take entry: List<u8>) -> Text {
  entry.into_text() else panic("an entry comes back as the text that it was")
}

// What a SymbolList's entries are made of: an integer, a Char, or a type of your own.
pub trait Symbol = symbol.Symbol

// A Symbol whose lists can be saved and loaded. The integers and Char are.
pub trait SavedSymbol = symbol.SavedSymbol

// Its work and its size are in bytes too, and each symbol takes its type's `width`.
pub type SymbolList<T: Symbol> {
  pub readonly size: Size,
  pub readonly is_sorted: Bool,
  pub readonly work_limit: Size,
  bytes: ByteList,
  // What the list was built from. It takes no memory.
  pub readonly entries: ProofOnly<List<List<T>>>,
}
  claim @size == @bytes.size and @is_sorted == @bytes.is_sorted and @work_limit == @bytes.work_limit
  claim symbol.are_encodings(@bytes.entries, @entries)
  claim @is_sorted == symbol.is_in_order<T>(@entries)

// Builds the smallest list in which no lookup goes through more than `work_limit` stored bytes.
pub fn SymbolList.new(entries: [List<T>], work_limit: Size) -> SymbolList<T> fails LimitTooLow {
  spec as_bytes = entries.map(entry => symbol.encoding(entry))

  claim if succeeds {
    result.entries == entries and result.work_limit == work_limit
  }

  // No other placement within the limit is smaller, and it fails only if there's no such placement.
  claim every other: List<Bool> {
    if respects(as_bytes, other, work_limit) {
      succeeds and result.stored_size() <= total_size(as_bytes, other, entries.size)
    }
  }

  claim fails == any entry in as_bytes { record.size_of(0, entry.size) > work_limit }
  claim if fails LimitTooLow { index, needed } { is_first_longest(as_bytes, index, needed) }

  encoded = entries.map(entry => symbol.encode(entry))
  bytes = ByteList.new(encoded.map(entry => entry[..]), work_limit)
  proof symbol.same_order(bytes.entries, entries)
  SymbolList {
    size: bytes.size,
    is_sorted: bytes.is_sorted,
    work_limit,
    bytes,
    entries: proof_only(entries),
  }
}

// Returns the entry at an index, or none if there isn't one.
pub fn SymbolList.get(self, index: Int) -> List<T>? {
  claim if 0 <= index < @size {
    result is some(entry) and entry == @entries[index]
  } else {
    result is none
  }

  claim decoded_bytes() <= @work_limit
  claim decoded_bytes() == if 0 <= index < @size { @bytes.work(index) } else { 0 }
  claim never panics

  bytes = try @bytes.get(index)
  as_symbols<T>(bytes, proof_only(@entries[index]))
}

// Iterates from the entry at `start` to the last one.
pub fn SymbolList.iter(self, start: Int = 0) -> SymbolEntries<T> {
  require 0 <= start <= @size

  claim result.remaining() == @entries[start..]
  claim decoded_bytes() + result.bytes.next_work() <= @work_limit
  claim never panics

  @iter_range(start, @size)
}

// Iterates from the entry at `start`, and stops before the one at `end`.
pub fn SymbolList.iter_range(self, start: Int, end: Int) -> SymbolEntries<T> {
  require 0 <= start <= end <= @size

  claim result.remaining() == @entries[start..end]
  claim decoded_bytes() + result.bytes.next_work() <= @work_limit
  claim never panics

  SymbolEntries { bytes: @bytes.iter_range(start, end), entries: proof_only(@entries[start..end]) }
}

// Finds the entries that begin with a prefix. If there are none, the range is empty, and is where
// the prefix would go.
pub fn SymbolList.prefix_range(self, prefix: [T]) -> IndexRange fails NotSorted {
  claim fails == not symbol.is_in_order<T>(@entries)
  claim if succeeds {
    result.end <= @size and every i, entry in @entries {
      prefix.is_prefix_of(entry) == (result.start <= i < result.end)
        and symbol.precedes<T>(entry, prefix) == (i < result.start)
    }
  }

  claim decoded_bytes() <= 2 * @work_limit

  encoded = symbol.encode(prefix)
  proof symbol.same_matches<T>(@bytes.entries, @entries, prefix)
  @bytes.prefix_range(encoded)
}

// A new list of the entries from `start` up to, but not including, `end`, with the same work limit.
pub fn SymbolList.part(self, start: Int, end: Int) -> SymbolList<T> {
  require 0 <= start <= end <= @size

  claim result.entries == @entries[start..end] and result.work_limit == @work_limit
  claim result.stored_size() <= @bytes.reach(start, end) + part_overhead
  claim decoded_bytes() <= 2 * @bytes.reach(start, end)
  claim never panics

  bytes = @bytes.part(start, end)
  proof symbol.same_order<T>(bytes.entries, @entries[start..end])
  SymbolList {
    size: bytes.size,
    is_sorted: bytes.is_sorted,
    work_limit: @work_limit,
    bytes,
    entries: proof_only(@entries[start..end]),
  }
}

// The bytes of memory that the list holds.
pub fn SymbolList.stored_size(self) -> Int {
  claim result == total_size(@bytes.entries, @bytes.is_restart, @size)

  @bytes.stored_size()
}

// The indexes of the entries that lookups start from.
pub fn SymbolList.restart_points(self) -> List<Size> {
  claim are_indexes_of(result, @bytes.is_restart)

  @bytes.restart_points()
}

// The number of stored bytes that `get` goes through for an index, or none if it has no entry.
pub fn SymbolList.lookup_work(self, index: Int) -> Size? {
  claim (result is not none) == (0 <= index < @size)
  claim if result is some(work) { work == @bytes.work(index) and work <= @work_limit }

  @bytes.lookup_work(index)
}

// The list as bytes that `load` takes. README.md has their layout.
pub fn SymbolList.save<T: SavedSymbol>(self) -> List<u8> {
  claim result == @saved_form() and symbol.has_codes<T>(@entries)

  // A mistake in a user's own SavedSymbol would give bytes that never load, so it's caught here.
  proof symbol.entries_read_back<T>(@bytes.entries, @entries)
  if not symbol.has_only_symbols<T>(@bytes) {
    panic("a SavedSymbol's has_code has to accept each of its codes")
  }

  byte_list.save_as(symbol.kind<T>(), @bytes)
}

pub spec fn SymbolList.saved_form<T: SavedSymbol>(self) -> [u8] {
  byte_list.saved_form(symbol.kind<T>().bytes, @bytes)
}

// Gives back the list that was saved. It refuses any bytes that saving wouldn't have written.
pub fn SymbolList.load<T: SavedSymbol>(given: [u8]) -> SymbolList<T> fails LoadError {
  claim if succeeds {
    result.saved_form() == given and symbol.has_codes<T>(result.entries)
  }

  claim every list: SymbolList<T> {
    if list.saved_form() == given and symbol.has_codes<T>(list.entries) {
      succeeds and identical(result, list)
    }
  } by {
    symbol.entries_read_back<T>(list.bytes.entries, list.entries)
  }

  claim never panics

  bytes = byte_list.load_as(symbol.kind<T>(), given)
  if not symbol.has_only_symbols<T>(bytes) { fail :invalid }

  spec entries = bytes.entries.map(entry => symbol.symbols_in<T>(entry))
  proof symbol.entries_write_back<T>(bytes.entries)
  proof symbol.entries_read_back<T>(bytes.entries, entries)
  proof symbol.same_order<T>(bytes.entries, entries)
  SymbolList {
    size: bytes.size,
    is_sorted: bytes.is_sorted,
    work_limit: bytes.work_limit,
    bytes,
    entries: proof_only(entries),
  }
}

pub type SymbolEntries<T: Symbol> { bytes: ByteEntries, entries: ProofOnly<List<List<T>>> }
  claim symbol.are_encodings(@bytes.remaining(), @entries)

// The entries that it has yet to give.
pub spec fn SymbolEntries.remaining(self) -> [List<T>] { @entries }

// The size of the record that it will decode next, or 0 if it has ended.
pub spec fn SymbolEntries.next_work(self) -> Int { @bytes.next_work() }

pub SymbolEntries<T> is Iterator {
  fn next(edit self) -> List<T>? {
    claim if result is some(entry) {
      (old self).remaining() == [entry] + @remaining()
    } else {
      (old self).remaining().size == 0 and @remaining().size == 0
    }

    claim never panics

    bytes = try @bytes.next()
    entry = as_symbols<T>(bytes, proof_only(@entries[0]))
    @entries = proof_only(@entries[1..])
    entry
  }
}

// Undoes `symbol.encode`. It isn't beside that function because it would have to be `pub` there,
// and a `pub` function with a `proved require` makes every importer's release prove the package
// again.
fn as_symbols<T: Symbol>(bytes: [u8], symbols: ProofOnly<List<T>>) -> List<T> {
  proved require symbol.are_storable(symbols) and bytes == symbol.encoding(symbols)

  claim result == symbols
  claim never panics

  proof symbol.codes_read_back(symbol.codes(symbols), T.width)
  List.filled_by(bytes.size / T.width, index => {
    code = symbol.read_code(bytes.chunk(index, T.width))
    prove code == symbols[index].code()
    T.from_code(code)
  })
}
