// Generic code is only proved for the types that it's given. This gives SymbolList each symbol type
// that comes with the package, and adds the rules that only hold for those.
import ./prefixlist {
  LimitTooLow, LoadError, NotSorted, SavedSymbol, Symbol, SymbolEntries, SymbolList,
}
import ./core/record { decoded_bytes }
import ./core/symbol

// This claim can't go on `next` itself, which is proved for any symbol type. A user's own
// `from_code` could read some other list.
fn next_entry<T: Symbol>(edit entries: SymbolEntries<T>) -> List<T>? {
  claim decoded_bytes() == (old entries).next_work()

  entries.next()
}

// Builds a list, finds an entry again in each way, and asks what its lookup costs.
fn comes_back<T: Symbol>(entries: [List<T>], work_limit: Size, index: Size) -> Bool {
  require index < entries.size

  claim if succeeds { result }

  list = SymbolList<T>.new(entries, work_limit)
  var rest = list.iter(index)
  found = list.prefix_range(entries[index])
  list.get(index) == entries[index]
    and next_entry(edit rest) == entries[index]
    and found.start <= index < found.end
    and list.lookup_work(index) is some(work)
    and work <= work_limit
    and list.restart_points().has(0)
}

fn build_and_search<T: Symbol + Ordered>(entries: [List<T>], work_limit: Size, prefix: [T]) {
  // No value of these types fails the checks that are there for a user's own symbols.
  claim never panics

  // Their codes are in the same order as their values, so whatever `sorted` gives can be searched.
  claim if fails NotSorted(_) { not entries.is_sorted() }
  claim if succeeds { entries.is_sorted() }

  list = SymbolList<T>.new(entries, work_limit)
  prove every i in 1..entries.size {
    symbol.precedes(entries[i], entries[i - 1]) == (entries[i] < entries[i - 1])
  } by {
    codes_keep_order(entries[i], entries[i - 1])
  }

  _ = list.prefix_range(prefix)
}

proof fn codes_keep_order<T: Symbol + Ordered>(a: [T], b: [T]) {
  decreases a.size

  claim symbol.precedes(a, b) == (a < b)

  if a.size > 0 and b.size > 0 { codes_keep_order(a[1..], b[1..]) }
}

// Builds a list, saves it and loads it again.
fn is_loaded_as_saved<T: SavedSymbol>(entries: [List<T>], work_limit: Size) -> ProofOnly<Bool> {
  claim if succeeds { result }
  claim never fails LoadError(_)

  // No value of these types fails the check that's there for a user's own symbols.
  claim never panics

  list = SymbolList<T>.new(entries, work_limit)
  loaded = SymbolList<T>.load(list.save())
  proof_only(identical(loaded, list))
}

// Loads any bytes at all, searches the list, and saves it again.
fn saves_as_given<T: SavedSymbol>(bytes: [u8], prefix: [T]) -> Bool {
  claim if succeeds { result }
  claim never panics

  list = SymbolList<T>.load(bytes)
  if list.is_sorted { _ = list.prefix_range(prefix) }
  list.save() == bytes
}

// Builds a list, takes a part of it, and saves and loads that.
fn part_is_shipped<T: SavedSymbol>(
  entries: [List<T>],
  work_limit: Size,
  start: Size,
  end: Size,
) -> SymbolList<T> {
  require start <= end <= entries.size

  claim if succeeds {
    result.entries == entries[start..end] and result.work_limit == work_limit
  }

  claim never fails LoadError(_)
  claim never panics

  SymbolList<T>.load(SymbolList<T>.new(entries, work_limit).part(start, end).save())
}

// The arguments don't matter, since each function is proved for all of them.
fn for_type<T: SavedSymbol + Ordered>() {
  _ = comes_back<T>([[]], 2, 0)
  build_and_search<T>([], 0, [])
  _ = is_loaded_as_saved<T>([], 0)
  _ = saves_as_given<T>([], [])
  _ = part_is_shipped<T>([], 0, 0, 0)
}

pub fn for_each_type() fails LimitTooLow | LoadError | NotSorted {
  for_type<u8>()
  for_type<u16>()
  for_type<u32>()
  for_type<u64>()
  for_type<i8>()
  for_type<i16>()
  for_type<i32>()
  for_type<Int>()
  for_type<Char>()
}
