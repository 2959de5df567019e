// Generic code is only proved for the types that it's given. This gives SymbolList each symbol type
// that comes with the package, and adds the rules that only hold for those.
import ./prefixlist { LimitTooLow, NotSorted, Symbol, SymbolEntries, SymbolList }
import ./core/record { decoded_bytes }
import ./core/symbol

// This claim can't go on `next` itself, which is proved for any symbol type. A user's own
// `from_code` could read some other list.
fn next_entry<T: Symbol>(edit entries: SymbolEntries<T>) -> List<T>? {
  claim decoded_bytes() == (old entries).next_work()

  entries.next()
}

// Builds a list, and finds an entry again in each way.
fn comes_back<T: Symbol + Ordered>(entries: [List<T>], work_limit: Size, index: Size) -> Bool {
  require index < entries.size

  claim if succeeds { result }

  // No value of these types fails the checks that are there for a user's own symbols.
  claim never panics

  // Their codes are in the same order as their values, so whatever `sorted` gives can be searched.
  claim if fails NotSorted(_) { not entries.is_sorted() }
  claim if succeeds { entries.is_sorted() }

  list = SymbolList<T>.new(entries, work_limit)
  prove every i in 1..entries.size {
    symbol.precedes(entries[i], entries[i - 1]) == (entries[i] < entries[i - 1])
  } by {
    codes_keep_order(entries[i], entries[i - 1])
  }

  var rest = list.iter(index)
  found = list.prefix_range(entries[index])
  list.get(index) == entries[index]
    and next_entry(edit rest) == entries[index]
    and found.start <= index < found.end
}

proof fn codes_keep_order<T: Symbol + Ordered>(a: [T], b: [T]) {
  decreases a.size

  claim symbol.precedes(a, b) == (a < b)

  if a.size > 0 and b.size > 0 { codes_keep_order(a[1..], b[1..]) }
}

pub fn for_each_type(work_limit: Size) -> Bool fails LimitTooLow | NotSorted {
  comes_back<u8>([[]], work_limit, 0)
    and comes_back<u16>([[]], work_limit, 0)
    and comes_back<u32>([[]], work_limit, 0)
    and comes_back<u64>([[]], work_limit, 0)
    and comes_back<i8>([[]], work_limit, 0)
    and comes_back<i16>([[]], work_limit, 0)
    and comes_back<i32>([[]], work_limit, 0)
    and comes_back<Int>([[]], work_limit, 0)
    and comes_back<Char>([[]], work_limit, 0)
}
