// Generic code is only proved for the types that it's given. This gives SymbolList each symbol type
// that comes with the package.
import ./prefixlist { LimitTooLow, NotSorted, Symbol, SymbolEntries, SymbolList }
import ./core/record { decoded_bytes }

// This claim can't go on `next` itself, which is proved for any symbol type. A user's own
// `from_code` could read some other list.
fn next_entry<T: Symbol>(edit entries: SymbolEntries<T>) -> List<T>? {
  claim decoded_bytes() == (old entries).next_work()

  entries.next()
}

// Builds a list, and finds an entry again in each way.
fn comes_back<T: Symbol>(entries: [List<T>], work_limit: Size, index: Size) -> Bool {
  require index < entries.size

  claim if succeeds { result }

  list = SymbolList<T>.new(entries, work_limit)
  var rest = list.iter(index)
  found = list.prefix_range(entries[index])
  list.get(index) == entries[index]
    and next_entry(edit rest) == entries[index]
    and found.start <= index < found.end
}

pub fn for_each_type(work_limit: Size) -> Bool fails LimitTooLow | NotSorted {
  comes_back<u8>([[]], work_limit, 0)
    and comes_back<u16>([[]], work_limit, 0)
    and comes_back<u32>([[]], work_limit, 0)
    and comes_back<u64>([[]], work_limit, 0)
    and comes_back<i8>([[]], work_limit, 0)
    and comes_back<i16>([[]], work_limit, 0)
    and comes_back<i32>([[]], work_limit, 0)
    and comes_back<Int>([[]], work_limit, 0)
    and comes_back<Char>([[]], work_limit, 0)
}
