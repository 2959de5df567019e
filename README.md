# prefixlist
A frozen list of strings or symbol sequences, for long lists of paths, addresses or words. Each entry is stored as the length that it shares with the one before, and a new ending. Some are *restart points*, which are written in full. You give a limit on the work of a lookup, and the restart points are placed to make the smallest list that respects it.

Add it to your program with `stet add PATH/TO/THIS/FOLDER local/prefixlist`.

```stet
import local/prefixlist { StringList }

fn main() {
  words = StringList.new(["car", "card", "care", "cat", "dog"], work_limit: 256)
  Console.print(words.get(3) else "no such entry")  // cat

  found = words.prefix_range("car")
  for word in words.iter_range(found.start, found.end) { Console.print(word) }  // car, card, care
}
```

demo/main.stet is a longer example.

## Calls
`StringList` holds text, `ByteList` holds byte strings, and `SymbolList<T>` holds sequences of symbols. All three have the same calls. A `ByteList` takes its entries as slices, so pass a `List<List<u8>>` as `entries.map(entry => entry[..])`.

| Call | What it does |
|-|-|
| `new(entries, work_limit)` | Builds the list, in linear time. Entries may be empty, repeated or in any order. Fails with `LimitTooLow { index, needed }` if an entry is over the limit even in full. `needed` is the lowest limit that works. |
| `size`, `is_sorted`, `work_limit` | The number of entries, whether each is at least the one before it, and the limit that the list was built with. |
| `get(index)` | The entry, or none if the index is out of range. |
| `iter(start = 0)`, `iter_range(start, end)` | The entries from `start` on, or up to but not including `end`. Like a slice, it panics unless `0 <= start <= end <= size`. |
| `prefix_range(prefix)` | The `IndexRange { start, end }` of the entries that begin with the prefix. If there are none, it's empty, and is where the prefix would go. Fails with `NotSorted` if the entries weren't sorted. |
| `stored_size()`, `restart_points()`, `lookup_work(index)` | What the list takes in bytes, where it restarts, and what one lookup costs. |

Text is in order when its bytes are, which is how `sorted()` leaves it. So "Z" comes before "a".

## Work and size
An entry's record is two lengths and its ending. A length takes one byte up to 127, two up to 16,383, and so on.

- **The work of a lookup** is the bytes of the records from its restart point to its entry. So the limit has to be a few bytes more than your longest entry. The binary search that finds the restart point isn't counted.
- **The size of a list** is its records, and 16 bytes for each restart point.

Starting an iteration and taking its first entry costs one lookup, and each entry after that costs one record. A search is two binary searches over the restart points, each followed by at most the limit's worth of decoding and comparing.

A higher limit gives a smaller list and slower lookups. These are from bench/main.stet, with five million made-up entries, read at random. Each list was built in about a second or less, and iterating took 15 to 35 ns an entry.

| Entries | In full | Limit | Stored | `get` | `prefix_range` |
|-|-:|-:|-:|-:|-:|
| Words | 58 MB | 256 | 21 MB | 0.5 µs | 2 µs |
| Words | 58 MB | 1024 | 19 MB | 0.7 µs | 3 µs |
| Paths | 353 MB | 256 | 123 MB | 0.8 µs | 4 µs |
| Paths | 353 MB | 1024 | 95 MB | 0.8 µs | 4 µs |

## Symbols
A symbol can be a u8, u16, u32, u64, i8, i16, i32, Int or Char. Each takes its type's width in work and in size (3 bytes for a Char), so choose the narrowest that fits. For a type of your own, say how to number it. Sequences are then in order when their codes are.

Your type has to be one that could be a Map's key, or the program won't compile. A float, or a type with its own test for `==`, can be equal to a value that it isn't the same as, so it could come back changed. To store floats, store their `bits()`.

```stet
import local/prefixlist { Symbol, SymbolList }

type Move = left | right | forward

Move is Symbol {
  width = 1  // The bytes that a code takes, from 1 to 8.

  fn code(self) -> u64 { u64(Int(self)) }
  fn from_code(code: u64) -> Move { Move.all[Int(code)] }
}

fn main() {
  routes = SymbolList<Move>.new([[:left], [:left, :forward], [:right]], work_limit: 64)
  found = routes.prefix_range([:left])
  Console.print("{routes.iter_range(found.start, found.end).list()}")  // [[left], [left, forward]]
}
```

## The saved layout
This is version 1. The numbers in the table are unsigned, with the highest byte first.

| Offset | Bytes | What |
|-:|-:|-|
| 0 | 8 | The mark `50 46 58 4C 49 53 54 0A`, which is "PFXLIST" and a line feed |
| 8 | 4 | The version, 1 |
| 12 | 8 | K, the size of the kind |
| 20 | 8 | The work limit, at most 2^56 |
| 28 | 8 | The number of entries |
| 36 | 8 | R, the number of restart points |
| 44 | K | The kind, in UTF-8 |
| 44 + K | 8 × R | The index of each restart point, in rising order. The first is 0, and an empty list has none |
| 44 + K + 8 × R | up to the checksum | One record for each entry, in order, and nothing else |
| the last 4 | 4 | The CRC-32 of all the bytes before it, as in gzip and zlib's `crc32` |

A record is the number of bytes that its entry shares with the start of the one before, the size of its ending, and that ending. The two numbers are unsigned LEB128, in as few bytes as they take: seven bits to a byte, lowest first, with the top bit set in all but the last. A restart point shares 0 bytes. Any other entry shares all that it can, even part of a character or a symbol.

## What's proved
For a `ByteList`, a `StringList`, and a `SymbolList` of any of the nine types above:
- **Entries.** `get` returns exactly the entry that was given at that index, or none outside the list. An iterator gives exactly the entries of its range, in order.
- **Work.** The bytes that `get` really decodes are within the limit, and are what `lookup_work` says. Starting an iteration and taking its first entry is within the limit too, and each entry after that decodes one record. A search decodes at most twice the limit, besides the restart points that it compares.
- **Size.** No other placement of restart points within the limit makes the list smaller. `stored_size` and `restart_points` describe the placement that was chosen.
- **Refusal.** A build is refused only if no placement meets the limit, which is exactly when some entry's full record is over it. `LimitTooLow` names the first of the longest entries, and the lowest limit that works.
- **Search.** It returns just the entries that begin with the prefix, and an empty range is where its prefix would go. It's refused, and `is_sorted` is false, exactly when the entries weren't in order.
- **Panics.** Building, `get`, iterating within the list and searching never panic.

Where the proofs stop:
- Work is counted in the one function that decodes a record, and in the one that compares an entry with a prefix. Finding a lookup's restart point, and copying out the entry that's returned, aren't counted.
- The bounds on a search's comparing are proved of the `ByteList`, which the other two pass their searches to. It looks at no more restart points than two binary searches do. It compares at most twice the limit, plus the prefix's size and one byte for each restart point that those could look at.
- Running out of memory breaks no claim.
- A `must` line in your program doesn't use these proofs. `must not panic` refuses the calls that read a list, and `must only panic explicitly` asks you to check a search's range before you iterate over it. A `claim never panics` on your own function does use them.

These are only tested:
- That `stored_size` is the memory that the list really holds. test/memory.stet compares it with the runtime's count, to within 32 KB on lists of a few MB.
- That a build takes linear time, and that a read does no other work that grows with the list, such as a scan of the restart points. test/scaling.stet gives a `StringList` a limit on CPU time for each, which would only catch a gross slowdown.
- A `SymbolList` of a type of your own. To have it proved, put a claim on a function of yours that uses the list, as proved.stet does.
- The width of each of the nine symbol types.
- The wording of the two failures.

The tests also compare short lists with a model that tries every placement, and lists of a million entries with plain ones.

These are checked at run time, and the call panics if one fails:
- Each symbol that's stored or searched for: its type's width is from 1 to 8, its code fits that width, and `from_code` gives it back.
- An iterator's range is within the list.
- The work limit is a `Size`, from 0 to 2^56. For no limit, pass `1 << 56`.
