# prefixlist
This Stet package keeps a long list of paths, addresses or words in little memory. You build the list once, and can't change it afterward. You can then read an entry by its index, iterate from anywhere, and, if the entries are sorted, find those that begin with a prefix. You can also save the list as bytes, or take a part of it. Its entries can be text, bytes or sequences of symbols, such as numbers.

Each entry is stored as a *record*, which has the length that it shares with the one before, and a new ending. Some entries are *restart points*, which are written in full. A lookup decodes from the restart point before its entry, and the bytes that it goes through are its *work*. You give a limit on that work, and the package places the restart points to make the smallest list that respects it.

## Getting started
Make a program, and add this package to it. Put the path of this folder in the last command.

```sh
stet new words tool empty
cd words
stet add PATH/TO/THIS/FOLDER local/prefixlist
```

Replace src/main.stet with this, which builds a list, reads one entry, and searches for a prefix.

```stet
import local/prefixlist { StringList }

fn main() {
  words = StringList.new(["car", "card", "care", "cat", "dog"], work_limit: 256)
  Console.print(words.get(3) else "no such entry")  // cat

  found = words.prefix_range("car")
  for word in words.iter_range(found.start, found.end) { Console.print(word) }  // car, card, care
}
```

Then run it. It prints "cat", "car", "card" and "care", each on its own line.

```sh
stet run
```

Each example below is a whole src/main.stet too, and its comments show what it prints. For a longer one, run `stet run demo/main.stet` in this folder.

## What's proved and what's only tested
Stet proves the following for every input. It holds of a `StringList`, a `ByteList`, and a `SymbolList` of any of the nine built-in symbol types, which are u8, u16, u32, u64, i8, i16, i32, Int and Char. The sections after this one describe each call.
- **Entries.** `get` returns exactly the entry that was given at that index, or none outside the list. An iterator gives exactly the entries of its range, in order.
- **Work.** The bytes that `get` really decodes are within the limit, and are what `lookup_work` says. Starting an iteration and taking its first entry is within the limit too, and each entry after that decodes one record.
- **Size.** No other placement of restart points within the limit makes the list smaller. `stored_size` and `restart_points` describe the placement that was chosen.
- **Refusal.** A build is refused only if no placement meets the limit, which is exactly when some entry's full record is over it. `LimitTooLow` names the first of the longest entries, and the lowest limit that works.
- **Search.** It returns just the entries that begin with the prefix, and an empty range is where its prefix would go. It's refused, and `is_sorted` is false, exactly when the entries weren't in order.
- **A search's cost.** It looks at no more restart points than two binary searches do, and otherwise decodes at most twice the limit. The bytes that it compares are at most twice the limit, plus one more than the prefix's size for each step that those searches could take.
- **Saving and loading.** The bytes that a list saves always load, as a list that's the same in every way. Any bytes that load are just what the loaded list saves as, and everything above about entries, work, size and search holds of that list too.
- **Parts.** A part has exactly the entries of its range, in order, and the same limit. Everything above about entries, work, size, search and saving holds of it too. The compiler doesn't let the call change the first list.
- **A part's cost.** Add the stored bytes that the range covers to the work of looking up its first entry. The part is at most 16 bytes larger than that sum. Taking it decodes at most twice the sum, and compares at most twice the sum.
- **Panics.** Building, `get`, iterating or taking a part within the list, searching, saving and loading never panic, whatever the bytes.

The proofs stop short in four ways:
- They count only the bytes that are decoded or compared. They don't count finding a lookup's restart point, copying out the entry that's returned, or the extra look that `part` takes at each record's lengths.
- The bounds on comparing, and on the restart points that a search looks at, are proved only for `ByteList`. The other two lists pass their searches and parts to one.
- Any call can still run out of memory.
- A `must` line in your program doesn't use these proofs. `must not panic` refuses the calls that read a list, and `must only panic explicitly` asks you to check a search's range before you iterate over it. A `claim never panics` on your own function does use them.

Some things are only tested:
- Tests check that `stored_size` is the memory that the list really holds. test/memory.stet compares it with the runtime's count, to within 32 KB on lists of a few MB.
- Tests check that a build takes linear time, and that a read does no other work that grows with the list, such as a scan of the restart points. test/scaling.stet gives a `StringList` a limit on CPU time for each, which would only catch a gross slowdown.
- A `SymbolList` of a type of your own is only tested. To have it proved, put a claim on a function of yours that uses the list, as proved.stet does.
- The time and memory of saving and loading are only tested. test/scaling.stet loads entries that are over 10^12 bytes in full, and test/memory.stet holds ordinary loads of a few MB to three times their stored size.
- So are the time and memory of taking a part, and that it keeps none of the first list's memory. test/scaling.stet takes parts that are over 10^12 bytes in full, and test/memory.stet holds parts of a few MB to the memory that "Taking a part" describes.
- Tests check that the saved bytes have the layout and the size that this page gives. They have a second writer that follows this page.
- Tests check that a part has the very placement that a build would choose, among those that are equally small.
- Tests check the width of each built-in symbol type, that each kind of list is saved under a name of its own, which reason a refusal to load gives, and the wording of the failures.
- Scripts check that programs which import the package are released. Those in test/ release this page's examples and others, and slow/mixes.sh tries `claim never panics` on about 200 mixes of calls.

The tests also compare short lists with a model that tries every placement, and lists of a million entries with plain ones. The figures in this page's tables were measured by hand. To run the proofs and the tests yourself, run `stet prove --thorough` and then `stet test --thorough --scripts` in this folder.

Four rules are checked at run time, and the call panics if one is broken:
- Each symbol that's stored or searched for has to come back. So its type's width is from 1 to 8, its code fits that width, and `from_code` undoes its code.
- Each symbol that's saved has a code that its type's `has_code` accepts, since the bytes wouldn't load otherwise.
- The range of an iterator or a part is within the list.
- The work limit is a `Size`, from 0 to 2^56. For no limit, pass `1 << 56`.

## Calls
`StringList` holds text, `ByteList` holds byte strings, and `SymbolList<T>` holds sequences of symbols. All three have the same calls. A `ByteList` takes its entries as slices, so pass a `List<List<u8>>` as `entries.map(entry => entry[..])`.

| Call | What it does |
|-|-|
| `new(entries, work_limit)` | Builds the list, in linear time. Entries may be empty, repeated or in any order. Fails with `LimitTooLow { index, needed }` if an entry is over the limit even in full. `needed` is the lowest limit that works. |
| `size`, `is_sorted`, `work_limit` | The number of entries, whether each is at least the one before it, and the limit on a lookup's work. |
| `get(index)` | The entry, or none if the index is out of range. |
| `iter(start = 0)`, `iter_range(start, end)` | The entries from `start` on, or up to but not including `end`. Like a slice, it panics unless `0 <= start <= end <= size`. |
| `prefix_range(prefix)` | The `IndexRange { start, end }` of the entries that begin with the prefix. If there are none, it's empty, and is where the prefix would go. Fails with `NotSorted` if the entries weren't sorted. |
| `part(start, end)` | A new list of the entries from `start` up to but not including `end`, numbered from 0. It panics on the same ranges as `iter_range`. |
| `stored_size()`, `restart_points()`, `lookup_work(index)` | What the list takes in bytes, where it restarts, and what one lookup costs. |
| `save()` | The list as bytes. They're at most 64 more than `stored_size()`, plus the name of your own symbol type. |
| `load(bytes)` | The list that was saved, as in `StringList.load(bytes)`. Fails with a `LoadError`. |

Text is in order when its UTF-8 bytes are, which is how `sorted()` leaves it. So "Z" comes before "a".

The package is for programs in Stet. If you export your own functions to another language, such as Python, they may not be able to pass on its failures or an `IndexRange`, so use types of your own there.

## Work and size
An entry's record is two lengths and its ending. A length takes one byte up to 127, two up to 16,383, and so on.

- **The work of a lookup** is the bytes of the records from its restart point to its entry. So the limit has to be a few bytes more than your longest entry. The binary search that finds the restart point isn't counted.
- **The size of a list** is its records, and 16 bytes for each restart point.

Starting an iteration and taking its first entry costs one lookup, and each entry after that costs one record. A search is two binary searches over the restart points, each followed by at most the limit's worth of decoding and comparing.

A higher limit gives a smaller list and slower lookups. These are from bench/main.stet, with five million made-up entries, read at random. Each list was built in about a second, and iterating took 15 to 35 ns an entry.

| Entries | In full | Limit | Stored | `get` | `prefix_range` |
|-|-:|-:|-:|-:|-:|
| Words | 58 MB | 256 | 21 MB | 0.5 µs | 2 µs |
| Words | 58 MB | 1024 | 19 MB | 0.7 µs | 3 µs |
| Paths | 353 MB | 256 | 123 MB | 0.8 µs | 4 µs |
| Paths | 353 MB | 1024 | 95 MB | 0.8 µs | 4 µs |

## Symbols
A symbol can be a u8, u16, u32, u64, i8, i16, i32, Int or Char. Each takes its type's width in work and in size (3 bytes for a Char), so choose the narrowest that fits. For a type of your own, say how to number it. Sequences are then in order when their codes are.

Your type has to be one that could be a Map's key, or the program won't compile. A float, or a type with its own test for `==`, can be equal to a value that it isn't the same as, so it could come back changed. To store floats, store their `bits()`.

```stet
import local/prefixlist { Symbol, SymbolList }

type Move = left | right | forward

Move is Symbol {
  width = 1  // The bytes that a code takes, from 1 to 8.

  fn code(self) -> u64 { u64(Int(self)) }
  fn from_code(code: u64) -> Move { Move.all[Int(code)] }
}

fn main() {
  routes = SymbolList<Move>.new([[:left], [:left, :forward], [:right]], work_limit: 64)
  found = routes.prefix_range([:left])
  Console.print("{routes.iter_range(found.start, found.end).list()}")  // [[left], [left, forward]]
}
```

## Saving and loading
Build a list once, and ship it or keep it on disk. The package touches no files, so you store the bytes.

```stet
import io
import local/prefixlist { StringList }

fn main() {
  built = StringList.new(["car", "card", "care", "cat", "dog"], work_limit: 256)
  io.save("words.list", built.save())

  words = StringList.load(io.read("words.list"))
  Console.print("{words.get(3) else "no such entry"}, within {words.work_limit}")  // cat, within 256
}
```

A new program may not use any file, so Stet refuses this one until you allow words.list. The first of these commands adds that file to your package.stet.

```sh
stet needs --fix
stet run
```

A loaded list gives every answer that the saved one did, and saves as the same bytes. The same entries and limit save as the same bytes on any machine.

The bytes may be damaged, or made by anyone. Loading checks every rule of a built list, and fails with the first of these `LoadError`s that applies:

| Reason | Means |
|-|-|
| `:not_a_saved_list` | The bytes don't begin with the mark. |
| `:unknown_version(number)` | They have a version that this package can't read. |
| `:another_kind` | Their checksum is right, but they're of another kind. Text loads only as text, bytes as bytes, and symbols as the very type that was saved. |
| `:invalid` | Anything else that saving wouldn't have written. |

The checksum only catches accidents. Someone who can change the bytes can give you a different valid list. It has the limit that its bytes give, however high, so check `work_limit` if you don't trust them.

Neither call holds all the entries in full, so time and memory grow only with the saved bytes. Ordinary bytes take about twice their size to load, but bytes that were made to be costly can take about 20 times. These are the five million entries from above, timed by bench/main.stet. The peak is the resident memory of a program that reads the file and loads it, so it includes the given bytes.

| Entries | Limit | Stored | Saved | Build | `save` | `load` | Peak while loading |
|-|-:|-:|-:|-:|-:|-:|-:|
| Words | 256 | 21 MB | 20 MB | 1.1 s | 9 ms | 0.23 s | 42 MB |
| Words | 1024 | 19 MB | 19 MB | 1.1 s | 8 ms | 0.27 s | 39 MB |
| Paths | 256 | 123 MB | 119 MB | 1.2 s | 54 ms | 0.42 s | 248 MB |
| Paths | 1024 | 95 MB | 94 MB | 1.2 s | 41 ms | 0.33 s | 192 MB |

To save or load symbols of your own type, make it a `SavedSymbol` too. Without that, only those two calls don't compile. Its name and width identify it, so change the name if its codes change their meaning.

That's why this example writes out each case's code, and doesn't use its position as the one above does. A new case moves those after it, and bytes that were saved by position would then load as other symbols, with no warning. Here you can add a case anywhere and the old codes keep their meaning. The `match` won't compile until you give it a code, which has to be one that no case has ever had.

```stet
import local/prefixlist { SavedSymbol, Symbol, SymbolList }

type Move = left | right | forward

Move is Symbol, SavedSymbol {
  width = 1
  name = "Move"

  // Saved bytes hold these numbers. Never change one, and give a new case a new one.
  fn code(self) -> u64 {
    match self {
      :left => 0
      :right => 1
      :forward => 2
    }
  }

  fn has_code(code: u64) -> Bool { Move.all.any(move => move.code() == code) }

  fn from_code(code: u64) -> Move {
    Move.all.first_where(move => move.code() == code) else panic("it's only given a Move's code")
  }
}

fn main() {
  bytes = SymbolList<Move>.new([[:left], [:left, :forward], [:right]], work_limit: 64).save()
  Console.print("{SymbolList<Move>.load(bytes).iter(1).list()}")  // [[left, forward], [right]]
}
```

## Taking a part
`part` makes a range into a list of its own, of the same kind and with the same work limit. This saves just the paths under one folder.

```stet
import io
import local/prefixlist { StringList }

fn main() {
  paths = StringList.new(["/docs/a.txt", "/photos/b.jpg", "/photos/c.jpg", "/src/d.c"], 256)
  found = paths.prefix_range("/photos/")
  io.save("photos.list", paths.part(found.start, found.end).save())

  photos = StringList.load(io.read("photos.list"))
  for path in photos.iter() { Console.print(path) }  // /photos/b.jpg, /photos/c.jpg
}
```

It writes a file too, so allow that before you run it.

```sh
stet needs --fix
stet run
```

A part is the list that `new` would make of those entries, so its restart points are placed afresh. It can be searched if its own entries are sorted, even when the whole list's aren't. It shares no memory with the first list, which is left as it was.

It has only one entry in full at a time. So time and memory grow with the stored bytes that the range covers, plus one lookup. These are for the middle half of the five million entries from above, timed by bench/main.stet. The added memory is the most that the call holds at once, with the part itself.

| Entries | Limit | The part | `part` | Added memory |
|-|-:|-:|-:|-:|
| Words | 256 | 10 MB | 0.15 s | 23 MB |
| Words | 1024 | 10 MB | 0.16 s | 23 MB |
| Paths | 256 | 61 MB | 0.25 s | 64 MB |
| Paths | 1024 | 47 MB | 0.23 s | 50 MB |

Planning a part takes 9 bytes for each entry, which is why short entries need more than the part's own size. It also keeps the entries within one limit's reach that could still be restart points, which only matters at a very high limit.

## Releasing your program
A program with nothing of its own to prove needs none of this package's proofs, so it can use any symbol type and keep any list in a constant.

If it has a claim or a `must` line, or calls another package's function that has a `proved require`, its release may prove this package again, for your types and constants. That's what lets you write `claim never panics` on a function that mixes these calls, with ranges inside the list. Such a program has three limits, which come from how Stet proves things:

- **It can only load a symbol type of your own if Stet can prove that its methods return,** for each number that fits the width and that `has_code` accepts. It usually can't if `from_code` builds a text or a list. So have the type hold its number, and make the text in another method.
- **A constant can't hold a list that comes from `part`,** or that a function of yours with a `require` builds or loads. So keep that list's saved bytes in one constant, and load them in another.
- **A function that claims never to panic can't name a constant that panics if its load fails,** since Stet doesn't look at the bytes. So pass the list to the function.

This program goes round all three limits.

```stet
import local/prefixlist { SavedSymbol, StringList, Symbol, SymbolList }

type Country = distinct u16  // Two ASCII letters.

Country is Symbol, SavedSymbol {
  width = 2
  name = "Country"

  fn code(self) -> u64 { u64(self) }
  fn has_code(code: u64) -> Bool { (code & 0x8080) == 0 }
  fn from_code(code: u64) -> Country { Country(code) }
}

fn Country.letters(self) -> Text { u16(self).be_bytes().utf8_lossy() }

const saved: List<u8> =
  StringList.new(["car", "cat", "dog"], 64).part(0, 2).save() catch _ { panic("they fit") }
const words: StringList = StringList.load(saved) catch _ { panic("it's a saved list") }

fn matches(list: StringList, prefix: Str) -> StringList {
  claim never panics

  found = list.prefix_range(prefix)
  list.part(found.start, found.end)
}

fn main() {
  Console.print("{matches(words, "ca").size}")  // 2

  bytes = SymbolList<Country>.new([[Country(0x4652)]], 64).save()
  for trip in SymbolList<Country>.load(bytes).iter() { Console.print(trip[0].letters()) }  // FR
}
```

## The saved layout
This is version 1. The numbers in the table are unsigned, with the highest byte first.

| Offset | Bytes | What |
|-:|-:|-|
| 0 | 8 | The mark `50 46 58 4C 49 53 54 0A`, which is "PFXLIST" and a line feed |
| 8 | 4 | The version, 1 |
| 12 | 8 | K, the size of the kind |
| 20 | 8 | The work limit, at most 2^56 |
| 28 | 8 | The number of entries |
| 36 | 8 | R, the number of restart points |
| 44 | K | The kind, in UTF-8 |
| 44 + K | 8 × R | The index of each restart point, in rising order. The first is 0, and an empty list has none |
| 44 + K + 8 × R | up to the checksum | One record for each entry, in order, and nothing else |
| the last 4 | 4 | The CRC-32 of all the bytes before it, as in gzip and zlib's `crc32` |

A record is the number of bytes that its entry shares with the start of the one before, the size of its ending, and that ending. The two numbers are unsigned LEB128, in as few bytes as they take: seven bits to a byte, lowest first, with the top bit set in all but the last. A restart point shares 0 bytes. Any other entry shares all that it can, even part of a character or a symbol.

| The kind | Each entry is |
|-|-|
| `bytes` | Any bytes |
| `text` | Valid UTF-8 |
| `u8`, `u16`, `u32`, `u64` | Codes of 1, 2, 4 or 8 bytes. A code is the number itself |
| `i8`, `i16`, `i32`, `Int` | Codes of 1, 2, 4 or 8 bytes. A code is the number plus 2^7, 2^15, 2^31 or 2^63 |
| `Char` | Codes of 3 bytes. A code is the code point, up to 10FFFF in hex and not from D800 to DFFF |
| Your type's width, a colon and its name, as in `1:Move` | Codes of that width that the type has |

A code has its highest byte first. Sortedness isn't saved, since loading works it out.

No lookup may be over the limit, and no other placement of restart points within the limit may be smaller, both as "Work and size" counts them. So a restart point counts as 16 bytes, though it's saved in 8. Any equally small placement loads, and is kept. Among those, a build puts the last restart point as late as it can, and then does the same for the entries before that one.

For example, the text entries "a" and "a" at limit 256 are:

```text
50 46 58 4C 49 53 54 0A  00 00 00 01    the mark and the version
00 00 00 00 00 00 00 04                 K
00 00 00 00 00 00 01 00                 the limit
00 00 00 00 00 00 00 02                 the number of entries
00 00 00 00 00 00 00 01                 R
74 65 78 74                             "text"
00 00 00 00 00 00 00 00                 a restart point at 0
00 01 61  01 00                         the two records
74 17 C1 20                             the checksum
```
