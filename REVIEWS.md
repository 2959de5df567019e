# Reviews

## 2027-01-07, of d805fde
Two bugs, both of which stop a program that imports the package from being released. I found no wrong answer, lost entry or unexpected panic.

### What I tried
All but the benchmark ran from programs that got the package by `stet add`.
- 140,000 cases against a separate model, written from README.md, with no difference. They built, read, searched, saved, loaded and took parts of bytes, text, the nine symbol types and a user's type. They had ties, empty and unsorted entries, split characters, lengths around 128, and limits at and just under the lowest. The loads had other equally small placements, worse ones, other kinds, and bytes that were cut short, doubled or changed under a right checksum.
- README.md's five examples, which run and release as shown, and the benchmark, whose sizes match and whose times were lower here.
- Loads and parts of 10 to 40 MB of growing, shrinking and empty entries, a count of 2^56 with one record, and 16 tasks taking parts of one list.
- Releasing with 18 symbol types of a user's own, and with claims and `must` lines on the calling code. Passing off a user's type as a built-in one doesn't compile.

### Bug 1. A program that loads a correct symbol type of its own can't be released
```stet
import local/prefixlist { SavedSymbol, Symbol, SymbolList }

type Id = distinct u32

Id is Symbol, SavedSymbol {
  width = 4
  name = "Id"

  fn code(self) -> u64 { u64(self) }
  fn has_code(_code: u64) -> Bool { true }
  fn from_code(code: u64) -> Id { Id(code) }
}

fn main() {
  bytes = SymbolList<Id>.new([[Id(1)]], work_limit: 64).save()
  Console.print("{SymbolList<Id>.load(bytes).size}")
}
```
**Right answer:** `stet release` passes, and the program prints 1. `SavedSymbol` says that `has_code` "may be asked about any number that fits the width", and every such number is an `Id`. The program has no claim or `must` line of its own.

**What it did:** `stet run` prints 1, but `stet release` builds nothing: "the claim at deps/local.prefixlist/prefixlist.stet:216 isn't proved", about the step at line 386, "for `SymbolList.load<Id>`". Nothing in the message points to `has_code`.

It's the same for a `distinct u8` at width 1, a record of a u16 at width 2, and a record of a Char at width 3 whose `has_code` is `Char.of(u32(code)) is not none`. The program above is released if it doesn't load, or if `has_code` is `code < 1 << 32`.

### Bug 2. `claim never panics` is refused on a caller that searches, takes a part and saves it
```stet
import local/prefixlist { StringList }

fn f(list: StringList, prefix: Str) -> List<u8> {
  claim never panics

  found = list.prefix_range(prefix)
  list.part(found.start, found.end).save()
}

fn main() { Console.print("{f(StringList.new(["a"], 256), "a").size}") }
```
**Right answer:** `stet release` passes. README.md said that these calls are proved never to panic, and that "a `claim never panics` on your own function does use" those proofs. This is the very job that `part` was added for.

**What it did:** the release fails inside the package: "the claim at deps/local.prefixlist/core/proofs/taking.stet:55 isn't proved". So does `stet prove --thorough`.

With the same claim, a function that does `list = StringList.load(bytes)` and then `list.part(0, list.size).size` is refused in another way: "It couldn't rule out a panic at byte_list.stet:139 (in `record_sizes`…)". So is one that builds, searches, takes a part and saves it. The claim passes on `part` alone and on `load` alone, and the program above is released without it.

README.md now warns of both bugs, under "What's proved". Those two lines can go when they're fixed.

### For the owner to decide
- **Loading can take 20 times the saved bytes.** A valid 10.5 MB file of the 2,100,000 text entries "a", "aa", "aaa" and so on, at limit 2^56, peaked at 218 MB, and one of 23.7 MB at 437 MB. That's still linear, but README.md's table shows about twice, and the bytes may be made by anyone. Should loading be held to a smaller multiple?
- **Loaded bytes choose their own work limit.** In a 40 MB file at limit 2^56, one `get` took 44 ms. A caller can check `work_limit` after loading, but README.md doesn't suggest it.
- **A user's type that changes, but keeps its name, loads as other symbols without warning.** I saved `[left, forward]` with README.md's `Move`, put a new case `back` first, and loaded `[back, right]`. README.md does say to change the name, but its example numbers the cases by position, which makes this easy to do.

## 2027-01-07, second review, of f285240
Two more bugs that stop an importing program from being released. They're numbered on from those above, and README.md's warnings cover neither. I found no wrong answer, lost entry or unexpected panic.

### What I tried
All but the last ran from programs that got the package by `stet add`.
- JavaScript and Wasm builds, on 20,000 lists with NULs, byte-order marks and four-byte characters, and with symbols over 2^53. Entries, searches and parts were right, and both saved the same bytes. A native build saved the same bytes too, on the 3,000 that I compared.
- A list of 4.5 GB, which was built, saved, loaded, read, searched and cut to a part. Entries on each side of 2^14, 2^21 and 2^28 bytes.
- Two million entries at limits from 10 to 2^56, with parts of parts 20 deep. The times follow the limit as README.md says.
- Lists in constants, in records and in `Frozen`, copied and finished iterators, and the lowest and highest Int as an index.
- Releasing with 24 symbol types of a user's own, including ones that hold text, lists, arrays and dates, or whose methods loop.
- Exporting a caller's function to seven other languages, `stet prove deps`, and the package's own `stet release` and `stet publish`. The last three pass.

### Bug 3. A program that keeps a list in a constant can't be released
```stet
import local/prefixlist { StringList }

const words: StringList = StringList.new(["car", "cat"], 64) catch _ { panic("they fit") }

fn main() { Console.print(words.get(1) else "none") }
```
**Right answer:** `stet release` passes, and the program prints "cat". A frozen list of words is an ordinary thing to keep in a constant, and README.md says to "build a list once, and ship it". The program has no claim, `must` line or symbol type of its own.

**What it did:** `stet run` prints "cat", but `stet release` builds nothing: "the claim at deps/local.prefixlist/core/byte_list.stet:36 isn't proved", since "the prover wasn't run on it, because it leads to code that isn't covered". `stet prove` fails too.

It's the same for a `ByteList`, for a `SymbolList<u16>` (at prefixlist.stet:218), and for a constant that's loaded from an `embed` of a saved list. The program is released if `words` is a local, or if the constant holds only the saved bytes and `main` loads them. The message says that this may be Stet's fault. A constant of a small package that I wrote, with a claim on its type and a `ProofOnly` field, was released.

### Bug 4. Loading some correct symbol types that hold text stops a release, even if they follow README.md's advice
```stet
import local/prefixlist { SavedSymbol, Symbol, SymbolList }

data Country { letters: Text }  // Two ASCII letters, such as "FR".

Country is Symbol, SavedSymbol {
  width = 2
  name = "Country"

  fn code(self) -> u64 { @letters.bytes.be16(0) else panic("it has two letters") }
  fn has_code(code: u64) -> Bool { code < 1 << 16 and u16(code).be_bytes().is_ascii() }
  fn from_code(code: u64) -> Country { Country { letters: u16(code).be_bytes().utf8_lossy() } }
}

fn main() {
  bytes = SymbolList<Country>.new([[Country { letters: "FR" }]], work_limit: 64).save()
  Console.print("{SymbolList<Country>.load(bytes).iter().list()}")
}
```
**Right answer:** `stet release` passes. Unlike in bug 1, `has_code` first refuses numbers that are too big for the width, as README.md advises. I ran all 65,536 numbers, and each of the 16,384 that it accepts comes back as the same code.

**What it did:** `stet run` prints the entry, but `stet release` builds nothing: "3 claims aren't proved", at core/proofs/saved_symbol.stet:50 and 52 and core/symbol.stet:108. For the last, "the search reached its limit" on `bytes.size == codes.size * width`, which names nothing that the user wrote. `stet prove --thorough` fails too.

It's the same with `else 0` in place of the `panic`, for four letters at width 4, and for a list of up to 8 bytes at width 8 whose `from_code` has a `while` loop. The program above is released if it doesn't load, and so were types that look their text up in a constant list. One more type failed in a way that's closer to bug 1: it holds a `List<u8>`, and its `code` is `@bytes.load_be16(0)`. README.md warns only about `has_code` and `from_code`.

### For the owner to decide
- **The package's failures and `IndexRange` can't be passed on to Python and some other languages.** `export fn count(bytes: [u8]) -> Size fails LoadError { StringList.load(bytes).size }` builds for C and JavaScript. For Python, Rust, Go, Swift and Kotlin it's refused: "It fails with a type that isn't pub, or that's in a private module". Returning an `IndexRange` to Python is refused too. It builds if the caller catches the failure and fails with a type of its own. SPEC.md doesn't ask for other languages. Should this work?
