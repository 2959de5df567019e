# Reviews

## 2027-01-07, of d805fde
Two bugs, both of which stop a program that imports the package from being released. I found no wrong answer, lost entry or unexpected panic.

### What I tried
All but the benchmark ran from programs that got the package by `stet add`.
- 140,000 cases against a separate model, written from README.md, with no difference. They built, read, searched, saved, loaded and took parts of bytes, text, the nine symbol types and a user's type. They had ties, empty and unsorted entries, split characters, lengths around 128, and limits at and just under the lowest. The loads had other equally small placements, worse ones, other kinds, and bytes that were cut short, doubled or changed under a right checksum.
- README.md's five examples, which run and release as shown, and the benchmark, whose sizes match and whose times were lower here.
- Loads and parts of 10 to 40 MB of growing, shrinking and empty entries, a count of 2^56 with one record, and 16 tasks taking parts of one list.
- Releasing with 18 symbol types of a user's own, and with claims and `must` lines on the calling code. Passing off a user's type as a built-in one doesn't compile.

### Bug 1. A program that loads a correct symbol type of its own can't be released
```stet
import local/prefixlist { SavedSymbol, Symbol, SymbolList }

type Id = distinct u32

Id is Symbol, SavedSymbol {
  width = 4
  name = "Id"

  fn code(self) -> u64 { u64(self) }
  fn has_code(_code: u64) -> Bool { true }
  fn from_code(code: u64) -> Id { Id(code) }
}

fn main() {
  bytes = SymbolList<Id>.new([[Id(1)]], work_limit: 64).save()
  Console.print("{SymbolList<Id>.load(bytes).size}")
}
```
**Right answer:** `stet release` passes, and the program prints 1. `SavedSymbol` says that `has_code` "may be asked about any number that fits the width", and every such number is an `Id`. The program has no claim or `must` line of its own.

**What it did:** `stet run` prints 1, but `stet release` builds nothing: "the claim at deps/local.prefixlist/prefixlist.stet:216 isn't proved", about the step at line 386, "for `SymbolList.load<Id>`". Nothing in the message points to `has_code`.

It's the same for a `distinct u8` at width 1, a record of a u16 at width 2, and a record of a Char at width 3 whose `has_code` is `Char.of(u32(code)) is not none`. The program above is released if it doesn't load, or if `has_code` is `code < 1 << 32`.

### Bug 2. `claim never panics` is refused on a caller that searches, takes a part and saves it
```stet
import local/prefixlist { StringList }

fn f(list: StringList, prefix: Str) -> List<u8> {
  claim never panics

  found = list.prefix_range(prefix)
  list.part(found.start, found.end).save()
}

fn main() { Console.print("{f(StringList.new(["a"], 256), "a").size}") }
```
**Right answer:** `stet release` passes. README.md said that these calls are proved never to panic, and that "a `claim never panics` on your own function does use" those proofs. This is the very job that `part` was added for.

**What it did:** the release fails inside the package: "the claim at deps/local.prefixlist/core/proofs/taking.stet:55 isn't proved". So does `stet prove --thorough`.

With the same claim, a function that does `list = StringList.load(bytes)` and then `list.part(0, list.size).size` is refused in another way: "It couldn't rule out a panic at byte_list.stet:139 (in `record_sizes`…)". So is one that builds, searches, takes a part and saves it. The claim passes on `part` alone and on `load` alone, and the program above is released without it.

README.md now warns of both bugs, under "What's proved". Those two lines can go when they're fixed.

### For the owner to decide
- **Loading can take 20 times the saved bytes.** A valid 10.5 MB file of the 2,100,000 text entries "a", "aa", "aaa" and so on, at limit 2^56, peaked at 218 MB, and one of 23.7 MB at 437 MB. That's still linear, but README.md's table shows about twice, and the bytes may be made by anyone. Should loading be held to a smaller multiple?
- **Loaded bytes choose their own work limit.** In a 40 MB file at limit 2^56, one `get` took 44 ms. A caller can check `work_limit` after loading, but README.md doesn't suggest it.
- **A user's type that changes, but keeps its name, loads as other symbols without warning.** I saved `[left, forward]` with README.md's `Move`, put a new case `back` first, and loaded `[back, right]`. README.md does say to change the name, but its example numbers the cases by position, which makes this easy to do.
