// Checks `stored_size` against the memory that the runtime says a list holds, and that
// loading and taking a part need little more.
import prefixlist { LimitTooLow, LoadError, StringList, SymbolList }
import runtime
import tasks
import ../bench/samples

// The runtime counts small blocks a batch at a time, which added up to 15 KB in trials, whatever
// the list's size. Each list here is over 1.5 MB.
const allowance = 32 << 10

// The memory that a list held while it was alive, and what it said that it held.
data Sizes { held: Int, stored: Int }

fn memory_left() -> Int {
  runtime.read(:memory_left) else panic("this task has a memory limit")
}

// Measures the memory that the list from `make` holds. `inspect` checks that list's entries, and
// returns its stored size.
fn check_held<L: Owned>(
  name: Str,
  make: concurrent fn() -> L fails LimitTooLow | LoadError,
  inspect: concurrent fn(L) -> Int,
) {
  // Only a task with a limit of its own has its memory counted as it goes, and not by sampling.
  sizes = tasks.isolated(limits: tasks.Limits { memory: 1 << 30 }, () => {
    before = memory_left()
    list = make()
    held = before - memory_left()

    // Reading the list afterward stops the compiler from freeing any of it early.
    Sizes { held, stored: inspect(list) }
  })

  Console.print("{name}: holds {sizes.held} bytes, and its stored_size is {sizes.stored}")
  if not (sizes.stored <= sizes.held <= sizes.stored + allowance) { panic("the sizes differ") }
}

// The script fails if `make` goes over `memory` at any moment, or its list hasn't `size` entries.
fn check_peak(memory: Size, size: Size, make: concurrent fn() -> StringList fails LoadError) {
  if tasks.isolated(limits: tasks.Limits { memory }, () => make().size) != size {
    panic("the sizes differ")
  }
}

fn inspect_strings(list: StringList, entries: [Text]) -> Int {
  if list.iter().list() != entries { panic("the entries differ") }
  list.stored_size()
}

fn check_strings(name: Str, entries: [Text], work_limit: Size) {
  check_held(
    name,
    () => StringList.new(entries, work_limit),
    list => inspect_strings(list, entries),
  )
}

fn check_symbols(name: Str, entries: [List<Char>], work_limit: Size) {
  check_held(
    name,
    () => SymbolList.new(entries, work_limit),
    list => {
      if list.iter().list() != entries { panic("the entries differ") }
      list.stored_size()
    },
  )
}

fn check_loading(name: Str, entries: [Text], work_limit: Size) {
  built = StringList.new(entries, work_limit)
  bytes = built.save()
  check_held("{name}, loaded", () => StringList.load(bytes), list => inspect_strings(list, entries))
  check_peak(3 * built.stored_size() - bytes.size, entries.size, () => StringList.load(bytes))
}

fn check_part(name: Str, entries: [Text], work_limit: Size) {
  (start, end) = (entries.size / 4, entries.size * 3 / 4)

  // The whole list is gone by the time that the part is measured.
  check_held(
    "{name}, part",
    () => StringList.new(entries, work_limit).part(start, end),
    taken => inspect_strings(taken, entries[start..end]),
  )

  // The plan takes 9 bytes an entry, and all but one of those are freed before the part is written.
  list = StringList.new(entries, work_limit)
  size = end - start
  needed = max(9 * size, list.part(start, end).stored_size() + size)
  check_peak(needed + 4 * allowance, size, () => list.part(start, end))
}

fn main() {
  check_strings("paths", samples.paths(100_000), 256)
  check_strings("one restart", samples.words(300_000), 1 << 56)
  check_strings("a restart for each entry", List.filled(150_000, "same"), 6)
  check_symbols("symbols", samples.words(150_000).map(word => word.char_list()), 256)
  check_loading("paths", samples.paths(100_000), 256)
  check_loading("words", samples.words(500_000), 1024)
  check_loading("a restart for each entry", List.filled(150_000, "same"), 6)
  check_part("paths", samples.paths(200_000), 256)
  check_part("words", samples.words(600_000), 1024)
  check_part("a restart for each entry", List.filled(300_000, "same"), 6)
}
