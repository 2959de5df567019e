// Times each operation on long lists.
import prefixlist { StringList }
import random
import ./samples

const count = 5_000_000
const lookups = 1_000_000

// Prints the time for one operation. `work` returns a total, so that it can't be skipped.
fn time(name: Str, operations: Int, work: fn() -> Int) {
  start = Clock.monotonic()
  total = work()
  nanoseconds = (Clock.monotonic() - start).micros() * 1000 / operations
  Console.print("  {name.pad_end(14)} {"{nanoseconds}".pad_start(6)} ns   (total {total})")
}

fn measure_saving(list: StringList) {
  start = Clock.monotonic()
  bytes = list.save()
  saved_at = Clock.monotonic()
  loaded = StringList.load(bytes)
  loaded_at = Clock.monotonic()
  Console.print(
    "  saved as {bytes.size.with_commas()} bytes in {(saved_at - start).ms()} ms, "
      + "and {loaded.size.with_commas()} entries loaded in {(loaded_at - saved_at).ms()} ms"
  )
}

fn measure_part(list: StringList) {
  start = Clock.monotonic()
  half = list.part(list.size / 4, list.size * 3 / 4)
  elapsed = Clock.monotonic() - start
  Console.print(
    "  the middle half is {half.stored_size().with_commas()} bytes in {elapsed.ms()} ms"
  )
}

fn measure(name: Str, entries: [Text], work_limit: Size) {
  start = Clock.monotonic()
  list = StringList.new(entries, work_limit)
  elapsed = Clock.monotonic() - start
  Console.print(
    "{name}, limit {work_limit}: {entries.sum(entry => entry.size).with_commas()} bytes became "
      + "{list.stored_size().with_commas()} in {elapsed.ms()} ms"
  )

  measure_saving(list)
  measure_part(list)

  var rng = random.new(3)
  indexes = List.filled_by(lookups, _ => rng.below(entries.size))
  prefixes = indexes.map(i => "{entries[i].first_bytes(entries[i].size - 1)}")
  time("get", lookups, () => indexes.sum(i => (list.get(i) else panic("it's in range")).size))
  time("iter", entries.size, () => list.iter().filter(entry => entry.size == 0).size)
  time("prefix_range", lookups, () => prefixes.sum(prefix => {
    found = list.prefix_range(prefix) catch _ { panic("the samples are sorted") }
    found.end - found.start
  }))
}

fn main() {
  for (name, entries) in [("words", samples.words(count)), ("paths", samples.paths(count))] {
    for work_limit in [256, 1024] { measure(name, entries, work_limit) }
  }
}
