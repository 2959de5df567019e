// Checks long lists and long entries against the plain lists that they were built from.
import prefixlist { StringList }
import ../bench/samples

fn verify(holds: Bool, what: Str) {
  if not holds { panic("{what}") }
}

fn check_list(name: Str, entries: [Text], work_limit: Size) {
  built = StringList.new(entries, work_limit)
  check_answers(name, built, entries, work_limit)

  bytes = built.save()
  loaded = StringList.load(bytes)
  verify(bytes.size <= built.stored_size() + 64 and loaded.save() == bytes, "{name}: save")
  check_answers("{name}, loaded", loaded, entries, work_limit)

  (start, end) = (entries.size / 4 + 1, entries.size * 3 / 4)
  taken = loaded.part(start, end)
  verify(taken.save() == StringList.new(entries[start..end], work_limit).save(), "{name}: part")
  check_answers("{name}, part", taken, entries[start..end], work_limit)
}

// Checks every entry by iterating, and about 2,000 of them by lookups and searches.
fn check_answers(name: Str, list: StringList, entries: [Text], work_limit: Size) {
  verify(list.size == entries.size and list.iter().list() == entries, "{name}: iter")

  for index in 0..entries.size by entries.size.ceil_div(2000) {
    verify(list.get(index) == entries[index], "{name}: get {index}")
    verify(list.lookup_work(index) is some(work) and work <= work_limit, "{name}: work {index}")

    prefix = entries[index].first_bytes(entries[index].size * (index % 5) / 4)
    found = list.prefix_range(prefix)
    start = entries.partition_point(entry => entry < prefix)
    matches = entries[start..].partition_point(entry => entry.starts_with(prefix))
    verify(found.start == start and found.end == start + matches, "{name}: search {index}")
  }

  Console.print("{name}: {list.size} entries in {list.stored_size()} bytes")
}

fn main() {
  check_list("words", samples.words(1_000_000), 64)
  check_list("paths", samples.paths(1_000_000), 4096)
  check_list("empty entries", List.filled(1_000_000, ""), 1000)
  check_list("a restart for each entry", List.filled(1_000_000, "same"), 6)
  check_list("one restart", samples.words(50_000), 1 << 56)
  check_list("long entries", List.filled_by(20, i => "a".repeat(i * 300_000)), 6_000_000)
}
