part of byte_list

spec fn are_sizes_of(entries: [[u8]], sizes: [RecordSizes]) -> Bool {
  sizes.size == entries.size and every i in 0..sizes.size {
    sizes[i].full == record_size(entries, i, true)
      and sizes[i].change == record_size(entries, i, false)
  }
}

proof fn sizes_are_consistent(entries: [[u8]], sizes: [RecordSizes]) {
  require are_sizes_of(entries, sizes)

  claim placement.is_consistent(sizes)

  prove every i in 1..sizes.size { sizes[i].full <= sizes[i - 1].full + sizes[i].change } by {
    shared = shared_with_previous(entries, i)
    record.full_size_is_bounded(entries[i - 1].size, shared, entries[i].size - shared)
  }
}
