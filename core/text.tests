test "it agrees with a check of the whole entry, wherever the shared bytes end" {
  previous = "aé€😀z".bytes
  endings: List<List<u8>> = [
    [],
    ['z'],
    [0x80],
    [0xa9],
    [0xc3],
    [0xc3, 0xa9],
    [0x82, 0xac],
    [0x9f, 0x98, 0x81],
    [0x80, 0x80, 0x80],
  ]
  for shared in 0..=previous.size {
    for ending in endings {
      entry = concat([previous[..shared], ending])
      expect ends_as_text(entry, shared) == (entry.utf8() is not none)
    }
  }
}
