part of symbol

proof fn endings_decide<T: SavedSymbol>(list: ByteList, count: Int) {
  require 0 <= count <= list.size

  claim (every i in 0..count { are_own_from<T>(list.entries[i], 0) })
    == every i in 0..count { are_own_from<T>(list.entries[i], shared_at(list, i)) }

  if count == 0 { return }
  endings_decide<T>(list, count - 1)
  if count > 1 {
    ending_decides<T>(list.entries[count - 2], list.entries[count - 1], shared_at(list, count - 1))
  }
}

proof fn ending_decides<T: SavedSymbol>(previous: [u8], entry: [u8], shared: Int) {
  require 0 <= shared <= min(previous.size, entry.size), previous[..shared] == entry[..shared]

  claim if are_own_from<T>(previous, 0) {
    are_own_from<T>(entry, 0) == are_own_from<T>(entry, shared)
  }
}

// Bytes that are all the type's own codes are how their symbols would be written.
proof fn symbols_write_back<T: SavedSymbol>(bytes: [u8]) {
  require are_own_from<T>(bytes, 0)

  spec symbols = symbols_in<T>(bytes)
  claim are_storable(symbols) and bytes == encoding(symbols)

  codes_write_back(bytes, codes(symbols), T.width)
}

proof fn codes_write_back(bytes: [u8], codes: [u64], width: Int) {
  require width >= 1, bytes.size == codes.size * width
  require every i in 0..codes.size { codes[i] == big_endian(bytes[i * width..i * width + width]) }
  decreases codes.size

  claim packed(codes, width) == bytes

  if codes.size == 0 { return }
  last = codes.size - 1
  codes_write_back(bytes[..last * width], codes[..last], width)
  big_endian_order(bytes[last * width..], big_endian_bytes(codes[last], width))
}

proof fn symbols_read_back<T: SavedSymbol>(symbols: [T]) {
  require are_storable(symbols)

  claim are_own_from<T>(encoding(symbols), 0)
    == every symbol in symbols { T.has_code(symbol.code()) }
  claim if are_own_from<T>(encoding(symbols), 0) { symbols_in<T>(encoding(symbols)) == symbols }

  codes_read_back(codes(symbols), T.width)
  prove every i in 0..symbols.size { code_at<T>(encoding(symbols), i) == symbols[i].code() }
}

pub proof fn entries_write_back<T: SavedSymbol>(stored: [[u8]]) {
  require every entry in stored { are_own_from<T>(entry, 0) }

  claim every entry in stored {
    are_storable(symbols_in<T>(entry)) and entry == encoding(symbols_in<T>(entry))
  } by {
    symbols_write_back<T>(entry)
  }
}

pub proof fn entries_read_back<T: SavedSymbol>(stored: [[u8]], entries: [List<T>]) {
  require are_encodings(stored, entries)

  claim has_codes<T>(entries) == every entry in stored { are_own_from<T>(entry, 0) }
  claim if has_codes<T>(entries) { entries == stored.map(entry => symbols_in<T>(entry)) }

  prove every i in 0..entries.size {
    are_own_from<T>(stored[i], 0) == (every symbol in entries[i] { T.has_code(symbol.code()) })
      and if are_own_from<T>(stored[i], 0) { symbols_in<T>(stored[i]) == entries[i] }
  } by {
    symbols_read_back<T>(entries[i])
  }
}
