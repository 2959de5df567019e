part of symbol

// A code that has few enough bits is in the last `width` of its eight bytes.
proof fn low_bytes(code: u64, width: Int) {
  require 1 <= width <= 8, code.bit_width() <= 8 * width

  claim code < pow256(width)
  claim code.be_bytes()[8 - width..] == big_endian_bytes(code, width)

  cases width
}

pub proof fn codes_read_back(codes: [u64], width: Int) {
  require width >= 1, every code in codes { code < pow256(width) }

  claim packed(codes, width).size == codes.size * width
  claim every i in 0..codes.size {
    big_endian(packed(codes, width)[i * width..i * width + width]) == codes[i]
  }

  if codes.size > 0 { codes_read_back(codes[..codes.size - 1], width) }
}

proof fn first_code(codes: [u64], width: Int) {
  require width >= 1, codes.size > 0

  claim packed(codes, width) == big_endian_bytes(codes[0], width) + packed(codes[1..], width)
}

// Every code takes the same number of bytes, so two sequences' codes line up in their bytes.
proof fn codes_compare_as_bytes(a: [u64], b: [u64], width: Int) {
  require width >= 1,
    every code in a { code < pow256(width) },
    every code in b { code < pow256(width) }
  decreases a.size

  claim packed(a, width).less(packed(b, width)) == codes_precede(a, b)
  claim packed(a, width).starts_with(packed(b, width)) == b.is_prefix_of(a)

  if a.size > 0 { first_code(a, width) }
  if a.size > 0 and b.size > 0 {
    big_endian_order(big_endian_bytes(a[0], width), big_endian_bytes(b[0], width))
    if a[0] == b[0] {
      codes_compare_as_bytes(a[1..], b[1..], width)
    } else {
      // The first codes differ, so their bytes settle the order.
      less_before(packed(a, width), packed(b, width), width)
    }
  }
}

proof fn symbols_compare_as_bytes<T: Symbol>(a: [T], b: [T]) {
  require are_storable(a), are_storable(b)

  claim encoding(a).less(encoding(b)) == precedes(a, b)
  claim encoding(a).starts_with(encoding(b)) == b.is_prefix_of(a)

  codes_compare_as_bytes(codes(a), codes(b), T.width)
}

pub proof fn same_order<T: Symbol>(stored: [[u8]], entries: [List<T>]) {
  require are_encodings(stored, entries)

  claim every i in 1..entries.size {
    stored[i].less(stored[i - 1]) == precedes(entries[i], entries[i - 1])
  } by {
    symbols_compare_as_bytes(entries[i], entries[i - 1])
  }
}

pub proof fn same_matches<T: Symbol>(stored: [[u8]], entries: [List<T>], prefix: [T]) {
  require are_encodings(stored, entries), are_storable(prefix)

  claim every i in 0..entries.size {
    stored[i].starts_with(encoding(prefix)) == prefix.is_prefix_of(entries[i])
      and stored[i].less(encoding(prefix)) == precedes(entries[i], prefix)
  } by {
    symbols_compare_as_bytes(entries[i], prefix)
  }
}
