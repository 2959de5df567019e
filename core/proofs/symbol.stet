part of symbol

// A code that has few enough bits is in the last `width` of its eight bytes.
proof fn low_bytes(code: u64, width: Int) {
  require 1 <= width <= 8, code.bit_width() <= 8 * width

  claim code < pow256(width)
  claim code.be_bytes()[8 - width..] == big_endian_bytes(code, width)

  cases width
}

proof fn codes_read_back(codes: [u64], width: Int) {
  require width >= 1, every code in codes { code < pow256(width) }

  claim packed(codes, width).size == codes.size * width
  claim every i in 0..codes.size {
    big_endian(packed(codes, width)[i * width..i * width + width]) == codes[i]
  }

  if codes.size > 0 { codes_read_back(codes[..codes.size - 1], width) }
}
