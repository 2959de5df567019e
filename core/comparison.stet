// Compares some bytes with a prefix that they may begin with. A search compares entries with the
// prefix that it was given. Loading and taking a part compare each entry with the one before it,
// which then stands as the prefix. All their comparing is done here, so that a claim can count it.

// Where an entry sorts, next to the entries that begin with the prefix.
pub type Position = before | among | after

// `matched` is how many bytes the entry and the prefix have in common at their start.
pub data Comparison { position: Position, matched: Size }

// Looks at the bytes that match, and at most one more.
pub inline fn compare(entry: [u8], prefix: [u8]) -> Comparison {
  claim result.position == position_of(entry, prefix)
  claim is_common_size(entry, prefix, result.matched)

  matched = entry.common_prefix(prefix).size
  position: Position = if matched == prefix.size {
    :among
  } else if matched == entry.size or entry[matched] < prefix[matched] {
    :before
  } else {
    :after
  }

  Comparison { position, matched }
}

// Bytes that are known to match can be left out of a comparison.
pub proof fn resumes(entry: [u8], prefix: [u8], known: Int) {
  require 0 <= known <= min(entry.size, prefix.size), entry[..known] == prefix[..known]

  claim position_of(entry[known..], prefix[known..]) == position_of(entry, prefix)
}

// The claims above are written in terms of these definitions.

pub spec fn position_of(entry: [u8], prefix: [u8]) -> Position {
  if entry.less(prefix) { :before } else if entry.starts_with(prefix) { :among } else { :after }
}

// Whether the longest start that two strings have in common is `size` bytes.
pub spec fn is_common_size(a: [u8], b: [u8], size: Int) -> Bool {
  0 <= size <= min(a.size, b.size)
    and a[..size] == b[..size]
    and (size == min(a.size, b.size) or a[size] != b[size])
}

// The bytes of entries that a call has compared so far.
pub spec fn compared_bytes() -> Int { compare.calls.sum(call => (call.result?.matched else 0) + 1) }
