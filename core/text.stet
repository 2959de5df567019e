// Checks that the entries of a loaded list are text.

// Whether an entry is UTF-8, given that its first `shared` bytes are the start of one that is.
pub fn is_text(entry: [u8], shared: Size) -> Bool {
  require shared <= entry.size

  // The last character that's shared may have been cut short, so the check starts at that one.
  var start = max(shared - 1, 0)
  while start > 0 and entry[start] is 0x80..=0xbf { start -= 1 }
  entry[start..].utf8() is not none
}
