part of layout

proof fn table_rows(points: [Size]) {
  claim every row in 0..points.size { number_at(table_of(points), 8 * row) == points[row] }

  if points.size > 0 { table_rows(points[..points.size - 1]) }
}

proof fn layout_holds(kind: [u8], contents: Contents) {
  require kind.size <= largest_size

  claim holds(bytes_of(kind, contents), kind, contents)

  table_rows(contents.restart_points)
}

proof fn same_table(bytes: [u8], at: Int, points: [Size]) {
  require 0 <= at, at + 8 * points.size <= bytes.size
  require every row in 0..points.size { number_at(bytes, at + 8 * row) == points[row] }

  claim bytes[at..at + 8 * points.size] == table_of(points)

  if points.size > 0 {
    same_table(bytes, at, points[..points.size - 1])
    same_number(bytes, at + 8 * (points.size - 1), 8)
  }
}

proof fn same_number(bytes: [u8], at: Int, size: Int) {
  require 0 <= at, 0 <= size, at + size <= bytes.size

  claim bytes[at..at + size] == big_endian_bytes(big_endian(bytes[at..at + size]), size)
}

// There's only one way to save any contents.
pub proof fn only_layout_holds(bytes: [u8], kind: [u8], contents: Contents) {
  require kind.size <= largest_size

  claim holds(bytes, kind, contents) == (bytes == bytes_of(kind, contents))

  layout_holds(kind, contents)
  if holds(bytes, kind, contents) {
    same_number(bytes, version_at, 4)
    same_number(bytes, kind_size_at, 8)
    same_number(bytes, work_limit_at, 8)
    same_number(bytes, size_at, 8)
    same_number(bytes, restart_count_at, 8)
    same_table(bytes, kind_at + kind.size, contents.restart_points)
    same_number(bytes, bytes.size - 4, 4)
    prove bytes[..bytes.size - 4] == body_of(kind, contents)
  }
}
