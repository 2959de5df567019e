part of saved

proof fn table_rows(points: [Size]) {
  claim every row in 0..points.size { number_at(table_of(points), 8 * row) == points[row] }

  if points.size > 0 { table_rows(points[..points.size - 1]) }
}

proof fn layout_holds(kind: [u8], work_limit: Size, size: Size, points: [Size], records: [u8]) {
  require kind.size <= 1 << 56, points.size <= 1 << 56

  claim holds(
    layout(kind, work_limit, size, points, records),
    kind,
    work_limit,
    size,
    points,
    records,
  )

  table_rows(points)
}

proof fn same_table(bytes: [u8], at: Int, points: [Size]) {
  require 0 <= at, at + 8 * points.size <= bytes.size
  require every row in 0..points.size { number_at(bytes, at + 8 * row) == points[row] }

  claim bytes[at..at + 8 * points.size] == table_of(points)

  if points.size > 0 {
    same_table(bytes, at, points[..points.size - 1])
    same_number(bytes, at + 8 * (points.size - 1), 8)
  }
}

proof fn same_number(bytes: [u8], at: Int, size: Int) {
  require 0 <= at, 0 <= size, at + size <= bytes.size

  claim bytes[at..at + size] == big_endian_bytes(big_endian(bytes[at..at + size]), size)

  big_endian_order(bytes[at..at + size], big_endian_bytes(big_endian(bytes[at..at + size]), size))
}

// There's only one way to save any contents.
pub proof fn only_layout_holds(
  bytes: [u8],
  kind: [u8],
  work_limit: Size,
  size: Size,
  points: [Size],
  records: [u8],
) {
  require kind.size <= 1 << 56, points.size <= 1 << 56

  claim holds(bytes, kind, work_limit, size, points, records)
    == (bytes == layout(kind, work_limit, size, points, records))

  layout_holds(kind, work_limit, size, points, records)
  if holds(bytes, kind, work_limit, size, points, records) {
    same_number(bytes, version_at, 4)
    same_number(bytes, kind_size_at, 8)
    same_number(bytes, work_limit_at, 8)
    same_number(bytes, size_at, 8)
    same_number(bytes, restart_count_at, 8)
    same_table(bytes, kind_at + kind.size, points)
    same_number(bytes, bytes.size - 4, 4)
    prove bytes[..bytes.size - 4]
      == magic.bytes
        + big_endian_bytes(version, 4)
        + big_endian_bytes(kind.size, 8)
        + big_endian_bytes(work_limit, 8)
        + big_endian_bytes(size, 8)
        + big_endian_bytes(points.size, 8)
        + kind
        + table_of(points)
        + records
  }
}
