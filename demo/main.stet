// Packs a few paths, reads them back, and shows how the work limit trades size for speed.
import prefixlist { StringList }

const paths = [
  "/srv/photos/2026/autumn/harbor-001.jpg",
  "/srv/photos/2026/autumn/harbor-002.jpg",
  "/srv/photos/2026/autumn/harbor-003.jpg",
  "/srv/photos/2026/autumn/market-001.jpg",
  "/srv/photos/2026/autumn/market-002.jpg",
  "/srv/photos/2026/winter/garden-001.jpg",
  "/srv/photos/2026/winter/garden-002.jpg",
  "/srv/photos/2026/winter/garden-003.jpg",
  "/srv/reports/2026/november.pdf",
  "/srv/reports/2026/october.pdf",
]

fn main() {
  list = StringList.new(paths, work_limit: 128)
  Console.print("Entry 4 is {list.get(4) else "missing"}")

  Console.print("The winter photos are:")
  found = list.prefix_range("/srv/photos/2026/winter/")
  for path in list.iter_range(found.start, found.end) { Console.print("  {path}") }

  Console.print("In full, the paths take {paths.sum(path => path.size)} bytes.")
  for work_limit in [256, 128, 64, 32] {
    packed = StringList.new(paths, work_limit) catch refusal {
      Console.print("Limit {work_limit}: {refusal}")
      continue
    }

    Console.print(
      "Limit {work_limit}: {packed.stored_size()} bytes, restarting at {packed.restart_points()}"
    )
  }
}
