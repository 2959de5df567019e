import system { FakeLog, FakeStdout }

test "the demo's output" {
  var stdout = FakeStdout.new()
  code = with Console = edit stdout, Log = FakeLog.new() { main() }
  expect code == 0
  expect stdout.out.utf8_lossy() == """
    Entry 4 is /srv/photos/2026/autumn/market-002.jpg
    The winter photos are:
      /srv/photos/2026/winter/garden-001.jpg
      /srv/photos/2026/winter/garden-002.jpg
      /srv/photos/2026/winter/garden-003.jpg
    In full, the paths take 363 bytes.
    Limit 256: 170 bytes, restarting at [0]
    Limit 128: 191 bytes, restarting at [0, 8]
    Limit 64: 264 bytes, restarting at [0, 3, 5, 8]
    Limit 32: entry 0 needs a work limit of at least 40

    """
}
