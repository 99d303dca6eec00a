import system { FakeLog, FakeStdout }

test "the fleet meets the burst without overshooting, and shrinks only after the outage" {
  var stdout = FakeStdout.new()
  code = with Console = edit stdout, Log = FakeLog.new() { main() }
  expect code == 0

  rows = stdout.out.utf8_lossy().lines().map(line => Text(line))
  recommended = rows[1..].filter_map(row => row.words().get(4)?.to_int())
  expect recommended == [4, 4, 7, 7, 9, 9, 9, 9, 9, 9, 9, 9, 9, 9, 9, 9, 7, 5, 3, 3]
  expect rows[12].ends_with("held because data is missing or stale")
}
