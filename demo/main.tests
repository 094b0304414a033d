import system { FakeLog, FakeStdout }

test "the demo sorts its parcels, and names the clash" {
  var stdout = FakeStdout.new()
  code = with Console = edit stdout, Log = FakeLog.new() { main() }
  expect code == 0
  expect stdout.out.utf8_lossy().lines() == [
    "14999 goes to zone 1",
    "15000 goes to zone 2",
    "18000 has no zone",
    "24999 goes to zone 3",
    "refused: range 2 (15000 to 17499, zone 2) and range 3 (17000 to 19999, zone 4) both cover address 17000",
  ]
}
