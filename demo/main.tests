import system { FakeLog, FakeStdout }

test "the demo sorts its parcels, names the clash, and amends and renumbers its map" {
  var stdout = FakeStdout.new()
  code = with Console = edit stdout, Log = FakeLog.new() { main() }
  expect code == 0
  expect stdout.out.utf8_lossy().lines() == [
    "14999 goes to zone 1",
    "15000 goes to zone 2",
    "18000 has no zone",
    "24999 goes to zone 3",
    "refused: range 2 (15000 to 17499, zone 2) and range 3 (17000 to 19999, zone 4) both cover address 17000",
    "10000 to 13999 is in zone 1",
    "14000 to 17499 is in zone 2",
    "17500 to 23999 is in zone 3",
    "14000 to 14999 went from zone 1 to zone 2",
    "17500 to 19999 went from no zone to zone 3",
    "24000 to 24999 went from zone 3 to no zone",
    "change 1 opens address 17500, which is in zone 3",
    "change 2 has no address with a zone",
    "10000 to 14999 is in zone 1",
    "15000 to 17499 is in zone 2",
    "30000 to 34999 is in zone 3",
    "refused: a renumbered range (17000 to 21999, zone 3) and one that stays (15000 to 17499, zone 2) would both cover address 17000",
  ]
}
