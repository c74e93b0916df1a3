import system { FakeLog, FakeStdout }

test "the demo shows a reuse, two failures and the merges" {
  var stdout = FakeStdout.new()
  code = with Console = edit stdout, Log = FakeLog.new() { main() }
  expect code == 0

  printed = stdout.out.utf8_lossy()
  expect printed.contains("1149 live + 1440 parked + 560 free + 947 bookkeeping = 4096\n")
  expect printed.contains("no live block has the address 816\n")
  expect printed.contains("the heap has no room for 2000 bytes aligned to 16\n")
  expect printed.contains("1 reused, 31 searched for, 1 refused\n")
  expect printed.contains("fragmented, merged 14 parked blocks of 1344 bytes with 12 joins")
}
