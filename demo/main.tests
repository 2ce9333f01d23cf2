import system { FakeDisk, FakeLog, FakeStdout }

const log: [u8] = embed "logs/mill-lane.csv"

with Fs, Disk, FileInfo, FileControl = FakeDisk.new()

test "the demo gives a verdict of each kind" {
  Fs.write_file("demo/logs/mill-lane.csv", log)
  var stdout = FakeStdout.new()
  code = with Console = edit stdout, Log = FakeLog.new() { main() }
  expect code == 0
  expect stdout.out.utf8_lossy().lines() == [
    "12 Mill Lane, Otley, at about 23:15:00",
    "  match: 55.50 dB against a limit of 45.00, 23:18:32.672 to 23:23:32.651, in mill-lane.csv",
    "14 Mill Lane, Otley, at about 22:45:00",
    "  near miss: 49.82 dB against a limit of 55.00, 22:39:32.835 to 22:44:32.814, in mill-lane.csv",
    "12 Mill Lane, Otley, at about 23:55:00",
    "  no coverage: 23:59:32.501 to 00:05:00",
    "12 Mill Lane, at about 23:15:00",
    "  no coverage: no log names this address",
  ]
}
