import system { FakeDisk, FakeLog, FakeStdout }

const log: [u8] = embed "logs/mill-lane.csv"
const bad_log: [u8] = embed "logs/bridge-street.csv"

with Fs, Disk, FileInfo, FileControl = FakeDisk.new()

test "the demo gives a verdict of each kind, and says what was set aside and what is held" {
  Fs.write_file("demo/logs/mill-lane.csv", log)
  Fs.write_file("demo/logs/bridge-street.csv", bad_log)
  var stdout = FakeStdout.new()
  code = with Console = edit stdout, Log = FakeLog.new() { main() }
  expect code == 0
  expect stdout.out.utf8_lossy().lines() == [
    "set aside: bridge-street.csv, line 6: the clock gained 1h0m12s between the marks, which is "
      + "too much for drift. Look for a mistyped mark, or a change to summer time",
    "12 Mill Lane, Otley, at about 23:15:00",
    "  match: 55.50 dB against a limit of 45.00, 23:18:32.672 to 23:23:32.651, in mill-lane.csv",
    "14 Mill Lane, Otley, at about 22:45:00",
    "  near miss: 49.82 dB against a limit of 55.00, 22:39:32.835 to 22:44:32.814, in mill-lane.csv",
    "12 Mill Lane, Otley, at about 23:55:00",
    "  no coverage: 23:59:32.501 to 00:05:00",
    "12 Mill Lane, at about 23:15:00",
    "  no coverage: no log names this address",
    "7 Bridge Street, at about 23:15:00",
    "  held: waiting for bridge-street.csv",
  ]
}
