// Whole cases of README.md's limitations, so that it's noticed if one stops being true.
import noisematch { Complaint }
import system { FakeDisk }
import ./fixtures { Log, agreed_verdict, at, carry_on, mill_lane, span }

with Fs, Disk, FileInfo, FileControl = FakeDisk.new()

const complaint = Complaint { address: mill_lane, time: at("02:00:00"), tolerance: 10m }

fn minutes(file: Str = "a.csv") -> Log { Log { file, interval: 1m } }

test "a quiet meter hides that a loud log was overlooked" {
  minutes("quiet.csv").write(_ => "36.0")
  loud = minutes().text(_ => "58.0")
  Fs.write_file("a.csv", loud)
  expect agreed_verdict(complaint) is :matched(_)

  overlooked = each(
    loud.replace("address,", "address,3 Kiln Row\nAddress:,"),
    loud.replace("address,", "address,3 Kiln Row,"),
    loud.replace(",2026-11-06T", ",2025-11-06T").replace(",2026-11-07T", ",2025-11-07T"),
    loud.replace("\n2026-", "\n2025-"),
  )

  Fs.write_file("a.csv", overlooked)
  expect agreed_verdict(complaint) is :near_miss(closest, []) and closest.file == "quiet.csv"
}

test "a level of 0.0 counts as measured" {
  unread = span("01:00:00", "03:00:00")
  minutes().write(start => if unread.start <= start < unread.end { "0.0" } else { "58.0" })
  expect agreed_verdict(complaint) is :near_miss(closest, []) and closest.window.level == 0
}

test "a byte that isn't UTF-8, in a note of another site's log, holds a complaint" {
  minutes().write(_ => "36.0")
  other = Log { ..minutes(), address: "3 Kiln Row" }.text(_ => "36.0")
  Fs.write_file("b.csv", concat(["note,12", [0xb0], "C\n", other]))
  expect carry_on([complaint]).entries == [:held(["b.csv"])]
}
