import file_details
import system { FakeDisk }
import tasks
import ./src/helpers { utc }

with Fs, Disk, FileInfo, FileControl = FakeDisk.new()

// This meter gains a minute a day, so it's five minutes fast on the evening of the 6th. It shows
// the noise from 23:15 to 23:20, which was really from 23:10 to 23:15.
const mill_lane = """
  address,12 Mill Lane
  interval,5m
  deployed,2026-11-01 23:10:00,2026-11-01T23:10:00Z
  collected,2026-11-11 23:20:00,2026-11-11T23:10:00Z
  time,level
  2026-11-06 23:05:00,41.0
  2026-11-06 23:10:00,44.5
  2026-11-06 23:15:00,58.2
  2026-11-06 23:20:00,43.0
  2026-11-06 23:25:00,40.0
  """

fn complaint_at(time: Str, tolerance: Tolerance = 1m, address: Str = "12 Mill Lane") -> Complaint {
  Complaint { address, time: utc("2026-11-06 {time}:00"), tolerance }
}

fn verdict_on(complaint: Complaint, window: WindowLength = 5m) -> Verdict {
  check(grants.fake_folder().readable, complaint, window, (_, _) => 45)
}

test "a complaint matches at the true time of the noise, and not at the meter's" {
  Fs.write_file("mill.csv", mill_lane)
  expect verdict_on(complaint_at("23:12")) is :matched(found)
    and found.file == "mill.csv"
    and found.drift_per_day == 1m
    and found.window.span.start == utc("2026-11-06 23:10:00")
    and found.window.meter_start.text() == "2026-11-06 23:15:00"
    and found.excess() == 13.2

  expect verdict_on(complaint_at("23:18")) is :near_miss(closest, []) and closest.excess() == -2
}

test "the band has to overlap the window, and not just touch it" {
  Fs.write_file("mill.csv", mill_lane)
  expect verdict_on(complaint_at("23:08", 2m)) is :near_miss(_, [])
  expect verdict_on(complaint_at("23:08", 2m + 1us)) is :matched(_)
  expect verdict_on(complaint_at("23:10", 0s)) is :matched(_)

  // The meter runs fast, so its five minutes end a little early.
  since_end = utc("2026-11-06 23:15:00") - utc("2026-11-06 23:14:59.791811")
  expect verdict_on(complaint_at("23:15", since_end)) is :near_miss(_, [])
  expect verdict_on(complaint_at("23:15", since_end + 1us)) is :matched(_)
}

test "another address, another time and an empty folder have no coverage" {
  complaint = complaint_at("23:12")
  expect verdict_on(complaint) == :no_coverage([complaint.band()], none, false)

  Fs.write_file("mill.csv", mill_lane)
  for other in [complaint_at("23:12", address: "2 Mill Lane"), complaint_at("12:00")] {
    expect verdict_on(other) == :no_coverage([other.band()], none, other.address == "12 Mill Lane")
  }
}

test "a mistyped address row, or a log pasted below another, doesn't name its address" {
  kiln_row = mill_lane.replace("12 Mill Lane", "3 Kiln Row")
  Fs.write_file("both.csv", each("Address:,12 Mill Lane\n{kiln_row}", "{kiln_row}\n{mill_lane}"))
  expect verdict_on(complaint_at("23:12")) is :no_coverage(_, none, false)
}

test "an address that was typed on a phone, or pasted from a map, finds its log" {
  Fs.write_file("mill.csv", mill_lane.replace("12 Mill Lane", "12-14 St John's Road"))
  address =
    each("12-14 St John’s Road", "12–14 St John's Road", "\u{202a}12-14 St John's Road\u{202c}")

  expect verdict_on(complaint_at("23:12", address: address)) is :matched(_)
}

test "a complaint at either end of time, or with no end to its tolerance, gets a verdict" {
  Fs.write_file("mill.csv", mill_lane)
  endless = Duration.from_seconds(Int.max_value())
  expect verdict_on(complaint_at("12:00", endless)) is :matched(_)

  time = Moment.epoch() + each(endless, -endless)
  complaint = Complaint { address: "12 Mill Lane", time, tolerance: each(0s, 1h) }
  expect verdict_on(complaint) is :no_coverage(_, none, true)
}

test "logs are found in subfolders, and other files are left alone" {
  Fs.write_file("2026.csv/MILL.CSV", mill_lane)
  for name in ["2026.csv/._MILL.CSV", ".trash/mill.csv", "site.jpg"] { Fs.write_file(name, [0xff]) }
  expect verdict_on(complaint_at("23:12")) is :matched(found) and found.file == "2026.csv/MILL.CSV"
}

test "every log is read, however many there are and however deep they lie" {
  names = List.filled_by(120, at => "{"_old/".repeat(at % 6)}{at}.csv")
  for name in names { Fs.write_file(name, mill_lane.replace("12 Mill Lane", name)) }
  Fs.write_file("0.csv.bak", [0xff])
  complaints = names.map(name => complaint_at("23:12", address: name))
  for at, verdict in check_all(grants.fake_folder().readable, complaints, 5m, (_, _) => 45) {
    expect verdict is :matched(found) and found.file == names[at]
  }
}

test "a hidden folder isn't entered, so it needn't be readable" {
  Fs.write_file("mill.csv", mill_lane)
  Fs.write_file(".Trashes/501/mill.csv", mill_lane)
  Fs.denied.push(".Trashes/501")
  expect verdict_on(complaint_at("23:12")) is :matched(_)
}

test "an empty log fails the check, since it could be anyone's" {
  Fs.write_file("mill.csv", "")
  expect verdict_on(complaint_at("23:12")) fails BadLog { file: "mill.csv", line: 1, .. }
}

test "a log that is a link is read" {
  Fs.write_file("export.txt", mill_lane)
  file_details.make_symlink("export.txt", "mill.csv")
  expect verdict_on(complaint_at("23:12")) is :matched(found) and found.file == "mill.csv"
}

test "a link that leads nowhere, in a circle or out of the folder fails the check" {
  Fs.write_file("quiet.csv", mill_lane.replace("58.2", "40.0"))
  Fs.write_file("/tmp/outside.csv", mill_lane)
  target: Path = each("gone.txt", "mill.csv", "/tmp/outside.csv")
  file_details.make_symlink(target, "mill.csv")
  expect verdict_on(complaint_at("23:12")) fails io.Error { path: "mill.csv", .. }
}

test "a link to a folder isn't followed" {
  Fs.write_file(".withdrawn/mill.csv", mill_lane)
  file_details.make_symlink(".withdrawn", "november")
  expect verdict_on(complaint_at("23:12")) is :no_coverage(_, none, false)
}

test "a tie goes to the first file by name, and then to the earliest window" {
  // Neither the order of writing nor the earlier noise in the other files may decide it.
  Fs.write_file("c.csv", mill_lane.replace("44.5", "58.2"))
  Fs.write_file("a/z.csv", mill_lane.replace("43.0", "58.2"))
  Fs.write_file("b.csv", mill_lane.replace("44.5", "58.2"))
  limit: Level = each(45, 60)
  verdict = check(grants.fake_folder().readable, complaint_at("23:12", 10m), 5m, (_, _) => limit)
  expect verdict is :matched(found) | :near_miss(found, [])
    and found.file == "a/z.csv"
    and found.window.meter_start.text() == "2026-11-06 23:15:00"
}

test "a damaged log fails only the complaints that it could bear on" {
  Fs.write_file("mill.csv", mill_lane.replace("40.0", "loud"))
  Fs.write_file("still-on-site.csv", "address,3 Kiln Row\ntime,level\n")
  expect verdict_on(complaint_at("23:12")) fails BadLog {
    file: "mill.csv",
    line: 10,
    problem: :bad_level("loud"),
  }

  expect verdict_on(complaint_at("23:12", address: "3 Kiln Row")) fails BadLog { line: 2, .. }

  later = Complaint { ..complaint_at("23:12"), time: utc("2026-12-01 00:00:00") }
  expect verdict_on(later) is :no_coverage(_, none, true)

  // This could be anyone's log.
  Fs.write_file("unknown.csv", "time,level\n")
  expect verdict_on(later) fails BadLog { file: "unknown.csv", .. }
}

test "a log that is cut off in its last level doesn't dismiss a complaint" {
  (before, _) = mill_lane.cut_text("8.2")
  Fs.write_file("mill.csv", before)
  expect verdict_on(complaint_at("23:12")) fails BadLog { file: "mill.csv", line: 8, .. }
}

test "a log whose samples can't make up the window is refused" {
  Fs.write_file("mill.csv", mill_lane)
  window = each(1m, 7m)
  expect verdict_on(complaint_at("23:12"), window) fails BadLog {
    file: "mill.csv",
    line: 2,
    problem: :window_does_not_fit(_, _),
  }

  later = Complaint { ..complaint_at("23:12"), time: utc("2026-12-01 00:00:00") }
  expect verdict_on(later, window) is :no_coverage(_, none, true)
}

fn limit_on_file(address: Str, minute: Moment) -> Level {
  lines = io.read_text("zoning/{address}.txt").lines()
  limit = lines.get((minute - utc("2026-11-06 23:10:00")) / 1m) else "45"
  Level.of(Decibels.read(limit) else panic("it's a number")) else panic("it's a level")
}

// The proofs only cover a lookup that computes its answer.
test "a lookup may read each neighbor's limits from a file" {
  Fs.write_file("mill.csv", "address,14 Mill Lane\naddress,16 Mill Lane\n{mill_lane}")
  Fs.write_file("zoning/12 Mill Lane.txt", "45\n45\n50\n45\n45\n")
  Fs.write_file("zoning/14 Mill Lane.txt", "45\n45\n45\n45\n60\n")
  Fs.write_file("zoning/16 Mill Lane.txt", "45\n45\n60\n45\n45\n")
  complaints = [12, 14, 16].map(number => complaint_at("23:12", address: "{number} Mill Lane"))
  expect check_all(grants.fake_folder().readable, complaints, 5m, limit_on_file)
      is [:matched(over), :no_coverage(gaps, some(closest), true), :near_miss(under, [])]
    and over.limit == 50
    and gaps == [complaints[1].band()]
    and closest.limit == 60
    and under.limit == 60
}

data NotZoned { address: Text }

test "the lookup gets the complaint's address, and its failure reaches the caller" {
  Fs.write_file("mill.csv", mill_lane)
  complaint = complaint_at("23:12", address: "12 MILL LANE")
  expect check(grants.fake_folder().readable, complaint, 5m, (address, _) => fail NotZoned {
    address,
  }) fails NotZoned { address: "12 MILL LANE" }
}

test "the lookup's failure for any one minute fails the check, even after a match" {
  Fs.write_file("mill.csv", mill_lane)
  unzoned = utc("2026-11-06 23:10:00") + each(0..10) * 1m
  expect check(grants.fake_folder().readable, complaint_at("23:15"), 5m, (address, minute) => {
    if minute == unzoned { fail NotZoned { address } }
    45
  }) fails NotZoned { .. }
}

test "one damaged log fails a whole list, even after a match" {
  Fs.write_file("a.csv", mill_lane)
  damaged = each("12 Mill Lane", "3 Kiln Row")
  Fs.write_file("b.csv", mill_lane.replace("12 Mill Lane", damaged).replace("40.0", "loud"))
  complaints = [complaint_at("23:12"), complaint_at("23:12", address: "3 Kiln Row")]
  expect check_all(grants.fake_folder().readable, complaints, 5m, (_, _) => 45) fails BadLog {
    file: "b.csv",
    line: 10,
    ..,
  }
}

test "a list fails at its first damaged log, whatever would have failed after it" {
  Fs.write_file("a.csv", mill_lane.replace("40.0", "loud"))
  Fs.write_file("b.csv", "site,officer\n")
  Fs.write_file("c.csv", mill_lane)
  file_details.make_symlink("gone.txt", "d.csv")
  expect check_all(grants.fake_folder().readable, [complaint_at("23:12")], 5m, (address, _) => {
    fail NotZoned { address }
  }) fails BadLog { file: "a.csv", line: 10, .. }
}

test "the further a log is read before its fault, the fewer complaints it might bear on" {
  complaints = [
    complaint_at("23:12"),
    Complaint { ..complaint_at("23:12"), time: utc("2026-12-01 00:00:00") },
    complaint_at("23:12", address: "3 Kiln Row"),
  ]

  faults: List<(Str, Str, List<Int>, List<Int>)> = [
    ("time,level", "time,Leq", [], [0, 1, 2]),
    ("time,level", "mic,1/2\" free field\ntime,level", [], [0, 1, 2]),
    ("interval,5m", "interval,often", [0, 1], [0, 1]),
    ("23:20:00,2026", "22:20:00,2026", [0, 1], [0, 1]),
    ("interval,5m", "interval,2m", [0, 1], [0]),
    ("40.0", "loud", [0, 1], [0]),
  ]

  for (good, bad, named, concerns) in faults {
    Fs.write_file("mill.csv", mill_lane.replace(good, bad))
    terms = Terms { length: 5m, allowance: 0 }
    reading = read_log(grants.fake_folder().readable, "mill.csv", complaints, terms)
    expect reading.log is none and reading.named == named
    expect reading.damage is some(damage) and damage.concerns.keys() == concerns
  }
}

test "a failing disk never changes a verdict, and nothing is written to it" {
  Fs.write_file("a-quiet.csv", mill_lane.replace("58.2", "40.0"))
  Fs.write_file("b-loud.csv", mill_lane)
  expected = verdict_on(complaint_at("23:12"))
  expect expected is :matched(_)

  simulate(() => {
    verdict = verdict_on(complaint_at("23:12")) catch io.Error(_) { return }
    expect verdict == expected
  })

  expect Fs.changes_tried == 0
}

test "a log that is replaced during a check never lends its noise to another address" {
  // The blank rows make each log too long for one read.
  quiet = mill_lane
    .replace("level\n", "level\n{"{" ".repeat(999)}\n".repeat(70)}")
    .replace("58.2", "40.0")

  loud = quiet.replace("12 Mill Lane", "99 Kiln Road").replace("40.0", "70.0")
  Fs.write_file("meter.csv", quiet)
  Fs.write_file("next.tmp", loud)
  simulate(() => {
    (verdict, _) = tasks.all(
      () => verdict_on(complaint_at("23:12")),
      () => io.rename("next.tmp", "meter.csv"),
    ) catch io.Error(_) {
      return
    }

    expect verdict is :near_miss(_, []) | :no_coverage(_, none, false)
  })
}

test "a log that can't be listed fails the check" {
  Fs.write_file("mill.csv", mill_lane)
  Fs.denied.push("mill.csv")
  expect verdict_on(complaint_at("23:12")) fails io.Error { path: ".", reason: :denied, .. }
}

test "a log that can't be read fails the check" {
  Fs.write_file("mill.csv", mill_lane)
  Disk.read_at_yielding.answer_next(:failed(:denied))
  expect verdict_on(complaint_at("23:12")) fails io.Error { path: "mill.csv", reason: :denied, .. }
}

test "a failure says which file and line to mend" {
  Fs.write_file("mill.csv", mill_lane.replace("44.5", "44,5"))
  _ = verdict_on(complaint_at("23:12")) catch e {
    expect "{e}" == "mill.csv, line 7: this row should have 2 cells"
    return
  }

  panic("the log was accepted")
}

test "a sample with no level is a gap, and not silence" {
  Fs.write_file("mill.csv", mill_lane.replace(",58.2", each("", ",")))
  expect verdict_on(complaint_at("23:10")) is :no_coverage([gap], some(closest), true)
    and "{gap}" == "2026-11-06T23:10:00.000Z to 2026-11-06T23:11:00.000Z"
    and closest.window.level == 44.5
}

fn carry_on(complaints: [Complaint]) -> Report {
  check_all_carrying_on(grants.fake_folder().readable, complaints, 5m, (_, _) => 45)
}

test "logs are set aside and waited for in order of file name, whatever folders they're in" {
  for name in ["b.csv", "a/z.csv", "a0.csv", "a.csv", "B.CSV", "a-b/c.csv"] {
    Fs.write_file(name, mill_lane.replace("40.0", "loud"))
  }

  in_order: List<Text> = ["B.CSV", "a-b/c.csv", "a.csv", "a/z.csv", "a0.csv", "b.csv"]
  report = carry_on([complaint_at("23:12"), complaint_at("23:18")])
  expect report.set_aside.map(log => log.file) == in_order
  expect report.entries == [:held(in_order), :held(in_order)]
}

test "a file that is empty or isn't text is set aside, even if there are no complaints" {
  Fs.write_file("empty.csv", "")
  Fs.write_file("sheet.csv", [0x50, 0x4b, 0x03, 0x04, 0xff, 0x00])
  expect carry_on([]) is Report { entries: [], set_aside: [empty, sheet] }
    and empty.problem == :missing_row("time,level")
    and sheet.problem is :not_csv(_)
}

test "a lookup's own BadLog fails the call, and sets nothing aside" {
  Fs.write_file("mill.csv", mill_lane)
  expect check_all_carrying_on(
    grants.fake_folder().readable,
    [complaint_at("23:12")],
    5m,
    (_, _) => {
      fail BadLog { file: "zones.csv", line: 1, problem: :cut_off }
    },
  ) fails BadLog { file: "zones.csv", .. }
}

test "carrying on reads the logs no more for many complaints than for one" {
  Fs.write_file("a.csv", mill_lane.replace("40.0", "loud"))
  Fs.write_file("b.csv", mill_lane)
  _ = carry_on([complaint_at("23:18")])
  reads_for_one = Disk.read_at_yielding.calls.size
  _ = carry_on(List.filled_by(50, at => complaint_at("23:{10 + at}")))
  expect reads_for_one > 0 and Disk.read_at_yielding.calls.size == 2 * reads_for_one
}

test "a failing disk never sets a log aside or changes an entry, and nothing is written to it" {
  Fs.write_file("a.csv", mill_lane.replace("40.0", "loud"))
  Fs.write_file("b.csv", mill_lane)
  complaints = [complaint_at("23:12"), complaint_at("23:18")]
  expected = carry_on(complaints)
  expect expected.entries is [:judged(:matched(_)), :held(_)]

  simulate(() => {
    report = carry_on(complaints) catch io.Error(_) { return }
    expect report == expected
  })

  expect Fs.changes_tried == 0
}
