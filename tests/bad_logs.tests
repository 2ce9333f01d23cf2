// Whole cases of carrying on through a list, with a night limit from 23:00 to 07:00.
import file_details
import grants
import io
import noisematch { BadLog, Complaint, Entry, Report, Verdict }
import system { FakeDisk }
import /src/helpers { utc }
import ./fixtures { Log, at, carry_on, limit_at, mill_lane, span, summary }

with Fs, Disk, FileInfo, FileControl = FakeDisk.new()

const bridge_street = "7 Bridge Street"

const party = Complaint { address: mill_lane, time: at("02:00:00"), tolerance: 10m }
const quiet = Complaint { address: mill_lane, time: at("05:00:00"), tolerance: 10m }
const bridge = Complaint { address: bridge_street, time: at("02:00:00"), tolerance: 10m }

const party_match = "match: 58.00 against 45.00, from 2026-11-07 01:45:01 in mill.csv"
const quiet_miss = "near miss: 36.00 against 45.00, from 2026-11-07 04:45:01 in mill.csv"
const bridge_match = "match: 50.00 against 45.00, from 2026-11-07 01:45:01 in bridge.csv"

fn write_folder() {
  (from, to) = (at("01:00:00"), at("03:00:00"))
  Log { file: "mill.csv" }.write(start => if from <= start < to { "58.0" } else { "36.0" })
  Log { file: "bridge.csv", address: bridge_street }.write(_ => "50.0")
}

fn change(file: Path, from: Str, to: Str) {
  log = io.read_text(file)
  expect log.count(from) == 1
  Fs.write_file(file.display(), log.replace(from, to))
}

fn mistype_bridge_mark() {
  change("bridge.csv", "collected,2026-11-07 10:00:00", "collected,2026-11-07 11:00:00")
}

const jumped = BadLog { file: "bridge.csv", line: 4, problem: :clock_jumped(1h) }

fn write_spare() {
  last = at("09:59:59")
  Log { file: "spare.csv" }.write(start => if start == last { "oops" } else { "70.0" })
}

fn oops_in(file: Str) -> BadLog { BadLog { file, line: 86_405, problem: :bad_level("oops") } }

fn check_all(complaints: [Complaint]) -> List<Verdict> {
  noisematch.check_all(grants.fake_folder().readable, complaints, 5m, limit_at)
}

fn outcome(entry: Entry) -> Text {
  match entry {
    :judged(:matched(found)) => "match: {summary(found)}"
    :judged(:near_miss(closest, _)) => "near miss: {summary(closest)}"
    :judged(:no_coverage(_, _, _)) => "no coverage"
    :held(files) => "held for {files.join(", ")}"
  }
}

test "with good logs, every complaint has its verdict and nothing is set aside" {
  write_folder()
  report = carry_on([party, quiet, bridge])
  expect report.entries.map(outcome) == [party_match, quiet_miss, bridge_match]
  expect report.set_aside.is_empty()
}

test "a mistyped mark holds only its own site's complaints, and isn't listed without them" {
  write_folder()
  mistype_bridge_mark()
  report = carry_on([party, quiet, bridge])
  expect report.entries.map(outcome) == [party_match, quiet_miss, "held for bridge.csv"]
  expect report.set_aside == [jumped]
  expect check_all([party, quiet, bridge]) fails BadLog {
    file: "bridge.csv",
    line: 4,
    problem: :clock_jumped(1h),
  }

  expect carry_on([party, quiet]) == Report { entries: report.entries[..2], set_aside: [] }
}

test "a match stands, and uses nothing from a louder log whose last row is bad" {
  write_folder()
  write_spare()
  report = carry_on([party, bridge])
  expect report.entries.map(outcome) == [party_match, bridge_match]
  expect report.set_aside == [oops_in("spare.csv")]
}

test "a stray spreadsheet is set aside too, and holds each complaint that doesn't match" {
  write_folder()
  write_spare()
  Fs.write_file("index.csv", "site,officer\n")
  report = carry_on([party, bridge])
  expect report.entries.map(outcome) == [party_match, bridge_match]
  expect report.set_aside == [
    BadLog { file: "index.csv", line: 1, problem: :missing_row("time,level") },
    oops_in("spare.csv"),
  ]

  elsewhere = Complaint { ..quiet, address: "3 Kiln Row" }
  expect carry_on([quiet, elsewhere]).entries
    == [:held(["index.csv", "spare.csv"]), :held(["index.csv"])]
}

test "a quiet meter can't dismiss a complaint while another of its logs is set aside" {
  write_folder()
  write_spare()
  expect carry_on([quiet]).entries == [:held(["spare.csv"])]
}

test "a log with a bad sample holds no complaint outside its dates, and still names its address" {
  write_folder()
  change("bridge.csv", "09:59:59,50.0", "09:59:59,oops")
  later = Complaint { ..bridge, time: utc("2026-12-01 02:00:00") }
  report = carry_on([party, quiet, bridge, later])
  expect report.entries[..3].map(outcome) == [party_match, quiet_miss, "held for bridge.csv"]
  expect report.entries[3] == :judged(:no_coverage([later.band()], none, true))
  expect report.set_aside == [oops_in("bridge.csv")]
}

test "a lost second isn't damage, and the allowance applies to it" {
  write_folder()
  change("mill.csv", "2026-11-07 05:00:00,36.0\n", "")
  lost = span("05:00:00", "05:00:01")
  list = [party, quiet, bridge]
  verdicts = check_all(list)
  expect verdicts[1] is :no_coverage(gaps, _, true) and gaps == [lost]
  expect carry_on(list)
    == Report { entries: verdicts.map(verdict => Entry.judged(verdict)), set_aside: [] }

  expect carry_on(list, allowance: 1).entries[1] is :judged(:near_miss(_, skipped))
    and skipped == [lost]
}

data NotZoned { address: Text }

test "the lookup's failure still fails the call" {
  write_folder()
  mistype_bridge_mark()
  folder = grants.fake_folder().readable
  expect noisematch.check_all_carrying_on(folder, [party, quiet, bridge], 5m, (address, minute) => {
    if address == mill_lane { fail NotZoned { address } }
    limit_at(address, minute)
  }) fails NotZoned { address: "12 Mill Lane, Otley" }
}

test "a link that leads nowhere still fails the call" {
  write_folder()
  mistype_bridge_mark()
  file_details.make_symlink("gone.txt", "z.csv")
  expect check_all([party]) fails io.Error { path: "z.csv", reason: :missing, .. }
  expect carry_on([party, quiet, bridge]) fails io.Error { path: "z.csv", reason: :missing, .. }
}
