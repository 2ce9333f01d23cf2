// Whole cases in which a log was loud, and its complaint mustn't be dismissed. The night limit is
// from 23:00 to 07:00.
import grants
import noisematch { Complaint, LossAllowance, Tolerance, Verdict, WindowLength }
import system { FakeDisk }
import ./fixtures { AskedAbout, Log, agreed_verdict, at, deployed, mill_lane, span, summary }

with Fs, Disk, FileInfo, FileControl = FakeDisk.new()

fn verdict_on(
  heard: Str,
  window: WindowLength = 15m,
  tolerance: Tolerance = 10m,
  allowance: LossAllowance? = none,
  address: Str = mill_lane,
) -> Verdict {
  agreed_verdict(Complaint { address, time: at(heard), tolerance }, window, allowance)
}

test "two seconds of drift don't dismiss a loud night, even beside a quiet log" {
  Log { interval: 15m, gain: 2s }.write(_ => "52.0")
  if each(false, true) { Log { file: "b.csv" }.write(_ => "36.0") }
  expect verdict_on("23:07:00", 8h, 5m) is :no_coverage(gaps, some(closest), true)
    and gaps == [span("23:02:00", "23:12:00")]
    and summary(closest) == "52.00 against 55.00, from 2026-11-06 15:15:00 in a.csv"

  expect verdict_on("02:00:00", 8h) is :matched(found)
    and summary(found) == "52.00 against 45.00, from 2026-11-06 23:15:00 in a.csv"
}

fn write_one_long_sample(clock: Str, level: Str, gain: Duration) {
  Log { interval: 15m, gain }.write(start => if start == at(clock) { level } else { "36.0" })
}

test "a sample that starts a second before the night is a gap if it's above the night's limit" {
  gap = span("23:00:00", "23:14:58.895858")
  write_one_long_sample("23:00:00", "54.0", gain: 2s)
  expect verdict_on("23:10:00") is :no_coverage(gaps, some(closest), true)
    and gaps == [gap]
    and summary(closest) == "54.00 against 55.00, from 2026-11-06 23:00:00 in a.csv"

  write_one_long_sample("23:00:00", "45.01", gain: 2s)
  expect verdict_on("23:10:00") is :no_coverage(gaps, some(_), true) and gaps == [gap]

  write_one_long_sample("23:00:00", "45.0", gain: 2s)
  expect verdict_on("23:10:00") is :near_miss(closest, [])
    and summary(closest) == "36.00 against 45.00, from 2026-11-06 23:15:00 in a.csv"
}

test "a sample that runs a second into the night has the day's limit" {
  write_one_long_sample("22:45:00", "54.0", gain: -2s)
  expect verdict_on("23:00:00") is :near_miss(closest, [])
    and summary(closest) == "54.00 against 55.00, from 2026-11-06 22:45:00 in a.csv"
}

// A noise of 22 minutes, in which one second was lost.
fn write_lossy_noise(level: Str) {
  (noise, lost) = (span("01:30:00", "01:52:00"), at("01:48:00"))
  Log {}.write(start => if start == lost {
    none
  } else if noise.start <= start < noise.end {
    level
  } else {
    "36.0"
  })
}

test "one lost second doesn't dismiss a complaint" {
  write_lossy_noise("50.0")
  expect verdict_on("02:00:00") is :no_coverage(gaps, some(closest), true)
    and gaps == [span("01:50:00", "02:02:39")]
    and summary(closest) == "44.70 against 45.00, from 2026-11-07 01:48:01 in a.csv"

  expect verdict_on("02:00:00", allowance: 1) is :matched(found)
    and summary(found)
      == "50.00 against 45.00, from 2026-11-07 01:35:01 in a.csv, at least 50.00 with 1s lost"
}

test "a lost second in a noise that is at the limit is no gap" {
  write_lossy_noise("45.0")
  expect verdict_on("02:00:00") is :near_miss(closest, []) and closest.window.level == 40.54
}

fn write_file_for_each_day(level_at: fn(Moment) -> Text) {
  midnight = at("00:00:00")
  Log {}.write(start => if start < midnight { level_at(start) } else { none })
  Log { file: "b.csv" }.write(start => if start < midnight { none } else { level_at(start) })
}

fn even_noise(start: Moment) -> Text {
  if -5m <= start - (deployed + 14h) < 5m { "48.0" } else { "36.0" }
}

test "a noise at midnight isn't averaged away by a file for each day" {
  Log {}.write(even_noise)
  expect verdict_on("00:00:00") is :matched(found) and found.window.level == 46.37

  write_file_for_each_day(even_noise)
  expect verdict_on("00:00:00", allowance: each(0, 10)) is :no_coverage(gaps, some(closest), true)
    and gaps == [span("23:50:00", "00:10:00")]
    and summary(closest) == "43.74 against 45.00, from 2026-11-06 23:45:00 in a.csv"
}

test "a quiet midnight is a near miss, even with a file for each day" {
  write_file_for_each_day(_ => "36.0")
  expect verdict_on("00:00:00") is :near_miss(closest, []) and closest.window.level == 36
}

fn rising_noise(start: Moment) -> Text {
  match (start - (deployed + 14h)).seconds() {
    -600..=-1 => "44.0"
    0..=299 => "47.0"
    else => "36.0"
  }
}

test "a noise that is only over the limit in the second day's file is a gap" {
  Log {}.write(rising_noise)
  expect verdict_on("00:00:00") is :matched(found) and found.window.level == 45.24

  write_file_for_each_day(rising_noise)
  expect verdict_on("00:00:00") is :no_coverage(gaps, some(closest), true)
    and gaps == [span("23:50:00", "00:08:20")]
    and summary(closest) == "42.87 against 45.00, from 2026-11-07 00:00:00 in b.csv"
}

test "a loud last sample is a gap up to its log's collection, and no further" {
  last = at("02:09:59")
  log = Log { collected: last + 1s }
  log.write_rows(log.rows(deployed, deployed + 24h, start => if start == last {
    "60.0"
  } else {
    "36.0"
  }))

  Log { file: "b.csv" }.write(_ => "36.0")
  expect verdict_on("02:10:00") is :no_coverage(gaps, some(_), true)
    and gaps == [span("02:09:25", "02:10:00")]

  expect verdict_on("02:20:00") is :near_miss(closest, []) and closest.window.level == 36
}

test "a quiet meter doesn't clear a complaint while a loud one has no window" {
  heard = at("02:00:00")
  Log {}.write(start => if (start - heard) % 4m == 0s { none } else { "70.0" })
  Log { file: "b.csv" }.write(_ => "36.0")
  expect verdict_on("02:00:00", 5m) is :no_coverage(gaps, some(_), true)
    and gaps == [span("01:50:00", "02:10:00")]

  expect verdict_on("02:00:00", 5m, allowance: 1) is :matched(found) and found.window.level == 70
}

test "the lookup is asked about every minute of a stretch, but none beyond the marks" {
  Log { interval: 15m }.write(start => if start == at("02:00:00") { "60.0" } else { none })
  complaint = Complaint { address: mill_lane, time: at("02:05:00"), tolerance: 10m }
  (folder, years) = (grants.fake_folder().readable, WindowLength(1000 * 365 * 24h))
  expect noisematch.check(folder, complaint, years, (_, minute) => {
    if not (deployed <= minute < deployed + 24h) { fail AskedAbout { minute } }
    45
  }) == :no_coverage([complaint.band()], none, true)

  unzoned = each(deployed, at("09:59:00"))
  expect noisematch.check(folder, complaint, years, (_, minute) => {
    if minute == unzoned { fail AskedAbout { minute } }
    45
  }) fails AskedAbout { .. }
}

const apostrophes: List<Text> = ["\u{b4}", "`", "\u{2032}", "\u{201b}", "\u{ff07}"]
const dashes: List<Text> = ["\u{ff0d}", "\u{fe63}", "\u{fe58}"]

const st_johns = "4 St John's Road, Otley"
const kiln_row = "1-3 Kiln Row, Otley"

fn verdict_for(address: Str, logged: Str) -> Verdict {
  Log { address: logged }.write(_ => "58.0")
  verdict_on("02:00:00", 5m, address: address)
}

test "the shape of an apostrophe, a dash or a comma doesn't hide a log" {
  pairs = apostrophes.map(shape => (st_johns, st_johns.replace("'", shape)))
    + dashes.map(shape => (kiln_row, kiln_row.replace("-", shape)))
    + [(kiln_row, kiln_row.replace(",", "\u{ff0c}"))]

  for (plain, shaped) in pairs {
    expect verdict_for(shaped, logged: plain) is :matched(found) and found.window.level == 58
    expect verdict_for(plain, logged: shaped) is :matched(found) and found.window.level == 58
  }
}

test "leaving out an apostrophe or a dash makes another address" {
  expect verdict_for("4 St Johns Road, Otley", logged: st_johns) is :no_coverage(_, none, false)
  expect verdict_for("13 Kiln Row, Otley", logged: kiln_row) is :no_coverage(_, none, false)
}
