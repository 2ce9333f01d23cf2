// Whole cases on logs that lost a few samples, with a night limit from 23:00 to 07:00.
import grants
import noisematch {
  Complaint, Finding, Level, LossAllowance, Span, Tolerance, Verdict, WindowLength,
}
import system { FakeDisk }
import time

with Fs, Disk, FileInfo, FileControl = FakeDisk.new()

fn utc(text: Str) -> Moment { time.parse("{text}Z") else panic("{text} isn't a time") }

fn at(clock: Str) -> Moment { utc("2026-11-07 {clock}") }

fn span(start: Str, end: Str) -> Span { Span { start: at(start), end: at(end) } }

const heard = at("02:00:00")
const whole_band = span("01:50:00", "02:10:00")

fn row(start: Moment, level: Str) -> Text { "{time.format(start).trim_suffix("Z")},{level}\n" }

// A day of one-second samples. `row_at` gives each second's row, which may be empty.
fn write_day(row_at: fn(Moment) -> Text, file: Str = "mill.csv") {
  var log = """
    address,"12 Mill Lane, Otley"
    interval,1s
    deployed,2026-11-06 10:00:00,2026-11-06T10:00:00Z
    collected,2026-11-07 10:00:00,2026-11-07T10:00:00Z
    time,level

    """

  deployed = utc("2026-11-06 10:00:00")
  for second in 0..86_400 { log += row_at(deployed + second * 1s) }
  Fs.write_file(file, log)
}

fn limit_at(_address: Str, minute: Moment) -> Level {
  if 7 <= time.time_of_day(minute).hour < 23 { 55 } else { 45 }
}

fn verdict_on(
  allowance: LossAllowance = 1,
  window: WindowLength = 5m,
  tolerance: Tolerance = 10m,
) -> Verdict {
  complaint = Complaint { address: "12 Mill Lane, Otley", time: heard, tolerance }
  noisematch.check(grants.fake_folder().readable, complaint, window, limit_at, allowance)
}

fn summary(finding: Finding) -> Text {
  window = finding.window
  start = window.meter_start.text()
  "{start[11..]}: {window.level}, at least {window.least_level}, {window.lost} lost"
}

fn write_without_whole_hours(level: Str) {
  write_day(start => if start.seconds() % 3600 == 0 { "" } else { row(start, level) })
}

test "a party matches although a second was lost each hour" {
  write_without_whole_hours("58.0")
  expect verdict_on(window: 1h) is :matched(found)
    and summary(found) == "00:50:01: 58.00, at least 58.00, 1s lost"

  expect verdict_on(0, 1h) == :no_coverage([whole_band], none, true)
}

test "an allowance is a whole percentage from 0 to 10" {
  expect [-1, 0, 10, 11].map(percent => LossAllowance.of(percent) is not none)
    == [false, true, true, false]
}

test "a quiet band is a near miss that lists its lost second, unless that's all of the band" {
  write_without_whole_hours("36.0")
  expect verdict_on() is :near_miss(closest, skipped)
    and skipped == [span("02:00:00", "02:00:01")]
    and summary(closest) == "01:45:01: 36.00, at least 36.00, 0s lost"

  expect verdict_on(tolerance: 0s) is :no_coverage(gaps, some(closest), true)
    and gaps == [Span { start: heard, end: heard + 1us }]
    and summary(closest) == "01:55:02: 36.00, at least 35.99, 1s lost"
}

fn write_quiet_day(blank_for: Duration, file: Str = "mill.csv") {
  write_day(start => row(start, if heard <= start < heard + blank_for { "" } else { "36.0" }), file)
}

test "a near miss may skip just the allowance's share of its band, and a second meter fills in" {
  write_quiet_day(blank_for: 3s)
  blanks = [span("02:00:00", "02:00:03")]
  expect verdict_on(tolerance: 150s) is :near_miss(_, skipped) and skipped == blanks
  expect verdict_on(tolerance: 149s) is :no_coverage(gaps, some(_), true) and gaps == blanks

  write_quiet_day(blank_for: 0s, "second.csv")
  expect verdict_on(tolerance: 149s) is :near_miss(_, [])
}

test "a break that no window may span is a gap, however wide the band" {
  write_quiet_day(blank_for: 4s)
  expect verdict_on() is :no_coverage(gaps, some(_), true)
    and gaps == [span("02:00:00", "02:00:04")]
}

fn write_with_a_tenth_blank(level: Str) {
  write_day(start => row(start, if start.seconds() % 60 >= 54 { "" } else { level }))
}

test "a level at the limit is a near miss, with each skipped span listed" {
  write_with_a_tenth_blank("45.00")
  ends = List.filled_by(20, minute => at("01:51:00") + minute * 1m)
  expect verdict_on(10) is :near_miss(closest, skipped)
    and skipped == ends.map(end => Span { start: end - 6s, end })
    and summary(closest) == "01:45:01: 45.00, at least 44.54, 30s lost"
}

test "a level that is only over the limit without its lost time is a gap, even beside a quiet log" {
  (level, least_level) = each(("45.01", "44.55"), ("45.46", "45.00"))
  write_with_a_tenth_blank(level)
  alone = verdict_on(10)
  expect alone is :no_coverage(gaps, some(closest), true)
    and gaps == [whole_band]
    and summary(closest) == "01:45:01: {level}, at least {least_level}, 30s lost"

  write_quiet_day(blank_for: 0s, "second.csv")
  expect verdict_on(10) == alone
}

test "a level that is over the limit even with its lost time as silence matches" {
  write_with_a_tenth_blank("45.47")
  expect verdict_on(10) is :matched(found)
    and summary(found) == "01:45:01: 45.47, at least 45.01, 30s lost"
    and found.excess() == 0.01
}

fn two_noises(start: Moment) -> Str {
  match (start - at("01:52:00")).seconds() {
    120..=149 => ""
    0..=299 => "50.0"
    600..=899 => "49.8"
    else => "30.0"
  }
}

test "the finding is the one with the highest least level, and not the highest level" {
  write_day(start => row(start, two_noises(start)))
  expect verdict_on(10) is :matched(found)
    and summary(found) == "02:02:00: 49.80, at least 49.80, 0s lost"
}

// A loud week of one-minute samples, from a meter that gains two seconds a day.
fn write_week(first_blank: Str, blanks: Int) {
  var log = """
    address,"12 Mill Lane, Otley"
    interval,1m
    deployed,2026-11-02 10:00:00,2026-11-02T10:00:00Z
    collected,2026-11-09 10:00:14,2026-11-09T10:00:00Z
    time,level

    """

  (deployed, from) = (utc("2026-11-02 10:00:00"), utc(first_blank))
  for minute in 0..7 * 1440 {
    start = deployed + minute * 1m
    log += row(start, if from <= start < from + blanks * 1m { "" } else { "52.0" })
  }

  Fs.write_file("mill.csv", log)
}

test "a night may lose four minutes, even in a break that began before it" {
  write_week(each("2026-11-07 03:00:00", "2026-11-06 22:57:00"), 4)
  expect verdict_on(window: 8h) is :matched(found)
    and found.limit == 45
    and found.window.meter_start.text() == "2026-11-06 23:01:00"
    and (found.window.level, found.window.least_level, found.window.lost) == (52, 51.96, 4m)
}

test "a night that lost five minutes is a gap, though most of them were before it" {
  write_week(each("2026-11-07 03:00:00", "2026-11-06 22:56:00"), 5)
  expect verdict_on(window: 8h) is :no_coverage(gaps, _, true) and gaps == [whole_band]
}

test "no window spans the break where a meter resumed off its beat" {
  write_day(start => row(if start >= heard { start + 500ms } else { start }, "36.0"))
  expect verdict_on() is :no_coverage(gaps, some(_), true)
    and gaps == [span("02:00:00", "02:00:00.5")]
}

test "the time after a log's last sample isn't a break" {
  write_day(start => if start <= at("02:09:58") { row(start, "36.0") } else { "" })
  expect verdict_on() is :no_coverage(gaps, some(_), true)
    and gaps == [span("02:09:59", "02:10:00")]
}

data AskedAbout { minute: Moment }

test "the lookup isn't asked about a break of weeks, or of centuries" {
  resumed = each(heard + 21 * 24h, utc("2426-11-07 02:00:00"))
  rows = List.filled_by(600, second => row(heard - 10m + second * 1s, "36.0"))
    + List.filled_by(600, second => row(resumed + second * 1s, "36.0"))

  Fs.write_file(
    "mill.csv",
    """
      address,Mill
      interval,1s
      deployed,2026-11-06 10:00:00,2026-11-06T10:00:00Z
      collected,2500-01-01 00:00:00,2500-01-01T00:00:00Z
      time,level
      {rows.join("")}
      """,
  )

  complaint = Complaint { address: "Mill", time: heard, tolerance: resumed - heard + 10m }
  verdict = noisematch.check(grants.fake_folder().readable, complaint, 5m, (_, minute) => {
    if heard + 5m <= minute < resumed - 5m { fail AskedAbout { minute } }
    45
  }, 10)

  expect verdict is :no_coverage([_, gap], some(_), true)
    and gap == Span { start: heard, end: resumed }
}
