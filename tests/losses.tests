// Whole cases on logs that lost a few samples, with a night limit from 23:00 to 07:00.
import grants
import noisematch { Complaint, LossAllowance, Span, Tolerance, Verdict, WindowLength }
import system { FakeDisk }
import /src/helpers { utc }
import ./fixtures {
  AskedAbout, Log, agreed_verdict, at, deployed, mill_lane, span, summary, week_log,
}

with Fs, Disk, FileInfo, FileControl = FakeDisk.new()

const heard = at("02:00:00")
const whole_band = span("01:50:00", "02:10:00")

fn verdict_on(
  allowance: LossAllowance = 1,
  window: WindowLength = 5m,
  tolerance: Tolerance = 10m,
) -> Verdict {
  agreed_verdict(Complaint { address: mill_lane, time: heard, tolerance }, window, allowance)
}

fn write_without_whole_hours(level: Str) {
  Log {}.write(start => if start.seconds() % 3600 == 0 { none } else { level })
}

test "a party matches although a second was lost each hour" {
  write_without_whole_hours("58.0")
  expect verdict_on(window: 1h) is :matched(found)
    and summary(found)
      == "58.00 against 45.00, from 2026-11-07 00:50:01 in a.csv, at least 58.00 with 1s lost"

  expect verdict_on(0, 1h) == :no_coverage([whole_band], none, true)
}

test "an allowance is a whole percentage from 0 to 10" {
  expect [-1, 0, 10, 11].map(percent => LossAllowance.of(percent) is not none)
    == [false, true, true, false]
}

test "a quiet band is a near miss that lists its lost second, unless that's all of the band" {
  write_without_whole_hours("36.0")
  expect verdict_on() is :near_miss(closest, skipped)
    and skipped == [span("02:00:00", "02:00:01")]
    and summary(closest) == "36.00 against 45.00, from 2026-11-07 01:45:01 in a.csv"

  expect verdict_on(tolerance: 0s) is :no_coverage(gaps, some(closest), true)
    and gaps == [Span { start: heard, end: heard + 1us }]
    and summary(closest)
      == "36.00 against 45.00, from 2026-11-07 01:55:02 in a.csv, at least 35.99 with 1s lost"
}

fn write_quiet_day(blank_for: Duration, file: Str = "a.csv") {
  Log { file }.write(start => if heard <= start < heard + blank_for { "" } else { "36.0" })
}

test "a near miss may skip just the allowance's share of its band, and a second meter fills in" {
  write_quiet_day(blank_for: 3s)
  blanks = [span("02:00:00", "02:00:03")]
  expect verdict_on(tolerance: 150s) is :near_miss(_, skipped) and skipped == blanks
  expect verdict_on(tolerance: 149s) is :no_coverage(gaps, some(_), true) and gaps == blanks

  write_quiet_day(blank_for: 0s, "second.csv")
  expect verdict_on(tolerance: 149s) is :near_miss(_, [])
}

test "a break that no window may span is a gap, however wide the band" {
  write_quiet_day(blank_for: 4s)
  expect verdict_on() is :no_coverage(gaps, some(_), true)
    and gaps == [span("02:00:00", "02:00:04")]
}

fn write_with_a_tenth_blank(level: Str) {
  Log {}.write(start => if start.seconds() % 60 >= 54 { "" } else { level })
}

test "a level at the limit is a near miss, with each skipped span listed" {
  write_with_a_tenth_blank("45.00")
  ends = List.filled_by(20, minute => at("01:51:00") + minute * 1m)
  expect verdict_on(10) is :near_miss(closest, skipped)
    and skipped == ends.map(end => Span { start: end - 6s, end })
    and summary(closest)
      == "45.00 against 45.00, from 2026-11-07 01:45:01 in a.csv, at least 44.54 with 30s lost"
}

test "a level that is only over the limit without its lost time is a gap, even beside a quiet log" {
  (level, least_level) = each(("45.01", "44.55"), ("45.46", "45.00"))
  write_with_a_tenth_blank(level)
  alone = verdict_on(10)
  expect alone is :no_coverage(gaps, some(closest), true)
    and gaps == [whole_band]
    and summary(closest)
      == "{level} against 45.00, from 2026-11-07 01:45:01 in a.csv, at least {least_level} with 30s lost"

  write_quiet_day(blank_for: 0s, "second.csv")
  expect verdict_on(10) == alone
}

test "a level that is over the limit even with its lost time as silence matches" {
  write_with_a_tenth_blank("45.47")
  expect verdict_on(10) is :matched(found)
    and summary(found)
      == "45.47 against 45.00, from 2026-11-07 01:45:01 in a.csv, at least 45.01 with 30s lost"
    and found.excess() == 0.01
}

fn two_noises(start: Moment) -> Text? {
  match (start - at("01:52:00")).seconds() {
    120..=149 => ""
    0..=299 => "50.0"
    600..=899 => "49.8"
    else => "30.0"
  }
}

test "the finding is the one with the highest least level, and not the highest level" {
  Log {}.write(two_noises)
  expect verdict_on(10) is :matched(found)
    and summary(found) == "49.80 against 45.00, from 2026-11-07 02:02:00 in a.csv"
}

fn write_loud_week(first_blank: Str, blanks: Int) {
  from = utc(first_blank)
  week_log().write(start => if from <= start < from + blanks * 1m { "" } else { "52.0" })
}

test "a night may lose four minutes, even in a break that began before it" {
  write_loud_week(each("2026-11-07 03:00:00", "2026-11-06 22:57:00"), 4)
  expect verdict_on(window: 8h) is :matched(found)
    and found.limit == 45
    and found.window.meter_start.text() == "2026-11-06 23:01:00"
    and (found.window.level, found.window.least_level, found.window.lost) == (52, 51.96, 4m)
}

test "a night that lost five minutes is a gap, though most of them were before it" {
  write_loud_week(each("2026-11-07 03:00:00", "2026-11-06 22:56:00"), 5)
  expect verdict_on(window: 8h) is :no_coverage(gaps, _, true) and gaps == [whole_band]
}

test "no window spans the break where a meter resumed off its beat" {
  log = Log {}
  log.write_rows(
    log.rows(deployed, heard, _ => "36.0")
      + log.rows(heard + 500ms, log.collected + 500ms, _ => "36.0")
  )

  expect verdict_on() is :no_coverage(gaps, some(_), true)
    and gaps == [span("02:00:00", "02:00:00.5")]
}

test "the time after a log's last sample isn't a break" {
  Log {}.write(start => if start <= at("02:09:58") { "36.0" } else { none })
  expect verdict_on() is :no_coverage(gaps, some(_), true)
    and gaps == [span("02:09:59", "02:10:00")]
}

test "the lookup isn't asked about a break of weeks, or of centuries" {
  resumed = each(heard + 21 * 24h, utc("2426-11-07 02:00:00"))
  log = Log { collected: utc("2500-01-01 00:00:00") }
  log.write_rows(
    log.rows(heard - 10m, heard, _ => "36.0") + log.rows(resumed, resumed + 10m, _ => "36.0")
  )

  complaint = Complaint { address: mill_lane, time: heard, tolerance: resumed - heard + 10m }
  verdict = noisematch.check(grants.fake_folder().readable, complaint, 5m, (_, minute) => {
    if heard + 5m <= minute < resumed - 5m { fail AskedAbout { minute } }
    45
  }, 10)

  expect verdict is :no_coverage([_, gap], some(_), true)
    and gap == Span { start: heard, end: resumed }
}
