// Whole cases on a week or so of one-minute samples, with a night limit from 23:00 to 07:00.
import grants
import noisematch { BadLog, Complaint, Finding, Level, Span, Tolerance, Verdict, WindowLength }
import system { FakeDisk }
import time

with Fs, Disk, FileInfo, FileControl = FakeDisk.new()

fn utc(text: Str) -> Moment { time.parse("{text}Z") else panic("{text} isn't a time") }

// A row for each minute on the meter's clock, from `first` to `last`.
fn samples(first: Str, last: Str, level: Str) -> Text {
  List
    .filled_by((utc(last) - utc(first)) / 1m + 1, minute => {
      "{time.format(utc(first) + minute * 1m).trim_suffix(".000Z").replace("T", " ")},{level}\n"
    })
    .join("")
}

// A steady level, from a meter that gains two seconds a day.
fn november(level: Str = "52.0") -> Text {
  """
    address,"12 Mill Lane, Otley"
    interval,1m
    deployed,2026-11-02 10:00:00,2026-11-02T10:00:00Z
    collected,2026-11-09 10:00:14,2026-11-09T10:00:00Z
    time,level
    {samples("2026-11-02 10:00:00", "2026-11-09 09:59:00", level)}
    """
}

fn limit_at(_address: Str, minute: Moment) -> Level {
  if 7 <= time.time_of_day(minute).hour < 23 { 55 } else { 45 }
}

fn verdict_on(
  log: Str,
  heard: Str = "2026-11-07 02:00:00",
  window: WindowLength = 8h,
  tolerance: Tolerance = 30m,
  address: Str = "12 Mill Lane, Otley",
) -> Verdict {
  Fs.write_file("mill.csv", log)
  complaint = Complaint { address, time: utc(heard), tolerance }
  noisematch.check(grants.fake_folder().readable, complaint, window, limit_at)
}

test "no coverage says whether a log names the address, whatever its dates" {
  expect verdict_on(november(), address: "12 Mill Lane") is :no_coverage(_, none, false)
  expect verdict_on(november(), "2026-12-07 02:00:00") is :no_coverage(_, none, true)
}

fn summary(finding: Finding) -> Text {
  "{finding.window.level} against {finding.limit}, from {finding.window.meter_start.text()}"
}

fn span(start: Str, end: Str) -> Span { Span { start: utc(start), end: utc(end) } }

test "a loud night is held to the night's limit, though the clock has drifted" {
  expect verdict_on(november()) is :matched(found)
    and summary(found) == "52.00 against 45.00, from 2026-11-06 23:01:00"
    and found.window.span == span("2026-11-06 23:00:50.915488", "2026-11-07 06:59:50.250225")
}

test "a band outside the night isn't judged by it" {
  expect verdict_on(november(), "2026-11-06 15:00:00") is :near_miss(closest, [])
    and summary(closest) == "52.00 against 55.00, from 2026-11-06 06:31:00"
}

test "a sample that began before the night isn't held to its limit" {
  log = november("30.0").replace("11-06 23:00:00,30.0", "11-06 23:00:00,75.0")
  expect verdict_on(log) is :near_miss(closest, [])
    and summary(closest) == "48.25 against 55.00, from 2026-11-06 17:31:00"
}

test "a night with a sample missing isn't cleared by windows that reach into the day" {
  log = november().replace("11-07 03:00:00,52.0", "11-07 03:00:00,")
  expect verdict_on(log) is :no_coverage(gaps, some(closest), true)
    and gaps == [span("2026-11-07 01:30:00", "2026-11-07 02:30:00")]
    and summary(closest) == "52.00 against 55.00, from 2026-11-06 17:31:00"
}

test "the seconds before the night's window aren't matched by it, and are only a gap if loud" {
  expect verdict_on(november("45.0"), "2026-11-06 22:30:50") is :near_miss(_, [])
  expect verdict_on(november(), "2026-11-06 22:30:50") is :no_coverage(gaps, some(_), true)
    and gaps == [span("2026-11-06 22:59:50.916876", "2026-11-06 23:00:50")]

  expect verdict_on(november(), "2026-11-06 22:30:51") is :matched(_)
}

test "a night that is longer or shorter than the window has only ordinary windows" {
  expect verdict_on(november("45.0"), window: 9h) is :near_miss(closest, []) and closest.limit == 55
  expect verdict_on(november(), window: 9h) is :no_coverage(gaps, some(closest), true)
    and gaps == [span("2026-11-07 01:30:00", "2026-11-07 02:30:00")]
    and closest.limit == 55

  log = november("30.0").replace("11-07 06:30:00,30.0", "11-07 06:30:00,")
  expect verdict_on(log, window: 7h) is :near_miss(closest, []) and closest.limit == 45
}

test "a slow meter can measure a whole night in too few samples for an ordinary window" {
  log = """
    address,"12 Mill Lane, Otley"
    interval,1m
    deployed,2026-11-06 23:00:00,2026-11-06T23:00:00Z
    collected,2026-11-07 06:59:00,2026-11-07T07:00:00Z
    time,level
    {samples("2026-11-06 23:00:00", "2026-11-07 06:58:00", "52.0")}
    """

  expect verdict_on(log) is :matched(found)
    and found.window.span == span("2026-11-06 23:00:00", "2026-11-07 07:00:00")
}

// The meter moves itself on to summer time halfway, and the only noise is at 23:30 on the 28th.
fn march() -> Text {
  rows = [
    samples("2026-03-25 01:00:00", "2026-03-28 23:29:00", "35.0"),
    samples("2026-03-28 23:30:00", "2026-03-28 23:39:00", "60.0"),
    samples("2026-03-28 23:40:00", "2026-03-29 00:59:00", "35.0"),
    samples("2026-03-29 02:00:00", "2026-04-02 01:59:00", "35.0"),
  ]

  """
    address,"12 Mill Lane, Otley"
    interval,1m
    deployed,2026-03-25 01:00:00,2026-03-25T01:00:00Z
    collected,2026-04-02 02:00:00,2026-04-02T01:00:00Z
    time,level
    {rows.join("")}
    """
}

test "a meter that changed to summer time fails the calls about its address, and no others" {
  heard = each("2026-03-28 23:35:00", "2026-03-28 23:05:00", "2026-12-07 02:00:00")
  expect verdict_on(march(), heard, 5m, 5m) fails BadLog { file: "mill.csv", line: 4, .. }
  expect verdict_on(march(), heard, 5m, 5m, "14 Mill Lane, Otley") is :no_coverage(_, none, false)
}

test "seven days allow a clock to gain or lose nine minutes" {
  log = november().replace("10:00:14", each("10:09:00", "09:51:00"))
  expect verdict_on(log, window: 5m) is :matched(found)
    and found.window.level == 52
    and found.limit == 45
}

test "seven days don't allow a millisecond more" {
  log = november().replace("10:00:14", each("10:09:00.001", "09:50:59.999"))
  expect verdict_on(log, window: 5m) fails BadLog { file: "mill.csv", line: 4, .. }
}

fn failure_of(log: Str) -> Text {
  _ = verdict_on(log, window: 5m) catch e { return "{e}" }
  panic("the log was accepted")
}

test "the failure says how much the clock gained or lost, and what to look for" {
  advice = "which is too much for drift. Look for a mistyped mark, or a change to summer time"
  expect failure_of(march())
    == "mill.csv, line 4: the clock gained 1h0m0s between the marks, {advice}"
  expect failure_of(november().replace("10:00:14", "09:50:59.999"))
    == "mill.csv, line 4: the clock lost 9m0.001s between the marks, {advice}"
}
