// Whole cases on a week or so of one-minute samples, with a night limit from 23:00 to 07:00.
import noisematch { BadLog, Complaint, Tolerance, Verdict, WindowLength }
import system { FakeDisk }
import /src/helpers { utc }
import ./fixtures { Log, agreed_verdict, at, mill_lane, span, summary, week_log }

with Fs, Disk, FileInfo, FileControl = FakeDisk.new()

fn november(level: Str = "52.0") -> Text { week_log().text(_ => level) }

fn verdict_on(
  log: Str,
  heard: Str = "2026-11-07 02:00:00",
  window: WindowLength = 8h,
  tolerance: Tolerance = 30m,
  address: Str = mill_lane,
) -> Verdict {
  Fs.write_file("mill.csv", log)
  agreed_verdict(Complaint { address, time: utc(heard), tolerance }, window)
}

test "no coverage says whether a log names the address, whatever its dates" {
  expect verdict_on(november(), address: "12 Mill Lane") is :no_coverage(_, none, false)
  expect verdict_on(november(), "2026-12-07 02:00:00") is :no_coverage(_, none, true)
}

test "a loud night is held to the night's limit, though the clock has drifted" {
  expect verdict_on(november()) is :matched(found)
    and summary(found) == "52.00 against 45.00, from 2026-11-06 23:01:00 in mill.csv"
    and found.window.span == span("23:00:50.915488", "06:59:50.250225")
}

test "a band outside the night isn't judged by it" {
  expect verdict_on(november(), "2026-11-06 15:00:00") is :near_miss(closest, [])
    and summary(closest) == "52.00 against 55.00, from 2026-11-06 06:31:00 in mill.csv"
}

test "a sample that began before the night isn't held to its limit" {
  log = november("30.0").replace("11-06 23:00:00,30.0", "11-06 23:00:00,75.0")
  expect verdict_on(log) is :near_miss(closest, [])
    and summary(closest) == "48.25 against 55.00, from 2026-11-06 17:31:00 in mill.csv"
}

test "a night with a sample missing isn't cleared by windows that reach into the day" {
  log = november().replace("11-07 03:00:00,52.0", "11-07 03:00:00,")
  expect verdict_on(log) is :no_coverage(gaps, some(closest), true)
    and gaps == [span("01:30:00", "02:30:00")]
    and summary(closest) == "52.00 against 55.00, from 2026-11-06 17:31:00 in mill.csv"
}

test "the seconds before the night's window aren't matched by it, and are only a gap if loud" {
  expect verdict_on(november("45.0"), "2026-11-06 22:30:50") is :near_miss(_, [])
  expect verdict_on(november(), "2026-11-06 22:30:50") is :no_coverage(gaps, some(_), true)
    and gaps == [span("22:59:50.916876", "23:00:50")]

  expect verdict_on(november(), "2026-11-06 22:30:51") is :matched(_)
}

test "a night that is longer or shorter than the window has only ordinary windows" {
  expect verdict_on(november("45.0"), window: 9h) is :near_miss(closest, []) and closest.limit == 55
  expect verdict_on(november(), window: 9h) is :no_coverage(gaps, some(closest), true)
    and gaps == [span("01:30:00", "02:30:00")]
    and closest.limit == 55

  log = november("30.0").replace("11-07 06:30:00,30.0", "11-07 06:30:00,")
  expect verdict_on(log, window: 7h) is :near_miss(closest, []) and closest.limit == 45
}

test "a slow meter can measure a whole night in too few samples for an ordinary window" {
  log = Log { interval: 1m, deployed: at("23:00:00"), collected: at("07:00:00"), gain: -1m }
  rows = log.rows(at("23:00:00"), at("06:59:00"), _ => "52.0")
  expect verdict_on(log.header() + rows) is :matched(found)
    and found.window.span == span("23:00:00", "07:00:00")
}

// The meter moves itself on to summer time halfway, and the only noise is at 23:30 on the 28th.
fn march() -> Text {
  (deployed, collected) = (utc("2026-03-25 01:00:00"), utc("2026-04-02 01:00:00"))
  (noise, change) = (utc("2026-03-28 23:30:00"), utc("2026-03-29 01:00:00"))
  log = Log { interval: 1m, deployed, collected, gain: 1h }
  log.header()
    + log.rows(deployed, change, start => if noise <= start < noise + 10m {
      "60.0"
    } else {
      "35.0"
    })
    + log.rows(change + 1h, collected + 1h, _ => "35.0")
}

test "a meter that changed to summer time fails the calls about its address, and no others" {
  heard = each("2026-03-28 23:35:00", "2026-03-28 23:05:00", "2026-12-07 02:00:00")
  expect verdict_on(march(), heard, 5m, 5m) fails BadLog { file: "mill.csv", line: 4, .. }
  expect verdict_on(march(), heard, 5m, 5m, "14 Mill Lane, Otley") is :no_coverage(_, none, false)
}

test "seven days allow a clock to gain or lose nine minutes" {
  log = november().replace("10:00:14", each("10:09:00", "09:51:00"))
  expect verdict_on(log, window: 5m) is :matched(found)
    and found.window.level == 52
    and found.limit == 45
}

test "seven days don't allow a millisecond more" {
  log = november().replace("10:00:14", each("10:09:00.001", "09:50:59.999"))
  expect verdict_on(log, window: 5m) fails BadLog { file: "mill.csv", line: 4, .. }
}

fn failure_of(log: Str) -> Text {
  _ = verdict_on(log, window: 5m) catch e { return "{e}" }
  panic("the log was accepted")
}

test "the failure says how much the clock gained or lost, and what to look for" {
  advice = "which is too much for drift. Look for a mistyped mark, or a change to summer time"
  expect failure_of(march())
    == "mill.csv, line 4: the clock gained 1h0m0s between the marks, {advice}"
  expect failure_of(november().replace("10:00:14", "09:50:59.999"))
    == "mill.csv, line 4: the clock lost 9m0.001s between the marks, {advice}"
}
