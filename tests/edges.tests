// Whole cases at the edge of a rule, where a small slip would change the answer.
import grants
import io
import noisematch { BadLog, Complaint, Level, Verdict }
import system { FakeDisk }
import ./fixtures {
  AskedAbout, Log, agreed_verdict, at, deployed, limit_at, mill_lane, span, summary,
}

with Fs, Disk, FileInfo, FileControl = FakeDisk.new()

const complaint = Complaint { address: mill_lane, time: at("02:00:00"), tolerance: 10m }

fn heard_at(clock: Str) -> Complaint { Complaint { ..complaint, time: at(clock) } }

test "no call allows a lost second unless it's given an allowance" {
  lost = span("02:00:00", "02:00:01")
  Log {}.write(start => if start == lost.start { none } else { "36.0" })
  expect agreed_verdict(complaint) is :no_coverage(gaps, some(_), true) and gaps == [lost]
  expect agreed_verdict(complaint, allowance: 1) is :near_miss(_, skipped) and skipped == [lost]
}

test "a window may span two breaks that take a meter off its beat and put it back" {
  log = Log {}
  log.write_rows(
    log.rows(deployed, at("02:00:00"), _ => "36.0")
      + log.rows(at("02:00:00.5"), at("02:00:10.5"), _ => "36.0")
      + log.rows(at("02:00:11"), log.collected, _ => "36.0")
  )

  expect agreed_verdict(complaint) is :no_coverage(gaps, some(_), true)
    and gaps == [span("02:00:00", "02:00:11")]
  expect agreed_verdict(complaint, allowance: 1) is :near_miss(_, skipped)
    and skipped == [span("02:00:00", "02:00:00.5"), span("02:00:10.5", "02:00:11")]
}

fn beside_a_quiet_log(level: Str) -> Verdict {
  Log {}.write(start => if start.seconds() % 60 == 0 { level } else { none })
  Log { file: "b.csv" }.write(_ => "36.0")
  agreed_verdict(complaint, allowance: 10)
}

test "a log with a second of each minute is a gap if those are above the limit, and not at it" {
  quietest = "36.00 against 45.00, from 2026-11-07 01:45:01 in b.csv"
  expect beside_a_quiet_log("70.0") is :no_coverage(gaps, some(closest), true)
    and gaps == [span("01:50:00", "02:10:00")]
    and summary(closest) == quietest
  expect beside_a_quiet_log("45.0") is :near_miss(closest, []) and summary(closest) == quietest
}

fn ending_the_night_with(level: Str) -> Verdict {
  (log, last) = (Log {}, at("06:59:59"))
  log.write_rows(log.rows(deployed, last + 1s, start => if start == last { level } else { "36.0" }))
  Log { file: "b.csv" }.write(_ => "36.0")
  agreed_verdict(heard_at("07:00:00"))
}

test "a stretch from the night's last sample is held to the day's limit" {
  loudest = "37.01 against 45.00, from 2026-11-07 06:55:00 in a.csv"
  expect ending_the_night_with("55.0") is :near_miss(closest, []) and summary(closest) == loudest
  expect ending_the_night_with("55.01") is :no_coverage(gaps, some(closest), true)
    and gaps == [span("06:59:59", "07:04:59")]
    and summary(closest) == loudest
}

test "a bang of an eighth of a second matches in the first window that has it" {
  (log, bang) = (Log { interval: 125ms }, at("02:00:00.125"))
  log.write_rows(log.rows(at("01:50:00"), at("02:10:00"), start => if start == bang {
    "80.0"
  } else {
    "36.0"
  }))

  expect agreed_verdict(Complaint { ..complaint, tolerance: 0s }, 1m) is :matched(found)
    and summary(found) == "53.27 against 45.00, from 2026-11-07 01:59:00.250 in a.csv"
}

test "the same wrong offset in both marks moves a noise, and shows no drift" {
  noise = span("02:00:00", "02:05:00")
  log = Log {}.text(start => if noise.start <= start < noise.end { "58.0" } else { "36.0" })
  expect log.count("Z") == 2
  Fs.write_file("a.csv", log.replace("Z", "+01:00"))
  expect agreed_verdict(heard_at("01:00:00")) is :matched(found)
    and summary(found) == "58.00 against 45.00, from 2026-11-07 02:00:00 in a.csv"
    and found.window.span == span("01:00:00", "01:05:00")
    and found.drift_per_day == 0s

  expect agreed_verdict(complaint) is :near_miss(closest, []) and closest.window.level == 36
}

fn limit_except_at(unzoned: Moment, address: Str, minute: Moment) -> Level {
  if minute == unzoned { fail AskedAbout { minute } }
  limit_at(address, minute)
}

type Call = alone | listed | carrying_on

fn Call.verdict<E>(self, lookup: readonly fn(Str, Moment) -> Level fails E) -> Verdict
    fails E | BadLog | io.Error {
  folder = grants.fake_folder().readable
  match self {
    :alone => noisematch.check(folder, complaint, 90s, lookup)
    :listed => noisematch.check_all(folder, [complaint], 90s, lookup)[0]
    :carrying_on => {
      report = noisematch.check_all_carrying_on(folder, [complaint], 90s, lookup)
      [:judged(verdict)] = report.entries else panic("it was held")
      verdict
    }
  }
}

fn verdict_without(unzoned: Moment, call: Call) -> Verdict {
  call.verdict((address, minute) => limit_except_at(unzoned, address, minute))
}

test "the lookup's failure for a minute that only stretches touch fails the call" {
  log = Log {}
  log.write_rows(log.rows(deployed, at("02:05:00"), _ => "58.0"))
  (call, touched) = (each(Call.all), at("02:06:00"))
  expect verdict_without(touched, call) fails AskedAbout { minute } and minute == touched
  expect verdict_without(touched + 1m, call) is :matched(found)
    and summary(found) == "58.00 against 45.00, from 2026-11-07 01:48:31 in a.csv"
}
