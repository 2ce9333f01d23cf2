// Checks 600 complaints against a month of one-second samples, on a real disk. Each night has a
// party from 23:30 to 23:40 in true time, and the meter gains 8.64 seconds a day.
import grants
import io
import noisematch { Complaint, Level, Verdict }
import time
import ./month_log { MonthLog, complaint_at, day_or_night, days, nightly_party }

fn write_log(path: Path, take last_level: Text? = none) {
  log = MonthLog { gain: 259s, last_level }
  log.write(path, second => nightly_party(second * 10_000 / 10_001))
}

fn limit_at(_address: Str, _minute: Moment) -> Level { 45 }

fn lower_at_night(_address: Str, minute: Moment) -> Level { day_or_night(minute, night: 47) }

fn is_whole_party(verdict: Verdict) -> Bool {
  verdict is :matched(finding)
    and finding.window.level == 62.5
    and time.time_of_day(finding.window.span.start + 2s).minute == 30
}

// Adds a second month whose last row is bad, and 1,000 stray spreadsheets. Only the parties can
// then be judged.
fn carry_on_past_bad_logs(path: Path, complaints: [Complaint]) {
  write_log("{path}/spare.csv", last_level: "oops")
  for sheet in 0..1000 {
    io.save("{path}/index-{sheet}.csv", "site,officer\n", durable: false)
  }

  started = Clock.monotonic()
  report = noisematch.check_all_carrying_on(grants.readable(path), complaints, 5m, limit_at)
  took = Clock.monotonic() - started
  Console.print("carrying on past 1,001 bad logs: {took}")

  files = report.set_aside.map(bad => bad.file)
  if files.size != 1001 or not files.is_sorted() { panic("{files} were set aside") }
  for hour, entry in report.entries {
    is_right = match entry {
      :judged(verdict) => hour % 24 == 23 and is_whole_party(verdict)
      :held(awaited) => hour % 24 != 23 and awaited == files
    }

    if not is_right { panic("hour {hour} got {entry}") }
  }

  // The logs are only read once, so a list that is eight times as long takes about twice the time.
  longer = List.filled_by(8 * complaints.size, at => complaints[at % complaints.size])
  restarted = Clock.monotonic()
  _ = noisematch.check_all_carrying_on(grants.readable(path), longer, 5m, limit_at)
  took_longer = Clock.monotonic() - restarted
  Console.print("with eight times the complaints: {took_longer}")
  if took_longer > took * 10 { panic("the time grows faster than the list") }
}

fn main() {
  io.with_temp_folder(path => {
    write_log("{path}/month.csv")
    folder = grants.readable(path)

    // There's one every hour, and the 24th of each day is at 23:30.
    complaints = List.filled_by(600, hour => complaint_at(hour * 1h + 30m, 20m))
    started = Clock.monotonic()
    for hour, verdict in noisematch.check_all(folder, complaints, 5m, limit_at) {
      is_right = if hour % 24 == 23 {
        is_whole_party(verdict)
      } else {
        verdict is :near_miss(_, [])
      }

      if not is_right { panic("hour {hour} got {verdict}") }
    }

    Console.print("600 complaints: {Clock.monotonic() - started}")

    restarted = Clock.monotonic()
    verdict = noisematch.check(folder, complaint_at(0s, days * 24h), 5m, limit_at)
    if not is_whole_party(verdict) { panic("the whole month got {verdict}") }
    Console.print("a band of the whole month: {Clock.monotonic() - restarted}")

    // With its party, a night is 46.36 dB. One that had no window of its own would be a gap.
    nights = List.filled_by(days - 1, day => complaint_at(day * 24h + 26h, 30m))
    for day, night in noisematch.check_all(folder, nights, 8h, lower_at_night) {
      is_right = night is :near_miss(closest, []) and closest.excess() == -0.64
      if not is_right { panic("night {day} got {night}") }
    }

    carry_on_past_bad_logs(path, complaints)
  })
}
