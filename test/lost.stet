// Checks that a month of one-second samples takes at most twice as long if one in a hundred is
// lost. Each night has a party from 23:30 to 23:40.
import grants
import io
import noisematch { Complaint, Level, Verdict, WindowLength }
import ./month_log { MonthLog, complaint_at, day_or_night, days, nightly_party }

fn write_log(folder: Path, is_lossy: Bool) {
  io.make_folders(folder)
  MonthLog {}.write("{folder}/month.csv", second => {
    if is_lossy and second % 100 == 50 { none } else { nightly_party(second) }
  })
}

fn limit_at(_address: Str, minute: Moment) -> Level { day_or_night(minute, night: 45) }

fn time_taken(
  folder: Path,
  complaints: [Complaint],
  window: WindowLength,
  matches: Int,
) -> Duration {
  started = Clock.monotonic()
  verdicts = noisematch.check_all(grants.readable(folder), complaints, window, limit_at, 1)
  expect_all_judged(verdicts, matches)
  Clock.monotonic() - started
}

fn expect_all_judged(verdicts: [Verdict], matches: Int) {
  if verdicts.first_where(one => one is :no_coverage(_, _, _)) is some(one) { panic("got {one}") }
  found = verdicts.count(one => one is :matched(_))
  if found != matches { panic("{found} complaints matched, and not {matches}") }
}

fn compare(path: Path, name: Str, complaints: [Complaint], window: WindowLength, matches: Int) {
  // The logs take turns, and each keeps its best of three, since the machine may be busy.
  var whole = 24h, lossy = 24h
  for _ in 0..3 {
    whole = min(whole, time_taken("{path}/whole", complaints, window, matches))
    lossy = min(lossy, time_taken("{path}/lossy", complaints, window, matches))
  }

  Console.print("{name}: {whole} whole, {lossy} with losses")
  if lossy > whole * 2 { panic("{name} took over twice as long with losses") }
}

fn main() {
  io.with_temp_folder(path => {
    write_log("{path}/whole", is_lossy: false)
    write_log("{path}/lossy", is_lossy: true)

    hourly = List.filled_by(600, hour => complaint_at(hour * 1h + 30m, 20m))
    compare(path, "600 complaints", hourly, 5m, matches: 25)
    compare(path, "a band of the whole month", [complaint_at(0s, days * 24h)], 5m, matches: 1)

    // With its party, a night is 46.36 dB, which only its own window is held to 45 for.
    nights = List.filled_by(days - 1, day => complaint_at(day * 24h + 26h, 25m))
    compare(path, "every night", nights, 8h, matches: days - 1)
  })
}
