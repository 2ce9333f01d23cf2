// Checks that a month of one-second samples takes at most twice as long if one in a hundred is
// lost. Each night has a party from 23:30 to 23:40.
import grants
import io
import noisematch { Complaint, Level, Verdict, WindowLength }
import time

const days = 30
const deployed = Moment.from_seconds(1_793_491_200)  // 2026-11-01 00:00 UTC

fn meter_time(seconds: Int) -> Text { time.format(deployed + seconds * 1s).trim_suffix("Z") }

fn write_log(folder: Path, is_lossy: Bool) {
  io.make_folders(folder)
  io.save_with("{folder}/month.csv", durable: false, add => {
    add("address,12 Mill Lane\ninterval,1s\n")
    add("deployed,{meter_time(0)},{deployed}\n")
    add("collected,{meter_time(days * 86_400)},{deployed + days * 24h}\n")
    add("time,level\n")
    for second in 0..days * 86_400 {
      if is_lossy and second % 100 == 50 { continue }
      add(
        "{meter_time(second)},{if 1410 <= second % 86_400 / 60 < 1420 { "62.5" } else { "38.0" }}\n"
      )
    }
  })
}

fn limit_at(_address: Str, minute: Moment) -> Level {
  if 7 <= time.time_of_day(minute).hour < 23 { 55 } else { 45 }
}

fn complaint_at(since_deployment: Duration, tolerance: Duration) -> Complaint {
  Complaint { address: "12 Mill Lane", time: deployed + since_deployment, tolerance }
}

fn time_taken(
  folder: Path,
  complaints: [Complaint],
  window: WindowLength,
  matches: Int,
) -> Duration {
  started = Clock.monotonic()
  verdicts = noisematch.check_all(grants.readable(folder), complaints, window, limit_at, 1)
  expect_all_judged(verdicts, matches)
  Clock.monotonic() - started
}

fn expect_all_judged(verdicts: [Verdict], matches: Int) {
  if verdicts.first_where(one => one is :no_coverage(_, _, _)) is some(one) { panic("got {one}") }
  found = verdicts.count(one => one is :matched(_))
  if found != matches { panic("{found} complaints matched, and not {matches}") }
}

fn compare(path: Path, name: Str, complaints: [Complaint], window: WindowLength, matches: Int) {
  // The logs take turns, and each keeps its best of three, since the machine may be busy.
  var whole = 24h, lossy = 24h
  for _ in 0..3 {
    whole = min(whole, time_taken("{path}/whole", complaints, window, matches))
    lossy = min(lossy, time_taken("{path}/lossy", complaints, window, matches))
  }

  Console.print("{name}: {whole} whole, {lossy} with losses")
  if lossy > whole * 2 { panic("{name} took over twice as long with losses") }
}

fn main() {
  io.with_temp_folder(path => {
    write_log("{path}/whole", is_lossy: false)
    write_log("{path}/lossy", is_lossy: true)

    hourly = List.filled_by(600, hour => complaint_at(hour * 1h + 30m, 20m))
    compare(path, "600 complaints", hourly, 5m, matches: 25)
    compare(path, "a band of the whole month", [complaint_at(0s, days * 24h)], 5m, matches: 1)

    // With its party, a night is 46.36 dB, which only its own window is held to 45 for.
    nights = List.filled_by(days - 1, day => complaint_at(day * 24h + 26h, 25m))
    compare(path, "every night", nights, 8h, matches: days - 1)
  })
}
