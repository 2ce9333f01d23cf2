// Checks that a complaint only costs as much as the part of a log that's near it, however many gaps
// the rest has. The log is a month of one-second samples, of which every tenth is missing.
// It also checks that such a log stops a quiet one from clearing a complaint, if it's loud.
import grants
import io
import noisematch { Complaint, Level, Tolerance }
import ./month_log { MonthLog, complaint_at, days, deployed }

const addresses: List<Text> = ["12 Mill Lane", "14 Mill Lane"]

fn limit_at(address: Str, _minute: Moment) -> Level {
  if address == "14 Mill Lane" { 37 } else { 45 }
}

// Each complaint's band is two minutes long, so it has twelve gaps.
fn time_taken(folder: grants.Readable, count: Size) -> Duration {
  complaints = List.filled_by(count, hour => complaint_at(hour * 1h + 30m, 1m))
  started = Clock.monotonic()
  for hour, verdict in noisematch.check_all(folder, complaints, 5s, limit_at) {
    is_right = verdict is :no_coverage(gaps, some(_), true) and gaps.size == 12
    if not is_right { panic("hour {hour} got {verdict}") }
  }

  Clock.monotonic() - started
}

// The month's log has no window of a day, but it has a stretch at every sample.
fn check_beside_quiet_log(path: Path) {
  MonthLog { addresses, interval: 3600 }.write("{path}/quiet.csv", _ => "30.0")

  (time, tolerance) = (deployed + days * 12h, Tolerance(days * 12h))
  within = Complaint { address: "12 Mill Lane", time, tolerance }
  over = Complaint { address: "14 Mill Lane", time, tolerance }
  started = Clock.monotonic()
  verdicts = noisematch.check_all(grants.readable(path), [within, over], 24h, limit_at)
  Console.print("two bands of the whole month: {Clock.monotonic() - started}")
  is_right =
    verdicts is [:near_miss(_, []), :no_coverage([gap], some(_), true)] and gap == over.band()
  if not is_right { panic("the whole month got {verdicts}") }
}

fn main() {
  io.with_temp_folder(path => {
    log = MonthLog { addresses }
    log.write("{path}/month.csv", second => if second % 10 == 9 { none } else { "38.0" })
    folder = grants.readable(path)

    // Nearly all of the time should go on reading the log, which both calls do once.
    (one, many) = (time_taken(folder, 1), time_taken(folder, 600))
    Console.print("1 complaint: {one}, 600 complaints: {many}")
    if many > one * 10 { panic("600 complaints took over ten times as long as one") }

    check_beside_quiet_log(path)
  })
}
