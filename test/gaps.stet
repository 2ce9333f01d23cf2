// Checks that a complaint only costs as much as the part of a log that's near it, however many gaps
// the rest has. The log is a month of one-second samples, of which every tenth is missing.
import grants
import io
import noisematch { Complaint, Level }
import time

const days = 30
const deployed = Moment.from_seconds(1_793_491_200)  // 2026-11-01 00:00 UTC

fn meter_time(seconds: Int) -> Text { time.format(deployed + seconds * 1s).trim_suffix("Z") }

fn write_log(path: Path) {
  io.save_with(path, durable: false, add => {
    add("address,12 Mill Lane\ninterval,1s\n")
    add("deployed,{meter_time(0)},{deployed}\n")
    add("collected,{meter_time(days * 86_400)},{deployed + days * 24h}\n")
    add("time,level\n")
    for second in 0..days * 86_400 {
      if second % 10 != 9 { add("{meter_time(second)},38.0\n") }
    }
  })
}

fn limit_at(_address: Str, _minute: Moment) -> Level { 45 }

// Each complaint's band is two minutes long, so it has twelve gaps.
fn time_taken(folder: grants.Readable, count: Size) -> Duration {
  complaints = List.filled_by(count, hour => Complaint {
    address: "12 Mill Lane",
    time: deployed + hour * 1h + 30m,
    tolerance: 1m,
  })

  started = Clock.monotonic()
  for hour, verdict in noisematch.check_all(folder, complaints, 5s, limit_at) {
    is_right = verdict is :no_coverage(gaps, some(_), true) and gaps.size == 12
    if not is_right { panic("hour {hour} got {verdict}") }
  }

  Clock.monotonic() - started
}

fn main() {
  io.with_temp_folder(path => {
    write_log("{path}/month.csv")
    folder = grants.readable(path)

    // Nearly all of the time should go on reading the log, which both calls do once.
    (one, many) = (time_taken(folder, 1), time_taken(folder, 600))
    Console.print("1 complaint: {one}, 600 complaints: {many}")
    if many > one * 10 { panic("600 complaints took over ten times as long as one") }
  })
}
