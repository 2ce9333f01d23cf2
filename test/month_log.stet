// The month that the scripts in this folder write to a real disk.
import io
import noisematch { Complaint, Level }
import time

pub const days = 30
pub const deployed = Moment.from_seconds(1_793_491_200)  // 2026-11-01 00:00 UTC

// The meter's clock is right at deployment, and is ahead by `gain` at collection.
pub data MonthLog {
  addresses: List<Text> = ["12 Mill Lane"],
  interval: Int = 1,  // in seconds
  gain: Duration = 0s,
  last_level: Text? = none,  // for one more row, after the month
}

// `level_at` gets the seconds since deployment on the meter's clock, and gives none for no row.
pub fn MonthLog.write(self, path: Path, level_at: fn(Int) -> Text?) {
  io.save_with(path, durable: false, add => {
    for address in @addresses { add("address,{address}\n") }
    add("interval,{@interval}s\n")
    add("deployed,{meter_time(0s)},{deployed}\n")
    add("collected,{meter_time(days * 24h + @gain)},{deployed + days * 24h}\n")
    add("time,level\n")
    for index in 0..days * 86_400 / @interval {
      second = index * @interval
      if level_at(second) is some(level) { add("{meter_time(second * 1s)},{level}\n") }
    }

    if @last_level is some(level) { add("{meter_time(days * 24h)},{level}\n") }
  })
}

fn meter_time(since_deployment: Duration) -> Text {
  time.format(deployed + since_deployment).trim_suffix("Z")
}

// The level at some true seconds since deployment, if each night has a party from 23:30 to 23:40.
pub fn nightly_party(second: Int) -> Text {
  if 1410 <= second % 86_400 / 60 < 1420 { "62.5" } else { "38.0" }
}

// The limit is 55 from 07:00 to 23:00.
pub fn day_or_night(minute: Moment, night: Level) -> Level {
  if 7 <= time.time_of_day(minute).hour < 23 { 55 } else { night }
}

pub fn complaint_at(since_deployment: Duration, tolerance: Duration) -> Complaint {
  Complaint { address: "12 Mill Lane", time: deployed + since_deployment, tolerance }
}
