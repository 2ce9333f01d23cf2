// What the whole cases share: one way to tell the time, to write a log and to check a complaint.
import grants
import noisematch { Complaint, Finding, Level, LossAllowance, Report, Span, Verdict, WindowLength }
import system { FakeDisk }
import time
import /src/helpers { utc }

with Fs, Disk, FileInfo, FileControl = FakeDisk.new()

pub const mill_lane = "12 Mill Lane, Otley"

// Most logs last for the day from this moment.
pub const deployed = utc("2026-11-06 10:00:00")

// A time in that day, so 23:00:00 is on the 6th, and 02:00:00 is on the 7th.
pub fn at(clock: Str) -> Moment {
  moment = utc("2026-11-06 {clock}")
  if moment < deployed { moment + 24h } else { moment }
}

pub fn span(start: Str, end: Str) -> Span { Span { start: at(start), end: at(end) } }

pub fn limit_at(_address: Str, minute: Moment) -> Level {
  if 7 <= time.time_of_day(minute).hour < 23 { 55 } else { 45 }
}

// The meter's clock is right at deployment, and is ahead by `gain` at collection.
pub data Log {
  file: Text = "a.csv",
  address: Text = mill_lane,
  interval: Duration = 1s,
  deployed: Moment = deployed,
  collected: Moment = deployed + 24h,
  gain: Duration = 0s,
}

// A week of one-minute samples, from a meter that gains two seconds a day.
pub fn week_log() -> Log {
  Log {
    interval: 1m,
    deployed: utc("2026-11-02 10:00:00"),
    collected: utc("2026-11-09 10:00:00"),
    gain: 14s,
  }
}

pub fn Log.header(self) -> Text {
  """
    address,"{@address}"
    interval,{@interval}
    deployed,{meter_time(@deployed)},{@deployed}
    collected,{meter_time(@collected + @gain)},{@collected}
    time,level

    """
}

// A row for each interval from `from` until `until` on the meter's clock, except where `level_at`
// gives none.
pub fn Log.rows(self, from: Moment, until: Moment, level_at: fn(Moment) -> Text?) -> Text {
  var text = ""
  for index in 0..(until - from) / @interval {
    start = from + index * @interval
    if level_at(start) is some(level) { text += "{meter_time(start)},{level}\n" }
  }

  text
}

// The whole log, with rows from deployment to collection.
pub fn Log.text(self, level_at: fn(Moment) -> Text?) -> Text {
  @header() + @rows(@deployed, @collected, level_at)
}

pub fn Log.write(self, level_at: fn(Moment) -> Text?) { Fs.write_file(@file, @text(level_at)) }

pub fn Log.write_rows(self, rows: Str) { Fs.write_file(@file, @header() + rows) }

fn meter_time(moment: Moment) -> Text {
  time.format(moment).trim_suffix("Z").trim_suffix(".000").replace("T", " ")
}

// With no allowance, this leaves the argument out, so that the call's own default is tested.
pub fn carry_on(
  complaints: [Complaint],
  window: WindowLength = 5m,
  allowance: LossAllowance? = none,
) -> Report {
  folder = grants.fake_folder().readable
  match allowance {
    some(given) => noisematch.check_all_carrying_on(folder, complaints, window, limit_at, given)
    none => noisematch.check_all_carrying_on(folder, complaints, window, limit_at)
  }
}

// The verdict that all three calls give. With no allowance, each is left to its default.
pub fn agreed_verdict(
  complaint: Complaint,
  window: WindowLength = 5m,
  allowance: LossAllowance? = none,
) -> Verdict {
  folder = grants.fake_folder().readable
  (alone, listed) = match allowance {
    some(given) => (
      noisematch.check(folder, complaint, window, limit_at, given),
      noisematch.check_all(folder, [complaint], window, limit_at, given),
    )
    none => (
      noisematch.check(folder, complaint, window, limit_at),
      noisematch.check_all(folder, [complaint], window, limit_at),
    )
  }

  expect listed == [alone]
  expect carry_on([complaint], window, allowance).entries == [:judged(alone)]
  alone
}

// It only leaves out the least level and the lost time if they show that nothing was lost.
pub fn summary(finding: Finding) -> Text {
  Finding { file, window, limit, .. } = finding
  found = "{window.level} against {limit}, from {window.meter_start.text()} in {file}"
  if window.lost == 0s and window.least_level == window.level { return found }
  "{found}, at least {window.least_level} with {window.lost} lost"
}

// The failure of a lookup that was asked about a minute that it doesn't know.
pub data AskedAbout { minute: Moment }
