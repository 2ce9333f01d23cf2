// Whole cases on a week or so of one-minute samples, with a night limit from 23:00 to 07:00.
import grants
import noisematch { Complaint, Level, Tolerance, Verdict, WindowLength }
import system { FakeDisk }
import time

with Fs, Disk, FileInfo, FileControl = FakeDisk.new()

fn utc(text: Str) -> Moment { time.parse("{text}Z") else panic("{text} isn't a time") }

// A row for each minute on the meter's clock, from `first` to `last`.
fn samples(first: Str, last: Str, level: Str) -> Text {
  List
    .filled_by((utc(last) - utc(first)) / 1m + 1, minute => {
      "{time.format(utc(first) + minute * 1m).trim_suffix("Z").replace("T", " ")},{level}\n"
    })
    .join("")
}

// A steady level, from a meter that gains two seconds a day.
fn november(level: Str = "52.0") -> Text {
  """
    address,"12 Mill Lane, Otley"
    interval,1m
    deployed,2026-11-02 10:00:00,2026-11-02T10:00:00Z
    collected,2026-11-09 10:00:14,2026-11-09T10:00:00Z
    time,level
    {samples("2026-11-02 10:00:00", "2026-11-09 09:59:00", level)}
    """
}

fn limit_at(_address: Str, minute: Moment) -> Level {
  if 7 <= time.time_of_day(minute).hour < 23 { 55 } else { 45 }
}

fn verdict_on(
  log: Str,
  heard: Str = "2026-11-07 02:00:00",
  window: WindowLength = 8h,
  tolerance: Tolerance = 30m,
  address: Str = "12 Mill Lane, Otley",
) -> Verdict {
  Fs.write_file("mill.csv", log)
  complaint = Complaint { address, time: utc(heard), tolerance }
  noisematch.check(grants.fake_folder().readable, complaint, window, limit_at)
}

test "no coverage says whether a log names the address, whatever its dates" {
  expect verdict_on(november(), address: "12 Mill Lane") is :no_coverage(_, none, false)
  expect verdict_on(november(), "2026-12-07 02:00:00") is :no_coverage(_, none, true)
}
