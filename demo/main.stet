// A small case tool. Run it from the package's folder, and it checks five complaints against the
// logs in demo/logs, one of which has a mistyped mark.
import grants
import noisematch { Complaint, Entry, Finding, Level, Verdict }
import time

// A real lookup would use the address's zone, and local time.
fn limit_at(_address: Str, minute: Moment) -> Level {
  if 7 <= time.time_of_day(minute).hour < 23 { 55 } else { 45 }
}

fn describe(entry: Entry) -> Text {
  match entry {
    :judged(verdict) => describe_verdict(verdict)
    :held(files) => "held: waiting for {files.join(", ")}"
  }
}

fn describe_verdict(verdict: Verdict) -> Text {
  match verdict {
    :matched(finding) => "match: {describe_finding(finding)}"
    :near_miss(finding, _) => "near miss: {describe_finding(finding)}"
    :no_coverage(_, _, false) => "no coverage: no log names this address"
    :no_coverage(gaps, _, true) => "no coverage: {gaps.map(gap => clock_times(gap)).join(", ")}"
  }
}

fn describe_finding(finding: Finding) -> Text {
  Finding { file, window, limit, .. } = finding
  "{window.level} dB against a limit of {limit}, {clock_times(window.span)}, in {file}"
}

fn clock_times(span: noisematch.Span) -> Text {
  "{time.time_of_day(span.start)} to {time.time_of_day(span.end)}"
}

fn complaint(address: Str, heard: Str) -> Complaint {
  Complaint { address, time: time.parse(heard) else panic("that's a time"), tolerance: 10m }
}

fn main() {
  complaints = [
    complaint("12 Mill Lane, Otley", "2026-11-06T23:15:00Z"),
    complaint("14 Mill Lane, Otley", "2026-11-06T22:45:00Z"),
    complaint("12 Mill Lane, Otley", "2026-11-06T23:55:00Z"),
    complaint("12 Mill Lane", "2026-11-06T23:15:00Z"),
    complaint("7 Bridge Street", "2026-11-06T23:15:00Z"),
  ]

  report = noisematch.check_all_carrying_on(grants.readable("demo/logs"), complaints, 5m, limit_at)
  for bad in report.set_aside { Console.print("set aside: {bad}") }
  for at, entry in report.entries {
    Console.print("{complaints[at].address}, at about {time.time_of_day(complaints[at].time)}")
    Console.print("  {describe(entry)}")
  }
}
