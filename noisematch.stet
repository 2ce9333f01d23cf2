// Matches noise complaints to a read-only folder of sound-meter logs, after correcting each meter's
// clock. Start with `check`. README.md describes the logs' format.

pub module

import grants
import io
import ./src/drift
import ./src/headers { Header }
import ./src/levels
import ./src/limits { Limits }
import ./src/problems
import ./src/rows { Rows }
import ./src/runs
import ./src/samples { read_runs }
import ./src/spans
import ./src/verdicts { Inquiry }

pub type Decibels = levels.Decibels
pub type Level = levels.Level
pub type MeterTime = drift.MeterTime
pub type Span = spans.Span
pub type Window = runs.Window
pub type Finding = verdicts.Finding
pub type Verdict = verdicts.Verdict
pub type BadLog = problems.BadLog
pub type Problem = problems.Problem

pub type Tolerance = Duration where it >= 0s

// The time that a limit is averaged over, such as 5m for LAeq,5min.
pub type WindowLength = Duration where it > 0s

// The noise was heard within `tolerance` of `time`, on either side.
pub data Complaint { address: Text, time: Moment, tolerance: Tolerance }

// The tolerance band. With no tolerance, it's the one moment.
pub fn Complaint.band(self) -> Span {
  Span { start: @time - @tolerance, end: @time + max(@tolerance, 1us) }
}

// Says whether the limit was exceeded at a complaint's address, within its tolerance band.
//
// `limit_at` gets the complaint's address and the start of a minute, and returns the limit for that
// minute. If it fails, so does this call. So does a log that might bear on the complaint and can't
// be read, since a verdict without it could be wrong.
pub fn check<E>(
  folder: grants.Readable,
  complaint: Complaint,
  window: WindowLength,
  limit_at: readonly fn(Str, Moment) -> Level fails E,
) -> Verdict fails E | BadLog | io.Error uses files.read {
  claim if succeeds { is_supported(result, complaint) }
  claim never uses files except [files.read]

  check_all(folder, [complaint], window, limit_at)[0]
}

// Gives each complaint the verdict that `check` would, in order, but reads each log only once.
pub fn check_all<E>(
  folder: grants.Readable,
  complaints: [Complaint],
  window: WindowLength,
  limit_at: readonly fn(Str, Moment) -> Level fails E,
) -> List<Verdict> fails E | BadLog | io.Error uses files.read {
  claim if succeeds {
    result.size == complaints.size
      and every at, verdict in result { is_supported(verdict, complaints[at]) }
  }

  claim never uses files except [files.read]

  var inquiries = complaints.map(complaint => Inquiry.new(complaint.band()))
  for file in list_logs(folder) {
    var rows = Rows.new(folder, file)
    log = read_log(edit rows, complaints, window) else continue
    for at in log.concerns {
      log.add_findings(edit inquiries[at], minute => limit_at(complaints[at].address, minute))
    }
  }

  inquiries.map(inquiry => inquiry.verdict())
}

// A match has a window that is above its limit, and that overlaps the complaint's tolerance band.
spec fn is_supported(verdict: Verdict, complaint: Complaint) -> Bool {
  if verdict is :matched(finding) {
    finding.window.level > finding.limit
      and finding.window.span.start <= complaint.time + complaint.tolerance
      and finding.window.span.end > complaint.time - complaint.tolerance
  }
}

// Every .csv file in the folder or below it. Hidden ones are left out, since a meter's memory card
// collects files such as ._log.csv from the computers that it's put in.
fn list_logs(folder: grants.Readable) -> List<Text> {
  folder
    .walk(below => not is_hidden(below))
    .filter(entry => entry.stat.kind is not :folder)
    .map(entry => entry.name)
    .filter(name => name.lower_ascii().ends_with(".csv") and not is_hidden(name))
}

fn is_hidden(name: Str) -> Bool { name.split('/').any(part => part.starts_with(".")) }

data MeterLog {
  file: Text,
  concerns: List<Int>,  // the positions of the complaints that it bears on
  samples_per_window: Int,
  runs: List<runs.Run>,
}

// Returns none, without reading any samples, if the log bears on none of the complaints.
fn read_log(edit rows: Rows, complaints: [Complaint], window: WindowLength) -> MeterLog? {
  header = Header.read(edit rows)
  var concerns = List<Int>()
  for at, complaint in complaints {
    if header.has_address(complaint.address) { concerns.push(at) }
  }

  if concerns.is_empty() { return none }

  settings = header.settings()
  on_site = Span { start: settings.clock.deployed.actual, end: settings.clock.collected.actual }
  concerns.retain(at => on_site.overlaps(complaints[at].band()))
  if concerns.is_empty() { return none }

  samples_per_window = header.samples_per_window(window)
  MeterLog { file: rows.file, concerns, samples_per_window, runs: read_runs(edit rows, settings) }
}

fn MeterLog.add_findings<E>(
  self,
  edit inquiry: Inquiry,
  limit_at: readonly fn(Moment) -> Level fails E,
) fails E {
  claim inquiry.band == old inquiry.band

  for run in @runs {
    windows = run.windows(inquiry.band, @samples_per_window)
    if windows.is_empty() { continue }

    whole = Span { start: windows[0].span.start, end: windows[windows.size - 1].span.end }
    limits = Limits.fetch(whole, limit_at)
    drift_per_day = run.clock.drift_per_day()
    for window in windows {
      inquiry.add(Finding { file: @file, drift_per_day, window, limit: limits.during(window.span) })
    }
  }
}
