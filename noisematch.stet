// Matches noise complaints to a read-only folder of sound-meter logs, after correcting each meter's
// clock. Start with `check`. README.md describes the logs' format.

pub module

import grants
import io
import ./src/drift
import ./src/headers { Header }
import ./src/levels
import ./src/limits { Limits, is_limit_for, reach_for_periods }
import ./src/problems
import ./src/rows { Rows }
import ./src/runs
import ./src/samples { read_runs }
import ./src/spans
import ./src/verdicts { Inquiry, follows_from }

pub type Decibels = levels.Decibels
pub type Level = levels.Level
pub type MeterTime = drift.MeterTime
pub type Span = spans.Span
pub type Window = runs.Window
pub type Finding = verdicts.Finding
pub type Verdict = verdicts.Verdict
pub type BadLog = problems.BadLog
pub type Problem = problems.Problem

pub type Tolerance = Duration where it >= 0s

// The time that a limit is averaged over, such as 5m for LAeq,5min.
pub type WindowLength = Duration where it > 0s

// The noise was heard within `tolerance` of `time`, on either side.
pub data Complaint { address: Text, time: Moment, tolerance: Tolerance }

// The tolerance band. With no tolerance, it's the one moment.
pub fn Complaint.band(self) -> Span {
  // The last moment that there is has no span around it.
  claim every moment: Moment {
    if moment + 1us > moment {
      result.has(moment)
        == (moment == @time
          or -@tolerance.micros() <= moment.micros() - @time.micros() < @tolerance.micros())
    }
  }

  Span { start: @time - @tolerance, end: @time + max(@tolerance, 1us) }
}

// Says whether the limit was exceeded at a complaint's address, within its tolerance band.
//
// `limit_at` gets the complaint's address and the start of a minute, and returns the limit for that
// minute. If it fails, so does this call. So does a log that might bear on the complaint and can't
// be read, since a verdict without it could be wrong.
pub fn check<E>(
  folder: grants.Readable,
  complaint: Complaint,
  window: WindowLength,
  limit_at: readonly fn(Str, Moment) -> Level fails E,
) -> Verdict fails E | BadLog | io.Error uses files.read {
  claim if succeeds { is_supported(result, complaint) }
  claim if succeeds {
    any evidence: Evidence {
      follows_from(result, complaint.band(), evidence.findings, evidence.periods, evidence.judged)
        and are_the_windows_read(evidence.findings, 0, complaint.band())
        and are_held_to(evidence.findings, complaint.address, limit_at)
    }
  }

  // The logs are chosen and read as `check_all` says.
  claim before check_all(_, asked, length) { asked == [complaint] and length == window }
  claim if succeeds { check_all returned _ }
  claim never uses files except [files.read]

  check_all(folder, [complaint], window, limit_at)[0]
}

// Gives each complaint the verdict that `check` would, in order, but reads each log only once.
pub fn check_all<E>(
  folder: grants.Readable,
  complaints: [Complaint],
  window: WindowLength,
  limit_at: readonly fn(Str, Moment) -> Level fails E,
) -> List<Verdict> fails E | BadLog | io.Error uses files.read {
  claim if succeeds {
    result.size == complaints.size
      and every at, verdict in result { is_supported(verdict, complaints[at]) }
  }

  // Each verdict follows from all of the windows in the logs that were read for its complaint.
  // - It covers a lookup that only computes. One that reads a file, say, is only tested.
  claim if succeeds {
    every at, verdict in result {
      any evidence: Evidence {
        follows_from(
          verdict,
          complaints[at].band(),
          evidence.findings,
          evidence.periods,
          evidence.judged,
        )
          and are_the_windows_read(evidence.findings, at, complaints[at].band())
          and are_held_to(evidence.findings, complaints[at].address, limit_at)
      }
    }
  }

  // No coverage says whether any of the logs that were read names the address.
  claim if succeeds {
    every at, verdict in result {
      if verdict is :no_coverage(_, _, is_address_named) { is_address_named == was_named(at) }
    }
  }

  // Every log that was listed is read, and no failure is swallowed.
  claim before read_log(_, _, asked, length) { asked == complaints and length == window }
  claim if succeeds {
    read_log never failed and any list_logs returned files {
      every file in files {
        any read_log(_, name) returned _ { name == file }
      }
    }
  }

  claim never uses files except [files.read]

  var inquiries = complaints.map(complaint => Inquiry.new(complaint.band()))
  var named = Set<Int>()
  files = list_logs(folder)
  for listed, file in files {
    invariant read_log never failed
    invariant every earlier in files[..listed] {
      any read_log(_, name) returned _ { name == earlier }
    }

    invariant every at in 0..complaints.size { named.has(at) == was_named(at) }
    invariant inquiries.size == complaints.size
    invariant every at, inquiry in inquiries {
      inquiry.band == complaints[at].band()
        and are_the_windows_read(inquiry.findings, at, complaints[at].band())
        and are_held_to(inquiry.findings, complaints[at].address, limit_at)
    }

    reading = read_log(folder, file, complaints, window)
    named.extend(reading.named)
    log = reading.log else continue
    spec before = inquiries
    for done, at in log.concerns {
      invariant inquiries.size == complaints.size
      invariant every i, inquiry in inquiries { inquiry.band == complaints[i].band() }
      invariant every i, inquiry in inquiries {
        every finding in before[i].findings { inquiry.findings.has(finding) }
      }

      invariant every i in log.concerns[..done] {
        log.is_all_in(inquiries[i].findings, inquiries[i].band)
      }

      invariant every i, inquiry in inquiries {
        every finding in inquiry.findings {
          before[i].findings.has(finding)
            or (log.concerns.has(i)
              and log.shows(finding)
              and is_limit_for(finding.limit, finding.window.span, complaints[i].address, limit_at))
        }
      }

      log.add_findings(edit inquiries[at], complaints[at].address, window, limit_at)
    }
  }

  List.filled_by(inquiries.size, at => inquiries[at].verdict(named.has(at)))
}

// Whether a log that was read names the address of the complaint at position `at`.
spec fn was_named(at: Int) -> Bool {
  any read_log returned found { found.named.has(at) }
}

// The findings on one complaint. The code keeps only the worst of them.
spec data Evidence { findings: List<Finding>, periods: Set<Span>, judged: Set<Span> }

// Whether the findings are all of the windows that overlap a band, and nothing else, from the logs
// that bear on the complaint at position `at`.
spec fn are_the_windows_read(findings: [Finding], at: Int, band: Span) -> Bool {
  (every read_log returned found {
    if found.log is some(log) and log.concerns.has(at) { log.is_all_in(findings, band) }
  })
    and every finding in findings {
      finding.window.span.overlaps(band) and any read_log returned found {
        found.log is some(log) and log.concerns.has(at) and log.shows(finding)
      }
    }
}

// Whether each finding has the limit that the lookup gives for this address and its own minutes.
spec fn are_held_to<E>(
  findings: [Finding],
  address: Str,
  limit_at: fn(Str, Moment) -> Level fails E,
) -> Bool {
  every finding in findings {
    is_limit_for(finding.limit, finding.window.span, address, limit_at)
  }
}

// A match has a window that is above its limit, and that overlaps the complaint's tolerance band.
spec fn is_supported(verdict: Verdict, complaint: Complaint) -> Bool {
  if verdict is :matched(finding) {
    finding.window.level > finding.limit
      and finding.window.span.start <= complaint.time + complaint.tolerance
      and finding.window.span.end > complaint.time - complaint.tolerance
  }
}

// Every .csv file in the folder or below it. Hidden ones are left out, since a meter's memory card
// collects files such as ._log.csv from the computers that it's put in.
fn list_logs(folder: grants.Readable) -> List<Text> {
  // Nothing that is named like a log is passed over, whatever it is, unless it's a folder.
  claim if succeeds {
    any grants.Readable.walk returned entries {
      every entry in entries {
        if entry.name.lower_ascii().ends_with(".csv") and not is_hidden(entry.name) {
          entry.stat.kind is :folder or result.has(entry.name)
        }
      }
    }
  }

  folder
    .walk(below => not is_hidden(below))
    .filter(entry => entry.stat.kind is not :folder)
    .map(entry => entry.name)
    .filter(name => name.lower_ascii().ends_with(".csv") and not is_hidden(name))
}

fn is_hidden(name: Str) -> Bool { name.split('/').any(part => part.starts_with(".")) }

type MeterLog {
  file: Text,
  concerns: List<Int>,  // the positions of the complaints that it bears on
  samples_per_window: Int,
  runs: List<runs.Run>,
} where samples_per_window >= 1
  claim runs.are_in_order(@runs)

type Reading {
  named: List<Int>,  // the positions of the complaints at the log's addresses, whatever their dates
  log: MeterLog?,    // none if it bears on no complaint, and then its samples weren't read
}

fn read_log(
  folder: grants.Readable,
  file: Str,
  complaints: [Complaint],
  window: WindowLength,
) -> Reading {
  claim if succeeds {
    any Header.read returned header {
      every at, complaint in complaints {
        result.named.has(at) == header.has_address(complaint.address)
      }
    }
  }

  // A log bears on just the complaints at its addresses whose bands overlap its deployment.
  claim if succeeds {
    any Header.read returned header {
      every at, complaint in complaints {
        (result.log is some(log) and log.concerns.has(at))
          == (header.has_address(complaint.address)
            and header.settings() returns settings
            and was_on_site(settings.clock, complaint.band()))
      }
    }
  }

  // It's the named file that is read, and a fault that is found in it is never passed over.
  claim before Rows.new(_, name) { name == file }
  claim if succeeds {
    Header.read never failed
      and Header.settings never failed
      and Header.samples_per_window never failed
      and read_runs never failed
  }

  // Its samples are read with its own header's settings, and all of its runs are kept.
  claim before read_runs(_, given) {
    any Header.read returned header { header.settings() returns settings and settings == given }
  }

  claim if succeeds and result.log is some(log) {
    log.file == file
      and (any read_runs returned found { found == log.runs })
      and any Header.read returned header {
        header.samples_per_window(window) returns count and count == log.samples_per_window
      }
  }

  var rows = Rows.new(folder, file)
  header = Header.read(edit rows)
  var named = List<Int>()
  for at, complaint in complaints {
    invariant every i in named { 0 <= i < at and header.has_address(complaints[i].address) }
    invariant every i in 0..at {
      if header.has_address(complaints[i].address) { named.has(i) }
    }

    if header.has_address(complaint.address) { named.push(at) }
  }

  if named.is_empty() { return Reading { named, log: none } }

  settings = header.settings()
  on_site = Span { start: settings.clock.deployed.actual, end: settings.clock.collected.actual }
  concerns = named.filter(at => on_site.overlaps(complaints[at].band()))

  prove every at, complaint in complaints {
    concerns.has(at)
      == (header.has_address(complaint.address) and on_site.overlaps(complaint.band()))
  }

  if concerns.is_empty() { return Reading { named, log: none } }

  samples_per_window = header.samples_per_window(window)
  log = MeterLog { file, concerns, samples_per_window, runs: read_runs(edit rows, settings) }
  Reading { named, log }
}

spec fn was_on_site(clock: drift.Correction, band: Span) -> Bool {
  any moment: Moment {
    band.has(moment) and clock.deployed.actual <= moment < clock.collected.actual
  }
}

// Adds a finding for each of the log's windows that overlaps the inquiry's band, and notes the
// periods near them. `length` is the window's, and so a period's.
fn MeterLog.add_findings<E>(
  self,
  edit inquiry: Inquiry,
  address: Str,
  length: WindowLength,
  limit_at: readonly fn(Str, Moment) -> Level fails E,
) fails E {
  claim inquiry.band == old inquiry.band
  claim every finding in old inquiry.findings { inquiry.findings.has(finding) }
  claim if succeeds { @is_all_in(inquiry.findings, inquiry.band) }
  claim if succeeds {
    every finding in inquiry.findings {
      (old inquiry.findings).has(finding)
        or (@shows(finding) and is_limit_for(finding.limit, finding.window.span, address, limit_at))
    }
  }

  (from, to) = runs.find_near(@runs, inquiry.band)
  for index in from..to {
    invariant every finding in old inquiry.findings { inquiry.findings.has(finding) }
    invariant every earlier in @runs[..index] {
      @has_run_in(earlier, inquiry.findings, inquiry.band)
    }

    invariant every finding in inquiry.findings {
      (old inquiry.findings).has(finding)
        or (@shows(finding) and is_limit_for(finding.limit, finding.window.span, address, limit_at))
    }

    run = @runs[index]
    var windows = run.windows(inquiry.band, @samples_per_window)

    // A slow meter's run can last for a whole period, with too few samples for an ordinary window.
    if windows.is_empty() and run.span().length() < length { continue }

    var needed = reach_for_periods(run.span().within(inquiry.band), length)
    if not windows.is_empty() {
      needed.start = min(needed.start, windows[0].span.start)
      needed.end = max(needed.end, windows[windows.size - 1].span.end)
    }

    limits = Limits.fetch(needed, address, limit_at)
    for period in limits.periods(length) {
      found = run.window_for(period)
      inquiry.add_period(period, has_window: found is not none)
      if found is some(window) and window.span.overlaps(inquiry.band) { windows.push(window) }
    }

    drift_per_day = run.clock.drift_per_day()
    spec before = inquiry.findings
    for at, window in windows {
      invariant inquiry.findings.size == before.size + at
        and inquiry.findings[..before.size] == before
      invariant every i in 0..at {
        finding = inquiry.findings[before.size + i]
        finding.window == windows[i]
          and finding.file == @file
          and @shows(finding)
          and is_limit_for(finding.limit, finding.window.span, address, limit_at)
      }

      inquiry.add(Finding { file: @file, drift_per_day, window, limit: limits.during(window.span) })
    }
  }
}

// Whether a finding names this log, and has one of its windows and its meter's drift.
spec fn MeterLog.shows(self, finding: Finding) -> Bool {
  finding.file == @file and any run in @runs {
    run.has_window(finding.window, @samples_per_window)
      and finding.drift_per_day == run.clock.drift_per_day()
  }
}

// Whether there's a finding for each of this log's windows that overlaps a band.
spec fn MeterLog.is_all_in(self, findings: [Finding], band: Span) -> Bool {
  every run in @runs { @has_run_in(run, findings, band) }
}

spec fn MeterLog.has_run_in(self, run: runs.Run, findings: [Finding], band: Span) -> Bool {
  every first in 0..=run.samples.size - @samples_per_window {
    if run.span_of(first, @samples_per_window).overlaps(band) {
      any finding in findings {
        finding.file == @file and run.is_window_at(finding.window, first, @samples_per_window)
      }
    }
  }
}
