// Matches noise complaints to a read-only folder of sound-meter logs, after correcting each meter's
// clock. Start with `check`. README.md describes the logs' format.

pub module

import grants
import io
import ./src/complaints
import ./src/drift
import ./src/folders { list_logs }
import ./src/headers { Header }
import ./src/levels
import ./src/limits { Limits, is_limit_for, is_period, reach_for_periods }
import ./src/losses { Terms }
import ./src/own_limits {
  adds_uncleared, find_uncleared, is_in_uncleared_sample, it_takes_a_window,
  no_other_window_matters,
}
import ./src/problems
import ./src/reports { Damage, report_on }
import ./src/rows { Rows }
import ./src/runs
import ./src/samples { read_runs }
import ./src/spans { covers, total_micros }
import ./src/stretches
import ./src/verdicts { Evidence, Inquiry, follows_from }

pub type Decibels = levels.Decibels
pub type Level = levels.Level
pub type MeterTime = drift.MeterTime
pub type Span = spans.Span
pub type Window = runs.Window
pub type Finding = verdicts.Finding
pub type Verdict = verdicts.Verdict
pub type BadLog = problems.BadLog
pub type Problem = problems.Problem
pub type Report = reports.Report
pub type Entry = reports.Entry

// An `address`, and a `time` at which noise was heard there, give or take a `tolerance`.
pub type Complaint = complaints.Complaint

// A Duration that isn't negative.
pub type Tolerance = complaints.Tolerance

// The time that a limit is averaged over, such as 5m for LAeq,5min.
pub type WindowLength = Duration where it > 0s

// The percentage of a window, or of a tolerance band, that may have gone unmeasured. It's a whole
// number from 0 to 10.
pub type LossAllowance = losses.LossAllowance

// Says whether the limit was exceeded at a complaint's address, within its tolerance band.
//
// `limit_at` gets the complaint's address and the start of a minute, and returns the limit for that
// minute, which may be one near the band that no log covers. If it fails, so does this call. So
// does a log that might bear on the complaint and can't be read, since a verdict without it could
// be wrong.
//
// With an `allowance`, a window may have lost that share of its length, and a near miss may skip
// that share of the band. Lost time counts as silence, so it never helps to make a match.
pub fn check<E>(
  folder: grants.Readable,
  complaint: Complaint,
  window: WindowLength,
  limit_at: readonly fn(Str, Moment) -> Level fails E,
  allowance: LossAllowance = 0,
) -> Verdict fails E | BadLog | io.Error uses files.read {
  claim if succeeds { is_supported(result, complaint) }
  claim if succeeds {
    any evidence: Evidence {
      evidence.band == complaint.band()
        and follows_from(result, evidence, allowance)
        and are_the_windows_read(evidence, 0)
        and agrees_with_lookup(evidence, complaint.address, window, limit_at)
        and (every moment: Moment {
          if evidence.band.has(moment) {
            covers(evidence.suspect, moment) == any read_log returned found {
              found.is_too_loud_at(moment, 0, complaint.address, limit_at)
            }
          }
        })
        and every period: Span {
          if is_period(period, window, complaint.address, limit_at) {
            was_period_read(period, evidence, 0)
          }
        }
    }
  }

  claim if succeeds and result is :no_coverage(_, _, is_address_named) {
    is_address_named == was_named(0)
  }

  claim if succeeds { hides_nothing(result, complaint.band(), allowance, 0) }

  // The logs are chosen and read as `check_all` says.
  claim before check_all(_, asked, length, _, allowed) {
    asked == [complaint] and length == window and allowed == allowance
  }

  claim if succeeds { check_all returned _ }
  claim never uses files except [files.read]

  check_all(folder, [complaint], window, limit_at, allowance)[0]
}

// Gives each complaint the verdict that `check` would, in order, but reads each log only once.
pub fn check_all<E>(
  folder: grants.Readable,
  complaints: [Complaint],
  window: WindowLength,
  limit_at: readonly fn(Str, Moment) -> Level fails E,
  allowance: LossAllowance = 0,
) -> List<Verdict> fails E | BadLog | io.Error uses files.read {
  claim if succeeds {
    result.size == complaints.size
      and every at, verdict in result { is_supported(verdict, complaints[at]) }
  }

  // Each verdict follows from all of the windows in the logs that were read for its complaint, and
  // from just where those logs are too loud to clear it.
  // - It covers a lookup that only computes. One that reads a file, say, is only tested.
  claim if succeeds {
    every at, verdict in result {
      any evidence: Evidence {
        evidence.band == complaints[at].band()
          and follows_from(verdict, evidence, allowance)
          and are_the_windows_read(evidence, at)
          and agrees_with_lookup(evidence, complaints[at].address, window, limit_at)
          and (every moment: Moment {
            if evidence.band.has(moment) {
              covers(evidence.suspect, moment) == any read_log returned found {
                found.is_too_loud_at(moment, at, complaints[at].address, limit_at)
              }
            }
          })
          and every period: Span {
            if is_period(period, window, complaints[at].address, limit_at) {
              was_period_read(period, evidence, at)
            }
          }
      }
    }
  }

  claim if succeeds {
    every at, verdict in result { hides_nothing(verdict, complaints[at].band(), allowance, at) }
  }

  // No coverage says whether any of the logs that were read names the address.
  claim if succeeds {
    every at, verdict in result {
      if verdict is :no_coverage(_, _, is_address_named) { is_address_named == was_named(at) }
    }
  }

  // Every log that was listed is read, and no failure is swallowed.
  claim before read_log(_, _, asked, given) {
    asked == complaints and given == Terms { length: window, allowance }
  }

  claim if succeeds { were_all_logs_read() }
  claim if succeeds {
    every read_log returned found { found.damage is none }
  }

  claim never uses files except [files.read]

  terms = Terms { length: window, allowance }
  (verdicts, damaged) = judge(folder, complaints, terms, limit_at, carries_on: false)
  if damaged.first() is some(damage) { fail damage.fault }
  verdicts
}

// Checks a list as `check_all` does, but sets aside each log that would fail it with a `BadLog`,
// and judges the complaints from the others. A failure of the disk or the lookup still fails it.
//
// A complaint that such a log might bear on can still match. Otherwise it's held, since that log
// may have the noise.
pub fn check_all_carrying_on<E>(
  folder: grants.Readable,
  complaints: [Complaint],
  window: WindowLength,
  limit_at: readonly fn(Str, Moment) -> Level fails E,
  allowance: LossAllowance = 0,
) -> Report fails E | io.Error uses files.read {
  claim if succeeds {
    result.entries.size == complaints.size and every at, entry in result.entries {
      if entry is :judged(verdict) { is_fair(verdict, complaints[at], at, allowance) }
    }
  }

  // Each entry stands for a verdict that keeps `check_all`'s rules, on the logs that were good.
  claim if succeeds {
    every at, entry in result.entries {
      any verdict: Verdict {
        entry.stands_for(verdict) and any evidence: Evidence {
          evidence.band == complaints[at].band()
            and follows_from(verdict, evidence, allowance)
            and are_the_windows_read(evidence, at)
            and agrees_with_lookup(evidence, complaints[at].address, window, limit_at)
            and (every moment: Moment {
              if evidence.band.has(moment) {
                covers(evidence.suspect, moment) == any read_log returned found {
                  found.is_too_loud_at(moment, at, complaints[at].address, limit_at)
                }
              }
            })
            and every period: Span {
              if is_period(period, window, complaints[at].address, limit_at) {
                was_period_read(period, evidence, at)
              }
            }
        }
      }
    }
  }

  // No complaint is dismissed while a log that might bear on it is set aside.
  claim if succeeds {
    every read_log returned found {
      every at, entry in result.entries {
        if found.damage is some(damage) and damage.concerns.has(at) {
          entry is :held(_) | :judged(:matched(_))
        }
      }
    }
  }

  // A complaint is only held for bad logs that might bear on it, and it waits for all of them.
  claim if succeeds {
    every at, entry in result.entries {
      if entry is :held(files) {
        not files.is_empty() and every file: Text { files.has(file) == is_awaited(file, at) }
      }
    }
  }

  // It lists just the faults that were found, and their logs gave no samples.
  claim if succeeds {
    every fault: BadLog {
      result.set_aside.has(fault)
        == any read_log returned found { found.damage is some(damage) and damage.fault == fault }
    }
  }

  claim every read_log returned found { found.damage is none or found.log is none }

  // Every log that was listed is read, just once, and no failure of the disk is swallowed.
  claim before read_log(_, _, asked, given) {
    asked == complaints and given == Terms { length: window, allowance }
  }

  claim if succeeds { were_all_logs_read() }
  claim if succeeds {
    any list_logs returned files { read_log.calls.size == files.size }
  }

  claim never uses files except [files.read]

  terms = Terms { length: window, allowance }
  (verdicts, damaged) = judge(folder, complaints, terms, limit_at, carries_on: true)
  report_on(verdicts, damaged)
}

// Gives each complaint a verdict from the good logs alone, and lists the damaged ones by name.
// Unless it `carries_on`, it stops at the first of those, so that no later failure can hide it.
fn judge<E>(
  folder: grants.Readable,
  complaints: [Complaint],
  terms: Terms,
  limit_at: readonly fn(Str, Moment) -> Level fails E,
  carries_on: Bool,
) -> (List<Verdict>, List<Damage>) fails E | io.Error {
  claim if succeeds and (carries_on or result.1.is_empty()) {
    result.0.size == complaints.size
      and every at, verdict in result.0 { is_fair(verdict, complaints[at], at, terms.allowance) }
  }

  claim if succeeds {
    every at, verdict in result.0 {
      any evidence: Evidence {
        evidence.band == complaints[at].band()
          and follows_from(verdict, evidence, terms.allowance)
          and are_the_windows_read(evidence, at)
          and agrees_with_lookup(evidence, complaints[at].address, terms.length, limit_at)
          and (every moment: Moment {
            if evidence.band.has(moment) {
              covers(evidence.suspect, moment) == any read_log returned found {
                found.is_too_loud_at(moment, at, complaints[at].address, limit_at)
              }
            }
          })
          and every period: Span {
            if is_period(period, terms.length, complaints[at].address, limit_at) {
              was_period_read(period, evidence, at)
            }
          }
      }
    }
  }

  claim if succeeds { is_the_damage_found(result.1) }
  claim every read_log returned found { found.damage is none or found.log is none }
  claim before read_log(_, _, asked, given) { asked == complaints and given == terms }
  claim if succeeds and (carries_on or result.1.is_empty()) {
    were_all_logs_read() and any list_logs returned files { read_log.calls.size == files.size }
  }

  var inquiries = complaints.map(complaint => Inquiry.new(complaint.band()))
  var named = Set<Int>(), damaged = List<Damage>()
  files = list_logs(folder)
  for listed, file in files {
    invariant read_log never failed and read_log.calls.size == listed
    invariant is_the_damage_found(damaged)
    invariant every earlier in files[..listed] {
      any read_log(_, name) returned _ { name == earlier }
    }

    invariant every at in 0..complaints.size { named.has(at) == was_named(at) }
    invariant inquiries.size == complaints.size
    invariant every at, inquiry in inquiries {
      inquiry.band == complaints[at].band()
        and are_the_windows_read(inquiry.evidence(), at)
        and agrees_with_lookup(inquiry.evidence(), complaints[at].address, terms.length, limit_at)
    }

    invariant every at, inquiry in inquiries {
      every period: Span {
        if is_period(period, terms.length, complaints[at].address, limit_at) {
          was_period_read(period, inquiry.evidence(), at)
        }
      }
    }

    invariant every at, inquiry in inquiries {
      every moment: Moment {
        if inquiry.band.has(moment) {
          covers(inquiry.suspect, moment) == any read_log returned found {
            found.is_too_loud_at(moment, at, complaints[at].address, limit_at)
          }
        }
      }
    }

    reading = read_log(folder, file, complaints, terms)
    named.extend(reading.named)
    if reading.damage is some(damage) {
      damaged.push(damage)
      if not carries_on { return ([], damaged) }
    }

    log = reading.log else continue
    spec before = inquiries
    log.add_to_each(edit inquiries, complaints, limit_at)
    prove every at, inquiry in inquiries {
      still_has(before[at].evidence(), inquiry.evidence())
    } by {
      nothing_is_lost(before[at].evidence(), inquiry.evidence())
    }

    prove every at, inquiry in inquiries {
      every period in inquiry.judged {
        before[at].judged.has(period) or (log.concerns.has(at) and log.gives_window_for(period))
      }
    }

    prove every at, inquiry in inquiries {
      every period in inquiry.judged { was_period_given(period, at) }
    }

    prove every at, inquiry in inquiries {
      every moment: Moment {
        if inquiry.evidence().has_measured(moment) {
          before[at].evidence().has_measured(moment)
            or (log.concerns.has(at) and log.measures(moment, inquiry.judged))
        }
      }
    }
  }

  verdicts =
    List.filled_by(inquiries.size, at => inquiries[at].verdict(terms.allowance, named.has(at)))
  (verdicts, damaged)
}

// What `check_all` claims of the verdict on the complaint at position `at`, besides its evidence.
spec fn is_fair(verdict: Verdict, complaint: Complaint, at: Int, allowance: LossAllowance) -> Bool {
  is_supported(verdict, complaint)
    and hides_nothing(verdict, complaint.band(), allowance, at)
    and if verdict is :no_coverage(_, _, is_address_named) { is_address_named == was_named(at) }
}

spec fn were_all_logs_read() -> Bool {
  read_log never failed and any list_logs returned files {
    every file in files {
      any read_log(_, name) returned _ { name == file }
    }
  }
}

// Whether this is all of the damage in the logs that were read, and no more.
spec fn is_the_damage_found(damaged: [Damage]) -> Bool {
  (every read_log returned found {
    if found.damage is some(damage) {
      any listed in damaged { identical(listed, damage) }
    }
  })
    and every listed in damaged {
      any read_log returned found { found.damage is some(damage) and identical(listed, damage) }
    }
}

// Whether a file is a damaged log that might bear on the complaint at position `at`.
spec fn is_awaited(file: Str, at: Int) -> Bool {
  any read_log returned found {
    found.damage is some(damage) and damage.concerns.has(at) and damage.fault.file == file
  }
}

// A near miss lists every moment of its band at which no log for the complaint at position `at` has
// a sample, and all that it lists comes to no more than the allowance.
spec fn hides_nothing(verdict: Verdict, band: Span, allowance: LossAllowance, at: Int) -> Bool {
  if verdict is :near_miss(_, skipped) {
    100 * total_micros(skipped) <= allowance * band.length().micros() and every moment: Moment {
      if band.has(moment) and not covers(skipped, moment) {
        any read_log returned found {
          found.log is some(log)
            and log.concerns.has(at)
            and any run in log.runs { run.has_sample_at(moment) }
        }
      }
    }
  }
}

// Whether a log that was read names the address of the complaint at position `at`.
spec fn was_named(at: Int) -> Bool {
  any read_log returned found { found.named.has(at) }
}

// Whether the evidence has every ordinary window that overlaps its band, from the logs that bear on
// the complaint at position `at`, and has no window, judged period or measured moment that isn't
// from them.
spec fn are_the_windows_read(evidence: Evidence, at: Int) -> Bool {
  (every read_log returned found {
    if found.log is some(log) and log.concerns.has(at) { log.is_all_in(evidence) }
  })
    and (every finding in evidence.findings {
      finding.window.span.overlaps(evidence.band) and any read_log returned found {
        found.log is some(log) and log.concerns.has(at) and log.shows(finding, evidence.judged)
      }
    })
    and (every period in evidence.judged { was_period_given(period, at) })
    and every moment: Moment {
      if evidence.has_measured(moment) {
        any read_log returned found {
          found.log is some(log) and log.concerns.has(at) and log.measures(moment, evidence.judged)
        }
      }
    }
}

spec fn was_period_given(period: Span, at: Int) -> Bool {
  any read_log returned found {
    found.log is some(log) and log.concerns.has(at) and log.gives_window_for(period)
  }
}

// Whether the evidence has what each of those logs gives for a period.
spec fn was_period_read(period: Span, evidence: Evidence, at: Int) -> Bool {
  every read_log returned found {
    if found.log is some(log) and log.concerns.has(at) { log.has_period_in(period, evidence) }
  }
}

// Whether each finding has the limit that the lookup gives for this address and its own minutes,
// and the periods are the lookup's. One can be left out only where the band is a gap anyway.
spec fn agrees_with_lookup<E>(
  evidence: Evidence,
  address: Str,
  length: Duration,
  limit_at: fn(Str, Moment) -> Level fails E,
) -> Bool {
  opaque
  Evidence { band, findings, periods, judged, .. } = evidence
  (every finding in findings {
    is_limit_for(finding.limit, finding.window.span, address, limit_at)
  })
    and (every period in periods { is_period(period, length, address, limit_at) })
    and (every period in judged { periods.has(period) })
    and every finding in findings {
      every period: Span {
        if is_period(period, length, address, limit_at)
            and period.overlaps(finding.window.span.within(band)) {
          periods.has(period)
        }
      }
    }
}

// A match has a window that is above its limit, and that overlaps the complaint's tolerance band.
spec fn is_supported(verdict: Verdict, complaint: Complaint) -> Bool {
  if verdict is :matched(finding) {
    finding.window.least_level > finding.limit
      and finding.window.span.start <= complaint.time + complaint.tolerance
      and finding.window.span.end > complaint.time - complaint.tolerance
  }
}

type MeterLog {
  file: Text,
  concerns: List<Int>,  // the positions of the complaints that it bears on
  terms: Terms,
  runs: List<runs.Run>,
  joined: runs.Run?,  // those runs as one, if there are several
}
  claim runs.are_in_order(@runs)
  claim @runs.size <= 1 or (@joined is some(joined) and joined.is_join_of(@runs))

// All of the log's samples as one run, if it has any.
fn MeterLog.whole(self) -> read runs.Run? {
  claim if result is some(whole) { whole.is_join_of(@runs) } else { @runs.is_empty() }

  if @runs.size > 1 { @joined } else { @runs.first() }
}

type Reading {
  named: List<Int>,  // the positions of the complaints at the log's addresses, whatever their dates
  log: MeterLog?,    // none if it's damaged, or if it bears on no complaint and so wasn't read
  damage: Damage? = none,
}

fn Reading.damaged(take fault: BadLog, take named: List<Int>, concerns: [Int]) -> Reading {
  Reading { named, log: none, damage: Damage { fault, concerns: Set.of(concerns) } }
}

// Whether this log bears on the complaint at position `at`, and is too loud to clear a moment.
spec fn Reading.is_too_loud_at<E>(
  self,
  moment: Moment,
  at: Int,
  address: Str,
  limit_at: fn(Str, Moment) -> Level fails E,
) -> Bool {
  @log is some(log) and log.concerns.has(at) and log.is_too_loud_at(moment, address, limit_at)
}

// Only the disk makes this fail. The further it gets before it finds a fault in the log, the fewer
// complaints that fault might bear on.
fn read_log(folder: grants.Readable, file: Str, complaints: [Complaint], terms: Terms) -> Reading {
  claim if succeeds {
    (result.damage is not none and result.named.is_empty() and Header.read never returned _)
      or any Header.read returned header {
        every at, complaint in complaints {
          result.named.has(at) == header.has_address(complaint.address)
        }
      }
  }

  // A log bears on just the complaints at its addresses whose bands overlap its deployment.
  claim if succeeds and result.damage is none {
    any Header.read returned header {
      every at, complaint in complaints {
        (result.log is some(log) and log.concerns.has(at))
          == (header.has_address(complaint.address)
            and header.settings() returns settings
            and was_on_site(settings.clock, complaint.band()))
      }
    }
  }

  // A damaged log gives no samples. It might bear on each complaint that isn't ruled out by what
  // could be read of its header.
  claim if succeeds and result.damage is some(damage) {
    result.log is none and every at, complaint in complaints {
      damage.concerns.has(at)
        == every Header.read returned header {
          header.has_address(complaint.address)
            and if header.settings() returns settings {
              was_on_site(settings.clock, complaint.band())
            }
        }
    }
  }

  // It's the named file that is read, and a fault that is found in it is never passed over. A
  // failure of the disk is never taken for one.
  claim if succeeds {
    Header.read never failed io.Error(_) and read_runs never failed io.Error(_)
  }

  claim before Rows.new(_, name) { name == file }
  claim if succeeds {
    (result.damage is none)
      == (Header.read never failed
        and Header.settings never failed
        and Header.check_fit never failed
        and read_runs never failed)
  }

  // Its samples are read with its own header's settings, and all of its runs are kept.
  claim before read_runs(_, given, split_by) {
    split_by == terms
      and any Header.read returned header {
        header.settings() returns settings and settings == given
      }
  }

  claim if succeeds and result.log is some(log) {
    log.file == file
      and log.terms == terms
      and (any read_runs returned found { found == log.runs })
      and any Header.read returned header { header.check_fit(terms.length) returns _ }
  }

  var rows = Rows.new(folder, file)
  header = Header.read(edit rows) catch BadLog(fault) {
    return Reading.damaged(fault, named: [], concerns: List.filled_by(complaints.size, at => at))
  }

  var named = List<Int>()
  for at, complaint in complaints {
    invariant every i in named { 0 <= i < at and header.has_address(complaints[i].address) }
    invariant every i in 0..at {
      if header.has_address(complaints[i].address) { named.has(i) }
    }

    if header.has_address(complaint.address) { named.push(at) }
  }

  if named.is_empty() { return Reading { named, log: none } }

  settings = header.settings() catch fault { return Reading.damaged(fault, named, concerns: named) }
  on_site = Span { start: settings.clock.deployed.actual, end: settings.clock.collected.actual }
  concerns = named.filter(at => on_site.overlaps(complaints[at].band()))

  prove every at, complaint in complaints {
    concerns.has(at)
      == (header.has_address(complaint.address) and on_site.overlaps(complaint.band()))
  }

  if concerns.is_empty() { return Reading { named, log: none } }

  all_runs = {
    header.check_fit(terms.length)
    read_runs(edit rows, settings, terms)
  } catch BadLog(fault) {
    return Reading.damaged(fault, named, concerns)
  }

  joined = if all_runs.size > 1 { runs.join(all_runs) } else { none }
  Reading { named, log: MeterLog { file, concerns, terms, runs: all_runs, joined } }
}

spec fn was_on_site(clock: drift.Correction, band: Span) -> Bool {
  any moment: Moment {
    band.has(moment) and clock.deployed.actual <= moment < clock.collected.actual
  }
}

// Whether a moment is in a sample that no window clears, or in a loud stretch.
spec fn MeterLog.is_too_loud_at<E>(
  self,
  moment: Moment,
  address: Str,
  limit_at: fn(Str, Moment) -> Level fails E,
) -> Bool {
  opaque
  (any run in @runs {
    is_in_uncleared_sample(moment, run, @terms, address, limit_at)
  })
    or (@whole() is some(whole)
      and stretches.is_in_loud_stretch(moment, whole, @terms, address, limit_at))
}

// Whether the band's suspect parts have gained just those where this log is too loud.
spec fn MeterLog.has_added_loud<E>(
  self,
  before: Evidence,
  after: Evidence,
  address: Str,
  limit_at: fn(Str, Moment) -> Level fails E,
) -> Bool {
  every moment: Moment {
    if before.band.has(moment) {
      covers(after.suspect, moment)
        == (covers(before.suspect, moment) or @is_too_loud_at(moment, address, limit_at))
    }
  }
}

// Adds to the inquiry of each complaint that the log bears on.
fn MeterLog.add_to_each<E>(
  self,
  edit inquiries: List<Inquiry>,
  complaints: [Complaint],
  limit_at: readonly fn(Str, Moment) -> Level fails E,
) fails E {
  proved require inquiries.size == complaints.size
  proved require every at, inquiry in inquiries {
    agrees_with_lookup(inquiry.evidence(), complaints[at].address, @terms.length, limit_at)
  }

  claim inquiries.size == complaints.size
  claim if succeeds {
    every at, inquiry in inquiries {
      (before, after) = ((old inquiries)[at].evidence(), inquiry.evidence())
      agrees_with_lookup(after, complaints[at].address, @terms.length, limit_at)
        and if @concerns.has(at) {
          @has_added_to(before, after) and @is_all_in(after) and every period: Span {
            if is_period(period, @terms.length, complaints[at].address, limit_at) {
              @has_period_in(period, after)
            }
          }
        } else {
          identical(before, after)
        }
    }
  }

  claim if succeeds {
    every at, inquiry in inquiries {
      if @concerns.has(at) {
        @has_added_loud(
          (old inquiries)[at].evidence(),
          inquiry.evidence(),
          complaints[at].address,
          limit_at,
        )
      }
    }
  }

  for done, at in @concerns {
    invariant inquiries.size == complaints.size
    invariant every i, inquiry in inquiries {
      if @concerns[..done].has(i) {
        @has_added_to((old inquiries)[i].evidence(), inquiry.evidence())
      } else {
        identical((old inquiries)[i].evidence(), inquiry.evidence())
      }
    }

    invariant every i, inquiry in inquiries {
      agrees_with_lookup(inquiry.evidence(), complaints[i].address, @terms.length, limit_at)
    }

    invariant every i, inquiry in inquiries {
      if @concerns[..done].has(i) { @is_all_in(inquiry.evidence()) }
    }

    invariant every i, inquiry in inquiries {
      every period: Span {
        if @concerns[..done].has(i)
            and is_period(period, @terms.length, complaints[i].address, limit_at) {
          @has_period_in(period, inquiry.evidence())
        }
      }
    }

    invariant every i, inquiry in inquiries {
      if @concerns[..done].has(i) {
        @has_added_loud(
          (old inquiries)[i].evidence(),
          inquiry.evidence(),
          complaints[i].address,
          limit_at,
        )
      }
    }

    spec before = inquiries
    @add_findings(edit inquiries[at], complaints[at].address, limit_at)
    prove @has_added_to((old inquiries)[at].evidence(), inquiries[at].evidence()) by {
      if @concerns[..done].has(at) {
        additions_add_up(
          self,
          (old inquiries)[at].evidence(),
          before[at].evidence(),
          inquiries[at].evidence(),
        )
      }
    }
  }
}

// Adds a finding for each of the log's windows that overlaps the inquiry's band, and notes the
// periods near them, and where the log is too loud to clear the complaint.
fn MeterLog.add_findings<E>(
  self,
  edit inquiry: Inquiry,
  address: Str,
  limit_at: readonly fn(Str, Moment) -> Level fails E,
) fails E {
  proved require agrees_with_lookup(inquiry.evidence(), address, @terms.length, limit_at)

  claim keeps((old inquiry).evidence(), inquiry.evidence())
  claim if succeeds { @has_added_to((old inquiry).evidence(), inquiry.evidence()) }
  claim if succeeds {
    agrees_with_lookup(inquiry.evidence(), address, @terms.length, limit_at)
  }

  claim if succeeds { @is_all_in(inquiry.evidence()) }
  claim if succeeds {
    every period: Span {
      if is_period(period, @terms.length, address, limit_at) {
        @has_period_in(period, inquiry.evidence())
      }
    }
  }

  claim if succeeds {
    @has_added_loud((old inquiry).evidence(), inquiry.evidence(), address, limit_at)
  }

  (from, to) = runs.find_near(@runs, inquiry.band)
  prove every at, run in @runs {
    every period: Span {
      if period.overlaps(inquiry.band) and run.gives_window_for(period, @terms) { from <= at < to }
    }
  }

  prove every at, run in @runs {
    if at < from or at >= to {
      every moment: Moment {
        if inquiry.band.has(moment) {
          not is_in_uncleared_sample(moment, run, @terms, address, limit_at)
        }
      }
    }
  } by {
    it_takes_a_window(run, inquiry.band, @terms, address, limit_at)
  }

  for index in from..to {
    invariant @has_added_to((old inquiry).evidence(), inquiry.evidence())
    invariant every earlier in @runs[..index] { @has_run_in(earlier, inquiry.evidence()) }
    invariant every earlier in @runs[..index] {
      every period: Span {
        if is_period(period, @terms.length, address, limit_at) {
          @has_period_of(earlier, period, inquiry.evidence())
        }
      }
    }

    invariant every moment: Moment {
      if inquiry.band.has(moment) {
        covers(inquiry.suspect, moment)
          == (covers(old inquiry.suspect, moment) or any at in from..index {
            is_in_uncleared_sample(moment, @runs[at], @terms, address, limit_at)
          })
      }
    }

    spec before = inquiry.evidence()
    @add_run(@runs[index], edit inquiry, address, limit_at)

    // What this run added is from the same log as what the earlier ones did.
    proof additions_add_up(self, (old inquiry).evidence(), before, inquiry.evidence())
    proof no_run_is_lost(self, before, inquiry.evidence())
  }

  if @whole() is some(whole) {
    spec before = inquiry.evidence()
    inquiry.add_suspect(stretches.find_loud(whole, inquiry.band, @terms, address, limit_at))
    proof no_run_is_lost(self, before, inquiry.evidence())
  }
}

// Periods are only looked for where a run meets the band, since the rest of the band is a gap
// anyway, and may have no end.
fn MeterLog.add_run<E>(
  self,
  run: runs.Run,
  edit inquiry: Inquiry,
  address: Str,
  limit_at: readonly fn(Str, Moment) -> Level fails E,
) fails E {
  proved require @runs.has(run)
  proved require agrees_with_lookup(inquiry.evidence(), address, @terms.length, limit_at)

  claim keeps((old inquiry).evidence(), inquiry.evidence())
  claim if succeeds { @has_added_to((old inquiry).evidence(), inquiry.evidence()) }
  claim if succeeds {
    agrees_with_lookup(inquiry.evidence(), address, @terms.length, limit_at)
  }

  claim if succeeds { @has_run_in(run, inquiry.evidence()) }
  claim if succeeds {
    every period: Span {
      if is_period(period, @terms.length, address, limit_at) {
        @has_period_of(run, period, inquiry.evidence())
      }
    }
  }

  claim if succeeds {
    every moment: Moment {
      if inquiry.band.has(moment) {
        covers(inquiry.suspect, moment)
          == (covers(old inquiry.suspect, moment)
            or is_in_uncleared_sample(moment, run, @terms, address, limit_at))
      }
    }
  }

  ordinary = run.windows(inquiry.band, @terms)

  // A slow meter's run can last for a whole period, with too few samples for an ordinary window.
  if ordinary.is_empty() and run.span().length() < @terms.length {
    proof it_takes_a_window(run, inquiry.band, @terms, address, limit_at)
    return
  }

  var needed = reach_for_periods(run.span().within(inquiry.band), @terms.length)
  if not ordinary.is_empty() {
    needed.start = min(needed.start, ordinary[0].span.start)
    needed.end = max(needed.end, ordinary[ordinary.size - 1].span.end)
  }

  prove every window in ordinary { needed.contains(window.span) }
  limits = Limits.fetch(needed, address, limit_at)
  periods = limits.periods(@terms.length)
  prove every period in periods { is_period(period, @terms.length, address, limit_at) }

  spec given = ordinary
  @add_run_within(run, ordinary, periods, limits, needed, edit inquiry)
  proof still_agrees(
    (old inquiry).evidence(),
    inquiry.evidence(),
    run.span(),
    periods,
    address,
    @terms.length,
    limit_at,
  )

  proof no_other_window_matters(
    old inquiry.suspect,
    inquiry.suspect,
    run,
    given,
    periods,
    limits,
    needed,
    inquiry.band,
    @terms,
    address,
    limit_at,
  )
}

// Adds a run's ordinary windows and those for its periods, with limits that were `fetched` for
// them, and notes the samples that they don't clear.
fn MeterLog.add_run_within(
  self,
  run: runs.Run,
  take ordinary: List<Window>,
  periods: [Span],
  limits: Limits,
  fetched: Span,
  edit inquiry: Inquiry,
) {
  proved require @runs.has(run), run.has_all_among(ordinary, inquiry.band, @terms)
  proved require every window in ordinary {
    run.has_window(window, @terms)
      and window.span.overlaps(inquiry.band)
      and run.span().contains(window.span)
      and fetched.contains(window.span)
  }

  proved require every period in periods {
    if period.overlaps(run.span().within(inquiry.band)) { fetched.contains(period) }
  }

  claim @has_added_to((old inquiry).evidence(), inquiry.evidence())
  claim @has_run_in(run, inquiry.evidence())
  claim every period in periods { @has_period_of(run, period, inquiry.evidence()) }
  claim notes((old inquiry).evidence(), inquiry.evidence(), periods)
  claim every finding in inquiry.findings {
    span = finding.window.span
    (old inquiry.findings).has(finding)
      or (span.start < span.end
        and run.span().contains(span)
        and fetched.contains(span)
        and limits.give(finding.limit, span))
  }

  claim adds_uncleared(
    old inquiry.suspect,
    inquiry.suspect,
    run,
    ordinary,
    periods,
    limits,
    inquiry.band,
    @terms,
  )

  extra = @add_periods(run, periods, edit inquiry)
  inquiry.add_suspect(find_uncleared(run, ordinary, extra, limits, inquiry.band))
  prove run.gives_just(extra, periods, inquiry.band, @terms)

  // Each kind of window is the log's for a reason of its own, so they're shown apart.
  prove every window in ordinary { @is_window_of(run, window, inquiry.judged) }
  var windows = ordinary
  windows += extra
  @add_windows(run, windows, limits, edit inquiry)
}

// Whether these are all the periods that the evidence has gained, and it has judged no others.
spec fn notes(before: Evidence, after: Evidence, periods: [Span]) -> Bool {
  (every span: Span {
    after.periods.has(span) == (before.periods.has(span) or periods.has(span))
  }) and every span in after.judged { before.judged.has(span) or periods.has(span) }
}

proof fn still_agrees<E>(
  before: Evidence,
  after: Evidence,
  extent: Span,
  periods: [Span],
  address: Str,
  length: Duration,
  limit_at: fn(Str, Moment) -> Level fails E,
) {
  require agrees_with_lookup(before, address, length, limit_at)
  require after.band == before.band, notes(before, after, periods)
  require every period in periods { is_period(period, length, address, limit_at) }
  require every period: Span {
    if is_period(period, length, address, limit_at) and period.overlaps(extent.within(after.band)) {
      periods.has(period)
    }
  }

  require every finding in after.findings {
    before.findings.has(finding)
      or (extent.contains(finding.window.span)
        and is_limit_for(finding.limit, finding.window.span, address, limit_at))
  }

  claim agrees_with_lookup(after, address, length, limit_at)
}

// Notes some periods, and returns those of a run's windows for them that overlap the band.
fn MeterLog.add_periods(
  self,
  run: runs.Run,
  periods: [Span],
  edit inquiry: Inquiry,
) -> List<Window> {
  proved require @runs.has(run)

  claim inquiry.band == old inquiry.band, inquiry.findings == old inquiry.findings
  claim inquiry.measured == old inquiry.measured
  claim @has_added_to((old inquiry).evidence(), inquiry.evidence())
  claim every span: Span {
    inquiry.periods.has(span) == ((old inquiry.periods).has(span) or periods.has(span))
  }

  claim every span: Span {
    inquiry.judged.has(span)
      == ((old inquiry.judged).has(span)
        or (periods.has(span) and run.gives_window_for(span, @terms)))
  }

  claim every window in result { @is_window_of(run, window, inquiry.judged) }
  claim every window in result {
    window.span.overlaps(inquiry.band)
      and run.span().contains(window.span)
      and any period in periods {
        run.is_window_for(window, period, @terms) and period.contains(window.span)
      }
  }

  claim every period in periods {
    if run.gives_window_for(period, @terms) { @has_window_for(result, run, period, inquiry.band) }
  }

  var windows = List<Window>()
  for at, period in periods {
    invariant every window in windows {
      window.span.overlaps(inquiry.band)
        and run.span().contains(window.span)
        and any period in periods {
          inquiry.judged.has(period)
            and run.is_window_for(window, period, @terms)
            and period.contains(window.span)
        }
    }

    invariant every done in periods[..at] {
      if run.gives_window_for(done, @terms) { @has_window_for(windows, run, done, inquiry.band) }
    }

    found = run.window_for(period, @terms)
    inquiry.add_period(period, has_window: found is not none)
    if found is some(window) and window.span.overlaps(inquiry.band) { windows.push(window) }
  }

  windows
}

// Whether a run's window for a period is among these, or is outside the band.
spec fn MeterLog.has_window_for(
  self,
  windows: [Window],
  run: runs.Run,
  period: Span,
  band: Span,
) -> Bool {
  any window: Window {
    run.is_window_for(window, period, @terms)
      and if window.span.overlaps(band) { windows.has(window) }
  }
}

// Adds a finding for each of a run's windows, and what they measured.
fn MeterLog.add_windows(
  self,
  run: runs.Run,
  windows: [Window],
  limits: Limits,
  edit inquiry: Inquiry,
) {
  proved require @runs.has(run)
  proved require every window in windows {
    window.span.overlaps(inquiry.band)
      and run.span().contains(window.span)
      and @is_window_of(run, window, inquiry.judged)
  }

  claim @has_added_to((old inquiry).evidence(), inquiry.evidence())
  claim identical(inquiry.periods, old inquiry.periods),
    identical(inquiry.judged, old inquiry.judged)
  claim every window in windows { @has_window_in(run, window, inquiry.evidence()) }
  claim every finding in inquiry.findings {
    (old inquiry.findings).has(finding)
      or (windows.has(finding.window) and limits.give(finding.limit, finding.window.span))
  }

  @hold_to_limits(run, windows, limits, edit inquiry)
  measured = run.measured_by(windows, inquiry.band)
  prove every window in windows {
    every moment: Moment {
      if window.span.has(moment) and run.has_sample_at(moment) { @measures(moment, inquiry.judged) }
    }
  }

  inquiry.add_measured(measured)
}

// A period's window lies inside its period, so the highest limit that it touches is the period's.
fn MeterLog.hold_to_limits(
  self,
  run: runs.Run,
  windows: [Window],
  limits: Limits,
  edit inquiry: Inquiry,
) {
  proved require every window in windows { window.span.overlaps(inquiry.band) }

  claim inquiry.band == old inquiry.band, inquiry.measured == old inquiry.measured
  claim identical(inquiry.periods, old inquiry.periods),
    identical(inquiry.judged, old inquiry.judged)
  claim every finding in old inquiry.findings { inquiry.findings.has(finding) }
  claim every window in windows {
    any finding in inquiry.findings { finding.file == @file and finding.window == window }
  }

  claim every finding in inquiry.findings {
    (old inquiry.findings).has(finding)
      or (finding.file == @file
        and finding.drift_per_day == run.clock.drift_per_day()
        and windows.has(finding.window)
        and limits.give(finding.limit, finding.window.span))
  }

  drift_per_day = run.clock.drift_per_day()
  spec before = inquiry.findings
  for at, window in windows {
    invariant inquiry.findings.size == before.size + at
      and inquiry.findings[..before.size] == before
    invariant every i in 0..at {
      finding = inquiry.findings[before.size + i]
      finding.window == windows[i]
        and finding.file == @file
        and finding.drift_per_day == drift_per_day
        and limits.give(finding.limit, finding.window.span)
    }

    inquiry.add(Finding { file: @file, drift_per_day, window, limit: limits.during(window.span) })
  }
}

// Whether the evidence has lost nothing, and all that it has gained is from this log.
spec fn MeterLog.has_added_to(self, before: Evidence, after: Evidence) -> Bool {
  keeps(before, after)
    and (every finding in after.findings {
      before.findings.has(finding) or @shows(finding, after.judged)
    })
    and (every period in after.judged { before.judged.has(period) or @gives_window_for(period) })
    and every moment: Moment {
      if after.has_measured(moment) {
        before.has_measured(moment) or @measures(moment, after.judged)
      }
    }
}

spec fn keeps(before: Evidence, after: Evidence) -> Bool {
  after.band == before.band
    and (every finding in before.findings { after.findings.has(finding) })
    and (every period in before.judged { after.judged.has(period) })
    and every moment: Moment {
      if before.has_measured(moment) { after.has_measured(moment) }
    }
}

// Whether what was true of any log and the earlier evidence is true of the later.
spec fn still_has(before: Evidence, after: Evidence) -> Bool {
  every log: MeterLog {
    (if log.is_all_in(before) { log.is_all_in(after) })
      and (every period: Span {
        if log.has_period_in(period, before) { log.has_period_in(period, after) }
      })
      and (every moment: Moment {
        if log.measures(moment, before.judged) { log.measures(moment, after.judged) }
      })
      and every finding in before.findings {
        if log.shows(finding, before.judged) { log.shows(finding, after.judged) }
      }
  }
}

proof fn nothing_is_lost(before: Evidence, after: Evidence) {
  require keeps(before, after)

  claim still_has(before, after)

  prove every log: MeterLog { log.still_has_runs(before, after) } by {
    no_run_is_lost(log, before, after)
  }
}

spec fn MeterLog.still_has_runs(self, before: Evidence, after: Evidence) -> Bool {
  every run in @runs {
    (if @has_run_in(run, before) { @has_run_in(run, after) }) and every period: Span {
      if @has_period_of(run, period, before) { @has_period_of(run, period, after) }
    }
  }
}

proof fn no_run_is_lost(log: MeterLog, before: Evidence, after: Evidence) {
  require keeps(before, after)

  claim log.still_has_runs(before, after)

  prove every run in log.runs {
    every window: Window {
      if log.has_window_in(run, window, before) { log.has_window_in(run, window, after) }
    }
  }
}

proof fn additions_add_up(log: MeterLog, first: Evidence, second: Evidence, third: Evidence) {
  require log.has_added_to(first, second), log.has_added_to(second, third)

  claim log.has_added_to(first, third)
}

// Whether a finding names this log, and has one of its windows and its meter's drift.
spec fn MeterLog.shows(self, finding: Finding, periods: Set<Span>) -> Bool {
  opaque
  finding.file == @file and any run in @runs {
    @is_window_of(run, finding.window, periods)
      and finding.drift_per_day == run.clock.drift_per_day()
  }
}

// Whether it's one of a run's ordinary windows, or its window for one of the periods.
spec fn MeterLog.is_window_of(self, run: runs.Run, window: Window, periods: Set<Span>) -> Bool {
  opaque
  run.has_window(window, @terms)
    or any period in periods { run.is_window_for(window, period, @terms) }
}

// Whether one of this log's windows has a moment, and not in a break.
spec fn MeterLog.measures(self, moment: Moment, periods: Set<Span>) -> Bool {
  opaque
  any run in @runs {
    run.has_sample_at(moment) and any window: Window {
      @is_window_of(run, window, periods) and window.span.has(moment)
    }
  }
}

// Whether the evidence has a finding for one of a run's windows, and counts all that the run
// sampled in both that window and the band as measured.
spec fn MeterLog.has_window_in(self, run: runs.Run, window: Window, evidence: Evidence) -> Bool {
  opaque
  (any finding in evidence.findings { finding.file == @file and finding.window == window })
    and every moment: Moment {
      if evidence.band.has(moment) and window.span.has(moment) and run.has_sample_at(moment) {
        evidence.has_measured(moment)
      }
    }
}

spec fn MeterLog.gives_window_for(self, period: Span) -> Bool {
  opaque
  any run in @runs { run.gives_window_for(period, @terms) }
}

// Whether there's a finding for each of this log's ordinary windows that overlaps the band.
spec fn MeterLog.is_all_in(self, evidence: Evidence) -> Bool {
  opaque
  every run in @runs { @has_run_in(run, evidence) }
}

spec fn MeterLog.has_run_in(self, run: runs.Run, evidence: Evidence) -> Bool {
  opaque
  every first in 0..run.samples.size {
    every count in 1..=run.samples.size - first {
      if run.make_window(first, count, @terms)
          and run.span_of(first, count).overlaps(evidence.band) {
        any window: Window {
          run.is_window_at(window, first, count, window.span)
            and @has_window_in(run, window, evidence)
        }
      }
    }
  }
}

// If this log gives a window for a period in the band, the period has to be judged, and the window
// has to have a finding if it overlaps the band too.
spec fn MeterLog.has_period_in(self, period: Span, evidence: Evidence) -> Bool {
  opaque
  every run in @runs { @has_period_of(run, period, evidence) }
}

spec fn MeterLog.has_period_of(self, run: runs.Run, period: Span, evidence: Evidence) -> Bool {
  opaque
  if period.overlaps(evidence.band) and run.gives_window_for(period, @terms) {
    evidence.judged.has(period) and any window: Window {
      run.is_window_for(window, period, @terms)
        and if window.span.overlaps(evidence.band) { @has_window_in(run, window, evidence) }
    }
  }
}
