// Matches noise complaints to a read-only folder of sound-meter logs, after correcting each meter's
// clock. Start with `check`. README.md describes the logs' format.

pub module

import grants
import io
import ./src/complaints
import ./src/drift
import ./src/folders { list_logs }
import ./src/levels
import ./src/limits { is_period }
import ./src/losses { Terms }
import ./src/meter_logs { agrees_with_lookup, nothing_is_lost, still_has }
import ./src/problems
import ./src/readings { read_log }
import ./src/reports { Damage, report_on }
import ./src/runs
import ./src/spans { covers, total_micros }
import ./src/verdicts { Evidence, Inquiry, follows_from }

pub type Decibels = levels.Decibels
pub type Level = levels.Level
pub type MeterTime = drift.MeterTime
pub type Span = spans.Span
pub type Window = runs.Window
pub type Finding = verdicts.Finding
pub type Verdict = verdicts.Verdict
pub type BadLog = problems.BadLog
pub type Problem = problems.Problem
pub type Report = reports.Report
pub type Entry = reports.Entry

// An `address`, and a `time` at which noise was heard there, give or take a `tolerance`.
pub type Complaint = complaints.Complaint

// A Duration that isn't negative.
pub type Tolerance = complaints.Tolerance

// The time that a limit is averaged over, such as 5m for LAeq,5min.
pub type WindowLength = Duration where it > 0s

// The percentage of a window, or of a tolerance band, that may have gone unmeasured. It's a whole
// number from 0 to 10.
pub type LossAllowance = losses.LossAllowance

// Says whether the limit was exceeded at a complaint's address, within its tolerance band.
//
// `limit_at` gets the complaint's address and the start of a minute, and returns the limit for that
// minute, which may be one near the band that no log covers. If it fails, so does this call. So
// does a log that might bear on the complaint and can't be read, since a verdict without it could
// be wrong.
//
// With an `allowance`, a window may have lost that share of its length, and a near miss may skip
// that share of the band. Lost time counts as silence, so it never helps to make a match.
pub fn check<E>(
  folder: grants.Readable,
  complaint: Complaint,
  window: WindowLength,
  limit_at: readonly fn(Str, Moment) -> Level fails E,
  allowance: LossAllowance = 0,
) -> Verdict fails E | BadLog | io.Error uses files.read {
  claim if succeeds { is_supported(result, complaint) }
  claim if succeeds {
    any evidence: Evidence {
      evidence.band == complaint.band()
        and follows_from(result, evidence, allowance)
        and are_the_windows_read(evidence, 0)
        and agrees_with_lookup(evidence, complaint.address, window, limit_at)
        and (every moment: Moment {
          if evidence.band.has(moment) {
            covers(evidence.suspect, moment) == any read_log returned found {
              found.is_too_loud_at(moment, 0, complaint.address, limit_at)
            }
          }
        })
        and every period: Span {
          if is_period(period, window, complaint.address, limit_at) {
            was_period_read(period, evidence, 0)
          }
        }
    }
  }

  claim if succeeds and result is :no_coverage(_, _, is_address_named) {
    is_address_named == was_named(0)
  }

  claim if succeeds { hides_nothing(result, complaint.band(), allowance, 0) }

  // The logs are chosen and read as `check_all` says.
  claim before check_all(_, asked, length, _, allowed) {
    asked == [complaint] and length == window and allowed == allowance
  }

  claim if succeeds { check_all returned _ }
  claim never uses files except [files.read]

  check_all(folder, [complaint], window, limit_at, allowance)[0]
}

// Gives each complaint the verdict that `check` would, in order, but reads each log only once.
pub fn check_all<E>(
  folder: grants.Readable,
  complaints: [Complaint],
  window: WindowLength,
  limit_at: readonly fn(Str, Moment) -> Level fails E,
  allowance: LossAllowance = 0,
) -> List<Verdict> fails E | BadLog | io.Error uses files.read {
  claim if succeeds {
    result.size == complaints.size
      and every at, verdict in result { is_supported(verdict, complaints[at]) }
  }

  // Each verdict follows from all of the windows in the logs that were read for its complaint, and
  // from just where those logs are too loud to clear it.
  // - It covers a lookup that only computes. One that reads a file, say, is only tested.
  claim if succeeds {
    every at, verdict in result {
      any evidence: Evidence {
        evidence.band == complaints[at].band()
          and follows_from(verdict, evidence, allowance)
          and are_the_windows_read(evidence, at)
          and agrees_with_lookup(evidence, complaints[at].address, window, limit_at)
          and (every moment: Moment {
            if evidence.band.has(moment) {
              covers(evidence.suspect, moment) == any read_log returned found {
                found.is_too_loud_at(moment, at, complaints[at].address, limit_at)
              }
            }
          })
          and every period: Span {
            if is_period(period, window, complaints[at].address, limit_at) {
              was_period_read(period, evidence, at)
            }
          }
      }
    }
  }

  claim if succeeds {
    every at, verdict in result { hides_nothing(verdict, complaints[at].band(), allowance, at) }
  }

  // No coverage says whether any of the logs that were read names the address.
  claim if succeeds {
    every at, verdict in result {
      if verdict is :no_coverage(_, _, is_address_named) { is_address_named == was_named(at) }
    }
  }

  // Every log that was listed is read, and no failure is swallowed.
  claim before read_log(_, _, asked, given) {
    asked == complaints and given == Terms { length: window, allowance }
  }

  claim if succeeds { were_all_logs_read() }
  claim if succeeds {
    every read_log returned found { found.damage is none }
  }

  claim never uses files except [files.read]

  terms = Terms { length: window, allowance }
  (verdicts, damaged) = judge(folder, complaints, terms, limit_at, carries_on: false)
  if damaged.first() is some(damage) { fail damage.fault }
  verdicts
}

// Checks a list as `check_all` does, but sets aside each log that would fail it with a `BadLog`,
// and judges the complaints from the others. A failure of the disk or the lookup still fails it.
//
// A complaint that such a log might bear on can still match. Otherwise it's held, since that log
// may have the noise.
pub fn check_all_carrying_on<E>(
  folder: grants.Readable,
  complaints: [Complaint],
  window: WindowLength,
  limit_at: readonly fn(Str, Moment) -> Level fails E,
  allowance: LossAllowance = 0,
) -> Report fails E | io.Error uses files.read {
  claim if succeeds {
    result.entries.size == complaints.size and every at, entry in result.entries {
      if entry is :judged(verdict) { is_fair(verdict, complaints[at], at, allowance) }
    }
  }

  // Each entry stands for a verdict that keeps `check_all`'s rules, on the logs that were good.
  claim if succeeds {
    every at, entry in result.entries {
      any verdict: Verdict {
        entry.stands_for(verdict) and any evidence: Evidence {
          evidence.band == complaints[at].band()
            and follows_from(verdict, evidence, allowance)
            and are_the_windows_read(evidence, at)
            and agrees_with_lookup(evidence, complaints[at].address, window, limit_at)
            and (every moment: Moment {
              if evidence.band.has(moment) {
                covers(evidence.suspect, moment) == any read_log returned found {
                  found.is_too_loud_at(moment, at, complaints[at].address, limit_at)
                }
              }
            })
            and every period: Span {
              if is_period(period, window, complaints[at].address, limit_at) {
                was_period_read(period, evidence, at)
              }
            }
        }
      }
    }
  }

  // No complaint is dismissed while a log that might bear on it is set aside.
  claim if succeeds {
    every read_log returned found {
      every at, entry in result.entries {
        if found.damage is some(damage) and damage.concerns.has(at) {
          entry is :held(_) | :judged(:matched(_))
        }
      }
    }
  }

  // A complaint is only held for bad logs that might bear on it, and it waits for all of them.
  claim if succeeds {
    every at, entry in result.entries {
      if entry is :held(files) {
        not files.is_empty() and every file: Text { files.has(file) == is_awaited(file, at) }
      }
    }
  }

  // It lists just the faults that were found, and their logs gave no samples.
  claim if succeeds {
    every fault: BadLog {
      result.set_aside.has(fault)
        == any read_log returned found { found.damage is some(damage) and damage.fault == fault }
    }
  }

  claim every read_log returned found { found.damage is none or found.log is none }

  // Every log that was listed is read, just once, and no failure of the disk is swallowed.
  claim before read_log(_, _, asked, given) {
    asked == complaints and given == Terms { length: window, allowance }
  }

  claim if succeeds { were_all_logs_read() }
  claim if succeeds {
    any list_logs returned files { read_log.calls.size == files.size }
  }

  claim never uses files except [files.read]

  terms = Terms { length: window, allowance }
  (verdicts, damaged) = judge(folder, complaints, terms, limit_at, carries_on: true)
  report_on(verdicts, damaged)
}

// Gives each complaint a verdict from the good logs alone, and lists the damaged ones by name.
// Unless it `carries_on`, it stops at the first of those, so that no later failure can hide it.
fn judge<E>(
  folder: grants.Readable,
  complaints: [Complaint],
  terms: Terms,
  limit_at: readonly fn(Str, Moment) -> Level fails E,
  carries_on: Bool,
) -> (List<Verdict>, List<Damage>) fails E | io.Error {
  claim if succeeds and (carries_on or result.1.is_empty()) {
    result.0.size == complaints.size
      and every at, verdict in result.0 { is_fair(verdict, complaints[at], at, terms.allowance) }
  }

  claim if succeeds {
    every at, verdict in result.0 {
      any evidence: Evidence {
        evidence.band == complaints[at].band()
          and follows_from(verdict, evidence, terms.allowance)
          and are_the_windows_read(evidence, at)
          and agrees_with_lookup(evidence, complaints[at].address, terms.length, limit_at)
          and (every moment: Moment {
            if evidence.band.has(moment) {
              covers(evidence.suspect, moment) == any read_log returned found {
                found.is_too_loud_at(moment, at, complaints[at].address, limit_at)
              }
            }
          })
          and every period: Span {
            if is_period(period, terms.length, complaints[at].address, limit_at) {
              was_period_read(period, evidence, at)
            }
          }
      }
    }
  }

  claim if succeeds { is_the_damage_found(result.1) }
  claim every read_log returned found { found.damage is none or found.log is none }
  claim before read_log(_, _, asked, given) { asked == complaints and given == terms }
  claim if succeeds and (carries_on or result.1.is_empty()) {
    were_all_logs_read() and any list_logs returned files { read_log.calls.size == files.size }
  }

  var inquiries = complaints.map(complaint => Inquiry.new(complaint.band()))
  var named = Set<Int>(), damaged = List<Damage>()
  files = list_logs(folder)
  for listed, file in files {
    invariant read_log never failed and read_log.calls.size == listed
    invariant is_the_damage_found(damaged)
    invariant every earlier in files[..listed] {
      any read_log(_, name) returned _ { name == earlier }
    }

    invariant every at in 0..complaints.size { named.has(at) == was_named(at) }
    invariant inquiries.size == complaints.size
    invariant every at, inquiry in inquiries {
      inquiry.band == complaints[at].band()
        and are_the_windows_read(inquiry.evidence(), at)
        and agrees_with_lookup(inquiry.evidence(), complaints[at].address, terms.length, limit_at)
    }

    invariant every at, inquiry in inquiries {
      every period: Span {
        if is_period(period, terms.length, complaints[at].address, limit_at) {
          was_period_read(period, inquiry.evidence(), at)
        }
      }
    }

    invariant every at, inquiry in inquiries {
      every moment: Moment {
        if inquiry.band.has(moment) {
          covers(inquiry.suspect, moment) == any read_log returned found {
            found.is_too_loud_at(moment, at, complaints[at].address, limit_at)
          }
        }
      }
    }

    reading = read_log(folder, file, complaints, terms)
    named.extend(reading.named)
    if reading.damage is some(damage) {
      damaged.push(damage)
      if not carries_on { return ([], damaged) }
    }

    log = reading.log else continue
    spec before = inquiries
    log.add_to_each(edit inquiries, complaints, limit_at)
    prove every at, inquiry in inquiries {
      still_has(before[at].evidence(), inquiry.evidence())
    } by {
      nothing_is_lost(before[at].evidence(), inquiry.evidence())
    }

    prove every at, inquiry in inquiries {
      every period in inquiry.judged {
        before[at].judged.has(period) or (log.concerns.has(at) and log.gives_window_for(period))
      }
    }

    prove every at, inquiry in inquiries {
      every period in inquiry.judged { was_period_given(period, at) }
    }

    prove every at, inquiry in inquiries {
      every moment: Moment {
        if inquiry.evidence().has_measured(moment) {
          before[at].evidence().has_measured(moment)
            or (log.concerns.has(at) and log.measures(moment, inquiry.judged))
        }
      }
    }
  }

  verdicts =
    List.filled_by(inquiries.size, at => inquiries[at].verdict(terms.allowance, named.has(at)))
  (verdicts, damaged)
}

// What `check_all` claims of the verdict on the complaint at position `at`, besides its evidence.
spec fn is_fair(verdict: Verdict, complaint: Complaint, at: Int, allowance: LossAllowance) -> Bool {
  is_supported(verdict, complaint)
    and hides_nothing(verdict, complaint.band(), allowance, at)
    and if verdict is :no_coverage(_, _, is_address_named) { is_address_named == was_named(at) }
}

spec fn were_all_logs_read() -> Bool {
  read_log never failed and any list_logs returned files {
    every file in files {
      any read_log(_, name) returned _ { name == file }
    }
  }
}

// Whether this is all of the damage in the logs that were read, and no more.
spec fn is_the_damage_found(damaged: [Damage]) -> Bool {
  (every read_log returned found {
    if found.damage is some(damage) {
      any listed in damaged { identical(listed, damage) }
    }
  })
    and every listed in damaged {
      any read_log returned found { found.damage is some(damage) and identical(listed, damage) }
    }
}

// Whether a file is a damaged log that might bear on the complaint at position `at`.
spec fn is_awaited(file: Str, at: Int) -> Bool {
  any read_log returned found {
    found.damage is some(damage) and damage.concerns.has(at) and damage.fault.file == file
  }
}

// A near miss lists every moment of its band at which no log for the complaint at position `at` has
// a sample, and all that it lists comes to no more than the allowance.
spec fn hides_nothing(verdict: Verdict, band: Span, allowance: LossAllowance, at: Int) -> Bool {
  if verdict is :near_miss(_, skipped) {
    100 * total_micros(skipped) <= allowance * band.length().micros() and every moment: Moment {
      if band.has(moment) and not covers(skipped, moment) {
        any read_log returned found {
          found.log is some(log)
            and log.concerns.has(at)
            and any run in log.runs { run.has_sample_at(moment) }
        }
      }
    }
  }
}

// Whether a log that was read names the address of the complaint at position `at`.
spec fn was_named(at: Int) -> Bool {
  any read_log returned found { found.named.has(at) }
}

// Whether the evidence has every ordinary window that overlaps its band, from the logs that bear on
// the complaint at position `at`, and has no window, judged period or measured moment that isn't
// from them.
spec fn are_the_windows_read(evidence: Evidence, at: Int) -> Bool {
  (every read_log returned found {
    if found.log is some(log) and log.concerns.has(at) { log.is_all_in(evidence) }
  })
    and (every finding in evidence.findings {
      finding.window.span.overlaps(evidence.band) and any read_log returned found {
        found.log is some(log) and log.concerns.has(at) and log.shows(finding, evidence.judged)
      }
    })
    and (every period in evidence.judged { was_period_given(period, at) })
    and every moment: Moment {
      if evidence.has_measured(moment) {
        any read_log returned found {
          found.log is some(log) and log.concerns.has(at) and log.measures(moment, evidence.judged)
        }
      }
    }
}

spec fn was_period_given(period: Span, at: Int) -> Bool {
  any read_log returned found {
    found.log is some(log) and log.concerns.has(at) and log.gives_window_for(period)
  }
}

// Whether the evidence has what each of those logs gives for a period.
spec fn was_period_read(period: Span, evidence: Evidence, at: Int) -> Bool {
  every read_log returned found {
    if found.log is some(log) and log.concerns.has(at) { log.has_period_in(period, evidence) }
  }
}

// A match has a window that is above its limit, and that overlaps the complaint's tolerance band.
spec fn is_supported(verdict: Verdict, complaint: Complaint) -> Bool {
  if verdict is :matched(finding) {
    finding.window.least_level > finding.limit
      and finding.window.span.start <= complaint.time + complaint.tolerance
      and finding.window.span.end > complaint.time - complaint.tolerance
  }
}
