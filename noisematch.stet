// Matches noise complaints to a read-only folder of sound-meter logs, after correcting each meter's
// clock. Start with `check`. README.md describes the logs' format.

pub module

import grants
import io
import ./src/caseloads { Caseload, verdicts_are_fair, verdicts_keep_the_main_rule }
import ./src/complaints
import ./src/drift
import ./src/folders { list_logs }
import ./src/levels
import ./src/losses { Terms }
import ./src/main_rule { follows_from_logs, is_fair }
import ./src/problems
import ./src/readings { all_readings, logs_for, read_log }
import ./src/reports { Damage, report_on }
import ./src/spans
import ./src/verdicts
import ./src/windows

pub type Decibels = levels.Decibels
pub type Level = levels.Level
pub type MeterTime = drift.MeterTime
pub type Span = spans.Span
pub type Window = windows.Window
pub type Finding = verdicts.Finding
pub type Verdict = verdicts.Verdict
pub type BadLog = problems.BadLog
pub type Problem = problems.Problem
pub type Report = reports.Report
pub type Entry = reports.Entry

// An `address`, and a `time` at which noise was heard there, give or take a `tolerance`.
pub type Complaint = complaints.Complaint

// A Duration that isn't negative.
pub type Tolerance = complaints.Tolerance

// The time that a limit is averaged over, such as 5m for LAeq,5min.
pub type WindowLength = Duration where it > 0s

// The percentage of a window, or of a tolerance band, that may have gone unmeasured. It's a whole
// number from 0 to 10.
pub type LossAllowance = losses.LossAllowance

// Says whether the limit was exceeded at a complaint's address, within its tolerance band.
//
// `limit_at` gets the complaint's address and the start of a minute, and returns the limit for that
// minute, which may be one near the band that no log covers. If it fails, so does this call. So
// does a log that might bear on the complaint and can't be read, since a verdict without it could
// be wrong.
//
// With an `allowance`, a window may have lost that share of its length, and a near miss may skip
// that share of the band. Lost time counts as silence, so it never helps to make a match.
pub fn check<E>(
  folder: grants.Readable,
  complaint: Complaint,
  window: WindowLength,
  limit_at: readonly fn(Str, Moment) -> Level fails E,
  allowance: LossAllowance = 0,
) -> Verdict fails E | BadLog | io.Error uses files.read {
  spec terms = Terms { length: window, allowance }
  claim if succeeds { is_fair(result, complaint, 0, all_readings(), allowance) }
  claim if succeeds {
    follows_from_logs(result, complaint, logs_for(0, all_readings()), terms, limit_at)
  }

  // The logs are chosen and read as `check_all` says.
  claim before check_all(_, asked, length, _, allowed) {
    asked == [complaint] and length == window and allowed == allowance
  }

  claim if succeeds { check_all returned _ }
  claim never uses files except [files.read]

  check_all(folder, [complaint], window, limit_at, allowance)[0]
}

// Gives each complaint the verdict that `check` would, in order, but reads each log only once.
pub fn check_all<E>(
  folder: grants.Readable,
  complaints: [Complaint],
  window: WindowLength,
  limit_at: readonly fn(Str, Moment) -> Level fails E,
  allowance: LossAllowance = 0,
) -> List<Verdict> fails E | BadLog | io.Error uses files.read {
  spec asked_terms = Terms { length: window, allowance }
  claim if succeeds {
    result.size == complaints.size and every at, verdict in result {
      is_fair(verdict, complaints[at], at, all_readings(), allowance)
    }
  }

  claim if succeeds {
    every at, verdict in result {
      follows_from_logs(
        verdict,
        complaints[at],
        logs_for(at, all_readings()),
        asked_terms,
        limit_at,
      )
    }
  }

  // Every log that was listed is read, and no failure is swallowed.
  claim before read_log(_, _, asked, given) { asked == complaints and given == asked_terms }

  claim if succeeds { were_all_logs_read() }
  claim if succeeds {
    every read_log returned found { found.damage is none }
  }

  claim never uses files except [files.read]

  terms = Terms { length: window, allowance }
  var caseload = Caseload(complaints, terms)
  files = list_logs(folder)
  for done, file in files {
    invariant were_read(files[..done]) and caseload.is_for(complaints, terms, all_readings())
    invariant caseload.has_limits_of(all_readings(), limit_at)

    spec earlier = all_readings()
    reading = read_log(folder, file, complaints, terms)
    prove identical(all_readings(), earlier + [reading])
    if reading.damage is some(damage) { fail damage.fault }
    caseload.add(reading, limit_at)
  }

  verdicts = caseload.verdicts()
  proof verdicts_are_fair(caseload, verdicts, all_readings())
  proof verdicts_keep_the_main_rule(caseload, verdicts, all_readings(), limit_at)
  verdicts
}

// Checks a list as `check_all` does, but sets aside each log that would fail it with a `BadLog`,
// and judges the complaints from the others. A failure of the disk or the lookup still fails it.
//
// A complaint that such a log might bear on can still match. Otherwise it's held, since that log
// may have the noise.
pub fn check_all_carrying_on<E>(
  folder: grants.Readable,
  complaints: [Complaint],
  window: WindowLength,
  limit_at: readonly fn(Str, Moment) -> Level fails E,
  allowance: LossAllowance = 0,
) -> Report fails E | io.Error uses files.read {
  spec asked_terms = Terms { length: window, allowance }
  claim if succeeds {
    result.entries.size == complaints.size and every at, entry in result.entries {
      if entry is :judged(verdict) {
        is_fair(verdict, complaints[at], at, all_readings(), allowance)
      }
    }
  }

  // Each entry stands for a verdict that keeps the main rule, on the logs that were good.
  claim if succeeds {
    every at, entry in result.entries {
      any verdict: Verdict {
        entry.stands_for(verdict)
          and follows_from_logs(
            verdict,
            complaints[at],
            logs_for(at, all_readings()),
            asked_terms,
            limit_at,
          )
      }
    }
  }

  // No complaint is dismissed while a log that might bear on it is set aside.
  claim if succeeds {
    every read_log returned found {
      every at, entry in result.entries {
        if found.damage is some(damage) and damage.concerns.has(at) {
          entry is :held(_) | :judged(:matched(_))
        }
      }
    }
  }

  // A complaint is only held for bad logs that might bear on it, and it waits for all of them.
  claim if succeeds {
    every at, entry in result.entries {
      if entry is :held(files) {
        not files.is_empty() and every file: Text { files.has(file) == is_awaited(file, at) }
      }
    }
  }

  // It lists just the faults that were found, and their logs gave no samples.
  claim if succeeds {
    every fault: BadLog {
      result.set_aside.has(fault)
        == any read_log returned found { found.damage is some(damage) and damage.fault == fault }
    }
  }

  claim every read_log returned found { found.damage is none or found.log is none }

  // Every log that was listed is read, just once, and no failure of the disk is swallowed.
  claim before read_log(_, _, asked, given) { asked == complaints and given == asked_terms }

  claim if succeeds { were_all_logs_read() }
  claim never uses files except [files.read]

  // The loop is `check_all`'s, but for what it does with damage. Each needs its own proof steps.
  terms = Terms { length: window, allowance }
  var caseload = Caseload(complaints, terms), damaged = List<Damage>()
  files = list_logs(folder)
  for done, file in files {
    invariant were_read(files[..done]) and caseload.is_for(complaints, terms, all_readings())
    invariant caseload.has_limits_of(all_readings(), limit_at)
    invariant is_the_damage_found(damaged)

    spec earlier = all_readings()
    reading = read_log(folder, file, complaints, terms)
    prove identical(all_readings(), earlier + [reading])
    if reading.damage is some(damage) { damaged.push(damage) }
    caseload.add(reading, limit_at)
  }

  verdicts = caseload.verdicts()
  proof verdicts_are_fair(caseload, verdicts, all_readings())
  proof verdicts_keep_the_main_rule(caseload, verdicts, all_readings(), limit_at)
  report_on(verdicts, damaged)
}

spec fn were_all_logs_read() -> Bool {
  any list_logs returned files { were_read(files) }
}

// Whether just these files were read, once each, and no read failed.
spec fn were_read(files: [Text]) -> Bool {
  read_log never failed and read_log.calls.size == files.size and every file in files {
    any read_log(_, name) returned _ { name == file }
  }
}

// Whether this is all of the damage in the logs that were read, and no more.
spec fn is_the_damage_found(damaged: [Damage]) -> Bool {
  (every read_log returned found {
    if found.damage is some(damage) {
      any listed in damaged { identical(listed, damage) }
    }
  })
    and every listed in damaged {
      any read_log returned found { found.damage is some(damage) and identical(listed, damage) }
    }
}

// Whether a file is a damaged log that might bear on the complaint at position `at`.
spec fn is_awaited(file: Str, at: Int) -> Bool {
  any read_log returned found {
    found.damage is some(damage) and damage.concerns.has(at) and damage.fault.file == file
  }
}
