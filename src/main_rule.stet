// What all three calls promise of a verdict. None of this runs.
import ./complaints { Complaint }
import ./levels { Level }
import ./limits { is_period }
import ./losses { LossAllowance, Terms }
import ./meter_logs { MeterLog, agrees_with_lookup }
import ./readings { Reading, is_named_in, logs_for }
import ./spans { Span, covers, total_micros }
import ./verdicts { Evidence, Verdict, follows_from }
import ./windows { gives_period_window }

// The main rule: a verdict follows from all of the windows in its complaint's logs, held to the
// lookup's limits, and from just where those logs are too loud to clear it.
//
// It covers a lookup that only computes. One that reads a file, say, is only tested. It's given the
// logs because a spec function that takes the lookup can't ask which ones were read.
pub spec fn follows_from_logs<E>(
  verdict: Verdict,
  complaint: Complaint,
  logs: [MeterLog],
  terms: Terms,
  limit_at: fn(Str, Moment) -> Level fails E,
) -> Bool {
  opaque
  any evidence: Evidence {
    evidence.band == complaint.band()
      and follows_from(verdict, evidence, terms.allowance)
      and is_gathered_from(evidence, logs)
      and is_held_to_limits(evidence, logs, complaint.address, terms.length, limit_at)
  }
}

// Whether the evidence has every ordinary window of the logs that overlaps its band, and has no
// window, period with a window or measured moment that isn't from them.
pub spec fn is_gathered_from(evidence: Evidence, logs: [MeterLog]) -> Bool {
  opaque
  (every log in logs { log.are_ordinary_recorded(evidence.band, evidence) })
    and (every finding in evidence.findings {
      finding.window.span.overlaps(evidence.band)
        and any log in logs { log.shows(finding, evidence.periods_with_window) }
    })
    and (every period in evidence.periods_with_window {
      any log in logs { gives_period_window(log.samples, period, log.terms) }
    })
    and every moment: Moment {
      if evidence.has_measured(moment) {
        any log in logs { log.measures(moment, evidence.periods_with_window) }
      }
    }
}

// Whether the evidence has the lookup's limits, all that the logs give for the lookup's periods,
// and just the parts of the band where a log is too loud to clear.
pub spec fn is_held_to_limits<E>(
  evidence: Evidence,
  logs: [MeterLog],
  address: Str,
  length: Duration,
  limit_at: fn(Str, Moment) -> Level fails E,
) -> Bool {
  opaque
  agrees_with_lookup(evidence, address, length, limit_at)
    and (every period: Span {
      if is_period(period, length, address, limit_at) and period.overlaps(evidence.band) {
        every log in logs { log.is_period_recorded(period, evidence) }
      }
    })
    and every moment: Moment {
      if evidence.band.has(moment) {
        covers(evidence.too_loud, moment)
          == any log in logs { log.is_too_loud_at(moment, address, limit_at) }
      }
    }
}

// Three harms that the verdict on the complaint at position `at` never does. It doesn't blame
// anyone without evidence, hide a time that nobody measured, or say wrongly whether a log names the
// address.
pub spec fn is_fair(
  verdict: Verdict,
  complaint: Complaint,
  at: Int,
  readings: [Reading],
  allowance: LossAllowance,
) -> Bool {
  is_supported(verdict, complaint)
    and hides_nothing(verdict, complaint.band(), logs_for(at, readings), allowance)
    and if verdict is :no_coverage(_, _, is_named) { is_named == is_named_in(at, readings) }
}

// A match has a window that is above its limit, and that overlaps the complaint's tolerance band.
pub spec fn is_supported(verdict: Verdict, complaint: Complaint) -> Bool {
  if verdict is :matched(finding) {
    finding.window.least_level > finding.limit
      and finding.window.span.start <= complaint.time + complaint.tolerance
      and finding.window.span.end > complaint.time - complaint.tolerance
  }
}

// A near miss lists every moment of its band at which none of the logs has a sample, and all that
// it lists comes to no more than the allowance.
pub spec fn hides_nothing(
  verdict: Verdict,
  band: Span,
  logs: [MeterLog],
  allowance: LossAllowance,
) -> Bool {
  if verdict is :near_miss(_, skipped) {
    100 * total_micros(skipped) <= allowance * band.length().micros() and every moment: Moment {
      if band.has(moment) and not covers(skipped, moment) {
        any log in logs { log.samples.has_sample_at(moment) }
      }
    }
  }
}
