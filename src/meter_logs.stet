// Adds what one log shows to a complaint's inquiry. The spec functions that say what a log
// accounts for in the evidence come after the code.
part lemmas/meter_logs

import ./levels { Level }
import ./limits { Limits, is_limit_for, is_period, reach_for_periods }
import ./losses { Terms }
import ./own_limits {
  find_too_loud_samples, is_in_too_loud_sample, it_takes_a_window, no_other_window_matters,
}
import ./runs { Run, are_the_runs, find_near, split_into_runs }
import ./samples { Samples }
import ./spans { Span, covers }
import ./stretches { find_loud_stretches, is_in_loud_stretch }
import ./verdicts { Evidence, Finding, Inquiry }
import ./windows {
  Window, a_period_has_one_window, a_period_stays_in_its_run, gives_period_window, is_made_of,
  is_ordinary_window, is_period_window, lists_every_ordinary, lists_period_windows, measured_by,
  meet_terms, ordinary_windows, the_runs_have_it_all, window_for,
}

// A log that was read whole, and had no fault.
pub type MeterLog {
  pub readonly file: Text,
  pub readonly concerns: Set<Int>,  // the positions of the complaints that it bears on
  pub readonly terms: Terms,
  pub readonly samples: Samples,
  runs: List<Run>,
}
  claim are_the_runs(@runs, @samples, @terms)

pub fn MeterLog.new(
  take file: Text,
  take concerns: Set<Int>,
  terms: Terms,
  take samples: Samples,
) -> MeterLog {
  runs = split_into_runs(samples, terms)
  MeterLog { file, concerns, terms, samples, runs }
}

// Adds all that the log shows in the inquiry's band: what each run there does, and then the loud
// stretches, which can reach from one run into another.
pub fn MeterLog.add_evidence<E>(
  self,
  edit inquiry: Inquiry,
  address: Str,
  limit_at: readonly fn(Str, Moment) -> Level fails E,
) fails E {
  claim keeps((old inquiry).evidence(), inquiry.evidence())
  claim if succeeds { @has_added_to((old inquiry).evidence(), inquiry.evidence()) }
  claim if succeeds { @are_ordinary_recorded(inquiry.band, inquiry.evidence()) }
  claim if succeeds {
    @has_applied_limits((old inquiry).evidence(), inquiry.evidence(), address, limit_at)
  }

  (from, to) = find_near(@runs, inquiry.band)
  for index in from..to {
    invariant @has_added_to((old inquiry).evidence(), inquiry.evidence())
    invariant if agrees_with_lookup((old inquiry).evidence(), address, @terms.length, limit_at) {
      agrees_with_lookup(inquiry.evidence(), address, @terms.length, limit_at)
    }

    invariant every at in from..index {
      @are_ordinary_recorded(@runs[at].span.within(inquiry.band), inquiry.evidence())
    }

    invariant every at in from..index {
      every period: Span {
        if is_period(period, @terms.length, address, limit_at)
            and period.overlaps(@runs[at].span.within(inquiry.band)) {
          @is_period_recorded(period, inquiry.evidence())
        }
      }
    }

    invariant every moment: Moment {
      if inquiry.band.has(moment) {
        covers(inquiry.too_loud, moment)
          == (covers(old inquiry.too_loud, moment)
            or ((any at in from..index { @runs[at].span.has(moment) })
              and is_in_too_loud_sample(moment, @samples, @terms, address, limit_at)))
      }
    }

    spec before = inquiry.evidence()
    @add_evidence_of_run(@runs[index], edit inquiry, address, limit_at)

    // What this run added is from the same log as what the earlier ones did.
    proof additions_add_up(self, (old inquiry).evidence(), before, inquiry.evidence())
    proof records_are_kept(self, before, inquiry.evidence())
  }

  proof no_other_run_has_a_window(self, from, to, inquiry.evidence())
  proof no_other_run_matters(self, from, to, inquiry.evidence(), address, limit_at)
  spec before = inquiry.evidence()
  inquiry.add_too_loud(find_loud_stretches(@samples, inquiry.band, @terms, address, limit_at))
  proof records_are_kept(self, before, inquiry.evidence())
}

// Adds a run's windows of both kinds, the periods near them, and the samples that they don't clear.
//
// Periods are only looked for where a run meets the band, since the rest of the band is a gap
// anyway, and may have no end.
fn MeterLog.add_evidence_of_run<E>(
  self,
  run: Run,
  edit inquiry: Inquiry,
  address: Str,
  limit_at: readonly fn(Str, Moment) -> Level fails E,
) fails E {
  proved require run.is_of(@samples, @terms)

  spec part = run.span.within(old inquiry.band)
  claim keeps((old inquiry).evidence(), inquiry.evidence())
  claim if succeeds { @has_added_to((old inquiry).evidence(), inquiry.evidence()) }
  claim if succeeds
      and agrees_with_lookup((old inquiry).evidence(), address, @terms.length, limit_at) {
    agrees_with_lookup(inquiry.evidence(), address, @terms.length, limit_at)
  }

  claim if succeeds { @are_ordinary_recorded(part, inquiry.evidence()) }
  claim if succeeds {
    every period: Span {
      if is_period(period, @terms.length, address, limit_at) and period.overlaps(part) {
        @is_period_recorded(period, inquiry.evidence())
      }
    }
  }

  claim if succeeds {
    every moment: Moment {
      covers(inquiry.too_loud, moment)
        == (covers(old inquiry.too_loud, moment)
          or (part.has(moment)
            and is_in_too_loud_sample(moment, @samples, @terms, address, limit_at)))
    }
  }

  band = inquiry.band
  ordinary = ordinary_windows(@samples, run, band, @terms)

  // A slow meter's run can last for a whole period, with too few samples for an ordinary window.
  if ordinary.is_empty() and run.span.length() < @terms.length {
    proof it_takes_a_window(@samples, run, band, @terms, address, limit_at)
    proof a_period_stays_in_its_run(@samples, run, @terms)
    return
  }

  var needed = reach_for_periods(run.span.within(band), @terms.length)
  if not ordinary.is_empty() {
    needed.start = min(needed.start, ordinary[0].span.start)
    needed.end = max(needed.end, ordinary[ordinary.size - 1].span.end)
  }

  limits = Limits.fetch(needed, address, limit_at)
  periods = limits.periods(@terms.length)
  for_periods = @note_periods(run, periods, edit inquiry)
  proof no_other_window_matters(
    @samples, ordinary, for_periods, periods, limits, needed, part, @terms, address, limit_at,
  )
  inquiry.add_too_loud(find_too_loud_samples(@samples, run, ordinary, for_periods, limits, band))

  // Each kind of window is the log's for a reason of its own, so they're shown apart.
  prove every window in ordinary { @accounts_for(window, inquiry.periods_with_window) }
  prove every window in for_periods { needed.contains(window.span) }

  // The ordinary windows are moved and not copied, as there can be millions. The proof still needs
  // to name them afterward.
  spec ordinary_only = ordinary
  var windows = ordinary
  windows += for_periods
  @record_windows(run, windows, limits, edit inquiry)
  proof both_kinds_are_recorded(self, run, ordinary_only, for_periods, periods, inquiry.evidence())
  proof still_agrees(
    (old inquiry).evidence(),
    inquiry.evidence(),
    run.span,
    periods,
    address,
    @terms.length,
    limit_at,
  )
}

// Notes some periods, and returns those of a run's windows for them that overlap the band.
fn MeterLog.note_periods(self, run: Run, periods: [Span], edit inquiry: Inquiry) -> List<Window> {
  proved require run.is_of(@samples, @terms)

  claim inquiry.band == old inquiry.band, inquiry.findings == old inquiry.findings
  claim inquiry.measured == old inquiry.measured, inquiry.too_loud == old inquiry.too_loud
  claim @has_added_to((old inquiry).evidence(), inquiry.evidence())
  claim every span: Span {
    inquiry.periods.has(span) == ((old inquiry.periods).has(span) or periods.has(span))
  }

  claim every span: Span {
    inquiry.periods_with_window.has(span)
      == ((old inquiry.periods_with_window).has(span)
        or (periods.has(span)
          and run.span.contains(span)
          and gives_period_window(@samples, span, @terms)))
  }

  claim lists_period_windows(@samples, result, periods, run.span.within(inquiry.band), @terms)
  claim every window in result {
    window.span.overlaps(inquiry.band)
      and run.span.contains(window.span)
      and @accounts_for(window, inquiry.periods_with_window)
  }

  var windows = List<Window>()
  for at, period in periods {
    invariant every window in windows {
      window.span.overlaps(inquiry.band)
        and run.span.contains(window.span)
        and any period in periods {
          inquiry.periods_with_window.has(period)
            and is_period_window(@samples, window, period, @terms)
            and period.contains(window.span)
        }
    }

    invariant every done in periods[..at] {
      if run.span.contains(done) and gives_period_window(@samples, done, @terms) {
        any window: Window {
          is_period_window(@samples, window, done, @terms)
            and if window.span.overlaps(inquiry.band) { windows.has(window) }
        }
      }
    }

    found = window_for(@samples, run, period, @terms)
    inquiry.add_period(period, has_window: found is not none)
    if found is some(window) and window.span.overlaps(inquiry.band) { windows.push(window) }
  }

  proof a_period_stays_in_its_run(@samples, run, @terms)
  windows
}

// Makes a finding of each of a run's windows, and notes what they measured. A period's window lies
// inside its period, so the highest limit that it touches is the period's.
fn MeterLog.record_windows(
  self,
  run: Run,
  windows: [Window],
  limits: Limits,
  edit inquiry: Inquiry,
) {
  proved require run.is_in(@samples)
  proved require every window in windows {
    window.span.overlaps(inquiry.band)
      and run.span.contains(window.span)
      and @accounts_for(window, inquiry.periods_with_window)
  }

  claim @has_added_to((old inquiry).evidence(), inquiry.evidence())
  claim identical(inquiry.periods, old inquiry.periods), inquiry.too_loud == old inquiry.too_loud
  claim identical(inquiry.periods_with_window, old inquiry.periods_with_window)
  claim every window in windows { @is_recorded(window, inquiry.evidence()) }
  claim every finding in inquiry.findings {
    (old inquiry.findings).has(finding)
      or (windows.has(finding.window) and limits.give(finding.limit, finding.window.span))
  }

  drift_per_day = @samples.clock.drift_per_day()
  spec before = inquiry.findings
  for at, window in windows {
    invariant inquiry.findings.size == before.size + at
      and inquiry.findings[..before.size] == before

    limit = limits.during(window.span)
    inquiry.add_finding(Finding { file: @file, drift_per_day, window, limit })
  }

  prove every window in windows {
    any finding in inquiry.findings { finding.file == @file and finding.window == window }
  }

  inquiry.add_measured(measured_by(@samples, run, windows, inquiry.band))
}

// Whether a moment is in a sample that no window clears, or in a loud stretch.
pub spec fn MeterLog.is_too_loud_at<E>(
  self,
  moment: Moment,
  address: Str,
  limit_at: fn(Str, Moment) -> Level fails E,
) -> Bool {
  opaque
  is_in_too_loud_sample(moment, @samples, @terms, address, limit_at)
    or is_in_loud_stretch(moment, @samples, @terms, address, limit_at)
}

// Whether a finding names this log, and has one of its windows and its meter's drift.
pub spec fn MeterLog.shows(self, finding: Finding, periods: Set<Span>) -> Bool {
  opaque
  finding.file == @file
    and @accounts_for(finding.window, periods)
    and finding.drift_per_day == @samples.clock.drift_per_day()
}

// Whether it's one of this log's ordinary windows, or its window for one of the periods.
spec fn MeterLog.accounts_for(self, window: Window, periods: Set<Span>) -> Bool {
  opaque
  is_ordinary_window(@samples, window, @terms)
    or any period in periods { is_period_window(@samples, window, period, @terms) }
}

// Whether one of this log's windows has a moment, and not in a break.
pub spec fn MeterLog.measures(self, moment: Moment, periods: Set<Span>) -> Bool {
  opaque
  @samples.has_sample_at(moment)
    and any window: Window { @accounts_for(window, periods) and window.span.has(moment) }
}

// Whether the evidence has a finding for one of this log's windows, and counts all that the log
// sampled in both that window and the band as measured.
spec fn MeterLog.is_recorded(self, window: Window, evidence: Evidence) -> Bool {
  opaque
  (any finding in evidence.findings { finding.file == @file and finding.window == window })
    and every moment: Moment {
      if evidence.band.has(moment) and window.span.has(moment) and @samples.has_sample_at(moment) {
        evidence.has_measured(moment)
      }
    }
}

// Whether that's so of each of its ordinary windows that overlaps a span.
pub spec fn MeterLog.are_ordinary_recorded(self, span: Span, evidence: Evidence) -> Bool {
  opaque
  every first in 0..@samples.levels.size {
    every count in 1..=@samples.levels.size - first {
      if meet_terms(@samples, first, count, @terms)
          and @samples.span_of(first, count).overlaps(span) {
        any window: Window {
          is_made_of(@samples, window, first, count, window.span) and @is_recorded(window, evidence)
        }
      }
    }
  }
}

// If this log gives a window for a period, the evidence has to say so, and have that window
// recorded if it overlaps the band.
pub spec fn MeterLog.is_period_recorded(self, period: Span, evidence: Evidence) -> Bool {
  opaque
  if gives_period_window(@samples, period, @terms) {
    evidence.periods_with_window.has(period) and any window: Window {
      is_period_window(@samples, window, period, @terms)
        and if window.span.overlaps(evidence.band) { @is_recorded(window, evidence) }
    }
  }
}

// Whether the evidence has lost nothing, and all that it has gained is from this log.
pub spec fn MeterLog.has_added_to(self, before: Evidence, after: Evidence) -> Bool {
  keeps(before, after)
    and (every finding in after.findings {
      before.findings.has(finding) or @shows(finding, after.periods_with_window)
    })
    and (every period in after.periods_with_window {
      before.periods_with_window.has(period) or gives_period_window(@samples, period, @terms)
    })
    and every moment: Moment {
      if after.has_measured(moment) {
        before.has_measured(moment) or @measures(moment, after.periods_with_window)
      }
    }
}

// Whether the evidence has lost nothing.
pub spec fn keeps(before: Evidence, after: Evidence) -> Bool {
  after.band == before.band
    and (every finding in before.findings { after.findings.has(finding) })
    and (every period in before.periods_with_window { after.periods_with_window.has(period) })
    and every moment: Moment {
      if before.has_measured(moment) { after.has_measured(moment) }
    }
}

// Whether the evidence still agrees with the lookup, has all that this log gives for the lookup's
// periods, and has gained just the parts of the band where this log is too loud to clear.
pub spec fn MeterLog.has_applied_limits<E>(
  self,
  before: Evidence,
  after: Evidence,
  address: Str,
  limit_at: fn(Str, Moment) -> Level fails E,
) -> Bool {
  opaque
  (if agrees_with_lookup(before, address, @terms.length, limit_at) {
    agrees_with_lookup(after, address, @terms.length, limit_at)
  })
    and (every period: Span {
      if is_period(period, @terms.length, address, limit_at) and period.overlaps(before.band) {
        @is_period_recorded(period, after)
      }
    })
    and every moment: Moment {
      if before.band.has(moment) {
        covers(after.too_loud, moment)
          == (covers(before.too_loud, moment) or @is_too_loud_at(moment, address, limit_at))
      }
    }
}

// Whether each finding has the limit that the lookup gives for this address and its own minutes,
// and the periods are the lookup's. One can be left out only where the band is a gap anyway.
pub spec fn agrees_with_lookup<E>(
  evidence: Evidence,
  address: Str,
  length: Duration,
  limit_at: fn(Str, Moment) -> Level fails E,
) -> Bool {
  opaque
  Evidence { band, findings, periods, periods_with_window, .. } = evidence
  (every finding in findings {
    is_limit_for(finding.limit, finding.window.span, address, limit_at)
  })
    and (every period in periods { is_period(period, length, address, limit_at) })
    and (every period in periods_with_window { periods.has(period) })
    and every finding in findings {
      every period: Span {
        if is_period(period, length, address, limit_at)
            and period.overlaps(finding.window.span.within(band)) {
          periods.has(period)
        }
      }
    }
}
