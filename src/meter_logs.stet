// Adds what one log shows to the inquiries that it bears on.
part lemmas/meter_logs

import ./levels { Level }
import ./limits { Limits, is_limit_for, is_period, reach_for_periods }
import ./losses { Terms }
import ./own_limits {
  adds_too_loud, find_too_loud_samples, is_in_too_loud_sample, it_takes_a_window,
  no_other_window_matters,
}
import ./runs
import ./spans { Span, covers }
import ./stretches
import ./verdicts { Evidence, Finding, Inquiry }
import ./windows {
  Window, gives_period_window, is_made_of, is_ordinary_window, is_period_window,
  lists_every_ordinary, lists_period_windows, measured_by, meet_terms, ordinary_windows, window_for,
}

// A log that was read whole, and had no fault.
pub type MeterLog {
  pub readonly file: Text,
  pub readonly concerns: Set<Int>,  // the positions of the complaints that it bears on
  pub readonly terms: Terms,
  pub readonly runs: List<runs.Run>,
  joined: runs.Run?,  // those runs as one, if there are several
}
  claim runs.are_in_order(@runs)
  claim @runs.size <= 1 or (@joined is some(joined) and runs.is_join_of(joined, @runs))

pub fn MeterLog.new(
  take file: Text,
  take concerns: Set<Int>,
  terms: Terms,
  take all_runs: List<runs.Run>,
) -> MeterLog {
  proved require runs.are_in_order(all_runs)
  proved require every run in all_runs { run.interval == all_runs[0].interval }

  joined = if all_runs.size > 1 { runs.join(all_runs) } else { none }
  MeterLog { file, concerns, terms, runs: all_runs, joined }
}

// All of the log's samples as one run, if it has any.
fn MeterLog.whole(self) -> read runs.Run? {
  claim if result is some(whole) { runs.is_join_of(whole, @runs) } else { @runs.is_empty() }

  if @runs.size > 1 { @joined } else { @runs.first() }
}

// Whether a moment is in a sample that no window clears, or in a loud stretch.
pub spec fn MeterLog.is_too_loud_at<E>(
  self,
  moment: Moment,
  address: Str,
  limit_at: fn(Str, Moment) -> Level fails E,
) -> Bool {
  opaque
  (any run in @runs {
    is_in_too_loud_sample(moment, run, @terms, address, limit_at)
  })
    or (@whole() is some(whole)
      and stretches.is_in_loud_stretch(moment, whole, @terms, address, limit_at))
}

// Whether the evidence still agrees with the lookup, has all that this log gives for the lookup's
// periods, and has gained just the parts of the band where this log is too loud to clear.
pub spec fn MeterLog.has_applied_limits<E>(
  self,
  before: Evidence,
  after: Evidence,
  address: Str,
  limit_at: fn(Str, Moment) -> Level fails E,
) -> Bool {
  opaque
  (if agrees_with_lookup(before, address, @terms.length, limit_at) {
    agrees_with_lookup(after, address, @terms.length, limit_at)
  })
    and (every period: Span {
      if is_period(period, @terms.length, address, limit_at) { @has_period_in(period, after) }
    })
    and every moment: Moment {
      if before.band.has(moment) {
        covers(after.too_loud, moment)
          == (covers(before.too_loud, moment) or @is_too_loud_at(moment, address, limit_at))
      }
    }
}

// Adds a finding for each of the log's windows that overlaps the inquiry's band, and notes the
// periods near them, and where the log is too loud to clear the complaint.
pub fn MeterLog.add_findings<E>(
  self,
  edit inquiry: Inquiry,
  address: Str,
  limit_at: readonly fn(Str, Moment) -> Level fails E,
) fails E {
  claim keeps((old inquiry).evidence(), inquiry.evidence())
  claim if succeeds { @has_added_to((old inquiry).evidence(), inquiry.evidence()) }
  claim if succeeds { @is_all_in(inquiry.evidence()) }
  claim if succeeds {
    @has_applied_limits((old inquiry).evidence(), inquiry.evidence(), address, limit_at)
  }

  (from, to) = runs.find_near(@runs, inquiry.band)
  prove every at, run in @runs {
    every period: Span {
      if period.overlaps(inquiry.band) and gives_period_window(run, period, @terms) {
        from <= at < to
      }
    }
  }

  prove every at, run in @runs {
    if at < from or at >= to {
      every moment: Moment {
        if inquiry.band.has(moment) {
          not is_in_too_loud_sample(moment, run, @terms, address, limit_at)
        }
      }
    }
  } by {
    it_takes_a_window(run, inquiry.band, @terms, address, limit_at)
  }

  for index in from..to {
    invariant @has_added_to((old inquiry).evidence(), inquiry.evidence())
    invariant if agrees_with_lookup((old inquiry).evidence(), address, @terms.length, limit_at) {
      agrees_with_lookup(inquiry.evidence(), address, @terms.length, limit_at)
    }

    invariant every earlier in @runs[..index] { @has_run_in(earlier, inquiry.evidence()) }
    invariant every earlier in @runs[..index] {
      every period: Span {
        if is_period(period, @terms.length, address, limit_at) {
          @has_period_of(earlier, period, inquiry.evidence())
        }
      }
    }

    invariant every moment: Moment {
      if inquiry.band.has(moment) {
        covers(inquiry.too_loud, moment)
          == (covers(old inquiry.too_loud, moment) or any at in from..index {
            is_in_too_loud_sample(moment, @runs[at], @terms, address, limit_at)
          })
      }
    }

    spec before = inquiry.evidence()
    @add_run(@runs[index], edit inquiry, address, limit_at)

    // What this run added is from the same log as what the earlier ones did.
    proof additions_add_up(self, (old inquiry).evidence(), before, inquiry.evidence())
    proof no_run_is_lost(self, before, inquiry.evidence())
  }

  if @whole() is some(whole) {
    spec before = inquiry.evidence()
    inquiry.add_too_loud(
      stretches.find_loud_stretches(whole, inquiry.band, @terms, address, limit_at)
    )
    proof no_run_is_lost(self, before, inquiry.evidence())
  }
}

// Periods are only looked for where a run meets the band, since the rest of the band is a gap
// anyway, and may have no end.
fn MeterLog.add_run<E>(
  self,
  run: runs.Run,
  edit inquiry: Inquiry,
  address: Str,
  limit_at: readonly fn(Str, Moment) -> Level fails E,
) fails E {
  proved require @runs.has(run)

  claim keeps((old inquiry).evidence(), inquiry.evidence())
  claim if succeeds { @has_added_to((old inquiry).evidence(), inquiry.evidence()) }
  claim if succeeds
      and agrees_with_lookup((old inquiry).evidence(), address, @terms.length, limit_at) {
    agrees_with_lookup(inquiry.evidence(), address, @terms.length, limit_at)
  }

  claim if succeeds { @has_run_in(run, inquiry.evidence()) }
  claim if succeeds {
    every period: Span {
      if is_period(period, @terms.length, address, limit_at) {
        @has_period_of(run, period, inquiry.evidence())
      }
    }
  }

  claim if succeeds {
    every moment: Moment {
      if inquiry.band.has(moment) {
        covers(inquiry.too_loud, moment)
          == (covers(old inquiry.too_loud, moment)
            or is_in_too_loud_sample(moment, run, @terms, address, limit_at))
      }
    }
  }

  ordinary = ordinary_windows(run, inquiry.band, @terms)

  // A slow meter's run can last for a whole period, with too few samples for an ordinary window.
  if ordinary.is_empty() and run.span().length() < @terms.length {
    proof it_takes_a_window(run, inquiry.band, @terms, address, limit_at)
    return
  }

  var needed = reach_for_periods(run.span().within(inquiry.band), @terms.length)
  if not ordinary.is_empty() {
    needed.start = min(needed.start, ordinary[0].span.start)
    needed.end = max(needed.end, ordinary[ordinary.size - 1].span.end)
  }

  prove every window in ordinary { needed.contains(window.span) }
  limits = Limits.fetch(needed, address, limit_at)
  periods = limits.periods(@terms.length)
  prove every period in periods { is_period(period, @terms.length, address, limit_at) }

  spec given = ordinary
  @add_run_within(run, ordinary, periods, limits, needed, edit inquiry)
  proof still_agrees(
    (old inquiry).evidence(),
    inquiry.evidence(),
    run.span(),
    periods,
    address,
    @terms.length,
    limit_at,
  )

  proof no_other_window_matters(
    old inquiry.too_loud,
    inquiry.too_loud,
    run,
    given,
    periods,
    limits,
    needed,
    inquiry.band,
    @terms,
    address,
    limit_at,
  )
}

// Adds a run's ordinary windows and those for its periods, with limits that were `fetched` for
// them, and notes the samples that they don't clear.
fn MeterLog.add_run_within(
  self,
  run: runs.Run,
  take ordinary: List<Window>,
  periods: [Span],
  limits: Limits,
  fetched: Span,
  edit inquiry: Inquiry,
) {
  proved require @runs.has(run), lists_every_ordinary(run, ordinary, inquiry.band, @terms)
  proved require every window in ordinary {
    is_ordinary_window(run, window, @terms)
      and window.span.overlaps(inquiry.band)
      and run.span().contains(window.span)
      and fetched.contains(window.span)
  }

  proved require every period in periods {
    if period.overlaps(run.span().within(inquiry.band)) { fetched.contains(period) }
  }

  claim @has_added_to((old inquiry).evidence(), inquiry.evidence())
  claim @has_run_in(run, inquiry.evidence())
  claim every period in periods { @has_period_of(run, period, inquiry.evidence()) }
  claim notes((old inquiry).evidence(), inquiry.evidence(), periods)
  claim every finding in inquiry.findings {
    span = finding.window.span
    (old inquiry.findings).has(finding)
      or (span.start < span.end
        and run.span().contains(span)
        and fetched.contains(span)
        and limits.give(finding.limit, span))
  }

  claim adds_too_loud(
    old inquiry.too_loud,
    inquiry.too_loud,
    run,
    ordinary,
    periods,
    limits,
    inquiry.band,
    @terms,
  )

  extra = @add_periods(run, periods, edit inquiry)
  inquiry.add_too_loud(find_too_loud_samples(run, ordinary, extra, limits, inquiry.band))
  prove lists_period_windows(run, extra, periods, inquiry.band, @terms)

  // Each kind of window is the log's for a reason of its own, so they're shown apart.
  prove every window in ordinary { @accounts_for(run, window, inquiry.periods_with_window) }
  var windows = ordinary
  windows += extra
  @add_windows(run, windows, limits, edit inquiry)
}

// Whether these are all the periods that the evidence has gained, with a window or without.
spec fn notes(before: Evidence, after: Evidence, periods: [Span]) -> Bool {
  (every span: Span {
    after.periods.has(span) == (before.periods.has(span) or periods.has(span))
  })
    and every span in after.periods_with_window {
      before.periods_with_window.has(span) or periods.has(span)
    }
}

// Notes some periods, and returns those of a run's windows for them that overlap the band.
fn MeterLog.add_periods(
  self,
  run: runs.Run,
  periods: [Span],
  edit inquiry: Inquiry,
) -> List<Window> {
  proved require @runs.has(run)

  claim inquiry.band == old inquiry.band, inquiry.findings == old inquiry.findings
  claim inquiry.measured == old inquiry.measured
  claim @has_added_to((old inquiry).evidence(), inquiry.evidence())
  claim every span: Span {
    inquiry.periods.has(span) == ((old inquiry.periods).has(span) or periods.has(span))
  }

  claim every span: Span {
    inquiry.periods_with_window.has(span)
      == ((old inquiry.periods_with_window).has(span)
        or (periods.has(span) and gives_period_window(run, span, @terms)))
  }

  claim every window in result { @accounts_for(run, window, inquiry.periods_with_window) }
  claim every window in result {
    window.span.overlaps(inquiry.band)
      and run.span().contains(window.span)
      and any period in periods {
        is_period_window(run, window, period, @terms) and period.contains(window.span)
      }
  }

  claim every period in periods {
    if gives_period_window(run, period, @terms) {
      @lists_period_window(result, run, period, inquiry.band)
    }
  }

  var windows = List<Window>()
  for at, period in periods {
    invariant every window in windows {
      window.span.overlaps(inquiry.band)
        and run.span().contains(window.span)
        and any period in periods {
          inquiry.periods_with_window.has(period)
            and is_period_window(run, window, period, @terms)
            and period.contains(window.span)
        }
    }

    invariant every done in periods[..at] {
      if gives_period_window(run, done, @terms) {
        @lists_period_window(windows, run, done, inquiry.band)
      }
    }

    found = window_for(run, period, @terms)
    inquiry.add_period(period, has_window: found is not none)
    if found is some(window) and window.span.overlaps(inquiry.band) { windows.push(window) }
  }

  windows
}

// Whether a run's window for a period is among these, or is outside the band.
spec fn MeterLog.lists_period_window(
  self,
  windows: [Window],
  run: runs.Run,
  period: Span,
  band: Span,
) -> Bool {
  any window: Window {
    is_period_window(run, window, period, @terms)
      and if window.span.overlaps(band) { windows.has(window) }
  }
}

// Adds a finding for each of a run's windows, and what they measured.
fn MeterLog.add_windows(
  self,
  run: runs.Run,
  windows: [Window],
  limits: Limits,
  edit inquiry: Inquiry,
) {
  proved require @runs.has(run)
  proved require every window in windows {
    window.span.overlaps(inquiry.band)
      and run.span().contains(window.span)
      and @accounts_for(run, window, inquiry.periods_with_window)
  }

  claim @has_added_to((old inquiry).evidence(), inquiry.evidence())
  claim identical(inquiry.periods, old inquiry.periods),
    identical(inquiry.periods_with_window, old inquiry.periods_with_window)
  claim every window in windows { @is_recorded(run, window, inquiry.evidence()) }
  claim every finding in inquiry.findings {
    (old inquiry.findings).has(finding)
      or (windows.has(finding.window) and limits.give(finding.limit, finding.window.span))
  }

  @hold_to_limits(run, windows, limits, edit inquiry)
  measured = measured_by(run, windows, inquiry.band)
  prove every window in windows {
    every moment: Moment {
      if window.span.has(moment) and run.has_sample_at(moment) {
        @measures(moment, inquiry.periods_with_window)
      }
    }
  }

  inquiry.add_measured(measured)
}

// A period's window lies inside its period, so the highest limit that it touches is the period's.
fn MeterLog.hold_to_limits(
  self,
  run: runs.Run,
  windows: [Window],
  limits: Limits,
  edit inquiry: Inquiry,
) {
  proved require every window in windows { window.span.overlaps(inquiry.band) }

  claim inquiry.band == old inquiry.band, inquiry.measured == old inquiry.measured
  claim identical(inquiry.periods, old inquiry.periods),
    identical(inquiry.periods_with_window, old inquiry.periods_with_window)
  claim every finding in old inquiry.findings { inquiry.findings.has(finding) }
  claim every window in windows {
    any finding in inquiry.findings { finding.file == @file and finding.window == window }
  }

  claim every finding in inquiry.findings {
    (old inquiry.findings).has(finding)
      or (finding.file == @file
        and finding.drift_per_day == run.clock.drift_per_day()
        and windows.has(finding.window)
        and limits.give(finding.limit, finding.window.span))
  }

  drift_per_day = run.clock.drift_per_day()
  spec before = inquiry.findings
  for at, window in windows {
    invariant inquiry.findings.size == before.size + at
      and inquiry.findings[..before.size] == before
    invariant every i in 0..at {
      finding = inquiry.findings[before.size + i]
      finding.window == windows[i]
        and finding.file == @file
        and finding.drift_per_day == drift_per_day
        and limits.give(finding.limit, finding.window.span)
    }

    inquiry.add_finding(Finding {
      file: @file,
      drift_per_day,
      window,
      limit: limits.during(window.span),
    })
  }
}

// Whether the evidence has lost nothing, and all that it has gained is from this log.
pub spec fn MeterLog.has_added_to(self, before: Evidence, after: Evidence) -> Bool {
  keeps(before, after)
    and (every finding in after.findings {
      before.findings.has(finding) or @shows(finding, after.periods_with_window)
    })
    and (every period in after.periods_with_window {
      before.periods_with_window.has(period) or @gives_period_window(period)
    })
    and every moment: Moment {
      if after.has_measured(moment) {
        before.has_measured(moment) or @measures(moment, after.periods_with_window)
      }
    }
}

pub spec fn keeps(before: Evidence, after: Evidence) -> Bool {
  after.band == before.band
    and (every finding in before.findings { after.findings.has(finding) })
    and (every period in before.periods_with_window { after.periods_with_window.has(period) })
    and every moment: Moment {
      if before.has_measured(moment) { after.has_measured(moment) }
    }
}

// Whether a finding names this log, and has one of its windows and its meter's drift.
pub spec fn MeterLog.shows(self, finding: Finding, periods: Set<Span>) -> Bool {
  opaque
  finding.file == @file and any run in @runs {
    @accounts_for(run, finding.window, periods)
      and finding.drift_per_day == run.clock.drift_per_day()
  }
}

// Whether it's one of a run's ordinary windows, or its window for one of the periods.
spec fn MeterLog.accounts_for(self, run: runs.Run, window: Window, periods: Set<Span>) -> Bool {
  opaque
  is_ordinary_window(run, window, @terms)
    or any period in periods { is_period_window(run, window, period, @terms) }
}

// Whether one of this log's windows has a moment, and not in a break.
pub spec fn MeterLog.measures(self, moment: Moment, periods: Set<Span>) -> Bool {
  opaque
  any run in @runs {
    run.has_sample_at(moment) and any window: Window {
      @accounts_for(run, window, periods) and window.span.has(moment)
    }
  }
}

// Whether the evidence has a finding for one of a run's windows, and counts all that the run
// sampled in both that window and the band as measured.
spec fn MeterLog.is_recorded(self, run: runs.Run, window: Window, evidence: Evidence) -> Bool {
  opaque
  (any finding in evidence.findings { finding.file == @file and finding.window == window })
    and every moment: Moment {
      if evidence.band.has(moment) and window.span.has(moment) and run.has_sample_at(moment) {
        evidence.has_measured(moment)
      }
    }
}

pub spec fn MeterLog.gives_period_window(self, period: Span) -> Bool {
  opaque
  any run in @runs { gives_period_window(run, period, @terms) }
}

// Whether there's a finding for each of this log's ordinary windows that overlaps the band.
pub spec fn MeterLog.is_all_in(self, evidence: Evidence) -> Bool {
  opaque
  every run in @runs { @has_run_in(run, evidence) }
}

spec fn MeterLog.has_run_in(self, run: runs.Run, evidence: Evidence) -> Bool {
  opaque
  every first in 0..run.levels.size {
    every count in 1..=run.levels.size - first {
      if meet_terms(run, first, count, @terms)
          and run.span_of(first, count).overlaps(evidence.band) {
        any window: Window {
          is_made_of(run, window, first, count, window.span) and @is_recorded(run, window, evidence)
        }
      }
    }
  }
}

// If this log gives a window for a period in the band, the evidence has to say so, and have a
// finding for that window if it overlaps the band too.
pub spec fn MeterLog.has_period_in(self, period: Span, evidence: Evidence) -> Bool {
  opaque
  every run in @runs { @has_period_of(run, period, evidence) }
}

spec fn MeterLog.has_period_of(self, run: runs.Run, period: Span, evidence: Evidence) -> Bool {
  opaque
  if period.overlaps(evidence.band) and gives_period_window(run, period, @terms) {
    evidence.periods_with_window.has(period) and any window: Window {
      is_period_window(run, window, period, @terms)
        and if window.span.overlaps(evidence.band) { @is_recorded(run, window, evidence) }
    }
  }
}

// Whether each finding has the limit that the lookup gives for this address and its own minutes,
// and the periods are the lookup's. One can be left out only where the band is a gap anyway.
pub spec fn agrees_with_lookup<E>(
  evidence: Evidence,
  address: Str,
  length: Duration,
  limit_at: fn(Str, Moment) -> Level fails E,
) -> Bool {
  opaque
  Evidence { band, findings, periods, periods_with_window, .. } = evidence
  (every finding in findings {
    is_limit_for(finding.limit, finding.window.span, address, limit_at)
  })
    and (every period in periods { is_period(period, length, address, limit_at) })
    and (every period in periods_with_window { periods.has(period) })
    and every finding in findings {
      every period: Span {
        if is_period(period, length, address, limit_at)
            and period.overlaps(finding.window.span.within(band)) {
          periods.has(period)
        }
      }
    }
}
