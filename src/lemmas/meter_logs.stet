part of meter_logs

// Whether these are all the periods that the evidence has gained, with a window or without.
spec fn has_gained_just(before: Evidence, after: Evidence, periods: [Span]) -> Bool {
  (every span: Span {
    after.periods.has(span) == (before.periods.has(span) or periods.has(span))
  })
    and every span in after.periods_with_window {
      before.periods_with_window.has(span) or periods.has(span)
    }
}

proof fn still_agrees<E>(
  before: Evidence,
  after: Evidence,
  extent: Span,
  periods: [Span],
  address: Str,
  length: Duration,
  limit_at: fn(Str, Moment) -> Level fails E,
) {
  require after.band == before.band, has_gained_just(before, after, periods)
  require every period in periods { is_period(period, length, address, limit_at) }
  require every period: Span {
    if is_period(period, length, address, limit_at) and period.overlaps(extent.within(after.band)) {
      periods.has(period)
    }
  }

  require every finding in after.findings {
    before.findings.has(finding)
      or (extent.contains(finding.window.span)
        and is_limit_for(finding.limit, finding.window.span, address, limit_at))
  }

  claim if agrees_with_lookup(before, address, length, limit_at) {
    agrees_with_lookup(after, address, length, limit_at)
  }
}

proof fn additions_add_up(log: MeterLog, first: Evidence, second: Evidence, third: Evidence) {
  require log.has_added_to(first, second), log.has_added_to(second, third)

  claim log.has_added_to(first, third)
}

// Whether what was true of any log and the earlier evidence is true of the later.
pub spec fn still_has(before: Evidence, after: Evidence) -> Bool {
  every log: MeterLog {
    log.is_still_recorded(before, after)
      and (every moment: Moment {
        if log.measures(moment, before.periods_with_window) {
          log.measures(moment, after.periods_with_window)
        }
      })
      and every finding in before.findings {
        if log.shows(finding, before.periods_with_window) {
          log.shows(finding, after.periods_with_window)
        }
      }
  }
}

pub proof fn nothing_is_lost(before: Evidence, after: Evidence) {
  require keeps(before, after)

  claim still_has(before, after)

  prove every log: MeterLog { log.is_still_recorded(before, after) } by {
    records_are_kept(log, before, after)
  }
}

spec fn MeterLog.is_still_recorded(self, before: Evidence, after: Evidence) -> Bool {
  (every span: Span {
    if @are_ordinary_recorded(span, before) { @are_ordinary_recorded(span, after) }
  })
    and every period: Span {
      if @is_period_recorded(period, before) { @is_period_recorded(period, after) }
    }
}

proof fn records_are_kept(log: MeterLog, before: Evidence, after: Evidence) {
  require keeps(before, after)

  claim log.is_still_recorded(before, after)

  prove every window: Window {
    if log.is_recorded(window, before) { log.is_recorded(window, after) }
  }
}

proof fn both_kinds_are_recorded(
  log: MeterLog,
  run: Run,
  ordinary: [Window],
  for_periods: [Window],
  periods: [Span],
  evidence: Evidence,
) {
  require run.is_of(log.samples, log.terms)
  require lists_every_ordinary(log.samples, ordinary, run.span.within(evidence.band), log.terms)
  require lists_period_windows(
    log.samples,
    for_periods,
    periods,
    run.span.within(evidence.band),
    log.terms,
  )
  require every window in ordinary { log.is_recorded(window, evidence) }
  require every window in for_periods { log.is_recorded(window, evidence) }
  require every period in periods {
    if run.span.contains(period) and gives_period_window(log.samples, period, log.terms) {
      evidence.periods_with_window.has(period)
    }
  }

  spec part = run.span.within(evidence.band)
  claim log.are_ordinary_recorded(part, evidence)
  claim every period in periods {
    if period.overlaps(part) { log.is_period_recorded(period, evidence) }
  }

  a_period_stays_in_its_run(log.samples, run, log.terms)
  prove every period in periods {
    every window: Window {
      if is_period_window(log.samples, window, period, log.terms) { period.contains(window.span) }
    }
  } by {
    a_period_has_one_window(log.samples, window, period, log.terms)
  }
}

// Only the runs from index `from` up to `to` overlap the band, so only they have a window there.
proof fn no_other_run_has_a_window(log: MeterLog, from: Int, to: Int, evidence: Evidence) {
  require 0 <= from, to <= log.runs.size
  require every at, run in log.runs { from <= at < to or not run.span.overlaps(evidence.band) }
  require every at in from..to {
    log.are_ordinary_recorded(log.runs[at].span.within(evidence.band), evidence)
  }

  claim log.are_ordinary_recorded(evidence.band, evidence)

  the_runs_have_it_all(log.samples, log.runs, log.terms)
}

// Nor has any other run a period's window there, or a sample that is too loud.
proof fn no_other_run_matters<E>(
  log: MeterLog,
  from: Int,
  to: Int,
  evidence: Evidence,
  address: Str,
  limit_at: fn(Str, Moment) -> Level fails E,
) {
  require 0 <= from, to <= log.runs.size
  require every at, run in log.runs { from <= at < to or not run.span.overlaps(evidence.band) }
  require every at in from..to {
    every period: Span {
      if is_period(period, log.terms.length, address, limit_at)
          and period.overlaps(log.runs[at].span.within(evidence.band)) {
        log.is_period_recorded(period, evidence)
      }
    }
  }

  claim every period: Span {
    if is_period(period, log.terms.length, address, limit_at) and period.overlaps(evidence.band) {
      log.is_period_recorded(period, evidence)
    }
  }

  claim every moment: Moment {
    if evidence.band.has(moment)
        and is_in_too_loud_sample(moment, log.samples, log.terms, address, limit_at) {
      any at in from..to { log.runs[at].span.has(moment) }
    }
  }

  the_runs_have_it_all(log.samples, log.runs, log.terms)
}
