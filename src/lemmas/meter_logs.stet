part of meter_logs

proof fn still_agrees<E>(
  before: Evidence,
  after: Evidence,
  extent: Span,
  periods: [Span],
  address: Str,
  length: Duration,
  limit_at: fn(Str, Moment) -> Level fails E,
) {
  require after.band == before.band, notes(before, after, periods)
  require every period in periods { is_period(period, length, address, limit_at) }
  require every period: Span {
    if is_period(period, length, address, limit_at) and period.overlaps(extent.within(after.band)) {
      periods.has(period)
    }
  }

  require every finding in after.findings {
    before.findings.has(finding)
      or (extent.contains(finding.window.span)
        and is_limit_for(finding.limit, finding.window.span, address, limit_at))
  }

  claim if agrees_with_lookup(before, address, length, limit_at) {
    agrees_with_lookup(after, address, length, limit_at)
  }
}

// Whether what was true of any log and the earlier evidence is true of the later.
pub spec fn still_has(before: Evidence, after: Evidence) -> Bool {
  every log: MeterLog {
    (if log.is_all_in(before) { log.is_all_in(after) })
      and (every period: Span {
        if log.has_period_in(period, before) { log.has_period_in(period, after) }
      })
      and (every moment: Moment {
        if log.measures(moment, before.periods_with_window) {
          log.measures(moment, after.periods_with_window)
        }
      })
      and every finding in before.findings {
        if log.shows(finding, before.periods_with_window) {
          log.shows(finding, after.periods_with_window)
        }
      }
  }
}

pub proof fn nothing_is_lost(before: Evidence, after: Evidence) {
  require keeps(before, after)

  claim still_has(before, after)

  prove every log: MeterLog { log.still_has_runs(before, after) } by {
    no_run_is_lost(log, before, after)
  }
}

spec fn MeterLog.still_has_runs(self, before: Evidence, after: Evidence) -> Bool {
  every run in @runs {
    (if @has_run_in(run, before) { @has_run_in(run, after) }) and every period: Span {
      if @has_period_of(run, period, before) { @has_period_of(run, period, after) }
    }
  }
}

proof fn no_run_is_lost(log: MeterLog, before: Evidence, after: Evidence) {
  require keeps(before, after)

  claim log.still_has_runs(before, after)

  prove every run in log.runs {
    every window: Window {
      if log.is_recorded(run, window, before) { log.is_recorded(run, window, after) }
    }
  }
}

proof fn additions_add_up(log: MeterLog, first: Evidence, second: Evidence, third: Evidence) {
  require log.has_added_to(first, second), log.has_added_to(second, third)

  claim log.has_added_to(first, third)
}
