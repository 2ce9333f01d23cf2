part of caseloads

proof fn one_more_reading(readings: [Reading], reading: Reading) {
  claim every at: Int {
    identical(
      logs_for(at, readings + [reading]),
      if reading.log is some(log) and log.concerns.has(at) {
        logs_for(at, readings) + [log]
      } else {
        logs_for(at, readings)
      },
    )
  }
}

proof fn gathering_goes_on(before: Evidence, after: Evidence, logs: [MeterLog], log: MeterLog) {
  require is_gathered_from(before, logs),
    log.has_added_to(before, after),
    log.are_ordinary_recorded(after.band, after)
  require every finding in after.findings { finding.window.span.overlaps(after.band) }

  claim is_gathered_from(after, logs + [log])

  nothing_is_lost(before, after)
}

proof fn limits_still_hold<E>(
  before: Evidence,
  after: Evidence,
  logs: [MeterLog],
  log: MeterLog,
  address: Str,
  limit_at: fn(Str, Moment) -> Level fails E,
) {
  require is_held_to_limits(before, logs, address, log.terms.length, limit_at)
  require keeps(before, after), log.has_applied_limits(before, after, address, limit_at)

  claim is_held_to_limits(after, logs + [log], address, log.terms.length, limit_at)

  nothing_is_lost(before, after)
}

proof fn nothing_is_hidden(
  verdict: Verdict,
  evidence: Evidence,
  logs: [MeterLog],
  allowance: LossAllowance,
) {
  require follows_from(verdict, evidence, allowance), is_gathered_from(evidence, logs)

  claim hides_nothing(verdict, evidence.band, logs, allowance)

  prove every moment: Moment {
    if evidence.has_measured(moment) {
      any log in logs { log.samples.has_sample_at(moment) }
    }
  }
}

pub proof fn verdicts_keep_the_main_rule<E>(
  caseload: Caseload,
  verdicts: [Verdict],
  limit_at: fn(Str, Moment) -> Level fails E,
) {
  require caseload.is_up_to_date(), caseload.has_limits_of(limit_at), caseload.gives(verdicts)

  claim every at, verdict in verdicts {
    logs = logs_for(at, caseload.readings)
    follows_from_logs(verdict, caseload.complaints[at], logs, caseload.terms, limit_at)
  }
}
