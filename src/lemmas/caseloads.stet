part of caseloads

// Whether the inquiry at a position has gained all of a log's ordinary windows in its band, and
// nothing that isn't from that log.
spec fn Caseload.has_gathered(self, at: Int, before: Caseload, log: MeterLog) -> Bool {
  0 <= at < min(@inquiries.size, before.inquiries.size)
    and log.has_added_to(before.inquiries[at].evidence(), @inquiries[at].evidence())
    and log.are_ordinary_recorded(@inquiries[at].band, @inquiries[at].evidence())
}

// Whether it has gained what depends on the lookup too. The two are kept apart, here and in the
// lemmas, so that what needs no lookup is still proved for one that reads a file.
spec fn Caseload.has_applied_limits<E>(
  self,
  at: Int,
  before: Caseload,
  log: MeterLog,
  limit_at: fn(Str, Moment) -> Level fails E,
) -> Bool {
  0 <= at < min(@inquiries.size, min(before.inquiries.size, before.complaints.size))
    and log.has_applied_limits(
      before.inquiries[at].evidence(),
      @inquiries[at].evidence(),
      before.complaints[at].address,
      limit_at,
    )
}

proof fn gathering_goes_on(before: Caseload, after: Caseload, log: MeterLog) {
  require before.is_up_to_date()
  require every at in 0..after.inquiries.size {
    if log.concerns.has(at) { after.has_gathered(at, before, log) }
  }

  claim every at, inquiry in after.inquiries {
    if log.concerns.has(at) {
      is_gathered_from(inquiry.evidence(), logs_for(at, before.readings) + [log])
    }
  } by {
    one_more_log(
      before.inquiries[at].evidence(),
      inquiry.evidence(),
      logs_for(at, before.readings),
      log,
    )
  }
}

proof fn limits_still_hold<E>(
  before: Caseload,
  after: Caseload,
  log: MeterLog,
  limit_at: fn(Str, Moment) -> Level fails E,
) {
  require log.terms == before.terms, after.inquiries.size == before.complaints.size
  require every at in 0..after.inquiries.size {
    if log.concerns.has(at) {
      after.has_gathered(at, before, log) and after.has_applied_limits(at, before, log, limit_at)
    }
  }

  claim every at, inquiry in after.inquiries {
    if log.concerns.has(at) and before.has_limits_of(limit_at) {
      (logs, address) = (logs_for(at, before.readings), before.complaints[at].address)
      is_held_to_limits(inquiry.evidence(), logs + [log], address, log.terms.length, limit_at)
    }
  } by {
    one_more_log_with_limits(
      before.inquiries[at].evidence(),
      inquiry.evidence(),
      logs_for(at, before.readings),
      log,
      before.complaints[at].address,
      limit_at,
    )
  }
}

proof fn one_more_reading(readings: [Reading], reading: Reading) {
  claim every at: Int {
    identical(
      logs_for(at, readings + [reading]),
      if reading.log is some(log) and log.concerns.has(at) {
        logs_for(at, readings) + [log]
      } else {
        logs_for(at, readings)
      },
    )
  }
}

proof fn one_more_log(before: Evidence, after: Evidence, logs: [MeterLog], log: MeterLog) {
  require is_gathered_from(before, logs),
    log.has_added_to(before, after),
    log.are_ordinary_recorded(after.band, after)
  require every finding in after.findings { finding.window.span.overlaps(after.band) }

  claim is_gathered_from(after, logs + [log])

  nothing_is_lost(before, after)
}

proof fn one_more_log_with_limits<E>(
  before: Evidence,
  after: Evidence,
  logs: [MeterLog],
  log: MeterLog,
  address: Str,
  limit_at: fn(Str, Moment) -> Level fails E,
) {
  require is_held_to_limits(before, logs, address, log.terms.length, limit_at)
  require keeps(before, after), log.has_applied_limits(before, after, address, limit_at)

  claim is_held_to_limits(after, logs + [log], address, log.terms.length, limit_at)

  nothing_is_lost(before, after)
}

proof fn nothing_is_hidden(
  verdict: Verdict,
  evidence: Evidence,
  logs: [MeterLog],
  allowance: LossAllowance,
) {
  require follows_from(verdict, evidence, allowance), is_gathered_from(evidence, logs)

  claim hides_nothing(verdict, evidence.band, logs, allowance)
}

pub proof fn verdicts_keep_the_main_rule<E>(
  caseload: Caseload,
  verdicts: [Verdict],
  limit_at: fn(Str, Moment) -> Level fails E,
) {
  require caseload.is_up_to_date(), caseload.has_limits_of(limit_at), caseload.gives(verdicts)

  claim every at, verdict in verdicts {
    logs = logs_for(at, caseload.readings)
    follows_from_logs(verdict, caseload.complaints[at], logs, caseload.terms, limit_at)
  }
}
