part of caseloads

// Whether the inquiry at a position has gained all of a log's ordinary windows in its band, and
// nothing that isn't from that log.
spec fn Caseload.has_windows_of(self, log: MeterLog, at: Int, before: Caseload) -> Bool {
  0 <= at < min(@inquiries.size, before.inquiries.size)
    and log.has_added_to(before.inquiries[at].evidence(), @inquiries[at].evidence())
    and log.are_ordinary_recorded(@inquiries[at].band, @inquiries[at].evidence())
}

// Whether it has gained what depends on the lookup too. The two are kept apart, here and in the
// lemmas, so that what needs no lookup is still proved for one that reads a file.
spec fn Caseload.has_applied_limits<E>(
  self,
  at: Int,
  before: Caseload,
  log: MeterLog,
  limit_at: fn(Str, Moment) -> Level fails E,
) -> Bool {
  0 <= at < min(@inquiries.size, min(before.inquiries.size, before.complaints.size))
    and log.has_applied_limits(
      before.inquiries[at].evidence(),
      @inquiries[at].evidence(),
      before.complaints[at].address,
      limit_at,
    )
}

// Whether a reading has changed just the inquiries that its log bears on, and noted its addresses.
spec fn Caseload.has_taken(self, reading: Reading, before: Caseload) -> Bool {
  @complaints == before.complaints
    and @terms == before.terms
    and @inquiries.size == before.inquiries.size
    and every at in 0..@inquiries.size {
      @named.has(at) == (before.named.has(at) or reading.named.has(at))
        and if reading.log is some(log) and log.concerns.has(at) {
          log.terms == @terms and @has_windows_of(log, at, before)
        } else {
          identical(before.inquiries[at].evidence(), @inquiries[at].evidence())
        }
    }
}

proof fn gathering_goes_on(
  before: Caseload,
  after: Caseload,
  earlier: [Reading],
  reading: Reading,
) {
  require before.has_gathered(earlier), after.has_taken(reading, before)

  claim after.has_gathered(earlier + [reading])

  if reading.log is some(log) {
    prove every at, inquiry in after.inquiries {
      if log.concerns.has(at) {
        is_gathered_from(inquiry.evidence(), logs_for(at, earlier) + [log])
      }
    } by {
      one_more_log(before.inquiries[at].evidence(), inquiry.evidence(), logs_for(at, earlier), log)
    }
  }
}

proof fn limits_still_hold<E>(
  before: Caseload,
  after: Caseload,
  earlier: [Reading],
  reading: Reading,
  limit_at: fn(Str, Moment) -> Level fails E,
) {
  require before.has_limits_of(earlier, limit_at), after.has_taken(reading, before)
  require every at in 0..after.inquiries.size {
    if reading.log is some(log) and log.concerns.has(at) {
      after.has_applied_limits(at, before, log, limit_at)
    }
  }

  claim after.has_limits_of(earlier + [reading], limit_at)

  one_more_reading(earlier, reading)
  if reading.log is some(log) {
    prove every at, inquiry in after.inquiries {
      if log.concerns.has(at) {
        (logs, address) = (logs_for(at, earlier), before.complaints[at].address)
        is_held_to_limits(inquiry.evidence(), logs + [log], address, log.terms.length, limit_at)
      }
    } by {
      one_more_log_with_limits(
        before.inquiries[at].evidence(),
        inquiry.evidence(),
        logs_for(at, earlier),
        log,
        before.complaints[at].address,
        limit_at,
      )
    }
  }
}

proof fn one_more_reading(readings: [Reading], reading: Reading) {
  claim every at: Int {
    identical(
      logs_for(at, readings + [reading]),
      if reading.log is some(log) and log.concerns.has(at) {
        logs_for(at, readings) + [log]
      } else {
        logs_for(at, readings)
      },
    )
  }
}

proof fn one_more_log(before: Evidence, after: Evidence, logs: [MeterLog], log: MeterLog) {
  require is_gathered_from(before, logs),
    log.has_added_to(before, after),
    log.are_ordinary_recorded(after.band, after)
  require every finding in after.findings { finding.window.span.overlaps(after.band) }

  claim is_gathered_from(after, logs + [log])

  nothing_is_lost(before, after)
}

proof fn one_more_log_with_limits<E>(
  before: Evidence,
  after: Evidence,
  logs: [MeterLog],
  log: MeterLog,
  address: Str,
  limit_at: fn(Str, Moment) -> Level fails E,
) {
  require is_held_to_limits(before, logs, address, log.terms.length, limit_at)
  require keeps(before, after), log.has_applied_limits(before, after, address, limit_at)

  claim is_held_to_limits(after, logs + [log], address, log.terms.length, limit_at)

  nothing_is_lost(before, after)
}

proof fn nothing_is_hidden(
  verdict: Verdict,
  evidence: Evidence,
  logs: [MeterLog],
  allowance: LossAllowance,
) {
  require follows_from(verdict, evidence, allowance), is_gathered_from(evidence, logs)

  claim hides_nothing(verdict, evidence.band, logs, allowance)
}

pub proof fn verdicts_are_fair(caseload: Caseload, verdicts: [Verdict], readings: [Reading]) {
  require caseload.has_gathered(readings), caseload.gives(verdicts)

  spec allowance = caseload.terms.allowance
  claim verdicts.size == caseload.complaints.size and every at, verdict in verdicts {
    is_fair(verdict, caseload.complaints[at], at, readings, allowance)
  }

  prove every at, verdict in verdicts {
    hides_nothing(verdict, caseload.inquiries[at].band, logs_for(at, readings), allowance)
  } by {
    nothing_is_hidden(verdict, caseload.inquiries[at].evidence(), logs_for(at, readings), allowance)
  }
}

pub proof fn verdicts_keep_the_main_rule<E>(
  caseload: Caseload,
  verdicts: [Verdict],
  readings: [Reading],
  limit_at: fn(Str, Moment) -> Level fails E,
) {
  require caseload.has_gathered(readings),
    caseload.has_limits_of(readings, limit_at),
    caseload.gives(verdicts)

  claim every at, verdict in verdicts {
    logs = logs_for(at, readings)
    follows_from_logs(verdict, caseload.complaints[at], logs, caseload.terms, limit_at)
  }
}
