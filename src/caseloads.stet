// A list of complaints, and what the logs that were read so far show about each. It takes one log
// at a time, so that only one log's samples are in memory.
part lemmas/caseloads

import ./complaints { Complaint }
import ./levels { Level }
import ./limits { is_period }
import ./losses { LossAllowance, Terms }
import ./main_rule {
  follows_from_logs, hides_nothing, is_fair, is_gathered_from, is_held_to_limits,
}
import ./meter_logs { MeterLog, agrees_with_lookup, keeps, nothing_is_lost }
import ./readings { Reading, is_named_in, logs_for }
import ./verdicts { Evidence, Inquiry, Verdict, follows_from }

pub type Caseload {
  pub readonly complaints: [Complaint],
  pub readonly terms: Terms,
  inquiries: List<Inquiry>,  // one for each complaint
  named: Set<Int> = Set(),   // the positions of the complaints whose address some log has
}

pub fn Caseload.new(complaints: [Complaint], terms: Terms) -> Caseload {
  claim result.is_for(complaints, terms, [])

  inquiries = complaints.map(complaint => Inquiry.new(complaint.band()))
  Caseload { complaints, terms, inquiries }
}

// Adds what a log shows to the inquiry of each complaint that it bears on.
pub fn Caseload.add<E>(
  edit self,
  reading: Reading,
  limit_at: readonly fn(Str, Moment) -> Level fails E,
) fails E {
  proved require @inquiries.size == @complaints.size
  proved require if reading.log is some(log) { log.terms == @terms }

  claim @complaints == old @complaints, @terms == old @terms, @inquiries.size == @complaints.size
  claim if succeeds {
    every earlier: List<Reading> {
      if (old self).has_gathered(earlier) { @has_gathered(earlier + [reading]) }
    }
  } by {
    gathering_goes_on(old self, self, earlier, reading)
  }

  claim if succeeds {
    every earlier: List<Reading> {
      if (old self).has_limits_of(earlier, limit_at) {
        @has_limits_of(earlier + [reading], limit_at)
      }
    }
  } by {
    limits_still_hold(old self, self, earlier, reading, limit_at)
  }

  @named.extend(reading.named)
  log = reading.log else return
  for at in log.concerns {
    invariant every i in 0..@inquiries.size {
      if log.concerns.has(i) and not _rest.has(i) {
        @has_windows_of(log, i, old self)
      } else {
        identical((old @inquiries)[i].evidence(), @inquiries[i].evidence())
      }
    }

    invariant every i in 0..@inquiries.size {
      if log.concerns.has(i) and not _rest.has(i) {
        @has_applied_limits(i, old self, log, limit_at)
      }
    }

    log.add_evidence(edit @inquiries[at], @complaints[at].address, limit_at)
  }
}

// The verdict on each complaint, in order.
pub fn Caseload.verdicts(self) -> List<Verdict> {
  claim @gives(result)

  List.filled_by(@inquiries.size, at => @inquiries[at].verdict(@terms.allowance, @named.has(at)))
}

// Whether each verdict follows from its inquiry's evidence.
pub spec fn Caseload.gives(self, verdicts: [Verdict]) -> Bool {
  opaque
  verdicts.size == @inquiries.size and every at, verdict in verdicts {
    follows_from(verdict, @inquiries[at].evidence(), @terms.allowance)
      and if verdict is :no_coverage(_, _, is_named) { is_named == @named.has(at) }
  }
}

// Whether it's for these complaints and terms, and has gathered all that these readings show.
pub spec fn Caseload.is_for(
  self,
  complaints: [Complaint],
  terms: Terms,
  readings: [Reading],
) -> Bool {
  @complaints == complaints
    and @terms == terms
    and @inquiries.size == complaints.size
    and @has_gathered(readings)
}

pub spec fn Caseload.has_gathered(self, readings: [Reading]) -> Bool {
  opaque
  @inquiries.size == @complaints.size and every at, inquiry in @inquiries {
    inquiry.band == @complaints[at].band()
      and is_gathered_from(inquiry.evidence(), logs_for(at, readings))
      and @named.has(at) == is_named_in(at, readings)
  }
}

// Whether each inquiry holds the logs of these readings to this lookup's limits.
pub spec fn Caseload.has_limits_of<E>(
  self,
  readings: [Reading],
  limit_at: fn(Str, Moment) -> Level fails E,
) -> Bool {
  opaque
  @inquiries.size == @complaints.size and every at, inquiry in @inquiries {
    (logs, address) = (logs_for(at, readings), @complaints[at].address)
    is_held_to_limits(inquiry.evidence(), logs, address, @terms.length, limit_at)
  }
}
