// A list of complaints, and what the logs that were read so far show about each. It takes one log
// at a time, so that only one log's samples are in memory.
part lemmas/caseloads

import ./complaints { Complaint }
import ./levels { Level }
import ./limits { is_period }
import ./losses { LossAllowance, Terms }
import ./main_rule {
  follows_from_logs, hides_nothing, is_fair, is_gathered_from, is_held_to_limits,
}
import ./meter_logs { MeterLog, agrees_with_lookup, keeps, nothing_is_lost }
import ./readings { Reading, is_named_in, logs_for }
import ./verdicts { Evidence, Inquiry, Verdict, follows_from }

pub type Caseload {
  pub readonly complaints: [Complaint],
  pub readonly terms: Terms,
  pub readonly readings: ProofOnly<List<Reading>> = proof_only([]),  // all that were added
  inquiries: List<Inquiry>,  // one for each complaint
  named: Set<Int> = Set(),  // the positions of the complaints whose address some log has
}

pub fn Caseload.new(complaints: [Complaint], terms: Terms) -> Caseload {
  claim result.is_for(complaints, terms, [])

  inquiries = complaints.map(complaint => Inquiry.new(complaint.band()))
  Caseload { complaints, terms, inquiries }
}

// Adds what a log shows to the inquiry of each complaint that it bears on.
pub fn Caseload.add<E>(
  edit self,
  reading: Reading,
  limit_at: readonly fn(Str, Moment) -> Level fails E,
) fails E {
  proved require @is_up_to_date()
  proved require if reading.log is some(log) { log.terms == @terms }

  claim if succeeds {
    @is_for(old @complaints, old @terms, old @readings + [reading])
  }

  claim if succeeds and (old self).has_limits_of(limit_at) { @has_limits_of(limit_at) }

  @named.extend(reading.named)
  if reading.log is some(log) {
    for at in log.concerns {
      invariant @inquiries.size == @complaints.size
      invariant every i in 0..@inquiries.size {
        if log.concerns.has(i) and not _rest.has(i) {
          @has_gathered(i, old self, log)
        } else {
          identical((old @inquiries)[i].evidence(), @inquiries[i].evidence())
        }
      }

      invariant every i in 0..@inquiries.size {
        if log.concerns.has(i) and not _rest.has(i) {
          @has_applied_limits(i, old self, log, limit_at)
        }
      }

      log.add_evidence(edit @inquiries[at], @complaints[at].address, limit_at)
    }

    proof gathering_goes_on(old self, self, log)
    proof limits_still_hold(old self, self, log, limit_at)
  }

  proof one_more_reading(@readings, reading)
  @readings = proof_only(@readings + [reading])
}

// The verdict on each complaint, in order.
pub fn Caseload.verdicts(self) -> List<Verdict> {
  proved require @is_up_to_date()

  claim @gives(result)
  claim result.size == @complaints.size and every at, verdict in result {
    is_fair(verdict, @complaints[at], at, @readings, @terms.allowance)
  }

  verdicts =
    List.filled_by(@inquiries.size, at => @inquiries[at].verdict(@terms.allowance, @named.has(at)))
  prove every at, verdict in verdicts {
    hides_nothing(verdict, @inquiries[at].band, logs_for(at, @readings), @terms.allowance)
  } by {
    nothing_is_hidden(verdict, @inquiries[at].evidence(), logs_for(at, @readings), @terms.allowance)
  }

  verdicts
}

// Whether each verdict follows from its inquiry's evidence.
pub spec fn Caseload.gives(self, verdicts: [Verdict]) -> Bool {
  opaque
  verdicts.size == @inquiries.size and every at, verdict in verdicts {
    follows_from(verdict, @inquiries[at].evidence(), @terms.allowance)
  }
}

// Whether it's for these complaints and terms, and has gathered all that these readings show.
pub spec fn Caseload.is_for(
  self,
  complaints: [Complaint],
  terms: Terms,
  readings: [Reading],
) -> Bool {
  @complaints == complaints
    and @terms == terms
    and identical(@readings, readings)
    and @is_up_to_date()
}

pub spec fn Caseload.is_up_to_date(self) -> Bool {
  opaque
  @inquiries.size == @complaints.size and every at, inquiry in @inquiries {
    inquiry.band == @complaints[at].band()
      and is_gathered_from(inquiry.evidence(), logs_for(at, @readings))
      and @named.has(at) == is_named_in(at, @readings)
  }
}

// Whether each inquiry is held to this lookup's limits.
pub spec fn Caseload.has_limits_of<E>(self, limit_at: fn(Str, Moment) -> Level fails E) -> Bool {
  opaque
  @inquiries.size == @complaints.size and every at, inquiry in @inquiries {
    is_held_to_limits(
      inquiry.evidence(),
      logs_for(at, @readings),
      @complaints[at].address,
      @terms.length,
      limit_at,
    )
  }
}
