// Decides a complaint from the windows that overlap its tolerance band.
import ./levels { Decibels, Level }
import ./runs { Window }
import ./spans { Span, covers, gaps_in, include, parts_in }

// A window, with where it came from and the limit that it's held to.
pub data Finding {
  file: Text,               // the log, relative to the folder
  drift_per_day: Duration,  // what its meter's clock gained, which may show a slip in a mark
  window: Window,
  limit: Level,
}

// How far the window's least level is above its limit. It's zero or negative if that is within it.
pub fn Finding.excess(self) -> Decibels {
  claim result.units == @window.least_level.units - @limit.units

  Decibels.units(@window.least_level.units - @limit.units)
}

// Whether the window would be above its limit if its lost time was like the rest, but not if that
// was silent. It can neither blame anyone nor clear them.
fn Finding.is_doubtful(self) -> Bool { @window.least_level <= @limit < @window.level }

// Whether this is reported in place of a finding that came before it. A tie stays with the earlier
// log, and within a log it goes to the earlier window, then the shorter, and then the one that lost
// less.
fn Finding.outranks(self, other: Finding) -> Bool {
  if @excess() != other.excess() { return @excess() > other.excess() }

  (ours, theirs) = (@window, other.window)
  (ours.span.start, ours.span.end, ours.lost) < (theirs.span.start, theirs.span.end, theirs.lost)
    and @file == other.file
}

// Each case holds the window with the greatest excess, of those that overlap the band.
pub type Verdict =
  // That window is above its limit.
  | matched(Finding)
  // All of the band was measured, and no window is above its limit.
  | near_miss(Finding)
  // No window is above its limit, but these parts of the band couldn't be judged. It also says
  // whether any log in the folder names the complaint's address, whatever that log's dates.
  | no_coverage(gaps: List<Span>, closest: Finding?, is_address_named: Bool)

// What has been found out about one complaint so far.
pub type Inquiry {
  pub readonly band: Span,
  pub readonly findings: ProofOnly<List<Finding>> = proof_only([]),  // all that were added
  pub readonly periods: Set<Span> = Set(),
  pub readonly judged: Set<Span> = Set(),  // the periods for which some log gives a window
  worst: Finding? = none,
  covered: List<Span> = [],
  doubted: List<Span> = [],
}
  claim every finding in @findings { finding.window.span.overlaps(@band) }
  claim is_worst(@worst, @findings)
  claim every moment: Moment { covers(@covered, moment) == is_covered(moment, @findings) }
  claim every moment: Moment { covers(@doubted, moment) == is_in_doubt(moment, @findings) }

pub fn Inquiry.new(band: Span) -> Inquiry {
  claim result.band == band, result.findings.is_empty()
  claim result.periods.is_empty(), result.judged.is_empty()

  Inquiry { band }
}

pub fn Inquiry.add(edit self, take finding: Finding) {
  proved require finding.window.span.overlaps(@band)

  claim @band == old @band, @findings == old @findings + [finding]
  claim identical(@periods, old @periods), identical(@judged, old @judged)

  @findings = proof_only(@findings + [finding])
  include(edit @covered, finding.window.span)
  if finding.is_doubtful() { include(edit @doubted, finding.window.span) }
  if @worst is some(worst) and not finding.outranks(worst) { return }
  @worst = finding
}

// Notes a period, and whether a log gives a window for it, even one that is outside the band.
pub fn Inquiry.add_period(edit self, period: Span, has_window: Bool) {
  claim @band == old @band, @findings == old @findings
  claim every span: Span {
    @periods.has(span) == ((old @periods).has(span) or span == period)
  }

  claim every span: Span {
    @judged.has(span) == ((old @judged).has(span) or (has_window and span == period))
  }

  @periods.add(period)
  if has_window { @judged.add(period) }
}

pub fn Inquiry.verdict(self, is_address_named: Bool) -> Verdict {
  claim follows_from(result, @evidence())
  claim if result is :no_coverage(_, _, said) { said == is_address_named }

  if @worst is some(worst) and worst.excess() > 0 { return :matched(worst) }

  // A window that reaches outside a period has a higher limit, so it can't clear the period.
  unjudged = @periods.keys().filter(period => not @judged.has(period))
  gaps = parts_in(@band, gaps_in(@band, @covered) + unjudged + @doubted)
  if @worst is some(closest) and gaps.is_empty() { return :near_miss(closest) }
  :no_coverage(gaps, @worst, is_address_named)
}

// All that a verdict rests on. The code keeps only the worst of the findings.
pub spec data Evidence {
  band: Span,
  findings: List<Finding>,
  periods: Set<Span>,
  judged: Set<Span>,
}

pub spec fn Inquiry.evidence(self) -> Evidence {
  Evidence { band: @band, findings: @findings, periods: @periods, judged: @judged }
}

// The rules for a verdict.
pub spec fn follows_from(verdict: Verdict, evidence: Evidence) -> Bool {
  Evidence { band, findings, .. } = evidence
  (verdict is :matched(_))
      == (any finding in findings { finding.window.least_level > finding.limit })
    and match verdict {
      :matched(worst) => is_worst(worst, findings) and worst.window.least_level > worst.limit
      :near_miss(closest) => is_worst(closest, findings) and every moment: Moment {
        if band.has(moment) { evidence.can_judge(moment) }
      }
      :no_coverage(gaps, closest, _) => is_worst(closest, findings)
        and (findings.is_empty() or not gaps.is_empty())
        and (every gap in gaps { gap.start < gap.end })
        and every moment: Moment {
          covers(gaps, moment) == (band.has(moment) and not evidence.can_judge(moment))
        }
    }
}

// Whether a window has this moment, no doubtful one does, and it isn't in a period for which no log
// gives one.
spec fn Evidence.can_judge(self, moment: Moment) -> Bool {
  is_covered(moment, @findings)
    and not is_in_doubt(moment, @findings)
    and every period in @periods {
      if period.has(moment) { @judged.has(period) }
    }
}

// Whether a finding has the greatest excess, or there are none. Of those that tie, it's from the
// first one's log, and no other from that log starts earlier, or starts with it and is shorter, or
// has its span and lost less.
spec fn is_worst(chosen: Finding?, findings: [Finding]) -> Bool {
  worst = chosen else return findings.is_empty()
  findings.has(worst)
    and (every other in findings { other.excess() <= worst.excess() })
    and (every other in findings {
      if other.excess() == worst.excess() and other.file == worst.file {
        (ours, theirs) = (worst.window.span, other.window.span)
        ours.start < theirs.start
          or (ours.start == theirs.start and ours.end < theirs.end)
          or (ours == theirs and worst.window.lost <= other.window.lost)
      }
    })
    and any at, finding in findings {
      finding.file == worst.file
        and finding.excess() == worst.excess()
        and every earlier in findings[..at] { earlier.excess() < worst.excess() }
    }
}

spec fn is_covered(moment: Moment, findings: [Finding]) -> Bool {
  any finding in findings { finding.window.span.has(moment) }
}

spec fn is_in_doubt(moment: Moment, findings: [Finding]) -> Bool {
  any finding in findings {
    finding.window.span.has(moment)
      and finding.window.level > finding.limit
      and not (finding.window.least_level > finding.limit)
  }
}
