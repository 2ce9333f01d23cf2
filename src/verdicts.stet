// Decides a complaint from the windows that overlap its tolerance band.
import ./levels { Decibels, Level }
import ./losses { LossAllowance, is_allowed, share_of }
import ./spans { Span, are_apart, covers, gaps_in, include, parts_in, total_micros }
import ./windows { Window }

// A window, with where it came from and the limit that it's held to.
pub data Finding {
  file: Text,               // the log, relative to the folder
  drift_per_day: Duration,  // what its meter's clock gained, which may show a slip in a mark
  window: Window,
  limit: Level,
}

// How far the window's least level is above its limit. It's zero or negative if that is within it.
pub fn Finding.excess(self) -> Decibels {
  claim result.units == @window.least_level.units - @limit.units

  Decibels.units(@window.least_level.units - @limit.units)
}

// Whether the window would be above its limit if its lost time was like the rest, but not if that
// was silent. It can neither blame anyone nor clear them.
fn Finding.is_doubtful(self) -> Bool { @window.least_level <= @limit < @window.level }

// Whether this is reported in place of a finding that came before it. A tie stays with the earlier
// log, and within a log it goes to the earlier window, then the shorter, and then the one that lost
// less.
fn Finding.outranks(self, other: Finding) -> Bool {
  if @excess() != other.excess() { return @excess() > other.excess() }

  (ours, theirs) = (@window, other.window)
  (ours.span.start, ours.span.end, ours.lost) < (theirs.span.start, theirs.span.end, theirs.lost)
    and @file == other.file
}

// Each case holds the window with the greatest excess, of those that overlap the band.
pub type Verdict =
  // That window is above its limit.
  | matched(Finding)
  // No window is above its limit or doubtful, no log is too loud to clear the band, and all of it
  // was measured but for these parts, which are within the loss allowance.
  | near_miss(closest: Finding, skipped: List<Span>)
  // No window is above its limit, but these parts of the band couldn't be judged. It also says
  // whether any log in the folder names the complaint's address, whatever that log's dates.
  | no_coverage(gaps: List<Span>, closest: Finding?, is_address_named: Bool)

// Without this, only code in this project could print one, since it holds text and lists.
pub Verdict is Shown {
  fn text(self) -> Text {
    match self {
      :matched(worst) => "matched({worst})"
      :near_miss(closest, skipped) => "near_miss{(closest, skipped)}"
      :no_coverage(gaps, closest, is_named) => "no_coverage{(gaps, closest, is_named)}"
    }
  }
}

// What has been found out about one complaint so far.
pub type Inquiry {
  pub readonly band: Span,
  pub readonly findings: ProofOnly<List<Finding>> = proof_only([]),  // all that were added
  pub readonly periods: Set<Span> = Set(),
  pub readonly periods_with_window: Set<Span> = Set(),  // from any log
  pub readonly measured: List<Span> = [],  // where some window has a sample, and not a break
  pub readonly too_loud: List<Span> = [],  // where a log was too loud to clear the complaint
  worst: Finding? = none,
  covered: List<Span> = [],
  doubted: List<Span> = [],
}
  claim every finding in @findings { finding.window.span.overlaps(@band) }
  claim is_worst(@worst, @findings)
  claim every moment: Moment { covers(@covered, moment) == is_covered(moment, @findings) }
  claim every moment: Moment { covers(@doubted, moment) == is_in_doubt(moment, @findings) }

pub fn Inquiry.new(band: Span) -> Inquiry {
  claim result.band == band, result.findings.is_empty()
  claim result.periods.is_empty(), result.periods_with_window.is_empty(), result.measured.is_empty()
  claim result.too_loud.is_empty()

  Inquiry { band }
}

pub fn Inquiry.add_finding(edit self, take finding: Finding) {
  proved require finding.window.span.overlaps(@band)

  claim @band == old @band, @findings == old @findings + [finding], @measured == old @measured
  claim identical(@periods, old @periods), identical(@periods_with_window, old @periods_with_window)

  @findings = proof_only(@findings + [finding])
  include(edit @covered, finding.window.span)
  if finding.is_doubtful() { include(edit @doubted, finding.window.span) }
  if @worst is some(worst) and not finding.outranks(worst) { return }
  @worst = finding
}

// Notes a period, and whether a log gives a window for it, even one that is outside the band.
pub fn Inquiry.add_period(edit self, period: Span, has_window: Bool) {
  claim @band == old @band, @findings == old @findings, @measured == old @measured
  claim every span: Span {
    @periods.has(span) == ((old @periods).has(span) or span == period)
  }

  claim every span: Span {
    @periods_with_window.has(span)
      == ((old @periods_with_window).has(span) or (has_window and span == period))
  }

  @periods.add(period)
  if has_window { @periods_with_window.add(period) }
}

pub fn Inquiry.add_measured(edit self, spans: [Span]) {
  claim @band == old @band, @findings == old @findings
  claim identical(@periods, old @periods), identical(@periods_with_window, old @periods_with_window)
  claim every moment: Moment {
    covers(@measured, moment) == (covers(old @measured, moment) or covers(spans, moment))
  }

  @measured.extend(spans)
}

pub fn Inquiry.add_too_loud(edit self, spans: [Span]) {
  claim @band == old @band, @findings == old @findings, @measured == old @measured
  claim identical(@periods, old @periods), identical(@periods_with_window, old @periods_with_window)
  claim every moment: Moment {
    covers(@too_loud, moment) == (covers(old @too_loud, moment) or covers(spans, moment))
  }

  @too_loud.extend(spans)
}

pub fn Inquiry.verdict(self, allowance: LossAllowance, is_address_named: Bool) -> Verdict {
  claim follows_from(result, @evidence(), allowance)
  claim if result is :no_coverage(_, _, said) { said == is_address_named }

  if @worst is some(worst) and worst.excess() > 0 { return :matched(worst) }

  // A window that reaches outside a period has a higher limit, so it can't clear the period.
  without_window = @periods.keys().filter(period => not @periods_with_window.has(period))
  gaps = parts_in(@band, gaps_in(@band, @covered) + without_window + @doubted + @too_loud)
  left_out = parts_in(@band, gaps + gaps_in(@band, @measured))
  prove every moment: Moment {
    covers(gaps, moment) == (@band.has(moment) and not @evidence().can_judge(moment))
  }

  prove gaps.is_empty() == @evidence().has_no_gap() by {
    if not gaps.is_empty() { prove covers(gaps, gaps[0].start) }
  }

  prove every moment: Moment {
    covers(left_out, moment)
      == (covers(gaps, moment) or (@band.has(moment) and not covers(@measured, moment)))
  }

  prove if not gaps.is_empty() { covers(left_out, gaps[0].start) }
  if @worst is some(closest) and gaps.is_empty() and may_skip(left_out, @band, allowance) {
    return :near_miss(closest, skipped: left_out)
  }

  :no_coverage(left_out, @worst, is_address_named)
}

fn may_skip(spans: [Span], band: Span, allowance: LossAllowance) -> Bool {
  proved require band.start < band.end

  claim result == is_allowed(total_micros(spans), band.length(), allowance)

  spans.sum(span => span.length().micros()) <= share_of(band.length(), allowance).micros()
}

// All that a verdict rests on. The code keeps only the worst of the findings.
pub spec data Evidence {
  band: Span,
  findings: List<Finding>,
  periods: Set<Span>,
  periods_with_window: Set<Span>,
  measured: List<Span>,
  too_loud: List<Span>,
}

pub spec fn Inquiry.evidence(self) -> Evidence {
  Evidence {
    band: @band,
    findings: @findings,
    periods: @periods,
    periods_with_window: @periods_with_window,
    measured: @measured,
    too_loud: @too_loud,
  }
}

// The rules for a verdict.
pub spec fn follows_from(verdict: Verdict, evidence: Evidence, allowance: LossAllowance) -> Bool {
  Evidence { band, findings, measured, .. } = evidence
  (verdict is :matched(_))
      == (any finding in findings { finding.window.least_level > finding.limit })
    and match verdict {
      :matched(worst) => is_worst(worst, findings) and worst.window.least_level > worst.limit
      :near_miss(closest, skipped) => is_worst(closest, findings)
        and evidence.has_no_gap()
        and are_apart(skipped)
        and is_allowed(total_micros(skipped), band.length(), allowance)
        and every moment: Moment {
          covers(skipped, moment) == (band.has(moment) and not covers(measured, moment))
        }
      :no_coverage(gaps, closest, _) => is_worst(closest, findings)
        and (findings.is_empty() or not gaps.is_empty())
        and are_apart(gaps)
        and (findings.is_empty()
          or not evidence.has_no_gap()
          or not is_allowed(total_micros(gaps), band.length(), allowance))
        and every moment: Moment {
          covers(gaps, moment)
            == (band.has(moment) and not (evidence.can_judge(moment) and covers(measured, moment)))
        }
    }
}

// Whether a moment of the band is in some window, and not in one of its breaks.
pub spec fn Evidence.has_measured(self, moment: Moment) -> Bool {
  @band.has(moment) and covers(@measured, moment)
}

spec fn Evidence.has_no_gap(self) -> Bool {
  every moment: Moment {
    if @band.has(moment) { @can_judge(moment) }
  }
}

// Whether a window has this moment, no doubtful one does, no log was too loud to clear it, and it
// isn't in a period for which no log gives a window.
spec fn Evidence.can_judge(self, moment: Moment) -> Bool {
  is_covered(moment, @findings)
    and not is_in_doubt(moment, @findings)
    and not covers(@too_loud, moment)
    and every period in @periods {
      if period.has(moment) { @periods_with_window.has(period) }
    }
}

// Whether a finding has the greatest excess, or there are none. Of those that tie, it's from the
// first one's log, and no other from that log starts earlier, or starts with it and is shorter, or
// has its span and lost less.
spec fn is_worst(chosen: Finding?, findings: [Finding]) -> Bool {
  worst = chosen else return findings.is_empty()
  findings.has(worst)
    and (every other in findings { other.excess() <= worst.excess() })
    and (every other in findings {
      if other.excess() == worst.excess() and other.file == worst.file {
        (ours, theirs) = (worst.window.span, other.window.span)
        ours.start < theirs.start
          or (ours.start == theirs.start and ours.end < theirs.end)
          or (ours == theirs and worst.window.lost <= other.window.lost)
      }
    })
    and any at, finding in findings {
      finding.file == worst.file
        and finding.excess() == worst.excess()
        and every earlier in findings[..at] { earlier.excess() < worst.excess() }
    }
}

spec fn is_covered(moment: Moment, findings: [Finding]) -> Bool {
  any finding in findings { finding.window.span.has(moment) }
}

spec fn is_in_doubt(moment: Moment, findings: [Finding]) -> Bool {
  any finding in findings {
    finding.window.span.has(moment)
      and finding.window.level > finding.limit
      and not (finding.window.least_level > finding.limit)
  }
}
