import ./drift { MeterTime }

fn span(from: Int, to: Int) -> Span {
  Span { start: Moment.from_seconds(from), end: Moment.from_seconds(to) }
}

fn finding(from: Int, to: Int, level: Level, limit: Level = 45) -> Finding {
  window = Window {
    span: span(from, to),
    meter_start: MeterTime(from * 1000),
    level,
    least_level: level,
    lost: 0s,
  }

  Finding { file: "log.csv", drift_per_day: 0s, window, limit }
}

// Every one of the windows has these breaks.
fn decide(
  band: Span,
  findings: [Finding],
  breaks: [Span] = [],
  allowance: LossAllowance = 0,
) -> Verdict {
  var inquiry = Inquiry.new(band)
  for one in findings {
    inquiry.add_finding(one)
    inquiry.add_measured(gaps_in(one.window.span, breaks))
  }

  inquiry.verdict(allowance, is_address_named: true)
}

test "a level has to be above the limit, and not just at it" {
  expect decide(span(0, 10), [finding(0, 10, 45.01)]) == :matched(finding(0, 10, 45.01))
  expect decide(span(0, 10), [finding(0, 10, 45)]) == :near_miss(finding(0, 10, 45), [])
}

test "a verdict prints as its case and its parts" {
  (loud, quiet) = (finding(0, 10, 48), finding(0, 10, 40))
  expect "{decide(span(0, 10), [loud])}" == "matched({loud})"
  expect "{decide(span(0, 10), [quiet])}" == "near_miss({quiet}, [])"
  expect "{decide(span(0, 11), [quiet])}" == "no_coverage([{span(10, 11)}], some({quiet}), true)"
}

test "the worst window is the furthest over its own limit, and the first of equals" {
  findings = [finding(0, 4, 56, limit: 55), finding(3, 7, 48), finding(6, 10, 48)]
  expect decide(span(0, 10), findings) == :matched(finding(3, 7, 48))
}

test "an exceedance matches even if most of the band wasn't measured" {
  expect decide(span(0, 10), [finding(9, 14, 60)]) == :matched(finding(9, 14, 60))
}

test "a quiet band with a gap isn't cleared" {
  expect decide(span(0, 10), [finding(5, 12, 44), finding(-2, 4, 30)])
    == :no_coverage([span(4, 5)], finding(5, 12, 44), true)
  expect decide(span(0, 10), []) == :no_coverage([span(0, 10)], none, true)
}

test "of one log's windows that tie, the earliest is reported, and then the shortest" {
  findings = [finding(1, 3, 48), finding(0, 10, 48), finding(0, 9, 48)]
  expect decide(span(0, 10), each(findings, findings.reversed())) == :matched(finding(0, 9, 48))
}

test "a period that has no window is a gap, and is joined to those that it touches" {
  var inquiry = Inquiry.new(span(0, 20))
  inquiry.add_finding(finding(-5, 16, 40))
  inquiry.add_measured([span(-5, 16)])
  inquiry.add_period(span(-2, 2), has_window: false)
  inquiry.add_period(span(12, 16), has_window: false)
  for has_window in [false, true, false] { inquiry.add_period(span(5, 9), has_window) }
  expect inquiry.verdict(0, is_address_named: true)
    == :no_coverage([span(0, 2), span(12, 20)], finding(-5, 16, 40), true)
}

fn lossy(from: Int, to: Int, level: Level, least_level: Level, lost: Duration = 1s) -> Finding {
  whole = finding(from, to, level)
  Finding { ..whole, window: Window { ..whole.window, least_level, lost } }
}

test "the least level decides which window is the worst, and whether it's above its limit" {
  findings = [lossy(0, 10, 50, 49.54), finding(0, 10, 49.8)]
  expect decide(span(0, 10), findings) == :matched(finding(0, 10, 49.8))
  expect decide(span(0, 10), [lossy(0, 10, 45.47, 45.01)]) is :matched(found)
    and found.excess() == 0.01
}

test "a doubtful window is a gap whatever else covers it, but doesn't stop a match" {
  (doubtful, quiet) = (lossy(-5, 4, 45.01, 45), finding(0, 10, 36))
  expect decide(span(0, 10), each([doubtful, quiet], [quiet, doubtful]))
    == :no_coverage([span(0, 4)], doubtful, true)
  expect decide(span(0, 10), [doubtful, finding(0, 4, 46)]) == :matched(finding(0, 4, 46))
}

test "a tie goes to less lost time, but only after the start and the end" {
  findings = [
    lossy(0, 9, 48, 47, 3s),
    lossy(0, 9, 48, 47, 2s),
    finding(0, 10, 47),
    finding(1, 5, 47),
  ]
  expect decide(span(0, 10), each(findings, findings.reversed())) == :matched(findings[1])
}

test "a near miss may skip the allowance's share of its band, and no more" {
  (quiet, breaks) = (finding(-9, 200, 40), [span(50, 51), span(-5, 1), span(51, 52)])
  skipped = [span(0, 1), span(50, 52)]
  expect decide(span(0, 100), [quiet], breaks, 3) == :near_miss(quiet, skipped)
  expect decide(span(0, 99), [quiet], breaks, 3) == :no_coverage(skipped, quiet, true)
}

test "the allowance doesn't excuse a gap, and the gaps take in what was skipped" {
  quiet = finding(0, 99, 40)
  expect decide(span(0, 100), [quiet], [span(7, 8), span(98, 99)], 10)
    == :no_coverage([span(7, 8), span(98, 100)], quiet, true)
}
