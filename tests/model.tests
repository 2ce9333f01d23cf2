// A slow, plain model of the package, which shares none of its code. Times here are in seconds.
import noisematch { Decibels, Entry, Finding, Level, MeterTime, Span, Verdict, Window }
import ./scenes { Call, Fault, Meter, Sample, Scene, Site, complaint_of }

pub fn modeled(meters: [Meter], call: Call, seconds: Int, allowance: Int) -> Verdict {
  start = Moment.from_seconds(call.time - call.tolerance)
  band = Span { start, end: start + if call.tolerance == 0 { 1us } else { call.tolerance * 2s } }

  periods = periods_of(call.site, seconds)

  // These are in the order of their files' names, their starts, their lengths and their lost times.
  var findings = List<Finding>(), given = List<Span>(), heard = List<Span>()
  var too_loud = List<Span>()
  for index, meter in meters {
    if not meter.sites.has(call.site) { continue }
    breaks = breaks_between(meter, meter.usable()).map(one => one.span)
    var held =
      windows_of(meter, seconds, allowance).map(one => (one, highest_limit(call.site, one.span)))
    for period in periods {
      held.push((window_for(meter, period.span, allowance) else continue, period.limit))
      given.push(period.span)
    }

    too_loud += too_loud_samples(meter, held.map(((window, _)) => window), call.site)
    too_loud += loud_stretches(meter, seconds, allowance, call.site)
    for (window, limit) in held.sorted_by(((one, _)) => (one.span.start, one.span.end, one.lost)) {
      if overlap(window.span, band) {
        drift_per_day = meter.gain * 24h / 400
        findings.push(Finding { file: "{index}.csv", drift_per_day, window, limit })
        heard += gaps_of(window.span, breaks)
      }
    }
  }

  doubtful = findings.filter(one => one.window.level > one.limit and excess(one) <= 0)
  void = periods.map(period => period.span).filter(span => not given.has(span))
    + doubtful.map(finding => finding.window.span)
    + too_loud
  gaps = gaps_of(band, findings.map(finding => finding.window.span), void)
  skipped = gaps_of(band, heard + gaps_of(band, findings.map(finding => finding.window.span)))
  is_named = meters.any(meter => meter.sites.has(call.site))
  worst = findings.first_where(one => findings.all(other => excess(other) <= excess(one)))
    else return :no_coverage(gaps, none, is_named)

  if excess(worst) > 0 { return :matched(worst) }
  if gaps.is_empty() and 100 * micros_in(skipped) <= allowance * micros_in([band]) {
    return :near_miss(worst, skipped)
  }

  :no_coverage(gaps_of(band, [band], gaps + skipped), worst, is_named)
}

pub fn modeled_entry(scene: Scene, faults: [Fault], call: Call) -> Entry {
  var meters = copy scene.meters, awaited = List<Text>()
  for index, edit meter in meters {
    if might_bear_on(meter, faults[index], call) { awaited.push("{index}.csv") }
    if is_bad(meter, faults[index], scene.calls) { meter.sounds = [] }
  }

  verdict = modeled(meters, call, scene.count * 20, scene.allowance)
  if verdict is :matched(_) or awaited.is_empty() { :judged(verdict) } else { :held(awaited) }
}

data Break { span: Span, seconds: Int }

fn breaks_between(meter: Meter, samples: [Sample]) -> List<Break> {
  var breaks = List<Break>()
  for at in 1..samples.size {
    (from, to) = (samples[at - 1].end, samples[at].start)
    if from < to {
      breaks.push(Break { span: meter.true_span(from, to), seconds: to - from })
    }
  }

  breaks
}

// The window of some samples, unless its breaks come to too much of a length of `seconds`.
fn window_of(
  meter: Meter,
  samples: [Sample],
  breaks: [Break],
  seconds: Int,
  allowance: Int,
) -> Window? {
  lost = breaks.sum(one => one.seconds)
  if samples.is_empty() or 100 * lost > allowance * seconds { return none }

  var energy = 0.0
  for sample in samples {
    energy += F64(meter.pace.interval) * F64(10).pow(F64(sample.decibels) / 10.0)
  }

  heard = samples.size * meter.pace.interval
  Window {
    span: meter.true_span(samples[0].start, samples[samples.size - 1].end),
    meter_start: MeterTime(samples[0].start * 1000),
    level: Decibels.units(rounded(1000.0 * (energy / F64(heard)).log10())),
    least_level: Decibels.units(rounded(1000.0 * (energy / F64(heard + lost)).log10())),
    lost: lost * 1s,
  }
}

fn windows_of(meter: Meter, seconds: Int, allowance: Int) -> List<Window> {
  samples = meter.usable()
  var found = List<Window>()
  for first, sample in samples {
    last = samples.find_where(other => other.end == sample.start + seconds) else continue
    inside = samples[first..last + 1]
    found.push(
      window_of(meter, inside, breaks_between(meter, inside), seconds, allowance) else continue
    )
  }

  found
}

data Period { span: Span, limit: Level }

// Each span that has one limit for exactly this many seconds, and a higher one on both sides.
fn periods_of(site: Site, seconds: Int) -> List<Period> {
  var found = List<Period>()
  for first in -12..16 {
    var end = first
    while site.limit(end) == site.limit(first) { end += 1 }
    limit = site.limit(first)
    if (end - first) * 60 == seconds and site.limit(first - 1) > limit and site.limit(end) > limit {
      span = Span { start: Moment.from_seconds(first * 60), end: Moment.from_seconds(end * 60) }
      found.push(Period { span, limit })
    }
  }

  found
}

// The samples that lie wholly inside a period, if the log reaches both of its ends.
fn window_for(meter: Meter, period: Span, allowance: Int) -> Window? {
  samples = meter.usable()
  if not samples.any(one => meter.true_time(one.start) <= period.start) { return none }
  if not samples.any(one => meter.true_time(one.end) >= period.end) { return none }

  inside = samples.filter(
    one => period.start <= meter.true_time(one.start) and meter.true_time(one.end) <= period.end
  )
  breaks = breaks_between(meter, samples).filter(one => overlap(one.span, period))
  window_of(meter, inside, breaks, (period.end - period.start).seconds(), allowance)
}

fn rounded(number: F64) -> Int { number.round().to_int() else panic("it's small") }

fn highest_limit(site: Site, span: Span) -> Level {
  var highest: Level = 0
  for minute in -2..10 {
    start = Moment.from_seconds(minute * 60)
    if start < span.end and span.start < start + 1m { highest = max(highest, site.limit(minute)) }
  }

  highest
}

fn own_limit(site: Site, sample: Span) -> Level {
  site.limit((sample.start.micros() + sample.end.micros()).floor_div(2 * 60_000_000))
}

// The samples that are in some of a meter's windows, all of which are above the sample's own limit.
fn too_loud_samples(meter: Meter, windows: [Window], site: Site) -> List<Span> {
  meter.usable().map(one => meter.true_span(one.start, one.end)).filter(sample => {
    around = windows.filter(one => one.span.start <= sample.start and sample.end <= one.span.end)
    not around.is_empty() and around.all(one => one.level > own_limit(site, sample))
  })
}

// The spans of a meter's stretches that are above the highest limit that they touch.
fn loud_stretches(meter: Meter, seconds: Int, allowance: Int, site: Site) -> List<Span> {
  samples = meter.usable()
  ordinary = windows_of(meter, seconds, allowance).map(window => Int(window.meter_start) / 1000)
  var loud = List<Span>()
  for from in samples.flat_map(one => [one.start, one.end - seconds]) {
    if ordinary.has(from) { continue }
    (start, end) = (max(from, 5000), min(from + seconds, 5400 + meter.gain))
    inside = samples.filter(one => start <= one.start and one.end <= end)
    whole = window_of(meter, inside, [], seconds, 0) else panic("it has a sample")
    span = meter.true_span(start, end)
    if whole.level > highest_limit(site, span) { loud.push(span) }
  }

  loud
}

fn excess(finding: Finding) -> Int { finding.window.least_level.units - finding.limit.units }

fn might_bear_on(meter: Meter, fault: Fault, call: Call) -> Bool {
  match fault.unknown {
    :nothing => false
    :sites => true
    :dates => meter.sites.has(call.site)
    :levels => meter.sites.has(call.site)
      and overlap(meter.true_span(5000, 5400 + meter.gain), complaint_of(call).band())
  }
}

// Whether the log would fail a list that had these calls.
pub fn is_bad(meter: Meter, fault: Fault, calls: [Call]) -> Bool {
  fault.unknown is :sites or calls.any(call => might_bear_on(meter, fault, call))
}

pub fn overlap(one: Span, other: Span) -> Bool { one.start < other.end and other.start < one.end }

// Cuts the band at both ends of every span, and joins the pieces that aren't measured or are void.
pub fn gaps_of(band: Span, measured: [Span], void: [Span] = []) -> List<Span> {
  edges = ([band] + measured + void)
    .flat_map(span => [span.start, span.end])
    .filter(edge => band.start <= edge <= band.end)
    .sorted()

  var gaps = List<Span>()
  for at in 1..edges.size {
    (start, end) = (edges[at - 1], edges[at])
    if start == end or (is_in(start, measured) and not is_in(start, void)) { continue }
    if edit gaps.last() is some(gap) and gap.end == start {
      gap.end = end
    } else {
      gaps.push(Span { start, end })
    }
  }

  gaps
}

fn is_in(moment: Moment, spans: [Span]) -> Bool {
  spans.any(span => span.start <= moment < span.end)
}

pub fn micros_in(spans: [Span]) -> Int { spans.sum(span => (span.end - span.start).micros()) }
