// Compares the package with a slow, plain model, on generated logs. Times here are in seconds.
import grants
import noisematch {
  BadLog, Complaint, Decibels, Entry, Finding, Level, LossAllowance, MeterTime, Report, Span,
  Verdict, Window,
}
import random
import system { FakeDisk }
import time

with Fs, Disk, FileInfo, FileControl = FakeDisk.new()

// Each site's limits repeat minute by minute. They rise, fall, and peak for a single minute.
table Site | address: Str   | limits: [Int; 5] {
  mill     | "12 Mill Lane" | [55, 55, 45, 45, 50]
  kiln     | "3 Kiln Row"   | [57, 44, 58, 44, 47]
  yard     | "1 Mill Yard"  | [38, 47, 47, 60, 40]
}

// No mixture of these is so near a rounding point that the model's floats could round it wrongly.
table Sound | decibels: Decibels? {
  quiet     | 38
  hum       | 45.2
  traffic   | 47
  party     | 58
  missing   | none
  stall     | none  // The meter pauses for two seconds, and so goes off its beat.
}

table Pace | interval: Int {
  slow     | 20
  fast     | 4
}

type Sites = List<Site> where 1 <= it.size <= 3
type Sounds = List<Sound> where it.size <= 120
type Gain = Int where -60 <= it <= 60
type Start = Int where -100 <= it <= 200
type When = Int where -120 <= it <= 400
type Leeway = Int where 0 <= it <= 400
type Count = Int where 1 <= it <= 7  // A window is this many slow samples long.

// A meter is deployed at `deployed`, when its clock shows 5,000, and is collected 400 seconds
// later. Its first sample starts 20 seconds before deployment.
data Meter { sites: Sites, deployed: Start, gain: Gain, sounds: Sounds, pace: Pace = :slow }
data Call { site: Site, time: When, tolerance: Leeway }
type Meters = List<Meter> where it.size <= 4

fn Meter.start_of(self, index: Int) -> Int {
  4980 + @sounds[..index].sum(sound => if sound is :stall { 2 } else { @pace.interval })
}

fn stamp(second: Int) -> Text { time.format(Moment.from_seconds(second)) }

// A missing sample has no row, unless there's something to `fill` its level with.
fn log_of(meter: Meter, fill: Str? = none) -> Text {
  var text = """
    {meter.sites.map(site => "address,{site.address}").join("\n")}
    interval,{meter.pace.interval}s
    deployed,{stamp(5000).trim_suffix("Z")},{stamp(meter.deployed)}
    collected,{stamp(5400 + meter.gain).trim_suffix("Z")},{stamp(meter.deployed + 400)}
    time,level
    """

  for index, sound in meter.sounds {
    start = stamp(meter.start_of(index)).trim_suffix("Z")
    if sound.decibels is some(level) { text += "\n{start},{level}" }
    if sound is :missing and fill is some(level) { text += "\n{start},{level}" }
  }

  text + "\n"
}

fn Site.limit(self, minute: Int) -> Level { Decibels(@limits[minute.floor_mod(5)]) }

fn Meter.true_time(self, shown: Int) -> Moment {
  Moment.from_seconds(@deployed) + (shown - 5000) * 400_000_000 / (400 + @gain) * 1us
}

data Sample { start: Int, end: Int, decibels: Decibels }
data Break { span: Span, seconds: Int }

fn Meter.true_span(self, from: Int, to: Int) -> Span {
  Span { start: @true_time(from), end: @true_time(to) }
}

// The samples that have a level, and are wholly between the marks.
fn Meter.usable(self) -> List<Sample> {
  var samples = List<Sample>()
  for index, sound in @sounds {
    start = @start_of(index)
    end = start + @pace.interval
    if sound.decibels is some(decibels) and 5000 <= start and end <= 5400 + @gain {
      samples.push(Sample { start, end, decibels })
    }
  }

  samples
}

fn Meter.breaks_between(self, samples: [Sample]) -> List<Break> {
  var breaks = List<Break>()
  for at in 1..samples.size {
    (from, to) = (samples[at - 1].end, samples[at].start)
    if from < to {
      breaks.push(Break { span: @true_span(from, to), seconds: to - from })
    }
  }

  breaks
}

// The window of some samples, unless its breaks come to too much of a length of `seconds`.
fn window_of(
  meter: Meter,
  samples: [Sample],
  breaks: [Break],
  seconds: Int,
  allowance: Int,
) -> Window? {
  lost = breaks.sum(one => one.seconds)
  if samples.is_empty() or 100 * lost > allowance * seconds { return none }

  var energy = 0.0
  for sample in samples {
    energy += F64(meter.pace.interval) * F64(10).pow(F64(sample.decibels) / 10.0)
  }

  heard = samples.size * meter.pace.interval
  Window {
    span: meter.true_span(samples[0].start, samples[samples.size - 1].end),
    meter_start: MeterTime(samples[0].start * 1000),
    level: Decibels.units(rounded(1000.0 * (energy / F64(heard)).log10())),
    least_level: Decibels.units(rounded(1000.0 * (energy / F64(heard + lost)).log10())),
    lost: lost * 1s,
  }
}

fn windows_of(meter: Meter, seconds: Int, allowance: Int) -> List<Window> {
  samples = meter.usable()
  var found = List<Window>()
  for first, sample in samples {
    last = samples.find_where(other => other.end == sample.start + seconds) else continue
    inside = samples[first..last + 1]
    found.push(
      window_of(meter, inside, meter.breaks_between(inside), seconds, allowance) else continue
    )
  }

  found
}

data Period { span: Span, limit: Level }

// Each span that has one limit for exactly this many seconds, and a higher one on both sides.
fn periods_of(site: Site, seconds: Int) -> List<Period> {
  var found = List<Period>()
  for first in -12..16 {
    var end = first
    while site.limit(end) == site.limit(first) { end += 1 }
    limit = site.limit(first)
    if (end - first) * 60 == seconds and site.limit(first - 1) > limit and site.limit(end) > limit {
      span = Span { start: Moment.from_seconds(first * 60), end: Moment.from_seconds(end * 60) }
      found.push(Period { span, limit })
    }
  }

  found
}

// The samples that lie wholly inside a period, if the log reaches both of its ends.
fn window_for(meter: Meter, period: Span, allowance: Int) -> Window? {
  samples = meter.usable()
  if not samples.any(one => meter.true_time(one.start) <= period.start) { return none }
  if not samples.any(one => meter.true_time(one.end) >= period.end) { return none }

  inside = samples.filter(
    one => period.start <= meter.true_time(one.start) and meter.true_time(one.end) <= period.end
  )
  breaks = meter.breaks_between(samples).filter(one => overlap(one.span, period))
  window_of(meter, inside, breaks, (period.end - period.start).seconds(), allowance)
}

fn overlap(one: Span, other: Span) -> Bool { one.start < other.end and other.start < one.end }

fn rounded(number: F64) -> Int { number.round().to_int() else panic("it's small") }

fn highest_limit(site: Site, span: Span) -> Level {
  var highest: Level = 0
  for minute in -2..10 {
    start = Moment.from_seconds(minute * 60)
    if start < span.end and span.start < start + 1m { highest = max(highest, site.limit(minute)) }
  }

  highest
}

fn own_limit(site: Site, sample: Span) -> Level {
  site.limit((sample.start.micros() + sample.end.micros()).floor_div(2 * 60_000_000))
}

// The samples that are in some of a meter's windows, all of which are above the sample's own limit.
fn suspect_samples(meter: Meter, windows: [Window], site: Site) -> List<Span> {
  meter.usable().map(one => meter.true_span(one.start, one.end)).filter(sample => {
    around = windows.filter(one => one.span.start <= sample.start and sample.end <= one.span.end)
    not around.is_empty() and around.all(one => one.level > own_limit(site, sample))
  })
}

// The spans of a meter's stretches that are above the highest limit that they touch.
fn loud_stretches(meter: Meter, seconds: Int, allowance: Int, site: Site) -> List<Span> {
  samples = meter.usable()
  ordinary = windows_of(meter, seconds, allowance).map(window => Int(window.meter_start) / 1000)
  var loud = List<Span>()
  for from in samples.flat_map(one => [one.start, one.end - seconds]) {
    if ordinary.has(from) { continue }
    (start, end) = (max(from, 5000), min(from + seconds, 5400 + meter.gain))
    inside = samples.filter(one => start <= one.start and one.end <= end)
    whole = window_of(meter, inside, [], seconds, 0) else panic("it has a sample")
    span = meter.true_span(start, end)
    if whole.level > highest_limit(site, span) { loud.push(span) }
  }

  loud
}

// Cuts the band at both ends of every span, and joins the pieces that aren't measured or are void.
fn gaps_of(band: Span, measured: [Span], void: [Span] = []) -> List<Span> {
  edges = ([band] + measured + void)
    .flat_map(span => [span.start, span.end])
    .filter(edge => band.start <= edge <= band.end)
    .sorted()

  var gaps = List<Span>()
  for at in 1..edges.size {
    (start, end) = (edges[at - 1], edges[at])
    if start == end or (is_in(start, measured) and not is_in(start, void)) { continue }
    if edit gaps.last() is some(gap) and gap.end == start {
      gap.end = end
    } else {
      gaps.push(Span { start, end })
    }
  }

  gaps
}

fn is_in(moment: Moment, spans: [Span]) -> Bool {
  spans.any(span => span.start <= moment < span.end)
}

fn excess(finding: Finding) -> Int { finding.window.least_level.units - finding.limit.units }

fn modeled(meters: [Meter], call: Call, seconds: Int, allowance: Int) -> Verdict {
  start = Moment.from_seconds(call.time - call.tolerance)
  band = Span { start, end: start + if call.tolerance == 0 { 1us } else { call.tolerance * 2s } }

  periods = periods_of(call.site, seconds)

  // These are in the order of their files' names, their starts, their lengths and their lost times.
  var findings = List<Finding>(), given = List<Span>(), heard = List<Span>()
  var suspect = List<Span>()
  for index, meter in meters {
    if not meter.sites.has(call.site) { continue }
    breaks = meter.breaks_between(meter.usable()).map(one => one.span)
    var held =
      windows_of(meter, seconds, allowance).map(one => (one, highest_limit(call.site, one.span)))
    for period in periods {
      held.push((window_for(meter, period.span, allowance) else continue, period.limit))
      given.push(period.span)
    }

    suspect += suspect_samples(meter, held.map(((window, _)) => window), call.site)
    suspect += loud_stretches(meter, seconds, allowance, call.site)
    for (window, limit) in held.sorted_by(((one, _)) => (one.span.start, one.span.end, one.lost)) {
      if overlap(window.span, band) {
        drift_per_day = meter.gain * 24h / 400
        findings.push(Finding { file: "{index}.csv", drift_per_day, window, limit })
        heard += gaps_of(window.span, breaks)
      }
    }
  }

  doubtful = findings.filter(one => one.window.level > one.limit and excess(one) <= 0)
  void = periods.map(period => period.span).filter(span => not given.has(span))
    + doubtful.map(finding => finding.window.span)
    + suspect
  gaps = gaps_of(band, findings.map(finding => finding.window.span), void)
  skipped = gaps_of(band, heard + gaps_of(band, findings.map(finding => finding.window.span)))
  is_named = meters.any(meter => meter.sites.has(call.site))
  worst = findings.first_where(one => findings.all(other => excess(other) <= excess(one)))
    else return :no_coverage(gaps, none, is_named)

  if excess(worst) > 0 { return :matched(worst) }
  if gaps.is_empty() and 100 * micros_in(skipped) <= allowance * micros_in([band]) {
    return :near_miss(worst, skipped)
  }

  :no_coverage(gaps_of(band, [band], gaps + skipped), worst, is_named)
}

fn micros_in(spans: [Span]) -> Int { spans.sum(span => (span.end - span.start).micros()) }

fn limit_at(address: Str, minute: Moment) -> Level {
  site = Site.all.first_where(site => site.address == address) else panic("{address} isn't a site")
  if minute.micros() % 60_000_000 != 0 { panic("{minute} isn't the start of a minute") }
  site.limit(minute.seconds() / 60)
}

fn complaint_of(call: Call) -> Complaint {
  time_heard = Moment.from_seconds(call.time)
  Complaint { address: call.site.address, time: time_heard, tolerance: call.tolerance * 1s }
}

data Scene { meters: List<Meter>, calls: List<Call>, count: Int, allowance: LossAllowance }

fn Scene.verdicts(self, fill: Str?) -> List<Verdict> {
  for index, meter in @meters { Fs.write_file("{index}.csv", log_of(meter, fill)) }
  folder = grants.fake_folder()
  noisematch.check_all(
    folder.readable,
    @calls.map(complaint_of),
    @count * 20s,
    limit_at,
    @allowance,
  )
}

// Writes the meters' logs, and expects each call to get the model's verdict.
fn checked(
  meters: [Meter],
  calls: [Call],
  count: Int,
  allowance: LossAllowance = 0,
) -> List<Verdict> {
  verdicts = Scene { meters, calls, count, allowance }.verdicts(fill: none)
  expect verdicts.size == calls.size
  for at, call in calls {
    expect (call, verdicts[at]) == (call, modeled(meters, call, count * 20, allowance))
  }

  verdicts
}

fn has_every_kind(verdicts: [Verdict]) -> Bool {
  verdicts.any(verdict => verdict is :matched(_))
    and verdicts.any(verdict => verdict is :near_miss(_, _))
    and verdicts.any(verdict => verdict is :no_coverage(_, _, _))
}

test "every verdict is the model's" (
  meters: Meters,
  calls: List<Call>,
  count: Count,
  allowance: LossAllowance,
) {
  verdicts = checked(meters, calls, count, allowance)
  folder = grants.fake_folder()
  window = count * 20s
  for at, call in calls {
    expect noisematch.check(folder.readable, complaint_of(call), window, limit_at, allowance)
      == verdicts[at]
  }
}

// Generated logs are mostly short, so the rest of these tests sweep across long ones.
const pattern: List<Sound> = [:quiet, :quiet, :quiet, :missing, :quiet, :traffic, :party, :quiet]

// A call from every site, every seven seconds.
fn calls_throughout(tolerance: Leeway) -> List<Call> {
  Site.all.flat_map(site => List.filled_by(75, at => Call { site, time: at * 7 - 120, tolerance }))
}

test "two meters at one address fill each other's gaps" {
  sounds = pattern + pattern + pattern
  meters = [
    Meter { sites: [:mill], deployed: 0, gain: 7, sounds },
    Meter { sites: [:mill], deployed: 130, gain: -11, sounds },
  ]

  calls = List.filled_by(420, at => Call { site: :mill, time: at - 20, tolerance: 9 })
  expect has_every_kind(checked(meters, calls, 2))
}

test "neighbors who share a meter are each held to their own limits, as those change" {
  sounds = pattern + pattern + pattern
  meter = Meter { sites: [:mill, :kiln, :yard], deployed: -70, gain: each(0, -11), sounds }
  expect has_every_kind(checked([meter], calls_throughout(each(0, 45)), each(1, 2, 7)))
}

test "an exceedance is found however many gaps come before it" {
  var sounds = List.filled_by(21, at => if at % 2 == 0 { Sound.missing } else { :quiet })
  sounds[each(0..10) * 2 + 1] = :party
  meter = Meter { sites: [:mill, :kiln, :yard], deployed: 0, gain: 7, sounds }
  expect checked([meter], calls_throughout(each(5, 400)), 1).any(verdict => verdict is :matched(_))
}

// A window of three samples is as long as the kiln's and the yard's periods, and six the mill's.
test "a period is judged by its own samples, whichever way the clock drifts" {
  (gain, tolerance, count) = (each(-60, 0, 60), each(0, 45), each(3, 6))
  var verdicts = List<Verdict>()
  for missing in [0, 6, 9, 13] {
    var sounds = List.filled_by(24, at => if 8 <= at < 15 { Sound.traffic } else { :quiet })
    sounds[missing] = :missing
    meter = Meter { sites: [:mill, :kiln, :yard], deployed: -7, gain, sounds }
    verdicts += checked([meter], calls_throughout(tolerance), count)
  }

  expect has_every_kind(verdicts)
}

test "a period needs one log that has all of it, and either of two will do" {
  whole = List.filled(24, Sound.quiet)
  var broken = copy whole
  broken[each(6..14)] = :missing
  meters = [
    Meter { sites: [:mill, :kiln], deployed: each(0, 150), gain: 7, sounds: whole },
    Meter { sites: [:mill, :kiln], deployed: 3, gain: -11, sounds: broken },
  ]

  _ = checked(if each(true, false) { meters } else { meters.reversed() }, calls_throughout(9), 6)
}

// This doesn't use the model. The mill's limit is 45 from second 120 to 240, and traffic is 47.
test "noise that is above a period's limit throughout is never dismissed" (
  deployed: Start,
  gain: Gain,
  tolerance: Leeway,
) {
  meter = Meter { sites: [:mill], deployed, gain, sounds: List.filled(24, Sound.traffic) }
  Fs.write_file("0.csv", log_of(meter))
  complaint = complaint_of(Call { site: :mill, time: 180, tolerance })
  match noisematch.check(grants.fake_folder().readable, complaint, 2m, limit_at) {
    :matched(found) => expect found.limit == 45
    :near_miss(closest, _) => panic("it was held to {closest.limit}")
    :no_coverage(_, _, _) => expect deployed > 120
  }
}

// Nor does this. The limits change inside samples and windows, and needn't make a period.
test "a steady noise is never dismissed if it was over the limit for most of a sample in the band" (
  deployed: Start,
  gain: Gain,
  count: Count,
) {
  meter = Meter { sites: Site.all, deployed, gain, sounds: List.filled(24, Sound.traffic) }
  samples = meter.usable().map(one => meter.true_span(one.start, one.end))
  calls = calls_throughout(3)
  for at, verdict in Scene { meters: [meter], calls, count, allowance: 0 }.verdicts(fill: none) {
    if verdict is not :near_miss(_, _) { continue }
    for sample in samples.filter(one => overlap(one, complaint_of(calls[at]).band())) {
      expect 2 * time_under(47, calls[at].site, sample) <= sample.length()
    }
  }
}

// How much of a span had a limit that is under this level.
fn time_under(level: Level, site: Site, span: Span) -> Duration {
  var total = 0s
  for minute in -2..11 {
    start = Moment.from_seconds(minute * 60)
    if site.limit(minute) < level {
      total += max(0s, min(span.end, start + 1m) - max(span.start, start))
    }
  }

  total
}

// A whole deployment of fast samples, whose sound changes now and then, and which loses a few.
fn lossy_meter(edit rng: random.Rng) -> Meter {
  heard: List<Sound> = [:quiet, :quiet, :quiet, :hum, :hum, :hum, :traffic, :party]
  var sounds = List<Sound>(), sound = Sound.quiet
  rarity = 15 + rng.below(100)
  while sounds.size < 120 {
    if rng.below(12) == 0 { sound = heard[rng.below(heard.size)] }
    sounds.push(match rng.below(rarity) {
      0..=2 => :missing
      3 => :stall
      else => sound
    })
  }

  gain = [0, 7, -11, 60, -60][rng.below(5)]
  Meter { sites: [:mill, :kiln, :yard], deployed: rng.below(60) - 60, gain, sounds, pace: :fast }
}

fn scene_of(seed: Int) -> Scene {
  var rng = random.new(seed)
  meters = List.filled_by(1 + rng.below(2), _ => lossy_meter(edit rng))
  calls = List.filled_by(9, at => Call {
    site: Site.all[at % 3],
    time: rng.below(340),
    tolerance: [0, 5, 30, 60][rng.below(4)],
  })

  Scene {
    meters,
    calls,
    count: [2, 3, 6, 7][rng.below(4)],
    allowance: [0, 4, 7, 10, 10][rng.below(5)],
  }
}

test "every verdict on logs that lose samples is the model's" (seed: Int) {
  Scene { meters, calls, count, allowance } = scene_of(seed)
  _ = checked(meters, calls, count, allowance)
}

test "those logs give matches with lost time, near misses that skip, and doubtful windows" {
  var verdicts = List<Verdict>()
  for seed in 0..100 {
    Scene { meters, calls, count, allowance } = scene_of(seed)
    _ = Fs.files.swap_remove("1.csv")
    verdicts += checked(meters, calls, count, allowance)
  }

  expect verdicts.any(verdict => verdict is :matched(found) and found.window.lost > 0s)
  expect verdicts.any(verdict => verdict is :near_miss(_, skipped) and skipped.size > 1)
  expect verdicts.any(
    verdict => verdict is :no_coverage(_, some(closest), _) and closest.window.level > closest.limit
  )
}

// The rest of these tests don't use the model.
test "a blank level and an absent row count alike" (seed: Int) {
  scene = scene_of(seed)
  expect scene.verdicts(fill: "") == scene.verdicts(fill: none)
}

test "a match is still a match, whatever the noise was while samples were lost" (seed: Int) {
  scene = scene_of(seed)
  filled = scene.verdicts(fill: each("0", "45", "90"))
  for at, verdict in scene.verdicts(fill: none) {
    if verdict is :matched(found) {
      expect filled[at] is :matched(whole) and whole.excess() >= found.excess()
    }
  }
}

// The same meter, but it only has those of its samples that are `kept`.
fn Meter.only(self, kept: fn(Int) -> Bool) -> Meter {
  var meter = copy self
  for index, edit sound in meter.sounds {
    if sound is not :stall and not kept(index) { sound = :missing }
  }

  meter
}

// A scene with one log, and calls throughout it.
fn lone_scene_of(seed: Int) -> Scene {
  scene = scene_of(seed)
  Scene { ..scene, meters: [scene.meters[0]], calls: calls_throughout(scene.calls[0].tolerance) }
}

type Cut = Int where 0 <= it <= 120

test "cutting a log into two files never turns a match into a near miss" (seed: Int, cut: Cut) {
  whole = lone_scene_of(seed)
  before = whole.verdicts(fill: none)
  halves = [whole.meters[0].only(index => index < cut), whole.meters[0].only(index => index >= cut)]
  for at, verdict in Scene { ..whole, meters: halves }.verdicts(fill: none) {
    expect not (before[at] is :matched(_) and verdict is :near_miss(_, _))
  }
}

test "losing quiet samples inside a match's window never makes it a near miss" (seed: Int) {
  whole = lone_scene_of(seed)
  meter = whole.meters[0]
  var rng = random.new(seed)
  for at, verdict in whole.verdicts(fill: none) {
    :matched(found) = verdict else continue
    Span { start, end } = found.window.span
    lossy = meter.only(index => {
      sample = meter.true_span(meter.start_of(index), meter.start_of(index + 1))
      is_quiet = meter.sounds[index].decibels is some(level) and level <= found.limit
      not (is_quiet and start < sample.start and sample.end < end and rng.below(4) == 0)
    })

    after = Scene { ..whole, meters: [lossy], calls: [whole.calls[at]] }.verdicts(fill: none)
    expect after is not [:near_miss(_, _)]
  }
}

// Raising every limit by as much keeps the periods.
test "where no sample is above the lowest limit, higher limits would leave the same gaps" (
  seed: Int,
) {
  var scene = scene_of(seed)
  for edit meter in scene.meters {
    for edit sound in meter.sounds {
      if sound.decibels is not none { sound = :quiet }
    }
  }

  (folder, complaints) = (grants.fake_folder().readable, scene.calls.map(complaint_of))
  verdicts = scene.verdicts(fill: none)
  raised = noisematch.check_all(
    folder,
    complaints,
    scene.count * 20s,
    (address, minute) => limit_at(address, minute) + 100,
    scene.allowance,
  )

  expect verdicts.map(gaps_in) == raised.map(gaps_in)
}

fn gaps_in(verdict: Verdict) -> List<Span> {
  if verdict is :no_coverage(gaps, _, _) { gaps } else { [] }
}

test "a near miss lists all that no meter measured, which is within the allowance" (seed: Int) {
  scene = scene_of(seed)
  sampled =
    scene.meters.flat_map(meter => meter.usable().map(one => meter.true_span(one.start, one.end)))
  for at, verdict in scene.verdicts(fill: none) {
    :near_miss(_, skipped) = verdict else continue
    band = complaint_of(scene.calls[at]).band()
    expect gaps_of(band, sampled + skipped).is_empty()
    expect 100 * micros_in(skipped) <= scene.allowance * micros_in([band])
  }
}

// What a fault leaves unknown: where the log's meter stood, when it stood there, or what it heard.
type Unknown = nothing | sites | dates | levels

table Fault     | unknown: Unknown | from: Str    | to: Str {
  sound         | :nothing         | "time,level" | "time,level"
  no_address    | :sites           | "address,"   | "site,"
  bad_note      | :sites           | "time,level" | "mic,1/2\" wide\ntime,level"
  bad_interval  | :dates           | "interval,"  | "interval,about "
  no_mark       | :dates           | "collected," | "due,"
  long_interval | :levels          | "interval,"  | "interval,99"
  bad_last_row  | :levels          | "END"        | "1970-01-02 00:00:00,oops"
}

// Every log is sound but for its fault.
fn write_faulty(file: Str, meter: Meter, fault: Fault) {
  Fs.write_file(file, "{log_of(meter)}END".replace(fault.from, fault.to).replace("END", ""))
}

fn might_bear_on(meter: Meter, fault: Fault, call: Call) -> Bool {
  match fault.unknown {
    :nothing => false
    :sites => true
    :dates => meter.sites.has(call.site)
    :levels => meter.sites.has(call.site)
      and overlap(meter.true_span(5000, 5400 + meter.gain), complaint_of(call).band())
  }
}

// Whether the log would fail a list that had these calls.
fn is_bad(meter: Meter, fault: Fault, calls: [Call]) -> Bool {
  fault.unknown is :sites or calls.any(call => might_bear_on(meter, fault, call))
}

fn modeled_entry(scene: Scene, faults: [Fault], call: Call) -> Entry {
  var meters = copy scene.meters, awaited = List<Text>()
  for index, edit meter in meters {
    if might_bear_on(meter, faults[index], call) { awaited.push("{index}.csv") }
    if is_bad(meter, faults[index], scene.calls) { meter.sounds = [] }
  }

  verdict = modeled(meters, call, scene.count * 20, scene.allowance)
  if verdict is :matched(_) or awaited.is_empty() { :judged(verdict) } else { :held(awaited) }
}

// Up to four logs, at different sites and times, of which about half have a fault.
fn faulty_scene_of(seed: Int) -> (Scene, List<Fault>) {
  var scene = scene_of(seed), rng = random.new(seed)
  scene.meters += List.filled_by(rng.below(3), _ => lossy_meter(edit rng))
  for edit meter in scene.meters {
    meter.sites = [Site.all[rng.below(3)], Site.all[rng.below(3)]]
    meter.deployed = rng.below(300) - 100
  }

  scene.calls.truncate(rng.below(10))
  faults =
    scene.meters.map(_ => if rng.below(2) == 0 { Fault.sound } else { Fault.all[rng.below(7)] })
  for index, meter in scene.meters { write_faulty("{index}.csv", meter, faults[index]) }
  (scene, faults)
}

fn Scene.report(self) -> Report {
  folder = grants.fake_folder()
  complaints = @calls.map(complaint_of)
  noisematch.check_all_carrying_on(folder.readable, complaints, @count * 20s, limit_at, @allowance)
}

test "carrying on gives the model's entries, and sets aside just the logs that are bad" (
  seed: Int,
) {
  (scene, faults) = faulty_scene_of(seed)
  report = scene.report()
  expect report.entries == scene.calls.map(call => modeled_entry(scene, faults, call))

  var bad = List<Text>()
  for index, meter in scene.meters {
    if is_bad(meter, faults[index], scene.calls) { bad.push("{index}.csv") }
  }

  expect report.set_aside.map(log => log.file) == bad
}

test "those logs give every kind of verdict beside a bad log, and hold for more than one" {
  var entries = List<Entry>()
  for seed in 0..100 {
    Fs.files.retain((name, _) => not name.ends_with(".csv"))
    report = faulty_scene_of(seed).0.report()
    if not report.set_aside.is_empty() { entries += report.entries }
  }

  expect has_every_kind(entries.filter_map(entry => if entry is :judged(verdict) {
    verdict
  } else {
    none
  }))

  expect entries.any(entry => entry is :held([_, _, ..]))
}

// These two don't use the model, but go by the calls that don't carry on.
test "a verdict that a complaint gets alone is its entry, and otherwise it isn't dismissed" (
  seed: Int,
) {
  (scene, _) = faulty_scene_of(seed)
  folder = grants.fake_folder().readable
  for at, entry in scene.report().entries {
    complaint = complaint_of(scene.calls[at])
    alone = noisematch.check(
      folder,
      complaint,
      scene.count * 20s,
      limit_at,
      scene.allowance,
    ) catch BadLog(bad) {
      expect entry is :judged(:matched(_)) or (entry is :held(files) and files[0] == bad.file)
      continue
    }

    expect entry == :judged(alone)
  }
}

test "the logs set aside are those that fail the list in turn, and no match needs them" (
  seed: Int,
) {
  (scene, _) = faulty_scene_of(seed)
  report = scene.report()
  (folder, complaints) = (grants.fake_folder().readable, scene.calls.map(complaint_of))
  var failures = List<BadLog>()
  loop {
    verdicts = noisematch.check_all(
      folder,
      complaints,
      scene.count * 20s,
      limit_at,
      scene.allowance,
    ) catch BadLog(bad) {
      _ = Fs.files.swap_remove(bad.file)
      failures.push(bad)
      continue
    }

    expect report.set_aside == failures
    for at, verdict in verdicts {
      expect (report.entries[at] is :judged(:matched(_))) == (verdict is :matched(_))
      if verdict is :matched(_) { expect report.entries[at] == :judged(verdict) }
    }

    return
  }
}
