import ./drift { Correction, SyncMark }
import ./helpers { shown, utc }
import ./losses { LossAllowance }

const start_of_log = "2026-11-01 00:00:00"

// Samples of a second each, from a meter that counted 100 seconds in `actual_span`. They start
// at these milliseconds, or else one after another.
fn samples_of(levels: [Level], actual_span: Duration, starts: [Int] = []) -> Samples {
  clock = Correction.of(
    SyncMark { raw: shown(start_of_log), actual: utc(start_of_log) },
    SyncMark { raw: shown("2026-11-01 00:01:40"), actual: utc(start_of_log) + actual_span },
  )

  offsets = List.filled_by(levels.size, at => starts.get(at) else (at * 1000))
  times = offsets.map(offset => MeterTime(Int(shown(start_of_log)) + offset))
  var samples = Samples(clock, 1000)
  for at, level in levels { samples.push(times[at], level) }
  samples
}

// All of the samples, whatever their breaks, so that it's up to each window to refuse a long one.
fn whole(samples: Samples) -> Run {
  Run { first: 0, end: samples.levels.size, span: samples.span() }
}

fn windows_in(samples: Samples, band: Span, terms: Terms) -> List<Window> {
  ordinary_windows(samples, whole(samples), band, terms)
}

fn seconds(count: Int, allowance: LossAllowance = 0) -> Terms {
  Terms { length: count * 1s, allowance }
}

fn span(from: Duration, to: Duration) -> Span {
  Span { start: utc(start_of_log) + from, end: utc(start_of_log) + to }
}

test "a window starts at every sample, and has corrected times" {
  expect windows_in(samples_of([40, 60, 70, 70, 40], 110s), span(2.5s, 3s), seconds(2)) == [
    Window {
      span: span(1.1s, 3.3s),
      meter_start: shown("2026-11-01 00:00:01"),
      level: 67.40,
      least_level: 67.40,
      lost: 0s,
    },
    Window {
      span: span(2.2s, 4.4s),
      meter_start: shown("2026-11-01 00:00:02"),
      level: 70,
      least_level: 70,
      lost: 0s,
    },
  ]
}

test "a window that only touches the band is left out" {
  log = samples_of([41, 42, 43], 100s)
  expect windows_in(log, span(1s, 2s), seconds(1)).map(window => window.level) == [42]
  expect windows_in(log, span(1s - 1us, 2s + 1us), seconds(1)).map(window => window.level)
    == [41, 42, 43]
}

test "a run that is shorter than a window has none" {
  expect windows_in(samples_of([90, 90], 100s), span(0s, 100s), seconds(3)).is_empty()
}

test "a bang leaves no trace once it has left the window" {
  windows = windows_in(samples_of([200, 20, 20, 20], 100s), span(0s, 4s), seconds(2))
  expect windows.map(window => window.level) == [196.99, 20, 20]
}

type Levels = List<Level> where 1 <= it.size <= 100
type Seconds = Int where -5 <= it <= 30
type Count = Int where 1 <= it <= 6

test "searching finds what a scan would" (
  samples: Levels,
  from: Seconds,
  to: Seconds,
  count: Count,
) {
  log = samples_of(samples, each(50s, 100s, 103s))
  band = span(from * 1s, to * 1s)
  var expected = List<(Span, Level)>()
  for first in 0..=samples.size - count {
    inside = samples[first..first + count]
    level = equivalent_of(inside, inside.sum(sample => energy_of(sample)))
    if log.span_of(first, count).overlaps(band) {
      expected.push((log.span_of(first, count), level))
    }
  }

  expect windows_in(log, band, seconds(count)).map(window => (window.span, window.level))
    == expected
}

// The first sample and the level of a period's window, in a log whose samples take 1.1 seconds.
fn window_between(from: Duration, to: Duration) -> (Int, Level)? {
  log = samples_of([40, 60, 70, 70, 40], 110s)
  window =
    try window_for(log, whole(log), span(from, to), Terms { length: to - from, allowance: 0 })
  ((Int(window.meter_start) - Int(log.starts[0])) / 1000, window.level)
}

test window_between {
  1.1s, 3.3s       => (1, 67.40)
  1.1s + 1us, 3.3s => (2, 70)
  1.1s, 3.3s - 1us => (1, 60)
  1.2s, 3.2s       => none
  0s, 1.1s         => (0, 40)
  -1us, 1.1s       => none
  4.4s, 5.5s       => (4, 40)
  4.4s, 5.5s + 1us => none
}

// Twenty steady samples, of which those from each index in `breaks` on are that much later.
fn broken_log(breaks: [(Int, Int)]) -> Samples {
  starts = List.filled_by(
    20,
    at => at * 1000 + breaks.sum(((from, ms)) => if at >= from { ms } else { 0 }),
  )
  samples_of(List.filled(20, Level(60)), 100s, starts)
}

// The start, lost time and least level of each ten-second window that has the moment 10s.
fn windows_across(breaks: [(Int, Int)], allowance: LossAllowance) -> List<Text> {
  windows_in(broken_log(breaks), span(10s, 10s + 1us), seconds(10, allowance))
    .map(one => "{one.span.start - utc(start_of_log)} {one.lost} {one.least_level}")
}

test "a window can span a break, but can't start or end in one" {
  expect windows_across([(10, 1000)], 10) == List.filled_by(8, at => "{at + 2}s 1s 59.54")
  expect windows_across([(10, 1000)], 9).is_empty()
}

test "the breaks in a window add up" {
  expect windows_across([(8, 1000), (10, 1000)], 10)
    == ["1s 1s 59.54", "9s 1s 59.54", "10s 1s 59.54"]
}

test "a window can't span a break that puts the meter off its beat, unless another puts it back" {
  expect windows_across([(10, 500)], 10).is_empty()
  expect windows_across([(2, 500), (10, 500)], 10) == []
  expect windows_across([(3, 500), (10, 500)], 10) == ["2s 1s 59.54"]
}

// What a period's window has lost, where the second from 5s and the half from 15s are breaks.
fn lost_from(from: Duration, to: Duration, allowance: LossAllowance) -> Duration? {
  log = broken_log([(5, 1000), (14, 500)])
  window_for(log, whole(log), span(from, to), seconds(15, allowance))?.lost
}

test lost_from {
  6s, 15s, 0          => 0s
  6s - 1us, 15s, 10   => 1s
  6s - 1us, 15s, 6    => none
  6s, 15s + 1us, 10   => 500ms
  5.5s, 15.2s, 10     => 1.5s
  5.5s, 15.2s, 9      => none
  0s, 21.5s, 10       => 1.5s
  0s, 21.5s + 1us, 10 => none
  4.5s, 6.5s, 10      => none
}

// The sample at 14s is in no window, since one would have to start in a break or end off the beat.
test "only what a window covers is measured, without its breaks" {
  (log, band) = (broken_log([(5, 1000), (14, 500)]), span(2s, 21s))
  expect measured_by(log, whole(log), windows_in(log, band, seconds(10, 10)), band)
    == [span(2s, 5s), span(6s, 14s)]
}
