import ./drift { SyncMark }
import ./helpers { shown, utc }

const start_of_run = "2026-11-01 00:00:00"

// Samples of a second each, from a meter that counted 100 seconds in `actual_span`.
fn run_of(take samples: List<Level>, actual_span: Duration) -> Run {
  clock = Correction.of(
    SyncMark { raw: shown(start_of_run), actual: utc(start_of_run) },
    SyncMark { raw: shown("2026-11-01 00:01:40"), actual: utc(start_of_run) + actual_span },
  )

  Run { clock, interval: 1000, start: shown(start_of_run), samples }
}

fn span(from: Duration, to: Duration) -> Span {
  Span { start: utc(start_of_run) + from, end: utc(start_of_run) + to }
}

test "a window starts at every sample, and has corrected times" {
  expect run_of([40, 60, 70, 70, 40], 110s).windows(span(2.5s, 3s), 2) == [
    Window { span: span(1.1s, 3.3s), meter_start: shown("2026-11-01 00:00:01"), level: 67.40 },
    Window { span: span(2.2s, 4.4s), meter_start: shown("2026-11-01 00:00:02"), level: 70 },
  ]
}

test "a window that only touches the band is left out" {
  run = run_of([41, 42, 43], 100s)
  expect run.windows(span(1s, 2s), 1).map(window => window.level) == [42]
  expect run.windows(span(1s - 1us, 2s + 1us), 1).map(window => window.level) == [41, 42, 43]
}

test "a run that is shorter than a window has none" {
  expect run_of([90, 90], 100s).windows(span(0s, 100s), 3).is_empty()
}

type Samples = List<Level> where it.size <= 100
type Seconds = Int where -5 <= it <= 30
type Count = Int where 1 <= it <= 6

test "searching finds what a scan would" (
  samples: Samples,
  from: Seconds,
  to: Seconds,
  count: Count,
) {
  run = run_of(samples, each(50s, 100s, 103s))
  band = span(from * 1s, to * 1s)
  var expected = List<(Span, Level)>()
  for first in 0..=samples.size - count {
    level = sliding_equivalents(samples[first..first + count], count)[0]
    if run.span_of(first, count).overlaps(band) {
      expected.push((run.span_of(first, count), level))
    }
  }

  expect run.windows(band, count).map(window => (window.span, window.level)) == expected
}

// The first sample and the level of a period's window, in a run whose samples take 1.1 seconds.
fn window_between(from: Duration, to: Duration) -> (Int, Level)? {
  run = run_of([40, 60, 70, 70, 40], 110s)
  window = try run.window_for(span(from, to))
  ((Int(window.meter_start) - Int(run.start)) / 1000, window.level)
}

test window_between {
  1.1s, 3.3s       => (1, 67.40)
  1.1s + 1us, 3.3s => (2, 70)
  1.1s, 3.3s - 1us => (1, 60)
  1.2s, 3.2s       => none
  0s, 1.1s         => (0, 40)
  -1us, 1.1s       => none
  4.4s, 5.5s       => (4, 40)
  4.4s, 5.5s + 1us => none
}
