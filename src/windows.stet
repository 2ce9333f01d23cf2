// What a window is, and then how to find a log's windows. An ordinary one can start at any sample,
// and a period's has the samples that lie wholly inside the period.
part lemmas/windows

import ./drift { MeterTime, corrected_times_increase }
import ./levels {
  Level, energy_of, equivalent_of, is_equivalent, is_least, is_within, least_of,
  nothing_lost_is_the_level, samples_have_one_level, total_energy,
}
import ./losses { Terms }
import ./runs { Run, a_sample_has_a_run, are_the_runs, stays_in_its_run }
import ./samples {
  Samples, breaks_add_up, breaks_inside_add_up, samples_are_in_order, spans_are_inside,
}
import ./spans { Span, covers, gaps_in, include }

pub data Window {
  span: Span,              // in true time
  meter_start: MeterTime,  // the time of its first sample, as the log gives it
  level: Level,            // of the samples that it has
  least_level: Level,      // of those samples, with its lost time as silence
  lost: Duration,          // on the meter's clock
}

pub spec fn is_ordinary_window(samples: Samples, window: Window, terms: Terms) -> Bool {
  opaque
  any first in 0..samples.levels.size {
    any count in 1..=samples.levels.size - first {
      meet_terms(samples, first, count, terms)
        and is_made_of(samples, window, first, count, window.span)
    }
  }
}

// Whether the `count` samples from index `first` take exactly an ordinary window's length, and lost
// little enough of it.
pub spec fn meet_terms(samples: Samples, first: Int, count: Int, terms: Terms) -> Bool {
  opaque
  terms.length.micros() % 1000 == 0
    and take_exactly(samples, first, count, terms.length.micros() / 1000)
    and terms.allows(samples.lost_in(samples.span_of(first, count)))
}

// Whether they take this many milliseconds on the meter's clock, with the breaks between them.
spec fn take_exactly(samples: Samples, first: Int, count: Int, length: Int) -> Bool {
  0 <= first < first + count <= samples.levels.size
    and Int(samples.starts[first + count - 1]) + samples.interval - Int(samples.starts[first])
      == length
}

pub spec fn is_period_window(samples: Samples, window: Window, period: Span, terms: Terms) -> Bool {
  opaque
  gives_period_window(samples, period, terms) and any first in 0..samples.levels.size {
    any count in 1..=samples.levels.size - first {
      are_inside(samples, first, count, period)
        and is_made_of(samples, window, first, count, period)
    }
  }
}

// Whether the log lasts through a period, has a sample wholly inside it, and lost little enough.
pub spec fn gives_period_window(samples: Samples, period: Span, terms: Terms) -> Bool {
  opaque
  (any at in 0..samples.levels.size { period.contains(samples.span_of(at, 1)) })
    and samples.span().contains(period)
    and terms.allows(samples.lost_in(period))
}

// Whether the `count` samples from index `first` are just those that lie wholly inside a period.
pub spec fn are_inside(samples: Samples, first: Int, count: Int, period: Span) -> Bool {
  every at in 0..samples.levels.size {
    (first <= at < first + count) == period.contains(samples.span_of(at, 1))
  }
}

// Whether a window has the times of the `count` samples from index `first`, and their equivalent
// level, which is neither below the quietest of them nor above the loudest. Its lost time is that
// of the breaks that overlap `extent`, and its least level takes that as silence.
pub spec fn is_made_of(
  samples: Samples,
  window: Window,
  first: Int,
  count: Int,
  extent: Span,
) -> Bool {
  opaque
  0 <= first < first + count <= samples.levels.size
    and window.span == samples.span_of(first, count)
    and window.meter_start == samples.starts[first]
    and window.lost.micros() == samples.lost_in(extent) * 1000
    and is_equivalent(window.level, samples.levels[first..first + count])
    and is_within(window.level, samples.levels[first..first + count])
    and is_least(
      window.least_level,
      samples.levels[first..first + count],
      samples.interval,
      samples.lost_in(extent),
    )
}

// A window's terms in milliseconds, worked out once for a pass over many samples.
pub type Gauge { pub readonly terms: Terms, pub readonly length: Int, most_lost: Int }
  claim @length * 1000 == @terms.length.micros()
  claim every lost in 0..=Int.max_value() / 1000 { (lost <= @most_lost) == @terms.allows(lost) }

pub fn Gauge.new(terms: Terms) -> Gauge {
  require terms.length % 1ms == 0s

  claim result.terms == terms, result.length == terms.length.ms()

  Gauge { terms, length: terms.length.ms(), most_lost: terms.most_lost().ms() }
}

// Whether the `count` samples from index `first` make an ordinary window. Stretches are what this
// refuses, so no other code decides it.
pub fn Gauge.admits(self, samples: Samples, first: Int, count: Int) -> Bool {
  proved require 0 <= first < first + count <= samples.levels.size

  claim result == meet_terms(samples, first, count, @terms)

  // A window loses whatever its samples don't fill.
  proof breaks_inside_add_up(samples, first, count)
  Int(samples.starts[first + count - 1]) - Int(samples.starts[first]) == @length - samples.interval
    and @length - count * samples.interval <= @most_lost
}

// Each of a run's ordinary windows that overlaps the band. One is tried at every sample, since a
// noise that straddled two back-to-back windows could be under the limit in both.
pub fn ordinary_windows(samples: Samples, run: Run, band: Span, terms: Terms) -> List<Window> {
  require terms.length % 1ms == 0s
  proved require run.is_of(samples, terms)

  claim every window in result {
    window.span.overlaps(run.span.within(band)) and is_ordinary_window(samples, window, terms)
  }

  claim every window in result {
    run.span.contains(window.span)
      and result[0].span.start <= window.span.start
      and window.span.end <= result[result.size - 1].span.end
  }

  claim lists_every_ordinary(samples, result, run.span.within(band), terms)

  gauge = Gauge(terms)
  length = gauge.length
  (from, to) = find_firsts(samples, run, band, gauge)

  var windows = List<Window>(), end = from, total: i128 = 0
  windows.reserve(to - from)
  for first in from..to {
    invariant first <= end <= run.end and total == total_energy(samples.levels[first..end])
    invariant every window in windows {
      window.span.overlaps(run.span.within(band)) and is_ordinary_window(samples, window, terms)
    }

    invariant every window in windows {
      windows[0].meter_start <= window.meter_start <= windows[windows.size - 1].meter_start
    }

    invariant windows.is_empty()
      or (first > 0 and windows[windows.size - 1].meter_start <= samples.starts[first - 1])
    invariant every done in from..first { has_any_from(samples, done, windows, terms) }

    finish = Int(samples.starts[first]) + length
    while end < run.end and Int(samples.starts[end]) < finish {
      invariant first <= end <= run.end and total == total_energy(samples.levels[first..end])
      invariant end == first or Int(samples.starts[end - 1]) < finish

      total += energy_of(samples.levels[end])
      end += 1
    }

    count = end - first
    if gauge.admits(samples, first, count) {
      prove take_exactly(samples, first, count, length)
      lost = length - count * samples.interval
      proof breaks_inside_add_up(samples, first, count)
      window = window_of(samples, first, count, total, lost, windows.last())
      prove is_made_of(samples, window, first, count, window.span)
      windows.push(window)
    }

    total -= energy_of(samples.levels[first])
  }

  prove every window in windows {
    run.span.contains(window.span)
      and windows[0].span.start <= window.span.start
      and window.span.end <= windows[windows.size - 1].span.end
  } by {
    an_ordinary_window_stays_in_its_run(samples, run, window, terms)
    windows_are_in_order(samples, windows[0], window, terms)
    windows_are_in_order(samples, window, windows[windows.size - 1], terms)
  }

  windows
}

// The range of a run's samples from which an ordinary window would overlap the band.
fn find_firsts(samples: Samples, run: Run, band: Span, gauge: Gauge) -> (Int, Int) {
  proved require run.is_of(samples, gauge.terms)

  spec part = run.span.within(band)
  claim run.first <= result.0 <= result.1 <= run.end
  claim every first in 0..samples.levels.size {
    every count in 1..=samples.levels.size - first {
      if meet_terms(samples, first, count, gauge.terms) {
        samples.span_of(first, count).overlaps(part) == (result.0 <= first < result.1)
          and if result.0 <= first < result.1 { first + count <= run.end }
      }
    }
  }

  prove every first in 0..samples.levels.size {
    every count in 1..=samples.levels.size - first {
      if meet_terms(samples, first, count, gauge.terms) {
        span = samples.span_of(first, count)
        span.start < span.end
          and take_exactly(samples, first, count, gauge.length)
          and span.overlaps(run.span) == (run.first <= first < run.end)
          and if span.overlaps(run.span) { run.span.contains(span) and first + count <= run.end }
      }
    }
  } by {
    its_samples_stay_in_their_run(samples, run, first, count, gauge.terms)
  }

  starts = samples.starts[run.first..run.end]
  if Int(samples.raw_end_of(run.end - 1)) - Int(starts[0]) < gauge.length
      or not run.span.overlaps(band) {
    return (run.first, run.first)
  }

  // A window has to take in a sample that ends after the band's start.
  (reached, to) = run.find_overlapping(samples, band)
  needed = Int(samples.raw_end_of(reached))
  from = run.first + starts.partition_point(start => needed - Int(start) > gauge.length)
  (from, max(from, to))
}

// The window of the samples that lie wholly inside a period. Returns none if there are none, if the
// run doesn't last from the period's start to its end, or if it lost too much there.
pub fn window_for(samples: Samples, run: Run, period: Span, terms: Terms) -> Window? {
  require period.start < period.end
  proved require run.is_in(samples)

  claim (result is not none)
    == (run.span.contains(period) and gives_period_window(samples, period, terms))
  claim if result is some(window) {
    is_period_window(samples, window, period, terms) and period.contains(window.span)
  }

  if not run.span.contains(period) { return none }
  proof spans_are_inside(samples, run.first)

  first = run.count_started_before(samples, period.start)
  end = run.count_ended_by(samples, period.end)
  if first >= end { return none }

  // A break that is only partly in the period still counts, and in full.
  before = if samples.start_of(first) == period.start { first } else { first - 1 }
  after = if samples.end_of(end - 1) == period.end { end - 1 } else { end }
  lost = samples.lost_between(before, after)
  proof samples_are_in_order(samples, max(after - 1, 0), after)
  proof samples_are_in_order(samples, before, min(before + 1, samples.levels.size - 1))
  proof breaks_add_up(samples, period, before, after)
  if lost > terms.most_lost().ms() { return none }

  count = end - first
  prove are_inside(samples, first, count, period)
  prove period.contains(samples.span_of(first, 1))
  total: i128 = samples.levels[first..end].sum(sample => energy_of(sample))
  window_of(samples, first, count, total, lost)
}

// `total` is the samples' energy, and `lost` is in milliseconds. A `similar` window only saves
// time.
fn window_of(
  samples: Samples,
  first: Int,
  count: Int,
  total: i128,
  lost: Int,
  similar: Window? = none,
) -> Window {
  proved require 0 <= first < first + count <= samples.levels.size
  proved require total == total_energy(samples.levels[first..first + count])
  proved require 0 <= lost <= Int(samples.raw_end()) - Int(samples.starts[0])

  claim result.span == samples.span_of(first, count)
  claim every extent: Span {
    if samples.lost_in(extent) == lost { is_made_of(samples, result, first, count, extent) }
  }

  levels = samples.levels[first..first + count]
  level = equivalent_of(levels, total, similar?.level else 0)
  proof nothing_lost_is_the_level(level, levels, samples.interval)
  Window {
    span: samples.span_of(first, count),
    meter_start: samples.starts[first],
    level,
    least_level: if lost == 0 {
      level
    } else {
      least_of(levels, total, samples.interval, lost, similar?.least_level else 0)
    },
    lost: lost * 1ms,
  }
}

// What some of a run's windows cover, without the breaks in them. It only holds for the band.
pub fn measured_by(samples: Samples, run: Run, windows: [Window], band: Span) -> List<Span> {
  proved require run.is_in(samples), every window in windows { run.span.contains(window.span) }

  claim every moment: Moment {
    if band.has(moment) {
      covers(result, moment)
        == (samples.has_sample_at(moment) and any window in windows { window.span.has(moment) })
    }
  }

  var covered = List<Span>()
  for window in windows { include(edit covered, window.span) }
  breaks = run.breaks_near(samples, band)
  if breaks.is_empty() { covered } else { gaps_in(band, gaps_in(band, covered) + breaks) }
}

// Whether each of the log's ordinary windows that overlaps the band is among these.
pub spec fn lists_every_ordinary(
  samples: Samples,
  windows: [Window],
  band: Span,
  terms: Terms,
) -> Bool {
  opaque
  every first in 0..samples.levels.size {
    every count in 1..=samples.levels.size - first {
      if meet_terms(samples, first, count, terms) and samples.span_of(first, count).overlaps(band) {
        any window in windows { is_made_of(samples, window, first, count, window.span) }
      }
    }
  }
}

// Whether the ordinary window from a sample is among these, if there is one.
spec fn has_any_from(samples: Samples, first: Int, windows: [Window], terms: Terms) -> Bool {
  every count in 1..=samples.levels.size - first {
    if meet_terms(samples, first, count, terms) {
      any window in windows { is_made_of(samples, window, first, count, window.span) }
    }
  }
}

// Whether these are just the log's windows for some periods, of those that overlap the band.
pub spec fn lists_period_windows(
  samples: Samples,
  windows: [Window],
  periods: [Span],
  band: Span,
  terms: Terms,
) -> Bool {
  opaque
  (every window in windows {
    window.span.overlaps(band) and any period in periods {
      is_period_window(samples, window, period, terms) and period.contains(window.span)
    }
  })
    and every period in periods {
      if period.overlaps(band) and gives_period_window(samples, period, terms) {
        any window: Window {
          is_period_window(samples, window, period, terms)
            and if window.span.overlaps(band) { windows.has(window) }
        }
      }
    }
}
