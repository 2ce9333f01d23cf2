part of windows

proof fn windows_are_in_order(samples: Samples, earlier: Window, later: Window, terms: Terms) {
  require is_ordinary_window(samples, earlier, terms), is_ordinary_window(samples, later, terms)
  require earlier.meter_start <= later.meter_start

  claim earlier.span.start <= later.span.start and earlier.span.end <= later.span.end
  claim samples.span().contains(later.span)

  spec length = terms.length.micros() / 1000

  // Each starts and ends at the corrected times of its first sample, and of a window's length
  // later.
  window_is_timed(samples, earlier, terms)
  window_is_timed(samples, later, terms)
  if earlier.meter_start < later.meter_start {
    corrected_times_increase(samples.clock, earlier.meter_start, later.meter_start)
    corrected_times_increase(
      samples.clock,
      MeterTime(Int(earlier.meter_start) + length),
      MeterTime(Int(later.meter_start) + length),
    )
  }
}

pub proof fn window_is_timed(samples: Samples, window: Window, terms: Terms) {
  require is_ordinary_window(samples, window, terms)

  spec end = Int(window.meter_start) + terms.length.micros() / 1000
  claim Int(samples.clock.deployed.raw)
    <= Int(window.meter_start)
    <= end
    <= Int(samples.clock.collected.raw)
  claim window.span.start == samples.clock.correct(window.meter_start)
  claim window.span.end == samples.clock.correct(MeterTime(end))
  claim samples.span().contains(window.span)

  prove every first in 0..samples.levels.size {
    every count in 1..=samples.levels.size - first {
      samples.span().contains(samples.span_of(first, count))
    }
  } by {
    spans_are_inside(samples, first)
  }
}

pub proof fn a_period_has_one_window(samples: Samples, window: Window, period: Span, terms: Terms) {
  require is_period_window(samples, window, period, terms)

  claim gives_period_window(samples, period, terms),
    samples.span().contains(period),
    period.contains(window.span)
  claim every other: Window {
    if is_period_window(samples, other, period, terms) {
      other.span == window.span and other.level == window.level
    }
  }

  prove every first in 0..samples.levels.size {
    every count in 1..=samples.levels.size - first {
      if are_inside(samples, first, count, period)
          and is_made_of(samples, window, first, count, period) {
        period.contains(window.span) and every other: Window {
          if is_period_window(samples, other, period, terms) {
            other.span == window.span and other.level == window.level
          }
        }
      }
    }
  } by {
    prove period.contains(samples.span_of(first, 1))
      and period.contains(samples.span_of(first + count - 1, 1))
    prove every low in 0..samples.levels.size {
      every size in 1..=samples.levels.size - low {
        if are_inside(samples, low, size, period) { low == first and size == count }
      }
    } by {
      prove period.contains(samples.span_of(low, 1))
        and period.contains(samples.span_of(low + size - 1, 1))
    }

    prove every other: Window {
      if is_made_of(samples, other, first, count, period) {
        other.span == window.span and other.level == window.level
      }
    } by {
      samples_have_one_level(window.level, other.level, samples.levels[first..first + count])
    }
  }
}

proof fn its_samples_stay_in_their_run(
  samples: Samples,
  run: Run,
  first: Int,
  count: Int,
  terms: Terms,
) {
  require run.is_of(samples, terms), meet_terms(samples, first, count, terms)

  spec span = samples.span_of(first, count)
  claim span.start < span.end, span.overlaps(run.span) == (run.first <= first < run.end)
  claim if span.overlaps(run.span) { run.span.contains(span) and first + count <= run.end }

  spec last = first + count - 1
  spans_are_inside(samples, first)
  samples_are_in_order(samples, min(first, run.first), max(first, run.first))
  samples_are_in_order(samples, min(last, run.end - 1), max(last, run.end - 1))
  if span.overlaps(run.span) { stays_in_its_run(span, run, samples, terms) }
}

pub proof fn an_ordinary_window_stays_in_its_run(
  samples: Samples,
  run: Run,
  window: Window,
  terms: Terms,
) {
  require run.is_of(samples, terms), is_ordinary_window(samples, window, terms)
  require window.span.overlaps(run.span)

  claim run.span.contains(window.span)

  window_is_timed(samples, window, terms)
  stays_in_its_run(window.span, run, samples, terms)
}

// If a log gives a window for a period, any run that overlaps the period has all of it.
pub proof fn a_period_stays_in_its_run(samples: Samples, run: Run, terms: Terms) {
  require run.is_of(samples, terms)

  claim every period: Span {
    if gives_period_window(samples, period, terms) and period.overlaps(run.span) {
      run.span.contains(period)
    }
  } by {
    stays_in_its_run(period, run, samples, terms)
  }
}

// So the runs between them have every sample, every ordinary window and every period with a window.
pub proof fn the_runs_have_it_all(samples: Samples, runs: [Run], terms: Terms) {
  require are_the_runs(runs, samples, terms)

  claim every first in 0..samples.levels.size {
    every count in 1..=samples.levels.size - first {
      if meet_terms(samples, first, count, terms) {
        any run in runs { run.span.contains(samples.span_of(first, count)) }
      }
    }
  } by {
    prove every run in runs {
      if run.first <= first < run.end { run.span.contains(samples.span_of(first, count)) }
    } by {
      its_samples_stay_in_their_run(samples, run, first, count, terms)
    }
  }

  claim every period: Span {
    if gives_period_window(samples, period, terms) {
      any run in runs { run.span.contains(period) }
    }
  } by {
    prove every at in 0..samples.levels.size {
      if period.contains(samples.span_of(at, 1)) {
        any run in runs { run.is_of(samples, terms) and run.span.overlaps(period) }
      }
    } by {
      a_sample_has_a_run(at, runs, samples, terms)
    }
  }

  claim every at in 0..samples.levels.size {
    any run in runs { run.span.contains(samples.span_of(at, 1)) }
  } by {
    a_sample_has_a_run(at, runs, samples, terms)
  }
}
