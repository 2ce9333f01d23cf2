part of windows

proof fn windows_are_in_order(samples: Samples, earlier: Window, later: Window, terms: Terms) {
  require is_ordinary_window(samples, earlier, terms), is_ordinary_window(samples, later, terms)
  require earlier.meter_start <= later.meter_start

  claim earlier.span.start <= later.span.start and earlier.span.end <= later.span.end
  claim samples.span().contains(later.span)

  spec length = terms.length.micros() / 1000

  // Each starts and ends at the corrected times of its first sample, and of a window's length
  // later.
  window_is_timed(samples, earlier, terms)
  window_is_timed(samples, later, terms)
  if earlier.meter_start < later.meter_start {
    corrected_times_increase(samples.clock, earlier.meter_start, later.meter_start)
    corrected_times_increase(
      samples.clock,
      MeterTime(Int(earlier.meter_start) + length),
      MeterTime(Int(later.meter_start) + length),
    )
  }
}

pub proof fn window_is_timed(samples: Samples, window: Window, terms: Terms) {
  require is_ordinary_window(samples, window, terms)

  spec end = Int(window.meter_start) + terms.length.micros() / 1000
  claim Int(samples.clock.deployed.raw)
    <= Int(window.meter_start)
    <= end
    <= Int(samples.clock.collected.raw)
  claim window.span.start == samples.clock.correct(window.meter_start)
  claim window.span.end == samples.clock.correct(MeterTime(end))
  claim samples.span().contains(window.span)

  prove every first in 0..samples.levels.size {
    every count in 1..=samples.levels.size - first {
      samples.span().contains(samples.span_of(first, count))
    }
  } by {
    spans_are_inside(samples, first)
  }
}

pub proof fn a_period_has_one_window(samples: Samples, window: Window, period: Span, terms: Terms) {
  require is_period_window(samples, window, period, terms)

  claim gives_period_window(samples, period, terms),
    samples.span().contains(period),
    period.contains(window.span)
  claim every other: Window {
    if is_period_window(samples, other, period, terms) {
      other.span == window.span and other.level == window.level
    }
  }

  prove every first in 0..samples.levels.size {
    every count in 1..=samples.levels.size - first {
      if are_inside(samples, first, count, period)
          and is_made_of(samples, window, first, count, period) {
        period.contains(window.span) and every other: Window {
          if is_period_window(samples, other, period, terms) {
            other.span == window.span and other.level == window.level
          }
        }
      }
    }
  } by {
    prove period.contains(samples.span_of(first, 1))
      and period.contains(samples.span_of(first + count - 1, 1))
    prove every low in 0..samples.levels.size {
      every size in 1..=samples.levels.size - low {
        if are_inside(samples, low, size, period) { low == first and size == count }
      }
    } by {
      prove period.contains(samples.span_of(low, 1))
        and period.contains(samples.span_of(low + size - 1, 1))
    }

    prove every other: Window {
      if is_made_of(samples, other, first, count, period) {
        other.span == window.span and other.level == window.level
      }
    } by {
      samples_have_one_level(window.level, other.level, samples.levels[first..first + count])
    }
  }
}
