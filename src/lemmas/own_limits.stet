part of own_limits

// If these are all of a log's windows in the band, and the limits that were `fetched` are the
// lookup's, then the samples that are too loud among them are those that the rule names.
pub proof fn no_other_window_matters<E>(
  samples: Samples,
  ordinary: [Window],
  for_periods: [Window],
  periods: [Span],
  limits: Limits,
  fetched: Span,
  band: Span,
  terms: Terms,
  address: Str,
  limit_at: fn(Str, Moment) -> Level fails E,
) {
  require lists_every_ordinary(samples, ordinary, band, terms)
  require lists_period_windows(samples, for_periods, periods, band, terms)
  require every window in ordinary {
    is_ordinary_window(samples, window, terms) and fetched.contains(window.span)
  }

  require every period in periods { is_period(period, terms.length, address, limit_at) }
  require every period: Span {
    if is_period(period, terms.length, address, limit_at) and period.overlaps(band) {
      periods.has(period) and fetched.contains(period)
    }
  }

  require limits.are_right_for(fetched, address, limit_at)

  claim every moment: Moment {
    if band.has(moment) {
      is_in_too_loud_among(moment, samples, ordinary, for_periods, limits)
        == is_in_too_loud_sample(moment, samples, terms, address, limit_at)
    }
  }

  prove every window: Window {
    if is_ordinary_window(samples, window, terms) and window.span.overlaps(band) {
      has_twin(ordinary, window)
    }
  } by {
    each_window_is_among(samples, window, ordinary, band, terms)
  }

  prove every window: Window {
    every period: Span {
      if is_period(period, terms.length, address, limit_at)
          and is_period_window(samples, window, period, terms)
          and window.span.overlaps(band) {
        has_twin(for_periods, window)
      }
    }
  } by {
    a_period_has_one_window(samples, window, period, terms)
    each_period_window_is_among(samples, window, period, for_periods, periods, band, terms)
  }

  prove every at in 0..samples.levels.size {
    if samples.span_of(at, 1).overlaps(band) {
      is_too_loud_among(samples.span_of(at, 1), ordinary, for_periods, limits)
        == is_too_loud(samples.span_of(at, 1), samples, terms, address, limit_at)
    }
  } by {
    agree_on_a_sample(
      samples.span_of(at, 1),
      samples,
      ordinary,
      for_periods,
      limits,
      fetched,
      band,
      terms,
      address,
      limit_at,
    )
  }
}

// A sample can only be too loud in the band if its run has a window there.
pub proof fn it_takes_a_window<E>(
  samples: Samples,
  run: Run,
  band: Span,
  terms: Terms,
  address: Str,
  limit_at: fn(Str, Moment) -> Level fails E,
) {
  require run.is_of(samples, terms), run.span.length() < terms.length
  require lists_every_ordinary(samples, [], run.span.within(band), terms)

  spec part = run.span.within(band)
  claim every moment: Moment {
    if part.has(moment) {
      not is_in_too_loud_sample(moment, samples, terms, address, limit_at)
    }
  }

  a_period_stays_in_its_run(samples, run, terms)
  prove every window: Window {
    if is_ordinary_window(samples, window, terms) { not window.span.overlaps(part) }
  }

  prove every window: Window {
    every period: Span {
      if is_period(period, terms.length, address, limit_at)
          and is_period_window(samples, window, period, terms) {
        not window.span.overlaps(part)
      }
    }
  } by {
    a_period_has_one_window(samples, window, period, terms)
  }

  prove every window: Window {
    if is_of_either_kind(window, samples, terms, address, limit_at) {
      not window.span.overlaps(part)
    }
  }
}

proof fn agree_on_a_sample<E>(
  sample: Span,
  samples: Samples,
  ordinary: [Window],
  for_periods: [Window],
  limits: Limits,
  fetched: Span,
  band: Span,
  terms: Terms,
  address: Str,
  limit_at: fn(Str, Moment) -> Level fails E,
) {
  require sample.overlaps(band)
  require are_the_windows(ordinary, for_periods, samples, band, terms, address, limit_at)
  require limits.are_right_for(fetched, address, limit_at)
  require every window in ordinary { fetched.contains(window.span) }
  require every window in for_periods { fetched.contains(window.span) }

  claim is_too_loud_among(sample, ordinary, for_periods, limits)
    == is_too_loud(sample, samples, terms, address, limit_at)

  spec middle = middle_of(sample)
  prove sample.contains(middle) and middle.start < middle.end
  prove every window: Window {
    if is_of_either_kind(window, samples, terms, address, limit_at)
        and window.span.contains(sample) {
      has_twin(ordinary, window) or has_twin(for_periods, window)
    }
  }

  if (any window in ordinary { window.span.contains(sample) })
      or (any window in for_periods { window.span.contains(sample) }) {
    prove limits.give(limits.during(middle), middle)
      and is_limit_for(limits.during(middle), middle, address, limit_at)
    only_the_highest_matters(limits.during(middle), middle, address, limit_at)
  }
}

spec fn are_the_windows<E>(
  ordinary: [Window],
  for_periods: [Window],
  samples: Samples,
  band: Span,
  terms: Terms,
  address: Str,
  limit_at: fn(Str, Moment) -> Level fails E,
) -> Bool {
  (every window in ordinary { is_of_either_kind(window, samples, terms, address, limit_at) })
    and (every window in for_periods {
      is_of_either_kind(window, samples, terms, address, limit_at)
    })
    and every window: Window {
      if is_of_either_kind(window, samples, terms, address, limit_at)
          and window.span.overlaps(band) {
        has_twin(ordinary, window) or has_twin(for_periods, window)
      }
    }
}

// Whether one of the windows has this one's span and level, which is all that a sample is judged
// by.
spec fn has_twin(windows: [Window], window: Window) -> Bool {
  any other in windows { other.span == window.span and other.level == window.level }
}

// The code's list has a twin of any ordinary window in the band, as its samples have only one
// level.
proof fn each_window_is_among(
  samples: Samples,
  window: Window,
  windows: [Window],
  band: Span,
  terms: Terms,
) {
  require lists_every_ordinary(samples, windows, band, terms),
    is_ordinary_window(samples, window, terms),
    window.span.overlaps(band)

  claim has_twin(windows, window)

  prove every first in 0..samples.levels.size {
    every count in 1..=samples.levels.size - first {
      every other in windows {
        if is_made_of(samples, window, first, count, window.span)
            and is_made_of(samples, other, first, count, other.span) {
          other.span == window.span and other.level == window.level
        }
      }
    }
  } by {
    samples_have_one_level(window.level, other.level, samples.levels[first..first + count])
  }
}

// The same goes for a period's window.
proof fn each_period_window_is_among(
  samples: Samples,
  window: Window,
  period: Span,
  windows: [Window],
  periods: [Span],
  band: Span,
  terms: Terms,
) {
  require lists_period_windows(samples, windows, periods, band, terms), periods.has(period)
  require is_period_window(samples, window, period, terms), window.span.overlaps(band)

  claim has_twin(windows, window)

  a_period_has_one_window(samples, window, period, terms)
}
