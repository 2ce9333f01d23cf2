// A window is held to the highest limit that it touches, so one that is within that needn't clear
// each of its samples. A sample's own limit is the one for the minute that holds its middle.
import ./levels { Level }
import ./limits { Limits, is_above_limits, is_limit_for, is_period, only_the_highest_matters }
import ./losses { Terms }
import ./runs {
  Run, Window, a_period_has_one_window, each_period_window_is_among, each_window_is_among, has_twin,
  samples_are_in_order, window_is_timed,
}
import ./spans { Span, covers, include }

// Whether a moment is in a sample that is too loud to clear a complaint.
pub spec fn is_in_too_loud_sample<E>(
  moment: Moment,
  run: Run,
  terms: Terms,
  address: Str,
  limit_at: fn(Str, Moment) -> Level fails E,
) -> Bool {
  opaque
  any at in 0..run.samples.size {
    run.span_of(at, 1).has(moment)
      and is_too_loud(run.span_of(at, 1), run, terms, address, limit_at)
  }
}

// Whether a sample is in some window, but only in ones that are above its own limit.
spec fn is_too_loud<E>(
  sample: Span,
  run: Run,
  terms: Terms,
  address: Str,
  limit_at: fn(Str, Moment) -> Level fails E,
) -> Bool {
  opaque
  (any window: Window {
    is_of_either_kind(window, run, terms, address, limit_at) and window.span.contains(sample)
  })
    and every window: Window {
      if is_of_either_kind(window, run, terms, address, limit_at) and window.span.contains(sample) {
        is_above_limits(window.level, middle_of(sample), address, limit_at)
      }
    }
}

// Whether it's one of a run's windows, of either kind.
spec fn is_of_either_kind<E>(
  window: Window,
  run: Run,
  terms: Terms,
  address: Str,
  limit_at: fn(Str, Moment) -> Level fails E,
) -> Bool {
  opaque
  run.is_ordinary_window(window, terms) or any period: Span {
    is_period(period, terms.length, address, limit_at)
      and run.is_period_window(window, period, terms)
  }
}

// The samples in the band that are too loud to clear.
pub fn find_too_loud_samples(
  run: Run,
  ordinary: [Window],
  for_periods: [Window],
  limits: Limits,
  band: Span,
) -> List<Span> {
  require are_in_order(ordinary), are_in_order(for_periods)

  claim every moment: Moment {
    if band.has(moment) {
      covers(result, moment) == is_in_too_loud_among(moment, run, ordinary, for_periods, limits)
    }
  }

  var too_loud = List<Span>(), ordinary_sweep = Sweep {}, period_sweep = Sweep {}
  (from, to) = (run.count_ended_by(band.start), run.count_started_before(band.end))
  for at in from..to {
    invariant at >= run.samples.size or ordinary_sweep.is_ready_for(run.span_of(at, 1), ordinary)
    invariant at >= run.samples.size or period_sweep.is_ready_for(run.span_of(at, 1), for_periods)
    invariant every moment: Moment {
      covers(too_loud, moment) == any done in from..at {
        run.span_of(done, 1).has(moment)
          and is_too_loud_among(run.span_of(done, 1), ordinary, for_periods, limits)
      }
    }

    sample = run.span_of(at, 1)
    proof samples_are_in_order(run, at, min(at + 1, run.samples.size - 1))
    quietest = lower_of(
      ordinary_sweep.quietest_around(sample, ordinary),
      period_sweep.quietest_around(sample, for_periods),
    )

    is_above = quietest is some(level) and level > limits.during(middle_of(sample))
    prove is_above == is_too_loud_among(sample, ordinary, for_periods, limits)
    if is_above { include(edit too_loud, sample) }
  }

  too_loud
}

// The same two rules, but for the windows and limits that the code has at hand.
spec fn is_in_too_loud_among(
  moment: Moment,
  run: Run,
  ordinary: [Window],
  for_periods: [Window],
  limits: Limits,
) -> Bool {
  opaque
  any at in 0..run.samples.size {
    run.span_of(at, 1).has(moment)
      and is_too_loud_among(run.span_of(at, 1), ordinary, for_periods, limits)
  }
}

spec fn is_too_loud_among(
  sample: Span,
  ordinary: [Window],
  for_periods: [Window],
  limits: Limits,
) -> Bool {
  opaque
  ((any window in ordinary { window.span.contains(sample) })
      or (any window in for_periods { window.span.contains(sample) }))
    and any limit: Level {
      limits.give(limit, middle_of(sample))
        and (every window in ordinary {
          if window.span.contains(sample) { window.level > limit }
        })
        and (every window in for_periods {
          if window.span.contains(sample) { window.level > limit }
        })
    }
}

fn are_in_order(windows: [Window]) -> Bool {
  every at in 1..windows.size {
    windows[at - 1].span.start <= windows[at].span.start
      and windows[at - 1].span.end <= windows[at].span.end
  }
}

fn lower_of(one: Level?, other: Level?) -> Level? {
  if one is some(level) { min(level, other else level) } else { other }
}

// The one moment that is halfway through a span.
fn middle_of(span: Span) -> Span {
  claim if span.start < span.end {
    0 <= span.start.micros() + span.end.micros() - 2 * result.start.micros() <= 1
      and result.end.micros() == result.start.micros() + 1
  }

  middle = span.start + span.length() / 2
  Span { start: middle, end: middle + 1us }
}

// A pass over some windows that are in order. A sample can be in a day's worth of them, which is
// too many to look through for each one.
type Sweep {
  started: Size = 0,              // how many of the windows have started
  rising: Deque<Size> = Deque(),  // those that haven't ended, and are quieter than all later ones
}

// The lowest level of the windows that have a sample. It has to be given the samples in order.
fn Sweep.quietest_around(edit self, sample: Span, windows: [Window]) -> Level? {
  proved require are_in_order(windows), @is_ready_for(sample, windows)

  claim every later: Span {
    if sample.start <= later.start and sample.end <= later.end { @is_ready_for(later, windows) }
  }

  claim every window in windows {
    if window.span.contains(sample) { result is some(level) and level <= window.level }
  }

  claim if result is some(level) {
    any window in windows { window.span.contains(sample) and window.level == level }
  }

  while @started < windows.size and windows[@started].span.start <= sample.start {
    while @rising.last() is some(last) and windows[last].level >= windows[@started].level {
      invariant is_rising(@rising.items(), @started, windows)
      invariant every at in 0..@started {
        windows[at].level >= windows[@started].level
          or is_outdone(at, @rising.items(), sample, windows)
      }

      @rising.pop_back()
    }

    @rising.push_back(@started)
    @started += 1
  }

  while @rising.first() is some(first) and windows[first].span.end < sample.end {
    invariant @is_ready_for(sample, windows)

    @rising.pop_front()
  }

  prove every at in @started..windows.size { windows[at].span.start > sample.start }

  windows[try @rising.first()].level
}

spec fn Sweep.is_ready_for(self, sample: Span, windows: [Window]) -> Bool {
  @started <= windows.size
    and is_rising(@rising.items(), @started, windows)
    and (every at in 0..@started { windows[at].span.start <= sample.start })
    and every at in 0..@started { is_outdone(at, @rising.items(), sample, windows) }
}

spec fn is_rising(kept: [Size], started: Int, windows: [Window]) -> Bool {
  started <= windows.size and (every at in kept { at < started }) and every later in 0..kept.size {
    every earlier in 0..later { windows[kept[earlier]].level < windows[kept[later]].level }
  }
}

// Whether a window ends too soon for a sample, or one that's kept is no earlier and no louder.
spec fn is_outdone(at: Int, kept: [Size], sample: Span, windows: [Window]) -> Bool {
  0 <= at < windows.size
    and (windows[at].span.end < sample.end or any other in kept {
      at <= other < windows.size and windows[other].level <= windows[at].level
    })
}

// Whether `after` adds to `before` just the samples that are too loud among these ordinary
// windows and the run's windows for these periods.
pub spec fn adds_too_loud(
  before: [Span],
  after: [Span],
  run: Run,
  ordinary: [Window],
  periods: [Span],
  limits: Limits,
  band: Span,
  terms: Terms,
) -> Bool {
  opaque
  any for_periods: List<Window> {
    run.lists_period_windows(for_periods, periods, band, terms)
      and adds_too_loud_among(before, after, run, ordinary, for_periods, limits, band)
  }
}

spec fn adds_too_loud_among(
  before: [Span],
  after: [Span],
  run: Run,
  ordinary: [Window],
  for_periods: [Window],
  limits: Limits,
  band: Span,
) -> Bool {
  opaque
  every moment: Moment {
    if band.has(moment) {
      covers(after, moment)
        == (covers(before, moment)
          or is_in_too_loud_among(moment, run, ordinary, for_periods, limits))
    }
  }
}

// If those are all of a run's windows in the band, and the limits that were `fetched` are the
// lookup's, then the samples that are too loud among them are those that the rule names.
pub proof fn no_other_window_matters<E>(
  before: [Span],
  after: [Span],
  run: Run,
  ordinary: [Window],
  periods: [Span],
  limits: Limits,
  fetched: Span,
  band: Span,
  terms: Terms,
  address: Str,
  limit_at: fn(Str, Moment) -> Level fails E,
) {
  require adds_too_loud(before, after, run, ordinary, periods, limits, band, terms)
  require run.lists_every_ordinary(ordinary, band, terms)
  require every window in ordinary {
    run.is_ordinary_window(window, terms) and fetched.contains(window.span)
  }

  require every period in periods { is_period(period, terms.length, address, limit_at) }
  require every period: Span {
    if is_period(period, terms.length, address, limit_at)
        and period.overlaps(run.span().within(band)) {
      periods.has(period) and fetched.contains(period)
    }
  }

  require limits.are_right_for(fetched, address, limit_at)

  claim every moment: Moment {
    if band.has(moment) {
      covers(after, moment)
        == (covers(before, moment) or is_in_too_loud_sample(moment, run, terms, address, limit_at))
    }
  }

  prove every for_periods: List<Window> {
    if run.lists_period_windows(for_periods, periods, band, terms) {
      every moment: Moment {
        if band.has(moment) {
          is_in_too_loud_among(moment, run, ordinary, for_periods, limits)
            == is_in_too_loud_sample(moment, run, terms, address, limit_at)
        }
      }
    }
  } by {
    prove every window: Window {
      if run.is_ordinary_window(window, terms) and window.span.overlaps(band) {
        has_twin(ordinary, window)
      }
    } by {
      each_window_is_among(run, window, ordinary, band, terms)
    }

    prove every window: Window {
      every period: Span {
        if is_period(period, terms.length, address, limit_at)
            and run.is_period_window(window, period, terms)
            and window.span.overlaps(band) {
          has_twin(for_periods, window)
        }
      }
    } by {
      a_period_has_one_window(run, window, period, terms)
      prove period.overlaps(run.span().within(band)) and periods.has(period)
      each_period_window_is_among(run, window, period, for_periods, periods, band, terms)
    }

    prove every window in for_periods { fetched.contains(window.span) }
    prove every at in 0..run.samples.size {
      if run.span_of(at, 1).overlaps(band) {
        is_too_loud_among(run.span_of(at, 1), ordinary, for_periods, limits)
          == is_too_loud(run.span_of(at, 1), run, terms, address, limit_at)
      }
    } by {
      agree_on_a_sample(
        run.span_of(at, 1),
        run,
        ordinary,
        for_periods,
        limits,
        fetched,
        band,
        terms,
        address,
        limit_at,
      )
    }
  }
}

// A sample can only be too loud in the band if its run has a window there.
pub proof fn it_takes_a_window<E>(
  run: Run,
  band: Span,
  terms: Terms,
  address: Str,
  limit_at: fn(Str, Moment) -> Level fails E,
) {
  require not run.span().overlaps(band)
    or (run.lists_every_ordinary([], band, terms) and run.span().length() < terms.length)

  claim every moment: Moment {
    if band.has(moment) {
      not is_in_too_loud_sample(moment, run, terms, address, limit_at)
    }
  }

  prove every window: Window {
    if run.is_ordinary_window(window, terms) { not window.span.overlaps(band) }
  } by {
    window_is_timed(run, window, terms)
  }

  prove every window: Window {
    every period: Span {
      if is_period(period, terms.length, address, limit_at)
          and run.is_period_window(window, period, terms) {
        not window.span.overlaps(band)
      }
    }
  } by {
    a_period_has_one_window(run, window, period, terms)
  }

  prove every window: Window {
    if is_of_either_kind(window, run, terms, address, limit_at) { not window.span.overlaps(band) }
  }
}

proof fn agree_on_a_sample<E>(
  sample: Span,
  run: Run,
  ordinary: [Window],
  for_periods: [Window],
  limits: Limits,
  fetched: Span,
  band: Span,
  terms: Terms,
  address: Str,
  limit_at: fn(Str, Moment) -> Level fails E,
) {
  require sample.overlaps(band)
  require are_the_windows(ordinary, for_periods, run, band, terms, address, limit_at)
  require limits.are_right_for(fetched, address, limit_at)
  require every window in ordinary { fetched.contains(window.span) }
  require every window in for_periods { fetched.contains(window.span) }

  claim is_too_loud_among(sample, ordinary, for_periods, limits)
    == is_too_loud(sample, run, terms, address, limit_at)

  spec middle = middle_of(sample)
  prove sample.contains(middle) and middle.start < middle.end
  prove every window: Window {
    if is_of_either_kind(window, run, terms, address, limit_at) and window.span.contains(sample) {
      has_twin(ordinary, window) or has_twin(for_periods, window)
    }
  }

  if (any window in ordinary { window.span.contains(sample) })
      or (any window in for_periods { window.span.contains(sample) }) {
    prove limits.give(limits.during(middle), middle)
      and is_limit_for(limits.during(middle), middle, address, limit_at)
    only_the_highest_matters(limits.during(middle), middle, address, limit_at)
  }
}

spec fn are_the_windows<E>(
  ordinary: [Window],
  for_periods: [Window],
  run: Run,
  band: Span,
  terms: Terms,
  address: Str,
  limit_at: fn(Str, Moment) -> Level fails E,
) -> Bool {
  (every window in ordinary { is_of_either_kind(window, run, terms, address, limit_at) })
    and (every window in for_periods { is_of_either_kind(window, run, terms, address, limit_at) })
    and every window: Window {
      if is_of_either_kind(window, run, terms, address, limit_at) and window.span.overlaps(band) {
        has_twin(ordinary, window) or has_twin(for_periods, window)
      }
    }
}
