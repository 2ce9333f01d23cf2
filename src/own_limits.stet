// A window is held to the highest limit that it touches, so one that is within that needn't clear
// each of its samples. A sample's own limit is the one for the minute that holds its middle.
part lemmas/own_limits

import ./levels { Level, samples_have_one_level }
import ./limits { Limits, is_above_limits, is_limit_for, is_period, only_the_highest_matters }
import ./losses { Terms }
import ./runs { Run }
import ./samples { Samples, samples_are_in_order }
import ./spans { Span, covers, include }
import ./windows {
  Window, a_period_has_one_window, a_period_stays_in_its_run, is_made_of, is_ordinary_window,
  is_period_window, lists_every_ordinary, lists_period_windows, window_is_timed,
}

// Whether a moment is in a sample that is too loud to clear a complaint.
pub spec fn is_in_too_loud_sample<E>(
  moment: Moment,
  samples: Samples,
  terms: Terms,
  address: Str,
  limit_at: fn(Str, Moment) -> Level fails E,
) -> Bool {
  opaque
  any at in 0..samples.levels.size {
    samples.span_of(at, 1).has(moment)
      and is_too_loud(samples.span_of(at, 1), samples, terms, address, limit_at)
  }
}

// Whether a sample is in some window, but only in ones that are above its own limit.
spec fn is_too_loud<E>(
  sample: Span,
  samples: Samples,
  terms: Terms,
  address: Str,
  limit_at: fn(Str, Moment) -> Level fails E,
) -> Bool {
  opaque
  (any window: Window {
    is_of_either_kind(window, samples, terms, address, limit_at) and window.span.contains(sample)
  })
    and every window: Window {
      if is_of_either_kind(window, samples, terms, address, limit_at)
          and window.span.contains(sample) {
        is_above_limits(window.level, middle_of(sample), address, limit_at)
      }
    }
}

// Whether it's one of a log's windows, of either kind.
spec fn is_of_either_kind<E>(
  window: Window,
  samples: Samples,
  terms: Terms,
  address: Str,
  limit_at: fn(Str, Moment) -> Level fails E,
) -> Bool {
  opaque
  is_ordinary_window(samples, window, terms) or any period: Span {
    is_period(period, terms.length, address, limit_at)
      and is_period_window(samples, window, period, terms)
  }
}

// The parts of the band where a run's samples are too loud to clear a complaint.
pub fn find_too_loud_samples(
  samples: Samples,
  run: Run,
  ordinary: [Window],
  for_periods: [Window],
  limits: Limits,
  band: Span,
) -> List<Span> {
  require are_in_order(ordinary), are_in_order(for_periods)
  proved require run.is_in(samples)

  claim every moment: Moment {
    covers(result, moment)
      == (run.span.within(band).has(moment)
        and is_in_too_loud_among(moment, samples, ordinary, for_periods, limits))
  }

  var too_loud = List<Span>(), ordinary_sweep = Sweep {}, period_sweep = Sweep {}
  part = run.span.within(band)
  (from, to) = run.find_overlapping(samples, band)
  for at in from..to {
    invariant at >= samples.levels.size
      or ordinary_sweep.is_ready_for(samples.span_of(at, 1), ordinary)
    invariant at >= samples.levels.size
      or period_sweep.is_ready_for(samples.span_of(at, 1), for_periods)
    invariant every moment: Moment {
      covers(too_loud, moment) == any done in from..at {
        part.has(moment)
          and samples.span_of(done, 1).has(moment)
          and is_too_loud_among(samples.span_of(done, 1), ordinary, for_periods, limits)
      }
    }

    sample = samples.span_of(at, 1)
    proof samples_are_in_order(samples, at, min(at + 1, samples.levels.size - 1))
    quietest = lower_of(
      ordinary_sweep.quietest_around(sample, ordinary),
      period_sweep.quietest_around(sample, for_periods),
    )

    is_above = quietest is some(level) and level > limits.during(middle_of(sample))
    prove is_above == is_too_loud_among(sample, ordinary, for_periods, limits)
    if is_above { include(edit too_loud, sample.within(part)) }
  }

  too_loud
}

// The same two rules, but for the windows and limits that the code has at hand.
pub spec fn is_in_too_loud_among(
  moment: Moment,
  samples: Samples,
  ordinary: [Window],
  for_periods: [Window],
  limits: Limits,
) -> Bool {
  opaque
  any at in 0..samples.levels.size {
    samples.span_of(at, 1).has(moment)
      and is_too_loud_among(samples.span_of(at, 1), ordinary, for_periods, limits)
  }
}

spec fn is_too_loud_among(
  sample: Span,
  ordinary: [Window],
  for_periods: [Window],
  limits: Limits,
) -> Bool {
  opaque
  ((any window in ordinary { window.span.contains(sample) })
      or (any window in for_periods { window.span.contains(sample) }))
    and any limit: Level {
      limits.give(limit, middle_of(sample))
        and (every window in ordinary {
          if window.span.contains(sample) { window.level > limit }
        })
        and (every window in for_periods {
          if window.span.contains(sample) { window.level > limit }
        })
    }
}

fn are_in_order(windows: [Window]) -> Bool {
  every at in 1..windows.size {
    windows[at - 1].span.start <= windows[at].span.start
      and windows[at - 1].span.end <= windows[at].span.end
  }
}

fn lower_of(one: Level?, other: Level?) -> Level? {
  if one is some(level) { min(level, other else level) } else { other }
}

// The one moment that is halfway through a span.
fn middle_of(span: Span) -> Span {
  claim if span.start < span.end {
    0 <= span.start.micros() + span.end.micros() - 2 * result.start.micros() <= 1
      and result.end.micros() == result.start.micros() + 1
  }

  middle = span.start + span.length() / 2
  Span { start: middle, end: middle + 1us }
}

// A pass over some windows that are in order. A sample can be in a day's worth of them, which is
// too many to look through for each one.
type Sweep {
  started: Size = 0,              // how many of the windows have started
  rising: Deque<Size> = Deque(),  // those that haven't ended, and are quieter than all later ones
}

// The lowest level of the windows that have a sample. It has to be given the samples in order.
fn Sweep.quietest_around(edit self, sample: Span, windows: [Window]) -> Level? {
  proved require are_in_order(windows), @is_ready_for(sample, windows)

  claim every later: Span {
    if sample.start <= later.start and sample.end <= later.end { @is_ready_for(later, windows) }
  }

  claim every window in windows {
    if window.span.contains(sample) { result is some(level) and level <= window.level }
  }

  claim if result is some(level) {
    any window in windows { window.span.contains(sample) and window.level == level }
  }

  while @started < windows.size and windows[@started].span.start <= sample.start {
    while @rising.last() is some(last) and windows[last].level >= windows[@started].level {
      invariant is_rising(@rising.items(), @started, windows)
      invariant every at in 0..@started {
        windows[at].level >= windows[@started].level
          or is_outdone(at, @rising.items(), sample, windows)
      }

      @rising.pop_back()
    }

    @rising.push_back(@started)
    @started += 1
  }

  while @rising.first() is some(first) and windows[first].span.end < sample.end {
    invariant @is_ready_for(sample, windows)

    @rising.pop_front()
  }

  prove every at in @started..windows.size { windows[at].span.start > sample.start }

  windows[try @rising.first()].level
}

spec fn Sweep.is_ready_for(self, sample: Span, windows: [Window]) -> Bool {
  @started <= windows.size
    and is_rising(@rising.items(), @started, windows)
    and (every at in 0..@started { windows[at].span.start <= sample.start })
    and every at in 0..@started { is_outdone(at, @rising.items(), sample, windows) }
}

spec fn is_rising(kept: [Size], started: Int, windows: [Window]) -> Bool {
  started <= windows.size and (every at in kept { at < started }) and every later in 0..kept.size {
    every earlier in 0..later { windows[kept[earlier]].level < windows[kept[later]].level }
  }
}

// Whether a window ends too soon for a sample, or one that's kept is no earlier and no louder.
spec fn is_outdone(at: Int, kept: [Size], sample: Span, windows: [Window]) -> Bool {
  0 <= at < windows.size
    and (windows[at].span.end < sample.end or any other in kept {
      at <= other < windows.size and windows[other].level <= windows[at].level
    })
}
