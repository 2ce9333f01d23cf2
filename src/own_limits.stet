// A window is held to the highest limit that it touches, so one that is within that needn't clear
// each of its samples. A sample's own limit is the one for the minute that holds its middle.
import ./levels { Level }
import ./limits { Limits }
import ./runs { Run, Window }
import ./spans { Span, include }

// The samples in the band that are in some window, but only in ones that are above their own limit.
pub fn find_uncleared(
  run: Run,
  ordinary: [Window],
  for_periods: [Window],
  limits: Limits,
  band: Span,
) -> List<Span> {
  require are_in_order(ordinary), are_in_order(for_periods)

  var uncleared = List<Span>(), ordinary_sweep = Sweep {}, period_sweep = Sweep {}
  for at in run.count_ended_by(band.start)..run.count_started_before(band.end) {
    sample = run.span_of(at, 1)
    quietest = lower_of(
      ordinary_sweep.quietest_around(sample, ordinary),
      period_sweep.quietest_around(sample, for_periods),
    )

    if quietest is some(level) and level > limits.during(middle_of(sample)) {
      include(edit uncleared, sample)
    }
  }

  uncleared
}

fn are_in_order(windows: [Window]) -> Bool {
  every at in 1..windows.size {
    windows[at - 1].span.start <= windows[at].span.start
      and windows[at - 1].span.end <= windows[at].span.end
  }
}

fn lower_of(one: Level?, other: Level?) -> Level? {
  if one is some(level) { min(level, other else level) } else { other }
}

// The one moment that is halfway through a span.
fn middle_of(span: Span) -> Span {
  middle = span.start + span.length() / 2
  Span { start: middle, end: middle + 1us }
}

// A pass over some windows that are in order. A sample can be in a day's worth of them, which is
// too many to look through for each one.
type Sweep {
  started: Size = 0,              // how many of the windows have started
  rising: Deque<Size> = Deque(),  // those that haven't ended, and are quieter than all later ones
}

// The lowest level of the windows that have a sample. It has to be given the samples in order.
fn Sweep.quietest_around(edit self, sample: Span, windows: [Window]) -> Level? {
  while @started < windows.size and windows[@started].span.start <= sample.start {
    while @rising.last() is some(last) and windows[last].level >= windows[@started].level {
      @rising.pop_back()
    }

    @rising.push_back(@started)
    @started += 1
  }

  while @rising.first() is some(first) and windows[first].span.end < sample.end {
    @rising.pop_front()
  }

  windows[try @rising.first()].level
}
