// A run is some samples that follow one another with no gap. A window is a whole number of a run's
// samples, so its level is all measured, and none of it is estimated.
import ./drift { Correction, MeterTime, corrected_times_increase }
import ./levels { Level, is_equivalent, is_within, sliding_equivalents }
import ./spans { Span }

// How long each sample lasts, in milliseconds on the meter's clock.
pub type Interval = Int where it >= 1

// All of a run is between its meter's sync marks.
pub data Run { clock: Correction, interval: Interval, start: MeterTime, samples: List<Level> }
  where clock.covers(start) and samples.size <= (Int(clock.collected.raw) - Int(start)) / interval

pub data Window {
  span: Span,              // in true time
  meter_start: MeterTime,  // the time of its first sample, as the log gives it
  level: Level,
}

// The time on the meter's clock after this many of the run's samples.
pub fn Run.raw_time(self, samples_before: Int) -> MeterTime {
  require 0 <= samples_before <= @samples.size

  claim Int(result) == Int(@start) + samples_before * @interval
  claim @clock.covers(result)

  MeterTime(Int(@start) + samples_before * @interval)
}

fn Run.true_time(self, samples_before: Int) -> Moment { @clock.correct(@raw_time(samples_before)) }

// The true time that `count` samples took, starting with the one at index `first`.
pub fn Run.span_of(self, first: Int, count: Int) -> Span {
  require 0 <= first < first + count <= @samples.size

  claim result.start == @clock.correct(@raw_time(first))
  claim result.end == @clock.correct(@raw_time(first + count))

  Span { start: @true_time(first), end: @true_time(first + count) }
}

// The true time that all of the run took.
pub fn Run.span(self) -> Span {
  Span { start: @true_time(0), end: @true_time(@samples.size) }
}

// Whether the runs are from one clock, and each has ended before any later one starts.
pub spec fn are_in_order(runs: [Run]) -> Bool {
  every at, later in runs {
    every earlier in runs[..at] {
      earlier.clock == later.clock and earlier.raw_time(earlier.samples.size) <= later.start
    }
  }
}

// The range of the runs that could have a window in the band. A log has a run for every gap, so
// there can be too many to ask each one about each complaint.
pub fn find_near(runs: [Run], band: Span) -> (Int, Int) {
  proved require are_in_order(runs)

  claim 0 <= result.0 <= runs.size, 0 <= result.1 <= runs.size
  claim every at, run in runs { result.0 <= at < result.1 or run.has_none_in(band) }

  from = runs.partition_point(run => run.span().end <= band.start)
  to = runs.partition_point(run => run.span().start < band.end)
  prove every at in 0..from { runs[at].has_none_in(band) } by {
    spans_are_in_order(runs, at, from - 1)
    has_none_beyond_its_span(runs[at], band)
  }

  prove every at in to..runs.size { runs[at].has_none_in(band) } by {
    spans_are_in_order(runs, to, at)
    has_none_beyond_its_span(runs[at], band)
  }

  (from, to)
}

pub spec fn Run.has_none_in(self, band: Span) -> Bool {
  not @span().overlaps(band) and every first in 0..@samples.size {
    every count in 1..=@samples.size - first { not @span_of(first, count).overlaps(band) }
  }
}

// Each window of `count` samples that overlaps the band. One starts at every sample, since a noise
// that straddled two back-to-back windows could be under the limit in both.
pub fn Run.windows(self, band: Span, count: Int) -> List<Window> {
  require count >= 1

  claim every window in result { window.span.overlaps(band) and @has_window(window, count) }
  claim every window in result {
    @span().contains(window.span)
      and result[0].span.start <= window.span.start
      and window.span.end <= result[result.size - 1].span.end
  }

  claim every first in 0..=@samples.size - count {
    if @span_of(first, count).overlaps(band) {
      any window in result { @is_window_at(window, first, count) }
    }
  }

  from = max(@count_edges_through(band.start) - count, 0)
  to = min(@count_edges_through(band.end - 1us), @samples.size - count + 1)
  if band.start >= band.end or from >= to { return [] }

  prove every first in from..to {
    @span_of(from, count).start <= @span_of(first, count).start
      and @span_of(first, count).end <= @span_of(to - 1, count).end
  } by {
    edges_are_in_order(self, from, first)
    edges_are_in_order(self, first + count, to - 1 + count)
  }

  prove @span().contains(Span { start: @true_time(from), end: @true_time(to - 1 + count) }) by {
    edges_are_in_order(self, 0, from)
    edges_are_in_order(self, to - 1 + count, @samples.size)
  }

  levels = sliding_equivalents(@samples[from..to + count - 1], count)
  List.filled_by(to - from, at => Window {
    span: @span_of(from + at, count),
    meter_start: @raw_time(from + at),
    level: levels[at],
  })
}

// The window of the samples that lie wholly inside a period. Returns none if there are none, or if
// the run doesn't last from the period's start to its end.
pub fn Run.window_for(self, period: Span) -> Window? {
  require period.start < period.end

  claim (result is not none) == @gives_window_for(period)
  claim if result is some(window) {
    @is_window_for(window, period) and period.contains(window.span)
  }

  if not @span().contains(period) { return none }

  edge = @count_edges_through(period.start) - 1
  first = if @true_time(edge) == period.start { edge } else { edge + 1 }
  count = @count_edges_through(period.end) - 1 - first
  if count < 1 { return none }

  prove @are_inside(first, count, period)
  prove period.contains(@span_of(first, 1))
  prove @gives_window_for(period)
  level = sliding_equivalents(@samples[first..first + count], count)[0]
  window = Window { span: @span_of(first, count), meter_start: @raw_time(first), level }
  prove @is_window_at(window, first, count)
  window
}

// Whether the run has no sample missing in a period, and has one that lies wholly inside it.
pub spec fn Run.gives_window_for(self, period: Span) -> Bool {
  opaque
  @span().contains(period) and any at in 0..@samples.size { period.contains(@span_of(at, 1)) }
}

pub spec fn Run.is_window_for(self, window: Window, period: Span) -> Bool {
  opaque
  @gives_window_for(period) and any first in 0..@samples.size {
    any count in 1..=@samples.size - first {
      @are_inside(first, count, period) and @is_window_at(window, first, count)
    }
  }
}

// Whether the `count` samples from index `first` are just those that lie wholly inside a period.
pub spec fn Run.are_inside(self, first: Int, count: Int, period: Span) -> Bool {
  every at in 0..@samples.size {
    (first <= at < first + count) == period.contains(@span_of(at, 1))
  }
}

pub spec fn Run.has_window(self, window: Window, count: Int) -> Bool {
  any first in 0..=@samples.size - count { @is_window_at(window, first, count) }
}

// Whether a window has the times of the `count` samples from index `first`, and their equivalent
// level, which is neither below the quietest of them nor above the loudest.
pub spec fn Run.is_window_at(self, window: Window, first: Int, count: Int) -> Bool {
  0 <= first < first + count <= @samples.size
    and window.span == @span_of(first, count)
    and window.meter_start == @raw_time(first)
    and is_equivalent(window.level, @samples[first..first + count])
    and is_within(window.level, @samples[first..first + count])
}

// An edge is the start of a sample, or the end of the last. Counts those at or before a moment.
fn Run.count_edges_through(self, moment: Moment) -> Int {
  claim 0 <= result <= @samples.size + 1
  claim every edge in 0..=@samples.size { (edge < result) == (@true_time(edge) <= moment) }

  var low = 0, high = @samples.size + 1
  while low < high {
    invariant 0 <= low <= high <= @samples.size + 1
    invariant low == 0 or @true_time(low - 1) <= moment
    invariant high > @samples.size or @true_time(high) > moment
    decreases high - low

    middle = (low + high) / 2
    if @true_time(middle) <= moment { low = middle + 1 } else { high = middle }
  }

  low
}

proof fn edges_are_in_order(run: Run, earlier: Int, later: Int) {
  require 0 <= earlier <= later <= run.samples.size

  claim run.true_time(earlier) <= run.true_time(later)

  // The edges' raw times are in order, and correction keeps them so.
  if earlier < later {
    corrected_times_increase(run.clock, run.raw_time(earlier), run.raw_time(later))
  }
}

proof fn spans_are_in_order(runs: [Run], earlier: Int, later: Int) {
  require are_in_order(runs), 0 <= earlier <= later < runs.size

  claim runs[earlier].span().start <= runs[later].span().start
  claim runs[earlier].span().end <= runs[later].span().end

  (first, second) = (runs[earlier], runs[later])
  if earlier < later {
    edges_are_in_order(first, 0, first.samples.size)
    edges_are_in_order(second, 0, second.samples.size)
    if first.raw_time(first.samples.size) < second.start {
      // Correction keeps the order across the gap between them too.
      corrected_times_increase(first.clock, first.raw_time(first.samples.size), second.start)
    }
  }
}

proof fn has_none_beyond_its_span(run: Run, band: Span) {
  require run.span().end <= band.start or band.end <= run.span().start

  claim run.has_none_in(band)
}
