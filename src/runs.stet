// A run is some of a log's samples, with no break between them that is longer than a window may
// lose. So every window is made from one run, and with no allowance, a run has no breaks at all.
// Only `join` makes one with longer breaks.
import ./drift { Correction, MeterTime, corrected_times_increase }
import ./levels {
  Level, energy_of, equivalent_of, is_equivalent, is_least, is_within, least_of,
  nothing_lost_is_the_level, samples_have_one_level, total_energy,
}
import ./losses { Terms }
import ./spans { Span, covers, gaps_in, include }

// How long each sample lasts, in milliseconds on the meter's clock.
pub type Interval = Int where it >= 1

pub type Run {
  pub readonly clock: Correction,
  pub readonly interval: Interval,
  pub readonly starts: List<MeterTime>,  // one for each sample
  pub readonly samples: List<Level>,
} where starts.size == samples.size and samples.size >= 1
  claim every start in @starts { is_on_site(start, @interval, @clock) }
  claim every later in 0..@starts.size {
    every earlier in 0..later { Int(@starts[earlier]) + @interval <= Int(@starts[later]) }
  }

// Whether a sample is wholly between its meter's sync marks.
pub fn is_on_site(start: MeterTime, interval: Interval, clock: Correction) -> Bool {
  clock.deployed.raw <= start and interval <= Int(clock.collected.raw) - Int(start)
}

pub data Window {
  span: Span,              // in true time
  meter_start: MeterTime,  // the time of its first sample, as the log gives it
  level: Level,            // of the samples that it has
  least_level: Level,      // of those samples, with its lost time as silence
  lost: Duration,          // on the meter's clock
}

pub fn Run.new(clock: Correction, interval: Interval, start: MeterTime, level: Level) -> Run {
  require is_on_site(start, interval, clock)

  claim result.clock == clock, result.interval == interval
  claim result.starts == [start], result.samples == [level]

  Run { clock, interval, starts: [start], samples: [level] }
}

pub fn Run.push(edit self, start: MeterTime, level: Level) {
  require is_on_site(start, @interval, @clock), @raw_end() <= start

  claim @clock == old @clock, @interval == old @interval
  claim @starts == old @starts + [start], @samples == old @samples + [level]

  @starts.push(start)
  @samples.push(level)
}

// The time on the meter's clock at the end of a sample.
fn Run.raw_end_of(self, at: Int) -> MeterTime {
  require 0 <= at < @samples.size

  claim Int(result) == Int(@starts[at]) + @interval
  claim @clock.covers(result)

  MeterTime(Int(@starts[at]) + @interval)
}

pub fn Run.raw_end(self) -> MeterTime { @raw_end_of(@samples.size - 1) }

fn Run.start_of(self, at: Int) -> Moment { @clock.correct(@starts[at]) }

fn Run.end_of(self, at: Int) -> Moment { @clock.correct(@raw_end_of(at)) }

// The true time that `count` samples took, starting with the one at index `first`.
pub fn Run.span_of(self, first: Int, count: Int) -> Span {
  require 0 <= first < first + count <= @samples.size

  claim result.start == @clock.correct(@starts[first])
  claim result.end == @clock.correct(@raw_end_of(first + count - 1))

  Span { start: @start_of(first), end: @end_of(first + count - 1) }
}

// The true time that all of the run took.
pub fn Run.span(self) -> Span { @span_of(0, @samples.size) }

// Whether the runs are from one clock, and each has ended before any later one starts.
pub spec fn are_in_order(runs: [Run]) -> Bool {
  every at, later in runs {
    every earlier in runs[..at] {
      earlier.clock == later.clock and earlier.raw_end() <= later.starts[0]
    }
  }
}

// All of a log's samples as one run.
pub fn join(runs: [Run]) -> Run {
  require not runs.is_empty()
  proved require are_in_order(runs), every run in runs { run.interval == runs[0].interval }

  claim result.is_join_of(runs)

  var starts = List<MeterTime>(), samples = List<Level>()
  size = runs.sum(run => run.samples.size)
  starts.reserve(size)
  samples.reserve(size)
  for at, run in runs {
    invariant every start in starts {
      at > 0 and Int(start) + runs[0].interval <= Int(runs[at - 1].raw_end())
    }

    starts.extend(run.starts)
    samples.extend(run.samples)
  }

  Run { clock: runs[0].clock, interval: runs[0].interval, starts, samples }
}

pub spec fn Run.is_join_of(self, runs: [Run]) -> Bool {
  opaque
  (every run in runs { run.clock == @clock and run.interval == @interval })
    and @starts == runs.flat_map(run => run.starts)
    and @samples == runs.flat_map(run => run.samples)
}

// The range of the runs that could have a window in the band. A log has a run for every long break,
// so there can be too many to ask each one about each complaint.
pub fn find_near(runs: [Run], band: Span) -> (Int, Int) {
  proved require are_in_order(runs)

  claim 0 <= result.0 <= runs.size, 0 <= result.1 <= runs.size
  claim every at, run in runs { result.0 <= at < result.1 or run.has_none_in(band) }

  from = runs.partition_point(run => run.span().end <= band.start)
  to = runs.partition_point(run => run.span().start < band.end)
  prove every at in 0..from { runs[at].has_none_in(band) } by {
    spans_are_in_order(runs, at, from - 1)
    has_none_beyond_its_span(runs[at], band)
  }

  prove every at in to..runs.size { runs[at].has_none_in(band) } by {
    spans_are_in_order(runs, to, at)
    has_none_beyond_its_span(runs[at], band)
  }

  (from, to)
}

pub spec fn Run.has_none_in(self, band: Span) -> Bool {
  not @span().overlaps(band) and every first in 0..@samples.size {
    every count in 1..=@samples.size - first { not @span_of(first, count).overlaps(band) }
  }
}

// Each ordinary window that overlaps the band. One is tried at every sample, since a noise that
// straddled two back-to-back windows could be under the limit in both.
pub fn Run.windows(self, band: Span, terms: Terms) -> List<Window> {
  require terms.length % 1ms == 0s

  claim every window in result {
    window.span.overlaps(band) and @is_ordinary_window(window, terms)
  }

  claim every window in result {
    @span().contains(window.span)
      and result[0].span.start <= window.span.start
      and window.span.end <= result[result.size - 1].span.end
  }

  claim @lists_every_ordinary(result, band, terms)

  (length, most_lost) = (terms.length.ms(), terms.most_lost().ms())
  prove every lost in 0..=Int.max_value() / 1000 { (lost <= most_lost) == terms.allows(lost) }
  (from, to) = @find_firsts(band, length)

  var windows = List<Window>(), end = from, total: i128 = 0
  windows.reserve(to - from)
  for first in from..to {
    invariant first <= end <= @samples.size and total == total_energy(@samples[first..end])
    invariant end == first or Int(@starts[end - 1]) < Int(@starts[first]) + length
    invariant every window in windows {
      window.span.overlaps(band) and @is_ordinary_window(window, terms)
    }

    invariant every window in windows {
      windows[0].meter_start <= window.meter_start <= windows[windows.size - 1].meter_start
    }

    invariant windows.is_empty()
      or (first > 0 and windows[windows.size - 1].meter_start <= @starts[first - 1])
    invariant every done in from..first { @has_any_from(done, windows, terms) }

    finish = Int(@starts[first]) + length
    while end < @samples.size and Int(@starts[end]) < finish {
      invariant first <= end <= @samples.size and total == total_energy(@samples[first..end])
      invariant end == first or Int(@starts[end - 1]) < finish

      total += energy_of(@samples[end])
      end += 1
    }

    prove end > first
    count = end - first
    prove every other in 1..=@samples.size - first {
      if @take_exactly(first, other, length) { other == count }
    }

    if Int(@raw_end_of(end - 1)) == finish {
      prove @take_exactly(first, count, length)
      lost = @lost_between(first, end - 1)
      proof breaks_inside_add_up(self, first, count)
      prove @meet_terms(first, count, terms) == (lost <= most_lost)
      if lost <= most_lost {
        window = @window_of(first, count, total, lost, windows.last())
        prove @is_made_of(window, first, count, window.span)
        windows.push(window)
      }
    }

    total -= energy_of(@samples[first])
  }

  prove every window in windows {
    @span().contains(window.span)
      and windows[0].span.start <= window.span.start
      and window.span.end <= windows[windows.size - 1].span.end
  } by {
    windows_are_in_order(self, windows[0], window, terms)
    windows_are_in_order(self, window, windows[windows.size - 1], terms)
  }

  windows
}

// Whether each of the run's ordinary windows that overlaps the band is among these.
pub spec fn Run.lists_every_ordinary(self, windows: [Window], band: Span, terms: Terms) -> Bool {
  opaque
  every first in 0..@samples.size {
    every count in 1..=@samples.size - first {
      if @meet_terms(first, count, terms) and @span_of(first, count).overlaps(band) {
        any window in windows { @is_made_of(window, first, count, window.span) }
      }
    }
  }
}

// Whether the ordinary window from a sample is among these, if there is one.
spec fn Run.has_any_from(self, first: Int, windows: [Window], terms: Terms) -> Bool {
  every count in 1..=@samples.size - first {
    if @meet_terms(first, count, terms) {
      any window in windows { @is_made_of(window, first, count, window.span) }
    }
  }
}

// The range of the samples from which a window of `length` milliseconds would overlap the band.
fn Run.find_firsts(self, band: Span, length: Int) -> (Int, Int) {
  claim 0 <= result.0 <= result.1 <= @samples.size
  claim every first in 0..@samples.size {
    every count in 1..=@samples.size - first {
      if @take_exactly(first, count, length) {
        @span_of(first, count).overlaps(band) == (result.0 <= first < result.1)
      }
    }
  }

  prove every first in 0..@samples.size {
    every count in 1..=@samples.size - first {
      @span().contains(@span_of(first, count))
        and @span_of(first, count).start < @span_of(first, count).end
    }
  } by {
    spans_are_inside(self, first)
  }

  if Int(@raw_end()) - Int(@starts[0]) < length or not @span().overlaps(band) { return (0, 0) }

  // A window has to take in a sample that ends after the band's start.
  reached = @count_ended_by(band.start)
  needed = Int(@raw_end_of(reached))
  from = @starts.partition_point(start => needed - Int(start) > length)
  (from, max(from, @count_started_before(band.end)))
}

// The window of the samples that lie wholly inside a period. Returns none if there are none, if the
// run doesn't last from the period's start to its end, or if it lost too much there.
pub fn Run.window_for(self, period: Span, terms: Terms) -> Window? {
  require period.start < period.end

  claim (result is not none) == @gives_period_window(period, terms)
  claim if result is some(window) {
    @is_period_window(window, period, terms) and period.contains(window.span)
  }

  if not @span().contains(period) { return none }

  (first, end) = (@count_started_before(period.start), @count_ended_by(period.end))
  if first >= end { return none }

  // A break that is only partly in the period still counts, and in full.
  before = if @start_of(first) == period.start { first } else { first - 1 }
  after = if @end_of(end - 1) == period.end { end - 1 } else { end }
  lost = @lost_between(before, after)
  proof samples_are_in_order(self, max(after - 1, 0), after)
  proof samples_are_in_order(self, before, min(before + 1, @samples.size - 1))
  proof breaks_add_up(self, period, before, after)
  if lost > terms.most_lost().ms() { return none }

  count = end - first
  prove @are_inside(first, count, period)
  prove period.contains(@span_of(first, 1))
  @window_of(first, count, @samples[first..end].sum(sample => energy_of(sample)), lost)
}

// What some of this run's windows cover, without the breaks in them. It only holds for the band.
pub fn Run.measured_by(self, windows: [Window], band: Span) -> List<Span> {
  proved require every window in windows { @span().contains(window.span) }

  claim every moment: Moment {
    if band.has(moment) {
      covers(result, moment)
        == (@has_sample_at(moment) and any window in windows { window.span.has(moment) })
    }
  }

  var covered = List<Span>()
  for window in windows { include(edit covered, window.span) }
  breaks = @breaks_near(band)
  if breaks.is_empty() { covered } else { gaps_in(band, gaps_in(band, covered) + breaks) }
}

// The true times of the breaks that overlap the band, and of any that just touches it.
fn Run.breaks_near(self, band: Span) -> List<Span> {
  claim every moment: Moment {
    if band.has(moment) and @span().has(moment) { covers(result, moment) != @has_sample_at(moment) }
  }

  from = max(@count_ended_by(band.start) - 1, 0)
  to = min(@count_started_before(band.end), @samples.size - 1)
  var breaks = List<Span>()
  for at in from..to {
    invariant every span in breaks {
      any other in 0..@samples.size - 1 { span == @break_after(other) }
    }

    invariant every done in from..at {
      @raw_end_of(done) == @starts[done + 1] or breaks.has(@break_after(done))
    }

    if @raw_end_of(at) < @starts[at + 1] { breaks.push(@break_after(at)) }
  }

  prove every moment: Moment {
    if covers(breaks, moment) { @is_in_break(moment) }
  }

  prove every at in 0..@samples.size - 1 {
    if @break_after(at).overlaps(band) { from <= at < to and breaks.has(@break_after(at)) }
  }

  prove every moment: Moment {
    if band.has(moment) and @is_in_break(moment) { covers(breaks, moment) }
  }

  prove every moment: Moment {
    if @span().has(moment) { @is_in_break(moment) != @has_sample_at(moment) }
  } by {
    is_sample_or_break(self, moment)
  }

  breaks
}

spec fn Run.is_in_break(self, moment: Moment) -> Bool {
  any at in 0..@samples.size - 1 { @break_after(at).has(moment) }
}

pub spec fn Run.has_sample_at(self, moment: Moment) -> Bool {
  opaque
  any at in 0..@samples.size { @span_of(at, 1).has(moment) }
}

// `total` is the samples' energy, and `lost` is in milliseconds. A `similar` window only saves
// time.
fn Run.window_of(
  self,
  first: Int,
  count: Int,
  total: i128,
  lost: Int,
  similar: Window? = none,
) -> Window {
  proved require 0 <= first < first + count <= @samples.size
  proved require total == total_energy(@samples[first..first + count])
  proved require 0 <= lost <= Int(@raw_end()) - Int(@starts[0])

  claim result.span == @span_of(first, count)
  claim every extent: Span {
    if @lost_in(extent) == lost { @is_made_of(result, first, count, extent) }
  }

  samples = @samples[first..first + count]
  level = equivalent_of(samples, total, similar?.level else 0)
  proof nothing_lost_is_the_level(level, samples, @interval)
  Window {
    span: @span_of(first, count),
    meter_start: @starts[first],
    level,
    least_level: if lost == 0 {
      level
    } else {
      least_of(samples, total, @interval, lost, similar?.least_level else 0)
    },
    lost: lost * 1ms,
  }
}

// The milliseconds of all the breaks between two samples.
fn Run.lost_between(self, first: Int, last: Int) -> Int {
  proved require 0 <= first <= last < @samples.size

  claim result == Int(@starts[last]) - Int(@starts[first]) - (last - first) * @interval
  claim 0 <= result <= Int(@raw_end()) - Int(@starts[0])

  proof samples_take_their_time(self, first, last)
  Int(@starts[last]) - Int(@starts[first]) - (last - first) * @interval
}

// The true time between a sample and the next, which is empty if there's no break.
fn Run.break_after(self, at: Int) -> Span { Span { start: @end_of(at), end: @start_of(at + 1) } }

// The milliseconds of all the breaks that overlap a span, each counted in full.
spec fn Run.lost_in(self, span: Span) -> Int {
  opaque
  @lost_up_to(@samples.size - 1, span)
}

spec fn Run.lost_up_to(self, last: Int, span: Span) -> Int {
  if last <= 0 or last >= @samples.size { return 0 }

  length = Int(@starts[last]) - Int(@starts[last - 1]) - @interval
  @lost_up_to(last - 1, span) + if @break_after(last - 1).overlaps(span) { length } else { 0 }
}

// Whether the run lasts through a period, has a sample wholly inside it, and lost little enough.
pub spec fn Run.gives_period_window(self, period: Span, terms: Terms) -> Bool {
  opaque
  @span().contains(period)
    and terms.allows(@lost_in(period))
    and any at in 0..@samples.size { period.contains(@span_of(at, 1)) }
}

pub spec fn Run.is_period_window(self, window: Window, period: Span, terms: Terms) -> Bool {
  opaque
  @gives_period_window(period, terms) and any first in 0..@samples.size {
    any count in 1..=@samples.size - first {
      @are_inside(first, count, period) and @is_made_of(window, first, count, period)
    }
  }
}

// Whether these are just the run's windows for some periods, of those that overlap the band.
pub spec fn Run.lists_period_windows(
  self,
  windows: [Window],
  periods: [Span],
  band: Span,
  terms: Terms,
) -> Bool {
  opaque
  (every window in windows {
    window.span.overlaps(band) and @span().contains(window.span) and any period in periods {
      @is_period_window(window, period, terms) and period.contains(window.span)
    }
  })
    and every period in periods {
      if @gives_period_window(period, terms) {
        any window: Window {
          @is_period_window(window, period, terms)
            and if window.span.overlaps(band) { windows.has(window) }
        }
      }
    }
}

// Whether the `count` samples from index `first` are just those that lie wholly inside a period.
pub spec fn Run.are_inside(self, first: Int, count: Int, period: Span) -> Bool {
  every at in 0..@samples.size {
    (first <= at < first + count) == period.contains(@span_of(at, 1))
  }
}

// Whether the `count` samples from index `first` take this many milliseconds on the meter's clock,
// with the breaks between them.
spec fn Run.take_exactly(self, first: Int, count: Int, length: Int) -> Bool {
  0 <= first < first + count <= @samples.size
    and Int(@starts[first + count - 1]) + @interval - Int(@starts[first]) == length
}

// Whether they take exactly an ordinary window's length, and lost little enough of it.
pub spec fn Run.meet_terms(self, first: Int, count: Int, terms: Terms) -> Bool {
  opaque
  terms.length.micros() % 1000 == 0
    and @take_exactly(first, count, terms.length.micros() / 1000)
    and terms.allows(@lost_in(@span_of(first, count)))
}

pub spec fn Run.is_ordinary_window(self, window: Window, terms: Terms) -> Bool {
  opaque
  any first in 0..@samples.size {
    any count in 1..=@samples.size - first {
      @meet_terms(first, count, terms) and @is_made_of(window, first, count, window.span)
    }
  }
}

// Whether a window has the times of the `count` samples from index `first`, and their equivalent
// level, which is neither below the quietest of them nor above the loudest. Its lost time is that
// of the breaks that overlap `extent`, and its least level takes that as silence.
pub spec fn Run.is_made_of(self, window: Window, first: Int, count: Int, extent: Span) -> Bool {
  opaque
  0 <= first < first + count <= @samples.size
    and window.span == @span_of(first, count)
    and window.meter_start == @starts[first]
    and window.lost.micros() == @lost_in(extent) * 1000
    and is_equivalent(window.level, @samples[first..first + count])
    and is_within(window.level, @samples[first..first + count])
    and is_least(window.least_level, @samples[first..first + count], @interval, @lost_in(extent))
}

pub fn Run.count_started_before(self, moment: Moment) -> Int {
  claim 0 <= result <= @samples.size
  claim every at in 0..@samples.size { (at < result) == (@start_of(at) < moment) }

  count = @starts.partition_point(start => @clock.correct(start) < moment)
  prove every at in 0..count { @start_of(at) < moment } by {
    samples_are_in_order(self, at, count - 1)
  }

  prove every at in count..@samples.size { @start_of(at) >= moment } by {
    samples_are_in_order(self, count, at)
  }

  count
}

pub fn Run.count_ended_by(self, moment: Moment) -> Int {
  claim 0 <= result <= @samples.size
  claim every at in 0..@samples.size { (at < result) == (@end_of(at) <= moment) }

  count =
    @starts.partition_point(start => @clock.correct(MeterTime(Int(start) + @interval)) <= moment)
  prove every at in 0..count { @end_of(at) <= moment } by {
    samples_are_in_order(self, at, count - 1)
  }

  prove every at in count..@samples.size { @end_of(at) > moment } by {
    samples_are_in_order(self, count, at)
  }

  count
}

pub proof fn samples_are_in_order(run: Run, earlier: Int, later: Int) {
  require 0 <= earlier <= later < run.samples.size

  claim run.start_of(earlier) <= run.start_of(later) < run.end_of(later)
  claim run.start_of(earlier) < run.end_of(earlier) <= run.end_of(later)
  claim earlier == later or run.end_of(earlier) <= run.start_of(later)

  // Their raw times are in order, and correction keeps them so.
  corrected_times_increase(run.clock, run.starts[earlier], run.raw_end_of(earlier))
  corrected_times_increase(run.clock, run.starts[later], run.raw_end_of(later))
}

proof fn samples_take_their_time(run: Run, first: Int, last: Int) {
  require 0 <= first <= last < run.samples.size
  decreases last

  claim Int(run.starts[last]) - Int(run.starts[first]) >= (last - first) * run.interval

  if first < last { samples_take_their_time(run, first, last - 1) }
}

// Whether a span starts in or after one sample, but before the next, and ends after the sample
// before another, but not after that one. Then it overlaps just the breaks between the two.
spec fn Run.reaches(self, span: Span, first: Int, last: Int) -> Bool {
  0 <= first <= last < @samples.size
    and span.start < span.end
    and @start_of(first) <= span.start
    and span.end <= @end_of(last)
    and (first == last or (span.start < @start_of(first + 1) and @end_of(last - 1) < span.end))
}

proof fn spans_are_inside(run: Run, first: Int) {
  require 0 <= first < run.samples.size

  claim every count in 1..=run.samples.size - first {
    span = run.span_of(first, count)
    run.span().contains(span) and span.start < span.end
  } by {
    samples_are_in_order(run, 0, first)
    samples_are_in_order(run, first + count - 1, run.samples.size - 1)
  }
}

proof fn is_sample_or_break(run: Run, moment: Moment) {
  require run.span().has(moment)

  claim run.is_in_break(moment) != run.has_sample_at(moment)

  spec next = run.count_ended_by(moment)
  prove every at in next..run.samples.size { run.start_of(next) <= run.start_of(at) } by {
    samples_are_in_order(run, next, at)
  }

  prove every at in 0..next { run.start_of(at + 1) <= run.start_of(next) } by {
    samples_are_in_order(run, at + 1, next)
  }

  // The moment is in the first sample that ends after it, or else in the break before that one.
  if run.start_of(next) <= moment {
    prove run.span_of(next, 1).has(moment)
  } else {
    prove next > 0 and run.break_after(next - 1).has(moment)
  }
}

proof fn windows_are_in_order(run: Run, earlier: Window, later: Window, terms: Terms) {
  require run.is_ordinary_window(earlier, terms), run.is_ordinary_window(later, terms)
  require earlier.meter_start <= later.meter_start

  claim earlier.span.start <= later.span.start and earlier.span.end <= later.span.end
  claim run.span().contains(later.span)

  spec length = terms.length.micros() / 1000

  // Each starts and ends at the corrected times of its first sample, and of a window's length
  // later.
  window_is_timed(run, earlier, terms)
  window_is_timed(run, later, terms)
  if earlier.meter_start < later.meter_start {
    corrected_times_increase(run.clock, earlier.meter_start, later.meter_start)
    corrected_times_increase(
      run.clock,
      MeterTime(Int(earlier.meter_start) + length),
      MeterTime(Int(later.meter_start) + length),
    )
  }
}

pub proof fn window_is_timed(run: Run, window: Window, terms: Terms) {
  require run.is_ordinary_window(window, terms)

  spec end = Int(window.meter_start) + terms.length.micros() / 1000
  claim Int(run.clock.deployed.raw)
    <= Int(window.meter_start)
    <= end
    <= Int(run.clock.collected.raw)
  claim window.span.start == run.clock.correct(window.meter_start)
  claim window.span.end == run.clock.correct(MeterTime(end))
  claim run.span().contains(window.span)

  prove every first in 0..run.samples.size {
    every count in 1..=run.samples.size - first { run.span().contains(run.span_of(first, count)) }
  } by {
    spans_are_inside(run, first)
  }
}

pub spec fn has_twin(windows: [Window], window: Window) -> Bool {
  any other in windows { other.span == window.span and other.level == window.level }
}

pub proof fn each_window_is_among(
  run: Run,
  window: Window,
  windows: [Window],
  band: Span,
  terms: Terms,
) {
  require run.lists_every_ordinary(windows, band, terms),
    run.is_ordinary_window(window, terms),
    window.span.overlaps(band)

  claim has_twin(windows, window)

  prove every first in 0..run.samples.size {
    every count in 1..=run.samples.size - first {
      every other in windows {
        if run.is_made_of(window, first, count, window.span)
            and run.is_made_of(other, first, count, other.span) {
          other.span == window.span and other.level == window.level
        }
      }
    }
  } by {
    samples_have_one_level(window.level, other.level, run.samples[first..first + count])
  }
}

pub proof fn each_period_window_is_among(
  run: Run,
  window: Window,
  period: Span,
  windows: [Window],
  periods: [Span],
  band: Span,
  terms: Terms,
) {
  require run.lists_period_windows(windows, periods, band, terms), periods.has(period)
  require run.is_period_window(window, period, terms), window.span.overlaps(band)

  claim has_twin(windows, window)

  a_period_has_one_window(run, window, period, terms)
}

pub proof fn a_period_has_one_window(run: Run, window: Window, period: Span, terms: Terms) {
  require run.is_period_window(window, period, terms)

  claim run.gives_period_window(period, terms),
    run.span().contains(period),
    period.contains(window.span)
  claim every other: Window {
    if run.is_period_window(other, period, terms) {
      other.span == window.span and other.level == window.level
    }
  }

  prove every first in 0..run.samples.size {
    every count in 1..=run.samples.size - first {
      if run.are_inside(first, count, period) and run.is_made_of(window, first, count, period) {
        period.contains(window.span) and every other: Window {
          if run.is_period_window(other, period, terms) {
            other.span == window.span and other.level == window.level
          }
        }
      }
    }
  } by {
    prove period.contains(run.span_of(first, 1))
      and period.contains(run.span_of(first + count - 1, 1))
    prove every low in 0..run.samples.size {
      every size in 1..=run.samples.size - low {
        if run.are_inside(low, size, period) { low == first and size == count }
      }
    } by {
      prove period.contains(run.span_of(low, 1)) and period.contains(run.span_of(low + size - 1, 1))
    }

    prove every other: Window {
      if run.is_made_of(other, first, count, period) {
        other.span == window.span and other.level == window.level
      }
    } by {
      samples_have_one_level(window.level, other.level, run.samples[first..first + count])
    }
  }
}

// A window loses whatever its samples don't fill.
pub proof fn windows_lose_the_rest(run: Run, first: Int, count: Int, terms: Terms) {
  require 0 <= first < first + count <= run.samples.size, terms.length.micros() % 1000 == 0

  spec length = terms.length.micros() / 1000
  claim run.meet_terms(first, count, terms)
    == (Int(run.starts[first + count - 1]) + run.interval == Int(run.starts[first]) + length
      and terms.allows(length - count * run.interval))

  breaks_inside_add_up(run, first, count)
}

proof fn breaks_inside_add_up(run: Run, first: Int, count: Int) {
  require 0 <= first < first + count <= run.samples.size

  claim run.lost_in(run.span_of(first, count)) == run.lost_between(first, first + count - 1)

  spec last = first + count - 1
  if first < last {
    samples_are_in_order(run, first, first + 1)
    samples_are_in_order(run, last - 1, last)
  }

  breaks_add_up(run, run.span_of(first, count), first, last)
}

proof fn breaks_add_up(run: Run, span: Span, first: Int, last: Int) {
  require run.reaches(span, first, last)

  claim run.lost_in(span) == run.lost_between(first, last)

  breaks_add_up_to(run, span, first, last, run.samples.size - 1)
}

proof fn breaks_add_up_to(run: Run, span: Span, first: Int, last: Int, at: Int) {
  require run.reaches(span, first, last), 0 <= at < run.samples.size
  decreases at

  spec done = min(max(at, first), last)
  claim run.lost_up_to(at, span)
    == Int(run.starts[done]) - Int(run.starts[first]) - (done - first) * run.interval

  if at > 0 {
    breaks_add_up_to(run, span, first, last, at - 1)
    if at <= first {
      samples_are_in_order(run, at, first)
    } else if at > last {
      samples_are_in_order(run, last, at - 1)
    } else {
      samples_are_in_order(run, first + 1, at)
      samples_are_in_order(run, at - 1, last - 1)
      if run.raw_end_of(at - 1) < run.starts[at] {
        corrected_times_increase(run.clock, run.raw_end_of(at - 1), run.starts[at])
      }
    }
  }
}

proof fn spans_are_in_order(runs: [Run], earlier: Int, later: Int) {
  require are_in_order(runs), 0 <= earlier <= later < runs.size

  claim runs[earlier].span().start <= runs[later].span().start
  claim runs[earlier].span().end <= runs[later].span().end

  (first, second) = (runs[earlier], runs[later])
  if earlier < later {
    samples_are_in_order(second, 0, second.samples.size - 1)
    if first.raw_end() < second.starts[0] {
      // Correction keeps the order across the gap between them too.
      corrected_times_increase(first.clock, first.raw_end(), second.starts[0])
    }
  }
}

proof fn has_none_beyond_its_span(run: Run, band: Span) {
  require run.span().end <= band.start or band.end <= run.span().start

  claim run.has_none_in(band)
}
