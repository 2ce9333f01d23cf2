// A log's usable samples, in order, and the breaks between them.
part lemmas/samples

import ./drift { Correction, MeterTime, corrected_times_increase }
import ./levels { Level }
import ./spans { Span }

// How long each sample lasts, in milliseconds on the meter's clock.
pub type Interval = Int where it >= 1

pub type Samples {
  pub readonly clock: Correction,
  pub readonly interval: Interval,
  pub readonly starts: List<MeterTime>,  // one for each sample
  pub readonly levels: List<Level>,
} where starts.size == levels.size
  claim every start in @starts { is_on_site(start, @interval, @clock) }
  claim every later in 0..@starts.size {
    every earlier in 0..later { Int(@starts[earlier]) + @interval <= Int(@starts[later]) }
  }

// Whether a sample is wholly between its meter's sync marks.
pub fn is_on_site(start: MeterTime, interval: Interval, clock: Correction) -> Bool {
  clock.deployed.raw <= start and interval <= Int(clock.collected.raw) - Int(start)
}

pub fn Samples.new(clock: Correction, interval: Interval) -> Samples {
  claim result.clock == clock, result.interval == interval
  claim result.starts.is_empty(), result.levels.is_empty()

  Samples { clock, interval, starts: [], levels: [] }
}

pub fn Samples.push(edit self, start: MeterTime, level: Level) {
  require is_on_site(start, @interval, @clock), @levels.is_empty() or @raw_end() <= start

  claim @clock == old @clock, @interval == old @interval
  claim @starts == old @starts + [start], @levels == old @levels + [level]

  @starts.push(start)
  @levels.push(level)
}

// The time on the meter's clock at the end of a sample.
pub fn Samples.raw_end_of(self, at: Int) -> MeterTime {
  require 0 <= at < @levels.size

  claim Int(result) == Int(@starts[at]) + @interval
  claim @clock.covers(result)

  MeterTime(Int(@starts[at]) + @interval)
}

pub fn Samples.raw_end(self) -> MeterTime {
  require not @levels.is_empty()

  @raw_end_of(@levels.size - 1)
}

pub fn Samples.start_of(self, at: Int) -> Moment { @clock.correct(@starts[at]) }

pub fn Samples.end_of(self, at: Int) -> Moment { @clock.correct(@raw_end_of(at)) }

// The true time that `count` samples took, starting with the one at index `first`.
pub fn Samples.span_of(self, first: Int, count: Int) -> Span {
  require 0 <= first < first + count <= @levels.size

  claim result.start == @clock.correct(@starts[first])
  claim result.end == @clock.correct(@raw_end_of(first + count - 1))

  Span { start: @start_of(first), end: @end_of(first + count - 1) }
}

// The true time that all of them took.
pub fn Samples.span(self) -> Span {
  require not @levels.is_empty()

  @span_of(0, @levels.size)
}

// The milliseconds of all the breaks between two samples.
pub fn Samples.lost_between(self, first: Int, last: Int) -> Int {
  proved require 0 <= first <= last < @levels.size

  claim result == Int(@starts[last]) - Int(@starts[first]) - (last - first) * @interval
  claim 0 <= result <= Int(@raw_end()) - Int(@starts[0])

  proof samples_take_their_time(self, first, last)
  Int(@starts[last]) - Int(@starts[first]) - (last - first) * @interval
}

// The true time between a sample and the next, which is empty if there's no break.
pub fn Samples.break_after(self, at: Int) -> Span {
  Span { start: @end_of(at), end: @start_of(at + 1) }
}

pub spec fn Samples.has_sample_at(self, moment: Moment) -> Bool {
  opaque
  any at in 0..@levels.size { @span_of(at, 1).has(moment) }
}

pub spec fn Samples.is_in_break(self, moment: Moment) -> Bool {
  any at in 0..@levels.size - 1 { @break_after(at).has(moment) }
}

// The milliseconds of all the breaks that overlap a span, each counted in full.
pub spec fn Samples.lost_in(self, span: Span) -> Int {
  opaque
  @lost_up_to(@levels.size - 1, span)
}

spec fn Samples.lost_up_to(self, last: Int, span: Span) -> Int {
  if last <= 0 or last >= @levels.size { return 0 }

  length = Int(@starts[last]) - Int(@starts[last - 1]) - @interval
  @lost_up_to(last - 1, span) + if @break_after(last - 1).overlaps(span) { length } else { 0 }
}
