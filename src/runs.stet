// A run is a range of a log's samples, from one break that is longer than a window may lose to the
// next. No window reaches out of its run, so a complaint only needs the runs in its band, and the
// lookup needn't be asked about the time between them.
part lemmas/runs

import ./drift { MeterTime, corrected_times_increase }
import ./losses { Terms }
import ./samples { Samples, a_break_counts_in_full, samples_are_in_order }
import ./spans { Span, covers }

// The samples from index `first` up to `end`, and the true time that they took.
pub data Run { first: Int, end: Int, span: Span }

// All of a log's runs, in order.
pub fn split_into_runs(samples: Samples, terms: Terms) -> List<Run> {
  claim are_the_runs(result, samples, terms)

  most_lost = terms.most_lost().ms()
  var runs = List<Run>(), first = 0
  for last in 0..samples.levels.size {
    invariant 0 <= first <= last and is_boundary(first, samples, terms)
    invariant last < samples.levels.size or first == last
    invariant every run in runs { run.is_of(samples, terms) and run.end <= first }
    invariant every at in 0..first {
      any run in runs { run.first <= at < run.end }
    }

    end = last + 1
    if end == samples.levels.size or samples.lost_between(last, end) > most_lost {
      runs.push(Run { first, end, span: samples.span_of(first, end - first) })
      first = end
    }
  }

  proof spans_are_in_order(runs, samples)
  runs
}

// The range of the runs that overlap the band. A log has a run for every long break, so there can
// be too many to ask each one about each complaint.
pub fn find_near(runs: [Run], band: Span) -> (Int, Int) {
  proved require are_in_order(runs)

  claim 0 <= result.0 <= runs.size, 0 <= result.1 <= runs.size
  claim every at, run in runs { result.0 <= at < result.1 or not run.span.overlaps(band) }

  from = runs.partition_point(run => run.span.end <= band.start)
  to = runs.partition_point(run => run.span.start < band.end)
  (from, to)
}

// How many of the log's samples started before a moment in this run. Only the run is searched.
pub fn Run.count_started_before(self, samples: Samples, moment: Moment) -> Int {
  proved require @is_in(samples), @span.start <= moment <= @span.end

  claim @first <= result <= @end
  claim every at in 0..samples.levels.size { (at < result) == (samples.start_of(at) < moment) }

  count = @first
    + samples.starts[@first..@end].partition_point(start => samples.clock.correct(start) < moment)
  prove every at in 0..count { samples.start_of(at) < moment } by {
    samples_are_in_order(samples, at, count - 1)
    if count == @first { samples_are_in_order(samples, at, @first) }
  }

  prove every at in count..samples.levels.size { samples.start_of(at) >= moment } by {
    samples_are_in_order(samples, count, at)
    if count == @end { samples_are_in_order(samples, @end - 1, at) }
  }

  count
}

// How many of the log's samples had ended by a moment in this run.
pub fn Run.count_ended_by(self, samples: Samples, moment: Moment) -> Int {
  proved require @is_in(samples), @span.start <= moment <= @span.end

  claim @first <= result <= @end
  claim every at in 0..samples.levels.size { (at < result) == (samples.end_of(at) <= moment) }

  count = @first + samples.starts[@first..@end].partition_point(
    start => samples.clock.correct(MeterTime(Int(start) + samples.interval)) <= moment
  )
  prove every at in 0..count { samples.end_of(at) <= moment } by {
    samples_are_in_order(samples, at, count - 1)
    if count == @first { samples_are_in_order(samples, at, @first) }
  }

  prove every at in count..samples.levels.size { samples.end_of(at) > moment } by {
    samples_are_in_order(samples, count, at)
    if count == @end { samples_are_in_order(samples, @end - 1, at) }
  }

  count
}

// The range of this run's samples that overlap the band.
pub fn Run.find_overlapping(self, samples: Samples, band: Span) -> (Int, Int) {
  proved require @is_in(samples)

  claim @first <= result.0 <= @end, @first <= result.1 <= @end
  claim if @span.overlaps(band) {
    every at in 0..samples.levels.size {
      (at < result.0) == (samples.end_of(at) <= @span.within(band).start)
        and (at < result.1) == (samples.start_of(at) < @span.within(band).end)
    }
  } else {
    result.0 == result.1
  }

  if not @span.overlaps(band) { return (@first, @first) }

  Span { start, end } = @span.within(band)
  (@count_ended_by(samples, start), @count_started_before(samples, end))
}

// The true times of this run's breaks that overlap the band, and of any that just touches it.
pub fn Run.breaks_near(self, samples: Samples, band: Span) -> List<Span> {
  proved require @is_in(samples)

  spec part = @span.within(band)
  claim every moment: Moment {
    if part.has(moment) { covers(result, moment) != samples.has_sample_at(moment) }
  }

  (first, end) = @find_overlapping(samples, band)
  (from, to) = (max(first - 1, @first), min(end, @end - 1))
  var breaks = List<Span>()
  for at in from..to {
    invariant every span in breaks {
      any other in 0..samples.levels.size - 1 { span == samples.break_after(other) }
    }

    invariant every done in from..at {
      samples.raw_end_of(done) == samples.starts[done + 1] or breaks.has(samples.break_after(done))
    }

    if samples.raw_end_of(at) < samples.starts[at + 1] { breaks.push(samples.break_after(at)) }
  }

  prove every at in 0..samples.levels.size - 1 {
    if samples.break_after(at).overlaps(part) {
      from <= at < to and breaks.has(samples.break_after(at))
    }
  } by {
    samples_are_in_order(samples, at, at + 1)
  }

  prove every moment: Moment {
    if part.has(moment) and samples.is_in_break(moment) { covers(breaks, moment) }
  }

  prove every moment: Moment {
    if @span.has(moment) { samples.is_in_break(moment) != samples.has_sample_at(moment) }
  } by {
    is_sample_or_break(samples, self, moment)
  }

  breaks
}

// Whether each sample is in one of these runs, and they're in order.
pub spec fn are_the_runs(runs: [Run], samples: Samples, terms: Terms) -> Bool {
  opaque
  (every run in runs { run.is_of(samples, terms) })
    and (every at in 0..samples.levels.size {
      any run in runs { run.first <= at < run.end }
    })
    and are_in_order(runs)
}

pub spec fn are_in_order(runs: [Run]) -> Bool {
  opaque
  every later in 0..runs.size {
    every earlier in 0..later {
      runs[earlier].span.start <= runs[later].span.start
        and runs[earlier].span.end <= runs[later].span.end
    }
  }
}

// Whether it's some of these samples, and only ends where no window could go on.
pub spec fn Run.is_of(self, samples: Samples, terms: Terms) -> Bool {
  @is_in(samples) and is_boundary(@first, samples, terms) and is_boundary(@end, samples, terms)
}

pub spec fn Run.is_in(self, samples: Samples) -> Bool {
  0 <= @first < @end <= samples.levels.size and @span == samples.span_of(@first, @end - @first)
}

// Whether an index is at an end of the log, or follows a break that no window could span.
spec fn is_boundary(at: Int, samples: Samples, terms: Terms) -> Bool {
  at <= 0
    or at >= samples.levels.size
    or not terms.allows(Int(samples.starts[at]) - Int(samples.starts[at - 1]) - samples.interval)
}
