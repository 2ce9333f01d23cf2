// A run is some of a log's samples, with no break between them that is longer than a window may
// lose. So every window is made from one run, and with no allowance, a run has no breaks at all.
// Only `join` makes one with longer breaks.
import ./drift { MeterTime, corrected_times_increase }
import ./levels { Level }
import ./samples { Samples, samples_are_in_order }
import ./spans { Span }

pub type Run = Samples

// Whether the runs are from one clock, and each has ended before any later one starts.
pub spec fn are_in_order(runs: [Run]) -> Bool {
  every at, later in runs {
    every earlier in runs[..at] {
      earlier.clock == later.clock and earlier.raw_end() <= later.starts[0]
    }
  }
}

// All of a log's samples as one run.
pub fn join(runs: [Run]) -> Run {
  require not runs.is_empty()
  proved require are_in_order(runs), every run in runs { run.interval == runs[0].interval }

  claim is_join_of(result, runs)

  var starts = List<MeterTime>(), samples = List<Level>()
  size = runs.sum(run => run.levels.size)
  starts.reserve(size)
  samples.reserve(size)
  for at, run in runs {
    invariant every start in starts {
      at > 0 and Int(start) + runs[0].interval <= Int(runs[at - 1].raw_end())
    }

    starts.extend(run.starts)
    samples.extend(run.levels)
  }

  Samples.of(runs[0].clock, runs[0].interval, starts, samples)
}

pub spec fn is_join_of(joined: Run, runs: [Run]) -> Bool {
  opaque
  (every run in runs {
    run.clock == joined.clock and run.interval == joined.interval
  })
    and joined.starts == runs.flat_map(run => run.starts)
    and joined.levels == runs.flat_map(run => run.levels)
}

// The range of the runs that could have a window in the band. A log has a run for every long break,
// so there can be too many to ask each one about each complaint.
pub fn find_near(runs: [Run], band: Span) -> (Int, Int) {
  proved require are_in_order(runs)

  claim 0 <= result.0 <= runs.size, 0 <= result.1 <= runs.size
  claim every at, run in runs { result.0 <= at < result.1 or has_none_in(run, band) }

  from = runs.partition_point(run => run.span().end <= band.start)
  to = runs.partition_point(run => run.span().start < band.end)
  prove every at in 0..from { has_none_in(runs[at], band) } by {
    spans_are_in_order(runs, at, from - 1)
    has_none_beyond_its_span(runs[at], band)
  }

  prove every at in to..runs.size { has_none_in(runs[at], band) } by {
    spans_are_in_order(runs, to, at)
    has_none_beyond_its_span(runs[at], band)
  }

  (from, to)
}

pub spec fn has_none_in(run: Run, band: Span) -> Bool {
  not run.span().overlaps(band) and every first in 0..run.levels.size {
    every count in 1..=run.levels.size - first { not run.span_of(first, count).overlaps(band) }
  }
}

proof fn spans_are_in_order(runs: [Run], earlier: Int, later: Int) {
  require are_in_order(runs), 0 <= earlier <= later < runs.size

  claim runs[earlier].span().start <= runs[later].span().start
  claim runs[earlier].span().end <= runs[later].span().end

  (first, second) = (runs[earlier], runs[later])
  if earlier < later {
    samples_are_in_order(second, 0, second.levels.size - 1)
    if first.raw_end() < second.starts[0] {
      // Correction keeps the order across the gap between them too.
      corrected_times_increase(first.clock, first.raw_end(), second.starts[0])
    }
  }
}

proof fn has_none_beyond_its_span(run: Run, band: Span) {
  require run.span().end <= band.start or band.end <= run.span().start

  claim has_none_in(run, band)
}
