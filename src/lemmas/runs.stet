part of runs

// A span that lost no more than a window may can't reach out of a run, since it would lose all of
// the break at that end.
pub proof fn stays_in_its_run(span: Span, run: Run, samples: Samples, terms: Terms) {
  require run.is_of(samples, terms), run.span.overlaps(span)
  require samples.span().contains(span), terms.allows(samples.lost_in(span))

  claim run.span.contains(span)

  if span.start < run.span.start {
    corrected_times_increase(
      samples.clock,
      samples.raw_end_of(run.first - 1),
      samples.starts[run.first],
    )
    a_break_counts_in_full(samples, span, run.first - 1)
  }

  if span.end > run.span.end {
    corrected_times_increase(
      samples.clock,
      samples.raw_end_of(run.end - 1),
      samples.starts[run.end],
    )
    a_break_counts_in_full(samples, span, run.end - 1)
  }
}

// Each sample is inside the span of one of the runs.
pub proof fn a_sample_has_a_run(at: Int, runs: [Run], samples: Samples, terms: Terms) {
  require are_the_runs(runs, samples, terms), 0 <= at < samples.levels.size

  spec sample = samples.span_of(at, 1)
  claim sample.start < sample.end
  claim any run in runs { run.is_of(samples, terms) and run.span.contains(sample) }

  prove every run in runs {
    if run.first <= at < run.end { run.span.contains(sample) }
  } by {
    samples_are_in_order(samples, run.first, at)
    samples_are_in_order(samples, at, run.end - 1)
  }
}

proof fn spans_are_in_order(runs: [Run], samples: Samples) {
  require every run in runs { run.is_in(samples) }
  require every later in 0..runs.size {
    every earlier in 0..later { runs[earlier].end <= runs[later].first }
  }

  claim are_in_order(runs)
}

proof fn is_sample_or_break(samples: Samples, run: Run, moment: Moment) {
  require run.is_in(samples), run.span.has(moment)

  claim samples.is_in_break(moment) != samples.has_sample_at(moment)

  spec next = run.count_ended_by(samples, moment)
  prove every at in next..samples.levels.size {
    samples.start_of(next) <= samples.start_of(at)
  } by {
    samples_are_in_order(samples, next, at)
  }

  prove every at in 0..next { samples.start_of(at + 1) <= samples.start_of(next) }

  // The moment is in the first sample that ends after it, or else in the break before that one.
  if samples.start_of(next) <= moment {
    prove samples.span_of(next, 1).has(moment)
  } else {
    prove next > 0 and samples.break_after(next - 1).has(moment)
  }
}
