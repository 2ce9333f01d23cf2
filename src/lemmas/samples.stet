part of samples

pub proof fn samples_are_in_order(samples: Samples, earlier: Int, later: Int) {
  require 0 <= earlier <= later < samples.levels.size

  claim samples.start_of(earlier) <= samples.start_of(later) < samples.end_of(later)
  claim samples.start_of(earlier) < samples.end_of(earlier) <= samples.end_of(later)
  claim earlier == later or samples.end_of(earlier) <= samples.start_of(later)

  // Their raw times are in order, and correction keeps them so.
  corrected_times_increase(samples.clock, samples.starts[earlier], samples.raw_end_of(earlier))
  corrected_times_increase(samples.clock, samples.starts[later], samples.raw_end_of(later))
}

proof fn samples_take_their_time(samples: Samples, first: Int, last: Int) {
  require 0 <= first <= last < samples.levels.size
  decreases last

  claim Int(samples.starts[last]) - Int(samples.starts[first]) >= (last - first) * samples.interval

  if first < last { samples_take_their_time(samples, first, last - 1) }
}

pub proof fn spans_are_inside(samples: Samples, first: Int) {
  require 0 <= first < samples.levels.size

  claim every count in 1..=samples.levels.size - first {
    span = samples.span_of(first, count)
    samples.span().contains(span) and span.start < span.end
  } by {
    samples_are_in_order(samples, 0, first)
    samples_are_in_order(samples, first + count - 1, samples.levels.size - 1)
  }
}

pub proof fn breaks_inside_add_up(samples: Samples, first: Int, count: Int) {
  require 0 <= first < first + count <= samples.levels.size

  claim samples.lost_in(samples.span_of(first, count))
    == samples.lost_between(first, first + count - 1)

  spec last = first + count - 1
  if first < last {
    samples_are_in_order(samples, first, first + 1)
    samples_are_in_order(samples, last - 1, last)
  }

  breaks_add_up(samples, samples.span_of(first, count), first, last)
}

pub proof fn breaks_add_up(samples: Samples, span: Span, first: Int, last: Int) {
  require samples.reaches(span, first, last)

  claim samples.lost_in(span) == samples.lost_between(first, last)

  breaks_add_up_to(samples, span, first, last, samples.levels.size - 1)
}

proof fn breaks_add_up_to(samples: Samples, span: Span, first: Int, last: Int, at: Int) {
  require samples.reaches(span, first, last), 0 <= at < samples.levels.size
  decreases at

  spec done = min(max(at, first), last)
  claim samples.lost_up_to(at, span)
    == Int(samples.starts[done]) - Int(samples.starts[first]) - (done - first) * samples.interval

  if at > 0 {
    breaks_add_up_to(samples, span, first, last, at - 1)
    if at <= first {
      samples_are_in_order(samples, at, first)
    } else if at > last {
      samples_are_in_order(samples, last, at - 1)
    } else {
      samples_are_in_order(samples, first + 1, at)
      samples_are_in_order(samples, at - 1, last - 1)
      if samples.raw_end_of(at - 1) < samples.starts[at] {
        corrected_times_increase(samples.clock, samples.raw_end_of(at - 1), samples.starts[at])
      }
    }
  }
}

// Whether a span starts in or after one sample, but before the next, and ends after the sample
// before another, but not after that one. Then it overlaps just the breaks between the two.
spec fn Samples.reaches(self, span: Span, first: Int, last: Int) -> Bool {
  0 <= first <= last < @levels.size
    and span.start < span.end
    and @start_of(first) <= span.start
    and span.end <= @end_of(last)
    and (first == last or (span.start < @start_of(first + 1) and @end_of(last - 1) < span.end))
}

// A span loses at least any one break that it overlaps.
pub proof fn a_break_counts_in_full(samples: Samples, span: Span, at: Int) {
  require 0 <= at < samples.levels.size - 1, samples.break_after(at).overlaps(span)

  claim samples.lost_in(span)
    >= Int(samples.starts[at + 1]) - Int(samples.starts[at]) - samples.interval

  a_break_counts_up_to(samples, span, at, samples.levels.size - 1)
}

proof fn a_break_counts_up_to(samples: Samples, span: Span, at: Int, last: Int) {
  require 0 <= at < samples.levels.size - 1, 0 <= last < samples.levels.size
  require samples.break_after(at).overlaps(span)
  decreases last

  spec length = Int(samples.starts[at + 1]) - Int(samples.starts[at]) - samples.interval
  claim samples.lost_up_to(last, span) >= if at < last { length } else { 0 }

  if last > 0 { a_break_counts_up_to(samples, span, at, last - 1) }
}
