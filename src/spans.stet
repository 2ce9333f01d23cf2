// Spans of true time.

// The moments from `start` up to, but not including, `end`.
pub data Span { start: Moment, end: Moment }

pub Span is Shown {
  fn text(self) -> Text { "{@start} to {@end}" }
}

pub spec fn Span.has(self, moment: Moment) -> Bool { @start <= moment < @end }

// Spans that only touch don't overlap.
pub fn Span.overlaps(self, other: Span) -> Bool {
  claim result == any moment: Moment { @has(moment) and other.has(moment) }

  max(@start, other.start) < min(@end, other.end)
}

pub fn Span.length(self) -> Duration {
  claim result.micros() == @end.micros() - @start.micros()

  @end - @start
}

pub fn Span.contains(self, other: Span) -> Bool {
  claim if other.start < other.end { result == (@has(other.start) and @has(other.end - 1us)) }

  @start <= other.start and other.end <= @end
}

// The part that both spans have.
pub fn Span.within(self, other: Span) -> Span {
  claim every moment: Moment { result.has(moment) == (@has(moment) and other.has(moment)) }

  Span { start: max(@start, other.start), end: min(@end, other.end) }
}

pub spec fn covers(spans: [Span], moment: Moment) -> Bool {
  any span in spans { span.has(moment) }
}

// Whether the spans are in order, and none is empty or touches another.
pub spec fn are_apart(spans: [Span]) -> Bool {
  (every span in spans { span.start < span.end })
    and every at in 1..spans.size { spans[at - 1].end < spans[at].start }
}

pub spec fn total_micros(spans: [Span]) -> Int {
  spans.sum(span => span.end.micros() - span.start.micros())
}

// Adds a span to a list, by lengthening the last one if it can. That keeps a run's windows to one
// entry, however many there are.
pub fn include(edit spans: List<Span>, span: Span) {
  claim every moment: Moment {
    covers(spans, moment) == (covers(old spans, moment) or span.has(moment))
  }

  if edit spans.last() is some(last) and last.start <= span.start <= last.end {
    last.end = max(last.end, span.end)
  } else {
    spans.push(span)
  }
}

// The parts of `whole` that none of the spans cover, earliest first.
pub fn gaps_in(whole: Span, spans: [Span]) -> List<Span> {
  claim are_apart(result)
  claim every moment: Moment {
    covers(result, moment) == (whole.has(moment) and not covers(spans, moment))
  }

  sorted = spans.filter(span => span.overlaps(whole)).sorted_by(span => span.start)
  var gaps = List<Span>(), reached = whole.start
  for at, span in sorted {
    invariant reached >= whole.start and every done in sorted[..at] { done.end <= reached }
    invariant every gap in gaps {
      every other in sorted { other.end <= gap.start or gap.end <= other.start }
    }

    invariant every moment: Moment {
      if whole.start <= moment < reached { covers(gaps, moment) or covers(spans, moment) }
    }

    if reached < span.start { gaps.push(Span { start: reached, end: span.start }) }
    reached = max(reached, span.end)
  }

  if reached < whole.end { gaps.push(Span { start: reached, end: whole.end }) }
  gaps
}

// The parts of `whole` that the spans cover, earliest first. Those that touch or overlap are
// joined.
pub fn parts_in(whole: Span, spans: [Span]) -> List<Span> {
  claim are_apart(result)
  claim every moment: Moment {
    covers(result, moment) == (whole.has(moment) and covers(spans, moment))
  }

  gaps_in(whole, gaps_in(whole, spans))
}
