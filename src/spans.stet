// Stretches of true time.

// The moments from `start` up to, but not including, `end`.
pub data Span { start: Moment, end: Moment }

pub Span is Shown {
  fn text(self) -> Text { "{@start} to {@end}" }
}

pub spec fn Span.has(self, moment: Moment) -> Bool { @start <= moment < @end }

// Spans that only touch don't overlap.
pub fn Span.overlaps(self, other: Span) -> Bool {
  claim result == any moment: Moment { @has(moment) and other.has(moment) }

  latest_start = max(@start, other.start)
  prove if latest_start < min(@end, other.end) { @has(latest_start) and other.has(latest_start) }
  latest_start < min(@end, other.end)
}
