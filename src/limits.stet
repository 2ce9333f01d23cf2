// The limits that applied at one place over some time. The caller's lookup may be slow, and windows
// overlap a great deal, so it's asked once for each minute and not for each window.
import ./levels { Level }
import ./spans { Span }

pub type Limits { first_minute: Int, by_minute: List<Level> }

// Whether a limit is the highest that the lookup gives at an address, for the minutes of a span.
pub spec fn is_limit_for<E>(
  limit: Level,
  span: Span,
  address: Str,
  limit_at: fn(Str, Moment) -> Level fails E,
) -> Bool {
  (every minute: Moment {
    if starts_minute_of(minute, span) { limit_at(address, minute) returns given and given <= limit }
  })
    and any minute: Moment {
      starts_minute_of(minute, span) and limit_at(address, minute) returns given and given == limit
    }
}

// Whether a level is above all that the lookup gives at an address, for the minutes of a span.
pub spec fn is_above_limits<E>(
  level: Level,
  span: Span,
  address: Str,
  limit_at: fn(Str, Moment) -> Level fails E,
) -> Bool {
  opaque
  every minute: Moment {
    if starts_minute_of(minute, span) { limit_at(address, minute) returns given and given < level }
  }
}

pub proof fn only_the_highest_matters<E>(
  limit: Level,
  span: Span,
  address: Str,
  limit_at: fn(Str, Moment) -> Level fails E,
) {
  require is_limit_for(limit, span, address, limit_at)

  claim every level: Level {
    is_above_limits(level, span, address, limit_at) == (level > limit)
  }
}

// Whether the lookup gives one limit at an address for exactly this span, which is of this length,
// and a higher one in both the minute before and the minute after.
pub spec fn is_period<E>(
  span: Span,
  length: Duration,
  address: Str,
  limit_at: fn(Str, Moment) -> Level fails E,
) -> Bool {
  opaque
  is_on_minutes(span, length)
    and limit_at(address, span.start) returns limit
    and (limit_at(address, span.start - 1m) returns before and before > limit)
    and (limit_at(address, span.end) returns after and after > limit)
    and every minute: Moment {
      if starts_minute_of(minute, span) {
        limit_at(address, minute) returns given and given == limit
      }
    }
}

// Whether a span is of this length, and starts and ends on the minute.
pub spec fn is_on_minutes(span: Span, length: Duration) -> Bool {
  span.start < span.end
    and span.length() == length
    and span.start.micros() % 60_000_000 == 0
    and span.end.micros() % 60_000_000 == 0
}

// Whether a moment is the start of a minute that a span touches.
spec fn starts_minute_of(moment: Moment, span: Span) -> Bool {
  moment.micros() % 60_000_000 == 0
    and span.start.micros() - 60_000_000 < moment.micros() < span.end.micros()
}

// Asks for the limit at the start of each minute that a span touches.
pub fn Limits.fetch<E>(
  span: Span,
  address: Str,
  limit_at: readonly fn(Str, Moment) -> Level fails E,
) -> Limits fails E {
  claim if succeeds {
    every window: Span {
      if span.start <= window.start < window.end <= span.end {
        is_limit_for(result.during(window), window, address, limit_at)
      }
    }
  }

  claim if succeeds { result.are_right_for(span, address, limit_at) }

  // What it shows to be a period is one, and it shows each whose neighboring minutes it touches.
  claim if succeeds {
    every period: Span {
      if result.shows_period(period, period.length()) {
        is_period(period, period.length(), address, limit_at)
      }
    }
  }

  claim if succeeds {
    every period: Span {
      if span.start < period.start
          and period.end < span.end
          and is_period(period, period.length(), address, limit_at) {
        result.shows_period(period, period.length())
      }
    }
  }

  first_minute = minute_of(span.start)
  var by_minute = List<Level>()
  for minute in first_minute..=minute_of(span.end - 1us) {
    invariant by_minute.size == minute - first_minute
    invariant every at, limit in by_minute {
      limit_at(address, start_of(first_minute + at)) returns given and given == limit
    }

    by_minute.push(limit_at(address, start_of(minute)))
  }

  // Every window in the span has its minutes here, as `during` requires.
  prove every window: Span {
    if span.start <= window.start < window.end <= span.end {
      first_minute <= minute_of(window.start) <= minute_of(window.end - 1us)
        and minute_of(window.end - 1us) < first_minute + by_minute.size
    }
  }

  prove every window: Span {
    if span.start <= window.start < window.end <= span.end {
      every minute in minute_of(window.start)..=minute_of(window.end - 1us) {
        starts_minute_of(start_of(minute), window)
          and limit_at(address, start_of(minute)) returns given
          and given == by_minute[minute - first_minute]
      }
    }
  }

  Limits { first_minute, by_minute }
}

// The limit for a window that lies in the fetched span. If the limit changes during the window,
// this is the highest, so that noise that was allowed at 22:58 isn't held to the limit of 23:00.
pub fn Limits.during(self, window: Span) -> Level {
  require 0 <= minute_of(window.start) - @first_minute
  require minute_of(window.start) <= minute_of(window.end - 1us) < @first_minute + @by_minute.size

  claim every moment: Moment {
    if window.has(moment) { @at(moment) <= result }
  }

  claim any minute in minute_of(window.start)..=minute_of(window.end - 1us) {
    @by_minute[minute - @first_minute] == result
  }

  first = minute_of(window.start) - @first_minute
  last = minute_of(window.end - 1us) - @first_minute
  @by_minute[first..last + 1].max() else panic("a window isn't empty")
}

// Spans that touch the same minutes have the same limit.
pub fn touch_same_minutes(one: Span, other: Span) -> Bool {
  minute_of(one.start) == minute_of(other.start)
    and minute_of(one.end - 1us) == minute_of(other.end - 1us)
}

// Whether a window's minutes were fetched, and this is its limit.
pub spec fn Limits.give(self, limit: Level, window: Span) -> Bool {
  @first_minute <= minute_of(window.start) <= minute_of(window.end - 1us)
    and minute_of(window.end - 1us) < @first_minute + @by_minute.size
    and limit == @during(window)
}

// Whether they give the lookup's limit for every window in a span.
pub spec fn Limits.are_right_for<E>(
  self,
  span: Span,
  address: Str,
  limit_at: fn(Str, Moment) -> Level fails E,
) -> Bool {
  opaque
  every window: Span {
    if span.start <= window.start < window.end <= span.end {
      @give(@during(window), window) and is_limit_for(@during(window), window, address, limit_at)
    }
  }
}

// The periods of this length that were fetched along with the minute before and the minute after.
// A period has one limit throughout, and both of those minutes have a higher one.
pub fn Limits.periods(self, length: Duration) -> List<Span> {
  require length > 0s

  claim every period: Span { result.has(period) == @shows_period(period, length) }

  if length % 1m != 0s { return [] }

  minutes = length / 1m
  var found = List<Span>()
  for first in 1..@by_minute.size - minutes {
    (limit, end) = (@by_minute[first], first + minutes)
    if @by_minute[first - 1] > limit
        and @by_minute[end] > limit
        and @by_minute[first..end].all(other => other == limit) {
      found.push(Span {
        start: start_of(@first_minute + first),
        end: start_of(@first_minute + end),
      })
    }
  }

  found
}

pub spec fn Limits.shows_period(self, span: Span, length: Duration) -> Bool {
  (first, end) = (minute_of(span.start) - @first_minute, minute_of(span.end) - @first_minute)
  is_on_minutes(span, length)
    and 1 <= first < end < @by_minute.size
    and @by_minute[first - 1] > @by_minute[first]
    and @by_minute[end] > @by_minute[first]
    and every at in first..end { @by_minute[at] == @by_minute[first] }
}

// What has to be fetched to find every period of this length that overlaps a span. Limits only
// change on the minute, so for any other length there's none to find.
pub fn reach_for_periods(span: Span, length: Duration) -> Span {
  if length % 1m != 0s { span } else { Span { start: span.start - length, end: span.end + length } }
}

spec fn Limits.at(self, moment: Moment) -> Level { @by_minute[minute_of(moment) - @first_minute] }

fn minute_of(moment: Moment) -> Int {
  claim result * 60_000_000 <= moment.micros() < (result + 1) * 60_000_000

  moment.micros().floor_div(60_000_000)
}

fn start_of(minute: Int) -> Moment {
  claim result.micros() == minute * 60_000_000

  Moment.from_seconds(minute * 60)
}
