// A stretch is where a window would be, but for a break or the end of its log. It lasts a window's
// length from the start of a sample, or up to the end of one, and is cut short at the sync marks.
// A loud one can't blame anyone, but it stops the quieter windows around it from clearing them.
import ./drift { Correction, MeterTime }
import ./levels {
  Level, energy_of, equivalent_of, is_equivalent, samples_have_one_level, total_energy,
}
import ./limits { Limits, is_above_limits, only_the_highest_matters, touch_same_minutes }
import ./losses { Terms }
import ./samples { Samples }
import ./spans { Span, covers, include }
import ./windows { Gauge, meet_terms }

data Stretch { span: Span, level: Level }

// Whether a moment is in a stretch that is above the highest limit that it touches.
pub spec fn is_in_loud_stretch<E>(
  moment: Moment,
  samples: Samples,
  terms: Terms,
  address: Str,
  limit_at: fn(Str, Moment) -> Level fails E,
) -> Bool {
  opaque
  any stretch: Stretch {
    is_stretch(stretch, samples, terms)
      and stretch.span.has(moment)
      and is_above_limits(stretch.level, stretch.span, address, limit_at)
  }
}

spec fn is_stretch(stretch: Stretch, samples: Samples, terms: Terms) -> Bool {
  opaque
  any start in samples.starts {
    is_stretch_from(stretch, Int(start), samples, terms)
      or is_stretch_from(stretch, Int(start) + samples.interval - terms.length.ms(), samples, terms)
  }
}

// Whether a stretch has the times and the level of a window's length from `from`, on the meter's
// clock, where there's no ordinary window.
spec fn is_stretch_from(stretch: Stretch, from: Int, samples: Samples, terms: Terms) -> Bool {
  opaque
  to = from + terms.length.ms()
  Int.min_value() <= from <= to <= Int.max_value()
    and stretch.span.start == true_time(samples.clock, from)
    and stretch.span.end == true_time(samples.clock, to)
    and not starts_ordinary_window(samples, from, terms)
    and any first in 0..samples.levels.size {
      any end in first + 1..=samples.levels.size {
        are_between(samples, first, end, from, to)
          and is_equivalent(stretch.level, samples.levels[first..end])
      }
    }
}

spec fn starts_ordinary_window(samples: Samples, from: Int, terms: Terms) -> Bool {
  opaque
  any first, start in samples.starts {
    Int(start) == from
      and any count in 1..=samples.levels.size - first { meet_terms(samples, first, count, terms) }
  }
}

// Whether the samples from index `first` up to `end` are just those wholly between two raw times.
spec fn are_between(samples: Samples, first: Int, end: Int, from: Int, to: Int) -> Bool {
  every at, start in samples.starts {
    (first <= at < end) == (from <= Int(start) and Int(start) + samples.interval <= to)
  }
}

// What the loud stretches cover. It only holds for the band.
pub fn find_loud_stretches<E>(
  samples: Samples,
  band: Span,
  terms: Terms,
  address: Str,
  limit_at: readonly fn(Str, Moment) -> Level fails E,
) -> List<Span> fails E {
  claim if succeeds {
    every moment: Moment {
      if band.has(moment) {
        covers(result, moment) == is_in_loud_stretch(moment, samples, terms, address, limit_at)
      }
    }
  }

  stretches = stretches_in(samples, band, terms)
  var loud = List<Span>(), done = 0
  while done < stretches.size {
    // The lookup is only asked about minutes that a stretch touches, as a break may last for years.
    (reach, end) = reach_from(stretches, done)
    limits = Limits.fetch(reach, address, limit_at)
    var previous = reach, limit = limits.during(reach)
    for next in done..end {
      invariant limits.give(limit, previous)
      invariant every moment: Moment {
        covers(loud, moment) == any at in 0..next {
          stretches[at].span.has(moment)
            and is_above_limits(stretches[at].level, stretches[at].span, address, limit_at)
        }
      }

      // A long stretch has many minutes to look through, and most have their neighbor's.
      Stretch { span, level } = stretches[next]
      if not touch_same_minutes(span, previous) { (previous, limit) = (span, limits.during(span)) }
      prove limits.give(limit, span)
      proof only_the_highest_matters(limit, span, address, limit_at)
      if level > limit { include(edit loud, span) }
    }

    done = end
  }

  loud
}

// What the stretches from index `first` cover without a break, and the index after the last of
// them.
fn reach_from(stretches: [Stretch], first: Int) -> (Span, Int) {
  require 0 <= first < stretches.size

  claim first < result.1 <= stretches.size
  claim every at in first..result.1 { result.0.contains(stretches[at].span) }

  var reach = stretches[first].span, end = first + 1
  while end < stretches.size and reach.start <= stretches[end].span.start <= reach.end {
    reach.end = max(reach.end, stretches[end].span.end)
    end += 1
  }

  (reach, end)
}

// Each stretch that overlaps the band, in order.
fn stretches_in(samples: Samples, band: Span, terms: Terms) -> List<Stretch> {
  require terms.length % 1ms == 0s, samples.interval <= terms.length.ms()

  claim every stretch in result {
    stretch.span.overlaps(band) and is_stretch(stretch, samples, terms)
  }

  claim every stretch: Stretch {
    if is_stretch(stretch, samples, terms) and stretch.span.overlaps(band) { result.has(stretch) }
  }

  gauge = Gauge(terms)
  (length, size, interval) = (gauge.length, samples.levels.size, samples.interval)

  // The next stretch starts with the sample at `first`, or ends with the one at `end`, or both.
  var first = count_before(samples, length, band.start)
  var end = count_before(samples, interval, band.start)
  last_first = count_before(samples, 0, band.end)
  last_end = count_before(samples, interval - length, band.end)
  prove end == 0
      or first == size
      or Int(samples.starts[end - 1]) + interval < Int(samples.starts[first]) + length by {
    if end > 0
        and first < size
        and Int(samples.starts[end - 1]) + interval >= Int(samples.starts[first]) + length {
      true_times_are_in_order(
        samples.clock,
        Int(samples.starts[first]) + length,
        Int(samples.starts[end - 1]) + interval,
      )
    }
  }

  prove first == 0
      or end == size
      or Int(samples.starts[first - 1]) + length < Int(samples.starts[end]) + interval by {
    if first > 0
        and end < size
        and Int(samples.starts[first - 1]) + length >= Int(samples.starts[end]) + interval {
      true_times_are_in_order(
        samples.clock,
        Int(samples.starts[end]) + interval,
        Int(samples.starts[first - 1]) + length,
      )
    }
  }

  var total: i128 = samples.levels[first..end].sum(sample => energy_of(sample))
  var stretches = List<Stretch>()
  while first < last_first or end < last_end {
    invariant 0 <= first <= end <= size and total == total_energy(samples.levels[first..end])
    invariant first == 0
      or end == size
      or Int(samples.starts[first - 1]) + length < Int(samples.starts[end]) + interval
    invariant end == 0
      or first == size
      or Int(samples.starts[end - 1]) + interval < Int(samples.starts[first]) + length
    invariant every stretch in stretches {
      stretch.span.overlaps(band) and is_stretch(stretch, samples, terms)
    }

    invariant every at in 0..first {
      has_any_from(stretches, Int(samples.starts[at]), samples, band, terms)
    }

    invariant every at in 0..end {
      has_any_from(stretches, Int(samples.starts[at]) + interval - length, samples, band, terms)
    }

    decreases 2 * size - first - end

    start = Int(samples.starts[first])
    from = if end < size { min(start, Int(samples.starts[end]) + interval - length) } else { start }
    ends_with_sample = end < size and Int(samples.starts[end]) + interval == from + length
    if ends_with_sample {
      total += energy_of(samples.levels[end])
      end += 1
    }

    prove first < end and total == total_energy(samples.levels[first..end])
    prove are_between(samples, first, end, from, from + length)
    is_window = from == start and gauge.admits(samples, first, end - first)
    prove is_window == starts_ordinary_window(samples, from, terms) by {
      only_these_could_make_a_window(samples, first, end, from, terms)
    }

    if not is_window {
      stretch =
        stretch_from(samples, from, first, end, total, terms, stretches.last()?.level else 0)
      prove is_stretch_from(stretch, from, samples, terms)
      prove is_stretch(stretch, samples, terms)
      if stretch.span.overlaps(band) { stretches.push(stretch) }
    } else {
      prove every stretch: Stretch { not is_stretch_from(stretch, from, samples, terms) }
    }

    prove has_any_from(stretches, from, samples, band, terms)
    if from == start {
      total -= energy_of(samples.levels[first])
      first += 1
      prove total == total_energy(samples.levels[first..end])
    }
  }

  prove every at in 0..size {
    has_any_from(stretches, Int(samples.starts[at]), samples, band, terms)
  }

  prove every at in 0..size {
    has_any_from(stretches, Int(samples.starts[at]) + interval - length, samples, band, terms)
  }

  stretches
}

// `total` is the energy of the samples from index `first` up to `end`. A `guess` only saves time.
fn stretch_from(
  samples: Samples,
  from: Int,
  first: Int,
  end: Int,
  total: i128,
  terms: Terms,
  guess: Level,
) -> Stretch {
  proved require 0 <= first < end <= samples.levels.size
    and total == total_energy(samples.levels[first..end])
  proved require are_between(samples, first, end, from, from + terms.length.ms())
  proved require not starts_ordinary_window(samples, from, terms)

  claim is_stretch_from(result, from, samples, terms)
  claim every other: Stretch {
    if is_stretch_from(other, from, samples, terms) { other == result }
  }

  level = equivalent_of(samples.levels[first..end], total, guess)
  prove every other: Level {
    if is_equivalent(other, samples.levels[first..end]) { other == level }
  } by {
    samples_have_one_level(level, other, samples.levels[first..end])
  }

  to = from + terms.length.ms()
  prove every low in 0..samples.levels.size {
    every high in low + 1..=samples.levels.size {
      if are_between(samples, low, high, from, to) { low == first and high == end }
    }
  } by {
    prove from <= Int(samples.starts[first])
      and Int(samples.starts[end - 1]) + samples.interval <= to
    prove if are_between(samples, low, high, from, to) {
      from <= Int(samples.starts[low]) and Int(samples.starts[high - 1]) + samples.interval <= to
    }
  }

  Stretch {
    span: Span { start: true_time(samples.clock, from), end: true_time(samples.clock, to) },
    level,
  }
}

// Whether the stretch from a raw time is among these, if there is one and it overlaps the band.
spec fn has_any_from(
  stretches: [Stretch],
  from: Int,
  samples: Samples,
  band: Span,
  terms: Terms,
) -> Bool {
  every stretch: Stretch {
    if is_stretch_from(stretch, from, samples, terms) and stretch.span.overlaps(band) {
      stretches.has(stretch)
    }
  }
}

// How many samples there are for which `offset` milliseconds after their start is before a moment.
fn count_before(samples: Samples, offset: Int, moment: Moment) -> Int {
  require Int.min_value() / 2 <= offset <= Int.max_value() / 2

  claim 0 <= result <= samples.starts.size
  claim every at, start in samples.starts {
    (at < result) == (true_time(samples.clock, Int(start) + offset) < moment)
  }

  samples.starts.partition_point(start => true_time(samples.clock, Int(start) + offset) < moment)
}

// The true time at which a clock showed `raw`, or that of the sync mark that it's beyond.
fn true_time(clock: Correction, raw: Int) -> Moment {
  claim if raw < Int(clock.deployed.raw) {
    result == clock.deployed.actual
  } else if raw > Int(clock.collected.raw) {
    result == clock.collected.actual
  } else {
    result == clock.correct(MeterTime(raw))
  }

  clock.correct(MeterTime(raw.clamp(Int(clock.deployed.raw), Int(clock.collected.raw))))
}

proof fn true_times_are_in_order(clock: Correction, earlier: Int, later: Int) {
  require Int.min_value() <= earlier <= later <= Int.max_value()

  claim true_time(clock, earlier) <= true_time(clock, later)
}

proof fn only_these_could_make_a_window(
  samples: Samples,
  first: Int,
  end: Int,
  from: Int,
  terms: Terms,
) {
  require 0 <= first < end <= samples.levels.size, terms.length.micros() % 1000 == 0
  require are_between(samples, first, end, from, from + terms.length.ms())

  claim starts_ordinary_window(samples, from, terms)
    == (Int(samples.starts[first]) == from and meet_terms(samples, first, end - first, terms))
}
