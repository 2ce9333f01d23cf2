// A stretch is where a window would be, but for a break or the end of its log. It lasts a window's
// length from the start of a sample, or up to the end of one, and is cut short at the sync marks.
// A loud one can't blame anyone, but it stops the quieter windows around it from clearing them.
import ./drift { Correction, MeterTime }
import ./levels { Level, energy_of, equivalent_of }
import ./limits { Limits, touch_same_minutes }
import ./losses { Terms }
import ./runs { Run }
import ./spans { Span, include }

// Its level is that of the samples that lie wholly inside it.
data Stretch { span: Span, level: Level }

// What is covered by the stretches that overlap the band, and are above the highest limit that they
// touch. `log` has all of a log's samples, since a stretch can span any break.
pub fn find_loud<E>(
  log: Run,
  band: Span,
  terms: Terms,
  address: Str,
  limit_at: readonly fn(Str, Moment) -> Level fails E,
) -> List<Span> fails E {
  stretches = stretches_in(log, band, terms)
  var loud = List<Span>(), done = 0
  while done < stretches.size {
    // The lookup is only asked about minutes that a stretch touches, as a break may last for years.
    (reach, end) = reach_from(stretches, done)
    limits = Limits.fetch(reach, address, limit_at)
    var previous = reach, limit = limits.during(reach)
    for Stretch { span, level } in stretches[done..end] {
      // A long stretch has many minutes to look through, and most have their neighbor's.
      if not touch_same_minutes(span, previous) { (previous, limit) = (span, limits.during(span)) }
      if level > limit { include(edit loud, span) }
    }

    done = end
  }

  loud
}

// What the stretches from index `first` cover without a break, and the index after the last of
// them.
fn reach_from(stretches: [Stretch], first: Int) -> (Span, Int) {
  var reach = stretches[first].span, end = first + 1
  while end < stretches.size and reach.start <= stretches[end].span.start <= reach.end {
    reach.end = max(reach.end, stretches[end].span.end)
    end += 1
  }

  (reach, end)
}

// Each stretch that overlaps the band, in order.
fn stretches_in(log: Run, band: Span, terms: Terms) -> List<Stretch> {
  require terms.length % 1ms == 0s, log.interval <= terms.length.ms()

  (length, most_lost) = (terms.length.ms(), terms.most_lost().ms())
  (size, interval) = (log.samples.size, log.interval)

  // The next stretch starts with the sample at `first`, or ends with the one at `end`, or both.
  var first = count_before(log, length, band.start), end = count_before(log, interval, band.start)
  last_first = count_before(log, 0, band.end)
  last_end = count_before(log, interval - length, band.end)
  var total: i128 = log.samples[first..end].sum(sample => energy_of(sample))
  var stretches = List<Stretch>()
  while first < last_first or end < last_end {
    start = Int(log.starts[first])
    from = if end < size { min(start, Int(log.starts[end]) + interval - length) } else { start }
    ends_with_sample = end < size and Int(log.starts[end]) + interval == from + length
    if ends_with_sample {
      total += energy_of(log.samples[end])
      end += 1
    }

    is_window =
      from == start and ends_with_sample and length - (end - first) * interval <= most_lost
    if not is_window {
      span = Span { start: true_time(log.clock, from), end: true_time(log.clock, from + length) }
      level = equivalent_of(log.samples[first..end], total, stretches.last()?.level else 0)
      if span.overlaps(band) { stretches.push(Stretch { span, level }) }
    }

    if from == start {
      total -= energy_of(log.samples[first])
      first += 1
    }
  }

  stretches
}

// How many samples there are for which `offset` milliseconds after their start is before a moment.
fn count_before(log: Run, offset: Int, moment: Moment) -> Int {
  log.starts.partition_point(start => true_time(log.clock, Int(start) + offset) < moment)
}

// The true time at which a clock showed `raw`, or that of the sync mark that it's beyond.
fn true_time(clock: Correction, raw: Int) -> Moment {
  clock.correct(MeterTime(raw.clamp(Int(clock.deployed.raw), Int(clock.collected.raw))))
}
