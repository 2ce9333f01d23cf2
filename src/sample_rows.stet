// The body of a log: a row for each sample, with the meter's time at its start, and its level.
import ./drift { MeterTime }
import ./headers { Settings }
import ./levels { Decibels, Level }
import ./rows { Rows }
import ./samples { Samples, is_on_site }

// Reads the rest of a log. Missing time and blank levels count alike.
//
// A sample that isn't wholly between the sync marks is checked and then left out, since the meter
// wasn't known to be on site.
pub fn read_samples(edit rows: Rows, settings: Settings) -> Samples {
  claim if succeeds {
    result.clock == settings.clock and result.interval == settings.interval
  }

  // No sample is made up, moved or dropped.
  claim if succeeds { were_all_read(result) and has_all_read(result, settings) }

  // Every row is read as a sample, to the end of the log.
  claim if succeeds {
    Rows.next returned false
      and read_sample never failed
      and read_sample.calls.size == Rows.next.calls.size - 1
  }

  Settings { clock, interval } = settings
  var samples = Samples(clock, interval), previous: MeterTime? = none, most_places: Int? = none
  while rows.next() {
    (start, reading) = read_sample(rows)

    // A clock that was put back has two readings for one time, which two marks can't tell apart.
    if previous is some(before) and Int(start) - Int(before) < interval {
      fail rows.error(:sample_out_of_order)
    }

    previous = start
    level = reading else continue

    // If a copy stopped partway through 58.2, the 5 that's left would pass for a quiet minute.
    places = decimal_places(rows.cell(1))
    if not rows.has_line_ending and could_go_on(level, places, most_places) {
      fail rows.error(:cut_off)
    }

    most_places = max(most_places else 0, places)
    if is_on_site(start, interval, clock) { samples.push(start, level) }
  }

  samples
}

// Whether each of the samples is one that was read, with the time that its row gave.
spec fn were_all_read(samples: Samples) -> Bool {
  every index, level in samples.levels {
    any read_sample returned sample { sample.0 == samples.starts[index] and sample.1 == level }
  }
}

// Whether they have each sample that was read, if it has a level and is between the marks.
spec fn has_all_read(samples: Samples, settings: Settings) -> Bool {
  every read_sample returned sample {
    if sample.1 is some(level)
        and settings.clock.deployed.raw <= sample.0
        and Int(sample.0) + settings.interval <= Int(settings.clock.collected.raw) {
      any index, kept in samples.levels { sample.0 == samples.starts[index] and kept == level }
    }
  }
}

fn read_sample(rows: Rows) -> (MeterTime, Level?) {
  // Otherwise a level with a decimal comma would lose its fraction.
  if rows.width() > 2 { fail rows.error(:wrong_cell_count(2)) }

  (time_cell, level_cell) = (rows.cell(0), rows.cell(1))
  start = MeterTime.read(time_cell) else fail rows.error(:bad_meter_time(time_cell))
  if level_cell.is_empty() { return (start, none) }

  level = read_level(level_cell) else fail rows.error(:bad_level(level_cell))
  (start, level)
}

fn read_level(text: Str) -> Level? { Level.of(try Decibels.read(text)) }

fn decimal_places(number: Str) -> Int { number.cut('.').1?.size else 0 }

// Whether a level with this many decimal places could be the start of a longer one. The levels
// above it show how many places its meter writes, and with none to go by, that could be two.
fn could_go_on(level: Level, places: Int, most_places_above: Int?) -> Bool {
  has_room_for_a_digit = places == 0 and level <= 20
  has_room_for_a_digit or places < (most_places_above else 2)
}
