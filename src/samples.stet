// The body of a log: a row for each sample, with the meter's time at its start, and its level.
import ./drift { MeterTime }
import ./headers { Settings }
import ./levels { Decibels, Level }
import ./rows { Rows }
import ./runs { Run }

// Reads the rest of a log, and splits it wherever time is missing or a level is blank.
//
// A sample that isn't wholly between the sync marks is checked and then left out, since the meter
// wasn't known to be on site.
pub fn read_runs(edit rows: Rows, settings: Settings) -> List<Run> {
  Settings { clock, interval } = settings
  var runs = List<Run>(), previous: MeterTime? = none
  while rows.next() {
    (start, reading) = read_sample(rows)

    // A clock that was put back has two readings for one time, which two marks can't tell apart.
    if previous is some(before) and Int(start) - Int(before) < interval {
      fail rows.error(:sample_out_of_order)
    }

    previous = start
    level = reading else continue
    if start < clock.deployed.raw or Int(clock.collected.raw) - Int(start) < interval { continue }

    if edit runs.last() is some(run) and run.raw_time(run.samples.size) == start {
      run.samples.push(level)
    } else {
      runs.push(Run { clock, interval, start, samples: [level] })
    }
  }

  runs
}

fn read_sample(rows: Rows) -> (MeterTime, Level?) {
  // Otherwise a level with a decimal comma would lose its fraction.
  if rows.width() > 2 { fail rows.error(:wrong_cell_count(2)) }

  (time_cell, level_cell) = (rows.cell(0), rows.cell(1))
  start = MeterTime.read(time_cell) else fail rows.error(:bad_meter_time(time_cell))
  if level_cell.is_empty() { return (start, none) }

  level = read_level(level_cell) else fail rows.error(:bad_level(level_cell))
  (start, level)
}

fn read_level(text: Str) -> Level? { Level.of(try Decibels.read(text)) }
