// Reads one log, as far as it takes to learn what it means for a list of complaints.
import grants
import io
import ./complaints { Complaint }
import ./drift { Correction }
import ./headers { Header }
import ./losses { Terms }
import ./meter_logs { MeterLog }
import ./problems { BadLog }
import ./reports { Damage }
import ./rows { Rows }
import ./sample_rows { read_samples }
import ./spans { Span }

pub data Reading {
  named: List<Int>,  // the positions of the complaints at the log's addresses, whatever their dates
  log: MeterLog?,    // none if it's damaged, or if it bears on no complaint and so wasn't read
  damage: Damage? = none,
}

fn Reading.damaged(take fault: BadLog, take named: List<Int>, concerns: [Int]) -> Reading {
  Reading { named, log: none, damage: Damage { fault, concerns: Set.of(concerns) } }
}

// What each call of `read_log` has returned so far.
pub spec fn all_readings() -> [Reading] { read_log.calls.filter_map(call => call.result) }

// The logs that bear on the complaint at position `at`.
pub spec fn logs_for(at: Int, readings: [Reading]) -> [MeterLog] {
  readings.filter_map(reading => if reading.log is some(log) and log.concerns.has(at) {
    log
  } else {
    none
  })
}

// Whether any of the logs names the address of the complaint at position `at`.
pub spec fn is_named_in(at: Int, readings: [Reading]) -> Bool {
  any reading in readings { reading.named.has(at) }
}

// Only the disk makes this fail. The further it gets before it finds a fault in the log, the fewer
// complaints that fault might bear on.
pub fn read_log(
  folder: grants.Readable,
  file: Str,
  complaints: [Complaint],
  terms: Terms,
) -> Reading {
  claim if succeeds {
    (result.damage is not none and result.named.is_empty() and Header.read never returned _)
      or any Header.read returned header {
        every at, complaint in complaints {
          result.named.has(at) == header.has_address(complaint.address)
        }
      }
  }

  // A log bears on just the complaints at its addresses whose bands overlap its deployment.
  claim if succeeds and result.damage is none {
    any Header.read returned header {
      every at, complaint in complaints {
        (result.log is some(log) and log.concerns.has(at))
          == (header.has_address(complaint.address)
            and header.settings() returns settings
            and was_on_site(settings.clock, complaint.band()))
      }
    }
  }

  // A damaged log gives no samples. It might bear on each complaint that isn't ruled out by what
  // could be read of its header.
  claim if succeeds and result.damage is some(damage) {
    result.log is none and every at, complaint in complaints {
      damage.concerns.has(at)
        == every Header.read returned header {
          header.has_address(complaint.address)
            and if header.settings() returns settings {
              was_on_site(settings.clock, complaint.band())
            }
        }
    }
  }

  // It's the named file that is read, and a fault that is found in it is never passed over. A
  // failure of the disk is never taken for one.
  claim if succeeds {
    Header.read never failed io.Error(_) and read_samples never failed io.Error(_)
  }

  claim before Rows.new(_, name) { name == file }
  claim if succeeds {
    (result.damage is none)
      == (Header.read never failed
        and Header.settings never failed
        and Header.check_fit never failed
        and read_samples never failed)
  }

  // Its samples are read with its own header's settings, and all of them are kept.
  claim before read_samples(_, given) {
    any Header.read returned header { header.settings() returns settings and settings == given }
  }

  claim if succeeds and result.log is some(log) {
    log.file == file
      and log.terms == terms
      and (any read_samples returned found { found == log.samples })
      and any Header.read returned header { header.check_fit(terms.length) returns _ }
  }

  var rows = Rows.new(folder, file)
  header = Header.read(edit rows) catch BadLog(fault) {
    return Reading.damaged(fault, named: [], concerns: List.filled_by(complaints.size, at => at))
  }

  var named = List<Int>()
  for at, complaint in complaints {
    invariant every i in named { 0 <= i < at and header.has_address(complaints[i].address) }
    invariant every i in 0..at {
      if header.has_address(complaints[i].address) { named.has(i) }
    }

    if header.has_address(complaint.address) { named.push(at) }
  }

  if named.is_empty() { return Reading { named, log: none } }

  settings = header.settings() catch fault { return Reading.damaged(fault, named, concerns: named) }
  on_site = Span { start: settings.clock.deployed.actual, end: settings.clock.collected.actual }
  concerns = named.filter(at => on_site.overlaps(complaints[at].band()))

  prove every at, complaint in complaints {
    concerns.has(at)
      == (header.has_address(complaint.address) and on_site.overlaps(complaint.band()))
  }

  if concerns.is_empty() { return Reading { named, log: none } }

  samples = {
    header.check_fit(terms.length)
    read_samples(edit rows, settings)
  } catch BadLog(fault) {
    return Reading.damaged(fault, named, concerns)
  }

  Reading { named, log: MeterLog(file, Set.of(concerns), terms, samples) }
}

spec fn was_on_site(clock: Correction, band: Span) -> Bool {
  any moment: Moment {
    band.has(moment) and clock.deployed.actual <= moment < clock.collected.actual
  }
}
