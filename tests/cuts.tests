// Cuts a log short at every byte, as an interrupted copy or a flat battery would.
import grants
import noisematch { BadLog, Complaint, Level, Verdict }
import system { FakeDisk }

with Fs, Disk, FileInfo, FileControl = FakeDisk.new()

type Levels = List<Level> where 2 <= it.size <= 4

// How many decimal places the meter writes.
type Places = Int where 0 <= it <= 2

const header = """
  address,Mill
  interval,1m
  deployed,1970-01-01 00:00:00,1970-01-01T00:00:00Z
  collected,1970-01-01 01:00:00,1970-01-01T01:00:00Z
  time,level

  """

fn log_of(levels: [Level], places: Places, ending: Str) -> Text {
  var text: Text = header
  for minute, level in levels {
    text += "1970-01-01 00:0{minute}:00,{F64(level).to_fixed(places)}{ending}"
  }

  text
}

// The verdict on each sample's minute, or none if the log is refused.
fn verdicts_on(log: Str) -> List<Verdict>? {
  Fs.write_file("meter.csv", log)
  complaints = List.filled_by(4, minute => Complaint {
    address: "Mill",
    time: Moment.epoch() + minute * 1m,
    tolerance: 0s,
  })

  noisematch.check_all(
    grants.fake_folder().readable,
    complaints,
    1m,
    (_, _) => 45,
  ) catch BadLog(_) {
    return none
  }
}

test "a cut can lose a measurement, but never changes one" (levels: Levels, places: Places) {
  log = log_of(levels, places, each("\n", "\r\n"))
  whole = verdicts_on(log) else panic("the whole log was refused")
  for size in header.size - 2..log.size {
    match verdicts_on(log[..size]) {
      some(verdicts) => for at, verdict in verdicts {
        expect verdict == whole[at] or verdict is :no_coverage(_, none, true)
      }
      none => expect not log[..size].ends_with("\n")
    }
  }
}

test "the last row needs no line ending, unless its level could go on" (
  levels: Levels,
  places: Places,
) {
  log = log_of(levels, places, "\n")
  could_go_on = places == 0 and F64(levels[levels.size - 1]).to_fixed(0).to_int() is some(0..=20)
  expect verdicts_on(log.trim_end()) == if could_go_on { none } else { verdicts_on(log) }
}

test "a log's only level needs a line ending, unless it has both decimal places" {
  places = each(0, 1, 2)
  expect (verdicts_on(log_of([58], places, "")) is none) == (places < 2)
}
