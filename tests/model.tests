// Compares the package with a slow, plain model, on generated logs. Times here are in seconds.
import grants
import noisematch { Complaint, Level, Verdict }
import system { FakeDisk }
import time

with Fs, Disk, FileInfo, FileControl = FakeDisk.new()

table Site | address: Str {
  mill     | "12 Mill Lane"
  kiln     | "3 Kiln Row"
}

table Sound | decibels: Int? {
  quiet     | 38
  traffic   | 47
  party     | 58
  missing   | none
}

type Sounds = List<Sound> where it.size <= 24
type Gain = Int where -60 <= it <= 60
type Start = Int where 0 <= it <= 200
type When = Int where -20 <= it <= 400
type Leeway = Int where 1 <= it <= 60
type Count = Int where 1 <= it <= 3

// A meter is deployed at `deployed`, when its clock shows 5,000, and is collected 400 seconds
// later. Its first sample starts 20 seconds before deployment.
data Meter { site: Site, deployed: Start, gain: Gain, sounds: Sounds }
data Call { site: Site, time: When, tolerance: Leeway }
type Meters = List<Meter> where it.size <= 4

const interval = 20

fn sample_start(index: Int) -> Int { 4980 + index * interval }

fn stamp(second: Int) -> Text { time.format(Moment.from_seconds(second)) }

fn log_of(meter: Meter) -> Text {
  var text = """
    address,{meter.site.address}
    interval,{interval}s
    deployed,{stamp(5000).trim_suffix("Z")},{stamp(meter.deployed)}
    collected,{stamp(5400 + meter.gain).trim_suffix("Z")},{stamp(meter.deployed + 400)}
    time,level
    """

  for index, sound in meter.sounds {
    if sound.decibels is some(level) {
      text += "\n{stamp(sample_start(index)).trim_suffix("Z")},{level}"
    }
  }

  text
}

fn limit(address: Str, second: Int) -> Int {
  if address == "3 Kiln Row" { 57 } else if second < 120 { 55 } else { 45 }
}

data ModelWindow { start: F64, end: F64, level: F64 }

fn windows_of(meter: Meter, count: Int) -> List<ModelWindow> {
  var found = List<ModelWindow>()
  for first in 0..=meter.sounds.size - count {
    levels = meter.sounds[first..first + count].filter_map(sound => sound.decibels)
    (from, to) = (sample_start(first), sample_start(first + count))
    if levels.size < count or from < 5000 or to > 5400 + meter.gain { continue }

    var energy = 0.0
    for level in levels { energy += F64(10).pow(F64(level) / 10.0) }
    found.push(ModelWindow {
      start: F64(meter.deployed) + F64((from - 5000) * 400) / F64(400 + meter.gain),
      end: F64(meter.deployed) + F64((to - 5000) * 400) / F64(400 + meter.gain),
      level: 10.0 * (energy / F64(count)).log10(),
    })
  }

  found
}

// The kind of verdict, and the greatest excess in hundredths of a decibel.
fn modeled(meters: [Meter], call: Call, count: Int) -> (Text, Int?) {
  (from, to) = (F64(call.time - call.tolerance), F64(call.time + call.tolerance))
  windows = meters
    .filter(meter => meter.site == call.site)
    .flat_map(meter => windows_of(meter, count))
    .filter(window => window.start < to and window.end > from)

  // These limits never rise, so a window's highest is the one at its start.
  excess = windows
    .map(window => {
      whole((window.level * 100.0).round()) - 100 * limit(call.site.address, whole(window.start))
    })
    .max()

  // A gap can only begin at the start of the band or at the end of a window.
  has_gap = ([from] + windows.map(window => window.end)).any(
    at => at < to and not windows.any(window => window.start <= at < window.end)
  )

  if excess is some(most) and most > 0 { return ("match", excess) }
  (if has_gap { "no coverage" } else { "near miss" }, excess)
}

fn whole(number: F64) -> Int { number.to_int() else panic("it's small") }

fn summary(verdict: Verdict) -> (Text, Int?) {
  match verdict {
    :matched(found) => ("match", found.excess().units)
    :near_miss(found) => ("near miss", found.excess().units)
    :no_coverage(_, closest) => ("no coverage", closest.map(found => found.excess().units))
  }
}

fn limit_at(address: Str, minute: Moment) -> Level {
  noisematch.Decibels(limit(address, minute.seconds()))
}

fn complaint_of(call: Call) -> Complaint {
  time_heard = Moment.from_seconds(call.time)
  Complaint { address: call.site.address, time: time_heard, tolerance: call.tolerance * 1s }
}

test "every verdict is the model's" (meters: Meters, calls: List<Call>, count: Count) {
  for index, meter in meters { Fs.write_file("{index}.csv", log_of(meter)) }
  folder = grants.fake_folder()
  window = count * interval * 1s
  verdicts = noisematch.check_all(folder.readable, calls.map(complaint_of), window, limit_at)

  expect verdicts.map(summary) == calls.map(call => modeled(meters, call, count))
  for at, call in calls {
    expect noisematch.check(folder.readable, complaint_of(call), window, limit_at) == verdicts[at]
  }
}

// Generated logs are mostly short, so this sweeps across two long ones that overlap.
test "two meters at one address fill each other's gaps" {
  pattern: List<Sound> = [:quiet, :quiet, :quiet, :missing, :quiet, :traffic, :party, :quiet]
  sounds = pattern + pattern + pattern
  meters = [
    Meter { site: :mill, deployed: 0, gain: 7, sounds },
    Meter { site: :mill, deployed: 130, gain: -11, sounds },
  ]

  for index, meter in meters { Fs.write_file("{index}.csv", log_of(meter)) }
  calls = List.filled_by(420, at => Call { site: :mill, time: at - 20, tolerance: 9 })
  folder = grants.fake_folder()
  found = noisematch.check_all(folder.readable, calls.map(complaint_of), 40s, limit_at).map(summary)

  expect found == calls.map(call => modeled(meters, call, 2))
  expect Set.of(found.map(pair => pair.0)).size == 3
}
