// Generates meters, their logs and calls about them. Times here are in seconds.
import grants
import noisematch { Complaint, Decibels, Level, LossAllowance, Report, Span, Verdict }
import random
import system { FakeDisk }
import time

with Fs, Disk, FileInfo, FileControl = FakeDisk.new()

// Each site's limits repeat minute by minute. They rise, fall, and peak for a single minute.
pub table Site | address: Str   | limits: [Int; 5] {
  mill         | "12 Mill Lane" | [55, 55, 45, 45, 50]
  kiln         | "3 Kiln Row"   | [57, 44, 58, 44, 47]
  yard         | "1 Mill Yard"  | [38, 47, 47, 60, 40]
}

pub fn Site.limit(self, minute: Int) -> Level { Decibels(@limits[minute.floor_mod(5)]) }

pub fn limit_at(address: Str, minute: Moment) -> Level {
  site = Site.all.first_where(site => site.address == address) else panic("{address} isn't a site")
  if minute.micros() % 60_000_000 != 0 { panic("{minute} isn't the start of a minute") }
  site.limit(minute.seconds() / 60)
}

// No mixture of these is so near a rounding point that the model's floats could round it wrongly.
pub table Sound | decibels: Decibels? {
  quiet         | 38
  hum           | 45.2
  traffic       | 47
  party         | 58
  missing       | none
  stall         | none  // The meter pauses for two seconds, and so goes off its beat.
}

pub table Pace | interval: Int {
  slow         | 20
  fast         | 4
}

type Sites = List<Site> where 1 <= it.size <= 3
type Sounds = List<Sound> where it.size <= 120
pub type Gain = Int where -60 <= it <= 60
pub type Start = Int where -100 <= it <= 200
type When = Int where -120 <= it <= 400
pub type Leeway = Int where 0 <= it <= 400
pub type Count = Int where 1 <= it <= 7  // A window is this many slow samples long.

// A meter is deployed at `deployed`, when its clock shows 5,000, and is collected 400 seconds
// later. Its first sample starts 20 seconds before deployment.
pub data Meter { sites: Sites, deployed: Start, gain: Gain, sounds: Sounds, pace: Pace = :slow }
pub data Call { site: Site, time: When, tolerance: Leeway }

pub fn Meter.start_of(self, index: Int) -> Int {
  4980 + @sounds[..index].sum(sound => if sound is :stall { 2 } else { @pace.interval })
}

pub fn Meter.true_time(self, shown: Int) -> Moment {
  Moment.from_seconds(@deployed) + (shown - 5000) * 400_000_000 / (400 + @gain) * 1us
}

pub fn Meter.true_span(self, from: Int, to: Int) -> Span {
  Span { start: @true_time(from), end: @true_time(to) }
}

pub data Sample { start: Int, end: Int, decibels: Decibels }

// The samples that have a level, and are wholly between the marks.
pub fn Meter.usable(self) -> List<Sample> {
  var samples = List<Sample>()
  for index, sound in @sounds {
    start = @start_of(index)
    end = start + @pace.interval
    if sound.decibels is some(decibels) and 5000 <= start and end <= 5400 + @gain {
      samples.push(Sample { start, end, decibels })
    }
  }

  samples
}

// The same meter, but it only has those of its samples that are `kept`.
pub fn Meter.only(self, kept: fn(Int) -> Bool) -> Meter {
  var meter = copy self
  for index, edit sound in meter.sounds {
    if sound is not :stall and not kept(index) { sound = :missing }
  }

  meter
}

fn stamp(second: Int) -> Text { time.format(Moment.from_seconds(second)) }

// A missing sample has no row, unless there's something to `fill` its level with.
pub fn log_of(meter: Meter, fill: Str? = none) -> Text {
  var text = """
    {meter.sites.map(site => "address,{site.address}").join("\n")}
    interval,{meter.pace.interval}s
    deployed,{stamp(5000).trim_suffix("Z")},{stamp(meter.deployed)}
    collected,{stamp(5400 + meter.gain).trim_suffix("Z")},{stamp(meter.deployed + 400)}
    time,level
    """

  for index, sound in meter.sounds {
    start = stamp(meter.start_of(index)).trim_suffix("Z")
    if sound.decibels is some(level) { text += "\n{start},{level}" }
    if sound is :missing and fill is some(level) { text += "\n{start},{level}" }
  }

  text + "\n"
}

pub fn complaint_of(call: Call) -> Complaint {
  time_heard = Moment.from_seconds(call.time)
  Complaint { address: call.site.address, time: time_heard, tolerance: call.tolerance * 1s }
}

pub data Scene { meters: List<Meter>, calls: List<Call>, count: Int, allowance: LossAllowance }

pub fn Scene.verdicts(self, fill: Str?) -> List<Verdict> {
  for index, meter in @meters { Fs.write_file("{index}.csv", log_of(meter, fill)) }
  folder = grants.fake_folder()
  noisematch.check_all(
    folder.readable,
    @calls.map(complaint_of),
    @count * 20s,
    limit_at,
    @allowance,
  )
}

pub fn Scene.report(self) -> Report {
  folder = grants.fake_folder()
  complaints = @calls.map(complaint_of)
  noisematch.check_all_carrying_on(folder.readable, complaints, @count * 20s, limit_at, @allowance)
}

// A call from every site, every seven seconds.
pub fn calls_throughout(tolerance: Leeway) -> List<Call> {
  Site.all.flat_map(site => List.filled_by(75, at => Call { site, time: at * 7 - 120, tolerance }))
}

// A whole deployment of fast samples, whose sound changes now and then, and which loses a few.
fn lossy_meter(edit rng: random.Rng) -> Meter {
  heard: List<Sound> = [:quiet, :quiet, :quiet, :hum, :hum, :hum, :traffic, :party]
  var sounds = List<Sound>(), sound = Sound.quiet
  rarity = 15 + rng.below(100)
  while sounds.size < 120 {
    if rng.below(12) == 0 { sound = heard[rng.below(heard.size)] }
    sounds.push(match rng.below(rarity) {
      0..=2 => :missing
      3 => :stall
      else => sound
    })
  }

  gain = [0, 7, -11, 60, -60][rng.below(5)]
  Meter { sites: [:mill, :kiln, :yard], deployed: rng.below(60) - 60, gain, sounds, pace: :fast }
}

pub fn scene_of(seed: Int) -> Scene {
  var rng = random.new(seed)
  meters = List.filled_by(1 + rng.below(2), _ => lossy_meter(edit rng))
  calls = List.filled_by(9, at => Call {
    site: Site.all[at % 3],
    time: rng.below(340),
    tolerance: [0, 5, 30, 60][rng.below(4)],
  })

  Scene {
    meters,
    calls,
    count: [2, 3, 6, 7][rng.below(4)],
    allowance: [0, 4, 7, 10, 10][rng.below(5)],
  }
}

// A scene with one log, and calls throughout it.
pub fn lone_scene_of(seed: Int) -> Scene {
  scene = scene_of(seed)
  Scene { ..scene, meters: [scene.meters[0]], calls: calls_throughout(scene.calls[0].tolerance) }
}

// What a fault leaves unknown: where the log's meter stood, when it stood there, or what it heard.
pub type Unknown = nothing | sites | dates | levels

pub table Fault | unknown: Unknown | from: Str    | to: Str {
  sound         | :nothing         | "time,level" | "time,level"
  no_address    | :sites           | "address,"   | "site,"
  bad_note      | :sites           | "time,level" | "mic,1/2\" wide\ntime,level"
  bad_interval  | :dates           | "interval,"  | "interval,about "
  no_mark       | :dates           | "collected," | "due,"
  long_interval | :levels          | "interval,"  | "interval,99"
  bad_last_row  | :levels          | "END"        | "1970-01-02 00:00:00,oops"
}

// Every log is sound but for its fault.
fn write_faulty(file: Str, meter: Meter, fault: Fault) {
  Fs.write_file(file, "{log_of(meter)}END".replace(fault.from, fault.to).replace("END", ""))
}

// Up to four logs, at different sites and times, of which about half have a fault.
pub fn faulty_scene_of(seed: Int) -> (Scene, List<Fault>) {
  var scene = scene_of(seed), rng = random.new(seed)
  scene.meters += List.filled_by(rng.below(3), _ => lossy_meter(edit rng))
  for edit meter in scene.meters {
    meter.sites = [Site.all[rng.below(3)], Site.all[rng.below(3)]]
    meter.deployed = rng.below(300) - 100
  }

  scene.calls.truncate(rng.below(10))
  faults =
    scene.meters.map(_ => if rng.below(2) == 0 { Fault.sound } else { Fault.all[rng.below(7)] })
  for index, meter in scene.meters { write_faulty("{index}.csv", meter, faults[index]) }
  (scene, faults)
}
