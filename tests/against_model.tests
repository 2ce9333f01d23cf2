// Compares whole verdicts with the model's, on generated logs.
import grants
import noisematch { Entry, LossAllowance, Verdict }
import system { FakeDisk }
import ./model { is_bad, modeled, modeled_entry }
import ./scenes {
  Call, Count, Meter, Scene, Sound, calls_throughout, complaint_of, faulty_scene_of, limit_at,
  scene_of,
}

with Fs, Disk, FileInfo, FileControl = FakeDisk.new()

// Writes the meters' logs, and expects each call to get the model's verdict.
fn checked(
  meters: [Meter],
  calls: [Call],
  count: Int,
  allowance: LossAllowance = 0,
) -> List<Verdict> {
  verdicts = Scene { meters, calls, count, allowance }.verdicts(fill: none)
  expect verdicts.size == calls.size
  for at, call in calls {
    expect (call, verdicts[at]) == (call, modeled(meters, call, count * 20, allowance))
  }

  verdicts
}

fn has_every_kind(verdicts: [Verdict]) -> Bool {
  verdicts.any(verdict => verdict is :matched(_))
    and verdicts.any(verdict => verdict is :near_miss(_, _))
    and verdicts.any(verdict => verdict is :no_coverage(_, _, _))
}

type Meters = List<Meter> where it.size <= 4

test "every verdict is the model's" (
  meters: Meters,
  calls: List<Call>,
  count: Count,
  allowance: LossAllowance,
) {
  verdicts = checked(meters, calls, count, allowance)
  folder = grants.fake_folder()
  window = count * 20s
  for at, call in calls {
    expect noisematch.check(folder.readable, complaint_of(call), window, limit_at, allowance)
      == verdicts[at]
  }
}

// Meters that Stet draws have mostly short logs, so the next tests sweep across long ones.
const pattern: List<Sound> = [:quiet, :quiet, :quiet, :missing, :quiet, :traffic, :party, :quiet]

test "two meters at one address fill each other's gaps" {
  sounds = pattern + pattern + pattern
  meters = [
    Meter { sites: [:mill], deployed: 0, gain: 7, sounds },
    Meter { sites: [:mill], deployed: 130, gain: -11, sounds },
  ]

  calls = List.filled_by(420, at => Call { site: :mill, time: at - 20, tolerance: 9 })
  expect has_every_kind(checked(meters, calls, 2))
}

test "neighbors who share a meter are each held to their own limits, as those change" {
  sounds = pattern + pattern + pattern
  meter = Meter { sites: [:mill, :kiln, :yard], deployed: -70, gain: each(0, -11), sounds }
  expect has_every_kind(checked([meter], calls_throughout(each(0, 45)), each(1, 2, 7)))
}

test "an exceedance is found however many gaps come before it" {
  var sounds = List.filled_by(21, at => if at % 2 == 0 { Sound.missing } else { :quiet })
  sounds[each(0..10) * 2 + 1] = :party
  meter = Meter { sites: [:mill, :kiln, :yard], deployed: 0, gain: 7, sounds }
  expect checked([meter], calls_throughout(each(5, 400)), 1).any(verdict => verdict is :matched(_))
}

// A window of three samples is as long as the kiln's and the yard's periods, and six the mill's.
test "a period is judged by its own samples, whichever way the clock drifts" {
  (gain, tolerance, count) = (each(-60, 0, 60), each(0, 45), each(3, 6))
  var verdicts = List<Verdict>()
  for missing in [0, 6, 9, 13] {
    var sounds = List.filled_by(24, at => if 8 <= at < 15 { Sound.traffic } else { :quiet })
    sounds[missing] = :missing
    meter = Meter { sites: [:mill, :kiln, :yard], deployed: -7, gain, sounds }
    verdicts += checked([meter], calls_throughout(tolerance), count)
  }

  expect has_every_kind(verdicts)
}

test "a period needs one log that has all of it, and either of two will do" {
  whole = List.filled(24, Sound.quiet)
  var broken = copy whole
  broken[each(6..14)] = :missing
  meters = [
    Meter { sites: [:mill, :kiln], deployed: each(0, 150), gain: 7, sounds: whole },
    Meter { sites: [:mill, :kiln], deployed: 3, gain: -11, sounds: broken },
  ]

  _ = checked(if each(true, false) { meters } else { meters.reversed() }, calls_throughout(9), 6)
}

test "every verdict on logs that lose samples is the model's" (seed: Int) {
  Scene { meters, calls, count, allowance } = scene_of(seed)
  _ = checked(meters, calls, count, allowance)
}

test "those logs give matches with lost time, near misses that skip, and doubtful windows" {
  var verdicts = List<Verdict>()
  for seed in 0..100 {
    Scene { meters, calls, count, allowance } = scene_of(seed)
    _ = Fs.files.swap_remove("1.csv")
    verdicts += checked(meters, calls, count, allowance)
  }

  expect verdicts.any(verdict => verdict is :matched(found) and found.window.lost > 0s)
  expect verdicts.any(verdict => verdict is :near_miss(_, skipped) and skipped.size > 1)
  expect verdicts.any(
    verdict => verdict is :no_coverage(_, some(closest), _) and closest.window.level > closest.limit
  )
}

test "carrying on gives the model's entries, and sets aside just the logs that are bad" (
  seed: Int,
) {
  (scene, faults) = faulty_scene_of(seed)
  report = scene.report()
  expect report.entries == scene.calls.map(call => modeled_entry(scene, faults, call))

  var bad = List<Text>()
  for index, meter in scene.meters {
    if is_bad(meter, faults[index], scene.calls) { bad.push("{index}.csv") }
  }

  expect report.set_aside.map(log => log.file) == bad
}

test "those logs give every kind of verdict beside a bad log, and hold for more than one" {
  var entries = List<Entry>()
  for seed in 0..100 {
    Fs.files.retain((name, _) => not name.ends_with(".csv"))
    report = faulty_scene_of(seed).0.report()
    if not report.set_aside.is_empty() { entries += report.entries }
  }

  expect has_every_kind(entries.filter_map(entry => if entry is :judged(verdict) {
    verdict
  } else {
    none
  }))

  expect entries.any(entry => entry is :held([_, _, ..]))
}
