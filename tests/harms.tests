// What must never happen, on generated logs. No test here asks the model for a verdict, so a rule
// that is wrong in both the model and the package can still be caught.
import grants
import noisematch { BadLog, Level, Span, Verdict }
import random
import system { FakeDisk }
import ./model { gaps_of, micros_in, overlap }
import ./scenes {
  Call, Count, Gain, Leeway, Meter, Scene, Site, Sound, Start, calls_throughout, complaint_of,
  faulty_scene_of, limit_at, log_of, lone_scene_of, scene_of,
}

with Fs, Disk, FileInfo, FileControl = FakeDisk.new()

// The mill's limit is 45 from second 120 to 240, and traffic is 47.
test "noise that is above a period's limit throughout is never dismissed" (
  deployed: Start,
  gain: Gain,
  tolerance: Leeway,
) {
  meter = Meter { sites: [:mill], deployed, gain, sounds: List.filled(24, Sound.traffic) }
  Fs.write_file("0.csv", log_of(meter))
  complaint = complaint_of(Call { site: :mill, time: 180, tolerance })
  match noisematch.check(grants.fake_folder().readable, complaint, 2m, limit_at) {
    :matched(found) => expect found.limit == 45
    :near_miss(closest, _) => panic("it was held to {closest.limit}")
    :no_coverage(_, _, _) => expect deployed > 120
  }
}

// The limits change inside samples and windows, and needn't make a period.
test "a steady noise is never dismissed if it was over the limit for most of a sample in the band" (
  deployed: Start,
  gain: Gain,
  count: Count,
) {
  meter = Meter { sites: Site.all, deployed, gain, sounds: List.filled(24, Sound.traffic) }
  samples = meter.usable().map(one => meter.true_span(one.start, one.end))
  calls = calls_throughout(3)
  for at, verdict in Scene { meters: [meter], calls, count, allowance: 0 }.verdicts(fill: none) {
    if verdict is not :near_miss(_, _) { continue }
    for sample in samples.filter(one => overlap(one, complaint_of(calls[at]).band())) {
      expect 2 * time_under(47, calls[at].site, sample) <= sample.length()
    }
  }
}

// How much of a span had a limit that is under this level.
fn time_under(level: Level, site: Site, span: Span) -> Duration {
  var total = 0s
  for minute in -2..11 {
    start = Moment.from_seconds(minute * 60)
    if site.limit(minute) < level {
      total += max(0s, min(span.end, start + 1m) - max(span.start, start))
    }
  }

  total
}

test "a blank level and an absent row count alike" (seed: Int) {
  scene = scene_of(seed)
  expect scene.verdicts(fill: "") == scene.verdicts(fill: none)
}

test "a match is still a match, whatever the noise was while samples were lost" (seed: Int) {
  scene = scene_of(seed)
  filled = scene.verdicts(fill: each("0", "45", "90"))
  for at, verdict in scene.verdicts(fill: none) {
    if verdict is :matched(found) {
      expect filled[at] is :matched(whole) and whole.excess() >= found.excess()
    }
  }
}

type Cut = Int where 0 <= it <= 120

test "cutting a log into two files never turns a match into a near miss" (seed: Int, cut: Cut) {
  whole = lone_scene_of(seed)
  before = whole.verdicts(fill: none)
  halves = [whole.meters[0].only(index => index < cut), whole.meters[0].only(index => index >= cut)]
  for at, verdict in Scene { ..whole, meters: halves }.verdicts(fill: none) {
    expect not (before[at] is :matched(_) and verdict is :near_miss(_, _))
  }
}

test "losing quiet samples inside a match's window never makes it a near miss" (seed: Int) {
  whole = lone_scene_of(seed)
  meter = whole.meters[0]
  var rng = random.new(seed)
  for at, verdict in whole.verdicts(fill: none) {
    :matched(found) = verdict else continue
    Span { start, end } = found.window.span
    lossy = meter.only(index => {
      sample = meter.true_span(meter.start_of(index), meter.start_of(index + 1))
      is_quiet = meter.sounds[index].decibels is some(level) and level <= found.limit
      not (is_quiet and start < sample.start and sample.end < end and rng.below(4) == 0)
    })

    after = Scene { ..whole, meters: [lossy], calls: [whole.calls[at]] }.verdicts(fill: none)
    expect after is not [:near_miss(_, _)]
  }
}

// Raising every limit by as much keeps the periods.
test "where no sample is above the lowest limit, higher limits would leave the same gaps" (
  seed: Int,
) {
  var scene = scene_of(seed)
  for edit meter in scene.meters {
    for edit sound in meter.sounds {
      if sound.decibels is not none { sound = :quiet }
    }
  }

  (folder, complaints) = (grants.fake_folder().readable, scene.calls.map(complaint_of))
  verdicts = scene.verdicts(fill: none)
  raised = noisematch.check_all(
    folder,
    complaints,
    scene.count * 20s,
    (address, minute) => limit_at(address, minute) + 100,
    scene.allowance,
  )

  expect verdicts.map(gaps_in) == raised.map(gaps_in)
}

fn gaps_in(verdict: Verdict) -> List<Span> {
  if verdict is :no_coverage(gaps, _, _) { gaps } else { [] }
}

test "a near miss lists all that no meter measured, which is within the allowance" (seed: Int) {
  scene = scene_of(seed)
  sampled =
    scene.meters.flat_map(meter => meter.usable().map(one => meter.true_span(one.start, one.end)))
  for at, verdict in scene.verdicts(fill: none) {
    :near_miss(_, skipped) = verdict else continue
    band = complaint_of(scene.calls[at]).band()
    expect gaps_of(band, sampled + skipped).is_empty()
    expect 100 * micros_in(skipped) <= scene.allowance * micros_in([band])
  }
}

// These two go by the calls that don't carry on.
test "a verdict that a complaint gets alone is its entry, and otherwise it isn't dismissed" (
  seed: Int,
) {
  (scene, _) = faulty_scene_of(seed)
  folder = grants.fake_folder().readable
  for at, entry in scene.report().entries {
    complaint = complaint_of(scene.calls[at])
    alone = noisematch.check(
      folder,
      complaint,
      scene.count * 20s,
      limit_at,
      scene.allowance,
    ) catch BadLog(bad) {
      expect entry is :judged(:matched(_)) or (entry is :held(files) and files[0] == bad.file)
      continue
    }

    expect entry == :judged(alone)
  }
}

test "the logs set aside are those that fail the list in turn, and no match needs them" (
  seed: Int,
) {
  (scene, _) = faulty_scene_of(seed)
  report = scene.report()
  (folder, complaints) = (grants.fake_folder().readable, scene.calls.map(complaint_of))
  var failures = List<BadLog>()
  loop {
    verdicts = noisematch.check_all(
      folder,
      complaints,
      scene.count * 20s,
      limit_at,
      scene.allowance,
    ) catch BadLog(bad) {
      _ = Fs.files.swap_remove(bad.file)
      failures.push(bad)
      continue
    }

    expect report.set_aside == failures
    for at, verdict in verdicts {
      expect (report.entries[at] is :judged(:matched(_))) == (verdict is :matched(_))
      if verdict is :matched(_) { expect report.entries[at] == :judged(verdict) }
    }

    return
  }
}
