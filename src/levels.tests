fn equivalent(samples: [Level]) -> Level {
  equivalent_of(samples, samples.sum(sample => energy_of(sample)))
}

test equivalent {
  [60, 70]          => 67.40
  [40, 40, 40, 100] => 93.98
  [0, 200]          => 196.99
  [45, 45.01, 45]   => 45
}

test "a steady sound's equivalent level is its own, at every level" {
  for units in 0..=20_000 {
    level: Level = Decibels.units(units)
    expect equivalent([level, level, level]) == level
  }
}

test "each level is the textbook formula's, to the nearest hundredth" (samples: List<Level>) {
  for count in 1..=samples.size {
    for first in 0..=samples.size - count {
      level = equivalent(samples[first..first + count])
      var total = 0.0
      for sample in samples[first..first + count] { total += F64(10).pow(F64(sample) / 10.0) }
      expect (F64(level) - 10.0 * (total / F64(count)).log10()).abs() <= 0.005001
    }
  }
}

fn least(samples: [Level], interval: Int, lost: Int) -> Level {
  least_of(samples, samples.sum(sample => energy_of(sample)), interval, lost)
}

test least {
  [60, 70], 1000, 0                   => 67.40
  [60], 1000, 1000                    => 56.99
  [45.46], 9000, 1000                 => 45
  [45.47], 9000, 1000                 => 45.01
  [0.4], 9, 1                         => 0
  [0.5], 9, 1                         => 0.04
  [200, 200], 9_000_000_000_000, 1000 => 200
}

type Millis = Int where 0 <= it <= 100_000

test "a least level is the textbook formula's with silence, rounded once" (
  samples: List<Level>,
  lost: Millis,
) {
  if samples.is_empty() { return }

  interval = each(1, 125, 60_000)
  var total = 0.0
  for sample in samples { total += F64(interval) * F64(10).pow(F64(sample) / 10.0) }
  exact = 10.0 * (total / F64(samples.size * interval + lost)).log10()
  expect (F64(least(samples, interval, lost)) - max(exact, 0.0)).abs() <= 0.005001
}

test "a guess never changes a level" (level: Level) {
  guess = Level.of(Decibels.units(level.units + each(-1, 0, 1))) else return
  edge = scale.energies[min(2 * level.units + 1, 2 * highest_units)]
  energy = each(edge - 1, edge)
  expect level_of(energy, guess) == level_of(energy, 0)
}
