fn equivalent(samples: [Level]) -> Level { sliding_equivalents(samples, samples.size)[0] }

test equivalent {
  [60, 70]          => 67.40
  [40, 40, 40, 100] => 93.98
  [0, 200]          => 196.99
  [45, 45.01, 45]   => 45
}

test "a steady sound's equivalent level is its own, at every level" {
  for units in 0..=20_000 {
    level: Level = Decibels.units(units)
    expect equivalent([level, level, level]) == level
  }
}

test "a bang leaves no trace once it has left the window" {
  expect sliding_equivalents([200, 20, 20, 20], 2) == [196.99, 20, 20]
}

test "each level is the textbook formula's, to the nearest hundredth" (samples: List<Level>) {
  for count in 1..=samples.size {
    for first, level in sliding_equivalents(samples, count) {
      var total = 0.0
      for sample in samples[first..first + count] { total += F64(10).pow(F64(sample) / 10.0) }
      expect (F64(level) - 10.0 * (total / F64(count)).log10()).abs() <= 0.005001
    }
  }
}
