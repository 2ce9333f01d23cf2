// Equivalent levels (Leq): the level of the mean sound energy of some samples of equal length.
//
// Energies are whole numbers, so a running total stays exact. With floats, a loud sample that had
// left the window would leave behind a rounding error that is larger than a quiet night.

pub type Decibels = Decimal(2)

// A sound pressure level. Air can't carry a sound above about 194 dB.
pub type Level = Decibels where 0 <= it <= 200

const highest_units = 20_000

// The energy at every half of a hundredth of a decibel. The even entries are the levels themselves,
// and the odd ones are the points at which rounding goes from one level to the next.
type Scale { energies: List<i128> }
  where energies.size == 2 * highest_units + 1 and energies[0] > 0 and is_rising(energies)

fn is_rising(energies: [i128]) -> Bool {
  every i in 1..energies.size { energies[i - 1] < energies[i] }
}

const scale = Scale { energies: List.filled_by(2 * highest_units + 1, energy_at_half_step) }

// Ten million at 0 dB, which keeps seven digits, and ten times as much for each 10 dB.
fn energy_at_half_step(step: Int) -> i128 {
  digits = F64(10).pow(7.0 + F64(step % 2000) / 2000.0).round()
  var energy = i128(digits.to_int() else panic("it's at most a hundred million"))
  for _ in 0..step / 2000 { energy *= 10 }
  energy
}

pub fn energy_of(level: Level) -> i128 { scale.energies[2 * level.units] }

// Whether an energy is within half of a hundredth of a decibel of a level.
spec fn is_nearest(level: Level, energy: Int) -> Bool {
  (level == 0 or scale.energies[2 * level.units - 1] <= energy)
    and (level == 200 or energy < scale.energies[2 * level.units + 1])
}

// A right `guess` saves the search, and a window's level is usually that of the one before it.
fn level_of(energy: i128, guess: Level) -> Level {
  claim is_nearest(result, energy)
  claim every level: Level {
    (energy < energy_of(level) or result >= level)
      and (energy > energy_of(level) or result <= level)
  }

  step = 2 * guess.units
  if 0 < guess < 200 and scale.energies[step - 1] <= energy < scale.energies[step + 1] {
    return guess
  }

  var low = 0, high = highest_units
  while low < high {
    invariant 0 <= low <= high <= highest_units
    invariant low == 0 or scale.energies[2 * low - 1] <= energy
    invariant high == highest_units or energy < scale.energies[2 * high + 1]
    decreases high - low

    middle = (low + high) / 2
    if energy < scale.energies[2 * middle + 1] { high = middle } else { low = middle + 1 }
  }

  Decibels.units(low)
}

// Whether a level is neither below the quietest of some samples nor above the loudest.
pub spec fn is_within(level: Level, samples: [Level]) -> Bool {
  (any sample in samples { sample <= level }) and (any sample in samples { level <= sample })
}

// Whether a level is that of the samples' mean energy.
pub spec fn is_equivalent(level: Level, samples: [Level]) -> Bool {
  samples.size > 0 and is_nearest(level, total_energy(samples) / samples.size)
}

// Whether a level is that of some samples' energy, spread over their own time and some silence. It
// can't be below 0 dB, since that's the nearest level to any energy that is lower.
pub spec fn is_least(level: Level, samples: [Level], interval: Int, lost: Int) -> Bool {
  time = samples.size * interval + lost
  time > 0 and is_nearest(level, total_energy(samples) * interval / time)
}

pub spec fn total_energy(samples: [Level]) -> Int { samples.sum(sample => energy_of(sample)) }

// The equivalent level of some samples, given the total of their energies.
pub fn equivalent_of(samples: [Level], total: i128, guess: Level = 0) -> Level {
  proved require samples.size > 0 and total == total_energy(samples)

  claim is_within(result, samples), is_equivalent(result, samples)

  mean = total / samples.size
  proof mean_is_within(samples, mean)
  level_of(mean, guess)
}

// The lowest that the equivalent level can have been, if each sample lasted `interval`, and nothing
// is known about a further time of `lost`.
pub fn least_of(
  samples: [Level],
  total: i128,
  interval: Int,
  lost: Int,
  guess: Level = 0,
) -> Level {
  proved require samples.size > 0 and total == total_energy(samples)
  require interval >= 1, lost >= 0

  claim is_least(result, samples, interval, lost)

  // It's divided in two parts, since `total * interval` needn't fit.
  time = samples.size * interval + lost
  whole = total / time
  level_of(whole * interval + (total - whole * time) * interval / time, guess)
}

pub proof fn nothing_lost_is_the_level(level: Level, samples: [Level], interval: Int) {
  require interval >= 1, is_equivalent(level, samples)

  claim is_least(level, samples, interval, 0)
}

pub proof fn samples_have_one_level(level: Level, other: Level, samples: [Level]) {
  require is_equivalent(level, samples), is_equivalent(other, samples)

  claim level == other
}

// If any samples at all had been taken in the lost time, the level would be at least the least.
pub proof fn lost_time_blames_nobody(
  least: Level,
  level: Level,
  samples: [Level],
  missed: [Level],
  whole: [Level],
  interval: Int,
  lost: Int,
) {
  require interval >= 1, samples.size > 0, is_least(least, samples, interval, lost)
  require missed.size * interval <= lost, is_permutation(whole, samples + missed)
  require is_equivalent(level, whole)

  claim level >= least

  permutation_sum(whole, samples + missed, sample => energy_of(sample))
  sum_join(samples, missed, sample => energy_of(sample))
  prove every sample: Level { energy_of(sample) >= 0 } by {
    energies_are_positive(2 * sample.units)
  }

  prove total_energy(missed) >= 0 and total_energy(samples) >= 0
  prove total_energy(whole) >= total_energy(samples)
  spec time = samples.size * interval + lost
  prove whole.size * interval <= time
  spread_no_further(total_energy(samples), total_energy(whole), whole.size, interval, time)
}

proof fn energies_are_positive(step: Int) {
  require 0 <= step < scale.energies.size
  decreases step

  claim scale.energies[step] > 0

  if step > 0 { energies_are_positive(step - 1) }
}

proof fn spread_no_further(part: Int, whole: Int, count: Int, interval: Int, time: Int) {
  require 0 <= part <= whole, count >= 1, interval >= 1, count * interval <= time

  claim part * interval / time <= whole / count
}

proof fn mean_is_within(samples: [Level], mean: Int) {
  require samples.size > 0, mean == total_energy(samples) / samples.size

  claim any sample in samples { energy_of(sample) <= mean }
  claim any sample in samples { mean <= energy_of(sample) }

  // If every sample were above the mean, or every one below it, their total would be wrong.
  if every sample in samples { energy_of(sample) > mean } {
    sum_bounds(samples, sample => energy_of(sample), mean + 1, i128.max_value())
  }

  if every sample in samples { energy_of(sample) < mean } {
    sum_bounds(samples, sample => energy_of(sample), i128.min_value(), mean - 1)
  }
}
