// Corrects a meter's clock, on the assumption that it drifted steadily between two sync marks.
import time
import ./problems { Problem }

// A reading of a meter's own clock, in milliseconds. It has no time zone, and only a Correction can
// say what time it really was.
pub type MeterTime = distinct Int where time.min_millis <= Int(it) <= time.max_millis

// Reads a time such as 2026-11-02 23:00:00 or 2026-11-02T23:00:00.125. Anything finer than a
// millisecond is refused, since dropping it could merge two times.
pub fn MeterTime.read(text: Str) -> MeterTime? {
  micros = (try time.parse("{text}Z")).micros()
  if micros % 1000 == 0 { MeterTime.of(micros / 1000) } else { none }
}

pub MeterTime is Shown {
  fn text(self) -> Text {
    stamp = time.format_ms(Moment.from_ms(Int(self)))
    stamp.trim_suffix("Z").trim_suffix(".000").replace("T", " ")
  }
}

// What the meter's clock showed, and the true time that was noted beside it.
pub data SyncMark { raw: MeterTime, actual: Moment }

pub type Correction { pub readonly deployed: SyncMark, pub readonly collected: SyncMark }
  where marks_agree(deployed, collected)
  // Every window's times come from a Correction, so no verdict rests on a clock that jumped.
  claim is_only_drift(@deployed, @collected)

// Whether a clock gained or lost at most two minutes, and one more for each true day, in
// proportion.
spec fn is_only_drift(deployed: SyncMark, collected: SyncMark) -> Bool {
  actual_span = collected.actual.micros() - deployed.actual.micros()
  gained = (Int(collected.raw) - Int(deployed.raw)) * 1000 - actual_span
  (max(gained, -gained) - 2m.micros()) * 24h.micros() <= actual_span * 1m.micros()
}

// A clock that seems to have run at under half speed, or over double, has a mistyped mark and not
// drift, and its windows would be nothing like the length that was asked for.
//
// This also keeps corrected times apart. They count microseconds where raw times count
// milliseconds, so rounding can't merge two times of a meter that runs fast.
fn marks_agree(deployed: SyncMark, collected: SyncMark) -> Bool {
  raw_span = (Int(collected.raw) - Int(deployed.raw)) * 1000
  actual_span = collected.actual.micros() - deployed.actual.micros()
  raw_span > 0 and raw_span <= 2 * actual_span and actual_span <= 2 * raw_span
}

// Fails unless collection came after deployment, by the same time on both clocks apart from drift.
pub fn Correction.of(deployed: SyncMark, collected: SyncMark) -> Correction fails Problem {
  claim succeeds == (marks_agree(deployed, collected) and is_only_drift(deployed, collected))
  claim if not marks_agree(deployed, collected) { fails :marks_disagree }
  claim if succeeds {
    result.deployed == deployed and result.collected == collected
  }

  if not marks_agree(deployed, collected) { fail :marks_disagree }

  // A jump would be spread over the whole deployment, and move noise to times that were quiet.
  gained = gain_between(deployed, collected)
  allowed = 2m + (collected.actual - deployed.actual) / (24h / 1m)
  if gained.abs() > allowed { fail :clock_jumped(gained) }

  Correction { deployed, collected }
}

// It's negative if the meter's clock lost time.
fn gain_between(deployed: SyncMark, collected: SyncMark) -> Duration {
  (Int(collected.raw) - Int(deployed.raw)) * 1ms - (collected.actual - deployed.actual)
}

// How much the meter's clock gained in a true day. It's negative if the clock ran slow.
pub fn Correction.drift_per_day(self) -> Duration {
  actual_span = (@collected.actual - @deployed.actual).micros()
  gained = gain_between(@deployed, @collected).micros()
  micros = gained.mul_div(24h.micros(), actual_span, :half_even) else panic("it's at most a day")
  micros * 1us
}

// Nothing is known of the clock outside its marks, so only a time between them can be corrected.
pub fn Correction.covers(self, raw: MeterTime) -> Bool { @deployed.raw <= raw <= @collected.raw }

// The true time at which the meter's clock showed `raw`, rounded down to a microsecond.
pub fn Correction.correct(self, raw: MeterTime) -> Moment {
  require @covers(raw)

  claim @deployed.actual <= result <= @collected.actual
  claim if raw == @deployed.raw { result == @deployed.actual }
  claim if raw == @collected.raw { result == @collected.actual }

  actual_span = (@collected.actual - @deployed.actual).micros()
  raw_span = Int(@collected.raw) - Int(@deployed.raw)
  raw_elapsed = Int(raw) - Int(@deployed.raw)
  elapsed = actual_span.mul_div(raw_elapsed, raw_span, :floor) else never
  @deployed.actual + elapsed * 1us
}

pub proof fn corrected_times_increase(clock: Correction, earlier: MeterTime, later: MeterTime) {
  require clock.covers(earlier), clock.covers(later), earlier < later

  claim clock.correct(earlier) < clock.correct(later)
}

// A corrected time is as far between the true marks as the raw time is between the raw ones, to
// within a microsecond.
pub proof fn drift_is_spread_evenly(clock: Correction, raw: MeterTime) {
  require clock.covers(raw)

  spec raw_span = Int(clock.collected.raw) - Int(clock.deployed.raw)
  spec raw_elapsed = Int(raw) - Int(clock.deployed.raw)
  spec actual_span = clock.collected.actual.micros() - clock.deployed.actual.micros()
  spec elapsed = clock.correct(raw).micros() - clock.deployed.actual.micros()
  claim elapsed * raw_span <= raw_elapsed * actual_span < (elapsed + 1) * raw_span
}

pub proof fn a_right_clock_is_left_alone(clock: Correction, raw: MeterTime) {
  require clock.covers(raw)
  require clock.deployed.actual.micros() == Int(clock.deployed.raw) * 1000
  require clock.collected.actual.micros() == Int(clock.collected.raw) * 1000

  claim clock.correct(raw).micros() == Int(raw) * 1000
}
