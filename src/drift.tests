import ./helpers { shown, utc }

fn mark(raw: Str, actual: Str) -> SyncMark { SyncMark { raw: shown(raw), actual: utc(actual) } }

// Corrects a time in a ten-day deployment, at the end of which the meter showed `at_collection`.
fn corrected(at_collection: Str, raw: Str) -> Moment {
  clock = Correction.of(
    mark("2026-11-01 12:00:00", "2026-11-01 12:00:00"),
    mark(at_collection, "2026-11-11 12:00:00"),
  )

  clock.correct(shown(raw))
}

test "drift is spread evenly between the marks" {
  expect corrected("2026-11-11 12:00:40", "2026-11-06 12:00:20") == utc("2026-11-06 12:00:00")
  expect corrected("2026-11-11 11:59:20", "2026-11-02 11:59:56") == utc("2026-11-02 12:00:00")
}

test "a clock that was never set is corrected too" {
  clock = Correction.of(
    mark("2000-01-01 00:00:00", "2026-11-01 12:00:00"),
    mark("2000-01-03 00:00:06", "2026-11-03 12:00:00"),
  )

  expect clock.correct(shown("2000-01-02 00:00:03")) == utc("2026-11-02 12:00:00")
}

test "a fast meter's neighboring times stay apart" {
  first = corrected("2026-11-11 12:00:40", "2026-11-06 12:00:20.000")
  second = corrected("2026-11-11 12:00:40", "2026-11-06 12:00:20.001")
  expect second - first == 999us
}

test "marks thousands of years apart don't overflow" {
  clock = Correction.of(
    mark("0000-01-01 00:00:00", "0000-01-01 00:00:00"),
    mark("9999-12-31 23:59:59", "9999-12-31 23:59:59"),
  )

  expect clock.correct(shown("9000-01-01 00:00:00")) == utc("9000-01-01 00:00:00")
}

test "collection has to follow deployment on both clocks" {
  (earlier, noon, later) = ("2026-11-01 11:00:00", "2026-11-01 12:00:00", "2026-11-01 13:00:00")
  wrong = each(earlier, noon)
  expect Correction.of(mark(noon, noon), mark(wrong, later)) fails :marks_disagree
  expect Correction.of(mark(noon, noon), mark(later, wrong)) fails :marks_disagree
}

// The drift of a meter that was on site from the 1st to the 11th.
fn drift_if_it_showed(at_collection: Str) -> Duration {
  Correction.of(
    mark("2026-11-01 12:00:00", "2026-11-01 12:00:00"),
    mark(at_collection, "2026-11-11 12:00:00"),
  ).drift_per_day()
}

test drift_if_it_showed {
  "2026-11-11 12:00:42" => 4.2s
  "2026-11-11 11:59:30" => -3s
  "2026-11-11 12:12:00" => 72s
  "2026-11-11 11:48:00" => -72s
}

test "marks at under half speed or over double disagree, and any others that are too far out jumped" {
  expect drift_if_it_showed("2026-11-21 12:00:00") fails :clock_jumped(gained) and gained == 240h
  expect drift_if_it_showed("2026-11-06 12:00:00") fails :clock_jumped(gained) and gained == -120h
  for at_collection in ["2026-11-21 12:00:01", "2026-11-06 11:59:59", "2062-11-11 12:00:00"] {
    expect drift_if_it_showed(at_collection) fails :marks_disagree
  }
}

fn is_accepted(on_site: Duration, gained: Duration) -> Bool {
  deployed = SyncMark { raw: MeterTime(0), actual: Moment.epoch() }
  collected = SyncMark { raw: MeterTime((on_site + gained).ms()), actual: Moment.epoch() + on_site }
  _ = Correction.of(deployed, collected) catch _ { return false }
  true
}

test is_accepted {
  1m, 1m             => true
  1m, 1m + 1ms       => false
  1m, -30s           => true
  1m, -30s - 1ms     => false
  12h, 150s          => true
  12h, 150s + 1ms    => false
  12h, -150s         => true
  12h, -150s - 1ms   => false
  24h * 58, 1h       => true
  24h * 58 - 1ms, 1h => false
}

test "a meter's time has no zone, and nothing finer than a millisecond" {
  expect shown("2026-11-02T23:00:00.1").text() == "2026-11-02 23:00:00.100"
  expect shown("2026-11-02 23:00:00").text() == "2026-11-02 23:00:00"
  for text in ["", "2026-11-02 23:00", "2026-11-02 23:00:00Z", "2026-11-02 23:00:00.0005"] {
    expect MeterTime.read(text) is none
  }
}
