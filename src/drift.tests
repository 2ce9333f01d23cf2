import ./helpers { shown, utc }

fn mark(raw: Str, actual: Str) -> SyncMark { SyncMark { raw: shown(raw), actual: utc(actual) } }

// Corrects a time in a ten-day deployment, at the end of which the meter showed `at_collection`.
fn corrected(at_collection: Str, raw: Str) -> Moment {
  clock = Correction.of(
    mark("2026-11-01 12:00:00", "2026-11-01 12:00:00"),
    mark(at_collection, "2026-11-11 12:00:00"),
  ) else panic("the marks are in order")

  clock.correct(shown(raw))
}

test "drift is spread evenly between the marks" {
  expect corrected("2026-11-11 12:00:40", "2026-11-06 12:00:20") == utc("2026-11-06 12:00:00")
  expect corrected("2026-11-11 11:59:20", "2026-11-02 11:59:56") == utc("2026-11-02 12:00:00")
}

test "a clock that was never set is corrected too" {
  clock = Correction.of(
    mark("2000-01-01 00:00:00", "2026-11-01 12:00:00"),
    mark("2000-01-03 00:00:06", "2026-11-03 12:00:00"),
  ) else panic("the marks are in order")

  expect clock.correct(shown("2000-01-02 00:00:03")) == utc("2026-11-02 12:00:00")
}

test "a fast meter's neighboring times stay apart" {
  first = corrected("2026-11-11 12:00:40", "2026-11-06 12:00:20.000")
  second = corrected("2026-11-11 12:00:40", "2026-11-06 12:00:20.001")
  expect second - first == 999us
}

test "marks thousands of years apart don't overflow" {
  clock = Correction.of(
    mark("0000-01-01 00:00:00", "0000-01-01 00:00:00"),
    mark("9999-12-31 23:59:59", "9999-12-31 23:59:59"),
  ) else panic("the marks are in order")

  expect clock.correct(shown("9000-01-01 00:00:00")) == utc("9000-01-01 00:00:00")
}

test "collection has to follow deployment on both clocks" {
  (earlier, noon, later) = ("2026-11-01 11:00:00", "2026-11-01 12:00:00", "2026-11-01 13:00:00")
  wrong = each(earlier, noon)
  expect Correction.of(mark(noon, noon), mark(wrong, later)) is none
  expect Correction.of(mark(noon, noon), mark(later, wrong)) is none
}

// The drift of a meter that was on site from the 1st to the 11th.
fn drift_if_it_showed(at_collection: Str) -> Duration? {
  Correction.of(
    mark("2026-11-01 12:00:00", "2026-11-01 12:00:00"),
    mark(at_collection, "2026-11-11 12:00:00"),
  ).map(clock => clock.drift_per_day())
}

test drift_if_it_showed {
  "2026-11-11 12:00:42" => 4.2s
  "2026-11-11 11:59:30" => -3s
  "2026-11-21 12:00:00" => 24h
  "2026-11-21 12:00:01" => none
  "2026-11-06 12:00:00" => -12h
  "2026-11-06 11:59:59" => none
  "2062-11-11 12:00:00" => none
}

test "a meter's time has no zone, and nothing finer than a millisecond" {
  expect shown("2026-11-02T23:00:00.1").text() == "2026-11-02 23:00:00.100"
  expect shown("2026-11-02 23:00:00").text() == "2026-11-02 23:00:00"
  for text in ["", "2026-11-02 23:00", "2026-11-02 23:00:00Z", "2026-11-02 23:00:00.0005"] {
    expect MeterTime.read(text) is none
  }
}
