import ./helpers { utc }

fn evening(from: Str, to: Str) -> Span {
  Span { start: utc("2026-11-01 {from}"), end: utc("2026-11-01 {to}") }
}

// The night limit starts at 23:00, and fireworks are allowed for a minute at 23:30.
fn limit_at(_address: Str, moment: Moment) -> Level {
  if moment == utc("2026-11-01 23:30:00") { return 90 }
  if moment < utc("2026-11-01 23:00:00") { 55 } else { 45 }
}

fn limit_for(from: Str, to: Str) -> Level {
  Limits.fetch(evening("22:49:30", "23:40:00"), "12 Mill Lane", limit_at).during(evening(from, to))
}

test limit_for {
  "22:49:30", "22:54:30"        => 55
  "22:59:59.999", "23:05:00"    => 55
  "23:00:00", "23:05:00"        => 45
  "23:25:00", "23:30:00"        => 45
  "23:25:00", "23:30:00.000001" => 90
  "23:28:00", "23:33:00"        => 90
  "23:31:00", "23:40:00"        => 45
}

port Zoning {
  limit_at(moment: Moment) readonly -> Level
}

test "the lookup is asked once for each minute" {
  for _ in 0..3 { Zoning.limit_at.answer_next(45) }
  _ = Limits.fetch(
    evening("22:58:30", "23:01:00"),
    "12 Mill Lane",
    (_, moment) => Zoning.limit_at(moment),
  )
  expect Zoning.limit_at.calls.map(call => call.args.moment)
    == [utc("2026-11-01 22:58:00"), utc("2026-11-01 22:59:00"), utc("2026-11-01 23:00:00")]
}

// The starts of the periods, as minutes, where these are the limits from minute 0.
fn periods_in(by_minute: [Level], length: Duration) -> List<Int> {
  fetched = Span { start: Moment.epoch(), end: Moment.epoch() + by_minute.size * 1m }
  Limits
    .fetch(fetched, "12 Mill Lane", (_, moment) => by_minute[minute_of(moment)])
    .periods(length)
    .map(period => minute_of(period.start))
}

test periods_in {
  [55, 45, 45, 50], 2m     => [1]
  [55, 45, 45, 50], 1m     => []
  [55, 45, 50, 50], 2m     => []
  [55, 45, 45, 40], 2m     => []
  [40, 45, 45, 50], 2m     => []
  [55, 45, 44, 45, 55], 3m => []
  [55, 45, 55, 40, 41], 1m => [1, 3]
  [55, 45, 55, 55], 90s    => []
}
