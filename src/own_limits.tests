import ./drift { MeterTime }

fn span(from: Int, to: Int) -> Span {
  Span { start: Moment.from_seconds(from), end: Moment.from_seconds(to) }
}

type Step = Int where 0 <= it <= 3

// How much later a window starts and ends than the one before it.
data Next { start: Step, end: Step, level: Level }

test "a sweep finds the quietest window that a scan would" (steps: List<Next>) {
  var windows = List<Window>(), from = 0, to = 5
  for Next { start, end, level } in steps {
    from += start
    to = max(to + end, from + 1)
    meter_start = MeterTime(from * 1000)
    windows.push(Window { span: span(from, to), meter_start, level, least_level: 0, lost: 0s })
  }

  var sweep = Sweep {}
  for second in each(-1, 4)..=to {
    sample = span(second, second + 1)
    expect sweep.quietest_around(sample, windows)
      == windows.filter(one => one.span.contains(sample)).map(one => one.level).min()
  }
}
