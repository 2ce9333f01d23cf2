type Second = Int where 0 <= it <= 12

fn span(from: Int, to: Int) -> Span {
  Span { start: Moment.from_seconds(from), end: Moment.from_seconds(to) }
}

test "gaps come in order, whatever order the spans are in" {
  spans = [span(7, 8), span(0, 3), span(4, 6), span(5, 5), span(20, 30)]
  expect gaps_in(span(2, 10), spans) == [span(3, 4), span(6, 7), span(8, 10)]
  expect gaps_in(span(2, 10), []) == [span(2, 10)]
  expect gaps_in(span(2, 10), [span(5, 10), span(2, 5)]).is_empty()
}

test "sliding windows take up one entry" {
  var spans = List<Span>()
  for start in 0..100 { include(edit spans, span(start, start + 5)) }
  expect spans == [span(0, 104)]
}

test "a second is in a gap if no span has it" (pairs: List<(Second, Second)>) {
  var spans = List<Span>()
  for (from, to) in pairs { include(edit spans, span(from, to)) }
  gaps = gaps_in(span(2, 10), spans)
  for second in 0..12 {
    is_missed = 2 <= second < 10 and not pairs.any(((from, to)) => from <= second < to)
    expect gaps.any(gap => gap.overlaps(span(second, second + 1))) == is_missed
  }
}
