type Small = Int where 0 <= it <= 20

fn span(start: Size, end: Size) -> Span { Span { start, end } }

test "spans that touch are joined" {
  var coverage = Coverage()
  for each_span in [span(0, 2), span(2, 5), span(6, 7)] { coverage.push(each_span) }
  expect coverage.spans == [span(0, 5), span(6, 7)]
  expect coverage.gaps(span(1, 9)) == [span(5, 6), span(7, 9)]
}

test "the gaps are the uncovered offsets, in order" (has: List<Bool>, start: Small, more: Small) {
  var coverage = Coverage()
  for at, is_covered in has {
    if is_covered { coverage.push(span(at, at + 1)) }
  }

  var expected = List<Int>(), found = List<Int>()
  for at in start..=start + more {
    if has.get(at) != true { expected.push(at) }
  }

  for gap in coverage.gaps(span(start, start + more + 1)) {
    for at in gap.start..gap.end { found.push(at) }
  }

  expect found == expected
}
