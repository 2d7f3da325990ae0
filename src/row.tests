fn row_of(ends: [(Int, Int)]) -> Row {
  var line = Row.empty()
  for (start, end) in ends { line.add(Span { start, end }) }
  line
}

fn Row.ends(self) -> List<(Int, Int)> { @spans.map(span => (span.start, span.end)) }

test "runs that touch or overlap are joined" {
  expect row_of([(8, 9), (0, 2), (4, 6)]).ends() == [(0, 2), (4, 6), (8, 9)]
  expect row_of([(8, 9), (0, 2), (4, 6), (2, 5)]).ends() == [(0, 6), (8, 9)]
  expect row_of([(0, 2)]).union(row_of([(2, 3), (5, 6)])).ends() == [(0, 3), (5, 6)]
  expect row_of([(0, 1), (3, 4), (9, 10)]).widened(1, 1).ends() == [(-1, 5), (8, 11)]
  expect row_of([(0, 1), (3, 4), (9, 10)]).widened(0, 2).ends() == [(0, 6), (9, 12)]
}

test "removing pixels can split a run" {
  expect row_of([(0, 10), (12, 14)]).without(row_of([(2, 4), (9, 20)])).ends() == [(0, 2), (4, 9)]
}
