// Each edge is given as its x at the top and its x at the bottom.
fn shape(top: F64, bottom: F64, left: (F64, F64), right: (F64, F64)) -> Trapezoid {
  Trapezoid {
    left: Edge { top: vec2(left.0, top), bottom: vec2(left.1, bottom) },
    right: Edge { top: vec2(right.0, top), bottom: vec2(right.1, bottom) },
  }
}

fn Trapezoid.runs(self) -> List<List<(Int, Int)>> {
  var pixels = Region.blank_over(region.Rect { left: 0, top: 0, right: 6, bottom: 4 })
  @draw(edit pixels)
  pixels.rows.map(line => line.spans.map(span => (span.start, span.end)))
}

test "every pixel that's touched is drawn" {
  expect shape(0.5, 2.5, (4.5, 0.5), (4.5, 5.1)).runs() == [[(3, 5)], [(1, 5)], [(0, 6)], []]
  expect shape(1.4, 1.401, (2.4, 2.4), (2.401, 2.401)).runs() == [[], [(2, 3)], [], []]
}

test "rounding error doesn't add a pixel" {
  low = 1.0 - 1e-12
  high = 3.0 + 1e-12
  expect shape(low, high, (low, low), (high, high)).runs() == [[], [(1, 3)], [(1, 3)], []]
}

test "a sliver is a hairline at any slope, and a narrow gap isn't" {
  expect shape(0.0, 100.0, (5.0, 5.0), (5.0 + 1e-9, 5.0)).is_hairline()
  expect shape(0.0, 1e-9, (0.0, 0.0), (100.0, 100.0)).is_hairline()
  expect shape(0.0, 1e-4, (0.0, 1000.0), (0.001, 1000.001)).is_hairline()
  expect not shape(0.0, 100.0, (5.0, 5.0), (5.001, 5.0)).is_hairline()
  expect not shape(0.0, 0.001, (0.0, 0.0), (100.0, 100.0)).is_hairline()
}

test "a trapezoid that has been rounded flat is still drawn" {
  expect shape(1.5, 1.5, (2.5, 2.5), (3.5, 3.5)).runs() == [[], [(2, 4)], [], []]
}
