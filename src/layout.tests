fn layout_with(landmarks: [Bounds]) -> Layout {
  Layout {
    unit: 1.0,
    landmarks,
    reserved: [],
    labels: [],
    leaders: [],
    small_canvas: none,
    spare: 0.0,
  }
}

const at_origin = Callout {
  anchor: vec2(0.0, 0.0),
  size: vec2(4.0, 2.0),
  edges: [vec2(1.0, 0.0)],
  color: "#000",
}

test "a label goes where it belongs, and the next one has to move" {
  var layout = layout_with([])
  home = Bounds.centered(Point.zero(), at_origin.size)
  expect layout.put(home) == home and layout.put(home) is none
  moved = layout.put_near(at_origin) else panic("there's room")
  expect (moved.center() - vec2(0.0, -4.0)).length() < 1e-9
  expect layout.outliers() == [moved.low, moved.high]
}

test "a label that can't be left out goes as far as it has to" {
  crowd = Bounds.centered(Point.zero(), vec2(300.0, 300.0))
  var layout = layout_with([crowd])
  expect layout.put_near(at_origin) is none
  (first, second) = (layout.put_anywhere(at_origin), layout.put_anywhere(at_origin))
  expect not first.meets(crowd) and not second.meets_any([crowd, first])
  expect layout.leaders.map(leader => (leader.line.from, leader.label))
    == [(Point.zero(), first), (Point.zero(), second)]
}
