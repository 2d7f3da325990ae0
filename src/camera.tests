import ./samples { Sample }

fn view_of(key: Str) -> View { views(Sample { keys: "\{\"frame\": 1, {key}}" }.shot())[0] }

fn rounded(point: Point) -> (F64, F64) { (point.x.round_to(6), point.y.round_to(6)) }

test "the field grows with distance, and shrinks with zoom" {
  expect view_of(`"x": 10`).field(100.0).map(rounded)
    == [(-90.0, -50.0), (110.0, -50.0), (110.0, 50.0), (-90.0, 50.0)]
  expect rounded(view_of(`"z": -100`).field(100.0)[2]) == (200.0, 100.0)
  expect rounded(view_of(`"zoom": 4`).field(100.0)[2]) == (25.0, 12.5)
  expect view_of(`"zoom": 4, "z": 50`).magnification(100.0).is_near(8.0, 1e-9)
}

test "a pan looks right, a tilt looks up, and a roll turns the frame clockwise" {
  pan = view_of(`"pan": 45, "zoom": 2`)
  expect rounded(pan.project(pan.aim.center, 100.0)) == (100.0, 0.0)
  tilt = view_of(`"tilt": 45`)
  expect rounded(tilt.project(tilt.aim.center, 100.0)) == (0.0, -100.0)
  expect rounded(view_of(`"roll": 90`).field(100.0)[0]) == (50.0, -100.0)
}

test "frames between keys move steadily or with ease, and keep what a key leaves out" {
  keys = """
    \{"frame": 11, "y": 7}, \{"frame": 15, "x": 32}, \{"frame": 19, "x": 64, "ease": "smooth"}
    """
  frames = views(Sample { keys }.shot())
  expect frames.map(view => view.aim.position.x)
    == [0.0, 8.0, 16.0, 24.0, 32.0, 37.0, 48.0, 59.0, 64.0]
  expect frames.all(view => view.aim.position.y == 7.0)
  expect frames.filter(view => view.key_count == 1).map(view => view.frames.first) == [11, 15, 19]
}

test "the first frame that sees to the horizon is refused" {
  expect views(Sample { keys: `{"frame": 0}, {"frame": 60, "pan": 60}` }.shot()) fails SeesHorizon {
    frame: 45,
  }

  expect view_of(`"pan": 180`) fails SeesHorizon { frame: 1 }
}

test "a layer that the camera has reached is out of sight" {
  expect view_of(`"z": 99.9`).faces(100.0)
  expect not view_of(each(`"z": 99.99999999999999`, `"z": 100`, `"z": 101`)).faces(100.0)
}

test "a hold is one view, however many keys it has" {
  keys = """
    \{"frame": 1}, \{"frame": 5}, \{"frame": 6, "x": 0}, \{"frame": 8, "x": 2}, \{"frame": 99}
    """
  found = views(Sample { keys }.shot())
  expect found.map(view => (view.frames.first, view.frames.last, view.key_count))
    == [(1, 6, 3), (7, 7, 0), (8, 99, 2)]
}
