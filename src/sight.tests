import ./region { Rect }
import ./samples { Sample, cutout_wall, pillar, sheer, still }

fn look_at_wall(keys: Str, solids: Str = "") -> Sight? {
  scene = Sample { keys, solids: [solids] }.shot()
  look(camera.views(scene), scene.solids, scene.layers[0], scene.border)
}

fn wall(keys: Str, solids: Str = "") -> Sight {
  look_at_wall(keys, solids) else panic("the wall is seen")
}

fn Sight.top_runs(self) -> List<(Int, Int)> {
  @seen.row(0).spans.map(span => (span.start, span.end))
}

test "a still camera sees exactly one screen, and a move adds to it" {
  expect wall(still).seen.bounds() == Rect { left: 0, top: 0, right: 200, bottom: 100 }
  expect wall(`{"frame": 1}, {"frame": 5, "x": 50.25}`).seen.area() == 251 * 100
}

test "the gap between two frames that are far apart isn't seen" {
  expect wall(`{"frame": 1}, {"frame": 2, "x": 300}`).top_runs() == [(0, 200), (300, 500)]
}

test "the pixels suit the closest view, wherever it comes in the shot" {
  sight = wall(`{"frame": 1}, {"frame": 4, "z": 75}, {"frame": 9, "z": 0}`)
  expect sight.closest_frame == 4
  expect sight.seen.bounds() == Rect { left: 0, top: 0, right: 800, bottom: 400 }
}

test "a moving camera sees around a solid" {
  expect wall(still, pillar(50, -10, 10)).top_runs() == [(0, 80), (120, 200)]
  sight = wall(`{"frame": 1}, {"frame": 4, "x": 30}`, pillar(50, -10, 10))
  expect sight.top_runs() == [(0, 80), (90, 230)]
  expect sight.in_frame.area() == 230 * 100
}

test "a solid hides nothing from behind the camera, from the layer itself or from beyond it" {
  expect wall(still, pillar(each(-5, 0, 100, 150), -10, 10)).top_runs() == [(0, 200)]
}

test "a layer that's behind the camera or always hidden is never seen" {
  expect look_at_wall(`{"frame": 1, "z": 100}`) is none
  expect look_at_wall(still, "{pillar(50, -99, 3)}, {pillar(25, 1, 99)}") is none
}

test "a close frame in which the layer is hidden doesn't enlarge it" {
  sight = wall(`{"frame": 1}, {"frame": 2, "zoom": 10}`, pillar(50, -10, 10))
  expect sight.closest_frame == 1 and sight.top_runs() == [(0, 80), (120, 200)]
}

test "a camera that passes through a layer sees it until then" {
  expect wall(`{"frame": 0}, {"frame": 4, "z": 200}`).closest_frame == 1
  expect look_at_wall(`{"frame": 1}, {"frame": 2, "z": 99.999}`) fails Unpaintable {
    layer: "wall",
    frame: 2,
    reason: :too_large,
  }
}

// Here the whole frame rounds to one point, which used to pass for a layer that's never seen.
test "a shot that's too fine for floats is refused" {
  expect look_at_wall(`{"frame": 1, "x": 1e9, "z": 99.99999, "zoom": 1000}`) fails Unpaintable {
    reason: :too_far,
    ..,
  }

  expect look_at_wall(
    `{"frame": 1, "z": 49.99999}`,
    pillar(50, 1, 1_000_000_000),
  ) fails Unpaintable { reason: :solid_too_large, .. }
}

test "a hole that's too far out is refused, on the layer itself or in front of it" {
  solid = """
    \{"depth": {each(50, 100)}, "outline": [[0, 0], [9, 0], [0, 9]],
     "holes": [[[1, 1], [1e9, 1], [1, 2]]]}
    """
  expect look_at_wall(`{"frame": 1, "z": 49, "zoom": 1000}`, solid) fails Unpaintable {
    reason: :solid_too_large,
    ..,
  }
}

test "the frames may span a million pixels, across or down, and no more" {
  (axis, side) = each(("x", 200), ("y", 100))
  expect look_at_wall("{still}, \{\"frame\": 2, \"{axis}\": {999_999 - side}}") is not none
  expect look_at_wall(
    "{still}, \{\"frame\": 2, \"{axis}\": {1_000_001 - side}}"
  ) fails Unpaintable { reason: :too_large, .. }
}

test "a slit of a ten-thousandth of a pixel is seen" {
  slit = `{"depth": 50, "outline": [[10.00005, -999], [999, -999], [999, 999], [10.00005, 999]]}`
  expect wall(still, "{pillar(50, -999, 10)}, {slit}").seen.area() == 100
}

test "solids that share an edge on the layer leave no seam in what's opaque" {
  upper = `{"depth": 100, "outline": [[-30, -20], [30, -20], [30, 20]]}`
  lower = `{"depth": 100, "outline": [[-30, -20], [30, 20], [-30, 20]]}`
  expect wall(still, "{upper}, {lower}").opaque.area() == 60 * 40
}

test "a solid hides a layer from just in front of it" {
  solid = `{"depth": 99.9999, "outline": [[-9.5, -99], [9.5, -99], [9.5, 99], [-9.5, 99]]}`
  expect wall(still, solid).top_runs() == [(0, 91), (109, 200)]
}

// The random shots are short, and have few solids.
test "every frame of a long shot counts" {
  sight = wall(`{"frame": 0}, {"frame": 2999, "x": 899700}`)
  expect sight.top_runs() == List.filled_by(3000, frame => (300 * frame, 300 * frame + 200))
}

test "every one of a hundred solids counts" {
  fence = List.filled_by(100, post => pillar(50, 2 * post - 100, 2 * post - 99)).join(", ")
  sight = wall(`{"frame": 1, "z": -50}`, fence)
  expect sight.top_runs() == List.filled_by(100, post => (2 * post + 1, 2 * post + 2))
}

// By the ray tracer, no spot of this frame is magnified more than 2.267 times.
test "a pan with a tilt gets no more pixels than it needs" {
  expect wall(`{"frame": 1, "zoom": 2.5, "pan": 50, "tilt": 35}`).grid.scale.is_near(2.267, 1e-4)
}

test "a sheer solid hides nothing, however far it reaches" {
  expect wall(still, sheer(pillar(50, -10, 10))).top_runs() == [(0, 200)]
  expect wall(`{"frame": 1, "z": 49.99999}`, sheer(pillar(50, -1, 1_000_000_000))).top_runs()
    == [(0, 200)]
}

test "a sheer solid neither adds to what's opaque nor takes from it" {
  expect wall(still, "{pillar(100, 0, 10)}, {sheer(pillar(100, 5, 50))}").opaque.area() == 10 * 100
}

fn look_at_cutout(keys: Str, solids: Str) -> Sight? {
  scene = Sample { keys, layers: cutout_wall, solids: [solids] }.shot()
  look(camera.views(scene), scene.solids, scene.layers[0], scene.border)
}

fn cutout(keys: Str, solids: Str) -> Sight {
  look_at_cutout(keys, solids) else panic("the cut-out is seen")
}

test "a cut-out's pixels start from the top left of all the frames, seeing it or not" {
  sight = cutout(`{"frame": 1, "x": -300.5}, {"frame": 2, "x": 0}`, pillar(100, 0, 10))
  expect sight.top_runs() == [(400, 411)]
    and sight.cutout?.seen_in == [Frames { first: 2, last: 2 }]
}

test "a frame that sees only air doesn't count, however close it is" {
  keys = `{"frame": 1}, {"frame": 2, "z": 99.99999, "zoom": 1000}`
  sight = cutout(keys, "{pillar(100, -999, -10)}, {pillar(100, 10, 999)}")
  expect sight.closest_frame == 1 and sight.top_runs() == [(0, 90), (110, 200)]
}

test "artwork is in frame even in a frame that doesn't see the cut-out" {
  solids = "{pillar(100, 0, 10)}, {pillar(100, 300, 305)}, {pillar(50, 290, 310)}"
  sight = cutout(`{"frame": 1}, {"frame": 2, "x": 300}`, solids)
  expect sight.cutout?.seen_in == [Frames { first: 1, last: 1 }]
  expect sight.seen.area() == 10 * 100 and sight.in_frame.area() == 15 * 100
}

test "in a roll, a cut-out's closest frame is the first that sees it" (degrees: u8) {
  keys = """
    \{"frame": 1, "x": 5000, "roll": {degrees}}, \{"frame": 2, "x": 0}, \{"frame": 30, "roll": 300}
    """
  expect cutout(keys, pillar(100, 0, 10)).closest_frame == 2
}

test "a frame that's only a billionth closer to a cut-out isn't tied" {
  expect cutout(`{"frame": 1}, {"frame": 2, "z": 1e-7}`, pillar(100, 0, 10)).closest_frame == 2
}

test "a cut-out has the same limits, which count frames and solids that are never seen" {
  post = pillar(100, 0, 10)
  expect look_at_cutout(`{"frame": 1}, {"frame": 2, "x": 999799}`, post) is not none
  expect look_at_cutout(`{"frame": 1}, {"frame": 2, "x": 999801}`, post) fails Unpaintable {
    reason: :too_large,
    ..,
  }

  far = sheer(pillar(100, 999, 1_000_000_000))
  expect look_at_cutout(`{"frame": 1, "z": 99.99}`, "{post}, {far}") fails Unpaintable {
    reason: :solid_too_large,
    ..,
  }
}
