import ./camera
import ./samples { Sample, pillar }
import ./shot { Layer, Shot }

// A layer at a depth of 100 has one stage unit to each pixel, and its canvas has no border.
fn position_for(keys: Str, depths: [F64]) -> Point? {
  layers = depths.map(depth => Layer { name: "{depth}", depth })
  scene = Shot { ..Sample { keys }.shot(), layers, border: 0 }
  choose(plan.for_layers(scene, camera.views(scene)))?.position
}

test "the cross is at the origin if that's inside the common area, however far from its middle" {
  expect position_for(`{"frame": 1, "x": 99.999, "y": -49}`, [100.0, 300.0]) == Point.zero()
}

test "otherwise it's at a round position near the middle" {
  expect position_for(`{"frame": 1, "x": 1234, "y": -567}`, [300.0, 100.0]) == vec2(1250.0, -560.0)
  expect position_for(`{"frame": 1, "x": 0.29}`, [0.1, 300.0]) == vec2(0.3, 0.0)
}

test "an origin on the very edge of the common area isn't inside it" {
  expect position_for(`{"frame": 1, "x": 100}`, [100.0, 300.0]) == vec2(100.0, 0.0)
}

test "only the layers that are seen count, and there have to be two" {
  expect position_for(`{"frame": 1}`, [-5.0, 100.0, 300.0]) == Point.zero()
  expect position_for(`{"frame": 1}`, [-5.0, 100.0]) is none
  expect position_for(`{"frame": 1}`, [-5.0, -6.0]) is none
}

test "a canvas that's far smaller than a pixel of another still has the cross" {
  expect position_for(`{"frame": 1, "x": 7}`, [1e9, 0.001]) == vec2(7.0, 0.0)
}

// The camera sees x from 0 to 200 of the near layer. The solid hides the far one from `edge` on.
fn position_beside(edge: F64) -> Point? {
  wall = "\{\"depth\": 200, \"outline\": [[{edge}, -999], [999, -999], [999, 999], [{edge}, 999]]}"
  layers = [Layer { name: "near", depth: 100.0 }, Layer { name: "far", depth: 200.0000001 }]
  scene = Shot {
    ..Sample { keys: `{"frame": 1, "x": 100, "y": 700}`, solids: [wall] }.shot(),
    layers,
    border: 0,
  }

  choose(plan.for_layers(scene, camera.views(scene)))?.position
}

test "canvases that only touch have no area in common, but one pixel is enough" {
  expect position_beside(-2.0) is none and position_beside(0.0) is none
  expect position_beside(2.0) == vec2(1.0, 700.0)
}

test "a round number is found in any range, and is short and central if the range allows" (
  digits: i32,
  power: u8,
  narrowness: u8,
) {
  low = F64.from_decimal(digits, Int(power) % 20 - 15)
  width = max(low.abs(), 1e-9) / 2.0.powi(Int(narrowness) % 56)
  high = max(low + width, low.nextafter(F64.infinity()))
  round = round_between(low, high)
  expect low <= round <= high and "{round}" != "-0"
  if narrowness % 56 < 40 {
    expect (round - (low + high) / 2.0).abs() <= 0.251 * width
    places = round.without_exponent().cut('.').1?.size else 0
    expect places == 0 or 10.0.powi(-places) > width / 21.0
  }
}

// The camera starts at the origin, and jumps to x 1000 as it passes the ordinary layers. The
// cut-out is a post beyond them, whose left side is at `left`.
fn cross_with_post(left: Int, depths: [F64]) -> SharedCross? {
  keys = `{"frame": 1}, {"frame": 2, "x": 1000, "z": 400}`
  post = Layer { name: "post", depth: 500.0, cutout: true }
  scene = Shot {
    ..Sample { keys, solids: [pillar(500, left, left + 20)] }.shot(),
    layers: depths.map(depth => Layer { name: "{depth}", depth }) + [post],
    border: 0,
  }

  choose(plan.for_layers(scene, camera.views(scene)))
}

test "the cross moves onto a cut-out's canvas if it can, and otherwise leaves the cut-out out" {
  expect cross_with_post(50, [100.0, 300.0])
    == SharedCross { position: vec2(60.0, 0.0), scope: :all_layers }
  expect cross_with_post(1000, [100.0, 300.0])
    == SharedCross { position: Point.zero(), scope: :ordinary_layers }
}

test "one ordinary layer shares a cross with a cut-out, or not at all" {
  expect cross_with_post(50, [100.0])?.scope == :all_layers
  expect cross_with_post(1000, [100.0]) is none
}

test "a cut-out that's never seen makes no difference to the cross" {
  expect cross_with_post(5000, [100.0, 300.0])
    == SharedCross { position: Point.zero(), scope: :all_layers }
}
