// Checks the sight of each layer of a random shot against the ray tracer.
import random
import vectors { vec2 }
import ./camera
import ./painter { Guide }
import ./plane { Bounds, Point }
import ./random_shots { random_shot }
import ./region { Region }
import ./samples { Sample, guides_for }
import ./shot { Camera, Key, Layer, Shot }
import ./sight { Sight }
import ./tracer { Eye, eyes_facing }
import ./viewer { whole }

fn holds(pixels: Region, pixel: Point) -> Bool {
  y = pixel.y.floor().to_int() else panic("the pixel is near the origin")
  pixels.row(y).spans.any(span => F64(span.start) <= pixel.x < F64(span.end))
}

fn sight_of(scene: Shot, layer: Layer) -> Sight? {
  sight.look(camera.views(scene), scene.solids, layer, scene.border)
}

test "whatever a ray reaches counts as seen, and is never enlarged" (seed: u64) {
  scene = random_shot(seed)
  for layer in scene.layers {
    found = sight_of(scene, layer)
    for eye in eyes_facing(scene, layer.depth) {
      for screen in eye.screen_points() {
        point = eye.cast(screen, layer.depth)
        if not eye.reaches(point, layer, scene.solids) { continue }

        wall = found else panic("a ray reached a layer that's never seen")
        expect holds(wall.seen, (point - wall.grid.origin) * wall.grid.scale)
        for step in [vec2(1.0, 0.0), vec2(0.6, 0.8), vec2(0.0, 1.0), vec2(-0.8, 0.6)] {
          moved = eye.on_screen(point + step * (1e-4 / wall.grid.scale), layer.depth) - screen
          expect moved.length() <= 1.0001e-4
        }
      }
    }
  }
}

test "whatever a ray aims at counts as in frame" (seed: u64) {
  scene = random_shot(seed)
  for layer in scene.layers {
    wall = sight_of(scene, layer) else continue
    own = scene.solids.filter(solid => solid.depth == layer.depth)
    for eye in eyes_facing(scene, layer.depth) {
      for screen in eye.screen_points() {
        point = eye.cast(screen, layer.depth)
        if eye.reaches(point, layer, own) {
          expect holds(wall.in_frame, (point - wall.grid.origin) * wall.grid.scale)
        }
      }
    }
  }
}

test "no pixel counts as seen if every frame misses it" (seed: u64) {
  scene = random_shot(seed)
  for layer in scene.layers {
    wall = sight_of(scene, layer) else continue
    eyes = eyes_facing(scene, layer.depth)
    for y, line in wall.seen.rows {
      for span in line.spans {
        for x in [span.start, (span.start + span.end) / 2, span.end - 1] {
          low = vec2(F64(x), F64(y)) / wall.grid.scale + wall.grid.origin
          high = vec2(F64(x + 1), F64(y + 1)) / wall.grid.scale + wall.grid.origin
          expect eyes.any(eye => eye.share_seen(low, high, layer, scene.solids) > 0.0)
        }
      }
    }
  }
}

// This takes the guide at its word, as a painter would. The printed position is rounded to within
// a hundredth of a pixel, so a ray may land just over the edge of the paint, in the border.
test "whatever a ray reaches is marked for painting in the SVG itself" (seed: u64) {
  scene = Shot { ..random_shot(seed), border: 1 }
  for index, svg in guides_for(scene) {
    layer = scene.layers[index]
    guide = Guide.of(svg) else {
      expect sight_of(scene, layer) is none
      continue
    }

    for eye in eyes_facing(scene, layer.depth) {
      for screen in eye.screen_points() {
        point = eye.cast(screen, layer.depth)
        if not eye.reaches(point, layer, scene.solids) { continue }

        pixel = guide.to_pixels(point)
        expect guide.mark_at(whole(pixel.x), whole(pixel.y)) is :paint | :opaque | :border
      }
    }
  }
}

// The first test says that the scale is large enough, and this one that it's no larger.
test "the scale suits the frame that's named as the closest" (seed: u64) {
  scene = random_shot(seed)
  for layer in scene.layers {
    wall = sight_of(scene, layer) else continue
    eye = eyes_facing(scene, layer.depth).first_where(eye => eye.frame == wall.closest_frame)
      else panic("the closest frame faces the layer")
    field = Bounds.around(eye.corners(layer.depth))
    expect eye.share_seen(field.low, field.high, layer, scene.solids) > 0.0
    check_scale(wall.grid.scale, eye, layer.depth)
  }
}

fn check_scale(scale: F64, eye: Eye, depth: F64) {
  needs = eye.screen_points().map(screen => eye.magnification(screen, depth))
  expect needs.all(need => need <= scale * 1.00001)
  expect needs.any(need => scale <= need * 1.001)
}

// The random shots keep to narrow lenses and gentle turns. These go all the way to the horizon.
test "any lens at any angle gets the scale that its most magnified spot needs" (seed: u64) {
  var rng = random.new(seed)
  lens = Camera {
    width: rng.between(100, 4000),
    height: rng.between(100, 4000),
    field_of_view: 0.1 + 178.9 * rng.float().powi(2),
  }

  still = Sample {}.shot()
  for _ in 0..10 {
    reach = 180.0 * rng.float()
    (pan, tilt) = (reach * (rng.float() - 0.5), reach * (rng.float() - 0.5))
    key = Key { ..still.keys[0], pan, tilt, roll: 360.0 * rng.float() }
    scene = Shot { ..still, camera: lens, keys: [key] }
    eye = tracer.eyes(scene)[0]
    lean = eye.right.z.abs() * eye.half_screen.x + eye.down.z.abs() * eye.half_screen.y
    if lean < eye.forward.z * eye.focal {
      check_scale(camera.views(scene)[0].magnification(100.0), eye, 100.0)
    } else {
      expect camera.views(scene) fails camera.SeesHorizon { frame: 1 }
    }
  }
}

test "the most magnified spot may lie between two corners" {
  scene = Shot {
    ..Sample { keys: `{"frame": 1, "pan": 61.64, "roll": 19.33}` }.shot(),
    camera: Camera { width: 1362, height: 100, field_of_view: 58.19 },
  }

  eye = tracer.eyes(scene)[0]
  [top, middle, bottom] = [-50.0, 0.0, 50.0].map(y => eye.magnification(vec2(-681.0, y), 100.0))
    else panic("there are three spots")
  expect middle > max(top, bottom) * 1.000005
  expect middle <= camera.views(scene)[0].magnification(100.0) * 1.000002
}
