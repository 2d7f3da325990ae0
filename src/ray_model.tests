// Checks the sight of each layer of a random shot against the ray tracer.
import vectors { vec2 }
import ./camera
import ./painter { Guide }
import ./plane { Bounds, Point }
import ./random_shots { random_shot }
import ./region { Region }
import ./samples { guides_for }
import ./shot { Layer, Shot }
import ./sight { Sight }
import ./tracer { eyes_facing }
import ./viewer { whole }

fn holds(pixels: Region, pixel: Point) -> Bool {
  y = pixel.y.floor().to_int() else panic("the pixel is near the origin")
  pixels.row(y).spans.any(span => F64(span.start) <= pixel.x < F64(span.end))
}

fn sight_of(scene: Shot, layer: Layer) -> Sight? {
  sight.look(camera.views(scene), scene.solids, layer)
}

test "whatever a ray reaches counts as seen, and is never enlarged" (seed: u64) {
  scene = random_shot(seed)
  for layer in scene.layers {
    found = sight_of(scene, layer)
    for eye in eyes_facing(scene, layer.depth) {
      for screen in eye.screen_points() {
        point = eye.cast(screen, layer.depth)
        if eye.is_blocked(point, layer.depth, scene.solids) { continue }

        wall = found else panic("a ray reached a layer that's never seen")
        expect holds(wall.seen, (point - wall.grid.origin) * wall.grid.scale)
        for step in [vec2(1.0, 0.0), vec2(0.6, 0.8), vec2(0.0, 1.0), vec2(-0.8, 0.6)] {
          moved = eye.on_screen(point + step * (1e-4 / wall.grid.scale), layer.depth) - screen
          expect moved.length() <= 1.0001e-4
        }
      }
    }
  }
}

test "whatever a ray aims at counts as in frame" (seed: u64) {
  scene = random_shot(seed)
  for layer in scene.layers {
    wall = sight_of(scene, layer) else continue
    for eye in eyes_facing(scene, layer.depth) {
      for screen in eye.screen_points() {
        pixel = (eye.cast(screen, layer.depth) - wall.grid.origin) * wall.grid.scale
        expect holds(wall.in_frame, pixel)
      }
    }
  }
}

test "no pixel counts as seen if every frame misses it" (seed: u64) {
  scene = random_shot(seed)
  for layer in scene.layers {
    wall = sight_of(scene, layer) else continue
    eyes = eyes_facing(scene, layer.depth)
    for y, line in wall.seen.rows {
      for span in line.spans {
        for x in [span.start, (span.start + span.end) / 2, span.end - 1] {
          low = vec2(F64(x), F64(y)) / wall.grid.scale + wall.grid.origin
          high = vec2(F64(x + 1), F64(y + 1)) / wall.grid.scale + wall.grid.origin
          expect eyes.any(eye => eye.share_seen(low, high, layer.depth, scene.solids) > 0.0)
        }
      }
    }
  }
}

// This takes the guide at its word, as a painter would. The printed position is rounded to within
// a hundredth of a pixel, so a ray may land just over the edge of the paint, in the border.
test "whatever a ray reaches is marked for painting in the SVG itself" (seed: u64) {
  scene = Shot { ..random_shot(seed), border: 1 }
  for index, svg in guides_for(scene) {
    layer = scene.layers[index]
    guide = Guide.of(svg) else {
      expect sight_of(scene, layer) is none
      continue
    }

    for eye in eyes_facing(scene, layer.depth) {
      for screen in eye.screen_points() {
        point = eye.cast(screen, layer.depth)
        if eye.is_blocked(point, layer.depth, scene.solids) { continue }

        pixel = guide.to_pixels(point)
        expect guide.mark_at(whole(pixel.x), whole(pixel.y)) is :paint | :opaque | :border
      }
    }
  }
}

// The first test says that the scale is large enough, and this one that it's no larger.
test "the scale suits the frame that's named as the closest" (seed: u64) {
  scene = random_shot(seed)
  for layer in scene.layers {
    wall = sight_of(scene, layer) else continue
    eye = eyes_facing(scene, layer.depth).first_where(eye => eye.frame == wall.closest_frame)
      else panic("the closest frame faces the layer")
    field = Bounds.around(eye.corners(layer.depth))
    expect eye.share_seen(field.low, field.high, layer.depth, scene.solids) > 0.0

    // The scale is exact unless the screen leans toward the layer by a corner.
    allowance = if eye.right.z == 0.0 or eye.down.z == 0.0 { 1.001 } else { 1.15 }
    needs = eye.screen_points().map(screen => eye.magnification(screen, layer.depth))
    expect needs.all(need => need <= wall.grid.scale * 1.001)
    expect needs.any(need => wall.grid.scale <= need * allowance)
  }
}
