// Checks the sight of random shots against a slow ray tracer, which shares no geometry with the
// program. Each shot moves, zooms and turns on every axis, past triangles at various depths.
import random { Rng }
import vectors { Vec3, vec2, vec3 }
import ./camera
import ./pixel_sets { pixels_in_path }
import ./plane { Point }
import ./region { Region }
import ./samples { guide_for, path_in }
import ./shot { Camera, Key, Layer, Shot, Solid }
import ./sight { Sight }

const wall_depth = 100.0
const half_width = 12.0
const half_height = 8.0
const last_frame = 3

fn within(edit rng: Rng, limit: F64) -> F64 { (rng.float() * 2.0 - 1.0) * limit }

fn random_key(edit rng: Rng, frame: Int) -> Key {
  Key {
    frame,
    x: within(edit rng, 30.0),
    y: within(edit rng, 30.0),
    z: within(edit rng, 30.0),
    zoom: 1.3 + within(edit rng, 0.3),
    pan: within(edit rng, 30.0),
    tilt: within(edit rng, 30.0),
    roll: within(edit rng, 180.0),
  }
}

fn random_shot(seed: u64) -> Shot {
  var rng = random.new(seed), solids = List<Solid>()
  for _ in 0..rng.below(7) {
    a = (within(edit rng, 60.0), within(edit rng, 60.0))
    b = (within(edit rng, 60.0), within(edit rng, 60.0))
    c = (within(edit rng, 60.0), within(edit rng, 60.0))
    solids.push(Solid { depth: 50.0 + within(edit rng, 70.0), outline: [a, b, c] })
  }

  Shot {
    name: "Random",
    camera: Camera { width: 24, height: 16, field_of_view: 50.0 },
    keys: [random_key(edit rng, 0), random_key(edit rng, last_frame)],
    layers: [Layer { name: "wall", depth: wall_depth }],
    solids,
  }
}

data Eye { at: Vec3<F64>, right: Vec3<F64>, down: Vec3<F64>, forward: Vec3<F64>, focal: F64 }

fn blend(from: F64?, to: F64?, frame: Int) -> F64 {
  share = F64(frame) / F64(last_frame)
  (from else 0.0) * (1.0 - share) + (to else 0.0) * share
}

fn eye_at(scene: Shot, frame: Int) -> Eye {
  a = scene.keys[0]
  b = scene.keys[1]
  pan = blend(a.pan, b.pan, frame).to_radians()
  tilt = blend(a.tilt, b.tilt, frame).to_radians()
  roll = blend(a.roll, b.roll, frame).to_radians()
  forward = vec3(pan.sin() * tilt.cos(), -tilt.sin(), pan.cos() * tilt.cos())
  level_right = vec3(pan.cos(), 0.0, -pan.sin())
  level_down = forward.cross(level_right)
  Eye {
    at: vec3(blend(a.x, b.x, frame), blend(a.y, b.y, frame), blend(a.z, b.z, frame)),
    right: level_right * roll.cos() + level_down * roll.sin(),
    down: level_down * roll.cos() - level_right * roll.sin(),
    forward,
    focal: blend(a.zoom, b.zoom, frame) * half_width / (25.0).to_radians().tan(),
  }
}

// Returns the point on the wall that's behind a point of the screen.
fn Eye.cast(self, screen: Point) -> Point {
  ray = @forward * @focal + @right * screen.x + @down * screen.y
  (@at + ray * ((wall_depth - @at.z) / ray.z)).xy()
}

fn Eye.on_screen(self, point: Point) -> Point {
  ray = Vec3.of(point, wall_depth) - @at
  vec2(ray.dot(@right), ray.dot(@down)) * (@focal / ray.dot(@forward))
}

fn Eye.is_blocked(self, point: Point, solid: Solid) -> Bool {
  share = (solid.depth - @at.z) / (wall_depth - @at.z)
  hit = @at.xy() * (1.0 - share) + point * share
  corners = solid.outline.map(((x, y)) => vec2(F64(x), F64(y)))
  turns = [0, 1, 2].map(i => (corners[(i + 1) % 3] - corners[i]).cross(hit - corners[i]))
  0.0 < share < 1.0 and (turns.all(turn => turn > 0.0) or turns.all(turn => turn < 0.0))
}

// Whether all of the points are beyond one side of the screen, or behind one triangle. If so, so is
// everything between them.
fn Eye.misses_all(self, points: [Point], solids: [Solid]) -> Bool {
  shown = points.map(point => @on_screen(point))
  shown.all(p => p.x < -half_width)
    or shown.all(p => p.x > half_width)
    or shown.all(p => p.y < -half_height)
    or shown.all(p => p.y > half_height)
    or solids.any(solid => points.all(point => @is_blocked(point, solid)))
}

// Returns points all over the screen, out to just inside its edges.
fn screen_points() -> List<Point> {
  List.filled_by(25 * 17, i => vec2(F64(i % 25) - half_width, F64(i / 25) - half_height) * 0.9999)
}

fn holds(pixels: Region, pixel: Point) -> Bool {
  y = pixel.y.floor().to_int() else panic("the pixel is near the origin")
  pixels.row(y).spans.any(span => F64(span.start) <= pixel.x < F64(span.end))
}

fn sight_of(scene: Shot) -> Sight? {
  sight.look(camera.views(scene), scene.solids, scene.layers[0])
}

test "whatever a ray reaches counts as seen, and is never enlarged" (seed: u64) {
  scene = random_shot(seed)
  found = sight_of(scene)
  for frame in 0..=last_frame {
    eye = eye_at(scene, frame)
    for screen in screen_points() {
      point = eye.cast(screen)
      if scene.solids.any(solid => eye.is_blocked(point, solid)) { continue }

      wall = found else panic("a ray reached a layer that's never seen")
      expect holds(wall.seen, (point - wall.grid.origin) * wall.grid.scale)
      for step in [vec2(1.0, 0.0), vec2(0.6, 0.8), vec2(0.0, 1.0), vec2(-0.8, 0.6)] {
        moved = eye.on_screen(point + step * (1e-4 / wall.grid.scale)) - screen
        expect moved.length() <= 1.0001e-4
      }
    }
  }
}

test "whatever a ray aims at counts as in frame" (seed: u64) {
  scene = random_shot(seed)
  wall = sight_of(scene) else return
  for frame in 0..=last_frame {
    eye = eye_at(scene, frame)
    for screen in screen_points() {
      expect holds(wall.in_frame, (eye.cast(screen) - wall.grid.origin) * wall.grid.scale)
    }
  }
}

test "no pixel counts as seen if every frame misses it" (seed: u64) {
  scene = random_shot(seed)
  wall = sight_of(scene) else return
  eyes = List.filled_by(last_frame + 1, frame => eye_at(scene, frame))
  for y, line in wall.seen.rows {
    for span in line.spans {
      for x in [span.start, (span.start + span.end) / 2, span.end - 1] {
        corners = [(x, y), (x + 1, y), (x, y + 1), (x + 1, y + 1)].map(
          ((across, down)) => vec2(F64(across), F64(down)) / wall.grid.scale + wall.grid.origin
        )
        expect not eyes.all(eye => eye.misses_all(corners, scene.solids))
      }
    }
  }
}

// Returns the number that follows `words` in the guide's line about where the canvas goes.
fn number_after(svg: Str, words: Str) -> F64 {
  (_, some(line)) = svg.cut_text("Top left") else panic("the guide places its canvas")
  (_, some(rest)) = line.cut_text(words) else panic("the line has these words")
  rest.cut(' ').0.trim_suffix(",").trim_suffix(".").to_float() else panic("a number follows")
}

// This takes the guide at its word, as a painter would. The printed position is rounded to a
// thousandth of a pixel, so a ray may land just over the edge of the paint, in the border.
test "whatever a ray reaches is marked for painting in the SVG itself" (seed: u64) {
  scene = Shot { ..random_shot(seed), border: 1 }
  svg = guide_for(scene)
  if svg.contains("Nothing to paint") {
    expect sight_of(scene) is none
    return
  }

  origin = vec2(number_after(svg, "at x "), number_after(svg, ", y "))
  scale = number_after(svg, ". ")
  painted = pixels_in_path(path_in(svg, "paint")).union(pixels_in_path(path_in(svg, "border")))
  expect not painted.has_any(pixels_in_path(path_in(svg, "skip")))
  for frame in 0..=last_frame {
    eye = eye_at(scene, frame)
    for screen in screen_points() {
      point = eye.cast(screen)
      if scene.solids.any(solid => eye.is_blocked(point, solid)) { continue }

      pixel = (point - origin) * scale
      (some(x), some(y)) = (pixel.x.floor().to_int(), pixel.y.floor().to_int()) else {
        panic("the pixel is near the origin")
      }

      expect painted.has((x, y))
    }
  }
}
