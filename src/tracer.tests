// A slow ray tracer, for the tests of several modules. It's written from the README, and shares no
// geometry with the program.
import vectors { Vec3, vec2, vec3 }
import ./plane { Bounds, Point }
import ./samples { Sample, cutout_wall, pillar }
import ./shot { Key, Layer, Polygon, Shot, Solid }

// The camera in one frame. Points on its screen are in pixels from the center.
pub data Eye {
  frame: Int,
  at: Vec3<F64>,
  right: Vec3<F64>,
  down: Vec3<F64>,
  forward: Vec3<F64>,
  focal: F64,
  half_screen: Point,
}

pub fn eyes(scene: Shot) -> List<Eye> {
  first = scene.keys[0].frame
  last = scene.keys[scene.keys.size - 1].frame
  List.filled_by(last - first + 1, index => eye_at(scene, first + index))
}

// Returns the eyes that the layer at `depth` is in front of.
pub fn eyes_facing(scene: Shot, depth: F64) -> List<Eye> {
  eyes(scene).filter(eye => eye.at.z < depth)
}

// Returns the eyes that a layer's guide may show. A cut-out's has only those that see it.
pub fn eyes_on(scene: Shot, layer: Layer) -> List<Eye> {
  eyes_facing(scene, layer.depth).filter(eye => not layer.cutout or eye.sees(layer, scene.solids))
}

fn value_at(keys: [Key], frame: Int, start: F64, value_in: fn(Key) -> F64?) -> F64 {
  past = keys.filter(key => key.frame <= frame)
  from = past.filter_map(key => value_in(key)).last() else start
  next = keys.get(past.size) else return from
  left = past[past.size - 1].frame
  time = F64(frame - left) / F64(next.frame - left)
  share = if next.ease is :smooth { 3.0 * time.powi(2) - 2.0 * time.powi(3) } else { time }
  to = value_in(next) else return from
  from * (1.0 - share) + to * share
}

fn eye_at(scene: Shot, frame: Int) -> Eye {
  pan = value_at(scene.keys, frame, 0.0, key => key.pan).to_radians()
  tilt = value_at(scene.keys, frame, 0.0, key => key.tilt).to_radians()
  roll = value_at(scene.keys, frame, 0.0, key => key.roll).to_radians()
  zoom = value_at(scene.keys, frame, 1.0, key => key.zoom)
  forward = vec3(pan.sin() * tilt.cos(), -tilt.sin(), pan.cos() * tilt.cos())
  level_right = vec3(pan.cos(), 0.0, -pan.sin())
  level_down = forward.cross(level_right)
  half_screen = vec2(F64(scene.camera.width), F64(scene.camera.height)) / 2.0
  Eye {
    frame,
    at: vec3(
      value_at(scene.keys, frame, 0.0, key => key.x),
      value_at(scene.keys, frame, 0.0, key => key.y),
      value_at(scene.keys, frame, 0.0, key => key.z),
    ),
    right: level_right * roll.cos() + level_down * roll.sin(),
    down: level_down * roll.cos() - level_right * roll.sin(),
    forward,
    focal: zoom * half_screen.x / (scene.camera.field_of_view / 2.0).to_radians().tan(),
    half_screen,
  }
}

// Returns points all over the screen, out to just inside its edges.
pub fn Eye.screen_points(self) -> List<Point> {
  List.filled_by(25 * 17, i => {
    @half_screen.times(vec2(F64(i % 25) / 12.0, F64(i / 25) / 8.0) - vec2(1.0, 1.0)) * 0.9999
  })
}

// Returns the point at `depth` that's behind a point of the screen.
pub fn Eye.cast(self, screen: Point, depth: F64) -> Point {
  ray = @forward * @focal + @right * screen.x + @down * screen.y
  (@at + ray * ((depth - @at.z) / ray.z)).xy()
}

// Returns where the screen's corners land, clockwise from its top left.
pub fn Eye.corners(self, depth: F64) -> List<Point> {
  [vec2(-1.0, -1.0), vec2(1.0, -1.0), vec2(1.0, 1.0), vec2(-1.0, 1.0)].map(
    corner => @cast(@half_screen.times(corner), depth)
  )
}

pub fn Eye.on_screen(self, point: Point, depth: F64) -> Point {
  ray = Vec3.of(point, depth) - @at
  vec2(ray.dot(@right), ray.dot(@down)) * (@focal / ray.dot(@forward))
}

// Returns the point at depth `to` that's in line with `point`, which is at depth `from`.
pub fn Eye.in_line(self, point: Point, from: F64, to: F64) -> Point {
  share = (to - @at.z) / (from - @at.z)
  @at.xy() * (1.0 - share) + point * share
}

// Whether there's artwork at this point of the layer, with nothing in its way.
pub fn Eye.reaches(self, point: Point, layer: Layer, solids: [Solid]) -> Bool {
  is_artwork = not layer.cutout
    or solids.any(solid => solid.depth == layer.depth and is_solid_at(solid, point))
  is_artwork and not @is_blocked(point, layer.depth, solids)
}

fn Eye.is_blocked(self, point: Point, depth: F64, solids: [Solid]) -> Bool {
  solids.any(solid => {
    not solid.sheer
      and @at.z < solid.depth < depth
      and is_solid_at(solid, @in_line(point, depth, solid.depth))
  })
}

pub fn is_solid_at(solid: Solid, point: Point) -> Bool {
  encloses(solid.outline, point) and not solid.holes.any(hole => encloses(hole, point))
}

// This counts the sides that pass above the point.
fn encloses(ring: Polygon, point: Point) -> Bool {
  var is_inside = false, from = ring[ring.size - 1]
  for to in ring {
    if (from.0 < point.x) != (to.0 < point.x) {
      y = from.1 + (to.1 - from.1) * (point.x - from.0) / (to.0 - from.0)
      if y < point.y { is_inside = not is_inside }
    }

    from = to
  }

  is_inside
}

// Returns the most screen pixels that one stage unit at `depth` covers, at a point of the screen.
pub fn Eye.magnification(self, screen: Point, depth: F64) -> F64 {
  point = @cast(screen, depth)
  step = (depth - @at.z) * 1e-6
  across = (@on_screen(point + vec2(step, 0.0), depth) - screen) / step
  down = (@on_screen(point + vec2(0.0, step), depth) - screen) / step
  (a, b, c) = (across.dot(across), across.dot(down), down.dot(down))
  ((a + c) / 2.0 + ((a - c) / 2.0).hypot(b)).sqrt()
}

// Measuring the whole frame is slow, so some rays are tried first.
fn Eye.sees(self, layer: Layer, solids: [Solid]) -> Bool {
  field = Bounds.around(@corners(layer.depth))
  @screen_points().any(screen => @reaches(@cast(screen, layer.depth), layer, solids))
    or (@share_in_frame(field.low, field.high, layer, solids) > 0.0
      and @share_seen(field.low, field.high, layer, solids) > 0.0)
}

// Returns how much of the square between `low` and `high` is artwork that's in frame.
pub fn Eye.share_in_frame(self, low: Point, high: Point, layer: Layer, solids: [Solid]) -> F64 {
  @share_seen(low, high, layer, solids.filter(solid => solid.depth == layer.depth))
}

// Returns how much of the square between `low` and `high` is artwork that reaches the screen.
pub fn Eye.share_seen(self, low: Point, high: Point, layer: Layer, solids: [Solid]) -> F64 {
  depth = layer.depth
  var rings: List<List<Point>> = [@corners(depth)]
  for solid in solids {
    if @at.z < solid.depth < depth or (layer.cutout and solid.depth == depth) {
      rings.extend(rings_of(solid).map(ring => ring.map(at => @in_line(at, solid.depth, depth))))
    }
  }

  share_where(low, high, rings, point => {
    screen = @on_screen(point, depth).abs()
    (Vec3.of(point, depth) - @at).dot(@forward) > 0.0
      and screen.x < @half_screen.x
      and screen.y < @half_screen.y
      and @reaches(point, layer, solids)
  })
}

// Returns how much of the square between `low` and `high` the solids leave clear.
pub fn share_clear(low: Point, high: Point, solids: [Solid]) -> F64 {
  share_where(low, high, solids.flat_map(solid => rings_of(solid)), point => {
    not solids.any(solid => is_solid_at(solid, point))
  })
}

fn rings_of(solid: Solid) -> List<List<Point>> {
  (solid.holes + [solid.outline]).map(ring => ring.map(((x, y)) => vec2(F64(x), F64(y))))
}

// Returns the share of a square in which `is_true` holds, which may only change at the side of a
// ring. The square is cut along every side that comes near, so one point settles each piece.
fn share_where(low: Point, high: Point, rings: [List<Point>], is_true: fn(Point) -> Bool) -> F64 {
  var pieces: List<List<Point>> = [[low, vec2(high.x, low.y), high, vec2(low.x, high.y)]]
  for ring in rings {
    for index, from in ring {
      to = ring[(index + 1) % ring.size]
      offset = (to - from).cross((low + high) / 2.0 - from).abs() / (to - from).length()
      if offset > (high - low).length() { continue }

      halves = pieces.flat_map(piece => [beside(piece, from, to), beside(piece, to, from)])
      pieces = halves.filter(half => half.size >= 3)
    }
  }

  var area = 0.0
  for piece in pieces {
    var total = Point.zero(), doubled_area = 0.0
    for index, corner in piece {
      total += corner
      doubled_area += (corner - piece[0]).cross(piece[(index + 1) % piece.size] - piece[0])
    }

    if is_true(total / F64(piece.size)) { area += doubled_area.abs() / 2.0 }
  }

  area / ((high.x - low.x) * (high.y - low.y))
}

// Returns the part of a convex piece that's to the right of the line from `from` to `to`.
fn beside(piece: [Point], from: Point, to: Point) -> List<Point> {
  var kept = List<Point>()
  for index, corner in piece {
    next = piece[(index + 1) % piece.size]
    here = (to - from).cross(corner - from)
    there = (to - from).cross(next - from)
    if here > 0.0 { kept.push(corner) }
    if (here > 0.0) != (there > 0.0) { kept.push(corner.mix(next, here / (here - there))) }
  }

  kept
}

test "the tracer measures what's seen past a solid and through its hole" {
  solid = """
    \{"depth": 50, "outline": [[0, 0], [10, 0], [0, 10]], "holes": [[[1, 1], [3, 1], [3, 3], [1, 3]]]}
    """
  scene = Sample { solids: [solid] }.shot()
  (eye, wall) = (eyes(scene)[0], scene.layers[0])
  expect eye.share_seen(vec2(0.0, 0.0), vec2(20.0, 20.0), wall, scene.solids).is_near(0.54, 1e-9)
  expect eye.share_seen(vec2(95.0, 0.0), vec2(115.0, 20.0), wall, []).is_near(0.25, 1e-9)
}

test "the tracer measures only a cut-out's artwork" {
  solids = "{pillar(100, 0, 10)}, {pillar(50, 3, 7)}"
  scene = Sample { layers: cutout_wall, solids: [solids] }.shot()
  (eye, low, high) = (eyes(scene)[0], Point.zero(), vec2(20.0, 20.0))
  expect eye.share_seen(low, high, scene.layers[0], scene.solids).is_near(0.3, 1e-9)
  expect eye.share_in_frame(low, high, scene.layers[0], scene.solids).is_near(0.5, 1e-9)
}
