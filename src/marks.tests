// Checks the marks on the finished guides of random shots, as their painters see them, against the
// ray tracer.
import random { Rng }
import vectors { vec2 }
import ./painter { Guide, Mark, heading_slack }
import ./pixel_sets { has_clear_square }
import ./plane { Bounds, Point }
import ./random_shots { random_shot }
import ./samples { guides_for }
import ./shot { Layer, Shot }
import ./tracer { Eye, eyes_facing, is_solid_at, share_clear }
import ./viewer { whole }

// Less than this share of a pixel could be a hairline, which the program may ignore.
const sliver = 1e-3

// The tracer's own rounding stays below this share of a pixel.
const noise = 1e-9

data Square { low: Point, high: Point }

// Returns a pixel's place on the stage, with `extra` pixels added to each side.
fn square_of(guide: Guide, x: Int, y: Int, extra: F64) -> Square {
  Square {
    low: guide.to_stage(vec2(F64(x) - extra, F64(y) - extra)),
    high: guide.to_stage(vec2(F64(x + 1) + extra, F64(y + 1) + extra)),
  }
}

// Returns how much of a square the solids at `depth` fill, apart from the sheer ones.
fn share_solid(scene: Shot, depth: F64, square: Square) -> F64 {
  solids = scene.solids.filter(solid => solid.depth == depth and not solid.sheer)
  1.0 - share_clear(square.low, square.high, solids)
}

fn share_artwork(scene: Shot, layer: Layer, square: Square) -> F64 {
  if not layer.cutout { return 1.0 }

  solids = scene.solids.filter(solid => solid.depth == layer.depth)
  1.0 - share_clear(square.low, square.high, solids)
}

fn is_seen_at(guide: Guide, x: Int, y: Int) -> Bool { guide.mark_at(x, y) is :paint | :opaque }

fn is_near_paint(guide: Guide, x: Int, y: Int, border: Int) -> Bool {
  steps = List.filled_by(2 * border + 1, index => index - border)
  steps.any(across => steps.any(down => is_seen_at(guide, x + across, y + down)))
}

// Whether the pixel would be paint or border with no brush.
fn is_needed(guide: Guide, x: Int, y: Int, border: Int) -> Bool {
  is_seen_at(guide, x, y) or (guide.mark_at(x, y) is :border and is_near_paint(guide, x, y, border))
}

// Returns pixels from some rows: those on both sides of each change of color, and a few others.
fn pixels_to_check(guide: Guide, edit rng: Rng) -> Set<(Int, Int)> {
  var pixels = Set<(Int, Int)>()
  for _ in 0..24 {
    y = rng.between(whole(guide.paper.low.y), whole(guide.paper.high.y))
    for x in guide.picture.edges_in(y) { pixels.extend([(x - 1, y), (x, y)]) }
    for _ in 0..4 {
      pixels.add((rng.between(whole(guide.paper.low.x), whole(guide.paper.high.x)), y))
    }
  }

  pixels
}

fn check_pixel(scene: Shot, layer: Layer, eyes: [Eye], guide: Guide, x: Int, y: Int) {
  mark = guide.mark_at(x, y)
  inner = square_of(guide, x, y, -heading_slack)
  outer = square_of(guide, x, y, heading_slack)
  if mark is :paint | :opaque {
    expect eyes.any(eye => eye.share_seen(outer.low, outer.high, layer, scene.solids) > 0.0)
    if mark is :opaque {
      expect share_solid(scene, layer.depth, outer) > noise
    } else {
      expect share_solid(scene, layer.depth, inner) < sliver
    }

    return
  }

  expect eyes.all(eye => eye.share_seen(inner.low, inner.high, layer, scene.solids) < sliver)
  is_due = is_near_paint(guide, x, y, scene.border)
    or not has_clear_square(
      x,
      y,
      scene.brush,
      (at_x, at_y) => is_needed(guide, at_x, at_y, scene.border),
    )
  if mark is :border {
    expect is_due and share_artwork(scene, layer, outer) > noise
  } else {
    expect not is_due or share_artwork(scene, layer, inner) < sliver
  }

  if mark is :skip {
    expect eyes.any(eye => eye.share_in_frame(outer.low, outer.high, layer, scene.solids) > 0.0)
    expect has_clear_square(
      x,
      y,
      scene.brush,
      (at_x, at_y) => guide.mark_at(at_x, at_y) is not :skip | :blank,
    )
  }

  if mark is :blank {
    expect eyes.all(eye => eye.share_in_frame(inner.low, inner.high, layer, scene.solids) < sliver)
  }
}

test "each pixel has the mark that the README describes" (seed: u64) {
  scene = random_shot(seed)
  var rng = random.new(seed)
  for index, svg in guides_for(scene) {
    guide = Guide.of(svg) else continue
    layer = scene.layers[index]
    eyes = eyes_facing(scene, layer.depth)
    for (x, y) in pixels_to_check(guide, edit rng) { check_pixel(scene, layer, eyes, guide, x, y) }
  }
}

fn box_around(guide: Guide, marks: [Mark]) -> Bounds {
  var corners = List<Point>()
  for y in whole(guide.paper.low.y)..whole(guide.paper.high.y) {
    for edge in guide.picture.edges_in(y) {
      for x in edge - 1..=edge {
        if marks.has(guide.mark_at(x, y)) {
          corners.extend([vec2(F64(x), F64(y)), vec2(F64(x + 1), F64(y + 1))])
        }
      }
    }
  }

  Bounds.around(corners)
}

test "the canvas just fits what's to be painted, and the heading gives its size" (seed: u64) {
  scene = random_shot(seed)
  for index, svg in guides_for(scene) {
    guide = Guide.of(svg) else continue
    canvas = guide.canvas()
    painted = box_around(guide, [:paint, :opaque, :border])
    expect canvas == painted or scene.layers[index].cutout
    expect canvas.intersection(painted) == painted and canvas.low == Point.zero()
    expect canvas == box_around(guide, [:paint, :opaque]).grown(F64(scene.border))
    brush = if scene.brush == 1 { "" } else { " and a {scene.brush} px brush" }
    expect guide.heading[1]
      == "Canvas {canvas.high.x} × {canvas.high.y} px, with a {scene.border} px safety border"
        + brush
  }
}

// Returns the pixels within the slack of a stage point.
fn pixels_near(guide: Guide, point: Point) -> List<(Int, Int)> {
  pixel = guide.to_pixels(point)
  [
    (-heading_slack, -heading_slack),
    (heading_slack, -heading_slack),
    (-heading_slack, heading_slack),
    (heading_slack, heading_slack),
  ].map(((across, down)) => (whole(pixel.x + across), whole(pixel.y + down)))
}

// This is the harm that the guides could do together, though each looked right on its own.
test "stacked as marked, the paintings leave no gap and cover only the pixels that a solid touches" (
  seed: u64,
) {
  scene = random_shot(seed)
  guides = guides_for(scene).map(svg => Guide.of(svg))
  for eye in tracer.eyes(scene) {
    for screen in eye.screen_points() {
      stops = scene.solids.filter(solid => {
        not solid.sheer
          and solid.depth > eye.at.z
          and is_solid_at(solid, eye.cast(screen, solid.depth))
      })

      end = stops.map(solid => F64(solid.depth)).min_by(depth => depth) else F64.infinity()
      for index, layer in scene.layers {
        if not eye.at.z < layer.depth <= end { continue }

        point = eye.cast(screen, layer.depth)
        if layer.cutout and not eye.reaches(point, layer, scene.solids) { continue }

        guide = guides[index] else panic("a ray reached a layer with nothing to paint")
        pixels = pixels_near(guide, point)
        if layer.depth == end {
          expect pixels.any(((x, y)) => guide.mark_at(x, y) is :opaque)
        } else {
          // A pixel on a solid's edge has to be opaque, though some rays would pass through it.
          expect pixels.any(((x, y)) => {
            mark = guide.mark_at(x, y)
            mark is :paint
              or (mark is :opaque
                and share_solid(scene, layer.depth, square_of(guide, x, y, heading_slack)) > noise)
          })
        }
      }
    }
  }
}

test "a layer's guide is the same without the sheer solids in front of it" (seed: u64) {
  scene = random_shot(seed)
  for layer in scene.layers {
    alone = Shot { ..scene, layers: [layer] }
    solids = scene.solids.filter(solid => not (solid.sheer and solid.depth < layer.depth))
    expect guides_for(alone) == guides_for(Shot { ..alone, solids })
  }
}

test "a cut-out with no air in sight has the same areas as an ordinary layer" (seed: u64) {
  var scene = random_shot(seed)
  scene.solids.push(shot.Solid {
    depth: 100.0,
    outline: [(-1e5, -1e5), (1e5, -1e5), (0.0, 1e5)],
    sheer: true,
  })

  [ordinary, filled] = [false, true].map(cutout => {
    svg = samples.guide_for(Shot {
      ..scene,
      layers: [Layer { name: "wall", depth: 100.0, cutout }],
    })

    Guide.of(svg).map(_ => ["paint", "solid", "border", "skip"].map(id => samples.path_in(svg, id)))
  }) else panic("there are two guides")

  expect filled == ordinary
}

test "no brush changes the blues, or the canvas's size, scale or place" (
  seed: u64,
  brush: shot.Brush,
) {
  scene = random_shot(seed)
  plain_guides = guides_for(Shot { ..scene, brush: 1 })
  for index, svg in guides_for(Shot { ..scene, brush }) {
    plain = plain_guides[index]
    guide = Guide.of(svg) else {
      expect svg == plain
      continue
    }

    for id in ["paint", "solid", "canvas"] {
      expect samples.path_in(svg, id) == samples.path_in(plain, id)
    }

    before = Guide.of_seen(plain)
    expect guide.heading[2..] == before.heading[2..]
  }
}

// Returns the shot with the camera held for `extra` more frames at one of its keys.
fn with_hold(scene: Shot, at: Int, extra: Int) -> Shot {
  later = scene.keys[at..].map(key => shot.Key { ..key, frame: key.frame + extra })
  Shot { ..scene, keys: scene.keys[..at + 1] + later }
}

// This runs out of time if any step works through a hold frame by frame.
test "a hold of any length, at any key, changes no area and takes no time" (seed: u64) {
  scene = random_shot(seed)
  var rng = random.new(seed)
  plain_guides = guides_for(scene)
  for index, svg in guides_for(with_hold(scene, rng.below(scene.keys.size), 999_000), 1) {
    plain = Guide.of(plain_guides[index]) else {
      expect svg == plain_guides[index]
      continue
    }

    expect svg.contains(plain.heading[1]) and svg.contains(plain.heading[3])
    for id in ["paint", "solid", "border", "skip"] {
      expect samples.path_in(svg, id) == samples.path_in(plain_guides[index], id)
    }
  }
}
