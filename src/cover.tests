// Measures how much of a finished guide's area to paint shows between the marks on top of it.
import random
import vectors { vec2 }
import ./painter { Guide, box_of, distance, room_for }
import ./plane { Point }
import ./samples { guides_for }
import ./shot { Key, Layer, Polygon, Shot, Solid }
import ./viewer { Element, whole }

// Returns those of the points that the element leaves showing. A dashed line counts as a solid one,
// and lettering as a block.
fn left_showing(element: Element, points: [Point]) -> List<Point> {
  if element.tag == "g" { return points }

  reach = if element.get("stroke") == "none" { 0.0 } else { element.number("stroke-width") / 2.0 }
  if element.tag == "text" {
    block = room_for(element).grown(reach)
    return points.filter(point => not block.has(point))
  }

  if element.tag == "circle" {
    (center, radius) = (element.point("cx", "cy"), element.number("r"))
    return points.filter(point => ((point - center).length() - radius).abs() > reach)
  }

  if element.get("fill") != "none" {
    badge = box_of(element)
    return points.filter(point => not badge.has(point))
  }

  lines = element.lines().filter(line => line.size > 1)
  points.filter(point => lines.all(line => distance(point, line) > reach))
}

// Returns the share of the blue that shows, at points that are spread evenly but not in rows.
pub fn share_showing(guide: Guide) -> F64 {
  box = box_of(guide.parts("paint", "path")[0])
  var blue = List<Point>(), step = 0.0
  while blue.size < 300 {
    step += 1.0
    share = (vec2(0.7548776662, 0.5698402910) * step).map(x => x - x.floor())
    point = box.low + box.size().times(share)
    if guide.mark_at(whole(point.x), whole(point.y)) is :paint | :opaque { blue.push(point) }
  }

  last_zone = guide.elements.find_where(element => element.get("id") == "skip")
    else panic("the guide has zones")
  var showing = blue
  for element in guide.elements[last_zone + 1..] { showing = left_showing(element, showing) }
  F64(showing.size) / F64(blue.size)
}

// A speck of a cut-out, in front of a garden that's seen through a hole of the same shape. Each is
// from a pixel to a screen across. The camera may pull back and wander, far from the origin.
pub fn speck_shot(seed: u64) -> Shot {
  var rng = random.new(seed), scene = samples.with_keys(`{"frame": 1}`)
  origin = [0.0, -1_234_500.0][rng.below(2)]
  (width, height) = (200.0.pow(rng.float()), 100.0.pow(rng.float()))
  (left, top) = (origin - 100.0 + rng.float() * (200.0 - width), -50.0 * rng.float())
  (right, bottom) = (left + width, top + height)
  shape: Polygon = if rng.chance(0.5) {
    [(left, top), (right, top), (right, bottom), (left, bottom)]
  } else {
    [(left, top), (right, top), (left, bottom)]
  }

  wall: Polygon = [(-1e7, -1e7), (1e7, -1e7), (0.0, 1e7)]
  scene.solids = [
    Solid { depth: 100.0, outline: wall, holes: [shape] },
    Solid { depth: 99.0, outline: shape, sheer: true },
  ]
  scene.layers = [
    Layer { name: "garden", depth: 100.1 },
    Layer { name: "speck", depth: 99.0, cutout: true },
  ]
  scene.border = [0, 2, 32, 500][rng.below(4)]
  scene.keys = [Key { ..scene.keys[0], x: origin }]
  for index in 1..=rng.below(4) {
    scene.keys.push(Key {
      ..scene.keys[0],
      frame: 12 * index,
      x: origin + 300.0 * (rng.float() - 0.5),
      y: 150.0 * (rng.float() - 0.5),
      z: if rng.chance(0.5) { 0.0 } else { -(3000.0.pow(rng.float())) },
    })
  }

  scene
}

type Interval = Int where 1 <= it <= 4

test "however small the canvas, most of the blue shows and the lettering stays as large" (
  seed: u64,
  interval: Interval?,
) {
  for svg in guides_for(speck_shot(seed), interval) {
    guide = Guide.of(svg) else panic("the layer is seen")
    expect share_showing(guide) >= 0.75
    legend_size = guide.parts("legend", "text")[0].number("font-size")
    for words in guide.elements.filter(element => element.tag == "text") {
      expect words.number("font-size") > 0.8 * legend_size
    }
  }
}

test "a number keeps off a canvas on which the lines already take their share" {
  for svg in guides_for(speck_shot(6)) {
    expect share_showing(Guide.of(svg) else panic("the layer is seen")) >= 0.75
  }
}

test "most of a canvas shows, however long and thin it is" {
  keys = "\{\"frame\": 0}, \{\"frame\": 5000, \"{each("x", "y")}\": {each(5000, 40_000)}}"
  long = Guide.of(samples.guide_for(samples.with_keys(keys))) else panic("the wall is seen")
  expect share_showing(long) >= 0.75
}
