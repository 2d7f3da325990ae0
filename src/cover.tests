// Measures how much of a finished guide's area to paint shows between the marks on top of it.
import vectors { vec2 }
import server/scenarios { CommandResult }
import ./command { run_shot, saved_guide, with_tool }
import ./painter { Guide, box_of, box_of_words, distance }
import ./plane { Point }
import ./random_shots { SmallInterval, speck_shot }
import ./samples { Sample, bird, guide_for, guides_for }
import ./shot
import ./viewer { Element, whole }

// Returns those of the points that the element leaves showing. A dashed line counts as a solid one,
// and lettering as a block.
fn left_showing(element: Element, points: [Point]) -> List<Point> {
  if element.tag == "g" { return points }

  reach = if element.get("stroke") == "none" { 0.0 } else { element.number("stroke-width") / 2.0 }
  if element.tag == "text" {
    block = box_of_words(element).grown(reach)
    return points.filter(point => not block.has(point))
  }

  if element.tag == "circle" {
    (center, radius) = (element.point("cx", "cy"), element.number("r"))
    return points.filter(point => ((point - center).length() - radius).abs() > reach)
  }

  if element.get("fill") != "none" {
    badge = box_of(element)
    return points.filter(point => not badge.has(point))
  }

  lines = element.lines().filter(line => line.size > 1)
  points.filter(point => lines.all(line => distance(point, line) > reach))
}

// Returns the share of the blue that shows, at points that are spread evenly but not in rows.
pub fn share_showing(guide: Guide) -> F64 {
  box = box_of(guide.parts("paint", "path")[0])
  var blue = List<Point>(), step = 0.0
  while blue.size < 300 {
    step += 1.0
    share = (vec2(0.7548776662, 0.5698402910) * step).map(x => x - x.floor())
    point = box.low + box.size().times(share)
    if guide.mark_at(whole(point.x), whole(point.y)) is :paint | :opaque { blue.push(point) }
  }

  last_zone = guide.elements.find_where(element => element.get("id") == "skip")
    else panic("the guide has zones")
  var showing = blue
  for element in guide.elements[last_zone + 1..] { showing = left_showing(element, showing) }
  F64(showing.size) / F64(blue.size)
}

// A random run found a fault with this shot. Rounding its numbers could make it easy.
const canvas_full_of_lines: [u8] = embed "hard_shots/canvas_full_of_lines.json"

test "however small the canvas, most of the blue shows and the lettering stays as large" (
  seed: u64,
  interval: SmallInterval?,
) {
  for svg in guides_for(speck_shot(seed), interval) {
    guide = Guide.of_seen(svg)
    expect share_showing(guide) >= 0.75
    legend_size = guide.parts("legend", "text")[0].number("font-size")
    for words in guide.elements.filter(element => element.tag == "text") {
      expect words.number("font-size") > 0.8 * legend_size
    }
  }
}

test "a number keeps off a canvas on which the lines already take their share" {
  for svg in guides_for(shot.parse(canvas_full_of_lines)) {
    expect share_showing(Guide.of_seen(svg)) >= 0.75
  }
}

test "most of a canvas shows, however long and thin it is" {
  keys = "\{\"frame\": 0}, \{\"frame\": 5000, \"{each("x", "y")}\": {each(5000, 40_000)}}"
  long = Guide.of_seen(guide_for(Sample { keys }.shot()))
  expect share_showing(long) >= 0.75
}

test "most of a small bird shows between the marks" with scenarios {
  with_tool(() => {
    expect run_shot(bird).exit_code == 0
    expect share_showing(saved_guide("bird")) >= 0.75
  })
}

test "most of a garden that's seen through a keyhole shows between the marks" with scenarios {
  door = """
    \{"depth": 900, "outline": [[-20000, -20000], [20000, -20000], [20000, 20000], [-20000, 20000]],
     "holes": [[[-88, -88], [88, -88], [88, 88], [-88, 88]]]}
    """
  sample = Sample {
    keys: `{"frame": 1}, {"frame": 6, "z": -9000}`,
    layers: `{"name": "garden", "depth": 1000}, {"name": "door", "depth": 900}`,
    solids: [door],
    border: 2,
  }

  with_tool(() => {
    expect run_shot(sample) == CommandResult {
      stdout: """
        layer   depth       canvas  closest frame  pixels to paint  pixels to skip
        garden   1000      24 x 24              1              576       1,999,424
        door      900  2204 x 1104              1        2,433,216               0

        """,
    }

    expect share_showing(saved_guide("garden")) >= 0.75
  })
}
