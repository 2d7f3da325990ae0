// Checks the camera's frames and path on finished guides, mostly against the ray tracer.
import random
import server/scenarios { CommandResult }
import ./camera
import ./command { run_shot, saved_guide, saved_numbers, saved_path, with_tool }
import ./numbers { check_numbers }
import ./painter { Guide, box_of, center_of, distance, is_near, is_stroked, total_slack }
import ./plan
import ./plane { Point }
import ./random_shots { SmallInterval, random_shot }
import ./samples { Sample, closest_frame, guides_for, pillar }
import ./shot { Key, Layer, Shot }
import ./tracer { Eye, eyes_on }

const green = "#12803c"
const purple = "#5b4bb0"
const red = "#cc2936"

// Whether a cut-out's guide leaves this frame off, for reaching too far beyond its canvas. A frame
// often reaches just the limit, so this can't go by the heading, which rounds the canvas's place.
fn is_left_off(scene: Shot, layer: Layer, eye: Eye) -> Bool {
  if not layer.cutout { return false }

  painting = plan.for_layers(Shot { ..scene, layers: [layer] }, camera.views(scene))[0].painting
    else panic("the layer is seen")
  canvas = painting.canvas_on_stage()
  reaches_far = eye.corners(layer.depth).any(corner => {
    beyond = (corner - corner.max(canvas.low).min(canvas.high)).max_abs_component()
    beyond * painting.grid.scale > F64(2 * scene.camera.width) + 1e-6
  })

  closest = tracer.eyes(scene)[painting.closest_frame - scene.keys[0].frame]
  reaches_far and Eye { ..eye, frame: 0 } != Eye { ..closest, frame: 0 }
}

data Numbered { eye: Eye, name: Text, color: Text }

// Returns the frames that the README says are drawn. These shots have too few keys to be thinned.
fn frames_to_draw(scene: Shot, layer: Layer, interval: SmallInterval?) -> List<Numbered> {
  eyes = tracer.eyes(scene)
  shown = eyes_on(scene, layer).map(eye => eye.frame)
  added = [shown[0], shown[shown.size - 1], closest_frame(scene, layer)]
  var drawn = List<Numbered>()
  for hold in eyes.chunks_by(eye => Eye { ..eye, frame: 0 }) {
    (first, last) = (hold[0].frame, hold[hold.size - 1].frame)
    has_key = scene.keys.any(key => first <= key.frame <= last)
    has_multiple = interval is some(step) and hold.any(eye => eye.frame % step == 0)
    has_added = layer.cutout and added.any(frame => first <= frame <= last)
    if not (shown.has(first) and (has_key or has_multiple or has_added)) { continue }

    is_end = last == eyes[eyes.size - 1].frame
    drawn.push(Numbered {
      eye: hold[0],
      name: if first == last { "{first}" } else { "{first}–{last}" },
      color: if first == eyes[0].frame { green } else if is_end { red } else { purple },
    })
  }

  drawn
}

fn check_frames(scene: Shot, interval: SmallInterval?) {
  for layer_index, svg in guides_for(scene, interval) {
    guide = Guide.of(svg) else continue
    layer = scene.layers[layer_index]
    depth = layer.depth
    wanted = frames_to_draw(scene, layer, interval)
    expected = wanted.filter(frame => not is_left_off(scene, layer, frame.eye))
    left_off = wanted.size - expected.size
    notes = guide.heading.filter(line => line.contains("left off"))
    expect notes.size == min(left_off, 1)
    expect notes.all(note => note.starts_with("{left_off.with_noun("frame")} left off, "))

    outlines = guide.elements.filter(element => element.get("id").starts_with("frame-"))
    badges = guide.parts("numbers", "path")
    numbers = guide.parts("numbers", "text")
    names = check_numbers(guide)
    expect names == expected.map(frame => frame.name).filter(name => names.has(name))
    expect outlines.size == expected.size and badges.size == names.size

    for index, frame in expected {
      lines = outlines[index].lines()
      corners = frame.eye.corners(depth).map(corner => guide.to_pixels(corner))
      expect lines[0].size == 5 and lines[0][4] == lines[0][0]
      for at, corner in corners { expect is_near(lines[0][at], corner, total_slack) }
      expect is_near(
        center_of(lines[1..]),
        guide.to_pixels(frame.eye.cast(Point.zero(), depth)),
        total_slack,
      )
      expect is_stroked(outlines[index]) and outlines[index].get("stroke") == frame.color

      // The number is in white, on a snug badge of the frame's color.
      nth = names.find(frame.name) else continue
      badge = box_of(badges[nth])
      baseline = numbers[nth].point("x", "y")
      expect badges[nth].get("fill") == frame.color and numbers[nth].get("fill") == "#fff"
      expect numbers[nth].get("text-anchor") == "middle"
      expect (baseline.x - badge.center().x).abs() <= total_slack
      expect badge.center().y < baseline.y < badge.high.y
      expect 1.0 < badge.size().y / numbers[nth].number("font-size") < 2.0
    }
  }
}

// A path joins only consecutive frames.
fn path_pieces(scene: Shot, layer: Layer) -> List<List<Eye>> {
  eyes = eyes_on(scene, layer).filter(eye => not is_left_off(scene, layer, eye))
  var pieces = List<List<Eye>>()
  for index, eye in eyes {
    if index == 0 or eyes[index - 1].frame != eye.frame - 1 { pieces.push([]) }
    pieces[pieces.size - 1].push(eye)
  }

  pieces
}

fn check_path(scene: Shot) {
  for index, svg in guides_for(scene) {
    guide = Guide.of(svg) else continue
    layer = scene.layers[index]
    [path] = guide.parts("camera-path", "path") else panic("there's one path")
    pieces = path_pieces(scene, layer)
    expect path.lines().size == pieces.size
    for at, line in path.lines() {
      centers = pieces[at].map(eye => guide.to_pixels(eye.cast(Point.zero(), layer.depth)))
      expect is_stroked(path) and is_near(line[0], centers[0], total_slack)
      expect line.all(point => centers.any(center => is_near(point, center, total_slack)))

      // A step that's too short to show may be left out.
      expect centers.all(
        center => distance(center, line) <= 1.1 * path.number("stroke-width") + total_slack
      )
    }
  }
}

test "each frame is drawn and numbered where it lands on each layer" (
  seed: u64,
  interval: SmallInterval?,
) {
  check_frames(random_shot(seed), interval)
}

test "however many keys there are, each layer that's seen has a numbered frame" (seed: u64) {
  var rng = random.new(seed), scene = random_shot(seed)
  first = scene.keys[0]

  // The camera is mostly past every layer, and now and then pulls back beyond some of them.
  scene.layers = List.filled_by(3, index => Layer { name: "{index}", depth: 100.0 * F64(index) })
  scene.keys = List.filled_by(rng.between(1, 60), index => {
    steps_back = if rng.chance(0.1) { rng.between(1, 3) } else { 0 }
    Key { ..first, frame: 3 * index, z: 250.0 - 100.0 * F64(steps_back) }
  })

  for svg in guides_for(scene) {
    guide = Guide.of(svg) else continue
    expect not guide.parts("numbers", "text").is_empty()
    expect guide.elements.any(element => element.get("id").starts_with("frame-"))
  }
}

test "the camera's path follows the center of the screen across each layer" (seed: u64) {
  check_path(random_shot(seed))
}

test "the path breaks each time the camera reaches a layer, but not where it's hidden" (seed: u64) {
  var rng = random.new(seed)
  var scene = Sample { keys: `{"frame": 0}`, solids: [pillar(50, 0, 999)] }.shot()
  for frame in 1..12 {
    z = [0.0, 20.0, 100.0, 150.0][rng.below(4)]
    scene.keys.push(Key { ..scene.keys[0], frame, x: F64(rng.between(-300, 300)), z })
  }

  check_path(scene)
}

test "a cut-out's guide leaves off the frames that reach far, and their part of the path" (
  seed: u64,
  interval: SmallInterval?,
) {
  var rng = random.new(seed), scene = random_shot(seed)
  for edit key in scene.keys {
    if rng.chance(0.5) { key.zoom = 0.7 }
    key.z = if rng.chance(0.5) { -100.0 - 500.0 * rng.float() } else { -40.0 }
    (key.pan, key.tilt) = (none, none)
  }

  scene.layers = [Layer { name: "kite", depth: 0.0, cutout: true }]
  scene.solids = [shot.Solid { depth: 0.0, outline: [(-30.0, 0.0), (30.0, 5.0), (0.0, 20.0)] }]
  check_frames(scene, interval)
  check_path(scene)
}

test "no line joins the places where the camera goes through a wall and backs out" with scenarios {
  sample = Sample {
    keys: `{"frame": 1}, {"frame": 3, "z": 1200}, {"frame": 5, "x": 3000}, {"frame": 7, "z": 0}`,
    layers: `{"name": "sky", "depth": 5000}, {"name": "wall", "depth": 1000}`,
    border: 2,
  }

  with_tool(() => {
    expect run_shot(sample) == CommandResult {
      stdout: """
        layer  depth      canvas  closest frame  pixels to paint  pixels to skip
        sky     5000   347 x 136              3           47,192               0
        wall    1000  1254 x 254              2          256,032               0

        """,
    }

    expect saved_path("wall").map(piece => piece.map(point => point.x)) == [[252.0], [1002.0]]
    expect saved_path("sky").size == 1
  })
}

test "two long holds on grass take no longer than their frames do" with scenarios {
  blades = List.filled_by(24, blade => {
    x = 41 * blade - 490
    tip = "[{x + blade * 37 % 161 - 80}, {-(blade * 53 % 200)}]"
    "\{\"depth\": 500, \"outline\": [[{x}, 260], [{x + 23}, 260], {tip}]}"
  })

  sample = Sample {
    keys: `{"frame": 1}, {"frame": 20000}, {"frame": 20002, "x": 7, "z": 50}, {"frame": 40000}`,
    layers: `{"name": "field", "depth": 1000}, {"name": "grass", "depth": 500, "cutout": true}`,
    solids: blades,
    border: 2,
  }

  with_tool(() => {
    expect run_shot(sample) == CommandResult {
      stdout: """
        layer  depth     canvas  closest frame  pixels to paint  pixels to skip
        field   1000  215 x 110          20002           23,646               0
        grass    500  221 x 104          20002            6,559               0

        """,
    }

    expect ["field", "grass"].all(layer => saved_numbers(layer) == ["1–20000", "20002–40000"])
    expect saved_guide("grass").heading[4]
      == "Cut-out, first seen in frame 1 and last in frame 40000."
  })
}

test "in a tilt, the path runs straight up" with scenarios {
  keys = `{"frame": 1}, {"frame": 4, "tilt": 15}`
  sample = Sample { keys, layers: `{"name": "sky", "depth": 1000}`, border: 2 }
  with_tool(() => {
    expect run_shot(sample) == CommandResult {
      stdout: """
        layer  depth     canvas  closest frame  pixels to paint  pixels to skip
        sky     1000  317 x 186              4           52,373               0

        """,
    }

    [path] = saved_path("sky") else panic("the path is in one piece")
    expect path.size == 4
    for at in 1..path.size {
      expect path[at].x == path[0].x and path[at].y < path[at - 1].y
    }
  })
}

test "of a key in every frame, twelve are drawn, and so is the furthest back" with scenarios {
  keys = List.filled_by(23, at => {
    "\{\"frame\": {at + 1}, \"x\": {100 * at}, \"z\": {if at == 3 { -250 } else { 0 }}}"
  })

  sample = Sample { keys: keys.join(", "), layers: `{"name": "sky", "depth": 1000}`, border: 2 }
  with_tool(() => {
    expect run_shot(sample) == CommandResult {
      stdout: """
        layer  depth     canvas  closest frame  pixels to paint  pixels to skip
        sky     1000  424 x 129              1           50,616               0

        """,
    }

    expect saved_numbers("sky").join(" ") == "1 3 4 5 7 9 11 13 15 17 19 21 23"
  })
}
