// Checks the frames, numbers, crosses and heading on the finished guides of random shots, against
// the ray tracer.
import random
import vectors { vec2 }
import ./camera
import ./numbers { check_numbers }
import ./painter { Guide, box_of, box_of_words, distance, is_near, total_slack }
import ./plan
import ./plane { Bounds, Point }
import ./random_shots { SmallInterval, crowded_shot, random_shot, speck_shot }
import ./samples {
  Sample, guide_for, guides_for, long_pan, long_pan_further_on, looking_aside, pillar,
}
import ./shot { Key, Layer, Shot }
import ./sight
import ./tracer { Eye, eyes_on }
import ./viewer { Element, to_number }

const ink = "#22303c"
const green = "#12803c"
const purple = "#5b4bb0"
const red = "#cc2936"

// Returns the point where the two arms of a cross meet.
fn center_of(arms: [List<Point>]) -> Point {
  [[left, right], [top, bottom]] = arms else panic("a cross has two arms")
  expect left.x < right.x and top.y < bottom.y
  expect is_near((left + right) / 2.0, (top + bottom) / 2.0, total_slack)
  (left + right) / 2.0
}

fn is_stroked(shape: Element) -> Bool {
  shape.get("stroke") is not "none" | "#fff" and shape.number("stroke-width") > 0.0
}

fn closest_frame(scene: Shot, layer: Layer) -> Int {
  found = sight.look(camera.views(scene), scene.solids, layer, scene.border)
  found?.closest_frame else panic("the layer is seen")
}

// Whether a cut-out's guide leaves this frame off, for reaching too far beyond its canvas. A frame
// often reaches just the limit, so this can't go by the heading, which rounds the canvas's place.
fn is_left_off(scene: Shot, layer: Layer, eye: Eye) -> Bool {
  if not layer.cutout { return false }

  painting = plan.for_layers(Shot { ..scene, layers: [layer] }, camera.views(scene))[0].painting
    else panic("the layer is seen")
  canvas = painting.canvas_on_stage()
  reaches_far = eye.corners(layer.depth).any(corner => {
    beyond = (corner - corner.max(canvas.low).min(canvas.high)).max_abs_component()
    beyond * painting.grid.scale > F64(2 * scene.camera.width) + 1e-6
  })

  closest = tracer.eyes(scene)[painting.closest_frame - scene.keys[0].frame]
  reaches_far and Eye { ..eye, frame: 0 } != Eye { ..closest, frame: 0 }
}

data Numbered { eye: Eye, name: Text, color: Text }

// Returns the frames that the README says are drawn. These shots have too few keys to be thinned.
fn frames_to_draw(scene: Shot, layer: Layer, interval: SmallInterval?) -> List<Numbered> {
  eyes = tracer.eyes(scene)
  shown = eyes_on(scene, layer).map(eye => eye.frame)
  added = [shown[0], shown[shown.size - 1], closest_frame(scene, layer)]
  var drawn = List<Numbered>()
  for hold in eyes.chunks_by(eye => Eye { ..eye, frame: 0 }) {
    (first, last) = (hold[0].frame, hold[hold.size - 1].frame)
    has_key = scene.keys.any(key => first <= key.frame <= last)
    has_multiple = interval is some(step) and hold.any(eye => eye.frame % step == 0)
    has_added = layer.cutout and added.any(frame => first <= frame <= last)
    if not (shown.has(first) and (has_key or has_multiple or has_added)) { continue }

    is_end = last == eyes[eyes.size - 1].frame
    drawn.push(Numbered {
      eye: hold[0],
      name: if first == last { "{first}" } else { "{first}–{last}" },
      color: if first == eyes[0].frame { green } else if is_end { red } else { purple },
    })
  }

  drawn
}

fn check_frames(scene: Shot, interval: SmallInterval?) {
  for layer_index, svg in guides_for(scene, interval) {
    guide = Guide.of(svg) else continue
    layer = scene.layers[layer_index]
    depth = layer.depth
    wanted = frames_to_draw(scene, layer, interval)
    expected = wanted.filter(frame => not is_left_off(scene, layer, frame.eye))
    left_off = wanted.size - expected.size
    notes = guide.heading.filter(line => line.contains("left off"))
    expect notes.size == min(left_off, 1)
    expect notes.all(note => note.starts_with("{left_off.with_noun("frame")} left off, "))

    outlines = guide.elements.filter(element => element.get("id").starts_with("frame-"))
    badges = guide.parts("numbers", "path")
    numbers = guide.parts("numbers", "text")
    names = check_numbers(guide)
    expect names == expected.map(frame => frame.name).filter(name => names.has(name))
    expect outlines.size == expected.size and badges.size == names.size

    for index, frame in expected {
      lines = outlines[index].lines()
      corners = frame.eye.corners(depth).map(corner => guide.to_pixels(corner))
      expect lines[0].size == 5 and lines[0][4] == lines[0][0]
      for at, corner in corners { expect is_near(lines[0][at], corner, total_slack) }
      expect is_near(
        center_of(lines[1..]),
        guide.to_pixels(frame.eye.cast(Point.zero(), depth)),
        total_slack,
      )
      expect is_stroked(outlines[index]) and outlines[index].get("stroke") == frame.color

      // The number is in white, on a snug badge of the frame's color.
      nth = names.find(frame.name) else continue
      badge = box_of(badges[nth])
      baseline = numbers[nth].point("x", "y")
      expect badges[nth].get("fill") == frame.color and numbers[nth].get("fill") == "#fff"
      expect numbers[nth].get("text-anchor") == "middle"
      expect (baseline.x - badge.center().x).abs() <= total_slack
      expect badge.center().y < baseline.y < badge.high.y
      expect 1.0 < badge.size().y / numbers[nth].number("font-size") < 2.0
    }
  }
}

test "each frame is drawn and numbered where it lands on each layer" (
  seed: u64,
  interval: SmallInterval?,
) {
  check_frames(random_shot(seed), interval)
}

test "however many keys there are, each layer that's seen has a numbered frame" (seed: u64) {
  var rng = random.new(seed), scene = random_shot(seed)
  first = scene.keys[0]

  // The camera is mostly past every layer, and now and then pulls back beyond some of them.
  scene.layers = List.filled_by(3, index => Layer { name: "{index}", depth: 100.0 * F64(index) })
  scene.keys = List.filled_by(rng.between(1, 60), index => {
    steps_back = if rng.chance(0.1) { rng.between(1, 3) } else { 0 }
    Key { ..first, frame: 3 * index, z: 250.0 - 100.0 * F64(steps_back) }
  })

  for svg in guides_for(scene) {
    guide = Guide.of(svg) else continue
    expect not guide.parts("numbers", "text").is_empty()
    expect guide.elements.any(element => element.get("id").starts_with("frame-"))
  }
}

// A path joins only consecutive frames.
fn path_pieces(scene: Shot, layer: Layer) -> List<List<Eye>> {
  eyes = eyes_on(scene, layer).filter(eye => not is_left_off(scene, layer, eye))
  var pieces = List<List<Eye>>()
  for index, eye in eyes {
    if index == 0 or eyes[index - 1].frame != eye.frame - 1 { pieces.push([]) }
    pieces[pieces.size - 1].push(eye)
  }

  pieces
}

fn check_path(scene: Shot) {
  for index, svg in guides_for(scene) {
    guide = Guide.of(svg) else continue
    layer = scene.layers[index]
    [path] = guide.parts("camera-path", "path") else panic("there's one path")
    pieces = path_pieces(scene, layer)
    expect path.lines().size == pieces.size
    for at, line in path.lines() {
      centers = pieces[at].map(eye => guide.to_pixels(eye.cast(Point.zero(), layer.depth)))
      expect is_stroked(path) and is_near(line[0], centers[0], total_slack)
      expect line.all(point => centers.any(center => is_near(point, center, total_slack)))

      // A step that's too short to show may be left out.
      expect centers.all(
        center => distance(center, line) <= 1.1 * path.number("stroke-width") + total_slack
      )
    }
  }
}

test "the camera's path follows the center of the screen across each layer" (seed: u64) {
  check_path(random_shot(seed))
}

test "the path breaks each time the camera reaches a layer, but not where it's hidden" (seed: u64) {
  var rng = random.new(seed)
  var scene = Sample { keys: `{"frame": 0}`, solids: [pillar(50, 0, 999)] }.shot()
  for frame in 1..12 {
    z = [0.0, 20.0, 100.0, 150.0][rng.below(4)]
    scene.keys.push(Key { ..scene.keys[0], frame, x: F64(rng.between(-300, 300)), z })
  }

  check_path(scene)
}

test "a cut-out's guide leaves off the frames that reach far, and their part of the path" (
  seed: u64,
  interval: SmallInterval?,
) {
  var rng = random.new(seed), scene = random_shot(seed)
  for edit key in scene.keys {
    if rng.chance(0.5) { key.zoom = 0.7 }
    key.z = if rng.chance(0.5) { -100.0 - 500.0 * rng.float() } else { -40.0 }
    (key.pan, key.tilt) = (none, none)
  }

  scene.layers = [Layer { name: "kite", depth: 0.0, cutout: true }]
  scene.solids = [shot.Solid { depth: 0.0, outline: [(-30.0, 0.0), (30.0, 5.0), (0.0, 20.0)] }]
  check_frames(scene, interval)
  check_path(scene)
}

fn position_in(label: Element) -> Point {
  (x, some(y)) = label.text.cut_text(", ") else panic("a label has two numbers")
  vec2(to_number(x), to_number(y))
}

// A cross's label is just below it. On a small canvas, it may be joined to it by a line instead,
// and then nothing covers it.
fn check_label(guide: Guide, label: Element, at: Point) {
  size = label.number("font-size")
  offset = label.point("x", "y") - at
  if offset.x.abs() <= total_slack and 0.0 < offset.y < 3.0 * size { return }

  around = box_of_words(label).grown(0.1 * box_of_words(label).size().x + size / 2.0 + total_slack)
  leaders = guide.parts("leaders", "path").filter(is_stroked).map(leader => leader.lines()[0])
  expect guide.is_small()
    and leaders.any(ends => is_near(ends[0], at, total_slack) and around.has(ends[1]))
  others = guide.elements.filter(words => words.tag == "text" and words != label)
  expect not box_of_digits(label).meets_any(others.map(words => box_of_digits(words)))
}

test "each cross is on the canvas, at the stage position in its label" (seed: u64) {
  for svg in guides_for(random_shot(seed)) + guides_for(speck_shot(seed)) {
    guide = Guide.of(svg) else continue
    crosses = guide.parts("crosses", "path")
    rings = guide.parts("crosses", "circle")
    labels = guide.parts("cross-labels", "text")
    expect crosses.size + guide.parts("shared-cross", "path").size > 0
    expect rings.size == crosses.size and labels.size == crosses.size
    for index, label in labels {
      at = guide.to_pixels(position_in(label))
      expect is_near(at, at.max(Point.zero()).min(guide.canvas().high), total_slack)
      expect is_near(center_of(crosses[index].lines()), at, total_slack)
        and is_stroked(crosses[index])
      expect is_near(rings[index].point("cx", "cy"), at, total_slack) and is_stroked(rings[index])
      check_label(guide, label, at)
    }
  }
}

test "each heading is about its own layer" (seed: u64) {
  scene = random_shot(seed)
  eyes = tracer.eyes(scene)
  for index, svg in guides_for(scene) {
    guide = Guide.of(svg) else continue
    layer = scene.layers[index]
    expect guide.heading[0] == "Random: {layer.name}"
    expect guide.heading[2]
      == "Depth {layer.depth}. Frames {eyes[0].frame} to {eyes[eyes.size - 1].frame}, "
        + "closest in frame {closest_frame(scene, layer)}."
    expect guide.heading.count(
      line => not line.contains("left out") and not line.contains("left off")
    ) == if layer.cutout { 5 } else { 4 }
    if layer.cutout {
      seeing = eyes_on(scene, layer)
      (first, last) = (seeing[0].frame, seeing[seeing.size - 1].frame)
      expect guide.heading[4] == "Cut-out, first seen in frame {first} and last in frame {last}."
    }
  }
}

fn check_layout(guide: Guide) {
  shapes = guide.elements.filter(shape => shape.tag == "path" and shape.get("d") != "")
  texts = guide.elements.filter(element => element.tag == "text")
  for box in shapes.map(shape => box_of(shape)) + texts.map(words => box_of_words(words)) {
    expect box.low.max(guide.paper.low) == box.low and box.high.min(guide.paper.high) == box.high
  }

  // No lettering is invisible, and no zone is drawn over the marks.
  expect texts.all(words => words.number("font-size") > 0.0)
  expect texts.all(words => words.get("id") == "numbers" or words.get("fill") == ink)
  zones =
    shapes.filter(shape => shape.get("id") != "legend" and guide.legend.has(shape.get("fill")))
  expect shapes[..zones.size] == zones

  // The heading and the legend cover none of the drawing.
  for shape in shapes.filter(shape => shape.get("id") is not "paper" | "legend") {
    box = box_of(shape)
    expect guide.parts("heading", "text").all(words => box_of_words(words).high.y < box.low.y)
    expect guide.parts("legend", "path").all(swatch => box_of(swatch).low.y > box.high.y)
  }
}

fn varied_guides(seed: u64, interval: SmallInterval?) -> List<Text> {
  [random_shot(seed), crowded_shot(seed), speck_shot(seed)].flat_map(
    scene => guides_for(scene, interval)
  )
}

test "nothing runs off the paper, or is hidden" (seed: u64, interval: SmallInterval?) {
  for svg in varied_guides(seed, interval) {
    if Guide.of(svg) is some(guide) { check_layout(guide) }
  }
}

test "a long frame number or cross label at the canvas's edge stays on the paper" {
  keys = each(`{"frame": 100001}, {"frame": 100024}`, `{"frame": 1, "x": -1234500, "y": -7654300}`)
  scene = Sample { keys, border: 0 }.shot()
  check_layout(Guide.of_seen(guide_for(scene)))
}

// Checks a guide's shared cross and its entry in the legend, and returns the cross's label.
fn shared_label(guide: Guide) -> Element? {
  entries = guide.parts("legend", "text").filter(words => words.text.starts_with("Shared cross"))
  [label] = guide.parts("shared-cross-label", "text") else {
    expect entries.is_empty()
    expect not guide.elements.any(element => element.get("id").starts_with("shared"))
    return none
  }

  [arms] = guide.parts("shared-cross", "path") else panic("there's one shared cross")
  rings = guide.parts("shared-cross", "circle")
  at = guide.to_pixels(position_in(label))
  expect is_near(at, at.max(Point.zero()).min(guide.canvas().high), total_slack)
  expect is_near(center_of(arms.lines()), at, total_slack) and is_stroked(arms)
  expect rings.size == 2 and rings.all(ring => is_near(ring.point("cx", "cy"), at, total_slack))
  expect rings.all(is_stroked) and arms.get("stroke") != ink
  check_label(guide, label, at)

  // The legend shows the same symbol, just to the left of its name.
  [name] = entries else panic("the legend names it once")
  samples = guide.parts("legend", "circle")
  expect samples.map(ring => ring.get("stroke")) == rings.map(ring => ring.get("stroke"))
  for index, ring in rings {
    (radius, usual) = (ring.number("r"), samples[index].number("r"))
    expect radius == usual or (guide.is_small() and 0.0 < radius < usual)
  }

  gap = name.point("x", "y") - samples[0].point("cx", "cy")
  expect 0.0 < gap.x < 3.0 * name.number("font-size") and gap.y.abs() < name.number("font-size")
  label
}

// Whether the point is on the canvas that the heading describes, by at least `margin` pixels.
fn is_on_canvas(guide: Guide, point: Point, margin: F64) -> Bool {
  at = guide.to_pixels(point)
  size = guide.canvas().size()
  margin <= at.x <= size.x - margin and margin <= at.y <= size.y - margin
}

// Checks that either all the guides have the same cross, or their canvases have no area in common.
// Returns whether they have it. `ending` is how its entry in the legend should end.
fn check_shared(guides: [Guide], ending: Str) -> Bool {
  labels = guides.filter_map(guide => shared_label(guide))
  if labels.first() is some(first) and labels.size == guides.size {
    expect guides.size >= 2 and labels.all(label => label.text == first.text)
    if guides.all(guide => is_on_canvas(guide, Point.zero(), total_slack)) {
      expect first.text == "0, 0"
    }

    for guide in guides {
      expect guide.parts("legend", "text").any(words => words.text.ends_with(ending))
    }

    return true
  }

  if guides.size >= 2 {
    // A common area would start at the left of one canvas, and at the top of one.
    corners = guides.map(guide => guide.to_stage(vec2(2.0 * total_slack, 2.0 * total_slack)))
    for left in corners {
      for top in corners {
        expect not guides.all(guide => is_on_canvas(guide, vec2(left.x, top.y), total_slack))
      }
    }
  }

  false
}

test "if the canvases have an area in common, one cross marks the same position on them all" (
  seed: u64,
) {
  scene = random_shot(seed)
  var ordinary = List<Guide>(), cutouts = List<Guide>()
  for index, svg in guides_for(scene) {
    guide = Guide.of(svg) else continue
    if scene.layers[index].cutout { cutouts.push(guide) } else { ordinary.push(guide) }
  }

  if check_shared(ordinary + cutouts, "on every guide") { return }

  expect cutouts.all(guide => shared_label(guide) is none)
  if check_shared(ordinary, "on every guide but the cut-outs") { return }

  expect ordinary.all(guide => shared_label(guide) is none)
}

// Digits are three quarters as tall as their font.
fn box_of_digits(label: Element) -> Bounds {
  box = box_of_words(label)
  Bounds { ..box, low: box.low + vec2(0.0, label.number("font-size") / 4.0) }
}

// Returns the box of each cross in a group, and the box of its label.
fn cross_boxes(guide: Guide, id: Str, label_id: Str) -> List<List<Bounds>> {
  arms = guide.parts(id, "path")
  labels = guide.parts(label_id, "text")
  List.filled_by(arms.size, index => [box_of(arms[index]), box_of_digits(labels[index])])
}

// Returns the same as they'd be on a canvas that isn't small. `arm` and `drop` are in units.
fn usual_cross_boxes(
  guide: Guide,
  id: Str,
  label_id: Str,
  arm: F64,
  drop: F64,
) -> List<List<Bounds>> {
  crosses = cross_boxes(guide, id, label_id)
  if not guide.is_small() { return crosses }

  crosses.map(boxes => {
    (at, size) = (boxes[0].center(), boxes[1].size())
    middle = at + vec2(0.0, drop * guide.unit() - size.y / 2.0)
    [Bounds.square(at, arm * guide.unit()), Bounds.centered(middle, size)]
  })
}

fn overlaps(some_boxes: [Bounds], others: [Bounds], margin: F64) -> Bool {
  some_boxes.any(box => others.any(other => box.grown(margin).meets(other)))
}

test "a layer's own crosses stay, unless they'd overlap the shared one or its label" (seed: u64) {
  scene = random_shot(seed)
  for index, svg in guides_for(scene) {
    guide = Guide.of(svg) else continue
    [shared] =
      usual_cross_boxes(guide, "shared-cross", "shared-cross-label", 1.4, 2.6) else continue
    alone = Guide.of_seen(guide_for(Shot { ..scene, layers: [scene.layers[index]] }))
    kept = guide.parts("cross-labels", "text")
    labels = alone.parts("cross-labels", "text")
    for label in kept {
      twin = labels.first_where(other => other.text == label.text) else panic("no cross is added")
      expect twin.number("font-size") == label.number("font-size")
      expect twin.point("x", "y") == label.point("x", "y") or guide.is_small()
    }

    // The program and this test each estimate the room for lettering, within half its size.
    for at, boxes in usual_cross_boxes(alone, "crosses", "cross-labels", 1.1, 2.2) {
      doubt = labels[at].number("font-size") / 2.0
      if kept.any(label => label.text == labels[at].text) {
        expect not overlaps(boxes, shared, -total_slack)
      } else {
        expect overlaps(boxes, shared, doubt)
      }
    }
  }
}

fn shared_labels(sample: Sample) -> List<Text?> {
  guides_for(sample.shot()).map(svg => {
    guide = Guide.of_seen(svg)
    check_layout(guide)
    shared_label(guide)?.text
  })
}

test "the guides of a long pan share a cross" {
  expect shared_labels(long_pan) == ["0, 0", "0, 0", "0, 0"]
  expect shared_labels(long_pan_further_on) == ["14000, 750", "14000, 750", "14000, 750"]
}

test "canvases with no area in common share no cross" {
  expect shared_labels(looking_aside) == [none, none]
}

fn check_uncovered(guide: Guide) {
  badges = guide.parts("numbers", "path").map(badge => box_of(badge))
  for boxes in cross_boxes(guide, "shared-cross", "shared-cross-label") {
    expect not overlaps(badges, boxes, -total_slack)
  }
}

test "no frame's number covers the shared cross or its label" (
  seed: u64,
  interval: SmallInterval?,
) {
  for svg in varied_guides(seed, interval) {
    if Guide.of(svg) is some(guide) { check_uncovered(guide) }
  }
}

test "a number keeps off a shared cross at its frame's corner, or one that's larger than its frame" {
  keys = each(
    `{"frame": 1, "x": 100, "y": 50}`,
    `{"frame": 1}, {"frame": 2, "zoom": 100}`,
    `{"frame": 1, "y": 49.9}, {"frame": 2, "y": 0.4, "zoom": 100}`,
  )
  layers = [Layer { name: "near", depth: 100.0 }, Layer { name: "far", depth: 101.0 }]
  scene = Shot { ..Sample { keys }.shot(), layers }
  for svg in guides_for(scene) {
    guide = Guide.of_seen(svg)
    expect shared_label(guide)?.text == "0, 0"
    expect guide.parts("numbers", "text").size == scene.keys.size
    check_uncovered(guide)
    check_layout(guide)
  }
}
