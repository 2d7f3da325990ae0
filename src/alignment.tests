// Checks the alignment crosses and the shared cross on finished guides.
import vectors { vec2 }
import server/scenarios { CommandResult }
import ./command { run_shot, saved_shared_labels, with_tool }
import ./painter { Guide, box_of, box_of_words, center_of, ink, is_near, is_stroked, total_slack }
import ./paper { check_layout }
import ./plane { Bounds, Point }
import ./random_shots { SmallInterval, random_shot, speck_shot, varied_guides }
import ./samples { Sample, guide_for, guides_for, long_pan, long_pan_further_on, looking_aside }
import ./shot { Layer, Shot }
import ./viewer { Element, to_number }

fn position_in(label: Element) -> Point {
  (x, some(y)) = label.text.cut_text(", ") else panic("a label has two numbers")
  vec2(to_number(x), to_number(y))
}

// A cross's label is just below it. On a small canvas, it may be joined to it by a line instead,
// and then nothing covers it.
fn check_label(guide: Guide, label: Element, at: Point) {
  size = label.number("font-size")
  offset = label.point("x", "y") - at
  if offset.x.abs() <= total_slack and 0.0 < offset.y < 3.0 * size { return }

  around = box_of_words(label).grown(0.1 * box_of_words(label).size().x + size / 2.0 + total_slack)
  leaders = guide.parts("leaders", "path").filter(is_stroked).map(leader => leader.lines()[0])
  expect guide.is_small()
    and leaders.any(ends => is_near(ends[0], at, total_slack) and around.has(ends[1]))
  others = guide.elements.filter(words => words.tag == "text" and words != label)
  expect not box_of_digits(label).meets_any(others.map(words => box_of_digits(words)))
}

// Checks a guide's shared cross and its entry in the legend, and returns the cross's label.
fn shared_label(guide: Guide) -> Element? {
  entries = guide.parts("legend", "text").filter(words => words.text.starts_with("Shared cross"))
  [label] = guide.parts("shared-cross-label", "text") else {
    expect entries.is_empty()
    expect not guide.elements.any(element => element.get("id").starts_with("shared"))
    return none
  }

  [arms] = guide.parts("shared-cross", "path") else panic("there's one shared cross")
  rings = guide.parts("shared-cross", "circle")
  at = guide.to_pixels(position_in(label))
  expect is_near(at, at.max(Point.zero()).min(guide.canvas().high), total_slack)
  expect is_near(center_of(arms.lines()), at, total_slack) and is_stroked(arms)
  expect rings.size == 2 and rings.all(ring => is_near(ring.point("cx", "cy"), at, total_slack))
  expect rings.all(is_stroked) and arms.get("stroke") != ink
  check_label(guide, label, at)

  // The legend shows the same symbol, just to the left of its name.
  [name] = entries else panic("the legend names it once")
  samples = guide.parts("legend", "circle")
  expect samples.map(ring => ring.get("stroke")) == rings.map(ring => ring.get("stroke"))
  for index, ring in rings {
    (radius, usual) = (ring.number("r"), samples[index].number("r"))
    expect radius == usual or (guide.is_small() and 0.0 < radius < usual)
  }

  gap = name.point("x", "y") - samples[0].point("cx", "cy")
  expect 0.0 < gap.x < 3.0 * name.number("font-size") and gap.y.abs() < name.number("font-size")
  label
}

// Whether the point is on the canvas that the heading describes, by at least `margin` pixels.
fn is_on_canvas(guide: Guide, point: Point, margin: F64) -> Bool {
  at = guide.to_pixels(point)
  size = guide.canvas().size()
  margin <= at.x <= size.x - margin and margin <= at.y <= size.y - margin
}

// Checks that either all the guides have the same cross, or their canvases have no area in common.
// Returns whether they have it. `ending` is how its entry in the legend should end.
fn check_shared(guides: [Guide], ending: Str) -> Bool {
  labels = guides.filter_map(guide => shared_label(guide))
  if labels.first() is some(first) and labels.size == guides.size {
    expect guides.size >= 2 and labels.all(label => label.text == first.text)
    if guides.all(guide => is_on_canvas(guide, Point.zero(), total_slack)) {
      expect first.text == "0, 0"
    }

    for guide in guides {
      expect guide.parts("legend", "text").any(words => words.text.ends_with(ending))
    }

    return true
  }

  if guides.size >= 2 {
    // A common area would start at the left of one canvas, and at the top of one.
    corners = guides.map(guide => guide.to_stage(vec2(2.0 * total_slack, 2.0 * total_slack)))
    for left in corners {
      for top in corners {
        expect not guides.all(guide => is_on_canvas(guide, vec2(left.x, top.y), total_slack))
      }
    }
  }

  false
}

// Digits are three quarters as tall as their font.
fn box_of_digits(label: Element) -> Bounds {
  box = box_of_words(label)
  Bounds { ..box, low: box.low + vec2(0.0, label.number("font-size") / 4.0) }
}

// Returns the box of each cross in a group, and the box of its label.
fn cross_boxes(guide: Guide, id: Str, label_id: Str) -> List<List<Bounds>> {
  arms = guide.parts(id, "path")
  labels = guide.parts(label_id, "text")
  List.filled_by(arms.size, index => [box_of(arms[index]), box_of_digits(labels[index])])
}

// Returns the same as they'd be on a canvas that isn't small. `arm` and `drop` are in units.
fn usual_cross_boxes(
  guide: Guide,
  id: Str,
  label_id: Str,
  arm: F64,
  drop: F64,
) -> List<List<Bounds>> {
  crosses = cross_boxes(guide, id, label_id)
  if not guide.is_small() { return crosses }

  crosses.map(boxes => {
    (at, size) = (boxes[0].center(), boxes[1].size())
    middle = at + vec2(0.0, drop * guide.unit() - size.y / 2.0)
    [Bounds.square(at, arm * guide.unit()), Bounds.centered(middle, size)]
  })
}

fn overlaps(some_boxes: [Bounds], others: [Bounds], margin: F64) -> Bool {
  some_boxes.any(box => others.any(other => box.grown(margin).meets(other)))
}

fn shared_labels(sample: Sample) -> List<Text?> {
  guides_for(sample.shot()).map(svg => {
    guide = Guide.of_seen(svg)
    check_layout(guide)
    shared_label(guide)?.text
  })
}

fn check_uncovered(guide: Guide) {
  badges = guide.parts("numbers", "path").map(badge => box_of(badge))
  for boxes in cross_boxes(guide, "shared-cross", "shared-cross-label") {
    expect not overlaps(badges, boxes, -total_slack)
  }
}

test "each cross is on the canvas, at the stage position in its label" (seed: u64) {
  for svg in guides_for(random_shot(seed)) + guides_for(speck_shot(seed)) {
    guide = Guide.of(svg) else continue
    crosses = guide.parts("crosses", "path")
    rings = guide.parts("crosses", "circle")
    labels = guide.parts("cross-labels", "text")
    expect crosses.size + guide.parts("shared-cross", "path").size > 0
    expect rings.size == crosses.size and labels.size == crosses.size
    for index, label in labels {
      at = guide.to_pixels(position_in(label))
      expect is_near(at, at.max(Point.zero()).min(guide.canvas().high), total_slack)
      expect is_near(center_of(crosses[index].lines()), at, total_slack)
        and is_stroked(crosses[index])
      expect is_near(rings[index].point("cx", "cy"), at, total_slack) and is_stroked(rings[index])
      check_label(guide, label, at)
    }
  }
}

test "if the canvases have an area in common, one cross marks the same position on them all" (
  seed: u64,
) {
  scene = random_shot(seed)
  var ordinary = List<Guide>(), cutouts = List<Guide>()
  for index, svg in guides_for(scene) {
    guide = Guide.of(svg) else continue
    if scene.layers[index].cutout { cutouts.push(guide) } else { ordinary.push(guide) }
  }

  if check_shared(ordinary + cutouts, "on every guide") { return }

  expect cutouts.all(guide => shared_label(guide) is none)
  if check_shared(ordinary, "on every guide but the cut-outs") { return }

  expect ordinary.all(guide => shared_label(guide) is none)
}

test "a layer's own crosses stay, unless they'd overlap the shared one or its label" (seed: u64) {
  scene = random_shot(seed)
  for index, svg in guides_for(scene) {
    guide = Guide.of(svg) else continue
    [shared] =
      usual_cross_boxes(guide, "shared-cross", "shared-cross-label", 1.4, 2.6) else continue
    alone = Guide.of_seen(guide_for(Shot { ..scene, layers: [scene.layers[index]] }))
    kept = guide.parts("cross-labels", "text")
    labels = alone.parts("cross-labels", "text")
    for label in kept {
      twin = labels.first_where(other => other.text == label.text) else panic("no cross is added")
      expect twin.number("font-size") == label.number("font-size")
      expect twin.point("x", "y") == label.point("x", "y") or guide.is_small()
    }

    // The program and this test each estimate the room for lettering, within half its size.
    for at, boxes in usual_cross_boxes(alone, "crosses", "cross-labels", 1.1, 2.2) {
      doubt = labels[at].number("font-size") / 2.0
      if kept.any(label => label.text == labels[at].text) {
        expect not overlaps(boxes, shared, -total_slack)
      } else {
        expect overlaps(boxes, shared, doubt)
      }
    }
  }
}

test "the guides of a long pan share a cross" {
  expect shared_labels(long_pan) == ["0, 0", "0, 0", "0, 0"]
  expect shared_labels(long_pan_further_on) == ["14000, 750", "14000, 750", "14000, 750"]
}

test "canvases with no area in common share no cross" {
  expect shared_labels(looking_aside) == [none, none]
}

test "no frame's number covers the shared cross or its label" (
  seed: u64,
  interval: SmallInterval?,
) {
  for svg in varied_guides(seed, interval) {
    if Guide.of(svg) is some(guide) { check_uncovered(guide) }
  }
}

test "a number keeps off a shared cross at its frame's corner, or one that's larger than its frame" {
  keys = each(
    `{"frame": 1, "x": 100, "y": 50}`,
    `{"frame": 1}, {"frame": 2, "zoom": 100}`,
    `{"frame": 1, "y": 49.9}, {"frame": 2, "y": 0.4, "zoom": 100}`,
  )
  layers = [Layer { name: "near", depth: 100.0 }, Layer { name: "far", depth: 101.0 }]
  scene = Shot { ..Sample { keys }.shot(), layers }
  for svg in guides_for(scene) {
    guide = Guide.of_seen(svg)
    expect shared_label(guide)?.text == "0, 0"
    expect guide.parts("numbers", "text").size == scene.keys.size
    check_uncovered(guide)
    check_layout(guide)
  }
}

test "the saved guides of a long pan share a cross, and nothing is warned of" with scenarios {
  (sample, label) = each((long_pan, "0, 0"), (long_pan_further_on, "14000, 750"))
  with_tool(() => {
    expect run_shot(sample) == CommandResult {
      stdout: """
        layer  depth        canvas  closest frame  pixels to paint  pixels to skip
        sky     8000   3529 x 1144              1        4,037,176               0
        bg      1000  14337 x 1144              1       16,401,528               0
        fg       300  43159 x 1144              1       49,373,896               0

        """,
    }

    expect ["sky", "bg", "fg"].all(layer => saved_shared_labels(layer) == [label])
  })
}

test "canvases with no area in common get no shared cross, and no warning" with scenarios {
  with_tool(() => {
    expect run_shot(looking_aside) == CommandResult {
      stdout: """
        layer  depth    canvas  closest frame  pixels to paint  pixels to skip
        sky     8000  115 x 63              1            6,117               0
        fg       300  115 x 63              1            6,117               0

        """,
    }

    expect saved_shared_labels("sky").is_empty() and saved_shared_labels("fg").is_empty()
  })
}
