// Checks the heading of each finished guide, and that all of its parts fit on the paper.
import ./painter { Guide, box_of, box_of_words, ink }
import ./random_shots { SmallInterval, random_shot, varied_guides }
import ./samples { Sample, closest_frame, guide_for, guides_for }
import ./tracer { eyes_on }

pub fn check_layout(guide: Guide) {
  shapes = guide.elements.filter(shape => shape.tag == "path" and shape.get("d") != "")
  texts = guide.elements.filter(element => element.tag == "text")
  for box in shapes.map(shape => box_of(shape)) + texts.map(words => box_of_words(words)) {
    expect box.low.max(guide.paper.low) == box.low and box.high.min(guide.paper.high) == box.high
  }

  // No lettering is invisible, and no zone is drawn over the marks.
  expect texts.all(words => words.number("font-size") > 0.0)
  expect texts.all(words => words.get("id") == "numbers" or words.get("fill") == ink)
  zones =
    shapes.filter(shape => shape.get("id") != "legend" and guide.legend.has(shape.get("fill")))
  expect shapes[..zones.size] == zones

  // The heading and the legend cover none of the drawing.
  for shape in shapes.filter(shape => shape.get("id") is not "paper" | "legend") {
    box = box_of(shape)
    expect guide.parts("heading", "text").all(words => box_of_words(words).high.y < box.low.y)
    expect guide.parts("legend", "path").all(swatch => box_of(swatch).low.y > box.high.y)
  }
}

test "each heading is about its own layer" (seed: u64) {
  scene = random_shot(seed)
  eyes = tracer.eyes(scene)
  for index, svg in guides_for(scene) {
    guide = Guide.of(svg) else continue
    layer = scene.layers[index]
    expect guide.heading[0] == "Random: {layer.name}"
    expect guide.heading[2]
      == "Depth {layer.depth}. Frames {eyes[0].frame} to {eyes[eyes.size - 1].frame}, "
        + "closest in frame {closest_frame(scene, layer)}."
    expect guide.heading.count(
      line => not line.contains("left out") and not line.contains("left off")
    ) == if layer.cutout { 5 } else { 4 }
    if layer.cutout {
      seeing = eyes_on(scene, layer)
      (first, last) = (seeing[0].frame, seeing[seeing.size - 1].frame)
      expect guide.heading[4] == "Cut-out, first seen in frame {first} and last in frame {last}."
    }
  }
}

test "nothing runs off the paper, or is hidden" (seed: u64, interval: SmallInterval?) {
  for svg in varied_guides(seed, interval) {
    if Guide.of(svg) is some(guide) { check_layout(guide) }
  }
}

test "a long frame number or cross label at the canvas's edge stays on the paper" {
  keys = each(`{"frame": 100001}, {"frame": 100024}`, `{"frame": 1, "x": -1234500, "y": -7654300}`)
  scene = Sample { keys, border: 0 }.shot()
  check_layout(Guide.of_seen(guide_for(scene)))
}
