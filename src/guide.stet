// Draws one layer's field guide, as an SVG file.
import markup
import vectors { vec2 }
import ./camera { View }
import ./crosses
import ./frames { Field, Track }
import ./labels { Labels }
import ./outline
import ./pens { Pen }
import ./plan { Painting, Plan }
import ./plane { Bounds, Point }
import ./region { Region }
import ./shared_cross { Scope, SharedCross }
import ./sheet { Sheet, ink, number, rectangle }
import ./shot { Shot }
import ./sight { Grid }

const line_gap = 0.9  // This is between the heading's lines, in the sheet's units.

// These are drawn in this order. The opaque zone lies on top of the paint, and no others overlap.
table Zone | id: Str  | fill: Str     | meaning: Str {
  paint    | "paint"  | "#bfe0f2"     | "Paint"
  opaque   | "solid"  | "#84b9dc"     | "Paint opaque: solid shape"
  border   | "border" | "#ffd477"     | "Safety border: paint too"
  skip     | "skip"   | "url(#hatch)" | "Skip: hidden in every frame"
}

fn pixels_of(zone: Zone, painting: Painting) -> read Region {
  match zone {
    :paint => painting.areas.paint
    :opaque => painting.opaque
    :border => painting.areas.border
    :skip => painting.areas.skip
  }
}

// `common` is the shot's shared cross, if it has one.
pub fn draw(scene: Shot, views: [View], fields: [Field], common: SharedCross?, job: Plan) -> Text {
  title = "{scene.name}: {job.layer.name}"
  painting = job.painting else return blank_guide(title)
  depth = job.layer.depth
  track = Track.of(views, fields, painting, depth, scene.camera.width)

  // An ordinary layer's canvas and hatching already cover all of its frames.
  page = if job.layer.cutout {
    Sheet.of(painting, track.corners(depth))
  } else {
    Sheet.of(painting)
  }

  shared = if common?.is_on(job.layer) == true { common } else { none }
  labels = Labels.place(page, track.fields, depth, shared?.on(page))

  // The heading and the legend make way for the labels that have moved.
  whole = Sheet { ..page, drawing: labels.extent(page) }
  notes = notes_on(painting, track.left_off, labels.numbers_left_out)
  (heading, heading_size) = header(whole, title, scene, depth, painting, notes)
  (key, key_width) = legend(whole, shared?.scope, is_cutout: job.layer.cutout)
  paper =
    paper_for(whole, heading_size.y, max(heading_size.x, key_width), labels.greatest_width(page))
  document(title, paper, [
    hatching(page),
    zones(painting),
    canvas_edge(page),
    frames.draw_path(page, track.path),
    frames.draw_outlines(page, track.fields, depth),
    labels.draw(page),
    heading,
    key,
  ])
}

fn blank_guide(title: Str) -> Text {
  paper = Bounds {
    low: vec2(0.0, 0.0),
    high: vec2(max(800.0, F64(title.size) * 22.0 + 80.0), 160.0),
  }

  words: Html = """
    <text x='40' y='70' font-size='32'>{title}</text>
    <text x='40' y='115' font-size='22'>Nothing to paint: the camera never sees this layer.</text>

    """
  document(title, paper, [words])
}

// The file's size is its size in canvas pixels, so it opens in a paint program at the right scale.
// Its style only shrinks it to fit in a browser. A width or a height there would hide that size.
fn document(title: Str, paper: Bounds, parts: [Html]) -> Text {
  width = number(paper.size().x)
  height = number(paper.size().y)
  svg: Html = """
    <svg xmlns='http://www.w3.org/2000/svg' width='{width}' height='{height}' viewBox='{number(paper.low.x)} {number(paper.low.y)} {width} {height}' style='max-width:100%;max-height:100%' font-family='sans-serif' fill='{ink}'>
    <title>{title}</title>
    <path id='paper' fill='#fff' d='{rectangle(paper)}'/>
    {parts}</svg>

    """
  svg.xml()
}

// The edges are on whole pixels, so the canvas's pixels line up with the file's.
fn paper_for(page: Sheet, heading_height: F64, text_width: F64, label_width: F64) -> Bounds {
  side = max(5.0 * page.unit, label_width / 2.0)  // A label may be centered on the drawing's edge.
  right = max(page.drawing.high.x, page.drawing.low.x + text_width)
  Bounds {
    low: (page.drawing.low - vec2(side, heading_height)).map(edge => edge.floor()),
    high: (vec2(right, page.drawing.high.y) + vec2(side, 10.0 * page.unit)).map(
      edge => edge.ceil()
    ),
  }
}

fn hatching(page: Sheet) -> Html {
  side = page.units(0.9)
  """
    <pattern id='hatch' width='{side}' height='{side}' patternUnits='userSpaceOnUse' patternTransform='rotate(45)'>
    <rect width='{side}' height='{side}' fill='#f1f1f1'/><rect width='{page.units(0.15)}' height='{side}' fill='#b9b9b9'/>
    </pattern>

    """
}

fn zones(painting: Painting) -> Html {
  canvas = painting.areas.canvas
  var paths = List<Html>()
  for zone in Zone.all {
    steps = outline.path(pixels_of(zone, painting), canvas.left, canvas.top)
    paths.push("<path id='{zone.id}' fill='{zone.fill}' fill-rule='evenodd' d='{steps}'/>\n")
  }

  Html.join(paths)
}

fn canvas_edge(page: Sheet) -> Html {
  width = Pen.at(page, page.canvas.low).width(0.12)
  "<path id='canvas' fill='none' stroke='{ink}' stroke-width='{width}' d='{rectangle(page.canvas)}'/>\n"
}

// Returns the heading and its size, which includes the margins above and below it.
fn header(
  page: Sheet,
  title: Str,
  scene: Shot,
  depth: F64,
  painting: Painting,
  notes: [Text],
) -> (Html, Point) {
  canvas = painting.areas.canvas
  span = "{scene.keys[0].frame} to {scene.keys[scene.keys.size - 1].frame}"
  brush = if scene.brush > 1 { " and a {scene.brush} px brush" } else { "" }
  var lines: List<(F64, Text)> = [
    (3.2, title),
    (
      2.2,
      "Canvas {canvas.width()} × {canvas.height()} px, with a {scene.border} px safety border{brush}",
    ),
    (1.4, "Depth {depth}. Frames {span}, closest in frame {painting.closest_frame}."),
    (1.4, placement(page.grid)),
  ]
  var rise = 16.5
  for note in notes {
    lines.push((1.4, note))
    rise += 1.4 + line_gap
  }

  var at = page.drawing.low - vec2(0.0, rise * page.unit), labels = List<Html>(), width = 0.0
  for (size, words) in lines {
    at.y += (size + line_gap) * page.unit
    labels.push(page.label(at, size, words))
    width = max(width, page.label_width(size, words))
  }

  ("<g id='heading'>\n{labels}</g>\n", vec2(width, (rise + 2.5) * page.unit))
}

// Returns the heading's lines that only some guides have.
fn notes_on(painting: Painting, frames_left_off: Int, numbers_left_out: Int) -> List<Text> {
  var notes = List<Text>()
  if painting.cutout is some(cutout) {
    (first, last) = (cutout.first_frame(), cutout.last_frame)
    notes.push("Cut-out, first seen in frame {first} and last in frame {last}.")
  }

  if frames_left_off > 0 {
    count = frames_left_off.with_noun("frame")
    notes.push("{count} left off, for reaching more than two screen widths beyond the canvas.")
  }

  if numbers_left_out > 0 {
    notes.push("{numbers_left_out.with_noun("frame number")} left out, for lack of room.")
  }

  notes
}

// Says where the canvas goes on the stage, precisely enough to place every pixel of the largest.
fn placement(grid: Grid) -> Text {
  magnitude = grid.scale.log10().floor().to_int() else panic("the scale is above 0")
  x = rounded(grid.origin.x, magnitude + 3)
  y = rounded(grid.origin.y, magnitude + 3)
  "Top left of canvas at x {x}, y {y}. {rounded(grid.scale, 7 - magnitude)} px to a stage unit."
}

fn rounded(value: F64, places: Int) -> Text {
  digits = value.to_fixed(max(places, 0)).without_trailing_zeros()
  if digits == "-0" { "0" } else { digits }
}

// Returns the legend and its width.
fn legend(page: Sheet, shared_by: Scope?, is_cutout: Bool) -> (Html, F64) {
  var at = vec2(page.drawing.low.x, page.drawing.high.y + 4.5 * page.unit), entries = List<Html>()
  var kinds = Zone.all.map(zone => (zone.fill, "none", zone.meaning))
  if is_cutout { kinds.push(("#fff", "#b9b9b9", "Leave clear")) }
  kinds.push(("none", ink, "Canvas edge"))
  for (fill, stroke, meaning) in kinds {
    swatch = rectangle(Bounds { low: at, high: at + vec2(3.0, 2.0) * page.unit })
    entries.push(
      "<path fill='{fill}' stroke='{stroke}' stroke-width='{page.units(0.12)}' d='{swatch}'/>"
    )
    entries.push(page.label(at + vec2(3.8, 1.5) * page.unit, 1.2, meaning))
    at.x += 4.5 * page.unit + page.label_width(1.2, meaning)
  }

  // This has a second line to itself, which is shorter than the first.
  if shared_by is some(scope) {
    start = vec2(page.drawing.low.x, at.y + 2.6 * page.unit)
    entries.push(crosses.Kind.shared.symbol(start + vec2(1.5, 1.1) * page.unit, Pen.usual(page)))
    meaning = "Shared cross: the same stage position on {scope.guides}"
    entries.push(page.label(start + vec2(3.8, 1.5) * page.unit, 1.2, meaning))
  }

  ("<g id='legend'>\n{entries}</g>\n", at.x - page.drawing.low.x)
}
