// Draws a guide's lines and crosses: at their usual size, or finer over a small canvas.
import markup
import vectors { vec2 }
import ./plane { Point }
import ./sheet { Sheet, line_through, lines_through }
import ./small_canvas { Arm }

// A pen's size is the number of pixels in one unit of the marks that it draws. That's the sheet's
// unit, unless the pen is fine.
pub type Pen { pub readonly size: F64, pub readonly is_fine: Bool }

fn Pen.of_size(page: Sheet, size: F64) -> Pen { Pen { size, is_fine: size < page.unit } }

pub fn Pen.usual(page: Sheet) -> Pen { Pen.of_size(page, page.unit) }

// Returns the pen for a cross or another small mark at this point.
pub fn Pen.at(page: Sheet, point: Point) -> Pen {
  if page.small_canvas is some(small) and small.is_in_reach_of(point) {
    Pen.of_size(page, small.pen_size())
  } else {
    Pen.usual(page)
  }
}

fn Pen.for_strokes(page: Sheet, strokes: [Stroke], heaviest: F64) -> Pen {
  small = page.small_canvas else return Pen.usual(page)
  var lines = List<List<Point>>()
  for stroke in strokes {
    for figure in stroke.figures { lines.append(figure.lines(page)) }
  }

  Pen.of_size(page, small.pen_size_for(lines, heaviest))
}

// Returns the width of a line, for an attribute. A fine one needs more places than other numbers
// do, or it would round to nothing.
pub fn Pen.width(self, weight: F64) -> Text {
  pixels = weight * @size
  magnitude = pixels.log10().floor().to_int() else panic("the width is above 0")
  pixels.round_to(max(2, 1 - magnitude)).without_exponent()
}

// Returns the level line of a cross, and then the upright one.
pub fn Pen.cross(self, center: Point, arm: Arm) -> List<List<Point>> {
  reach = arm * @size
  [vec2(reach, 0.0), vec2(0.0, reach)].map(step => [center - step, center + step])
}

// One path of the SVG. Its weight is its width in units.
pub data Stroke { id: Text? = none, color: Text, weight: F64, figures: List<Figure> }

pub type Figure = line(List<Point>) | polygon(List<Point>) | cross(center: Point, arm: Arm)

fn Figure.lines(self, page: Sheet) -> List<List<Point>> {
  match self {
    :line(points) => [points]
    :polygon(corners) => [corners + [corners[0]]]
    :cross(center, arm) => Pen.at(page, center).cross(center, arm)
  }
}

fn Figure.steps(self, page: Sheet) -> Text {
  match self {
    :line(points) => line_through(points)
    :polygon(corners) => line_through(corners) + "z"
    :cross(_, _) => lines_through(@lines(page))
  }
}

fn Figure.is_fine_cross(self, page: Sheet) -> Bool {
  self is :cross(center, _) and Pen.at(page, center).is_fine
}

// Draws all the strokes of one kind, with a pen that suits the `heaviest` weight of that kind.
pub fn draw(page: Sheet, strokes: [Stroke], heaviest: F64) -> Html {
  pen = Pen.for_strokes(page, strokes, heaviest)
  var svg: Html = ""
  for stroke in strokes {
    svg.add(pen.path(page, stroke))
    svg.add(pen.bold_copy(page, stroke))
  }

  svg
}

// Draws strokes in a group with this id, over white casings that let the eye follow each one across
// lines of its own color. Any bold copies follow in a group of their own.
pub fn draw_cased(page: Sheet, id: Str, strokes: [Stroke], casing_weight: F64) -> Html {
  pen = Pen.for_strokes(page, strokes, casing_weight)
  cased = strokes.map(stroke => Stroke { ..stroke, color: "#fff", weight: casing_weight }) + strokes
  paths = cased.map(stroke => pen.path(page, stroke))
  copies = cased.map(stroke => pen.bold_copy(page, stroke))
  "<g id='{id}' fill='none'>\n{paths}</g>\n<g id='bold-{id}' fill='none'>\n{copies}</g>\n"
}

fn Pen.path(self, page: Sheet, stroke: Stroke) -> Html {
  var steps = ""
  for figure in stroke.figures { steps.add(figure.steps(page)) }

  (color, width) = (stroke.color, @width(stroke.weight))
  match stroke.id {
    some(id) => "<path id='{id}' stroke='{color}' stroke-width='{width}' d='{steps}'/>\n"
    none => "<path stroke='{color}' stroke-width='{width}' d='{steps}'/>\n"
  }
}

// A line that's fine enough for a small canvas would be lost on the rest of the sheet. So this
// draws it again at its usual weight, wherever it's clear of the canvas. It leaves out a fine
// cross, which a bold line would turn into a blot.
fn Pen.bold_copy(self, page: Sheet, stroke: Stroke) -> Html {
  if not @is_fine { return "" }

  small = page.small_canvas else panic("only a small canvas needs a fine pen")
  spared = small.box.grown(stroke.weight * page.unit)
  var pieces = List<List<Point>>()
  for figure in stroke.figures {
    if figure.is_fine_cross(page) { continue }
    for line in figure.lines(page) { pieces.append(spared.pieces_outside(line)) }
  }

  if pieces.is_empty() { return "" }

  "<path stroke='{stroke.color}' stroke-width='{page.units(stroke.weight)}' d='{lines_through(pieces)}'/>\n"
}
