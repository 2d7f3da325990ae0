// The page that a guide is drawn on. Its coordinates are the canvas's own pixels, with (0, 0) at
// the canvas's top left.
import markup
import unicode
import vectors { vec2 }
import ./plan { Painting }
import ./plane { Bounds, Point }
import ./sight { Grid }
import ./small_canvas { SmallCanvas }

pub const ink = "#22303c"

pub data Sheet {
  grid: Grid,  // This places stage points on the sheet.
  canvas: Bounds,
  drawing: Bounds,  // This holds the canvas, the hatching, and the frames and path that are drawn.
  unit: F64,  // Lettering and lines are sized by this, so they read well on any size of sheet.
  small_canvas: SmallCanvas?,  // This is none if the canvas can bear marks of the usual size.
}

// The sheet holds the canvas, the hatching and the stage points in `outliers`.
pub fn Sheet.of(painting: Painting, outliers: [Point] = []) -> Sheet {
  canvas = painting.areas.canvas
  corner = vec2(F64(canvas.left), F64(canvas.top))
  size = vec2(F64(canvas.width()), F64(canvas.height()))
  grid = Grid { origin: painting.grid.to_stage(corner), scale: painting.grid.scale }
  var extremes: List<Point> = [Point.zero(), size]
  extremes.append(outliers.map(point => grid.to_pixels(point)))
  if painting.areas.skip.bounds() is some(skip) {
    extremes.push(vec2(F64(skip.left), F64(skip.top)) - corner)
    extremes.push(vec2(F64(skip.right), F64(skip.bottom)) - corner)
  }

  drawing = Bounds.around(extremes)
  unit = unit_for(drawing)
  edge = Bounds { low: Point.zero(), high: size }
  small = SmallCanvas.of(painting.areas.paint, edge, unit)
  Sheet { grid, canvas: edge, drawing, unit, small_canvas: small }
}

fn unit_for(drawing: Bounds) -> F64 {
  max(drawing.area().sqrt() / 80.0, drawing.size().max_abs_component() / 200.0)
}

pub fn Sheet.has_small_canvas(self) -> Bool { @small_canvas is not none }

// Drops the steps of a line that are too short to show with the whole sheet in view. Over a small
// canvas, it keeps those that would show with just that in view.
pub fn Sheet.simplified(self, take line: List<Point>) -> List<Point> {
  line.dedup_by(point => {
    unit = match @small_canvas {
      some(small) if small.box.has(point) => unit_for(small.box)
      else => @unit
    }

    step = unit / 10.0
    (step, (point / step).map(x => x.round()))
  })

  line
}

// Returns a length of this many units, for an attribute.
pub fn Sheet.units(self, count: F64) -> Text { number(count * @unit) }

pub fn Sheet.label(self, at: Point, size: F64, words: Str) -> Html {
  "<text x='{number(at.x)}' y='{number(at.y)}' font-size='{@units(size)}'>{words}</text>\n"
}

// Returns a generous width for a label, since the viewer chooses the font.
pub fn Sheet.label_width(self, size: F64, words: Str) -> F64 {
  F64(unicode.display_width(words)) * 0.66 * size * @unit
}

// Returns the box that a label takes up, if it's centered on `at`.
pub fn Sheet.label_box(self, at: Point, size: F64, words: Str) -> Bounds {
  height = size * @unit
  Bounds.centered(at - vec2(0.0, 0.3 * height), vec2(@label_width(size, words), height))
}

pub fn number(value: F64) -> Text { value.round_to(2).without_exponent() }

pub fn rectangle(box: Bounds) -> Text {
  size = box.size()
  "M{number(box.low.x)} {number(box.low.y)}h{number(size.x)}v{number(size.y)}h{number(-size.x)}z"
}

pub fn line_through(points: [Point]) -> Text {
  var steps = "M"
  for index, point in points {
    if index > 0 { steps.add("L") }
    steps.add("{number(point.x)} {number(point.y)}")
  }

  steps
}

pub fn lines_through(lines: [List<Point>]) -> Text {
  lines.map(line => line_through(line)).join("")
}
