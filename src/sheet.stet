// The page that a guide is drawn on. Its coordinates are the canvas's own pixels, with (0, 0) at
// the canvas's top left.
import markup
import unicode
import vectors { vec2 }
import ./plan { Painting }
import ./plane { Bounds, Point }
import ./sight { Grid }

pub const ink = "#22303c"

// If the box around the blue is under this many square units, which is a quarter of most drawings,
// marks of the usual size could bury it.
const small_area = 1600.0

// These are in the sheet's units.
const widest_margin = 4.0
const longest_arm = 1.5

// The lines of one kind may cover this share of the box around a small canvas's blue.
const line_share = 0.04

// The part of a small canvas where marks have to suit its size.
pub data Core {
  blue: Bounds,
  blue_area: F64,
  box: Bounds,  // This is the canvas, without the outer part of a very wide border.
  unit: F64,    // The marks in the box are sized by this.
}

pub data Sheet {
  grid: Grid,  // This places stage points on the sheet.
  canvas: Bounds,
  drawing: Bounds,  // This holds the canvas, the hatching, and the frames and path that are drawn.
  unit: F64,  // Lettering and lines are sized by this, so they read well on any size of sheet.
  core: Core?,
}

// The sheet holds the canvas, the hatching and the stage points in `outliers`.
pub fn Sheet.of(painting: Painting, outliers: [Point] = []) -> Sheet {
  canvas = painting.areas.canvas
  corner = vec2(F64(canvas.left), F64(canvas.top))
  size = vec2(F64(canvas.width()), F64(canvas.height()))
  grid = Grid { origin: painting.grid.to_stage(corner), scale: painting.grid.scale }
  var extremes: List<Point> = [Point.zero(), size]
  extremes.append(outliers.map(point => grid.to_pixels(point)))
  if painting.areas.skip.bounds() is some(skip) {
    extremes.push(vec2(F64(skip.left), F64(skip.top)) - corner)
    extremes.push(vec2(F64(skip.right), F64(skip.bottom)) - corner)
  }

  drawing = Bounds.around(extremes)
  unit = unit_for(drawing)
  edge = Bounds { low: Point.zero(), high: size }
  Sheet { grid, canvas: edge, drawing, unit, core: core_of(painting, edge, unit) }
}

fn unit_for(drawing: Bounds) -> F64 {
  max(drawing.area().sqrt() / 80.0, drawing.size().max_abs_component() / 200.0)
}

// Returns none unless the canvas is small for a sheet with this unit.
fn core_of(painting: Painting, canvas: Bounds, unit: F64) -> Core? {
  paint = painting.areas.paint.bounds() else panic("a painting has something to paint")
  blue = Bounds.centered(canvas.center(), vec2(F64(paint.width()), F64(paint.height())))
  if blue.area() >= small_area * unit * unit { return none }

  // The shared cross then covers under a twentieth of the blue, and a line along it no more.
  blue_area = F64(painting.areas.paint.area())
  suited = min(blue_area.sqrt() / 7.0, min(blue.size().x, blue.size().y) / 4.5)
  box = blue.grown(widest_margin * unit).intersection(canvas)
  Core { blue, blue_area, box, unit: min(unit, suited) }
}

// Returns the unit for a cross or another small mark at this point.
pub fn Sheet.unit_at(self, point: Point) -> F64 {
  if @core is some(core) and core.box.grown(longest_arm * @unit).has(point) {
    core.unit
  } else {
    @unit
  }
}

// Finer steps in a line wouldn't show here, with the whole sheet or a whole small canvas in view.
pub fn Sheet.finest_step_at(self, point: Point) -> F64 {
  if @core is some(core) and core.box.has(point) { unit_for(core.box) / 10.0 } else { @unit / 10.0 }
}

// Returns the unit for lines that are `weight` units wide. The more of them there are over a small
// canvas, the finer they are.
pub fn Sheet.line_unit(self, lines: [List<Point>], weight: F64) -> F64 {
  core = @core else return @unit
  reach = core.blue.grown(weight * core.unit / 2.0)
  covered = weight * lines.sum(line => reach.length_within(line))
  allowed = line_share * core.blue.area()
  if covered * core.unit > allowed { allowed / covered } else { core.unit }
}

// A line that's fine enough for a small canvas would be lost on the rest of the sheet. So this
// draws it again at its usual weight, wherever it's clear of the canvas.
pub fn Sheet.bold_copy(
  self,
  lines: [List<Point>],
  color: Str,
  weight: F64,
  line_unit: F64,
) -> Html {
  core = @core else return ""
  pieces = lines.flat_map(line => core.box.grown(weight * @unit).pieces_outside(line))
  if line_unit == @unit or pieces.is_empty() { return "" }

  "<path stroke='{color}' stroke-width='{@units(weight)}' d='{lines_through(pieces)}'/>\n"
}

// Returns a length of this many units, for an attribute.
pub fn Sheet.units(self, count: F64) -> Text { number(count * @unit) }

pub fn Sheet.label(self, at: Point, size: F64, words: Str) -> Html {
  "<text x='{number(at.x)}' y='{number(at.y)}' font-size='{@units(size)}'>{words}</text>\n"
}

// Returns a generous width for a label, since the viewer chooses the font.
pub fn Sheet.label_width(self, size: F64, words: Str) -> F64 {
  F64(unicode.display_width(words)) * 0.66 * size * @unit
}

// Returns the box that a label takes up, if it's centered on `at`.
pub fn Sheet.label_box(self, at: Point, size: F64, words: Str) -> Bounds {
  height = size * @unit
  Bounds.centered(at - vec2(0.0, 0.3 * height), vec2(@label_width(size, words), height))
}

pub fn number(value: F64) -> Text { value.round_to(2).without_exponent() }

// A fine line's width needs more places, or it would round to nothing.
pub fn line_width(value: F64) -> Text {
  magnitude = value.log10().floor().to_int() else panic("the width is above 0")
  value.round_to(max(2, 1 - magnitude)).without_exponent()
}

pub fn rectangle(box: Bounds) -> Text {
  size = box.size()
  "M{number(box.low.x)} {number(box.low.y)}h{number(size.x)}v{number(size.y)}h{number(-size.x)}z"
}

pub fn line_through(points: [Point]) -> Text {
  "M" + points.map(point => "{number(point.x)} {number(point.y)}").join("L")
}

pub fn lines_through(lines: [List<Point>]) -> Text {
  lines.map(line => line_through(line)).join("")
}

pub fn cross(center: Point, arm: F64) -> List<List<Point>> {
  [vec2(arm, 0.0), vec2(0.0, arm)].map(step => [center - step, center + step])
}
