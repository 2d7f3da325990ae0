// A canvas can be so small beside its frames or hatching that marks of the usual size would bury
// its blue, which is the area to paint. These rules say how much of it the marks may cover.
import vectors { vec2 }
import ./plane { Bounds, Point }
import ./region { Region }

// A canvas is small if the box around its blue is under this many of the sheet's square units,
// which is a quarter of most drawings.
const small_area = 1600.0

// These are in the sheet's units.
const widest_margin = 4.0
const longest_arm = 1.5

// The length of any cross's arm. The limit is how far from a small canvas a cross has to be before
// it can have its usual size.
pub type Arm = F64 where 0.0 < it <= longest_arm

// The lines of one kind may cover this share of the box around the blue.
const line_share = 0.04

// Labels may cover this share of the blue, not counting some square units of it that the lines and
// crosses need. The rest go beside the canvas.
const label_share = 0.125
const kept_for_lines = 120.0

pub type SmallCanvas {
  // Marks have to spare this. It's the canvas, without the outer part of a very wide border.
  pub readonly box: Bounds,
  blue: Bounds,
  blue_pixels: F64,
  sheet_unit: F64,
}

// Returns none unless the canvas is small for a sheet with this unit.
pub fn SmallCanvas.of(paint: Region, canvas: Bounds, sheet_unit: F64) -> SmallCanvas? {
  rect = paint.bounds() else panic("a painting has something to paint")
  blue = Bounds.centered(canvas.center(), vec2(F64(rect.width()), F64(rect.height())))
  if blue.area() >= small_area * sheet_unit * sheet_unit { return none }

  box = blue.grown(widest_margin * sheet_unit).intersection(canvas)
  SmallCanvas { box, blue, blue_pixels: F64(paint.area()), sheet_unit }
}

// Whether a cross of the usual size could reach the canvas from this point.
pub fn SmallCanvas.is_in_reach_of(self, point: Point) -> Bool {
  @box.grown(longest_arm * @sheet_unit).has(point)
}

// Returns the size of pen with which the shared cross covers under a twentieth of the blue, and a
// line along the blue covers no more.
pub fn SmallCanvas.pen_size(self) -> F64 {
  thickness = min(@blue.size().x, @blue.size().y)
  min(@sheet_unit, min(@blue_pixels.sqrt() / 7.0, thickness / 4.5))
}

// The more of these lines there are over the blue, the finer their pen has to be.
pub fn SmallCanvas.pen_size_for(self, lines: [List<Point>], weight: F64) -> F64 {
  largest = @pen_size()
  reach = @blue.grown(weight * largest / 2.0)
  covered = weight * lines.sum(line => reach.length_within(line))
  allowed = line_share * @blue.area()
  if covered * largest > allowed { allowed / covered } else { largest }
}

// Returns how many square pixels of the box all the labels together may cover.
pub fn SmallCanvas.area_for_labels(self) -> F64 {
  label_share * max(@blue_pixels - kept_for_lines * @sheet_unit * @sheet_unit, 0.0)
}
