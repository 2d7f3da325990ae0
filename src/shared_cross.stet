// The one cross that's on every guide, by which the paintings are pinned together.
import vectors { vec2 }
import ./crosses
import ./plan { Plan }
import ./plane { Bounds, Point }

// An overlap of less than this many pixels is rounding error, as between canvases that only touch.
const hairline = 1e-6

// Returns the cross's place on the stage. It's none unless two or more layers are seen, and their
// canvases have an area in common.
pub fn position(plans: [Plan]) -> Point? {
  var canvases = List<Bounds>(), finest = 0.0
  for job in plans {
    painting = job.painting else continue
    canvases.push(painting.canvas_on_stage())
    finest = max(finest, painting.grid.scale)
  }

  if canvases.size < 2 { return none }

  var common = canvases[0]
  for canvas in canvases { common = common.intersection(canvas) }
  round_point_in(common.grown(-hairline / finest))
}

// Returns none if the box has no area.
fn round_point_in(area: Bounds) -> Point? {
  if not (area.low.x < area.high.x and area.low.y < area.high.y) { return none }
  if area.has(Point.zero()) { return Point.zero() }

  vec2(round_between(area.low.x, area.high.x), round_between(area.low.y, area.high.y))
}

// Returns a round number in the middle half of the range.
fn round_between(low: F64, high: F64) -> F64 {
  (spacing, places) = crosses.round_spacing((high - low) / 2.0)
  step = crosses.whole(((low + high) / 2.0 / spacing).round())

  // Going by way of the digits makes three steps of 0.1 come to 0.3, and not 0.30000000000000004.
  round = (F64(step) * spacing).to_fixed(places).to_float() else panic("it's a number")

  // Rounding can only miss a range that's a few floats wide.
  if low <= round <= high { round } else { low }
}
