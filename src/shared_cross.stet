// The cross by which the paintings are pinned together. All the seen layers share it if their
// canvases have an area in common. Failing that, the ordinary layers may, or there may be none.
import vectors { vec2 }
import ./crosses { Cross }
import ./plan { Plan }
import ./plane { Bounds, Point }
import ./rounding { as_int, hairline, round_spacing }
import ./sheet { Sheet }
import ./shot { Layer }

// The claims use this in place of `not box.has(point)`, since no type says that an edge isn't NaN.
spec fn is_off(box: Bounds, point: Point) -> Bool {
  point.x < box.low.x or point.x > box.high.x or point.y < box.low.y or point.y > box.high.y
}

// The layers that share the cross. These are tried in this order.
pub table Scope   | guides: Str {
  all_layers      | "every guide"
  ordinary_layers | "every guide but the cut-outs"
}

fn Scope.includes(self, layer: Layer) -> Bool { self is :all_layers or not layer.cutout }

pub data SharedCross { position: Point, scope: Scope }

pub fn SharedCross.is_on(self, layer: Layer) -> Bool { @scope.includes(layer) }

pub fn choose(plans: [Plan]) -> SharedCross? {
  // It's never off the canvas of a seen layer whose guide has it.
  claim if result is some(chosen) {
    every job in plans {
      if chosen.is_on(job.layer) and job.painting is some(painting) {
        not is_off(painting.canvas_on_stage(), chosen.position)
      }
    }
  }

  for scope in Scope.all {
    if position(plans, scope) is some(point) { return SharedCross { position: point, scope } }
  }

  none
}

// Returns the cross's place on the stage. It's none unless two or more of the scope's layers are
// seen, and their canvases have an area in common.
fn position(plans: [Plan], scope: Scope) -> Point? {
  // It's never off the canvas of one of those layers.
  claim if result is some(point) {
    every job in plans {
      if scope.includes(job.layer) and job.painting is some(painting) {
        not is_off(painting.canvas_on_stage(), point)
      }
    }
  }

  var canvases = List<Bounds>(), finest = 0.0
  for index, job in plans {
    invariant every done in plans[..index] {
      if scope.includes(done.layer) and done.painting is some(seen) {
        canvases.any(box => identical(box, seen.canvas_on_stage()))
      }
    }

    if not scope.includes(job.layer) { continue }

    painting = job.painting else continue
    canvases.push(painting.canvas_on_stage())
    finest = max(finest, painting.grid.scale)
  }

  if canvases.size < 2 { return none }

  // Canvases that only touch may overlap by rounding error.
  round_point_in(common_area(canvases).shrunk(hairline / finest))
}

fn common_area(canvases: [Bounds]) -> Bounds {
  require canvases.size > 0
  claim every point: Point {
    if canvases.all(box => box.has(point)) { result.has(point) }
  }

  claim every point: Point {
    if result.has(point) { canvases.all(box => not is_off(box, point)) }
  }

  var common = canvases[0]
  for canvas in canvases { common = common.intersection(canvas) }
  common
}

// Returns none if the box has no area.
fn round_point_in(area: Bounds) -> Point? {
  claim (result is not none) == (area.low.x < area.high.x and area.low.y < area.high.y)
  claim if result is some(point) { area.has(point) }
  claim if result is some(point) and area.has(Point.zero()) { point == Point.zero() }

  if not (area.low.x < area.high.x and area.low.y < area.high.y) { return none }
  if area.has(Point.zero()) { return Point.zero() }

  vec2(round_between(area.low.x, area.high.x), round_between(area.low.y, area.high.y))
}

// Returns a round number in the middle half of the range.
fn round_between(low: F64, high: F64) -> F64 {
  claim if low <= high { low <= result <= high }

  (spacing, places) = round_spacing((high - low) / 2.0)
  step = as_int(((low + high) / 2.0 / spacing).round())

  // Going by way of the digits makes three steps of 0.1 come to 0.3, and not 0.30000000000000004.
  round = (F64(step) * spacing).to_fixed(places).to_float() else panic("it's a number")

  // Rounding can only miss a range that's a few floats wide.
  if low <= round <= high { round } else { low }
}

pub fn SharedCross.on(self, page: Sheet) -> Cross {
  words = "{@position.x.without_exponent()}, {@position.y.without_exponent()}"
  Cross { kind: :shared, at: page.grid.to_pixels(@position), words }
}
