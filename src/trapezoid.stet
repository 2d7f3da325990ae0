// Trapezoids with a level top and bottom, and the pixels that they touch.
import vectors { vec2 }
import ./plane { Point }
import ./region { Region }
import ./rounding { hairline }
import ./row { Span }

// A line that runs down the plane.
pub data Edge { top: Point, bottom: Point }

// The ends come first, since rounding can leave a very short edge with no height to divide by.
pub fn Edge.x_at(self, y: F64) -> F64 {
  if y <= @top.y { return @top.x }
  if y >= @bottom.y { return @bottom.x }
  @top.x + (@bottom.x - @top.x) * ((y - @top.y) / (@bottom.y - @top.y))
}

pub fn Edge.between(self, top: F64, bottom: F64) -> Edge {
  Edge { top: vec2(@x_at(top), top), bottom: vec2(@x_at(bottom), bottom) }
}

// Both edges start at one height, and end at another.
pub data Trapezoid { left: Edge, right: Edge }

// Thickness is measured square to the edges, so that a sliver counts as thin at any slope.
pub fn Trapezoid.is_hairline(self) -> Bool {
  height = @left.bottom.y - @left.top.y
  width = max(@right.top.x - @left.top.x, @right.bottom.x - @left.bottom.x)
  length = max((@left.bottom - @left.top).length(), (@right.bottom - @right.top).length())
  height <= hairline or width * height <= hairline * length
}

// `place` may only move and scale.
pub fn Trapezoid.mapped(self, place: fn(Point) -> Point) -> Trapezoid {
  Trapezoid {
    left: Edge { top: place(@left.top), bottom: place(@left.bottom) },
    right: Edge { top: place(@right.top), bottom: place(@right.bottom) },
  }
}

// Adds every pixel that the trapezoid touches, however little of it.
pub fn Trapezoid.draw(self, edit pixels: Region) {
  claim every x: Int, y: Int {
    if (old pixels).has(x, y) { pixels.has(x, y) }
  }

  for y in round_down(@left.top.y)..round_up(@left.bottom.y) {
    top = max(F64(y), @left.top.y)
    bottom = min(F64(y + 1), @left.bottom.y)
    start = round_down(min(@left.x_at(top), @left.x_at(bottom)))
    end = round_up(max(@right.x_at(top), @right.x_at(bottom)))
    if start < end { pixels.add(y, Span { start, end }) }
  }
}

// Returns the pixel boundary at or before `position`, give or take a hairline.
pub fn round_down(position: F64) -> Int {
  require position.abs() <= 1e7

  claim F64(result) <= position + 2e-6 and F64(result) > position - 1.0

  (position + hairline).floor().to_int() else panic("the position is in range")
}

// Returns the pixel boundary at or after `position`, give or take a hairline.
pub fn round_up(position: F64) -> Int {
  require position.abs() <= 1e7

  claim F64(result) >= position - 2e-6 and F64(result) < position + 1.0

  (position - hairline).ceil().to_int() else panic("the position is in range")
}
