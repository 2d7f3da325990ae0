// Points and upright boxes on a flat plane, where x runs right and y runs down.
import vectors { Vec2, vec2 }

pub type Point = Vec2<F64>

pub data Bounds { low: Point, high: Point }

pub fn Bounds.around(points: [Point]) -> Bounds {
  require points.size > 0

  var low = points[0], high = points[0]
  for point in points {
    low = low.min(point)
    high = high.max(point)
  }

  Bounds { low, high }
}

pub fn Bounds.centered(center: Point, size: Point) -> Bounds {
  Bounds { low: center - size / 2.0, high: center + size / 2.0 }
}

pub fn Bounds.center(self) -> Point { (@low + @high) / 2.0 }
pub fn Bounds.size(self) -> Point { @high - @low }

pub fn Bounds.has(self, point: Point) -> Bool {
  @low.x <= point.x <= @high.x and @low.y <= point.y <= @high.y
}

// If the boxes don't meet, the result is inside out, and has no points.
pub fn Bounds.intersection(self, other: Bounds) -> Bounds {
  Bounds { low: @low.max(other.low), high: @high.min(other.high) }
}

pub fn Bounds.grown(self, margin: F64) -> Bounds {
  Bounds { low: @low - vec2(margin, margin), high: @high + vec2(margin, margin) }
}

pub fn Bounds.shrunk(self, margin: F64) -> Bounds {
  require margin >= 0.0
  claim every point: Point {
    if result.has(point) { @has(point) }
  }

  Bounds { low: @low + vec2(margin, margin), high: @high - vec2(margin, margin) }
}

pub fn Bounds.meets(self, other: Bounds) -> Bool {
  @low.x <= other.high.x
    and other.low.x <= @high.x
    and @low.y <= other.high.y
    and other.low.y <= @high.y
}

pub fn Bounds.meets_any(self, others: [Bounds]) -> Bool { others.any(other => @meets(other)) }

expect Bounds.around([vec2(1.0, 5.0), vec2(3.0, -2.0)]).size() == vec2(2.0, 7.0)
