// Points and upright boxes on a flat plane, where x runs right and y runs down.
import vectors { Vec2, vec2 }

pub type Point = Vec2<F64>

pub data Bounds { low: Point, high: Point }

pub fn Bounds.around(points: [Point]) -> Bounds {
  require points.size > 0

  var low = points[0], high = points[0]
  for point in points {
    low = low.min(point)
    high = high.max(point)
  }

  Bounds { low, high }
}

pub fn Bounds.centered(center: Point, size: Point) -> Bounds {
  Bounds { low: center - size / 2.0, high: center + size / 2.0 }
}

pub fn Bounds.square(center: Point, reach: F64) -> Bounds {
  Bounds { low: center, high: center }.grown(reach)
}

pub fn Bounds.center(self) -> Point { (@low + @high) / 2.0 }
pub fn Bounds.size(self) -> Point { @high - @low }

// A box that's inside out has none.
pub fn Bounds.area(self) -> F64 { max(@size().x, 0.0) * max(@size().y, 0.0) }

pub fn Bounds.has(self, point: Point) -> Bool {
  @low.x <= point.x <= @high.x and @low.y <= point.y <= @high.y
}

// If the boxes don't meet, the result is inside out, and has no points.
pub fn Bounds.intersection(self, other: Bounds) -> Bounds {
  Bounds { low: @low.max(other.low), high: @high.min(other.high) }
}

pub fn Bounds.grown(self, margin: F64) -> Bounds {
  Bounds { low: @low - vec2(margin, margin), high: @high + vec2(margin, margin) }
}

pub fn Bounds.shrunk(self, margin: F64) -> Bounds {
  require margin >= 0.0
  claim every point: Point {
    if result.has(point) { @has(point) }
  }

  Bounds { low: @low + vec2(margin, margin), high: @high - vec2(margin, margin) }
}

pub fn Bounds.meets(self, other: Bounds) -> Bool {
  @low.x <= other.high.x
    and other.low.x <= @high.x
    and @low.y <= other.high.y
    and other.low.y <= @high.y
}

pub fn Bounds.meets_any(self, others: [Bounds]) -> Bool { others.any(other => @meets(other)) }

// Returns how far along the line from `from` to `to` it enters and leaves the box, from 0 to 1.
fn Bounds.overlap(self, from: Point, to: Point) -> (F64, F64)? {
  var enters = 0.0, leaves = 1.0
  for axis in 0..2 {
    (start, step) = (from.component(axis), (to - from).component(axis))
    (low, high) = (@low.component(axis) - start, @high.component(axis) - start)
    if step != 0.0 {
      enters = max(enters, min(low / step, high / step))
      leaves = min(leaves, max(low / step, high / step))
    } else if low > 0.0 or high < 0.0 {
      return none
    }
  }

  if enters <= leaves { (enters, leaves) } else { none }
}

// Returns how much of the length of a line through these points is in the box.
pub fn Bounds.length_within(self, line: [Point]) -> F64 {
  var length = 0.0
  for index in 1..line.size {
    (enters, leaves) = @overlap(line[index - 1], line[index]) else continue
    length += (line[index] - line[index - 1]).length() * (leaves - enters)
  }

  length
}

// Returns the pieces of a line through these points that are outside the box.
pub fn Bounds.pieces_outside(self, line: [Point]) -> List<List<Point>> {
  var pieces: List<List<Point>> = [line.first_items(1)]
  for index in 1..line.size {
    (from, to) = (line[index - 1], line[index])
    if @overlap(from, to) is some((enters, leaves)) {
      if enters > 0.0 { pieces[pieces.size - 1].push(from.mix(to, enters)) }
      pieces.push(if leaves < 1.0 { [from.mix(to, leaves)] } else { [] })
    }

    pieces[pieces.size - 1].push(to)
  }

  pieces.filter(piece => piece.size > 1)
}

// A straight line.
pub data Segment { from: Point, to: Point }

pub fn Segment.meets(self, box: Bounds) -> Bool { box.overlap(@from, @to) is not none }

// Lines that only touch don't cross.
pub fn Segment.crosses(self, other: Segment) -> Bool { @straddles(other) and other.straddles(self) }

fn Segment.straddles(self, other: Segment) -> Bool {
  way = other.to - other.from
  way.cross(@from - other.from) * way.cross(@to - other.from) < 0.0
}

expect Bounds.around([vec2(1.0, 5.0), vec2(3.0, -2.0)]).size() == vec2(2.0, 7.0)

test "a line is cut where it meets a box" {
  box = Bounds { low: vec2(1.0, -1.0), high: vec2(3.0, 1.0) }
  line = [vec2(0.0, 0.0), vec2(2.0, 0.0), vec2(2.5, 0.0), vec2(2.5, 2.0), vec2(0.0, 2.0)]
  expect box.length_within(line) == 2.5
  expect box.pieces_outside(line)
    == [[vec2(0.0, 0.0), vec2(1.0, 0.0)], [vec2(2.5, 1.0), vec2(2.5, 2.0), vec2(0.0, 2.0)]]
}
