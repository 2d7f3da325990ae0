// An upright strip of the plane, and the part of an outline that lies in it.
import vectors { vec2 }
import ./plane { Point }

pub data Strip { left: F64, right: F64 }

pub fn Strip.halves(self) -> [Strip; 2] {
  middle = (@left + @right) / 2.0
  [Strip { left: @left, right: middle }, Strip { left: middle, right: @right }]
}

// Returns a ring that encloses just what `ring` does in the strip. It may have no points.
pub fn Strip.clip(self, ring: [Point]) -> List<Point> {
  cut_at(cut_at(ring, @left, point => point.x > @left), @right, point => point.x < @right)
}

// Keeps the part of a ring on one side of the upright line at `x`, and closes it along that line.
fn cut_at(ring: [Point], x: F64, is_kept: fn(Point) -> Bool) -> List<Point> {
  var kept = List<Point>()
  for index, from in ring {
    to = ring[(index + 1) % ring.size]
    if is_kept(from) { kept.push(from) }
    if is_kept(from) != is_kept(to) {
      // An edge that two rings share is cut at the very same point, whichever way they run.
      (inner, outer) = if is_kept(from) { (from, to) } else { (to, from) }
      kept.push(vec2(x, inner.y + (outer.y - inner.y) * ((x - inner.x) / (outer.x - inner.x))))
    }
  }

  kept
}
