// A set of pixels on a layer. Everything here is exact, since it's all in whole numbers.
import ./row { Row, Span }

// `right` and `bottom` are just outside the rectangle.
pub data Rect { left: Int, top: Int, right: Int, bottom: Int }

pub fn Rect.width(self) -> Int { @right - @left }
pub fn Rect.height(self) -> Int { @bottom - @top }

pub fn Rect.grown(self, margin: Int) -> Rect {
  Rect {
    left: @left - margin,
    top: @top - margin,
    right: @right + margin,
    bottom: @bottom + margin,
  }
}

pub spec fn Rect.has(self, x: Int, y: Int) -> Bool { @left <= x < @right and @top <= y < @bottom }

pub type Region { pub readonly top: Int, pub readonly rows: List<Row> }

pub spec fn Region.has(self, x: Int, y: Int) -> Bool {
  @top <= y < @top + @rows.size and @rows[y - @top].has(x)
}

// Returns an empty region, with room for the rectangle's rows.
pub fn Region.blank_over(rect: Rect) -> Region {
  Region { top: rect.top, rows: List.filled(rect.height(), Row.empty()) }
}

// Returns all of the rectangle's pixels.
fn Region.filling(rect: Rect) -> Region {
  claim every x: Int, y: Int { result.has(x, y) == rect.has(x, y) }

  var line = Row.empty()
  line.add(Span { start: rect.left, end: rect.right })
  Region { top: rect.top, rows: List.filled(rect.height(), line) }
}

pub fn Region.bottom(self) -> Int { @top + @rows.size }

pub fn Region.row(self, y: Int) -> Row {
  claim every x: Int { result.has(x) == @has(x, y) }

  if @top <= y < @bottom() { @rows[y - @top] } else { Row.empty() }
}

pub fn Region.add(edit self, y: Int, span: Span) {
  require @top <= y < @bottom()

  claim every at_x: Int, at_y: Int {
    @has(at_x, at_y)
      == ((old self).has(at_x, at_y) or (at_y == y and span.start <= at_x < span.end))
  }

  @rows[y - @top].add(span)
}

// Returns the number of pixels.
pub fn Region.area(self) -> Int {
  @rows.sum(line => line.spans.sum(span => span.end - span.start))
}

// Whether there's a pixel in the rectangle's first and last column, and in its first and last row.
pub spec fn Region.reaches_sides_of(self, rect: Rect) -> Bool {
  (any y: Int { @has(rect.left, y) })
    and (any y: Int { @has(rect.right - 1, y) })
    and (any x: Int { @has(x, rect.top) })
    and (any x: Int { @has(x, rect.bottom - 1) })
}

pub spec fn Region.is_within(self, rect: Rect) -> Bool {
  every x: Int, y: Int {
    if @has(x, y) { rect.has(x, y) }
  }
}

// Returns the smallest rectangle around the pixels, or none if there aren't any.
pub fn Region.bounds(self) -> Rect? {
  claim every x: Int, y: Int {
    if @has(x, y) { result is some(rect) and rect.has(x, y) }
  }

  claim if result is some(rect) { @reaches_sides_of(rect) }

  var found: Rect? = none
  for index, line in @rows {
    invariant every x: Int, y: Int {
      if @has(x, y) and y < @top + index { found is some(rect) and rect.has(x, y) }
    }

    invariant if found is some(rect) { rect.top <= rect.bottom <= @top + index }

    first = line.spans.first() else continue
    last = line.spans[line.spans.size - 1]
    y = @top + index
    prove @has(first.start, y) and @has(last.end - 1, y)
    rect = found else Rect { left: first.start, top: y, right: last.end, bottom: y }
    left = min(rect.left, first.start)
    right = max(rect.right, last.end)
    found = Rect { left, top: rect.top, right, bottom: y + 1 }
  }

  found
}

pub fn Region.without(self, other: Region) -> Region {
  claim every x: Int, y: Int { result.has(x, y) == (@has(x, y) and not other.has(x, y)) }

  rows = List.filled_by(@rows.size, index => @rows[index].without(other.row(@top + index)))
  Region { top: @top, rows }
}

pub fn Region.intersection(self, other: Region) -> Region {
  claim every x: Int, y: Int { result.has(x, y) == (@has(x, y) and other.has(x, y)) }

  @without(@without(other))
}

// Whether two pixels are within `margin` of each other, both across and down.
pub spec fn is_near(x: Int, y: Int, other_x: Int, other_y: Int, margin: Int) -> Bool {
  x - margin <= other_x <= x + margin and y - margin <= other_y <= y + margin
}

// Whether the region has a pixel within `margin` of this one, both across and down.
pub spec fn Region.has_near(self, x: Int, y: Int, margin: Int) -> Bool {
  @spreads_to(x, y, margin, margin)
}

// Whether this pixel is at most `before` ahead of one of the region's and at most `after` past it,
// both across and down.
pub spec fn Region.spreads_to(self, x: Int, y: Int, before: Int, after: Int) -> Bool {
  any own_y in @top..@top + @rows.size {
    own_y - before <= y <= own_y + after and @spreads_in_row(x, own_y, before, after)
  }
}

pub spec fn Region.spreads_in_row(self, x: Int, y: Int, before: Int, after: Int) -> Bool {
  any own_x: Int { @has(own_x, y) and own_x - before <= x <= own_x + after }
}

// Adds `margin` pixels on every side, with square corners.
pub fn Region.grown(self, margin: Size) -> Region {
  claim every x: Int, y: Int, near_x: Int, near_y: Int {
    if @has(x, y) and is_near(x, y, near_x, near_y, margin) { result.has(near_x, near_y) }
  }

  claim every x: Int, y: Int {
    if result.has(x, y) { @has_near(x, y, margin) }
  }

  @spread(margin, margin)
}

pub spec fn is_in_square(x: Int, y: Int, left: Int, top: Int, side: Int) -> Bool {
  left <= x < left + side and top <= y < top + side
}

pub spec fn Region.misses_square(self, left: Int, top: Int, side: Int) -> Bool {
  every x: Int, y: Int {
    if is_in_square(x, y, left, top, side) { not @has(x, y) }
  }
}

// Whether the pixel lies in some square, `side` pixels wide, that holds none of the region's.
pub spec fn Region.has_clear_square(self, x: Int, y: Int, side: Int) -> Bool {
  any left: Int, top: Int {
    is_in_square(x, y, left, top, side) and @misses_square(left, top, side)
  }
}

// Adds each pixel that lies in no clear square, `side` pixels wide.
pub fn Region.with_gaps_filled(self, side: Size) -> Region {
  require side >= 1

  claim every x: Int, y: Int { result.has(x, y) == not @has_clear_square(x, y, side) }

  // Any rectangle that holds the region also holds its gaps.
  claim every frame: Rect {
    if @is_within(frame) { result.is_within(frame) }
  }

  rect = @bounds() else return self

  // A square is known by its top left pixel. The clear ones together cover what's left open.
  blocked = @spread(side - 1, 0)
  clear = Region.filling(rect.grown(side)).without(blocked)
  open = clear.spread(0, side - 1)

  prove every x: Int, y: Int {
    if open.has(x, y) { @has_clear_square(x, y, side) }
  } by {
    open_is_clear(self, clear, x, y, side)
  }

  prove every x: Int, y: Int, left: Int, top: Int {
    if rect.has(x, y) and is_in_square(x, y, left, top, side) and @misses_square(left, top, side) {
      open.has(x, y)
    }
  }

  prove every x: Int, y: Int {
    if not rect.has(x, y) { @has_clear_square(x, y, side) }
  } by {
    clear_outside(self, rect, x, y, side)
  }

  Region.filling(rect).without(open)
}

proof fn open_is_clear(pixels: Region, clear: Region, x: Int, y: Int, side: Size) {
  require clear.spreads_to(x, y, 0, side - 1)
  require every left: Int, top: Int {
    if clear.has(left, top) { pixels.misses_square(left, top, side) }
  }

  claim pixels.has_clear_square(x, y, side)
}

proof fn clear_square_at(pixels: Region, x: Int, y: Int, left: Int, top: Int, side: Int) {
  require is_in_square(x, y, left, top, side), pixels.misses_square(left, top, side)

  claim pixels.has_clear_square(x, y, side)
}

// A pixel outside the region's bounds lies in a clear square that reaches further out.
proof fn clear_outside(pixels: Region, rect: Rect, x: Int, y: Int, side: Size) {
  require side >= 1, not rect.has(x, y)
  require rect.left - side >= Int.min_value(), rect.top - side >= Int.min_value()
  require pixels.is_within(rect)

  claim pixels.has_clear_square(x, y, side)

  left = if x < rect.left { min(x, rect.left - side) } else { x }
  top = if y < rect.top { min(y, rect.top - side) } else { y }
  clear_square_at(pixels, x, y, left, top, side)
}

// Adds `before` pixels to the left and above, and `after` to the right and below.
fn Region.spread(self, before: Size, after: Size) -> Region {
  claim every x: Int, y: Int, to_x: Int, to_y: Int {
    if @has(x, y) and x - before <= to_x <= x + after and y - before <= to_y <= y + after {
      result.has(to_x, to_y)
    }
  }

  claim every x: Int, y: Int {
    if result.has(x, y) { @spreads_to(x, y, before, after) }
  }

  prove every x: Int, y: Int {
    if @has_beside(x, y, before, after) { @spreads_in_row(x, y, before, after) }
  } by {
    nearest_in_run(self, x, y, before, after)
  }

  @widened(before, after).moved_up(before).dragged_down(before + after)
}

proof fn nearest_in_run(pixels: Region, x: Int, y: Int, before: Size, after: Size) {
  require pixels.has_beside(x, y, before, after)

  claim pixels.spreads_in_row(x, y, before, after)

  spans = pixels.rows[y - pixels.top].spans
  if spans.first_where(span => span.start - before <= x < span.end + after) is some(span) {
    prove pixels.has(max(span.start, min(x, span.end - 1)), y)
  }
}

fn Region.moved_up(self, distance: Size) -> Region {
  claim every x: Int, y: Int { result.has(x, y) == @has(x, y + distance) }
  claim result.top == @top - distance
  claim result.rows.size == @rows.size

  Region { top: @top - distance, rows: @rows }
}

spec fn Region.has_beside(self, x: Int, y: Int, before: Int, after: Int) -> Bool {
  @top <= y < @top + @rows.size and @rows[y - @top].has_beside(x, before, after)
}

fn Region.widened(self, before: Size, after: Size) -> Region {
  claim every x: Int, y: Int { result.has(x, y) == @has_beside(x, y, before, after) }
  claim result.top == @top and result.rows.size == @rows.size

  Region { top: @top, rows: @rows.map(line => line.widened(before, after)) }
}

// Returns every pixel that the region passes over as it moves down by `distance`.
fn Region.dragged_down(self, distance: Size) -> Region {
  claim @is_dragged_into(result, distance)
  claim @accounts_for(result, distance)

  // Each pass doubles the reach, so a wide border costs little more than a narrow one.
  var dragged = self, reach = 0
  while reach < distance {
    // No gap is left, since a step is never more than one past the reach so far.
    invariant @is_dragged_into(dragged, reach)

    // Nor does the trail overshoot, since the steps add up to no more than the distance.
    invariant reach <= distance and @accounts_for(dragged, reach)

    step = min(reach + 1, distance - reach)
    dragged = dragged.with_copy_below(step)
    reach += step
  }

  dragged
}

spec fn Region.is_dragged_into(self, trail: Region, reach: Int) -> Bool {
  every x: Int, y: Int, below: Int {
    if @has(x, y) and y <= below <= y + reach { trail.has(x, below) }
  }
}

// Whether each pixel of `trail` is at most `reach` below one of the region's.
spec fn Region.accounts_for(self, trail: Region, reach: Int) -> Bool {
  every x: Int, below: Int {
    if trail.has(x, below) {
      any y in @top..@top + @rows.size { @has(x, y) and y <= below <= y + reach }
    }
  }
}

fn Region.with_copy_below(self, distance: Size) -> Region {
  claim every x: Int, y: Int { result.has(x, y) == (@has(x, y) or @has(x, y - distance)) }

  rows = List.filled_by(
    @rows.size + distance,
    index => @row(@top + index).union(@row(@top + index - distance)),
  )
  Region { top: @top, rows }
}
