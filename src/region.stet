// A set of pixels on a layer. Everything here is exact, since it's all in whole numbers.
import ./row { Row, Span }

// `right` and `bottom` are just outside the rectangle.
pub data Rect { left: Int, top: Int, right: Int, bottom: Int }

pub fn Rect.width(self) -> Int { @right - @left }
pub fn Rect.height(self) -> Int { @bottom - @top }

pub spec fn Rect.has(self, x: Int, y: Int) -> Bool { @left <= x < @right and @top <= y < @bottom }

pub type Region { pub readonly top: Int, pub readonly rows: List<Row> }

pub spec fn Region.has(self, x: Int, y: Int) -> Bool {
  @top <= y < @top + @rows.size and @rows[y - @top].has(x)
}

// Returns an empty region, with room for the rows from 0 up to `height`.
pub fn Region.blank(height: Size) -> Region {
  Region { top: 0, rows: List.filled(height, Row.empty()) }
}

pub fn Region.bottom(self) -> Int { @top + @rows.size }

pub fn Region.row(self, y: Int) -> Row {
  claim every x: Int { result.has(x) == @has(x, y) }

  if @top <= y < @bottom() { @rows[y - @top] } else { Row.empty() }
}

pub fn Region.add(edit self, y: Int, span: Span) {
  require @top <= y < @bottom()

  claim every at_x: Int, at_y: Int {
    @has(at_x, at_y)
      == ((old self).has(at_x, at_y) or (at_y == y and span.start <= at_x < span.end))
  }

  @rows[y - @top].add(span)
}

// Returns the number of pixels.
pub fn Region.area(self) -> Int {
  @rows.sum(line => line.spans.sum(span => span.end - span.start))
}

// Returns the smallest rectangle around the pixels, or none if there aren't any.
pub fn Region.bounds(self) -> Rect? {
  claim every x: Int, y: Int {
    if @has(x, y) { result is some(rect) and rect.has(x, y) }
  }

  var found: Rect? = none
  for index, line in @rows {
    invariant every x: Int, y: Int {
      if @has(x, y) and y < @top + index { found is some(rect) and rect.has(x, y) }
    }

    invariant if found is some(rect) { rect.top <= rect.bottom <= @top + index }

    first = line.spans.first() else continue
    last = line.spans[line.spans.size - 1]
    y = @top + index
    rect = found else Rect { left: first.start, top: y, right: last.end, bottom: y }
    left = min(rect.left, first.start)
    right = max(rect.right, last.end)
    found = Rect { left, top: rect.top, right, bottom: y + 1 }
  }

  found
}
