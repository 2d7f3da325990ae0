// Small generated regions, and the same pixels as plain sets, for the tests of several modules.
import ./region { Rect, Region }
import ./row { Span }

pub type Small = Int where 0 <= it < 12

pub data Stroke { x: Small, y: Small, extra_length: Small }

fn Stroke.end(self) -> Int { @x + 1 + @extra_length / 2 }

pub fn drawn(strokes: [Stroke]) -> Region {
  var area = Region.blank_over(Rect { left: 0, top: 0, right: 17, bottom: 12 })
  for stroke in strokes {
    area.add(stroke.y, Span { start: stroke.x, end: stroke.end() })
  }

  area
}

pub fn pixels_of(strokes: [Stroke]) -> Set<(Int, Int)> {
  var pixels = Set<(Int, Int)>()
  for stroke in strokes {
    for x in stroke.x..stroke.end() { pixels.add((x, stroke.y)) }
  }

  pixels
}

pub fn pixels_in(area: Region) -> Set<(Int, Int)> {
  var pixels = Set<(Int, Int)>()
  for index, line in area.rows {
    for span in line.spans {
      for x in span.start..span.end { pixels.add((x, area.top + index)) }
    }
  }

  pixels
}

// Whether some upright square, `side` pixels wide, holds this pixel and none that's taken.
pub fn has_clear_square(x: Int, y: Int, side: Int, is_taken: fn(Int, Int) -> Bool) -> Bool {
  steps = List.filled_by(side, step => step)
  steps.any(left => steps.any(up => {
    steps.all(across => steps.all(down => not is_taken(x - left + across, y - up + down)))
  }))
}

// Returns the pixels that are in no clear square, by trying each square around each pixel.
pub fn gaps_in(taken: Set<(Int, Int)>, side: Int) -> Set<(Int, Int)> {
  var gaps = Set<(Int, Int)>()
  for x in -9..26 {
    for y in -9..21 {
      if not has_clear_square(x, y, side, (at_x, at_y) => taken.has((at_x, at_y))) {
        gaps.add((x, y))
      }
    }
  }

  gaps.difference(taken)
}

// Returns the pixels that an SVG path of M, h, v and z steps fills, by the even-odd rule.
pub fn pixels_in_path(path: Str) -> Set<(Int, Int)> {
  var crossings = Map<Int, List<Int>>()
  for ring in path.split('M').filter(ring => not ring.is_empty()) {
    steps = ring.strip_suffix("z") else panic("each ring is closed")
    numbers = steps
      .replace("h", " ")
      .replace("v", " ")
      .words()
      .map(word => { word.to_int() else panic("each step is a whole number") })
    var x = numbers[0], y = numbers[1]
    for step in numbers[2..].chunks(2) {
      x += step[0]
      for line in min(y, y + step[1])..max(y, y + step[1]) {
        crossings.get_or_insert(line, []).push(x)
      }

      y += step[1]
    }

    expect (x, y) == (numbers[0], numbers[1])
  }

  var pixels = Set<(Int, Int)>()
  for y, xs in crossings {
    for pair in xs.sorted().chunks(2) {
      for x in pair[0]..pair[1] { pixels.add((x, y)) }
    }
  }

  pixels
}
