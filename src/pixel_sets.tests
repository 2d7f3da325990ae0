// Small generated regions, and the same pixels as plain sets, for the tests of several modules.
import ./region { Region }
import ./row { Span }

pub type Small = Int where 0 <= it < 12

pub data Stroke { x: Small, y: Small, extra_length: Small }

fn Stroke.end(self) -> Int { @x + 1 + @extra_length / 2 }

pub fn drawn(strokes: [Stroke]) -> Region {
  var area = Region.blank(12)
  for stroke in strokes {
    area.add(stroke.y, Span { start: stroke.x, end: stroke.end() })
  }

  area
}

pub fn pixels_of(strokes: [Stroke]) -> Set<(Int, Int)> {
  var pixels = Set<(Int, Int)>()
  for stroke in strokes {
    for x in stroke.x..stroke.end() { pixels.add((x, stroke.y)) }
  }

  pixels
}

pub fn pixels_in(area: Region) -> Set<(Int, Int)> {
  var pixels = Set<(Int, Int)>()
  for index, line in area.rows {
    for span in line.spans {
      for x in span.start..span.end { pixels.add((x, area.top + index)) }
    }
  }

  pixels
}
