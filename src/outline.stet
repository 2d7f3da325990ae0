// Traces the edge of a region, pixel for pixel, as an SVG path.
import ./region { Region }

// Returns path data that covers just the region under the even-odd rule. Pixel (`left`, `top`) is
// at the path's origin.
//
// An outline turns at each corner, so every corner ends one level edge and one upright edge. Along
// any line of the grid, the first corner is thus joined to the second, the third to the fourth, and
// so on.
pub fn path(pixels: Region, left: Int, top: Int) -> Text {
  corners = corners_of(pixels)
  upright = upright_partners(corners)
  var steps = "", is_traced = List.filled(corners.size, false)
  for start, corner in corners {
    if is_traced[start] { continue }

    steps.add("M{corner.x - left} {corner.y - top}")
    var at = start
    while not is_traced[at] {
      beside = at ^ 1
      is_traced[at] = true
      is_traced[beside] = true
      steps.add("h{corners[beside].x - corners[at].x}")
      at = upright[beside]
      steps.add("v{corners[at].y - corners[beside].y}")
    }

    steps.add("z")
  }

  steps
}

data Corner { x: Int, y: Int }

// Returns the corners in reading order. There's one wherever a run starts or ends in just one of
// two neighboring rows.
fn corners_of(pixels: Region) -> List<Corner> {
  var corners = List<Corner>()
  for y in pixels.top..=pixels.bottom() {
    var ends = List<Int>()
    for span in pixels.row(y - 1).spans + pixels.row(y).spans {
      ends.extend([span.start, span.end])
    }

    ends.sort()
    for x in ends {
      corner = Corner { x, y }
      if corners.last() == corner { _ = corners.pop() } else { corners.push(corner) }
    }
  }

  corners
}

// For each corner, returns the position of the one at the other end of its upright edge.
fn upright_partners(corners: [Corner]) -> List<Int> {
  var by_column = List.filled_by(corners.size, index => index)
  by_column.sort_by_int(index => corners[index].x)  // The sort is stable, so y still rises.
  var partners = List.filled(corners.size, 0)
  for place, index in by_column { partners[index] = by_column[place ^ 1] }
  partners
}
