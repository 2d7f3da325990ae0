// Measures how much of a finished guide's area to paint shows between the marks on top of it.
import vectors { vec2 }
import ./painter { Guide, box_of, distance, room_for }
import ./plane { Point }
import ./viewer { Element, whole }

// Returns those of the points that the element leaves showing. A dashed line counts as a solid one,
// and lettering as a block.
fn left_showing(element: Element, points: [Point]) -> List<Point> {
  reach = if element.get("stroke") == "none" { 0.0 } else { element.number("stroke-width") / 2.0 }
  if element.tag == "text" {
    block = room_for(element).grown(reach)
    return points.filter(point => not block.has(point))
  }

  if element.tag == "circle" {
    (center, radius) = (element.point("cx", "cy"), element.number("r"))
    return points.filter(point => ((point - center).length() - radius).abs() > reach)
  }

  if element.tag != "path" or element.get("d") == "" { return points }

  if element.get("fill") != "none" {
    badge = box_of(element)
    return points.filter(point => not badge.has(point))
  }

  lines = element.lines().filter(line => line.size > 1)
  points.filter(point => lines.all(line => distance(point, line) > reach))
}

// Returns the share of the blue that shows, at points that are spread evenly but not in rows.
pub fn share_showing(guide: Guide) -> F64 {
  box = box_of(guide.parts("paint", "path")[0])
  var blue = List<Point>(), step = 0.0
  while blue.size < 300 {
    step += 1.0
    share = (vec2(0.7548776662, 0.5698402910) * step).map(x => x - x.floor())
    point = box.low + box.size().times(share)
    if guide.mark_at(whole(point.x), whole(point.y)) is :paint | :opaque { blue.push(point) }
  }

  last_zone = guide.elements.find_where(element => element.get("id") == "skip")
    else panic("the guide has zones")
  var showing = blue
  for element in guide.elements[last_zone + 1..] { showing = left_showing(element, showing) }
  F64(showing.size) / F64(blue.size)
}
