// Draws the frames' numbers. Each is on its frame's top left corner, or is joined to it by a line.
import markup
import vectors { vec2 }
import ./frames { Field }
import ./layout { Callout, Layout }
import ./plane { Bounds, Point }
import ./rounding { as_int }
import ./sheet { Sheet, rectangle }

// These are in the sheet's units.
const text_size = 1.7
const height = 2.4
const cluster_size = 0.5

// Once this many numbers from a square of the sheet have found no room, the rest aren't tried.
const most_misses = 4

// The fields' top left corners. There can be a million, so those in one small square of the sheet
// are taken together, as a cluster.
pub data Corners {
  points: List<Point>,
  cluster_of: List<Int>,
  clusters: List<Bounds>,
  counts: List<Int>,
}

pub fn Corners.of(page: Sheet, fields: [Field], depth: F64) -> Corners {
  points = fields.map(field => frames.corners_on(page, field.view, depth)[0])
  var squares = Map<(Int, Int), Int>(), cluster_of = List<Int>(), clusters = List<Bounds>()
  for point in points {
    cluster = squares.get_or_insert(square_at(point, cluster_size * page.unit), clusters.size)
    if cluster == clusters.size { clusters.push(Bounds.around([point])) }
    clusters[cluster] = Bounds.around([clusters[cluster].low, clusters[cluster].high, point])
    cluster_of.push(cluster)
  }

  var counts = List.filled(clusters.size, 0)
  for cluster in cluster_of { counts[cluster] += 1 }
  Corners { points, cluster_of, clusters, counts }
}

fn square_at(point: Point, side: F64) -> (Int, Int) {
  (as_int((point.x / side).floor()), as_int((point.y / side).floor()))
}

// Whether a box around this field's corner holds no other.
fn Corners.is_alone_in(self, index: Int, box: Bounds) -> Bool {
  @counts[@cluster_of[index]] == 1 and @clusters.count(cluster => box.meets(cluster)) == 1
}

pub data Drawn { svg: Html, left_out: Int, widest: F64 }

pub fn draw(page: Sheet, fields: [Field], corners: Corners, edit layout: Layout) -> Drawn {
  var badges = List<Html>(), widest = 0.0
  for index, found in arrange(page, fields, corners, edit layout) {
    box = found else continue
    color = fields[index].role.color
    baseline = box.center() + vec2(0.0, 0.36 * text_size * page.unit)
    label = page.label(baseline, text_size, fields[index].name())
    badges.push("<path fill='{color}' d='{rectangle(box)}'/>{label}")
    widest = max(widest, box.size().x)
  }

  Drawn {
    svg: "<g id='numbers' fill='#fff' font-weight='bold' text-anchor='middle'>\n{badges}</g>\n",
    left_out: fields.size - badges.size,
    widest,
  }
}

// Returns the place of each field's number, or none if it's left out.
fn arrange(page: Sheet, fields: [Field], corners: Corners, edit layout: Layout) -> List<Bounds?> {
  var places = List<Bounds?>.filled(fields.size, none)

  // Keys come before other frames, and halving the gaps spreads the numbers over the whole move.
  var order = List.filled_by(fields.size, index => index)
  last = fields.size - 1
  order.sort_by(
    index => (0 < index < last, fields[index].view.key_count == 0, -index.trailing_zeros())
  )
  for index in order {
    callout = callout_for(page, fields[index], corners.points[index])
    box = Bounds.centered(callout.anchor, callout.size)
    if corners.is_alone_in(index, layout.with_way_out(box)) { places[index] = layout.put(box) }
    if places[index] is none and not 0 < index < last {
      places[index] = layout.put_anywhere(callout)
    }
  }

  var misses = Map<(Int, Int), Int>()
  for index in order {
    edit missed = misses.get_or_insert(square_at(corners.points[index], height * page.unit), 0)
    if places[index] is not none or missed == most_misses { continue }

    places[index] = layout.put_near(callout_for(page, fields[index], corners.points[index]))
    if places[index] is none { missed += 1 }
  }

  places
}

fn callout_for(page: Sheet, field: Field, corner: Point) -> Callout {
  window = field.view.corners
  Callout {
    anchor: corner,
    size: vec2(page.label_width(text_size, field.name()) + page.unit, height * page.unit),
    edges: [window[1] - window[0], window[3] - window[0]],
    color: field.role.color,
  }
}
