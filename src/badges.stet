// The frames' numbers. Each is on its frame's top left corner, or is joined to it by a line.
import markup
import vectors { vec2 }
import ./frames { Field }
import ./layout { Callout, Layout }
import ./plane { Bounds, Point }
import ./rounding { as_int }
import ./sheet { Sheet, rectangle }

// These are in the sheet's units.
const text_size = 1.7
const height = 2.4
const cluster_size = 0.5

// Once this many numbers from a square of the sheet have found no room, the rest aren't tried.
const most_misses = 4

// The fields' top left corners. There can be a million, so those in one small square of the sheet
// are taken together, as a cluster.
pub type Corners {
  points: List<Point>,  // There's one for each field.
  clusters: Map<Square, Cluster>,
  side: F64,  // This is the side of each cluster's square.
}

data Cluster { box: Bounds, count: Int }

data Square { column: Int, row: Int }

fn Square.at(point: Point, side: F64) -> Square {
  Square { column: as_int((point.x / side).floor()), row: as_int((point.y / side).floor()) }
}

pub fn Corners.of(page: Sheet, fields: [Field], depth: F64) -> Corners {
  points = fields.map(field => frames.corners_on(page, field.view, depth)[0])
  side = cluster_size * page.unit
  var clusters = Map<Square, Cluster>()
  for point in points {
    empty = Cluster { box: Bounds.around([point]), count: 0 }
    edit cluster = clusters.get_or_insert(Square.at(point, side), empty)
    cluster.box = Bounds.around([cluster.box.low, cluster.box.high, point])
    cluster.count += 1
  }

  Corners { points, clusters, side }
}

pub fn Corners.boxes(self) -> List<Bounds> { @clusters.map((_, cluster) => cluster.box) }

// Whether a box around this corner holds no other.
fn Corners.is_alone_in(self, corner: Point, box: Bounds) -> Bool {
  own = @clusters.get(Square.at(corner, @side)) else panic("each corner is in a cluster")
  own.count == 1 and @clusters.count((_, cluster) => box.meets(cluster.box)) == 1
}

// A field's number, and the box that it was given.
pub data Badge { field: Field, box: Bounds }

// Returns the numbers that there's room for, in the order of their fields.
pub fn place(page: Sheet, fields: [Field], corners: Corners, edit layout: Layout) -> List<Badge> {
  var order = List.filled_by(fields.size, index => index)
  order.sort_by(index => Rank.of(fields, index))

  var boxes = put_on_corners(page, fields, corners, order, edit layout)
  put_rest_nearby(page, fields, corners, order, edit layout, edit boxes)

  var badges = List<Badge>()
  for index, field in fields {
    if boxes[index] is some(box) { badges.push(Badge { field, box }) }
  }

  badges
}

// Numbers get room in the order of their ranks: the two ends, then the keys, and then the rest.
data Rank { may_be_left_out: Bool, is_between_keys: Bool, round: Int }

Rank is Ordered

fn Rank.of(fields: [Field], index: Int) -> Rank {
  Rank {
    may_be_left_out: may_be_left_out(fields, index),
    is_between_keys: fields[index].view.key_count == 0,
    round: round_of(index),
  }
}

// Each round halves the gaps: every eighth field comes before every fourth, and so on. That spreads
// the numbers over the whole move, however soon the room runs out.
fn round_of(index: Int) -> Int { -index.trailing_zeros() }

expect [1, 2, 3, 4, 5, 6, 7, 8].sorted_by(round_of) == [8, 4, 2, 6, 1, 3, 5, 7]

fn may_be_left_out(fields: [Field], index: Int) -> Bool { 0 < index < fields.size - 1 }

// Puts each number on its own corner, if that's free. One that can't be left out goes elsewhere at
// once if it isn't, before the others take the room.
fn put_on_corners(
  page: Sheet,
  fields: [Field],
  corners: Corners,
  order: [Int],
  edit layout: Layout,
) -> List<Bounds?> {
  var boxes = List<Bounds?>.filled(fields.size, none)
  for index in order {
    callout = callout_for(page, fields[index], corners.points[index])
    home = Bounds.centered(callout.anchor, callout.size)
    edit box = boxes[index]
    if corners.is_alone_in(callout.anchor, layout.with_way_out(home)) { box = layout.put(home) }
    if box is none and not may_be_left_out(fields, index) { box = layout.put_anywhere(callout) }
  }

  boxes
}

// Puts each number that has no box yet near its corner, if there's a clear way for its leader.
fn put_rest_nearby(
  page: Sheet,
  fields: [Field],
  corners: Corners,
  order: [Int],
  edit layout: Layout,
  edit boxes: [Bounds?],
) {
  var misses = Map<Square, Int>()
  for index in order {
    corner = corners.points[index]
    edit missed = misses.get_or_insert(Square.at(corner, height * page.unit), 0)
    if boxes[index] is not none or missed == most_misses { continue }

    boxes[index] = layout.put_near(callout_for(page, fields[index], corner))
    if boxes[index] is none { missed += 1 }
  }
}

fn callout_for(page: Sheet, field: Field, corner: Point) -> Callout {
  window = field.view.aim.corners
  Callout {
    anchor: corner,
    size: vec2(page.label_width(text_size, field.name()) + page.unit, height * page.unit),
    edges: [window[1] - window[0], window[3] - window[0]],
    color: field.role.color,
  }
}

pub fn draw(page: Sheet, badges: [Badge]) -> Html {
  var parts = List<Html>()
  for badge in badges {
    baseline = badge.box.center() + vec2(0.0, 0.36 * text_size * page.unit)
    label = page.label(baseline, text_size, badge.field.name())
    parts.push("<path fill='{badge.field.role.color}' d='{rectangle(badge.box)}'/>{label}")
  }

  "<g id='numbers' fill='#fff' font-weight='bold' text-anchor='middle'>\n{parts}</g>\n"
}
