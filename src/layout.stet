// Finds room on a guide for labels, so that none covers another and it's plain what each names.
import markup
import vectors { vec2 }
import ./pens { Stroke }
import ./plane { Bounds, Point, do_cross }
import ./sheet { Sheet }

// These are in the sheet's units.
const shortest_leader = 3.0
const leader_step = 2.5
const longest_leader = 23.0
const label_gap = 0.1     // This is kept between labels.
const leader_gap = 0.25   // A leader passes no nearer than this to a label or a landmark.
const landmark_gap = 1.0  // A label that has moved keeps this far from what it might seem to name.
const crowd_reach = 8.0   // A leader heads away from the landmarks that are this near.
const leader_weight = 0.18
const casing_weight = 0.4

const direction_count = 24

// A leader is at least this many degrees away from a line that it could be taken for.
const least_slant = 14.0

// A label's place. If it had to move, `leader` runs from what it names to the edge of its box.
pub data Place { box: Bounds, leader: List<Point> = [], color: Text = "" }

pub type Layout {
  unit: F64,
  landmarks: List<Bounds>,  // These are things that a label could name, such as frames' corners.
  reserved: List<Bounds>,   // No label may cover these.
  places: List<Place>,
  small_canvas: Bounds?,  // Labels may only cover `spare` more square pixels of this.
  spare: F64,
}

pub fn Layout.new(page: Sheet, landmarks: [Bounds], reserved: [Bounds]) -> Layout {
  Layout {
    unit: page.unit,
    landmarks,
    reserved,
    places: [],
    small_canvas: page.small_canvas?.box,
    spare: page.small_canvas?.area_for_labels() else 0.0,
  }
}

// Puts a label where it belongs, unless something is there already.
pub fn Layout.put(edit self, box: Bounds) -> Place? {
  if @is_free(box) { @add(Place { box }) } else { none }
}

// Returns a label's box with enough of a margin that a leader from beyond it can slant past.
pub fn Layout.with_way_out(self, box: Bounds) -> Bounds {
  size = box.grown(leader_gap * @unit).size()
  slope = (360.0 / F64(direction_count)).to_radians().tan()
  Bounds.centered(box.center(), size + vec2(size.y, size.x) * slope)
}

// A label that has to move. `edges` are the directions of the lines that meet at `anchor`.
pub data Callout { anchor: Point, size: Point, edges: List<Point>, color: Text }

// Puts a label as near as it can go with a clear leader, if there's such a place.
pub fn Layout.put_near(edit self, callout: Callout) -> Place? {
  ways = @ways_from(callout)
  var length = shortest_leader
  while length <= longest_leader {
    for way in ways {
      place = callout.place(way, length * @unit)
      if @can_move_to(place.box) and @is_clear(place.leader) { return @add(place) }
    }

    length += leader_step
  }

  none
}

// Puts a label that can't be left out. If no leader is clear, it takes the one that's easiest to
// follow. It looks further only if it has to, and there's always room beyond the drawing.
pub fn Layout.put_anywhere(edit self, callout: Callout) -> Place {
  if @put_near(callout) is some(place) { return place }

  ways = @ways_from(callout)
  var length = shortest_leader, free = List<Place>()
  while length <= longest_leader or free.is_empty() {
    places = ways.map(way => callout.place(way, length * @unit))
    free.append(places.filter(place => @can_move_to(place.box)))
    length += leader_step
  }

  best = free.min_by(place => (@labels_over(place.leader), @leaders_across(place.leader)))
  @add(best else panic("some place is free"))
}

pub fn Layout.draw_leaders(self, page: Sheet) -> Html {
  moved = @places.filter(place => not place.leader.is_empty())
  lines = moved.map(place => {
    Stroke { color: place.color, weight: leader_weight, figures: [:line(place.leader)] }
  })

  pens.draw_cased(page, "leaders", lines, casing_weight)
}

// Returns the corners of the labels that have moved.
pub fn Layout.outliers(self) -> List<Point> {
  moved = @places.filter(place => not place.leader.is_empty())
  moved.flat_map(place => [place.box.low, place.box.high])
}

fn Layout.add(edit self, place: Place) -> Place {
  @spare -= @canvas_under(place.box)
  @places.push(place)
  place
}

// Returns the directions that a leader may take, best first. Leaders that head away from their
// neighbors fan out, and so keep their labels in order and leave room for more.
fn Layout.ways_from(self, callout: Callout) -> List<Point> {
  around = Bounds.square(callout.anchor, crowd_reach * @unit)
  var crowd = Point.zero()
  for box in @landmarks {
    if box.meets(around) { crowd += (box.center() - callout.anchor).normalize_or_zero() }
  }

  edges = callout.edges.map(edge => edge.normalize_or_zero())
  along = least_slant.to_radians().cos()
  ways = List.filled_by(direction_count, index => {
    angle = (360.0 * F64(index) / F64(direction_count)).to_radians()
    vec2(angle.cos(), angle.sin())
  })

  // Otherwise, up is best, since the heading makes way.
  pull = crowd / max(crowd.length(), 2.0) + vec2(0.0, 1.0)
  ways.filter(way => edges.all(edge => edge.dot(way).abs() < along)).sorted_by(way => way.dot(pull))
}

fn Callout.place(self, way: Point, length: F64) -> Place {
  tip = @anchor + way * length
  center = tip + @size.times(way) / (2.0 * way.max_abs_component())
  Place { box: Bounds.centered(center, @size), leader: [@anchor, tip], color: @color }
}

fn Layout.canvas_under(self, box: Bounds) -> F64 {
  canvas = @small_canvas else return 0.0
  canvas.intersection(box.grown(label_gap * @unit)).area()
}

fn Layout.is_free(self, box: Bounds) -> Bool {
  @canvas_under(box) <= @spare and not box.meets_any(@reserved) and not @places.any(other => {
    box.grown(label_gap * @unit).meets(other.box)
      or box.grown(leader_gap * @unit).meets_line(other.leader)
  })
}

// A label that has to move anyway goes right off a small canvas.
fn Layout.can_move_to(self, box: Bounds) -> Bool {
  @canvas_under(box) == 0.0
    and @is_free(box)
    and not box.grown(landmark_gap * @unit).meets_any(@landmarks)
}

// Whether the leader crosses no other, and runs into nothing but what it starts on.
fn Layout.is_clear(self, leader: [Point]) -> Bool {
  @labels_over(leader) == 0
    and @leaders_across(leader) == 0
    and not @reserved.any(box => runs_into(leader, box.grown(leader_gap * @unit)))
    and not @landmarks.any(box => runs_into(leader, box.grown(leader_gap * @unit)))
}

// Leaders from almost the same point overlap at first whichever way they go, so that doesn't count.
fn Layout.leaders_across(self, leader: [Point]) -> Int {
  start = leader[0] + (leader[1] - leader[0]).normalize_or_zero() * (leader_gap * @unit)
  @places.count(other => do_cross([start, leader[1]], other.leader))
}

fn Layout.labels_over(self, leader: [Point]) -> Int {
  @places.count(other => {
    runs_into(leader, other.box) or runs_into(leader, other.box.grown(leader_gap * @unit))
  })
}

fn runs_into(leader: [Point], box: Bounds) -> Bool {
  not box.has(leader[0]) and box.meets_line(leader)
}
