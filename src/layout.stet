// Finds room on a guide for labels, so that none covers another and it's plain what each names.
import markup
import vectors { vec2 }
import ./pens { Stroke }
import ./plane { Bounds, Point, Segment }
import ./sheet { Sheet }

// These are in the sheet's units.
const shortest_leader = 3.0
const leader_step = 2.5
const longest_leader = 23.0
const label_gap = 0.1     // This is kept between labels.
const leader_gap = 0.25   // A leader passes no nearer than this to a label or a landmark.
const landmark_gap = 1.0  // A label that has moved keeps this far from what it might seem to name.
const crowd_reach = 8.0   // A leader heads away from the landmarks that are this near.
const leader_weight = 0.18
const casing_weight = 0.4

const direction_count = 24

// A leader is at least this many degrees away from a line that it could be taken for.
const least_slant = 14.0

// Joins a label that has moved to what it names. The line ends at the edge of the label's box.
data Leader { line: Segment, color: Text, label: Bounds }

pub type Layout {
  unit: F64,
  landmarks: List<Bounds>,  // These are things that a label could name, such as frames' corners.
  reserved: List<Bounds>,   // No label may cover these.
  labels: List<Bounds>,
  leaders: List<Leader>,
  small_canvas: Bounds?,  // Labels may only cover `spare` more square pixels of this.
  spare: F64,
}

pub fn Layout.new(page: Sheet, landmarks: [Bounds], reserved: [Bounds]) -> Layout {
  Layout {
    unit: page.unit,
    landmarks,
    reserved,
    labels: [],
    leaders: [],
    small_canvas: page.small_canvas?.box,
    spare: page.small_canvas?.area_for_labels() else 0.0,
  }
}

// Puts a label where it belongs, unless something is there already. Like the other ways to put one,
// it returns the box that the label was given.
pub fn Layout.put(edit self, box: Bounds) -> Bounds? {
  if not @is_free(box) { return none }

  @add_label(box)
  box
}

// Returns a label's box with enough of a margin that a leader from beyond it can slant past.
pub fn Layout.with_way_out(self, box: Bounds) -> Bounds {
  size = box.grown(leader_gap * @unit).size()
  slope = (360.0 / F64(direction_count)).to_radians().tan()
  Bounds.centered(box.center(), size + vec2(size.y, size.x) * slope)
}

// A label that has to move. `edges` are the directions of the lines that meet at `anchor`.
pub data Callout { anchor: Point, size: Point, edges: List<Point>, color: Text }

// Puts a label as near as it can go with a clear leader, if there's such a place.
pub fn Layout.put_near(edit self, callout: Callout) -> Bounds? {
  ways = @ways_from(callout)
  var length = shortest_leader
  while length <= longest_leader {
    for way in ways {
      leader = callout.leader(way, length * @unit)
      if @can_move_to(leader.label) and @is_clear(leader.line) { return @add_leader(leader) }
    }

    length += leader_step
  }

  none
}

// Puts a label that can't be left out. If no leader is clear, it takes the one that's easiest to
// follow. It looks further only if it has to, and there's always room beyond the drawing.
pub fn Layout.put_anywhere(edit self, callout: Callout) -> Bounds {
  if @put_near(callout) is some(box) { return box }

  ways = @ways_from(callout)
  var length = shortest_leader, free = List<Leader>()
  while length <= longest_leader or free.is_empty() {
    leaders = ways.map(way => callout.leader(way, length * @unit))
    free.append(leaders.filter(leader => @can_move_to(leader.label)))
    length += leader_step
  }

  best = free.min_by(leader => (@labels_over(leader.line), @leaders_across(leader.line)))
  @add_leader(best else panic("some place is free"))
}

pub fn Layout.draw_leaders(self, page: Sheet) -> Html {
  strokes = @leaders.map(leader => Stroke {
    color: leader.color,
    weight: leader_weight,
    figures: [:line([leader.line.from, leader.line.to])],
  })

  pens.draw_cased(page, "leaders", strokes, casing_weight)
}

// Returns the corners of the labels that have moved.
pub fn Layout.outliers(self) -> List<Point> {
  @leaders.flat_map(leader => [leader.label.low, leader.label.high])
}

fn Layout.add_label(edit self, box: Bounds) {
  @spare -= @canvas_under(box)
  @labels.push(box)
}

// Adds a leader with its label, and returns the label's box.
fn Layout.add_leader(edit self, leader: Leader) -> Bounds {
  @add_label(leader.label)
  @leaders.push(leader)
  leader.label
}

// Returns the directions that a leader may take, best first. Leaders that head away from their
// neighbors fan out, and so keep their labels in order and leave room for more.
fn Layout.ways_from(self, callout: Callout) -> List<Point> {
  around = Bounds.square(callout.anchor, crowd_reach * @unit)
  var crowd = Point.zero()
  for box in @landmarks {
    if box.meets(around) { crowd += (box.center() - callout.anchor).normalize_or_zero() }
  }

  edges = callout.edges.map(edge => edge.normalize_or_zero())
  along = least_slant.to_radians().cos()
  ways = List.filled_by(direction_count, index => {
    angle = (360.0 * F64(index) / F64(direction_count)).to_radians()
    vec2(angle.cos(), angle.sin())
  })

  // Otherwise, up is best, since the heading makes way.
  pull = crowd / max(crowd.length(), 2.0) + vec2(0.0, 1.0)
  ways.filter(way => edges.all(edge => edge.dot(way).abs() < along)).sorted_by(way => way.dot(pull))
}

fn Callout.leader(self, way: Point, length: F64) -> Leader {
  tip = @anchor + way * length
  center = tip + @size.times(way) / (2.0 * way.max_abs_component())
  line = Segment { from: @anchor, to: tip }
  Leader { line, color: @color, label: Bounds.centered(center, @size) }
}

fn Layout.canvas_under(self, box: Bounds) -> F64 {
  canvas = @small_canvas else return 0.0
  canvas.intersection(box.grown(label_gap * @unit)).area()
}

fn Layout.is_free(self, box: Bounds) -> Bool {
  @canvas_under(box) <= @spare
    and not box.meets_any(@reserved)
    and not box.grown(label_gap * @unit).meets_any(@labels)
    and not @leaders.any(leader => leader.line.meets(box.grown(leader_gap * @unit)))
}

// A label that has to move anyway goes right off a small canvas.
fn Layout.can_move_to(self, box: Bounds) -> Bool {
  @canvas_under(box) == 0.0
    and @is_free(box)
    and not box.grown(landmark_gap * @unit).meets_any(@landmarks)
}

// Whether a leader's line crosses no other, and runs into nothing but what it starts on.
fn Layout.is_clear(self, line: Segment) -> Bool {
  @labels_over(line) == 0
    and @leaders_across(line) == 0
    and not @reserved.any(box => runs_into(line, box.grown(leader_gap * @unit)))
    and not @landmarks.any(box => runs_into(line, box.grown(leader_gap * @unit)))
}

// Leaders from almost the same point overlap at first whichever way they go, so that doesn't count.
fn Layout.leaders_across(self, line: Segment) -> Int {
  start = line.from + (line.to - line.from).normalize_or_zero() * (leader_gap * @unit)
  trunk = Segment { from: start, to: line.to }
  @leaders.count(other => trunk.crosses(other.line))
}

fn Layout.labels_over(self, line: Segment) -> Int {
  @labels.count(box => runs_into(line, box) or runs_into(line, box.grown(leader_gap * @unit)))
}

fn runs_into(line: Segment, box: Bounds) -> Bool { not box.has(line.from) and line.meets(box) }
