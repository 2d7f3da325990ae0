// Draws the alignment crosses. Each is at a round stage position and is labeled with it, so crosses
// with the same label are directly behind one another on every layer.
import markup
import vectors { vec2 }
import ./layout { Callout, Layout }
import ./pens { Pen }
import ./plane { Bounds, Point }
import ./rounding { as_int, round_spacing }
import ./sheet { Sheet, ink, lines_through, number }
import ./small_canvas { Arm }

// These are in the sheet's units, as are the lengths in the table.
const widest_spacing = 36.0
const narrowest_spacing = 8.0

pub table Kind | arm: Arm | label_size: F64 | label_drop: F64 | color: Str {
  own          | 1.1      | 1.05            | 2.2             | ink
  shared       | 1.4      | 1.15            | 2.6             | "#c2188f"
}

pub data Cross { kind: Kind, at: Point, words: Text }

// Returns the boxes that the cross and its label take up, at their usual size and place.
fn Cross.usual_boxes(self, page: Sheet) -> [Bounds; 2] {
  label = page.label_box(@baseline(page), @kind.label_size, @words)
  [Bounds.square(@at, @kind.arm * page.unit), label]
}

fn Cross.baseline(self, page: Sheet) -> Point { @at + vec2(0.0, @kind.label_drop * page.unit) }

// Where a cross's label goes.
type Labeling =
  | below
  | below_if_free  // It may have to make way, for a small canvas or for another label.
  | aside          // The cross is so fine that it needs a leader to point it out.

fn Cross.labeling(self, page: Sheet) -> Labeling {
  if Pen.at(page, @at).is_fine { return :aside }
  if page.has_small_canvas() { :below_if_free } else { :below }
}

// Returns the boxes that are taken up before any label is placed.
pub fn Cross.fixed_boxes(self, page: Sheet) -> List<Bounds> {
  if @labeling(page) is :below { return @usual_boxes(page) }

  [Bounds.square(@at, @kind.arm * Pen.at(page, @at).size)]
}

pub fn Cross.label_width(self, page: Sheet) -> F64 { page.label_width(@kind.label_size, @words) }

pub fn Cross.draw_label(self, page: Sheet, edit layout: Layout) -> Html {
  var baseline = @baseline(page)
  home = @usual_boxes(page)[1]
  has_to_move = match @labeling(page) {
    :below => false
    :below_if_free => layout.put(home) is none
    :aside => true
  }

  if has_to_move {
    arms: List<Point> = [vec2(1.0, 0.0), vec2(0.0, 1.0)]
    callout = Callout { anchor: @at, size: home.size(), edges: arms, color: @kind.color }
    baseline += layout.put_anywhere(callout).center() - home.center()
  }

  page.label(baseline, @kind.label_size, @words)
}

// Returns the layer's own crosses. One is left out if it or its label would overlap the shared
// cross or its label.
pub fn choose(page: Sheet, shared: Cross?) -> List<Cross> {
  low = page.grid.to_stage(page.canvas.low)
  high = page.grid.to_stage(page.canvas.high)
  unit = page.unit / page.grid.scale
  var found = List<Cross>()
  for row in stops(low.y, high.y, unit) {
    for column in stops(low.x, high.x, unit) {
      at = page.grid.to_pixels(vec2(column.position, row.position))
      own = Cross { kind: :own, at, words: "{column.name}, {row.name}" }
      is_in_way = shared is some(pin)
        and own.usual_boxes(page).any(box => box.meets_any(pin.usual_boxes(page)))
      if not is_in_way { found.push(own) }
    }
  }

  found
}

pub fn draw(page: Sheet, own: [Cross], edit layout: Layout) -> Html {
  var marks = List<Html>(), labels = List<Html>()
  for mark in own {
    (at, pen) = (mark.at, Pen.at(page, mark.at))
    arms = lines_through(pen.cross(at, mark.kind.arm))
    marks.push(
      "<g stroke-width='{pen.width(0.08)}'><path d='{arms}'/><circle cx='{number(at.x)}' cy='{number(at.y)}' r='{number(0.55 * pen.size)}'/></g>\n"
    )
    labels.push(mark.draw_label(page, edit layout))
  }

  """
    <g id='crosses' fill='none' stroke='{Kind.own.color}'>
    {marks}</g>
    <g id='cross-labels' text-anchor='middle' stroke='#fff' stroke-width='{page.units(0.25)}' stroke-linejoin='round' paint-order='stroke'>
    {labels}</g>

    """
}

data Stop { position: F64, name: Text }

// Returns round positions from `low` to `high`. There are at least two if there's room for their
// labels, and otherwise one. `unit` is the sheet's unit, as a length on the stage.
fn stops(low: F64, high: F64, unit: F64) -> List<Stop> {
  (spacing, places) = round_spacing(min((high - low) / 2.0, widest_spacing * unit))
  var found = List<Stop>()
  for step in as_int((low / spacing).ceil())..=as_int((high / spacing).floor()) {
    position = F64(step) * spacing
    is_crowded = found.last() is some(last) and position - last.position < narrowest_spacing * unit
    if not is_crowded {
      found.push(Stop { position, name: position.to_fixed(places) })
    }
  }

  found
}
