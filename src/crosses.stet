// The alignment crosses. Each is at a round stage position and is labeled with it, so crosses with
// the same label are directly behind one another on every layer.
import markup
import vectors { vec2 }
import ./layout { Callout, Layout }
import ./pens { Pen }
import ./plane { Bounds, Point }
import ./rounding { as_int, round_spacing }
import ./sheet { Sheet, ink, lines_through, number }
import ./small_canvas { Arm }

// These are in the sheet's units, as are the lengths in the table.
const widest_spacing = 36.0
const narrowest_spacing = 8.0

// The shared cross has two rings, so that it stands out on a print without color too.
pub table Kind | arm: Arm | radii: [F64] | weight: F64 | label_size: F64 | drop: F64 | color: Str {
  own          | 1.1      | [0.55]       | 0.08        | 1.05            | 2.2       | ink
  shared       | 1.4      | [0.55, 1.0]  | 0.14        | 1.15            | 2.6       | "#c2188f"
}

pub data Cross { kind: Kind, at: Point, words: Text }

// Returns the boxes that the cross and its label take up, at their usual size and place.
fn Cross.usual_boxes(self, page: Sheet) -> [Bounds; 2] {
  label = page.label_box(@usual_baseline(page), @kind.label_size, @words)
  [Bounds.square(@at, @kind.arm * page.unit), label]
}

fn Cross.usual_baseline(self, page: Sheet) -> Point { @at + vec2(0.0, @kind.drop * page.unit) }

// Where a cross's label goes.
type Labeling =
  | below
  | below_if_free  // It may have to make way, for a small canvas or for another label.
  | aside          // The cross is so fine that it needs a leader to point it out.

fn Cross.labeling(self, page: Sheet) -> Labeling {
  if Pen.at(page, @at).is_fine { return :aside }
  if page.has_small_canvas() { :below_if_free } else { :below }
}

// Returns the boxes that are taken up before any label is placed.
pub fn Cross.fixed_boxes(self, page: Sheet) -> List<Bounds> {
  if @labeling(page) is :below { return @usual_boxes(page) }

  [Bounds.square(@at, @kind.arm * Pen.at(page, @at).size)]
}

pub fn Cross.label_width(self, page: Sheet) -> F64 { page.label_width(@kind.label_size, @words) }

// A cross whose label has been placed. `baseline` is the middle of that label's foot.
pub data Labeled { cross: Cross, baseline: Point }

pub fn Cross.place_label(self, page: Sheet, edit layout: Layout) -> Labeled {
  var baseline = @usual_baseline(page)
  home = @usual_boxes(page)[1]
  has_to_move = match @labeling(page) {
    :below => false
    :below_if_free => layout.put(home) is none
    :aside => true
  }

  if has_to_move {
    arms: List<Point> = [vec2(1.0, 0.0), vec2(0.0, 1.0)]
    callout = Callout { anchor: @at, size: home.size(), edges: arms, color: @kind.color }
    baseline += layout.put_anywhere(callout).center() - home.center()
  }

  Labeled { cross: self, baseline }
}

// Returns the layer's own crosses. One is left out if it or its label would overlap the shared
// cross or its label.
pub fn choose(page: Sheet, shared: Cross?) -> List<Cross> {
  low = page.grid.to_stage(page.canvas.low)
  high = page.grid.to_stage(page.canvas.high)
  unit = page.unit / page.grid.scale
  var found = List<Cross>()
  for row in stops(low.y, high.y, unit) {
    for column in stops(low.x, high.x, unit) {
      at = page.grid.to_pixels(vec2(column.position, row.position))
      own = Cross { kind: :own, at, words: "{column.name}, {row.name}" }
      is_in_way = shared is some(pin)
        and own.usual_boxes(page).any(box => box.meets_any(pin.usual_boxes(page)))
      if not is_in_way { found.push(own) }
    }
  }

  found
}

data Stop { position: F64, name: Text }

// Returns round positions from `low` to `high`. There are at least two if there's room for their
// labels, and otherwise one. `unit` is the sheet's unit, as a length on the stage.
fn stops(low: F64, high: F64, unit: F64) -> List<Stop> {
  (spacing, places) = round_spacing(min((high - low) / 2.0, widest_spacing * unit))
  var found = List<Stop>()
  for step in as_int((low / spacing).ceil())..=as_int((high / spacing).floor()) {
    position = F64(step) * spacing
    is_crowded = found.last() is some(last) and position - last.position < narrowest_spacing * unit
    if not is_crowded {
      found.push(Stop { position, name: position.to_fixed(places) })
    }
  }

  found
}

pub fn draw_own(page: Sheet, own: [Labeled]) -> Html {
  symbols = own.map(labeled => labeled.cross.draw(page))
  labels = draw_labels(page, :own, own)
  "<g id='crosses' fill='none' stroke='{Kind.own.color}'>\n{symbols}</g>\n{labels}"
}

pub fn draw_shared(page: Sheet, shared: Labeled?) -> Html {
  labeled = shared else return ""
  "<g id='shared-cross'>{labeled.cross.draw(page)}</g>\n{draw_labels(page, :shared, [labeled])}"
}

fn Cross.draw(self, page: Sheet) -> Html { @kind.symbol(@at, Pen.at(page, @at)) }

// A layer's own crosses take their color from their group. The shared one brings its own, since
// the legend shows it too.
pub fn Kind.symbol(self, at: Point, pen: Pen) -> Html {
  var parts: List<Html> = ["<path d='{lines_through(pen.cross(at, @arm))}'/>"]
  for radius in @radii {
    parts.push("<circle cx='{number(at.x)}' cy='{number(at.y)}' r='{number(radius * pen.size)}'/>")
  }

  match self {
    :own => "<g stroke-width='{pen.width(@weight)}'>{parts}</g>\n"
    :shared => "<g fill='none' stroke='{@color}' stroke-width='{pen.width(@weight)}'>{parts}</g>"
  }
}

// A white halo keeps a label readable over lines and hatching.
fn draw_labels(page: Sheet, kind: Kind, crosses: [Labeled]) -> Html {
  labels =
    crosses.map(labeled => page.label(labeled.baseline, kind.label_size, labeled.cross.words))
  halo = page.units(0.25)
  match kind {
    :own => "<g id='cross-labels' text-anchor='middle' stroke='#fff' stroke-width='{halo}' stroke-linejoin='round' paint-order='stroke'>\n{labels}</g>\n"
    :shared => "<g id='shared-cross-label' font-weight='bold' text-anchor='middle' stroke='#fff' stroke-width='{halo}' stroke-linejoin='round' paint-order='stroke'>\n{labels}</g>\n"
  }
}
