// Draws the alignment crosses. Each is at a round stage position and is labeled with it, so crosses
// with the same label are directly behind one another on every layer.
import markup
import vectors { vec2 }
import ./layout { Layout }
import ./plane { Bounds }
import ./sheet { Sheet, cross, ink, number }

// These are in the sheet's units.
const widest_spacing = 36.0
const narrowest_spacing = 8.0
const arm = 1.1
const label_size = 1.05

// Returns the crosses, and the width of the widest label. A cross is left out if it or its label
// would overlap one of the `reserved` boxes.
pub fn draw(page: Sheet, reserved: [Bounds], edit labeled: Layout) -> (Html, F64) {
  low = page.grid.to_stage(page.canvas.low)
  high = page.grid.to_stage(page.canvas.high)
  unit = page.unit / page.grid.scale
  var marks = List<Html>(), labels = List<Html>(), widest = 0.0
  for row in stops(low.y, high.y, unit) {
    for column in stops(low.x, high.x, unit) {
      at = page.grid.to_pixels(vec2(column.position, row.position))
      baseline = at + vec2(0.0, 2.2 * page.unit)
      words = "{column.name}, {row.name}"
      room = [page.cross_room(at, arm), page.label_room(baseline, label_size, words)]
      if room.any(box => box.meets_any(reserved)) { continue }

      labeled.add_landmarks(room)
      marks.push(
        "<path d='{cross(at, arm * page.unit)}'/><circle cx='{number(at.x)}' cy='{number(at.y)}' r='{page.units(0.55)}'/>\n"
      )
      labels.push(page.label(baseline, label_size, words))
      widest = max(widest, page.label_width(label_size, words))
    }
  }

  groups: Html = """
    <g id='crosses' fill='none' stroke='{ink}' stroke-width='{page.units(0.08)}'>
    {marks}</g>
    <g id='cross-labels' text-anchor='middle' stroke='#fff' stroke-width='{page.units(0.25)}' stroke-linejoin='round' paint-order='stroke'>
    {labels}</g>

    """
  (groups, widest)
}

data Stop { position: F64, name: Text }

// Returns round positions from `low` to `high`. There are at least two if there's room for their
// labels, and otherwise one. `unit` is the sheet's unit, as a length on the stage.
fn stops(low: F64, high: F64, unit: F64) -> List<Stop> {
  (spacing, places) = round_spacing(min((high - low) / 2.0, widest_spacing * unit))
  var found = List<Stop>()
  for step in whole((low / spacing).ceil())..=whole((high / spacing).floor()) {
    position = F64(step) * spacing
    is_crowded = found.last() is some(last) and position - last.position < narrowest_spacing * unit
    if not is_crowded {
      found.push(Stop { position, name: position.to_fixed(places) })
    }
  }

  found
}

// Returns the largest of …, 0.5, 1, 2, 5, 10, … that fits in `limit`, and its decimal places.
pub fn round_spacing(limit: F64) -> (F64, Int) {
  exponent = whole(limit.log10().floor())
  power = F64.from_decimal(1, exponent)
  digit = if limit >= 5.0 * power { 5.0 } else if limit >= 2.0 * power { 2.0 } else { 1.0 }
  (digit * power, max(-exponent, 0))
}

pub fn whole(value: F64) -> Int {
  value.to_int() else panic("the canvas is near enough to the origin")
}
