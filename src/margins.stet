// Puts a heading above a guide's drawing and a legend below it, and measures the paper for it all.
import markup
import vectors { vec2 }
import ./crosses { Kind }
import ./heading { Line }
import ./labels { Labels }
import ./pens { Pen }
import ./plane { Bounds }
import ./shared_cross { Scope }
import ./sheet { Sheet, ink, rectangle }
import ./zones { Zone }

// These are in the sheet's units.
const line_gap = 0.9  // This is above each of the heading's lines.
const above_heading = 2.5
const below_heading = 4.7  // This clears a number or a cross that's on the drawing's top edge.
const legend_height = 10.0
const least_side = 5.0

// Says which entries a legend has, besides those on every guide.
pub data Legend { is_cutout: Bool, shared_by: Scope? }

pub data Margins { heading: Html, legend: Html, paper: Bounds }

// The heading or the legend. Its height runs from the drawing to the edge of the paper.
data Block { svg: Html, width: F64, height: F64 }

pub fn Margins.around(page: Sheet, labels: Labels, lines: [Line], legend: Legend) -> Margins {
  drawing = labels.extent(page)  // The margins make way for the labels that have moved.
  above = draw_heading(page, drawing, lines)
  below = draw_legend(page, drawing, legend)

  // A label may be centered on the drawing's edge.
  side = max(least_side * page.unit, labels.greatest_width(page) / 2.0)
  paper = paper_for(drawing, above, below, side)
  Margins { heading: above.svg, legend: below.svg, paper }
}

// The edges are on whole pixels, so the canvas's pixels line up with the file's.
fn paper_for(drawing: Bounds, above: Block, below: Block, side: F64) -> Bounds {
  right = max(drawing.high.x, drawing.low.x + max(above.width, below.width))
  low = drawing.low - vec2(side, above.height)
  high = vec2(right + side, drawing.high.y + below.height)
  Bounds { low: low.map(edge => edge.floor()), high: high.map(edge => edge.ceil()) }
}

fn draw_heading(page: Sheet, drawing: Bounds, lines: [Line]) -> Block {
  var rise = below_heading
  for line in lines { rise += line.size + line_gap }

  var at = drawing.low - vec2(0.0, rise * page.unit), texts = List<Html>(), width = 0.0
  for line in lines {
    at.y += (line.size + line_gap) * page.unit
    texts.push(page.label(at, line.size, line.words))
    width = max(width, page.label_width(line.size, line.words))
  }

  Block {
    svg: "<g id='heading'>\n{texts}</g>\n",
    width,
    height: (rise + above_heading) * page.unit,
  }
}

fn draw_legend(page: Sheet, drawing: Bounds, legend: Legend) -> Block {
  var at = vec2(drawing.low.x, drawing.high.y + 4.5 * page.unit), entries = List<Html>()
  var kinds = Zone.all.map(zone => (zone.fill, "none", zone.meaning))
  if legend.is_cutout { kinds.push(("#fff", "#b9b9b9", "Leave clear")) }
  kinds.push(("none", ink, "Canvas edge"))
  for (fill, stroke, meaning) in kinds {
    swatch = rectangle(Bounds { low: at, high: at + vec2(3.0, 2.0) * page.unit })
    entries.push(
      "<path fill='{fill}' stroke='{stroke}' stroke-width='{page.units(0.12)}' d='{swatch}'/>"
    )
    entries.push(page.label(at + vec2(3.8, 1.5) * page.unit, 1.2, meaning))
    at.x += 4.5 * page.unit + page.label_width(1.2, meaning)
  }

  // This has a second line to itself, which is shorter than the first.
  if legend.shared_by is some(scope) {
    start = vec2(drawing.low.x, at.y + 2.6 * page.unit)
    entries.push(Kind.shared.symbol(start + vec2(1.5, 1.1) * page.unit, Pen.usual(page)))
    meaning = "Shared cross: the same stage position on {scope.guides}"
    entries.push(page.label(start + vec2(3.8, 1.5) * page.unit, 1.2, meaning))
  }

  Block {
    svg: "<g id='legend'>\n{entries}</g>\n",
    width: at.x - drawing.low.x,
    height: legend_height * page.unit,
  }
}
