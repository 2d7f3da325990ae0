// Draws the colored areas of a guide: what to paint, and what to skip.
import markup
import ./outline
import ./plan { Painting }
import ./region { Region }
import ./sheet { Sheet }

// These are drawn in this order. The opaque zone lies on top of the paint, and no others overlap.
pub table Zone | id: Str  | fill: Str     | meaning: Str {
  paint        | "paint"  | "#bfe0f2"     | "Paint"
  opaque       | "solid"  | "#84b9dc"     | "Paint opaque: solid shape"
  border       | "border" | "#ffd477"     | "Safety border: paint too"
  skip         | "skip"   | "url(#hatch)" | "Skip: hidden in every frame"
}

fn pixels_of(zone: Zone, painting: Painting) -> read Region {
  match zone {
    :paint => painting.areas.paint
    :opaque => painting.opaque
    :border => painting.areas.border
    :skip => painting.areas.skip
  }
}

// Defines the pattern that fills the zone to skip.
pub fn hatching(page: Sheet) -> Html {
  side = page.units(0.9)
  """
    <pattern id='hatch' width='{side}' height='{side}' patternUnits='userSpaceOnUse' patternTransform='rotate(45)'>
    <rect width='{side}' height='{side}' fill='#f1f1f1'/><rect width='{page.units(0.15)}' height='{side}' fill='#b9b9b9'/>
    </pattern>

    """
}

pub fn draw(painting: Painting) -> Html {
  canvas = painting.areas.canvas
  var paths = List<Html>()
  for zone in Zone.all {
    steps = outline.path(pixels_of(zone, painting), canvas.left, canvas.top)
    paths.push("<path id='{zone.id}' fill='{zone.fill}' fill-rule='evenodd' d='{steps}'/>\n")
  }

  Html.join(paths)
}
