// Draws one layer's field guide, as an SVG file.
import markup
import vectors { vec2 }
import ./camera { View }
import ./frames { Field, Track }
import ./heading
import ./labels { Labels }
import ./margins { Legend, Margins }
import ./pens { Pen }
import ./plan { Painting, Plan }
import ./plane { Bounds }
import ./shared_cross { SharedCross }
import ./sheet { Sheet, ink, number, rectangle }
import ./shot { Layer, Shot }
import ./zones

// `common` is the shot's shared cross, if it has one.
pub fn draw(scene: Shot, views: [View], fields: [Field], common: SharedCross?, job: Plan) -> Text {
  layer = job.layer
  title = heading.title(scene, layer)
  painting = job.painting else return blank_guide(title)
  shared = if common?.is_on(layer) == true { common } else { none }
  track = Track.of(views, fields, painting, layer.depth, scene.camera.width)

  page = sheet_for(layer, painting, track)
  labels = Labels.place(page, track.fields, layer.depth, shared?.on(page))
  lines = heading.about(scene, layer, painting, page.grid)
    + heading.omissions(track.left_off, labels.numbers_left_out)
  legend = Legend { is_cutout: layer.cutout, shared_by: shared?.scope }
  margins = Margins.around(page, labels, lines, legend)

  // Each of these lies on top of those before it.
  document(title, margins.paper, [
    zones.hatching(page),
    zones.draw(painting),
    canvas_edge(page),
    frames.draw_path(page, track.path),
    frames.draw_outlines(page, track.fields, layer.depth),
    labels.draw(page),
    margins.heading,
    margins.legend,
  ])
}

// An ordinary layer's canvas and hatching already cover all of its frames.
fn sheet_for(layer: Layer, painting: Painting, track: Track) -> Sheet {
  if layer.cutout { Sheet.of(painting, track.corners(layer.depth)) } else { Sheet.of(painting) }
}

fn blank_guide(title: Str) -> Text {
  paper = Bounds {
    low: vec2(0.0, 0.0),
    high: vec2(max(800.0, F64(title.size) * 22.0 + 80.0), 160.0),
  }

  words: Html = """
    <text x='40' y='70' font-size='32'>{title}</text>
    <text x='40' y='115' font-size='22'>Nothing to paint: the camera never sees this layer.</text>

    """
  document(title, paper, [words])
}

// The file's size is its size in canvas pixels, so it opens in a paint program at the right scale.
// Its style only shrinks it to fit in a browser. A width or a height there would hide that size.
fn document(title: Str, paper: Bounds, parts: [Html]) -> Text {
  width = number(paper.size().x)
  height = number(paper.size().y)
  svg: Html = """
    <svg xmlns='http://www.w3.org/2000/svg' width='{width}' height='{height}' viewBox='{number(paper.low.x)} {number(paper.low.y)} {width} {height}' style='max-width:100%;max-height:100%' font-family='sans-serif' fill='{ink}'>
    <title>{title}</title>
    <path id='paper' fill='#fff' d='{rectangle(paper)}'/>
    {parts}</svg>

    """
  svg.xml()
}

fn canvas_edge(page: Sheet) -> Html {
  width = Pen.at(page, page.canvas.low).width(0.12)
  "<path id='canvas' fill='none' stroke='{ink}' stroke-width='{width}' d='{rectangle(page.canvas)}'/>\n"
}
