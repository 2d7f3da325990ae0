// The words at the top of a guide.
import ./plan { Painting }
import ./shot { Layer, Shot }
import ./sight { Grid }

// `size` is the height of the lettering, in the sheet's units.
pub data Line { size: F64 = 1.4, words: Text }

pub fn title(scene: Shot, layer: Layer) -> Text { "{scene.name}: {layer.name}" }

// Returns the lines about the layer and its canvas. `grid` starts at the canvas's top left.
pub fn about(scene: Shot, layer: Layer, painting: Painting, grid: Grid) -> List<Line> {
  canvas = "{painting.areas.canvas.width()} × {painting.areas.canvas.height()} px"
  brush = if scene.brush > 1 { " and a {scene.brush} px brush" } else { "" }
  span = "{scene.keys[0].frame} to {scene.keys[scene.keys.size - 1].frame}"
  closest = painting.closest_frame
  var lines: List<Line> = [
    Line { size: 3.2, words: title(scene, layer) },
    Line { size: 2.2, words: "Canvas {canvas}, with a {scene.border} px safety border{brush}" },
    Line { words: "Depth {layer.depth}. Frames {span}, closest in frame {closest}." },
    Line { words: placement(grid) },
  ]
  if painting.cutout is some(cutout) {
    (first, last) = (cutout.first_frame(), cutout.last_frame())
    lines.push(Line { words: "Cut-out, first seen in frame {first} and last in frame {last}." })
  }

  lines
}

// Returns the lines that count what the guide doesn't show.
pub fn omissions(frames_left_off: Int, numbers_left_out: Int) -> List<Line> {
  var notes = List<Text>()
  if frames_left_off > 0 {
    count = frames_left_off.with_noun("frame")
    notes.push("{count} left off, for reaching more than two screen widths beyond the canvas.")
  }

  if numbers_left_out > 0 {
    notes.push("{numbers_left_out.with_noun("frame number")} left out, for lack of room.")
  }

  notes.map(words => Line { words })
}

// Says where the canvas goes on the stage, precisely enough to place every pixel of the largest.
fn placement(grid: Grid) -> Text {
  magnitude = grid.scale.log10().floor().to_int() else panic("the scale is above 0")
  x = rounded(grid.origin.x, magnitude + 3)
  y = rounded(grid.origin.y, magnitude + 3)
  "Top left of canvas at x {x}, y {y}. {rounded(grid.scale, 7 - magnitude)} px to a stage unit."
}

fn rounded(value: F64, places: Int) -> Text {
  digits = value.to_fixed(max(places, 0)).without_trailing_zeros()
  if digits == "-0" { "0" } else { digits }
}
