// The table that the command prints.
import unicode
import ./plan { Plan }

pub fn of(plans: [Plan]) -> Text {
  var rows: List<List<Text>> = [
    ["layer", "depth", "canvas", "closest frame", "pixels to paint", "pixels to skip"],
  ]
  rows.append(plans.map(cells))
  unicode.format_table(rows, [:left, :right, :right, :right, :right, :right])
}

fn cells(job: Plan) -> List<Text> {
  depth = job.layer.depth.without_exponent()
  painting = job.painting else return [job.layer.name, depth, "never seen"]
  canvas = painting.areas.canvas
  [
    job.layer.name,
    depth,
    "{canvas.width()} x {canvas.height()}",
    "{painting.closest_frame}",
    painting.pixels_to_paint().with_commas(),
    painting.areas.skip.area().with_commas(),
  ]
}
