// Draws the camera's frames, and the path that the center of the screen follows.
import markup
import ./camera { View }
import ./pens { Figure, Stroke }
import ./plan { Painting }
import ./plane { Bounds, Point }
import ./rounding { hairline }
import ./sheet { Sheet }
import ./small_canvas { Arm }

// A shot that's exported from a camera curve has a key in every frame, which would bury the guide.
const max_drawn_keys = 12

// A frame that reaches more screen widths than this beyond a cut-out's canvas would dwarf it.
const max_screens_beyond = 2

const path_weight = 0.14     // Like a role's weight, this is a line's width in the sheet's units.
const center_arm: Arm = 0.9  // This is for the cross at a frame's center.

pub type Interval = Int where it >= 1

// As on a layout drawing, a move starts green and ends red.
pub table Role | color: Str | weight: F64 {
  start        | "#12803c"  | 0.22
  between      | "#5b4bb0"  | 0.13
  end          | "#cc2936"  | 0.22
}

// A view that's drawn.
pub data Field { view: View, role: Role }

pub fn Field.name(self) -> Text {
  (first, last) = (@view.frames.first, @view.frames.last)
  if first == last { "{first}" } else { "{first}–{last}" }
}

// Returns the fields to draw: the keys, and each frame whose number is a multiple of `interval`.
pub fn choose(views: [View], interval: Interval?) -> List<Field> {
  // The spread is over the keys as the shot gives them, so a hold counts once for each of its keys.
  all_keys = views.flat_map(view => List.filled(view.key_count, view))
  keys = thinned(all_keys).map(view => view.frames)
  fields_where(views, view => {
    keys.has(view.frames) or (interval is some(step) and view.frames.has_multiple_of(step))
  })
}

fn fields_where(views: [View], is_wanted: fn(View) -> Bool) -> List<Field> {
  var fields = List<Field>()
  for index, view in views {
    role: Role = if index == 0 { :start } else if index == views.size - 1 { :end } else { :between }
    if is_wanted(view) { fields.push(Field { view, role }) }
  }

  fields
}

// Returns an even spread that includes the first and the last. It also includes a key from the
// furthest back that the camera goes, since some layers may be behind all the others.
fn thinned(keys: [View]) -> List<View> {
  if keys.size <= max_drawn_keys { return keys }

  spread =
    List.filled_by(max_drawn_keys, index => keys[index * (keys.size - 1) / (max_drawn_keys - 1)])
  rearmost = keys.min_by(key => key.aim.position.z) else panic("there are keys")
  if spread.any(key => key.aim.position.z == rearmost.aim.position.z) {
    spread
  } else {
    spread + [rearmost]
  }
}

// What one layer's guide shows of the camera. The path is on the stage, and may be in pieces.
// `left_off` counts the fields that would have been drawn if they didn't reach so far.
pub data Track { fields: List<Field>, path: List<List<Point>>, left_off: Int = 0 }

pub fn Track.of(
  views: [View],
  chosen: [Field],
  painting: Painting,
  depth: F64,
  screen_width: Int,
) -> Track {
  cutout = painting.cutout else return Track {
    fields: chosen.filter(field => field.view.faces(depth)),
    path: path_where(views, depth, view => view.faces(depth)),
  }

  asked_for = Set.of(chosen.map(field => field.view.frames.first))
  added = [cutout.first_frame(), cutout.last_frame(), painting.closest_frame]
  seeing = fields_where(views, view => {
    is_wanted = asked_for.has(view.frames.first) or added.any(frame => view.frames.has(frame))
    is_wanted and cutout.is_seen_in(view)
  })

  fields = seeing.filter(field => is_near_canvas(field.view, painting, depth, screen_width))
  path = path_where(
    views,
    depth,
    view => cutout.is_seen_in(view) and is_near_canvas(view, painting, depth, screen_width),
  )
  Track { left_off: seeing.size - fields.size, fields, path }
}

// Whether a frame is near enough to a cut-out's canvas to be drawn. The closest always is.
fn is_near_canvas(view: View, painting: Painting, depth: F64, screen_width: Int) -> Bool {
  reach = F64(max_screens_beyond * screen_width) + hairline
  allowed = painting.canvas_on_stage().grown(reach / painting.grid.scale)
  view.frames.has(painting.closest_frame)
    or view.aim.corners.all(corner => allowed.has(view.project(corner, depth)))
}

// The path breaks at each view that isn't shown.
fn path_where(views: [View], depth: F64, is_shown: fn(View) -> Bool) -> List<List<Point>> {
  stretches = views.chunks_by(is_shown).filter(stretch => is_shown(stretch[0]))
  stretches.map(stretch => stretch.map(view => view.project(view.aim.center, depth)))
}

// Returns the corners of the fields and of the path, on the stage.
pub fn Track.corners(self, depth: F64) -> List<Point> {
  @fields.flat_map(field => field.view.field(depth)) + @path.flat_map(piece => piece)
}

pub fn draw_path(page: Sheet, path: [List<Point>]) -> Html {
  figures = path.map(piece => {
    Figure.line(page.simplified(piece.map(center => page.grid.to_pixels(center))))
  })

  stroke = Stroke { id: "camera-path", color: Role.between.color, weight: path_weight, figures }
  """
    <g id='bold-path' fill='none' stroke-dasharray='{page.units(0.5)} {page.units(0.35)}'>
    {pens.draw(page, [stroke], heaviest: path_weight)}</g>

    """
}

pub fn draw_outlines(page: Sheet, fields: [Field], depth: F64) -> Html {
  strokes = fields.map(field => Stroke {
    id: "frame-{field.view.frames.first}",
    color: field.role.color,
    weight: field.role.weight,
    figures: [
      :polygon(corners_on(page, field.view, depth)),
      :cross(center_on(page, field.view, depth), center_arm),
    ],
  })

  "<g id='frames' fill='none'>\n{pens.draw(page, strokes, heaviest: Role.start.weight)}</g>\n"
}

pub fn corners_on(page: Sheet, view: View, depth: F64) -> List<Point> {
  view.field(depth).map(corner => page.grid.to_pixels(corner))
}

fn center_on(page: Sheet, view: View, depth: F64) -> Point {
  page.grid.to_pixels(view.project(view.aim.center, depth))
}
