// Projects every frame onto one layer, and combines the pixels that they see.
import vectors { vec2 }
import ./camera { View }
import ./plane { Bounds, Point }
import ./region { Region }
import ./shot { Layer, Solid, points_of }
import ./sweep { Shape }
import ./trapezoid { Trapezoid }

// The most pixels that the camera's frames may span on a layer, across or down. It's over three
// times what paint programs can open.
const max_span = 1e6

// Further than this many pixels from the origin, floats can't place a point to a thousandth of one.
const max_reach = 1e12

pub data Unpaintable { layer: Text, frame: Int, reason: Reason }

pub table Reason  | message: Str {
  too_large       | "at this frame's scale, the camera's frames would span more than a million pixels"
  too_far         | "at this frame's scale, the camera's frames are too far from x 0, y 0 to work out"
  solid_too_large | "at this frame's scale, a solid reaches too far to work out"
}

pub fn Unpaintable.message(self) -> Text { "layer \"{@layer}\", frame {@frame}: {@reason.message}" }

// A layer's pixels. `origin` is the stage point at the top left of pixel (0, 0), and `scale` is the
// number of pixels to a stage unit.
pub data Grid { origin: Point, scale: F64 }

pub fn Grid.to_pixels(self, point: Point) -> Point { (point - @origin) * @scale }
pub fn Grid.to_stage(self, pixel: Point) -> Point { pixel / @scale + @origin }

pub data Sight {
  grid: Grid,
  closest_frame: Int,
  in_frame: Region,  // These are inside some frame, though a solid may hide them.
  seen: Region,      // These reach the screen in some frame.
  // These are seen, and hold some of one of the layer's own solids that isn't sheer.
  opaque: Region,
}

// Returns what the views see of the layer, or none if they never see any of it.
pub fn look(views: [View], solids: [Solid], layer: Layer) -> Sight? {
  claim if succeeds and result is some(found) {
    every x: Int, y: Int {
      if found.opaque.has(x, y) { found.seen.has(x, y) }
    }
  }

  facing = views.filter(view => view.faces(layer.depth))
  closest = try closest_view(facing, solids, layer)
  (grid, height) = grid_for(facing, closest, layer)
  var in_frame = Region.blank(height), seen = Region.blank(height)
  for view in facing {
    draw(edit in_frame, visible_parts(view, [], layer), view, layer.depth, grid)
    draw(edit seen, visible_parts(view, solids, layer), view, layer.depth, grid)
  }

  own = solids.filter(solid => solid.depth == layer.depth)
  check_reach(shapes_on(grid, own), layer, closest)
  opaque = touched_part(seen, shapes_on(grid, own.filter(solid => not solid.sheer)))
  Sight { grid, closest_frame: closest.frame, in_frame, seen, opaque }
}

// Returns the view that magnifies the layer most. A frame in which it's wholly hidden doesn't
// count.
fn closest_view(views: [View], solids: [Solid], layer: Layer) -> View? {
  for view in views.sorted_by(view => -view.magnification(layer.depth)) {
    if not visible_parts(view, solids, layer).is_empty() { return view }
  }

  none
}

// Returns pixels that suit the closest view, and how many rows of them hold all the views.
fn grid_for(views: [View], closest: View, layer: Layer) -> (Grid, Int) {
  extent = Bounds.around(views.flat_map(view => view.field(layer.depth)))
  grid = Grid { origin: extent.low, scale: closest.magnification(layer.depth) }
  size = grid.to_pixels(extent.high)
  if size.max_abs_component() > max_span { fail refusal(layer, closest, :too_large) }
  if not is_in_reach(grid.origin * grid.scale) { fail refusal(layer, closest, :too_far) }

  (grid, trapezoid.round_up(size.y) + 1)  // The spare row is for rounding.
}

// A solid hides a layer only from between it and the camera. One at the layer's own depth is part
// of that layer's painting.
fn can_hide(solid: Solid, view: View, layer: Layer) -> Bool {
  not solid.sheer and view.faces(solid.depth) and solid.depth < layer.depth
}

// Returns the parts of the view's window through which it sees the layer.
fn visible_parts(view: View, solids: [Solid], layer: Layer) -> List<Trapezoid> {
  var shapes = List<Shape>()
  for solid in solids {
    if can_hide(solid, view, layer) {
      shapes.push(shape_of(solid, point => view.to_window(point, solid.depth)))
    }
  }

  check_reach(shapes, layer, view)
  sweep.uncovered(view.corners, shapes)
}

// Returns the pixels that the shapes touch, however little, since deeper layers count on all of a
// solid to hide them.
fn touched_part(pixels: Region, shapes: [Shape]) -> Region {
  claim every x: Int, y: Int {
    if result.has(x, y) { pixels.has(x, y) }
  }

  rect = pixels.bounds() else return pixels
  (left, top, right, bottom) = (F64(rect.left), F64(rect.top), F64(rect.right), F64(rect.bottom))
  opening = [vec2(left, top), vec2(right, top), vec2(right, bottom), vec2(left, bottom)]
  var touched = Region.blank(pixels.rows.size)
  for part in sweep.covered(opening, shapes) { part.draw(edit touched) }
  touched.intersection(pixels)
}

fn is_in_reach(pixel: Point) -> Bool { pixel.max_abs_component() <= max_reach }

fn check_reach(shapes: [Shape], layer: Layer, view: View) {
  for shape in shapes {
    if not (shape.outline.all(is_in_reach) and shape.holes.all(hole => hole.all(is_in_reach))) {
      fail refusal(layer, view, :solid_too_large)
    }
  }
}

fn refusal(layer: Layer, view: View, reason: Reason) -> Unpaintable {
  Unpaintable { layer: layer.name, frame: view.frame, reason }
}

fn shape_of(solid: Solid, place: fn(Point) -> Point) -> Shape {
  Shape {
    outline: points_of(solid.outline).map(place),
    holes: solid.holes.map(hole => points_of(hole).map(place)),
  }
}

fn shapes_on(grid: Grid, solids: [Solid]) -> List<Shape> {
  solids.map(solid => shape_of(solid, point => grid.to_pixels(point)))
}

fn draw(edit pixels: Region, parts: [Trapezoid], view: View, depth: F64, grid: Grid) {
  // One frame never takes away what another has seen.
  claim every x: Int, y: Int {
    if (old pixels).has(x, y) { pixels.has(x, y) }
  }

  for part in parts {
    part.mapped(point => grid.to_pixels(view.project(point, depth))).draw(edit pixels)
  }
}
