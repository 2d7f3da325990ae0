// Projects every frame onto one layer, and combines the pixels that they see.
import vectors { vec2 }
import ./camera { View }
import ./plane { Bounds, Point }
import ./region { Region }
import ./shot { Layer, Solid, points_of }
import ./sweep { Shape }
import ./trapezoid { Trapezoid }

// The most pixels that the camera's frames may span on a layer, across or down. It's over three
// times what paint programs can open.
pub const max_span = 1_000_000

pub data TooLarge { layer: Text, closest_frame: Int }

pub fn TooLarge.message(self) -> Text {
  need = "to suit frame {@closest_frame}, the camera's frames would span"
  "layer \"{@layer}\": {need} more than {max_span.with_commas()} pixels"
}

// A layer's pixels. `origin` is the stage point at the top left of pixel (0, 0), and `scale` is the
// number of pixels to a stage unit.
pub data Grid { origin: Point, scale: F64 }

pub fn Grid.to_pixels(self, point: Point) -> Point { (point - @origin) * @scale }
pub fn Grid.to_stage(self, pixel: Point) -> Point { pixel / @scale + @origin }

pub data Sight {
  grid: Grid,
  closest_frame: Int,
  in_frame: Region,  // These are inside some frame, though a solid may hide them.
  seen: Region,      // These reach the screen in some frame.
}

// Returns what the views see of the layer, or none if they never see any of it.
pub fn look(views: [View], solids: [Solid], layer: Layer) -> Sight? {
  depth = layer.depth
  facing = views.filter(view => view.faces(depth))
  closest = try closest_view(facing, solids, depth)
  extent = Bounds.around(facing.flat_map(view => view.field(depth)))
  grid = Grid { origin: extent.low, scale: closest.magnification(depth) }
  size = grid.to_pixels(extent.high)
  if max(size.x, size.y) > F64(max_span) {
    fail TooLarge { layer: layer.name, closest_frame: closest.frame }
  }

  var in_frame = Region.blank(trapezoid.round_up(size.y) + 1)  // The spare row is for rounding.
  var seen = Region.blank(in_frame.rows.size)
  for view in facing {
    draw(edit in_frame, visible_parts(view, [], depth), view, depth, grid)
    draw(edit seen, visible_parts(view, solids, depth), view, depth, grid)
  }

  Sight { grid, closest_frame: closest.frame, in_frame, seen }
}

// Returns the seen pixels that the layer's own solids fill. They have to be painted opaque, since
// the guides for deeper layers count on it.
pub fn Sight.opaque_part(self, solids: [Solid], depth: F64) -> Region {
  rect = @seen.bounds() else return @seen
  (left, top, right, bottom) = (F64(rect.left), F64(rect.top), F64(rect.right), F64(rect.bottom))
  opening = [vec2(left, top), vec2(right, top), vec2(right, bottom), vec2(left, bottom)]
  shapes = solids
    .filter(solid => solid.depth == depth)
    .map(solid => shape_of(solid, point => @grid.to_pixels(point)))
  var clear = Region.blank(@seen.rows.size)
  for part in sweep.uncovered(opening, shapes) { part.draw(edit clear) }
  @seen.without(clear)
}

// Returns the view that magnifies the layer most. A frame in which it's wholly hidden doesn't
// count.
fn closest_view(views: [View], solids: [Solid], depth: F64) -> View? {
  closest_first = views.sorted_by(view => -view.magnification(depth))
  closest_first.first_where(view => not visible_parts(view, solids, depth).is_empty())
}

// A solid hides a layer only from between it and the camera. One at the layer's own depth is part
// of that layer's painting.
fn can_hide(solid: Solid, view: View, depth: F64) -> Bool {
  view.faces(solid.depth) and solid.depth < depth
}

// Returns the parts of the view's window through which it sees the layer at `depth`.
fn visible_parts(view: View, solids: [Solid], depth: F64) -> List<Trapezoid> {
  var shapes = List<Shape>()
  for solid in solids {
    if can_hide(solid, view, depth) {
      shapes.push(shape_of(solid, point => view.to_window(point, solid.depth)))
    }
  }

  sweep.uncovered(view.corners, shapes)
}

fn shape_of(solid: Solid, place: fn(Point) -> Point) -> Shape {
  Shape {
    outline: points_of(solid.outline).map(place),
    holes: solid.holes.map(hole => points_of(hole).map(place)),
  }
}

fn draw(edit pixels: Region, parts: [Trapezoid], view: View, depth: F64, grid: Grid) {
  for part in parts {
    part.mapped(point => grid.to_pixels(view.project(point, depth))).draw(edit pixels)
  }
}
