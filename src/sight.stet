// Projects every frame onto one layer, and combines the pixels that they see.
import vectors { vec2 }
import ./camera { Frames, View }
import ./plane { Bounds, Point }
import ./region { Rect, Region }
import ./rounding { hairline }
import ./shot { Border, Layer, Solid, points_of }
import ./sweep { Shape }
import ./trapezoid { Trapezoid }

// The most pixels that the camera's frames may span on a layer, across or down. It's over three
// times what paint programs can open.
const max_span = 1e6

// Further than this many pixels from the origin, floats can't place a point to a thousandth of one.
const max_reach = 1e12

// Magnifications that differ by less than this share are tied, since a roll changes them by
// rounding alone. Across the widest span, it comes to a hairline.
const tie = hairline / max_span

pub data Unpaintable { layer: Text, frame: Int, reason: Reason }

pub table Reason  | message: Str {
  too_large       | "at this frame's scale, the camera's frames would span more than a million pixels"
  too_far         | "at this frame's scale, the camera's frames are too far from x 0, y 0 to work out"
  solid_too_large | "at this frame's scale, a solid reaches too far to work out"
}

pub fn Unpaintable.message(self) -> Text { "layer \"{@layer}\", frame {@frame}: {@reason.message}" }

// A layer's pixels. `origin` is the stage point at the top left of pixel (0, 0), and `scale` is the
// number of pixels to a stage unit.
pub data Grid { origin: Point, scale: F64 }

pub fn Grid.to_pixels(self, point: Point) -> Point { (point - @origin) * @scale }
pub fn Grid.to_stage(self, pixel: Point) -> Point { pixel / @scale + @origin }

pub data Sight {
  grid: Grid,
  closest_frame: Int,
  in_frame: Region,  // These are inside some frame, though a solid may hide them.
  seen: Region,      // These reach the screen in some frame.
  // These are seen, and hold some of one of the layer's own solids that isn't sheer.
  opaque: Region,
  cutout: Cutout?,
}

// What a cut-out has that an ordinary layer doesn't.
pub data Cutout {
  artwork: Region,        // These hold some artwork. They go as far as the border could reach.
  seen_in: List<Frames>,  // These are the frames of each view that sees some artwork, in order.
}

pub fn Cutout.first_frame(self) -> Int { @seen_in[0].first }
pub fn Cutout.last_frame(self) -> Int { @seen_in[@seen_in.size - 1].last }

pub fn Cutout.is_seen_in(self, view: View) -> Bool {
  @seen_in.get(@seen_in.partition_point(frames => frames.first < view.frames.first)) == view.frames
}

// Returns what the views see of the layer's artwork, or none if they never see any of it.
pub fn look(views: [View], solids: [Solid], layer: Layer, border: Border) -> Sight? {
  claim if succeeds and result is some(found) {
    every x: Int, y: Int {
      if found.opaque.has(x, y) { found.seen.has(x, y) }
    }
  }

  // Only a cut-out has air, and none of it counts as seen or in frame.
  claim if succeeds and result is some(found) { (found.cutout is not none) == layer.cutout }
  claim if succeeds and result is some(found) and found.cutout is some(cut) {
    every x: Int, y: Int {
      if found.seen.has(x, y) or found.in_frame.has(x, y) { cut.artwork.has(x, y) }
    }
  }

  facing = views.filter(view => view.faces(layer.depth))
  own = solids.filter(solid => solid.depth == layer.depth)
  closest = try closest_view(facing, solids, own, layer)
  (grid, extent) = grid_for(facing, closest, layer)
  var in_frame = Region.blank_over(extent), seen = Region.blank_over(extent)
  var seen_in = List<Frames>()
  for view in facing {
    draw(edit in_frame, visible_parts(view, [], own, layer), view, layer.depth, grid)
    parts = visible_parts(view, solids, own, layer)
    draw(edit seen, parts, view, layer.depth, grid)
    if layer.cutout and not parts.is_empty() { seen_in.push(view.frames) }
  }

  own_shapes = shapes_on(grid, own)
  check_reach(own_shapes, layer, closest)
  var cutout: Cutout? = none
  if layer.cutout {
    artwork = touched(extent.grown(border), own_shapes)

    // Far from the origin, rounding can take a frame's view of an edge into the air beside it.
    in_frame = in_frame.intersection(artwork)
    seen = seen.intersection(artwork)
    cutout = Cutout { artwork, seen_in }
  }

  opaque = touched_part(seen, shapes_on(grid, own.filter(solid => not solid.sheer)))
  Sight { grid, closest_frame: closest.frames.first, in_frame, seen, opaque, cutout }
}

// Returns the view that magnifies the layer most. A frame that sees none of its artwork doesn't
// count.
fn closest_view(views: [View], solids: [Solid], own: [Solid], layer: Layer) -> View? {
  by_scale = views.sorted_by(view => -view.magnification(layer.depth))
  closest = try first_to_see(by_scale, solids, own, layer)
  if not layer.cutout { return closest }

  // A cut-out's guide draws its closest frame, so rounding mustn't choose which one that is. An
  // ordinary layer's guide only names it, and any of the tied frames will do for that.
  least = closest.magnification(layer.depth) * (1.0 - tie)
  first_to_see(views.filter(view => view.magnification(layer.depth) >= least), solids, own, layer)
}

fn first_to_see(views: [View], solids: [Solid], own: [Solid], layer: Layer) -> View? {
  for view in views {
    if not visible_parts(view, solids, own, layer).is_empty() { return view }
  }

  none
}

// Returns pixels that suit the closest view, and a rectangle of them that holds all the views.
fn grid_for(views: [View], closest: View, layer: Layer) -> (Grid, Rect) {
  extent = Bounds.around(views.flat_map(view => view.field(layer.depth)))
  grid = Grid { origin: extent.low, scale: closest.magnification(layer.depth) }
  size = grid.to_pixels(extent.high)
  if size.max_abs_component() > max_span { fail refusal(layer, closest, :too_large) }
  if not is_in_reach(grid.origin * grid.scale) { fail refusal(layer, closest, :too_far) }

  // The spare column and row are for rounding.
  (right, bottom) = (trapezoid.round_up(size.x) + 1, trapezoid.round_up(size.y) + 1)
  (grid, Rect { left: 0, top: 0, right, bottom })
}

// A solid hides a layer only from between it and the camera. One at the layer's own depth is part
// of that layer's painting.
fn can_hide(solid: Solid, view: View, layer: Layer) -> Bool {
  not solid.sheer and view.faces(solid.depth) and solid.depth < layer.depth
}

// Returns the parts of the view's window through which it sees the layer's artwork, past `solids`.
// `own` is the solids at the layer's depth.
fn visible_parts(view: View, solids: [Solid], own: [Solid], layer: Layer) -> List<Trapezoid> {
  var shapes = List<Shape>()
  for solid in solids {
    if can_hide(solid, view, layer) {
      shapes.push(shape_of(solid, point => view.to_window(point, solid.depth)))
    }
  }

  check_reach(shapes, layer, view)
  if not layer.cutout { return sweep.uncovered(view.aim.corners, shapes) }

  // The artwork's reach is only checked at the canvas's scale, so a frame that sees just air may be
  // as close as it likes.
  artwork = own.map(solid => shape_of(solid, point => view.to_window(point, layer.depth)))
  sweep.exposed(view.aim.corners, shapes, artwork)
}

// Returns the pixels that the shapes touch, however little, since deeper layers count on all of a
// solid to hide them.
fn touched_part(pixels: Region, shapes: [Shape]) -> Region {
  claim every x: Int, y: Int {
    if result.has(x, y) { pixels.has(x, y) }
  }

  rect = pixels.bounds() else return pixels
  touched(rect, shapes).intersection(pixels)
}

fn touched(rect: Rect, shapes: [Shape]) -> Region {
  (left, top, right, bottom) = (F64(rect.left), F64(rect.top), F64(rect.right), F64(rect.bottom))
  opening = [vec2(left, top), vec2(right, top), vec2(right, bottom), vec2(left, bottom)]
  var pixels = Region.blank_over(rect)
  for part in sweep.covered(opening, shapes) { part.draw(edit pixels) }
  pixels
}

fn is_in_reach(pixel: Point) -> Bool { pixel.max_abs_component() <= max_reach }

fn check_reach(shapes: [Shape], layer: Layer, view: View) {
  for shape in shapes {
    if not (shape.outline.all(is_in_reach) and shape.holes.all(hole => hole.all(is_in_reach))) {
      fail refusal(layer, view, :solid_too_large)
    }
  }
}

fn refusal(layer: Layer, view: View, reason: Reason) -> Unpaintable {
  Unpaintable { layer: layer.name, frame: view.frames.first, reason }
}

fn shape_of(solid: Solid, place: fn(Point) -> Point) -> Shape {
  Shape {
    outline: points_of(solid.outline).map(place),
    holes: solid.holes.map(hole => points_of(hole).map(place)),
  }
}

fn shapes_on(grid: Grid, solids: [Solid]) -> List<Shape> {
  solids.map(solid => shape_of(solid, point => grid.to_pixels(point)))
}

fn draw(edit pixels: Region, parts: [Trapezoid], view: View, depth: F64, grid: Grid) {
  // One frame never takes away what another has seen.
  claim every x: Int, y: Int {
    if (old pixels).has(x, y) { pixels.has(x, y) }
  }

  for part in parts {
    part.mapped(point => grid.to_pixels(view.project(point, depth))).draw(edit pixels)
  }
}
