// Finds the part of an opening that shapes cover, the rest of it, or the artwork that shows in the
// rest, by sweeping down the plane.
//
// Shapes are subtracted before anything is rounded to pixels. Otherwise the pixels along the join
// of two shapes would count as seen, since neither shape covers them alone.
import ./plane { Bounds, Point }
import ./strip { Strip }
import ./trapezoid { Edge, Trapezoid }

// Each corner or crossing starts a new trapezoid in every gap that's level with it, so the work on
// grass or leaves would grow with the square of their number. To prevent that, a strip with more
// than `max_abreast` sides at one height is swept in two halves.
const max_abreast = 16
const max_halvings = 10  // No halving parts sides that lie on top of one another.

// A shape covers what's inside its outline and outside all of its holes. Where an outline or a hole
// crosses itself, inside and outside alternate.
pub data Shape { outline: List<Point>, holes: List<List<Point>> = [] }

// Returns the uncovered part of `opening`, as trapezoids that don't overlap.
pub fn uncovered(opening: [Point], shapes: [Shape]) -> List<Trapezoid> {
  find(:uncovered, opening, shapes)
}

// Returns the covered part of `opening`, as trapezoids that don't overlap.
pub fn covered(opening: [Point], shapes: [Shape]) -> List<Trapezoid> {
  find(:covered, opening, shapes)
}

// Returns the part of `opening` in which `artwork` shows from behind the shapes, as trapezoids that
// don't overlap.
pub fn exposed(opening: [Point], shapes: [Shape], artwork: [Shape]) -> List<Trapezoid> {
  find(:exposed, opening, shapes, artwork)
}

type Part = covered | uncovered | exposed

// The shapes are in front of the artwork.
data Stack { shapes: List<Shape>, artwork: List<Shape> }

fn Stack.within(self, strip: Strip) -> Stack {
  Stack {
    shapes: @shapes.filter_map(shape => shape.within(strip)),
    artwork: @artwork.filter_map(shape => shape.within(strip)),
  }
}

data Search { wanted: Part, found: List<Trapezoid> = [] }

fn find(wanted: Part, opening: [Point], shapes: [Shape], artwork: [Shape] = []) -> List<Trapezoid> {
  extent = Bounds.around(opening)
  near = Stack { shapes: near_to(extent, shapes), artwork: near_to(extent, artwork) }
  var search = Search { wanted }
  search.sweep_strip(Strip { left: extent.low.x, right: extent.high.x }, opening, near, 0)
  search.found
}

fn near_to(extent: Bounds, shapes: [Shape]) -> List<Shape> {
  shapes.filter(shape => Bounds.around(shape.outline).meets(extent))
}

fn Search.sweep_strip(edit self, strip: Strip, opening: [Point], stack: Stack, halvings: Int) {
  slot = strip.clip(opening)
  if slot.is_empty() { return }

  pieces = stack.within(strip)
  scene = Scene.new(slot, pieces)
  if halvings < max_halvings and scene.is_crowded(strip) {
    for half in strip.halves() { @sweep_strip(half, slot, pieces, halvings + 1) }
  } else {
    @sweep(scene)
  }
}

fn Shape.within(self, strip: Strip) -> Shape? {
  outline = strip.clip(@outline)
  if outline.is_empty() { return none }
  Shape { outline, holes: @holes.map(hole => strip.clip(hole)).filter(hole => not hole.is_empty()) }
}

fn Search.sweep(edit self, scene: Scene) {
  levels = scene.levels()
  var cover = copy scene.cover, active = List<Side>(), next = 0
  for index in 1..levels.size {
    top = levels[index - 1]
    while next < scene.sides.size and scene.sides[next].edge.top.y <= top {
      active.push(scene.sides[next])
      next += 1
    }

    active.retain(side => side.edge.bottom.y > top)
    cuts = crossing_levels(active, top, levels[index])
    for cut in 1..cuts.size {
      middle = (cuts[cut - 1] + cuts[cut]) / 2.0
      active.sort_by(side => side.edge.x_at(middle))
      @add_gaps(edit cover, active, cuts[cut - 1], cuts[cut])
    }
  }
}

// An edge of a ring, which is an outline or a hole.
data Side { edge: Edge, ring: Int }

data Ring { shape: Int, is_hole: Bool, is_artwork: Bool = false, is_inside: Bool = false }

// What covers a point that's moving to the right. It starts outside every ring, and since rings are
// closed, it's outside them all again after it has crossed the last side.
data Cover {
  rings: List<Ring> = [],
  // For each shape, 1 if the point is outside its outline, plus 1 for each hole that it's in.
  misses: List<Int> = [],
  covering_shapes: Int = 0,
  artwork_shapes: Int = 0,
}

// Returns none if the point is outside the opening, which is the hole in shape 0.
fn Cover.part(self) -> Part? {
  if @misses[0] == 0 { return none }
  if @covering_shapes > 0 { :covered } else if @artwork_shapes > 0 { :exposed } else { :uncovered }
}

fn Cover.cross(edit self, side: Side) {
  edit ring = @rings[side.ring]
  ring.is_inside = not ring.is_inside
  edit misses = @misses[ring.shape]
  edit count = if ring.is_artwork { @artwork_shapes } else { @covering_shapes }
  if misses == 0 { count -= 1 }
  misses += if ring.is_inside == ring.is_hole { 1 } else { -1 }
  if misses == 0 { count += 1 }
}

// `sides` are those that are level with some of the opening, in the order that they start.
data Scene { extent: Bounds, sides: List<Side> = [], cover: Cover }

fn Scene.new(opening: [Point], stack: Stack) -> Scene {
  // Shape 0 covers the whole plane, apart from one hole, which is the opening.
  var scene = Scene {
    extent: Bounds.around(opening),
    cover: Cover { misses: [0], covering_shapes: 1 },
  }

  scene.add_ring(opening, Ring { shape: 0, is_hole: true })
  for shape in stack.shapes { scene.add_shape(shape, is_artwork: false) }
  for shape in stack.artwork { scene.add_shape(shape, is_artwork: true) }

  scene.sides.sort_by(side => side.edge.top.y)
  scene
}

fn Scene.add_shape(edit self, added: Shape, is_artwork: Bool) {
  shape = @cover.misses.size
  @cover.misses.push(1)
  @add_ring(added.outline, Ring { shape, is_hole: false, is_artwork })
  for hole in added.holes { @add_ring(hole, Ring { shape, is_hole: true, is_artwork }) }
}

fn Scene.add_ring(edit self, points: [Point], ring: Ring) {
  for index, from in points {
    to = points[(index + 1) % points.size]
    if from.y == to.y { continue }  // A point that moves to the right never crosses a level side.

    edge = if from.y < to.y {
      Edge { top: from, bottom: to }
    } else {
      Edge { top: to, bottom: from }
    }

    if edge.top.y < @extent.high.y and edge.bottom.y > @extent.low.y {
      @sides.push(Side { edge, ring: @cover.rings.size })
    }
  }

  @cover.rings.push(ring)
}

// Sides that run along the strip's own edges don't count, since its halves would have them too.
fn Scene.is_crowded(self, strip: Strip) -> Bool {
  var abreast = List<Edge>()
  for side in @sides {
    edge = side.edge
    if edge.top.x == edge.bottom.x and not strip.left < edge.top.x < strip.right { continue }

    abreast.retain(other => other.bottom.y > edge.top.y)
    abreast.push(edge)
    if abreast.size > max_abreast { return true }
  }

  false
}

// Returns the heights in the opening at which a side starts or ends, in order.
fn Scene.levels(self) -> List<F64> {
  var levels = List<F64>()
  for side in @sides { levels.extend([side.edge.top.y, side.edge.bottom.y]) }
  levels.retain(y => @extent.low.y <= y <= @extent.high.y)
  in_order(levels)
}

// Returns `top`, the heights at which two sides cross, and `bottom`, in order. Each side has to
// span the whole band. Putting the sides from their order at the top into their order at the bottom
// swaps just the pairs that cross.
fn crossing_levels(sides: [Side], top: F64, bottom: F64) -> List<F64> {
  var levels: List<F64> = [top, bottom]
  var edges = sides.map(side => side.edge.between(top, bottom))
  edges.sort_by(edge => (edge.top.x, edge.bottom.x))
  for start in 1..edges.size {
    for at in reverse 1..=start {
      gap = edges[at].top.x - edges[at - 1].top.x
      overshoot = edges[at - 1].bottom.x - edges[at].bottom.x
      if overshoot <= 0.0 { break }

      y = top + (bottom - top) * (gap / (gap + overshoot))
      if top < y < bottom { levels.push(y) }
      edges.swap(at - 1, at)
    }
  }

  in_order(levels)
}

fn in_order(take levels: List<F64>) -> List<F64> {
  levels.sort_by(y => y)
  levels.dedup()
  levels
}

// Adds the wanted gaps between `sides`, which are in order and don't cross within the band.
fn Search.add_gaps(edit self, edit cover: Cover, sides: [Side], top: F64, bottom: F64) {
  for index, side in sides {
    if cover.part() == @wanted {
      left = sides[index - 1].edge.between(top, bottom)
      gap = Trapezoid { left, right: side.edge.between(top, bottom) }
      if not gap.is_hairline() { @found.push(gap) }
    }

    cover.cross(side)
  }
}
