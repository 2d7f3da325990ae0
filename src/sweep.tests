import random { Rng }
import vectors { vec2 }

fn ring(points: [(Int, Int)]) -> List<Point> { points.map(((x, y)) => vec2(F64(x), F64(y))) }

fn box(left: Int, top: Int, right: Int, bottom: Int) -> List<Point> {
  ring([(left, top), (right, top), (right, bottom), (left, bottom)])
}

// Returns how much of a 10 by 10 opening the shapes leave uncovered.
fn open_area(shapes: [Shape]) -> F64 {
  var area = 0.0
  for part in uncovered(box(0, 0, 10, 10), shapes) {
    widths = part.right.top.x - part.left.top.x + part.right.bottom.x - part.left.bottom.x
    area += widths / 2.0 * (part.left.bottom.y - part.left.top.y)
  }

  area.round_to(9)
}

test "shapes may overlap each other, the opening's edge, or nothing" {
  expect open_area([]) == 100.0
  expect open_area([Shape { outline: box(20, 0, 30, 10) }]) == 100.0
  expect open_area([Shape { outline: box(-5, -5, 4, 4) }, Shape { outline: box(2, 2, 6, 6) }])
    == 72.0
  expect open_area([Shape { outline: ring([(0, 0), (10, 10), (10, 0), (0, 10)]) }]) == 50.0
}

test "holes stay open where they overlap, and cover nothing outside their shape" {
  holes: List<List<Point>> = [box(1, 1, 3, 3), box(2, 2, 8, 4)]
  expect open_area([Shape { outline: box(0, 0, 5, 10), holes }]) == 59.0
}

test "nothing leaks between shapes that share an edge" {
  left = Shape { outline: ring([(-9, -1), (1, -1), (10, 20), (-9, 20)]) }
  right = Shape { outline: ring([(1, -1), (19, -1), (19, 13), (7, 13)]) }
  expect uncovered(box(0, 0, 10, 10), [left, right]).is_empty()
}

// On so small a grid, shapes often share corners and edges, or have no area.
type Step = Int where -1 <= it <= 7
type Corners = [(Step, Step); 5]

fn is_inside(points: [Point], point: Point) -> Bool {
  var crossings = 0
  for index, from in points {
    to = points[(index + 1) % points.size]
    if (from.y < point.y) != (to.y < point.y) {
      if from.x + (point.y - from.y) / (to.y - from.y) * (to.x - from.x) < point.x {
        crossings += 1
      }
    }
  }

  crossings % 2 == 1
}

fn count_around(point: Point, parts: [Trapezoid]) -> Int {
  parts.count(part => {
    is_inside([part.left.top, part.right.top, part.right.bottom, part.left.bottom], point)
  })
}

fn is_covered(point: Point, shapes: [Shape]) -> Bool {
  shapes.any(shape => {
    is_inside(shape.outline, point) and not shape.holes.any(hole => is_inside(hole, point))
  })
}

fn check_points(points: [Point], opening: [Point], shapes: [Shape]) {
  (open, filled) = (uncovered(opening, shapes), covered(opening, shapes))
  (front, artwork) = (shapes[..shapes.size / 2], shapes[shapes.size / 2..])
  showing = exposed(opening, front, artwork)
  for point in points {
    expected = if not is_inside(opening, point) {
      (0, 0)
    } else if is_covered(point, shapes) {
      (0, 1)
    } else {
      (1, 0)
    }

    expect (count_around(point, open), count_around(point, filled)) == expected

    shows =
      is_inside(opening, point) and is_covered(point, artwork) and not is_covered(point, front)
    expect count_around(point, showing) == if shows { 1 } else { 0 }
  }
}

test "each point of the opening is in one trapezoid of its own kind, and in no other" (
  drawn: List<(Corners, Corners?)>,
) {
  opening = ring([(1, 0), (6, 1), (5, 6), (0, 4)])
  shapes = drawn.first_items(4).map(((outline, hole)) => Shape {
    outline: ring(outline.map(((x, y)) => (Int(x), Int(y)))),
    holes: if hole is some(points) { [ring(points.map(((x, y)) => (Int(x), Int(y))))] } else { [] },
  })

  // These offsets keep the points off every line through the grid.
  points = List.filled_by(196, step => {
    vec2(F64(step % 14) / 2.0 - 0.31830988, F64(step / 14) / 2.0 - 0.27182818)
  })

  check_points(points, opening, shapes)
}

// Returns a ring of three to six points, which lie within `reach` of `center`.
fn scribble(edit rng: Rng, center: Point, reach: Point) -> List<Point> {
  List.filled_by(
    rng.between(3, 6),
    _ => center + reach.times(vec2(rng.float() * 2.0 - 1.0, rng.float() * 2.0 - 1.0)),
  )
}

// Each shape meets only its neighbors, as in grass or a hedge.
fn hedge(edit rng: Rng, length: Size) -> List<List<Point>> {
  List.filled_by(length, x => scribble(edit rng, vec2(F64(x), 5.0), vec2(1.0, 6.0)))
}

// Time and memory both go with the number of trapezoids.
test "a hedge that's four times as long takes about four times the work" (
  seed: u64,
  is_cut_out: Bool,
) {
  var rng = random.new(seed), counts = List<Int>()
  opening = box(0, 0, rng.between(200, 2000), 10)
  for length in [50, 200] {
    rings = hedge(edit rng, length)
    shapes: List<Shape> = if is_cut_out {
      [Shape { outline: opening, holes: rings }]
    } else {
      rings.map(outline => Shape { outline })
    }

    counts.push(uncovered(opening, shapes).size)
  }

  expect counts[1] < 10 * counts[0]
}

// On a grid, corners and sides often lie just where two strips meet.
test "nothing is lost or added where crowded scenery is swept in strips" (
  seed: u64,
  is_on_grid: Bool,
) {
  var rng = random.new(seed)
  rings = hedge(edit rng, 32).map(points => {
    points.map(point => vec2(point.x / 2.0, point.y)
      .map(x => if is_on_grid { x.round() } else { x }))
  })

  shapes =
    rings.chunks(rng.between(1, 3)).map(group => Shape { outline: group[0], holes: group[1..] })
  opening = ring([(2, 0), (16, 1), (13, 10), (0, 8)])
  points = List.filled_by(200, _ => vec2(18.0 * rng.float() - 1.0, 10.0 * rng.float()))
  check_points(points, opening, shapes)
}

test "nothing leaks through a fan of many shapes, however far they reach" {
  reach = each(20.0, 1e12)
  rim = List.filled_by(100, step => {
    angle = (3.6 * F64(step)).to_radians()
    vec2(angle.cos(), angle.sin()) * reach
  })

  fan = List.filled_by(100, step => Shape {
    outline: [vec2(3.3, 4.7), rim[step], rim[(step + 1) % 100]],
  })

  expect uncovered(box(0, 0, 10, 10), fan).is_empty()
}

test "many copies of a shape cover what one does" {
  expect open_area(List.filled(40, Shape { outline: ring([(0, 0), (10, 10), (0, 10)]) })) == 50.0
}

test "artwork doesn't show if it only touches the opening, or shares an edge with what hides it" {
  opening = box(0, 0, 10, 10)
  expect exposed(opening, [], [Shape { outline: box(10, 2, 20, 8) }]).is_empty()
  expect exposed(opening, [], [Shape { outline: box(-5, -5, 15, 15), holes: [opening] }]).is_empty()

  front = Shape { outline: ring([(-9, -1), (1, -1), (10, 20), (-9, 20)]) }
  expect exposed(opening, [front], [Shape { outline: ring([(1, -1), (7, 13), (0, 13)]) }])
    .is_empty()
}
