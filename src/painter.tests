// Reads a guide as its painter does, for the tests of several modules. It goes by the color that
// shows in each pixel and by what the legend says of that color, and never by a zone's id.
import vectors { vec2 }
import ./plane { Bounds, Point }
import ./viewer { Element, Picture, elements_of, to_number }

// A guide rounds its numbers, so what's read from it may be off by this many pixels.
pub const heading_slack = 0.01  // This is for the canvas's place on the stage.
pub const drawing_slack = 0.02  // This is for the positions of the marks.
pub const total_slack = heading_slack + drawing_slack  // This is for a mark's place on the stage.

pub fn is_near(a: Point, b: Point, slack: F64) -> Bool { (a - b).length() <= slack }

pub const ink = "#22303c"

pub table Mark | meaning: Str                  | letter: Str {
  paint        | "Paint"                       | "p"
  opaque       | "Paint opaque: solid shape"   | "O"
  border       | "Safety border: paint too"    | "b"
  skip         | "Skip: hidden in every frame" | "/"
  blank        | "Leave clear"                 | "."
}

pub data Guide {
  elements: List<Element>,
  heading: List<Text>,
  paper: Bounds,
  origin: Point,  // This is the stage point at the canvas's top left.
  scale: F64,
  legend: Map<Text, Mark>,  // These are found by their fill.
  picture: Picture,
}

// Returns none if the guide says that there's nothing to paint.
pub fn Guide.of(svg: Str) -> Guide? {
  elements = elements_of(svg)
  if elements.any(element => element.text.starts_with("Nothing to paint")) { return none }

  heading = parts_of(elements, "heading", "text").map(line => line.text)
  [_, _, _, _, _, "x", x, "y", y, scale, "px", ..] = heading[3].words().list() else {
    panic("the heading places the canvas")
  }

  // The frames' numbers and the legend's swatches are only labels. Any other fill marks pixels.
  expect elements.all(element => element.tag != "circle" or element.get("fill") == "none")
  expect elements.all(element => element.tag != "rect" or element.get("id") == "hatch")
  paths = elements.filter(element => {
    element.tag == "path" and element.get("id") is not "numbers" | "legend"
  })

  Guide {
    elements,
    heading,
    paper: paper_of(elements[0]),
    origin: vec2(to_number(x.trim_suffix(",")), to_number(y.trim_suffix("."))),
    scale: to_number(scale),
    legend: legend_in(elements),
    picture: Picture.of(paths),
  }
}

// Reads the guide of a layer that has to be seen.
pub fn Guide.of_seen(svg: Str) -> Guide { Guide.of(svg) else panic("the layer is seen") }

fn parts_of(elements: [Element], id: Str, tag: Str) -> List<Element> {
  elements.filter(element => element.get("id") == id and element.tag == tag)
}

pub fn Guide.parts(self, id: Str, tag: Str) -> List<Element> { parts_of(@elements, id, tag) }

// A paint program has to open the file with one of its pixels on each of the canvas's.
fn paper_of(svg: Element) -> Bounds {
  numbers = svg.get("viewBox").words().map(word => to_number(word))
  [left, top, width, height] = numbers else panic("a view box has four numbers")
  expect numbers.all(number => number == number.round())
  expect svg.point("width", "height") == vec2(width, height)
  Bounds { low: vec2(left, top), high: vec2(left + width, top + height) }
}

// Each mark needs a fill of its own, and its words have to be just to the right of its swatch.
fn legend_in(elements: [Element]) -> Map<Text, Mark> {
  swatches = parts_of(elements, "legend", "path")
  var legend = Map<Text, Mark>.of_pairs([("#fff", Mark.blank)])
  for words in parts_of(elements, "legend", "text") {
    mark = Mark.all.first_where(mark => mark.meaning == words.text) else continue
    swatch = swatches
        .filter(swatch => box_of(swatch).high.x < words.number("x"))
        .max_by(swatch => box_of(swatch).high.x)
      else panic("the words have a swatch")
    expect box_of(swatch).low.y < words.number("y") < box_of(swatch).high.y
    legend[swatch.get("fill")] = mark
  }

  expect legend.size == Mark.all.size
  legend
}

pub fn box_of(path: Element) -> Bounds { Bounds.around(path.lines().flat_map(line => line)) }

pub fn is_stroked(shape: Element) -> Bool {
  shape.get("stroke") is not "none" | "#fff" and shape.number("stroke-width") > 0.0
}

// Returns the point where the two arms of a cross meet.
pub fn center_of(arms: [List<Point>]) -> Point {
  [[left, right], [top, bottom]] = arms else panic("a cross has two arms")
  expect left.x < right.x and top.y < bottom.y
  expect is_near((left + right) / 2.0, (top + bottom) / 2.0, total_slack)
  (left + right) / 2.0
}

// Returns how far a point is from a line of one or more points.
pub fn distance(point: Point, line: [Point]) -> F64 {
  var least = (point - line[0]).length()
  for index in 1..line.size {
    side = line[index] - line[index - 1]
    if side == Point.zero() { continue }

    share = ((point - line[index - 1]).dot(side) / side.dot(side)).clamp(0.0, 1.0)
    least = min(least, (point - line[index - 1] - side * share).length())
  }

  least
}

// Returns the box that some words take up, in a typical font.
pub fn box_of_words(words: Element) -> Bounds {
  size = words.number("font-size")
  width = 0.6 * size * F64(words.text.char_count())
  left = words.number("x") - if words.get("text-anchor") == "middle" { width / 2.0 } else { 0.0 }
  Bounds { low: vec2(left, words.number("y") - size), high: vec2(left + width, words.number("y")) }
}

pub fn Guide.canvas(self) -> Bounds { box_of(@parts("canvas", "path")[0]) }

// Marks are usually sized by this, which is a third of the legend's swatch.
pub fn Guide.unit(self) -> F64 { box_of(@parts("legend", "path")[0]).size().x / 3.0 }

// Whether its marks may have to make way for its area to paint. The unit is only known roughly.
pub fn Guide.is_small(self) -> Bool {
  box_of(@parts("paint", "path")[0]).area() < (41.0 * @unit()).powi(2)
}

pub fn Guide.to_pixels(self, point: Point) -> Point { (point - @origin) * @scale }
pub fn Guide.to_stage(self, pixel: Point) -> Point { pixel / @scale + @origin }

// Whatever is drawn off the paper doesn't show.
pub fn Guide.mark_at(self, x: Int, y: Int) -> Mark {
  if not (@paper.low.x <= F64(x) < @paper.high.x and @paper.low.y <= F64(y) < @paper.high.y) {
    return :blank
  }

  @legend.get(@picture.fill_at(x, y)) else panic("the legend explains each fill")
}

// Returns the marks from `low` up to `high`, as a line of letters for each row.
pub fn Guide.letters(self, low: (Int, Int), high: (Int, Int)) -> List<Text> {
  List.filled_by(high.1 - low.1, row => {
    List.filled_by(high.0 - low.0, column => @mark_at(low.0 + column, low.1 + row).letter).join("")
  })
}
