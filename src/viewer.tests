// Reads an SVG file as a viewer shows it, for the tests of several modules. It panics at anything
// that it doesn't know, such as a transform or an opacity, since that could change the picture.
import vectors { vec2 }
import ./plane { Point }

const known_tags: List<Text> = ["svg", "title", "g", "path", "circle", "text", "pattern", "rect"]
const known_attributes = """
  xmlns width height viewBox style id d x y cx cy r fill fill-rule stroke stroke-width
  stroke-dasharray stroke-linejoin paint-order font-family font-size font-weight text-anchor
  patternUnits patternTransform
  """

// `attributes` includes those of the enclosing elements, so a shape has its group's id by default.
pub data Element { tag: Text, attributes: Map<Text, Text>, text: Text = "" }

pub fn Element.get(self, name: Str) -> Text { @attributes.get(name) else panic("it has {name}") }
pub fn Element.number(self, name: Str) -> F64 { to_number(@get(name)) }
pub fn Element.point(self, x: Str, y: Str) -> Point { vec2(@number(x), @number(y)) }

pub fn to_number(word: Str) -> F64 {
  number = word.to_float() else panic("{word} is a number")
  expect number.is_finite()
  number
}

// Returns the elements in the order that they're drawn.
pub fn elements_of(svg: Str) -> List<Element> {
  defaults = Map<Text, Text>.of_pairs([
    ("id", ""),
    ("fill", "#000"),
    ("fill-rule", "nonzero"),
    ("stroke", "none"),
    ("text-anchor", "start"),
  ])
  var open: List<Element> = [Element { tag: "", attributes: defaults }], found = List<Element>()
  for piece in svg.split('<').list()[1..] {
    (inside, some(text)) = piece.cut('>') else panic("each tag ends")
    if inside.strip_prefix("/") is some(tag) {
      expect open.pop()?.tag == tag
      continue
    }

    (tag, rest) = inside.trim_suffix("/").cut(' ')
    if not known_tags.has(tag) { panic("the viewer doesn't know <{tag}>") }
    var attributes = open[open.size - 1].attributes
    for name, value in attributes_in(rest else "") { attributes[name] = value }
    element = Element { tag, attributes, text: text.trim() }
    found.push(element)
    if not inside.ends_with("/") { open.push(element) }
  }

  expect open.size == 1
  found
}

fn attributes_in(source: Str) -> Map<Text, Text> {
  var attributes = Map<Text, Text>()
  for pair in source.split('\'').list().chunks(2) {
    [before, value] = pair else continue
    name = before.trim().trim_suffix("=")
    if not known_attributes.words().has(name) { panic("the viewer doesn't know {name}") }
    if name == "style" { check_style(value) }
    expect not attributes.has(name)
    attributes[name] = value
  }

  attributes
}

// A style may only shrink the picture to a browser's window, which has to hold it both ways. Any
// other rule could override an attribute, such as the size that an importer goes by.
fn check_style(style: Str) {
  expect style.split(';').list().sorted() == ["max-height:100%", "max-width:100%"]
}

// Returns the points of each piece of a path. A closed piece ends with its first point again.
pub fn Element.lines(self) -> List<List<Point>> {
  var lines = List<List<Point>>(), steps = @get("d")
  for command in ["M", "L", "h", "v", "z"] { steps = steps.replace(command, ";{command}") }
  for step in steps.split(';').filter(step => not step.is_empty()) {
    numbers = step[1..].words().map(word => to_number(word))
    if step[0] == 'M' { lines.push([]) }
    edit line = lines[lines.size - 1]
    next = match (step[..1], numbers) {
      ("M" | "L", [x, y]) => vec2(x, y)
      ("h", [across]) => line[line.size - 1] + vec2(across, 0.0)
      ("v", [down]) => line[line.size - 1] + vec2(0.0, down)
      ("z", []) => line[0]
      else => panic("the viewer doesn't know the step {step}")
    }

    line.push(next)
  }

  lines
}

data Crossing { x: F64, winding: Int }

// A filled path, kept as the places where its edges cross the middle of each row of pixels.
type Filled { fill: Text, is_even_odd: Bool, rows: Map<Int, List<Crossing>> }

fn Filled.of(path: Element) -> Filled {
  var rows = Map<Int, List<Crossing>>()
  for line in path.lines() {
    for index, from in line {
      to = line[(index + 1) % line.size]
      for y in whole((min(from.y, to.y) - 0.5).ceil())..whole((max(from.y, to.y) - 0.5).ceil()) {
        x = from.x + (to.x - from.x) * (F64(y) + 0.5 - from.y) / (to.y - from.y)
        rows.get_or_insert(y, []).push(Crossing { x, winding: if to.y > from.y { 1 } else { -1 } })
      }
    }
  }

  Filled { fill: path.get("fill"), is_even_odd: path.get("fill-rule") == "evenodd", rows }
}

fn Filled.has(self, x: Int, y: Int) -> Bool {
  row = @rows.get(y) else return false
  winding = row.sum(crossing => if crossing.x < F64(x) + 0.5 { crossing.winding } else { 0 })
  if @is_even_odd { winding % 2 != 0 } else { winding != 0 }
}

pub fn whole(value: F64) -> Int { value.floor().to_int() else panic("it's near the origin") }

// The fills of some paths, laid one over another.
pub type Picture { layers: List<Filled> }

pub fn Picture.of(paths: [Element]) -> Picture {
  Picture { layers: paths.filter(path => path.get("fill") != "none").map(path => Filled.of(path)) }
}

// Returns the fill that shows in a pixel.
pub fn Picture.fill_at(self, x: Int, y: Int) -> Text {
  top = @layers.last_where(layer => layer.has(x, y)) else return "none"
  top.fill
}

// Returns the columns of a row at which the fill may differ from the one to the left.
pub fn Picture.edges_in(self, y: Int) -> Set<Int> {
  var edges = Set<Int>()
  for layer in @layers {
    if layer.rows.get(y) is some(row) { edges.extend(row.map(crossing => whole(crossing.x + 0.5))) }
  }

  edges
}

fn middle_row(shapes: Str) -> List<Text> {
  paths = elements_of("<svg fill='a'>{shapes}</svg>").filter(element => element.tag == "path")
  List.filled_by(4, x => Picture.of(paths).fill_at(x, 1))
}

test "a path is filled by its own rule, in its group's color, over those before it" {
  ring = "d='M0 0h3v3h-3zM1 1L2 1L2 2L1 2z'"
  expect middle_row("<path {ring}/>") == ["a", "a", "a", "none"]
  expect middle_row("<path fill-rule='evenodd' {ring}/>") == ["a", "none", "a", "none"]
  expect middle_row("<path {ring}/><g fill='b'><path d='M2 0h2v2h-2z'/></g>")
    == ["a", "a", "b", "b"]
}
