// Warns of each solid that no painter is told to paint, or that several are. It may be meant, as
// for a prop that's made elsewhere, so the shot isn't refused.
import ./shot { Layer, Shot }

// A solid that isn't on exactly one layer. `index` is its place among the shot's solids.
pub data Warning { index: Int, name: Text, depth: F64, layers: List<Layer> }

spec fn is_stray(scene: Shot, index: Int) -> Bool {
  0 <= index < scene.solids.size
    and scene.layers.count(layer => layer.depth == scene.solids[index].depth) != 1
}

pub fn of(scene: Shot) -> List<Warning> {
  // There's a warning for every solid that isn't on exactly one layer, and for no other.
  claim every index: Int {
    is_stray(scene, index) == result.any(warning => warning.index == index)
  }

  // They come in the shot's order, so no solid has two.
  claim every at in 1..result.size { result[at - 1].index < result[at].index }

  var found = List<Warning>()
  for index, solid in scene.solids {
    invariant every other: Int {
      (other < index and is_stray(scene, other)) == found.any(warning => warning.index == other)
    }

    layers = scene.layers.filter(layer => layer.depth == solid.depth)
    if layers.size != 1 {
      found.push(Warning { index, name: solid.name, depth: solid.depth, layers })
    }
  }

  found
}

pub fn Warning.message(self) -> Text {
  name = if @name.is_empty() { "" } else { " \"{@name}\"" }
  solid = "solids[{@index}]{name} at depth {@depth.without_exponent()}"
  if @layers.is_empty() {
    return "{solid} is on no layer, so nobody is told to paint it"
  }

  "{solid} is on more than one layer: {@layers.map(layer => "\"{layer.name}\"").join(", ")}"
}
