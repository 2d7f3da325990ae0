// Warns of each solid that no painter is told to paint, or that several are. It may be meant, as
// for a prop that's made elsewhere, so the shot isn't refused.
import ./shot { Layer, Shot }

// A solid that isn't on exactly one layer. `index` is its place among the shot's solids.
pub data Warning { index: Int, name: Text, depth: F64, layers: List<Layer> }

pub fn of(scene: Shot) -> List<Warning> {
  var found = List<Warning>()
  for index, solid in scene.solids {
    layers = scene.layers.filter(layer => layer.depth == solid.depth)
    if layers.size != 1 {
      found.push(Warning { index, name: solid.name, depth: solid.depth, layers })
    }
  }

  found
}

pub fn Warning.message(self) -> Text {
  name = if @name.is_empty() { "" } else { " \"{@name}\"" }
  solid = "solids[{@index}]{name} at depth {@depth.without_exponent()}"
  if @layers.is_empty() {
    return "{solid} is on no layer, so nobody is told to paint it"
  }

  "{solid} is on more than one layer: {@layers.map(layer => "\"{layer.name}\"").join(", ")}"
}
