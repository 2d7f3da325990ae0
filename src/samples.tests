// Shots and guides for the tests of several modules.
import ./camera
import ./frames
import ./guide
import ./plan
import ./shared_cross
import ./shot { Shot }

// Returns a shot with these keys. Its camera starts at the origin, where the layer at a depth of
// 100 has one stage unit to each pixel of a 200 by 100 screen.
pub fn with_keys(keys: Str, solids: Str = "") -> Shot {
  shot.parse("""
    \{"name": "Test", "camera": \{"width": 200, "height": 100, "field_of_view": 90},
     "keys": [{keys}], "layers": [\{"name": "wall", "depth": 100}], "solids": [{solids}]}
    """)
}

// Returns the same shot, with its layer as a cut-out.
pub fn cutout_with_keys(keys: Str, solids: Str) -> Shot {
  var scene = with_keys(keys, solids)
  scene.layers = [shot.Layer { ..scene.layers[0], cutout: true }]
  scene
}

// Returns the JSON for a tall solid that reaches from `left` to `right`.
pub fn pillar(depth: Int, left: Int, right: Int) -> Text {
  """
    \{"depth": {depth}, "outline": [[{left}, -999], [{right}, -999], [{right}, 999], [{left}, 999]]}
    """
}

// Returns the JSON for the same solid, made sheer.
pub fn sheer(solid: Str) -> Text { solid.replace(`"depth"`, `"sheer": true, "depth"`) }

pub const long_pan = """
  \{"name": "Long pan", "camera": \{"width": 1920, "height": 1080, "field_of_view": 50},
   "keys": [\{"frame": 1}, \{"frame": 240, "x": 6000}],
   "layers": [\{"name": "sky", "depth": 8000}, \{"name": "bg", "depth": 1000},
              \{"name": "fg", "depth": 300}]}
  """

// These canvases have x from 9856 to 16144 in common, and y from 647 to 813.
pub const long_pan_further_on =
  long_pan.replace(`"frame": 1}`, `"frame": 1, "x": 10000, "y": 730}`).replace("6000", "16000")

// These canvases have no area in common.
pub const looking_aside = """
  \{"name": "Looking aside", "camera": \{"width": 64, "height": 36, "field_of_view": 30},
   "keys": [\{"frame": 1, "pan": 40}], "border": 2,
   "layers": [\{"name": "sky", "depth": 8000}, \{"name": "fg", "depth": 300}]}
  """

// Returns each layer's guide.
pub fn guides_for(scene: Shot, interval: frames.Interval? = none) -> List<Text> {
  views = camera.views(scene)
  fields = frames.choose(views, interval)
  plans = plan.for_layers(scene, views)
  common = shared_cross.choose(plans)
  plans.map(job => guide.draw(scene, views, fields, common, job))
}

// Returns the guide for the shot's first layer.
pub fn guide_for(scene: Shot) -> Text { guides_for(scene)[0] }

// Returns the path data of the element that has this id.
pub fn path_in(svg: Str, id: Str) -> Text {
  (_, some(element)) = svg.cut_text("id='{id}'") else panic("the guide has the element")
  (_, some(steps)) = element.cut_text(" d='") else panic("the element is a path")
  steps.cut('\'').0
}
