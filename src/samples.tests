// Shots and guides for the tests of several modules.
import ./camera
import ./frames
import ./guide
import ./plan
import ./shared_cross
import ./shot { Layer, Shot }
import ./sight

pub const still = `{"frame": 1}`
pub const cutout_wall = `{"name": "wall", "depth": 100, "cutout": true}`
pub const full_size = `{"width": 1920, "height": 1080, "field_of_view": 50}`

// A shot as a test writes it, with its larger parts in JSON. By default, the camera is
// at the origin, where one stage unit of the wall fills each pixel of the screen.
pub data Sample {
  name: Text = "Test",
  camera: Text = `{"width": 200, "height": 100, "field_of_view": 90}`,
  keys: Text = still,
  layers: Text = `{"name": "wall", "depth": 100}`,
  solids: List<Text> = [],
  border: Int? = none,
  brush: Int? = none,
}

pub fn Sample.json(self) -> Text {
  border = @border.map(width => ", \"border\": {width}") else ""
  brush = @brush.map(width => ", \"brush\": {width}") else ""
  """
    \{"name": "{@name}", "camera": {@camera},
     "keys": [{@keys}], "layers": [{@layers}], "solids": [{@solids.join(", ")}]{border}{brush}}
    """
}

pub fn Sample.shot(self) -> Shot { shot.parse(@json()) }

// Returns the JSON for a rectangular solid.
pub fn board(depth: Int, left: Int, top: Int, right: Int, bottom: Int) -> Text {
  """
    \{"depth": {depth},
     "outline": [[{left}, {top}], [{right}, {top}], [{right}, {bottom}], [{left}, {bottom}]]}
    """
}

// Returns the JSON for a tall solid that reaches from `left` to `right`.
pub fn pillar(depth: Int, left: Int, right: Int) -> Text { board(depth, left, -999, right, 999) }

// These return the JSON for the same solid, with one more field.
pub fn sheer(solid: Str) -> Text { solid.replace(`"depth"`, `"sheer": true, "depth"`) }

pub fn named(name: Str, solid: Str) -> Text {
  solid.replace(`"depth"`, "\"name\": \"{name}\", \"depth\"")
}

pub const long_pan = Sample {
  name: "Long pan",
  camera: full_size,
  keys: `{"frame": 1}, {"frame": 240, "x": 6000}`,
  layers: """
    \{"name": "sky", "depth": 8000}, \{"name": "bg", "depth": 1000}, \{"name": "fg", "depth": 300}
    """,
}

// These canvases have x from 9856 to 16144 in common, and y from 647 to 813.
pub const long_pan_further_on = Sample {
  ..long_pan,
  keys: `{"frame": 1, "x": 10000, "y": 730}, {"frame": 240, "x": 16000}`,
}

// These canvases have no area in common.
pub const looking_aside = Sample {
  name: "Looking aside",
  camera: `{"width": 64, "height": 36, "field_of_view": 30}`,
  keys: `{"frame": 1, "pan": 40}`,
  layers: `{"name": "sky", "depth": 8000}, {"name": "fg", "depth": 300}`,
  border: 2,
}

pub const porch = Sample {
  layers: `{"name": "garden", "depth": 1000}, {"name": "porch", "depth": 500}`,
  solids: [named("Pillar", board(500, -100, -400, 100, 400))],
  border: 2,
}

pub const porch_summary = """
  layer   depth     canvas  closest frame  pixels to paint  pixels to skip
  garden   1000  204 x 104              1           17,472           3,600
  porch     500  204 x 104              1           21,216               0

  """

// The pillar's depth misses the porch's by 1.
pub const mistyped = Sample { ..porch, solids: [named("Pillar", board(499, -100, -400, 100, 400))] }

// Returns a shot whose fence is made of these solids, behind the porch's pillar.
pub fn fence(solids: [Text]) -> Sample {
  Sample {
    layers: `{"name": "fence", "depth": 1000, "cutout": true}, {"name": "porch", "depth": 500, "cutout": true}`,
    solids: [board(500, -100, -400, 100, 400)] + solids,
    border: 2,
  }
}

// The camera pulls far back from a small cut-out.
pub const bird = Sample {
  camera: full_size,
  keys: `{"frame": 1}, {"frame": 48, "z": -9000}`,
  layers: `{"name": "sky", "depth": 5000}, {"name": "bird", "depth": 500, "cutout": true}`,
  solids: [`{"depth": 500, "outline": [[-100, -60], [-90, -55], [-80, -60], [-90, -50]]}`],
}

// Returns each layer's guide.
pub fn guides_for(scene: Shot, interval: frames.Interval? = none) -> List<Text> {
  views = camera.views(scene)
  fields = frames.choose(views, interval)
  plans = plan.for_layers(scene, views)
  common = shared_cross.choose(plans)
  plans.map(job => guide.draw(scene, views, fields, common, job))
}

// Returns the guide for the shot's first layer.
pub fn guide_for(scene: Shot) -> Text { guides_for(scene)[0] }

// Returns the path data of the element that has this id.
pub fn path_in(svg: Str, id: Str) -> Text {
  (_, some(element)) = svg.cut_text("id='{id}'") else panic("the guide has the element")
  (_, some(steps)) = element.cut_text(" d='") else panic("the element is a path")
  steps.cut('\'').0
}

pub fn closest_frame(scene: Shot, layer: Layer) -> Int {
  found = sight.look(camera.views(scene), scene.solids, layer, scene.border)
  found?.closest_frame else panic("the layer is seen")
}
