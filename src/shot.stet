// A shot as the layout artist writes it, in JSON. On the stage, x runs right, y runs down, and z
// (or depth) runs away from the camera. Angles are in degrees.
import json { Json }
import unicode
import vectors { vec2 }
import ./plane { Point }

// These ranges keep the arithmetic finite, and far finer than a pixel.
pub type Coordinate = F64 where -1e9 <= it <= 1e9, "must be within a billion of 0"
pub type Angle = F64 where -1e6 <= it <= 1e6, "must be within a million degrees of 0"
pub type Zoom = F64 where 0.001 <= it <= 1000.0, "must be 0.001 to 1000"
pub type FieldOfView = F64 where 0.1 <= it <= 179.0, "must be 0.1 to 179 degrees"
pub type FrameNumber = Int where 0 <= it <= 999_999
pub type ScreenSide = Int where 1 <= it <= 100_000
pub type Border = Int where 0 <= it <= 100_000
pub type Brush = Int where 1 <= it <= 1000

pub type Title = Text where is_printable(it), "must be printable text on one line"
pub type LayerName = Text where is_file_name(it), "must be usable as the name of a file"

pub data Shot {
  name: Title,
  camera: Camera,
  keys: Keys,
  layers: Layers,
  solids: List<Solid> = [],
  border: Border = 32,  // This is in the pixels of each canvas.
  brush: Brush = 1,     // So is this. A gap that's narrower is painted through.
}

// The field of view is measured across the width of the screen, at a zoom of 1.
pub data Camera { width: ScreenSide, height: ScreenSide, field_of_view: FieldOfView }

// Where the camera is in one frame. A value that's left out stays as it was at the key before.
pub data Key {
  frame: FrameNumber,
  x: Coordinate?,
  y: Coordinate?,
  z: Coordinate?,
  zoom: Zoom?,
  pan: Angle?,
  tilt: Angle?,
  roll: Angle?,
  ease: Ease = :linear,  // This shapes the move that arrives at the key.
}

pub type Ease = linear | smooth

pub type Keys = List<Key>
  where it.size > 0, "needs at least one key",
    every i in 1..it.size { it[i - 1].frame < it[i].frame }, "must be in rising order of frame"

// An ordinary layer is an endless painting. A cut-out's artwork is just the solids at its depth,
// and the rest of it is air.
pub data Layer { name: LayerName, depth: Coordinate, cutout: Bool = false }

pub type Layers = List<Layer>
  where it.size > 0, "needs at least one layer",
    have_distinct_names(it), "must all have different names"

// A flat shape, which hides whatever is deeper, except through its holes.
pub data Solid {
  name: Title = "",
  depth: Coordinate,
  outline: Polygon,
  holes: List<Polygon> = [],
  sheer: Bool = false,  // A sheer solid is artwork, but hides nothing and isn't opaque.
}

pub type Polygon = List<(Coordinate, Coordinate)> where it.size >= 3, "needs at least three points"

pub fn points_of(polygon: Polygon) -> List<Point> { polygon.map(((x, y)) => vec2(F64(x), F64(y))) }

pub Shot is Json

pub data EmptyCutout { layer: Text }

pub fn EmptyCutout.message(self) -> Text {
  "layer \"{@layer}\" is a cut-out, but no solid is at its depth"
}

pub fn parse(source: [u8]) -> Shot {
  // Every cut-out has some artwork.
  claim if succeeds {
    every layer in result.layers {
      if layer.cutout {
        any solid in result.solids { solid.depth == layer.depth }
      }
    }
  }

  // A misspelled field is refused, since ignoring it would silently change the camera's move.
  scene = json.decode_strict<Shot>(source)
  if first_empty_cutout(scene) is some(layer) { fail EmptyCutout { layer: layer.name } }
  scene
}

fn first_empty_cutout(scene: Shot) -> Layer? {
  scene.layers.first_where(layer => {
    layer.cutout and not scene.solids.any(solid => solid.depth == layer.depth)
  })
}

fn is_printable(text: Str) -> Bool { not text.chars.any(char => char.is_unsafe_to_print()) }

fn is_file_name(name: Str) -> Bool {
  1 <= name.size <= 200
    and is_printable(name)
    and not name.starts_with(".")
    and not name.has('/')
    and not name.has('\\')
}

// On many disks "Sky" and "sky" are one file, so one layer's guide would replace the other's.
fn have_distinct_names(layers: [Layer]) -> Bool {
  Set.of(layers.map(layer => unicode.name_key(layer.name))).size == layers.size
}
