// Random shots, for the tests of several modules.
import math { tau }
import random { Rng }
import ./samples { Sample, guides_for }
import ./shot { Camera, Key, Layer, Polygon, Shot, Solid }
import ./tracer

// A value for `--every` that adds frames to shots as short as these.
pub type SmallInterval = Int where 1 <= it <= 4

// These are narrow enough that no turn below reaches the horizon.
const cameras: List<Camera> = [
  Camera { width: 24, height: 16, field_of_view: 50.0 },
  Camera { width: 15, height: 15, field_of_view: 38.0 },
  Camera { width: 9, height: 20, field_of_view: 24.0 },
]

// This uses everything that a shot can have.
pub fn random_shot(seed: u64) -> Shot {
  var rng = random.new(seed)
  var keys: List<Key> = [random_key(edit rng, rng.below(3), [0.5, 1.0])]
  for _ in 0..rng.below(4) {
    frame = keys[keys.size - 1].frame + rng.between(1, 4)
    keys.push(random_key(edit rng, frame, [0.0, 0.15, 0.5, 1.0]))
  }

  var scene = Shot {
    name: "Random",
    camera: cameras[rng.below(cameras.size)],
    keys,
    layers: [Layer { name: "wall", depth: 100.0 }],
    border: rng.below(4),
  }

  for name in ["trees", "sky"].first_items(rng.below(3)) {
    layer = Layer { name, depth: random_depth(edit rng, scene) }
    scene.layers.insert(rng.below(scene.layers.size + 1), layer)
  }

  for _ in 0..rng.below(7) { scene.solids.push(random_solid(edit rng, scene.layers)) }
  for name in ["arch", "lamp"].first_items(rng.below(3)) { add_cutout(edit rng, edit scene, name) }
  if rng.chance(0.5) { scene.brush = rng.between(2, 9) }
  scene
}

// Some share their depth, and so their solids, with another layer. Small solids come and go from
// the frame.
fn add_cutout(edit rng: Rng, edit scene: Shot, name: Str) {
  twin = scene.layers[rng.below(scene.layers.size)].depth
  depth = if rng.chance(0.2) { twin } else { random_depth(edit rng, scene) }
  scene.layers.insert(rng.below(scene.layers.size + 1), Layer { name, depth, cutout: true })
  for _ in 0..rng.between(1, 2) {
    radius = 25.0 + within(edit rng, 22.0)
    scene.solids.push(solid_at(edit rng, depth, radius))
  }
}

fn within(edit rng: Rng, limit: F64) -> F64 { (rng.float() * 2.0 - 1.0) * limit }

// Each value is given by one of the `chances`, so some keys hold, and some change only one thing.
fn random_key(edit rng: Rng, frame: Int, chances: [F64]) -> Key {
  chance = chances[rng.below(chances.size)]
  Key {
    frame,
    x: maybe(edit rng, chance, 30.0),
    y: maybe(edit rng, chance, 30.0),
    z: maybe(edit rng, chance, 30.0),
    zoom: maybe(edit rng, chance, 0.3).map(change => 1.3 + change),
    pan: maybe(edit rng, chance, 30.0),
    tilt: maybe(edit rng, chance, 30.0),
    roll: maybe(edit rng, chance, 270.0),
    ease: if rng.chance(0.5) { :smooth } else { :linear },
  }
}

fn maybe(edit rng: Rng, chance: F64, limit: F64) -> F64? {
  if rng.chance(chance) { within(edit rng, limit) } else { none }
}

// The camera may pass through the layer, but no frame is just short of it, which would make a
// canvas too large to check quickly.
fn random_depth(edit rng: Rng, scene: Shot) -> F64 {
  loop {
    depth = if rng.chance(0.3) { within(edit rng, 25.0) } else { 100.0 + within(edit rng, 70.0) }
    if tracer.eyes(scene).all(eye => not 0.0 < depth - eye.at.z < 8.0) { return depth }
  }
}

// Half of the solids are on a layer.
fn random_solid(edit rng: Rng, layers: [Layer]) -> Solid {
  on_layer = layers[rng.below(layers.size)].depth
  depth = if rng.chance(0.5) { on_layer } else { 50.0 + within(edit rng, 70.0) }
  radius = 50.0 + within(edit rng, 40.0)
  solid_at(edit rng, depth, radius)
}

// Holes may overlap each other, or reach outside their solid.
fn solid_at(edit rng: Rng, depth: F64, radius: F64) -> Solid {
  (x, y) = (within(edit rng, 40.0), within(edit rng, 40.0))
  var holes = List<Polygon>()
  for _ in 0..rng.below(3) {
    (across, down) = (within(edit rng, radius / 3.0), within(edit rng, radius / 3.0))
    holes.push(random_ring(edit rng, x + across, y + down, radius / 3.0))
  }

  Solid { depth, outline: random_ring(edit rng, x, y, radius), holes, sheer: rng.chance(0.2) }
}

// Most rings are dented, and those whose points are shuffled may run backward or cross themselves.
fn random_ring(edit rng: Rng, x: F64, y: F64, radius: F64) -> Polygon {
  count = rng.between(3, 7)
  var points = List<(shot.Coordinate, shot.Coordinate)>()
  for index in 0..count {
    angle = (F64(index) + rng.float()) * tau / F64(count)
    reach = radius * (0.7 + within(edit rng, 0.4))
    points.push((x + reach * angle.cos(), y + reach * angle.sin()))
  }

  if rng.chance(0.3) { rng.shuffle(edit points) }
  points
}

// The camera stays within a few numbers' widths of where it starts, which may put its corner on
// the shared cross. It may hold, or come back to the same place.
pub fn crowded_shot(seed: u64) -> Shot {
  var rng = random.new(seed), keys = List<Key>(), frame = [1, 100_000][rng.below(2)]
  var scene = Sample {}.shot()
  reach = [0.1, 3.0, 30.0][rng.below(3)]
  (x, y) = [(0.0, 0.0), (100.0, 50.0)][rng.below(2)]
  for _ in 0..rng.between(2, 12) {
    keys.push(Key {
      ..scene.keys[0],
      frame,
      x: x + nudge(edit rng, reach),
      y: y + nudge(edit rng, reach),
      z: nudge(edit rng, reach),
      roll: nudge(edit rng, reach),
    })

    frame += rng.between(1, 8)
  }

  scene.keys = keys
  scene.layers.push(Layer { name: "sky", depth: 101.0 })
  scene
}

fn nudge(edit rng: Rng, reach: F64) -> F64 {
  if rng.chance(0.5) { 0.0 } else { within(edit rng, reach) }
}

// A speck of a cut-out, in front of a garden that's seen through a hole of the same shape. Each is
// from a pixel to a screen across. The camera may pull back and wander, far from the origin.
pub fn speck_shot(seed: u64) -> Shot {
  var rng = random.new(seed), scene = Sample {}.shot()
  origin = [0.0, -1_234_500.0][rng.below(2)]
  (width, height) = (200.0.pow(rng.float()), 100.0.pow(rng.float()))
  (left, top) = (origin - 100.0 + rng.float() * (200.0 - width), -50.0 * rng.float())
  (right, bottom) = (left + width, top + height)
  shape: Polygon = if rng.chance(0.5) {
    [(left, top), (right, top), (right, bottom), (left, bottom)]
  } else {
    [(left, top), (right, top), (left, bottom)]
  }

  wall: Polygon = [(-1e7, -1e7), (1e7, -1e7), (0.0, 1e7)]
  scene.solids = [
    Solid { depth: 100.0, outline: wall, holes: [shape] },
    Solid { depth: 99.0, outline: shape, sheer: true },
  ]
  scene.layers = [
    Layer { name: "garden", depth: 100.1 },
    Layer { name: "speck", depth: 99.0, cutout: true },
  ]
  scene.border = [0, 2, 32, 500][rng.below(4)]
  scene.keys = [Key { ..scene.keys[0], x: origin }]
  for index in 1..=rng.below(4) {
    scene.keys.push(Key {
      ..scene.keys[0],
      frame: 12 * index,
      x: origin + 300.0 * (rng.float() - 0.5),
      y: 150.0 * (rng.float() - 0.5),
      z: if rng.chance(0.5) { 0.0 } else { -(3000.0.pow(rng.float())) },
    })
  }

  scene
}

// Returns the guides of one shot of each kind.
pub fn varied_guides(seed: u64, interval: SmallInterval?) -> List<Text> {
  [random_shot(seed), crowded_shot(seed), speck_shot(seed)].flat_map(
    scene => guides_for(scene, interval)
  )
}
