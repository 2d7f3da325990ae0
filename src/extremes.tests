// Runs shots whose numbers are at the ends of their ranges, from the JSON through to the guide.
import random { Rng }
import ./camera
import ./frames
import ./guide
import ./plan
import ./shared_cross
import ./sheet
import ./shot

fn pick(edit rng: Rng, choices: [F64]) -> F64 { choices[rng.below(choices.size)] }

fn place(edit rng: Rng) -> F64 {
  pick(edit rng, [0.0, 0.0, 1e-300, 2e-6, 1.0, -1.0, 1e9, -1e9])
}

fn angle(edit rng: Rng) -> F64 {
  pick(edit rng, [0.0, 0.0, 0.0, 1e-9, 30.0, -89.9, 999_720.0])
}

fn extreme_key(edit rng: Rng, frame: Int) -> Text {
  """
    \{"frame": {frame}, "x": {place(edit rng)}, "y": {place(edit rng)}, "z": {place(edit rng)},
     "zoom": {pick(edit rng, [0.001, 1.0, 1000.0])},
     "pan": {angle(edit rng)}, "tilt": {angle(edit rng)}, "roll": {angle(edit rng)}}
    """
}

fn extreme_ring(edit rng: Rng) -> Text {
  "[{List.filled_by(4, _ => "[{place(edit rng)}, {place(edit rng)}]").join(", ")}]"
}

fn extreme_shot(seed: u64) -> Text {
  var rng = random.new(seed), keys = List<Text>(), solids = List<Text>()
  for index in 0..=rng.below(2) { keys.push(extreme_key(edit rng, index * 2)) }
  for _ in 0..rng.below(3) {
    outline = extreme_ring(edit rng)
    holes = List.filled_by(rng.below(2), _ => extreme_ring(edit rng)).join(", ")
    solids.push("\{\"depth\": {place(edit rng)}, \"outline\": {outline}, \"holes\": [{holes}]}")
  }

  """
    \{"name": "", "border": {rng.below(3)}, "keys": [{keys.join(", ")}],
     "camera": \{"width": {1 + rng.below(4)}, "height": {1 + rng.below(4)},
                "field_of_view": {pick(edit rng, [0.1, 50.0, 179.0])}},
     "layers": [\{"name": "wall", "depth": {place(edit rng)}}], "solids": [{solids.join(", ")}],
     "brush": {pick(edit rng, [1.0, 1.0, 2.0, 1000.0])}}
    """
}

test "an extreme shot is refused, or else gets a sound guide" (seed: u64) {
  set_time_limit(120s)
  scene = shot.parse(extreme_shot(seed))
  views = camera.views(scene) catch _ { return }
  plans = plan.for_layers(scene, views) catch _ { return }
  svg = guide.draw(scene, views, frames.choose(views, 1), none, plans[0])
  expect not svg.contains("NaN") and not svg.lower_ascii().contains("inf")

  // With nothing in the way, a layer that's ahead needs at least a screenful of pixels.
  if scene.solids.is_empty() and views.any(view => view.faces(scene.layers[0].depth)) {
    painting = plans[0].painting else panic("the layer is seen")
    expect painting.areas.paint.area() >= scene.camera.width * scene.camera.height
  }
}

test "a barely rolled frame far from the origin has a sliver that rounds flat" {
  scene = shot.parse("""
    \{"name": "", "camera": \{"width": 4, "height": 1, "field_of_view": 0.1},
     "keys": [\{"frame": 0, "x": 1e9, "y": -1e9, "z": 2e-6, "pan": 1e-9, "tilt": -89.9, "roll": 1e-9}],
     "layers": [\{"name": "wall", "depth": 1}]}
    """)
  expect plan.for_layers(scene, camera.views(scene))[0].painting is not none
}

test "an extreme shot's shared cross is on every canvas" (seed: u64) {
  set_time_limit(120s)
  var rng = random.new(seed), scene = shot.parse(extreme_shot(seed))
  scene.layers.push(shot.Layer { name: "other", depth: pick(edit rng, [4e-6, 2.0, 1e9]) })
  views = camera.views(scene) catch _ { return }
  plans = plan.for_layers(scene, views) catch _ { return }
  common = shared_cross.choose(plans) else return
  for job in plans {
    painting = job.painting else panic("both layers are seen")
    page = sheet.Sheet.of(painting)
    expect page.canvas.grown(0.005).has(page.grid.to_pixels(common.position))
    svg = guide.draw(scene, views, frames.choose(views, 1), common, job)
    expect not svg.contains("NaN") and not svg.lower_ascii().contains("inf")
  }
}

test "an extreme cut-out is refused, or else gets a sound guide" (seed: u64) {
  set_time_limit(120s)
  var scene = shot.parse(extreme_shot(seed))
  for index, solid in scene.solids {
    scene.layers.push(shot.Layer { name: "{index}", depth: solid.depth, cutout: true })
  }

  views = camera.views(scene) catch _ { return }
  plans = plan.for_layers(scene, views) catch _ { return }
  for job in plans {
    svg = guide.draw(scene, views, frames.choose(views, 1), shared_cross.choose(plans), job)
    expect not svg.contains("NaN") and not svg.lower_ascii().contains("inf")
  }
}
