const valid = """
  \{"name": "Test", "camera": \{"width": 200, "height": 100, "field_of_view": 90},
   "keys": [\{"frame": 1}, \{"frame": 9, "x": 5, "zoom": 2, "ease": "smooth"}],
   "layers": [\{"name": "sky", "depth": 100}, \{"name": "hills", "depth": 50}],
   "solids": [\{"depth": 50, "outline": [[0, 0], [9, 0], [0, 9]]}]}
  """

// Returns why the valid shot is refused once `before` is replaced with `after`.
fn refusal(before: Str, after: Str) -> Text {
  _ = parse(valid.replace(before, after)) catch e { return "{e}" }
  "accepted"
}

test "a shot is read with its keys and layers" {
  shot = parse(valid)
  expect shot.keys.map(key => (key.frame, key.x, key.ease))
    == [(1, none, :linear), (9, 5.0, :smooth)]
  expect shot.layers[1] == Layer { name: "hills", depth: 50.0 }
}

test "a mistake is refused with its place" {
  expect refusal(`"zoom": 2`, `"zoom": 0`) == `"keys[1].zoom": must be 0.001 to 1000`
  expect refusal(`"x": 5`, `"x": 1e300`) == `"keys[1].x": must be within a billion of 0`
  expect refusal(`"x": 5`, `"x": "NaN"`) == `"keys[1].x": must be within a billion of 0`
  expect refusal(", [0, 9]", "") == `"solids[0].outline": needs at least three points`
  expect refusal(`"zoom"`, `"zom"`).contains("zom")
  expect refusal(`"frame": 9`, each(`"frame": 1`, `"frame": 0`))
    == `"keys": must be in rising order of frame`
}

test "each layer's name has to give it a file of its own" {
  expect refusal("hills", "Sky") == `"layers": must all have different names`
  expect refusal("hills", each("", "../sky", "a/b", ".hidden", `a\nb`, `a\\b`))
    == `"layers[1].name": must be usable as the name of a file`
  expect refusal("hills", "Côte & <dunes>") == "accepted"
}

test "each number may be at either end of its range, and no further" {
  (before, name, low, high, step) = each(
    (`"x": 5`, each("x", "y", "z"), -1e9, 1e9, 1.0),
    (`"x": 5`, each("pan", "tilt", "roll"), -1e6, 1e6, 1.0),
    (`"depth": 100`, "depth", -1e9, 1e9, 1.0),
    (`"zoom": 2`, "zoom", 0.001, 1000.0, 1e-6),
    (`"field_of_view": 90`, "field_of_view", 0.1, 179.0, 1e-6),
    (`"width": 200`, "width", 1.0, 100_000.0, 1.0),
    (`"height": 100`, "height", 1.0, 100_000.0, 1.0),
  )
  for value in [low, high] { expect refusal(before, "\"{name}\": {value}") == "accepted" }
  for value in [low - step, high + step] {
    expect refusal(before, "\"{name}\": {value}").contains(name)
  }
}

test "frames, borders and names have their limits too" {
  expect refusal(`"frame": 1`, `"frame": 0`) == "accepted"
  expect refusal(`"frame": 1`, `"frame": -1`).contains("keys[0].frame")
  expect refusal(`"frame": 9`, `"frame": 999999`) == "accepted"
  expect refusal(`"frame": 9`, `"frame": 1000000`).contains("keys[1].frame")
  expect refusal(`"keys"`, "\"border\": {each(0, 100_000)}, \"keys\"") == "accepted"
  expect refusal(`"keys"`, "\"border\": {each(-1, 100_001)}, \"keys\"").contains("border")
  expect refusal("hills", "h".repeat(200)) == "accepted"
  expect refusal("hills", "h".repeat(201)).contains("layers[1].name")
}

test "a shot needs a key and a layer" {
  expect refusal(`{"frame": 1}, {"frame": 9, "x": 5, "zoom": 2, "ease": "smooth"}`, "")
    == `"keys": needs at least one key`
  expect refusal(`{"name": "sky", "depth": 100}, {"name": "hills", "depth": 50}`, "")
    == `"layers": needs at least one layer`
}

test "a cut-out needs a solid at exactly its depth, and the first without one is named" {
  hills = valid.replace(`"depth": 50}`, `"depth": 50, "cutout": true}`)
  expect parse(hills).layers.map(layer => layer.cutout) == [false, true]
  expect parse(hills.replace(`"outline"`, `"sheer": true, "outline"`)).solids[0].sheer

  missed = hills.replace(`{"depth": 50,`, `{"depth": 50.0000001,`)
  expect parse(missed) fails EmptyCutout { layer: "hills" }
  both = missed.replace(`"depth": 100}`, `"depth": 100, "cutout": true}`)
  expect parse(both) fails EmptyCutout { layer: "sky" }
}

test "the brush is a whole number from 1 to 1000, and is 1 if it's left out" {
  expect parse(valid).brush == 1
  for brush in [1, 37, 1000] {
    expect parse(valid.replace(`"keys"`, "\"brush\": {brush}, \"keys\"")).brush == brush
  }

  for brush in ["0", "-1", "1001", "2.5", "1e30", "99999999999999999999"] {
    expect refusal(`"keys"`, "\"brush\": {brush}, \"keys\"").starts_with(`"brush": `)
  }
}
