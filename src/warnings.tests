import ./samples { Sample, pillar }

fn messages(layer_depths: [F64], solid_depths: [F64]) -> List<Text> {
  scene = Sample { solids: [pillar(0, 0, 9)] }.shot()
  layers = List.filled_by(layer_depths.size, at => Layer { name: "{at}", depth: layer_depths[at] })
  solids = solid_depths.map(depth => shot.Solid { ..scene.solids[0], depth })
  of(Shot { ..scene, layers, solids }).map(warning => warning.message())
}

test "solids and layers come in the shot's order" {
  expect messages([5.0, 9.0, 5.0, 5.0], [7.0, 9.0, 5.0, 7.0]) == [
    "solids[0] at depth 7 is on no layer, so nobody is told to paint it",
    `solids[2] at depth 5 is on more than one layer: "0", "2", "3"`,
    "solids[3] at depth 7 is on no layer, so nobody is told to paint it",
  ]
}

test "two layers at one depth need no warning, unless a solid is there" {
  expect messages([5.0, 5.0, 9.0], [9.0]).is_empty() and messages([5.0, 5.0], []).is_empty()
}

test "depths have to be equal, and are written as in the table" {
  expect messages([0.0, 500.0], [-0.0, 1e-7, 500.0000000001]) == [
    "solids[1] at depth 0.0000001 is on no layer, so nobody is told to paint it",
    "solids[2] at depth 500.0000000001 is on no layer, so nobody is told to paint it",
  ]
}
