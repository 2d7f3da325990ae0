import json
import server/scenarios { CommandResult, run_command, write_file }
import ./command { run_shot, with_tool }
import ./random_shots { random_shot }
import ./samples { Sample, board, mistyped, named, pillar, porch, porch_summary }

fn messages(layer_depths: [F64], solid_depths: [F64]) -> List<Text> {
  scene = Sample { solids: [pillar(0, 0, 9)] }.shot()
  layers = List.filled_by(layer_depths.size, at => Layer { name: "{at}", depth: layer_depths[at] })
  solids = solid_depths.map(depth => shot.Solid { ..scene.solids[0], depth })
  of(Shot { ..scene, layers, solids }).map(warning => warning.message())
}

test "solids and layers come in the shot's order" {
  expect messages([5.0, 9.0, 5.0, 5.0], [7.0, 9.0, 5.0, 7.0]) == [
    "solids[0] at depth 7 is on no layer, so nobody is told to paint it",
    `solids[2] at depth 5 is on more than one layer: "0", "2", "3"`,
    "solids[3] at depth 7 is on no layer, so nobody is told to paint it",
  ]
}

test "two layers at one depth need no warning, unless a solid is there" {
  expect messages([5.0, 5.0, 9.0], [9.0]).is_empty() and messages([5.0, 5.0], []).is_empty()
}

test "depths have to be equal, and are written as in the table" {
  expect messages([0.0, 500.0], [-0.0, 1e-7, 500.0000000001]) == [
    "solids[1] at depth 0.0000001 is on no layer, so nobody is told to paint it",
    "solids[2] at depth 500.0000000001 is on no layer, so nobody is told to paint it",
  ]
}

test "a solid on no layer gets a warning, with or without --out" with scenarios {
  with_tool(() => {
    expect run_shot(porch) == CommandResult { stdout: porch_summary }
    expect run_shot(mistyped, each("", "--out guides")) == CommandResult {
      stdout: """
        layer   depth     canvas  closest frame  pixels to paint  pixels to skip
        garden   1000  204 x 104              1           17,472           3,600
        porch     500  204 x 104              1           17,472           3,600

        """,
      stderr: `field-guides: warning: solids[0] "Pillar" at depth 499 is on no layer, `
        + "so nobody is told to paint it\n",
    }
  })
}

test "a solid on two layers gets a warning, without a name that's empty or missing" with scenarios {
  solid = board(500, -100, -400, 100, 400)
  sample = Sample {
    ..porch,
    layers: porch.layers + `, {"name": "vines", "depth": 500}`,
    solids: [each(solid, named("", solid))],
  }

  with_tool(() => {
    expect run_shot(sample, "") == CommandResult {
      stdout: porch_summary
        + "vines     500  204 x 104              1           21,216               0\n",
      stderr: "field-guides: warning: solids[0] at depth 500 is on more than one layer: "
        + "\"porch\", \"vines\"\n",
    }
  })
}

test "a warning gives a long name in full, even of a solid that's never seen" with scenarios {
  name = "é".repeat(2000)
  sample = Sample { ..porch, solids: [named(name, board(-5, -100, -400, 100, 400))] }
  with_tool(() => {
    expect run_shot(sample).stderr
      == "field-guides: warning: solids[0] \"{name}\" at depth -5 is on no layer, "
        + "so nobody is told to paint it\n"
  })
}

test "a run that fails gives only its reason" with scenarios {
  with_tool(() => {
    expect run_shot(Sample { ..mistyped, keys: `{"frame": 1, "pan": 60}` }) == CommandResult {
      exit_code: 1,
      stderr: "field-guides: in frame 1 the camera turns so far that it sees to the horizon, "
        + "which no canvas can cover\n",
    }

    unsaved = run_shot(mistyped, "--out pan.json")
    expect unsaved.exit_code == 3 and unsaved.stderr.lines().size == 1
    expect not unsaved.stderr.contains("warning")
  })
}

test "the solids that are warned of are those that aren't on exactly one layer" (seed: u64)
    with scenarios {
  var scene = random_shot(seed)
  if seed % 2 == 0 { scene.layers.push(shot.Layer { name: "twin", depth: 100.0 }) }
  var expected = List<Text>()
  for index, solid in scene.solids {
    painters = scene.layers.count(layer => layer.depth == solid.depth)
    if painters != 1 { expected.push("solids[{index}]") }
  }

  with_tool(() => {
    write_file("random.json", json.encode(scene))
    ran = run_command("random.json")
    expect ran.exit_code == 0
    expect ran.stderr.lines().map(line => copy line.words().list()[2]) == expected
  })
}
