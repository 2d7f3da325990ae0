// These tests run the real main on a simulated machine.
import json
import server/scenarios { CommandResult, read_file, run_command, write_file }
import ./command {
  has_folder, pan, pan_summary, run_shot, saved_guide, saved_numbers, saved_path, with_tool,
}
import ./cover { share_showing }
import ./numbers { check_numbers }
import ./painter { Mark }
import ./random_shots { random_shot }
import ./samples {
  Sample, bird, board, fence, full_size, guides_for, long_pan, long_pan_further_on, looking_aside,
  mistyped, named, porch, porch_summary, sheer,
}
import ./viewer { whole }

// Returns how many pixels of the guide have one of these marks, as the table prints it.
fn count_marked(drawn: painter.Guide, marks: [Mark]) -> Text {
  var count = 0
  for y in whole(drawn.paper.low.y)..whole(drawn.paper.high.y) {
    edges = drawn.picture.edges_in(y).keys().sorted()
    for index in 1..edges.size {
      if marks.has(drawn.mark_at(edges[index - 1], y)) { count += edges[index] - edges[index - 1] }
    }
  }

  count.with_commas()
}

fn saved_shared_labels(layer: Str) -> List<Text> {
  saved_guide(layer).parts("shared-cross-label", "text").map(label => label.text)
}

const cutout_porch = Sample {
  ..porch,
  layers: `{"name": "garden", "depth": 1000}, {"name": "porch", "depth": 500, "cutout": true}`,
}

const arch = Sample {
  keys: `{"frame": 1}, {"frame": 5, "z": 400}, {"frame": 6, "z": 499.99}, {"frame": 7, "z": 600}`,
  layers: `{"name": "garden", "depth": 1100}, {"name": "arch", "depth": 500, "cutout": true}`,
  solids: [
    """
      \{"depth": 500, "outline": [[-600, -400], [600, -400], [600, 400], [-600, 400]],
       "holes": [[[-150, -80], [150, -80], [150, 80], [-150, 80]]]}
      """,
  ],
  border: 2,
}

const two_posts = Sample {
  keys: `{"frame": 1}, {"frame": 31, "x": 3000}, {"frame": 36}`,
  layers: """
    \{"name": "sky", "depth": 2000}, \{"name": "garden", "depth": 1000},
    \{"name": "lamp", "depth": 500, "cutout": true}, \{"name": "sign", "depth": 250, "cutout": true}
    """,
  solids: [board(500, 1450, -200, 1550, 400), board(250, 2900, -50, 3000, 50)],
  border: 2,
}

// The table for a still of the porch, when all of the garden is to be painted.
const filled_summary = """
  layer   depth     canvas  closest frame  pixels to paint  pixels to skip
  garden   1000  204 x 104              1           21,216               0
  porch     500  204 x 104              1           21,216               0

  """

const open_sky = Sample { camera: full_size, layers: `{"name": "sky", "depth": 1000}` }

fn sky_summary(canvas: Str, pixels: Str) -> CommandResult {
  CommandResult {
    stdout: """
      layer  depth       canvas  closest frame  pixels to paint  pixels to skip
      sky     1000  {canvas}              1        {pixels}               0

      """,
  }
}

test "each layer's canvas is printed" with scenarios {
  with_tool(() => {
    expect run_command("pan.json") == CommandResult { stdout: pan_summary }
  })
}

test "a layer that's never seen needs no canvas" with scenarios {
  with_tool(() => {
    write_file("past.json", pan.replace(`"frame": 1}`, `"frame": 1, "z": 100}`))
    expect run_command("past.json").stdout.lines()[2] == "hills    100  never seen"
  })
}

test "a shot that no canvas can cover is refused, with the frame" with scenarios {
  with_tool(() => {
    write_file("turn.json", pan.replace(`"x": 100`, `"pan": 100`))
    expect run_command("turn.json") == CommandResult {
      exit_code: 1,
      stderr: "field-guides: in frame 6 the camera turns so far that it sees to the horizon, "
        + "which no canvas can cover\n",
    }

    write_file("dive.json", pan.replace(`"x": 100`, `"z": 99.999`))
    expect run_command("dive.json") == CommandResult {
      exit_code: 1,
      stderr: "field-guides: layer \"hills\", frame 11: at this frame's scale, "
        + "the camera's frames would span more than a million pixels\n",
    }
  })
}

test "a mistake in the shot exits with 1, and a missing file with 2" with scenarios {
  with_tool(() => {
    write_file("bad.json", pan.replace(`"frame": 11`, `"frame": 1`))
    expect run_command("bad.json") == CommandResult {
      exit_code: 1,
      stderr: "field-guides: \"keys\": must be in rising order of frame\n",
    }

    expect run_command("x")
      == CommandResult { exit_code: 2, stderr: "field-guides: \"x\": no such file or folder\n" }
  })
}

test "--every draws more frames" with scenarios {
  with_tool(() => {
    expect run_command("pan.json -o guides --every 5").exit_code == 0
    expect (read_file("guides/sky.svg") else "").count("id='frame-") == 4
    expect run_command("pan.json -o guides --every 0").exit_code == 2
  })
}

// The ray tracer checks what `guides_for` returns, so this carries its checks over to the files.
test "each layer's file holds its own guide, and its row of the table agrees" (seed: u64)
    with scenarios {
  scene = random_shot(seed)
  with_tool(() => {
    write_file("random.json", json.encode(scene))
    ran = run_command("random.json -o guides --every 2")
    rows = ran.stdout.lines()[1..].map(row => row.words().list().join(" "))
    expect ran.exit_code == 0 and rows.size == scene.layers.size
    for index, svg in guides_for(scene, 2) {
      layer = scene.layers[index]
      expect read_file("guides/{layer.name}.svg") == svg
      drawn = painter.Guide.of(svg) else {
        expect rows[index] == "{layer.name} {layer.depth.without_exponent()} never seen"
        continue
      }

      size = drawn.canvas().size()
      closest = drawn.heading[2].cut_last(' ').1 else panic("the line ends with the closest frame")
      expect rows[index]
        == "{layer.name} {layer.depth.without_exponent()} {size.x} x {size.y} "
          + "{closest.trim_suffix(".")} {count_marked(drawn, [:paint, :opaque, :border])} "
          + count_marked(drawn, [:skip])
    }
  })
}

test "the saved guides of a long pan share a cross, and nothing is warned of" with scenarios {
  (sample, label) = each((long_pan, "0, 0"), (long_pan_further_on, "14000, 750"))
  with_tool(() => {
    expect run_shot(sample) == CommandResult {
      stdout: """
        layer  depth        canvas  closest frame  pixels to paint  pixels to skip
        sky     8000   3529 x 1144              1        4,037,176               0
        bg      1000  14337 x 1144              1       16,401,528               0
        fg       300  43159 x 1144              1       49,373,896               0

        """,
    }

    expect ["sky", "bg", "fg"].all(layer => saved_shared_labels(layer) == [label])
  })
}

test "canvases with no area in common get no shared cross, and no warning" with scenarios {
  with_tool(() => {
    expect run_shot(looking_aside) == CommandResult {
      stdout: """
        layer  depth    canvas  closest frame  pixels to paint  pixels to skip
        sky     8000  115 x 63              1            6,117               0
        fg       300  115 x 63              1            6,117               0

        """,
    }

    expect saved_shared_labels("sky").is_empty() and saved_shared_labels("fg").is_empty()
  })
}

test "glass is painted light blue and hides nothing, and stray smoke is warned of" with scenarios {
  sample = Sample {
    layers: `{"name": "garden", "depth": 1000}, {"name": "porch", "depth": 500, "cutout": false}`,
    solids: [
      porch.solids[0].replace(`"depth"`, `"sheer": false, "depth"`),
      named("Glass", sheer(board(500, 100, -400, 400, 400))),
      named("Smoke", sheer(board(300, -400, -400, 0, 400))),
    ],
    border: 2,
  }

  with_tool(() => {
    expect run_shot(sample) == CommandResult {
      stdout: porch_summary,
      stderr: `field-guides: warning: solids[2] "Smoke" at depth 300 is on no layer, `
        + "so nobody is told to paint it\n",
    }

    expect saved_guide("porch").letters((2, 50), (202, 51))
      == ["p".repeat(80) + "O".repeat(40) + "p".repeat(80)]
  })
}

test "a cut-out with no solid at its depth is refused, and nothing is saved" with scenarios {
  with_tool(() => {
    expect run_shot(Sample { ..mistyped, layers: cutout_porch.layers }) == CommandResult {
      exit_code: 1,
      stderr: "field-guides: layer \"porch\" is a cut-out, but no solid is at its depth\n",
    }

    expect not has_folder("guides")
  })
}

test "a cut-out has a border only where its artwork runs out of frame" with scenarios {
  with_tool(() => {
    expect run_shot(cutout_porch) == CommandResult {
      stdout: """
        layer   depth     canvas  closest frame  pixels to paint  pixels to skip
        garden   1000  204 x 104              1           17,472           3,600
        porch     500   44 x 104              1            4,160               0

        """,
    }

    expect saved_guide("porch").letters((0, 0), (4, 3)) == ["..bb", "..bb", "..OO"]
  })
}

test "an arch is scaled for the last frame that sees it, and its opening is white" with scenarios {
  with_tool(() => {
    expect run_shot(arch) == CommandResult {
      stdout: """
        layer   depth     canvas  closest frame  pixels to paint  pixels to skip
        garden   1100  284 x 144              7           40,896          55,904
        arch      500  504 x 254              4          116,016               0

        """,
    }

    stone: List<Text> = ["O".repeat(152)]
    expect saved_guide("arch").letters((176, 86), (328, 168))
      == stone + List.filled(80, "O{".".repeat(150)}O") + stone
    expect saved_numbers("arch") == ["1", "4"]
  })
}

test "a trunk is dark blue even among its leaves, which are light blue" with scenarios {
  sample = Sample {
    layers: `{"name": "garden", "depth": 1000}, {"name": "tree", "depth": 500, "cutout": true}`,
    solids: [board(500, -50, -100, 50, 400), sheer(board(500, -202, -200, 202, 0))],
    border: 2,
  }

  with_tool(() => {
    expect run_shot(sample) == CommandResult {
      stdout: """
        layer   depth     canvas  closest frame  pixels to paint  pixels to skip
        garden   1000  204 x 104              1           20,096           1,088
        tree      500    86 x 94              1            4,320               0

        """,
    }

    expect saved_guide("tree").letters((31, 21), (35, 23)) == ["pppp", "ppOO"]
    expect saved_guide("tree").letters((31, 41), (35, 43)) == ["ppOO", "..OO"]
  })
}

test "a fence has a border where it runs behind a pillar, and is skipped beyond" with scenarios {
  with_tool(() => {
    expect run_shot(fence([board(1000, -600, 100, 2000, 300)])) == CommandResult {
      stdout: """
        layer  depth    canvas  closest frame  pixels to paint  pixels to skip
        fence   1000  164 x 24              1            2,520             720
        porch    500  44 x 104              1            4,160               0

        """,
    }

    expect saved_guide("fence").letters((40, 1), (46, 3)) == ["......", "OObb//"]
  })
}

test "a cut-out is never seen if only its air is" with scenarios {
  sample = Sample {
    layers: """
      \{"name": "statue", "depth": 1000, "cutout": true},
      \{"name": "gate", "depth": 800, "cutout": true}, \{"name": "porch", "depth": 500}
      """,
    solids: [
      board(500, -102, -400, 102, 400),
      board(1000, -203, -100, 203, 100),
      board(800, 800, -100, 900, 100),
    ],
    border: 2,
  }

  with_tool(() => {
    expect run_shot(sample) == CommandResult {
      stdout: """
        layer   depth      canvas  closest frame  pixels to paint  pixels to skip
        statue   1000  never seen
        gate      800  never seen
        porch     500   204 x 104              1           21,216               0

        """,
    }
  })
}

test "a post in a long pan has only the frames that see it" with scenarios {
  with_tool(() => {
    expect run_shot(two_posts, "--out guides --every 8") == CommandResult {
      stdout: """
        layer   depth     canvas  closest frame  pixels to paint  pixels to skip
        sky      2000  354 x 104              1           36,816               0
        garden   1000  504 x 104              1           52,416               0
        lamp      500    24 x 94             11            1,840               0
        sign      250    44 x 44             28            1,600               0

        """,
    }

    expect saved_numbers("lamp") == ["11", "16", "21"]
    expect saved_numbers("sign") == ["28", "31–36"]
    expect saved_guide("lamp").heading[4] == "Cut-out, first seen in frame 11 and last in frame 21."
    expect saved_guide("sign").heading[4] == "Cut-out, first seen in frame 28 and last in frame 36."
  })
}

test "the ordinary layers keep their cross when the cut-outs are too far apart" with scenarios {
  with_tool(() => {
    expect run_shot(two_posts, "--out guides --every 8").exit_code == 0
    for layer in ["sky", "garden"] {
      expect saved_shared_labels(layer) == ["0, 0"]
      expect saved_guide(layer).parts("legend", "text").last()?.text
        == "Shared cross: the same stage position on every guide but the cut-outs"
    }

    for layer in ["lamp", "sign"] {
      expect read_file("guides/{layer}.svg")?.lower_ascii().contains("shared") == false
    }
  })
}

test "a gap of 36 pixels is left by a brush of 36, and filled by one of 37" with scenarios {
  with_tool(() => {
    expect run_shot(Sample { ..porch, brush: 36 }) == CommandResult { stdout: porch_summary }
    expect run_shot(Sample { ..porch, brush: each(37, 1000) })
      == CommandResult { stdout: filled_summary }
    expect saved_guide("garden").letters((80, -1), (124, 105))
      == [".".repeat(44)]
        + List.filled(2, "b".repeat(44))
        + List.filled(100, "pp{"b".repeat(40)}pp")
        + List.filled(2, "b".repeat(44))
        + [".".repeat(44)]
  })
}

test "the gap behind a post is filled, and the one behind a pillar isn't" with scenarios {
  sample = Sample {
    ..porch,
    keys: `{"frame": 1}, {"frame": 3, "x": 40}`,
    solids: [board(500, -300, -400, -220, 400), board(500, 100, -400, 300, 400)],
  }

  with_tool(() => {
    expect run_shot(Sample { ..sample, brush: 20 }) == CommandResult {
      stdout: """
        layer   depth     canvas  closest frame  pixels to paint  pixels to skip
        garden   1000  208 x 104              1           18,304           3,200
        porch     500  212 x 104              1           22,048               0

        """,
    }
  })
}

test "a tapering gap is filled only where it's too narrow" with scenarios {
  spire = `{"depth": 500, "outline": [[2, -203], [163, 400], [-157, 400]]}`
  sample = Sample { ..porch, solids: [spire] }
  with_tool(() => {
    expect run_shot(sample).exit_code == 0
    before = saved_guide("garden").letters((0, 0), (204, 102))
    expect run_shot(Sample { ..sample, brush: 12 }) == CommandResult {
      stdout: """
        layer   depth     canvas  closest frame  pixels to paint  pixels to skip
        garden   1000  204 x 104              1           19,626           1,505
        porch     500  204 x 104              1           21,216               0

        """,
    }

    expect saved_guide("garden").letters((0, 0), (204, 102))
      == before.map(row => if row.count("/") < 12 { row.replace("/", "b") } else { row })
  })
}

test "a gap that's long but low is filled" with scenarios {
  sample = Sample { ..porch, solids: [board(500, -300, -100, 300, -50)] }
  with_tool(() => {
    expect run_shot(Sample { ..sample, brush: 10 }) == CommandResult { stdout: filled_summary }
  })
}

test "a thin strip at the frame's edge stays hatched" with scenarios {
  sample = Sample { ..porch, solids: [board(500, 450, -400, 600, 400)] }
  with_tool(() => {
    expect run_shot(Sample { ..sample, brush: 30 }) == CommandResult {
      stdout: """
        layer   depth     canvas  closest frame  pixels to paint  pixels to skip
        garden   1000  194 x 104              1           20,176             800
        porch     500  204 x 104              1           21,216               0

        """,
    }

    expect saved_guide("garden").letters((191, 2), (203, 102)) == List.filled(100, "pbb////////.")
  })
}

test "a fence is painted through behind a pillar" with scenarios {
  sample = fence([board(1000, -600, 100, 2000, 300)])
  with_tool(() => {
    expect run_shot(Sample { ..sample, brush: 40 }) == CommandResult {
      stdout: """
        layer  depth    canvas  closest frame  pixels to paint  pixels to skip
        fence   1000  164 x 24              1            3,240               0
        porch    500  44 x 104              1            4,160               0

        """,
    }
  })
}

test "the air between a fence's rails stays clear, however narrow it is" with scenarios {
  rails = [board(1000, -600, 100, 2000, 110), board(1000, -600, 160, 2000, 170)]
  with_tool(() => {
    expect run_shot(Sample { ..fence(rails), brush: 40 }).exit_code == 0
    rail: List<Text> = ["OO{"b".repeat(40)}OO"]
    expect saved_guide("fence").letters((40, 2), (84, 9))
      == rail + List.filled(5, ".".repeat(44)) + rail
  })
}

test "a brush of 0 is refused, and nothing is saved" with scenarios {
  with_tool(() => {
    expect run_shot(Sample { ..porch, brush: 0 })
      == CommandResult { exit_code: 1, stderr: "field-guides: \"brush\": must be 1 to 1000\n" }

    expect not has_folder("guides")
  })
}

test "no line joins the places where the camera goes through a wall and backs out" with scenarios {
  sample = Sample {
    keys: `{"frame": 1}, {"frame": 3, "z": 1200}, {"frame": 5, "x": 3000}, {"frame": 7, "z": 0}`,
    layers: `{"name": "sky", "depth": 5000}, {"name": "wall", "depth": 1000}`,
    border: 2,
  }

  with_tool(() => {
    expect run_shot(sample) == CommandResult {
      stdout: """
        layer  depth      canvas  closest frame  pixels to paint  pixels to skip
        sky     5000   347 x 136              3           47,192               0
        wall    1000  1254 x 254              2          256,032               0

        """,
    }

    expect saved_path("wall").map(piece => piece.map(point => point.x)) == [[252.0], [1002.0]]
    expect saved_path("sky").size == 1
  })
}

test "two long holds on grass take no longer than their frames do" with scenarios {
  blades = List.filled_by(24, blade => {
    x = 41 * blade - 490
    tip = "[{x + blade * 37 % 161 - 80}, {-(blade * 53 % 200)}]"
    "\{\"depth\": 500, \"outline\": [[{x}, 260], [{x + 23}, 260], {tip}]}"
  })

  sample = Sample {
    keys: `{"frame": 1}, {"frame": 20000}, {"frame": 20002, "x": 7, "z": 50}, {"frame": 40000}`,
    layers: `{"name": "field", "depth": 1000}, {"name": "grass", "depth": 500, "cutout": true}`,
    solids: blades,
    border: 2,
  }

  with_tool(() => {
    expect run_shot(sample) == CommandResult {
      stdout: """
        layer  depth     canvas  closest frame  pixels to paint  pixels to skip
        field   1000  215 x 110          20002           23,646               0
        grass    500  221 x 104          20002            6,559               0

        """,
    }

    expect ["field", "grass"].all(layer => saved_numbers(layer) == ["1–20000", "20002–40000"])
    expect saved_guide("grass").heading[4]
      == "Cut-out, first seen in frame 1 and last in frame 40000."
  })
}

test "in a sideways move, no number sits on another frame's corner" with scenarios {
  keys = """
    \{"frame": 1}, \{"frame": 12, "x": 10}, \{"frame": 24, "x": 88}, \{"frame": 36, "x": 166},
    \{"frame": 48, "x": 400}
    """
  sample = Sample { ..open_sky, keys }
  with_tool(() => {
    expect run_shot(sample) == sky_summary("2808 x 1144", "3,212,352")
    expect check_numbers(saved_guide("sky")) == ["1", "12", "24", "36", "48"]
  })
}

test "each frame of an eased move has its number" with scenarios {
  sample = Sample { ..open_sky, keys: `{"frame": 1}, {"frame": 48, "x": 300, "ease": "smooth"}` }
  with_tool(() => {
    expect run_shot(sample, "--out guides --every 4") == sky_summary("2602 x 1144", "2,976,688")
    expect check_numbers(saved_guide("sky")).join(" ") == "1 4 8 12 16 20 24 28 32 36 40 44 48"
  })
}

test "in a creep, numbers are left out, but not the first or the last" with scenarios {
  sample = Sample { ..open_sky, keys: `{"frame": 1}, {"frame": 120, "x": 10}` }
  with_tool(() => {
    expect run_shot(sample, "--out guides --every 1") == sky_summary("2005 x 1144", "2,293,720")
    names = check_numbers(saved_guide("sky"))
    expect names.has("1") and names.has("120") and names.size < 120
  })
}

test "a bird's guide leaves off the frame that would dwarf it" with scenarios {
  with_tool(() => {
    expect run_shot(bird) == CommandResult {
      stdout: """
        layer  depth       canvas  closest frame  pixels to paint  pixels to skip
        sky     5000  5440 x 3088              1       16,798,720               0
        bird     500    147 x 107              1              986               0

        """,
    }

    expect saved_numbers("bird") == ["1"] and saved_numbers("sky") == ["1", "48"]
    expect saved_guide("bird").paper.size().x < 4000.0
    expect saved_guide("bird").heading[4..] == [
      "Cut-out, first seen in frame 1 and last in frame 48.",
      "1 frame left off, for reaching more than two screen widths beyond the canvas.",
    ]
  })
}

test "most of a small bird shows between the marks" with scenarios {
  with_tool(() => {
    expect run_shot(bird).exit_code == 0
    expect share_showing(saved_guide("bird")) >= 0.75
  })
}

test "most of a garden that's seen through a keyhole shows between the marks" with scenarios {
  door = """
    \{"depth": 900, "outline": [[-20000, -20000], [20000, -20000], [20000, 20000], [-20000, 20000]],
     "holes": [[[-88, -88], [88, -88], [88, 88], [-88, 88]]]}
    """
  sample = Sample {
    keys: `{"frame": 1}, {"frame": 6, "z": -9000}`,
    layers: `{"name": "garden", "depth": 1000}, {"name": "door", "depth": 900}`,
    solids: [door],
    border: 2,
  }

  with_tool(() => {
    expect run_shot(sample) == CommandResult {
      stdout: """
        layer   depth       canvas  closest frame  pixels to paint  pixels to skip
        garden   1000      24 x 24              1              576       1,999,424
        door      900  2204 x 1104              1        2,433,216               0

        """,
    }

    expect share_showing(saved_guide("garden")) >= 0.75
  })
}
