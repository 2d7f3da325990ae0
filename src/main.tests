// These tests run the real main on a simulated machine.
import json
import server/scenarios { CommandResult, read_file, run_command, write_file }
import ./command {
  pan, pan_summary, run_shot, saved_guide, saved_numbers, saved_path, saved_shared_labels,
  with_tool,
}
import ./cover { share_showing }
import ./numbers { check_numbers }
import ./painter { Mark }
import ./random_shots { random_shot }
import ./samples {
  Sample, bird, full_size, guides_for, long_pan, long_pan_further_on, looking_aside,
}
import ./viewer { whole }

// Returns how many pixels of the guide have one of these marks, as the table prints it.
fn count_marked(drawn: painter.Guide, marks: [Mark]) -> Text {
  var count = 0
  for y in whole(drawn.paper.low.y)..whole(drawn.paper.high.y) {
    edges = drawn.picture.edges_in(y).keys().sorted()
    for index in 1..edges.size {
      if marks.has(drawn.mark_at(edges[index - 1], y)) { count += edges[index] - edges[index - 1] }
    }
  }

  count.with_commas()
}

const open_sky = Sample { camera: full_size, layers: `{"name": "sky", "depth": 1000}` }

fn sky_summary(canvas: Str, pixels: Str) -> CommandResult {
  CommandResult {
    stdout: """
      layer  depth       canvas  closest frame  pixels to paint  pixels to skip
      sky     1000  {canvas}              1        {pixels}               0

      """,
  }
}

test "each layer's canvas is printed" with scenarios {
  with_tool(() => {
    expect run_command("pan.json") == CommandResult { stdout: pan_summary }
  })
}

test "a layer that's never seen needs no canvas" with scenarios {
  with_tool(() => {
    write_file("past.json", pan.replace(`"frame": 1}`, `"frame": 1, "z": 100}`))
    expect run_command("past.json").stdout.lines()[2] == "hills    100  never seen"
  })
}

test "a shot that no canvas can cover is refused, with the frame" with scenarios {
  with_tool(() => {
    write_file("turn.json", pan.replace(`"x": 100`, `"pan": 100`))
    expect run_command("turn.json") == CommandResult {
      exit_code: 1,
      stderr: "field-guides: in frame 6 the camera turns so far that it sees to the horizon, "
        + "which no canvas can cover\n",
    }

    write_file("dive.json", pan.replace(`"x": 100`, `"z": 99.999`))
    expect run_command("dive.json") == CommandResult {
      exit_code: 1,
      stderr: "field-guides: layer \"hills\", frame 11: at this frame's scale, "
        + "the camera's frames would span more than a million pixels\n",
    }
  })
}

test "a mistake in the shot exits with 1, and a missing file with 2" with scenarios {
  with_tool(() => {
    write_file("bad.json", pan.replace(`"frame": 11`, `"frame": 1`))
    expect run_command("bad.json") == CommandResult {
      exit_code: 1,
      stderr: "field-guides: \"keys\": must be in rising order of frame\n",
    }

    expect run_command("x")
      == CommandResult { exit_code: 2, stderr: "field-guides: \"x\": no such file or folder\n" }
  })
}

test "--every draws more frames" with scenarios {
  with_tool(() => {
    expect run_command("pan.json -o guides --every 5").exit_code == 0
    expect (read_file("guides/sky.svg") else "").count("id='frame-") == 4
    expect run_command("pan.json -o guides --every 0").exit_code == 2
  })
}

// The ray tracer checks what `guides_for` returns, so this carries its checks over to the files.
test "each layer's file holds its own guide, and its row of the table agrees" (seed: u64)
    with scenarios {
  scene = random_shot(seed)
  with_tool(() => {
    write_file("random.json", json.encode(scene))
    ran = run_command("random.json -o guides --every 2")
    rows = ran.stdout.lines()[1..].map(row => row.words().list().join(" "))
    expect ran.exit_code == 0 and rows.size == scene.layers.size
    for index, svg in guides_for(scene, 2) {
      layer = scene.layers[index]
      expect read_file("guides/{layer.name}.svg") == svg
      drawn = painter.Guide.of(svg) else {
        expect rows[index] == "{layer.name} {layer.depth.without_exponent()} never seen"
        continue
      }

      size = drawn.canvas().size()
      closest = drawn.heading[2].cut_last(' ').1 else panic("the line ends with the closest frame")
      expect rows[index]
        == "{layer.name} {layer.depth.without_exponent()} {size.x} x {size.y} "
          + "{closest.trim_suffix(".")} {count_marked(drawn, [:paint, :opaque, :border])} "
          + count_marked(drawn, [:skip])
    }
  })
}

test "the saved guides of a long pan share a cross, and nothing is warned of" with scenarios {
  (sample, label) = each((long_pan, "0, 0"), (long_pan_further_on, "14000, 750"))
  with_tool(() => {
    expect run_shot(sample) == CommandResult {
      stdout: """
        layer  depth        canvas  closest frame  pixels to paint  pixels to skip
        sky     8000   3529 x 1144              1        4,037,176               0
        bg      1000  14337 x 1144              1       16,401,528               0
        fg       300  43159 x 1144              1       49,373,896               0

        """,
    }

    expect ["sky", "bg", "fg"].all(layer => saved_shared_labels(layer) == [label])
  })
}

test "canvases with no area in common get no shared cross, and no warning" with scenarios {
  with_tool(() => {
    expect run_shot(looking_aside) == CommandResult {
      stdout: """
        layer  depth    canvas  closest frame  pixels to paint  pixels to skip
        sky     8000  115 x 63              1            6,117               0
        fg       300  115 x 63              1            6,117               0

        """,
    }

    expect saved_shared_labels("sky").is_empty() and saved_shared_labels("fg").is_empty()
  })
}

test "no line joins the places where the camera goes through a wall and backs out" with scenarios {
  sample = Sample {
    keys: `{"frame": 1}, {"frame": 3, "z": 1200}, {"frame": 5, "x": 3000}, {"frame": 7, "z": 0}`,
    layers: `{"name": "sky", "depth": 5000}, {"name": "wall", "depth": 1000}`,
    border: 2,
  }

  with_tool(() => {
    expect run_shot(sample) == CommandResult {
      stdout: """
        layer  depth      canvas  closest frame  pixels to paint  pixels to skip
        sky     5000   347 x 136              3           47,192               0
        wall    1000  1254 x 254              2          256,032               0

        """,
    }

    expect saved_path("wall").map(piece => piece.map(point => point.x)) == [[252.0], [1002.0]]
    expect saved_path("sky").size == 1
  })
}

test "two long holds on grass take no longer than their frames do" with scenarios {
  blades = List.filled_by(24, blade => {
    x = 41 * blade - 490
    tip = "[{x + blade * 37 % 161 - 80}, {-(blade * 53 % 200)}]"
    "\{\"depth\": 500, \"outline\": [[{x}, 260], [{x + 23}, 260], {tip}]}"
  })

  sample = Sample {
    keys: `{"frame": 1}, {"frame": 20000}, {"frame": 20002, "x": 7, "z": 50}, {"frame": 40000}`,
    layers: `{"name": "field", "depth": 1000}, {"name": "grass", "depth": 500, "cutout": true}`,
    solids: blades,
    border: 2,
  }

  with_tool(() => {
    expect run_shot(sample) == CommandResult {
      stdout: """
        layer  depth     canvas  closest frame  pixels to paint  pixels to skip
        field   1000  215 x 110          20002           23,646               0
        grass    500  221 x 104          20002            6,559               0

        """,
    }

    expect ["field", "grass"].all(layer => saved_numbers(layer) == ["1–20000", "20002–40000"])
    expect saved_guide("grass").heading[4]
      == "Cut-out, first seen in frame 1 and last in frame 40000."
  })
}

test "in a sideways move, no number sits on another frame's corner" with scenarios {
  keys = """
    \{"frame": 1}, \{"frame": 12, "x": 10}, \{"frame": 24, "x": 88}, \{"frame": 36, "x": 166},
    \{"frame": 48, "x": 400}
    """
  sample = Sample { ..open_sky, keys }
  with_tool(() => {
    expect run_shot(sample) == sky_summary("2808 x 1144", "3,212,352")
    expect check_numbers(saved_guide("sky")) == ["1", "12", "24", "36", "48"]
  })
}

test "each frame of an eased move has its number" with scenarios {
  sample = Sample { ..open_sky, keys: `{"frame": 1}, {"frame": 48, "x": 300, "ease": "smooth"}` }
  with_tool(() => {
    expect run_shot(sample, "--out guides --every 4") == sky_summary("2602 x 1144", "2,976,688")
    expect check_numbers(saved_guide("sky")).join(" ") == "1 4 8 12 16 20 24 28 32 36 40 44 48"
  })
}

test "in a creep, numbers are left out, but not the first or the last" with scenarios {
  sample = Sample { ..open_sky, keys: `{"frame": 1}, {"frame": 120, "x": 10}` }
  with_tool(() => {
    expect run_shot(sample, "--out guides --every 1") == sky_summary("2005 x 1144", "2,293,720")
    names = check_numbers(saved_guide("sky"))
    expect names.has("1") and names.has("120") and names.size < 120
  })
}

test "most of a small bird shows between the marks" with scenarios {
  with_tool(() => {
    expect run_shot(bird).exit_code == 0
    expect share_showing(saved_guide("bird")) >= 0.75
  })
}

test "most of a garden that's seen through a keyhole shows between the marks" with scenarios {
  door = """
    \{"depth": 900, "outline": [[-20000, -20000], [20000, -20000], [20000, 20000], [-20000, 20000]],
     "holes": [[[-88, -88], [88, -88], [88, 88], [-88, 88]]]}
    """
  sample = Sample {
    keys: `{"frame": 1}, {"frame": 6, "z": -9000}`,
    layers: `{"name": "garden", "depth": 1000}, {"name": "door", "depth": 900}`,
    solids: [door],
    border: 2,
  }

  with_tool(() => {
    expect run_shot(sample) == CommandResult {
      stdout: """
        layer   depth       canvas  closest frame  pixels to paint  pixels to skip
        garden   1000      24 x 24              1              576       1,999,424
        door      900  2204 x 1104              1        2,433,216               0

        """,
    }

    expect share_showing(saved_guide("garden")) >= 0.75
  })
}
