// These tests run the real main on a simulated machine.
import server/scenarios { CommandResult, read_file, run_command, write_file }

// At a distance of 100, this camera shows one stage unit in each pixel.
const pan = """
  \{"name": "Pan", "camera": \{"width": 200, "height": 100, "field_of_view": 90},
   "keys": [\{"frame": 1}, \{"frame": 11, "x": 100}],
   "layers": [\{"name": "sky", "depth": 200}, \{"name": "hills", "depth": 100}],
   "solids": [\{"name": "Ridge", "depth": 100,
                "outline": [[-500, 0], [500, 0], [500, 99], [-500, 99]]}],
   "border": 5}
  """

fn with_tool(scene: fn()) {
  scenarios.run(main, autostart: false, files: [("pan.json", pan)], scene)
}

// The ridge hides the lower half of the sky, which moves half as far as the hills do.
const pan_summary = """
  layer  depth     canvas  closest frame  pixels to paint  pixels to skip
  sky      200   260 x 60              1           15,600          11,250
  hills    100  310 x 110              1           34,100               0

  """

test "each layer's canvas is printed" with scenarios {
  with_tool(() => {
    expect run_command("pan.json") == CommandResult { stdout: pan_summary }
  })
}

test "a layer that's never seen needs no canvas" with scenarios {
  with_tool(() => {
    write_file("past.json", pan.replace(`"frame": 1}`, `"frame": 1, "z": 100}`))
    expect run_command("past.json").stdout.lines()[2] == "hills    100  never seen"
  })
}

test "a shot that no canvas can cover is refused, with the frame" with scenarios {
  with_tool(() => {
    write_file("turn.json", pan.replace(`"x": 100`, `"pan": 100`))
    expect run_command("turn.json") == CommandResult {
      exit_code: 1,
      stderr: "field-guides: in frame 6 the camera turns so far that it sees to the horizon, "
        + "which no canvas can cover\n",
    }

    write_file("dive.json", pan.replace(`"x": 100`, `"z": 99.999`))
    expect run_command("dive.json") == CommandResult {
      exit_code: 1,
      stderr: "field-guides: layer \"hills\", frame 11: at this frame's scale, "
        + "the camera's frames would span more than a million pixels\n",
    }
  })
}

test "a mistake in the shot exits with 1, and a missing file with 2" with scenarios {
  with_tool(() => {
    write_file("bad.json", pan.replace(`"frame": 11`, `"frame": 1`))
    expect run_command("bad.json") == CommandResult {
      exit_code: 1,
      stderr: "field-guides: \"keys\": must be in rising order of frame\n",
    }

    expect run_command("x")
      == CommandResult { exit_code: 2, stderr: "field-guides: \"x\": no such file or folder\n" }
  })
}

test "a guide is saved for each layer" with scenarios {
  with_tool(() => {
    expect run_command("pan.json --out new/guides") == CommandResult { stdout: pan_summary }
    expect (read_file("new/guides/sky.svg") else "").contains("Canvas 260 × 60 px")
    expect (read_file("new/guides/hills.svg") else "").contains("Canvas 310 × 110 px")
  })
}

test "a refusal for a later layer leaves every old guide alone" with scenarios {
  with_tool(() => {
    expect run_command("pan.json -o guides").exit_code == 0
    before = read_file("guides/sky.svg")
    write_file("dive.json", pan.replace(`"x": 100`, `"z": 99.999`))
    expect run_command("dive.json -o guides").exit_code == 1
    expect read_file("guides/sky.svg") == before
  })
}

test "a guide never replaces the shot" with scenarios {
  with_tool(() => {
    write_file("hills.svg", pan)
    expect run_command("hills.svg -o .").exit_code == 3
    expect read_file("hills.svg") == pan and read_file("sky.svg") is none
  })
}

test "a folder that can't be made exits with 3" with scenarios {
  with_tool(() => { expect run_command("pan.json -o pan.json").exit_code == 3 })
}

test "--every draws more frames" with scenarios {
  with_tool(() => {
    expect run_command("pan.json -o guides --every 5").exit_code == 0
    expect (read_file("guides/sky.svg") else "").count("id='frame-") == 4
    expect run_command("pan.json -o guides --every 0").exit_code == 2
  })
}
