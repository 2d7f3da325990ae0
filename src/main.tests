// These tests run the real main on a simulated machine.
import server/scenarios { CommandResult, run_command, write_file }

// At a distance of 100, this camera shows one stage unit in each pixel.
const pan = """
  \{"name": "Pan", "camera": \{"width": 200, "height": 100, "field_of_view": 90},
   "keys": [\{"frame": 1}, \{"frame": 11, "x": 100}],
   "layers": [\{"name": "sky", "depth": 200}, \{"name": "hills", "depth": 100}]}
  """

fn with_tool(scene: fn()) {
  scenarios.run(main, autostart: false, files: [("pan.json", pan)], scene)
}

test "each layer is listed" with scenarios {
  with_tool(() => {
    expect run_command("pan.json") == CommandResult { stdout: "sky\nhills\n" }
  })
}

test "a mistake in the shot exits with 1, and a missing file with 2" with scenarios {
  with_tool(() => {
    write_file("bad.json", pan.replace(`"frame": 11`, `"frame": 1`))
    expect run_command("bad.json") == CommandResult {
      exit_code: 1,
      stderr: "field-guides: \"keys\": must be in rising order of frame\n",
    }

    expect run_command("x")
      == CommandResult { exit_code: 2, stderr: "field-guides: \"x\": no such file or folder\n" }
  })
}
