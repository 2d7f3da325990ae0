// Checks the command's table, its options and its exit codes.
import json
import server/scenarios { CommandResult, read_file, run_command, write_file }
import ./command { pan, pan_summary, with_tool }
import ./painter { Mark }
import ./random_shots { random_shot }
import ./samples { guides_for }
import ./viewer { whole }

// Returns how many pixels of the guide have one of these marks, as the table prints it.
fn count_marked(drawn: painter.Guide, marks: [Mark]) -> Text {
  var count = 0
  for y in whole(drawn.paper.low.y)..whole(drawn.paper.high.y) {
    edges = drawn.picture.edges_in(y).keys().sorted()
    for index in 1..edges.size {
      if marks.has(drawn.mark_at(edges[index - 1], y)) { count += edges[index] - edges[index - 1] }
    }
  }

  count.with_commas()
}

test "each layer's canvas is printed" with scenarios {
  with_tool(() => {
    expect run_command("pan.json") == CommandResult { stdout: pan_summary }
  })
}

test "a layer that's never seen needs no canvas" with scenarios {
  with_tool(() => {
    write_file("past.json", pan.replace(`"frame": 1}`, `"frame": 1, "z": 100}`))
    expect run_command("past.json").stdout.lines()[2] == "hills    100  never seen"
  })
}

test "a shot that no canvas can cover is refused, with the frame" with scenarios {
  with_tool(() => {
    write_file("turn.json", pan.replace(`"x": 100`, `"pan": 100`))
    expect run_command("turn.json") == CommandResult {
      exit_code: 1,
      stderr: "field-guides: in frame 6 the camera turns so far that it sees to the horizon, "
        + "which no canvas can cover\n",
    }

    write_file("dive.json", pan.replace(`"x": 100`, `"z": 99.999`))
    expect run_command("dive.json") == CommandResult {
      exit_code: 1,
      stderr: "field-guides: layer \"hills\", frame 11: at this frame's scale, "
        + "the camera's frames would span more than a million pixels\n",
    }
  })
}

test "a mistake in the shot exits with 1, and a missing file with 2" with scenarios {
  with_tool(() => {
    write_file("bad.json", pan.replace(`"frame": 11`, `"frame": 1`))
    expect run_command("bad.json") == CommandResult {
      exit_code: 1,
      stderr: "field-guides: \"keys\": must be in rising order of frame\n",
    }

    expect run_command("x")
      == CommandResult { exit_code: 2, stderr: "field-guides: \"x\": no such file or folder\n" }
  })
}

test "--every draws more frames" with scenarios {
  with_tool(() => {
    expect run_command("pan.json -o guides --every 5").exit_code == 0
    expect (read_file("guides/sky.svg") else "").count("id='frame-") == 4
    expect run_command("pan.json -o guides --every 0").exit_code == 2
  })
}

// The ray tracer checks what `guides_for` returns, so this carries its checks over to the files.
test "each layer's file holds its own guide, and its row of the table agrees" (seed: u64)
    with scenarios {
  scene = random_shot(seed)
  with_tool(() => {
    write_file("random.json", json.encode(scene))
    ran = run_command("random.json -o guides --every 2")
    rows = ran.stdout.lines()[1..].map(row => row.words().list().join(" "))
    expect ran.exit_code == 0 and rows.size == scene.layers.size
    for index, svg in guides_for(scene, 2) {
      layer = scene.layers[index]
      expect read_file("guides/{layer.name}.svg") == svg
      drawn = painter.Guide.of(svg) else {
        expect rows[index] == "{layer.name} {layer.depth.without_exponent()} never seen"
        continue
      }

      size = drawn.canvas().size()
      closest = drawn.heading[2].cut_last(' ').1 else panic("the line ends with the closest frame")
      expect rows[index]
        == "{layer.name} {layer.depth.without_exponent()} {size.x} x {size.y} "
          + "{closest.trim_suffix(".")} {count_marked(drawn, [:paint, :opaque, :border])} "
          + count_marked(drawn, [:skip])
    }
  })
}
