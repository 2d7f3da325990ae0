// Runs the command on shots with gaps that may be too narrow for the brush.
import server/scenarios { CommandResult }
import ./command { has_folder, run_shot, saved_guide, with_tool }
import ./samples { Sample, board, fence, porch, porch_summary }

// The table for a still of the porch, when all of the garden is to be painted.
const filled_summary = """
  layer   depth     canvas  closest frame  pixels to paint  pixels to skip
  garden   1000  204 x 104              1           21,216               0
  porch     500  204 x 104              1           21,216               0

  """

test "a gap of 36 pixels is left by a brush of 36, and filled by one of 37" with scenarios {
  with_tool(() => {
    expect run_shot(Sample { ..porch, brush: 36 }) == CommandResult { stdout: porch_summary }
    expect run_shot(Sample { ..porch, brush: each(37, 1000) })
      == CommandResult { stdout: filled_summary }
    expect saved_guide("garden").letters((80, -1), (124, 105))
      == [".".repeat(44)]
        + List.filled(2, "b".repeat(44))
        + List.filled(100, "pp{"b".repeat(40)}pp")
        + List.filled(2, "b".repeat(44))
        + [".".repeat(44)]
  })
}

test "the gap behind a post is filled, and the one behind a pillar isn't" with scenarios {
  sample = Sample {
    ..porch,
    keys: `{"frame": 1}, {"frame": 3, "x": 40}`,
    solids: [board(500, -300, -400, -220, 400), board(500, 100, -400, 300, 400)],
  }

  with_tool(() => {
    expect run_shot(Sample { ..sample, brush: 20 }) == CommandResult {
      stdout: """
        layer   depth     canvas  closest frame  pixels to paint  pixels to skip
        garden   1000  208 x 104              1           18,304           3,200
        porch     500  212 x 104              1           22,048               0

        """,
    }
  })
}

test "a tapering gap is filled only where it's too narrow" with scenarios {
  spire = `{"depth": 500, "outline": [[2, -203], [163, 400], [-157, 400]]}`
  sample = Sample { ..porch, solids: [spire] }
  with_tool(() => {
    expect run_shot(sample).exit_code == 0
    before = saved_guide("garden").letters((0, 0), (204, 102))
    expect run_shot(Sample { ..sample, brush: 12 }) == CommandResult {
      stdout: """
        layer   depth     canvas  closest frame  pixels to paint  pixels to skip
        garden   1000  204 x 104              1           19,626           1,505
        porch     500  204 x 104              1           21,216               0

        """,
    }

    expect saved_guide("garden").letters((0, 0), (204, 102))
      == before.map(row => if row.count("/") < 12 { row.replace("/", "b") } else { row })
  })
}

test "a gap that's long but low is filled" with scenarios {
  sample = Sample { ..porch, solids: [board(500, -300, -100, 300, -50)] }
  with_tool(() => {
    expect run_shot(Sample { ..sample, brush: 10 }) == CommandResult { stdout: filled_summary }
  })
}

test "a thin strip at the frame's edge stays hatched" with scenarios {
  sample = Sample { ..porch, solids: [board(500, 450, -400, 600, 400)] }
  with_tool(() => {
    expect run_shot(Sample { ..sample, brush: 30 }) == CommandResult {
      stdout: """
        layer   depth     canvas  closest frame  pixels to paint  pixels to skip
        garden   1000  194 x 104              1           20,176             800
        porch     500  204 x 104              1           21,216               0

        """,
    }

    expect saved_guide("garden").letters((191, 2), (203, 102)) == List.filled(100, "pbb////////.")
  })
}

test "a fence is painted through behind a pillar" with scenarios {
  sample = fence([board(1000, -600, 100, 2000, 300)])
  with_tool(() => {
    expect run_shot(Sample { ..sample, brush: 40 }) == CommandResult {
      stdout: """
        layer  depth    canvas  closest frame  pixels to paint  pixels to skip
        fence   1000  164 x 24              1            3,240               0
        porch    500  44 x 104              1            4,160               0

        """,
    }
  })
}

test "the air between a fence's rails stays clear, however narrow it is" with scenarios {
  rails = [board(1000, -600, 100, 2000, 110), board(1000, -600, 160, 2000, 170)]
  with_tool(() => {
    expect run_shot(Sample { ..fence(rails), brush: 40 }).exit_code == 0
    rail: List<Text> = ["OO{"b".repeat(40)}OO"]
    expect saved_guide("fence").letters((40, 2), (84, 9))
      == rail + List.filled(5, ".".repeat(44)) + rail
  })
}

test "a brush of 0 is refused, and nothing is saved" with scenarios {
  with_tool(() => {
    expect run_shot(Sample { ..porch, brush: 0 })
      == CommandResult { exit_code: 1, stderr: "field-guides: \"brush\": must be 1 to 1000\n" }

    expect not has_folder("guides")
  })
}
