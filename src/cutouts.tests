// Runs the command on shots with cut-outs and sheer solids.
import server/scenarios { CommandResult, read_file }
import ./command {
  has_folder, run_shot, saved_guide, saved_numbers, saved_shared_labels, with_tool,
}
import ./samples { Sample, bird, board, fence, mistyped, named, porch, porch_summary, sheer }

const cutout_porch = Sample {
  ..porch,
  layers: `{"name": "garden", "depth": 1000}, {"name": "porch", "depth": 500, "cutout": true}`,
}

const arch = Sample {
  keys: `{"frame": 1}, {"frame": 5, "z": 400}, {"frame": 6, "z": 499.99}, {"frame": 7, "z": 600}`,
  layers: `{"name": "garden", "depth": 1100}, {"name": "arch", "depth": 500, "cutout": true}`,
  solids: [
    """
      \{"depth": 500, "outline": [[-600, -400], [600, -400], [600, 400], [-600, 400]],
       "holes": [[[-150, -80], [150, -80], [150, 80], [-150, 80]]]}
      """,
  ],
  border: 2,
}

const two_posts = Sample {
  keys: `{"frame": 1}, {"frame": 31, "x": 3000}, {"frame": 36}`,
  layers: """
    \{"name": "sky", "depth": 2000}, \{"name": "garden", "depth": 1000},
    \{"name": "lamp", "depth": 500, "cutout": true}, \{"name": "sign", "depth": 250, "cutout": true}
    """,
  solids: [board(500, 1450, -200, 1550, 400), board(250, 2900, -50, 3000, 50)],
  border: 2,
}

test "a cut-out with no solid at its depth is refused, and nothing is saved" with scenarios {
  with_tool(() => {
    expect run_shot(Sample { ..mistyped, layers: cutout_porch.layers }) == CommandResult {
      exit_code: 1,
      stderr: "field-guides: layer \"porch\" is a cut-out, but no solid is at its depth\n",
    }

    expect not has_folder("guides")
  })
}

test "a cut-out is never seen if only its air is" with scenarios {
  sample = Sample {
    layers: """
      \{"name": "statue", "depth": 1000, "cutout": true},
      \{"name": "gate", "depth": 800, "cutout": true}, \{"name": "porch", "depth": 500}
      """,
    solids: [
      board(500, -102, -400, 102, 400),
      board(1000, -203, -100, 203, 100),
      board(800, 800, -100, 900, 100),
    ],
    border: 2,
  }

  with_tool(() => {
    expect run_shot(sample) == CommandResult {
      stdout: """
        layer   depth      canvas  closest frame  pixels to paint  pixels to skip
        statue   1000  never seen
        gate      800  never seen
        porch     500   204 x 104              1           21,216               0

        """,
    }
  })
}

test "a cut-out has a border only where its artwork runs out of frame" with scenarios {
  with_tool(() => {
    expect run_shot(cutout_porch) == CommandResult {
      stdout: """
        layer   depth     canvas  closest frame  pixels to paint  pixels to skip
        garden   1000  204 x 104              1           17,472           3,600
        porch     500   44 x 104              1            4,160               0

        """,
    }

    expect saved_guide("porch").letters((0, 0), (4, 3)) == ["..bb", "..bb", "..OO"]
  })
}

test "a fence has a border where it runs behind a pillar, and is skipped beyond" with scenarios {
  with_tool(() => {
    expect run_shot(fence([board(1000, -600, 100, 2000, 300)])) == CommandResult {
      stdout: """
        layer  depth    canvas  closest frame  pixels to paint  pixels to skip
        fence   1000  164 x 24              1            2,520             720
        porch    500  44 x 104              1            4,160               0

        """,
    }

    expect saved_guide("fence").letters((40, 1), (46, 3)) == ["......", "OObb//"]
  })
}

test "an arch is scaled for the last frame that sees it, and its opening is white" with scenarios {
  with_tool(() => {
    expect run_shot(arch) == CommandResult {
      stdout: """
        layer   depth     canvas  closest frame  pixels to paint  pixels to skip
        garden   1100  284 x 144              7           40,896          55,904
        arch      500  504 x 254              4          116,016               0

        """,
    }

    stone: List<Text> = ["O".repeat(152)]
    expect saved_guide("arch").letters((176, 86), (328, 168))
      == stone + List.filled(80, "O{".".repeat(150)}O") + stone
    expect saved_numbers("arch") == ["1", "4"]
  })
}

test "glass is painted light blue and hides nothing, and stray smoke is warned of" with scenarios {
  sample = Sample {
    layers: `{"name": "garden", "depth": 1000}, {"name": "porch", "depth": 500, "cutout": false}`,
    solids: [
      porch.solids[0].replace(`"depth"`, `"sheer": false, "depth"`),
      named("Glass", sheer(board(500, 100, -400, 400, 400))),
      named("Smoke", sheer(board(300, -400, -400, 0, 400))),
    ],
    border: 2,
  }

  with_tool(() => {
    expect run_shot(sample) == CommandResult {
      stdout: porch_summary,
      stderr: `field-guides: warning: solids[2] "Smoke" at depth 300 is on no layer, `
        + "so nobody is told to paint it\n",
    }

    expect saved_guide("porch").letters((2, 50), (202, 51))
      == ["p".repeat(80) + "O".repeat(40) + "p".repeat(80)]
  })
}

test "a trunk is dark blue even among its leaves, which are light blue" with scenarios {
  sample = Sample {
    layers: `{"name": "garden", "depth": 1000}, {"name": "tree", "depth": 500, "cutout": true}`,
    solids: [board(500, -50, -100, 50, 400), sheer(board(500, -202, -200, 202, 0))],
    border: 2,
  }

  with_tool(() => {
    expect run_shot(sample) == CommandResult {
      stdout: """
        layer   depth     canvas  closest frame  pixels to paint  pixels to skip
        garden   1000  204 x 104              1           20,096           1,088
        tree      500    86 x 94              1            4,320               0

        """,
    }

    expect saved_guide("tree").letters((31, 21), (35, 23)) == ["pppp", "ppOO"]
    expect saved_guide("tree").letters((31, 41), (35, 43)) == ["ppOO", "..OO"]
  })
}

test "a post in a long pan has only the frames that see it" with scenarios {
  with_tool(() => {
    expect run_shot(two_posts, "--out guides --every 8") == CommandResult {
      stdout: """
        layer   depth     canvas  closest frame  pixels to paint  pixels to skip
        sky      2000  354 x 104              1           36,816               0
        garden   1000  504 x 104              1           52,416               0
        lamp      500    24 x 94             11            1,840               0
        sign      250    44 x 44             28            1,600               0

        """,
    }

    expect saved_numbers("lamp") == ["11", "16", "21"]
    expect saved_numbers("sign") == ["28", "31–36"]
    expect saved_guide("lamp").heading[4] == "Cut-out, first seen in frame 11 and last in frame 21."
    expect saved_guide("sign").heading[4] == "Cut-out, first seen in frame 28 and last in frame 36."
  })
}

test "a bird's guide leaves off the frame that would dwarf it" with scenarios {
  with_tool(() => {
    expect run_shot(bird) == CommandResult {
      stdout: """
        layer  depth       canvas  closest frame  pixels to paint  pixels to skip
        sky     5000  5440 x 3088              1       16,798,720               0
        bird     500    147 x 107              1              986               0

        """,
    }

    expect saved_numbers("bird") == ["1"] and saved_numbers("sky") == ["1", "48"]
    expect saved_guide("bird").paper.size().x < 4000.0
    expect saved_guide("bird").heading[4..] == [
      "Cut-out, first seen in frame 1 and last in frame 48.",
      "1 frame left off, for reaching more than two screen widths beyond the canvas.",
    ]
  })
}

test "the ordinary layers keep their cross when the cut-outs are too far apart" with scenarios {
  with_tool(() => {
    expect run_shot(two_posts, "--out guides --every 8").exit_code == 0
    for layer in ["sky", "garden"] {
      expect saved_shared_labels(layer) == ["0, 0"]
      expect saved_guide(layer).parts("legend", "text").last()?.text
        == "Shared cross: the same stage position on every guide but the cut-outs"
    }

    for layer in ["lamp", "sign"] {
      expect read_file("guides/{layer}.svg")?.lower_ascii().contains("shared") == false
    }
  })
}
