// Checks which files a run saves, and which it leaves alone.
import server/scenarios { CommandResult, check_concurrent, read_file, run_command, write_file }
import ./command { has_folder, pan, pan_summary, with_tool }
import ./samples { Sample, guides_for }
import ./shot

const old_files: List<Text> = ["guides/sky.svg", "guides/hills.svg", "guides/gone.svg"]

test "a guide is saved for each layer" with scenarios {
  with_tool(() => {
    expect run_command("pan.json --out new/guides") == CommandResult { stdout: pan_summary }
    expect (read_file("new/guides/sky.svg") else "").contains("Canvas 260 × 60 px")
    expect (read_file("new/guides/hills.svg") else "").contains("Canvas 310 × 110 px")
  })
}

test "a refusal for a later layer leaves every old guide alone" with scenarios {
  with_tool(() => {
    expect run_command("pan.json -o guides").exit_code == 0
    before = read_file("guides/sky.svg")
    write_file("dive.json", pan.replace(`"x": 100`, `"z": 99.999`))
    expect run_command("dive.json -o guides").exit_code == 1
    expect read_file("guides/sky.svg") == before
  })
}

test "no kind of refusal changes a guide, makes a folder or prints a table" with scenarios {
  (before, after, reason) = each(
    (`"x": 100`, `"zom": 2`, "zom"),
    (`"x": 100`, `"tilt": -80`, "sees to the horizon"),
    (`"x": 100`, `"z": 99.999`, "more than a million pixels"),
    (`"x": 100`, `"x": 1e9, "z": 99.99999`, "a solid reaches too far"),
    (`"frame": 1}, {"frame": 11, "x": 100`, `"frame": 1, "x": 1e9, "z": 199.9999`, "too far from"),
    (`[500, 99], [-500, 99]]`, `[500, 99]], "holes": [[[0, 0], [1, 1]]]`, "three points"),
    (`"depth": 200`, `"depth": 200, "cutout": true`, "is a cut-out"),
    (`"border": 5`, `"brush": 1001`, "brush"),
  )
  with_tool(() => {
    for file in old_files { write_file(file, "old") }
    write_file("bad.json", pan.replace(before, after))
    for folder in ["guides", "new"] {
      ran = run_command("bad.json -o {folder}")
      expect ran.exit_code == 1 and ran.stdout == "" and ran.stderr.contains(reason)
    }

    expect old_files.all(file => read_file(file) == "old")
    expect has_folder("guides") and not has_folder("new")
  })
}

test "a guide never replaces the shot" with scenarios {
  with_tool(() => {
    write_file("hills.svg", pan)
    expect run_command("hills.svg -o .").exit_code == 3
    expect read_file("hills.svg") == pan and read_file("sky.svg") is none
  })
}

test "a folder that can't be made exits with 3" with scenarios {
  with_tool(() => { expect run_command("pan.json -o pan.json").exit_code == 3 })
}

test "each kind of failure gives its exit code and its reason, and saves nothing" with scenarios {
  (file, keys, options, exit_code, reason) = each(
    ("shot.json", `{"frame": 1}, {"frame": 2, "z": 999.9}`, "--out guides", 1, "million"),
    ("shot.json", `{"frame": 1}, {"frame": 2, "zom": 2}`, "--out guides", 1, "zom"),
    ("shot.json", `{"frame": 1}`, "--out guides --every 0", 2, "--every"),
    ("sky.svg", `{"frame": 1}`, "--out .", 3, "sky.svg"),
  )
  source = Sample { keys, layers: `{"name": "sky", "depth": 1000}`, border: 2 }.json()
  with_tool(() => {
    write_file(file, source)
    ran = run_command("{file} {options}")
    expect ran.exit_code == exit_code and ran.stdout == "" and ran.stderr.contains(reason)
    expect read_file(file) == source and not has_folder("guides")
  })
}

test "whatever fails, each guide is the old one or the whole new one" with scenarios {
  [sky, hills] = guides_for(shot.parse(pan)) else panic("there are two layers")
  with_tool(() => {
    for file in old_files { write_file(file, "old") }
    ran = simulate(() => run_command("pan.json -o guides"))
    for (file, svg) in [("guides/sky.svg", sky), ("guides/hills.svg", hills)] {
      expect read_file(file) == svg or (ran.exit_code != 0 and read_file(file) == "old")
    }

    expect read_file("guides/gone.svg") == "old" and read_file("pan.json") == pan
  })
}

test "two runs can save in one new folder at the same time" with scenarios {
  with_tool(() => {
    write_file("other.json", pan.replace(`"hills"`, `"dunes"`).replace(`"sky"`, `"sea"`))
    check_concurrent("pan.json -o guides", each("pan.json -o guides", "other.json -o guides"))
  })
}
