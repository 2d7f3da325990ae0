// Runs the real main on a simulated machine, for the tests of several modules.
import server/scenarios { CommandResult, read_file, run_command, write_file }
import ./main
import ./painter
import ./plane { Point }
import ./samples { Sample, board, named }

pub const pan = Sample {
  keys: `{"frame": 1}, {"frame": 11, "x": 100}`,
  layers: `{"name": "sky", "depth": 200}, {"name": "hills", "depth": 100}`,
  solids: [named("Ridge", board(100, -500, 0, 500, 99))],
  border: 5,
}.json()

// The ridge hides the lower half of the sky, which moves half as far as the hills do.
pub const pan_summary = """
  layer  depth     canvas  closest frame  pixels to paint  pixels to skip
  sky      200   260 x 60              1           15,600          11,250
  hills    100  310 x 110              1           34,100               0

  """

// The machine starts with one file, pan.json.
pub fn with_tool(scene: fn()) {
  scenarios.run(main.main, autostart: false, files: [("pan.json", pan)], scene)
}

pub fn run_shot(sample: Sample, options: Str = "--out guides") -> CommandResult {
  write_file("shot.json", sample.json())
  run_command("shot.json {options}".trim())
}

pub fn saved_guide(layer: Str) -> painter.Guide {
  svg = read_file("guides/{layer}.svg") else panic("the guide was saved")
  painter.Guide.of_seen(svg)
}

pub fn saved_numbers(layer: Str) -> List<Text> {
  saved_guide(layer).parts("numbers", "text").map(number => number.text)
}

pub fn saved_shared_labels(layer: Str) -> List<Text> {
  saved_guide(layer).parts("shared-cross-label", "text").map(label => label.text)
}

pub fn saved_path(layer: Str) -> List<List<Point>> {
  saved_guide(layer).parts("camera-path", "path")[0].lines()
}

pub fn has_folder(name: Str) -> Bool {
  scenarios.main_host().edit_disk(disk => disk.is_folder(name))
}
