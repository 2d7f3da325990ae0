// field-guides SHOT [--out FOLDER] [--every N]
//
// Reads a shot, prints the canvas that each layer needs, and saves a guide for each.
import cli
import io
import json
import system
import ./camera
import ./frames
import ./guide
import ./plan
import ./shared_cross
import ./shot
import ./summary
import ./warnings

// Works out how much of each background layer a moving camera sees.
data Options {
  shot: cli.File,
  out: cli.File?,              // save each layer's guide in FOLDER, as LAYER.svg
  interval: frames.Interval?,  // draw every Nth frame, as well as the keys
}

Options is cli.Cli {
  shot as "SHOT", out as "-o --out FOLDER", interval as "--every N"
}

// The ways that a run can fail. Each one holds the message for the user.
type Failure = refused(Text) | read_failed(Text) | write_failed(Text)

fn run(options: Options) {
  // Nothing is saved until every layer has been worked out, so a refused shot changes no file.
  claim before io.save(_, _) { plan.for_layers returned _ }
  claim if fails Failure.refused(_) { io.save never called and io.make_folders never called }
  claim if options.out is none { io.save never called and io.make_folders never called }
  claim never uses files except [files.read, io.save, io.make_folders]

  // A run with `--out` succeeds only after a save for each of the shot's layers.
  claim if succeeds and options.out is not none {
    last shot.parse returned scene
      and io.save.calls.size == scene.layers.size
      and not io.save failed _
  }

  // A run that succeeds prints a line for each warning, and one that fails prints none.
  claim if fails { io.print_error never called }
  claim if succeeds {
    last warnings.of returned found and io.print_error.calls.size == found.size
  }

  source = io.read(options.shot.path()) catch e { fail Failure.read_failed("{e}") }
  parsed = shot.parse(source) catch e {
    fail Failure.refused(match e {
      json.Error(mistake) => "{mistake}"
      shot.EmptyCutout(empty) => empty.message()
    })
  }

  views = camera.views(parsed) catch e { fail Failure.refused(e.message()) }
  plans = plan.for_layers(parsed, views) catch e { fail Failure.refused(e.message()) }
  if options.out is some(folder) {
    fields = frames.choose(views, options.interval)
    common = shared_cross.choose(plans)
    guides = plans.map(job => {
      Guide { name: job.layer.name, svg: guide.draw(parsed, views, fields, common, job) }
    })

    save_guides(guides, folder.path(), options.shot.path()) catch e {
      fail Failure.write_failed("{e}")
    }
  }

  io.write_stdout(summary.of(plans)) catch e { fail Failure.write_failed("{e}") }

  // These come last, since a run that fails gives only its reason.
  for warning in warnings.of(parsed) {
    io.print_error("field-guides: warning: {warning.message()}")
  }
}

data Guide { name: Text, svg: Text }

fn Guide.file_in(self, folder: Path) -> Path { "{folder}/{@name}.svg" }

fn save_guides(guides: [Guide], folder: Path, shot_file: Path) {
  // It succeeds only if every guide has been saved.
  claim if succeeds { io.save.calls.size == guides.size and not io.save failed _ }

  // Each save is of the next guide, so none is saved in place of another.
  claim before io.save(_, contents) { contents == guides[io.save.calls.size].svg.bytes }

  for drawn in guides {
    file = drawn.file_in(folder)
    if io.is_same_file(file, shot_file) { fail io.error(file, :exists) }
  }

  io.make_folders(folder)
  for drawn in guides { io.save(drawn.file_in(folder), drawn.svg) }
}

fn report_error(exit_code: u8, message: Str) -> u8 {
  io.report(exit_code, "field-guides: {system.unquoted_line(message)}")
}

fn main() -> u8 {
  options = cli.read<Options>("field-guides") catch e { return cli.report(e) }
  run(options) catch failure {
    return match failure {
      :refused(message) => report_error(1, message)
      :read_failed(message) => report_error(2, message)
      :write_failed(message) => report_error(3, message)
    }
  }

  0
}
