import cli
import io
import system
import ./areas { Tiles }
import ./demo/demo
import ./page
import ./results
import ./samples
import ./stages { Glare }
import ./tiff
import ./weighting { Weighting }

// Brings out the erased writing beneath a manuscript's later text.
type Command =
  | enhance(page: cli.File, Enhance)  // enhance and label a folder of photographs
  | demo(Demo)                        // make up a page to try it on

data Enhance {
  out: cli.File,            // the folder to create
  glare: GlareRatio = 1.5,  // how many times as bright as parchment is glare
  clip: ClipLevel?,         // the level at which the camera clips, such as 4095
  tile: tiff.Length = 32,   // the side of the squares that make up uncertain areas
  verify: Bool,             // compare every SIMD score with the plain version's
}

// The SIMD scores' tolerance relies on the upper limit.
type GlareRatio = F64 where 1.0 < it <= 4.0, "must be above 1, and at most 4"
type ClipLevel = u16 where it > 0

data Demo {
  out: cli.File,            // the folder to create
  width: demo.Side = 960,   // in pixels
  height: demo.Side = 660,  // in pixels
}

Command is cli.Cli

Enhance is cli.Cli {
  out as "--out FOLDER", glare as "--glare RATIO", clip as "--clip LEVEL", tile as "--tile PIXELS"
}

Demo is cli.Cli { out as "--out FOLDER" }

table Exit    | code: u8 {
  inaccurate  | 1
  bad_input   | 2
  not_written | 3
}

data Failure { exit: Exit, message: Text }

fn enhance(folder: cli.File, options: Enhance) {
  // Saving checks this too, but only after all the work.
  if io.exists(options.out.path()) { fail not_written(options.out, "it already exists") }

  opened = page.open(folder.path())
  marked = samples.parse(io.read_text("{folder.path()}/samples.txt"), opened.extent)
  correction =
    stages.correction_for(opened, Glare { ratio: options.glare, clip_level: options.clip })
  learned = stages.learn(opened, correction, marked)
  checking: stages.Checking = if options.verify { :every_pixel } else { :some_pixels }
  found = stages.read_page(opened, correction, learned, checking)
  tiles = Tiles.of(found.labels, opened.extent, options.tile)
  results.save(options.out.path(), opened.extent, found, tiles) catch e {
    fail not_written(options.out, "{e}")
  }
}

fn not_written(out: cli.File, reason: Str) -> Failure {
  Failure { exit: :not_written, message: "{out.text()}: {reason}" }
}

fn bad_input(take message: Text) -> Failure { Failure { exit: :bad_input, message } }

fn run(command: Command) {
  match command {
    :enhance(folder, options) => enhance(folder, options) catch e {
      fail match e {
        Failure(failure) => failure
        stages.Disagreement(pixel) => Failure {
          exit: :inaccurate,
          message: "the SIMD scores at {pixel.x} {pixel.y} are too far from the plain version's",
        }
        io.Error(error) => bad_input(error.unquoted())
        page.Problem(problem) => bad_input("{folder.text()}: {problem.message()}")
        samples.Problem(problem) => bad_input("{folder.text()}: samples.txt: {problem.message()}")
        weighting.Problem(problem) => bad_input("{folder.text()}: samples.txt: {problem.message()}")
      }
    }
    :demo(options) => demo.save(options.out.path(), options.width, options.height) catch e {
      fail not_written(options.out, "{e}")
    }
  }
}

fn main() -> u8 {
  command = cli.read<Command>("undertext") catch e { return cli.report(e) }
  run(command) catch failure {
    return io.report(failure.exit.code, "undertext: {system.unquoted_line(failure.message)}")
  }

  0
}
