import cli
import error
import file_trees { TreeWriter }
import io
import system
import ./demo/demo
import ./failures { Failure, bad_input, blaming_page, inaccurate, not_written }
import ./glare { GlareOptions, GlareRatio }
import ./lighting { Correction }
import ./page { Page }
import ./pooling { Pooling }
import ./reading { Reading }
import ./replacing { refuse_if_holds_input, refuse_if_name_taken }
import ./results
import ./samples
import ./stages { Checking, Reader }
import ./strips { Rows }
import ./summary
import ./tiff
import ./weighting { Weighting }
import ./window { Radius }

// The lab's files are only read. Whatever is written goes into a new folder, through `results`.
claim never uses files except [files.read, results.save, results.save_folder, TreeWriter.add_file]

// Brings out the erased writing beneath a manuscript's later text.
type Command =
  | enhance(page: cli.File, Enhance)  // enhance and label a folder of photographs
  | demo(Demo)                        // make up a page to try it on

data Enhance {
  out: cli.File,            // the folder to create
  replace: Bool,            // if that folder exists and has no lab's files, replace it
  learn_from: cli.File?,    // use the samples that were marked on another page
  glare: GlareRatio = 1.5,  // how many times as bright as the usual parchment is glare
  clip: ClipLevel?,         // the level at which the camera clips, in place of a guess
  pool: Radius?,            // read faint writing from the pixels up to this far away, 1 to 8
  tile: tiff.Length = 32,   // the side of the squares that make up uncertain areas
  verify: Bool,             // compare every SIMD score with the plain version's
}

type ClipLevel = u16 where it > 0

fn Enhance.glare_options(self) -> GlareOptions { GlareOptions { ratio: @glare, clip_level: @clip } }

fn Enhance.checking(self) -> Checking {
  if @verify { :every_pixel } else { :some_pixels }
}

data Demo {
  out: cli.File,            // the folder to create
  width: demo.Side = 960,   // in pixels
  height: demo.Side = 660,  // in pixels
}

Command is cli.Cli

Enhance is cli.Cli {
  out as "--out FOLDER",
  learn_from as "--learn-from PAGE",
  glare as "--glare RATIO",
  clip as "--clip LEVEL",
  pool as "--pool R",
  tile as "--tile PIXELS"
}

Demo is cli.Cli { out as "--out FOLDER" }

// What a page's samples teach. There's no `pooling` without `--pool`.
data Learned { weighting: Weighting, pooling: Pooling? }

// A page's photographs, and the folder to name in messages about it.
type Opened { folder: cli.File, page: Page }

fn open(folder: cli.File) -> Opened {
  Opened { folder, page: blaming_page(folder, () => page.open(folder.path())) }
}

fn Opened.correction(self, options: Enhance) -> Correction {
  blaming_page(@folder, () => stages.correction_for(@page, options.glare_options()))
}

// Estimates the page's lighting, and learns from its samples.
fn Opened.learn(self, options: Enhance) -> (Correction, Learned) {
  blaming_page(@folder, () => {
    marked = samples.parse(io.read_text("{@folder.path()}/samples.txt"), @page.extent)
    @page.prepare_for(marked.sum(sample => Int(sample.height)))
    correction = @correction(options)
    weighting = stages.learn(@page, correction, marked)
    radius = options.pool else return (correction, Learned { weighting, pooling: none })
    reader = Reader { page: @page, correction, weighting, checking: options.checking() }
    pooling = reader.learn_pooled(marked, radius)
    (correction, Learned { weighting, pooling })
  }) catch e {
    fail match e {
      Failure(failure) => failure
      samples.Problem(problem) => bad_input(@folder, "samples.txt: {problem.message()}")
      weighting.Problem(problem) => bad_input(@folder, "samples.txt: {problem.message()}")
      pooling.Refused(refused) => bad_input(@folder, "samples.txt: {refused.message()}")
      stages.Disagreement(pixel) => inaccurate(@folder, pixel)
    }
  }
}

fn read_strip(folder: cli.File, reader: Reader, rows: Rows, pooling: Pooling?) -> Reading {
  claim if succeeds { result.labels.size == rows.count * reader.page.extent.width }
  claim if succeeds { Reader.read_rows never failed }

  blaming_page(folder, () => reader.read_rows(rows, pooling)) catch stages.Disagreement(pixel) {
    fail inaccurate(none, pixel)
  }
}

// Weights belong to colors of light, and only the photographs' names say which those are.
fn learn_elsewhere(teacher: Opened, band_names: [Text], options: Enhance) -> Learned {
  if teacher.page.band_names() != band_names {
    fail bad_input(teacher.folder, "its photographs don't have the same names as the page's")
  }

  (_, learned) = teacher.learn(options)
  learned
}

fn enhance(folder: cli.File, options: Enhance) {
  // No test would notice if --verify were ignored, since the results are the same.
  claim before Reader.read_rows(self: used) { (used.checking == :every_pixel) == options.verify }

  // Without --pool, nothing is pooled.
  claim if options.pool is none { Reader.learn_pooled never called }
  claim before Reader.read_rows(pooling: used) { used?.radius == options.pool }

  // No page is learned from or labeled until it's been found to have no blank photograph.
  claim before stages.learn(used, _, _) { Page.refuse_if_blank(used) returned _ }
  claim before Reader.learn_pooled(self: used) { Page.refuse_if_blank(used.page) returned _ }
  claim before Reader.read_rows(self: used) { Page.refuse_if_blank(used.page) returned _ }

  // Only --out is ever replaced, and only with --replace.
  claim before results.save_folder(saved, _, may_replace) {
    saved.bytes == options.out.path().bytes and may_replace == options.replace
  }

  // It isn't replaced until it's been found to hold neither page's files.
  claim before results.save_folder(_, _, may_replace) {
    if may_replace {
      refuse_if_holds_input(options.out, folder) returned _
        and if options.learn_from is some(other) {
          refuse_if_holds_input(options.out, other) returned _
        }
    }
  }

  refuse_if_name_taken(options.out, options.replace)

  subject = open(folder)
  (extent, band_names) = (subject.page.extent, subject.page.band_names())
  (correction, learned) = match options.learn_from {
    some(other) => {
      taught = learn_elsewhere(open(other), band_names, options)
      subject.page.preload()
      (subject.correction(options), taught)
    }
    none => subject.learn(options)
  }

  if options.replace {
    refuse_if_holds_input(options.out, folder)
    if options.learn_from is some(other) { refuse_if_holds_input(options.out, other) }
  }

  reader = Reader {
    page: subject.page,
    correction,
    weighting: learned.weighting,
    checking: options.checking(),
  }

  text = results.save(
    options.out.path(),
    extent,
    options.tile,
    strips.divide(extent, options.tile),
    rows => read_strip(folder, reader, rows, learned.pooling),
    (tiles, doubted) => {
      summary.describe(
        band_names, learned.weighting, tiles.totals, doubted, correction.glare.clips,
        learned.pooling,
      )
    },
    may_replace: options.replace,
  ) catch e {
    fail match e {
      Failure(failure) => failure
      error.Error(reason) => not_written(options.out, "{reason}")
      io.Error(reason) => not_written(options.out, "{reason.reason}")
    }
  }

  Stdout.write(text)
}

fn run(command: Command) {
  match command {
    :enhance(folder, options) => enhance(folder, options)
    :demo(options) => demo.save(options.out.path(), options.width, options.height) catch e {
      fail not_written(options.out, "{e}")
    }
  }
}

fn main() -> u8 {
  command = cli.read<Command>("undertext") catch e { return cli.report(e) }
  run(command) catch failure {
    return io.report(failure.exit.code, "undertext: {system.unquoted_line(failure.message)}")
  }

  0
}
