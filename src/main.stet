import cli
import io
import system
import ./demo/demo

// Brings out the erased writing beneath a manuscript's later text.
type Command =
  | demo(Demo)  // make up a page to try it on

data Demo {
  out: cli.File,            // the folder to create
  width: demo.Side = 960,   // in pixels
  height: demo.Side = 660,  // in pixels
}

Command is cli.Cli
Demo is cli.Cli { out as "--out FOLDER" }

const not_written = 3

fn report(exit_code: u8, message: Str) -> u8 {
  io.report(exit_code, "undertext: {system.unquoted_line(message)}")
}

fn main() -> u8 {
  command = cli.read<Command>("undertext") catch e { return cli.report(e) }
  match command {
    :demo(options) => demo.save(options.out.path(), options.width, options.height) catch e {
      return report(not_written, "{options.out.text()}: {e}")
    }
  }

  0
}
