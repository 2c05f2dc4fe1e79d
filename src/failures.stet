// How a run can fail, with the exit code and the message for each way.
import cli
import io
import ./page
import ./stages

pub table Exit | code: u8 {
  inaccurate   | 1
  bad_input    | 2
  not_written  | 3
}

pub data Failure { exit: Exit, message: Text }

pub fn bad_input(folder: cli.File, reason: Str) -> Failure {
  Failure { exit: :bad_input, message: "{folder.text()}: {reason}" }
}

// Does some work on the page in `folder`. If that can't be read or is unsound, it's bad input.
pub fn blaming_page<T, E>(
  folder: cli.File,
  work: fn() -> T fails E | Failure | io.Error | page.Problem,
) -> T {
  {
    work() catch io.Error(error) { fail Failure { exit: :bad_input, message: error.unquoted() } }
  } catch page.Problem(problem) {
    fail bad_input(folder, problem.message())
  }
}

pub fn not_written(out: cli.File, reason: Str) -> Failure {
  Failure { exit: :not_written, message: "{out.text()}: {reason}" }
}

pub fn inaccurate(folder: cli.File?, pixel: stages.Disagreement) -> Failure {
  reason = "the SIMD scores at {pixel.x} {pixel.y} are too far from the plain version's"
  Failure {
    exit: :inaccurate,
    message: folder.map(named => "{named.text()}: {reason}") else reason,
  }
}
