// Sets up pages on a simulated machine, runs the command there, and reads back what it did.
import server/scenarios {
  CommandResult, main_host, read_file, read_file_bytes, run_command, write_file,
}
import ../drafts { photograph }
import ../main { with_tool }

// Saves a demo of 100 x 100 pixels as `page`.
pub fn with_page(scene: fn()) {
  with_tool(() => {
    expect run_command("demo --out page --width 100 --height 100") == CommandResult {}
    scene()
  })
}

// A page of two photographs and one row, so that it's quick to run many times.
pub fn with_tiny_page(scene: fn()) {
  with_tool(() => {
    uv: List<u16> = [900, 900, 900, 900, 900, 700, 700, 700, 100, 100, 100]
    red: List<u16> = [900, 900, 900, 900, 900, 900, 900, 900, 100, 100, 100]
    write_file("page/uv.tif", photograph(11, uv))
    write_file("page/red.tif", photograph(11, red))
    write_file("page/samples.txt", "parchment 0 0 4 1\nold_ink 5 0 3 1\nnew_ink 8 0 3 1\n")
    scene()
  })
}

// Small pages of two or three photographs, each in a folder of its own.
const small_pages = embed "../../test/pages/"

pub fn with_small_pages(scene: fn()) {
  with_tool(() => {
    for (name, bytes) in small_pages { write_file(name, bytes) }
    scene()
  })
}

// What the samples of second_leaf teach.
pub const second_leaf_weights = """
    old ink   new ink  weight of
      -3.70      0.25  blue.tif
      -0.01     -0.57  green.tif
       3.66     -1.11  red.tif
      13.43     39.82  separation from parchment, in standard deviations

  """

// What `faint --pool 1` prints.
pub const pooled_faint_summary = """
    old ink   new ink  weight of
     -16.79      0.61  blue.tif
       6.15     -0.90  green.tif
      14.09     -1.54  red.tif
       3.62     15.76  separation from parchment, in standard deviations
  pooled over 3 x 3 pixels; without that, old ink's separation is 1.16

          637   62.2%  bare parchment
          151   14.7%  old ink
          140   13.7%  uncertain
           96    9.4%  hidden by later ink
            0    0.0%  hidden by glare

  0 uncertain areas

  """

// What `faint_unmarked --pool 1 --learn-from faint_marked` prints.
pub const pooled_unmarked_summary = """
    old ink   new ink  weight of
     -11.54      0.32  blue.tif
       1.00     -0.64  green.tif
      13.83     -1.51  red.tif
       4.39     18.60  separation from parchment, in standard deviations
  pooled over 3 x 3 pixels; without that, old ink's separation is 1.64

          690   67.4%  bare parchment
          151   14.7%  old ink
           87    8.5%  uncertain
           96    9.4%  hidden by later ink
            0    0.0%  hidden by glare

  0 uncertain areas

  """

// The path and contents of each file that's in `folder`, however deep.
pub fn files_below(folder: Str) -> List<(Text, List<u8>)> {
  files = main_host().edit_disk(disk => copy disk.files)
  files.filter_map((path, bytes) => (Text(try path.strip_prefix("{folder}/")), bytes)).sorted()
}

// The pixels of a saved picture, which has to have `count` of them. The default suits `with_page`.
pub fn pixels(path: Str, count: Size = 100 * 100) -> List<u8> {
  file = read_file_bytes(path) else panic("{path} is missing")
  expect file.size == 256 + 1536 + count
  copy file.last_items(count)
}

// For each of the three pictures in `found`, whether each pixel is marked as hidden by glare.
pub fn glare_marks(count: Size) -> List<List<Bool>> {
  [("labels", u8(4)), ("enhanced", u8(255)), ("review", u8(255))].map(((name, marker)) => {
    pixels("found/{name}.tif", count).map(pixel => pixel == marker)
  })
}

// Returns what a run on the small pages printed.
pub fn summary_of(arguments: Str) -> Text {
  var printed = ""
  with_small_pages(() => {
    ran = run_command("enhance {arguments} --out found")
    expect ran.exit_code == 0 and read_file("found/summary.txt") == ran.stdout
    printed = ran.stdout
  })

  printed
}

// Returns what the run printed, once it's found to have left its five files alone in `found`.
pub fn summary_in_found(arguments: Str) -> Text {
  ran = run_command("enhance {arguments}")
  expect ran.exit_code == 0 and ran.stderr == "" and read_file("found/summary.txt") == ran.stdout
  expect files_below("found").map(((name, _)) => name)
    == ["enhanced.tif", "labels.tif", "review.tif", "summary.txt", "uncertain.csv"]

  ran.stdout
}

pub fn refusal(exit_code: u8, message: Str) -> CommandResult {
  CommandResult { exit_code, stderr: "undertext: {message}\n" }
}

pub fn expect_no_change(arguments: Str, exit_code: u8, message: Str) {
  before = main_host().edit_disk(disk => copy disk.files)
  expect run_command("enhance {arguments}") == refusal(exit_code, message)
  expect main_host().edit_disk(disk => copy disk.files) == before
}
