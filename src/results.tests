import random
import sim
import system { FakeDisk }
import unix
import ./fast { RowScores }
import ./labels { Margins }

with Fs, Disk, FileInfo, FileControl = FakeDisk.new(), Process = unix.FakeProcess.new()

const width = 7
const height = 11
const side = 2

fn test_extent() -> Extent { Extent { width, height } }

// Some rows of a page that has every label.
fn reading_of(rows: Rows) -> Reading {
  var found = Reading(0)
  for y in rows.top..rows.top + rows.count {
    var rng = random.new(y)
    scores = RowScores {
      old_ink: List.filled_by(width, _ => F32(rng.float())),
      new_ink: List.filled_by(width, _ => F32(rng.float().powi(3))),
      misfit: List.filled(width, 0.0),
      glare: List.filled_by(width, _ => F32(1.1 * rng.float())),
    }

    found.add_row(scores, width, Margins { old_ink: 0.125, new_ink: 0.125 })
  }

  found
}

fn save_page(folder: Path, may_replace: Bool = false) -> Text {
  all_rows = Rows { top: 0, count: height }.divide(4)
  save(
    folder,
    test_extent(),
    side,
    all_rows,
    rows => {
      _ = tasks.sleep(1ms * rows.top)  // The files are synced between strips.
      reading_of(rows)
    },
    (tiles, doubted) => "{tiles.totals} {doubted}",
    may_replace,
  )
}

// A slow model, which draws each picture from the whole page's labels.
fn model_files() -> List<(Text, List<u8>)> {
  found = reading_of(Rows { top: 0, count: height })
  tiles = Tiles.of(found.labels, test_extent(), side)
  doubts = List.filled_by(height, y => tiles.doubts_along(y)).flatten()
  var files = Picture.all.map(picture => {
    var pixels = List<u8>.filled(width * height, 0)
    match picture {
      :enhanced => pictures.enhanced_row(found.labels, found.shades, edit pixels)
      :review => pictures.review_row(found.labels, found.shades, doubts, edit pixels)
      :labels => pictures.labels_row(found.labels, edit pixels)
    }

    (Text(picture.file_name), tiff.palette_header(test_extent(), picture.palette()) + pixels)
  })

  files.push(("uncertain.csv", areas.to_csv(tiles.areas()).into_bytes()))
  files.push(("summary.txt", copy "{tiles.totals} {tiles.areas().size}".bytes))
  files.sorted()
}

fn files_in(folder: Path) -> List<(Text, List<u8>)> {
  io.list_names(folder).map(name => (name, io.read("{folder}/{name}")))
}

test "the unfinished folder is found, so strips needn't be kept in memory" {
  folder: Path = if each(false, true) { "found" } else { "found/" }
  save_folder(folder, (edit _) => { expect unfinished_tree(folder) is not none })
}

test "strips that are saved by several cores at once make up the whole page" {
  summary = simulate(() => some(save_page("found")) catch _ { none })
  Disk.restart(Sim.below(9))  // The power fails, and what wasn't synced may be lost.
  expect summary is not none or Sim.has_faults()
  if io.exists("found") { expect files_in("found") == model_files() }
  if summary is some(text) { expect io.read_text("found/summary.txt") == text }
}

test "the results are the same if the folder's name is too long to be found" {
  folder: Path = "./{"n".repeat(250)}"
  _ = save_page(folder)
  expect files_in(folder) == model_files()
}

test "a folder that was left where the unfinished one goes is never mistaken for it" {
  io.make_folders(".partial-tree-of-found/left")
  if each(false, true) { io.save(".partial-tree-of-found/left/labels.tif", "old") }
  _ = save_page("found")
  expect files_in("found") == model_files()
}

data Unreadable {}

test "a strip that can't be read leaves nothing behind, though others were written" {
  io.make_folders("day")
  all_rows = Rows { top: 0, count: height }.divide(4)
  expect save(
    "day/found",
    test_extent(),
    side,
    all_rows,
    rows => if rows.top == 8 { fail Unreadable {} } else { reading_of(rows) },
    (_, _) => "",
  ) fails Unreadable {}

  expect io.list_names("day").is_empty()
}

test "a strip that lacks a row is never saved, since that row would read as bare parchment" {
  sim.allow_panics(1)
  all_rows = Rows { top: 0, count: height }.divide(4)
  expect tasks.isolated(
    () => save(
      "found",
      test_extent(),
      side,
      all_rows,
      rows => reading_of(Rows { ..rows, count: min(rows.count, height - 1 - rows.top) }),
      (_, _) => "",
    )
  ) fails tasks.StopReport { .. }

  expect not io.exists("found")
}

// One of these has the name of a new file, and the other doesn't.
fn save_old_files(folder: Path) -> List<(Text, List<u8>)> {
  io.make_folders(folder)
  for name in ["labels.tif", "stale.txt"] { io.save("{folder}/{name}", "old") }
  files_in(folder)
}

test "a folder is replaced only if that's asked for, and leaves nothing behind" {
  Fs.supports_swaps = each(true, false)
  name = each("found", "n".repeat(250))
  folder: Path = "day/{name}"
  before = save_old_files(folder)
  expect save_page(folder) fails error.Error { code: "exists", .. }
  expect files_in(folder) == before

  _ = save_page(folder, may_replace: true)
  expect files_in(folder) == model_files() and io.list_names("day") == [name]
}

test "the unfinished folder is found beside the one that it will replace, which is still whole" {
  before = save_old_files("found")
  save_folder("found", may_replace: true, fill: (edit writer) => {
    expect unfinished_tree("found") is not none
    writer.add_file("labels.tif", fill: add => add("new"))
    expect files_in("found") == before
  })
}

test "whatever fails, a folder that's being replaced holds all the old files or all the new" {
  before = save_old_files("found")
  summary = simulate(() => some(save_page("found", may_replace: true)) catch _ { none })
  Disk.restart(Sim.below(9))  // The power fails, and what wasn't synced may be lost.
  expect summary is not none or Sim.has_faults()
  expect files_in("found") == model_files() or (summary is none and files_in("found") == before)
}

test "a strip that can't be read leaves the old folder as it was" {
  before = save_old_files("day/found")
  expect save(
    "day/found",
    test_extent(),
    side,
    Rows { top: 0, count: height }.divide(4),
    rows => if rows.top == 8 { fail Unreadable {} } else { reading_of(rows) },
    (_, _) => "",
    may_replace: true,
  ) fails Unreadable {}

  expect files_in("day/found") == before and io.list_names("day") == ["found"]
}

// A sync that starts beside the writes is still running after the last of them. As on a real disk,
// canceling the wait for it doesn't stop it, so it can fail with nobody waiting for the answer.
type SlowSyncs {}

SlowSyncs is Disk {
  fn sync_yielding(self, f: system.OpenFile, whole: Bool) -> Disk.sync_yielding {
    _ = tasks.sleep(1s)
    match Disk.sync(f, whole) {
      :done => :done
      :failed(reason) => :failed(reason)
    }
  }

  forward open,
    open_like,
    open_to_change,
    open_above,
    save_target,
    draft,
    draft_in_turn,
    draft_like,
    create_to_replace,
    publish,
    copy_range,
    read_at,
    read_at_yielding,
    write_at,
    sync,
    resize,
    reserve,
    truncate_and_reopen,
    size,
    stat_file,
    lock,
    is_locked,
    sync_parent,
    unlink,
    keep_open,
    free_space,
    close,
    real_path
}

test "a sync that fails after a picture's last write isn't overlooked" {
  // This tries each change that a save makes, and then none.
  changes = 40
  passing = each(0..=changes)
  Fs.failing_changes = [passing]
  with Disk = SlowSyncs {} {
    is_saved = {
      _ = save_page("found")
      true
    } catch _ {
      false
    }

    expect is_saved or passing < changes
    expect io.exists("found") or not is_saved
  }

  if passing == changes { expect Fs.changes_tried <= changes }
  Fs.failing_changes = []
  Disk.drop_cache()
  if io.exists("found") { expect files_in("found") == model_files() }
}
