// Everything that the command writes goes through here.
import cores
import error
import file_details
import file_trees { TreeWriter }
import io
import system
import tasks
import unix { FileInfo }
import ./areas { Tiles }
import ./pictures { Picture }
import ./reading { Reading }
import ./replacing { refuse_if_holds_lab_names }
import ./strips { Rows, Strip }
import ./tiff { Extent, Length }

// Makes a new folder, which appears whole or not at all. With `may_replace`, it then takes the
// place of any folder of that name, which is removed with all that's in it, unless some of that may
// be the lab's.
pub fn save_folder<E>(
  folder: Path,
  fill: fn(edit TreeWriter) fails E | error.Error,
  may_replace: Bool = false,
) {
  claim before file_trees.save_tree_with(saved, used, _) {
    saved.bytes == folder.bytes
      and used.replace_target == may_replace
      and not used.allow_empty_target
  }

  // Nothing is replaced until it's been searched for the files of any page.
  claim before file_trees.save_tree_with(_, used, _) {
    if used.replace_target { refuse_if_holds_lab_names(folder) returned _ }
  }

  if may_replace { refuse_if_holds_lab_names(folder) }
  options = system.TreeOptions {
    max_total_bytes: Size.largest(),
    mode: 0o666,
    replace_target: may_replace,
  }

  file_trees.save_tree_with(folder, options, (edit writer) => {
    fill(edit writer)

    // A page may have been put there meanwhile.
    if may_replace { refuse_if_holds_lab_names(folder) }
  })
}

// Saves the results of a page, whose strips `read` is asked for on all cores. Returns the summary,
// which `describe` makes from the tiles and the number of uncertain areas.
pub fn save<E: Copy>(
  folder: Path,
  extent: Extent,
  side: Length,
  all_rows: [Rows],
  read: concurrent fn(Rows) -> Reading fails E,
  describe: fn(Tiles, Size) -> Text,
  may_replace: Bool = false,
) -> Text {
  proved require strips.is_division(all_rows, extent, side)

  // Apart from adding files to the new folder, it only fills in the pictures that it has added.
  claim never uses files except [
    files.read,
    save_folder,
    TreeWriter.add_file,
    unfinished_tree,
    io.Folder.open_to_write,
    Sheet.write,
    io.File.sync,
  ]

  var summary = ""
  save_folder(folder, (edit writer) => {
    tiles = match unfinished_tree(folder) {
      some(tree) => add_pictures_in_place(edit writer, tree, extent, side, all_rows, read)
      none => add_pictures_from_memory(edit writer, extent, side, all_rows, read)
    }

    doubted = tiles.areas()
    summary = describe(tiles, doubted.size)
    writer.add_file("uncertain.csv", fill: add => add(areas.to_csv(doubted)))
    writer.add_file("summary.txt", fill: add => add(summary))
  }, may_replace)

  summary
}

// If there are too few strips to go around, this leaves the cores free to share each one.
inline fn map_strips<R: Copy + Owned, E: Copy>(
  all_rows: [Rows],
  f: concurrent fn(Rows) -> R fails E,
) -> List<R> {
  if 2 * all_rows.size <= cores.count() { all_rows.map(f) } else { cores.map(all_rows, f) }
}

// Opens the folder that `save_folder` has begun, while that's still empty.
//
// A TreeWriter fills one file at a time, but the three pictures are drawn side by side. file_trees
// says that it builds NAME somewhere in .partial-tree-of-NAME, so if that holds only one folder,
// which is empty, that's the one. It's elsewhere if NAME is very long, or after some leftovers.
fn unfinished_tree(folder: Path) -> io.Folder? {
  name = try folder.name()
  :ok(handle) = FileInfo.open_parent(folder, :manage) else return none
  {
    parent = file_details.folder_of(io.File.of(handle, ""))
    stage = parent.subfolder(".partial-tree-of-{system.decode_file_name(name.bytes)}")
    [only] = stage.list().filter(entry => entry.stat.kind == :folder) else return none
    tree = stage.subfolder(only.name)
    if tree.list_names().is_empty() { tree } else { none }
  } catch _ {
    none  // The other way to save needs none of this, and reports whatever is really wrong.
  }
}

// A picture's file, and where its pixels begin.
type Sheet { picture: Picture, file: io.File, start: Size, width: Length }

fn Sheet.write(self, rows: Rows, pixels: [u8]) {
  claim before io.File.write_at(_, at, data) { at == @start + rows.top * @width and data == pixels }
  claim if succeeds { io.File.write_at returned _ }

  @file.write_at(@start + rows.top * @width, pixels)
}

// Each core writes a strip as soon as it has read it, and keeps only its tiles.
fn add_pictures_in_place<E: Copy>(
  edit writer: TreeWriter,
  tree: io.Folder,
  extent: Extent,
  side: Length,
  all_rows: [Rows],
  read: concurrent fn(Rows) -> Reading fails E,
) -> Tiles {
  proved require strips.is_division(all_rows, extent, side)

  var sheets = List<Sheet>()
  for picture in Picture.all {
    header = tiff.palette_header(extent, picture.palette())
    writer.add_file(picture.file_name, fill: add => add(header))
    file = tree.open_to_write(picture.file_name, create: false, durable: false)
    sheets.push(Sheet { picture, file, start: header.size, width: extent.width })
  }

  tiles = tasks.cancel_when(
    () => write_strips(sheets, extent, side, all_rows, read),
    () => tasks.each_index(sheets.size, i => keep_syncing(sheets[i].file)),
  )

  // A sync that failed meanwhile is reported only through the same handle.
  tasks.each_index(sheets.size, i => sheets[i].file.sync())
  tiles
}

fn write_strips<E: Copy>(
  sheets: [Sheet],
  extent: Extent,
  side: Length,
  all_rows: [Rows],
  read: concurrent fn(Rows) -> Reading fails E,
) -> Tiles {
  proved require strips.is_division(all_rows, extent, side)

  claim if succeeds { result.height == extent.height }

  parts =
    map_strips(all_rows, rows => write_strip(Strip(rows, read(rows), extent.width, side), sheets))
  prove every k, rows in all_rows { parts[k].height == rows.count }
  strips.join(parts, all_rows, extent, side)
}

fn write_strip(strip: Strip, sheets: [Sheet]) -> Tiles {
  require sheets.size == Picture.all.size
  require every n, sheet in sheets {
    sheet.picture == Picture.all[n] and sheet.width == strip.width
  }

  // A sheet only gets its own picture's pixels, for the rows where they're written.
  claim before Sheet.write(sheet, rows, pixels) { strip.is_drawn(sheet.picture, rows, pixels) }
  claim never uses files except [Sheet.write]

  // No piece is left out, since it would read as bare parchment.
  claim if succeeds {
    every rows in strip.pieces() {
      every picture in Picture.all { is_written(picture, rows) }
    }
  }

  claim if succeeds { result == strip.tiles and result.height == strip.rows.count }

  for rows in strip.pieces() {
    var pixels = List<u8>.filled(rows.count * strip.width, 0)
    for n, sheet in sheets {
      // The earlier sheets already have these rows.
      invariant every picture in Picture.all[..n] { is_written(picture, rows) }

      strip.draw(sheet.picture, rows, edit pixels)
      sheet.write(rows, pixels)
    }
  }

  strip.tiles
}

spec fn is_written(picture: Picture, rows: Rows) -> Bool {
  any Sheet.write(sheet, written, _) returned _ { sheet.picture == picture and written == rows }
}

// The disk takes about as long as the cores do, so it has to work at the same time.
fn keep_syncing(file: io.File) {
  while tasks.sleep(2ms) == :woke {
    file.sync() catch _ {}  // The next write or sync fails too.
  }
}

fn add_pictures_from_memory<E: Copy>(
  edit writer: TreeWriter,
  extent: Extent,
  side: Length,
  all_rows: [Rows],
  read: concurrent fn(Rows) -> Reading fails E,
) -> Tiles {
  proved require strips.is_division(all_rows, extent, side)

  claim if succeeds { result.height == extent.height }

  all_strips = map_strips(all_rows, rows => Strip(rows, read(rows), extent.width, side))
  prove every k, rows in all_rows {
    all_strips[k].rows == rows and all_strips[k].tiles.height == rows.count
  }

  tiles = strips.join(all_strips.map(strip => strip.tiles), all_rows, extent, side)
  for picture in Picture.all {
    writer.add_file(picture.file_name, fill: add => {
      add(tiff.palette_header(extent, picture.palette()))
      for strip in all_strips {
        for rows in strip.pieces() {
          var pixels = List<u8>.filled(rows.count * strip.width, 0)
          strip.draw(picture, rows, edit pixels)
          add(pixels)
        }
      }
    })
  }

  tiles
}
