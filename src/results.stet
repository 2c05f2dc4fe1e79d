// Everything that the command writes goes through here.
import error
import file_trees { TreeWriter }
import system
import ./areas { Area, Tiles }
import ./pictures
import ./reading { Reading }
import ./tiff { Extent, Palette }

// Makes a new folder, which appears whole or not at all. It never replaces anything.
pub fn save_folder(folder: Path, fill: fn(edit TreeWriter) fails error.Error) {
  options = system.TreeOptions { max_total_bytes: Size.largest(), mode: 0o666 }
  file_trees.save_tree_with(folder, options, fill)
}

pub data Results { extent: Extent, found: Reading, tiles: Tiles, areas: List<Area>, summary: Text }
  where found.labels.size == extent.width * extent.height

pub fn save(folder: Path, results: Results) {
  Results { extent, found, tiles, .. } = results
  width = extent.width
  save_folder(folder, (edit writer) => {
    add_picture(edit writer, "enhanced.tif", extent, pictures.enhanced_palette(), (y, edit row) => {
      pictures.enhanced_row(found.labels.chunk(y, width), found.shades.chunk(y, width), edit row)
    })

    add_picture(edit writer, "review.tif", extent, pictures.review_palette(), (y, edit row) => {
      (labels, shades) = (found.labels.chunk(y, width), found.shades.chunk(y, width))
      pictures.review_row(labels, shades, tiles.doubts_along(y), edit row)
    })

    add_picture(edit writer, "labels.tif", extent, pictures.labels_palette(), (y, edit row) => {
      pictures.labels_row(found.labels.chunk(y, width), edit row)
    })

    writer.add_file("uncertain.csv", fill: add => add(areas.to_csv(results.areas)))
    writer.add_file("summary.txt", fill: add => add(results.summary))
  })
}

fn add_picture(
  edit writer: TreeWriter,
  name: Str,
  extent: Extent,
  palette: Palette,
  draw_row: fn(Size, edit [u8]),
) {
  var row = List<u8>.filled(extent.width, 0)
  writer.add_file(name, fill: add => {
    add(tiff.palette_header(extent, palette))
    for y in 0..extent.height {
      draw_row(y, edit row)
      add(row)
    }
  })
}
