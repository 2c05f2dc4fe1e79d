// Saves the made-up palimpsest as a lab would supply it.
import parallel
import ../results
import ../tiff { Extent }
import ./scene { Light, Scene }

// The page has room for some letters of each text, and its photographs fit in TIFF files.
pub type Side = Int where 100 <= it <= 40_000

const rows_per_batch = 256

pub fn save(folder: Path, width: Side, height: Side) {
  claim before results.save_folder(_, _, may_replace) { not may_replace }

  page = Scene(Extent { width, height })
  results.save_folder(folder, (edit writer) => {
    writer.add_file("samples.txt", fill: add => {
      add("# KIND X Y WIDTH HEIGHT\n")
      for sample in page.samples() { add("{sample}\n") }
    })

    for light in Light.all {
      writer.add_file("{light.nanometers}nm.tif", fill: add => {
        add(tiff.gray_header(page.extent))
        for top in 0..height by rows_per_batch {
          count = min(rows_per_batch, height - top)
          for row in parallel.filled_by(count, i => row_bytes(page, light, top + i)) { add(row) }
        }
      })
    }
  })
}

fn row_bytes(page: Scene, light: Light, y: Size) -> List<u8> {
  var bytes = List<u8>()
  bytes.put_le16s(page.photograph_row(light, y), level => level)
  bytes
}
