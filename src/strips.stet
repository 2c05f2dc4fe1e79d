// A page is labeled and drawn in strips, so that only a few are in memory at once.
import ./areas { Tiles }
import ./pictures { Picture }
import ./reading { Reading }
import ./tiff { Extent, Length }

pub data Rows { top: Size, count: Length }

pub fn Rows.divide(self, height: Size) -> List<Rows> {
  require height > 0

  List.filled_by(@count.ceil_div(height), i => Rows {
    top: @top + i * height,
    count: min(height, @count - i * height),
  })
}

// About how many pixels make a strip, or one write to a file. Smaller writes are slower.
const piece_pixels = 256 * 1024

// The review page depends on which tiles are doubtful, so no tile is divided between strips.
pub fn divide(extent: Extent, side: Length) -> List<Rows> {
  Rows { top: 0, count: extent.height }.divide(side * max(piece_pixels / side / extent.width, 1))
}

pub type Strip { extent: Extent, found: Reading, pub readonly tiles: Tiles }
  where found.labels.size == extent.width * extent.height

pub fn Strip.new(take found: Reading, width: Length, side: Length) -> Strip {
  extent = Extent { width, height: found.labels.size / width }
  Strip { extent, tiles: Tiles.of(found.labels, extent, side), found }
}

// Passes `add` the strip's part of each wanted picture, a piece at a time, with the number of the
// strip's pixels that come before the piece.
pub fn Strip.draw<E>(self, wanted: [Picture], add: fn(Picture, Size, [u8]) fails E) {
  Extent { width, height } = @extent
  piece_rows = (piece_pixels / width).clamp(1, height)
  var piece = List<u8>.filled(piece_rows * width, 0), doubts = List<Bool>()
  for top in 0..height by piece_rows {
    count = min(piece_rows, height - top)
    for picture in wanted {
      for y in top..top + count {
        (labels, shades) = (@found.labels.chunk(y, width), @found.shades.chunk(y, width))
        edit row = piece.chunk(y - top, width)
        match picture {
          :enhanced => pictures.enhanced_row(labels, shades, edit row)
          :labels => pictures.labels_row(labels, edit row)
          :review => {
            if y % @tiles.side == 0 { doubts = @tiles.doubts_along(y) }
            pictures.review_row(labels, shades, doubts, edit row)
          }
        }
      }

      add(picture, top * width, piece[..count * width])
    }
  }
}
