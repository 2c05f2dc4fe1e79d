// A page is labeled and drawn in strips, so that only a few are in memory at once.
import ./areas { Tiles }
import ./pictures { Picture }
import ./reading { Reading }
import ./tiff { Extent, Length }

pub data Rows { top: Size, count: Length }

pub spec fn Rows.bottom(self) -> Int { @top + @count }

pub spec fn Rows.has(self, y: Int) -> Bool { @top <= y < @bottom() }

// Each part begins where the one before it ends, from the first of these rows to the last.
pub spec fn Rows.is_made_of(self, parts: [Rows]) -> Bool {
  parts.size > 0
    and parts[0].top == @top
    and parts[parts.size - 1].bottom() == @bottom()
    and every i in 1..parts.size { parts[i].top == parts[i - 1].bottom() }
}

// No row is left out, none is in two parts, and no other is added.
pub proof fn each_row_is_in_one_part(whole: Rows, parts: [Rows], y: Int) {
  require whole.is_made_of(parts)

  claim parts.count(part => part.has(y)) == Int(whole.has(y))

  prove every n in 1..=parts.size {
    whole.top < parts[n - 1].bottom()
      and parts[..n].count(part => part.has(y)) == Int(whole.top <= y < parts[n - 1].bottom())
  }
}

pub proof fn counts_add_up(whole: Rows, parts: [Rows]) {
  require whole.is_made_of(parts)

  claim parts.sum(part => part.count) == whole.count

  prove every n in 1..=parts.size {
    parts[..n].sum(part => part.count) == parts[n - 1].bottom() - whole.top
  }
}

pub fn Rows.divide(self, height: Size) -> List<Rows> {
  require height > 0

  claim @is_made_of(result)
  claim every i, part in result { part.top == @top + i * height and part.count <= height }

  List.filled_by(@count.ceil_div(height), i => Rows {
    top: @top + i * height,
    count: min(height, @count - i * height),
  })
}

// About how many pixels make a strip, or one write to a file. Smaller writes are slower.
const piece_pixels = 256 * 1024

// The review page depends on which tiles are doubtful, so no tile is divided between strips.
pub spec fn is_division(all_rows: [Rows], extent: Extent, side: Length) -> Bool {
  Rows { top: 0, count: extent.height }.is_made_of(all_rows)
    and every rows in all_rows { rows.top % side == 0 }
}

pub fn divide(extent: Extent, side: Length) -> List<Rows> {
  claim is_division(result, extent, side)

  Rows { top: 0, count: extent.height }.divide(side * max(piece_pixels / side / extent.width, 1))
}

// Some whole rows of a page, with one label for each of their pixels.
pub type Strip {
  pub readonly rows: Rows,
  pub readonly width: Length,
  pub readonly found: Reading,
  pub readonly tiles: Tiles,
}
  claim @found.labels.size == @rows.count * @width

pub fn Strip.new(rows: Rows, take found: Reading, width: Length, side: Length) -> Strip {
  require found.labels.size == rows.count * width

  claim result.rows == rows and result.width == width and result.found == found

  tiles = Tiles.of(found.labels, Extent { width, height: rows.count }, side)
  Strip { rows, width, found, tiles }
}

// Passes `add` the strip's part of each wanted picture, a piece at a time, with the number of the
// strip's pixels that come before the piece.
pub fn Strip.draw<E>(self, wanted: [Picture], add: fn(Picture, Size, [u8]) fails E) {
  (width, height) = (@width, @rows.count)
  piece_rows = (piece_pixels / width).clamp(1, height)
  var piece = List<u8>.filled(piece_rows * width, 0), doubts = List<Bool>()
  for top in 0..height by piece_rows {
    count = min(piece_rows, height - top)
    for picture in wanted {
      for y in top..top + count {
        (labels, shades) = (@found.labels.chunk(y, width), @found.shades.chunk(y, width))
        edit row = piece.chunk(y - top, width)
        match picture {
          :enhanced => pictures.enhanced_row(labels, shades, edit row)
          :labels => pictures.labels_row(labels, edit row)
          :review => {
            if y % @tiles.side == 0 { doubts = @tiles.doubts_along(y) }
            pictures.review_row(labels, shades, doubts, edit row)
          }
        }
      }

      add(picture, top * width, piece[..count * width])
    }
  }
}
