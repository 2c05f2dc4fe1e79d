// A page is labeled and drawn in strips, so that only a few are in memory at once.
import ./areas { Tiles }
import ./labels { label_count }
import ./pictures { Picture }
import ./reading { Reading }
import ./tiff { Extent, Length }

pub data Rows { top: Size, count: Length }

pub spec fn Rows.bottom(self) -> Int { @top + @count }

pub spec fn Rows.has(self, y: Int) -> Bool { @top <= y < @bottom() }

// Each part begins where the one before it ends, from the first of these rows to the last.
pub spec fn Rows.is_made_of(self, parts: [Rows]) -> Bool {
  parts.size > 0
    and parts[0].top == @top
    and parts[parts.size - 1].bottom() == @bottom()
    and every i in 1..parts.size { parts[i].top == parts[i - 1].bottom() }
}

// No row is left out, none is in two parts, and no other is added.
pub proof fn each_row_is_in_one_part(whole: Rows, parts: [Rows], y: Int) {
  require whole.is_made_of(parts)

  claim parts.count(part => part.has(y)) == Int(whole.has(y))

  prove every n in 1..=parts.size {
    whole.top < parts[n - 1].bottom()
      and parts[..n].count(part => part.has(y)) == Int(whole.top <= y < parts[n - 1].bottom())
  }
}

pub proof fn counts_add_up(whole: Rows, parts: [Rows]) {
  require whole.is_made_of(parts)

  claim parts.sum(part => part.count) == whole.count

  prove every n in 1..=parts.size {
    parts[..n].sum(part => part.count) == parts[n - 1].bottom() - whole.top
  }
}

pub fn Rows.divide(self, height: Size) -> List<Rows> {
  require height > 0

  claim @is_made_of(result)
  claim every i, part in result { part.top == @top + i * height and part.count <= height }

  List.filled_by(@count.ceil_div(height), i => Rows {
    top: @top + i * height,
    count: min(height, @count - i * height),
  })
}

// About how many pixels make a strip, or one write to a file. Smaller writes are slower.
const piece_pixels = 256 * 1024

// The review page depends on which tiles are doubtful, so no tile is divided between strips.
pub spec fn is_division(all_rows: [Rows], extent: Extent, side: Length) -> Bool {
  Rows { top: 0, count: extent.height }.is_made_of(all_rows)
    and every rows in all_rows { rows.top % side == 0 }
}

pub fn divide(extent: Extent, side: Length) -> List<Rows> {
  claim is_division(result, extent, side)

  Rows { top: 0, count: extent.height }.divide(side * max(piece_pixels / side / extent.width, 1))
}

// There's a part for each of these strips, which has its size.
pub spec fn are_tiles_for(parts: [Tiles], all_rows: [Rows]) -> Bool {
  parts.size == all_rows.size and every k, rows in all_rows { parts[k].height == rows.count }
}

// Puts the strips' tiles together as the page's.
pub fn join(take parts: List<Tiles>, all_rows: [Rows], extent: Extent, side: Length) -> Tiles {
  proved require is_division(all_rows, extent, side), are_tiles_for(parts, all_rows)

  claim result.height == extent.height
  claim every k, rows in all_rows { result.includes(parts[k], rows.top) }
  claim every n in 0..label_count { result.totals[n] == parts.sum(part => part.totals[n]) }

  var tiles = Tiles(extent.width, side)
  for at, part in take parts {
    invariant tiles.height == if at == 0 { 0 } else { all_rows[at - 1].bottom() }
    invariant every k in 0..at { tiles.includes((old parts)[k], all_rows[k].top) }

    tiles.append(part)
  }

  tiles
}

// Some whole rows of a page, with one label for each of their pixels.
pub type Strip {
  pub readonly rows: Rows,
  pub readonly width: Length,
  pub readonly found: Reading,
  pub readonly tiles: Tiles,
}
  claim @found.labels.size == @rows.count * @width
  claim @tiles.width == @width and @tiles.height == @rows.count and @tiles.are_of(@found.labels)

pub fn Strip.new(rows: Rows, take found: Reading, width: Length, side: Length) -> Strip {
  require found.labels.size == rows.count * width

  claim result.rows == rows and result.width == width and result.found == found
  claim result.tiles.side == side

  tiles = Tiles.of(found.labels, Extent { width, height: rows.count }, side)
  Strip { rows, width, found, tiles }
}

// The rows of the page to draw and write at once.
pub fn Strip.pieces(self) -> List<Rows> {
  claim @rows.is_made_of(result)

  @rows.divide(max(piece_pixels / @width, 1))
}

// The row of pixels is the picture's row `y` of the strip. Each pixel is drawn from its own label
// and shade, and from whether its own tile is doubtful.
spec fn Strip.shows(self, picture: Picture, y: Int, row: [u8]) -> Bool {
  require 0 <= y < @rows.count

  row.size == @width and every x in 0..@width {
    (label, shade) = (@found.labels[y * @width + x], @found.shades[y * @width + x])
    row[x] == picture.pixel(label, shade, @tiles.doubts(x / @tiles.side, y / @tiles.side))
  }
}

// The pixels are all that the picture has in these rows of the page.
pub spec fn Strip.is_drawn(self, picture: Picture, rows: Rows, pixels: [u8]) -> Bool {
  @rows.top <= rows.top
    and rows.bottom() <= @rows.bottom()
    and pixels.size == rows.count * @width
    and every i in 0..rows.count {
      @shows(picture, rows.top - @rows.top + i, pixels[i * @width..(i + 1) * @width])
    }
}

// Fills `pixels` with the picture's, in some rows of the page that are in this strip.
pub fn Strip.draw(self, picture: Picture, rows: Rows, edit pixels: [u8]) {
  require @rows.top <= rows.top, rows.top + rows.count <= @rows.top + @rows.count
  require pixels.size == rows.count * @width

  claim @is_drawn(picture, rows, pixels)

  first = rows.top - @rows.top
  var doubts = List<Bool>()
  for i in 0..rows.count {
    // The doubts are those of the row above, and change only where a row of tiles begins.
    invariant if picture == :review and i > 0 {
      doubts.size == @width and every x in 0..@width {
        doubts[x] == @tiles.doubts(x / @tiles.side, (first + i - 1) / @tiles.side)
      }
    }

    y = first + i
    if picture == :review and (i == 0 or y % @tiles.side == 0) { doubts = @tiles.doubts_along(y) }
    @draw_row(picture, y, doubts, edit pixels.chunk(i, @width))
  }
}

fn Strip.draw_row(self, picture: Picture, y: Size, doubts: [Bool], edit row: [u8]) {
  require y < @rows.count
  proved require if picture == :review {
    doubts.size == @width
      and every x in 0..@width { doubts[x] == @tiles.doubts(x / @tiles.side, y / @tiles.side) }
  }

  claim @shows(picture, y, row)

  (labels, shades) = (@found.labels.chunk(y, @width), @found.shades.chunk(y, @width))
  match picture {
    :enhanced => pictures.enhanced_row(labels, shades, edit row)
    :review => pictures.review_row(labels, shades, doubts, edit row)
    :labels => pictures.labels_row(labels, edit row)
  }
}
