// The rows that hold the neighborhoods of one row's pixels, each judged without pooling.
import ./fast { RowScores, Scorer }
import ./labels { Margins }
import ./page { Row }
import ./reading { Reading }
import ./tiff { Extent }

// A pixel's neighborhood reaches this far from it, on each side.
pub type Radius = Int where 1 <= it <= 8, "must be a whole number from 1 to 8"

// One row of a page, with what was found of each pixel alone.
pub type Line {
  pub readonly y: Size,
  pub readonly alone: Reading,
  pub readonly is_clear: List<Bool>,
  pub readonly old_ink: List<F32>,  // It's empty until `rescore` fills it.
  pub readonly bands: Size,
  bytes: List<u8>,
}
  claim @is_clear.size == @alone.labels.size
  claim every x, label in @alone.labels { not (label.is_hidden and @is_clear[x]) }

  // Pooling gets its levels from here, so it can't use what was measured at a hidden pixel.
  claim every band in 0..@bands { is_erased(@bytes, band * 2 * @is_clear.size, @is_clear) }

// Of the levels that begin at `start`, each one whose pixel isn't clear is 0.
spec fn is_erased(bytes: [u8], start: Int, is_clear: [Bool]) -> Bool {
  every x in 0..is_clear.size { is_clear[x] or bytes.le16(start + 2 * x) == 0 }
}

// Adds whether each of the first `count` pixels is clear.
pub simd fn add_clear(edit is_clear: List<Bool>, scores: RowScores, count: Size, margins: Margins) {
  require count <= scores.old_ink.size, count <= scores.new_ink.size
  require count <= scores.misfit.size, count <= scores.glare.size

  claim is_clear.size == (old is_clear).size + count
  claim is_clear[..(old is_clear).size] == old is_clear
  claim every x in 0..count {
    is_clear[(old is_clear).size + x] == labels.is_clear(scores.at(x), margins)
  }

  for x in 0..count { is_clear.push(labels.is_clear(scores.at(x), margins)) }
}

// `bytes` are the row's levels, as `Page.read_row` gives them.
pub fn Line.new(
  y: Size,
  take alone: Reading,
  take is_clear: List<Bool>,
  bands: Size,
  take bytes: List<u8>,
) -> Line {
  proved require is_clear.size == alone.labels.size
  proved require every x, label in alone.labels { not (label.is_hidden and is_clear[x]) }

  claim result.y == y and result.alone == alone and result.is_clear == is_clear
  claim result.bands == bands

  for band in 0..bands { erase(edit bytes.chunk(band, 2 * is_clear.size), is_clear) }
  Line { y, alone, is_clear, old_ink: [], bands, bytes }
}

simd fn erase(edit levels: [u8], is_clear: [Bool]) {
  require levels.size == 2 * is_clear.size

  claim levels.size == (old levels).size and is_erased(levels, 0, is_clear)

  for x in 0..is_clear.size {
    levels.store_le16(2 * x, if is_clear[x] { levels.load_le16(2 * x) } else { 0 })
  }
}

// The levels of the clear pixels. The others' are 0.
pub fn Line.levels(self) -> Row { Row { bytes: @bytes, pitch: 2 * @is_clear.size } }

// Scores the clear pixels for old ink, by the second weighting. The others' scores are 0.
pub simd fn Line.rescore(edit self, edit scorer: Scorer) {
  claim identical(self, Line { ..old self, old_ink: @old_ink })

  width = @is_clear.size
  var found = List<F32>.filled(width, 0.0)
  scorer.move_to_row(@y)
  for left in 0..width by fast.part_pixels {
    count = min(fast.part_pixels, width - left)
    scorer.score(@levels(), left, count)
    (scores, is_clear) = (scorer.scores.old_ink[..count], @is_clear[left..left + count])
    for x, edit score in found[left..left + count] {
      score = if is_clear[x] { scores[x] } else { 0.0 }
    }
  }

  @old_ink = found
}

// It moves down a page, and judges each row that it comes to once.
pub type Window {
  pub readonly radius: Radius,
  pub readonly extent: Extent,
  pub readonly y: Size,
  pub readonly lines: List<Line>,  // From the top. Rows that are off the page are left out.
}

pub fn Window.new(radius: Radius, extent: Extent) -> Window {
  Window { radius, extent, y: 0, lines: [] }
}

pub fn Window.move_to<E>(edit self, y: Size, judge: fn(Size) -> Line fails E) {
  require @y <= y < @extent.height

  (top, bottom) = (max(y - @radius, 0), min(y + @radius + 1, @extent.height))
  @y = y
  @lines.retain(line => line.y >= top)
  for next in top + @lines.size..bottom { @lines.push(judge(next)) }
}

// The row that the window was last moved to.
pub fn Window.middle(self) -> read Line { @lines[min(@y, @radius)] }
