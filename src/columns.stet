// Counts labels with SIMD, down each column of pixels.
part proofs/columns

import ./labels { Label, label_count }
import ./tiff { Length }

// How many pixels of column `x` have this label, from row `top` up to `bottom`.
pub spec fn in_column(
  labels: [Label],
  width: Int,
  label: Label,
  x: Int,
  top: Int,
  bottom: Int,
) -> Int {
  decreases bottom - top
  claim 0 <= result <= max(bottom - top, 0)

  if bottom <= top { return 0 }
  y = bottom - 1
  in_column(labels, width, label, x, top, y) + Int(labels.get(y * width + x) == label)
}

// The same for all the columns from `left` up to `right`.
pub spec fn in_rectangle(
  labels: [Label],
  width: Int,
  label: Label,
  left: Int,
  right: Int,
  top: Int,
  bottom: Int,
) -> Int {
  decreases right - left
  claim result >= 0
  claim if bottom <= top { result == 0 }

  if right <= left { return 0 }
  in_rectangle(labels, width, label, left, right - 1, top, bottom)
    + in_column(labels, width, label, right - 1, top, bottom)
}

// A column's count has to fit in a byte.
pub const max_rows = 255

const lanes = 64

// For each label, by its position, how many of it each column has in these rows.
pub simd fn count(labels: [Label], width: Length, top: Size, bottom: Size) -> List<List<u8>> {
  require top <= bottom <= top + max_rows, bottom * width <= labels.size

  claim result.size == label_count
  claim every counts in result { counts.size == width }
  claim every i in 0..label_count {
    every x in 0..width {
      result[i][x] == in_column(labels, width, Label.all[i], x, top, bottom)
    }
  }

  var columns = List.filled(label_count, List<u8>.filled(width, 0))
  in_blocks = width / lanes * lanes
  for block in 0..width / lanes {
    left = block * lanes
    counts = count_block(labels, width, left, top, bottom)
    for i in 0..label_count { columns[i][left..left + lanes].copy_from(counts[i]) }
  }

  for y in top..bottom {
    row = labels.chunk(y, width)
    for next in in_blocks..width {
      invariant every i in 0..label_count {
        every x in 0..width {
          columns[i][x] == in_column(
            labels,
            width,
            Label.all[i],
            x,
            top,
            if x < in_blocks { bottom } else if x < next { y + 1 } else { y },
          )
        }
      }

      columns[Int(row[next])][next] += 1
    }
  }

  columns
}

inline fn count_block(
  labels: [Label],
  width: Length,
  left: Size,
  top: Size,
  bottom: Size,
) -> [[u8; lanes]; label_count] {
  require top <= bottom <= top + max_rows

  claim every i in 0..label_count {
    every k in 0..lanes {
      result[i][k] == in_column(labels, width, Label.all[i], left + k, top, bottom)
    }
  }

  var counts = [[u8(0); lanes]; label_count]
  for y in top..bottom {
    part = labels[y * width + left..y * width + left + lanes]
    var codes = [u8(0); lanes]
    for k in 0..lanes { codes[k] = u8(Int(part[k])) }
    for i in 0..label_count { count_matches(codes, u8(i), edit counts[i]) }
  }

  counts
}

inline fn count_matches(codes: [u8; lanes], wanted: u8, edit counts: [u8; lanes]) {
  claim every k in 0..lanes { counts[k] == (old counts)[k] + Int(codes[k] == wanted) }

  for k in 0..lanes {
    counts[k] += if codes[k] == wanted { 1 } else { 0 }
  }
}

pub simd fn total_of(counts: [u8]) -> Size {
  claim result == counts.sum()

  var total = 0
  for count in counts { total += count }
  total
}
