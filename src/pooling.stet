// Reads faint writing from the mean of each pixel's neighborhood, which has less noise.
import ./weighting { Problem, Weighting }
import ./window { Line, Radius, Window }

// Of this second `weighting`, only old ink's score and its margin are used.
pub data Pooling { radius: Radius, weighting: Weighting }

// The second learning was refused.
pub data Refused { radius: Radius, problem: Problem }

pub fn Refused.message(self) -> Text {
  "with --pool {@radius}, {@problem.message("can be pooled")}"
}

// A row's pooled scores for old ink. That of a pixel that isn't pooled means nothing.
pub data Pooled { old_ink: List<F32>, is_pooled: List<Bool> } where is_pooled.size == old_ink.size

pub fn Pooled.at(self, x: Size) -> F32? {
  if @is_pooled[x] { @old_ink[x] } else { none }
}

spec fn clear_in_column(lines: [Line], x: Int) -> Int {
  lines.count(line => line.is_clear.get(x) == true)
}

// The clear places in the first few columns of a pixel's neighborhood.
spec fn clear_places(rows: Window, x: Int, columns: Int) -> Int {
  if columns <= 0 { return 0 }
  clear_places(rows, x, columns - 1) + clear_in_column(rows.lines, x - rows.radius + columns - 1)
}

// Pools the window's middle row with SIMD, once its lines have been rescored.
//
// A score is linear in the levels, so the score of their mean is the mean of their scores. Each sum
// starts afresh, since a running sum's rounding would depend on where its strip began.
pub simd fn pool(rows: Window) -> Pooled {
  require rows.middle().is_clear.size == rows.extent.width

  claim result.is_pooled.size == rows.extent.width
  claim every x, label in rows.middle().alone.labels {
    not (label.is_hidden and result.is_pooled[x])
  }

  // A pixel is pooled just if it's clear, and so are more than half of its neighborhood's places.
  claim every x in 0..rows.extent.width {
    result.is_pooled[x]
      == (rows.middle().is_clear[x]
        and 2 * clear_places(rows, x, 2 * rows.radius + 1)
          > (2 * rows.radius + 1) * (2 * rows.radius + 1))
  }

  (width, radius, side) = (rows.extent.width, rows.radius, 2 * rows.radius + 1)

  // These are by column, with room on each side for the places that are off the page.
  var column_sums = List<F32>.filled(width + 2 * radius, 0.0)
  var column_counts = List<u16>.filled(width + 2 * radius, 0)
  for n, line in rows.lines {
    invariant every i, count in column_counts {
      count == clear_in_column(rows.lines[..n], i - radius)
    }

    add_scores(edit column_sums[radius..radius + width], line.old_ink)
    count_clear(edit column_counts[radius..radius + width], line.is_clear)
  }

  var old_ink = List<F32>.filled(width, 0.0), counts = List<u16>.filled(width, 0)
  for left in 0..side {
    invariant every x, count in counts { count == clear_places(rows, x, left) }

    add_scores(edit old_ink, column_sums[left..left + width])
    add_counts(edit counts, column_counts[left..left + width])
  }

  is_clear = rows.middle().is_clear
  for x, edit score in old_ink { score /= F32(counts[x]) }
  is_pooled = List.filled_by(width, x => is_clear[x] & (counts[x] > side * side / 2))
  Pooled { old_ink, is_pooled }
}

inline fn add_scores(edit sums: [F32], scores: [F32]) {
  require scores.size == sums.size

  for x, edit sum in sums { sum += scores[x] }
}

inline fn count_clear(edit counts: [u16], is_clear: [Bool]) {
  require is_clear.size == counts.size

  claim every x, count in counts { count == (old counts)[x] + Int(is_clear[x]) }

  for x, edit count in counts { count += u16(is_clear[x]) }
}

inline fn add_counts(edit counts: [u16], more: [u16]) {
  require more.size == counts.size

  claim every x, count in counts { count == (old counts)[x] + more[x] }

  for x, edit count in counts { count += more[x] }
}
