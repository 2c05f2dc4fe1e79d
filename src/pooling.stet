// Reads faint writing from the mean of each pixel's neighborhood, which has less noise.
import ./weighting { Problem, Weighting }
import ./window { Radius, Window }

// Of this second `weighting`, only old ink's score and its margin are used.
pub data Pooling { radius: Radius, weighting: Weighting }

// The second learning was refused.
pub data Refused { radius: Radius, problem: Problem }

pub fn Refused.message(self) -> Text {
  "with --pool {@radius}, {@problem.message("can be pooled")}"
}

// A row's pooled scores for old ink. That of a pixel that isn't pooled means nothing.
pub data Pooled { old_ink: List<F32>, is_pooled: List<Bool> } where is_pooled.size == old_ink.size

pub fn Pooled.at(self, x: Size) -> F32? {
  if @is_pooled[x] { @old_ink[x] } else { none }
}

// Pools the window's middle row with SIMD, once its lines have been rescored.
//
// A score is linear in the levels, so the score of their mean is the mean of their scores. Each sum
// starts afresh, since a running sum's rounding would depend on where its strip began.
pub simd fn pool(rows: Window) -> Pooled {
  (width, radius, side) = (rows.extent.width, rows.radius, 2 * rows.radius + 1)

  // These are by column, with room on each side for the places that are off the page.
  var column_sums = List<F32>.filled(width + 2 * radius, 0.0)
  var column_counts = List<u16>.filled(width + 2 * radius, 0)
  for line in rows.lines {
    add_scores(edit column_sums[radius..radius + width], line.old_ink)
    for x, edit count in column_counts[radius..radius + width] { count += u16(line.is_clear[x]) }
  }

  var old_ink = List<F32>.filled(width, 0.0), counts = List<u16>.filled(width, 0)
  for left in 0..side {
    add_scores(edit old_ink, column_sums[left..left + width])
    for x, edit count in counts { count += column_counts[left + x] }
  }

  is_clear = rows.middle().is_clear[..width]
  for x, edit score in old_ink { score /= F32(counts[x]) }
  is_pooled = List.filled_by(width, x => is_clear[x] & (counts[x] > side * side / 2))
  Pooled { old_ink, is_pooled }
}

inline fn add_scores(edit sums: [F32], scores: [F32]) {
  require scores.size == sums.size

  for x, edit sum in sums { sum += scores[x] }
}
