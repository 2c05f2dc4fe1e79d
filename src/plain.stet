// Scores one pixel in the obvious way, in double precision. This defines what the scores are, and
// the SIMD version is held to it, so the two must share no arithmetic.
import math
import ./labels { Label, Margin, Margins, Scores }
import ./lighting { Correction, RowGain }
import ./weighting { Weighting }
import ./window { Window }

// A pixel's level in each band, as a share of bare parchment's, and its glare score.
pub data Pixel { shares: List<F64>, glare: F64 }

// The correction of one row.
pub type RowCorrection { pub readonly page: read Correction, gains: List<RowGain> }

pub fn RowCorrection.new(page: Correction, y: Size) -> RowCorrection {
  v = lighting.position(y, page.extent.height)
  RowCorrection { page, gains: page.gains.map(gain => gain.along(v)) }
}

// `levels` has the pixel's level in each band.
pub fn RowCorrection.correct(self, levels: [u16], x: Size) -> Pixel {
  u = lighting.position(x, @page.extent.width)
  var pixel = Pixel { shares: List.filled(@gains.size, 0.0), glare: 0.0 }
  for band, gain in @gains {
    share = F64(levels[band]) * gain.at(u)
    is_clipped = levels[band] >= @page.glare.clips[band].level
    is_unusual = F64(levels[band]) > @page.glare.ratio * F64(@page.glare.usual_levels[band])
    pixel.shares[band] = share
    pixel.glare = max(
      pixel.glare,
      if is_clipped or is_unusual { F64.infinity() } else { share / @page.glare.ratio },
    )
  }

  pixel
}

// Pixels that are this near each other share the sums of their neighborhoods' columns.
const run_pixels = 256

// The pooled shares of the pixels in these columns of the window's middle row, or none for one that
// isn't pooled. The columns go from left to right.
pub fn pool(rows: Window, page: Correction, columns: [Size]) -> List<List<F64>?> {
  (radius, side) = (rows.radius, 2 * rows.radius + 1)
  corrections = rows.lines.map(line => RowCorrection(page, line.y))
  columns.chunks_by(x => x / run_pixels).flat_map(run => {
    (left, right) =
      (max(run[0] - radius, 0), min(run[run.size - 1] + radius + 1, page.extent.width))
    counts = List.filled_by(right - left, i => rows.lines.count(line => line.is_clear[left + i]))
    sums = column_sums(rows, corrections, left, right)
    run.map(x => {
      (first, end) = (max(x - radius, left) - left, min(x + radius + 1, right) - left)
      count = counts[first..end].sum()
      if not rows.middle().is_clear[x] or 2 * count <= side * side { return none }
      sums.map(of_band => math.sum(of_band[first..end]) / F64(count))
    })
  })
}

// For each band, the sum of the clear pixels' shares in each column. The others' levels are 0.
fn column_sums(
  rows: Window,
  corrections: [RowCorrection],
  left: Size,
  right: Size,
) -> List<List<F64>> {
  us = List.filled_by(right - left, i => lighting.position(left + i, rows.extent.width))
  List.filled_by(corrections[0].gains.size, band => {
    var sums = List.filled(us.size, 0.0)
    for n, line in rows.lines {
      (levels, gain) = (line.levels().part(band, left, us.size), corrections[n].gains[band])
      for i in 0..us.size { sums[i] += F64(levels.load_le16(2 * i)) * gain.at(us[i]) }
    }

    sums
  })
}

pub fn score(weighting: Weighting, pixel: Pixel) -> Scores {
  var squares = 0.0
  for weights in weighting.misfits { squares += combine(weighting, weights, pixel.shares).powi(2) }
  Scores {
    old_ink: F32(combine(weighting, weighting.old_ink.weights, pixel.shares)),
    new_ink: F32(combine(weighting, weighting.new_ink.weights, pixel.shares)),
    misfit: F32(squares.sqrt()),
    glare: F32(pixel.glare),
  }
}

pub fn pooled_score(weighting: Weighting, shares: [F64]) -> F32 {
  F32(combine(weighting, weighting.old_ink.weights, shares))
}

fn combine(weighting: Weighting, weights: [F64], shares: [F64]) -> F64 {
  var sum = 0.0
  for band, weight in weights { sum += weight * (shares[band] - weighting.parchment[band]) }

  sum
}

// How far a SIMD score may be from the plain one. For a score beyond 1 or -1, it's a share of that.
pub const tolerance: F32 = 0.001

pub fn is_near(fast: F32, plain: F32) -> Bool {
  if plain > 1.0 {
    return plain * (1.0 - tolerance) <= fast <= plain * (1.0 + tolerance)
  }

  if plain < -1.0 {
    return plain * (1.0 + tolerance) <= fast <= plain * (1.0 - tolerance)
  }

  plain - tolerance <= fast <= plain + tolerance
}

// Under glare the other scores are never used, and have no bounds, so they aren't compared.
pub fn agrees(fast: Scores, plain: Scores) -> Bool {
  is_glare = fast.glare > 1.0 and plain.glare > 1.0
  is_near(fast.glare, plain.glare)
    and (is_glare
      or (is_near(fast.old_ink, plain.old_ink)
        and is_near(fast.new_ink, plain.new_ink)
        and is_near(fast.misfit, plain.misfit)))
}

// Both versions pool the pixel and their scores are near, or else neither pools it.
pub fn agrees_pooled(fast: F32?, plain: F32?) -> Bool {
  match (fast, plain) {
    (some(found), some(wanted)) => is_near(found, wanted)
    else => fast is none and plain is none
  }
}

// The tolerance is too small to turn parchment into old ink or back, or to read through new ink.
pub proof fn agreement_keeps_the_reading(fast: Scores, plain: Scores, margins: Margins) {
  require agrees(fast, plain)

  spec found = labels.label_of(fast, margins)
  spec wanted = labels.label_of(plain, margins)
  claim if found == :old_ink { wanted != :parchment and wanted != :hidden_by_new_ink }
  claim if found == :parchment { wanted != :old_ink and wanted != :hidden_by_new_ink }
  claim if found == :hidden_by_new_ink { wanted != :old_ink and wanted != :parchment }
}

// Nor can it do that to a pooled pixel.
pub proof fn agreement_keeps_the_pooled_reading(
  fast: F32,
  plain: F32,
  alone: Label,
  margin: Margin,
) {
  require agrees_pooled(fast, plain)

  spec found = labels.pooled_label(alone, fast, margin)
  spec wanted = labels.pooled_label(alone, plain, margin)
  claim if found == :old_ink { wanted != :parchment }
  claim if found == :parchment { wanted != :old_ink }
}
