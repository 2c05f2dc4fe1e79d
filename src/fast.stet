// Corrects the lighting and combines the bands with SIMD, in single precision.
//
// A row is scored in blocks of pixels. A block's sums stay in registers, and its corrected levels
// in the nearest cache while the misfit's weights are applied to them.
import masks
import ./labels { Scores }
import ./lighting { Correction, Gain }
import ./matrix { Matrix }
import ./page { Row }
import ./plain
import ./weighting { Weighting }

// A block is four AVX-512 vectors, which is enough separate sums to hide a multiply-add's latency.
const lanes = 16
const vectors = 4
const block_pixels = vectors * lanes

type Block = [[F32; lanes]; vectors]

// The most pixels to score at once. Their scores fit in the nearest cache.
pub const part_pixels = 16 * block_pixels

// The scores of part of a row. Each list is padded to a whole number of blocks.
pub data RowScores { old_ink: List<F32>, new_ink: List<F32>, misfit: List<F32>, glare: List<F32> }

pub inline fn RowScores.at(self, x: Size) -> Scores {
  Scores { old_ink: @old_ink[x], new_ink: @new_ink[x], misfit: @misfit[x], glare: @glare[x] }
}

data Band {
  gain: [F32; lighting.max_degree + 1],  // A polynomial in u, for the current row.
  parchment: F32,
  old_ink_weight: F32,
  new_ink_weight: F32,
  glare_level: u16,
}

// Two rows of the misfit's weights, from the first band at which either isn't zero.
type RowPair = List<(F32, F32)>

// Scores the rows of one page. It keeps its buffers from row to row, so each core needs its own.
pub type Scorer {
  correction: read Correction,
  bands: List<Band>,
  misfits: List<RowPair>,
  triangular_misfits: List<RowPair>,  // These give the same misfit with half the work.
  steps: Block,                       // How far along u each pixel is from the block's first.
  centered: List<Block>,              // For each band, the block's shares less the parchment's.
  pub readonly scores: RowScores,
}

pub spec fn Scorer.glare_levels(self) -> [u16] { @bands.map(band => band.glare_level) }

pub fn Scorer.new(correction: Correction, weighting: Weighting) -> Scorer {
  require weighting.parchment.size == correction.gains.size

  claim result.glare_levels() == correction.glare.levels

  bands = List.filled_by(correction.gains.size, band => Band {
    gain: [0.0; lighting.max_degree + 1],
    parchment: F32(weighting.parchment[band]),
    old_ink_weight: F32(weighting.old_ink.weights[band]),
    new_ink_weight: F32(weighting.new_ink.weights[band]),
    glare_level: correction.glare.levels[band],
  })

  width = correction.extent.width
  var steps = zeros()
  for x in 0..block_pixels { steps[x / lanes][x % lanes] = F32(F64(2 * x) / F64(width)) }
  blank = List<F32>.filled(min(width.round_up(block_pixels), part_pixels), 0.0)
  Scorer {
    correction,
    bands,
    misfits: in_pairs(weighting.misfits),
    triangular_misfits: in_pairs(matrix.triangular(weighting.misfits, negligible_weight)),
    steps,
    centered: bands.map(_ => zeros()),
    scores: RowScores { old_ink: blank, new_ink: blank, misfit: blank, glare: blank },
  }
}

// The two inks explain two directions, so two rows of the triangle hold nothing but rounding.
const negligible_weight = 1e-9

fn in_pairs(rows: Matrix) -> List<RowPair> {
  rows.chunks(2).map(pair => {
    both = List.filled_by(pair[0].size, band => {
      (F32(pair[0][band]), if pair.size == 2 { F32(pair[1][band]) } else { F32(0) })
    })

    first = both.find_where(((a, b)) => a != 0.0 or b != 0.0) else both.size
    copy both[first..]
  })
}

pub fn Scorer.move_to_row(edit self, y: Size) {
  claim @glare_levels() == (old self).glare_levels()

  v = F64(2 * y + 1 - @correction.extent.height) / F64(@correction.extent.height)
  for i, edit band in @bands { band.gain = gain_along_row(@correction.gains[i], v) }
}

fn gain_along_row(gain: Gain, v: F64) -> [F32; lighting.max_degree + 1] {
  var in_u = [F32(0); lighting.max_degree + 1]
  for i, c in gain.coefficients {
    in_u[i] = F32((((c[4] * v + c[3]) * v + c[2]) * v + c[1]) * v + c[0])
  }

  in_u
}

// Leaves in `scores` those of `count` pixels of the current row, from the column `left` on.
pub simd fn Scorer.score(edit self, row: Row, left: Size, count: Size) {
  require count <= part_pixels, @centered.size == @bands.size

  // A pixel that reaches any band's glare level scores as glare, wherever it is in the row.
  claim every x in 0..count {
    if row.reaches(@glare_levels(), left + x) { @scores.glare.get(x) == F32.infinity() }
  }

  width = @correction.extent.width
  per_glare_ratio = F32(1.0 / @correction.glare.ratio)
  for at in 0..count by block_pixels {
    invariant every x in 0..at {
      if row.reaches(@glare_levels(), left + x) { @scores.glare.get(x) == F32.infinity() }
    }

    first_u = F32(F64(2 * (left + at) + 1 - width) / F64(width))
    var u = zeros(), old_ink = zeros(), new_ink = zeros(), brightest = zeros()
    for j in 0..vectors {
      for k in 0..lanes { u[j][k] = first_u + @steps[j][k] }
    }

    var headroom: Headroom = [[u16(65_535); 2 * lanes]; vectors / 2]
    for i, band in @bands {
      invariant every x in 0..block_pixels {
        if row.reaches(@glare_levels()[..i], left + at + x) { has_none(headroom, x) }
      }

      start = i * row.pitch + 2 * (left + at)
      levels = row.bytes[start..start + 2 * block_pixels]
      lower_headroom(edit headroom, levels, band.glare_level)
      for j in 0..vectors {
        shares = correct(levels.chunk(j, 2 * lanes), band.gain, u[j])
        var centered = [F32(0); lanes]
        for k in 0..lanes {
          centered[k] = shares[k] - band.parchment
          old_ink[j][k] = band.old_ink_weight.mul_add(centered[k], old_ink[j][k])
          new_ink[j][k] = band.new_ink_weight.mul_add(centered[k], new_ink[j][k])
          brightest[j][k] = if shares[k] > brightest[j][k] { shares[k] } else { brightest[j][k] }
        }

        @centered[i][j] = centered
      }
    }

    store(glare(brightest, headroom, per_glare_ratio), edit @scores.glare, at)
    store(old_ink, edit @scores.old_ink, at)
    store(new_ink, edit @scores.new_ink, at)

    // The triangle rounds differently, which mustn't decide a label.
    quick = misfit(@triangular_misfits, @centered)
    store(quick, edit @scores.misfit, at)
    if is_any_near_one(quick) { store(misfit(@misfits, @centered), edit @scores.misfit, at) }
  }
}

inline fn zeros() -> Block { [[0.0; lanes]; vectors] }

inline fn store(block: Block, edit scores: [F32], at: Size) {
  claim scores.size == (old scores).size and at + block_pixels <= scores.size
  claim every x in 0..at { identical(scores[x], (old scores)[x]) }
  claim every x in 0..block_pixels { identical(scores[at + x], block[x / lanes][x % lanes]) }

  edit part = scores[at..at + block_pixels]
  for j in 0..vectors {
    for k in 0..lanes { part[j * lanes + k] = block[j][k] }
  }
}

inline fn correct(
  bytes: [u8],
  gain: [F32; lighting.max_degree + 1],
  u: [F32; lanes],
) -> [F32; lanes] {
  require bytes.size == 2 * lanes

  [c0, c1, c2, c3, c4] = gain
  var levels = [u16(0); lanes], shares = [F32(0); lanes]
  for k in 0..lanes { levels[k] = bytes.load_le16(2 * k) }
  for k in 0..lanes {
    factor = c4.mul_add(u[k], c3).mul_add(u[k], c2).mul_add(u[k], c1).mul_add(u[k], c0)
    shares[k] = F32(levels[k]) * factor
  }

  shares
}

// For each pixel of a block, the least that any band is below its glare level, or else 0.
type Headroom = [[u16; 2 * lanes]; vectors / 2]

spec fn has_none(headroom: Headroom, x: Int) -> Bool {
  require 0 <= x < block_pixels

  headroom[x / (2 * lanes)][x % (2 * lanes)] == 0
}

inline fn lower_headroom(edit headroom: Headroom, levels: [u8], glare_level: u16) {
  require levels.size == 2 * block_pixels

  claim every x in 0..block_pixels {
    if has_none(old headroom, x) or levels.load_le16(2 * x) >= glare_level { has_none(headroom, x) }
  }

  for j in 0..vectors / 2 {
    for k in 0..2 * lanes {
      level = levels.load_le16(2 * (j * 2 * lanes + k))
      headroom[j][k] = min(headroom[j][k], glare_level.saturating_sub(level))
    }
  }
}

inline fn glare(brightest: Block, headroom: Headroom, per_glare_ratio: F32) -> Block {
  claim every x in 0..block_pixels {
    if has_none(headroom, x) { result[x / lanes][x % lanes] == F32.infinity() }
  }

  var scores = zeros()
  for j in 0..vectors {
    for k in 0..lanes {
      is_glare = headroom[j / 2][j % 2 * lanes + k] == 0
      scores[j][k] = if is_glare { F32.infinity() } else { brightest[j][k] * per_glare_ratio }
    }
  }

  scores
}

inline fn misfit(pairs: [RowPair], centered: [Block]) -> Block {
  var squares = zeros()
  for pair in pairs {
    var upper = zeros(), lower = zeros()
    used = centered[centered.size - pair.size..]
    for i, (upper_weight, lower_weight) in pair {
      for j in 0..vectors {
        for k in 0..lanes {
          upper[j][k] = upper_weight.mul_add(used[i][j][k], upper[j][k])
          lower[j][k] = lower_weight.mul_add(used[i][j][k], lower[j][k])
        }
      }
    }

    for j in 0..vectors {
      for k in 0..lanes {
        squares[j][k] = upper[j][k].mul_add(upper[j][k], squares[j][k])
        squares[j][k] = lower[j][k].mul_add(lower[j][k], squares[j][k])
      }
    }
  }

  for j in 0..vectors {
    for k in 0..lanes { squares[j][k] = squares[j][k].sqrt() }
  }

  squares
}

// Two misfits that are within the tolerance of the plain one can be on either side of 1 only here.
inline fn is_any_near_one(misfits: Block) -> Bool {
  var gaps = [F32(1); lanes]
  for j in 0..vectors {
    for k in 0..lanes {
      gap = (misfits[j][k] - 1.0).abs()
      gaps[k] = if gap < gaps[k] { gap } else { gaps[k] }
    }
  }

  masks.bitmask_x16(k => gaps[k] <= 2.5 * plain.tolerance) != 0
}
