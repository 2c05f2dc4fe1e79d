// Corrects the lighting and combines the bands with SIMD, in single precision.
//
// A row is scored in blocks of `lanes` pixels. A block's corrected levels stay in the nearest cache
// while each set of weights is applied to them.
import ./labels { Scores }
import ./lighting { Correction, Gain }
import ./page { Row }
import ./weighting { Weighting }

// Eight AVX2 vectors, which is enough separate sums to hide the latency of a multiply-add.
const lanes = 64

type Block = [F32; lanes]

// The scores of one row. Each list is padded to a whole number of blocks.
pub data RowScores { old_ink: List<F32>, new_ink: List<F32>, misfit: List<F32>, glare: List<F32> }

pub inline fn RowScores.at(self, x: Size) -> Scores {
  Scores { old_ink: @old_ink[x], new_ink: @new_ink[x], misfit: @misfit[x], glare: @glare[x] }
}

data Band {
  gain: [F32; lighting.max_degree + 1],  // A polynomial in u, for the current row.
  parchment: F32,
  clip_level: F32,
}

data Weights { old_ink: List<F32>, new_ink: List<F32>, misfits: List<List<F32>> }

// Scores the rows of one page. It keeps its buffers from row to row, so each core needs its own.
pub type Scorer {
  correction: Correction,
  bands: List<Band>,
  weights: Weights,
  centered: List<Block>,  // For each band, the current block's shares less the parchment's.
  pub readonly scores: RowScores,
}

pub fn Scorer.new(correction: Correction, weighting: Weighting) -> Scorer {
  require weighting.parchment.size == correction.gains.size

  bands = List.filled_by(correction.gains.size, band => Band {
    gain: [0.0; lighting.max_degree + 1],
    parchment: F32(weighting.parchment[band]),
    clip_level: F32(correction.clip_levels[band]),
  })

  weights = Weights {
    old_ink: narrow(weighting.old_ink.weights),
    new_ink: narrow(weighting.new_ink.weights),
    misfits: weighting.misfits.map(row => narrow(row)),
  }

  blank = List<F32>.filled(correction.extent.width.round_up(lanes), 0.0)
  scores = RowScores { old_ink: blank, new_ink: blank, misfit: blank, glare: blank }
  Scorer { correction, bands, weights, centered: bands.map(_ => [0.0; lanes]), scores }
}

fn narrow(weights: [F64]) -> List<F32> { weights.map(weight => F32(weight)) }

// Leaves the row's scores in `scores`.
pub simd fn Scorer.score(edit self, row: Row, y: Size) {
  width = @correction.extent.width
  v = F64(2 * y + 1 - @correction.extent.height) / F64(@correction.extent.height)
  for i, edit band in @bands { band.gain = gain_along_row(@correction.gains[i], v) }

  var steps: Block = [0.0; lanes]
  for k in 0..lanes { steps[k] = F32(F64(2 * k) / F64(width)) }

  per_glare_ratio = F32(1.0 / @correction.glare_ratio)
  for at in 0..width by lanes {
    first_u = F32(F64(2 * at + 1 - width) / F64(width))
    var u: Block = [0.0; lanes], brightest: Block = [0.0; lanes]
    for k in 0..lanes { u[k] = first_u + steps[k] }
    for i, band in @bands {
      correct(load(row, i, at), band, u, edit @centered[i], edit brightest)
    }

    for k in 0..lanes { brightest[k] *= per_glare_ratio }

    store(brightest, edit @scores.glare, at)
    store(combine(@weights.old_ink, @centered), edit @scores.old_ink, at)
    store(combine(@weights.new_ink, @centered), edit @scores.new_ink, at)
    store(misfit(@weights.misfits, @centered), edit @scores.misfit, at)
  }
}

fn gain_along_row(gain: Gain, v: F64) -> [F32; lighting.max_degree + 1] {
  var in_u = [F32(0); lighting.max_degree + 1]
  for i, c in gain.coefficients {
    in_u[i] = F32((((c[4] * v + c[3]) * v + c[2]) * v + c[1]) * v + c[0])
  }

  in_u
}

// Lanes beyond the end of the row hold whatever follows it.
inline fn load(row: Row, band: Size, at: Size) -> [u16; lanes] {
  start = band * row.pitch + 2 * at
  bytes = row.bytes[start..start + 2 * lanes]
  var block = [u16(0); lanes]
  for k in 0..lanes { block[k] = bytes.load_le16(2 * k) }
  block
}

inline fn store(block: Block, edit scores: [F32], at: Size) {
  require at + lanes <= scores.size

  for k in 0..lanes { scores[at + k] = block[k] }
}

inline fn correct(
  levels: [u16; lanes],
  band: Band,
  u: Block,
  edit centered: Block,
  edit brightest: Block,
) {
  [c0, c1, c2, c3, c4] = band.gain
  for k in 0..lanes {
    level = F32(levels[k])
    share = level * c4.mul_add(u[k], c3).mul_add(u[k], c2).mul_add(u[k], c1).mul_add(u[k], c0)
    centered[k] = share - band.parchment
    brightness = if level >= band.clip_level { F32.infinity() } else { share }
    brightest[k] = if brightness > brightest[k] { brightness } else { brightest[k] }
  }
}

inline fn combine(weights: [F32], centered: [Block]) -> Block {
  require weights.size == centered.size

  var sums: Block = [0.0; lanes]
  for band, weight in weights {
    for k in 0..lanes { sums[k] = weight.mul_add(centered[band][k], sums[k]) }
  }

  sums
}

inline fn misfit(misfits: [List<F32>], centered: [Block]) -> Block {
  var squares: Block = [0.0; lanes]
  for weights in misfits {
    sums = combine(weights, centered)
    for k in 0..lanes { squares[k] = sums[k].mul_add(sums[k], squares[k]) }
  }

  for k in 0..lanes { squares[k] = squares[k].sqrt() }
  squares
}
