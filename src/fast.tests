import random { Rng }
import ./draws { between }
import ./tiff { Extent }
import ./weighting { Ink }

fn any_gain(edit rng: Rng, parchment_level: F64) -> Gain {
  var gain = Gain { coefficients: [[0.0; 5]; 5] }
  for i in 0..5 {
    for j in 0..5 - i {
      gain.coefficients[i][j] = between(edit rng, -0.1, 0.1) / parchment_level
    }
  }

  gain.coefficients[0][0] = 1.0 / parchment_level
  gain
}

// Weights have a length of up to about 1,000, which is the most that learning can give.
fn any_weights(edit rng: Rng, bands: Int) -> List<F64> {
  scale = (rng.choice([1.0, 30.0, 1000.0]) else panic("there are three")) / F64(bands).sqrt()
  List.filled_by(bands, _ => scale * between(edit rng, -1.0, 1.0))
}

type Bands = Int where 2 <= it <= 16

test "agrees with the plain version, at any width and number of bands" (
  seed: u32,
  bands: Bands,
  last_x: u8,
  last_y: u16,
) {
  var rng = random.new(seed)
  extent = Extent { width: Int(last_x) + 1, height: Int(last_y) + 1 }
  levels = List.filled_by(bands, _ => between(edit rng, 50.0, 50_000.0))
  correction = lighting.correction_of(
    extent,
    gains: levels.map(level => any_gain(edit rng, level)),
    clip_levels: levels.map(level => u16((1.29 * level).to_int_clamped(0, 65_535))),
    usual_levels: levels.map(level => {
      u16((between(edit rng, 0.83, 1.0) * level).to_int_clamped(0, 65_535))
    }),
  )

  learned = Weighting {
    parchment: levels.map(_ => between(edit rng, 0.9, 1.1)),
    old_ink: Ink { weights: any_weights(edit rng, bands), spread: 0.1 },
    new_ink: Ink { weights: any_weights(edit rng, bands), spread: 0.1 },
    misfits: List.filled_by(rng.below(bands + 2), _ => any_weights(edit rng, bands)),
  }

  var scorer = Scorer(correction, learned)
  for y in [Size(last_y), Size(rng.below(extent.height))] {
    row = levels.map(level => List.filled_by(extent.width, _ => {
      u16((level * between(edit rng, -0.1, 1.3)).to_int_clamped(0, 65_535))
    }))

    for x, found in score_row(edit scorer, row, y, u8.wrap(seed)) {
      pixel = plain.RowCorrection(correction, y).correct(row.map(band => band[x]), x)
      expect plain.agrees(found, plain.score(learned, pixel))
      wanted = model_scores(correction, learned, row.map(band => band[x]), x, y)
      expect Scores { ..found, misfit: wanted.misfit } == wanted
    }
  }
}

// Scores the row in two parts, with `junk` after its end.
fn score_row(edit scorer: Scorer, row: [List<u16>], y: Size, junk: u8) -> List<Scores> {
  width = row[0].size
  var bytes = List<u8>(), found = List<Scores>()
  for band in row { bytes.put_le16s(band, level => level) }
  bytes.grow_by(2 * page.overrun, junk)
  scorer.move_to_row(y)
  cut = min(2 * block_pixels, width)
  for (left, count) in [(0, cut), (cut, width - cut)] {
    scorer.score(Row { bytes, pitch: 2 * width }, left, count)
    for at in 0..count { found.push(scorer.scores.at(at)) }
  }

  found
}

// A slow model of one SIMD lane. Unlike plain.stet, it rounds as the lane does, and those roundings
// decide the labels and the shades.
fn model_scores(
  correction: Correction,
  learned: Weighting,
  levels: [u16],
  x: Size,
  y: Size,
) -> Scores {
  Extent { width, height } = correction.extent
  u = F32(F64(2 * (x - x % 64) + 1 - width) / F64(width)) + F32(F64(2 * (x % 64)) / F64(width))
  v = F64(2 * y + 1 - height) / F64(height)
  var centered = List<F32>(), brightest = F32(0), squares = F32(0)
  for band, level in levels {
    [c0, c1, c2, c3, c4] = gain_along_row(correction.gains[band], v)
    share = F32(level) * c4.mul_add(u, c3).mul_add(u, c2).mul_add(u, c1).mul_add(u, c0)
    centered.push(share - F32(learned.parchment[band]))
    is_glare = level >= correction.glare.clips[band].level
      or F64(level) > correction.glare.ratio * F64(correction.glare.usual_levels[band])

    brightness = if is_glare { F32.infinity() } else { share }
    if brightness > brightest { brightest = brightness }
  }

  for weights in learned.misfits {
    sum = weighted_sum(weights, centered)
    squares = sum.mul_add(sum, squares)
  }

  Scores {
    old_ink: weighted_sum(learned.old_ink.weights, centered),
    new_ink: weighted_sum(learned.new_ink.weights, centered),
    misfit: squares.sqrt(),
    glare: brightest * F32(1.0 / correction.glare.ratio),
  }
}

fn weighted_sum(weights: [F64], centered: [F32]) -> F32 {
  var sum = F32(0)
  for band, weight in weights { sum = F32(weight).mul_add(centered[band], sum) }
  sum
}

test "a misfit that's about 1 is exactly the model's" (seed: u32, bands: Bands, x: u8) {
  var rng = random.new(seed)
  correction = lighting.correction_of(
    Extent { width: 256, height: 1 },
    gains: List.filled_by(bands, _ => any_gain(edit rng, 30_000.0)),
    clip_levels: List.filled(bands, 65_535),
    usual_levels: List.filled(bands, 30_000),
  )

  ink = Ink { weights: any_weights(edit rng, bands), spread: 0.1 }
  var learned = Weighting {
    parchment: List.filled(bands, 1.0),
    old_ink: ink,
    new_ink: ink,
    misfits: List.filled_by(bands, _ => any_weights(edit rng, bands)),
  }

  row = List.filled_by(bands, _ => List.filled_by(256, _ => u16(rng.below(40_000))))
  levels = row.map(band => band[x])
  scale = F64(model_scores(correction, learned, levels, x, 0).misfit)
  learned.misfits = learned.misfits.map(weights => weights.map(weight => weight / scale))
  var scorer = Scorer(correction, learned)
  expect score_row(edit scorer, row, 0, 0)[x] == model_scores(correction, learned, levels, x, 0)
}
