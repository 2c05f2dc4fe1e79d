import random { Rng }
import ./plain
import ./tiff { Extent }
import ./weighting { Ink }

fn between(edit rng: Rng, low: F64, high: F64) -> F64 { low + (high - low) * rng.float() }

fn any_gain(edit rng: Rng, parchment_level: F64) -> Gain {
  var gain = Gain { coefficients: [[0.0; 5]; 5] }
  for i in 0..5 {
    for j in 0..5 - i {
      gain.coefficients[i][j] = between(edit rng, -0.1, 0.1) / parchment_level
    }
  }

  gain.coefficients[0][0] = 1.0 / parchment_level
  gain
}

// Weights have a length of up to about 1,000, which is the most that learning can give.
fn any_weights(edit rng: Rng, bands: Int) -> List<F64> {
  scale = (rng.choice([1.0, 30.0, 1000.0]) else panic("there are three")) / F64(bands).sqrt()
  List.filled_by(bands, _ => scale * between(edit rng, -1.0, 1.0))
}

type Bands = Int where 2 <= it <= 16

test "agrees with the plain version, at any width and number of bands" (
  seed: u32,
  bands: Bands,
  last_x: u8,
  last_y: u16,
) {
  var rng = random.new(seed)
  extent = Extent { width: Int(last_x) + 1, height: Int(last_y) + 1 }
  levels = List.filled_by(bands, _ => between(edit rng, 50.0, 50_000.0))
  correction = Correction {
    extent,
    gains: levels.map(level => any_gain(edit rng, level)),
    clip_levels: levels.map(level => u16((1.29 * level).to_int_clamped(0, 65_535))),
    glare_ratio: 1.5,
  }

  learned = Weighting {
    parchment: levels.map(_ => between(edit rng, 0.9, 1.1)),
    old_ink: Ink { weights: any_weights(edit rng, bands), spread: 0.1 },
    new_ink: Ink { weights: any_weights(edit rng, bands), spread: 0.1 },
    misfits: List.filled_by(rng.below(4), _ => any_weights(edit rng, bands)),
  }

  var scorer = Scorer(correction, learned)
  for y in [Size(last_y), Size(rng.below(extent.height))] {
    row = levels.map(level => List.filled_by(extent.width, _ => {
      u16((level * between(edit rng, -0.1, 1.3)).to_int_clamped(0, 65_535))
    }))

    var bytes = List<u8>()
    for band in row { bytes.put_le16s(band, level => level) }
    bytes.grow_by(2 * page.overrun, u8.wrap(seed))
    scorer.score(Row { bytes, pitch: 2 * extent.width }, y)
    for x in 0..extent.width {
      expect plain.agrees(
        scorer.scores.at(x),
        plain.score(
          learned,
          plain.RowCorrection(correction, y).correct(row.map(band => band[x]), x),
        ),
      )
    }
  }
}
