import random
import sim
import ./draws { between }
import ./fast { Scorer }
import ./lighting { correction_of, even_gain }
import ./plain
import ./tiff { Extent }
import ./weighting { Ink }

type Height = Int where 1 <= it <= 20

test "agrees with the plain version, whatever is clear" (
  seed: u32,
  radius: Radius,
  height: Height,
) {
  var rng = random.new(seed)
  extent = Extent { width: sim.one_of([1, 2, 17, 65, 270]), height }
  gains = List.filled_by(3, _ => {
    var gain = even_gain(3e-5)
    for (i, j) in [(1, 0), (0, 1), (2, 2)] {
      gain.coefficients[i][j] = between(edit rng, 0.0, 3e-6)
    }

    gain
  })

  // Weights have a length of up to about 1,000, which is the most that learning can give.
  scale = sim.one_of([1.0, 30.0, 600.0])
  ink = Ink { weights: gains.map(_ => between(edit rng, -scale, scale)), spread: 0.1 }
  second = Weighting { parchment: [0.9, 1.0, 1.1], old_ink: ink, new_ink: ink, misfits: [] }
  correction = correction_of(extent, gains, clip_levels: [65_535; 3], usual_levels: [50_000; 3])
  clear_share = sim.one_of([0.5, 0.9, 1.0])

  var rows = Window(radius, extent), scorer = Scorer(correction, second)
  for y in 0..height {
    rows.move_to(y, next => {
      levels = gains.map(_ => List.filled_by(extent.width, _ => u16(rng.below(45_000))))
      is_clear = List.filled_by(extent.width, _ => rng.float() < clear_share)
      var line = window.line_of(next, levels, is_clear)
      line.rescore(edit scorer)
      line
    })

    found = pool(rows)
    for x, pooled in plain.pool(rows, correction, List.filled_by(extent.width, x => Size(x))) {
      expect plain.agrees_pooled(
        found.at(x),
        pooled.map(shares => plain.pooled_score(second, shares)),
      )
    }
  }
}
