import ./lighting { Gain }
import ./tiff { Extent }
import ./weighting { Ink }

// The gain is 0.01 + 0.004 u + 0.002 v, which is 0.011 at the top right pixel.
fn top_right(first: u16, second: u16) -> Pixel {
  var gain = Gain { coefficients: [[0.0; 5]; 5] }
  gain.coefficients[0][0] = 0.01
  gain.coefficients[1][0] = 0.004
  gain.coefficients[0][1] = 0.002
  extent = Extent { width: 2, height: 2 }
  correction = Correction { extent, gains: [gain, gain], clip_levels: [255, 120], glare_ratio: 2.0 }
  RowCorrection(correction, 0).correct([first, second], 1)
}

test "scores a pixel as worked out by hand" {
  learned = Weighting {
    parchment: [1.0, 0.5],
    old_ink: Ink { weights: [2.0, -10.0], spread: 0.1 },
    new_ink: Ink { weights: [-1.0, 0.0], spread: 0.1 },
    misfits: [[30.0, 0.0], [0.0, 80.0]],
  }

  expect score(learned, top_right(100, 50))
    == Scores { old_ink: -0.3, new_ink: -0.1, misfit: 5.0, glare: 0.55 }
}

test "a pixel that's clipped or too bright in any band is glare" {
  expect top_right(181, 119).glare < 1.0
  expect top_right(182, 0).glare > 1.0
  expect top_right(0, 120).glare > 1.0
}

test is_near {
  0.5009, 0.5                    => true
  0.5011, 0.5                    => false
  -100.09, -100.0                => true
  -100.11, -100.0                => false
  F32.nan(), 0.0                 => false
  F32.infinity(), F32.infinity() => true
  0.5, F32.infinity()            => false
}
