import ./lighting { correction_of, even_gain }
import ./tiff { Extent }
import ./weighting { Ink }

// The gain is 0.01 + 0.004 u + 0.002 v, which is 0.011 at the top right pixel.
fn top_right(first: u16, second: u16) -> Pixel {
  var gain = even_gain(0.01)
  gain.coefficients[1][0] = 0.004
  gain.coefficients[0][1] = 0.002
  extent = Extent { width: 2, height: 2 }
  correction = correction_of(
    extent,
    [gain, gain],
    clip_levels: [255, 120],
    usual_levels: [100, 100],
    ratio: 2.0,
  )

  RowCorrection(correction, 0).correct([first, second], 1)
}

test "scores a pixel as worked out by hand" {
  learned = Weighting {
    parchment: [1.0, 0.5],
    old_ink: Ink { weights: [2.0, -10.0], spread: 0.1 },
    new_ink: Ink { weights: [-1.0, 0.0], spread: 0.1 },
    misfits: [[30.0, 0.0], [0.0, 80.0]],
  }

  expect score(learned, top_right(100, 50))
    == Scores { old_ink: -0.3, new_ink: -0.1, misfit: 5.0, glare: 0.55 }
}

test "a pixel that's clipped or too bright in any band is glare" {
  expect top_right(181, 119).glare < 1.0
  expect top_right(182, 0).glare > 1.0
  expect top_right(0, 120).glare > 1.0
}

test is_near {
  0.5009, 0.5                    => true
  0.5011, 0.5                    => false
  -100.09, -100.0                => true
  -100.11, -100.0                => false
  F32.nan(), 0.0                 => false
  F32.infinity(), F32.infinity() => true
  0.5, F32.infinity()            => false
}

// Pools every pixel of a small page, whose gain is 0.5 in both bands.
fn pooled_page(levels: [List<u16>], is_clear: [List<Bool>]) -> List<List<List<F64>?>> {
  gain = even_gain(0.5)
  extent = Extent { width: levels[0].size, height: levels.size }
  correction = correction_of(
    extent,
    [gain, gain],
    clip_levels: [255, 255],
    usual_levels: [200, 200],
    ratio: 2.0,
  )

  var rows = Window(1, extent)
  List.filled_by(extent.height, y => {
    rows.move_to(y, n => window.line_of(n, [levels[n], levels[n].map(l => 2 * l)], is_clear[n]))
    pool(rows, correction, List.filled_by(extent.width, x => Size(x)))
  })
}

test "pools the clear pixels as worked out by hand" {
  found = pooled_page(
    [[10, 20, 30, 40], [50, 60, 999, 80], [90, 100, 999, 120]],
    [[true, true, true, true], [true, true, false, true], [true, true, false, true]],
  )

  // It takes five of nine, so a corner is never pooled, and nor is a pixel that isn't clear.
  expect found[0] == [none, [17.0, 34.0], [23.0, 46.0], none]
  expect found[1] == [[27.5, 55.0], [180.0 / 7.0, 360.0 / 7.0], none, none]
  expect found[2] == [none, none, none, none]
}

test agrees_pooled {
  0.5009, 0.5 => true
  0.5011, 0.5 => false
  none, none  => true
  0.5, none   => false
  none, 0.5   => false
}
