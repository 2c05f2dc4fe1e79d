import random
import sim
import ./clipping { Clip }
import ./glare { GlareRatio }
import ./survey { Cell, model_median }

// A correction for other modules' tests, from each band's gain, clip level and usual level.
pub fn correction_of(
  extent: Extent,
  gains: [Gain],
  clip_levels: [u16],
  usual_levels: [u16],
  ratio: GlareRatio = 1.5,
) -> Correction {
  clips = clip_levels.map(level => Clip { level })
  Correction { extent, gains, glare: Glare(ratio, clips, usual_levels) }
}

// A gain that's the same all over the page.
pub fn even_gain(factor: F64) -> Gain {
  var gain = Gain { coefficients: [[0.0; max_degree + 1]; max_degree + 1] }
  gain.coefficients[0][0] = factor
  gain
}

fn test_extent() -> Extent { Extent { width: 200, height: 160 } }

// Each band's lamp is off center in its own way, and the far corners get under half the light.
fn lamp(band: Int, u: F64, v: F64) -> F64 {
  off_u = u - 0.3 + 0.6 * F64(band)
  30_000.0 / F64(1 + band) * (-0.3 * (off_u * off_u + v * v)).exp()
}

// Photographs a page that reflects this share of the light, and returns the worst error of the
// estimate anywhere within `reach` of the middle.
fn worst_error(reach: F64, reflectance: concurrent fn(Int, F64, F64) -> F64) -> F64 {
  extent = test_extent()
  gains = estimate(
    extent,
    [65_535, 65_535],
    points => points.flat_map(point => List.filled_by(2, band => {
      (u, v) = (position(point.x, extent.width), position(point.y, extent.height))
      u16((lamp(band, u, v) * reflectance(band, u, v)).to_int_clamped(0, 65_535))
    })),
  )

  var worst = 0.0
  for band, gain in gains {
    for i in -10..=10 {
      for j in -10..=10 {
        (u, v) = (reach * F64(i) / 10.0, reach * F64(j) / 10.0)
        worst = max(worst, (gain.at(u, v) * lamp(band, u, v) - 1.0).abs())
      }
    }
  }

  worst
}

test "evens out a bare page" { expect worst_error(1.0, (_, _, _) => 1.0) < 0.02 }

test "isn't misled by writing on one side" {
  expect worst_error(1.0, (_, u, v) => if u < 0.0 and (v * 90.0).sin() > 0.5 { 0.2 } else { 1.0 })
    < 0.02
}

test "isn't misled by a blot, a glare or a stain, even in the middle" {
  patch = each([0.1, 0.1], [9.0, 9.0], [0.7, 1.0])
  expect worst_error(1.0, (band, u, v) => if u.hypot(v) < 0.3 { patch[band] } else { 1.0 }) < 0.02
}

test "isn't misled by a backdrop that fills half the frame" {
  backdrop = each(0.0, 0.6, 1.5)
  expect worst_error(0.7, (_, u, v) => if max(u.abs(), v.abs()) > 0.7 { backdrop } else { 1.0 })
    < 0.03  // The parchment's corners are beyond the last whole cell, so they're a little worse.
}

test "any page has finite gains" (width: u8, height: u8, levels: [u16; 4]) {
  extent = Extent { width: 1 + Int(width), height: 1 + Int(height) / 4 }
  margins = List.filled_by(extent.height, _ => [sim.one_of(levels), sim.one_of(levels)])
  glare_levels = [sim.one_of([u16(65_535), levels[0]]), 65_535]
  surveyed = Survey.of(
    extent,
    glare_levels,
    points => points.flat_map(point => List.filled_by(2, band => {
      if point.x < 40 { margins[point.y][band] } else { levels[point.x / 20 % 4] }
    })),
  )

  if surveyed.cells.all(cell => cell.patch is none) {
    expect gains_for(surveyed) fails AllGlare {}
    return
  }

  gains = gains_for(surveyed)
  expect gains.size == 2 and gains.all(gain => gain.at(1.0, -1.0).is_finite())
}

// A slow model of the fit, which adds up one patch at a time.
fn model_fit(patches: [Patch], band: Int, powers: [(Int, Int)]) -> Gain {
  var products = matrix.zeros(powers.size), sums = List.filled(powers.size, 0.0)
  for patch in patches {
    terms = powers.map(((i, j)) => patch.levels[band] * patch.u.powi(i) * patch.v.powi(j))
    matrix.add_square(edit products, terms, 1.0)
    matrix.add_scaled(edit sums, terms, 1.0)
  }

  for k in 1..powers.size { products[k][k] += 1e-6 * products[0][0] }

  factored = Cholesky.of(products) else panic("the penalty makes it positive definite")
  var gain = Gain { coefficients: [[0.0; max_degree + 1]; max_degree + 1] }
  for k, coefficient in factored.solve(sums) {
    gain.coefficients[powers[k].0][powers[k].1] = coefficient
  }

  gain
}

fn model_error(patch: Patch, gains: [Gain]) -> F64 {
  var worst = 0.0
  for band, gain in gains {
    worst = max(worst, (patch.levels[band] * gain.at(patch.u, patch.v) - 1.0).abs())
  }

  worst
}

// Each of the test's patches is at the center of its cell.
fn ring_of(patch: Patch) -> F64 { max(patch.u.abs(), patch.v.abs()) }

fn model_gains(patches: [Patch], extent: Extent) -> List<Gain> {
  middle = patches.filter(patch => ring_of(patch) <= 0.5)
  usual = model_median(middle.map(patch => math.sum(patch.levels)))
  var kept = middle.filter(patch => (math.sum(patch.levels) / usual - 1.0).abs() <= 0.25)
  var gains = List<Gain>()
  for round in Round.all {
    powers = powers_for(kept.size, round.degree, extent)
    gains = List.filled_by(patches[0].levels.size, band => model_fit(kept, band, powers))
    limit =
      max(round.allowed_error, 3.0 * model_median(kept.map(patch => model_error(patch, gains))))
    kept =
      patches.filter(patch => ring_of(patch) <= round.reach and model_error(patch, gains) <= limit)
  }

  gains
}

test "the gains are exactly the model's" (seed: u32, narrower: u8, shorter: u8) {
  extent = Extent { width: 200 - Int(narrower) % 200, height: 160 - Int(shorter) % 160 }
  var rng = random.new(seed)
  patches = List.filled_by(cells_along(extent.width) * cells_along(extent.height), at => {
    u = position(at % cells_along(extent.width), cells_along(extent.width))
    v = position(at / cells_along(extent.width), cells_along(extent.height))
    blot = if rng.below(8) == 0 { 0.5 + rng.float() } else { 1.0 }
    levels = List.filled_by(3, band => lamp(band, u, v) * blot * (1.0 + 0.02 * rng.normal()))
    Patch { u, v, levels, is_mostly_glare: false }
  })

  cells = patches.map(patch => Cell { ring: ring_of(patch), patch, black_probes: [0, 0, 0] })
  surveyed = Survey { extent, glare_levels: [65_535, 65_535, 65_535], cells }
  expect gains_for(surveyed) == model_gains(patches, extent)
}

// The glare covers the middle cells exactly, and only the ink under it doesn't clip.
fn error_with_glare_over(ink: F64) -> F64 {
  worst_error(1.0, (_, u, v) => {
    if u.abs() > 0.5 or v.abs() > 0.6 { 1.0 } else if (u * 90.0).sin() > 0.8 { ink } else { 20.0 }
  })
}

test "isn't misled by the ink that's left where glare covers the middle" {
  expect error_with_glare_over(0.2) == error_with_glare_over(20.0)
  expect error_with_glare_over(0.2) < 0.02
}
