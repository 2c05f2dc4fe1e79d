// Estimates how unevenly a page was lit, from the page's own bare parchment.
//
// The page is surveyed in a grid of cells, and a smooth surface is fitted to the parchment's level
// in each. A surface can't follow a blot or a stain, so correcting by it never turns one into
// parchment.
import math
import ./black
import ./glare { Glare }
import ./matrix { Cholesky, Moments, Vectors }
import ./page { Point }
import ./survey { Patch, Survey, cells_along, median }
import ./tiff { Extent, Length }

pub const max_degree = 4

// What to multiply a band's levels by, so that bare parchment is about 1 everywhere. It's a
// polynomial in which `coefficients[i][j]` multiplies u^i v^j, where u and v are `position`s.
pub data Gain { coefficients: [[F64; max_degree + 1]; max_degree + 1] }

// Where the middle of a pixel is, from -1 at one edge of the page to 1 at the other.
pub fn position(index: Size, length: Length) -> F64 { F64(2 * index + 1) / F64(length) - 1.0 }

pub inline fn Gain.at(self, u: F64, v: F64) -> F64 { @along(v).at(u) }

// A gain along one row, as a polynomial in u.
pub data RowGain { coefficients: [F64; max_degree + 1] }

pub inline fn Gain.along(self, v: F64) -> RowGain {
  var in_u = [0.0; max_degree + 1]
  for i, in_v in @coefficients { in_u[i] = polynomial(in_v, v) }
  RowGain { coefficients: in_u }
}

pub inline fn RowGain.at(self, u: F64) -> F64 { polynomial(@coefficients, u) }

inline fn polynomial(coefficients: [F64], x: F64) -> F64 {
  var value = 0.0
  for coefficient in reverse coefficients { value = value * x + coefficient }
  value
}

// How to turn one page's levels into shares of its bare parchment's, and which of them are glare.
pub data Correction { extent: Extent, gains: List<Gain>, glare: Glare }
  where glare.levels.size == gains.size

// Every pixel that was looked at is glare.
pub data AllGlare {}

// Returns a gain for each band, or fails with `black.Unlit` if one didn't record the parchment.
// That has to fill most of the middle of the photographs. A pixel that reaches any band's glare
// level is left out.
pub fn estimate<E: Copy>(
  extent: Extent,
  glare_levels: [u16],
  levels_at: concurrent fn([Point]) -> List<u16> fails E,
) -> List<Gain> {
  surveyed = Survey.of(extent, glare_levels, levels_at)

  // The search for black needs gains too, to know parchment by. It shares the page's, unless it
  // needs a survey of its own.
  if black.own_survey(surveyed, levels_at) is some(lenient) {
    black.refuse_if_unlit(lenient, gains_for(lenient), levels_at)
    return gains_for(surveyed)
  }

  gains = gains_for(surveyed)
  black.refuse_if_unlit(surveyed, gains, levels_at)
  gains
}

fn gains_for(surveyed: Survey) -> List<Gain> {
  var patches = List<Patch>(), rings = List<F64>()
  for cell in surveyed.cells {
    patch = cell.patch else continue
    patches.push(patch)
    rings.push(cell.ring)
  }

  // What glare leaves of a cell may be all ink, so the fit starts from the clearer ones, if any. If
  // the middle has none, the nearest stand in for it.
  clearer = places_where(patches, at => not patches[at].is_mostly_glare)
  guides = if clearer.is_empty() { places_where(patches, _ => true) } else { clearer }
  nearest = rings[guides.min_by(at => rings[at]) else fail AllGlare {}]
  var kept = middle_patches(patches, guides, at => rings[at] <= max(nearest, 0.5))
  var gains = List<Gain>()

  // The fit grows outward from the middle, and takes in only the patches that agree with it. So it
  // isn't drawn toward a backdrop, a ruler or a painted initial.
  for round in Round.all {
    powers = powers_for(kept.size, round.degree, surveyed.extent)
    gains = List.filled_by(patches[0].levels.size, band => fit(patches, kept, band, powers))
    errors = errors_of(patches, gains)
    limit = max(round.allowed_error, 3.0 * median(kept.map(at => errors[at])))
    reach = max(nearest, round.reach)
    kept = places_where(patches, at => rings[at] <= reach and errors[at] <= limit)
  }

  gains
}

fn places_where(patches: [Patch], is_wanted: fn(Int) -> Bool) -> List<Int> {
  List.filled_by(patches.size, at => at).filter(is_wanted)
}

// Each round fits a surface, and then chooses the patches for the next: those within its reach
// whose error is allowed, or is at most three times the median. It's lenient while it grows, since
// a surface is only a rough guide beyond the patches that it was fitted to.
pub table Round | degree: Int | reach: F64 | allowed_error: F64 {
  level         | 0           | 0.5        | 0.2
  middle        | 2           | 0.6        | 0.2
  inner         | 2           | 0.7        | 0.2
  outer         | 2           | 0.8        | 0.2
  margins       | 2           | 0.9        | 0.2
  edges         | 2           | 1.0        | 0.2
  corners       | 4           | 1.0        | 0.2
  trim          | 4           | 1.0        | 0.1
  trim_more     | 4           | 1.0        | 0.05
  settle        | 4           | 1.0        | 0.05
  last          | 4           | 1.0        | 0.05
}

// With fewer patches than this for each coefficient, a surface follows the mottling and swings
// wildly.
const patches_per_coefficient = 4

// How far each patch is from bare parchment, in its worst band.
simd fn errors_of(patches: [Patch], gains: [Gain]) -> List<F64> {
  (us, vs) = (patches.map(patch => patch.u), patches.map(patch => patch.v))
  var errors = List.filled(patches.size, 0.0)
  for band, gain in gains {
    levels = patches.map(patch => patch.levels[band])
    for at in 0..patches.size {
      errors[at] = max(errors[at], (levels[at] * gain.at(us[at], vs[at]) - 1.0).abs())
    }
  }

  errors
}

// The places of the patches in the middle that are about as bright as most of the guides there.
fn middle_patches(patches: [Patch], guides: [Int], is_in_middle: fn(Int) -> Bool) -> List<Int> {
  brightness = patches.map(patch => math.sum(patch.levels))
  guide_brightness = median(guides.filter(is_in_middle).map(at => brightness[at]))
  places_where(patches, at => {
    is_in_middle(at) and (brightness[at] / guide_brightness - 1.0).abs() <= 0.25
  })
}

// The powers of u and v to fit, up to the highest degree that there are enough patches for.
fn powers_for(patches: Size, highest: Int, extent: Extent) -> List<(Int, Int)> {
  for degree in reverse 1..=highest {
    powers = powers_up_to(degree, extent)
    if powers.size * patches_per_coefficient <= patches { return powers }
  }

  [(0, 0)]
}

fn powers_up_to(degree: Int, extent: Extent) -> List<(Int, Int)> {
  var powers = List<(Int, Int)>()
  for i in 0..=min(degree, (cells_along(extent.width) - 1) / 2) {
    for j in 0..=min(degree - i, (cells_along(extent.height) - 1) / 2) { powers.push((i, j)) }
  }

  powers
}

// The gain that brings the kept patches' levels nearest to 1, by least squares.
fn fit(patches: [Patch], kept: [Int], band: Int, powers: [(Int, Int)]) -> Gain {
  var terms = Vectors(powers.size, kept.size), moments = Moments(powers.size)
  for at in kept {
    patch = patches[at]
    (of_u, of_v) = (powers_of(patch.u), powers_of(patch.v))
    terms.push(k => patch.levels[band] * of_u[powers[k].0] * of_v[powers[k].1])
  }

  moments.add(terms)
  var products = take moments.products

  // A slight penalty on all but the constant keeps the surface tame where there are no cells.
  for k in 1..powers.size { products[k][k] += 1e-6 * products[0][0] }

  factored = Cholesky.of(products) else panic("the penalty makes it positive definite")
  var gain = Gain { coefficients: [[0.0; max_degree + 1]; max_degree + 1] }
  for k, coefficient in factored.solve(moments.sums) {
    gain.coefficients[powers[k].0][powers[k].1] = coefficient
  }

  gain
}

inline fn powers_of(x: F64) -> [F64; max_degree + 1] {
  [x.powi(0), x.powi(1), x.powi(2), x.powi(3), x.powi(4)]
}
