import sim

fn test_extent() -> Extent { Extent { width: 200, height: 160 } }

// Each band's lamp is off center in its own way, and the far corners get under half the light.
fn lamp(band: Int, u: F64, v: F64) -> F64 {
  off_u = u - 0.3 + 0.6 * F64(band)
  30_000.0 / F64(1 + band) * (-0.3 * (off_u * off_u + v * v)).exp()
}

// Photographs a page that reflects this share of the light, and returns the worst error of the
// estimate anywhere within `reach` of the middle.
fn worst_error(reach: F64, reflectance: fn(Int, F64, F64) -> F64) -> F64 {
  extent = test_extent()
  gains = estimate(extent, y => List.filled_by(2, band => {
    List.filled_by(extent.width, x => {
      (u, v) = (position(x, extent.width), position(y, extent.height))
      u16((lamp(band, u, v) * reflectance(band, u, v)).to_int_clamped(0, 65_535))
    })
  }))

  var worst = 0.0
  for band, gain in gains {
    for i in -10..=10 {
      for j in -10..=10 {
        (u, v) = (reach * F64(i) / 10.0, reach * F64(j) / 10.0)
        worst = max(worst, (gain.at(u, v) * lamp(band, u, v) - 1.0).abs())
      }
    }
  }

  worst
}

test "evens out a bare page" { expect worst_error(1.0, (_, _, _) => 1.0) < 0.02 }

test "isn't misled by writing on one side" {
  expect worst_error(1.0, (_, u, v) => if u < 0.0 and (v * 90.0).sin() > 0.5 { 0.2 } else { 1.0 })
    < 0.02
}

test "isn't misled by a blot, a glare or a stain, even in the middle" {
  patch = each([0.1, 0.1], [9.0, 9.0], [0.7, 1.0])
  expect worst_error(1.0, (band, u, v) => if u.hypot(v) < 0.3 { patch[band] } else { 1.0 }) < 0.02
}

test "isn't misled by a backdrop that fills half the frame" {
  backdrop = each(0.0, 0.6, 1.5)
  expect worst_error(0.7, (_, u, v) => if max(u.abs(), v.abs()) > 0.7 { backdrop } else { 1.0 })
    < 0.03  // The parchment's corners are beyond the last whole cell, so they're a little worse.
}

test "any page has finite gains" (width: u8, height: u8, levels: [u16; 4]) {
  extent = Extent { width: 1 + Int(width), height: 1 + Int(height) / 4 }
  gains = estimate(extent, _ => List.filled_by(2, _ => {
    level = sim.one_of(levels)
    List.filled_by(extent.width, x => if x < 40 { level } else { levels[x / 20 % 4] })
  }))

  expect gains.size == 2 and gains.all(gain => gain.at(1.0, -1.0).is_finite())
}
