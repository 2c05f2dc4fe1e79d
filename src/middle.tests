fn usual_of(extent: Extent, level_at: fn(Int, Int, Int) -> Int) -> List<u16> {
  usual_levels(extent, [1000, 2000], points => {
    points.flat_map(point => List.filled_by(2, band => u16(level_at(band, point.x, point.y))))
  })
}

test "the usual level is the middle's median, less the pixels that clip in that photograph" {
  // The middle of 8 x 4 pixels has the levels 12 to 15 and 22 to 25.
  extent = Extent { width: 8, height: 4 }
  expect usual_of(extent, (_, x, y) => 10 * y + x) == [22, 22]
  expect usual_of(extent, (_, x, y) => if y == 2 { 1000 } else { 10 * y + x }) == [14, 1000]
}

test "any page has a middle" {
  extent = Extent { width: each(1..=5), height: each(1, 2, 3, 1000) }
  expect usual_of(extent, (band, _, _) => 7 + band) == [7, 8]
}

test "ruled lines on a third of a large page don't pass for its usual level" {
  (period, shift) = (each(3, 4, 6, 8, 12, 16, 24), each(0..4))
  extent = Extent { width: 2 * samples_per_side * period, height: 2 * samples_per_side * period }
  expect usual_of(extent, (band, x, y) => {
    if ((if band == 0 { x } else { y }) + shift * period / 4) % period < period / 3 {
      100
    } else {
      900
    }
  }) == [900, 900]
}
