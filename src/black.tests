import random
import sim
import ./lighting { estimate, position }
import ./tiff { Extent }

type Rows = at_the_end | together | scattered | evenly_spaced

// This many different rows of a page.
fn some_rows(rows: Rows, count: Int, height: Int, edit rng: random.Rng) -> Set<Int> {
  var all = List.filled_by(height, y => y)
  rng.shuffle(edit all)
  (top, shift) = (rng.below(height - count + 1), rng.below(height))
  Set.of(List.filled_by(count, i => match rows {
    :at_the_end => height - 1 - i
    :together => top + i
    :scattered => all[i]
    :evenly_spaced => (shift + i * height / count) % height
  }))
}

// Estimates the lighting of a page with upright strokes, whose second band is black in some rows.
// There the other two reflect this share of what they should.
fn estimate_with_black(extent: Extent, black: Set<Int>, others: F64) {
  _ = estimate(
    extent,
    [65_535, 65_535, 65_535],
    points => points.flat_map(point => List.filled_by(3, band => {
      (u, v) = (position(point.x, extent.width), position(point.y, extent.height))
      ink = if point.x % 8 == 7 { 0.2 } else { 1.0 }
      share = if not black.has(point.y) { 1.0 } else if band == 1 { 0.0 } else { others }
      u16((30_000.0 * (1.0 - 0.1 * u * u + 0.1 * v) * ink * share).to_int_clamped(0, 65_535))
    })),
  )
}

test "a twelfth of any page that's black right across is refused, wherever those rows are" (
  rows: Rows,
  seed: u32,
) {
  var rng = random.new(seed)
  height = 2 + rng.below(sim.one_of([12, 40, 200, 3000]))
  extent = Extent { width: 1 + rng.below(70), height }
  least = height.ceil_div(12)
  count = sim.one_of([least, least + rng.below(height - least)])
  expect estimate_with_black(extent, some_rows(rows, count, height, edit rng), 1.0) fails Unlit {
    band: 1,
  }

  // A backdrop is no parchment.
  expect_let_through(extent, some_rows(rows, least, height, edit rng), 0.5)

  // Less is let through too, unless it fills a row of cells.
  if height < 12 * 12 or rows is :scattered | :evenly_spaced {
    expect_let_through(extent, some_rows(rows, least - 1, height, edit rng), 1.0)
  }
}

// Rows that happen to be a quarter of those that each cell probes pass for a lamp that failed.
fn expect_let_through(extent: Extent, black: Set<Int>, others: F64) {
  probed = List.filled_by(cells_along(extent.height), cell => probes(cell, extent.height))
  if probed.all(ys => 4 * ys.count(y => black.has(y)) >= ys.size) {
    expect estimate_with_black(extent, black, others) fails Unlit { band: 1 }
  } else {
    expect estimate_with_black(extent, black, others) succeeds
  }
}

test "on a page of any height, the sampled rows don't keep step with every twelfth row" {
  for height in 12..10_000 {
    sample = spacing.spread(0, height, sampled_rows)
    for line in 0..12 {
      expect sample.count(y => y % 12 == line) * 8 * 12 >= sample.size
    }
  }
}
