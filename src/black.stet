// Refuses a band that's pure black where there should be bare parchment.
//
// There are three searches, and each finds something that the others let through:
// - `lamp_failed` finds noise about zero all over the page, in which no row need be all black.
// - `has_black_row_of_cells` finds a black stripe, as a copy that stopped partway leaves. It can
//   find one as thin as a cell, which on a tall page is a 24th of the height.
// - `band_with_black_twelfth` counts single rows, so they needn't be together or fill a cell.
//
// Their order decides which band is named, if several are black. A backdrop can be black right
// across too, but then the other bands don't show parchment there. The border that aligning leaves
// can't be told from a stopped copy, so it's refused if it covers a row of cells or a twelfth of
// the height. On a short page, that's only a few rows.
import ./lighting { Gain, Round }
import ./page { Point }
import ./spacing
import ./survey { Cell, Patch, Survey, cells_along, probes, probes_per_cell, probes_per_cell_side }

// This band is black where there should be bare parchment, so nothing can be read from it there.
pub data Unlit { band: Int }

// Black can lower a band's usual level until its parchment passes for glare, and then no parchment
// would be found beside the black. So this surveys the page again, with no such band's glare level.
// It returns none if that would change nothing.
pub fn own_survey<E: Copy>(
  surveyed: Survey,
  levels_at: concurrent fn([Point]) -> List<u16> fails E,
) -> Survey? {
  lenient = List.filled_by(surveyed.glare_levels.size, band => {
    has_black = surveyed.cells.any(cell => is_partly_black(cell, band))
    if has_black { u16(65_535) } else { surveyed.glare_levels[band] }
  })

  if lenient == surveyed.glare_levels { return none }
  Survey.of(surveyed.extent, lenient, levels_at)
}

// The gains are those that were fitted to this survey.
pub fn refuse_if_unlit<E: Copy>(
  surveyed: Survey,
  gains: [Gain],
  levels_at: concurrent fn([Point]) -> List<u16> fails E,
) {
  for band in 0..gains.size {
    if lamp_failed(surveyed, band) or has_black_row_of_cells(surveyed, gains, band) {
      fail Unlit { band }
    }
  }

  if band_with_black_twelfth(surveyed, gains, levels_at) is some(band) { fail Unlit { band } }
}

// With no light, a camera records noise about zero, so half of the levels are 0. Ink, a hole or a
// backdrop may be black too, but not all over the page.
fn lamp_failed(surveyed: Survey, band: Int) -> Bool {
  surveyed.cells.all(cell => is_partly_black(cell, band))
}

fn has_black_row_of_cells(surveyed: Survey, gains: [Gain], band: Int) -> Bool {
  surveyed.cells.chunks(cells_along(surveyed.extent.width)).any(row => {
    row.all(cell => cell.black_probes[band] == probes_per_cell)
      and row.any(cell => is_parchment_where_lit(cell, gains))
  })
}

// A band is refused if it has lost one row in this many.
const refused_part = 12
const sampled_rows = 256

fn band_with_black_twelfth<E: Copy>(
  surveyed: Survey,
  gains: [Gain],
  levels_at: concurrent fn([Point]) -> List<u16> fails E,
) -> Int? {
  height = surveyed.extent.height

  // Looking at every row is slow, so that waits until a sample has an eighth of the share.
  sample = spacing.spread(0, height, sampled_rows)
  sampled = most_lost(sample, surveyed, gains, levels_at)
  if sampled.rows * 8 * refused_part < sample.size { return none }

  lost = most_lost(List.filled_by(height, y => Size(y)), surveyed, gains, levels_at)
  if lost.rows * refused_part >= height { lost.band } else { none }
}

data Loss { band: Int, rows: Int }

// The band with the most of these rows that are black right across, where others show parchment.
fn most_lost<E: Copy>(
  rows: [Size],
  surveyed: Survey,
  gains: [Gain],
  levels_at: concurrent fn([Point]) -> List<u16> fails E,
) -> Loss {
  Survey { extent, glare_levels, .. } = surveyed
  columns = List.filled_by(cells_along(extent.width), i => probes(i, extent.width)).flatten()
  bands = List.filled_by(gains.size, band => band)
  var losses = bands.map(band => Loss { band, rows: 0 })

  // One pixel of each rules out most rows.
  glimpses = levels_at(rows.map(y => Point { x: columns[columns.size / 2], y }))
  for at, y in rows {
    if not glimpses.chunk(at, bands.size).has(0) { continue }
    points = columns.map(x => Point { x, y })
    found = levels_at(points)
    lit = bands.filter(band => found.chunks(bands.size).any(pixel => pixel[band] > 0))
    if lit.size == bands.size { continue }
    shows_parchment = List.filled_by(cells_along(extent.width), i => i).any(i => {
      part = found.chunk(i, probes_per_cell_side * bands.size)
      patch = Patch.of(points.chunk(i, probes_per_cell_side), part, glare_levels, extent)
      patch is some(seen) and is_parchment(seen, lit, gains)
    })

    for edit loss in losses { loss.rows += Int(shows_parchment and not lit.has(loss.band)) }
  }

  copy (losses.max_by(loss => loss.rows) else panic("a page has bands"))
}

fn is_partly_black(cell: Cell, band: Int) -> Bool { 4 * cell.black_probes[band] >= probes_per_cell }

fn is_parchment_where_lit(cell: Cell, gains: [Gain]) -> Bool {
  lit = List.filled_by(gains.size, band => band).filter(band => not is_partly_black(cell, band))
  cell.patch is some(patch) and is_parchment(patch, lit, gains)
}

fn is_parchment(patch: Patch, lit: [Int], gains: [Gain]) -> Bool {
  not lit.is_empty() and lit.all(band => {
    (patch.levels[band] * gains[band].at(patch.u, patch.v) - 1.0).abs() <= Round.edges.allowed_error
  })
}
