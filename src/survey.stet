// Looks over a page in a grid of cells, for each one's bare parchment and for any pure black. Only
// a few of a cell's pixels are looked at, and those are called its probes.
import cores
import math
import sorted
import ./glare { is_below }
import ./lighting { position }
import ./page { Point }
import ./tiff { Extent, Length }

const max_cells_per_side = 24
const min_cell_pixels = 16
pub const probes_per_cell_side = 12
pub const probes_per_cell = probes_per_cell_side * probes_per_cell_side

pub data Survey {
  extent: Extent,
  glare_levels: List<u16>,  // A probe that reaches any band's is left out of its cell's patch.
  cells: List<Cell>,        // Row by row, from the top.
}

pub data Cell {
  ring: F64,                // How far out it is, from 0 in the middle of the page to 1 at an edge.
  patch: Patch?,            // It's none if all of the probes are glare.
  black_probes: List<Int>,  // For each band, how many of the probes are 0.
}

// What should be the bare parchment among some probes.
pub data Patch {
  // Where it is, and its level in each band.
  u: F64,
  v: F64,
  levels: List<F64>,

  is_mostly_glare: Bool,
}

pub fn cells_along(length: Length) -> Int {
  (length / min_cell_pixels).clamp(1, max_cells_per_side)
}

// The columns or rows to look at in one cell, which are evenly spread.
pub fn probes(cell: Int, length: Length) -> List<Size> {
  total = cells_along(length) * probes_per_cell_side
  List.filled_by(probes_per_cell_side, i => {
    Size((2 * (cell * probes_per_cell_side + i) + 1) * length / (2 * total))
  })
}

// Each core takes this many of a row's cells at a time.
const batch_cells = 8

pub fn Survey.of<E: Copy>(
  extent: Extent,
  glare_levels: [u16],
  levels_at: concurrent fn([Point]) -> List<u16> fails E,
) -> Survey {
  across = cells_along(extent.width)
  down = cells_along(extent.height)
  places = List.filled_by(across * down, at => (at % across, at / across))
  cells = cores
    .map(places.chunks(batch_cells).list(), batch => {
      var points = List<Point>()
      points.reserve(batch.size * probes_per_cell)
      for (i, j) in batch {
        columns = probes(i, extent.width)
        for y in probes(j, extent.height) {
          for x in columns { points.push(Point { x, y }) }
        }
      }

      levels = levels_at(points)
      List.filled_by(batch.size, at => {
        (i, j) = batch[at]
        found = levels.chunk(at, levels.size / batch.size)
        Cell {
          ring: max(position(i, across).abs(), position(j, down).abs()),
          patch: Patch.of(points.chunk(at, probes_per_cell), found, glare_levels, extent),
          black_probes: List.filled_by(glare_levels.size, band => {
            count_black(found, band, glare_levels.size)
          }),
        }
      })
    })
    .flatten()

  Survey { extent, glare_levels, cells }
}

fn count_black(found: [u16], band: Int, bands: Int) -> Int {
  var count = 0
  for at in band..found.size by bands { count += Int(found[at] == 0) }
  count
}

// A pixel's place among its cell's, and the mean of the logarithms of its levels.
data Probe { at: Size, brightness: F64 }

// Ink darkens, so this looks at the brighter half of the pixels that aren't glare. It takes their
// color apart from their brightness, since mottling sways the brightness far more than old ink does
// the color.
pub fn Patch.of(points: [Point], found: [u16], glare_levels: [u16], extent: Extent) -> Patch? {
  bands = glare_levels.size
  logs = found.map(level => logarithms[level])
  var pixels = List.filled_by(points.size, at => Probe {
    at,
    brightness: math.sum(logs.chunk(at, bands)) / F64(bands),
  })

  pixels.retain(pixel => is_below(found.chunk(pixel.at, bands), glare_levels))
  if pixels.is_empty() { return none }
  pixels.sort_by(pixel => pixel.brightness)
  bright = pixels[pixels.size / 2..]
  brightness = bright[bright.size / 2].brightness
  levels = List.filled_by(bands, band => {
    color = median(bright.map(pixel => logs[pixel.at * bands + band] - pixel.brightness))

    // At the edge of a black patch the two medians can come from different sides, and add up to far
    // more than any pixel has.
    var highest: u16 = 1
    for pixel in bright { highest = max(highest, found[pixel.at * bands + band]) }
    min((brightness + color).exp(), F64(highest))
  })

  u = median(bright.map(pixel => position(points[pixel.at].x, extent.width)))
  v = median(bright.map(pixel => position(points[pixel.at].y, extent.height)))
  Patch { u, v, levels, is_mostly_glare: 2 * pixels.size < points.size }
}

// The logarithm of each level. Pure black has none, so it counts as 1.
const logarithms: List<F64> = List.filled_by(65_536, level => F64(max(level, 1)).ln())

pub fn median(take values: List<F64>) -> F64 {
  require values.size > 0

  sorted.select_nth(edit values, values.size / 2, (a, b) => a < b)
  values[values.size / 2]
}
