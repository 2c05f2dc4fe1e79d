import random
import sim

// A slow model of one cell's survey, which looks up each level by itself and sorts for each median.
fn model_cell(
  i: Int,
  j: Int,
  extent: Extent,
  glare_level: u16,
  levels_of: fn(Int, Int) -> List<u16>,
) -> Cell {
  var pixels = List<ModelProbe>(), black_probes = levels_of(0, 0).map(_ => 0)
  for y in probes(j, extent.height) {
    for x in probes(i, extent.width) {
      levels = levels_of(x, y)
      for band, level in levels { black_probes[band] += Int(level == 0) }
      if levels.any(level => level >= glare_level) { continue }
      logs = levels.map(level => F64(max(level, 1)).ln())
      (u, v) = (position(x, extent.width), position(y, extent.height))
      pixels.push(ModelProbe { u, v, levels, logs, brightness: math.sum(logs) / F64(logs.size) })
    }
  }

  (across, down) = (cells_along(extent.width), cells_along(extent.height))
  ring = max(position(i, across).abs(), position(j, down).abs())
  if pixels.is_empty() { return Cell { ring, patch: none, black_probes } }
  pixels.sort_by(pixel => pixel.brightness)
  bright = pixels[pixels.size / 2..]
  brightness = model_median(bright.map(pixel => pixel.brightness))
  patch = Patch {
    u: model_median(bright.map(pixel => pixel.u)),
    v: model_median(bright.map(pixel => pixel.v)),
    levels: List.filled_by(bright[0].logs.size, band => {
      color = model_median(bright.map(pixel => pixel.logs[band] - pixel.brightness))
      highest = bright.map(pixel => pixel.levels[band]).max() else panic("it has pixels")
      min((brightness + color).exp(), F64(max(highest, 1)))
    }),
    is_mostly_glare: pixels.size < 72,
  }

  Cell { ring, patch, black_probes }
}

data ModelProbe { u: F64, v: F64, levels: List<u16>, logs: List<F64>, brightness: F64 }

pub fn model_median(values: [F64]) -> F64 { values.sorted_by(value => value)[values.size / 2] }

// Noise with this many different levels. With few of them, many pixels tie.
fn noise(seed: u32, choices: Int, bands: Int, x: Int, y: Int) -> List<u16> {
  var rng = random.new(Int(seed) + 1000 * x + y)
  List.filled_by(bands, _ => u16(rng.below(choices)))
}

test "the survey finds exactly the model's cells" (seed: u32, width: u8, height: u8) {
  extent = Extent { width: 1 + Int(width) / 4, height: 1 + Int(height) / 4 }
  (choices, bands) = (sim.one_of([1, 3, 65_536]), sim.one_of([2, 5, 12]))
  glare_level = u16(sim.one_of([1, 2, 60_000, 65_535]))
  surveyed = Survey.of(
    extent,
    List.filled(bands, glare_level),
    points => points.flat_map(at => noise(seed, choices, bands, at.x, at.y)),
  )
  across = cells_along(extent.width)
  expect surveyed.cells == List.filled_by(across * cells_along(extent.height), at => {
    model_cell(
      at % across,
      at / across,
      extent,
      glare_level,
      (x, y) => noise(seed, choices, bands, x, y),
    )
  })
}
