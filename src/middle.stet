// Finds each photograph's usual level, from the middle half of the page's width and height.
import sorted
import ./glare
import ./page { Point }
import ./tiff { Extent, Length }
import ./spacing

// Every pixel of the middle clips in some band, and no band has more of them than this one.
pub data Clipped { band: Int }

const samples_per_side = 128

// For each band, the median of an even sample of the pixels that don't clip in it.
pub fn usual_levels<E>(
  extent: Extent,
  clip_levels: [u16],
  levels_at: fn([Point]) -> List<u16> fails E,
) -> List<u16> {
  var points = List<Point>()
  for y in sample_along(extent.height, 0) {
    for x in sample_along(extent.width, y) { points.push(Point { x, y }) }
  }

  found = levels_at(points)
  var unclipped = clip_levels.map(_ => List<u16>()), has_sound_pixel = false
  for pixel in found.chunks(clip_levels.size) {
    has_sound_pixel = has_sound_pixel or glare.is_below(pixel, clip_levels)
    for band, level in pixel {
      if level < clip_levels[band] { unclipped[band].push(level) }
    }
  }

  if not has_sound_pixel {
    fail Clipped { band: unclipped.find_min_by(levels => levels.size) else panic("it has bands") }
  }

  var usual = List<u16>()
  for edit levels in unclipped {
    sorted.select_nth(edit levels, levels.size / 2, (a, b) => a < b)
    usual.push(levels[levels.size / 2])
  }

  usual
}

// A pixel is in the middle half if its center is.
fn sample_along(length: Length, seed: Size) -> List<Size> {
  margin = (length + 1) / 4
  spacing.spread(margin, length - 2 * margin, samples_per_side, seed)
}
