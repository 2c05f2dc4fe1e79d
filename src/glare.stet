// Says which of a page's levels are glare.
import ./clipping { Clip }
import ./middle
import ./page { Page }

// The SIMD scores' tolerance relies on the upper limit.
pub type GlareRatio = F64 where 1.0 < it <= 4.0, "must be above 1, and at most 4"

// With no `clip_level`, each band's is found from its own pixels.
pub data GlareOptions { ratio: GlareRatio, clip_level: u16? }

// A pixel is glare if it reaches any band's glare level, or if in any band it's more than `ratio`
// times as bright as the parchment where it is. Each list has an item for each band.
pub type Glare {
  pub readonly ratio: GlareRatio,
  pub readonly clips: List<Clip>,
  pub readonly usual_levels: List<u16>,

  // The glare levels: the lowest that are glare wherever they are on the page. plain.stet checks
  // the code that uses these, so it goes by the other fields.
  pub readonly levels: List<u16>,
} where clips.size == levels.size, usual_levels.size == levels.size
  // A level reaches its band's glare level just if it clips, or is too far over the usual level.
  claim every band, limit in @levels {
    every level: u16 {
      (level >= limit)
        == (level >= @clips[band].level or F64(level) > @ratio * F64(@usual_levels[band]))
    }
  }

pub fn Glare.new(ratio: GlareRatio, take clips: List<Clip>, take usual_levels: List<u16>) -> Glare {
  require usual_levels.size == clips.size

  claim result.ratio == ratio and result.clips == clips and result.usual_levels == usual_levels

  levels =
    List.filled_by(clips.size, band => glare_level(clips[band].level, usual_levels[band], ratio))
  Glare { ratio, clips, usual_levels, levels }
}

fn glare_level(clip_level: u16, usual_level: u16, ratio: GlareRatio) -> u16 {
  highest_sound = (ratio * F64(usual_level)).to_int() else panic("the ratio is at most 4")
  u16(min(highest_sound + 1, Int(clip_level)))
}

pub fn Glare.of(page: Page, options: GlareOptions) -> Glare {
  clips = match options.clip_level {
    some(given) => page.full_scales().map(scale => Clip { level: min(scale, given) })
    none => page.find_clip_levels()
  }

  clip_levels = clips.map(clip => clip.level)
  usual_levels = middle.usual_levels(page.extent, clip_levels, points => page.levels_at(points))
  Glare(options.ratio, clips, usual_levels)
}

// Whether a pixel is below the limit in every band.
pub inline fn is_below(pixel: [u16], limits: [u16]) -> Bool {
  require pixel.size == limits.size

  var reached = 0
  for band, level in pixel { reached += Int(level >= limits[band]) }
  reached == 0
}
