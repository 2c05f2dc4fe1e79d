// Takes a page through each stage: its lighting, the weighting, and then every pixel.
import cores
import ./fast { Scorer }
import ./lighting { Correction }
import ./page { Page }
import ./plain
import ./reading { Reading }
import ./samples { Sample }
import ./weighting { Tally, Weighting }

// What counts as glare. With no `clip_level`, each band's is the most that its file can hold.
pub data Glare { ratio: F64, clip_level: u16? }

pub fn correction_for(page: Page, glare: Glare) -> Correction {
  Correction {
    extent: page.extent,
    gains: lighting.estimate(page.extent, points => page.levels_at(points)),
    clip_levels: page.full_scales().map(scale => min(scale, glare.clip_level else scale)),
    glare_ratio: glare.ratio,
  }
}

pub fn learn(page: Page, correction: Correction, marked: [Sample]) -> Weighting {
  var tally = Tally(correction.gains.size)
  for y in 0..page.extent.height {
    marks = samples.marks_in_row(marked, y)
    if marks.is_empty() { continue }
    row = page.row(y)
    for x, kind in marks {
      pixel = plain.correct(correction, row, x, y)
      if pixel.glare <= 1.0 { tally.add(kind, pixel.shares) }
    }
  }

  tally.learn()
}

// Each core takes this many rows at a time.
const strip_rows = 64

// How many of the SIMD scores to compare with the plain version's. A prime stride tries every lane.
pub table Checking | stride: Int {
  every_pixel      | 1
  some_pixels      | 1021
}

pub data Disagreement { x: Int, y: Int }

pub fn read_page(
  page: Page,
  correction: Correction,
  learned: Weighting,
  checking: Checking,
) -> Reading {
  tops = List.filled_by(page.extent.height.ceil_div(strip_rows), i => i * strip_rows)
  cores.fold(
    tops,
    :in_order,
    Reading(),
    top => read_strip(page, correction, learned, checking, top),
    (edit whole, take strip) => whole.append(strip),
  )
}

fn read_strip(
  page: Page,
  correction: Correction,
  learned: Weighting,
  checking: Checking,
  top: Size,
) -> Reading {
  margins = learned.margins()
  var scorer = Scorer(correction, learned), strip = Reading()
  page.each_row(top, min(top + strip_rows, page.extent.height), (y, row) => {
    scorer.score(row, y)
    for x in (-y * page.extent.width).floor_mod(
      checking.stride
    )..page.extent.width by checking.stride {
      wanted = plain.score(learned, plain.correct(correction, row, x, y))
      if not plain.agrees(scorer.scores.at(x), wanted) { fail Disagreement { x, y } }
    }

    strip.add_row(scorer.scores, page.extent.width, margins)
  })

  strip
}
