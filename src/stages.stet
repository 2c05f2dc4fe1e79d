// Takes a page through each stage: its lighting, the weighting, and then every pixel.
import cores
import io
import ./black { Unlit }
import ./fast { RowScores, Scorer }
import ./glare { Glare, GlareOptions }
import ./labels { Label }
import ./lighting { AllGlare, Correction }
import ./marks { Marker, Marks }
import ./matrix { Vectors }
import ./middle
import ./page { Page, Point, Problem, Row }
import ./plain { RowCorrection }
import ./pooling { Pooling, Refused, pool }
import ./reading { Reading }
import ./samples { Kind, Sample }
import ./strips { Rows }
import ./weighting { Tally, Weighting }
import ./window { Line, Radius, Window }

pub fn correction_for(page: Page, options: GlareOptions) -> Correction {
  claim if succeeds { Page.refuse_if_blank(page) returned _ }
  claim if options.clip_level is not none { Page.find_clip_levels never called }

  // The lighting would take a blank photograph for parchment.
  page.refuse_if_blank()

  {
    // This is before the lighting too, whose scattered reads would slow a disk's reading ahead.
    glare = Glare.of(page, options)
    gains = lighting.estimate(page.extent, glare.levels, points => page.levels_at(points))
    Correction { extent: page.extent, gains, glare }
  } catch e {
    match e {
      middle.Clipped(clipped) => fail Problem.clipped_middle(page.band_names()[clipped.band])
      Unlit(unlit) => fail Problem.unlit(page.band_names()[unlit.band])
      AllGlare(_) => fail Problem.all_glare
      Problem(problem) => fail problem
      io.Error(error) => fail error
    }
  }
}

// Each core takes about this many marked pixels at a time.
const batch_pixels = 256

pub fn learn(page: Page, correction: Correction, marked: [Sample]) -> Weighting {
  tally_alone(page, correction, marked).learn()
}

// The pixels are added up in order, so the weighting doesn't depend on the number of cores.
fn tally_alone(page: Page, correction: Correction, marked: [Sample]) -> Tally {
  (total, _) = cores.fold_stream(
    Marker(copy marked, page.extent),
    (edit marker) => marker.next(batch_pixels),
    :in_order,
    Tally(correction.gains.size),
    batch => batch.correct(correction, page.levels_at(batch.points)),
    (edit tally, take pixels) => {
      for kind in Kind.all { tally.add(kind, pixels[Int(kind)]) }
    },
  )

  total
}

// How many of the SIMD scores to compare with the plain version's. A prime stride tries every lane.
pub table Checking | stride: Int {
  every_pixel      | 1
  some_pixels      | 1021
}

// How many pixels there are before the next one to check, counting from this place on the page.
fn Checking.skipped(self, place: Int) -> Int { (-place).floor_mod(@stride) }

pub data Disagreement { x: Int, y: Int }

// All that it takes to judge a page's pixels, each one alone.
pub data Reader {
  page: read Page,
  correction: read Correction,
  weighting: read Weighting,
  checking: Checking,
}

fn Reader.scorer(self) -> Scorer { Scorer(@correction, @weighting) }

// The rows around a batch have to be judged too, so these batches are larger.
const pooled_batch_pixels = 128 * 1024
const pooled_batch_rows = 64

// Learns a second time, from pooled levels. The reader's weighting says which pixels are clear.
pub fn Reader.learn_pooled(self, marked: [Sample], radius: Radius) -> Pooling {
  claim if succeeds { result.radius == radius }

  (total, _) = cores.fold_stream(
    Marker(marked.filter(sample => sample.kind != :new_ink), @page.extent),
    (edit marker) => marker.next(pooled_batch_pixels, pooled_batch_rows),
    :in_order,
    tally_alone(@page, @correction, marked.filter(sample => sample.kind == :new_ink)),
    batch => @tally_pooled(batch, radius),
    (edit tally, take part) => tally.merge(part),
  )

  pooled_weighting = total.learn() catch problem { fail Refused { radius, problem } }

  // Its misfits aren't used, and would only slow the scoring.
  Pooling { radius, weighting: Weighting { ..pooled_weighting, misfits: [] } }
}

fn Reader.tally_pooled(self, batch: Marks, radius: Radius) -> Tally {
  bands = @correction.gains.size
  var tally = Tally(bands), around = Window(radius, @page.extent), scorer = @scorer()
  batch.each_row((y, kind, columns) => {
    around.move_to(y, next => @judge_row(@page.read_row(next), next, edit scorer))
    var pixels = Vectors(bands, columns.size)
    for pixel in plain.pool(around, @correction, columns) {
      if pixel is some(shares) { pixels.push(band => shares[band]) }
    }

    tally.add(kind, pixels)
  })

  tally
}

// A strip of more pixels than this, as very large tiles make, is read in parts. Those are shared
// among the cores, unless the cores already have a strip each.
const max_part_pixels = 512 * 1024

pub fn Reader.read_rows(
  self,
  rows: Rows,
  pooling: Pooling? = none,
  max_pixels: Size = max_part_pixels,
) -> Reading {
  // There's one label for each pixel of the rows that were asked for.
  claim if succeeds { result.labels.size == rows.count * @page.extent.width }

  // Each part is checked as was asked, and one that misses the tolerance fails the whole strip.
  claim before Reader.read_part(self: used) { used.checking == @checking }
  claim if succeeds { Reader.read_part never failed }

  parts = rows.divide(max(max_pixels / @page.extent.width, 1))
  if parts.size == 1 { return @read_part(rows, pooling) }

  proof strips.counts_add_up(rows, parts)
  joined = cores.fold(
    parts,
    :in_order,
    Reading(rows.count * @page.extent.width),
    part => @read_part(part, pooling),
    (edit whole, take part) => whole.append(part),
  )

  prove joined.labels.size == parts.sum(part => part.count) * @page.extent.width
  joined
}

fn Reader.read_part(self, rows: Rows, pooling: Pooling?) -> Reading {
  claim if succeeds { result.labels.size == rows.count * @page.extent.width }
  claim if succeeds {
    Reader.read_row never failed and Reader.read_pooled_part never failed
  }

  claim before Reader.read_pooled_part(self: used) { used.checking == @checking }
  claim if pooling is none { Reader.read_pooled_part never called }

  if pooling is some(given) { return @read_pooled_part(rows, given) }

  width = @page.extent.width
  var scorer = @scorer(), strip = Reading(rows.count * width)
  @page.each_row(rows.top, rows.top + rows.count, (y, row) => {
    invariant strip.labels.size == (y - rows.top) * width

    @read_row(row, y, edit scorer, edit strip, (_, _) => {})
  })

  strip
}

// The labels are those of the row's first pixels. Each that reaches any band's glare level is
// hidden.
spec fn Reader.hides_glare(self, row: Row, labels: [Label]) -> Bool {
  every x, label in labels {
    if row.reaches(@correction.glare.levels, x) { label == :hidden_by_glare }
  }
}

// Adds a row to the strip, a part at a time. `visit` gets each part's scores and number of pixels.
fn Reader.read_row(
  self,
  row: Row,
  y: Size,
  edit scorer: Scorer,
  edit strip: Reading,
  visit: fn(RowScores, Size),
) {
  proved require scorer.glare_levels() == @correction.glare.levels

  spec start = (old strip.labels).size
  claim if succeeds { strip.labels.size == start + @page.extent.width }
  claim if succeeds { @hides_glare(row, strip.labels[start..]) }

  // No labels come from scores that were found to miss the tolerance.
  claim if succeeds { plain.agrees never returned false }

  (width, margins) = (@page.extent.width, @weighting.margins())
  scorer.move_to_row(y)
  plain_row = RowCorrection(@correction, y)
  for left in 0..width by fast.part_pixels {
    invariant strip.labels.size == start + min(left, width)
    invariant @hides_glare(row, strip.labels[start..])

    count = min(fast.part_pixels, width - left)
    scorer.score(row, left, count)
    @check_scores(scorer.scores, row, Point { x: left, y }, count, plain_row)
    strip.add_row(scorer.scores, count, margins)
    visit(scorer.scores, count)
  }
}

// The scores are those of `count` pixels of the row, from `start` on.
fn Reader.check_scores(
  self,
  scores: RowScores,
  row: Row,
  start: Point,
  count: Size,
  plain_row: RowCorrection,
) {
  claim if succeeds { plain.agrees never returned false }

  first = @checking.skipped(start.y * @correction.extent.width + start.x)
  for at in first..count by @checking.stride {
    x = start.x + at
    levels = List.filled_by(@correction.gains.size, band => row.level(band, x))
    wanted = plain.score(@weighting, plain_row.correct(levels, x))
    if not plain.agrees(scores.at(at), wanted) { fail Disagreement { x, y: start.y } }
  }
}

// The rows just above and below are judged too, so it doesn't matter where a part begins.
fn Reader.read_pooled_part(self, rows: Rows, pooling: Pooling) -> Reading {
  claim if succeeds { result.labels.size == rows.count * @page.extent.width }
  claim if succeeds {
    Reader.judge_row never failed and Reader.read_pooled_row never failed
  }

  claim before Reader.judge_row(self: used) { used.checking == @checking }
  claim before Reader.read_pooled_row(self: used) { used.checking == @checking }

  var scorer = @scorer(), rescorer = Scorer(@correction, pooling.weighting)
  var around = Window(pooling.radius, @page.extent)
  var strip = Reading(rows.count * @page.extent.width)
  for y in rows.top..rows.top + rows.count {
    around.move_to(y, next => {
      var line = @judge_row(@page.read_row(next), next, edit scorer)
      line.rescore(edit rescorer)
      line
    })

    @read_pooled_row(around, pooling, edit strip)
  }

  strip
}

// Adds the window's middle row.
fn Reader.read_pooled_row(self, around: Window, pooling: Pooling, edit strip: Reading) {
  spec start = (old strip.labels).size
  claim if succeeds { strip.labels.size == start + around.extent.width }

  // Pooling neither hides a pixel nor uncovers one, and never reverses a sure reading.
  claim if succeeds {
    every x, before in around.middle().alone.labels {
      after = strip.labels[start + x]
      (if before.is_hidden or after.is_hidden { after == before })
        and not (before == :old_ink and after == :parchment)
        and not (before == :parchment and after == :old_ink)
    }
  }

  // No labels come from pooled scores that were found to miss the tolerance.
  claim if succeeds { plain.agrees_pooled never returned false }

  (width, y) = (around.extent.width, around.y)
  found = pool(around)
  var checked = List<Size>()
  for x in @checking.skipped(y * width)..width by @checking.stride { checked.push(x) }
  for at, pixel in plain.pool(around, @correction, checked) {
    wanted = pixel.map(shares => plain.pooled_score(pooling.weighting, shares))
    if not plain.agrees_pooled(found.at(checked[at]), wanted) {
      fail Disagreement { x: checked[at], y }
    }
  }

  line = around.middle()
  strip.add_pooled_row(
    line.alone,
    found.is_pooled,
    found.old_ink,
    pooling.weighting.margins().old_ink,
  )
}

// Reads a row, and keeps what pooling needs of it.
fn Reader.judge_row(self, take bytes: List<u8>, y: Size, edit scorer: Scorer) -> Line {
  proved require scorer.glare_levels() == @correction.glare.levels

  claim scorer.glare_levels() == @correction.glare.levels
  claim if succeeds { result.y == y and result.bands == @correction.gains.size }
  claim if succeeds { plain.agrees never returned false }
  claim if succeeds {
    result.alone.labels.size == @page.extent.width
      and @hides_glare(Row { bytes: old bytes, pitch: 2 * @page.extent.width }, result.alone.labels)
  }

  (width, margins) = (@page.extent.width, @weighting.margins())
  var alone = Reading(width), is_clear = List<Bool>()
  @read_row(Row { bytes, pitch: 2 * width }, y, edit scorer, edit alone, (scores, count) => {
    window.add_clear(edit is_clear, scores, count, margins)
  })

  Line(y, alone, is_clear, @correction.gains.size, bytes)
}
