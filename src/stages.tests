import io
import system { FakeDisk }
import unix
import ./demo/demo
import ./demo/scene { Scene, Truth }
import ./drafts
import ./matrix { Vectors }
import ./tiff
import ./weighting { Ink }

with Fs, Disk, FileInfo, FileControl = FakeDisk.new(), Process = unix.FakeProcess.new()

// A page, and what's learned from it without pooling.
data Taught { page: Page, correction: Correction, marked: List<Sample>, weighting: Weighting }

fn taught_from(folder: Path) -> Taught {
  opened = page.open(folder)
  correction = correction_for(opened, GlareOptions { ratio: 1.5, clip_level: none })
  marked = samples.parse(io.read_text("{folder}/samples.txt"), opened.extent)
  weighting = learn(opened, correction, marked)
  Taught { page: opened, correction, marked, weighting }
}

// Saves a demo of this size as `page`, and learns from it.
fn taught(width: demo.Side, height: demo.Side) -> Taught {
  demo.save("page", width, height)
  taught_from("page")
}

fn Taught.reader(self, checking: Checking = :some_pixels) -> Reader {
  Reader { page: @page, correction: @correction, weighting: @weighting, checking }
}

fn Reader.read_page(self) -> Reading { @read_rows(Rows { top: 0, count: @page.extent.height }) }

// The share of the pixels of some sort that got a label. The made-up page's truth says which.
fn share(scene: Scene, found: Reading, label: Label, is_of_sort: fn(Truth) -> Bool) -> F64 {
  var total = 0, labeled = 0
  for at, given in found.labels {
    if is_of_sort(scene.truth(at % scene.extent.width, at / scene.extent.width)) {
      total += 1
      labeled += Int(given == label)
    }
  }

  F64(labeled) / F64(total)
}

test "the labels of a made-up page match its truth" {
  set_time_limit(120s)
  lesson = taught(230, 180)
  found = lesson.reader(:every_pixel).read_page()
  made = Scene(lesson.page.extent)
  expect found.labels.size == 230 * 180

  expect share(made, found, :parchment, truth => truth == scene.pure(:parchment)) > 0.99
  expect share(made, found, :old_ink, truth => truth == scene.pure(:old_ink)) > 0.99
  expect share(made, found, :hidden_by_glare, truth => truth.glare > 0.3 + 0.2 * truth.new_ink)
    == 1.0
  expect share(made, found, :hidden_by_glare, truth => truth.glare == 0.0) == 0.0
  expect share(made, found, :hidden_by_new_ink, truth => truth.new_ink > 0.9 and truth.glare == 0.0)
    == 1.0
  expect share(made, found, :hidden_by_new_ink, truth => truth.new_ink == 0.0) == 0.0

  // Thin glare on black ink is no brighter than parchment, but it mustn't pass for parchment.
  expect share(made, found, :parchment, truth => truth.glare > 0.3 or truth.new_ink > 0.9) == 0.0

  // No letter is invented, whether from a stain, the rim of the glare or a later stroke's edge.
  expect share(made, found, :old_ink, truth => truth.old_ink == 0.0) == 0.0
  expect share(made, found, :uncertain, truth => truth.stain == 1.0 and truth.new_ink == 0.0) == 1.0

  // The margin is about one spread here, so two thirds of half-faded ink should fall within it.
  expect share(made, found, :uncertain, truth => {
    truth == Truth { ..scene.pure(:old_ink), old_ink: 0.5 }
  }).is_near(0.67, 0.07)
}

test "a tall strip that's read in parts is the same as one that's read whole" {
  lesson = taught(100, 100)
  rows = Rows { top: 10, count: 25 }
  expect lesson.reader().read_rows(rows, max_pixels: 700) == lesson.reader().read_rows(rows)
}

test "scores that single precision can't hold to the tolerance are refused" {
  demo.save("page", 100, 100)
  io.copy_file("page/365nm.tif", "page/420nm.tif")
  var lesson = taught_from("page")

  // These cancel, since the two bands are the same, but they magnify each rounding.
  lesson.weighting.old_ink.weights[0] += 1e9
  lesson.weighting.old_ink.weights[1] -= 1e9
  expect lesson.reader(each(Checking.all)).read_page() fails Disagreement { .. }
}

// A page of three rows, on which parchment's level is 1,024.
fn two_like_bands(level_at: fn(Int) -> u16) -> (Page, Correction) {
  file = drafts.photograph(1100, List.filled_by(1100 * 3, level_at))
  io.make_folders("page")
  for name in ["a", "b"] { io.save("page/{name}.tif", file) }
  opened = page.open("page")

  gains = List.filled(2, lighting.even_gain(1.0 / 1024.0))
  correction =
    lighting.correction_of(opened.extent, gains, clip_levels: [65_535; 2], usual_levels: [1024; 2])
  (opened, correction)
}

// Single precision loses the 1, which matters only where the level isn't the parchment's.
fn lossy_ink() -> Ink { Ink { weights: [1e9 + 1.0, -1e9], spread: 0.1 } }

// Reads a blank page, on which only the pixel at this place misses the tolerance.
fn read_with_one_miss(at: Int, checking: Checking) -> Reading {
  (opened, correction) = two_like_bands(i => if i == at { 512 } else { 1024 })
  ink = lossy_ink()
  weighting = Weighting { parchment: [1.0, 1.0], old_ink: ink, new_ink: ink, misfits: [] }
  Reader { page: opened, correction, weighting, checking }.read_page()
}

test "--verify finds a miss at any one pixel, and a usual run at every 1,021st" {
  at = each(0, 1, 1020, 1021, 1023, 1024, 1099, 1100, 2042, 2199, 3063, 3299)
  (x, y) = (at % 1100, at / 1100)
  expect read_with_one_miss(at, :every_pixel) fails Disagreement { x, y }
  if at % 1021 == 0 {
    expect read_with_one_miss(at, :some_pixels) fails Disagreement { .. }
  } else {
    expect read_with_one_miss(at, :some_pixels) succeeds
  }
}

// The camera's noise allows a spread of about 0.13, and badly estimated lighting adds to it.
fn old_ink_spread(width: demo.Side, height: demo.Side) -> F64 {
  taught(width, height).weighting.old_ink.spread
}

test "the lighting's fit doesn't run wild on a page with few cells" {
  expect old_ink_spread(150, 120) < 0.17
}

test "the lighting is corrected on a page of any shape" (wider: u8, taller: u8) {
  set_time_limit(120s)
  expect old_ink_spread(100 + Int(wider) / 2, 100 + Int(taller) / 2) < 0.17
}

test "learning in batches gives exactly the weighting of one pixel at a time" {
  demo.save("page", 100, 100)
  opened = page.open("page")
  glare = each(
    GlareOptions { ratio: 1.1, clip_level: none },
    GlareOptions { ratio: 4.0, clip_level: 40_000 },
  )
  correction = correction_for(opened, glare)
  made = Scene(opened.extent)
  var marked = List<Sample>(), tally = Tally(correction.gains.size)
  for at in 0..100 * 100 {
    (x, y) = (at % 100, at / 100)
    truth = Truth { ..made.truth(x, y), glare: 0.0 }
    kind = Kind.all.first_where(kind => truth == scene.pure(kind)) else continue
    if kind == :parchment and at % 3 != 0 { continue }
    marked.push(Sample { kind, x, y, width: 1, height: 1 })
    pixel = RowCorrection(correction, y).correct(opened.levels_at([page.Point { x, y }]), x)
    var alone = Vectors(pixel.shares.size)
    alone.push(band => pixel.shares[band])
    if pixel.glare <= 1.0 { tally.add(kind, alone) }
  }

  expect marked.size > 2 * batch_pixels
  expect learn(opened, correction, marked) == tally.learn()
}

test "a row is judged for pooling just as it's read without" {
  lesson = taught(100, 100)
  var scorer = lesson.reader().scorer(), uncertain = Set<Bool>()
  for y in 0..100 {
    line = lesson.reader(:every_pixel).judge_row(lesson.page.read_row(y), y, edit scorer)
    expect line.alone == lesson.reader().read_rows(Rows { top: y, count: 1 })
    for x, label in line.alone.labels {
      if label == :uncertain {
        uncertain.add(line.is_clear[x])
      } else {
        expect line.is_clear[x] == not label.is_hidden
      }
    }
  }

  // The faded corner is clear, and the stain isn't.
  expect uncertain.size == 2
}

// A slow model of pooling, in the owner's words. It has each pixel's levels and scores, row by row.
data Model { extent: tiff.Extent, pixels: List<plain.Pixel>, is_clear: List<Bool> }

fn Taught.model(self) -> Model {
  extent = @page.extent
  var pixels = List<plain.Pixel>()
  @page.each_row(0, extent.height, (y, row) => {
    plain_row = RowCorrection(@correction, y)
    for x in 0..extent.width {
      pixels.push(
        plain_row.correct(List.filled_by(@correction.gains.size, n => row.level(n, x)), x)
      )
    }
  })

  margin = @weighting.margins().new_ink
  is_clear = pixels.map(pixel => {
    scores = plain.score(@weighting, pixel)
    is_hidden = scores.glare > 1.0 or scores.new_ink >= 0.5 + margin
    not (is_hidden or (scores.new_ink - 0.5).abs() < margin or scores.misfit > 1.0)
  })

  Model { extent, pixels, is_clear }
}

fn Model.has_clear(self, x: Int, y: Int) -> Bool {
  0 <= x < @extent.width and 0 <= y < @extent.height and @is_clear[y * @extent.width + x]
}

fn Model.pooled(self, x: Int, y: Int, radius: Int) -> plain.Pixel? {
  var sums = @pixels[0].shares.map(_ => 0.0), clear = 0, places = 0
  for row in y - radius..=y + radius {
    for column in x - radius..=x + radius {
      places += 1
      if not @has_clear(column, row) { continue }
      clear += 1
      for band, share in @pixels[row * @extent.width + column].shares { sums[band] += share }
    }
  }

  if not (@has_clear(x, y) and clear > places / 2) { return none }
  plain.Pixel { shares: sums.map(sum => sum / F64(clear)), glare: 0.0 }
}

fn Model.learn(self, marked: [Sample], radius: Int) -> Weighting {
  bands = @pixels[0].shares.size
  var tally = Tally(bands), seen = Set<(Int, Int)>()
  for sample in marked {
    var found = Vectors(bands)
    for at in 0..sample.width * sample.height {
      (x, y) = (sample.x + at % sample.width, sample.y + at / sample.width)
      if seen.has((x, y)) { continue }
      seen.add((x, y))
      alone = @pixels[y * @extent.width + x]
      pixel = if sample.kind == :new_ink { alone } else { @pooled(x, y, radius) else continue }
      if pixel.glare <= 1.0 { found.push(band => pixel.shares[band]) }
    }

    tally.add(sample.kind, found)
  }

  tally.learn()
}

test "the second learning is the model's" {
  lesson = taught(300, 100)
  radius = Radius(each(1, 2))
  found = lesson.reader().learn_pooled(lesson.marked, radius)
  wanted = lesson.model().learn(lesson.marked, radius)
  expect found.weighting.old_ink.spread.is_near(wanted.old_ink.spread, 1e-6)
  for band, weight in wanted.old_ink.weights {
    expect found.weighting.old_ink.weights[band].is_near(weight, 1e-6)
    expect found.weighting.parchment[band].is_near(wanted.parchment[band], 1e-9)
  }
}

// Returns none if the score is within the tolerance of a threshold.
fn model_label(alone: Label, score: F32, margin: F32) -> Label? {
  if [0.5 + margin, 0.5 - margin, -0.5 - margin].any(edge => (score - edge).abs() < 0.001) {
    none
  } else if score > 0.5 + margin and alone != :parchment {
    :old_ink
  } else if -0.5 - margin < score < 0.5 - margin and alone != :old_ink {
    :parchment
  } else {
    :uncertain
  }
}

// The page is wider than a part of a row, so that neighborhoods reach across the join.
test "pooled labels and shades are the model's, however the page is divided" {
  set_time_limit(120s)
  lesson = taught(1060, 100)
  pooled_weighting = lesson.reader().learn_pooled(lesson.marked, 1).weighting
  model = lesson.model()
  for (radius, top) in [(1, 0), (2, 20), (3, 72), (8, 96)] {
    (rows, pooling) = (Rows { top, count: 4 }, Pooling { radius, weighting: pooled_weighting })
    alone = lesson.reader().read_rows(rows)
    found = lesson.reader(:every_pixel).read_rows(rows, pooling)
    expect found != alone
    expect found == lesson.reader().read_rows(rows, pooling, 1060)
    for at, label in found.labels {
      pixel = model.pooled(at % 1060, top + at / 1060, radius) else {
        expect label == alone.labels[at] and found.shades[at] == alone.shades[at]
        continue
      }

      score = plain.score(pooled_weighting, pixel).old_ink
      expect (F32(found.shades[at]) - ((score + 0.25) / 1.5).clamp(0.0, 1.0) * 253.0).abs() < 0.7
      wanted =
        model_label(alone.labels[at], score, pooled_weighting.margins().old_ink) else continue
      expect label == wanted
    }
  }
}

test "--verify finds a pooled miss at any one pixel, and a usual run at every 1,021st" {
  at = each(1101, 2042, 2124, 2198)

  // Of the odd pixel's neighbors in the middle row, only that itself is clear.
  (opened, correction) = two_like_bands(place => match place - at {
    0 => 512
    -1 | 1 => 2048
    else => 1024
  })

  exact = Ink { weights: [0.0, 0.0], spread: 0.1 }
  weighting = Weighting { parchment: [1.0, 1.0], old_ink: exact, new_ink: exact, misfits: [] }
  pooling = Pooling { radius: 1, weighting: Weighting { ..weighting, old_ink: lossy_ink() } }
  reader = Reader { page: opened, correction, weighting, checking: :some_pixels }
  verifier = Reader { ..reader, checking: :every_pixel }
  rows = Rows { top: 1, count: 1 }
  (x, y) = (at % 1100, at / 1100)
  expect verifier.read_rows(rows, pooling) fails Disagreement { x, y }
  if at % 1021 == 0 {
    expect reader.read_rows(rows, pooling) fails Disagreement { .. }
  } else {
    expect reader.read_rows(rows, pooling) succeeds
  }
}

test "what was measured at hidden pixels changes nothing that's pooled or learned" {
  lesson = taught(100, 100)
  (rows, radius) = (Rows { top: 0, count: 100 }, Radius(each(1, 3)))
  pooling = lesson.reader().learn_pooled(lesson.marked, radius)
  found = lesson.reader().read_rows(rows, pooling)

  // Each hidden pixel becomes clipped, apart from the samples of later ink.
  is_changed = List.filled_by(100 * 100, at => {
    found.labels[at].is_hidden and not lesson.marked.any(sample => {
      0 <= at % 100 - sample.x < sample.width and 0 <= at / 100 - sample.y < sample.height
    })
  })

  io.make_folders("changed")
  for name in lesson.page.band_names() {
    var file = io.read("page/{name}")
    for at in 0..100 * 100 {
      if is_changed[at] { file.store_le16(256 + 2 * at, 65_535) }
    }

    io.save("changed/{name}", file)
  }

  changed = page.open("changed")
  reader = Reader { ..lesson.reader(), page: changed }
  expect reader.learn_pooled(lesson.marked, radius) == pooling
  again = reader.read_rows(rows, pooling)
  expect again != found
  for at, label in again.labels {
    expect is_changed[at] or (label == found.labels[at] and again.shades[at] == found.shades[at])
  }
}
