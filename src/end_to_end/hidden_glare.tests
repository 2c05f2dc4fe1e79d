// Glare is hidden, and doesn't mislabel the rest of the page.
import random
import sim
import server/scenarios { run_command, write_file }
import ../demo/scene as demo_scene
import ../main { with_tool }
import ../tiff
import ./ruled { Ruled }
import ./runs {
  expect_no_change, files_below, glare_marks, pixels, second_leaf_weights, summary_in_found,
  summary_of, with_page, with_small_pages,
}

// A photograph's usual level, in the owner's words.
fn model_usual_level(levels: [Int], extent: tiff.Extent, clip_level: Int) -> Int {
  var middle = List<Int>()
  for at, level in levels {
    (x, y) = (F64(at % extent.width) + 0.5, F64(at / extent.width) + 0.5)
    is_inside = 0.25 <= x / F64(extent.width) <= 0.75 and 0.25 <= y / F64(extent.height) <= 0.75
    if is_inside and level < clip_level { middle.push(level) }
  }

  middle.sorted()[middle.size / 2]
}

const demo_width = 960
const demo_pixels = demo_width * 660

fn demo_extent() -> tiff.Extent {
  tiff.Extent { width: demo_width, height: demo_pixels / demo_width }
}

// Makes the demo as `clean`, and as `page` with its levels changed. Gives the labels of `clean`.
fn with_changed_demo(change: fn(Int, Int, Int, F64) -> F64, scene: fn([u8])) {
  with_tool(() => {
    expect run_command("demo --out clean").exit_code == 0
    for band, (name, bytes) in files_below("clean") {
      var file = copy bytes
      if name.ends_with(".tif") {
        for at in 0..demo_pixels {
          level = change(band, at % demo_width, at / demo_width, F64(file.load_le16(256 + 2 * at)))
          file.store_le16(256 + 2 * at, u16(level.to_int_clamped(0, 65_535)))
        }
      }

      write_file("page/{name}", file)
    }

    scene(demo_labels("clean"))
  })
}

fn demo_labels(arguments: Str) -> List<u8> {
  expect run_command("enhance {arguments} --out found --replace").exit_code == 0
  pixels("found/labels.tif", demo_pixels)
}

fn demo_levels(file: [u8]) -> List<Int> {
  List.filled_by(demo_pixels, at => Int(file.load_le16(256 + 2 * at)))
}

fn is_streaked(x: Int, y: Int) -> Bool { 280 <= x < 680 and 190 <= y < 470 and (x + y) % 20 < 6 }

fn soft_glare(x: Int, y: Int) -> F64 {
  25_000.0 * (-F64((x - 400) * (x - 400) + (y - 330) * (y - 330)) / 20_000.0).exp()
}

fn is_sampled(x: Int, y: Int) -> Bool { 24 <= x <= 26 and 20 <= y < 28 }

type Shape = streaks | specks | band_across | square

// Each covers under half of the page's middle.
fn Ruled.shape(self, shape: Shape, edit rng: random.Rng) -> List<Bool> {
  (period, shift) = (5 + rng.below(20), rng.below(1000))
  List.filled_by(@width * @height, at => {
    (x, y) = (at % @width, at / @width)
    match shape {
      :streaks => (x + y + shift) % period < period / 3
      :specks => rng.below(3) == 0
      :band_across => (y + shift) % @height < @height / 6
      :square => (6 * x / @width) is 2 | 3 and (6 * y / @height) is 2 | 3
    }
  })
}

fn expect_no_harm_from(made: Ruled, shape: Shape, seed: u32) {
  var rng = random.new(seed)
  is_covered = made.shape(shape, edit rng)
  struck = rng.below(made.bands)
  pages = sim.one_of(["page", "page --learn-from sound", "sound --learn-from page"])
  var results = List<List<(Text, List<u8>)>>()
  with_tool(() => {
    made.save_sound()
    for lowest in [58_000, 62_000, 65_535] {
      made.save("page", (band, x, y) => {
        is_glare = is_covered[y * made.width + x] and not is_sampled(x, y)
        if is_glare and (band == struck or lowest == 62_000) {
          lowest + rng.below(65_536 - lowest)
        } else {
          made.level(band, x, y)
        }
      })

      _ = summary_in_found("{pages} --out found --replace --clip 65535")
      results.push(files_below("found"))
    }

    expect results[1] == results[0] and results[2] == results[0]
    for at, label in pixels("found/labels.tif", is_covered.size) {
      (x, y) = (at % made.width, at / made.width)
      is_glare = pages.starts_with("page") and is_covered[at] and not is_sampled(x, y)
      expect label == if is_glare { 4 } else if x % 8 == 0 { 3 } else { u8(Int(x % 8 == 1)) }
    }
  })
}

test "a lower clip level or glare ratio hides more" with scenarios {
  with_page(() => {
    expect run_command("enhance page --out usual").exit_code == 0
    expect run_command("enhance page --out more {each("--clip 44000", "--glare 1.1")}").exit_code
      == 0
    expect pixels("more/labels.tif").count(label => label == 4)
      > pixels("usual/labels.tif").count(label => label == 4)
  })
}

test "a lower --glare hides a weak sheen, on a page of two photographs that's pooled"
    with scenarios {
  expect summary_of("two_lights --glare 1.25 --pool 1") == """
      old ink   new ink  weight of
        -5.27      0.19  blue.tif
         5.66     -1.65  red.tif
        17.94     25.67  separation from parchment, in standard deviations
    pooled over 3 x 3 pixels; without that, old ink's separation is 5.97

            903   88.2%  bare parchment
             38    3.7%  old ink
             17    1.7%  uncertain
             36    3.5%  hidden by later ink
             30    2.9%  hidden by glare

    0 uncertain areas

    """
}

test "what's too far over the usual level is hidden, though it could be lighting" with scenarios {
  expect summary_of("steep --learn-from second_leaf --clip 255") == second_leaf_weights + """

          4,560   89.1%  bare parchment
             24    0.5%  old ink
              0    0.0%  uncertain
             24    0.5%  hidden by later ink
            512   10.0%  hidden by glare

    0 uncertain areas

    """
}

test "a pixel over --glare times its photograph's usual level is hidden on every picture" (
  made: Ruled,
  seed: u32,
) with scenarios {
  var rng = random.new(seed)
  (ratio, clip_level) = (sim.one_of([1.2, 1.5, 2.0]), sim.one_of([50_000, 65_535]))
  options = sim.one_of(["", " --tile 5", " --pool 1"])

  // A soft patch or a slope, of any size and anywhere, in some of the photographs.
  (left, top) = (rng.below(made.width), rng.below(made.height))
  (reach, peak) = (F64(4 + rng.below(made.width)), 10_000.0 + 25_000.0 * rng.float())
  bands = List.filled_by(made.bands, band => {
    strength = if band == 0 or rng.below(2) == 0 { peak } else { 0.0 }
    List.filled_by(made.width * made.height, at => {
      (x, y) = (at % made.width, at / made.width)
      glare = strength * (-(F64(x - left).hypot(F64(y - top)) / reach).powi(2)).exp()
      made.level(band, x, y) / 2 + glare.to_int_clamped()
    })
  })

  extent = tiff.Extent { width: made.width, height: made.height }
  usual = bands.map(levels => model_usual_level(levels, extent, clip_level))
  with_tool(() => {
    made.save_sound()
    made.save("page", (band, x, y) => bands[band][y * made.width + x])
    _ = summary_in_found(
      "page --out found --learn-from sound --verify --glare {ratio} --clip {clip_level}{options}"
    )

    for is_marked in glare_marks(made.width * made.height) {
      for band, levels in bands {
        for at, level in levels {
          if F64(level) > ratio * F64(usual[band]) { expect is_marked[at] }
        }
      }
    }
  })
}

test "a broad, soft patch of glare is hidden where it's over the usual level" with scenarios {
  set_time_limit(120s)
  with_changed_demo(
    (_, x, y, level) => level + soft_glare(x, y),
    _ => {
      found = [demo_labels("page"), demo_labels("page --learn-from clean")]
      var over = Set<Int>()
      for (name, file) in files_below("page") {
        if not name.ends_with(".tif") { continue }
        levels = demo_levels(file)

        // The median of a sample may be a little off.
        limit = 1.005 * 1.5 * F64(model_usual_level(levels, demo_extent(), 65_535))
        for at, level in levels {
          if F64(level) > limit { over.add(at) }
        }
      }

      expect over.size > 20_000 and found.all(given => over.all(at => given[at] == 4))
    },
  )
}

test "streaks of glare are hidden, clipped or not, and the rest is read" with scenarios {
  expect summary_of("streaked --learn-from second_leaf --clip 127") == second_leaf_weights + """

            610   59.6%  bare parchment
             17    1.7%  old ink
              0    0.0%  uncertain
             13    1.3%  hidden by later ink
            384   37.5%  hidden by glare

    0 uncertain areas

    """
}

test "streaks on 5% of the demo are hidden, and don't mislabel the rest" with scenarios {
  set_time_limit(120s)
  (bands, factor) = each((4, 1.8), (12, 1000.0))
  made = demo_scene.Scene(demo_extent())
  with_changed_demo(
    (band, x, y, level) => {
      if band < bands and is_streaked(x, y) { level * factor } else { level }
    },
    before => {
      for arguments in ["page", "page --learn-from clean"] {
        var untouched = 0, swapped = 0, missed = 0
        for at, label in demo_labels(arguments) {
          (x, y) = (at % demo_width, at / demo_width)
          if is_streaked(x, y) {
            // Under the soft edge of a later stroke, a streak may be no brighter than parchment.
            is_hidden = label == 4 or (made.truth(x, y).new_ink > 0.0 and label is 2 | 3)
            missed += Int(before[at] == 0 and not is_hidden)
          } else {
            untouched += 1
            swapped += Int(label != before[at] and label is 0 | 1 | 3 and before[at] is 0 | 1 | 3)
          }
        }

        expect missed == 0
        expect 1000 * swapped < untouched
      }
    },
  )
}

test "glare of any shape changes no other label, and how bright it is changes nothing" (
  made: Ruled,
  shape: Shape,
  seed: u32,
) with scenarios {
  expect_no_harm_from(made, shape, seed)
}

test "glare that leaves only ink in the page's one middle cell changes no other label"
    with scenarios {
  expect_no_harm_from(Ruled { width: 50, height: 48, bands: 2 }, :square, 0)
}

test "a page that's all glare is refused" with scenarios {
  made = Ruled { width: 48, height: 48, bands: 3 }
  with_tool(() => {
    made.save("page", (band, x, y) => if (x + y) % 3 == band { 50_000 } else { 20_000 })
    expect_no_change(
      "page --out found --clip 65535",
      2,
      "page: it's all glare, so its lighting can't be estimated",
    )
  })
}

test "an 8-bit page that's all glare is refused" with scenarios {
  message = "all_glare: it's all glare, so its lighting can't be estimated"
  with_small_pages(() => expect_no_change("all_glare --out found --clip 255", 2, message))
}
