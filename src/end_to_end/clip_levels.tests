// The level at which each photograph clips, whether it's guessed or given by --clip.
import random
import sim
import server/scenarios { run_command }
import ../main { with_tool }
import ./ruled { Ruled }
import ./runs { expect_no_change, glare_marks, summary_of, with_small_pages }

// The rule for a photograph's clip level, in the owner's words.
fn model_clip_level(levels: [Int]) -> Int {
  highest = levels.max() else panic("it has pixels")
  at_highest = levels.count(level => level == highest)
  one_below = levels.count(level => level == highest - 1)
  if at_highest >= 16 and at_highest >= 2 * one_below { highest } else { 65_535 }
}

// Each photograph has some pixels at a ceiling of its own, and some just below, in numbers that are
// near the rule's limits. They may be anywhere but in the samples' columns.
fn Ruled.with_glints(self, seed: u32) -> List<List<Int>> {
  var rng = random.new(seed)
  List.filled_by(@bands, band => {
    var levels = List.filled_by(@width * @height, at => @level(band, at % @width, at / @width))
    ceiling = sim.one_of([40_000, 40_001, 40_960, 65_534, 65_535])
    count = sim.one_of([15, 16, 17, 40])
    glints = List.filled(count, ceiling)
      + List.filled(sim.one_of([0, count / 2, count / 2 + 1]), ceiling - 1)
      + List.filled(sim.one_of([0, 30]), ceiling - 2)

    for level in glints {
      x = if rng.below(4) == 0 { @width - 1 } else { (27 + rng.below(@width - 3)) % @width }
      y = if rng.below(4) == 0 { rng.below(2) * (@height - 1) } else { rng.below(@height) }
      levels[y * @width + x] = level
    }

    levels
  })
}

test "glare that clips below the most that a file can hold is hidden without --clip"
    with scenarios {
  expect summary_of("clipped") == """
      old ink   new ink  weight of
        -4.89      0.55  blue.tif
         2.09     -1.02  green.tif
         4.39     -1.57  red.tif
         9.30     35.41  separation from parchment, in standard deviations

            444   86.7%  bare parchment
             24    4.7%  old ink
              0    0.0%  uncertain
             24    4.7%  hidden by later ink
             20    3.9%  hidden by glare

    0 uncertain areas
    blue.tif clips at 120
    green.tif clips at 120
    red.tif clips at 120

    """
}

test "a 12-bit camera's clipped glare is hidden without --clip" with scenarios {
  expect summary_of("twelve_bit") == """
      old ink   new ink  weight of
        -4.49      0.64  blue.tif
         2.91     -1.37  green.tif
         3.08     -1.28  red.tif
        21.02     65.90  separation from parchment, in standard deviations

            444   86.7%  bare parchment
             24    4.7%  old ink
              0    0.0%  uncertain
             24    4.7%  hidden by later ink
             20    3.9%  hidden by glare

    0 uncertain areas
    blue.tif clips at 3967
    green.tif clips at 3967
    red.tif clips at 3967

    """
}

test "no clip level is guessed with --clip" with scenarios {
  expect summary_of("clipped --clip 255") == """
      old ink   new ink  weight of
        -4.90      0.55  blue.tif
         2.09     -1.02  green.tif
         4.40     -1.57  red.tif
         9.30     35.41  separation from parchment, in standard deviations

            464   90.6%  bare parchment
             24    4.7%  old ink
              0    0.0%  uncertain
             24    4.7%  hidden by later ink
              0    0.0%  hidden by glare

    0 uncertain areas

    """
}

// At their highest level and the one below, blue has 16 and 8 pixels, green 16 and 9, and red 15
// and 0.
test "each photograph's clip level is guessed from its own pixels" with scenarios {
  expect summary_of("borderline") == """
      old ink   new ink  weight of
        -5.16      0.70  blue.tif
         2.72     -1.37  green.tif
         3.81     -1.28  red.tif
         9.82     38.63  separation from parchment, in standard deviations

            400   78.1%  bare parchment
             24    4.7%  old ink
             48    9.4%  uncertain
             24    4.7%  hidden by later ink
             16    3.1%  hidden by glare

    1 uncertain area
    blue.tif clips at 120

    """
}

test "the --learn-from page's clipped pixels are left out of its samples, and aren't reported"
    with scenarios {
  expect summary_of("unmarked --learn-from glare_marked") == """
      old ink   new ink  weight of
        -4.67      0.47  blue.tif
         1.51     -0.87  green.tif
         4.75     -1.63  red.tif
        10.20     34.98  separation from parchment, in standard deviations

            464   90.6%  bare parchment
             24    4.7%  old ink
              0    0.0%  uncertain
             24    4.7%  hidden by later ink
              0    0.0%  hidden by glare

    0 uncertain areas

    """
}

test "just the pixels at a clip level, given or found, are hidden on every picture" (
  made: Ruled,
  seed: u32,
  is_given: Bool,
  learns_elsewhere: Bool,
) with scenarios {
  (bands, others) = (made.with_glints(seed), made.with_glints(seed +% 1))
  given = sim.one_of([40_000, 40_960, 65_535])
  clip_levels = bands.map(levels => if is_given { given } else { model_clip_level(levels) })
  var options = " --glare 4", lines = ""  // No pixel is four times as bright as the parchment.
  if is_given { options.add(" --clip {given}") }
  if learns_elsewhere { options.add(" --learn-from other") }
  for band, level in clip_levels {
    if not is_given and level < 65_535 { lines.add("{band}.tif clips at {level}\n") }
  }

  with_tool(() => {
    made.save("page", (band, x, y) => bands[band][y * made.width + x])
    made.save("other", (band, x, y) => others[band][y * made.width + x])
    ran = run_command("enhance page --out found{options}")
    expect ran.exit_code == 0

    is_clipped = List.filled_by(made.width * made.height, at => {
      List.filled_by(bands.size, band => bands[band][at] >= clip_levels[band]).has(true)
    })

    for is_marked in glare_marks(is_clipped.size) { expect is_marked == is_clipped }
    expect ran.stdout.ends_with(" area\n{lines}") or ran.stdout.ends_with(" areas\n{lines}")
  })
}

test "a page whose whole middle clips is refused, in one photograph or between them"
    with scenarios {
  made = Ruled { width: 48, height: 48, bands: 3 }
  (cut, clip_level) = (each(0, 20), each(65_535, 40_000))
  with_tool(() => {
    made.save_sound()
    made.save("page", (band, x, y) => {
      is_middle = 12 <= x < 36 and 12 <= y < 36
      if is_middle and band == (if x < cut { 0 } else { 1 }) {
        clip_level
      } else {
        made.level(band, x, y)
      }
    })

    for pages in ["page", "page --learn-from sound", "sound --learn-from page"] {
      expect_no_change(
        "{pages} --out found",
        2,
        "page: the whole middle of the page clips, most of all in 1.tif",
      )
    }
  })
}

test "where the whole middle clips, the photograph that clips most is named" with scenarios {
  message = "clipped_middle: the whole middle of the page clips, most of all in red.tif"
  with_small_pages(() => expect_no_change("clipped_middle --out found", 2, message))
}
