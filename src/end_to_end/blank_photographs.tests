// A photograph with the same level at every pixel is refused.
import sim
import server/scenarios { read_file_bytes, run_command }
import ../main { with_tool }
import ./ruled { Black, Ruled }
import ./runs { refusal, with_small_pages }

type Gray = u16 where it > 0

test "a flat gray photograph is refused" with scenarios {
  with_small_pages(() => {
    expect run_command("enhance blank_green --out found {each("--learn-from sound", "--clip 255")}")
      == refusal(2, "blank_green: green.tif: it's blank, with the same level at every pixel")
    expect read_file_bytes("found/labels.tif") is none
  })
}

test "a blank photograph is the one that's named, though the others show a black backdrop"
    with scenarios {
  made = Ruled { width: 48, height: 96, bands: 2 }
  with_tool(() => {
    made.save("page", (band, x, y) => {
      if band == 1 { 30_000 } else if y < 16 { 0 } else { made.level(band, x, y) }
    })

    expect run_command("enhance page --out found")
      == refusal(2, "page: 1.tif: it's blank, with the same level at every pixel")
  })
}

test "a blank photograph never gives a result, on either page and with any options" (
  made: Ruled,
  gray: Gray,
  which: u8,
  black: Black?,
) with scenarios {
  blank = Int(which) % made.bands
  options = sim.one_of(["", " --clip 40000", " --clip 65535", " --glare 4 --tile 7 --verify"])
  with_tool(() => {
    made.save_sound()
    made.save("page", (band, x, y) => {
      if band == blank { gray } else { made.level_with(black, band, x, y) }
    })

    for pages in ["page", "page --learn-from sound", "sound --learn-from page"] {
      expect run_command("enhance {pages} --out found{options}")
        == refusal(2, "page: {blank}.tif: it's blank, with the same level at every pixel")
      expect read_file_bytes("found/labels.tif") is none
    }
  })
}

test "a photograph isn't blank if any one pixel differs" (made: Ruled, gray: Gray, bit: u8)
    with scenarios {
  odd_x = sim.one_of([0, made.width - 1, Sim.below(made.width)])
  odd_y = sim.one_of([0, made.height - 1, Sim.below(made.height)])
  odd = gray ^ (u16(1) << (bit % 16))
  with_tool(() => {
    made.save_sound()
    made.save("page", (band, x, y) => {
      if band != 1 { return made.level(band, x, y) }
      if x == odd_x and y == odd_y { odd } else { gray }
    })

    // Where the gray is the highest level it's taken to clip, which is another reason to refuse it.
    ran = run_command("enhance page --out found --learn-from sound")
    expect if odd > gray { ran.exit_code == 0 } else { not ran.stderr.contains("blank") }
    if gray < 65_535 {
      expect run_command("enhance page --out given --learn-from sound --clip 65535").exit_code == 0
    }
  })
}
