// Black where there should be parchment is refused, and black that belongs on a page isn't.
import random
import server/scenarios { read_file_bytes, run_command, write_file }
import ../main { with_tool }
import ./ruled { Black, Ruled }
import ./runs { expect_no_change, pixels, refusal, with_page, with_small_pages }

// Sets one of `with_page`'s photographs to pure black, from a row down.
fn black_out(path: Str, top: Size) {
  var file = read_file_bytes(path) else panic("{path} is missing")
  file[256 + 2 * 100 * top..].fill(0)
  write_file(path, file)
}

// A camera that gets no light records noise about zero, and can't record the half that's below.
type Damage = unlit(noise: u8) | all_unlit(noise: u8) | zeros_to_end(u8) | zeros_between(u8, u8)

fn expect_refused_for(made: Ruled, damage: Damage, seed: u32) {
  var rng = random.new(seed)
  damaged = if damage is :all_unlit(_) { 0 } else { rng.below(made.bands) }

  // Zeros are sure to be found once they cover a twelfth of the rows.
  least = made.height.ceil_div(12)
  tops = made.height - least + 1
  (top, bottom) = match damage {
    :unlit(_) | :all_unlit(_) => (0, made.height)
    :zeros_to_end(at) => (Int(at) % tops, made.height)
    :zeros_between(at, more) => (Int(at) % tops, Int(at) % tops + least + more)
  }

  with_tool(() => {
    made.save_sound()
    made.save("page", (band, x, y) => match damage {
      :unlit(noise) if band == damaged => max(rng.below(2 * Int(noise) + 1) - noise, 0)
      :all_unlit(noise) => max(rng.below(2 * Int(noise) + 1) - noise, 0)
      else => if band == damaged and top <= y < bottom { 0 } else { made.level(band, x, y) }
    })

    wanted = refusal(2, "page: {damaged}.tif: it's black where there should be bare parchment")
    expect run_command("enhance page --out found --learn-from sound") == wanted
    expect run_command("enhance page --out found") == wanted
    expect run_command("enhance sound --out found --learn-from page") == wanted
  })
}

fn expect_read_despite(made: Ruled, black: Black) {
  with_tool(() => {
    made.save("page", (band, x, y) => made.level_with(black, band, x, y))
    expect run_command("enhance page --out found").exit_code == 0
    expect pixels("found/labels.tif", made.width * made.height)[24 * made.width + 24..][..4]
      == [3, 1, 0, 0]
  })
}

test "a photograph whose lamp failed, or whose copy stopped partway, is refused" with scenarios {
  with_page(() => {
    expect run_command("demo --out other --width 100 --height 100").exit_code == 0
    black_out("page/530nm.tif", each(0, 75, 86, 91))
    expect run_command("enhance page --out found --learn-from other")
      == refusal(2, "page: 530nm.tif: it's black where there should be bare parchment")
  })
}

test "a page that lacks a photograph's view of its parchment is never read" (
  made: Ruled,
  damage: Damage,
  seed: u32,
) with scenarios {
  expect_refused_for(made, damage, seed)
}

test "a stopped copy is refused wherever in a cell its zeros begin" with scenarios {
  expect_refused_for(Ruled { width: 48, height: 78, bands: 2 }, :zeros_to_end(u8(each(19..39))), 0)
}

test "a copy that stopped 3 rows short of 32 is refused" with scenarios {
  with_small_pages(
    () => expect_no_change(
      "stopped --out found",
      2,
      "stopped: blue.tif: it's black where there should be bare parchment",
    )
  )
}

test "a photograph of 48 rows is refused if 4 scattered ones are black, or the last 28"
    with scenarios {
  (folder, name) = each(("scattered_black", "green.tif"), ("mostly_black", "red.tif"))
  message = "{folder}: {name}: it's black where there should be bare parchment"
  with_small_pages(() => expect_no_change("{folder} --out found", 2, message))
}

// The later text is dense here, so the zeros bring the median down to its level, or else to 0.
test "a stopped copy is refused as black, whatever its zeros do to the usual level" with scenarios {
  made = Ruled { width: 64, height: 96, bands: 3 }
  top = 4 * each(10..20)
  with_tool(() => {
    made.save_sound()
    made.save("page", (band, x, y) => {
      if band == 1 and y >= top { return 0 }
      made.level(band, x, y) / if x % 8 is 3 | 5 { 5 } else { 1 }
    })

    expect run_command("enhance page --out found --learn-from sound")
      == refusal(2, "page: 1.tif: it's black where there should be bare parchment")
  })
}

test "a page is read though its photographs have black that belongs there" (
  made: Ruled,
  black: Black,
) with scenarios {
  expect_read_despite(made, black)
}

test "a page is read though black that belongs there reaches its only middle cell" with scenarios {
  expect_read_despite(Ruled { width: 48, height: 48, bands: 2 }, each(Black.all))
}
