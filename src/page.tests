import cursor { ByteOrder }
import random
import sim
import system { FakeDisk }
import ./drafts { photograph }

with Fs, Disk, FileInfo, FileControl = FakeDisk.new()

fn Page.rows(self, top: Size, bottom: Size) -> List<List<List<u16>>> {
  var found = List<List<List<u16>>>()
  @each_row(top, bottom, (_, row) => {
    found.push(List.filled_by(@bands.size, band => {
      List.filled_by(@extent.width, x => row.level(band, x))
    }))
  })

  found
}

fn Page.row(self, y: Size) -> List<List<u16>> { @rows(y, y + 1)[0] }

fn save_two_bands() {
  io.make_folders("page")
  io.save("page/red.TIFF", photograph(2, [5, 6, 7, 8]))
  io.save("page/blue.tif", photograph(2, [1, 2, 3, 4]))
}

test "reads the photographs in the order of their names, and no other file" {
  save_two_bands()
  io.save("page/._blue.tif", "junk")
  io.save("page/samples.txt", "")
  page = open("page")
  expect page.band_names() == ["blue.tif", "red.TIFF"]
  expect page.full_scales() == [65_535, 65_535]
  expect page.row(1) == [[3, 4], [7, 8]]
}

test "refuses a single photograph" {
  save_two_bands()
  io.remove("page/blue.tif")
  expect open("page") fails Problem.too_few_photographs(1)
}

test "refuses a photograph of another shape, or one that's damaged" {
  save_two_bands()
  io.save("page/green.tif", photograph(4, [1, 2, 3, 4]))
  expect open("page") fails Problem.mismatched("green.tif", _, _)
  io.save("page/green.tif", "junk")
  expect open("page") fails Problem.unreadable("green.tif", :not_tiff)
}

test "notices a file that's cut short after it was opened" {
  save_two_bands()
  page = open("page")
  io.open_to_write("page/blue.tif").resize(256 + 7)
  expect page.levels_at([Point { x: 1, y: 1 }]) fails Problem.unreadable("blue.tif", :truncated)
  expect page.row(1) fails Problem.unreadable("blue.tif", :truncated)
  expect page.find_clip_levels() fails Problem.unreadable("blue.tif", :truncated)
  expect page.refuse_if_blank() fails Problem.unreadable("blue.tif", :truncated)
}

test "finds the levels at any points, however far apart" (count: u8) {
  width = 3 * max_gap
  io.make_folders("page")
  io.save("page/a.tif", photograph(width, List.filled_by(2 * width, at => u16(at))))
  io.save("page/b.tif", photograph(width, List.filled_by(2 * width, at => u16(60_000 - at))))
  points = List.filled_by(count % 9, _ => Point {
    x: sim.one_of([0, 1, width - 1, Sim.below(width)]),
    y: Sim.below(2),
  })

  expect open("page").levels_at(points) == points.flat_map(point => {
    at = point.y * width + point.x
    [u16(at), u16(60_000 - at)]
  })
}

test "reads bands of either depth and byte order, in any strips" (is_wide: Bool, seed: u32) {
  var rng = random.new(seed)

  // Two wide rows are read at once, and all of the narrow ones.
  (width, height) = (if is_wide { read_bytes / 5 } else { 1 + rng.below(40) }, 1 + rng.below(5))
  io.make_folders("page")
  bands = List.filled_by(2, band => {
    bits: u32 = sim.one_of([8, 16])
    rows = List.filled_by(height, _ => List.filled_by(width, _ => u16(rng.below(1 << bits))))
    file = drafts.draft(rows, bits, sim.one_of([:little, :big]), sim.one_of([1, 2, 3, 99]))
    io.save("page/{band}.tif", file.bytes())
    rows
  })

  page = open("page")
  (x, top) = (rng.below(width), rng.below(height))
  expect page.rows(top, height)
    == List.filled_by(height - top, i => bands.map(rows => rows[top + i]))
  expect page.levels_at([Point { x, y: top }]) == bands.map(rows => rows[top][x])
}

test "finds each band's clip level from all of its pixels, and no other bytes" {
  (bits, order) = (u32(each(8, 16)), each(ByteOrder.little, ByteOrder.big))
  (width, height) = (read_bytes / 5, 7)  // The last read has fewer rows than the others.
  io.make_folders("page")
  for band, clipped in [16, 15] {
    var rows = List.filled(height, List.filled(width, u16(100)))
    for i in 0..clipped {
      rows[i % height][if i < height { 0 } else { width - 1 - i / 14 }] = 200
    }

    io.save("page/{band}.tif", drafts.draft(rows, bits, order, each(1, 3, 99)).bytes())
  }

  expect open("page").find_clip_levels()
    == [Clip { level: 200, is_guessed: true }, Clip { level: if bits == 8 { 255 } else { 65_535 } }]
}

test "finds a blank photograph of either depth and byte order, in any strips" {
  (bits, order) = (u32(each(8, 16)), each(ByteOrder.little, ByteOrder.big))
  odd = each(0..=15)  // The last is beyond the photograph, which is then blank.
  rows = List.filled_by(5, y => List.filled_by(3, x => u16(if 3 * y + x == odd { 8 } else { 9 })))
  io.make_folders("page")
  io.save("page/a.tif", photograph(3, List.filled_by(15, at => u16(at))))
  io.save("page/b.tif", drafts.draft(rows, bits, order, each(1, 2, 99)).bytes())
  if odd == 15 {
    expect open("page").refuse_if_blank() fails Problem.blank("b.tif")
  } else {
    expect open("page").refuse_if_blank() succeeds
  }
}

test "one row of each photograph shows that a page with a flat backdrop isn't blank" {
  io.make_folders("page")
  levels = List.filled_by(10 * 50, at => u16(if 100 <= at < 400 { at } else { 0 }))
  for name in ["a", "b"] { io.save("page/{name}.tif", photograph(10, levels)) }
  page = open("page")
  before = Disk.read_at.calls.size
  page.refuse_if_blank()
  expect Disk.read_at.calls[before..].map(call => call.result) == [:ok(20), :ok(20)]
}

test "reads a large page through only if it's slow to read, and much of it is wanted" {
  io.make_folders("page")
  for name in ["a", "b"] {
    io.save("page/{name}.tif", photograph(512, List.filled(512 * 512, 7)))
  }

  page = open("page")
  before = Disk.read_at.calls.size
  page.prepare_for(1)
  expect Disk.read_at.calls.size == before

  // The simulated disk takes no time, so it passes for the cache.
  page.prepare_for(1000)
  expect Disk.read_at.calls[before..].all(call => call.result == :ok(1))

  probed = Disk.read_at.calls.size
  page.bands[0].read_through(_ => {})
  expect Disk.read_at.calls[probed..].all(call => call.result == :ok(read_bytes))
  expect (Disk.read_at.calls.size - probed) * read_bytes == 2 * 512 * 512
}
