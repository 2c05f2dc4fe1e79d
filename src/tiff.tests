import sim
import ./drafts { Draft, draft }

fn decode(file: [u8]) -> List<List<u16>> {
  layout = read_layout(file.size, (at, size) => file.slice(at, at + size).map(part => copy part))
  List.filled_by(layout.extent.height, y => {
    var levels = List<u8>.filled(2 * layout.extent.width, 0)
    at = layout.row_offset(y)
    decode_levels(file[at..at + layout.row_bytes()], layout.depth, edit levels)
    row = List.filled_by(layout.extent.width, x => levels.load_le16(2 * x))
    for x, level in row { expect level_at(file[at..], layout.depth, x) == level }
    row
  })
}

fn small() -> Draft { draft([[1, 2], [3, 4], [5, 0xabcd]], 16, :big, 2) }

fn decode_with(tag: u16, values: [u32]) -> List<List<u16>> {
  var changed = small()
  changed.tags[tag] = values
  decode(changed.bytes())
}

test "reads either depth and byte order, in any strips" (is_deep: Bool, order: ByteOrder) {
  width = 1 + Sim.below(40)
  rows = List.filled_by(1 + Sim.below(6), _ => {
    List.filled_by(width, _ => u16(Sim.below(if is_deep { 65_536 } else { 256 })))
  })

  file = draft(rows, if is_deep { 16 } else { 8 }, order, sim.one_of([1, 2, 3, 0xffff_ffff]))
  expect decode(file.bytes()) == rows
}

test "says what it doesn't support" {
  expect decode("P5 1 1 255 x") fails Problem.not_tiff
  expect decode(['I', 'I', 43, 0, 8, 0, 0, 0]) fails Problem.big_tiff
  expect decode_with(259, [5]) fails Problem.compressed
  expect decode_with(322, [16]) fails Problem.tiled
  expect decode_with(277, [3]) fails Problem.not_gray
  expect decode_with(262, [0]) fails Problem.not_gray
  expect decode_with(258, [12]) fails Problem.bad_depth
  expect decode_with(339, [3]) fails Problem.bad_depth
  expect decode_with(266, [2]) fails Problem.reversed_bits
  expect decode_with(274, [3]) fails Problem.turned
}

test "refuses sizes that don't add up" {
  expect decode_with(each(u16(256), 257, 278), [0]) fails Problem.damaged
  expect decode_with(256, []) fails Problem.damaged
  expect decode_with(273, [8]) fails Problem.damaged
  expect decode_with(279, [8, 3]) fails Problem.damaged
  expect decode_with(273, [8, 0xffff_ffff]) fails Problem.truncated
  expect decode_with(256, [0xffff_ffff]) fails Problem.damaged
}

test "a file that's cut anywhere is refused" {
  file = small().bytes()
  expect decode(file[..each(8..file.size)]) fails Problem.truncated
}

test "a gray image reads back as it was written" (values: [u16; 6]) {
  var file = gray_header(Extent { width: 3, height: 2 })
  file.put_le16s(values, value => value)
  expect decode(file) == [copy values[..3], copy values[3..]]
}

test "a palette image has its colors, and its pixels right after the header" {
  var palette: Palette = [Color { red: 0, green: 0, blue: 0 }; 256]
  palette[1] = Color { red: 0xff, green: 0x80, blue: 0x01 }
  file = palette_header(Extent { width: 3, height: 2 }, palette)
  tags = read_tags(file.size, (at, size) => file.slice(at, at + size).map(part => copy part))
  expect tags.values.keys().map(tag => tag.number).is_sorted()
  expect tags.number(:photometric) == 3 and tags.number(:bits_per_sample) == 8
  expect tags.number(:strip_offsets) == file.size and tags.number(:strip_byte_counts) == 6
  colors = tags.values.get(:color_map) else panic("no color map")
  expect colors.size == 768 and [colors[1], colors[257], colors[513]] == [0xffff, 0x8080, 0x0101]
}

test "refuses a file that lacks a tag it needs" {
  var lacking = small()
  _ = lacking.tags.swap_remove(each(u16(256), 257, 262, 273, 279))
  expect decode(lacking.bytes()) fails Problem.damaged
}

test "refuses an entry that's repeated, isn't of whole numbers, or has more than the file does" {
  file = small().bytes()
  last = file.size - entry_bytes
  var changed = copy file
  changed.store_be16(last, 256)
  expect decode(changed) fails Problem.damaged

  changed.store_be16(last, 274)
  changed.store_be16(last + 2, 5)
  expect decode(changed) fails Problem.damaged

  changed.store_be16(last + 2, 3)
  changed.store_be32(each(last + 4, last + 8), 0xffff_ffff)
  expect decode(changed) fails Problem.truncated
}

// The tags of TIFF 6.0 that change what an uncompressed image's bytes mean. For each, 1 means
// plain levels. These are taken from the standard, and not from the reader's table.
table Meaning       | number: u16 {
  compression       | 259
  photometric       | 262
  fill_order        | 266
  orientation       | 274
  samples_per_pixel | 277
  sample_format     | 339
}

test "a file is read only if each tag says that its bytes are plain levels" (other: u16) {
  (meaning, value) = (each(Meaning.all), each(u32(1), 2, u32(other)))
  if value == 1 {
    expect decode_with(meaning.number, [value]) == decode(small().bytes())
  } else {
    expect decode_with(meaning.number, [value]) fails _
  }
}

// A file with room for pixels before its tags and after them, and whether each byte is in that
// room.
fn with_room(take made: Draft) -> (List<u8>, List<Bool>) {
  made.body = List.filled(100, 0)
  tagged = made.bytes() + [0, 0, 0, 0]  // The directory ends by saying that no image follows.
  file = tagged + List.filled(100, u8(0))
  (file, List.filled_by(file.size, at => 8 <= at < 108 or at >= tagged.size))
}

type Few = Int where 1 <= it <= 4

test "strips are read just if each pixel has bytes of its own, wherever they are" (
  width: Few,
  height: Few,
  rows_per_strip: Few,
  is_deep: Bool,
  order: ByteOrder,
) {
  rows = List.filled(height, List.filled(width, u16(0)))
  var made = draft(rows, if is_deep { 16 } else { 8 }, order, rows_per_strip)
  (room, sizes) = (with_room(made).0.size, made.tags[279])

  // Each strip begins or ends within a byte or two of something else, or is anywhere.
  var edges = [8, 108, room - 100] + List<Int>(), offsets = List<u32>()
  for size in sizes {
    near = sim.one_of(edges) - sim.one_of([0, Int(size)]) + sim.one_of([0, 0, 0, -1, 1, -2, 2])
    offset = sim.one_of([near, near, Sim.below(room)]).clamp(0, room - size)
    edges.extend([offset, offset + size])
    offsets.push(u32(offset))
  }

  made.tags[273] = offsets
  (file, is_room) = with_room(made)
  used = List.filled_by(sizes.size, n => List.filled_by(sizes[n], i => offsets[n] + i)).flatten()
  if used.all(at => is_room[at]) and Set.of(used).size == used.size {
    expect decode(file) == rows
  } else {
    expect decode(file) fails Problem.damaged
  }
}

test "a strip's stated size is what its rows need, rounded up if odd, or a full strip's if last" {
  // Five rows of three bytes are in strips of three rows, or of two, or in one strip for seven.
  (rows_per_strip, strip, allowed) = each(
    (3, 0, Set.of([9, 10])),
    (3, 1, Set.of([6, 9, 10])),
    (2, 1, Set.of([6])),
    (2, 2, Set.of([3, 4, 6])),
    (7, 0, Set.of([15, 16, 21, 22])),
  )

  (rows, size) = (List.filled(5, List.filled(3, u16(9))), each(0..32))
  var made = draft(rows, 8, :little, rows_per_strip)
  made.tags[279][strip] = u32(size)
  if allowed.has(size) {
    expect decode(made.bytes()) == rows
  } else {
    expect decode(made.bytes()) fails Problem.damaged
  }
}

test "the values of any tag, of any type, are no place for pixels" {
  // These are the types of TIFF 6.0, and the bytes that a value of each takes.
  (kind, bytes) = each(
    (1, 1),
    (2, 1),
    (3, 2),
    (4, 4),
    (5, 8),
    (6, 1),
    (7, 1),
    (8, 2),
    (9, 4),
    (10, 8),
    (11, 4),
    (12, 8),
  )

  var made = draft([[1, 2]], 8, :big, 1)
  made.tags[273] = [100]
  var file = with_room(made).0
  last = file.size - 104 - entry_bytes
  file.store_be16(last + 2, u16(kind))
  file.store_be32(last + 4, 5)
  file.store_be32(last + 8, u32(100 - 5 * bytes))
  expect decode(file) == [[0, 0]]
  file.store_be32(last + 8, u32(101 - 5 * bytes))
  expect decode(file) fails Problem.damaged
}

test "two tags may share their values" {
  var made = small()
  made.tags[65_001] = [7, 7, 7]
  var file = made.bytes()
  file.store_be32(file.size - 4, file.load_be32(file.size - 4 - entry_bytes))
  expect decode(file) == decode(small().bytes())
}

test "a file that's too small for its pixels only because its strips overlap is damaged" {
  var made = draft(List.filled(4, List.filled(200, u16(0))), 8, :little, 1)
  made.tags[273] = [8, 8, 8, 8]
  made.body.truncate(200)
  expect decode(made.bytes()) fails Problem.damaged
}
