import sim

// A TIFF built by hand, with its directory after the pixels, as most programs write it.
type Draft { order: ByteOrder, body: List<u8>, tags: Map<u16, List<u32>> }

fn put(edit bytes: List<u8>, value: Int, size: Int, order: ByteOrder) {
  for i in 0..size {
    bytes.push(u8.wrap(value >> (8 * (if order == :little { i } else { size - 1 - i }))))
  }
}

// The strips are stored last first, with a byte of padding before each.
fn draft(rows: [List<u16>], bits: u32, order: ByteOrder, rows_per_strip: Int) -> Draft {
  var body = List<u8>(), offsets = List<u32>(), sizes = List<u32>()
  for strip in reverse rows.chunks(rows_per_strip).list() {
    body.push(0xee)
    start = body.size
    for value in strip.flatten() { put(edit body, value, bits / 8, order) }
    offsets.insert(0, u32(8 + start))
    sizes.insert(0, u32(body.size - start))
  }

  var tags = Map<u16, List<u32>>()
  tags[256] = [u32(rows[0].size)]
  tags[257] = [u32(rows.size)]
  tags[258] = [bits]
  tags[262] = [1]
  tags[273] = offsets
  tags[278] = [u32(rows_per_strip)]
  tags[279] = sizes
  tags[65_000] = [7, 7, 7]
  Draft { order, body, tags }
}

fn Draft.bytes(self) -> List<u8> {
  var body = copy @body, entries = List<u8>()
  for number, values in @tags {
    size = if values.all(value => value <= 0xffff) { 2 } else { 4 }
    var packed = List<u8>()
    for value in values { put(edit packed, value, size, @order) }
    put(edit entries, number, 2, @order)
    put(edit entries, if size == 2 { 3 } else { 4 }, 2, @order)
    put(edit entries, values.size, 4, @order)
    if packed.size <= 4 {
      packed.grow_to(4, 0)
      entries.extend(packed)
    } else {
      put(edit entries, 8 + body.size, 4, @order)
      body.extend(packed)
    }
  }

  var file = concat([if @order == :little { "II" } else { "MM" }])
  put(edit file, 42, 2, @order)
  put(edit file, 8 + body.size, 4, @order)
  file.extend(body)
  put(edit file, @tags.size, 2, @order)
  file + entries
}

fn decode(file: [u8]) -> List<List<u16>> {
  layout = read_layout(file.size, (at, size) => file.slice(at, at + size).map(part => copy part))
  List.filled_by(layout.extent.height, y => {
    var row = List<u16>.filled(layout.extent.width, 0)
    at = layout.row_offset(y)
    decode_row(file[at..at + layout.row_bytes()], layout.depth, edit row)
    for x, level in row { expect level_at(file[at..], layout.depth, x) == level }
    row
  })
}

fn small() -> Draft { draft([[1, 2], [3, 4], [5, 0xabcd]], 16, :big, 2) }

fn decode_with(tag: u16, values: [u32]) -> List<List<u16>> {
  var changed = small()
  changed.tags[tag] = values
  decode(changed.bytes())
}

test "reads either depth and byte order, in any strips" (is_deep: Bool, order: ByteOrder) {
  width = 1 + Sim.below(40)
  rows = List.filled_by(1 + Sim.below(6), _ => {
    List.filled_by(width, _ => u16(Sim.below(if is_deep { 65_536 } else { 256 })))
  })

  file = draft(rows, if is_deep { 16 } else { 8 }, order, sim.one_of([1, 2, 3, 0xffff_ffff]))
  expect decode(file.bytes()) == rows
}

test "says what it doesn't support" {
  expect decode("P5 1 1 255 x") fails Problem.not_tiff
  expect decode(['I', 'I', 43, 0, 8, 0, 0, 0]) fails Problem.big_tiff
  expect decode_with(259, [5]) fails Problem.compressed
  expect decode_with(322, [16]) fails Problem.tiled
  expect decode_with(277, [3]) fails Problem.not_gray
  expect decode_with(262, [0]) fails Problem.not_gray
  expect decode_with(258, [12]) fails Problem.bad_depth
  expect decode_with(339, [3]) fails Problem.bad_depth
  expect decode_with(274, [3]) fails Problem.turned
}

test "refuses sizes that don't add up" {
  expect decode_with(each(u16(256), 257, 278), [0]) fails Problem.damaged
  expect decode_with(256, []) fails Problem.damaged
  expect decode_with(273, [8]) fails Problem.damaged
  expect decode_with(279, [8, 3]) fails Problem.damaged
  expect decode_with(273, [8, 0xffff_ffff]) fails Problem.truncated
  expect decode_with(256, [0xffff_ffff]) fails Problem.truncated
}

test "a file that's cut anywhere is refused" {
  file = small().bytes()
  expect decode(file[..each(8..file.size)]) fails Problem.truncated
}

test "a gray image reads back as it was written" (values: [u16; 6]) {
  var file = gray_header(Extent { width: 3, height: 2 })
  file.put_le16s(values, value => value)
  expect decode(file) == [copy values[..3], copy values[3..]]
}

test "a palette image has its colors, and its pixels right after the header" {
  var palette: Palette = [Color { red: 0, green: 0, blue: 0 }; 256]
  palette[1] = Color { red: 0xff, green: 0x80, blue: 0x01 }
  file = palette_header(Extent { width: 3, height: 2 }, palette)
  tags = read_tags(file.size, (at, size) => file.slice(at, at + size).map(part => copy part))
  expect tags.values.keys().map(tag => tag.number).is_sorted()
  expect tags.number(:photometric) == 3 and tags.number(:bits_per_sample) == 8
  expect tags.number(:strip_offsets) == file.size and tags.number(:strip_byte_counts) == 6
  colors = tags.values.get(:color_map) else panic("no color map")
  expect colors.size == 768 and [colors[1], colors[257], colors[513]] == [0xffff, 0x8080, 0x0101]
}

test "refuses a file that lacks a tag it needs" {
  var lacking = small()
  _ = lacking.tags.swap_remove(each(u16(256), 257, 262, 273, 279))
  expect decode(lacking.bytes()) fails Problem.damaged
}

test "refuses an entry that's repeated, isn't of whole numbers, or has more than the file does" {
  file = small().bytes()
  last = file.size - entry_bytes
  var changed = copy file
  changed.store_be16(last, 256)
  expect decode(changed) fails Problem.damaged

  changed.store_be16(last, 274)
  changed.store_be16(last + 2, 5)
  expect decode(changed) fails Problem.damaged

  changed.store_be16(last + 2, 3)
  changed.store_be32(each(last + 4, last + 8), 0xffff_ffff)
  expect decode(changed) fails Problem.truncated
}
