// Finds and decodes the rows of an uncompressed grayscale TIFF, and writes the headers of new ones.
must not panic

import cursor { ByteOrder }

// TIFF keeps its sizes and offsets in 32 bits.
pub const max_bytes = 0xffff_ffff

pub type Length = Int where 1 <= it <= max_bytes

pub data Extent { width: Length, height: Length }
  where i128(width) * height <= max_bytes, "is too large for a TIFF"

Extent is Shown {
  fn text(self) -> Text { "{@width} x {@height}" }
}

pub table Depth  | bytes: u8 | full_scale: u16 {
  eight          | 1         | 255
  sixteen_little | 2         | 65_535
  sixteen_big    | 2         | 65_535
}

pub table Problem | message: Str {
  not_tiff        | "it isn't a TIFF file"
  big_tiff        | "BigTIFF isn't supported"
  truncated       | "the file is cut short"
  damaged         | "its TIFF tags are damaged"
  compressed      | "it's compressed; save it with no compression"
  tiled           | "it's stored in tiles; save it in strips"
  not_gray        | "it isn't grayscale with black as zero"
  bad_depth       | "its pixels aren't unsigned 8-bit or 16-bit numbers"
  reversed_bits   | "its bits are stored in reverse; save it with the usual fill order"
  turned          | "it's tagged as rotated or mirrored; save it upright"
}

table Tag           | number: u16 {
  width             | 256
  height            | 257
  bits_per_sample   | 258
  compression       | 259
  photometric       | 262
  fill_order        | 266
  strip_offsets     | 273
  orientation       | 274
  samples_per_pixel | 277
  rows_per_strip    | 278
  strip_byte_counts | 279
  color_map         | 320
  tile_width        | 322
  sample_format     | 339
}

const short_type = 3
const long_type = 4
const entry_bytes = 12
const black_is_zero = 1
const palette_color = 3

// Where the rows of a file's first image are.
pub type Layout {
  pub readonly extent: Extent,
  pub readonly depth: Depth,
  rows_per_strip: Length,
  strip_offsets: List<u32>,
} where strip_offsets.size * i128(rows_per_strip) >= extent.height

pub fn Layout.row_bytes(self) -> Size { @extent.width * @depth.bytes }

pub fn Layout.row_offset(self, y: Size) -> Int {
  require y < @extent.height

  Int(@strip_offsets[y / @rows_per_strip]) + y % @rows_per_strip * @extent.width * @depth.bytes
}

// Reads a layout through `read(at, size)`, which returns none if the file ends too soon.
pub fn read_layout<E>(file_size: Size, read: fn(Int, Int) -> List<u8>? fails E) -> Layout {
  // Only a release proves `must not panic`, but `stet prove` proves this.
  claim never panics

  // A file that's too short for any of its rows is refused.
  claim if succeeds {
    every y in 0..result.extent.height { result.row_offset(y) + result.row_bytes() <= file_size }
  }

  tags = read_tags(file_size, read)
  if tags.number(:compression, default: 1) != 1 { fail Problem.compressed }
  if tags.values.has(:tile_width) { fail Problem.tiled }
  if tags.number(:samples_per_pixel, default: 1) != 1 { fail Problem.not_gray }
  if tags.number(:photometric) != black_is_zero { fail Problem.not_gray }
  if tags.number(:sample_format, default: 1) != 1 { fail Problem.bad_depth }
  if tags.number(:fill_order, default: 1) != 1 { fail Problem.reversed_bits }
  if tags.number(:orientation, default: 1) != 1 { fail Problem.turned }
  depth: Depth = match tags.number(:bits_per_sample, default: 1) {
    8 => :eight
    16 => if tags.order == :little { :sixteen_little } else { :sixteen_big }
    else => fail Problem.bad_depth
  }

  width = Length.of(tags.number(:width)) else fail Problem.damaged
  height = Length.of(tags.number(:height)) else fail Problem.damaged
  rows_per_strip =
    Length.of(tags.number(:rows_per_strip, default: max_bytes)) else fail Problem.damaged

  offsets = tags.values.get(:strip_offsets) else fail Problem.damaged
  sizes = tags.values.get(:strip_byte_counts) else fail Problem.damaged
  if offsets.size != height.ceil_div(rows_per_strip) or sizes.size != offsets.size {
    fail Problem.damaged
  }

  check_strips(offsets, sizes, width * depth.bytes, height, rows_per_strip, tags.spans)
  if i128(width) * height * depth.bytes > min(file_size, max_bytes) { fail Problem.truncated }
  for strip, offset in offsets {
    invariant every y in 0..min(strip * rows_per_strip, height) {
      offsets[y / rows_per_strip] + (y % rows_per_strip + 1) * width * depth.bytes <= file_size
    }

    rows = min(rows_per_strip, height - strip * rows_per_strip)
    needed = rows * width * depth.bytes
    if offset + needed > file_size { fail Problem.truncated }
    prove every y in strip * rows_per_strip..strip * rows_per_strip + rows {
      y / rows_per_strip == strip and (y % rows_per_strip + 1) * width * depth.bytes <= needed
    }
  }

  Layout { extent: Extent { width, height }, depth, rows_per_strip, strip_offsets: offsets }
}

// Some of a file's bytes, and whether they hold pixels.
data Span { start: Int, end: Int, is_pixels: Bool = false }

// Each strip has to be stated to be the size of its rows, and to have those bytes to itself.
fn check_strips(
  offsets: [u32],
  sizes: [u32],
  row_bytes: Size,
  height: Length,
  rows_per_strip: Length,
  take spans: List<Span>,
) {
  require offsets.size == height.ceil_div(rows_per_strip), sizes.size == offsets.size

  full = i128(rows_per_strip) * row_bytes
  for strip, size in sizes {
    needed = i128(min(rows_per_strip, height - strip * rows_per_strip)) * row_bytes
    if size < needed or not (is_size_for(size, needed) or is_size_for(size, full)) {
      fail Problem.damaged
    }

    start = Int(offsets[strip])
    spans.push(Span { start, end: start + Int(needed), is_pixels: true })
  }

  if has_shared_pixels(spans) { fail Problem.damaged }
}

// Some programs round an odd size up.
fn is_size_for(stated: u32, bytes: i128) -> Bool { stated == bytes or stated == bytes + bytes % 2 }

// Two tags may share their values, so only an overlap with pixels counts.
fn has_shared_pixels(take spans: List<Span>) -> Bool {
  spans.sort_by_int(span => span.start)
  var pixels_end = 0, any_end = 0
  for span in spans {
    if span.start < (if span.is_pixels { any_end } else { pixels_end }) { return true }
    if span.is_pixels { pixels_end = span.end }
    any_end = max(any_end, span.end)
  }

  false
}

// The tags of the first image that this module knows. `spans` has the header and all of its tags.
type Tags { order: ByteOrder, values: Map<Tag, List<u32>>, spans: List<Span> }

fn Tags.number(self, tag: Tag, default: u32? = none) -> u32 {
  values = @values.get(tag) else return default else fail Problem.damaged
  values.first() else fail Problem.damaged
}

fn read_tags<E>(file_size: Size, read: fn(Int, Int) -> List<u8>? fails E) -> Tags {
  header = read(0, 8) else fail Problem.not_tiff
  order: ByteOrder = match header[..] {
    ['I', 'I', 42, 0, ..] => :little
    ['M', 'M', 0, 42, ..] => :big
    ['I', 'I', 43, 0, ..] | ['M', 'M', 0, 43, ..] => fail Problem.big_tiff
    else => fail Problem.not_tiff
  }

  directory = Int(long_at(header, 4, order))
  count = short_at(read(directory, 2) else fail Problem.truncated, 0, order)
  entries = read(directory + 2, Int(count) * entry_bytes) else fail Problem.truncated
  var values = Map<Tag, List<u32>>()

  // The directory ends with the offset of the next image's.
  var spans: List<Span> = [
    Span { start: 0, end: header.size },
    Span { start: directory, end: directory + 2 + Int(count) * entry_bytes + 4 },
  ]

  for entry in entries.chunks(entry_bytes) {
    size = Int(long_at(entry, 4, order)) * bytes_per_value(short_at(entry, 2, order))
    if size > 4 {
      start = Int(long_at(entry, 8, order))
      spans.push(Span { start, end: start + size })
    }

    number = short_at(entry, 0, order)
    tag = Tag.all.first_where(tag => tag.number == number) else continue
    if values.has(tag) { fail Problem.damaged }
    values[tag] = read_values(entry, order, file_size, read)
  }

  Tags { order, values, spans }
}

// For each of TIFF's types of value. A reader has to skip an entry of a type that it doesn't know.
table bytes_per_value(kind: u16) -> u8 {
  1 or 2 or 6 or 7   => 1
  3 or 8             => 2
  4 or 9 or 11 or 13 => 4
  5 or 10 or 12      => 8
  else               => 0
}

// An entry holds its values if they fit in its last four bytes, and otherwise their offset.
fn read_values<E>(
  entry: [u8],
  order: ByteOrder,
  file_size: Size,
  read: fn(Int, Int) -> List<u8>? fails E,
) -> List<u32> {
  value_bytes = match short_at(entry, 2, order) {
    tiff.short_type => 2
    tiff.long_type => 4
    else => fail Problem.damaged
  }

  size = Int(long_at(entry, 4, order)) * value_bytes
  if size > file_size { fail Problem.truncated }
  found = if size <= 4 {
    entry.slice(8, 8 + size).map(bytes => copy bytes)
  } else {
    read(long_at(entry, 8, order), size)
  }

  bytes = found else fail Problem.truncated
  bytes.chunks(value_bytes).map(value => {
    if value_bytes == 2 { u32(short_at(value, 0, order)) } else { long_at(value, 0, order) }
  })
}

fn short_at(bytes: [u8], at: Int, order: ByteOrder) -> u16 {
  (if order == :little { bytes.le16(at) } else { bytes.be16(at) }) else fail Problem.truncated
}

fn long_at(bytes: [u8], at: Int, order: ByteOrder) -> u32 {
  (if order == :little { bytes.le32(at) } else { bytes.be32(at) }) else fail Problem.truncated
}

pub inline fn level_at(bytes: [u8], depth: Depth, x: Size) -> u16 {
  require (x + 1) * depth.bytes <= bytes.size

  match depth {
    :eight => bytes[x]
    :sixteen_little => bytes.load_le16(2 * x)
    :sixteen_big => bytes.load_be16(2 * x)
  }
}

// The levels of some stored pixels.
pub simd fn levels_of(bytes: [u8], depth: Depth) -> List<u16> {
  match depth {
    :eight => bytes.map(level => u16(level))
    :sixteen_little => List.filled_by(bytes.size / 2, x => bytes.load_le16(2 * x))
    :sixteen_big => List.filled_by(bytes.size / 2, x => bytes.load_be16(2 * x))
  }
}

// Turns stored pixels into little-endian u16s.
pub simd fn decode_levels(bytes: [u8], depth: Depth, edit levels: [u8]) {
  require bytes.size == levels.size / 2 * depth.bytes

  count = levels.size / 2
  match depth {
    :eight => for x in 0..count { levels.store_le16(2 * x, bytes[x]) }
    :sixteen_little => for x in 0..count { levels.store_le16(2 * x, bytes.load_le16(2 * x)) }
    :sixteen_big => for x in 0..count { levels.store_le16(2 * x, bytes.load_be16(2 * x)) }
  }
}

pub data Color { red: u8, green: u8, blue: u8 }
pub type Palette = [Color; 256]

// The start of a file whose pixels follow it, row by row, as one byte each.
pub fn palette_header(extent: Extent, palette: Palette) -> List<u8> {
  // The color map has all the reds, then the greens, then the blues, at 16 bits each.
  var color_map = List<u8>()
  color_map.put_le16s(palette, color => u16(color.red) * 257)
  color_map.put_le16s(palette, color => u16(color.green) * 257)
  color_map.put_le16s(palette, color => u16(color.blue) * 257)
  header(extent, :eight, color_map)
}

// The start of a grayscale file whose pixels follow it, row by row, as little-endian u16s.
pub fn gray_header(extent: Extent) -> List<u8> {
  require extent.width * extent.height <= max_bytes / 2

  header(extent, :sixteen_little, [])
}

// Every header leaves this much room for its directory, so the other offsets are constant.
const directory_end = 256

fn header(extent: Extent, depth: Depth, color_map: [u8]) -> List<u8> {
  require extent.width * extent.height * depth.bytes <= max_bytes, color_map.size <= 1536

  is_gray = color_map.is_empty()
  var entries: List<Entry> = [
    Entry { tag: :width, kind: long_type, value: u32(extent.width) },
    Entry { tag: :height, kind: long_type, value: u32(extent.height) },
    Entry { tag: :bits_per_sample, value: 8 * u32(depth.bytes) },
    Entry { tag: :compression, value: 1 },
    Entry { tag: :photometric, value: if is_gray { black_is_zero } else { palette_color } },
    Entry { tag: :strip_offsets, kind: long_type, value: u32(directory_end + color_map.size) },
    Entry { tag: :samples_per_pixel, value: 1 },
    Entry { tag: :rows_per_strip, kind: long_type, value: u32(extent.height) },
    Entry {
      tag: :strip_byte_counts,
      kind: long_type,
      value: u32(extent.width * extent.height * depth.bytes),
    },
  ]

  if not is_gray {
    entries.push(Entry { tag: :color_map, count: 768, value: directory_end })
  }

  var bytes: List<u8> = ['I', 'I', 42, 0, 8, 0, 0, 0]
  bytes.put_le16(u16(entries.size))
  for entry in entries {
    bytes.put_le16(entry.tag.number)
    bytes.put_le16(entry.kind)
    bytes.put_le32(entry.count)
    bytes.put_le32(entry.value)
  }

  bytes.grow_to(directory_end, 0)  // The first four zeros say that no other image follows.
  bytes + color_map
}

data Entry { tag: Tag, kind: u16 = short_type, count: u32 = 1, value: u32 }
