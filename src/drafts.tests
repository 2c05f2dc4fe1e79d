// Makes TIFFs for other modules' tests.
import cursor { ByteOrder }
import ./tiff { Extent }

// A 16-bit photograph as the demo writes one. Its levels are given row by row.
pub fn photograph(width: tiff.Length, levels: [u16]) -> List<u8> {
  var file = tiff.gray_header(Extent { width, height: levels.size / width })
  file.put_le16s(levels, level => level)
  file
}

// A TIFF built by hand, with its directory after the pixels, as most programs write it.
pub data Draft { order: ByteOrder, body: List<u8>, tags: Map<u16, List<u32>> }

fn put(edit bytes: List<u8>, value: Int, size: Int, order: ByteOrder) {
  for i in 0..size {
    bytes.push(u8.wrap(value >> (8 * (if order == :little { i } else { size - 1 - i }))))
  }
}

// The strips are stored last first, with a byte of padding before each.
pub fn draft(rows: [List<u16>], bits: u32, order: ByteOrder, rows_per_strip: Int) -> Draft {
  var body = List<u8>(), offsets = List<u32>(), sizes = List<u32>()
  for strip in reverse rows.chunks(rows_per_strip).list() {
    body.push(0xee)
    start = body.size
    for value in strip.flatten() { put(edit body, value, bits / 8, order) }
    offsets.insert(0, u32(8 + start))
    sizes.insert(0, u32(body.size - start))
  }

  var tags = Map<u16, List<u32>>()
  tags[256] = [u32(rows[0].size)]
  tags[257] = [u32(rows.size)]
  tags[258] = [bits]
  tags[262] = [1]
  tags[273] = offsets
  tags[278] = [u32(rows_per_strip)]
  tags[279] = sizes
  tags[65_000] = [7, 7, 7]
  Draft { order, body, tags }
}

pub fn Draft.bytes(self) -> List<u8> {
  var body = copy @body, entries = List<u8>()
  for number, values in @tags {
    size = if values.all(value => value <= 0xffff) { 2 } else { 4 }
    var packed = List<u8>()
    for value in values { put(edit packed, value, size, @order) }
    put(edit entries, number, 2, @order)
    put(edit entries, if size == 2 { 3 } else { 4 }, 2, @order)
    put(edit entries, values.size, 4, @order)
    if packed.size <= 4 {
      packed.grow_to(4, 0)
      entries.extend(packed)
    } else {
      put(edit entries, 8 + body.size, 4, @order)
      body.extend(packed)
    }
  }

  var file = concat([if @order == :little { "II" } else { "MM" }])
  put(edit file, 42, 2, @order)
  put(edit file, 8 + body.size, 4, @order)
  file.extend(body)
  put(edit file, @tags.size, 2, @order)
  file + entries
}
