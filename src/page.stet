// A page is a folder of aligned photographs, one for each color of light. Each is called a band.
import cores
import io
import system { Disk }
import ./clipping { Clip, Peak }
import ./tiff { Depth, Extent, Layout }

// One row of pixels, as little-endian u16s. Each band's begin `pitch` bytes after the last one's.
pub data Row { bytes: [u8], pitch: Size }

// A row's bytes go on for this many pixels past its end, so that vectors can run over it.
pub const overrun = 64

pub fn Row.level(self, band: Size, x: Size) -> u16 { @bytes.load_le16(band * @pitch + 2 * x) }

// The bytes of one band's levels, for `count` pixels from the column `left` on.
pub inline fn Row.part(self, band: Size, left: Size, count: Size) -> [u8] {
  @bytes[band * @pitch + 2 * left..][..2 * count]
}

// The pixel reaches the limit of one of the bands.
pub spec fn Row.reaches(self, limits: [u16], x: Int) -> Bool {
  any band, limit in limits {
    @bytes.le16(band * @pitch + 2 * x) is some(level) and level >= limit
  }
}

pub type Problem =
  | too_few_photographs(found: Int)
  | unreadable(name: Text, tiff.Problem)
  | mismatched(name: Text, Extent, others: Extent)
  | unlit(name: Text)
  | blank(name: Text)
  | clipped_middle(name: Text)
  | all_glare

pub fn Problem.message(self) -> Text {
  match self {
    :too_few_photographs(found) =>
      "telling two inks apart takes at least 2 photographs named *.tif, and it has {found}"
    :unreadable(name, problem) => "{name}: {problem.message}"
    :mismatched(name, extent, others) => "{name} is {extent}, but the first photograph is {others}"
    :unlit(name) => "{name}: it's black where there should be bare parchment"
    :blank(name) => "{name}: it's blank, with the same level at every pixel"
    :clipped_middle(name) => "the whole middle of the page clips, most of all in {name}"
    :all_glare => "it's all glare, so its lighting can't be estimated"
  }
}

type Band { name: Text, file: io.File, layout: Layout }

pub type Page { pub readonly extent: Extent, bands: List<Band> }
  claim every band in @bands { band.layout.extent == @extent }

pub fn open(folder: Path) -> Page {
  names = io.list_names(folder).filter(is_photograph)
  if names.size < 2 { fail Problem.too_few_photographs(names.size) }
  bands = names.map(name => open_band(folder, name))
  extent = bands[0].layout.extent
  if bands.first_where(band => band.layout.extent != extent) is some(odd) {
    fail Problem.mismatched(odd.name, odd.layout.extent, extent)
  }

  Page { extent, bands }
}

// A Mac leaves files such as ._365nm.tif on shared disks, and those aren't photographs.
fn is_photograph(name: Text) -> Bool {
  not name.starts_with(".")
    and (name.ends_with_no_case_ascii(".tif") or name.ends_with_no_case_ascii(".tiff"))
}

// Whether a file of this name would be part of a page.
pub fn is_page_file(name: Text) -> Bool { is_photograph(name) or name == "samples.txt" }

fn open_band(folder: Path, name: Str) -> Band {
  file = io.open("{folder}/{name}")
  layout = tiff.read_layout(
    file.size(),
    (at, size) => file.read_exact(at, size),
  ) catch tiff.Problem(problem) {
    fail Problem.unreadable(name, problem)
  }

  Band { name, file, layout }
}

pub fn Page.band_names(self) -> List<Text> { @bands.map(band => band.name) }

// The highest level that each band's file can hold.
pub fn Page.full_scales(self) -> List<u16> { @bands.map(band => band.layout.depth.full_scale) }

// Reads all of each band, for the level at which it seems to clip. If none, that's its full scale.
pub fn Page.find_clip_levels(self) -> List<Clip> {
  cores.map(@bands, band => {
    var peak = Peak()
    band.read_through(bytes => peak.add(tiff.levels_of(bytes, band.layout.depth)))
    full_scale = band.layout.depth.full_scale
    level = peak.clip_level() else full_scale
    Clip { level, is_guessed: level < full_scale }
  })
}

pub fn Page.refuse_if_blank(self) {
  for band in @bands {
    level = band.only_level() else continue
    fail if level == 0 { Problem.unlit(band.name) } else { Problem.blank(band.name) }
  }
}

// Returns none as soon as two pixels differ. It starts in the middle, where the parchment is, so
// that's usually in the first row that it reads.
fn Band.only_level(self) -> u16? {
  (Extent { width, height }, depth) = (@layout.extent, @layout.depth)
  var row = List<u8>.filled(@layout.row_bytes(), 0), first: u16 = 0
  for i in 0..height {
    @read(Point { x: 0, y: (height / 2 + i) % height }, edit row)
    if i == 0 { first = tiff.level_at(row, depth, 0) }
    for x in 0..width {
      if tiff.level_at(row, depth, x) != first { return none }
    }
  }

  first
}

pub data Point { x: Size, y: Size }

// The levels of the first point in each band, then those of the second, and so on.
pub fn Page.levels_at(self, points: [Point]) -> List<u16> {
  var order = List.filled_by(points.size, i => i)
  order.sort_by_int(i => points[i].y * @extent.width + points[i].x)
  spans = spans_of(points, order)

  // The spans are read into a buffer one after another, so a point has one place for every band.
  var places = List<Size>.filled(points.size, 0), pixels: Size = 0
  for span in spans {
    for i in order[span.first..span.end] { places[i] = pixels + points[i].x - span.start.x }
    pixels += span.width
  }

  var levels = List<u16>.filled(points.size * @bands.size, 0)
  var buffer = List<u8>.filled(2 * pixels, 0)

  // One band at a time, since cores slow each other down when they keep changing files.
  for number, band in @bands {
    depth = band.layout.depth
    var at: Size = 0
    for span in spans {
      band.read(span.start, edit buffer[at..at + span.width * depth.bytes])
      at += span.width * depth.bytes
    }

    match depth {
      :sixteen_little => pick(buffer, :sixteen_little, places, edit levels, number, @bands.size)
      :sixteen_big | :eight => pick(buffer, depth, places, edit levels, number, @bands.size)
    }
  }

  levels
}

// It's inlined, so that the usual depth has a loop of its own.
inline fn pick(
  bytes: [u8],
  depth: Depth,
  places: [Size],
  edit levels: [u16],
  band: Size,
  bands: Size,
) {
  var at = band
  for place in places {
    levels[at] = tiff.level_at(bytes, depth, place)
    at += bands
  }
}

// A part of a row that's read at once, for the points that are `first..end` in reading order.
data Span { start: Point, width: Size, first: Size, end: Size }

// Reading this many pixels that aren't needed costs about as much as another call to the system.
const max_gap = 1024

fn spans_of(points: [Point], order: [Int]) -> List<Span> {
  var spans = List<Span>()
  for at, i in order {
    point = points[i]
    if edit spans.last() is some(span)
        and point.y == span.start.y
        and point.x <= span.start.x + span.width + max_gap {
      span.width = point.x + 1 - span.start.x
      span.end = at + 1
    } else {
      spans.push(Span { start: point, width: 1, first: at, end: at + 1 })
    }
  }

  spans
}

// Unlike `io.File.read_at`, this lets no other task run, which makes a short read much cheaper.
fn Band.read(self, start: Point, edit bytes: [u8]) {
  at = @layout.row_offset(start.y) + start.x * @layout.depth.bytes
  match Disk.read_at(@file.handle, at, edit bytes) {
    :ok(count) => if count < bytes.size { fail Problem.unreadable(@name, :truncated) }
    :failed(reason) => fail @file.error(reason)
  }
}

// How much of a band to read at once. A dozen of these should stay in a core's own cache.
const read_bytes = 32 * 1024

// Visits the rows from `top` up to `bottom`, with only a few of them in memory.
pub fn Page.each_row<E>(self, top: Size, bottom: Size, visit: fn(Int, Row) fails E) {
  require top < bottom <= @extent.height

  row_bytes = 2 * @extent.width
  rows_at_once = (read_bytes / row_bytes).clamp(1, bottom - top)
  pitch = rows_at_once * row_bytes
  var buffer = List<u8>.filled(@bands.size * pitch + 2 * overrun, 0)
  for first in top..bottom by rows_at_once {
    end = min(first + rows_at_once, bottom)
    for number, band in @bands {
      band.read_rows(first, end, edit buffer.chunk(number, pitch)[..(end - first) * row_bytes])
    }

    for y in first..end {
      visit(y, Row { bytes: buffer[(y - first) * row_bytes..], pitch })
    }
  }
}

// The bytes of a `Row` whose pitch is twice the page's width, for a caller that keeps them.
pub fn Page.read_row(self, y: Size) -> List<u8> {
  pitch = 2 * @extent.width
  var bytes = List<u8>.filled(@bands.size * pitch + 2 * overrun, 0)
  for number, band in @bands { band.read_rows(y, y + 1, edit bytes.chunk(number, pitch)) }
  bytes
}

// Fills `levels` with little-endian u16s. If the file holds those, they need no second copy.
fn Band.read_rows(self, top: Size, bottom: Size, edit levels: [u8]) {
  if @layout.depth == :sixteen_little {
    @read_stored_rows(top, bottom, edit levels)
  } else {
    var stored = List<u8>.filled((bottom - top) * @layout.row_bytes(), 0)
    @read_stored_rows(top, bottom, edit stored)
    tiff.decode_levels(stored, @layout.depth, edit levels)
  }
}

fn Band.read_stored_rows(self, top: Size, bottom: Size, edit bytes: [u8]) {
  row_bytes = @layout.row_bytes()
  var first = top
  for end in top + 1..=bottom {
    if end < bottom and @layout.row_offset(end) == @layout.row_offset(end - 1) + row_bytes {
      continue
    }

    edit together = bytes[(first - top) * row_bytes..(end - top) * row_bytes]
    @read(Point { x: 0, y: first }, edit together)
    first = end
  }
}

// A disk reads about this much in order in the time that it takes to fetch one scattered piece.
const seek_bytes = 64 * 1024

// Gets ready for this many scattered reads from each band, if preloading is quicker than they are.
pub fn Page.prepare_for(self, reads: Int) {
  if reads >= 2 * @extent.width * @extent.height / seek_bytes { @preload() }
}

// Reads through each photograph that the system doesn't have in its cache. Scattered reads from a
// disk are slow, and what they leave in the cache breaks up the system's reading ahead.
pub fn Page.preload(self) {
  if @extent.width * @extent.height < min_preloaded_pixels { return }
  _ = cores.map(@bands, band => {
    // This only saves time. A later read that needs these bytes reports what's wrong with them.
    {
      if not band.is_cached() {
        band.read_through(_ => {})
      }
    } catch _ {}
  })
}

// A smaller photograph comes from the disk in a few reads anyway.
const min_preloaded_pixels = 256 * 1024

// A read from the cache takes a microsecond or two, and one from a disk takes far more than this.
const slow_read = 20us

// The system can't be asked, so this times a few reads. Any one of them may be held up by chance.
fn Band.is_cached(self) -> Bool {
  Extent { width, height } = @layout.extent
  var slow = 0, byte = [u8(0); 1]
  for i in 0..8 {
    start = Clock.monotonic()
    @read(Point { x: width / 2, y: (2 * i + 1) * height / 16 }, edit byte)
    if Clock.monotonic() - start > slow_read { slow += 1 }
    if slow == 2 { return false }
  }

  true
}

// Visits all of the stored pixels, a few rows at a time.
fn Band.read_through(self, visit: fn([u8])) {
  (row_bytes, height) = (@layout.row_bytes(), @layout.extent.height)
  rows_at_once = max(read_bytes / row_bytes, 1)
  var buffer = List<u8>.filled(rows_at_once * row_bytes, 0)
  for top in 0..height by rows_at_once {
    bottom = min(top + rows_at_once, height)
    edit bytes = buffer[..(bottom - top) * row_bytes]
    @read_stored_rows(top, bottom, edit bytes)
    visit(bytes)
  }
}
