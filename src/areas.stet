// Finds the areas that transcribers should treat as uncertain.
//
// The page is cut into square tiles. A tile is doubtful if enough of what can be seen in it is
// uncertain, and doubtful tiles that share a side make up one area.
import ./labels { Label }
import ./tiff { Extent, Length }

// The pixels that aren't hidden.
pub data Counts { parchment: Size = 0, old_ink: Size = 0, uncertain: Size = 0 }

pub fn Counts.visible(self) -> Int { @parchment + @old_ink + @uncertain }

// Noise leaves a few uncertain pixels anywhere, and even a clear stroke has some along its edge.
// So there must be more than a sprinkling, and at least as many as there are of sure old ink.
pub fn Counts.is_doubtful(self) -> Bool {
  // An area that's half uncertain is never missed, and one that's wholly sure is never marked.
  claim if @uncertain > 0 and @uncertain >= @parchment + @old_ink { result }
  claim if @uncertain == 0 { not result }

  @uncertain > 0 and @uncertain >= @old_ink and 16 * @uncertain >= @visible()
}

// How many pixels have each label, by the label's position.
pub type Totals = [Size; label_count]

const label_count = 5

data Doubtful { column: Size, counts: Counts }

// The tiles of a page, or of some of its rows.
pub type Tiles {
  width: Length,
  height: Size,
  pub readonly side: Length,
  rows: List<List<Doubtful>>,  // Each row's doubtful tiles, from left to right.
  pub readonly totals: Totals,
}

pub fn Tiles.new(width: Length, side: Length) -> Tiles {
  Tiles { width, height: 0, side, rows: [], totals: [0; label_count] }
}

pub fn Tiles.of(labels: [Label], extent: Extent, side: Length) -> Tiles {
  require labels.size == extent.width * extent.height

  var tiles = Tiles(extent.width, side)
  for top in 0..extent.height by side {
    bottom = min(top + side, extent.height)
    var row = List.filled(extent.width.ceil_div(side), Counts {})
    for rows in labels[top * extent.width..bottom * extent.width].chunks(max_rows * extent.width) {
      tiles.count(rows, edit row)
    }

    var doubtful = List<Doubtful>()
    for column, counts in row {
      if counts.is_doubtful() { doubtful.push(Doubtful { column, counts }) }
    }

    tiles.rows.push(doubtful)
  }

  tiles.height = extent.height
  tiles
}

pub fn Tiles.append(edit self, take below: Tiles) {
  require below.width == @width, below.side == @side, @height % @side == 0

  @height += below.height
  for i, total in below.totals { @totals[i] += total }
  @rows.append(take below.rows)
}

// Labels are counted down each column, in a byte.
const max_rows = 255

fn Tiles.count(edit self, labels: [Label], edit row: [Counts]) {
  columns = count_columns(labels, @width)
  for label in Label.all { @totals[Int(label)] += total_of(columns[Int(label)]) }
  for i, edit tile in row {
    tile.parchment += total_of(columns[Int(Label.parchment)].chunk_up_to(i, @side))
    tile.old_ink += total_of(columns[Int(Label.old_ink)].chunk_up_to(i, @side))
    tile.uncertain += total_of(columns[Int(Label.uncertain)].chunk_up_to(i, @side))
  }
}

const lanes = 64

// For each label, how many of it each column has.
simd fn count_columns(labels: [Label], width: Length) -> List<List<u8>> {
  rows = labels.size / width
  var columns = List.filled(label_count, List<u8>.filled(width, 0))
  for left in 0..width - lanes + 1 by lanes {
    counts = count_block(labels[left..], width, rows)
    for i in 0..label_count { columns[i][left..left + lanes].copy_from(counts[i]) }
  }

  for row in labels.chunks(width) {
    for x in width - width % lanes..width { columns[Int(row[x])][x] += 1 }
  }

  columns
}

inline fn count_block(labels: [Label], width: Length, rows: Size) -> [[u8; lanes]; label_count] {
  require rows <= max_rows

  var counts = [[u8(0); lanes]; label_count]
  for y in 0..rows {
    part = labels[y * width..y * width + lanes]
    var codes = [u8(0); lanes]
    for k in 0..lanes { codes[k] = u8(Int(part[k])) }
    for i in 0..label_count {
      for k in 0..lanes {
        counts[i][k] += if codes[k] == u8(i) { 1 } else { 0 }
      }
    }
  }

  counts
}

simd fn total_of(counts: [u8]) -> Size {
  var total = 0
  for count in counts { total += count }
  total
}

// For each pixel along a row, whether its tile is doubtful.
pub fn Tiles.doubts_along(self, y: Size) -> List<Bool> {
  var doubts = List.filled(@width, false)
  for tile in @rows[y / @side] { doubts.chunk_up_to(tile.column, @side).fill(true) }
  doubts
}

// The rectangle around an area, which stops before `right` and `bottom`, and its tiles' counts.
pub data Area { left: Int, top: Int, right: Int, bottom: Int, counts: Counts }

// The areas in reading order, by their first tiles.
pub fn Tiles.areas(self) -> List<Area> {
  var is_waiting = @rows.map(tiles => List.filled(tiles.size, true)), found = List<Area>()
  for j, tiles in @rows {
    for at in 0..tiles.size {
      if is_waiting[j][at] { found.push(@gather(at, j, edit is_waiting)) }
    }
  }

  found
}

// Takes a waiting tile, and every other that's joined to it.
fn Tiles.gather(self, first_at: Int, first_j: Int, edit is_waiting: [List<Bool>]) -> Area {
  first = @rows[first_j][first_at]
  var area = @area_of(first, first_j), pending: List<(Int, Int)> = [(first.column, first_j)]
  is_waiting[first_j][first_at] = false
  while pending.pop() is some((from_i, from_j)) {
    for (i, j) in [
      (from_i - 1, from_j),
      (from_i + 1, from_j),
      (from_i, from_j - 1),
      (from_i, from_j + 1),
    ] {
      if @find(i, j) is some(at) and is_waiting[j][at] {
        is_waiting[j][at] = false
        pending.push((i, j))
        area.join(@area_of(@rows[j][at], j))
      }
    }
  }

  area
}

// Where the tile in column `i` is among the doubtful ones of row `j`.
fn Tiles.find(self, i: Int, j: Int) -> Int? {
  tiles = try @rows.get(j)
  at = tiles.partition_point(tile => tile.column < i)
  if tiles.get(at)?.column == i { at } else { none }
}

fn Tiles.area_of(self, tile: Doubtful, j: Int) -> Area {
  Area {
    left: tile.column * @side,
    top: j * @side,
    right: min((tile.column + 1) * @side, @width),
    bottom: min((j + 1) * @side, @height),
    counts: tile.counts,
  }
}

fn Area.join(edit self, other: Area) {
  @left = min(@left, other.left)
  @top = min(@top, other.top)
  @right = max(@right, other.right)
  @bottom = max(@bottom, other.bottom)
  @counts.parchment += other.counts.parchment
  @counts.old_ink += other.counts.old_ink
  @counts.uncertain += other.counts.uncertain
}

pub fn to_csv(found: [Area]) -> Text {
  var csv = "x,y,width,height,uncertain_pixels,visible_pixels\n"
  for Area { left, top, right, bottom, counts } in found {
    csv.add("{left},{top},{right - left},{bottom - top},{counts.uncertain},{counts.visible()}\n")
  }

  csv
}
