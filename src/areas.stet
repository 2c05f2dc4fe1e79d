// Finds the areas that transcribers should treat as uncertain.
//
// The page is cut into square tiles. A tile is doubtful if enough of what can be seen in it is
// uncertain, and doubtful tiles that share a side make up one area.
import ./columns { max_rows, total_of }
import ./labels { Label, label_count }
import ./tiff { Extent, Length }

// The pixels that aren't hidden.
pub data Counts { parchment: Size = 0, old_ink: Size = 0, uncertain: Size = 0 }

pub fn Counts.visible(self) -> Int { @parchment + @old_ink + @uncertain }

// Noise leaves a few uncertain pixels anywhere, and even a clear stroke has some along its edge.
// So there must be more than a sprinkling, and at least as many as there are of sure old ink.
pub fn Counts.is_doubtful(self) -> Bool {
  // An area that's half uncertain is never missed, and one that's wholly sure is never marked.
  claim if @uncertain > 0 and @uncertain >= @parchment + @old_ink { result }
  claim if @uncertain == 0 { not result }

  @uncertain > 0 and @uncertain >= @old_ink and 16 * @uncertain >= @visible()
}

// How many pixels have each label, by the label's position.
pub type Totals = [Size; label_count]

data Doubtful { column: Size, counts: Counts }

// The tiles of a page, or of some of its rows.
pub type Tiles {
  width: Length,
  height: Size,
  pub readonly side: Length,
  rows: List<List<Doubtful>>,  // Each row's doubtful tiles, from left to right.
  pub readonly totals: Totals,
}

pub fn Tiles.new(width: Length, side: Length) -> Tiles {
  Tiles { width, height: 0, side, rows: [], totals: [0; label_count] }
}

pub fn Tiles.of(labels: [Label], extent: Extent, side: Length) -> Tiles {
  require labels.size == extent.width * extent.height

  var tiles = Tiles(extent.width, side)
  for top in 0..extent.height by side {
    bottom = min(top + side, extent.height)
    var row = List.filled(extent.width.ceil_div(side), Counts {})
    for first in top..bottom by max_rows {
      tiles.count(
        columns.count(labels, extent.width, first, min(first + max_rows, bottom)),
        edit row,
      )
    }

    var doubtful = List<Doubtful>()
    for column, counts in row {
      if counts.is_doubtful() { doubtful.push(Doubtful { column, counts }) }
    }

    tiles.rows.push(doubtful)
  }

  tiles.height = extent.height
  tiles
}

pub fn Tiles.append(edit self, take below: Tiles) {
  require below.width == @width, below.side == @side, @height % @side == 0

  @height += below.height
  for i, total in below.totals { @totals[i] += total }
  @rows.append(take below.rows)
}

fn Tiles.count(edit self, counted: [List<u8>], edit row: [Counts]) {
  for label in Label.all { @totals[Int(label)] += total_of(counted[Int(label)]) }
  for i, edit tile in row {
    tile.parchment += total_of(counted[Int(Label.parchment)].chunk_up_to(i, @side))
    tile.old_ink += total_of(counted[Int(Label.old_ink)].chunk_up_to(i, @side))
    tile.uncertain += total_of(counted[Int(Label.uncertain)].chunk_up_to(i, @side))
  }
}

// For each pixel along a row, whether its tile is doubtful.
pub fn Tiles.doubts_along(self, y: Size) -> List<Bool> {
  var doubts = List.filled(@width, false)
  for tile in @rows[y / @side] { doubts.chunk_up_to(tile.column, @side).fill(true) }
  doubts
}

// The rectangle around an area, which stops before `right` and `bottom`, and its tiles' counts.
pub data Area { left: Int, top: Int, right: Int, bottom: Int, counts: Counts }

// The areas in reading order, by their first tiles.
pub fn Tiles.areas(self) -> List<Area> {
  var is_waiting = @rows.map(tiles => List.filled(tiles.size, true)), found = List<Area>()
  for j, tiles in @rows {
    for at in 0..tiles.size {
      if is_waiting[j][at] { found.push(@gather(at, j, edit is_waiting)) }
    }
  }

  found
}

// Takes a waiting tile, and every other that's joined to it.
fn Tiles.gather(self, first_at: Int, first_j: Int, edit is_waiting: [List<Bool>]) -> Area {
  first = @rows[first_j][first_at]
  var area = @area_of(first, first_j), pending: List<(Int, Int)> = [(first.column, first_j)]
  is_waiting[first_j][first_at] = false
  while pending.pop() is some((from_i, from_j)) {
    for (i, j) in [
      (from_i - 1, from_j),
      (from_i + 1, from_j),
      (from_i, from_j - 1),
      (from_i, from_j + 1),
    ] {
      if @find(i, j) is some(at) and is_waiting[j][at] {
        is_waiting[j][at] = false
        pending.push((i, j))
        area.join(@area_of(@rows[j][at], j))
      }
    }
  }

  area
}

// Where the tile in column `i` is among the doubtful ones of row `j`.
fn Tiles.find(self, i: Int, j: Int) -> Int? {
  tiles = try @rows.get(j)
  at = tiles.partition_point(tile => tile.column < i)
  if tiles.get(at)?.column == i { at } else { none }
}

fn Tiles.area_of(self, tile: Doubtful, j: Int) -> Area {
  Area {
    left: tile.column * @side,
    top: j * @side,
    right: min((tile.column + 1) * @side, @width),
    bottom: min((j + 1) * @side, @height),
    counts: tile.counts,
  }
}

fn Area.join(edit self, other: Area) {
  @left = min(@left, other.left)
  @top = min(@top, other.top)
  @right = max(@right, other.right)
  @bottom = max(@bottom, other.bottom)
  @counts.parchment += other.counts.parchment
  @counts.old_ink += other.counts.old_ink
  @counts.uncertain += other.counts.uncertain
}

pub fn to_csv(found: [Area]) -> Text {
  var csv = "x,y,width,height,uncertain_pixels,visible_pixels\n"
  for Area { left, top, right, bottom, counts } in found {
    csv.add("{left},{top},{right - left},{bottom - top},{counts.uncertain},{counts.visible()}\n")
  }

  csv
}
