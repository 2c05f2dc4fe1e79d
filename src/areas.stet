// Finds the areas that transcribers should treat as uncertain.
//
// The page is cut into square tiles. A tile is doubtful if enough of what can be seen in it is
// uncertain, and doubtful tiles that share a side make up one area.
part proofs/areas

import ./columns { in_rectangle, max_rows, total_of }
import ./labels { Label, label_count }
import ./tiff { Extent, Length }

// The pixels that aren't hidden.
pub data Counts { parchment: Size = 0, old_ink: Size = 0, uncertain: Size = 0 }

pub fn Counts.visible(self) -> Int { @parchment + @old_ink + @uncertain }

// Noise leaves a few uncertain pixels anywhere, and even a clear stroke has some along its edge.
// So there must be more than a sprinkling, and at least as many as there are of sure old ink.
spec fn raises_doubt(parchment: Int, old_ink: Int, uncertain: Int) -> Bool {
  uncertain >= max(old_ink, 1) and 15 * uncertain >= parchment + old_ink
}

pub fn Counts.is_doubtful(self) -> Bool {
  claim result == raises_doubt(@parchment, @old_ink, @uncertain)

  // An area that's half uncertain is never missed, and one that's wholly sure is never marked.
  claim if @uncertain > 0 and @uncertain >= @parchment + @old_ink { result }
  claim if @uncertain == 0 { not result }

  @uncertain > 0 and @uncertain >= @old_ink and 16 * @uncertain >= @visible()
}

// Labels, row by row, that are cut into tiles. Those at the right and the bottom may be smaller.
pub spec data Grid { labels: List<Label>, width: Int, height: Int, side: Int }

// How many pixels have this label, in the tile in column `i` of row `j`.
pub spec fn Grid.count(self, label: Label, i: Int, j: Int) -> Int {
  (right, bottom) = (min((i + 1) * @side, @width), min((j + 1) * @side, @height))
  in_rectangle(@labels, @width, label, i * @side, right, j * @side, bottom)
}

spec fn Grid.has_counts(self, counts: Counts, i: Int, j: Int) -> Bool {
  counts.parchment == @count(:parchment, i, j)
    and counts.old_ink == @count(:old_ink, i, j)
    and counts.uncertain == @count(:uncertain, i, j)
}

pub spec fn Grid.is_doubtful(self, i: Int, j: Int) -> Bool {
  raises_doubt(@count(:parchment, i, j), @count(:old_ink, i, j), @count(:uncertain, i, j))
}

// How many pixels have each label, by the label's position.
pub type Totals = [Size; label_count]

data Doubtful { column: Size, counts: Counts }

// The tiles of a page, or of some of its rows.
pub type Tiles {
  pub readonly width: Length,
  pub readonly height: Size,
  pub readonly side: Length,
  rows: List<List<Doubtful>>,  // Each row's doubtful tiles, from left to right.
  pub readonly totals: Totals,
}
  claim @rows.size == @height.ceil_div(@side)

// Whether the tile in column `i` of row `j` was kept as a doubtful one.
pub spec fn Tiles.doubts(self, i: Int, j: Int) -> Bool {
  0 <= j < @rows.size and has_column(@rows[j], i)
}

spec fn has_column(row: [Doubtful], i: Int) -> Bool {
  any tile in row { tile.column == i }
}

// The row has each of the grid's doubtful tiles once, with its counts, and no other tile.
spec fn Grid.has_row(self, row: [Doubtful], j: Int) -> Bool {
  require @side > 0

  (every i in 0..@width.ceil_div(@side) { has_column(row, i) == @is_doubtful(i, j) })
    and (every tile in row {
      tile.column < @width.ceil_div(@side) and @has_counts(tile.counts, tile.column, j)
    })
    and every at in 1..row.size { row[at - 1].column < row[at].column }
}

pub spec fn Tiles.grid(self, labels: [Label]) -> Grid {
  Grid { labels, width: @width, height: @height, side: @side }
}

pub spec fn Tiles.are_of(self, labels: [Label]) -> Bool {
  every j, row in @rows { @grid(labels).has_row(row, j) }
}

pub fn Tiles.new(width: Length, side: Length) -> Tiles {
  Tiles { width, height: 0, side, rows: [], totals: [0; label_count] }
}

pub fn Tiles.of(labels: [Label], extent: Extent, side: Length) -> Tiles {
  require labels.size == extent.width * extent.height

  claim result.width == extent.width and result.height == extent.height and result.side == side
  claim result.are_of(labels)
  claim every n in 0..label_count { result.totals[n] == labels.count_of(Label.all[n]) }

  Extent { width, height } = extent
  spec grid = Grid { labels, width, height, side }
  var rows = List<List<Doubtful>>(), totals: Totals = [0; label_count]
  for j in 0..height.ceil_div(side) {
    invariant rows.size == j
    invariant every n in 0..label_count {
      totals[n] == in_rectangle(labels, width, Label.all[n], 0, width, 0, min(j * side, height))
    }

    (top, bottom) = (j * side, min((j + 1) * side, height))
    counted = count_row(labels, width, side, top, bottom, edit totals)
    prove every i, counts in counted { grid.has_counts(counts, i, j) }
    rows.push(doubtful_among(counted))
    prove grid.has_row(rows[j], j)
  }

  prove every n in 0..label_count { totals[n] == labels.count_of(Label.all[n]) } by {
    columns.rows_are_counted(labels, width, Label.all[n], height)
  }

  Tiles { width, height, side, rows, totals }
}

fn doubtful_among(row: [Counts]) -> List<Doubtful> {
  claim every i, counts in row { has_column(result, i) == counts.is_doubtful() }
  claim every tile in result { row.get(tile.column) == tile.counts }
  claim every at in 1..result.size { result[at - 1].column < result[at].column }

  var doubtful = List<Doubtful>()
  for column, counts in row {
    invariant every tile in doubtful { tile.column < column and row[tile.column] == tile.counts }

    if counts.is_doubtful() { doubtful.push(Doubtful { column, counts }) }
  }

  doubtful
}

// These are the counts of the tile in column `i`, from row `top` up to `bottom`.
spec fn Counts.are_of(
  self,
  labels: [Label],
  width: Int,
  side: Int,
  i: Int,
  top: Int,
  bottom: Int,
) -> Bool {
  (left, right) = (i * side, min((i + 1) * side, width))
  @parchment == in_rectangle(labels, width, :parchment, left, right, top, bottom)
    and @old_ink == in_rectangle(labels, width, :old_ink, left, right, top, bottom)
    and @uncertain == in_rectangle(labels, width, :uncertain, left, right, top, bottom)
}

// Counts a row of tiles, and adds it to the totals of the rows above.
fn count_row(
  labels: [Label],
  width: Length,
  side: Length,
  top: Size,
  bottom: Size,
  edit totals: Totals,
) -> List<Counts> {
  require top < bottom
  proved require every n in 0..label_count {
    totals[n] == in_rectangle(labels, width, Label.all[n], 0, width, 0, top)
  }

  claim result.size == width.ceil_div(side)
  claim every i, counts in result { counts.are_of(labels, width, side, i, top, bottom) }
  claim every n in 0..label_count {
    totals[n] == in_rectangle(labels, width, Label.all[n], 0, width, 0, bottom)
  }

  var row = List.filled(width.ceil_div(side), Counts {}), first = top
  while first < bottom {
    // The rows above `first` have been counted.
    invariant every i, counts in row { counts.are_of(labels, width, side, i, top, first) }

    end = min(first + max_rows, bottom)
    counted = columns.count(labels, width, first, end)
    for n in 0..label_count {
      invariant every m in 0..label_count {
        totals[m]
          == in_rectangle(labels, width, Label.all[m], 0, width, 0, if m < n { end } else { first })
      }

      proof columns.sum_extends(labels, width, Label.all[n], counted[n], 0, width, 0, first, end)
      totals[n] += total_of(counted[n])
    }

    for i, edit tile in row {
      invariant every other, counts in row {
        counts.are_of(labels, width, side, other, top, if other < i { end } else { first })
      }

      (left, right) = (i * side, min((i + 1) * side, width))
      prove every n in 0..label_count {
        in_rectangle(labels, width, Label.all[n], left, right, top, end)
          == in_rectangle(labels, width, Label.all[n], left, right, top, first)
            + counted[n][left..right].sum()
      } by {
        columns.sum_extends(labels, width, Label.all[n], counted[n], left, right, top, first, end)
      }

      tile.parchment += total_of(counted[Int(Label.parchment)][left..right])
      tile.old_ink += total_of(counted[Int(Label.old_ink)][left..right])
      tile.uncertain += total_of(counted[Int(Label.uncertain)][left..right])
    }

    first = end
  }

  row
}

// These tiles have all of the part's, from the row of pixels `top` down.
pub spec fn Tiles.includes(self, part: Tiles, top: Size) -> Bool {
  first = top / @side
  part.width == @width
    and part.side == @side
    and top % @side == 0
    and top + part.height <= @height
    and every j, row in part.rows { @rows.get(first + j) == row }
}

pub fn Tiles.append(edit self, take below: Tiles) {
  require below.width == @width, below.side == @side, @height % @side == 0

  claim @width == old @width and @side == old @side and @height == old @height + below.height
  claim @rows == old @rows + below.rows
  claim @includes(below, old @height)
  claim every n in 0..label_count { @totals[n] == (old @totals)[n] + below.totals[n] }

  @height += below.height
  for i, total in below.totals { @totals[i] += total }
  @rows.append(take below.rows)
}

// For each pixel along a row, whether its tile is doubtful.
pub fn Tiles.doubts_along(self, y: Size) -> List<Bool> {
  claim result.size == @width
  claim every x in 0..@width { result[x] == @doubts(x / @side, y / @side) }

  var doubts = List.filled(@width, false)
  for tile in @rows[y / @side] { doubts.chunk_up_to(tile.column, @side).fill(true) }
  doubts
}

// The rectangle around an area, which stops before `right` and `bottom`, and its tiles' counts.
pub data Area { left: Int, top: Int, right: Int, bottom: Int, counts: Counts }

pub spec fn Area.has(self, x: Int, y: Int) -> Bool { @left <= x < @right and @top <= y < @bottom }

// Whether all of the tile in column `i` of row `j` is inside the area's rectangle.
spec fn Tiles.is_inside(self, i: Int, j: Int, area: Area) -> Bool {
  area.left <= i * @side
    and area.top <= j * @side
    and min((i + 1) * @side, @width) <= area.right
    and min((j + 1) * @side, @height) <= area.bottom
}

// The areas in reading order, by their first tiles.
pub fn Tiles.areas(self) -> List<Area> {
  // Every pixel of a doubtful tile is in a listed area.
  claim every y in 0..@height {
    every x in 0..@width {
      if @doubts(x / @side, y / @side) {
        any area in result { area.has(x, y) }
      }
    }
  }

  // The areas' counts of uncertain pixels add up to the doubtful tiles'.
  claim result.sum(area => area.counts.uncertain)
    == @rows.sum(row => row.sum(tile => tile.counts.uncertain))

  var is_waiting = @rows.map(tiles => List.filled(tiles.size, true)), found = List<Area>()
  for j, tiles in @rows {
    // A tile stops waiting only as it's taken into an area, and in the end none is waiting.
    invariant @is_listed_or_waiting(found, is_waiting)
    invariant every above in 0..j {
      every flag in is_waiting[above] { not flag }
    }

    invariant found.sum(area => area.counts.uncertain) + waiting_pixels(@rows, is_waiting)
      == @rows.sum(row => row.sum(tile => tile.counts.uncertain))

    for at in 0..tiles.size {
      invariant @is_listed_or_waiting(found, is_waiting)
      invariant every before in 0..at { not is_waiting[j][before] }
      invariant found.sum(area => area.counts.uncertain) + waiting_pixels(@rows, is_waiting)
        == @rows.sum(row => row.sum(tile => tile.counts.uncertain))

      if is_waiting[j][at] { found.push(@gather(at, j, edit is_waiting)) }
    }
  }

  proof none_is_waiting(@rows, is_waiting)
  prove every y in 0..@height {
    every x in 0..@width {
      if @doubts(x / @side, y / @side) {
        any area in found { area.has(x, y) }
      }
    }
  } by {
    pixel_is_listed(self, found, is_waiting, x, y)
  }

  found
}

// A square of a strip that's at least half uncertain, hidden pixels aside, is in the page's list.
// `x` and `y` are any of its pixels, and the strip begins at the page's row `top`.
pub proof fn thick_doubt_is_listed(
  page: Tiles,
  strip: Tiles,
  labels: [Label],
  top: Size,
  x: Size,
  y: Size,
) {
  require strip.are_of(labels), page.includes(strip, top), x < strip.width, y < strip.height

  spec grid = strip.grid(labels)
  spec i = x / strip.side
  spec j = y / strip.side
  spec sure = grid.count(:parchment, i, j) + grid.count(:old_ink, i, j)
  claim if page.areas() returns listed and grid.count(:uncertain, i, j) >= max(sure, 1) {
    any area in listed { area.has(x, top + y) }
  }

  prove (top + y) / page.side == top / page.side + j
  prove page.doubts(i, (top + y) / page.side) == grid.is_doubtful(i, j)
}

// Takes a waiting tile, and every other that's joined to it.
fn Tiles.gather(self, first_at: Int, first_j: Int, edit is_waiting: [List<Bool>]) -> Area {
  proved require has_same_shape(@rows, is_waiting)
  proved require is_waiting.get(first_j)?.get(first_at) == true

  claim @has_gathered(result, old is_waiting, is_waiting) and not is_waiting[first_j][first_at]
  claim result.counts.uncertain
    == waiting_pixels(@rows, old is_waiting) - waiting_pixels(@rows, is_waiting)

  spec at_first = is_waiting
  first = @rows[first_j][first_at]
  var area = @area_of(first, first_j), pending: List<(Int, Int)> = [(first.column, first_j)]
  is_waiting[first_j][first_at] = false
  proof one_stops_waiting(@rows, at_first, is_waiting, first_at, first_j)
  while pending.pop() is some((from_i, from_j)) {
    invariant @has_gathered(area, at_first, is_waiting) and not is_waiting[first_j][first_at]

    for (i, j) in [
      (from_i - 1, from_j),
      (from_i + 1, from_j),
      (from_i, from_j - 1),
      (from_i, from_j + 1),
    ] {
      invariant @has_gathered(area, at_first, is_waiting) and not is_waiting[first_j][first_at]

      // The area has counted just the pixels that are no longer waiting.
      invariant area.counts.uncertain
        == waiting_pixels(@rows, at_first) - waiting_pixels(@rows, is_waiting)

      if @find(i, j) is some(at) and is_waiting[j][at] {
        spec before = is_waiting
        is_waiting[j][at] = false
        proof one_stops_waiting(@rows, before, is_waiting, at, j)
        pending.push((i, j))
        area.join(@area_of(@rows[j][at], j))
      }
    }
  }

  area
}

// Where the tile in column `i` is among the doubtful ones of row `j`.
fn Tiles.find(self, i: Int, j: Int) -> Int? {
  tiles = try @rows.get(j)
  at = tiles.partition_point(tile => tile.column < i)
  if tiles.get(at)?.column == i { at } else { none }
}

fn Tiles.area_of(self, tile: Doubtful, j: Int) -> Area {
  Area {
    left: tile.column * @side,
    top: j * @side,
    right: min((tile.column + 1) * @side, @width),
    bottom: min((j + 1) * @side, @height),
    counts: tile.counts,
  }
}

fn Area.join(edit self, other: Area) {
  @left = min(@left, other.left)
  @top = min(@top, other.top)
  @right = max(@right, other.right)
  @bottom = max(@bottom, other.bottom)
  @counts.parchment += other.counts.parchment
  @counts.old_ink += other.counts.old_ink
  @counts.uncertain += other.counts.uncertain
}

pub fn to_csv(found: [Area]) -> Text {
  var csv = "x,y,width,height,uncertain_pixels,visible_pixels\n"
  for Area { left, top, right, bottom, counts } in found {
    csv.add("{left},{top},{right - left},{bottom - top},{counts.uncertain},{counts.visible()}\n")
  }

  csv
}
