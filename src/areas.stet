// Finds the areas that transcribers should treat as uncertain.
//
// The page is cut into square tiles. A tile is doubtful if enough of what can be seen in it is
// uncertain, and doubtful tiles that share a side make up one area.
import parallel
import ./labels { Label }
import ./tiff { Extent, Length }

// The pixels that aren't hidden.
pub data Counts { parchment: Size = 0, old_ink: Size = 0, uncertain: Size = 0 }

pub fn Counts.visible(self) -> Int { @parchment + @old_ink + @uncertain }

// Noise leaves a few uncertain pixels anywhere, and even a clear stroke has some along its edge.
// So there must be more than a sprinkling, and at least as many as there are of sure old ink.
pub fn Counts.is_doubtful(self) -> Bool {
  // An area that's half uncertain is never missed, and one that's wholly sure is never marked.
  claim if @uncertain > 0 and @uncertain >= @parchment + @old_ink { result }
  claim if @uncertain == 0 { not result }

  @uncertain > 0 and @uncertain >= @old_ink and 16 * @uncertain >= @visible()
}

pub type Tiles { extent: Extent, pub readonly side: Length, rows: List<List<Counts>> }

pub fn Tiles.of(labels: [Label], extent: Extent, side: Length) -> Tiles {
  require labels.size == extent.width * extent.height

  rows = parallel.filled_by(extent.height.ceil_div(side), j => {
    var tiles = List.filled(extent.width.ceil_div(side), Counts {})
    for y in j * side..min((j + 1) * side, extent.height) {
      count_row(labels.chunk(y, extent.width), side, edit tiles)
    }

    tiles
  })

  Tiles { extent, side, rows }
}

simd fn count_row(labels: [Label], side: Length, edit tiles: [Counts]) {
  for i, edit tile in tiles {
    part = labels.chunk_up_to(i, side)
    tile.parchment += part.count(label => label == :parchment)
    tile.old_ink += part.count(label => label == :old_ink)
    tile.uncertain += part.count(label => label == :uncertain)
  }
}

// For each tile along a row of pixels, whether it's doubtful.
pub fn Tiles.doubts_along(self, y: Size) -> List<Bool> {
  @rows[y / @side].map(tile => tile.is_doubtful())
}

// The rectangle around an area, which stops before `right` and `bottom`, and its tiles' counts.
pub data Area { left: Int, top: Int, right: Int, bottom: Int, counts: Counts }

// The areas in reading order, by their first tiles.
pub fn Tiles.areas(self) -> List<Area> {
  var is_waiting = @rows.map(tiles => tiles.map(tile => tile.is_doubtful())), found = List<Area>()
  for j, tiles in @rows {
    for i in 0..tiles.size {
      if is_waiting[j][i] { found.push(@gather(i, j, edit is_waiting)) }
    }
  }

  found
}

// Takes a waiting tile, and every other that's joined to it.
fn Tiles.gather(self, first_i: Int, first_j: Int, edit is_waiting: [List<Bool>]) -> Area {
  var area = @area_of(first_i, first_j), pending: List<(Int, Int)> = [(first_i, first_j)]
  is_waiting[first_j][first_i] = false
  while pending.pop() is some((from_i, from_j)) {
    for (i, j) in [
      (from_i - 1, from_j),
      (from_i + 1, from_j),
      (from_i, from_j - 1),
      (from_i, from_j + 1),
    ] {
      if 0 <= j < is_waiting.size and 0 <= i < is_waiting[j].size and is_waiting[j][i] {
        is_waiting[j][i] = false
        pending.push((i, j))
        area.join(@area_of(i, j))
      }
    }
  }

  area
}

fn Tiles.area_of(self, i: Int, j: Int) -> Area {
  Area {
    left: i * @side,
    top: j * @side,
    right: min((i + 1) * @side, @extent.width),
    bottom: min((j + 1) * @side, @extent.height),
    counts: @rows[j][i],
  }
}

fn Area.join(edit self, other: Area) {
  @left = min(@left, other.left)
  @top = min(@top, other.top)
  @right = max(@right, other.right)
  @bottom = max(@bottom, other.bottom)
  @counts.parchment += other.counts.parchment
  @counts.old_ink += other.counts.old_ink
  @counts.uncertain += other.counts.uncertain
}

pub fn to_csv(found: [Area]) -> Text {
  var csv = "x,y,width,height,uncertain_pixels,visible_pixels\n"
  for Area { left, top, right, bottom, counts } in found {
    csv.add("{left},{top},{right - left},{bottom - top},{counts.uncertain},{counts.visible()}\n")
  }

  csv
}
