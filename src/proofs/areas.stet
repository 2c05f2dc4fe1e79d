part of areas

// There's a flag for each doubtful tile, which says whether it's still waiting for its area.
spec fn has_same_shape(rows: [List<Doubtful>], is_waiting: [List<Bool>]) -> Bool {
  is_waiting.size == rows.size and every j in 0..rows.size { is_waiting[j].size == rows[j].size }
}

spec fn Tiles.is_listed_or_waiting(self, found: [Area], is_waiting: [List<Bool>]) -> Bool {
  has_same_shape(@rows, is_waiting) and every j in 0..@rows.size {
    every at in 0..@rows[j].size {
      is_waiting[j][at] or any area in found { @is_inside(@rows[j][at].column, j, area) }
    }
  }
}

// The only flags that changed are those of tiles that are inside the area, and no longer wait.
spec fn Tiles.has_gathered(self, area: Area, before: [List<Bool>], after: [List<Bool>]) -> Bool {
  has_same_shape(@rows, before) and has_same_shape(@rows, after) and every j in 0..@rows.size {
    every at in 0..@rows[j].size {
      after[j][at] == before[j][at]
        or (not after[j][at] and @is_inside(@rows[j][at].column, j, area))
    }
  }
}

// The uncertain pixels of the tiles that are waiting.
spec fn waiting_pixels(rows: [List<Doubtful>], is_waiting: [List<Bool>]) -> Int {
  opaque

  decreases rows.size

  if rows.is_empty() or is_waiting.is_empty() { return 0 }
  waiting_in_row(rows[0], is_waiting[0]) + waiting_pixels(rows[1..], is_waiting[1..])
}

spec fn waiting_in_row(row: [Doubtful], flags: [Bool]) -> Int {
  decreases row.size
  claim if flags.size == row.size and flags.all(flag => flag) {
    result == row.sum(tile => tile.counts.uncertain)
  }

  claim if flags.all(flag => not flag) { result == 0 }

  if row.is_empty() or flags.is_empty() { return 0 }
  waiting_in_row(row[1..], flags[1..]) + if flags[0] { Int(row[0].counts.uncertain) } else { 0 }
}

proof fn none_is_waiting(rows: [List<Doubtful>], is_waiting: [List<Bool>]) {
  require every flags in is_waiting { flags.all(flag => not flag) }
  decreases rows.size

  claim waiting_pixels(rows, is_waiting) == 0

  if rows.size > 0 and is_waiting.size > 0 { none_is_waiting(rows[1..], is_waiting[1..]) }
}

proof fn one_stops_waiting(
  rows: [List<Doubtful>],
  before: [List<Bool>],
  after: [List<Bool>],
  at: Int,
  j: Int,
) {
  require has_same_shape(rows, before), 0 <= j < rows.size, 0 <= at < rows[j].size, before[j][at]
  require after == before.with_item_at(j, before[j].with_item_at(at, false))
  decreases j

  claim waiting_pixels(rows, after) == waiting_pixels(rows, before) - rows[j][at].counts.uncertain

  if j > 0 {
    one_stops_waiting(rows[1..], before[1..], after[1..], at, j - 1)
  } else {
    one_stops_in_row(rows[0], before[0], after[0], at)
  }
}

proof fn one_stops_in_row(row: [Doubtful], before: [Bool], after: [Bool], at: Int) {
  require before.size == row.size,
    0 <= at < row.size,
    before[at],
    after == before.with_item_at(at, false)
  decreases at

  claim waiting_in_row(row, after) == waiting_in_row(row, before) - row[at].counts.uncertain

  if at > 0 { one_stops_in_row(row[1..], before[1..], after[1..], at - 1) }
}

proof fn pixel_is_listed(tiles: Tiles, found: [Area], is_waiting: [List<Bool>], x: Int, y: Int) {
  require tiles.is_listed_or_waiting(found, is_waiting)
  require every flags in is_waiting { flags.all(flag => not flag) }
  require 0 <= x < tiles.width, 0 <= y < tiles.height

  claim if tiles.doubts(x / tiles.side, y / tiles.side) {
    any area in found { area.has(x, y) }
  }
}
