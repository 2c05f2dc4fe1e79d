// Turns the lab's rectangles into corrected pixels, a batch at a time.
import ./lighting { Correction }
import ./matrix { Vectors }
import ./page { Point }
import ./samples { Kind, Problem, Sample }
import ./tiff { Extent }

// Some marked pixels, and the kind of each.
pub data Marks { points: List<Point>, kinds: List<Kind> } where kinds.size == points.size

// Returns the shares of each kind's pixels, less those under glare. They're the plain version's to
// the bit, with the bands side by side in vectors.
pub simd fn Marks.correct(self, correction: Correction, levels: [u16]) -> List<Vectors> {
  (bands, glare_levels) = (correction.gains.size, correction.glare.levels)

  // Lists of one size reuse each other's memory.
  var found = Kind.all.map(_ => Vectors(bands, @points.size.round_up(512)))
  var shares = List.filled(bands, 0.0)
  var by_power = List.filled(lighting.max_degree + 1, shares)
  for at, point in @points {
    if at == 0 or point.y != @points[at - 1].y {
      v = lighting.position(point.y, correction.extent.height)
      for band, gain in correction.gains {
        for power, coefficient in gain.along(v).coefficients { by_power[power][band] = coefficient }
      }
    }

    u = lighting.position(point.x, correction.extent.width)
    pixel = levels.chunk(at, bands)
    (c0, c1, c2, c3, c4) = (by_power[0], by_power[1], by_power[2], by_power[3], by_power[4])
    var glaring = 0
    for i in 0..bands {
      shares[i] = F64(pixel[i]) * ((((c4[i] * u + c3[i]) * u + c2[i]) * u + c1[i]) * u + c0[i])
      glaring += Int((pixel[i] >= glare_levels[i]) | (shares[i] > correction.glare.ratio))
    }

    if glaring == 0 { found[Int(@kinds[at])].push(band => shares[band]) }
  }

  found
}

// Visits the columns that each row has of each kind, from left to right.
pub fn Marks.each_row<E>(self, visit: fn(Size, Kind, [Size]) fails E) {
  var first = 0
  for points in @points.chunks_by(point => point.y) {
    var columns = Kind.all.map(_ => List<Size>())
    for i, point in points { columns[Int(@kinds[first + i])].push(point.x) }
    for kind in Kind.all { visit(points[0].y, kind, columns[Int(kind)].sorted()) }
    first += points.size
  }
}

// Goes down the page, through the marked pixels. One that's in several rectangles appears once.
pub type Marker {
  samples: List<Sample>,
  y: Size,
  bottom: Size,
  waiting: List<Int>,   // The places of the samples that begin further down, the next one last.
  crossing: List<Int>,  // The places of those that the current row crosses, in the lab's order.
  row: List<Kind?>,     // The marks that the current row has so far, by column.
}

pub fn Marker.new(take samples: List<Sample>, page: Extent) -> Marker {
  var waiting = List.filled_by(samples.size, at => at)
  waiting.sort_by_int(at => -samples[at].y)
  row = List<Kind?>.filled(page.width, none)
  Marker { samples, y: 0, bottom: page.height, waiting, crossing: [], row }
}

// A mask may have become a million rectangles, so a row looks only at those that it crosses.
fn Marker.find_crossing(edit self) {
  @crossing.retain(at => @y < @samples[at].y + @samples[at].height)
  while @waiting.last() is some(at) and @samples[at].y == @y {
    @crossing.push(at)
    _ = @waiting.pop()
  }

  @crossing.sort()
}

// Returns the marks of whole rows, and stops once it has `enough`, or they span `max_rows`.
pub fn Marker.next(edit self, enough: Size, max_rows: Size = Size.largest()) -> Marks? {
  var points = List<Point>(), kinds = List<Kind>()
  while @y < @bottom and points.size < enough {
    if points.first() is some(top) and @y - top.y >= max_rows { break }
    first = points.size
    @find_crossing()
    for at in @crossing {
      sample = @samples[at]
      for x in sample.x..sample.x + sample.width {
        match @row[x] {
          some(kind) => if kind != sample.kind { fail Problem.two_kinds(x, @y) }
          none => {
            @row[x] = sample.kind
            points.push(Point { x, y: @y })
            kinds.push(sample.kind)
          }
        }
      }
    }

    for point in points[first..] { @row[point.x] = none }
    @y += 1
  }

  if points.is_empty() { none } else { Marks { points, kinds } }
}
