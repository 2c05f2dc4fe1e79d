// Turns the lab's rectangles into pixels, a batch at a time.
import ./page { Point }
import ./samples { Kind, Problem, Sample }
import ./tiff { Extent }

// Some marked pixels, and the kind of each.
pub data Marks { points: List<Point>, kinds: List<Kind> } where kinds.size == points.size

// Goes down the page, through the marked pixels. One that's in several rectangles appears once.
pub type Marker {
  samples: List<Sample>,
  y: Size,
  bottom: Size,
  row: List<Kind?>,  // The marks that the current row has so far, by column.
}

pub fn Marker.new(take samples: List<Sample>, page: Extent) -> Marker {
  Marker { samples, y: 0, bottom: page.height, row: List.filled(page.width, none) }
}

// Returns the marks of whole rows, and stops once it has `enough`.
pub fn Marker.next(edit self, enough: Size) -> Marks? {
  var points = List<Point>(), kinds = List<Kind>()
  while @y < @bottom and points.size < enough {
    first = points.size
    for sample in @samples {
      if not (sample.y <= @y < sample.y + sample.height) { continue }
      for x in sample.x..sample.x + sample.width {
        match @row[x] {
          some(kind) => if kind != sample.kind { fail Problem.two_kinds(x, @y) }
          none => {
            @row[x] = sample.kind
            points.push(Point { x, y: @y })
            kinds.push(sample.kind)
          }
        }
      }
    }

    for point in points[first..] { @row[point.x] = none }
    @y += 1
  }

  if points.is_empty() { none } else { Marks { points, kinds } }
}
