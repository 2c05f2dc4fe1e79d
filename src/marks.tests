import random
import sim

fn test_page() -> Extent { Extent { width: 10, height: 8 } }

fn all_marks(marked: [Sample], enough: Size) -> List<(Int, Int, Kind)> {
  var marker = Marker(copy marked, test_page()), found = List<(Int, Int, Kind)>()
  while marker.next(enough) is some(marks) {
    for i, point in marks.points { found.push((point.x, point.y, marks.kinds[i])) }
  }

  found
}

test "a pixel counts once, and can't be of two kinds" {
  marked = samples.parse("old_ink 1 1 2 2\nold_ink 2 1 2 1\nparchment 2 2 1 1", test_page())
  expect all_marks(marked[..2], each(1, 99))
    == [(1, 1, :old_ink), (2, 1, :old_ink), (3, 1, :old_ink), (1, 2, :old_ink), (2, 2, :old_ink)]
  expect all_marks(marked, 99) fails Problem.two_kinds(2, 2)
}

// A slow model, which has a Map for each row.
fn model_marks(marked: [Sample]) -> List<(Int, Int, Kind)> {
  var found = List<(Int, Int, Kind)>()
  for y in 0..test_page().height {
    var marks = Map<Int, Kind>()
    for sample in marked {
      if not (sample.y <= y < sample.y + sample.height) { continue }
      for x in sample.x..sample.x + sample.width {
        if marks.get_or_insert(x, sample.kind) != sample.kind { fail Problem.two_kinds(x, y) }
      }
    }

    for x, kind in marks { found.push((x, y, kind)) }
  }

  found
}

test "finds the model's pixels in its order, or its clash" (kinds: [Kind; 4]) {
  marked = kinds.map(kind => {
    (x, y) = (Sim.below(10), Sim.below(8))
    Sample { kind, x, y, width: 1 + Sim.below(10 - x), height: 1 + Sim.below(8 - y) }
  })

  enough = sim.one_of([1, 7, 99])
  wanted = model_marks(marked) catch clash {
    _ = all_marks(marked, enough) catch found {
      expect found == clash
      return
    }

    panic("the clash was missed")
  }

  expect all_marks(marked, enough) == wanted
}

// Work for each pair of rectangles, or for each rectangle and each row or column, runs out of time.
test "many rectangles are quick on a page of any shape, in any order" {
  (width, height) = each((400_000, 1), (1000, 400), (1, 400_000))
  side = each(1, 2)
  (across, down) = (min(side, width), min(side, height))
  var marked = List<Sample>()
  for y in 0..height by down {
    for x in 0..width by across {
      marked.push(Sample { kind: :parchment, x, y, width: across, height: down })
    }
  }

  var rng = random.new(1)
  if each(false, true) { rng.shuffle(edit marked) }
  var marker = Marker(marked, Extent { width, height }), found = 0
  while marker.next(256) is some(marks) { found += marks.points.size }
  expect found == width * height
}

test "a batch spans only so many rows, and gives each row's columns in order" {
  marked = samples.parse("old_ink 5 1 1 3\nparchment 3 1 1 1\nold_ink 0 1 2 1", test_page())
  var marker = Marker(marked, test_page()), found = List<Text>()
  while marker.next(99, max_rows: 2) is some(marks) {
    marks.each_row((y, kind, columns) => {
      if not columns.is_empty() { found.push("{y} {kind.name} {columns}") }
    })

    found.push("end")
  }

  expect found
    == ["1 parchment [3]", "1 old_ink [0, 1, 5]", "2 old_ink [5]", "end", "3 old_ink [5]", "end"]
}
