// A line in which each pixel that isn't clear is under glare.
pub fn line_of(y: Size, levels: [List<u16>], is_clear: [Bool]) -> Line {
  zeros = List<F32>.filled(is_clear.size, 0.0)
  glare = is_clear.map(clear => F32(if clear { 0.0 } else { 2.0 }))
  var alone = Reading(0), bytes = List<u8>()
  scores = RowScores { old_ink: zeros, new_ink: zeros, misfit: zeros, glare }
  alone.add_row(scores, is_clear.size, Margins { old_ink: 0.2, new_ink: 0.2 })
  for band in levels { bytes.put_le16s(band, level => level) }
  bytes.grow_by(2 * page.overrun, 0)
  Line(y, alone, copy is_clear, levels.size, bytes)
}

test "a line keeps the levels of just its clear pixels" {
  line = line_of(0, [[1, 600, 3], [4, 500, 6]], [true, false, true])
  expect List.filled_by(6, at => line.levels().level(at / 3, at % 3)) == [1, 0, 3, 4, 0, 6]
}

test "a window holds the rows in reach that are on the page, and judges none twice" (
  radius: Radius,
  last_y: u8,
  steps: List<u8>,
) {
  var rows = Window(radius, Extent { width: 1, height: Int(last_y) + 1 })
  var y = 0, judged = Set<Int>()
  for step in steps {
    y = min(y + Int(step) % 24, last_y)
    rows.move_to(y, next => {
      expect not judged.has(next)
      judged.add(next)
      line_of(next, [[1]], [true])
    })

    wanted = List.filled_by(Int(last_y) + 1, n => n).filter(n => (n - y).abs() <= radius)
    expect rows.lines.map(line => Int(line.y)) == wanted and rows.middle().y == y
  }
}
