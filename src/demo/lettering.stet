// Lines of pen-drawn capitals, for the made-up page.

const letter_width = 26
const line_height = 44

// Each word is one pen stroke through points on a grid, with two digits for each: x from 0 to 4,
// and y from 0 to 6.
table strokes(letter: u8) -> Str {
  'A'  => "062046 1434"
  'C'  => "4130100105163645"
  'D'  => "00204244260600"
  'E'  => "40000646 0333"
  'G'  => "41301001051636454323"
  'H'  => "0006 4046 0343"
  'I'  => "2026 1030 1636"
  'L'  => "000646"
  'M'  => "0600234046"
  'N'  => "06004640"
  'O'  => "103041453616050110"
  'P'  => "06003041423303"
  'R'  => "06003041423303 2346"
  'S'  => "413010010213334445361605"
  'T'  => "0040 2026"
  'V'  => "002640"
  'W'  => "0016233640"
  'Y'  => "002340 2326"
  else => ""
}

// A text that repeats without end. It holds how much ink covers each pixel of each letter's cell.
pub type Lettering { cells: List<List<F32>> } where cells.size > 0

pub fn Lettering.new(text: Str, pen_radius: F32) -> Lettering {
  require text.size > 0

  Lettering { cells: text.bytes.map(letter => draw(letter, pen_radius)) }
}

// How much of a pixel the ink covers, from 0 to 1.
pub fn Lettering.coverage(self, along: Size, down: Size) -> F32 {
  letter = along / letter_width + down / line_height * 23
  @cells[letter % @cells.size][down % line_height * letter_width + along % letter_width]
}

fn draw(letter: u8, pen_radius: F32) -> List<F32> {
  var cell = List<F32>.filled(letter_width * line_height, 0.0)
  for stroke in strokes(letter).words() {
    points = stroke.bytes.chunks(2).map(digits => Point {
      x: 5.0 + 4.0 * F32(digits[0] - '0'),
      y: 10.0 + 4.0 * F32(digits[1] - '0'),
    })

    for i in 1..points.size { draw_line(edit cell, points[i - 1], points[i], pen_radius) }
  }

  cell
}

data Point { x: F32, y: F32 }

fn draw_line(edit cell: [F32], from: Point, to: Point, pen_radius: F32) {
  (dx, dy) = (to.x - from.x, to.y - from.y)
  for at, edit coverage in cell {
    (x, y) = (F32(at % letter_width) - from.x, F32(at / letter_width) - from.y)
    along = ((x * dx + y * dy) / (dx * dx + dy * dy)).clamp(0.0, 1.0)
    (off_x, off_y) = (x - along * dx, y - along * dy)
    distance = (off_x * off_x + off_y * off_y).sqrt()
    coverage = max(coverage, (pen_radius + 0.5 - distance).clamp(0.0, 1.0))
  }
}

test "a stroke is solid in the middle, and soft at its edge" {
  stem = Lettering.new("I", 2.0)
  expect List.filled_by(7, i => stem.coverage(10 + i, 22)) == [0.0, 0.5, 1.0, 1.0, 1.0, 0.5, 0.0]
}
