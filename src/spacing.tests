test "a sample has one place from each equal part, or else every place" (seed: u8) {
  (count, part) = (128, each(1, 2, 7, 48))
  expect spread(7, count * part, count, seed).map(at => (at - 7) / part)
    == List.filled_by(count, i => i)
  expect spread(7, 3, count, seed) == [7, 8, 9]
}
