// Chooses which rows or columns to look at, where looking at all of them would be slow.
import random
import ./tiff { Length }

// At most `count` of the `length` places from `first` on, one from each equal part. Its place in
// its part is drawn from `seed`, since any pattern would keep step with some page's ruled lines.
pub fn spread(first: Size, length: Length, count: Size, seed: Size = 0) -> List<Size> {
  if length <= count { return List.filled_by(length, i => Size(first + i)) }
  var rng = random.new(seed)
  List.filled_by(count, i => {
    (start, end) = (i * length / count, (i + 1) * length / count)
    Size(first + start + rng.below(end - start))
  })
}
