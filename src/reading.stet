// What was found in a strip of a page: a label and a shade for each pixel, row by row.
import ./fast { RowScores }
import ./labels { Label, Margin, Margins, label_at, label_of, pooled_label, position_of }

// A shade runs from 0 for clean parchment to `darkest` for strong old ink.
pub const darkest = 253

pub type Shade = u8 where it <= darkest

pub type Reading { pub readonly labels: List<Label>, pub readonly shades: List<Shade> }
  claim @shades.size == @labels.size

// An empty one, with room for this many pixels.
pub fn Reading.new(room: Size) -> Reading {
  claim result.labels.is_empty()

  var empty = Reading { labels: [], shades: [] }
  empty.labels.reserve(room)
  empty.shades.reserve(room)
  empty
}

// Adds the first `width` of a row's pixels.
pub simd fn Reading.add_row(edit self, scores: RowScores, width: Size, margins: Margins) {
  require width <= scores.old_ink.size, width <= scores.new_ink.size
  require width <= scores.misfit.size, width <= scores.glare.size

  // Each pixel gets one label, from its own scores, and earlier rows keep theirs.
  claim @labels.size == (old @labels).size + width
  claim @labels[..(old @labels).size] == old @labels
  claim every x in 0..width {
    @labels[(old @labels).size + x] == label_of(scores.at(x), margins)
  }

  // The same goes for its shade, so nothing of a hidden neighbor can show in it.
  claim @shades[..(old @shades).size] == old @shades
  claim every x in 0..width {
    @shades[(old @shades).size + x] == shade_of(scores.old_ink[x])
  }

  positions = positions_of(scores, width, margins)
  for x in 0..width { @labels.push(label_at(positions[x])) }
  for x in 0..width { @shades.push(shade_of(scores.old_ink[x])) }
}

// Adds a row that was read as `alone` without pooling. `old_ink` has its pooled scores.
pub simd fn Reading.add_pooled_row(
  edit self,
  alone: Reading,
  is_pooled: [Bool],
  old_ink: [F32],
  margin: Margin,
) {
  require is_pooled.size == alone.labels.size, old_ink.size == alone.labels.size
  proved require every x, label in alone.labels { not (label.is_hidden and is_pooled[x]) }

  spec start = (old @labels).size
  claim @labels.size == start + alone.labels.size
  claim @labels[..start] == old @labels and @shades[..start] == old @shades

  // A pooled pixel goes by its pooled score, and any other keeps its label and its shade.
  claim every x, label in alone.labels {
    @labels[start + x] == if is_pooled[x] { pooled_label(label, old_ink[x], margin) } else { label }
  }

  claim every x, shade in alone.shades {
    @shades[start + x] == if is_pooled[x] { shade_of(old_ink[x]) } else { shade }
  }

  for x, label in alone.labels {
    pooled = pooled_label(label, old_ink[x], margin)
    @labels.push(if is_pooled[x] { pooled } else { label })
  }

  for x, shade in alone.shades {
    pooled = shade_of(old_ink[x])
    @shades.push(if is_pooled[x] { pooled } else { shade })
  }
}

pub fn Reading.append(edit self, below: Reading) {
  claim @labels == old @labels + below.labels
  claim @shades == old @shades + below.shades

  @labels.extend(below.labels)
  @shades.extend(below.shades)
}

// A block of this many bytes is an AVX-512 vector.
const lanes = 64

inline fn positions_of(scores: RowScores, width: Size, margins: Margins) -> List<u8> {
  require width <= scores.old_ink.size, width <= scores.new_ink.size
  require width <= scores.misfit.size, width <= scores.glare.size

  claim result.size == width
  claim every x in 0..width { result[x] == position_of(scores.at(x), margins) }

  var positions = List<u8>.filled(width, 0), at = 0
  while at + lanes <= width {
    var block = [u8(0); lanes]
    for k in 0..lanes { block[k] = position_of(scores.at(at + k), margins) }
    for k in 0..lanes { positions[at + k] = block[k] }
    at += lanes
  }

  for x in at..width { positions[x] = position_of(scores.at(x), margins) }
  positions
}

// Scores from -0.25 to 1.25 fill the range, so that the parchment's grain isn't cut off.
inline fn shade_of(old_ink: F32) -> Shade {
  // What's surely parchment is drawn lighter than anything that's surely old ink.
  claim if old_ink <= 0.4 { result <= 110 }
  claim if old_ink >= 0.6 { result >= 143 }

  u8(((old_ink + 0.25) * (F32(darkest) / 1.5) + 0.5).to_int_clamped(0, darkest))
}
