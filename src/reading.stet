// What was found in a strip of a page: a label and a shade for each pixel, row by row.
import ./fast { RowScores }
import ./labels { Label, Margins, label_of }

// A shade runs from 0 for clean parchment to `darkest` for strong old ink.
pub const darkest = 253

pub type Shade = u8 where it <= darkest

pub type Reading { pub readonly labels: List<Label>, pub readonly shades: List<Shade> }
  claim @shades.size == @labels.size

// An empty one, with room for this many pixels.
pub fn Reading.new(room: Size) -> Reading {
  var empty = Reading { labels: [], shades: [] }
  empty.labels.reserve(room)
  empty.shades.reserve(room)
  empty
}

// Adds the first `width` of a row's pixels.
pub simd fn Reading.add_row(edit self, scores: RowScores, width: Size, margins: Margins) {
  require width <= scores.old_ink.size, width <= scores.new_ink.size
  require width <= scores.misfit.size, width <= scores.glare.size

  // Each pixel gets one label, from its own scores, and earlier rows keep theirs.
  claim @labels.size == (old @labels).size + width
  claim @labels[..(old @labels).size] == old @labels
  claim every x in 0..width {
    @labels[(old @labels).size + x] == label_of(scores.at(x), margins)
  }

  for x in 0..width { @labels.push(label_of(scores.at(x), margins)) }
  for x in 0..width { @shades.push(shade_of(scores.old_ink[x])) }
}

// Scores from -0.25 to 1.25 fill the range, so that the parchment's grain isn't cut off.
inline fn shade_of(old_ink: F32) -> Shade {
  u8(((old_ink + 0.25) * (F32(darkest) / 1.5) + 0.5).to_int_clamped(0, darkest))
}
