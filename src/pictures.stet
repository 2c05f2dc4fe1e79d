// The pictures that transcribers get. Each has one byte for a pixel, which picks from a palette.
import ./labels { Label }
import ./reading { Shade, darkest }
import ./tiff { Color, Palette }

pub table Picture | file_name: Str {
  enhanced        | "enhanced.tif"
  review          | "review.tif"
  labels          | "labels.tif"
}

// The palette's entry for a pixel. `is_doubtful` says whether it's in a doubtful tile.
pub spec fn Picture.pixel(self, label: Label, shade: Shade, is_doubtful: Bool) -> Int {
  match self {
    :enhanced => on_enhanced_page(label, shade)
    :review => on_review_page(label, shade, is_doubtful)
    :labels => Int(label)
  }
}

// No picture shows anything that was measured at a hidden pixel, or draws one like a visible pixel.
pub proof fn hidden_stays_hidden(picture: Picture, label: Label, shade: Shade, is_doubtful: Bool) {
  require label.is_hidden

  spec drawn = picture.pixel(label, shade, is_doubtful)
  claim drawn == picture.pixel(label, 0, false)
  claim every other: Label {
    every other_shade: Shade {
      if other != label {
        drawn != picture.pixel(other, other_shade, false)
          and drawn != picture.pixel(other, other_shade, true)
      }
    }
  }
}

pub fn Picture.palette(self) -> Palette {
  match self {
    :enhanced => enhanced_palette()
    :review => review_palette()
    :labels => labels_palette()
  }
}

// These colors stay distinct for readers with the common kinds of color blindness.
const new_ink_color = Color { red: 134, green: 182, blue: 222 }
const glare_color = Color { red: 204, green: 140, blue: 180 }
const uncertain_color = Color { red: 240, green: 150, blue: 0 }

// No measurement is ever drawn with these two entries of a palette.
const new_ink_marker = 254
const glare_marker = 255

// Covers a hidden pixel with its marker. Every picture of the old text passes through this.
inline fn marked(label: Label, visible: u8) -> u8 {
  proved require visible <= darkest

  claim (result == new_ink_marker) == (label == :hidden_by_new_ink)
  claim (result == glare_marker) == (label == :hidden_by_glare)
  claim if not label.is_hidden { result == visible }

  if label == :hidden_by_new_ink {
    new_ink_marker
  } else if label == :hidden_by_glare {
    glare_marker
  } else {
    visible
  }
}

fn palette_of(color_of: fn(Int) -> Color) -> Palette {
  var palette = [gray(0); 256]
  for index, edit color in palette { color = color_of(index) }
  palette
}

fn with_markers(color_of: fn(Int) -> Color) -> Palette {
  palette_of(index => match index {
    pictures.new_ink_marker => new_ink_color
    pictures.glare_marker => glare_color
    else => color_of(index)
  })
}

fn gray(shade: Int) -> Color {
  level = u8(255 - shade * 255 / darkest)
  Color { red: level, green: level, blue: level }
}

fn enhanced_palette() -> Palette { with_markers(gray) }

// A hidden pixel shows only its marker, and any other shows its own shade.
spec fn on_enhanced_page(label: Label, shade: Shade) -> Int {
  match label {
    :hidden_by_new_ink => new_ink_marker
    :hidden_by_glare => glare_marker
    :parchment | :old_ink | :uncertain => shade
  }
}

pub simd fn enhanced_row(labels: [Label], shades: [Shade], edit row: [u8]) {
  require shades.size == labels.size, row.size == labels.size

  claim every x in 0..row.size { row[x] == on_enhanced_page(labels[x], shades[x]) }

  for x in 0..row.size { row[x] = marked(labels[x], shades[x]) }
}

// The review page has three runs of shades in its palette: plain, in a doubtful tile, and
// uncertain.
const review_shades = 84
const doubt_color = Color { red: 255, green: 240, blue: 170 }

fn review_palette() -> Palette {
  with_markers(index => {
    plain = gray(index % review_shades * darkest / (review_shades - 1))
    match index / review_shades {
      0 => plain
      1 => tinted(doubt_color, plain.red)
      else => tinted(uncertain_color, plain.red / 2 + 128)  // Even the darkest stays orange.
    }
  })
}

fn tinted(color: Color, level: u8) -> Color {
  Color { red: dim(color.red, level), green: dim(color.green, level), blue: dim(color.blue, level) }
}

fn dim(part: u8, level: u8) -> u8 { u8(Int(part) * level / 255) }

// A hidden pixel shows only its marker. Any other shows its own shade, in the run that suits it.
spec fn on_review_page(label: Label, shade: Shade, is_doubtful: Bool) -> Int {
  coarse = Int(shade) * review_shades / 256
  match label {
    :hidden_by_new_ink => new_ink_marker
    :hidden_by_glare => glare_marker
    :uncertain => 2 * review_shades + coarse
    :parchment | :old_ink => if is_doubtful { review_shades + coarse } else { coarse }
  }
}

// `doubts` says of each pixel whether it's in a doubtful tile.
pub simd fn review_row(labels: [Label], shades: [Shade], doubts: [Bool], edit row: [u8]) {
  require shades.size == labels.size, doubts.size == labels.size, row.size == labels.size

  claim every x in 0..row.size { row[x] == on_review_page(labels[x], shades[x], doubts[x]) }

  for x in 0..row.size { row[x] = review_index(labels[x], shades[x], doubts[x]) }
}

inline fn review_index(label: Label, shade: Shade, is_doubtful: Bool) -> u8 {
  claim (result == new_ink_marker) == (label == :hidden_by_new_ink)
  claim (result == glare_marker) == (label == :hidden_by_glare)
  claim (result / review_shades == 2) == (label == :uncertain)

  start: u8 = if label == :uncertain {
    2 * review_shades
  } else if is_doubtful {
    review_shades
  } else {
    0
  }

  marked(label, start + u8(u16(shade) * review_shades / 256))
}

fn labels_palette() -> Palette {
  palette_of(index => match Label.all.get(index) {
    some(:parchment) => gray(0)
    some(:old_ink) | none => gray(darkest)
    some(:uncertain) => uncertain_color
    some(:hidden_by_new_ink) => new_ink_color
    some(:hidden_by_glare) => glare_color
  })
}

pub simd fn labels_row(labels: [Label], edit row: [u8]) {
  require row.size == labels.size

  claim every x in 0..row.size { row[x] == Int(labels[x]) }

  for x in 0..row.size { row[x] = u8(Int(labels[x])) }
}
