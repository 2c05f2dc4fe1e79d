// Pages of a few photographs, with upright strokes of each ink, that are quick to make.
import server/scenarios { write_file }
import ../drafts { photograph }

pub type Side = Int where 48 <= it <= 130
pub type BandCount = Int where 2 <= it <= 5

pub data Ruled { width: Side, height: Side, bands: BandCount }

pub fn Ruled.level(self, band: Int, x: Int, y: Int) -> Int {
  lamp = 30_000 + 2000 * band - 30 * x - 20 * y
  match x % 8 {
    0 => lamp / 5
    1 => if band == 0 { lamp * 4 / 5 } else { lamp }
    else => lamp
  }
}

pub fn Ruled.save(self, folder: Str, level: fn(Int, Int, Int) -> Int) {
  write_file("{folder}/samples.txt", "new_ink 24 20 1 8\nold_ink 25 20 1 8\nparchment 26 20 1 8\n")
  for band in 0..@bands {
    levels = List.filled_by(@width * @height, at => u16(level(band, at % @width, at / @width)))
    write_file("{folder}/{band}.tif", photograph(@width, levels))
  }
}

// Saves the page unchanged, as `sound`.
pub fn Ruled.save_sound(self) { @save("sound", (band, x, y) => @level(band, x, y)) }

// Aligning the photographs leaves a border in some, and black cloth is often bright in infrared.
pub type Black = border | backdrop | bright_backdrop | gap_between_leaves | blot | later_ink

pub fn Ruled.level_with(self, black: Black?, band: Int, x: Int, y: Int) -> Int {
  level = @level(band, x, y)
  kind = black else return level
  match kind {
    :border if band == 0 and (x < 6 or y < min(6, (@height - 1) / 12)) => 0
    :backdrop if y < 16 => 0
    :bright_backdrop if y < 16 => if band == 0 { 0 } else { level / 2 }
    :gap_between_leaves if 32 <= y < 48 and @height >= 96 => 0
    :blot if band == 0 and x < 22 => 0
    :later_ink if x % 8 == 0 => 0
    else => level
  }
}
