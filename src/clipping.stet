// Guesses where the camera clipped a photograph. Noise spreads the brightest pixels over many
// levels, but clipping piles them up on one.

// The level at which a photograph clips. It isn't a guess if it was given, or is the most that the
// file can hold.
pub data Clip { level: u16, is_guessed: Bool = false }

// A photograph's highest level so far, and how many of its pixels have that and the one below.
pub type Peak {
  highest: u16 = 0,
  at_highest: Size = 0,
  one_below: Size = 0,
  pub readonly seen: ProofOnly<List<u16>> = proof_only([]),
}
  claim every level in @seen { level <= @highest }
  claim @highest == 0 or @at_highest > 0
  claim @at_highest == pixels_at(@seen, @highest)
  claim @one_below == pixels_at(@seen, @highest - 1)

spec fn pixels_at(levels: [u16], wanted: Int) -> Int { levels.count(level => level == wanted) }

pub fn Peak.new() -> Peak {
  claim result.seen.is_empty()

  Peak {}
}

pub fn Peak.add(edit self, levels: [u16]) {
  claim @seen == old @seen + levels

  highest = highest_of(levels)
  if highest > @highest {
    @one_below = if highest - 1 == @highest { @at_highest } else { 0 }
    @at_highest = 0
    @highest = highest
  }

  if highest == @highest { @at_highest += count_of(levels, highest) }
  if @highest > 0 and highest >= @highest - 1 { @one_below += count_of(levels, @highest - 1) }
  @seen = proof_only(@seen + levels)
}

simd fn highest_of(levels: [u16]) -> u16 {
  claim every level in levels { level <= result }
  claim result == 0 or pixels_at(levels, result) > 0

  var highest: u16 = 0
  for level in levels { highest = max(highest, level) }
  highest
}

simd fn count_of(levels: [u16], wanted: u16) -> Size {
  claim result == pixels_at(levels, wanted)

  var count = 0
  for level in levels { count += Int(level == wanted) }
  count
}

// Fewer pixels than this may share the highest level by chance.
const min_clipped_pixels = 16

// Returns none if the pixels that were added show no sign of clipping.
pub fn Peak.clip_level(self) -> u16? {
  claim every level: u16 { (result == level) == clips_at(@seen, level) }

  if @at_highest >= min_clipped_pixels and @at_highest >= 2 * @one_below { @highest } else { none }
}

spec fn clips_at(levels: [u16], clip_level: Int) -> Bool {
  pixels_at(levels, clip_level) >= 16
    and pixels_at(levels, clip_level) >= 2 * pixels_at(levels, clip_level - 1)
    and every level in levels { level <= clip_level }
}
