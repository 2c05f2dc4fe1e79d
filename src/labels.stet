// Decides what a pixel is, from its scores.
must not panic

// A label's position in this table is its value in labels.tif.
pub table Label     | title: Str            | is_hidden: Bool {
  parchment         | "bare parchment"      | false
  old_ink           | "old ink"             | false
  uncertain         | "uncertain"           | false
  hidden_by_new_ink | "hidden by later ink" | true
  hidden_by_glare   | "hidden by glare"     | true
}

pub const label_count = 5

pub data Scores {
  // How much of each ink the pixel shows: 0 for none, and 1 for as much as that ink's samples.
  old_ink: F32,
  new_ink: F32,

  // How far the pixel is from any mixture of parchment and the two inks. Above 1, it's something
  // else, such as a stain.
  misfit: F32,

  // How near the pixel is to being too bright to trust. Above 1, it's glare.
  glare: F32,
}

// An ink's score that's nearer to one half than this is a close call, however clean the samples.
pub const min_margin: F32 = 0.125

pub type Margin = F32 where it >= min_margin

// For each ink, how far from one half its score must be for the call not to be close.
pub data Margins { old_ink: Margin, new_ink: Margin }

// The margin at which the likelier side has the given odds, if scores scatter normally about 0 and
// 1 with this variance. The log of those odds is (score - 1/2) / variance.
pub fn margin_for(variance: F64, odds: F64) -> Margin {
  margin = F32(variance * odds.ln())
  if margin > min_margin { margin } else { min_margin }
}

// Each label but `uncertain` needs evidence, which an ink's score that isn't a number never gives.
pub inline fn label_of(scores: Scores, margins: Margins) -> Label {
  spec is_glare = scores.glare > 1.0
  spec is_covered = scores.new_ink >= 0.5 + margins.new_ink
  spec is_readable =
    not is_glare and scores.new_ink <= 0.5 - margins.new_ink and scores.misfit <= 1.0

  claim (result == :hidden_by_glare) == is_glare
  claim (result == :hidden_by_new_ink) == (not is_glare and is_covered)
  claim (result == :old_ink) == (is_readable and scores.old_ink >= 0.5 + margins.old_ink)
  claim (result == :parchment)
    == (is_readable and -0.5 - margins.old_ink <= scores.old_ink <= 0.5 - margins.old_ink)

  // Whatever the margins, no letter is invented, overlooked, or read through the later text.
  claim if result == :old_ink { scores.old_ink > 0.6 and scores.new_ink < 0.4 }
  claim if result == :parchment { scores.old_ink < 0.4 and scores.new_ink < 0.4 }

  label_at(position_of(scores, margins))
}

// Returns the label's position in the table. It chooses among numbers as wide as the scores, which
// takes far fewer vector instructions than choosing among labels.
pub inline fn position_of(scores: Scores, margins: Margins) -> u8 {
  var position = wide(:uncertain)
  if scores.old_ink <= 0.5 - margins.old_ink { position = wide(:parchment) }

  // Far less than no old ink means something else, such as thin glare on top of new ink.
  if scores.old_ink < -0.5 - margins.old_ink { position = wide(:uncertain) }
  if scores.old_ink >= 0.5 + margins.old_ink { position = wide(:old_ink) }
  position = if scores.new_ink <= 0.5 - margins.new_ink { position } else { wide(:uncertain) }
  position = if scores.misfit <= 1.0 { position } else { wide(:uncertain) }
  if scores.new_ink >= 0.5 + margins.new_ink { position = wide(:hidden_by_new_ink) }
  if scores.glare > 1.0 { position = wide(:hidden_by_glare) }
  u8(position)
}

// Only a clear pixel is pooled, or pooled into another. Its score for old ink doesn't matter.
pub inline fn is_clear(scores: Scores, margins: Margins) -> Bool {
  // It's clear just if it would be labeled as old ink, had it enough. So a hidden pixel never is.
  claim result == (label_of(Scores { ..scores, old_ink: F32.infinity() }, margins) == :old_ink)
  claim if result { not label_of(scores, margins).is_hidden }

  (not (scores.glare > 1.0)) & (scores.new_ink <= 0.5 - margins.new_ink) & (scores.misfit <= 1.0)
}

// The label of a pooled pixel, from the one that it had `alone` and its pooled score for old ink.
pub inline fn pooled_label(alone: Label, old_ink: F32, margin: Margin) -> Label {
  claim (result == :old_ink) == (alone != :parchment and old_ink >= 0.5 + margin)
  claim (result == :parchment) == (alone != :old_ink and -0.5 - margin <= old_ink <= 0.5 - margin)
  claim not result.is_hidden

  // Whatever the margin, no letter is invented or overlooked.
  claim if result == :old_ink { old_ink > 0.6 }
  claim if result == :parchment { old_ink < 0.4 }

  scores = Scores { old_ink, new_ink: 0.0, misfit: 0.0, glare: 0.0 }
  position = position_of(scores, Margins { old_ink: margin, new_ink: min_margin })

  // Otherwise a hairline would be wiped out, or a narrow gap filled.
  is_reversed = ((alone == :parchment) & (position == wide(:old_ink)))
    | ((alone == :old_ink) & (position == wide(:parchment)))

  label_at(if is_reversed { u8(wide(:uncertain)) } else { position })
}

inline fn wide(label: Label) -> u32 { u32(Int(label)) }

// This tests bits, since the compiler makes comparisons into a table that it reads byte by byte.
pub inline fn label_at(position: u8) -> Label {
  is_odd = position & 1 != 0
  if position & 4 != 0 {
    :hidden_by_glare
  } else if position & 2 != 0 {
    if is_odd { :hidden_by_new_ink } else { :uncertain }
  } else {
    if is_odd { :old_ink } else { :parchment }
  }
}
