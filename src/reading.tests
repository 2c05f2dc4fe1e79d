import random

test "labels and shades each pixel of a row, and none of its padding" {
  scores = RowScores {
    old_ink: [-0.5, 0.0, 0.5, 1.0, 9.0, 0.0, 0.0],
    new_ink: [0.0, 0.0, 0.0, 0.0, 1.0, 0.0, 0.0],
    misfit: List.filled(7, 0.0),
    glare: [0.0, 0.0, 0.0, 0.0, 0.0, 2.0, 0.0],
  }

  var found = Reading(6)
  found.add_row(scores, 6, Margins { old_ink: 0.2, new_ink: 0.2 })
  expect found.labels
    == [:parchment, :parchment, :uncertain, :old_ink, :hidden_by_new_ink, :hidden_by_glare]
  expect found.shades == [0, 42, 127, 211, 253, 42]
}

test "labels whole blocks and what's left over alike" (seed: u32, width: u8) {
  var rng = random.new(seed)
  [old_ink, new_ink, misfit, glare] = List.filled_by(4, _ => {
    List.filled_by(width, _ => F32(1.2 * rng.float()))
  }) else panic("there are four")

  scores = RowScores { old_ink, new_ink, misfit, glare }
  margins = Margins { old_ink: 0.2, new_ink: 0.2 }
  var found = Reading(0)
  found.add_row(scores, width, margins)
  expect found.labels == List.filled_by(width, x => label_of(scores.at(x), margins))
}
