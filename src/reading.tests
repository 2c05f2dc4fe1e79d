test "labels and shades each pixel of a row, and none of its padding" {
  scores = RowScores {
    old_ink: [-0.5, 0.0, 0.5, 1.0, 9.0, 0.0, 0.0],
    new_ink: [0.0, 0.0, 0.0, 0.0, 1.0, 0.0, 0.0],
    misfit: List.filled(7, 0.0),
    glare: [0.0, 0.0, 0.0, 0.0, 0.0, 2.0, 0.0],
  }

  var found = Reading(6)
  found.add_row(scores, 6, Margins { old_ink: 0.2, new_ink: 0.2 })
  expect found.labels
    == [:parchment, :parchment, :uncertain, :old_ink, :hidden_by_new_ink, :hidden_by_glare]
  expect found.shades == [0, 42, 127, 211, 253, 42]
}
