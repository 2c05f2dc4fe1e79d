fn label(old_ink: F32, new_ink: F32, misfit: F32) -> Label {
  scores = Scores { old_ink, new_ink, misfit, glare: 1.0 }
  label_of(scores, Margins { old_ink: 0.25, new_ink: 0.125 })
}

test label {
  -0.76, 0.0, 0.0 => :uncertain
  -0.75, 0.0, 0.0 => :parchment
  0.0, 0.0, 0.0   => :parchment
  0.25, 0.0, 0.0  => :parchment
  0.26, 0.0, 0.0  => :uncertain
  0.5, 0.0, 0.0   => :uncertain
  0.74, 0.0, 0.0  => :uncertain
  0.75, 0.0, 0.0  => :old_ink
  1.0, 0.375, 1.0 => :old_ink
  1.0, 0.38, 0.0  => :uncertain
  1.0, 0.625, 0.0 => :hidden_by_new_ink
  1.0, 1.0, 9.0   => :hidden_by_new_ink
  1.0, 0.0, 1.01  => :uncertain
  0.0, 0.0, 1.01  => :uncertain
}

test "a score that isn't a number is uncertain" {
  expect label(F32.nan(), 0.0, 0.0) == :uncertain
  expect label(1.0, F32.nan(), 0.0) == :uncertain
  expect label(1.0, 0.0, F32.nan()) == :uncertain
}

test "glare hides a pixel whatever its scores" (scores: Scores, margins: Margins) {
  expect label_of(Scores { ..scores, glare: each(F32(1.01), F32.infinity()) }, margins)
    == :hidden_by_glare
}

test "noisy samples widen the margin, and clean ones don't close it" {
  expect margin_for(0.09, 19.0).is_near(0.265, 0.001)
  expect margin_for(0.0001, 19.0) == 0.125
}
