fn label(old_ink: F32, new_ink: F32, misfit: F32) -> Label {
  scores = Scores { old_ink, new_ink, misfit, glare: 1.0 }
  label_of(scores, Margins { old_ink: 0.25, new_ink: 0.125 })
}

test label {
  -0.76, 0.0, 0.0 => :uncertain
  -0.75, 0.0, 0.0 => :parchment
  0.0, 0.0, 0.0   => :parchment
  0.25, 0.0, 0.0  => :parchment
  0.26, 0.0, 0.0  => :uncertain
  0.5, 0.0, 0.0   => :uncertain
  0.74, 0.0, 0.0  => :uncertain
  0.75, 0.0, 0.0  => :old_ink
  1.0, 0.375, 1.0 => :old_ink
  1.0, 0.38, 0.0  => :uncertain
  1.0, 0.625, 0.0 => :hidden_by_new_ink
  1.0, 1.0, 9.0   => :hidden_by_new_ink
  1.0, 0.0, 1.01  => :uncertain
  0.0, 0.0, 1.01  => :uncertain
}

test "a score that isn't a number is uncertain" {
  expect label(F32.nan(), 0.0, 0.0) == :uncertain
  expect label(1.0, F32.nan(), 0.0) == :uncertain
  expect label(1.0, 0.0, F32.nan()) == :uncertain
}

test "glare hides a pixel whatever its scores" (scores: Scores, margins: Margins) {
  expect label_of(Scores { ..scores, glare: each(F32(1.01), F32.infinity()) }, margins)
    == :hidden_by_glare
}

test "noisy samples widen the margin, and clean ones don't close it" {
  expect margin_for(0.09, 19.0).is_near(0.265, 0.001)
  expect margin_for(0.0001, 19.0) == 0.125
}

// A slow model, which chooses among the labels themselves.
fn model_label(scores: Scores, margins: Margins) -> Label {
  is_clear = scores.new_ink <= 0.5 - margins.new_ink and scores.misfit <= 1.0
  is_possible = scores.old_ink >= -0.5 - margins.old_ink
  if scores.glare > 1.0 {
    :hidden_by_glare
  } else if scores.new_ink >= 0.5 + margins.new_ink {
    :hidden_by_new_ink
  } else if is_clear and scores.old_ink >= 0.5 + margins.old_ink {
    :old_ink
  } else if is_clear and is_possible and scores.old_ink <= 0.5 - margins.old_ink {
    :parchment
  } else {
    :uncertain
  }
}

test "gives the model's label on each side of every threshold" {
  edges: List<F32> = [-0.8, -0.75, 0.25, 0.5, 0.75, 1.0, 1.1, F32.infinity(), F32.nan()]
  margins = Margins { old_ink: 0.25, new_ink: 0.25 }
  for at in 0..9 * 9 * 9 * 9 {
    scores = Scores {
      old_ink: edges[at % 9],
      new_ink: edges[at / 9 % 9],
      misfit: edges[at / 81 % 9],
      glare: edges[at / 729],
    }

    expect label_of(scores, margins) == model_label(scores, margins)
  }
}

fn clear(old_ink: F32, new_ink: F32, misfit: F32, glare: F32) -> Bool {
  is_clear(Scores { old_ink, new_ink, misfit, glare }, Margins { old_ink: 0.25, new_ink: 0.125 })
}

test clear {
  0.0, 0.375, 1.0, 1.0     => true
  0.5, 0.0, 0.0, 0.0       => true
  -9.0, 0.0, 0.0, 0.0      => true
  0.0, 0.38, 0.0, 0.0      => false
  0.0, 1.0, 0.0, 0.0       => false
  0.0, 0.0, 1.01, 0.0      => false
  0.0, 0.0, 0.0, 1.01      => false
  0.0, F32.nan(), 0.0, 0.0 => false
}

test pooled_label {
  :uncertain, -0.76, 0.25     => :uncertain
  :uncertain, -0.75, 0.25     => :parchment
  :uncertain, 0.25, 0.25      => :parchment
  :uncertain, 0.26, 0.25      => :uncertain
  :uncertain, 0.74, 0.25      => :uncertain
  :uncertain, 0.75, 0.25      => :old_ink
  :uncertain, F32.nan(), 0.25 => :uncertain
  :parchment, 0.0, 0.25       => :parchment
  :parchment, 0.5, 0.25       => :uncertain
  :parchment, 1.0, 0.25       => :uncertain
  :old_ink, 0.0, 0.25         => :uncertain
  :old_ink, 0.5, 0.25         => :uncertain
  :old_ink, 1.0, 0.25         => :old_ink
}
