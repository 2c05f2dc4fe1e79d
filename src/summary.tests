test "lists the weights, the labels and the areas" {
  learned = Weighting {
    parchment: [1.0, 1.0],
    old_ink: Ink { weights: [-12.5, 3.0], spread: 0.2 },
    new_ink: Ink { weights: [0.25, -1.5], spread: 0.04 },
    misfits: [],
  }

  clips = List.filled(2, Clip { level: 65_535 })
  expect describe(["uv.tif", "red.tif"], learned, [1996, 1, 1, 1, 1], 1, clips) == """
      old ink   new ink  weight of
       -12.50      0.25  uv.tif
         3.00     -1.50  red.tif
         5.00     25.00  separation from parchment, in standard deviations

          1,996   99.8%  bare parchment
              1    0.1%  old ink
              1    0.1%  uncertain
              1    0.1%  hidden by later ink
              1    0.1%  hidden by glare

    1 uncertain area

    """
}

test "a name can't add a line about clipping" {
  clips = [Clip { level: 65_535 }, Clip { level: 4095, is_guessed: true }]
  expect clipping(["uv.tif", "a\nb.tif"], clips).lines().size == 1
}
