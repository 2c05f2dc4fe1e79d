test "on the enhanced page, only hidden pixels have color" (shade: Shade) {
  var row = List<u8>.filled(5, 0)
  enhanced_row(Label.all, List.filled(5, shade), edit row)
  palette = enhanced_palette()
  expect row.map(index => palette[index])
    == [gray(shade), gray(shade), gray(shade), new_ink_color, glare_color]
  expect gray(0).red == 255 and gray(darkest).red == 0
}

test "each label has its documented value, and its own color" {
  var row = List<u8>.filled(5, 9)
  labels_row([:parchment, :old_ink, :uncertain, :hidden_by_new_ink, :hidden_by_glare], edit row)
  expect row == [0, 1, 2, 3, 4]
  expect copy labels_palette()[..5]
    == [gray(0), gray(darkest), uncertain_color, new_ink_color, glare_color]
}

test "the review page tints doubtful tiles and uncertain pixels, but never a marker" {
  var row = List<u8>.filled(9, 0)
  review_row(
    Label.all + Label.all[1..],
    List.filled(9, 0),
    List.filled_by(9, x => x >= 5),
    edit row,
  )
  palette = review_palette()
  marks: List<Color> = [uncertain_color, new_ink_color, glare_color]
  expect row.map(index => palette[index]) == [gray(0), gray(0)] + marks + [doubt_color] + marks
  expect palette[review_index(:old_ink, darkest, false)] == gray(darkest)
}

test "a marker's color is never used for a pixel that can be seen" {
  palette = each(Picture.enhanced, :review).palette()
  expect palette[new_ink_marker] == new_ink_color and palette[glare_marker] == glare_color
  expect not palette[..=darkest].any(color => color == new_ink_color or color == glare_color)
}
