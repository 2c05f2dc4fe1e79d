part of columns

proof fn column_splits(
  labels: [Label],
  width: Int,
  label: Label,
  x: Int,
  top: Int,
  middle: Int,
  bottom: Int,
) {
  require top <= middle <= bottom
  decreases bottom - middle

  claim in_column(labels, width, label, x, top, bottom)
    == in_column(labels, width, label, x, top, middle)
      + in_column(labels, width, label, x, middle, bottom)

  if middle < bottom {
    column_splits(labels, width, label, x, top, middle, bottom - 1)
  }
}

// A rectangle has what its upper and lower parts have.
proof fn rectangle_splits(
  labels: [Label],
  width: Int,
  label: Label,
  left: Int,
  right: Int,
  top: Int,
  middle: Int,
  bottom: Int,
) {
  require top <= middle <= bottom
  decreases right - left

  claim in_rectangle(labels, width, label, left, right, top, bottom)
    == in_rectangle(labels, width, label, left, right, top, middle)
      + in_rectangle(labels, width, label, left, right, middle, bottom)

  if left < right {
    rectangle_splits(labels, width, label, left, right - 1, top, middle, bottom)
    column_splits(labels, width, label, right - 1, top, middle, bottom)
  }
}

// Counting down the columns finds each label of the first rows once.
pub proof fn rows_are_counted(labels: [Label], width: Int, label: Label, height: Int) {
  require width > 0, height >= 0, height * width <= labels.size
  decreases height

  claim in_rectangle(labels, width, label, 0, width, 0, height)
    == labels[..height * width].count_of(label)

  if height > 0 {
    y = height - 1
    rows_are_counted(labels, width, label, y)
    rectangle_splits(labels, width, label, 0, width, 0, y, height)
    prove every x in 0..=width {
      in_rectangle(labels, width, label, 0, x, y, height) + labels[..y * width].count_of(label)
        == labels[..y * width + x].count_of(label)
    }
  }
}

// Adding up the columns' counts for some more rows extends a rectangle by those rows.
pub proof fn sum_extends(
  labels: [Label],
  width: Int,
  label: Label,
  counts: [u8],
  left: Int,
  right: Int,
  top: Int,
  middle: Int,
  bottom: Int,
) {
  require 0 <= left <= right <= counts.size, top <= middle <= bottom
  require every x, count in counts { count == in_column(labels, width, label, x, middle, bottom) }

  claim in_rectangle(labels, width, label, left, right, top, bottom)
    == in_rectangle(labels, width, label, left, right, top, middle) + counts[left..right].sum()
}
