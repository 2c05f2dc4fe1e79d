test "the strips cover the page once, and divide no tile" (width: u16, height: u16, side: u16) {
  extent = Extent { width: 1 + Int(width), height: 1 + Int(height) / 2 }
  var top = 0
  for rows in divide(extent, 1 + Int(side)) {
    expect rows.top == top and top % (1 + Int(side)) == 0
    top += rows.count
  }

  expect top == extent.height
}
