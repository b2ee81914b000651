// Every margin for rounding rests on this.
test "no point is farther from the center than the reach" (first: Point, others: [Point]) {
  points = others + [first]
  frame = Frame.around(points)
  center = frame.center
  for Point { x, y, z } in points {
    walk = (Int(x) - center.x).abs() + (Int(y) - center.y).abs() + (Int(z) - center.z).abs()
    expect walk <= frame.reach
  }
}

test "the least and greatest of a row are found in any lane" {
  var row = [F32(0); lanes]
  lane = each(0..lanes)
  (row[lane], row[(lane + 5) % lanes]) = (-1.0, 1.0)
  expect least(row) == -1.0 and greatest(row) == 1.0
}
