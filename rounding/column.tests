import ../geometry/space { Direction }

test "a border leaves just the part of a column that keeps it" (
  column: Column,
  normal: Direction,
  height: Coordinate,
  other: Coordinate,
) {
  border = Border { normal, top: normal.height(column.at(height)) }
  part = column.within(border)
  for z in [column.low, column.high, other, height - 1, height, height + 1] {
    if z < column.low or z > column.high { continue }
    expect border.is_kept_by(column.at(z)) == (part is some(left) and left.low <= z <= left.high)
  }
}
