test "a point is refused just past the limit" {
  expect Point.of(1_000_000_000, -1_000_000_000, 0) is not none
  expect Point.of(1_000_000_001, 0, 0) is none
  expect Point.of(0, -1_000_000_001, 0) is none
  expect Point.of(0, 0, 1 << 32) is none
}

test "a direction has to point somewhere, and to have an opposite" {
  expect Direction.of(0, 0, 0) is none
  expect Direction.of(1, Int.min_value(), 0) is none
  expect Direction.of(0, 0, Int.max_value())?.opposite().z == -Int.max_value()
}

test "the greatest height is exact" {
  most = Int.max_value()
  height = Direction { x: most, y: -most, z: most }.height(Point {
    x: max_coordinate,
    y: -max_coordinate,
    z: max_coordinate,
  })

  expect "{height}" == "27670116110564327421000000000"
}

test "a normal follows the right-hand rule" {
  origin = Point { x: 0, y: 0, z: 0 }
  east = Point { x: 2, y: 0, z: 0 }
  expect normal_of(origin, east, Point { x: 0, y: 3, z: 0 }) == Direction { x: 0, y: 0, z: 6 }
  expect normal_of(origin, east, Point { x: -7, y: 0, z: 0 }) is none
}

test "three points are level along their normal" (a: Point, b: Point, c: Point) {
  normal = normal_of(a, b, c) else return
  expect normal.height(a) == normal.height(b) and normal.height(b) == normal.height(c)
}
