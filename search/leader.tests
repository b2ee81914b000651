import ../geometry/space { normal_of }
import ../tests/plain

fn expect_exact(direction: Direction, a: Point, b: Point) {
  extent = (Int(a.x) - b.x).abs() + (Int(a.y) - b.y).abs() + (Int(a.z) - b.z).abs()
  var leader = Leader.new(direction, extent, a)
  along = plain.of_direction(direction)
  is_b_higher = plain.dot(along, plain.of_point(b)) > plain.dot(along, plain.of_point(a))
  expect leader.challenge(b) == is_b_higher and leader.point == if is_b_higher { b } else { a }
}

test "only a higher point takes the lead" (direction: Direction, a: Point, b: Point) {
  expect_exact(direction, a, b)
}

test "the bits that are dropped can decide a close contest" (a: Point, b: Point, c: Point) {
  level = normal_of(a, b, c) else return
  expect_exact(Direction.of(level.x + each(-1, 0, 1), level.y, level.z) else return, a, b)
}
