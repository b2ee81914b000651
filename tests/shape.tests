import gemfit { Direction, Point, Shape }
import random
import ./plain
import ./samples { Spread, ball, box, cone, direction, point, prism, scatter, twisted_curve }

fn expect_extreme(shape: Shape, points: [Point], along: Direction) {
  found = shape.extreme(along)
  toward = plain.of_direction(along)
  expect points.has(found)
  expect plain.dot(toward, plain.of_point(found)) == plain.reach(points, toward)
}

test "a box's extreme corners" {
  shape = Shape.new(box(2, 3, 4))
  expect shape.extreme(direction(1, 1, 1)) == point(2, 3, 4)
  expect shape.extreme(direction(-1, 5, -9)) == point(0, 3, 0)
}

test "points without a volume are refused" {
  expect Shape.new([]) fails :flat
  expect Shape.hull_of(box(4, 0, 4)) fails :flat
}

test "a dent is refused, unless the hull is asked for" {
  // These are inside, in a face and on an edge. An L-shaped block has its dent's corners in faces.
  dent = each(point(1, 1, 1), point(1, 1, 0), point(1, 0, 0))
  points = box(2, 2, 2) + [dent]
  expect Shape.new(points) fails :not_a_corner(dent)
  expect Set.of(Shape.hull_of(points).corners) == Set.of(box(2, 2, 2))
}

test "a corner may be given twice" {
  expect Shape.new(box(1, 1, 1) + box(1, 1, 1)).corners.size == 8
}

test "the order of the points makes no difference" (seed: Int, spread: Spread, along: Direction) {
  points = scatter(seed, 100, spread)
  (a, b) = (Shape.hull_of(points), Shape.hull_of(points.reversed()))
  expect a.corners == b.corners and a.faces == b.faces and a.extreme(along) == b.extreme(along)
}

test "no point is beyond the extreme corner" (seed: Int, spread: Spread, directions: [Direction]) {
  points = scatter(seed, 120, spread)
  shape = Shape.hull_of(points)
  for along in directions { expect_extreme(shape, points, along) }
}

// Along a face's normal all of its corners tie, and a nudge breaks the tie by the least amount.
test "ties and near ties don't mislead the search" {
  points =
    each(ball(1, 900, 9), ball(2, 200, 1_000_000_000), cone(200), prism(100), twisted_curve(200))
  shape = Shape.hull_of(points)
  var rng = random.new(1)
  for face in shape.faces {
    Direction { x, y, z } = face.normal
    expect_extreme(shape, shape.corners, face.normal)
    scale = (Int.max_value() - 1) / max(max(x.abs(), y.abs()), z.abs())
    for _ in 0..4 {
      nudged = [x, y, z].map(part => part * scale - 1 + rng.below(3))
      expect_extreme(shape, shape.corners, direction(nudged[0], nudged[1], nudged[2]))
    }
  }
}

test "a width doesn't depend on the direction's length" {
  shape = Shape.new(box(10, 20, 30))
  expect shape.width(direction(0, each(1, -1, 1 << 62), 0)).to_float() == 20.0
  slanted = shape.width(direction(3, -4, 0))
  expect slanted.scaled == 110 and slanted.to_float() == 22.0
}

test "a width spans all of the points" (seed: Int, spread: Spread, directions: [Direction]) {
  points = scatter(seed, 120, spread)
  shape = Shape.hull_of(points)
  for along in directions {
    [x, y, z] = plain.of_direction(along)
    expect shape.width(along).scaled
      == plain.reach(points, [x, y, z]) + plain.reach(points, [-x, -y, -z])
  }
}
