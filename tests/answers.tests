// Callers may rely on these answers, though the rules would allow others: the wording of a refusal,
// the order of the faces, and the choice among ties.

import gemfit { CuttingList, Plan, PlanError, Room, Shape, ShapeError }
import ./samples { box, cube, direction, point }

test "a refusal names the first point that isn't a corner" {
  (high, low) = (point(3, 3, 3), point(1, 1, 1))
  expect Shape.new(cube(0, 4) + [high, low]) fails :not_a_corner(high)
  expect Shape.new(cube(0, 4) + [low, high]) fails :not_a_corner(low)
}

test "a refusal says why" {
  expect "{ShapeError.not_a_corner(point(3, 3, 3))}"
    == "Point \{ x: 3, y: 3, z: 3 } isn't a corner of a convex shape with the other points"
  expect "{ShapeError.flat}" == "the points all lie in one plane, so they enclose nothing"
  expect "{PlanError.origin_outside}" == "the gem doesn't hold the origin"
}

test "a box has its faces in this order, and these extreme corners among ties" {
  shape = Shape.new(box(2, 3, 4))
  expect shape.faces.map(face => face.normal) == [
    direction(0, 0, 1),
    direction(0, -1, 0),
    direction(-1, 0, 0),
    direction(0, 1, 0),
    direction(0, 0, -1),
    direction(1, 0, 0),
  ]

  expect shape.extreme(direction(0, 0, 1)) == point(0, 0, 4)
  expect shape.extreme(direction(1, 0, 0)) == point(2, 0, 0)
  expect shape.extreme(direction(0, 1, 1)) == point(0, 3, 4)
}

test "a gem that doesn't hold the origin has a clearance" {
  crystal = Shape.new(cube(0, 100))
  clearance = Room.new(crystal, Shape.new(cube(10, 20))).clearance(2_000_000_000, point(30, 0, 5))
  expect clearance.gap.to_float() == 20.0 and clearance.corner == point(10, 10, 10)
  expect crystal.faces[clearance.face].normal == direction(0, -1, 0)
  expect clearance.keeps(20) and not clearance.keeps(21)
}

test "a gem that could slide is planned and listed at the far end" {
  list = CuttingList.new(Shape.new(box(100, 20, 50)), Shape.new(cube(-1, 1)), 1)
  Plan { size, shift, volume, .. } = list.plan
  expect size == 9_000_000_000 and shift == point(90, 10, 40) and volume == 5832.0
  expect list.points.first() == point(81, 1, 31) and list.points.last() == point(99, 19, 49)
  expect list.greatest_move == 0.0
}

test "a corner that's halfway between two points goes to the first" {
  gem = [-1, 1].flat_map(way => [point(2 * way, 0, 0), point(0, way, 0), point(0, 0, way)])
  list = CuttingList.new(Shape.new(cube(0, 100)), Shape.new(gem), 1)
  expect list.plan.size == 24_500_000_000 and list.plan.shift == point(50, 74, 74)
  expect list.greatest_move == 0.5
  expect list.points == [
    point(1, 74, 74),
    point(50, 49, 74),
    point(50, 74, 49),
    point(50, 74, 98),
    point(50, 98, 74),
    point(99, 74, 74),
  ]
}

test "a gem with no unit to spare may still fill the crystal" {
  crystal = Shape.new(cube(0, 2))
  list = CuttingList.new(crystal, Shape.new(cube(-1, 1)), 0)
  Plan { size, shift, share, .. } = list.plan
  expect size == 1_000_000_000 and shift == point(1, 1, 1) and share == 1.0
  expect list.points == crystal.corners
}
