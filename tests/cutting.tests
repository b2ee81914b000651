import gemfit { Choice, CuttingList, Plan, Point, Shape, max_coordinate }
import ./samples { box, cube, point, pyramid }

fn around_origin(x: Int, y: Int, z: Int) -> Shape {
  Shape.new(cube(-1, 1).map(p => point(x * p.x, y * p.y, z * p.z)))
}

test "corners that are whole are listed as they are" {
  list = CuttingList.new(Shape.new(cube(0, 1000)), Shape.new(cube(-50, 50)), 10)
  expect list.greatest_move == 0.0
  expect list.points == [
    point(10, 10, 10),
    point(10, 10, 990),
    point(10, 990, 10),
    point(10, 990, 990),
    point(990, 10, 10),
    point(990, 10, 990),
    point(990, 990, 10),
    point(990, 990, 990),
  ]
}

test "the smallest gem is listed in the largest crystal" {
  (m, far) = (-999_999_999, max_coordinate)
  list = CuttingList.new(Shape.new(cube(-far, far)), Shape.new(pyramid(1)), 0)
  expect list.points == [point(m, m, m), point(m, m, far), point(m, far, m), point(far, m, m)]
  expect list.greatest_move == 0.0
}

test "a corner that isn't whole is rounded" {
  gem = [-1, 1].flat_map(way => [point(8 * way, 0, 0), point(0, 3 * way, 0), point(0, 0, 5 * way)])
  list = CuttingList.new(Shape.new(cube(-1000, 0)), Shape.new(gem), 10)
  expect list.plan.size == 61_250_000_000 and list.plan.shift == point(-500, -194, -317)
  expect list.points.size == 6 and list.greatest_move == 0.25
  expect list.points[0] == point(-990, -194, -317) and list.points[5] == point(-10, -194, -317)
  expect list.points[1] == point(-500, -378, -317)
}

test "the best of several gems has a list" {
  crystal = Shape.new(box(4000, 2000, 1000))
  gems = [around_origin(5, 5, 5), around_origin(40, 20, 10)]
  best = Choice.best_of(crystal, gems, 10)
  list = CuttingList.new(crystal, gems[best.gem], 10)
  expect best.gem == 1 and list.plan == best.plan and list.points.size == 8
  expect list.points[0] == point(76, 32, 11) and list.points[7] == point(3990, 1989, 989)
  expect list.greatest_move.to_fixed(6) == "0.559017"
}

test "corners that land on the same point both stay" {
  list = CuttingList.new(Shape.new(cube(0, 100)), around_origin(1000, 1000, 1), 10)
  expect list.points.size == 8 and list.greatest_move == 0.04
  expect list.points[0] == point(10, 10, 89) and list.points[1] == point(10, 10, 89)
}

test "there's no list without a plan" {
  crystal = Shape.new(cube(0, 1000))
  expect CuttingList.new(crystal, Shape.new(cube(-50, 50)), 500) fails :no_room
  expect CuttingList.new(crystal, Shape.new(cube(10, 20)), each(10, 500)) fails :origin_outside
}
