import gemfit { Allowance, Choice, CuttingList, Plan, Point, Shape, max_coordinate }
import random
import ./model/cuts { exact_place, nearest_keeping, point_keeps, squared_distance }
import ./samples {
  Spread, around_origin, ball, box, cone, cube, point, pyramid, scattered_crystal, scattered_gem,
  wedge,
}

test "corners that are whole are listed as they are" {
  list = CuttingList.new(Shape.new(cube(0, 1000)), Shape.new(cube(-50, 50)), 10)
  expect list.greatest_move == 0.0
  expect list.points == [
    point(10, 10, 10),
    point(10, 10, 990),
    point(10, 990, 10),
    point(10, 990, 990),
    point(990, 10, 10),
    point(990, 10, 990),
    point(990, 990, 10),
    point(990, 990, 990),
  ]
}

test "the smallest gem is listed in the largest crystal" {
  (m, far) = (-999_999_999, max_coordinate)
  list = CuttingList.new(Shape.new(cube(-far, far)), Shape.new(pyramid(1)), 0)
  expect list.points == [point(m, m, m), point(m, m, far), point(m, far, m), point(far, m, m)]
  expect list.greatest_move == 0.0
}

test "a corner that isn't whole is rounded" {
  gem = [-1, 1].flat_map(way => [point(8 * way, 0, 0), point(0, 3 * way, 0), point(0, 0, 5 * way)])
  list = CuttingList.new(Shape.new(cube(-1000, 0)), Shape.new(gem), 10)
  expect list.plan.size == 61_250_000_000 and list.plan.shift == point(-500, -194, -317)
  expect list.points.size == 6 and list.greatest_move == 0.25
  expect list.points[0] == point(-990, -194, -317) and list.points[5] == point(-10, -194, -317)
  expect list.points[1] == point(-500, -378, -317)
}

test "the best of several gems has a list" {
  crystal = Shape.new(box(4000, 2000, 1000))
  gems = [Shape.new(around_origin(5, 5, 5)), Shape.new(around_origin(40, 20, 10))]
  best = Choice.best_of(crystal, gems, 10)
  list = CuttingList.new(crystal, gems[best.gem], 10)
  expect best.gem == 1 and list.plan == best.plan and list.points.size == 8
  expect list.points[0] == point(76, 32, 11) and list.points[7] == point(3990, 1989, 989)
  expect list.greatest_move.to_fixed(6) == "0.559017"
}

test "corners that land on the same point both stay" {
  list = CuttingList.new(Shape.new(cube(0, 100)), Shape.new(around_origin(1000, 1000, 1)), 10)
  expect list.points.size == 8 and list.greatest_move == 0.04
  expect list.points[0] == point(10, 10, 89) and list.points[1] == point(10, 10, 89)
}

test "there's no list without a plan" {
  crystal = Shape.new(cube(0, 1000))
  expect CuttingList.new(crystal, Shape.new(cube(-50, 50)), 500) fails :no_room
  expect CuttingList.new(crystal, Shape.new(cube(10, 20)), each(10, 500)) fails :origin_outside
}

// Checks a list, or "no room", against the plain version.
fn checked_list(
  crystal_points: [Point],
  gem_points: [Point],
  allowance: Allowance,
) -> CuttingList? {
  (crystal, gem) = (Shape.hull_of(crystal_points), Shape.hull_of(gem_points))
  list = CuttingList.new(crystal, gem, allowance) catch :no_room {
    expect Plan.new(crystal, gem, allowance) fails :no_room
    return none
  }

  expect list.plan == Plan.new(crystal, gem, allowance) and list.points.size == gem.corners.size
  var greatest: i128 = 0
  for at, listed in list.points {
    place = exact_place(gem.corners[at], list.plan.size, list.plan.shift)
    expect point_keeps(crystal.faces, listed, allowance)
    if nearest_keeping(crystal.faces, place, allowance) is some(near) { expect listed == near }
    greatest = max(greatest, squared_distance(place, listed))
  }

  move = F64(greatest).sqrt() / 1e9
  expect move <= list.greatest_move <= move * (1.0 + 1e-15)
  list
}

// The exact place is (10.7, 39.8, 49.5), and the slanted face is at x + y + z = 100.
test "a corner isn't rounded out of the crystal" {
  expect checked_list(pyramid(100), box(1, 4, 5), 0)?.points.last() == point(11, 40, 49)
}

// The exact place is about (20.67, 20.67, 50.00), and (21, 21, 50) is 4.62 from the slanted face.
test "a corner isn't rounded into the allowance" {
  expect checked_list(pyramid(100), box(1, 1, 3), 5)?.points.last() == point(20, 21, 50)
}

// Its first corner goes into the edge of a wedge.
fn chisel(length: Int, drop: Int) -> List<Point> {
  [point(-length, 0, -drop), point(0, 10, 0), point(0, -10, 0), point(0, 0, 1)]
}

// The exact place is (18, 901, 0.4), and no whole point with an x under 23 keeps the allowance.
test "a corner in a sharp edge moves over 2 units to keep the allowance, and the list says so" {
  list = checked_list(wedge(1000, -45, 85), chisel(100, 2), 1) else panic("no room")
  expect list.points[0].x == 23 and 5.0 < list.greatest_move < 5.5
}

test "a corner in a slanted edge keeps its tip" {
  crystal = [
    point(0, -1000, -900),
    point(0, 1000, 900),
    point(1000, -1000, -910),
    point(1000, -1000, -888),
    point(1000, 1000, 890),
    point(1000, 1000, 912),
  ]
  gem = [point(-1000, 0, -1), point(0, -10, -9), point(0, 0, 1), point(0, 10, 9)]
  list = checked_list(crystal, gem, 1) else panic("no room")
  expect list.plan.size == 875_507_643 and list.plan.shift == point(998, 990, 892)
  expect list.points
    == [point(125, 991, 892), point(998, 981, 884), point(998, 990, 893), point(998, 999, 900)]
  expect list.greatest_move.to_fixed(3) == "2.838"
}

test "a corner in a slanted sliver keeps its tip" {
  crystal = [
    point(35428455, 89009618, -28672503),
    point(-35428455, -89009618, 28672503),
    point(128942045, 55228023, -17994849),
    point(128942044, 55227987, -17994959),
    point(58085135, -122791214, 39350157),
    point(58085135, -122791249, 39350046),
  ]
  gem = [point(-93513590, 33781613, -10677600), point(4, 9, -3), point(-4, -9, 3), point(0, 0, -1)]
  list = checked_list(crystal, gem, 0) else panic("no room")
  expect list.points[0] == point(-34202957, -85962502, 27690917)
  expect list.greatest_move.to_fixed(3) == "3.489"
}

// The exact place is (298, 992, 0.3).
test "a corner goes to the nearest point that's 36 units away" {
  list = checked_list(wedge(1000, -3, 6), chisel(1000, 1), 1) else panic("no room")
  expect list.points[0] == point(334, 992, 0) and list.greatest_move.to_fixed(3) == "36.001"
}

// The exact place is about (1248.75, 990, 0.625).
test "a corner with no point within 50 units is still listed" {
  crystal = wedge(10_000, -3, 15).map(p => point(p.x, p.y / 10, p.z))
  list = checked_list(crystal, chisel(10_000, 5), 1) else panic("no room")
  expect list.points[0] == point(1375, 997, 1) and list.greatest_move.to_fixed(3) == "126.444"
}

test "a corner in any edge moves no more than a few times as far as it must" (seed: Int) {
  var rng = random.new(seed)
  (length, allowance) = (10.pow(3 + rng.below(7)), 1 + rng.below(3))
  (middle, half) = (rng.below(20), 20 + rng.below(80))
  gem = chisel(length, rng.below(20))
  crystal = wedge(length, middle - half, middle + half)
  list = checked_list(crystal, gem, allowance) else panic("no room")

  // From the first x to the second, the room within the allowance grows from nothing to 2 high.
  (tip, roomy) = (allowance * length / half, (allowance + 1) * length / half)
  expect list.greatest_move <= F64(4 * (roomy - tip))
}

// A shear takes whole points to whole points, so it slants the edge and leaves it as sharp.
test "a corner in a slanted edge gets the right point" (seed: Int) {
  var rng = random.new(seed)
  (length, middle, half) = (200 + rng.below(800), rng.below(20), 5 + rng.below(10))
  shears = List.filled_by(3, _ => rng.below(5) - 2)
  crystal = sheared(wedge(length, middle - half, middle + half), shears)
  gem = sheared(chisel(length, middle + rng.below(3)), shears)
  _ = checked_list(crystal, gem, rng.below(3))
}

fn sheared(points: [Point], shears: [Int]) -> List<Point> {
  points.map(p => {
    z = p.z + shears[0] * p.x + shears[1] * p.y
    point(p.x + shears[2] * z, p.y, z)
  })
}

test "a gem that's too large for a contest is listed" {
  expect checked_list(ball(1, 8, 1_000_000), cone(300), 50) is not none
}

test "any shapes get the right list" (seed: Int, a: Spread, b: Spread) {
  _ = checked_list(scattered_crystal(seed, a), scattered_gem(seed +% 1, b), seed.floor_mod(12))
}

// A gem of the crystal's own shape reaches into all of its tips.
test "a thin, slanted crystal gets the right list" (seed: Int, is_needle: Bool, thinness: u8) {
  by = 10.pow(thinness % 9)
  crystal = (ball(seed, 6, max_coordinate / 2) + pyramid(200_000_000)).map(p => {
    point(p.x, if is_needle { p.x / 3 + p.y / by } else { p.y }, p.x + p.z / by)
  })

  _ = checked_list(crystal, crystal, seed.floor_mod(4))
}

test "the order of the points doesn't change a list" (seed: Int) {
  var crystal = each(box(900, 51, 400), ball(seed, 9, 1000).map(p => point(p.x, p.y / 50, p.z)))
  var gem = cube(-3, 4) + ball(seed, 4, 50), rng = random.new(seed)
  list = CuttingList.new(Shape.hull_of(crystal), Shape.hull_of(gem), 0)
  rng.shuffle(edit crystal)
  rng.shuffle(edit gem)
  expect CuttingList.new(Shape.hull_of(crystal), Shape.hull_of(gem), 0) == list
}
