import ../geometry/space { max_coordinate }
import ../shape { Shape }
import ../tests/samples { ball, cube, point, pyramid, wedge }
import ./far { far_point }
import ./place { move_in_units }

pub fn core_of(corners: [Point], allowance: Allowance) -> Core {
  Core.new(Shape.new(corners).faces, allowance)
}

fn tenths(x: Int, y: Int, z: Int) -> Place {
  Place.of(point(x, y, z), full_size / 10, point(0, 0, 0))
}

test "no border that cuts a box is skipped" (seed: Int, scale: u8) {
  size = 10.pow(3 + scale % 7)
  (corners, radius) = (ball(seed, 300, size), seed.floor_mod(size / 10))
  core = Core.new(Shape.hull_of(corners).faces, size / 100)
  for center in corners[..10] {
    expect core.cutting(center, radius)
      == core.borders.filter(border => border.cuts(center, radius))
  }
}

// With an allowance of 5, the slanted face needs x + y + z to be at most 91.34.
test "a place is rounded away from a face that its nearest point is too near" {
  place = tenths(306, 307, 297)
  expect place.rounded() == point(31, 31, 30)
  expect core_of(pyramid(100), 5).nearest_around(place.rounded(), 2, place) == point(30, 31, 30)
}

test "a tie goes to the first point by x, then y, then z" {
  place = tenths(105, 105, 105)
  expect core_of(pyramid(100), 5).nearest_around(place.rounded(), 2, place) == point(10, 10, 10)
}

test "a point that's exactly 50 units away is within them" {
  core = core_of(cube(100, 200), 0)
  (x, y, z) = each((500, 1000, 1000), (1000, 1000, 500), (700, 600, 1000), (820, 760, 600))
  expect core.nearest_within_50_units(tenths(x, y, z)) == point(100, 100, 100)
  expect core.nearest_within_50_units(Place { ..tenths(x, y, z), x: x * 100_000_000 - 1 }) is none
}

test "a box may have no point of the core" {
  core = core_of(cube(0, 100), 10)
  expect core.nearest_around(point(7, 50, 50), 2, tenths(70, 500, 500)) is none
  expect core.nearest_around(point(8, 50, 50), 2, tenths(70, 500, 500)) == point(10, 50, 50)
}

test "a box may run past the range of coordinates" {
  far = each(-max_coordinate, max_coordinate)
  (core, corner) = (core_of(cube(-max_coordinate, max_coordinate), 0), point(far, far, far))
  expect core.nearest_around(corner, 2, Place.of(corner, full_size, point(0, 0, 0))) == corner
}

// The allowance moves the edge to x = 10.06, and the first whole points are at x = 14.
test "both searches find a point a little way up a sharp edge, though the refuge is far along it" {
  crystal = wedge(1000, -50, 150).map(p => point(p.x, 1000 * p.y, p.z))
  place = tenths(101, 0, 5)
  (core, refuge) = (core_of(crystal, 1), point(100, 900_000, 5))
  expect core.nearest_around(place.rounded(), 2, place) is none
  found =
    each(core.nearest_within_50_units(place) else panic("no point"), far_point(core, place, refuge))
  expect core.borders.all(border => border.is_kept_by(found))
  expect move_in_units(place.squared_move(found)) < 7.0
}
