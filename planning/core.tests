import ../geometry/gap { Gap }
import ../geometry/space { max_coordinate }
import ../shape { Shape }
import ../tests/samples { cube, point, pyramid }

fn core_of(corners: [Point], allowance: Allowance) -> Core {
  Core.new(Shape.new(corners).faces, allowance)
}

fn tenths(x: Int, y: Int, z: Int) -> Place {
  Place.of(point(x, y, z), full_size / 10, point(0, 0, 0))
}

test "a border holds just the whole points that keep the allowance" (
  normal: Direction,
  on_face: Point,
  other: Point,
  allowance: Allowance,
) {
  face = Face { normal, offset: normal.height(on_face), corners: [] }
  expect Border.of(face, allowance).holds(other)
    == Gap.of(normal, face.offset, other, full_size, point(0, 0, 0)).keeps(allowance)
}

// With an allowance of 5, the slanted face needs x + y + z to be at most 91.34.
test "a place is rounded away from a face that its nearest point is too near" {
  place = tenths(306, 307, 297)
  expect place.rounded() == point(31, 31, 30)
  expect core_of(pyramid(100), 5).nearest_around(place.rounded(), place) == point(30, 31, 30)
}

test "a tie goes to the first point by x, then y, then z" {
  place = tenths(105, 105, 105)
  expect core_of(pyramid(100), 5).nearest_around(place.rounded(), place) == point(10, 10, 10)
}

test "a block may have no point of the core" {
  core = core_of(cube(0, 100), 10)
  expect core.nearest_around(point(7, 50, 50), tenths(70, 500, 500)) is none
  expect core.nearest_around(point(8, 50, 50), tenths(70, 500, 500)) == point(10, 50, 50)
}

test "a block may run past the range of coordinates" {
  far = each(-max_coordinate, max_coordinate)
  (core, corner) = (core_of(cube(-max_coordinate, max_coordinate), 0), point(far, far, far))
  expect core.nearest_around(corner, Place.of(corner, full_size, point(0, 0, 0))) == corner
}
