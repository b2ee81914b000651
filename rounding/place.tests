import ../geometry/gap { max_size }
import ../tests/samples { point }

test "a corner is sized and shifted exactly" {
  place = Place.of(point(0, -3, 8), 61_250_000_000, point(-500, -194, -500))
  expect place == Place { x: -500_000_000_000, y: -377_750_000_000, z: -10_000_000_000 }
  expect place.rounded() == point(-500, -378, -10)
  expect move_in_units(place.squared_move(place.rounded())) == 0.25
}

test "a corner can cross the whole range of coordinates" {
  low = point(-max_coordinate, -max_coordinate, -max_coordinate)
  place = Place.of(point(1, 1, 1), max_size, low)
  expect place.rounded() == point(max_coordinate, max_coordinate, max_coordinate)
  expect move_in_units(place.squared_move(place.rounded())) == 0.0
  expect move_in_units(place.squared_move(low)).to_fixed(3) == "3464101615.138"
}

test "no whole point is nearer than the rounded one" (place: Place, other: Point) {
  near = place.rounded()
  beside = Point.of(near.x + other.x % 2, near.y + other.y % 2, near.z + other.z % 2) else other
  expect place.squared_move(near) <= place.squared_move(beside)
}

// The nearest float to 0.3 is less than 0.3, and the nearest to 0.1 is more than 0.1.
test "a move is rounded up" {
  expect move_in_units(square(300_000_000)) == 0.30000000000000004
  expect move_in_units(square(100_000_000)) == 0.1
  expect move_in_units(1) == 1e-9
  expect move_in_units(square(max_billionths) + 1) > 1e9
}

test "a move is only rounded up by a hair" (place: Place, to: Point) {
  squared = place.squared_move(each(to, place.rounded()))
  expect (move_in_units(squared) * 1e9).powi(2) <= F64(squared) * (1.0 + 1e-14)
}
