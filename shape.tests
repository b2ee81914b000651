import ./geometry/space { max_coordinate }
import ./tests/samples { Spread, box, circle, cone, cube, point, prism, pyramid, scatter }

test "a volume is exact, from the least to the greatest" {
  expect Shape.new(pyramid(1)).six_volumes() == 1
  expect Shape.new(box(2, 3, 5)).six_volumes() == 6 * 30
  expect Shape.new(cube(10, 20)).six_volumes() == 6 * 1000
  side: i128 = 2 * max_coordinate
  expect Shape.new(cube(-max_coordinate, max_coordinate)).six_volumes() == 6 * side * side * side
}

test "a prism's volume is its base times its height, and a cone's is a third of that" {
  sides = each(3, 7, 100)
  rim = circle(sides, 0)
  var two_bases: i128 = 0
  for at, a in rim {
    b = rim[(at + 1) % sides]
    two_bases += i128(a.x) * b.y - i128(a.y) * b.x
  }

  expect Shape.new(prism(sides)).six_volumes() == 3 * two_bases * 2000
  expect Shape.new(cone(sides)).six_volumes() == two_bases * 2 * max_coordinate
}

// That changes the first corner, and how each face is cut into triangles.
test "turning a shape over keeps its volume" (seed: Int, spread: Spread) {
  points = scatter(seed, 40, spread)
  turned = points.map(p => point(-p.z, p.x, -p.y))
  expect Shape.hull_of(points).six_volumes() == Shape.hull_of(turned).six_volumes()
}

test "a shape holds an origin that's inside it or on a face, an edge or a corner" {
  (x, y, z) = (each(-1..4), each(-1..4), each(-1..4))
  shape = Shape.new(pyramid(4).map(p => point(p.x - x, p.y - y, p.z - z)))
  expect shape.holds_origin() == (min(min(x, y), z) >= 0 and x + y + z <= 4)
}
