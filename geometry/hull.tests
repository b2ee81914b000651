import ../tests/samples { Spread, ball, box, cone, point, prism, scatter, spiral, squash }
import ./shuffled { shuffled_hull }

// A closed surface that has every point on or behind each of its triangles is the hull.
fn expect_wraps(hull: Hull, points: [Point]) {
  var corners = Set<u32>()
  for at, triangle in hull.triangles {
    corners.extend(triangle.corners)
    for point in 0..points.size { expect triangle.rise(points, u32(point)) <= 0 }
    for index, back in triangle.across {
      side = side_of(u32(at), u32(index))
      expect hull.triangles[back / 4].across[back % 4] == side
      expect hull.start(back) == hull.end(side) and hull.end(back) == hull.start(side)
      expect hull.may_have_flats or triangle.rise(points, hull.end(next_side(back))) < 0
    }
  }

  expect hull.triangles.size == 2 * corners.size - 4
}

test "points without a volume have no hull" {
  expect Hull.of([]) is none
  expect Hull.of(box(0, 0, 0)) is none and Hull.of(box(0, 5, 0)) is none
  expect Hull.of(List.filled_by(20, i => point(i, i * i, i + i * i))) is none
}

test "a box is covered by twelve triangles" { expect Hull.of(box(1, 2, 3))?.triangles.size == 12 }

test "the hull wraps scattered points" (seed: Int, count: u8, spread: Spread) {
  points = scatter(seed, count, spread)
  if Hull.of(points) is some(hull) { expect_wraps(hull, points) } else { expect count < 12 }
}

test "the hull wraps a ball, however coarse the grid" {
  points = ball(1, 500, each(4, 30, 1_000_000_000))
  expect_wraps(Hull.of(points) else panic("flat"), points)
}

fn expect_shuffled_wraps(points: [Point]) {
  anchors = find_tetrahedron(points) else panic("flat")
  expect_wraps(shuffled_hull(points, anchors), points)
}

test "the shuffled hull wraps scattered points" (seed: Int, count: u8, spread: Spread) {
  expect_shuffled_wraps(scatter(seed, Int(count) + 12, spread))
}

test "the shuffled hull wraps round shapes, tips and flat faces" {
  expect_shuffled_wraps(
    each(ball(1, 300, 4), ball(2, 300, 1_000_000_000), cone(200), prism(100), spiral(200))
  )
}

test "Quickhull gives no hull if it's stopped partway" (seed: Int, spread: Spread) {
  points = scatter(seed, 60, spread)
  anchors = find_tetrahedron(points) else panic("flat")
  whole = quick_hull(points, anchors, work_limit(points.size)) else panic("it's an easy shape")
  var max_work = 1
  while quick_hull(points, anchors, max_work) is none { max_work += 1 + max_work / 4 }
  expect max_work > points.size and quick_hull(points, anchors, max_work) == whole
}

test "a rounded rise is well within the doubt of the exact one" (seed: Int, spread: Spread) {
  points = squash(scatter(seed, 40, spread), each(1, 1000, 500_000_000))
  builder = Builder.start(points, [0, 1, 2, 3])
  for at in 0..points.size - 2 {
    normal = normal_of(points[at], points[at + 1], points[at + 2]) else continue
    plane = Plane.through(builder.spots[at], builder.spots[at + 1], builder.spots[at + 2])
    for other, point in points {
      exact = F64(normal.height(point) - normal.height(points[at]))
      expect (plane.rise(builder.spots[other]) - exact).abs() <= builder.doubt / 2.0
    }
  }
}
