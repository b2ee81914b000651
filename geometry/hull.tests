import ../tests/samples { Spread, ball, box, point, scatter }

// A closed surface that has every point on or behind each of its triangles is the hull.
fn expect_wraps(hull: Hull, points: [Point]) {
  var corners = Set<u32>()
  for at, triangle in hull.triangles {
    corners.extend(triangle.corners)
    expect points.all(point => not triangle.is_below(point))
    for side, beyond in triangle.across {
      other = hull.triangles[beyond]
      back = other.side_from(triangle.corners[(side + 1) % 3])
      expect other.across[back] == at and other.corners[(back + 1) % 3] == triangle.corners[side]
    }
  }

  expect hull.triangles.size == 2 * corners.size - 4
}

test "points without a volume have no hull" {
  expect Hull.of([]) is none
  expect Hull.of(box(0, 0, 0)) is none and Hull.of(box(0, 5, 0)) is none
  expect Hull.of(List.filled_by(20, i => point(i, i * i, i + i * i))) is none
}

test "a box is covered by twelve triangles" { expect Hull.of(box(1, 2, 3))?.triangles.size == 12 }

test "the hull wraps scattered points" (seed: Int, count: u8, spread: Spread) {
  points = scatter(seed, count, spread)
  if Hull.of(points) is some(hull) { expect_wraps(hull, points) } else { expect count < 12 }
}

test "the hull wraps a ball, however coarse the grid" {
  points = ball(1, 500, each(4, 30, 1_000_000_000))
  expect_wraps(Hull.of(points) else panic("flat"), points)
}
