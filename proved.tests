import ./tests/samples { Spread, ball, cone, direction, point, prism, scatter, twisted_curve }

test "the claims are tried on a gem that fits and on one that doesn't" {
  (distance, fits) = each((0, true), (950, false))
  (_, _, verdict) = place_hulls(ball(1, 60, 1000), ball(2, 20, 300), point(distance, 0, 0))
  expect (verdict == :fits) == fits
}

test "the claims are tried on a gem that's too large for a contest" {
  (distance, fits) = each((0, true), (600_000_000, false))
  gem = cone(300).map(p => point(p.x / 4, p.y / 4, p.z / 4))
  (_, _, verdict) = place_hulls(ball(1, 30, 1_000_000_000), gem, point(distance, 0, distance))
  expect (verdict == :fits) == fits
}

test "the claims are tried on scattered points" (seed: Int, spread: Spread, along: Direction) {
  expect extreme_of(scatter(seed, 40, spread), along) succeeds
}

test "the claims are tried on shapes with tips and flat faces" {
  expect extreme_of(
    each(cone(120), prism(40), twisted_curve(100)),
    direction(3, -1, each(-2, 2)),
  ) succeeds
}

test "the claims about clearances and plans are about calls that return" {
  crystal = Shape.hull_of(ball(1, 12, 1000))
  gem = Shape.hull_of(each(ball(2, 20, 300), cone(300)))
  found = plan_for(crystal, gem, 5)
  expect measure(crystal, gem, found.size, found.shift, 5).1
  expect list_for(crystal, gem, 5).plan == found
  expect plan_for(crystal, gem, 1000) fails :no_room
}
