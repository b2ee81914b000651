import ./tests/samples { ball, point }

test "the claims are tried on a gem that fits and on one that doesn't" {
  (distance, fits) = each((0, true), (950, false))
  (_, _, verdict) = place_hulls(ball(1, 60, 1000), ball(2, 20, 300), point(distance, 0, 0))
  expect (verdict == :fits) == fits
}
