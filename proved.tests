import ./tests/samples { Spread, ball, cone, direction, point, prism, scatter, twisted_curve }

test "the claims are tried on a gem that fits and on one that doesn't" {
  (distance, fits) = each((0, true), (950, false))
  (_, _, verdict) =
    verdict_is_right_for_any_gem(ball(1, 60, 1000), ball(2, 20, 300), point(distance, 0, 0))
  expect (verdict == :fits) == fits
}

test "the claims are tried on a gem that's too large for a contest" {
  (distance, fits) = each((0, true), (600_000_000, false))
  gem = cone(300).map(p => point(p.x / 4, p.y / 4, p.z / 4))
  (_, _, verdict) =
    verdict_is_right_for_any_gem(ball(1, 30, 1_000_000_000), gem, point(distance, 0, distance))
  expect (verdict == :fits) == fits
}

test "the claims are tried on scattered points" (seed: Int, spread: Spread, along: Direction) {
  expect no_point_is_beyond_its_shape(scatter(seed, 40, spread), along) succeeds
}

test "the claims are tried on shapes with tips and flat faces" {
  expect no_point_is_beyond_its_shape(
    each(cone(120), prism(40), twisted_curve(100)),
    direction(3, -1, each(-2, 2)),
  ) succeeds
}

test "the claims about placements are about calls that return" {
  (crystal, points) = (Shape.hull_of(ball(1, 60, 1000)), ball(2, 20, 300))
  (gem, shift) = (Shape.new(points), point(each(0, 950), 0, 0))
  verdict = Room.new(crystal, gem).check(shift)
  expect gem_is_approved_just_if_it_fits(crystal, points, shift) == verdict
  expect fitting_gem_is_never_refused(crystal, points, shift) == verdict
  expect refusal_names_farthest_corner(crystal, gem, shift) == verdict
  expect gap_is_negative_just_if_refused(crystal, gem, shift).1 == verdict
}

test "the claims about clearances and plans are about calls that return" {
  crystal = Shape.hull_of(ball(1, 12, 1000))
  gem = Shape.hull_of(each(ball(2, 20, 300), cone(300)))
  found = plan_keeps_allowance(crystal, gem, 5)
  expect clearance_is_exact_and_least(crystal, gem, found.size, found.shift) == found.clearance
  expect clearance_keeps_just_if_gem_does(crystal, gem, found.size, found.shift, 5)
  expect plan_cannot_grow_at_its_shift(crystal, gem, 5) == found
  expect plan_loses_one_part_in_r(crystal, gem, 5) == found
  expect plan_needs_the_origin(crystal, gem, 5) == found
  expect listed_points_keep_allowance(crystal, gem, 5).plan == found
  expect whole_corner_is_not_moved(crystal, gem, 5).plan == found
  expect plan_loses_one_part_in_r(crystal, gem, 1000) fails :no_room
}
