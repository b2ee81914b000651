import ../geometry/space { max_coordinate }
import ../shape { Shape }
import ../tests/samples { Spread, ball, box, cube, point, prism, pyramid, scatter }

pub fn limits_of(crystal: [Point], gem_points: [Point]) -> List<Limit> {
  gem = Shape.hull_of(gem_points)
  Shape.hull_of(crystal).faces.map(face => {
    Limit { normal: face.normal, offset: face.offset, corner: gem.extreme(face.normal) }
  })
}

pub fn peak_of(limits: [Limit], allowance: WideAllowance) -> Peak {
  var climb = Climb.new(limits, allowance)
  climb.peak()
}

test "a pyramid peaks in the corner of a pyramid, and all four faces stop it" {
  peak = peak_of(limits_of(pyramid(100), pyramid(1)), 7)
  expect peak.shift == point(7, 7, 7) and peak.faces.sorted() == [0, 1, 2, 3]
}

test "a gem that could slide goes as far as it can" {
  expect peak_of(limits_of(box(100, 20, 50), cube(-1, 1)), 2).shift == point(90, 10, 40)
}

test "an allowance that's far too wide can put the peak out of range" {
  expect peak_of(limits_of(cube(5, 6), pyramid(1)), 1_000_000_000).shift is none
}

fn expect_none_broken(limits: [Limit], allowance: WideAllowance) {
  var climb = Climb.new(limits, allowance)
  _ = climb.peak()
  for face in 0..limits.size {
    expect climb.vertex.excess(climb.constraint(face)).sign() <= 0
  }
}

test "rounding hides no broken constraint" (
  seed: Int,
  a: Spread,
  b: Spread,
  allowance: WideAllowance,
) {
  expect_none_broken(
    limits_of(scatter(seed, 40, a), scatter(seed, 15, b) + [point(0, 0, 0)]),
    allowance,
  )
}

test "rounding hides no broken constraint when every face is a close call" {
  points = each(ball(1, 100, max_coordinate), ball(2, 60, 1000), prism(50), scatter(1, 60, :nudged))
  expect_none_broken(limits_of(points, points), each(0, 1))
}
