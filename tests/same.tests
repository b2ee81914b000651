// The package gives exactly the answers of its plain version, in tests/model.

import gemfit { Direction, Point, Room, Shape, max_coordinate }
import random
import ./model/model { Model }
import ./samples { Spread, ball, cone, point, prism, scatter, twisted_curve }
import ./stones { cut_gem, sawn_block, scanned_crystal }

// Along a face's normal all of its corners tie.
fn expect_same_shape(points: [Point], directions: [Direction]) {
  model = Model.of(points) else {
    expect Shape.hull_of(points) fails :flat
    return
  }

  shape = Shape.hull_of(points)
  expect model.has_parts_of(shape)
  for along in directions + model.faces.map(face => face.normal) {
    expect shape.extreme(along) == model.extreme(along)
  }
}

fn expect_same_verdicts(crystal: [Point], gem: [Point], shifts: [Point]) {
  room = Room.new(Shape.hull_of(crystal), Shape.hull_of(gem))
  model = Model.of(crystal) else panic("flat")
  expect model.has_verdicts_of(room, Model.of(gem) else panic("flat"), shifts)
}

test "scattered points make the same shape" (
  seed: Int,
  count: u8,
  spread: Spread,
  directions: [Direction],
) {
  expect_same_shape(scatter(seed, count, spread), directions)
}

test "a ball of any size is the same shape" (seed: Int, bits: u8, directions: [Direction]) {
  expect_same_shape(ball(seed, 100, max_coordinate >> (bits % 30)), directions)
}

test "awkward shapes are the same" {
  expect_same_shape(each(ball(1, 900, 9), cone(200), prism(100), twisted_curve(200)), [])
}

test "a planner's stones get the same answers" (seed: Int, is_sawn: Bool) {
  var rng = random.new(seed)
  crystal = if is_sawn { sawn_block(edit rng) } else { scanned_crystal(edit rng, 200) }
  gem = cut_gem(edit rng, 2_500_000.0)
  expect_same_shape(crystal, [])
  expect_same_shape(gem, [])
  expect_same_verdicts(crystal, gem, ball(seed, 30, rng.below(2_000_000)))
}

test "scattered shapes get the same verdicts" (seed: Int, a: Spread, b: Spread, shifts: [Point]) {
  near = shifts.map(shift => point(shift.x % 4, shift.y % 4, shift.z % 4))
  expect_same_verdicts(scatter(seed, 60, a), scatter(seed / 2, 30, b), shifts + near)
}
