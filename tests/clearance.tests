import big { Integer }
import gemfit { Allowance, GemSize, Point, Room, Shape, full_size, max_coordinate, max_size }
import ./model/gaps
import ./samples { Spread, ball, cone, cube, direction, point, pyramid, scatter }

test "a pyramid's tightest face depends on where it is" {
  crystal = Shape.new(pyramid(100))
  room = Room.new(crystal, Shape.new(pyramid(40)))
  side = room.clearance(full_size, point(10, 12, 14))
  expect crystal.faces[side.face].normal == direction(-1, 0, 0) and side.corner.x == 0
  expect side.gap.scaled == Integer.from_int(10 * full_size) and side.gap.to_float() == 10.0
  expect side.keeps(10) and not side.keeps(11)

  slant = room.clearance(full_size, point(15, 16, 17))
  expect crystal.faces[slant.face].normal == direction(1, 1, 1)
  expect slant.gap.scaled == Integer.from_int(12 * full_size)
  expect slant.gap.to_float().to_fixed(3) == "6.928" and slant.keeps(6) and not slant.keeps(7)
}

test "a clearance names the deepest face, and a check still names the first" {
  crystal = Shape.new(pyramid(100))
  room = Room.new(crystal, Shape.new(pyramid(40)))
  deepest = room.clearance(full_size, point(-5, 40, 32))
  expect crystal.faces[deepest.face].normal == direction(-1, 0, 0)
  expect deepest.gap.to_float() == -5.0 and not deepest.keeps(0)
  :blocked(block) = room.check(point(-5, 40, 32)) else panic("it fits")
  expect crystal.faces[block.face].normal == direction(1, 1, 1)
  expect block.overshoot.to_float().to_fixed(3) == "4.041"
}

test "one billionth more loses an allowance" {
  room = Room.new(Shape.new(cube(0, 1000)), Shape.new(cube(-50, 50)))
  (size, gap, is_kept) = each((2_500_000_000, 10.0, true), (2_500_000_001, 9.99999995, false))
  clearance = room.clearance(size, point(135, 500, 500))
  expect clearance.gap.along == direction(-1, 0, 0) and clearance.corner.x == -50
  expect clearance.gap.to_float() == gap and clearance.keeps(10) == is_kept
}

test "a tie goes to the first face" {
  room = Room.new(Shape.new(cube(-9, 9)), Shape.new(cube(-1, 1)))
  expect room.clearance(each(1, 9 * full_size, max_size), point(0, 0, 0)).face == 0
}

test "sizes and allowances are refused just past their limits" {
  expect GemSize.of(0) is none and GemSize.of(2_000_000_000_000_000_001) is none
  expect GemSize.of(1) == 1 and GemSize.of(2_000_000_000_000_000_000) == max_size
  expect Allowance.of(-1) is none and Allowance.of(1_000_000_001) is none
  expect Allowance.of(0) == 0 and Allowance.of(1_000_000_000) == 1_000_000_000
}

fn expect_right(crystal: Shape, gem: Shape, size: GemSize, shift: Point) {
  room = Room.new(crystal, gem)
  clearance = room.clearance(size, shift)
  face = crystal.faces[clearance.face]
  expect clearance.face == gaps.tightest(crystal.faces, gem.corners, size, shift)
  expect clearance.corner == gem.extreme(face.normal) and clearance.gap.along == face.normal
  expect clearance.gap.scaled == gaps.gap(face, gem.corners, size, shift)
  expect room.clearance(full_size, shift).gap.scaled.negative == (room.check(shift) != :fits)

  nearest = clearance.gap.to_float().to_int_clamped(1, 999_999_999)
  for allowance in nearest - 1..=nearest + 1 {
    expect clearance.keeps(allowance)
      == gaps.keeps(crystal.faces, gem.corners, size, shift, allowance)
  }
}

test "any shapes, size and shift get the right clearance" (
  seed: Int,
  a: Spread,
  b: Spread,
  size: GemSize,
  shift: Point,
) {
  expect_right(
    Shape.hull_of(scatter(seed, 40, a)),
    Shape.hull_of(scatter(seed, 20, b)),
    size,
    shift,
  )
}

test "a gem that's inside gets the right clearance, among ties" (seed: Int, spread: Spread) {
  (crystal, gem) = (scatter(seed, 60, spread), scatter(seed, 20, :tight))
  size = if spread == :tight { full_size / 4 } else { max_size / 16 }
  expect_right(Shape.hull_of(crystal), Shape.hull_of(gem), size, point(seed % 2, 0, 0))
}

test "a gem that's too large for a contest gets the right clearance" {
  (crystal, gem) = (Shape.new(ball(1, 30, max_coordinate)), Shape.new(cone(300)))
  expect_right(crystal, gem, each(1, full_size / 4, max_size), point(5, -6, 7))
}
