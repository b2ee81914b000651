import gemfit {
  Allowance, Plan, PlanError, Point, Room, Shape, full_size, max_coordinate, max_size,
}
import random
import ./model/gaps
import ./model/shifts { fits_somewhere }
import ./samples {
  Spread, ball, box, cone, cube, point, pyramid, scattered_crystal, scattered_gem, squash,
}

// Checks a plan, or "no room", against the plain versions. It has to keep the allowance, and no
// larger gem may have a unit to spare.
fn checked_plan(crystal_points: [Point], gem_points: [Point], allowance: Allowance) -> Plan? {
  (crystal, gem) = (Shape.hull_of(crystal_points), Shape.hull_of(gem_points))
  plan = Plan.new(crystal, gem, allowance) catch :no_room {
    expect not fits_somewhere(crystal.faces, gem_points, 1, allowance + 1)
    return none
  }

  expect_snug(plan, crystal, gem, allowance)
  expect not fits_somewhere(crystal.faces, gem_points, plan.size + 1, allowance + 1)
  plan
}

fn expect_snug(plan: Plan, crystal: Shape, gem: Shape, allowance: Allowance) {
  expect gaps.keeps(crystal.faces, gem.corners, plan.size, plan.shift, allowance)
  expect not gaps.keeps(crystal.faces, gem.corners, plan.size + 1, plan.shift, allowance)
  expect plan.clearance == Room.new(crystal, gem).clearance(plan.size, plan.shift)
}

test "the plain search finds a lone shift that isn't whole" {
  faces = Shape.new(cube(0, 7)).faces
  expect fits_somewhere(faces, cube(-1, 1), 1_500_000_000, 2)
  expect not fits_somewhere(faces, cube(-1, 1), 1_500_000_001, 2)
}

test "a cube is planned in a cube" {
  (allowance, low, high) = each((10, 9_780_000_000, 9_800_000_000), (498, 20_000_000, 40_000_000))
  expect checked_plan(cube(0, 1000), cube(-50, 50), allowance) is some(plan)
    and low <= plan.size <= high
}

test "there's no room if the allowance takes it all" {
  (crystal, gem) = (Shape.new(cube(0, 1000)), Shape.new(each(cube(-50, 50), pyramid(1))))
  expect Plan.new(crystal, gem, each(500, 501, 1_000_000_000)) fails :no_room
  expect "{PlanError.no_room}" == "no room"
}

test "a gem that doesn't hold the origin is refused, whether or not it has room" {
  expect Plan.new(
    Shape.new(cube(0, 1000)),
    Shape.new(cube(10, 20)),
    each(10, 500),
  ) fails :origin_outside
}

test "a cube is planned in a pyramid" {
  plan = checked_plan(pyramid(1_000_000), cube(0, 1000), 100) else panic("no room")
  expect 333_174_020_956 <= plan.size <= 333_175_598_306 and plan.share.to_fixed(4) == "0.2219"
  expect (plan.volume / (F64(plan.size) / 1e6).powi(3) - 1.0).abs() < 1e-15
}

test "the smallest gem is planned in the largest crystal" {
  plan = checked_plan(cube(-max_coordinate, max_coordinate), pyramid(1), 0) else panic("no room")
  expect plan.size >= 1_999_999_998_000_000_000 and plan.share.to_fixed(6) == "0.166667"
}

test "the largest gem is planned at the least size" {
  gem = cube(-max_coordinate, max_coordinate)
  plan = checked_plan(cube(0, 4), gem, 1) else panic("no room")
  expect plan.size == 1 and plan.volume == 8.0 and plan.share == 0.125
  expect checked_plan(cube(0, 1), gem, 0) is none
}

test "the largest crystal has room for all but the largest allowance" {
  crystal = cube(-max_coordinate, max_coordinate)
  expect checked_plan(crystal, cube(-1, 1), 999_999_998)?.volume == 64.0
  expect checked_plan(crystal, cube(-1, 1), 1_000_000_000) is none
}

fn flake(scale: Int) -> List<Point> { pyramid(1000 * scale).map(p => point(p.x, p.y, p.z / 1000)) }

test "a gem that's under a unit thick may be lost to whole shifts" {
  expect checked_plan(box(1000, 1000, 22), flake(1), 10) is some(plan)
    and plan.size == 1_000_000
    and plan.shift == point(989, 989, 11)
  expect checked_plan(box(1000, 1000, 21), flake(1), 10) is none
  faces = Shape.new(box(1000, 1000, each(21, 22))).faces
  expect gaps.keeps(faces, flake(1), 980_000_000, point(10, 10, 10), 10)
}

test "finer units win that gem back" {
  crystal = box(1_000_000, 1_000_000, each(21_000, 22_000))
  expect checked_plan(crystal, flake(1000), 10_000)?.size == 979_999_000
}

// The gem is a plate, so whatever its size, one part in that radius is the size that's 2 units
// thick.
test "a plan loses at most one part in the radius of a ball that the best gem holds" (seed: Int) {
  var rng = random.new(seed)
  (thickness, allowance) = (1 + rng.below(100), rng.below(4))
  gem = box(100, 100, thickness)
  crystal = Shape.hull_of(squash(ball(seed, 6, 300), 1 + rng.below(30)) + pyramid(9))
  size = Plan.new(crystal, Shape.new(gem), allowance).size catch :no_room { 0 }

  most_lost = 2 * full_size / thickness + 1
  expect not fits_somewhere(crystal.faces, gem, size + most_lost + 1, allowance)
}

test "a gem that's too large for a contest is planned" {
  expect checked_plan(ball(1, 8, 1_000_000), cone(300), 50) is not none
}

type Margin = zero | slight | wide

// The origin is inside some of these gems, and a corner of others.
test "any shapes get the right plan" (seed: Int, a: Spread, b: Spread, margin: Margin) {
  allowance = match margin {
    :zero => 0
    :slight => seed.floor_mod(12)
    :wide => seed.floor_mod(12) * 50_000_000
  }

  _ = checked_plan(scattered_crystal(seed, a), scattered_gem(seed +% 1, b), allowance)
}

test "a thin, slanted crystal gets the right plan" (seed: Int, spread: Spread, is_needle: Bool) {
  crystal = ball(seed, 9, max_coordinate / 2).map(p => {
    point(p.x, if is_needle { p.x + p.y / 10_000_000 } else { p.y }, p.x + p.z / 10_000_000)
  })

  _ = checked_plan(crystal, scattered_gem(seed, spread), seed.floor_mod(16))
}

// In so small a ball, rounding the shift often brings another face nearest.
test "a plan is snug where many faces are nearly as tight" (seed: Int) {
  (crystal, gem) = (Shape.hull_of(ball(seed, 60, 20)), Shape.hull_of(ball(seed, 30, 1000)))
  expect_snug(Plan.new(crystal, gem, 3), crystal, gem, 3)
}

test "the order of the points doesn't change a plan, even if the gem could slide" (seed: Int) {
  var crystal = each(box(900, 50, 400), ball(seed, 30, 1000)), gem = cube(-3, 4)
  var rng = random.new(seed)
  plan = Plan.new(Shape.hull_of(crystal), Shape.new(gem), 5)
  rng.shuffle(edit crystal)
  rng.shuffle(edit gem)
  expect Plan.new(Shape.hull_of(crystal), Shape.new(gem), 5) == plan
}
