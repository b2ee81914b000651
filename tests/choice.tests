import gemfit { Choice, ChoiceError, Plan, Shape, max_coordinate }
import ./samples { around_origin, box, cube, point, pyramid }

test "the greatest volume is chosen, and not the greatest size, and a tie goes to the first" {
  crystal = Shape.new(box(4000, 2000, 1000))
  gems = [(5, 5, 5), (10, 20, 40), (40, 20, 10), (40, 20, 10)].map(
    ((x, y, z)) => Shape.new(around_origin(x, y, z))
  )
  Choice { gem, plan } = Choice.best_of(crystal, gems, 10)
  expect gem == 2 and plan == Plan.new(crystal, gems[2], 10)
  expect 48_900_000_000 <= plan.size <= 49_000_000_000 and 0.935 <= plan.share <= 0.942
  expect Plan.new(crystal, gems[0], 10).size > plan.size
}

test "volumes that no float can tell apart are compared exactly" {
  far = max_coordinate
  whole = Shape.new(cube(-far, far))
  chip = [point(far - 1, far, far), point(far, far - 1, far), point(far, far, far - 1)]
  chipped = Shape.new(whole.corners[..7] + chip)
  expect Plan.new(whole, chipped, 10).volume == Plan.new(whole, whole, 10).volume
  expect Choice.best_of(whole, [chipped, whole], 10).gem == 1
  expect Choice.best_of(whole, [whole, chipped], 10).gem == 0
}

// The crystal has a point that is over a unit from each face, but holds no cube that is 2 wide.
test "gems with no room are skipped, and there's no room if none is left" {
  (crystal, small) = (Shape.new(pyramid(5)), Shape.new(cube(0, 1)))
  huge = Shape.new(cube(-max_coordinate, max_coordinate))
  expect Choice.best_of(crystal, [huge, small, huge], 0).gem == 1
  expect Choice.best_of(crystal, [huge, huge], 0) fails :no_room
  expect Choice.best_of(Shape.new(box(4000, 2000, 1000)), [], 10) fails :no_room
}

test "a list is refused for its first gem that doesn't hold the origin, even with no room" {
  (good, bad) = (Shape.new(cube(-5, 5)), Shape.new(cube(10, 20)))
  expect Choice.best_of(
    Shape.new(cube(0, 1000)),
    [good, bad, good, bad],
    each(10, 500),
  ) fails :origin_outside(1)
  expect "{ChoiceError.origin_outside(1)}" == "the gem at index 1 doesn't hold the origin"
}
