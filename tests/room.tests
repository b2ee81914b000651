import gemfit { Point, Room, Shape, max_coordinate }
import random
import ./plain
import ./samples { Spread, ball, box, cone, direction, point, prism, scatter }

// Compares the whole verdict with a test of every corner against every face.
fn expect_right(room: Room, crystal: Shape, gem: [Point], shift: Point) -> Bool {
  planes = crystal.faces.map(face => {
    plain.Plane { normal: plain.of_direction(face.normal), offset: face.offset }
  })

  first = planes.find_where(plane => plain.overshoot(plane, gem, shift) > 0)
  match room.check(shift) {
    :fits => expect first is none
    :blocked(block) => {
      expect first == block.face and gem.has(block.corner)
      expect block.overshoot.along == crystal.faces[block.face].normal
      expect block.overshoot.scaled == plain.overshoot(planes[block.face], gem, shift)
      expect block.overshoot.scaled == plain.overshoot(planes[block.face], [block.corner], shift)
    }
  }

  first is none
}

test "a gem may touch a face, and is blocked one unit later" {
  crystal = Shape.new(box(10, 10, 10))
  room =
    Room.new(crystal, Shape.new([point(0, 0, 0), point(4, 1, 1), point(0, 3, 0), point(0, 0, 3)]))
  expect room.check(point(0, 0, 0)) == :fits and room.check(point(6, 7, 7)) == :fits
  :blocked(block) = room.check(point(7, 7, 7)) else panic("it fits")
  expect crystal.faces[block.face].normal == direction(1, 0, 0)
  expect block.corner == point(4, 1, 1) and block.overshoot.to_float() == 1.0
}

test "a shape fits in itself only where it is" {
  shape = Shape.new(each(ball(1, 150, max_coordinate), cone(80), prism(40)))
  room = Room.new(shape, shape)
  for x in -1..=1 {
    for y in -1..=1 {
      for z in -1..=1 {
        expect (room.check(point(x, y, z)) == :fits) == (x == 0 and y == 0 and z == 0)
      }
    }
  }
}

test "a gem that swallows the crystal doesn't fit" {
  expect Room.new(Shape.new(box(1, 1, 1)), Shape.new(box(9, 9, 9))).check(point(-4, -4, -4))
    != :fits
}

test "a gem can be shifted from one end of the range, and past the other" {
  far = max_coordinate
  gem = Shape.new(box(5, 5, 5).map(corner => point(far - corner.x, corner.y, corner.z)))
  room = Room.new(Shape.new(box(far, 5, 5)), gem)
  expect room.check(point(5 - far, 0, 0)) == :fits
  expect room.check(point(far, 0, 0)) is :blocked(block) and block.overshoot.scaled == far
}

// Here even the crystal's faces come from the plain version.
test "a gem fits just when every corner is within every face" (seed: Int, spread: Spread) {
  unit = if spread == :tight { 1 } else { max_coordinate / 8 }
  crystal = scatter(seed, 20, spread)
    .map(p => if spread == :tight { point(4 * p.x, 4 * p.y, 4 * p.z) } else { p })
  gem = scatter(seed, 12, :tight).map(p => point(unit * p.x, unit * p.y, unit * p.z))
  room = Room.new(Shape.hull_of(crystal), Shape.hull_of(gem))
  planes = plain.faces(crystal)
  for step in scatter(seed, 40, :tight) {
    shift = point(2 * unit * step.x, 2 * unit * step.y, 2 * unit * step.z)
    expect (room.check(shift) == :fits)
      == planes.all(plane => plain.overshoot(plane, gem, shift) <= 0)
  }
}

test "any shapes and any shift get the right verdict" (
  seed: Int,
  a: Spread,
  b: Spread,
  shift: Point,
) {
  (crystal, gem) = (Shape.hull_of(scatter(seed, 60, a)), scatter(seed, 30, b))
  _ = expect_right(Room.new(crystal, Shape.hull_of(gem)), crystal, gem, shift)
}

type Radius = small | medium | huge

test "verdicts are right on both sides of where the gem first touches" (seed: Int, size: Radius) {
  radius = match size {
    :small => 40
    :medium => 20_000
    :huge => max_coordinate / 2
  }

  crystal = Shape.hull_of(ball(seed, 150, radius).map(p => point(p.x + radius, p.y, p.z / 2)))
  gem = ball(seed, 20, radius / 5)
  room = Room.new(crystal, Shape.hull_of(gem))
  var rng = random.new(seed)
  var inside = point(radius, 0, 0)
  var outside =
    point(radius * rng.below(3), radius * (2 * rng.below(2) - 1), rng.below(radius) - radius / 2)
  expect expect_right(room, crystal, gem, inside) and not expect_right(room, crystal, gem, outside)
  for _ in 0..=u64(radius).bit_width() {
    middle =
      point((inside.x + outside.x) / 2, (inside.y + outside.y) / 2, (inside.z + outside.z) / 2)
    if expect_right(room, crystal, gem, middle) { inside = middle } else { outside = middle }
  }
}

const fixed_gem = Shape.new(box(4, 4, 4)) catch _ { panic("a box has a volume") }
const fixed_room = Room.new(fixed_gem, fixed_gem)

test "a shape and a room can be constants" {
  expect fixed_room.check(point(0, 0, 0)) == :fits and fixed_room.check(point(0, 1, 0)) != :fits
}
