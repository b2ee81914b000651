// Times the package against plain scans, and checks that they agree. The one argument is roughly
// how many corners each crystal has.

import gemfit { Direction, Point, Room, Shape, max_coordinate }
import random
import ../tests/samples { ball, cone, direction, point, prism, twisted_curve }

const queries = 20_000

data Disagreement { about: Text }

fn main() {
  count = Env.args().first()?.to_int() else 10_000
  measure("ball", ball(1, count, max_coordinate))
  measure("cone", cone(count))
  measure("prism", prism(count / 2))
  measure("curve", twisted_curve(min(count, 2000)))  // No more of it is in range.
}

fn measure(name: Str, points: [Point]) {
  start = Clock.monotonic()
  crystal = Shape.hull_of(points)
  Console.print(
    "{name}: {crystal.corners.size} corners, {crystal.faces.size} faces and "
      + "{crystal.level_sizes.size} levels, built in {Clock.monotonic() - start}"
  )

  measure_extremes(crystal)
  measure_placements(crystal)
}

fn measure_extremes(shape: Shape) {
  directions = ball(2, queries, max_coordinate).map(p => direction(p.x, p.y, p.z))
  (fast, fast_time) = timed(directions, along => along.height(shape.extreme(along)))
  (plain, plain_time) = timed(affordable(directions, shape), along => reach(shape.corners, along))
  if fast[..plain.size] != plain { fail Disagreement { about: "an extreme corner" } }
  Console.print("  extreme: {fast_time} ns, against {plain_time} ns for a scan")
}

// The shifts are between the crystal's middle and its corners, so some fit and some don't.
fn measure_placements(crystal: Shape) {
  gem = Shape.hull_of(ball(3, 100, 300))
  start = Clock.monotonic()
  room = Room.new(crystal, gem)
  setup = Clock.monotonic() - start

  var rng = random.new(4)
  corners = crystal.corners
  middle = [corners.sum(p => Int(p.x)), corners.sum(p => Int(p.y)), corners.sum(p => Int(p.z))].map(
    total => total / corners.size
  )
  shifts = List.filled_by(queries, _ => {
    corner = corners[rng.below(corners.size)]
    percent = min(rng.below(125), 100)
    point(
      middle[0] + (corner.x - middle[0]) * percent / 100,
      middle[1] + (corner.y - middle[1]) * percent / 100,
      middle[2] + (corner.z - middle[2]) * percent / 100,
    )
  })

  limits = crystal.faces.map(face => (face.normal, face.offset - reach(gem.corners, face.normal)))
  (fast, fast_time) = timed(shifts, shift => {
    if room.check(shift) is :blocked(block) { some(block.face) } else { none }
  })

  (plain, plain_time) = timed(affordable(shifts, crystal), shift => {
    limits.find_where(((normal, limit)) => normal.height(shift) > limit)
  })

  if fast[..plain.size] != plain { fail Disagreement { about: "a placement" } }
  Console.print(
    "  check: {fast_time} ns, against {plain_time} ns for a scan. "
      + "{fast.count(face => face is none)} of {queries} fit, and the room took {setup}"
  )
}

fn reach(corners: [Point], along: Direction) -> i128 {
  var most: i128 = along.height(corners[0])
  for corner in corners { most = max(most, along.height(corner)) }
  most
}

// As many of the inputs as a scan can answer in about a second.
fn affordable<T>(inputs: [T], shape: Shape) -> [T] {
  inputs.first_items(200_000_000 / shape.corners.size)
}

// Returns the answers, and the nanoseconds that each took on average.
fn timed<T, R: Owned>(inputs: [T], answer: fn(T) -> R) -> (List<R>, Int) {
  start = Clock.monotonic()
  answers = inputs.map(input => answer(input))
  (answers, (Clock.monotonic() - start).micros() * 1000 / inputs.size)
}
