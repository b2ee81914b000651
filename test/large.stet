// Runs large and awkward shapes, which are too slow for an ordinary test.

import gemfit { CuttingList, Plan, Point, Room, Shape, full_size, max_coordinate }
import random
import ../tests/model/gaps { keeps }
import ../tests/samples {
  ball, bowl, circle, cone, direction, facet, point, prism, pyramid, scatter, spiral, twisted_curve,
}
import ../tests/steps { lists_of, longest_search, step_limit }
import ../tests/stones { scanned_crystal }

data Wrong { shape: Text, about: Text }

const max_heights = 200_000_000

fn main() {
  far = max_coordinate
  examine("ball", ball(1, 100_000, far))
  examine("cone", cone(50_000))
  examine("prism", prism(25_000))
  examine("curve", twisted_curve(2000))
  examine("shallow cone", circle(50_000, 0) + [point(0, 0, 1)])
  examine("shallow double cone", circle(50_000, 0) + [point(far / 2, 5, 1), point(-far / 2, 0, -1)])
  examine("cone with a low tip", circle(50_000, 0) + [point(0, 0, far), point(far - 9, 0, 10)])
  examine("two arcs", List.filled_by(50_000, i => skew_arcs(i / 2 - 12_500, i % 2 == 0)))
  examine("bowl", bowl(200))
  examine("solid block", List.filled_by(125_000, i => point(i % 50, i / 50 % 50, i / 2500)))
  examine("nudged grid", scatter(3, 20_000, :nudged))
  examine(
    "thin slanted disc",
    ball(4, 10_000, far / 2).map(p => point(p.x, p.y, p.x + p.z / 10_000_000)),
  )
  examine("cone with many tips", circle(20_000, 0) + scatter(5, 12, :anywhere))

  // Quickhull gives way on both of these.
  examine("spiral under a small facet", spiral(5000) + facet(5000, 1_000_000))
  examine("cone with a tiny facet", circle(10_000, 0) + facet(10_000, 10_000))
  var rng = random.new(6)
  examine("scanned crystal", scanned_crystal(edit rng, 10_000))
}

fn skew_arcs(t: Int, is_upper: Bool) -> Point {
  if is_upper { point(t, 0, 500_000_000 - t * t) } else { point(0, t, t * t - 500_000_000) }
}

fn examine(name: Str, points: [Point]) {
  start = Clock.monotonic()
  shape = Shape.hull_of(points)
  Console.print("{name}: {shape.level_sizes[0]} corners in {Clock.monotonic() - start}")

  // Each edge belongs to two faces, so Euler's formula notices a face that's missing.
  edges = shape.faces.sum(face => face.corners.size) / 2
  expect_that(shape.corners.size - edges + shape.faces.size == 2, name, "the number of faces")
  for face in shape.faces {
    expect_that(face.corners.has(shape.extreme(face.normal)), name, "a face's extreme corner")
  }

  steps = longest_search(lists_of(shape.corners))
  expect_that(steps <= step_limit(shape.corners.size), name, "{steps} steps")
  expect_that(
    shape.level_sizes.size <= 2 * shape.corners.size.bit_width(),
    name,
    "the number of levels",
  )

  // The largest shapes only have time for some of their faces.
  stride = (shape.faces.size * points.size).ceil_div(max_heights)
  for at in 0..shape.faces.size.ceil_div(stride) {
    face = shape.faces[at * stride]
    expect_that(
      points.all(p => face.normal.height(p) <= face.offset),
      name,
      "a point beyond a face",
    )
  }

  for toward in ball(2, 50, max_coordinate) {
    along = direction(toward.x, toward.y, toward.z)
    reach = along.height(shape.extreme(along))
    expect_that(points.all(p => along.height(p) <= reach), name, "an extreme corner")
  }

  room = Room.new(shape, shape)
  expect_that(room.check(point(0, 0, 0)) == :fits, name, "fitting in itself")
  expect_that(room.check(point(0, 0, 1)) != :fits, name, "a shift of one unit")
  examine_plan(name, shape)
}

// Planning itself checks that no larger gem fits.
fn examine_plan(name: Str, crystal: Shape) {
  gem = Shape.new(pyramid(1))
  Plan { size, shift, .. } = Plan.new(crystal, gem, 1) catch :no_room {
    expect_that(crystal.width(direction(0, 0, 1)).scaled <= 4, name, "no room")
    return
  }

  expect_that(keeps(crystal.faces, gem.corners, size, shift, 1), name, "a plan's allowance")
  expect_that(not keeps(crystal.faces, gem.corners, size + 1, shift, 1), name, "a plan's size")
  points = CuttingList.new(crystal, gem, 1).points
  expect_that(keeps(crystal.faces, points, full_size, point(0, 0, 0), 1), name, "a cutting list")
}

fn expect_that(holds: Bool, shape: Str, about: Str) {
  if not holds { fail Wrong { shape, about } }
}
