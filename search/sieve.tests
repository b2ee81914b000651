import ../geometry/space { Direction, max_coordinate }
import ../tests/samples { Spread, ball, point, scatter }

// Puts the gem exactly on each corner of each face. Rounding mustn't clear a face that's touched,
// or it could clear one that's crossed by the least amount.
fn expect_touches_offered(crystal: Shape, gem: Shape) {
  walls = crystal.walls
  (contacts, profile) = Contacts.find(walls, gem)
  sieve = Sieve.new(walls, gem, contacts, profile)
  for at, face in crystal.faces {
    expect contacts.at(at) == gem.extreme(face.normal)
    for corner in face.corners {
      var way = edge(contacts.at(at), corner)

      // With no shift from the center nothing is rounded, so there the face is crossed instead.
      if way == sieve.centering {
        Direction { x, y, z } = face.normal
        way = Edge { x: way.x + x.sign(), y: way.y + y.sign(), z: way.z + z.sign() }
      }

      shift = Point.of(way.x, way.y, way.z) else continue
      expect sieve.first(shift, offered => offered == at) == at
    }
  }
}

test "the least crossing of any one face is found" (seed: Int, a: Spread, b: Spread) {
  expect_touches_offered(
    Shape.hull_of(scatter(seed, 100, a)),
    Shape.hull_of(scatter(seed / 2, 30, b)),
  )
}

test "one near face isn't hidden by the far ones in its tile or its patch" (
  seed: Int,
  crystal_bits: u8,
  gem_bits: u8,
  away: Point,
) {
  crystal = ball(seed, 200, max_coordinate >> (1 + crystal_bits % 26))
  gem = ball(seed / 2, 40, max_coordinate >> (gem_bits % 26))
  expect_touches_offered(
    Shape.hull_of(crystal.map(p => point(p.x + away.x / 2, p.y + away.y / 2, p.z / 2))),
    Shape.hull_of(gem),
  )
}

test "a gem that's all but the crystal itself" (seed: Int, bits: u8) {
  corners = ball(seed, 100, (max_coordinate - 1) >> (bits % 26))
  nudges = scatter(seed, corners.size, :tight)
  gem = List.filled_by(
    corners.size,
    at => point(corners[at].x + nudges[at].x / 2, corners[at].y, corners[at].z),
  )
  expect_touches_offered(Shape.hull_of(corners), Shape.hull_of(gem))
}

fn expect_just_under(normal: Direction, touch: Point, corner: Point) {
  plane = Plane { normal, offset: normal.height(touch) }
  leeway = close_leeway(plane, corner, Edge { x: 0, y: 0, z: 0 })
  ticks = i128((F64(leeway) * F64(ticks_per_unit)).ceil().to_int() else panic("not finite"))
  exact = ((plane.offset - normal.height(corner)) * ticks_per_unit).floor_div(normal.largest_part())
  expect ticks <= exact and exact - ticks <= 1 + exact.abs() / 1_000_000
}

test "a close leeway is just under the exact one" (normal: Direction, touch: Point, corner: Point) {
  expect_just_under(normal, touch, corner)
}

test "a close leeway that would round up is rounded down" {
  expect_just_under(
    Direction { x: 3, y: 1, z: 0 },
    point(0, each(1, -2, 999_999_997), 0),
    point(0, 0, 0),
  )
}

// A sieve that offered every face would meet all of its claims.
test "a gem that's well inside is offered no face" {
  (crystal, gem) =
    (Shape.hull_of(ball(1, each(20, 400), 1_000_000)), Shape.hull_of(ball(2, 30, 1000)))
  (contacts, profile) = Contacts.find(crystal.walls, gem)
  expect Sieve.new(crystal.walls, gem, contacts, profile).first(point(5000, -3000, 200), _ => true)
    is none
}
