// Why a sieve suspects every face that's crossed.

part of sieve

// How many faces its tiles have room for.
pub spec fn Sieve.face_room(self) -> Int { @tiles.size * lanes }

// The step clears neither the face's leeway, nor its tile's bound, nor its patch's.
pub spec fn Sieve.suspects(self, face: Int, step: Step) -> Bool {
  0 <= face < @face_room()
    and is_in_doubt(@tiles[face / lanes], face % lanes, step)
    and @tile_bounds[face / patch_size].at(face / lanes % lanes).doubts(step)
    and @patch_bounds[face / patch_size / lanes].at(face / patch_size % lanes).doubts(step)
}

pub spec fn Sieve.misses_nothing(self, planes: [Plane], contacts: Contacts) -> Bool {
  opaque

  every face, plane in planes {
    every shift: Point {
      if plane.beyond(contacts.corner_for(face), shift) > 0 { @suspects(face, @step_to(shift)) }
    }
  }
}

// How far the centered corner can go along the face's slope before it crosses, in whole ticks.
spec fn exact_leeway(plane: Plane, corner: Point, centering: Edge) -> Int {
  Plane { normal, offset } = plane
  height = normal.x * (centering.x + corner.x)
    + normal.y * (centering.y + corner.y)
    + normal.z * (centering.z + corner.z)
  ((offset - height) * ticks_per_unit).floor_div(normal.largest_part())
}

// The rounded leeway is never above the exact one.
spec fn is_leeway(leeway: F32, plane: Plane, corner: Point, centering: Edge) -> Bool {
  opaque

  exact = exact_leeway(plane, corner, centering)
  Int.min_value() <= exact <= Int.max_value() and F64(leeway) <= units(exact)
}

spec fn is_leeway_at(
  leeway: F32,
  face: Int,
  planes: [Plane],
  contacts: Contacts,
  centering: Edge,
) -> Bool {
  is_tame_leeway(leeway)
    and (not (0 <= face < planes.size)
      or is_leeway(leeway, planes[face], contacts.corner_for(face), centering))
}

spec fn is_sieve_tile(
  tile: SieveTile,
  at: Int,
  walls: Walls,
  contacts: Contacts,
  centering: Edge,
) -> Bool {
  opaque

  0 <= at < walls.tiles.size
    and identical(tile.slopes, walls.tiles[at].slopes)
    and every k in 0..lanes {
      is_leeway_at(tile.leeways[k], at * lanes + k, walls.planes, contacts, centering)
    }
}

proof fn tile_is_held(tile: SieveTile, at: Int, walls: Walls, contacts: Contacts, centering: Edge) {
  require is_sieve_tile(tile, at, walls, contacts, centering)
  claim has_tame_leeways(tile)
  claim holds_all(walls.tile_cones[at / lanes].at(at % lanes), tile.slopes, max_slop)
  claim holds_all(walls.patch_cones[at / patch_size].at(at / lanes % lanes), tile.slopes, max_slop)
}

proof fn nothing_is_missed(sieve: Sieve, walls: Walls, contacts: Contacts) {
  require sieve.tiles.size == walls.tiles.size
  require every at, tile in sieve.tiles {
    is_sieve_tile(tile, at, walls, contacts, sieve.centering)
  }

  require every at, tile in sieve.tiles {
    sieve.tile_bounds[at / lanes].at(at % lanes).covers(tile)
  }

  require every at, tile in sieve.tiles {
    sieve.patch_bounds[at / patch_size].at(at / lanes % lanes).covers(tile)
  }

  claim sieve.misses_nothing(walls.planes, contacts)

  prove every face, plane in walls.planes {
    every shift: Point {
      if plane.beyond(contacts.corner_for(face), shift) > 0 {
        sieve.suspects(face, sieve.step_to(shift))
      }
    }
  } by {
    (at, lane) = (face / lanes, face % lanes)
    (tile, way) = (sieve.tiles[at], way_from(sieve.centering, shift))
    tile_is_held(tile, at, walls, contacts, sieve.centering)
    crossing_is_seen(tile.leeways[lane], plane, contacts.corner_for(face), sieve.centering, shift)
    bounds.crossed_face_is_in_doubt(tile, lane, way)

    // So neither its tile nor its patch is skipped.
    prove sieve.tile_bounds[at / lanes].at(at % lanes).doubts(Step.of(way))
    prove sieve.patch_bounds[at / patch_size].at(at / lanes % lanes).doubts(Step.of(way))
  }
}

// A shift that crosses a face by the least amount still looks as if it may.
proof fn crossing_is_seen(leeway: F32, plane: Plane, corner: Point, centering: Edge, shift: Point) {
  require is_leeway(leeway, plane, corner, centering), plane.beyond(corner, shift) > 0
  claim may_cross(Vector.slope_of(plane.normal), leeway, way_from(centering, shift))

  way = Way { x: shift.x - centering.x, y: shift.y - centering.y, z: shift.z - centering.z }
  (normal, exact) = (plane.normal, exact_leeway(plane, corner, centering))
  prove identical(way_from(centering, shift), way.rounded())
  rough.ticks_error(normal, way)
  prove exact * normal.largest_part() < ticks_per_unit * way.height(normal)
  prove exact < way.ticks(normal) + way.walk()
  scale = F64(way.walk()) + 1e-9
  rough.slope_is_small(normal)
  rough.slope_error(normal, way, scale)
  rough.length_error(way)
  add_up_crossing(
    leeway,
    exact,
    way.ticks(normal),
    way.walk(),
    Vector.slope_of(normal).fine_dot(way.rounded()),
    way.rounded().fine_walk(),
    scale,
  )
}

proof fn add_up_crossing(
  leeway: F32,
  exact: Int,
  ticks: Component,
  walk: Component,
  height: F64,
  length: F64,
  scale: F64,
) {
  require 0 <= walk <= 12_000_000_000, -walk * ticks_per_unit <= ticks <= walk * ticks_per_unit
  require Int.min_value() <= exact < ticks + walk, F64(leeway) <= units(exact)
  require is_scale(scale),
    scale == F64(walk) + 1e-9,
    is_near(length, F64(walk), 0.001 * F64(walk) + 1e-30)
  require is_near(height, units(ticks), 2.5 * rounding * scale)
  claim F64(leeway) <= height + 4.0 * rounding * length - 1e-9

  prove F64(leeway) <= units(ticks + walk - 1) + 0.01 * rounding * scale by {
    cases exact >= 0, exact >= -walk * ticks_per_unit * 2 - 2
  }
}

proof fn rough_leeway_is_low(
  at: Int,
  lane: Int,
  walls: Walls,
  gem: Shape,
  contacts: Contacts,
  heights: [Row],
) {
  require 0 <= at < walls.tiles.size, 0 <= lane < lanes
  require contacts.are_right(heights, walls, gem), heights.size == walls.tiles.size
  claim is_leeway_at(
    walls.tiles[at].offsets[lane] - heights[at][lane] - doubt_of(walls.frame, gem.walls.frame),
    at * lanes + lane,
    walls.planes,
    contacts,
    edge(gem.walls.frame.center, walls.frame.center),
  )

  (face, offset, height) = (at * lanes + lane, walls.tiles[at].offsets[lane], heights[at][lane])
  prove walls.tiles[at].is_tame()
  leeway_is_tame(offset, height, walls.frame, gem.walls.frame)
  if face < walls.planes.size {
    (plane, corner) = (walls.planes[face], contacts.corner_for(face))
    walls.face_is_held(at, lane)
    prove contacts.is_right_at(face, heights, walls, gem)
    prove gem.walls.frame.covers(corner)
    prove every point: Point {
      if walls.frame.covers(point) and plane.normal.height(point) == plane.offset {
        is_leeway(
          leeway_between(point, corner, plane, walls.frame, gem.walls.frame),
          plane,
          corner,
          edge(gem.walls.frame.center, walls.frame.center),
        )
      }
    } by {
      doubt_is_enough(point, corner, plane, walls.frame, gem.walls.frame)
    }
  }
}

proof fn rounding_is_down(ticks: Int) {
  require Int.min_value() <= ticks <= Int.max_value()
  claim is_tame_leeway(rounded_down(ticks)) and F64(rounded_down(ticks)) <= units(ticks)
}

proof fn leeway_is_tame(offset: F32, height: F32, crystal: Frame, gem: Frame) {
  require -far <= offset <= far, -far <= height <= far
  claim is_tame_leeway(offset - height - doubt_of(crystal, gem))
}

// The point is in the plane, and the corner is the gem's.
spec fn leeway_between(
  point: Point,
  corner: Point,
  plane: Plane,
  crystal: Frame,
  gem: Frame,
) -> F32 {
  slope = Vector.slope_of(plane.normal)
  slope.dot(crystal.place(point)) - slope.dot(gem.place(corner)) - doubt_of(crystal, gem)
}

proof fn doubt_is_enough(point: Point, corner: Point, plane: Plane, crystal: Frame, gem: Frame) {
  require crystal.covers(point), gem.covers(corner), plane.normal.height(point) == plane.offset
  claim is_leeway(
    leeway_between(point, corner, plane, crystal, gem),
    plane,
    corner,
    edge(gem.center, crystal.center),
  )

  (normal, slope) = (plane.normal, Vector.slope_of(plane.normal))
  (outer, inner) = (crystal.way_to(point), gem.way_to(corner))
  exact = exact_leeway(plane, corner, edge(gem.center, crystal.center))
  rough.place_error(crystal, normal, point)
  rough.place_error(gem, normal, corner)
  rough.ticks_error(normal, outer)
  rough.ticks_error(normal, inner)
  prove exact == ((outer.height(normal) - inner.height(normal)) * ticks_per_unit).floor_div(
    normal.largest_part()
  )
  divide_out(
    ticks_per_unit * (outer.height(normal) - inner.height(normal)),
    normal.largest_part(),
    outer.ticks(normal) - inner.ticks(normal),
    outer.walk() + inner.walk(),
  )
  scale = F64(crystal.reach + gem.reach)
  height_in_ticks(
    slope.dot(crystal.place(point)),
    slope.fine_dot(crystal.place(point)),
    outer.ticks(normal),
    crystal.reach,
    crystal.scale(),
  )
  height_in_ticks(
    slope.dot(gem.place(corner)),
    slope.fine_dot(gem.place(corner)),
    inner.ticks(normal),
    gem.reach,
    gem.scale(),
  )
  size_of_doubt(crystal, gem)
  add_up_leeway(
    slope.dot(crystal.place(point)),
    slope.dot(gem.place(corner)),
    doubt_of(crystal, gem),
    outer.ticks(normal),
    inner.ticks(normal),
    crystal.reach,
    gem.reach,
    exact,
    scale,
  )
}

proof fn divide_out(scaled: Int, divisor: Int, guess: Int, error: Int) {
  require divisor > 0, (guess - error) * divisor <= scaled <= (guess + error) * divisor
  claim guess - error <= scaled.floor_div(divisor) <= guess + error
}

spec fn is_height_of(height: F32, ticks: Component, reach: Reach) -> Bool {
  -reach * ticks_per_unit <= ticks <= reach * ticks_per_unit
    and is_within(F64(height), 1.04 * F64(reach))
    and is_near(F64(height), units(ticks), 6.0 * rounding * F64(reach))
}

proof fn height_in_ticks(height: F32, fine: F64, ticks: Component, reach: Reach, scale: F64) {
  require is_scale(scale),
    scale == 1.01 * F64(reach),
    ticks.abs() <= reach * ticks_per_unit,
    is_within(fine, 1.02 * scale)
  require is_near(F64(height), fine, 3.2 * rounding * scale),
    is_near(fine, units(ticks), 2.5 * rounding * scale)
  claim is_height_of(height, ticks, reach)
}

proof fn size_of_doubt(crystal: Frame, gem: Frame) {
  spec scale = F64(crystal.reach + gem.reach)

  claim 15.0 * rounding * scale <= F64(doubt_of(crystal, gem)) <= 0.001 * scale
}

proof fn add_up_leeway(
  offset: F32,
  height: F32,
  doubt: F32,
  outer: Component,
  inner: Component,
  crystal: Reach,
  gem: Reach,
  exact: Component,
  scale: F64,
) {
  require is_scale(scale),
    scale == F64(crystal + gem),
    15.0 * rounding * scale <= F64(doubt) <= 0.001 * scale
  require is_height_of(offset, outer, crystal), is_height_of(height, inner, gem)
  require outer - inner - crystal - gem <= exact <= outer - inner + crystal + gem
  claim F64(offset - height - doubt) <= units(exact)

  prove is_within(F64(offset) - F64(height), 1.05 * scale)

  rough.subtraction_error(offset, height, 1.05 * scale)
  prove F64(offset - height) <= units(exact) + 8.0 * rounding * scale
  rough.subtraction_error(offset - height, doubt, 1.1 * scale)
}
