// Why the margin of a rounded rise is enough.

part of lists

pub spec fn Entry.way(self) -> Way { Way { x: @x, y: @y, z: @z } }

// An edge that rises is above its floor, and one that's as far above 0 does rise.
spec fn is_judged(edge: Entry, direction: Direction, rise: F32, floor: F32) -> Bool {
  if edge.way().height(direction) > 0 { rise > floor } else { not (rise > -floor) }
}

proof fn rise_error(edge: Entry, direction: Direction) {
  spec along = Vector.along(direction)
  spec way = Vector { x: F32(edge.x), y: F32(edge.y), z: F32(edge.z) }

  claim is_judged(edge, direction, along.dot(way), floor_of(along, way))

  (height, scale) = (edge.way().height(direction), weight(along, way))
  rough.weight_range(direction, edge.way())
  if (direction.x == 0 or edge.x == 0)
      and (direction.y == 0 or edge.y == 0)
      and (direction.z == 0 or edge.z == 0) {
    zero_is_exact(along, way)
  } else {
    rough.along_error(direction, edge.way(), scale)
    rough.fine_keeps_sign(height)
    floor_size(along, way)
    add_up_rise(along.dot(way), floor_of(along, way), fine(height), scale)
  }
}

proof fn zero_is_exact(along: Vector, way: Vector) {
  require along.is_within(1e19), way.is_within(5e9)
  require along.x == 0.0 or way.x == 0.0,
    along.y == 0.0 or way.y == 0.0,
    along.z == 0.0 or way.z == 0.0
  claim along.dot(way) == 0.0 and floor_of(along, way) == 0.0
}

proof fn floor_size(along: Vector, way: Vector) {
  require along.is_within(1e19), way.is_within(5e9), weight(along, way) >= 0.5
  claim -weight(along, way) <= F64(floor_of(along, way)) <= -7.9 * rounding * weight(along, way)

  rough.unseal_dot(along.abs(), way.abs())
}

proof fn add_up_rise(rise: F32, floor: F32, exact: F64, scale: F64) {
  require is_large_scale(scale), -scale <= F64(floor) <= -7.9 * rounding * scale
  require is_within(F64(rise), 1.1 * scale),
    is_within(exact, 1.1 * scale),
    is_near(F64(rise), exact, 5.6 * rounding * scale)
  claim if exact >= 0.0 { rise > floor }
  claim if exact <= 0.0 { not (rise > -floor) }
}
