// What it means for the rounded walls to stand for the exact faces, and why they do.

part of walls

// The face goes through its first corner, which the frame covers.
pub spec fn is_anchored(face: Face, frame: Frame) -> Bool {
  face.corners.size > 0
    and frame.covers(face.corners[0])
    and face.offset == face.normal.height(face.corners[0])
}

pub spec fn Tile.is_tame(self) -> Bool {
  opaque

  every k in 0..lanes { is_tame_lane(@slopes.at(k), @offsets[k]) }
}

pub spec fn is_tame_lane(slope: Vector, offset: F32) -> Bool {
  slope.is_within(1.001) and -far <= offset <= far
}

pub spec fn Tile.has(self, lane: Int, plane: Plane, frame: Frame) -> Bool {
  0 <= lane < lanes
    and identical(@slopes.at(lane), Vector.slope_of(plane.normal))
    and is_offset_of(@offsets[lane], plane, frame)
}

// It's the rounded height of some point that's in the plane.
pub spec fn is_offset_of(offset: F32, plane: Plane, frame: Frame) -> Bool {
  opaque

  any point: Point {
    frame.covers(point)
      and plane.normal.height(point) == plane.offset
      and identical(offset, Vector.slope_of(plane.normal).dot(frame.place(point)))
  }
}

proof fn lane_is_right(face: Face, frame: Frame) {
  require is_anchored(face, frame)

  spec slope = Vector.slope_of(face.normal)
  spec offset = slope.dot(frame.place(face.corners[0]))
  claim is_tame_lane(slope, offset)
  claim is_offset_of(offset, Plane { normal: face.normal, offset: face.offset }, frame)

  rough.slope_is_small(face.normal)
}

pub spec fn holds_all(cone: Cone, slopes: Vectors, roundings: F64) -> Bool {
  opaque

  every k in 0..lanes { cone.holds(slopes.at(k), roundings) }
}

// A tile's cone is tighter than it has to be, since its patch's is made from it.
const tile_slop = 4.5

spec fn is_cone_of(cone: Cone, tile: Tile) -> Bool {
  holds_all(cone, tile.slopes, tile_slop)
    and holds_all(cone, tile.slopes, max_slop)
    and low_of(cone).is_within(1.005)
    and high_of(cone).is_within(1.005)
}

spec fn is_below(a: Vector, b: Vector) -> Bool { a.x <= b.x and a.y <= b.y and a.z <= b.z }

proof fn between_error(low: Vector, high: Vector, tile: Tile) {
  require low.is_within(1.001), high.is_within(1.001)
  require every k in 0..lanes {
    is_below(low, tile.slopes.at(k)) and is_below(tile.slopes.at(k), high)
  }

  claim is_cone_of(cone_between(low, high), tile)

  cone = cone_between(low, high)
  prove every k in 0..lanes {
    cone.holds(tile.slopes.at(k), tile_slop) and cone.holds(tile.slopes.at(k), max_slop)
  } by {
    slope = tile.slopes.at(k)
    between_error_on_axis(low.x, high.x, slope.x)
    between_error_on_axis(low.y, high.y, slope.y)
    between_error_on_axis(low.z, high.z, slope.z)
  }
}

proof fn between_error_on_axis(low: F32, high: F32, slope: F32) {
  spec middle = (high + low) * 0.5
  spec spread = (high - low) * 0.5

  require -1.001 <= low <= slope <= high <= 1.001

  claim -1.01 <= middle <= 1.01 and -1.01 <= spread <= 1.01
  claim is_near(F64(slope), F64(middle), F64(spread) + tile_slop * rounding)
  claim is_near(F64(slope), F64(middle), F64(spread) + max_slop * rounding)
}

proof fn widening_error(part: Cone, tile: Tile, low: Vector, high: Vector) {
  require tile.is_tame(), is_cone_of(part, tile), low.is_within(1.005), high.is_within(1.005)
  require is_below(low, low_of(part)), is_below(high_of(part), high)
  claim holds_all(cone_between(low, high), tile.slopes, max_slop)

  prove every k in 0..lanes { cone_between(low, high).holds(tile.slopes.at(k), max_slop) } by {
    slope = tile.slopes.at(k)
    prove part.holds(slope, tile_slop)
    widening_error_on_axis(part.middle.x, part.spread.x, slope.x, low.x, high.x)
    widening_error_on_axis(part.middle.y, part.spread.y, slope.y, low.y, high.y)
    widening_error_on_axis(part.middle.z, part.spread.z, slope.z, low.z, high.z)
  }
}

proof fn widening_error_on_axis(middle: F32, spread: F32, slope: F32, low: F32, high: F32) {
  require -1.01 <= middle <= 1.01,
    -1.01 <= spread <= 1.01,
    -1.005 <= low <= 1.005,
    -1.005 <= high <= 1.005
  require -1.005 <= middle - spread <= 1.005, -1.005 <= middle + spread <= 1.005
  require -1.01 <= slope <= 1.01,
    is_near(F64(slope), F64(middle), F64(spread) + tile_slop * rounding)
  require low <= middle - spread, middle + spread <= high
  claim -1.01 <= (high + low) * 0.5 <= 1.01 and -1.01 <= (high - low) * 0.5 <= 1.01
  claim is_near(F64(slope), F64((high + low) * 0.5), F64((high - low) * 0.5) + max_slop * rounding)
}

pub proof fn Walls.face_is_held(self, tile: Int, lane: Int) {
  require 0 <= tile, 0 <= lane < lanes, tile * lanes + lane < @planes.size
  claim @tiles[tile].has(lane, @planes[tile * lanes + lane], @frame)
  claim @tile_cones[tile / lanes].at(tile % lanes).holds(@tiles[tile].slopes.at(lane), max_slop)
  claim @patch_cones[tile / lanes / lanes].at(tile / lanes % lanes)
    .holds(@tiles[tile].slopes.at(lane), max_slop)
}
