// A shape's faces, packed for testing sixteen at a time. Sixteen faces in a row make a tile, and
// sixteen tiles make a patch. The faces of a tile or a patch face much the same way.

part proofs/walls

import ../geometry/rough {
  Cone, Frame, Row, Vector, Vectors, far, greatest, is_near, lanes, least, max_slop, rounding,
}
import ../geometry/space { Direction, Height, Point }
import ../geometry/surface { Face }

// How many faces each has.
pub const tile_size = lanes
pub const patch_size = lanes * tile_size

pub data Plane { normal: Direction, offset: Height }

// How far beyond the plane a shifted corner is, times the length of the plane's normal.
pub spec fn Plane.beyond(self, corner: Point, shift: Point) -> Int {
  @normal.x * (corner.x + shift.x)
    + @normal.y * (corner.y + shift.y)
    + @normal.z * (corner.z + shift.z)
    - @offset
}

// Each lane has a face's slope, and an offset that's scaled with it and measured from the shape's
// center. A spare lane's offset is `far`, so nothing crosses it.
pub data Tile { slopes: Vectors, offsets: Row }

// Each lane is the cone of one tile or one patch.
pub data Cones { middle: Vectors = Vectors {}, spread: Vectors = Vectors {} }

pub type Walls {
  pub readonly frame: Frame,
  pub readonly planes: List<Plane>,
  pub readonly tiles: List<Tile>,
  // Roughly where each tile is on the shape.
  pub readonly spots: List<Vectors>,
  pub readonly tile_cones: List<Cones>,
  pub readonly patch_cones: List<Cones>,
}
  claim @tiles.size == @planes.size.ceil_div(lanes)
  claim @tile_cones.size == @tiles.size.ceil_div(lanes)
  claim @patch_cones.size == @tile_cones.size.ceil_div(lanes)
  claim every tile in @tiles { tile.is_tame() }
  claim every face, plane in @planes { @tiles[face / lanes].has(face % lanes, plane, @frame) }
  claim every at, tile in @tiles {
    holds_all(@tile_cones[at / lanes].at(at % lanes), tile.slopes, max_slop)
  }
  claim every at, tile in @tiles {
    holds_all(@patch_cones[at / lanes / lanes].at(at / lanes % lanes), tile.slopes, max_slop)
  }

pub simd fn Walls.of(faces: [Face], frame: Frame) -> Walls {
  proved require every face in faces { is_anchored(face, frame) }
  claim result.are_those_of(faces) and result.frame == frame

  planes = faces.map(face => Plane { normal: face.normal, offset: face.offset })
  tile_count = faces.size.ceil_div(lanes)
  var tiles = List<Tile>(), spots = List.filled(tile_count.ceil_div(lanes), Vectors {})
  tiles.reserve_exact(tile_count)
  for at in 0..tile_count {
    invariant tiles.size == at
    invariant every face in 0..min(at * lanes, faces.size) {
      tiles[face / lanes].has(face % lanes, planes[face], frame)
    }

    (tile, spot) = Tile.of(faces[at * lanes..].first_items(lanes), frame)
    spots[at / lanes].set(at % lanes, spot)
    tiles.push(tile)
  }

  tile_cones = cones_of_tiles(tiles)
  patch_cones = cones_of_patches(tile_cones, tiles)
  Walls { frame, planes, tiles, spots, tile_cones, patch_cones }
}

pub spec fn Walls.are_those_of(self, faces: [Face]) -> Bool {
  @planes.size == faces.size and every at, face in faces {
    @planes[at].normal == face.normal and @planes[at].offset == face.offset
  }
}

// Also returns the tile's spot.
inline fn Tile.of(faces: [Face], frame: Frame) -> (Tile, Vector) {
  proved require faces.size <= lanes and every face in faces { is_anchored(face, frame) }
  claim result.0.is_tame()
  claim every lane, face in faces {
    result.0.has(lane, Plane { normal: face.normal, offset: face.offset }, frame)
  }

  var tile = Tile { slopes: Vectors {}, offsets: [far; lanes] }
  var spot = Vector { x: 0.0, y: 0.0, z: 0.0 }
  for lane, face in faces {
    corner = frame.place(face.corners[0])
    slope = Vector.slope_of(face.normal)
    proof lane_is_right(face, frame)
    tile.slopes.set(lane, slope)
    tile.offsets[lane] = slope.dot(corner)
    spot = spot.plus(corner)
  }

  for lane in faces.size..lanes { tile.slopes.set(lane, tile.slopes.at(0)) }

  (tile, spot.times(1.0 / F32(faces.size)))
}

inline fn cones_of_tiles(tiles: [Tile]) -> List<Cones> {
  proved require every tile in tiles { tile.is_tame() }
  claim result.size == tiles.size.ceil_div(lanes)
  claim every at, tile in tiles { is_cone_of(result[at / lanes].at(at % lanes), tile) }

  var cones = List.filled(tiles.size.ceil_div(lanes), Cones {})
  for at, tile in tiles { cones[at / lanes].set(at % lanes, cone_of_tile(tile)) }

  cones
}

inline fn cone_of_tile(tile: Tile) -> Cone {
  proved require tile.is_tame()
  claim is_cone_of(result, tile)

  (low, high) = (lowest(tile.slopes), highest(tile.slopes))
  proof between_error(low, high, tile)
  cone_between(low, high)
}

inline fn cones_of_patches(tile_cones: [Cones], tiles: [Tile]) -> List<Cones> {
  proved require tile_cones.size == tiles.size.ceil_div(lanes)
  proved require every tile in tiles { tile.is_tame() }
  proved require every at, tile in tiles { is_cone_of(tile_cones[at / lanes].at(at % lanes), tile) }
  claim result.size == tile_cones.size.ceil_div(lanes)
  claim every at, tile in tiles {
    holds_all(result[at / lanes / lanes].at(at / lanes % lanes), tile.slopes, max_slop)
  }

  var cones = List.filled(tile_cones.size.ceil_div(lanes), Cones {})
  for patch, parts in tile_cones {
    invariant every at in 0..min(patch * lanes, tiles.size) {
      holds_all(cones[at / lanes / lanes].at(at / lanes % lanes), tiles[at].slopes, max_slop)
    }

    members = tiles[patch * lanes..].first_items(lanes)
    cone = cone_of_patch(parts, members)
    cones[patch / lanes].set(patch % lanes, cone)
  }

  cones
}

inline fn cone_of_patch(parts: Cones, tiles: [Tile]) -> Cone {
  proved require 1 <= tiles.size <= lanes and every tile in tiles { tile.is_tame() }
  proved require every lane, tile in tiles { is_cone_of(parts.at(lane), tile) }
  claim every tile in tiles { holds_all(result, tile.slopes, max_slop) }

  var lows = Vectors {}, highs = Vectors {}
  for lane in 0..lanes {
    invariant every k in 0..lanes { lows.at(k).is_within(1.005) and highs.at(k).is_within(1.005) }

    part = parts.at(min(lane, tiles.size - 1))
    lows.set(lane, low_of(part))
    highs.set(lane, high_of(part))
  }

  (low, high) = (lowest(lows), highest(highs))
  prove low.is_within(1.005) and high.is_within(1.005)
  prove every lane, tile in tiles { holds_all(cone_between(low, high), tile.slopes, max_slop) } by {
    prove is_below(low, lows.at(lane)) and is_below(highs.at(lane), high)
    widening_error(parts.at(lane), tile, low, high)
  }

  cone_between(low, high)
}

inline fn low_of(cone: Cone) -> Vector { cone.middle.minus(cone.spread) }

inline fn high_of(cone: Cone) -> Vector { cone.middle.plus(cone.spread) }

inline fn cone_between(low: Vector, high: Vector) -> Cone {
  Cone { middle: high.plus(low).times(0.5), spread: high.minus(low).times(0.5) }
}

inline fn lowest(vectors: Vectors) -> Vector {
  Vector { x: least(vectors.x), y: least(vectors.y), z: least(vectors.z) }
}

inline fn highest(vectors: Vectors) -> Vector {
  Vector { x: greatest(vectors.x), y: greatest(vectors.y), z: greatest(vectors.z) }
}

pub inline fn Cones.at(self, lane: Int) -> Cone {
  require 0 <= lane < lanes

  Cone { middle: @middle.at(lane), spread: @spread.at(lane) }
}

inline fn Cones.set(edit self, lane: Int, cone: Cone) {
  @middle.set(lane, cone.middle)
  @spread.set(lane, cone.spread)
}
