// A shape's faces, packed for testing sixteen at a time. Sixteen faces in a row make a tile, and
// sixteen tiles make a patch. The faces of a tile or a patch face much the same way.

import ../geometry/rough { Frame, Row, Vector, Vectors, greatest, lanes, least }
import ../geometry/space { Direction, Height }
import ../geometry/surface { Face }

pub data Plane { normal: Direction, offset: Height }

// A slope is a normal that's scaled so that its largest part is 1, and an offset is scaled with it
// and measured from the shape's center. A spare lane has an infinite offset, so nothing crosses it.
pub data Tile { slopes: Vectors, offsets: Row }

// Each lane is a box around the slopes of one tile or one patch.
pub data Cones { middle: Vectors = Vectors {}, spread: Vectors = Vectors {} }

pub data Walls {
  frame: Frame,
  planes: List<Plane>,
  tiles: List<Tile>,
  // Roughly where each tile is on the shape.
  spots: List<Vectors>,
  tile_cones: List<Cones>,
  patch_cones: List<Cones>,
}

pub simd fn Walls.of(faces: [Face], frame: Frame) -> Walls {
  claim result.are_those_of(faces) and result.frame == frame

  tile_count = faces.size.ceil_div(lanes)
  var tiles = List<Tile>(), spots = List.filled(tile_count.ceil_div(lanes), Vectors {})
  var tile_cones = List.filled(tile_count.ceil_div(lanes), Cones {})
  var patch_cones = List.filled(tile_cones.size.ceil_div(lanes), Cones {})
  tiles.reserve_exact(tile_count)
  for at in 0..tile_count {
    members = faces[at * lanes..].first_items(lanes)
    var tile = Tile { slopes: Vectors {}, offsets: [F32.infinity(); lanes] }
    var spot = Vector { x: 0.0, y: 0.0, z: 0.0 }
    for lane, face in members {
      corner = frame.place(face.corners[0])
      slope = slope_of(face.normal)
      tile.slopes.set(lane, slope)
      tile.offsets[lane] = slope.dot(corner)
      spot = spot.plus(corner)
    }

    for lane in members.size..lanes { tile.slopes.set(lane, tile.slopes.at(0)) }
    tile_cones[at / lanes].enclose(at % lanes, tile.slopes, tile.slopes)
    spots[at / lanes].set(at % lanes, spot.times(1.0 / F32(members.size)))
    tiles.push(tile)
  }

  for at, cones in tile_cones {
    used = min(tile_count - at * lanes, lanes)
    var lows = Vectors {}, highs = Vectors {}
    for lane in 0..lanes {
      from = min(lane, used - 1)
      lows.set(lane, cones.middle.at(from).minus(cones.spread.at(from)))
      highs.set(lane, cones.middle.at(from).plus(cones.spread.at(from)))
    }

    patch_cones[at / lanes].enclose(at % lanes, lows, highs)
  }

  planes = faces.map(face => Plane { normal: face.normal, offset: face.offset })
  Walls { frame, planes, tiles, spots, tile_cones, patch_cones }
}

pub spec fn Walls.are_those_of(self, faces: [Face]) -> Bool {
  @planes.size == faces.size and every at, face in faces {
    @planes[at].normal == face.normal and @planes[at].offset == face.offset
  }
}

inline fn slope_of(normal: Direction) -> Vector {
  scale = 1.0 / F64(normal.largest_part())
  Vector {
    x: F32(F64(normal.x) * scale),
    y: F32(F64(normal.y) * scale),
    z: F32(F64(normal.z) * scale),
  }
}

inline fn Cones.enclose(edit self, lane: Int, lows: Vectors, highs: Vectors) {
  low = Vector { x: least(lows.x), y: least(lows.y), z: least(lows.z) }
  high = Vector { x: greatest(highs.x), y: greatest(highs.y), z: greatest(highs.z) }
  @middle.set(lane, high.plus(low).times(0.5))
  @spread.set(lane, high.minus(low).times(0.5))
}
