// The true edges and faces of a hull, without the diagonals that cut its flat faces into triangles.

import ./hull { Hull, next_side, side_of }
import ./space { Direction, Height, Point }

// A point is within a face if `normal.height(point) <= offset`. The normal points outward and is in
// lowest terms, and the corners run counterclockwise as seen from outside.
pub data Face { normal: Direction, offset: Height, corners: List<Point> }

// Which sides of a hull's triangles the surface bends at. Each triangle has a bit for each side.
pub type Creases { bits: List<u8> }

pub fn Creases.of(hull: Hull, points: [Point]) -> Creases {
  var bits = List.filled(hull.triangles.size, u8(0b111))
  if not hull.may_have_flats { return Creases { bits } }
  for at, triangle in hull.triangles {
    normal = triangle.normal(points)
    offset = normal.height(points[triangle.corners[0]])
    for index, side in triangle.across {
      if side / 4 > at and normal.height(points[hull.end(next_side(side))]) == offset {
        bits[at] &= ~(u8(1) << index)
        bits[side / 4] &= ~(u8(1) << (side % 4))
      }
    }
  }

  Creases { bits }
}

pub inline fn Creases.has(self, side: u32) -> Bool { (@bits[side / 4] >> (side % 4)) & 1 == 1 }

// A point that's partway along an edge has at most two edges, and one in a face or inside has none.
pub fn true_corners(hull: Hull, creases: Creases, points: [Point]) -> List<Point> {
  var degrees = List.filled(points.size, u32(0))
  for at, triangle in hull.triangles {
    for index in 0..3 {
      degrees[triangle.corners[index]] += u32((creases.bits[at] >> index) & 1)
    }
  }

  var corners = List<Point>()
  corners.reserve_exact(degrees.count(degree => degree >= 3))
  for at, point in points {
    if degrees[at] >= 3 { corners.push(point) }
  }

  corners
}

// Every one of the points has to be a true corner of the hull.
pub fn faces_of(hull: Hull, creases: Creases, points: [Point]) -> List<Face> {
  var faces = List<Face>(), untraced = copy creases
  for at, triangle in hull.triangles {
    for index in 0..3 {
      var side = side_of(u32(at), u32(index))
      if not untraced.has(side) { continue }

      var corners = List<Point>()
      while untraced.has(side) {
        untraced.bits[side / 4] &= ~(u8(1) << (side % 4))
        corners.push(points[hull.start(side)])
        side = next_side(side)
        while not creases.has(side) { side = hull.turned(side) }
      }

      normal = in_lowest_terms(triangle.normal(points))
      faces.push(Face { normal, offset: normal.height(corners[0]), corners })
    }
  }

  faces
}

fn in_lowest_terms(normal: Direction) -> Direction {
  factor = normal.x.gcd(normal.y).gcd(normal.z)
  Direction { x: normal.x / factor, y: normal.y / factor, z: normal.z / factor }
}
