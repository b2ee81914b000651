// The true edges and faces of a hull, without the diagonals that cut its flat faces into triangles.

import ./hull { Hull }
import ../../geometry/space { Direction, Height, Point }

// A point is within a face if `normal.height(point) <= offset`. The normal points outward and is in
// lowest terms, and the corners run counterclockwise as seen from outside.
pub data Face { normal: Direction, offset: Height, corners: List<Point> }

// Which points are joined by an edge.
pub type Skeleton { starts: List<Int>, neighbors: List<u32> }

pub fn Skeleton.of(hull: Hull, points: [Point]) -> Skeleton {
  var touching = List<u32?>.filled(points.size, none)
  for at, triangle in hull.triangles {
    for corner in triangle.corners { touching[corner] = u32(at) }
  }

  var skeleton = Skeleton { starts: [0], neighbors: [] }
  for corner, found in touching {
    if found is some(triangle) {
      first = Side.leaving(hull, triangle, u32(corner))
      var side = first
      loop {
        if side.is_crease(hull, points) { skeleton.neighbors.push(side.end(hull)) }
        side = side.turned(hull)
        if side == first { break }
      }
    }

    skeleton.starts.push(skeleton.neighbors.size)
  }

  skeleton
}

// A corner's neighbors, in order around it.
pub fn Skeleton.around(self, corner: Int) -> [u32] {
  @neighbors[@starts[corner]..@starts[corner + 1]]
}

// A point that's partway along an edge has at most two edges, and one in a face or inside has none.
pub fn Skeleton.is_corner(self, point: Int) -> Bool { @around(point).size >= 3 }

// Every one of the points has to be a true corner of the hull.
pub fn faces_of(hull: Hull, points: [Point]) -> List<Face> {
  var faces = List<Face>(), is_traced = List.filled(hull.triangles.size, [false; 3])
  for at, triangle in hull.triangles {
    for index in 0..3 {
      var side = Side { triangle: u32(at), index }
      if is_traced[at][index] or not side.is_crease(hull, points) { continue }

      var corners = List<Point>()
      while not is_traced[side.triangle][side.index] {
        is_traced[side.triangle][side.index] = true
        corners.push(points[side.start(hull)])
        side = side.next()
        while not side.is_crease(hull, points) { side = side.turned(hull) }
      }

      normal = in_lowest_terms(triangle.normal)
      faces.push(Face { normal, offset: normal.height(corners[0]), corners })
    }
  }

  faces
}

fn in_lowest_terms(normal: Direction) -> Direction {
  factor = normal.x.gcd(normal.y).gcd(normal.z)
  Direction { x: normal.x / factor, y: normal.y / factor, z: normal.z / factor }
}

// One of the three sides of one of the hull's triangles.
data Side { triangle: u32, index: Int }

fn Side.leaving(hull: Hull, triangle: u32, corner: u32) -> Side {
  Side { triangle, index: hull.triangles[triangle].side_from(corner) }
}

fn Side.start(self, hull: Hull) -> u32 { hull.triangles[@triangle].corners[@index] }

fn Side.end(self, hull: Hull) -> u32 { @next().start(hull) }

fn Side.next(self) -> Side { Side { triangle: @triangle, index: (@index + 1) % 3 } }

// The side that leaves the same corner, in the triangle across this one.
fn Side.turned(self, hull: Hull) -> Side {
  Side.leaving(hull, hull.triangles[@triangle].across[@index], @start(hull))
}

// Whether the surface bends here.
fn Side.is_crease(self, hull: Hull, points: [Point]) -> Bool {
  triangle = hull.triangles[@triangle]
  triangle.normal.height(points[@turned(hull).end(hull)]) != triangle.offset
}
