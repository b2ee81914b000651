// The true edges and faces of a hull, without the diagonals that cut its flat faces into triangles.

import ./divisors { put_in_lowest_terms }
import ./hull { Hull, next_side, side_of }
import ./space { Direction, Height, Point }

// A point is within a face if `normal.height(point) <= offset`. The normal points outward and is in
// lowest terms, and the corners run counterclockwise as seen from outside.
pub data Face { normal: Direction, offset: Height, corners: List<Point> }

pub spec fn Face.is_through_one_of(self, points: [Point]) -> Bool {
  @corners.size > 0
    and @offset == @normal.height(@corners[0])
    and every corner in @corners { points.has(corner) }
}

// Which sides of a hull's triangles the surface bends at. Each triangle has a bit for each side.
pub type Creases { bits: List<u8> }

const all_sides: u8 = 0b111

pub fn Creases.of(hull: Hull, points: [Point]) -> Creases {
  var creases = Creases { bits: List.filled(hull.triangles.size, all_sides) }
  if not hull.may_have_flats { return creases }
  for at, triangle in hull.triangles {
    normal = triangle.normal(points)
    offset = normal.height(points[triangle.corners[0]])
    for index, side in triangle.across {
      if side / 4 > at and normal.height(points[hull.end(next_side(side))]) == offset {
        creases.remove(side_of(u32(at), u32(index)))
        creases.remove(side)
      }
    }
  }

  creases
}

pub inline fn Creases.has(self, side: u32) -> Bool { (@bits[side / 4] >> (side % 4)) & 1 == 1 }

fn Creases.remove(edit self, side: u32) { @bits[side / 4] &= ~(u8(1) << (side % 4)) }

// A point that's partway along an edge has at most two edges, and one in a face or inside has none.
pub fn true_corners(hull: Hull, creases: Creases, points: [Point]) -> List<Point> {
  claim result.size <= points.size and every corner in result { points.has(corner) }

  var degrees = List.filled(points.size, u32(0))
  for at, triangle in hull.triangles {
    for index in 0..3 {
      degrees[triangle.corners[index]] += u32((creases.bits[at] >> index) & 1)
    }
  }

  var corners = List<Point>()
  corners.reserve_exact(degrees.count(degree => degree >= 3))
  for at, point in points {
    if degrees[at] >= 3 { corners.push(point) }
  }

  corners
}

// For each face, the first of the hull's sides that's on its edge, and its normal.
pub data Outlines { first_sides: List<u32>, normals: List<Direction> }

// Every one of the points has to be a true corner of the hull.
pub fn Outlines.of(hull: Hull, creases: Creases, points: [Point]) -> Outlines {
  first_sides = if hull.may_have_flats {
    trace_faces(hull, creases)
  } else {
    List.filled_by(hull.triangles.size, at => side_of(u32(at), 0))
  }

  var normals = first_sides.map(side => hull.triangles[side / 4].normal(points))
  put_in_lowest_terms(edit normals)
  Outlines { first_sides, normals }
}

fn trace_faces(hull: Hull, creases: Creases) -> List<u32> {
  var first_sides = List<u32>(), untraced = copy creases
  for at in 0..hull.triangles.size {
    for index in 0..3 {
      first = side_of(u32(at), u32(index))
      if not untraced.has(first) { continue }
      first_sides.push(first)
      walk_around(hull, creases, first, side => { untraced.remove(side) })
    }
  }

  first_sides
}

// Visits each side on the edge of a face.
inline fn walk_around(hull: Hull, creases: Creases, first: u32, visit: fn(u32)) {
  var side = first
  loop {
    visit(side)
    side = next_side(side)
    while not creases.has(side) { side = hull.turned(side) }
    if side == first { return }
  }
}

pub inline fn Outlines.face(self, at: u32, hull: Hull, creases: Creases, points: [Point]) -> Face {
  claim result.is_through_one_of(points)

  (first, normal) = (@first_sides[at], @normals[at])
  var corners = List<Point>()
  if creases.bits[first / 4] == all_sides {
    [a, b, c] = hull.triangles[first / 4].corners
    corners = [points[a], points[b], points[c]]
  } else {
    walk_around(hull, creases, first, side => corners.push(points[hull.start(side)]))
  }

  Face { normal, offset: normal.height(corners[0]), corners }
}

// The edge of a face that starts at one of its corners.
pub data FaceEdge { face: u32, from: u32 }

// For each edge of each face, the same edge of the face across it. The faces are in this order.
pub fn Outlines.twins(self, order: [u32], hull: Hull, creases: Creases) -> List<FaceEdge> {
  var twins = List<FaceEdge>()
  var edges = List.filled(hull.triangles.size, [FaceEdge { face: 0, from: 0 }; 3])
  twins.reserve_exact(3 * hull.triangles.size)

  // Until every side has its edge, a twin names a side of one of the hull's triangles.
  for face, at in order {
    start = twins.size
    walk_around(hull, creases, @first_sides[at], side => {
      edges[side / 4][side % 4] = FaceEdge { face: u32(face), from: u32(twins.size - start) }
      across = hull.triangles[side / 4].across[side % 4]
      twins.push(FaceEdge { face: across / 4, from: across % 4 })
    })
  }

  for edit twin in twins { twin = edges[twin.face][twin.from] }
  twins
}
