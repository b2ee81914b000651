// The true edges of a convex shape, from which corners can be cut off one at a time.

import masks { first_set_bit }
import ./hull { Hull, doubt_within, next_side, side_of }
import ./space { Cuboid, Point, normal_of }
import ./surface { Creases }

// The most neighbors that a corner can have and still be cut off.
pub const max_degree = 8

// One end of an edge. `next` and `previous` go counterclockwise around the corner that it leaves,
// and `twin` is the other end.
data Spoke { to: u32, twin: u32, next: u32, previous: u32 }

data Corner { point: Point, spoke: u32 = 0, degree: u32 = 0 }

pub type Skeleton {
  doubt: F64,
  // Unless this is set, every face is a triangle.
  has_flats: Bool,
  corners: List<Corner>,
  spokes: List<Spoke>,
}

inline fn spoke_along(side: u32) -> u32 { side - side / 4 }

// Every one of the points has to be a true corner of the hull.
pub fn Skeleton.of(hull: Hull, creases: Creases, points: [Point]) -> Skeleton {
  var corners = points.map(point => Corner { point })
  var spokes = List.filled(3 * hull.triangles.size, Spoke { to: 0, twin: 0, next: 0, previous: 0 })
  for at, triangle in hull.triangles {
    for index in 0..3 {
      spokes[3 * at + index] = Spoke {
        to: triangle.corners[(index + 1) % 3],
        twin: spoke_along(triangle.across[index]),
        next: spoke_along(triangle.across[(index + 2) % 3]),
        previous: spoke_along(next_side(triangle.across[index])),
      }

      edit corner = corners[triangle.corners[index]]
      corner.spoke = u32(3 * at + index)
      corner.degree += 1
    }
  }

  var skeleton = Skeleton {
    doubt: doubt_within(Cuboid.around(points)),
    has_flats: hull.may_have_flats,
    corners,
    spokes,
  }

  if not hull.may_have_flats { return skeleton }
  for at, triangle in hull.triangles {
    for index, corner in triangle.corners {
      if not creases.has(side_of(u32(at), u32(index))) {
        skeleton.unlink(corner, u32(3 * at + index))
      }
    }
  }

  skeleton
}

pub inline fn Skeleton.degree(self, corner: u32) -> u32 { @corners[corner].degree }

// A corner's neighbors, in order around it.
pub fn Skeleton.around(self, corner: u32) -> List<u32> {
  var neighbors = List<u32>(), spoke = @corners[corner].spoke
  for _ in 0..@degree(corner) {
    neighbors.push(@spokes[spoke].to)
    spoke = @spokes[spoke].next
  }

  neighbors
}

// A neighbor of the corner that's being cut off, with the two ends of the edge between them.
data Neighbor {
  corner: u32 = 0,
  outward: u32 = 0,
  inward: u32 = 0,
  // Its spokes to the neighbors after it and before it.
  forward: u32 = 0,
  backward: u32 = 0,
  x: F64 = 0.0,
  y: F64 = 0.0,
  z: F64 = 0.0,
}

// How far it's above the triangle of three others, give or take the skeleton's `doubt`.
inline fn Neighbor.rise_above(self, a: Neighbor, b: Neighbor, c: Neighbor) -> F64 {
  (ux, uy, uz) = (b.x - a.x, b.y - a.y, b.z - a.z)
  (vx, vy, vz) = (c.x - a.x, c.y - a.y, c.z - a.z)
  (uy * vz - uz * vy) * (@x - a.x)
    + (uz * vx - ux * vz) * (@y - a.y)
    + (ux * vy - uy * vx) * (@z - a.z)
}

// Scratch space for `cut_off`.
pub type Rim { neighbors: [Neighbor; max_degree] }

pub fn Rim.new() -> Rim { Rim { neighbors: [Neighbor {}; max_degree] } }

// Leaves the skeleton of the hull of the other corners, which mustn't be flat. Only the corner's
// neighbors get new edges, and `visit` is called with each of them.
pub inline fn Skeleton.cut_off(edit self, corner: u32, degree: Int, edit rim: Rim, visit: fn(u32)) {
  require 3 <= degree <= max_degree

  edit neighbors = rim.neighbors
  var outward = @corners[corner].spoke
  for at in 0..degree {
    spoke = copy @spokes[outward]
    Spoke { previous: forward, next: backward, .. } = copy @spokes[spoke.twin]
    Point { x, y, z } = copy @corners[spoke.to].point
    neighbors[at] = Neighbor {
      corner: spoke.to,
      outward,
      inward: spoke.twin,
      forward,
      backward,
      x: F64(x),
      y: F64(y),
      z: F64(z),
    }

    @unlink(spoke.to, spoke.twin)
    visit(spoke.to)
    outward = spoke.next
  }

  if @has_flats { @close_rim(edit neighbors[..degree]) }
  @cover(neighbors, degree)
}

// Where the corner was in a face that isn't a triangle, its two neighbors there get an edge.
fn Skeleton.close_rim(edit self, edit neighbors: [Neighbor]) {
  for at in 0..neighbors.size {
    after = if at + 1 == neighbors.size { 0 } else { at + 1 }
    (a, b) = (copy neighbors[at], copy neighbors[after])
    if @spokes[a.forward].to == b.corner { continue }
    spoke = u32(@spokes.size)
    @spokes.push(Spoke { to: 0, twin: spoke + 1, next: 0, previous: 0 })
    @spokes.push(Spoke { to: 0, twin: spoke, next: 0, previous: 0 })
    @link(a.corner, spoke, b.corner, a.forward, @spokes[a.forward].next)
    @link(b.corner, spoke + 1, a.corner, @spokes[b.backward].previous, b.backward)
    (neighbors[at].forward, neighbors[after].backward) = (spoke, spoke + 1)
  }
}

// Wraps the hole in faces, starting from the edge between the first and last neighbors. Each run of
// neighbors that are still bare lies beyond a new edge, which reuses one of the corner's old ones.
inline fn Skeleton.cover(edit self, neighbors: [Neighbor; max_degree], degree: Int) {
  var bare = (u64(1) << (degree - 1)) - 2, reused = 0
  bare &= ~@wrap(neighbors, 0, degree - 1)
  while bare != 0 {
    low = first_set_bit(bare) - 1
    high = low + 1 + first_set_bit(~(bare >> (low + 1)))
    (a, b, spare) = (neighbors[low], neighbors[high], neighbors[reused])
    @link(a.corner, spare.outward, b.corner, a.forward, @spokes[a.forward].next)
    @link(b.corner, spare.inward, a.corner, @spokes[b.backward].previous, b.backward)
    reused += 1
    bare &= ~@wrap(neighbors, low, high)
  }
}

// Returns a bit for each neighbor between two others that's on the face beyond their edge.
inline fn Skeleton.wrap(edit self, neighbors: [Neighbor; max_degree], low: Int, high: Int) -> u64 {
  (a, b) = (neighbors[low], neighbors[high])
  var best = low + 1, face = u64(1) << best
  for at in low + 2..high {
    (c, d) = (neighbors[best], neighbors[at])
    var rise = d.rise_above(a, c, b)
    if rise.abs() <= @doubt {
      rise = @exact_side([a.corner, c.corner, b.corner], d.corner)
      if rise == 0.0 { (face, @has_flats) = (face | (u64(1) << at), true) }
    }

    is_higher = rise > 0.0
    best += (at - best) * Int(is_higher)
    face ^= (face ^ (u64(1) << at)) * u64(is_higher)
  }

  face
}

// 1 if the corner is above the triangle, 0 if it's in the triangle's plane, and otherwise -1.
fn Skeleton.exact_side(self, triangle: [u32; 3], corner: u32) -> F64 {
  [a, b, c] = triangle
  normal = normal_of(@corners[a].point, @corners[b].point, @corners[c].point)
    else panic("three corners are never in line")
  F64((normal.height(@corners[corner].point) - normal.height(@corners[a].point)).sign())
}

inline fn Skeleton.unlink(edit self, corner: u32, spoke: u32) {
  Spoke { next, previous, .. } = copy @spokes[spoke]
  @spokes[previous].next = next
  @spokes[next].previous = previous
  @corners[corner].spoke = next
  @corners[corner].degree -= 1
}

inline fn Skeleton.link(edit self, corner: u32, spoke: u32, to: u32, previous: u32, next: u32) {
  (@spokes[spoke].to, @spokes[spoke].previous, @spokes[spoke].next) = (to, previous, next)
  @spokes[previous].next = spoke
  @spokes[next].previous = spoke
  @corners[corner].degree += 1
}
