// The convex hull of some points, by Quickhull. Every test is exact, so points that are repeated,
// in line or in one plane need no tolerance.

import ../../geometry/space { Direction, Height, Point, normal_of }

// The corners are positions in the list of points, and run counterclockwise as seen from outside.
// Side i goes from corner i to the next, and across[i] is the triangle on its other side.
pub data Triangle { corners: [u32; 3], across: [u32; 3], normal: Direction, offset: Height }

// A flat face is covered by several triangles, which may meet at a point that isn't a true corner.
pub data Hull { triangles: List<Triangle> }

// Returns none if the points all lie in one plane.
pub fn Hull.of(points: [Point]) -> Hull? {
  var builder = Builder.start(points, try find_tetrahedron(points))

  // Oldest first, so that the hull grows evenly and no new corner has a great many edges.
  while builder.waiting.pop_front() is some(triangle) {
    // The triangle may have been removed while it waited.
    if builder.outside.get(triangle) is some(above) and not above.is_empty() {
      builder.grow(triangle)
    }
  }

  Hull { triangles: take builder.triangles }
}

// Picks four points that are far apart, with the last behind the triangle of the first three.
// Returns none if the points all lie in one plane.
pub fn find_tetrahedron(points: [Point]) -> [u32; 4]? {
  a = try points.find_min_by(point => (point.x, point.y, point.z))
  b = try points.find_max_by(point => (point.x, point.y, point.z))
  c = try points.find_max_by(point => normal_of(points[a], points[b], point)?.length() else 0.0)
  normal = try normal_of(points[a], points[b], points[c])
  base = normal.height(points[a])
  d = try points.find_max_by(point => (normal.height(point) - base).abs())
  height = normal.height(points[d])
  if height == base { return none }
  if height < base { [u32(a), u32(b), u32(c), u32(d)] } else { [u32(b), u32(a), u32(c), u32(d)] }
}

// The side of this triangle that starts at one of its corners.
pub fn Triangle.side_from(self, corner: u32) -> Int {
  @corners.find(corner) else panic("a triangle is only asked about its own corners")
}

fn Triangle.is_below(self, point: Point) -> Bool { @normal.height(point) > @offset }

fn triangle_of(points: [Point], corners: [u32; 3], across: [u32; 3]) -> Triangle {
  first = points[corners[0]]
  normal = normal_of(first, points[corners[1]], points[corners[2]])
    else panic("a new corner is never in line with an edge that it's joined to")

  Triangle { corners, across, normal, offset: normal.height(first) }
}

// An edge of the hole that a new corner opens, and the triangle beyond it.
data Rim { from: u32, to: u32, beyond: u32 }

type Builder {
  points: [Point],
  triangles: List<Triangle>,
  // For each triangle, some points that are above it. A point outside the hull is in just one list.
  outside: List<List<u32>>,
  is_in_hole: List<Bool>,
  waiting: Deque<u32>,
  // The rest is scratch space for `grow`.
  hole: List<u32> = [],
  rim: List<Rim> = [],
  orphans: List<u32> = [],
  new_triangle_from: List<u32>,
}

fn Builder.start(points: [Point], tetrahedron: [u32; 4]) -> Builder {
  [a, b, c, d] = tetrahedron
  var builder = Builder {
    points,
    triangles: [
      triangle_of(points, [a, b, c], [1, 2, 3]),
      triangle_of(points, [b, a, d], [0, 3, 2]),
      triangle_of(points, [c, b, d], [0, 1, 3]),
      triangle_of(points, [a, c, d], [0, 2, 1]),
    ],
    outside: [[], [], [], []],
    is_in_hole: List.filled(4, false),
    waiting: Deque(),
    hole: [0, 1, 2, 3],
    orphans: List.filled_by(points.size, i => u32(i)),
    new_triangle_from: List.filled(points.size, u32(0)),
  }

  builder.share_orphans()
  builder
}

// Makes a corner of the point that's highest above a triangle.
fn Builder.grow(edit self, triangle: u32) {
  normal = @triangles[triangle].normal
  apex = @outside[triangle].max_by(point => normal.height(@points[point]))
    else panic("the hull only grows where there's a point outside")

  @open_hole(triangle, @points[apex])
  @close_hole(apex)
  @share_orphans()
}

// Finds all the triangles that are below the apex, starting from one of them.
fn Builder.open_hole(edit self, first: u32, apex: Point) {
  @hole.clear()
  @rim.clear()
  @hole.push(first)
  @is_in_hole[first] = true
  var at = 0
  while at < @hole.size {
    triangle = @triangles[@hole[at]]
    for side, beyond in triangle.across {
      if @is_in_hole[beyond] { continue }
      if @triangles[beyond].is_below(apex) {
        @is_in_hole[beyond] = true
        @hole.push(beyond)
      } else {
        @rim.push(Rim {
          from: triangle.corners[side],
          to: triangle.corners[(side + 1) % 3],
          beyond,
        })
      }
    }

    at += 1
  }

  for removed in @hole {
    @is_in_hole[removed] = false
    @orphans.extend(@outside[removed])
    @outside[removed] = []
  }
}

// Joins the apex to each edge of the rim. Afterward, `hole` lists the new triangles.
fn Builder.close_hole(edit self, apex: u32) {
  if @hole.size > @rim.size { @hole.sort() }
  for at, rim in @rim {
    triangle = triangle_of(@points, [rim.from, rim.to, apex], [rim.beyond, 0, 0])
    if at < @hole.size {
      @triangles[@hole[at]] = triangle
    } else {
      @hole.push(u32(@triangles.size))
      @triangles.push(triangle)
      @outside.push([])
      @is_in_hole.push(false)
    }

    edit beyond = @triangles[rim.beyond]
    beyond.across[beyond.side_from(rim.to)] = @hole[at]
    @new_triangle_from[rim.from] = @hole[at]
  }

  for at, rim in @rim {
    next = @new_triangle_from[rim.to]
    @triangles[@hole[at]].across[1] = next
    @triangles[next].across[2] = @hole[at]
  }

  if @hole.size > @rim.size { @discard_spare_slots() }
}

// A hole that swallowed some corners may have had more triangles than replace it. The last
// triangles are moved into the slots that are left over.
fn Builder.discard_spare_slots(edit self) {
  // Spare slots are the highest of the hole's, so none of the new triangles has to move.
  for slot in reverse @hole[@rim.size..] {
    _ = @triangles.swap_remove(slot)
    _ = @outside.swap_remove(slot)
    _ = @is_in_hole.pop()
    if slot == @triangles.size { continue }
    moved = @triangles[slot]
    for side, beyond in moved.across {
      edit neighbor = @triangles[beyond]
      neighbor.across[neighbor.side_from(moved.corners[(side + 1) % 3])] = slot
    }

    @waiting.push_back(slot)
  }

  @hole.truncate(@rim.size)
}

// Gives each point of the removed triangles to a new one that it's above. The others are inside.
fn Builder.share_orphans(edit self) {
  for orphan in @orphans {
    point = @points[orphan]
    home = @hole.first_where(triangle => @triangles[triangle].is_below(point)) else continue
    if @outside[home].is_empty() { @waiting.push_back(home) }
    @outside[home].push(orphan)
  }

  @orphans.clear()
}
