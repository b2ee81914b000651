// The convex hull of some points, by adding them in a shuffled order, with every test exact.
//
// It's several times slower than Quickhull on an ordinary stone. But it's expected to take n log n
// steps however the points lie, since each triangle keeps all of the points that are above it, and
// a point that's above a new triangle was above one of the two that met at its edge of the rim.

import random
import ./hull { Hull, Triangle, following, side_of, tetrahedron_of }
import ./space { Point }

data Facet { triangle: Triangle, above: List<u32>, is_removed: Bool = false }

type Builder {
  points: [Point],
  // Every triangle that's been made, oldest first.
  facets: List<Facet> = [],
  // For each point, the newest triangle that it's above. Once that's removed, the point is inside.
  newest_below: List<u32?>,
  // Scratch space for `close_hole`.
  new_facet_from: List<u32>,
}

// The last of the anchors has to be behind the triangle of the first three.
pub fn shuffled_hull(points: [Point], anchors: [u32; 4]) -> Hull {
  var builder = Builder {
    points,
    newest_below: List.filled_by(points.size, _ => none),
    new_facet_from: List.filled(points.size, u32(0)),
  }

  var order = List.filled_by(points.size, at => u32(at))
  for triangle in tetrahedron_of(anchors) { builder.add(triangle, order) }

  // The seed is fixed, so that the same points always make the same shape.
  var rng = random.new(0)
  rng.shuffle(edit order)
  for apex in order {
    first = builder.newest_below[apex] else continue
    if builder.facets[first].is_removed { continue }
    (hole, rim) = builder.open_hole(first, apex)
    builder.close_hole(rim, apex)
    for removed in hole { builder.facets[removed].above = [] }
  }

  Hull { triangles: remaining(builder.facets), anchors, may_have_flats: true }
}

// The candidates have to include every point that's above the triangle, and may repeat.
fn Builder.add(edit self, triangle: Triangle, candidates: [u32]) {
  new = u32(@facets.size)
  normal = triangle.normal(@points)
  offset = normal.height(@points[triangle.corners[0]])
  var above = List<u32>()
  for point in candidates {
    if @newest_below[point] == new or normal.height(@points[point]) <= offset { continue }
    @newest_below[point] = new
    above.push(point)
  }

  @facets.push(Facet { triangle, above })
}

// Removes all the triangles that are below the apex, starting from one of them. Returns those, and
// the sides of the other triangles that border them.
fn Builder.open_hole(edit self, first: u32, apex: u32) -> (List<u32>, List<u32>) {
  var hole: List<u32> = [first], rim = List<u32>(), at = 0
  @facets[first].is_removed = true
  while at < hole.size {
    for side in copy @facets[hole[at]].triangle.across {
      edit beyond = @facets[side / 4]
      if beyond.is_removed { continue }
      beyond.is_removed = beyond.triangle.rise(@points, apex) > 0
      if beyond.is_removed { hole.push(side / 4) } else { rim.push(side) }
    }

    at += 1
  }

  (hole, rim)
}

// Joins the apex to each edge of the rim.
fn Builder.close_hole(edit self, rim: [u32], apex: u32) {
  start = @facets.size
  for side in rim {
    new = u32(@facets.size)
    edit beyond = @facets[side / 4].triangle
    (to, from) = (beyond.corners[side % 4], beyond.corners[following(side)])
    removed = replace(edit beyond.across[side % 4], side_of(new, 0)) / 4
    candidates = @facets[removed].above + @facets[side / 4].above
    @add(Triangle { corners: [from, to, apex], across: [side, 0, 0] }, candidates)
    @new_facet_from[from] = new
  }

  for new in start..@facets.size {
    next = @new_facet_from[@facets[new].triangle.corners[1]]
    @facets[new].triangle.across[1] = side_of(next, 2)
    @facets[next].triangle.across[2] = side_of(u32(new), 1)
  }
}

// The triangles that weren't removed, numbered afresh.
fn remaining(facets: [Facet]) -> List<Triangle> {
  var triangles = List<Triangle>(), numbers = List<u32>()
  for facet in facets {
    numbers.push(u32(triangles.size))
    if not facet.is_removed { triangles.push(facet.triangle) }
  }

  for edit triangle in triangles {
    for edit side in triangle.across { side = side_of(numbers[side / 4], side % 4) }
  }

  triangles
}
