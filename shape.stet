// A convex shape, and what can be asked of it alone.

import sorted/numbers { sort_ints }
import ./geometry/closure { are_closed, close_up }
import ./geometry/hull { Hull }
import ./geometry/rough { Frame }
import ./geometry/skeleton { Skeleton }
import ./geometry/space { Direction, Distance, Point, normal_of }
import ./geometry/surface { Creases, Face, Outlines, true_corners }
import ./search/hierarchy { Hierarchy }
import ./search/levels { Levels }
import ./search/cluster { cluster }
import ./search/walls { Walls }

// Nothing about a shape depends on the order in which its points were given.
pub type Shape {
  // Sorted by x, then y, then z.
  pub readonly corners: List<Point>,
  // Those that face the same way are near each other, which is what makes a Room fast.
  pub readonly faces: List<Face>,
  // How many corners each level has, from the whole shape to the simplest.
  pub readonly level_sizes: List<Int>,
  hierarchy: Hierarchy,
  // The faces again, packed for making a Room.
  internal readonly walls: Walls,
}
  claim close_up(@faces) and every face in @faces { face.is_through_one_of(@corners) }
  claim @walls.are_those_of(@faces)
  // Most of the margins for rounding are shares of the reach.
  claim every corner in @corners { @walls.frame.covers(corner) }
  claim @hierarchy.frame == @walls.frame and @hierarchy.corners == @corners

pub type ShapeError = flat | not_a_corner(Point)

ShapeError is Shown {
  fn text(self) -> Text {
    match self {
      :flat => "the points all lie in one plane, so they enclose nothing"
      :not_a_corner(point) => "{point} isn't a corner of a convex shape with the other points"
    }
  }
}

// The convex shape that has exactly these corners, which may be repeated. Any other point is
// refused, since it may be the bottom of a dent that a gem would then be allowed to fill.
pub fn Shape.new(corners: [Point]) -> Shape fails ShapeError {
  claim if succeeds {
    every point in corners { result.corners.has(point) }
  }

  claim if succeeds {
    result.corners.size <= corners.size and every corner in result.corners { corners.has(corner) }
  }

  shape = Shape.hull_of(corners)
  kept = Set.of(shape.corners)
  if corners.first_where(point => not kept.has(point)) is some(lost) { fail :not_a_corner(lost) }
  shape
}

// The smallest convex shape that holds all of these points. It fills in any dents.
pub fn Shape.hull_of(points: [Point]) -> Shape fails ShapeError {
  claim if succeeds {
    result.corners.size <= points.size and every corner in result.corners { points.has(corner) }
  }

  var corners = sorted_distinct(points)
  var hull = Hull.of(corners) else fail :flat
  var creases = Creases.of(hull, corners)
  given = corners.size
  corners = true_corners(hull, creases, corners)
  if corners.size < given {
    hull = Hull.of(corners) else panic("a hull's corners have the same volume")
    creases = Creases.of(hull, corners)
  }

  frame = Frame.around(corners)
  (level_sizes, hierarchy) = hierarchy_of(hull, creases, corners, frame)
  faces = faces_of(hull, creases, corners)
  Shape { walls: Walls.of(faces, frame), corners, faces, level_sizes, hierarchy }
}

// Sorts by x alone, as plain numbers, and then sorts each run of points that have the same x.
fn sorted_distinct(points: [Point]) -> List<Point> {
  claim result.size <= points.size and every point in result { points.has(point) }

  var keys = List.filled_by(points.size, at => (Int(points[at].x) << 32) + u32(at))
  sort_ints(edit keys)
  var sorted = keys.map(key => points[key & 0xffff_ffff]), start = 0
  for at in 1..=sorted.size {
    invariant every point in sorted { points.has(point) }

    if at < sorted.size and sorted[at].x == sorted[start].x { continue }
    if at - start > 1 {
      sorted[start..at].sort_by_int(point => (Int(point.y) << 32) + point.z)
    }

    start = at
  }

  sorted.dedup()
  sorted
}

// This takes the hull, so that its memory is free for the walls.
fn faces_of(take hull: Hull, creases: Creases, corners: [Point]) -> List<Face> {
  claim close_up(result) and every face in result { face.is_through_one_of(corners) }

  outlines = Outlines.of(hull, creases, corners)
  order = cluster(outlines.normals)
  twins = outlines.twins(order, hull, creases)
  faces = order.map(at => outlines.face(at, hull, creases, corners))
  if not are_closed(faces, twins) { panic("a hull's faces close up") }
  faces
}

fn hierarchy_of(
  hull: Hull,
  creases: Creases,
  corners: [Point],
  frame: Frame,
) -> (List<Int>, Hierarchy) {
  levels = Levels.of(Skeleton.of(hull, creases, corners), corners.size, hull.anchors)
  (levels.sizes, Hierarchy.pack(levels, corners, frame))
}

// A corner that's as far along the direction as any other.
pub fn Shape.extreme(self, direction: Direction) -> Point {
  claim @corners.has(result)

  @hierarchy.extreme(direction)
}

// The gap between the two planes that hold the shape and are square to the direction.
pub fn Shape.width(self, direction: Direction) -> Distance {
  claim result.along == direction
  claim result.scaled
    == direction.height(@extreme(direction))
      + direction.opposite().height(@extreme(direction.opposite()))

  (front, back) = @hierarchy.extremes(direction)
  Distance { scaled: direction.height(front) - direction.height(back), along: direction }
}

// Whether the origin is inside the shape or on its surface.
pub fn Shape.holds_origin(self) -> Bool { @walls.planes.all(plane => plane.offset >= 0) }

// Six times the volume, which is a whole number. Each triangle of a face makes a tetrahedron with
// the first corner.
internal fn Shape.six_volumes(self) -> i128 {
  var total: i128 = 0
  for face in @faces {
    corners = face.corners
    for at in 2..corners.size {
      normal = normal_of(corners[0], corners[at - 1], corners[at])
        else panic("no three corners of a face are in line")
      total += normal.height(corners[0]) - normal.height(@corners[0])
    }
  }

  total
}
