// The ever simpler shapes of a Dobkin-Kirkpatrick hierarchy. Each is the hull of the one before it,
// less some corners of which no two are neighbors.

import ./hull { Hull, find_tetrahedron }
import ../../geometry/space { Point }
import ./surface { Skeleton }

// A shape this small is quicker to scan than to simplify.
const max_top_size = 16

// More than half of any shape's corners have at most this many neighbors, and dropping one rules
// out only those. So each level is smaller than the last by a fixed fraction.
const max_degree = 8

pub data Level {
  // Positions in the list of the whole shape's corners.
  corners: List<u32>,
  // These two go by positions in this level's `corners`.
  skeleton: Skeleton,
  is_dropped: List<Bool>,
}

// Returns the levels, from the whole shape to the simplest one, which drops nothing. Every one of
// the points has to be a true corner of the hull.
pub fn simplify(hull: Hull, points: [Point]) -> List<Level> {
  // These are never dropped, so that no level is flat.
  anchors = find_tetrahedron(points) else panic("points that have a hull have a volume")
  var levels = List<Level>()
  var corners = List.filled_by(points.size, at => u32(at)), skeleton = Skeleton.of(hull, points)
  while corners.size > max_top_size {
    is_dropped = choose_dropped(corners, skeleton, anchors)
    var kept = List<u32>()
    for at, corner in corners {
      if not is_dropped[at] { kept.push(corner) }
    }

    levels.push(Level { corners, skeleton, is_dropped })
    kept_points = kept.map(corner => points[corner])
    skeleton = Skeleton.of(Hull.of(kept_points) else panic("the anchors are kept"), kept_points)
    corners = kept
  }

  is_dropped = List.filled(corners.size, false)
  levels.push(Level { corners, skeleton, is_dropped })
  levels
}

// Corners with the fewest neighbors go first, since that drops more and keeps the lists shorter.
fn choose_dropped(corners: [u32], skeleton: Skeleton, anchors: [u32]) -> List<Bool> {
  var is_dropped = List.filled(corners.size, false)
  var must_stay = corners.map(corner => anchors.has(corner))
  for degree in 3..=max_degree {
    for at in 0..corners.size {
      neighbors = skeleton.around(at)
      if must_stay[at] or neighbors.size != degree { continue }
      is_dropped[at] = true
      for neighbor in neighbors { must_stay[neighbor] = true }
    }
  }

  is_dropped
}
