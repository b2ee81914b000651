// Finds a shape's extreme corner in any direction. A search scans one row of corners of some level,
// and goes down the finer levels' packed lists from the winner.

import masks { bitmask_x16, clear_first_set_bit, first_set_bit }
import ../geometry/rough { Frame, Vector, greatest, lanes }
import ../geometry/space { Direction, Point }
import ./levels { Levels }
import ./lists { Entry, Lists, Row, end_of_list }
import ./zones { Zones, spare }

pub type Hierarchy {
  lists: Lists,
  zones: Zones,
  pub readonly frame: Frame,
  pub readonly corners: ProofOnly<List<Point>>,
}
  claim @lists.end_among(@corners) and @zones.end_among(@corners, @frame)

pub fn Hierarchy.pack(levels: Levels, points: [Point], frame: Frame) -> Hierarchy {
  claim result.frame == frame and result.corners == points

  lists = Lists.pack(levels, points)
  zones = Zones.of(lists, points.size, frame)
  Hierarchy { zones, lists, frame, corners: proof_only(points) }
}

pub simd fn Hierarchy.extreme(self, direction: Direction) -> Point {
  claim @corners.has(result)

  along = Vector.along(direction)
  @finish(@start(direction, along), direction, along)
}

// The extreme corners along a direction and against it. The processor overlaps the two starts.
pub simd fn Hierarchy.extremes(self, direction: Direction) -> (Point, Point) {
  claim result == (@extreme(direction), @extreme(direction.opposite()))

  (along, opposite) = (Vector.along(direction), direction.opposite())
  against = Vector.along(opposite)
  (front, back) = (@start(direction, along), @start(opposite, against))
  @lists.prefetch(back.link)
  (@finish(front, direction, along), @finish(back, opposite, against))
}

inline fn Hierarchy.start(self, direction: Direction, along: Vector) -> Entry {
  claim result.ends_among(@corners, @frame.center)

  row = @zones.start_for(along)
  var heights = [F32(0); lanes]
  for k in 0..lanes { heights[k] = along.dot(row.vector(k)) }

  // Each height is off by at most 5 roundings of this product.
  enough = greatest(heights) - @frame.margin(16.0) * along.walk()
  close = u64(bitmask_x16(k => (heights[k] >= enough) & (row.links[k] != spare)))
  var winner = first_set_bit(close)
  if clear_first_set_bit(close) != 0 { winner = exact_winner(row, close, direction) }
  row.at(winner)
}

fn exact_winner(row: Row, close: u64, direction: Direction) -> Int {
  var winner = first_set_bit(close), rest = clear_first_set_bit(close)
  var most = row.at(winner).height(direction)
  while rest != 0 {
    lane = first_set_bit(rest)
    rest = clear_first_set_bit(rest)
    height = row.at(lane).height(direction)
    if height > most { (winner, most) = (lane, height) }
  }

  winner
}

inline fn Hierarchy.finish(self, start: Entry, direction: Direction, along: Vector) -> Point {
  if start.link != end_of_list { return @lists.descend(start.link, direction, along) }
  center = @frame.center
  Point { x: center.x + start.x, y: center.y + start.y, z: center.z + start.z }
}
