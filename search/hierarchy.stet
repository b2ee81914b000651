// Finds a shape's extreme corner in any direction. A search scans one row of corners of some level,
// and goes down the finer levels' packed lists from the winner.

part proofs/hierarchy

import masks { bitmask_x16, clear_first_set_bit, first_set_bit }
import ../geometry/rough {
  Frame, Reach, Vector, Way, fine, greatest, is_large_scale, is_near, is_within, lanes, rounding,
  weight,
}
import ../geometry/space { Direction, Point }
import ./levels { Levels }
import ./lists { Entry, EntryRow, Lists, end_of_list }
import ./zones { Zones, is_start, spare }

pub type Hierarchy {
  lists: Lists,
  zones: Zones,
  pub readonly frame: Frame,
  pub readonly corners: ProofOnly<List<Point>>,
}
  claim @lists.end_among(@corners) and @zones.end_among(@corners, @frame)
  claim @zones.are_within(@frame)

pub fn Hierarchy.pack(levels: Levels, points: [Point], frame: Frame) -> Hierarchy {
  claim result.frame == frame and result.corners == points

  lists = Lists.pack(levels, points)
  zones = Zones.of(lists, points.size, frame)
  Hierarchy { zones, lists, frame, corners: proof_only(points) }
}

pub simd fn Hierarchy.extreme(self, direction: Direction) -> Point {
  claim @corners.has(result)

  @finish(@start(direction), direction)
}

// The extreme corners along a direction and against it. The processor overlaps the two starts.
pub simd fn Hierarchy.extremes(self, direction: Direction) -> (Point, Point) {
  claim result == (@extreme(direction), @extreme(direction.opposite()))

  opposite = direction.opposite()
  (front, back) = (@start(direction), @start(opposite))
  @lists.prefetch(back.link)
  (@finish(front, direction), @finish(back, opposite))
}

inline fn Hierarchy.start(self, direction: Direction) -> Entry {
  claim result.ends_among(@corners, @frame.center)

  row = @zones.start_for(direction)
  row.at(winner_of(row, direction, @frame))
}

inline fn winner_of(row: EntryRow, direction: Direction, frame: Frame) -> Int {
  proved require is_start(row, frame)

  // Rounding never changes where a search starts.
  claim is_first_highest(row, result, direction)

  close = close_calls(row, direction, frame)
  if clear_first_set_bit(close) == 0 {
    first_set_bit(close)
  } else {
    exact_winner(row, close, direction)
  }
}

// A bit for each corner that may be the highest.
inline fn close_calls(row: EntryRow, direction: Direction, frame: Frame) -> u64 {
  proved require is_start(row, frame)
  claim has_the_highest(result, row, direction)

  along = Vector.along(direction)
  var heights = [F32(0); lanes]
  for k in 0..lanes {
    invariant every j in 0..k { identical(heights[j], along.dot(row.vector(j))) }

    heights[k] = along.dot(row.vector(k))
  }

  top = greatest(heights)
  enough = top - margin_of(along, frame)
  prove every j in 0..lanes {
    every k in 0..lanes {
      if height_at(row, k, direction) >= height_at(row, j, direction) {
        heights[k] >= heights[j] - margin_of(along, frame)
      }
    }
  } by {
    margin_is_enough(row.at(k).way(), row.at(j).way(), direction, frame)
  }

  prove every k in 0..lanes { heights[k] == heights[k] }
  close = u64(bitmask_x16(k => (heights[k] >= enough) & (row.links[k] != spare)))
  proof one_is_highest(row, direction, lanes)
  close
}

inline fn margin_of(along: Vector, frame: Frame) -> F32 { frame.margin(16.0) * along.walk() }

fn exact_winner(row: EntryRow, close: u64, direction: Direction) -> Int {
  proved require close != 0 and every k in lanes..64 { not has_bit(close, k) }
  claim has_bit(close, result) and every k in 0..lanes {
    if has_bit(close, k) { is_ahead(row, result, k, direction) }
  }

  var winner = first_set_bit(close), rest = clear_first_set_bit(close)
  var most = row.at(winner).height(direction)
  while rest != 0 {
    invariant has_bit(close, winner) and most == height_at(row, winner, direction)
    invariant every k in 0..64 {
      if has_bit(rest, k) { has_bit(close, k) and k > winner }
    }

    invariant every k in 0..lanes {
      if has_bit(close, k) { has_bit(rest, k) or is_ahead(row, winner, k, direction) }
    }

    lane = first_set_bit(rest)
    rest = clear_first_set_bit(rest)
    height = row.at(lane).height(direction)
    if height > most { (winner, most) = (lane, height) }
  }

  winner
}

inline fn Hierarchy.finish(self, start: Entry, direction: Direction) -> Point {
  if start.link != end_of_list { return @lists.descend(start.link, direction) }
  center = @frame.center
  Point { x: center.x + start.x, y: center.y + start.y, z: center.z + start.z }
}
