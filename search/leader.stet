// Keeps the highest point that a search has met. Nearly every comparison is settled in 64 bits, by
// the leading bits of the direction, and only a close one takes the exact 128.

must not panic

import hint
import ../geometry/space { Direction, Point, max_coordinate }

const rough_bits = 31
const max_rough_height = (3 * max_coordinate) << rough_bits

type RoughComponent = Int where -(1 << rough_bits) <= it <= 1 << rough_bits
type RoughHeight = Int where -max_rough_height <= it <= max_rough_height

// No two of the points are farther apart than this, going along the axes.
pub type Extent = Int where 0 <= it <= 6 * max_coordinate

pub type Leader {
  pub readonly point: Point,
  direction: Direction,
  rough: Rough,
  rough_height: RoughHeight,
  // The most that the dropped bits can add to the gap between two rough heights, or take from it.
  doubt: Extent,
}

data Rough { x: RoughComponent, y: RoughComponent, z: RoughComponent }

inline fn Rough.height(self, point: Point) -> RoughHeight {
  @x * point.x + @y * point.y + @z * point.z
}

pub inline fn Leader.new(direction: Direction, extent: Extent, point: Point) -> Leader {
  dropped = max(u64(direction.largest_part()).bit_width() - rough_bits, 0)
  rough = Rough { x: direction.x >> dropped, y: direction.y >> dropped, z: direction.z >> dropped }
  doubt = if dropped == 0 { 0 } else { extent }
  Leader { point, direction, rough, rough_height: rough.height(point), doubt }
}

// Makes the point the leader if it's strictly higher, and returns whether it was.
pub inline fn Leader.challenge(edit self, point: Point) -> Bool {
  height = @rough.height(point)
  if height <= @rough_height - @doubt { return false }
  if height <= @rough_height + @doubt and not is_higher(@direction, point, @point) { return false }
  (@point, @rough_height) = (point, height)
  true
}

fn is_higher(direction: Direction, a: Point, b: Point) -> Bool {
  hint.no_inline()
  direction.height(a) > direction.height(b)
}
