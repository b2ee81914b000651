// Keeps the highest point that a search has met. Nearly every comparison is settled in 64 bits, by
// the leading bits of the direction, and only a close one takes the exact 128.

must not panic

import ../geometry/space { Direction, Point, max_coordinate }

const rough_bits = 31
const max_rough_height = (3 * max_coordinate) << rough_bits

type RoughComponent = Int where -(1 << rough_bits) <= it <= 1 << rough_bits
type RoughHeight = Int where -max_rough_height <= it <= max_rough_height

// No two of the points are farther apart than this, going along the axes.
pub type Extent = Int where 0 <= it <= 6 * max_coordinate

pub type Leader {
  pub readonly point: Point,
  direction: Direction,
  rough: Rough,
  rough_height: RoughHeight,
  // The most that the dropped bits can add to the gap between two rough heights, or take from it.
  doubt: Extent,
  extent: Extent,
}
  claim @rough == Rough.of(@direction) and @rough_height == @rough.height(@point)
  claim @doubt == @extent or dropped_bits(@direction) == 0

data Rough { x: RoughComponent, y: RoughComponent, z: RoughComponent }

inline fn Rough.height(self, point: Point) -> RoughHeight {
  @x * point.x + @y * point.y + @z * point.z
}

inline fn dropped_bits(direction: Direction) -> Int {
  max(u64(direction.largest_part()).bit_width() - rough_bits, 0)
}

inline fn Rough.of(direction: Direction) -> Rough {
  dropped = dropped_bits(direction)
  Rough { x: direction.x >> dropped, y: direction.y >> dropped, z: direction.z >> dropped }
}

pub inline fn Leader.new(direction: Direction, extent: Extent, point: Point) -> Leader {
  claim result.direction == direction and result.extent == extent and result.point == point

  rough = Rough.of(direction)
  doubt = if dropped_bits(direction) == 0 { 0 } else { extent }
  Leader { point, direction, rough, rough_height: rough.height(point), doubt, extent }
}

// Makes the point the leader if it's strictly higher, and returns whether it was.
pub inline fn Leader.challenge(edit self, point: Point) -> Bool {
  claim if walk(old @point, point) <= @extent {
    result == (@direction.height(point) > @direction.height(old @point))
  }

  claim @point == if result { point } else { old @point }
  claim @direction == old @direction and @extent == old @extent

  proof rough_is_close(@direction, @point, point)
  proof rough_is_close(@direction, point, @point)
  height = @rough.height(point)
  if height <= @rough_height - @doubt { return false }
  if height <= @rough_height + @doubt and not is_higher(@direction, point, @point) { return false }
  (@point, @rough_height) = (point, height)
  true
}

fn is_higher(direction: Direction, a: Point, b: Point) -> Bool {
  direction.height(a) > direction.height(b)
}

spec fn walk(a: Point, b: Point) -> Int {
  (Int(a.x) - b.x).abs() + (Int(a.y) - b.y).abs() + (Int(a.z) - b.z).abs()
}

proof fn rough_is_close(direction: Direction, a: Point, b: Point) {
  spec rough = Rough.of(direction)
  spec doubt = if dropped_bits(direction) == 0 { 0 } else { walk(a, b) }
  claim if rough.height(a) - rough.height(b) >= doubt { direction.height(a) >= direction.height(b) }
  claim if rough.height(a) - rough.height(b) > doubt { direction.height(a) > direction.height(b) }

  scale = 1 << dropped_bits(direction)
  one_axis(direction.x, rough.x, scale, Int(a.x) - b.x)
  one_axis(direction.y, rough.y, scale, Int(a.y) - b.y)
  one_axis(direction.z, rough.z, scale, Int(a.z) - b.z)
  prove direction.height(a) - direction.height(b)
    >= scale * (rough.height(a) - rough.height(b) - doubt)
}

proof fn one_axis(part: Int, rough: Int, scale: Int, gap: Int) {
  require rough * scale <= part < (rough + 1) * scale
  claim part * gap >= scale * rough * gap - (scale - 1) * gap.abs()
}
