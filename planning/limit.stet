// What one face of the crystal allows of a gem's size and shift.

import ../geometry/gap {
  Allowance, Berth, GemSize, full_size, headroom, is_at_least, max_size, scaled_gap, threshold,
}
import ../geometry/space { Direction, Height, Point }

// A face's plane, and the gem's extreme corner toward it. The gem holds the origin, so that corner
// never moves away from the face as the gem grows.
pub data Limit { normal: Direction, offset: Height, corner: Point } where normal.height(corner) >= 0

// How much each billionth of size takes from the gap's `scaled`.
pub fn Limit.reach(self) -> Height { @normal.height(@corner) }

// A bound on the placed corner's height, in billionths. It asks for a hair less than the berth, so
// that it allows every placement that keeps the berth, even at a fractional shift.
pub fn Limit.bound(self, berth: Berth) -> i128 {
  claim every rival: Rival {
    if @allows(rival, berth) {
      rival.height(@reach(), @normal.x, @normal.y, @normal.z) <= rival.parts * result
    }
  }

  short = threshold(berth, @normal) - 1
  prove every rival: Rival {
    if @allows(rival, berth) { rival.gap(@normal, @offset, @corner) > rival.parts * short }
  } by {
    gap.enough_is_greater(
      short,
      rival.gap(@normal, @offset, @corner),
      rival.parts,
      @normal,
      berth * full_size,
    )
  }

  @offset * full_size - short
}

// The greatest size that keeps the allowance from this face, or none if no size does.
pub fn Limit.largest_size(self, shift: Point, allowance: Allowance) -> GemSize? {
  claim if result is some(size) { size == max_size or @refuses(size + 1, shift, allowance) }

  least = threshold(allowance, @normal)
  spare = headroom(@normal, @offset, shift) - least
  if spare < @reach() { return none }
  if @reach() == 0 { return max_size }
  size = spare / @reach()
  spec next = scaled_gap(@normal, @offset, @corner, size + 1, shift)
  proof gap.enough_is_greater(least - 1, next, 1, @normal, allowance * full_size)
  Int(min(size, max_size))
}

pub spec fn Limit.refuses(self, size: Int, shift: Point, allowance: Int) -> Bool {
  not is_at_least(
    scaled_gap(@normal, @offset, @corner, size, shift),
    @normal,
    allowance * full_size,
  )
}

// Another placement that a plan is compared with. Its shift is (x, y, z) divided by `parts`, and
// none of its numbers has a limit.
pub spec data Rival { size: Int, x: Int, y: Int, z: Int, parts: Int }

// The placed corner's height along a normal, in billionths, times `parts`.
pub spec fn Rival.height(self, reach: Int, x: Int, y: Int, z: Int) -> Int {
  @parts * @size * reach + (x * @x + y * @y + z * @z) * full_size
}

// The `scaled` of the corner's gap, times `parts`.
pub spec fn Rival.gap(self, normal: Direction, offset: Int, corner: Point) -> Int {
  @parts * offset * full_size - @height(normal.height(corner), normal.x, normal.y, normal.z)
}

pub spec fn Rival.keeps(self, normal: Direction, offset: Int, corner: Point, berth: Int) -> Bool {
  @parts > 0 and is_at_least(@gap(normal, offset, corner), normal, @parts * (berth * full_size))
}

pub spec fn Limit.allows(self, rival: Rival, berth: Int) -> Bool {
  rival.keeps(@normal, @offset, @corner, berth)
}

// Every placement that keeps the berth from all of the faces is smaller than this size.
pub spec fn is_too_large(size: Int, limits: [Limit], berth: Int) -> Bool {
  every rival: Rival {
    if every limit in limits { limit.allows(rival, berth) } { rival.size < size }
  }
}
