// A limit pairs one face of the crystal with the gem's corner toward it. It says which sizes and
// shifts of that gem keep an allowance from that face.

import ../geometry/gap {
  Allowance, GemSize, WideAllowance, full_size, headroom, is_at_least, max_size, scaled_gap,
  threshold,
}
import ../geometry/space { Direction, Height, Point }

// A face's plane, and the gem's extreme corner toward it. The gem holds the origin, so that corner
// never moves away from the face as the gem grows.
pub data Limit { normal: Direction, offset: Height, corner: Point } where normal.height(corner) >= 0

// How much each billionth of size takes from the gap's `scaled`.
pub fn Limit.reach(self) -> Height { @normal.height(@corner) }

// A bound on the placed corner's height, in billionths. It asks for a hair less than the allowance,
// so that every placement that keeps the allowance meets it, even at a fractional shift.
pub fn Limit.bound(self, allowance: WideAllowance) -> i128 {
  claim every rival: Rival {
    if @is_kept_by(rival, allowance) {
      rival.height(@reach(), @normal.x, @normal.y, @normal.z) <= rival.parts * result
    }
  }

  short = threshold(allowance, @normal) - 1
  prove every rival: Rival {
    if @is_kept_by(rival, allowance) { rival.gap(@normal, @offset, @corner) > rival.parts * short }
  } by {
    gap.enough_is_greater(
      short,
      rival.gap(@normal, @offset, @corner),
      rival.parts,
      @normal,
      allowance * full_size,
    )
  }

  @offset * full_size - short
}

// The greatest size that keeps the allowance from this face, or none if no size does.
pub fn Limit.largest_size(self, shift: Point, allowance: Allowance) -> GemSize? {
  claim if result is some(size) {
    size == max_size or not @is_kept_at(size + 1, shift, allowance)
  }

  least = threshold(allowance, @normal)
  spare = headroom(@normal, @offset, shift) - least
  if spare < @reach() { return none }
  if @reach() == 0 { return max_size }
  size = spare / @reach()
  spec next = scaled_gap(@normal, @offset, @corner, size + 1, shift)
  proof gap.enough_is_greater(least - 1, next, 1, @normal, allowance * full_size)
  Int(min(size, max_size))
}

// The gem keeps the allowance from this face, at this size and whole shift.
pub spec fn Limit.is_kept_at(self, size: Int, shift: Point, allowance: Int) -> Bool {
  is_at_least(scaled_gap(@normal, @offset, @corner, size, shift), @normal, allowance * full_size)
}

// Another placement that a plan is compared with. Its shift is (x, y, z) divided by `parts`, and
// none of its numbers has a limit.
pub spec data Rival { size: Int, x: Int, y: Int, z: Int, parts: Int }

// The placed corner's height along a normal, in billionths, times `parts`.
pub spec fn Rival.height(self, reach: Int, x: Int, y: Int, z: Int) -> Int {
  @parts * @size * reach + (x * @x + y * @y + z * @z) * full_size
}

// The `scaled` of the corner's gap, times `parts`.
pub spec fn Rival.gap(self, normal: Direction, offset: Int, corner: Point) -> Int {
  @parts * offset * full_size - @height(normal.height(corner), normal.x, normal.y, normal.z)
}

pub spec fn Rival.keeps_from(
  self,
  normal: Direction,
  offset: Int,
  corner: Point,
  allowance: Int,
) -> Bool {
  @parts > 0 and is_at_least(@gap(normal, offset, corner), normal, @parts * (allowance * full_size))
}

// Like `is_kept_at`, for a shift that needn't be whole.
pub spec fn Limit.is_kept_by(self, rival: Rival, allowance: Int) -> Bool {
  rival.keeps_from(@normal, @offset, @corner, allowance)
}

// Every placement that keeps the allowance from all of the faces is smaller than this size.
pub spec fn is_too_large(size: Int, limits: [Limit], allowance: Int) -> Bool {
  every rival: Rival {
    if every limit in limits { limit.is_kept_by(rival, allowance) } { rival.size < size }
  }
}
