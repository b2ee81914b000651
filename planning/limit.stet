// What one face of the crystal allows of a gem's size and shift.

import ../geometry/gap { Allowance, Berth, GemSize, full_size, headroom, max_size, threshold }
import ../geometry/space { Direction, Height, Point }

// A face's plane, and the gem's extreme corner toward it. The gem holds the origin, so that corner
// never moves away from the face as the gem grows.
pub data Limit { normal: Direction, offset: Height, corner: Point } where normal.height(corner) >= 0

// How much each billionth of size takes from the gap's `scaled`.
pub fn Limit.reach(self) -> Height { @normal.height(@corner) }

// A bound on the placed corner's height, in billionths. It asks for a hair less than the berth, so
// that it allows every placement that keeps the berth, even at a fractional shift.
pub fn Limit.bound(self, berth: Berth) -> i128 {
  @offset * full_size - (threshold(berth, @normal) - 1)
}

// The greatest size that keeps the allowance from this face, or none if no size does.
pub fn Limit.largest_size(self, shift: Point, allowance: Allowance) -> GemSize? {
  spare = headroom(@normal, @offset, shift) - threshold(allowance, @normal)
  if spare < @reach() { return none }
  if @reach() == 0 { return max_size }
  Int(min(spare / @reach(), max_size))
}
