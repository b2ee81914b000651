// The gap between a plane and a corner of a sized gem, in exact arithmetic.

import big { Integer }
import ./space { Direction, Height, Point, max_coordinate }

// Sizes are in billionths, and so are the lengths that come from them.
pub const full_size = 1_000_000_000

// At this size, a gem that's one unit wide spans the whole range of coordinates.
pub const max_size = 2 * max_coordinate * full_size

pub type GemSize = Int where 1 <= it <= max_size

pub type Allowance = Int where 0 <= it <= 1_000_000_000

// How far within a plane a corner is, which is negative if it's beyond. That's usually irrational,
// so what's kept is `scaled`, the gap in billionths times the length of the plane's normal.
pub data Gap { scaled: Integer, along: Direction }

// The corner is multiplied by the size, and then shifted.
pub fn Gap.of(
  normal: Direction,
  offset: Height,
  corner: Point,
  size: GemSize,
  shift: Point,
) -> Gap {
  headroom = (offset - normal.height(shift)) * full_size
  reach = Integer.from_i128(normal.height(corner)).mul_int(size)
  Gap { scaled: Integer.from_i128(headroom).sub(reach), along: normal }
}

// The gap in the units of the coordinates, rounded.
pub fn Gap.to_float(self) -> F64 {
  units = @scaled.divide_to_float(Integer.from_int(full_size)) else panic("a gap is finite")
  units / @along.length()
}

// Returns -1, 0 or 1, as this gap is less than, equal to or greater than the other.
pub fn Gap.compare(self, other: Gap) -> Int {
  own = signed_square(@scaled).mul(squared_length(other.along))
  own.compare(signed_square(other.scaled).mul(squared_length(@along)))
}

// Whether the gap is at least the allowance.
pub fn Gap.keeps(self, allowance: Allowance) -> Bool {
  signed_square(@scaled).compare(squared_scaled(allowance * full_size, @along)) >= 0
}

// Unlike a plain square, this keeps negative numbers in order.
fn signed_square(number: Integer) -> Integer { number.mul(number.abs()) }

// The square of the `scaled` of a gap of so many billionths.
fn squared_scaled(billionths: Int, along: Direction) -> Integer {
  squared_length(along).mul_int(billionths).mul_int(billionths)
}

fn squared_length(along: Direction) -> Integer {
  Direction { x, y, z } = along
  Integer.from_i128(i128(x) * x + i128(y) * y).add(Integer.from_i128(i128(z) * z))
}
