// The gap between a plane and a corner of a sized gem, in exact arithmetic.

import big { Integer }
import ./space { Direction, Height, Point, max_coordinate }

// Sizes are in billionths, and so are the lengths that come from them.
pub const full_size = 1_000_000_000

// At this size, a gem that's one unit wide spans the whole range of coordinates.
pub const max_size = 2 * max_coordinate * full_size

pub type GemSize = Int where 1 <= it <= max_size

const max_allowance = 1_000_000_000

pub type Allowance = Int where 0 <= it <= max_allowance

// An allowance, or one unit more.
pub type Berth = Int where 0 <= it <= max_allowance + 1

// How far within a plane a corner is, which is negative if it's beyond. That's usually irrational,
// so what's kept is `scaled`, the gap in billionths times the length of the plane's normal.
pub data Gap { scaled: Integer, along: Direction }

// The corner is multiplied by the size, and then shifted.
pub fn Gap.of(
  normal: Direction,
  offset: Height,
  corner: Point,
  size: GemSize,
  shift: Point,
) -> Gap {
  reach = Integer.from_i128(normal.height(corner)).mul_int(size)
  Gap { scaled: Integer.from_i128(headroom(normal, offset, shift)).sub(reach), along: normal }
}

// The `scaled` of the gap to the gem's origin.
pub fn headroom(normal: Direction, offset: Height, shift: Point) -> i128 {
  (offset - normal.height(shift)) * full_size
}

// The gap in the units of the coordinates, rounded.
pub fn Gap.to_float(self) -> F64 {
  units = @scaled.divide_to_float(Integer.from_int(full_size)) else panic("a gap is finite")
  units / @along.length()
}

// Returns -1, 0 or 1, as this gap is less than, equal to or greater than the other.
pub fn Gap.compare(self, other: Gap) -> Int {
  own = signed_square(@scaled).mul(squared_length(other.along))
  own.compare(signed_square(other.scaled).mul(squared_length(@along)))
}

// Whether the gap is at least the allowance.
pub fn Gap.keeps(self, allowance: Allowance) -> Bool {
  signed_square(@scaled).compare(squared_scaled(allowance * full_size, @along)) >= 0
}

// The least `scaled` of a gap that's at least so many units.
pub fn threshold(units: Berth, along: Direction) -> i128 {
  square = squared_scaled(units * full_size, along)
  var root = square.magnitude.sqrt().to_integer()
  if signed_square(root).compare(square) < 0 { root = root.add_int(1) }

  // Nothing proves big's square root, so this checks it.
  if signed_square(root).compare(square) < 0
      or signed_square(root.sub_int(1)).compare(square) >= 0 {
    panic("a square root is right")
  }

  root.to_i128() else panic("a threshold takes at most 124 bits")
}

// Unlike a plain square, this keeps negative numbers in order.
fn signed_square(number: Integer) -> Integer { number.mul(number.abs()) }

// The square of the `scaled` of a gap of so many billionths.
fn squared_scaled(billionths: Int, along: Direction) -> Integer {
  squared_length(along).mul_int(billionths).mul_int(billionths)
}

fn squared_length(along: Direction) -> Integer {
  Direction { x, y, z } = along
  Integer.from_i128(i128(x) * x + i128(y) * y).add(Integer.from_i128(i128(z) * z))
}
