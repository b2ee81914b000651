// The gap between a plane and a corner of a sized gem, in exact arithmetic.

part proofs/gap

import big { Integer }
import ./space { Direction, Height, Point, max_coordinate }

// Sizes are in billionths, and so are the lengths that come from them.
pub const full_size = 1_000_000_000

// At this size, a gem that's one unit wide spans the whole range of coordinates.
pub const max_size = 2 * max_coordinate * full_size

pub type GemSize = Int where 1 <= it <= max_size

const max_allowance = 1_000_000_000

pub type Allowance = Int where 0 <= it <= max_allowance

// A plan is searched for with one unit to spare, so this allowance can be one past the greatest.
pub type WideAllowance = Int where 0 <= it <= max_allowance + 1

// How far within a plane a corner is, which is negative if it's beyond. That's usually irrational,
// so what's kept is `scaled`, the gap in billionths times the length of the plane's normal.
pub data Gap { scaled: Integer, along: Direction }

// The corner is multiplied by the size, and then shifted.
pub fn Gap.of(
  normal: Direction,
  offset: Height,
  corner: Point,
  size: GemSize,
  shift: Point,
) -> Gap {
  claim result.along == normal
  claim result.scaled.value() == scaled_gap(normal, offset, corner, size, shift)

  reach = Integer.from_i128(normal.height(corner)).mul_int(size)
  Gap { scaled: Integer.from_i128(headroom(normal, offset, shift)).sub(reach), along: normal }
}

// The `scaled` of the gap to the gem's origin.
pub fn headroom(normal: Direction, offset: Height, shift: Point) -> i128 {
  (offset - normal.height(shift)) * full_size
}

// The gap in the units of the coordinates, rounded.
pub fn Gap.to_float(self) -> F64 {
  units = @scaled.divide_to_float(Integer.from_int(full_size)) else panic("a gap is finite")
  units / @along.length()
}

// Returns -1, 0 or 1, as this gap is less than, equal to or greater than the other.
pub fn Gap.compare(self, other: Gap) -> Int {
  claim (result < 0) == is_less(@scaled.value(), @along, other.scaled.value(), other.along)
  claim (result > 0) == is_less(other.scaled.value(), other.along, @scaled.value(), @along)

  own = signed_square(@scaled).mul(squared_length(other.along))
  own.compare(signed_square(other.scaled).mul(squared_length(@along)))
}

// Whether the gap is at least the allowance.
pub fn Gap.keeps(self, allowance: Allowance) -> Bool {
  claim result == is_at_least(@scaled.value(), @along, allowance * full_size)

  signed_square(@scaled).compare(squared_scaled(allowance * full_size, @along)) >= 0
}

// The least `scaled` of a gap that's at least so many units.
pub fn threshold(units: WideAllowance, along: Direction) -> i128 {
  claim is_at_least(result, along, units * full_size)
  claim not is_at_least(result - 1, along, units * full_size)

  square = squared_scaled(units * full_size, along)
  var root = square.magnitude.sqrt().to_integer()
  if signed_square(root).compare(square) < 0 { root = root.add_int(1) }

  // Nothing proves big's square root, so this checks it.
  if signed_square(root).compare(square) < 0
      or signed_square(root.sub_int(1)).compare(square) >= 0 {
    panic("a square root is right")
  }

  root.to_i128() else panic("a threshold takes at most 124 bits")
}

// Unlike a plain square, this keeps negative numbers in order.
fn signed_square(number: Integer) -> Integer {
  claim result.value() == number.value() * number.value().abs()

  number.mul(number.abs())
}

// The square of the `scaled` of a gap of so many billionths.
fn squared_scaled(billionths: Int, along: Direction) -> Integer {
  claim result.value() == norm(along) * billionths * billionths and result.value() >= 0

  squared_length(along).mul_int(billionths).mul_int(billionths)
}

fn squared_length(along: Direction) -> Integer {
  claim result.value() == norm(along)

  Direction { x, y, z } = along
  Integer.from_i128(i128(x) * x + i128(y) * y).add(Integer.from_i128(i128(z) * z))
}

pub spec fn scaled_gap(
  normal: Direction,
  offset: Int,
  corner: Point,
  size: Int,
  shift: Point,
) -> Int {
  (offset - normal.height(shift)) * full_size - normal.height(corner) * size
}

// The square of the direction's length.
pub spec fn norm(along: Direction) -> Int {
  claim result > 0

  along.x * along.x + along.y * along.y + along.z * along.z
}

// Whether `scaled`, divided by the direction's length, is at least `least`, which isn't negative.
pub spec fn is_at_least(scaled: Int, along: Direction, least: Int) -> Bool {
  scaled >= 0 and scaled * scaled >= norm(along) * least * least
}

// Whether a is less than b, once each is divided by its direction's length.
pub spec fn is_less(a: Int, a_along: Direction, b: Int, b_along: Direction) -> Bool {
  a * a.abs() * norm(b_along) < b * b.abs() * norm(a_along)
}
