// Where a corner of a planned gem is before it's rounded, and how far it then moves.

import big { Integer }
import ../geometry/gap { GemSize, full_size }
import ../geometry/space { Coordinate, Point, max_coordinate }

const max_billionths = max_coordinate * full_size

type Billionths = Int where -max_billionths <= it <= max_billionths

pub data Place { x: Billionths, y: Billionths, z: Billionths }

// The corner is multiplied by the size, and then shifted. It has to end up in the range of
// coordinates, as it does in any crystal.
pub fn Place.of(corner: Point, size: GemSize, shift: Point) -> Place {
  claim every to: Point {
    result.squared_move(to) == exact_squared_move(corner, size, shift, to)
  }

  Place {
    x: placed(corner.x, size, shift.x),
    y: placed(corner.y, size, shift.y),
    z: placed(corner.z, size, shift.z),
  }
}

fn placed(coordinate: Coordinate, size: GemSize, shift: Coordinate) -> Billionths {
  Int(i128(coordinate) * size + i128(shift) * full_size)
}

// A whole point that's as near as any.
pub fn Place.rounded(self) -> Point { Point { x: whole(@x), y: whole(@y), z: whole(@z) } }

fn whole(length: Billionths) -> Coordinate { i32((length + full_size / 2).floor_div(full_size)) }

// The lower one, if two are as near.
pub fn Place.nearest_z(self) -> Coordinate {
  claim -full_size / 2 < @z - result * full_size <= full_size / 2

  -whole(-@z)
}

// The square of the distance to a point, in billionths.
pub fn Place.squared_move(self, to: Point) -> i128 {
  square(@x - Int(to.x) * full_size)
    + square(@y - Int(to.y) * full_size)
    + square(@z - Int(to.z) * full_size)
}

pub fn Place.is_within(self, units: Int, point: Point) -> Bool {
  @squared_move(point) <= square(units * full_size)
}

// Nearer points come first, and ties go by x, then y, then z.
pub fn Place.rank(self, point: Point) -> (i128, Coordinate, Coordinate, Coordinate) {
  (@squared_move(point), point.x, point.y, point.z)
}

pub spec fn Place.prefers(self, point: Point, other: Point) -> Bool {
  (move, other_move) = (@squared_move(point), @squared_move(other))
  move < other_move or (move == other_move and not is_before(other, point))
}

fn square(length: Int) -> i128 { i128(length) * length }

// The move in the units of the coordinates. It's rounded up, so that it's never understated.
pub fn move_in_units(squared_move: i128) -> F64 {
  var units = F64(squared_move).sqrt() / F64(full_size)
  while not covers(units, squared_move) { units = units.nextafter(F64.infinity()) }
  units
}

// A move is 0 or at least a billionth, so its float has fewer bits than this after the point.
const fraction_bits = 90

fn covers(units: F64, squared_move: i128) -> Bool {
  scaled = Integer.from_float(units.ldexp(fraction_bits)) else panic("a move is finite")
  exact = Integer.from_i128(squared_move).shl(2 * fraction_bits)
  scaled.mul_int(full_size).pow(2).compare(exact) >= 0
}

// The square of the distance from a sized and shifted corner to a point, in billionths.
pub spec fn exact_squared_move(corner: Point, size: Int, shift: Point, to: Point) -> Int {
  x = corner.x * size + (shift.x - to.x) * full_size
  y = corner.y * size + (shift.y - to.y) * full_size
  z = corner.z * size + (shift.z - to.z) * full_size
  x * x + y * y + z * z
}

// In order of x, then y, then z.
pub spec fn is_before(a: Point, b: Point) -> Bool {
  a.x < b.x or (a.x == b.x and (a.y < b.y or (a.y == b.y and a.z < b.z)))
}
