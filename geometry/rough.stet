// Rounded arithmetic, on sixteen numbers at a time. It only ever narrows a search. Whatever it
// leaves in doubt is settled exactly.

part proofs/rough, proofs/directions

import ./space { Component, Cuboid, Direction, Point, max_coordinate }

pub const lanes = 16

// The most that rounding to an F32 changes a number by, as a share of that number.
pub const rounding = 1.0 / 16_777_216.0

// Far more than any height. It stands in for infinity, which would have no bound on its error.
pub const far: F32 = 1e12

// An exact height along a slope is counted in whole ticks, with this many to a unit.
pub const ticks_per_unit = 1 << 28
pub const tick = 1.0 / 268_435_456.0

pub type Row = [F32; lanes]

pub data Vector { x: F32, y: F32, z: F32 }

// A vector in each lane.
pub data Vectors { x: Row = [0.0; lanes], y: Row = [0.0; lanes], z: Row = [0.0; lanes] }

// A box around some slopes.
pub data Cone { middle: Vector, spread: Vector }

pub inline fn Vector.between(from: Point, to: Point) -> Vector {
  Vector { x: F32(to.x - from.x), y: F32(to.y - from.y), z: F32(to.z - from.z) }
}

pub inline fn Vector.along(direction: Direction) -> Vector {
  Vector { x: F32(direction.x), y: F32(direction.y), z: F32(direction.z) }
}

// A slope is a normal that's scaled so that its largest part is 1.
pub inline fn Vector.slope_of(normal: Direction) -> Vector {
  largest = normal.largest_part()
  Vector { x: share(normal.x, largest), y: share(normal.y, largest), z: share(normal.z, largest) }
}

inline fn share(part: Int, whole: Int) -> F32 { F32(F64(part) * (1.0 / F64(whole))) }

pub inline fn Vector.minus(self, other: Vector) -> Vector {
  Vector { x: @x - other.x, y: @y - other.y, z: @z - other.z }
}

pub inline fn Vector.plus(self, other: Vector) -> Vector {
  Vector { x: @x + other.x, y: @y + other.y, z: @z + other.z }
}

pub inline fn Vector.times(self, scale: F32) -> Vector {
  Vector { x: @x * scale, y: @y * scale, z: @z * scale }
}

// Its length, going along the axes.
pub inline fn Vector.walk(self) -> F32 { @x.abs() + @y.abs() + @z.abs() }

pub inline fn Vector.dot(self, other: Vector, plus: F32 = 0.0) -> F32 {
  @x.mul_add(other.x, @y.mul_add(other.y, @z.mul_add(other.z, plus)))
}

pub inline fn Vector.abs(self) -> Vector { Vector { x: @x.abs(), y: @y.abs(), z: @z.abs() } }

pub inline fn Vectors.at(self, lane: Int) -> Vector {
  require 0 <= lane < lanes

  Vector { x: @x[lane], y: @y[lane], z: @z[lane] }
}

pub inline fn Vectors.set(edit self, lane: Int, vector: Vector) {
  (@x[lane], @y[lane], @z[lane]) = (vector.x, vector.y, vector.z)
}

pub inline fn lesser(a: F32, b: F32) -> F32 {
  if a < b { a } else { b }
}

pub inline fn greater(a: F32, b: F32) -> F32 {
  if a > b { a } else { b }
}

// It has no NaN.
pub spec fn is_ordered(row: Row) -> Bool {
  every k in 0..lanes { row[k] == row[k] }
}

pub inline fn least(row: Row) -> F32 {
  claim if is_ordered(row) {
    (every k in 0..lanes { result <= row[k] }) and any k in 0..lanes { identical(result, row[k]) }
  }

  var half = [F32(0); 8], quarter = [F32(0); 4]
  for k in 0..8 { half[k] = lesser(row[k], row[k + 8]) }
  for k in 0..4 { quarter[k] = lesser(half[k], half[k + 4]) }
  lesser(lesser(quarter[0], quarter[2]), lesser(quarter[1], quarter[3]))
}

pub inline fn greatest(row: Row) -> F32 {
  claim if is_ordered(row) {
    (every k in 0..lanes { result >= row[k] }) and any k in 0..lanes { identical(result, row[k]) }
  }

  var half = [F32(0); 8], quarter = [F32(0); 4]
  for k in 0..8 { half[k] = greater(row[k], row[k + 8]) }
  for k in 0..4 { quarter[k] = greater(half[k], half[k + 4]) }
  greater(greater(quarter[0], quarter[2]), greater(quarter[1], quarter[3]))
}

pub type Reach = Int where 1 <= it <= 3 * max_coordinate + 1

// A shape's points are measured from its center before they're rounded, so that the error depends
// on its size and not on its place. No corner is farther from there than `reach`, along the axes.
pub data Frame { center: Point, reach: Reach }

pub spec fn Frame.covers(self, point: Point) -> Bool {
  (point.x - @center.x).abs() + (point.y - @center.y).abs() + (point.z - @center.z).abs() <= @reach
}

pub fn Frame.around(points: [Point]) -> Frame {
  claim every point in points { result.covers(point) }

  box = Cuboid.around(points)
  Frame { center: box.center(), reach: box.extent().ceil_div(2) + 1 }
}

// What so many roundings of the reach come to.
pub inline fn Frame.margin(self, roundings: F32) -> F32 { roundings * rounding * F32(@reach) }

pub inline fn Frame.place(self, point: Point) -> Vector { Vector.between(@center, point) }
