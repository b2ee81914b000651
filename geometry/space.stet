// Points, directions and the exact arithmetic on them.

must not panic

// The limit is what lets the normal of any face fit in 64 bits. It's a meter, in nanometers.
pub const max_coordinate = 1_000_000_000

pub type Coordinate = i32 where -max_coordinate <= it <= max_coordinate

pub data Point { x: Coordinate, y: Coordinate, z: Coordinate }

// Returns none if a coordinate is out of range.
pub fn Point.of(x: Int, y: Int, z: Int) -> Point? {
  claim (result is some(point) and point.x == x and point.y == y and point.z == z)
    == (max(max(x, y), z) <= max_coordinate and min(min(x, y), z) >= -max_coordinate)

  Point { x: try Coordinate.of(x), y: try Coordinate.of(y), z: try Coordinate.of(z) }
}

// Any Int that can be negated.
pub type Component = Int where it > Int.min_value()

// A direction needn't have a length of 1.
pub data Direction { x: Component, y: Component, z: Component } where x != 0 or y != 0 or z != 0

// Returns none if all three numbers are 0, or if one of them is the lowest Int.
pub fn Direction.of(x: Int, y: Int, z: Int) -> Direction? {
  claim (result is some(direction) and direction.x == x and direction.y == y and direction.z == z)
    == (min(min(x, y), z) > Int.min_value() and (x != 0 or y != 0 or z != 0))

  if x == 0 and y == 0 and z == 0 { return none }
  Direction { x: try Component.of(x), y: try Component.of(y), z: try Component.of(z) }
}

pub fn Direction.opposite(self) -> Direction { Direction { x: -@x, y: -@y, z: -@z } }

pub fn Direction.largest_part(self) -> Int { max(max(@x.abs(), @y.abs()), @z.abs()) }

// This is rounded, so no verdict may depend on it.
pub fn Direction.length(self) -> F64 {
  (F64(@x).powi(2) + F64(@y).powi(2) + F64(@z).powi(2)).sqrt()
}

const max_height: i128 = 1 << 95

pub type Height = i128 where -max_height < it < max_height

// How far along the direction a point is, times the direction's length.
pub inline fn Direction.height(self, point: Point) -> Height {
  claim result == @x * point.x + @y * point.y + @z * point.z

  i128(@x) * point.x + i128(@y) * point.y + i128(@z) * point.z
}

// One coordinate, less another.
pub type Difference = Int where -2 * max_coordinate <= it <= 2 * max_coordinate

// The way from one point to another.
pub data Edge { x: Difference, y: Difference, z: Difference }

pub fn edge(from: Point, to: Point) -> Edge {
  Edge { x: Int(to.x) - from.x, y: Int(to.y) - from.y, z: Int(to.z) - from.z }
}

// The side from which a, b and c run counterclockwise, or none if they're on one line.
pub fn normal_of(a: Point, b: Point, c: Point) -> Direction? {
  u = edge(a, b)
  v = edge(a, c)
  Direction.of(u.y * v.z - u.z * v.y, u.z * v.x - u.x * v.z, u.x * v.y - u.y * v.x)
}

// A distance along a direction. It's usually irrational, so what's kept is `scaled`, the distance
// times the direction's length, which is exact. Compare that only along the same direction.
pub data Distance { scaled: i128, along: Direction }

// The distance in the units of the coordinates, rounded.
pub fn Distance.to_float(self) -> F64 { F64(@scaled) / @along.length() }

// A box whose edges run along the axes.
pub data Cuboid { low: Point, high: Point }

pub spec fn Cuboid.holds(self, point: Point) -> Bool {
  @low.x <= point.x <= @high.x and @low.y <= point.y <= @high.y and @low.z <= point.z <= @high.z
}

pub fn Cuboid.around(points: [Point]) -> Cuboid {
  require points.size > 0
  claim every point in points { result.holds(point) }

  var low = points[0], high = points[0]
  for point in points {
    low = Point { x: min(low.x, point.x), y: min(low.y, point.y), z: min(low.z, point.z) }
    high = Point { x: max(high.x, point.x), y: max(high.y, point.y), z: max(high.z, point.z) }
  }

  Cuboid { low, high }
}

// Its length, width and height, added up.
pub fn Cuboid.extent(self) -> Int {
  diagonal = edge(@low, @high)
  diagonal.x + diagonal.y + diagonal.z
}

// Rounded toward 0.
pub fn Cuboid.center(self) -> Point {
  Point { x: (@low.x + @high.x) / 2, y: (@low.y + @high.y) / 2, z: (@low.z + @high.z) / 2 }
}
