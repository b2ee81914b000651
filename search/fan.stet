// A binary search among the dropped neighbors of a corner that has very many, such as a gem's tip.
// Without it, a search would have to read them all.
//
// The edges from the tip to these neighbors form a convex cone, and the hierarchy only asks about
// directions in which at most one of them rises. Take the plane through the first and last edges,
// and the plane through any two consecutive edges between them. They meet in a line outside the
// cone. If one of the edges between the first and the last rises, then that line's slope says
// whether it comes before that pair's gap or after it.

import ../geometry/space { Direction, Point, normal_of }

// Divider i lies between the inner neighbors i and i + 1.
pub type Fan { dividers: List<Divider> }

// The neighbors are in order around the tip. The inner ones are all but the first and the last.
pub fn Fan.new(tip: Point, neighbors: [Point]) -> Fan {
  require neighbors.size >= 3

  last = neighbors.size - 1
  base = plane_through(tip, neighbors[0], neighbors[last])
  inward = if base.height(neighbors[1]) > base.height(tip) { base } else { base.opposite() }
  var dividers = List<Divider>()
  for at in 2..last {
    dividers.push(Divider.cross(inward, plane_through(tip, neighbors[at - 1], neighbors[at])))
  }

  Fan { dividers }
}

// If an inner neighbor is the only neighbor that's higher than the tip, returns which one, counting
// the first inner one as 0. Otherwise it returns any of them.
pub fn Fan.candidate(self, direction: Direction) -> Int {
  @dividers.partition_point(divider => not divider.rises(direction))
}

fn plane_through(tip: Point, a: Point, b: Point) -> Direction {
  normal_of(tip, a, b) else panic("three corners are never in line")
}

// A divider's components take up to 127 bits, and its product with a direction over 190. So it's
// kept as three digits, each of whose products fits in an i128.
const digit_bits = 43
const digit_base: i128 = 1 << digit_bits

type Digit = Int where -digit_base < it < digit_base
data Digits { x: Digit, y: Digit, z: Digit }
data Divider { high: Digits, middle: Digits, low: Digits }

fn Divider.cross(a: Direction, b: Direction) -> Divider {
  claim never panics
  claim result.x() == a.y * b.z - a.z * b.y
  claim result.y() == a.z * b.x - a.x * b.z
  claim result.z() == a.x * b.y - a.y * b.x

  x = digits_of(i128(a.y) * b.z - i128(a.z) * b.y)
  y = digits_of(i128(a.z) * b.x - i128(a.x) * b.z)
  z = digits_of(i128(a.x) * b.y - i128(a.y) * b.x)
  Divider {
    high: Digits { x: x.0, y: y.0, z: z.0 },
    middle: Digits { x: x.1, y: y.1, z: z.1 },
    low: Digits { x: x.2, y: y.2, z: z.2 },
  }
}

fn digits_of(number: i128) -> (Digit, Digit, Digit) {
  upper = number / digit_base
  (Digit(upper / digit_base), Digit(upper % digit_base), Digit(number % digit_base))
}

// Whether the divider's dot product with the direction is positive.
fn Divider.rises(self, direction: Direction) -> Bool {
  claim never panics
  claim result == (@x() * direction.x + @y() * direction.y + @z() * direction.z > 0)

  carried = ((@low.dot(direction) - 1) >> digit_bits) + @middle.dot(direction)
  (carried >> digit_bits) + @high.dot(direction) >= 0
}

inline fn Digits.dot(self, direction: Direction) -> i128 {
  i128(@x) * direction.x + i128(@y) * direction.y + i128(@z) * direction.z
}

spec fn Divider.x(self) -> Int { (@high.x * digit_base + @middle.x) * digit_base + @low.x }
spec fn Divider.y(self) -> Int { (@high.y * digit_base + @middle.y) * digit_base + @low.y }
spec fn Divider.z(self) -> Int { (@high.z * digit_base + @middle.z) * digit_base + @low.z }
