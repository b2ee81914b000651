// Finds where a gem can be largest, if its size and its shift may be fractions.
//
// That's a linear program in the size and the three parts of the shift, all in billionths, with a
// constraint for each face. It always has an answer, since the size may be negative. Floats only
// choose which faces to look at exactly, so they change the way there, and never where it ends.

import big { Integer }
import ../geometry/gap { WideAllowance, full_size }
import ../geometry/space { Point }
import ./limit { Limit }
import ./simplex { Constraint, Quad, Vertex, quad }

pub data Peak {
  // The nearest whole shift. It can only be out of range if the size is negative.
  shift: Point?,
  // The faces that stop the gem from growing, and the share that each has in that.
  faces: [Int; 4],
  weights: Quad,
}

// The search for a peak. If its limits change, it goes on from where it was, which takes a step or
// two where a new search takes a dozen.
pub type Climb {
  pub readonly limits: List<Limit>,
  allowance: WideAllowance,
  estimates: List<Estimate>,
  vertex: Vertex,
}

// The gem is to keep the allowance from each face.
pub fn Climb.new(take limits: List<Limit>, allowance: WideAllowance) -> Climb {
  estimates = limits.map(limit => Estimate.of(limit))
  Climb { limits, allowance, estimates, vertex: Vertex.far() }
}

pub fn Climb.add(edit self, limit: Limit) {
  @limits.push(limit)
  @estimates.push(Estimate.of(limit))
}

// Adds to the offset of one of the limits.
pub fn Climb.ease(edit self, face: Size, more: Int) {
  @limits[face].offset += more
  @estimates[face] = Estimate.of(@limits[face])
  @vertex.raise(face, more * full_size)
}

// The peak of the limits as they are now. If their offsets were measured from another point than
// (0, 0, 0), pass that as the origin, and it's added to the shift.
pub fn Climb.peak(edit self, origin: Point = Point { x: 0, y: 0, z: 0 }) -> Peak {
  while @most_broken() is some((face, constraint)) { @vertex.step(face, constraint) }
  Peak {
    shift: nearest_shift(@vertex, origin),
    faces: quad(slot => @vertex.ids[slot] else panic("a crystal has faces on every side")),
    weights: @vertex.weights(),
  }
}

fn nearest_shift(vertex: Vertex, origin: Point) -> Point? {
  (unit, start) = (vertex.divisor.mul_int(full_size), [0, origin.x, origin.y, origin.z])
  [_, x, y, z] = quad(part => {
    vertex.point[part].add(unit.mul_int(start[part])).div_rounded(unit, :half_even)?.to_int()
  })

  Point.of(try x, try y, try z)
}

fn Climb.constraint(self, face: Int) -> Constraint {
  limit = @limits[face]
  Constraint {
    factors: [limit.reach(), limit.normal.x, limit.normal.y, limit.normal.z],
    bound: limit.bound(@allowance),
  }
}

// A constraint that the vertex breaks by about the most, or none if it breaks none at all.
fn Climb.most_broken(self) -> (Int, Constraint)? {
  point = quad(part => quotient(@vertex.point[part], @vertex.divisor))
  nearest = @estimates.find_min_by(estimate => estimate.gap(point)) else panic("there are faces")
  constraint = @constraint(nearest)
  if @vertex.excess(constraint).sign() > 0 { return (nearest, constraint) }

  var worst: (Int, Constraint)? = none, most = 0.0
  for face, estimate in @estimates {
    if estimate.gap(point) - estimate.doubt(point) > F64(@allowance * full_size) { continue }
    close = @constraint(face)
    excess = @vertex.excess(close)
    if excess.sign() <= 0 { continue }
    depth = quotient(excess, @vertex.divisor) / @limits[face].normal.length()
    if depth >= most { (worst, most) = ((face, close), depth) }
  }

  worst
}

// No part of a vertex is over 2^750, and no excess is over 2^850.
fn quotient(number: Integer, divisor: Integer) -> F64 {
  number.divide_to_float(divisor) else panic("a vertex is within the range of a float")
}

// A limit that's been divided by the length of its normal, and rounded.
data Estimate { factors: [F64; 4], offset: F64 }

fn Estimate.of(limit: Limit) -> Estimate {
  (normal, scale) = (limit.normal, 1.0 / limit.normal.length())
  factors = [F64(limit.reach()), F64(normal.x), F64(normal.y), F64(normal.z)]
  Estimate {
    factors: quad(part => factors[part] * scale),
    offset: F64(limit.offset) * scale * F64(full_size),
  }
}

// In billionths.
fn Estimate.gap(self, point: [F64; 4]) -> F64 {
  var left = @offset
  for part in 0..4 { left -= @factors[part] * point[part] }
  left
}

// How far off `gap` may be. No term goes through more than 16 roundings, and this allows for 64.
fn Estimate.doubt(self, point: [F64; 4]) -> F64 {
  var terms = @offset.abs()
  for part in 0..4 { terms += (@factors[part] * point[part]).abs() }
  32.0 * F64.epsilon() * terms
}
