// The steps of the dual simplex method, for four unknowns, in exact integers.
//
// A vertex is the greatest point that meets four of the constraints, where points are ordered by
// their first part, then their second, and so on. Each step swaps in a constraint that the point
// breaks, which lowers it in that order. So the steps never cycle, and whichever constraints they
// take, they end at the same point: the greatest that breaks none.

import big { Integer }

pub type Quad = [Integer; 4]

// A point meets this if its parts, times the factors, add up to no more than the bound.
pub data Constraint { factors: [i128; 4], bound: i128 }

pub type Vertex {
  // The caller's ids for the four constraints that the point is on. A starting one has none.
  pub readonly ids: [Int?; 4],
  // The point and the edges have all been multiplied by the divisor, which is positive.
  pub readonly point: Quad,
  pub readonly divisor: Integer,
  // How the point would move if each of the four bounds were raised by 1.
  edges: [Quad; 4],
}

// A determinant of four rows of i128s has fewer bits than this, so no real vertex is as far out.
const far_bits = 520

// The start, which is on a made-up bound for each unknown.
pub fn Vertex.far() -> Vertex {
  Vertex {
    ids: [none; 4],
    point: quad(_ => Integer.from_int(1).shl(far_bits)),
    divisor: Integer.from_int(1),
    edges: quad(slot => quad(part => Integer.from_int(Int(part == slot)))),
  }
}

// How far the point is over the bound, times the divisor.
pub fn Vertex.excess(self, constraint: Constraint) -> Integer {
  dot(constraint.factors, @point).sub(@divisor.mul(Integer.from_i128(constraint.bound)))
}

// The point has to break this constraint, and some point has to meet all that have been given.
pub fn Vertex.step(edit self, id: Int, constraint: Constraint) {
  rates = quad(slot => dot(constraint.factors, @edges[slot]))
  leaving = @leaving_slot(rates)
  (edge, pivot) = (copy @edges[leaving], rates[leaving])
  @point = eliminate(@point, @excess(constraint), edge, pivot, @divisor)
  for slot in 0..4 {
    if slot != leaving {
      @edges[slot] = eliminate(@edges[slot], rates[slot], edge, pivot, @divisor)
    }
  }

  @divisor = pivot
  @ids[leaving] = id
}

// Follows a constraint whose bound is raised, if the point is on it. The point is then still the
// greatest that meets its four.
pub fn Vertex.raise(edit self, id: Int, more: Int) {
  slot = @ids.find(id) else return
  @point = quad(part => @point[part].add(@edges[slot][part].mul_int(more)))
}

// Multiplied by these, the four constraints add up to a bound on the first unknown alone.
pub fn Vertex.weights(self) -> Quad { quad(slot => @edges[slot][0]) }

// The edge along which the point loses least on its way to the new constraint.
fn Vertex.leaving_slot(self, rates: Quad) -> Int {
  var best: Int? = none
  for slot, rate in rates {
    if rate.sign() <= 0 { continue }
    if best is some(other) and is_less(@edges[other], rates[other], @edges[slot], rate) { continue }
    best = slot
  }

  best else panic("some point meets all of the constraints")
}

// Whether a / a_divisor comes before b / b_divisor.
fn is_less(a: Quad, a_divisor: Integer, b: Quad, b_divisor: Integer) -> Bool {
  for part in 0..4 {
    order = a[part].mul(b_divisor).compare(b[part].mul(a_divisor))
    if order != 0 { return order < 0 }
  }

  false
}

// This is Bareiss's step. Each result is a determinant, so the numbers don't grow from step to
// step.
fn eliminate(from: Quad, rate: Integer, edge: Quad, pivot: Integer, divisor: Integer) -> Quad {
  quad(part => {
    multiple = from[part].mul(pivot).sub(edge[part].mul(rate))
    multiple.div_rem_floor(divisor)?.quotient else panic("a divisor is positive")
  })
}

fn dot(factors: [i128; 4], parts: Quad) -> Integer {
  var total = Integer.from_int(0)
  for at, factor in factors { total = total.add(parts[at].mul(Integer.from_i128(factor))) }
  total
}

pub fn quad<T: Owned>(part: fn(Int) -> T) -> [T; 4] { [part(0), part(1), part(2), part(3)] }
