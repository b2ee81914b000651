import random

// Takes the first constraint that's broken, until none is.
fn solve(constraints: [Constraint]) -> Vertex {
  var vertex = Vertex.far()
  while constraints.find_where(each => vertex.excess(each).sign() > 0) is some(id) {
    before = copy vertex
    vertex.step(id, constraints[id])
    expect vertex.divisor.sign() > 0
    expect is_less(vertex.point, vertex.divisor, before.point, before.divisor)
  }

  vertex
}

fn Vertex.parts(self) -> List<F64> { @point.filter_map(part => part.divide_to_float(@divisor)) }

test "each part is as great as the earlier ones leave room for" {
  expect solve([
    Constraint { factors: [1, 1, 1, 1], bound: 10 },
    Constraint { factors: [0, 0, 0, -1], bound: 1 },
    Constraint { factors: [0, 0, -4, 0], bound: -1 },
    Constraint { factors: [2, 0, 0, 0], bound: 7 },
    Constraint { factors: [0, 1, 0, 0], bound: 99 },
  ]).parts() == [3.5, 7.25, 0.25, -1.0]
}

// The origin meets them all, and a box keeps the point from running off.
fn scattered(edit rng: random.Rng, most: Int, scale: i128) -> List<Constraint> {
  box = List.filled_by(8, side => {
    factors = quad(part => i128(Int(part == side / 2) * (side % 2 * 2 - 1)))
    Constraint { factors, bound: 5 * scale }
  })

  box + List.filled_by(12, _ => {
    factors = quad(_ => scale * (rng.below(2 * most + 1) - most))
    Constraint { factors, bound: scale * rng.below(most + 1) }
  })
}

test "any order of steps ends at one point, which its weights show is the greatest" (seed: Int) {
  var rng = random.new(seed)
  (most, scale) = each((1, i128(1)), (1 << 60, i128(1) << 66))
  var constraints = scattered(edit rng, most, scale)
  vertex = solve(constraints)
  held = vertex.ids.map(id => constraints[id else panic("a made-up bound is left")])
  expect held.all(constraint => vertex.excess(constraint).is_zero())
  expect vertex.weights().all(weight => not weight.negative)
  for part in 0..4 {
    total = dot(quad(slot => held[slot].factors[part]), vertex.weights())
    expect total == if part == 0 { vertex.divisor } else { Integer.from_int(0) }
  }

  rng.shuffle(edit constraints)
  expect solve(constraints).parts() == vertex.parts()
}
