import big { Integer }
import ../tests/samples { circle, direction, point }

test "a divider's sign is that of the exact determinant" (
  a: Direction,
  b: Direction,
  c: Direction,
) {
  var total = Integer.from_int(0)
  for (p, q, r) in [(a, b, c), (b, c, a), (c, a, b)] {
    total = total.add(Integer.from_int(p.x).mul_int(q.y).mul_int(r.z))
    total = total.sub(Integer.from_int(p.x).mul_int(q.z).mul_int(r.y))
  }

  expect Divider.cross(a, b).rises(c) == (total.sign() > 0)
  expect not Divider.cross(a, b).rises(a) and not Divider.cross(a, b).rises(b.opposite())
}

test "each inner neighbor is found when it alone is above the tip" {
  tip = point(each(0, 1_000_000_000), 7, -1_000_000_000)
  around = circle(each(3, 4, 5, 60), 1_000_000_000)
  neighbors = if each(true, false) { around } else { around.reversed() }
  fan = Fan.new(tip, neighbors)
  for at in 1..neighbors.size - 1 {
    // The neighbors on both sides are exactly level with the tip.
    level = plane_through(tip, neighbors[at - 1], neighbors[at + 1])
    up = if level.height(neighbors[at]) > level.height(tip) { level } else { level.opposite() }
    expect fan.candidate(up) == at - 1
  }
}
