import random
import ../tests/plain
import ../tests/samples { Spread, ball, direction, scatter }

// Every wall is just clear of the point or touches it, apart from one that's just crossed.
test "the least crossing of any one wall is found" (
  seed: Int,
  point: Point,
  center: Point,
  spread: Spread,
) {
  var rng = random.new(seed)
  normals = scatter(seed, 1 + rng.below(600), spread)
    .filter_map(p => Direction.of(p.x, p.y, Int(p.z) * p.z))
  var walls = cluster(normals).map(at => {
    height = plain.dot(plain.of_direction(normals[at]), plain.of_point(point))
    Wall { normal: normals[at], limit: height + rng.below(2) }
  })

  expect Walls.new(walls, center).first_crossed(point) is none
  if walls.is_empty() { return }
  crossed = rng.below(walls.size)
  walls[crossed].limit = walls[crossed].normal.height(point) - 1
  expect Walls.new(walls, center).first_crossed(point) == crossed
}

test "one near wall isn't hidden by the far ones in its group" (
  point: Point,
  center: Point,
  at: u8,
) {
  var walls = ball(1, 300, 1000).map(p => {
    normal = direction(p.x, p.y, p.z)
    Wall { normal, limit: normal.height(point) + 1_000_000_000_000 }
  })

  walls[at].limit = walls[at].normal.height(point) - 1
  expect Walls.new(walls, center).first_crossed(point) == Int(at)
}

test "clustering loses no normal" (normals: [Direction]) {
  expect cluster(normals).sorted() == List.filled_by(normals.size, at => at)
}
