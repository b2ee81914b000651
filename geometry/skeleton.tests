import ../tests/plain
import ../tests/samples { Spread, box, scatter, squash }

type Count = Int where 4 <= it <= 24

fn skeleton_of(hull: Hull, points: [Point]) -> Skeleton {
  Skeleton.of(hull, Creases.of(hull, points), points)
}

fn expect_edges(skeleton: Skeleton, points: [Point], kept: [Point]) {
  planes = plain.faces(kept)
  for at, corner in points {
    if not kept.has(corner) { continue }
    around = skeleton.around(u32(at)).map(neighbor => points[neighbor])
    expect Set.of(around) == Set.of(kept.filter(p => plain.are_neighbors(planes, corner, p)))
    for i, neighbor in around {
      next = around[(i + 1) % around.size]
      expect planes.any(plane => plane.has(corner) and plane.has(neighbor) and plane.has(next))
    }
  }
}

test "a box has no diagonals" {
  points = box(2, 3, 4)
  expect skeleton_of(Hull.of(points) else panic("flat"), points).around(0).sorted() == [1, 2, 4]
}

test "neighbors are joined by edges, and come in order" (seed: Int, count: Count, spread: Spread) {
  points = plain.corners(scatter(seed, count, spread)).keys()
  expect_edges(skeleton_of(Hull.of(points) else return, points), points, points)
}

test "cutting off corners leaves the edges of the rest" (seed: Int, count: Count, spread: Spread) {
  points = plain.corners(scatter(seed, count, spread)).keys()
  hull = Hull.of(points) else return
  var skeleton = skeleton_of(hull, points), kept = copy points, rim = Rim.new()
  for at, point in points {
    degree = skeleton.degree(u32(at))
    if hull.anchors.has(u32(at)) or degree > max_degree { continue }
    skeleton.cut_off(u32(at), degree, edit rim, _ => {})
    kept.retain(other => other != point)
    expect_edges(skeleton, points, kept)
  }
}

test "a neighbor's rise is well within the doubt of the exact one" (seed: Int, spread: Spread) {
  points = squash(scatter(seed, 40, spread), each(1, 1000, 500_000_000))
  doubt = doubt_within(Cuboid.around(points))
  neighbors = points.map(point => Neighbor { x: F64(point.x), y: F64(point.y), z: F64(point.z) })
  for at in 0..points.size - 2 {
    normal = normal_of(points[at], points[at + 1], points[at + 2]) else continue
    for other, point in points {
      exact = F64(normal.height(point) - normal.height(points[at]))
      rise = neighbors[other].rise_above(neighbors[at], neighbors[at + 1], neighbors[at + 2])
      expect (rise - exact).abs() <= doubt / 2.0
    }
  }
}
