import ../geometry/hull { Hull }
import ../geometry/space { Point }
import ../geometry/surface { Creases }
import ../tests/plain
import ../tests/samples { ball, cone, prism, twisted_curve }

fn levels_of(points: [Point]) -> Levels {
  hull = Hull.of(points) else panic("flat")
  Levels.of(Skeleton.of(hull, Creases.of(hull, points), points), points.size, hull.anchors)
}

test "each level drops some corners, and no two that are neighbors" {
  points = each(ball(1, 36, 1_000_000), cone(30), prism(16), twisted_curve(30))
  levels = levels_of(points)
  expect levels.sizes[0] == points.size and levels.sizes.size > 1
  for at in 1..levels.sizes.size {
    fine = levels.coarsest_first[..levels.sizes[at - 1]]
    coarse = levels.coarsest_first[..levels.sizes[at]]
    dropped = fine.filter(corner => not coarse.has(corner)).map(corner => points[corner])
    expect dropped.size > 0 and dropped.size == fine.size - coarse.size
    planes = plain.faces(fine.map(corner => points[corner]))
    expect dropped.all(a => dropped.all(b => not plain.are_neighbors(planes, a, b)))
  }
}

test "a thousand corners need few levels" {
  points = each(ball(1, 1000, 1_000_000_000), cone(1000), prism(500), twisted_curve(1000))
  expect levels_of(points).sizes.size <= 16
}
