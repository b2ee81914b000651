import ../geometry/rough { far }
import ../geometry/space { Direction, Point }
import ../tests/samples { direction, point }

fn rounded(way: Point) -> Vector { Vector.between(point(0, 0, 0), way) }

// A tile with one face, which the step crosses by as little as an F32 can show.
fn barely_crossed(normal: Direction, way: Vector) -> SieveTile {
  slope = Vector.slope_of(normal)
  height = F64(slope.x) * F64(way.x) + F64(slope.y) * F64(way.y) + F64(slope.z) * F64(way.z) - 1e-6
  var tile = SieveTile { slopes: Vectors {}, leeways: [far; lanes] }
  for lane in 0..lanes { tile.slopes.set(lane, slope) }
  tile.leeways[0] = if F64(F32(height)) <= height {
    F32(height)
  } else {
    F32(height).nextafter(-far)
  }

  tile
}

fn expect_doubted(normal: Direction, step: Point, pivot: Vector) {
  tile = barely_crossed(normal, rounded(step))
  cone = Cone { middle: Vector.slope_of(normal), spread: Vector { x: 0.0, y: 0.0, z: 0.0 } }
  expect faces_in_doubt(tile, Step.of(rounded(step))) == 1
  expect Bound.around([tile], cone, pivot).doubts(Step.of(rounded(step)))
}

test "a face that's barely crossed is doubted, wherever the pivot is" (
  normal: Direction,
  step: Point,
  pivot: Point,
) {
  expect_doubted(normal, step, rounded(pivot))
}

// A short step has next to no margin of its own, so the bound's has to cover a far pivot's errors.
test "a far pivot doesn't hide a face from a short step" {
  pivot = point(999_999_937 - 7_654_321 * each(0..40), 123_456_789, -987_654_321)
  expect_doubted(direction(7, -3, 5), point(each(0, 1), 0, 0), rounded(pivot))
}

test "even a pivot that isn't a number is safe" {
  part = each(F32.nan(), F32.infinity(), -F32.infinity())
  expect_doubted(direction(7, -3, 5), point(1, 2, 3), Vector { x: part, y: part, z: 0.0 })
}

test "a step that's well clear of a face clears its bound" {
  normal = direction(7, -3, 5)
  tile = barely_crossed(normal, rounded(point(1000, 0, 0)))
  cone = Cone { middle: Vector.slope_of(normal), spread: Vector { x: 0.0, y: 0.0, z: 0.0 } }
  step = Step.of(rounded(point(999, 0, 0)))
  expect faces_in_doubt(tile, step) == 0
  expect not Bound.around([tile], cone, rounded(point(500, 20, -30))).doubts(step)
}
