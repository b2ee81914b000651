import ../geometry/gap { Gap }
import ../tests/samples { direction, point }

test "the largest size only just keeps the allowance" {
  limit = Limit { normal: direction(-1, 0, 0), offset: 0, corner: point(-50, 50, 50) }
  expect limit.largest_size(point(135, 500, 500), 10) == 2_500_000_000
  expect limit.largest_size(point(10, 500, 500), 10) is none
}

test "every size or none keeps the allowance from a face that the gem doesn't grow toward" {
  limit = Limit { normal: direction(-1, 0, 0), offset: 0, corner: point(0, 7, 0) }
  expect limit.largest_size(point(10, 0, 0), 10) == max_size
  expect limit.largest_size(point(9, 0, 0), 10) is none
}

test "the sizes that keep an allowance are those up to the largest" (
  along: Direction,
  on_face: Point,
  corner: Point,
  shift: Point,
  allowance: Allowance,
) {
  normal = if along.height(corner) >= 0 { along } else { along.opposite() }
  offset = normal.height(on_face)
  largest: Int = Limit { normal, offset, corner }.largest_size(shift, allowance) else 0
  for size in [1, largest, largest + 1, max_size].filter_map(size => GemSize.of(size)) {
    expect Gap.of(normal, offset, corner, size, shift).keeps(allowance) == (size <= largest)
  }
}
