import ../geometry/gap { Gap }
import ../tests/samples { point }

test "a border is kept by just the whole points that keep the allowance" (
  normal: Direction,
  on_face: Point,
  other: Point,
  allowance: Allowance,
) {
  face = Face { normal, offset: normal.height(on_face), corners: [] }
  expect Border.of(face, allowance).is_kept_by(other)
    == Gap.of(normal, face.offset, other, full_size, point(0, 0, 0)).keeps(allowance)
}
