import gemfit { Shape }
import ../tests/model/model { Model }
import ../tests/samples { ball, bowl, circle, direction, point }

test "the bits that rounding drops can decide a close contest" (points: [Point]) {
  model = Model.of(points) else return
  shape = Shape.hull_of(points)
  for face in shape.faces {
    Direction { x, y, z } = face.normal
    scale = (Int.max_value() - 1) / face.normal.largest_part()
    for nudge in -1..=1 {
      along = direction(x * scale + nudge, y * scale, z * scale)
      expect shape.extreme(along) == model.extreme(along)
      expect shape.width(along).scaled
        == along.height(model.extreme(along)) - along.height(model.extreme(along.opposite()))
    }
  }
}

// These shapes have eight zones across. The bowl's faces are square to many of the zones' corners.
test "a direction on the border of a zone gets the right corner" {
  set_time_limit(120s)
  points = each(
    ball(1, 520, 1_000_000_000),
    bowl(23).map(p => point(12 * p.x, 12 * p.y, p.z)),
    circle(520, 0) + [point(0, 0, 1)],
  )

  (shape, model) = (Shape.hull_of(points), Model.of(points) else panic("flat"))
  for x in -8..=8 {
    for y in x.abs() - 8..=8 - x.abs() {
      z = 8 - x.abs() - y.abs()
      for (sign, nudge) in [(1, 0), (-1, 0), (1, 1), (-1, -1)] {
        along = direction(x * (1 << 40) + nudge, y * (1 << 40), sign * z * (1 << 40))
        expect shape.extreme(along) == model.extreme(along)
      }
    }
  }
}
