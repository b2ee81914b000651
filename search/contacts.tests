import ../tests/samples { ball, box, cone, direction, point, prism }

// The cones are too crowded for a contest, or too large to scan. The prisms' corners tie.
test "each face gets the gem's extreme corner, however it's found" {
  crystal = Shape.new(each(box(5, 6, 7), prism(20), ball(1, 140, 1_000_000)))
  gem = Shape.new(each(cone(300), cone(400), prism(40), ball(2, 200, 1_000_000)))
  (contacts, _) = Contacts.find(crystal.walls, gem)
  for at, face in crystal.faces { expect contacts.at(at) == gem.extreme(face.normal) }
}

test "a small gem's contact is confirmed only if it's the farthest" {
  gem = Shape.new(box(2, 3, 4))
  expect is_confirmed(point(2, 0, 4), direction(1, 0, 1), gem.corners, gem)
  expect not is_confirmed(point(2, 0, 0), direction(1 << 60, 0, 1), gem.corners, gem)
}
