import ../tests/samples { ball, box, cone, prism }

// The cones are too crowded for a contest, or too large to scan. The prisms' corners tie.
test "each face gets the gem's extreme corner, however it's found" {
  crystal = Shape.new(each(box(5, 6, 7), prism(20), ball(1, 140, 1_000_000)))
  gem = Shape.new(each(cone(300), cone(400), prism(40), ball(2, 200, 1_000_000)))
  (contacts, _) = Contacts.find(crystal.walls, gem)
  for at, face in crystal.faces { expect contacts.at(at) == gem.extreme(face.normal) }
}
