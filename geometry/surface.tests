import ../tests/plain
import ../tests/samples { Spread, box, scatter }

type Count = Int where 4 <= it <= 24

fn faces_of(hull: Hull, points: [Point]) -> List<Face> {
  creases = Creases.of(hull, points)
  outlines = Outlines.of(hull, creases, points)
  List.filled_by(outlines.normals.size, at => outlines.face(u32(at), hull, creases, points))
}

test "a box has six faces of four corners, and no diagonals" {
  points = box(2, 3, 4)
  hull = Hull.of(points) else panic("flat")
  expect faces_of(hull, points).map(face => face.corners.size) == [4, 4, 4, 4, 4, 4]
}

test "only true corners count as corners" (seed: Int, count: Count, spread: Spread) {
  points = scatter(seed, count, spread)
  hull = Hull.of(points) else return
  found = true_corners(hull, Creases.of(hull, points), points)
  expected = plain.corners(points)
  expect Set.of(found) == expected and found.size == expected.size
}

test "the faces are those of the plain version" (seed: Int, count: Count, spread: Spread) {
  points = plain.corners(scatter(seed, count, spread)).keys()
  hull = Hull.of(points) else return
  faces = faces_of(hull, points)
  planes = plain.faces(points)
  expect faces.size == planes.size and Set.of(faces.map(plane_of)) == planes
  for face in faces {
    ring = face.corners
    expect Set.of(ring) == Set.of(points.filter(point => plane_of(face).has(point)))
    for i, corner in ring {
      turn = plain.normal(corner, ring[(i + 1) % ring.size], ring[(i + 2) % ring.size])
      expect plain.dot(turn, plain.of_direction(face.normal)) > 0
    }
  }
}

fn plane_of(face: Face) -> plain.Plane {
  plain.Plane { normal: plain.of_direction(face.normal), offset: face.offset }
}
