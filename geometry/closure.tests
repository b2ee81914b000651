import ../shape { Shape }
import ../tests/samples { box, point }
import ./space { normal_of }

// An edge that no face has the other side of gets the first edge of all.
fn is_accepted(faces: [Face]) -> Bool {
  var edges = Map<(Point, Point), FaceEdge>(), reversed = List<(Point, Point)>()
  for index, face in faces {
    for from, corner in face.corners {
      next = face.corners[(from + 1) % face.corners.size]
      edges[(corner, next)] = FaceEdge { face: u32(index), from: u32(from) }
      reversed.push((next, corner))
    }
  }

  are_closed(faces, reversed.map(edge => edges.get(edge) else FaceEdge { face: 0, from: 0 }))
}

fn triangle(a: Point, b: Point, c: Point) -> Face {
  normal = normal_of(a, b, c) else panic("they're in line")
  Face { normal, offset: normal.height(a), corners: [a, b, c] }
}

// Two pyramids on one triangle. The lower one is a dent if its tip is above that.
fn two_pyramids(lower_tip: Int) -> List<Face> {
  ring = [point(0, 0, 0), point(9, 0, 0), point(0, 9, 0)]
  List.filled_by(3, i => triangle(ring[i], ring[(i + 1) % 3], point(2, 2, 9)))
    + List.filled_by(3, i => triangle(ring[(i + 1) % 3], ring[i], point(2, 2, lower_tip)))
}

test "a surface with a face missing is refused" {
  var faces = copy Shape.new(box(2, 3, 4)).faces
  expect is_accepted(faces)
  _ = faces.remove(each(0..6))
  expect not is_accepted(faces) and not is_accepted([])
}

test "a face that's moved off its corners is refused" {
  var faces = copy Shape.new(box(2, 3, 4)).faces
  faces[each(0..6)].offset += each(-1, 1)
  expect not is_accepted(faces)
}

test "a dent is refused, and so is a flat face that's in pieces" {
  expect is_accepted(two_pyramids(-1))
  expect not is_accepted(two_pyramids(each(0, 1)))
}
