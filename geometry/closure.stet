// Checks that a shape's faces close up. Nothing proves that the hull is right, and a face that was
// missing would let a gem out of the crystal, so this runs on every shape.

import ./space { Point }
import ./surface { Face, FaceEdge }

// Each edge of a face is also one of another face, where it runs the other way, and the surface
// bends inward there. Each corner of a face is in its plane.
pub spec fn close_up(faces: [Face]) -> Bool {
  faces.size >= 4 and every face in faces { is_joined(face, faces) }
}

spec fn is_joined(face: Face, faces: [Face]) -> Bool {
  face.corners.size >= 3 and every at, corner in face.corners {
    face.normal.height(corner) == face.offset and any other in faces {
      any from in 0..other.corners.size { is_folded(face, at, other, from) }
    }
  }
}

spec fn is_folded(face: Face, at: Int, other: Face, from: Int) -> Bool {
  require 0 <= at < face.corners.size, 0 <= from < other.corners.size

  (own, others) = (face.corners, other.corners)
  others[from] == own[(at + 1) % own.size]
    and others[(from + 1) % others.size] == own[at]
    and face.normal.height(others[(from + 2) % others.size]) < face.offset
}

// `twins` says where to look for the other side of each edge, a face at a time.
pub fn are_closed(faces: [Face], twins: [FaceEdge]) -> Bool {
  claim if result { close_up(faces) }

  var start: Size = 0
  for face in faces {
    if not meets_its_twins(face, faces, twins[start..start + face.corners.size]) { return false }
    start += face.corners.size
  }

  faces.size >= 4
}

inline fn meets_its_twins(face: Face, faces: [Face], twins: [FaceEdge]) -> Bool {
  claim if result { is_joined(face, faces) }

  Face { normal, offset, corners } = face
  for at, corner in corners {
    invariant every done in 0..at {
      normal.height(corners[done]) == offset
        and done < twins.size
        and twins[done].face < faces.size
        and twins[done].from < faces[twins[done].face].corners.size
        and is_folded(face, done, faces[twins[done].face], twins[done].from)
    }

    others = faces[twins[at].face].corners
    from = Int(twins[at].from)
    to = after(from, others)
    if others[from] != corners[after(at, corners)] or others[to] != corner { return false }
    if normal.height(corner) != offset or normal.height(others[after(to, others)]) >= offset {
      return false
    }
  }

  corners.size >= 3
}

inline fn after(at: Int, corners: [Point]) -> Int {
  require 0 <= at < corners.size
  claim result == (at + 1) % corners.size

  if at + 1 == corners.size { 0 } else { at + 1 }
}
