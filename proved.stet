// What's proved of a placement, from the two shapes to the verdict. This file is only here for its
// proofs. That `extreme` finds the farthest corner is only tested, so nothing here relies on it.

import ./geometry/space { Point }
import ./geometry/surface { Face }
import ./room { Room, Verdict }
import ./shape { Shape }

// How far beyond a face a shifted corner is, times the length of the face's normal.
spec fn beyond(face: Face, corner: Point, shift: Point) -> Int {
  normal = face.normal
  normal.x * (corner.x + shift.x)
    + normal.y * (corner.y + shift.y)
    + normal.z * (corner.z + shift.z)
    - face.offset
}

pub fn place(crystal: Shape, gem: Shape, shift: Point) -> Verdict {
  // An approved gem has no point beyond any face, unless it's farther than the extreme corner.
  claim if result is :fits {
    every face in crystal.faces {
      every point: Point {
        if face.normal.height(point) <= face.normal.height(gem.extreme(face.normal)) {
          beyond(face, point, shift) <= 0
        }
      }
    }
  }

  // A gem is refused only if its extreme corner is beyond the face that's named.
  claim if result is :blocked(block) {
    0 <= block.face < crystal.faces.size
      and block.corner == gem.extreme(crystal.faces[block.face].normal)
      and block.overshoot.along == crystal.faces[block.face].normal
      and block.overshoot.scaled == beyond(crystal.faces[block.face], block.corner, shift)
      and block.overshoot.scaled > 0
  }

  Room.new(crystal, gem).check(shift)
}
