// Whether a shifted gem fits in a crystal.
//
// Shifting a gem doesn't change which of its corners is nearest to a face of the crystal. So each
// face's corner is found once, and a placement is tested without looking at the gem again.

import ./geometry/space { Direction, Distance, Point }
import ./shape { Shape }

pub type Verdict = fits | blocked(Block)

pub data Block {
  // The first of the crystal's `faces` that the gem crosses.
  face: Int,
  // A corner of the gem that's as far beyond that face as any, before it's shifted.
  corner: Point,
  // How far beyond the face it ends up, which is more than 0.
  overshoot: Distance,
}

// The gem stays within one face for as long as `normal.height(shift) <= slack`.
data Wall { normal: Direction, slack: i128, corner: Point }

// The room that one gem has to move in one crystal.
pub type Room { walls: List<Wall> }

pub fn Room.new(crystal: Shape, gem: Shape) -> Room {
  walls = crystal.faces.map(face => {
    corner = gem.extreme(face.normal)
    Wall { normal: face.normal, slack: face.offset - face.normal.height(corner), corner }
  })

  Room { walls }
}

// Tests the gem with `shift` added to each of its corners. A gem that only touches a face fits.
pub fn Room.check(self, shift: Point) -> Verdict {
  for face, wall in @walls {
    scaled = wall.normal.height(shift) - wall.slack
    if scaled > 0 {
      return :blocked(Block {
        face,
        corner: wall.corner,
        overshoot: Distance { scaled, along: wall.normal },
      })
    }
  }

  :fits
}
