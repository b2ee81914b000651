// Whether a shifted gem fits in a crystal.
//
// Shifting a gem doesn't change which of its corners is nearest to a face of the crystal. So each
// face's corner is found once, and a placement is tested without looking at the gem again.

import ./geometry/space { Cuboid, Distance, Point, edge }
import ./search/walls { Wall, Walls }
import ./shape { Shape }

pub type Verdict = fits | blocked(Block)

pub data Block {
  // The first of the crystal's `faces` that the gem crosses.
  face: Int,
  // A corner of the gem that's as far beyond that face as any, before it's shifted.
  corner: Point,
  // How far beyond the face it ends up, which is more than 0.
  overshoot: Distance,
}

// The room that one gem has to move in one crystal. Each face has a wall, which the shift has to
// stay within, and the gem's corner that meets the face first.
pub type Room { walls: Walls, corners: List<Point> }
  claim @corners.size == @walls.walls.size

pub fn Room.new(crystal: Shape, gem: Shape) -> Room {
  claim result.has_walls_of(crystal)
  claim every at, face in crystal.faces { result.corners[at] == gem.extreme(face.normal) }

  corners = crystal.faces.map(face => gem.extreme(face.normal))
  walls = List.filled_by(corners.size, at => {
    face = crystal.faces[at]
    Wall { normal: face.normal, limit: face.offset - face.normal.height(corners[at]) }
  })

  Room { walls: Walls.new(walls, centering_shift(crystal, gem)), corners }
}

// It's only a hint for speed, so if no shift centers the gem, any other will do.
fn centering_shift(crystal: Shape, gem: Shape) -> Point {
  gap = edge(Cuboid.around(gem.corners).center(), Cuboid.around(crystal.corners).center())
  Point.of(gap.x, gap.y, gap.z) else Point { x: 0, y: 0, z: 0 }
}

// Tests the gem with `shift` added to each of its corners. A gem that only touches a face fits.
pub fn Room.check(self, shift: Point) -> Verdict {
  claim (result is :fits) == every wall in @walls.walls { not wall.is_crossed_by(shift) }
  claim if result is :blocked(block) { @explains(block, shift) }

  face = @walls.first_crossed(shift) else return :fits
  wall = @walls.walls[face]
  overshoot = Distance { scaled: wall.normal.height(shift) - wall.limit, along: wall.normal }
  :blocked(Block { face, corner: @corners[face], overshoot })
}

spec fn Room.has_walls_of(self, crystal: Shape) -> Bool {
  @corners.size == crystal.faces.size and every at, face in crystal.faces {
    @walls.walls[at].normal == face.normal
      and @walls.walls[at].limit == face.offset - face.normal.height(@corners[at])
  }
}

spec fn Room.explains(self, block: Block, shift: Point) -> Bool {
  walls = @walls.walls
  0 <= block.face < walls.size
    and walls[block.face].is_crossed_by(shift)
    and (every at in 0..block.face { not walls[at].is_crossed_by(shift) })
    and block.corner == @corners[block.face]
    and block.overshoot.along == walls[block.face].normal
    and block.overshoot.scaled == walls[block.face].normal.height(shift) - walls[block.face].limit
}
