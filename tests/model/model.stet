// The plain version of the package. The fast one has to give exactly its answers, down to the order
// of the faces and the choice among tied corners.

import gemfit { Room, Shape, Verdict }
import ../../geometry/space { Direction, Distance, Point }
import ./hull { Hull }
import ./levels { simplify }
import ./surface { Face, Skeleton, faces_of }

pub data Model {
  corners: List<Point>,
  faces: List<Face>,
  level_sizes: List<Int>,
  // Of several tied corners, the first in this list is the extreme one.
  coarsest_first: List<Point>,
}

// Returns none if the points are flat.
pub fn Model.of(points: [Point]) -> Model? {
  var distinct = points.sorted_by(point => (point.x, point.y, point.z))
  distinct.dedup()
  skeleton = Skeleton.of(try Hull.of(distinct), distinct)
  var corners = List<Point>()
  for at, point in distinct {
    if skeleton.is_corner(at) { corners.push(point) }
  }

  hull = Hull.of(corners) else panic("a hull's corners have the same volume")
  levels = simplify(hull, corners)
  var coarsest_first = levels[levels.size - 1].corners.map(corner => corners[corner])
  for level in reverse levels {
    for at, corner in level.corners {
      if level.is_dropped[at] { coarsest_first.push(corners[corner]) }
    }
  }

  var faces = faces_of(hull, corners)
  cluster(edit faces)
  Model { corners, faces, level_sizes: levels.map(level => level.corners.size), coarsest_first }
}

pub fn cluster(edit faces: [Face]) {
  decreases faces.size

  if faces.size <= 8 { return }
  widest = [0, 1, 2].max_by(axis => {
    slopes = faces.map(face => slope(face.normal, axis))
    (slopes.max() else panic("no faces")) - (slopes.min() else panic("no faces"))
  }) else panic("there are three axes")

  faces.sort_by_int(face => slope(face.normal, widest))
  half = 1 << (u64(faces.size - 1).bit_width() - 1)
  cluster(edit faces[..half])
  cluster(edit faces[half..])
}

fn slope(normal: Direction, axis: Int) -> Int {
  parts = [normal.x, normal.y, normal.z]
  Int((i128(parts[axis]) << 28).floor_div(normal.largest_part()))
}

pub fn Model.extreme(self, direction: Direction) -> Point {
  @coarsest_first.max_by(corner => direction.height(corner)) else panic("no corners")
}

// `nearest` has the gem's extreme corner toward each face.
fn Model.verdict(self, nearest: [Point], shift: Point) -> Verdict {
  for at, face in @faces {
    scaled = face.normal.height(nearest[at]) + face.normal.height(shift) - face.offset
    if scaled > 0 {
      overshoot = Distance { scaled, along: face.normal }
      return :blocked(gemfit.Block { face: at, corner: nearest[at], overshoot })
    }
  }

  :fits
}

pub fn Model.has_parts_of(self, shape: Shape) -> Bool {
  shape.corners == @corners
    and shape.level_sizes == @level_sizes
    and shape.faces.map(face => (face.normal, face.offset, face.corners))
      == @faces.map(face => (face.normal, face.offset, face.corners))
}

pub fn Model.has_verdicts_of(self, room: Room, gem: Model, shifts: [Point]) -> Bool {
  nearest = @faces.map(face => gem.extreme(face.normal))
  shifts.all(shift => room.check(shift) == @verdict(nearest, shift))
}
