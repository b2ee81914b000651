// What's claimed of the package, from the points that are given to the answers. This file is only
// here for its claims.

part proofs/proved

import ./cutting { CuttingList, keeps_from_all }
import ./geometry/gap {
  Allowance, GemSize, greater_is_at_least, is_at_least, is_less, less_is_transitive,
  more_is_not_less,
}
import ./geometry/space { Direction, Point }
import ./geometry/surface { Face }
import ./plan { Plan, PlanError, is_unbeaten, keeps_at_contacts }
import ./planning/limit { Rival }
import ./room { Clearance, Room, Verdict }
import ./search/contacts { is_extreme }
import ./shape { Shape, ShapeError }

// How far beyond a face a shifted corner is, times the length of the face's normal.
spec fn beyond(face: Face, corner: Point, shift: Point) -> Int {
  normal = face.normal
  normal.x * (corner.x + shift.x)
    + normal.y * (corner.y + shift.y)
    + normal.z * (corner.z + shift.z)
    - face.offset
}

pub fn place(crystal: Shape, gem: Shape, shift: Point) -> Verdict {
  spec held = if result is :blocked(block) { block.face } else { crystal.faces.size }

  // A gem is refused only if the corner that's named is its own, and is beyond the face that's
  // named.
  claim if result is :blocked(block) {
    0 <= block.face < crystal.faces.size
      and gem.corners.has(block.corner)
      and block.overshoot.along == crystal.faces[block.face].normal
      and block.overshoot.scaled == beyond(crystal.faces[block.face], block.corner, shift)
      and block.overshoot.scaled > 0
  }

  // Each face holds the gem's extreme corner toward it, if the gem is approved. If it's refused,
  // each face before the one that's named does.
  claim every at in 0..held {
    face = crystal.faces[at]
    if gem.extreme(face.normal) returns extreme { beyond(face, extreme, shift) <= 0 }
  }

  // So those faces hold the whole gem, if its extreme corners are the farthest.
  claim every at in 0..held {
    face = crystal.faces[at]
    if gem.extreme(face.normal) returns extreme and is_farthest(extreme, face, gem.corners) {
      holds(face, gem.corners, shift)
    }
  }

  // For a gem of up to 256 corners, that holds with no such condition.
  claim if gem.corners.size <= 256 {
    every at in 0..held { holds(crystal.faces[at], gem.corners, shift) }
  }

  claim if gem.corners.size <= 256 and result is :blocked(block) {
    is_farthest(block.corner, crystal.faces[block.face], gem.corners)
  }

  // A refusal names the extreme corner, unless it has found one that's farther than all the others.
  claim if result is :blocked(block) and gem.extreme(block.overshoot.along) returns extreme {
    face = crystal.faces[block.face]
    block.corner == extreme
      or (is_farthest(block.corner, face, gem.corners)
        and not is_farthest(extreme, face, gem.corners))
  }

  Room.new(crystal, gem).check(shift)
}

// The spec's guarantee, from the corners that a planner gives.
pub fn place_corners(crystal: Shape, gem_corners: [Point], shift: Point) -> Verdict
    fails ShapeError {
  // A gem of up to 256 corners is approved just if each of them is within every face.
  claim if succeeds and gem_corners.size <= 256 {
    (result is :fits) == every face in crystal.faces { holds(face, gem_corners, shift) }
  }

  place(crystal, Shape.new(gem_corners), shift)
}

// This starts from points, so that the shapes that tests generate for it are real ones.
pub fn place_hulls(
  crystal_points: [Point],
  gem_points: [Point],
  shift: Point,
) -> (Shape, Shape, Verdict) fails ShapeError {
  // A gem that fits is never refused.
  claim if succeeds and result is (crystal, _, verdict) {
    if every face in crystal.faces { holds(face, gem_points, shift) } { verdict is :fits }
  }

  // An approved gem has no point beyond any face.
  tested claim if succeeds and result is (crystal, _, :fits) {
    every face in crystal.faces { holds(face, gem_points, shift) }
  }

  // A refusal names the first face that's crossed, and the gem's extreme corner toward it.
  tested claim if succeeds and result is (crystal, gem, :blocked(block)) {
    block.corner == gem.extreme(crystal.faces[block.face].normal)
      and every face in crystal.faces[..block.face] { holds(face, gem_points, shift) }
  }

  (crystal, gem) = (Shape.hull_of(crystal_points), Shape.hull_of(gem_points))
  verdict = place(crystal, gem, shift)
  (crystal, gem, verdict)
}

pub fn extreme_of(points: [Point], direction: Direction) -> (Shape, Point) fails ShapeError {
  // The extreme corner is one of the points, and so is each corner of each face.
  claim if succeeds and result is (shape, extreme) {
    points.has(extreme) and every face in shape.faces {
      every corner in face.corners { points.has(corner) }
    }
  }

  // No point is farther along the direction.
  tested claim if succeeds and result is (_, extreme) {
    every point in points { direction.height(point) <= direction.height(extreme) }
  }

  // Every point is within every face.
  tested claim if succeeds and result is (shape, _) {
    every face in shape.faces { holds(face, points, Point { x: 0, y: 0, z: 0 }) }
  }

  shape = Shape.hull_of(points)
  extreme = shape.extreme(direction)
  (shape, extreme)
}

spec fn holds(face: Face, points: [Point], shift: Point) -> Bool {
  every point in points { beyond(face, point, shift) <= 0 }
}

spec fn is_farthest(corner: Point, face: Face, corners: [Point]) -> Bool {
  every other in corners { face.normal.height(other) <= face.normal.height(corner) }
}

const billion = 1_000_000_000

// How far within a face a sized and shifted corner is, in billionths, times the length of the
// face's normal.
spec fn inside(face: Face, corner: Point, size: Int, shift: Point) -> Int {
  normal = face.normal
  face.offset * billion
    - normal.x * (corner.x * size + shift.x * billion)
    - normal.y * (corner.y * size + shift.y * billion)
    - normal.z * (corner.z * size + shift.z * billion)
}

// Every corner is at least the allowance within every face.
spec fn keeps(crystal: Shape, gem: Shape, size: Int, shift: Point, allowance: Int) -> Bool {
  every face in crystal.faces {
    every corner in gem.corners {
      is_at_least(inside(face, corner, size, shift), face.normal, allowance * billion)
    }
  }
}

// Past 256 corners, it's only tested that a gem's extreme corners are the farthest.
spec fn is_trusted(gem: Shape, crystal: Shape) -> Bool {
  gem.corners.size <= 256
    or every face in crystal.faces { is_farthest(gem.extreme(face.normal), face, gem.corners) }
}

// The corner is the gem's own, and the gap is exactly that from it to the face.
spec fn is_real(clearance: Clearance, crystal: Shape, gem: Shape, size: Int, shift: Point) -> Bool {
  0 <= clearance.face < crystal.faces.size
    and gem.corners.has(clearance.corner)
    and clearance.gap.along == crystal.faces[clearance.face].normal
    and clearance.gap.scaled.value()
      == inside(crystal.faces[clearance.face], clearance.corner, size, shift)
}

// No corner has less of a gap to any face, and each has more to every face before this one.
spec fn is_least(
  clearance: Clearance,
  crystal: Shape,
  gem: Shape,
  size: Int,
  shift: Point,
) -> Bool {
  (least, along) = (clearance.gap.scaled.value(), clearance.gap.along)
  every at, face in crystal.faces {
    every corner in gem.corners {
      other = inside(face, corner, size, shift)
      not is_less(other, face.normal, least, along)
        and (at >= clearance.face or is_less(least, along, other, face.normal))
    }
  }
}

pub fn measure(
  crystal: Shape,
  gem: Shape,
  size: GemSize,
  shift: Point,
  allowance: Allowance,
) -> (Clearance, Bool, Verdict) {
  spec found = result.0
  spec is_kept = result.1
  spec verdict = result.2

  claim is_real(found, crystal, gem, size, shift)
  claim if is_trusted(gem, crystal) { is_least(found, crystal, gem, size, shift) }

  // A placement is said to keep an allowance just if all of the gem does.
  claim if keeps(crystal, gem, size, shift, allowance) { is_kept }
  claim if is_kept and is_trusted(gem, crystal) { keeps(crystal, gem, size, shift, allowance) }

  // At full size, the gap is negative just when the quick check refuses.
  claim if size == billion { (found.gap.scaled.value() < 0) == (verdict is :blocked(_)) }

  fitted = Room.new(crystal, gem)
  clearance = fitted.clearance(size, shift)
  proof tightest_is_right(clearance, fitted, crystal, gem, size, shift, allowance)
  proof negative_if_crossed(clearance, fitted, size, shift)
  (clearance, clearance.keeps(allowance), fitted.check(shift))
}

// Like `inside`, for a shift of (x, y, z) divided by `parts`, and multiplied by `parts`.
spec fn rival_inside(face: Face, corner: Point, rival: Rival) -> Int {
  normal = face.normal
  face.offset * billion * rival.parts
    - normal.x * (corner.x * rival.size * rival.parts + rival.x * billion)
    - normal.y * (corner.y * rival.size * rival.parts + rival.y * billion)
    - normal.z * (corner.z * rival.size * rival.parts + rival.z * billion)
}

spec fn rival_keeps(crystal: Shape, gem: Shape, rival: Rival, allowance: Int) -> Bool {
  rival.parts > 0 and every face in crystal.faces {
    every corner in gem.corners {
      is_at_least(
        rival_inside(face, corner, rival),
        face.normal,
        rival.parts * (allowance * billion),
      )
    }
  }
}

spec fn none_larger_keeps(crystal: Shape, gem: Shape, size: Int, allowance: Int) -> Bool {
  every rival: Rival {
    if rival_keeps(crystal, gem, rival, allowance) { rival.size <= size }
  }
}

// Its center and its radius are divided by a rival's `parts`.
spec data Ball { x: Int, y: Int, z: Int, radius: Int }

// How far past the ball's center a corner is along a direction, in the measure of `rival_inside`.
spec fn past_center(along: Direction, corner: Point, rival: Rival, ball: Ball) -> Int {
  along.x * (corner.x * rival.size * rival.parts + (rival.x - ball.x) * billion)
    + along.y * (corner.y * rival.size * rival.parts + (rival.y - ball.y) * billion)
    + along.z * (corner.z * rival.size * rival.parts + (rival.z - ball.z) * billion)
}

// The placed gem reaches at least as far as the ball in every direction.
spec fn holds_ball(gem: Shape, rival: Rival, ball: Ball) -> Bool {
  rival.size > 0 and ball.radius > 0 and every along: Direction {
    any corner in gem.corners {
      is_at_least(past_center(along, corner, rival, ball), along, ball.radius * billion)
    }
  }
}

// If a gem keeps the allowance and holds a ball of radius r, then this size falls short of that
// gem's by at most one part in r, plus one billionth.
spec fn loses_little(crystal: Shape, gem: Shape, size: Int, allowance: Int) -> Bool {
  every rival: Rival {
    every ball: Ball {
      if rival_keeps(crystal, gem, rival, allowance) and holds_ball(gem, rival, ball) {
        (rival.size - size - 1) * ball.radius <= rival.size * rival.parts
      }
    }
  }
}

pub fn plan_for(crystal: Shape, gem: Shape, allowance: Allowance) -> Plan fails PlanError {
  // A gem is refused just if the origin is beyond one of its faces.
  claim (fails :origin_outside) == any face in gem.faces { face.offset < 0 }

  // A plan keeps the allowance, and has its own clearance.
  claim if succeeds {
    is_real(result.clearance, crystal, gem, result.size, result.shift)
  }

  claim if succeeds and is_trusted(gem, crystal) {
    keeps(crystal, gem, result.size, result.shift, allowance)
      and is_least(result.clearance, crystal, gem, result.size, result.shift)
  }

  // At its shift, the next size doesn't, if there is one.
  claim if succeeds and result.size < 2 * billion * billion {
    not keeps(crystal, gem, result.size + 1, result.shift, allowance)
  }

  // No larger gem has one more unit to spare. If there's no room, no gem has.
  claim if succeeds { none_larger_keeps(crystal, gem, result.size, allowance + 1) }
  claim if fails :no_room { none_larger_keeps(crystal, gem, 0, allowance + 1) }

  // So only a gem that's thin, for its units, loses much to whole shifts.
  claim if succeeds { loses_little(crystal, gem, result.size, allowance) }
  claim if fails :no_room { loses_little(crystal, gem, 0, allowance) }

  fitted = Room.new(crystal, gem)
  found = Plan.new(crystal, gem, allowance) catch :no_room {
    proof no_rival_wins(0, fitted, crystal, gem, allowance + 1)
    proof spare_unit_costs_little(crystal, gem, 0, allowance)
    fail :no_room
  }

  proof tightest_is_right(found.clearance, fitted, crystal, gem, found.size, found.shift, allowance)
  proof next_size_is_too_near(found, fitted, crystal, gem, allowance)

  // A rival that keeps the allowance at every corner keeps it at the room's.
  proof no_rival_wins(found.size, fitted, crystal, gem, allowance + 1)

  // A much larger gem could be shrunk into a rival that does win.
  proof spare_unit_costs_little(crystal, gem, found.size, allowance)
  found
}

// The sized and shifted corner is exactly this point.
spec fn lands_on(point: Point, corner: Point, found: Plan) -> Bool {
  corner.x * found.size + found.shift.x * billion == point.x * billion
    and corner.y * found.size + found.shift.y * billion == point.y * billion
    and corner.z * found.size + found.shift.z * billion == point.z * billion
}

pub fn list_for(crystal: Shape, gem: Shape, allowance: Allowance) -> CuttingList fails PlanError {
  claim if succeeds { result.points.size == gem.corners.size }

  // The saw is never sent into the allowance, or out of the crystal.
  claim if succeeds {
    every face in crystal.faces {
      every point in result.points {
        is_at_least(
          (face.offset - face.normal.height(point)) * billion,
          face.normal,
          allowance * billion,
        )
      }
    }
  }

  // A corner whose exact place is a whole point is given as it is.
  claim if succeeds and is_trusted(gem, crystal) {
    every at, corner in gem.corners {
      every point: Point {
        if lands_on(point, corner, result.plan) { result.points[at] == point }
      }
    }
  }

  found = plan_for(crystal, gem, allowance)
  list = CuttingList.new(crystal, gem, allowance)
  prove identical(list.plan, found)
  proof whole_corners_stay(list, crystal, gem, allowance)
  list
}
