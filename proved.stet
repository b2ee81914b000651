// The promises that README.md makes, in its order. Each function here makes the calls that a user
// would, and is named for what it claims of them. The file is only here for those claims. The terms
// that they use come last, and their lemmas are in proofs/proved.stet.

part proofs/proved

import ./cutting { CuttingList, keeps_from_all }
import ./geometry/gap {
  Allowance, GemSize, greater_is_at_least, is_at_least, is_less, less_is_transitive,
  more_is_not_less,
}
import ./geometry/space { Direction, Point }
import ./geometry/surface { Face }
import ./plan { Plan, PlanError, is_unbeaten, keeps_at_contacts }
import ./planning/limit { Rival }
import ./room { Clearance, Room, Verdict }
import ./search/contacts { is_extreme }
import ./shape { Shape, ShapeError }

// Shapes

pub fn corners_are_given_points(points: [Point], direction: Direction) -> (Shape, Point)
    fails ShapeError {
  // The extreme corner is one of the points, and so is each corner of each face.
  claim if succeeds and result is (shape, extreme) {
    points.has(extreme) and every face in shape.faces {
      every corner in face.corners { points.has(corner) }
    }
  }

  shape = Shape.hull_of(points)
  extreme = shape.extreme(direction)
  (shape, extreme)
}

// Claimed elsewhere:
// - A shape has exactly the corners that were given: `Shape.new`, in shape.stet.
// - A width is the gap between two extreme corners: `Shape.width`, in shape.stet.
// - Rounding never makes a search pass over a farther corner: `winner_of` in search/hierarchy.stet,
//   `Lists.descend` in search/lists.stet, and `Survivors.drop_beaten` in search/zones.stet.

// Placements

pub fn no_crossed_face_is_missed(crystal: Shape, gem: Shape, shift: Point) -> Verdict {
  spec held = if result is :blocked(block) { block.face } else { crystal.faces.size }

  // Each face holds the gem's extreme corner toward it, if the gem is approved. If it's refused,
  // each face before the one that's named does.
  claim every at in 0..held {
    face = crystal.faces[at]
    if gem.extreme(face.normal) returns extreme { beyond(face, extreme, shift) <= 0 }
  }

  // So those faces hold the whole gem, if its extreme corners are the farthest.
  claim every at in 0..held {
    face = crystal.faces[at]
    if gem.extreme(face.normal) returns extreme and is_farthest(extreme, face, gem.corners) {
      holds(face, gem.corners, shift)
    }
  }

  // For a gem of up to 256 corners, that holds with no such condition.
  claim if gem.corners.size <= 256 {
    every at in 0..held { holds(crystal.faces[at], gem.corners, shift) }
  }

  Room.new(crystal, gem).check(shift)
}

// The spec's guarantee, from the corners that a planner gives.
pub fn gem_is_approved_just_if_it_fits(
  crystal: Shape,
  gem_corners: [Point],
  shift: Point,
) -> Verdict fails ShapeError {
  claim if succeeds and gem_corners.size <= 256 {
    (result is :fits) == every face in crystal.faces { holds(face, gem_corners, shift) }
  }

  gem = Shape.new(gem_corners)
  verdict = no_crossed_face_is_missed(crystal, gem, shift)
  prove verdict == refusal_is_real(crystal, gem, shift)
  verdict
}

pub fn fitting_gem_is_never_refused(crystal: Shape, gem_points: [Point], shift: Point) -> Verdict
    fails ShapeError {
  claim if succeeds and every face in crystal.faces { holds(face, gem_points, shift) } {
    result is :fits
  }

  refusal_is_real(crystal, Shape.hull_of(gem_points), shift)
}

pub fn refusal_is_real(crystal: Shape, gem: Shape, shift: Point) -> Verdict {
  // The corner that's named is the gem's own, and is beyond the face by just the overshoot.
  claim if result is :blocked(block) {
    0 <= block.face < crystal.faces.size
      and gem.corners.has(block.corner)
      and block.overshoot.along == crystal.faces[block.face].normal
      and block.overshoot.scaled == beyond(crystal.faces[block.face], block.corner, shift)
      and block.overshoot.scaled > 0
  }

  Room.new(crystal, gem).check(shift)
}

pub fn refusal_names_farthest_corner(crystal: Shape, gem: Shape, shift: Point) -> Verdict {
  claim if gem.corners.size <= 256 and result is :blocked(block) {
    is_farthest(block.corner, crystal.faces[block.face], gem.corners)
  }

  // For any gem it's the extreme corner, unless one was found that's farther than all the others.
  claim if result is :blocked(block) and gem.extreme(block.overshoot.along) returns extreme {
    face = crystal.faces[block.face]
    block.corner == extreme
      or (is_farthest(block.corner, face, gem.corners)
        and not is_farthest(extreme, face, gem.corners))
  }

  fitted = Room.new(crystal, gem)
  verdict = fitted.check(shift)
  prove if verdict is :blocked(block) { is_extreme(block.corner, block.overshoot.along, gem) }
  verdict
}

// Clearances

pub fn clearance_is_exact_and_least(
  crystal: Shape,
  gem: Shape,
  size: GemSize,
  shift: Point,
) -> Clearance {
  claim is_real(result, crystal, gem, size, shift)
  claim if is_trusted(gem, crystal) { is_least(result, crystal, gem, size, shift) }

  fitted = Room.new(crystal, gem)
  clearance = fitted.clearance(size, shift)
  proof tightest_is_right(clearance, fitted, crystal, gem, size, shift, 0)
  clearance
}

pub fn clearance_keeps_just_if_gem_does(
  crystal: Shape,
  gem: Shape,
  size: GemSize,
  shift: Point,
  allowance: Allowance,
) -> Bool {
  claim if keeps(crystal, gem, size, shift, allowance) { result }
  claim if result and is_trusted(gem, crystal) { keeps(crystal, gem, size, shift, allowance) }

  fitted = Room.new(crystal, gem)
  clearance = fitted.clearance(size, shift)
  proof tightest_is_right(clearance, fitted, crystal, gem, size, shift, allowance)
  clearance.keeps(allowance)
}

pub fn gap_is_negative_just_if_refused(
  crystal: Shape,
  gem: Shape,
  shift: Point,
) -> (Clearance, Verdict) {
  claim (result.0.gap.scaled.value() < 0) == (result.1 is :blocked(_))

  fitted = Room.new(crystal, gem)
  clearance = fitted.clearance(billion, shift)
  proof negative_if_crossed(clearance, fitted, shift)
  (clearance, fitted.check(shift))
}

// Plans

pub fn plan_keeps_allowance(crystal: Shape, gem: Shape, allowance: Allowance) -> Plan
    fails PlanError {
  claim if succeeds and is_trusted(gem, crystal) {
    keeps(crystal, gem, result.size, result.shift, allowance)
  }

  // Its clearance is that of its own size and shift.
  claim if succeeds {
    is_real(result.clearance, crystal, gem, result.size, result.shift)
  }

  claim if succeeds and is_trusted(gem, crystal) {
    is_least(result.clearance, crystal, gem, result.size, result.shift)
  }

  fitted = Room.new(crystal, gem)
  found = Plan.new(crystal, gem, allowance)
  proof tightest_is_right(found.clearance, fitted, crystal, gem, found.size, found.shift, allowance)
  found
}

pub fn plan_cannot_grow_at_its_shift(crystal: Shape, gem: Shape, allowance: Allowance) -> Plan
    fails PlanError {
  claim if succeeds and result.size < 2 * billion * billion {
    not keeps(crystal, gem, result.size + 1, result.shift, allowance)
  }

  fitted = Room.new(crystal, gem)
  found = Plan.new(crystal, gem, allowance)
  proof next_size_is_too_near(found, fitted, crystal, gem, allowance)
  found
}

pub fn no_larger_gem_has_a_unit_to_spare(crystal: Shape, gem: Shape, allowance: Allowance) -> Plan
    fails PlanError {
  claim if succeeds { none_larger_keeps(crystal, gem, result.size, allowance + 1) }
  claim if fails :no_room { none_larger_keeps(crystal, gem, 0, allowance + 1) }

  fitted = Room.new(crystal, gem)
  found = Plan.new(crystal, gem, allowance) catch :no_room {
    proof no_rival_wins(0, fitted, crystal, gem, allowance + 1)
    fail :no_room
  }

  // A rival that keeps the allowance at every corner keeps it at the room's.
  proof no_rival_wins(found.size, fitted, crystal, gem, allowance + 1)
  found
}

pub fn plan_loses_one_part_in_r(crystal: Shape, gem: Shape, allowance: Allowance) -> Plan
    fails PlanError {
  claim if succeeds { loses_little(crystal, gem, result.size, allowance) }
  claim if fails :no_room { loses_little(crystal, gem, 0, allowance) }

  found = no_larger_gem_has_a_unit_to_spare(crystal, gem, allowance) catch :no_room {
    proof spare_unit_costs_little(crystal, gem, 0, allowance)
    fail :no_room
  }

  // A much larger gem could be shrunk into one that has a unit to spare.
  proof spare_unit_costs_little(crystal, gem, found.size, allowance)
  found
}

pub fn plan_needs_the_origin(crystal: Shape, gem: Shape, allowance: Allowance) -> Plan
    fails PlanError {
  claim (fails :origin_outside) == any face in gem.faces { face.offset < 0 }

  Plan.new(crystal, gem, allowance)
}

// Claimed elsewhere:
// - The best of several gems has the most volume, and the plan that it would get alone:
//   `Choice.best_of`, in choice.stet.

// Cutting lists

pub fn listed_points_keep_allowance(crystal: Shape, gem: Shape, allowance: Allowance) -> CuttingList
    fails PlanError {
  claim if succeeds { result.points.size == gem.corners.size }

  // The saw is never sent into the allowance, or out of the crystal.
  claim if succeeds {
    every face in crystal.faces {
      every point in result.points {
        is_at_least(
          (face.offset - face.normal.height(point)) * billion,
          face.normal,
          allowance * billion,
        )
      }
    }
  }

  CuttingList.new(crystal, gem, allowance)
}

pub fn whole_corner_is_not_moved(crystal: Shape, gem: Shape, allowance: Allowance) -> CuttingList
    fails PlanError {
  claim if succeeds and is_trusted(gem, crystal) {
    every at, corner in gem.corners {
      every point: Point {
        if lands_on(point, corner, result.plan) { result.points[at] == point }
      }
    }
  }

  found = plan_keeps_allowance(crystal, gem, allowance)
  list = CuttingList.new(crystal, gem, allowance)
  prove identical(list.plan, found)
  proof whole_corners_stay(list, crystal, gem, allowance)
  list
}

// Claimed elsewhere, by `CuttingList.new` in cutting.stet:
// - A list has the plan that `Plan.new` gives, or fails as that does.
// - A corner goes to the nearest point within 50 units: `CuttingList.is_nearest_within_50_units`.
// - The longest move is found exactly: `CuttingList.tells`.

// What's only tested. These start from points, so that the shapes that tests generate are real
// ones.

pub fn no_point_is_beyond_its_shape(points: [Point], direction: Direction) -> (Shape, Point)
    fails ShapeError {
  // No point is farther along the direction than the extreme corner.
  tested claim if succeeds and result is (_, extreme) {
    every point in points { direction.height(point) <= direction.height(extreme) }
  }

  // Every point is within every face.
  tested claim if succeeds and result is (shape, _) {
    every face in shape.faces { holds(face, points, Point { x: 0, y: 0, z: 0 }) }
  }

  corners_are_given_points(points, direction)
}

pub fn verdict_is_right_for_any_gem(
  crystal_points: [Point],
  gem_points: [Point],
  shift: Point,
) -> (Shape, Shape, Verdict) fails ShapeError {
  // An approved gem has no point beyond any face.
  tested claim if succeeds and result is (crystal, _, :fits) {
    every face in crystal.faces { holds(face, gem_points, shift) }
  }

  // A refusal names the first face that's crossed, and the gem's extreme corner toward it.
  tested claim if succeeds and result is (crystal, gem, :blocked(block)) {
    block.corner == gem.extreme(crystal.faces[block.face].normal)
      and every face in crystal.faces[..block.face] { holds(face, gem_points, shift) }
  }

  (crystal, gem) = (Shape.hull_of(crystal_points), Shape.hull_of(gem_points))
  verdict = Room.new(crystal, gem).check(shift)
  (crystal, gem, verdict)
}

// The terms that the claims use

// How far beyond a face a shifted corner is, times the length of the face's normal.
spec fn beyond(face: Face, corner: Point, shift: Point) -> Int {
  normal = face.normal
  normal.x * (corner.x + shift.x)
    + normal.y * (corner.y + shift.y)
    + normal.z * (corner.z + shift.z)
    - face.offset
}

spec fn holds(face: Face, points: [Point], shift: Point) -> Bool {
  every point in points { beyond(face, point, shift) <= 0 }
}

spec fn is_farthest(corner: Point, face: Face, corners: [Point]) -> Bool {
  every other in corners { face.normal.height(other) <= face.normal.height(corner) }
}

const billion = 1_000_000_000

// How far within a face a sized and shifted corner is, in billionths, times the length of the
// face's normal.
spec fn inside(face: Face, corner: Point, size: Int, shift: Point) -> Int {
  normal = face.normal
  face.offset * billion
    - normal.x * (corner.x * size + shift.x * billion)
    - normal.y * (corner.y * size + shift.y * billion)
    - normal.z * (corner.z * size + shift.z * billion)
}

// Every corner is at least the allowance within every face.
spec fn keeps(crystal: Shape, gem: Shape, size: Int, shift: Point, allowance: Int) -> Bool {
  every face in crystal.faces {
    every corner in gem.corners {
      is_at_least(inside(face, corner, size, shift), face.normal, allowance * billion)
    }
  }
}

// Past 256 corners, it's only tested that a gem's extreme corners are the farthest.
spec fn is_trusted(gem: Shape, crystal: Shape) -> Bool {
  gem.corners.size <= 256
    or every face in crystal.faces { is_farthest(gem.extreme(face.normal), face, gem.corners) }
}

// The corner is the gem's own, and the gap is exactly that from it to the face.
spec fn is_real(clearance: Clearance, crystal: Shape, gem: Shape, size: Int, shift: Point) -> Bool {
  0 <= clearance.face < crystal.faces.size
    and gem.corners.has(clearance.corner)
    and clearance.gap.along == crystal.faces[clearance.face].normal
    and clearance.gap.scaled.value()
      == inside(crystal.faces[clearance.face], clearance.corner, size, shift)
}

// No corner has less of a gap to any face, and each has more to every face before this one.
spec fn is_least(
  clearance: Clearance,
  crystal: Shape,
  gem: Shape,
  size: Int,
  shift: Point,
) -> Bool {
  (least, along) = (clearance.gap.scaled.value(), clearance.gap.along)
  every at, face in crystal.faces {
    every corner in gem.corners {
      other = inside(face, corner, size, shift)
      not is_less(other, face.normal, least, along)
        and (at >= clearance.face or is_less(least, along, other, face.normal))
    }
  }
}

// Like `inside`, for a shift of (x, y, z) divided by `parts`, and multiplied by `parts`.
spec fn rival_inside(face: Face, corner: Point, rival: Rival) -> Int {
  normal = face.normal
  face.offset * billion * rival.parts
    - normal.x * (corner.x * rival.size * rival.parts + rival.x * billion)
    - normal.y * (corner.y * rival.size * rival.parts + rival.y * billion)
    - normal.z * (corner.z * rival.size * rival.parts + rival.z * billion)
}

spec fn rival_keeps(crystal: Shape, gem: Shape, rival: Rival, allowance: Int) -> Bool {
  rival.parts > 0 and every face in crystal.faces {
    every corner in gem.corners {
      is_at_least(
        rival_inside(face, corner, rival),
        face.normal,
        rival.parts * (allowance * billion),
      )
    }
  }
}

spec fn none_larger_keeps(crystal: Shape, gem: Shape, size: Int, allowance: Int) -> Bool {
  every rival: Rival {
    if rival_keeps(crystal, gem, rival, allowance) { rival.size <= size }
  }
}

// Its center and its radius are divided by a rival's `parts`.
spec data Ball { x: Int, y: Int, z: Int, radius: Int }

// How far past the ball's center a corner is along a direction, in the measure of `rival_inside`.
spec fn past_center(along: Direction, corner: Point, rival: Rival, ball: Ball) -> Int {
  along.x * (corner.x * rival.size * rival.parts + (rival.x - ball.x) * billion)
    + along.y * (corner.y * rival.size * rival.parts + (rival.y - ball.y) * billion)
    + along.z * (corner.z * rival.size * rival.parts + (rival.z - ball.z) * billion)
}

// The placed gem reaches at least as far as the ball in every direction.
spec fn holds_ball(gem: Shape, rival: Rival, ball: Ball) -> Bool {
  rival.size > 0 and ball.radius > 0 and every along: Direction {
    any corner in gem.corners {
      is_at_least(past_center(along, corner, rival, ball), along, ball.radius * billion)
    }
  }
}

// If a gem keeps the allowance and holds a ball of radius r, then this size falls short of that
// gem's by at most one part in r, plus one billionth.
spec fn loses_little(crystal: Shape, gem: Shape, size: Int, allowance: Int) -> Bool {
  every rival: Rival {
    every ball: Ball {
      if rival_keeps(crystal, gem, rival, allowance) and holds_ball(gem, rival, ball) {
        (rival.size - size - 1) * ball.radius <= rival.size * rival.parts
      }
    }
  }
}

// The sized and shifted corner is exactly this point.
spec fn lands_on(point: Point, corner: Point, found: Plan) -> Bool {
  corner.x * found.size + found.shift.x * billion == point.x * billion
    and corner.y * found.size + found.shift.y * billion == point.y * billion
    and corner.z * found.size + found.shift.z * billion == point.z * billion
}
