// A planned gem's corners as the whole points that a saw is set by. rounding/ finds those points.

import ./geometry/gap { Allowance, full_size }
import ./geometry/space { Point }
import ./geometry/surface { Face }
import ./plan { Plan, PlanError }
import ./rounding/border { keeps_from }
import ./rounding/core { Core }
import ./rounding/far { far_point }
import ./rounding/place { Place, exact_squared_move, is_before, move_in_units }
import ./shape { Shape }

pub data CuttingList {
  plan: Plan,
  // One for each of the gem's `corners`, in their order. Each keeps the allowance.
  points: List<Point>,
  // The longest distance from a corner's exact place to its point, rounded up.
  greatest_move: F64,
}

// The list for the plan that `Plan.new` gives, which is also the one that a chosen gem gets.
pub fn CuttingList.new(crystal: Shape, gem: Shape, allowance: Allowance) -> CuttingList
    fails PlanError {
  claim (fails :origin_outside) == not gem.holds_origin()
  claim if fails :no_room { Plan.new(crystal, gem, allowance) fails :no_room }
  claim if succeeds { identical(Plan.new(crystal, gem, allowance), result.plan) }
  claim if succeeds { result.is_right(gem.corners, crystal.faces, allowance) }

  round_corners(Plan.new(crystal, gem, allowance), gem.corners, crystal.faces, allowance)
}

fn round_corners(
  take plan: Plan,
  corners: [Point],
  faces: [Face],
  allowance: Allowance,
) -> CuttingList {
  claim identical(result.plan, plan) and result.is_right(corners, faces, allowance)

  core = Core.new(faces, allowance)
  places = corners.map(corner => Place.of(corner, plan.size, plan.shift))

  // The gem holds the origin, so the shift is a whole point that keeps the allowance.
  points = places.map(place => {
    core.nearest_within_50_units(place) else far_point(core, place, refuge: plan.shift)
  })

  moves = List.filled_by(places.size, at => places[at].squared_move(points[at]))
  greatest = moves.max() else panic("a gem has corners")
  list = CuttingList { plan, points, greatest_move: move_in_units(greatest) }
  prove every at, corner in corners { moves[at] == list.moved(corner, list.points[at]) }
  prove list.tells(greatest, corners)
  list
}

internal spec fn CuttingList.is_right(
  self,
  corners: [Point],
  faces: [Face],
  allowance: Int,
) -> Bool {
  @points.size == corners.size
    and every point in @points { keeps_from_all(point, faces, allowance) }
    and @is_nearest_within_50_units(corners, faces, allowance)
    and any greatest: i128 { @tells(greatest, corners) }
}

// The point keeps the allowance from every face, so the saw isn't sent into it, or out of the
// crystal.
internal spec fn keeps_from_all(point: Point, faces: [Face], allowance: Int) -> Bool {
  every face in faces { keeps_from(point, face, allowance) }
}

// Of the points within 50 units of a corner's exact place that keep the allowance, none is nearer
// than the one that's listed, or is as near and comes before it.
spec fn CuttingList.is_nearest_within_50_units(
  self,
  corners: [Point],
  faces: [Face],
  allowance: Int,
) -> Bool {
  require @points.size == corners.size

  every at, corner in corners {
    every other: Point {
      (listed, rival) = (@moved(corner, @points[at]), @moved(corner, other))
      if keeps_from_all(other, faces, allowance) and rival <= 50 * 50 * full_size * full_size {
        listed < rival or (listed == rival and not is_before(other, @points[at]))
      }
    }
  }
}

// The move that's told is that of a corner which moved as far as any.
spec fn CuttingList.tells(self, greatest: i128, corners: [Point]) -> Bool {
  require @points.size == corners.size

  identical(@greatest_move, move_in_units(greatest))
    and every at, corner in corners { @moved(corner, @points[at]) <= greatest }
    and any at, corner in corners { @moved(corner, @points[at]) == greatest }
}

internal spec fn CuttingList.moved(self, corner: Point, to: Point) -> Int {
  exact_squared_move(corner, @plan.size, @plan.shift, to)
}
