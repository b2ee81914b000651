// A planned gem's corners as the whole points that a saw is set by.

import ./geometry/gap { Allowance }
import ./geometry/space { Point }
import ./plan { Plan, PlanError }
import ./planning/core { Core }
import ./planning/place { Place, move_in_units }
import ./shape { Shape }

pub data CuttingList {
  plan: Plan,
  // One for each of the gem's `corners`, in their order. Each keeps the allowance.
  points: List<Point>,
  // The longest distance from a corner's exact place to its point, rounded up.
  greatest_move: F64,
}

// The list for the plan that `Plan.new` gives, which is also the one that a chosen gem gets.
pub fn CuttingList.new(crystal: Shape, gem: Shape, allowance: Allowance) -> CuttingList
    fails PlanError {
  plan = Plan.new(crystal, gem, allowance)
  core = Core.new(crystal.faces, allowance)
  var points = List<Point>(), greatest: i128 = 0
  for corner in gem.corners {
    place = Place.of(corner, plan.size, plan.shift)

    // The gem holds the origin, so the shift is a whole point that keeps the allowance.
    point = core.point_near(place, refuge: plan.shift)
    points.push(point)
    greatest = max(greatest, place.squared_move(point))
  }

  CuttingList { plan, points, greatest_move: move_in_units(greatest) }
}
