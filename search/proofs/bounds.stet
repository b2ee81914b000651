// Why the margins of a step and of a bound are enough.

part of bounds

// What's known of a step that crosses a face, after the errors in the face's slope and the step.
pub spec fn may_cross(slope: Vector, leeway: F32, way: Vector) -> Bool {
  opaque

  way.is_within(5e9)
    and F64(leeway) <= slope.fine_dot(way) + 4.0 * rounding * way.fine_walk() - 1e-9
}

pub spec fn is_tame_leeway(leeway: F32) -> Bool { -4e12 <= leeway <= 4e12 }

pub spec fn has_tame_leeways(tile: SieveTile) -> Bool {
  opaque

  every k in 0..lanes {
    tile.slopes.at(k).is_within(1.001) and is_tame_leeway(tile.leeways[k])
  }
}

pub spec fn is_in_doubt(tile: SieveTile, lane: Int, step: Step) -> Bool {
  opaque

  0 <= lane < lanes and tile.slopes.at(lane).dot(step.way, step.margin) > tile.leeways[lane]
}

// It doubts each step that may cross one of the tile's faces.
pub spec fn Bound.covers(self, tile: SieveTile) -> Bool {
  opaque

  every k in 0..lanes {
    every way: Vector {
      if may_cross(tile.slopes.at(k), tile.leeways[k], way) { @doubts(Step.of(way)) }
    }
  }
}

spec fn slack_of(tile: SieveTile, lane: Int, pivot: Vector) -> F32 {
  require 0 <= lane < lanes

  tile.leeways[lane] - tile.slopes.at(lane).dot(pivot)
}

proof fn slack_is_tame(slope: Vector, leeway: F32, pivot: Vector) {
  require slope.is_within(1.001), is_tame_leeway(leeway), pivot.is_within(max_pivot)
  claim -max_slack <= leeway - slope.dot(pivot) <= max_slack
}

pub proof fn crossed_face_is_in_doubt(tile: SieveTile, lane: Int, way: Vector) {
  require 0 <= lane < lanes,
    has_tame_leeways(tile),
    may_cross(tile.slopes.at(lane), tile.leeways[lane], way)
  claim is_in_doubt(tile, lane, Step.of(way))

  step_margin_is_enough(tile.slopes.at(lane), tile.leeways[lane], way)
}

proof fn step_margin_is_enough(slope: Vector, leeway: F32, way: Vector) {
  require slope.is_small(), is_tame_leeway(leeway), may_cross(slope, leeway, way)
  claim slope.dot(way, Step.of(way).margin) > leeway

  (margin, scale) = (Step.of(way).margin, way.fine_walk() + 1e-9)
  size_of_step(way)
  rough.sum_error(slope, way, margin, scale, 0.001 * scale)
  add_up_step(slope.fine_dot(way), way.fine_walk(), margin, slope.dot(way, margin), leeway)
}

spec fn is_margin(margin: F32, length: F64) -> Bool {
  0.0 <= length <= 2e13
    and 0.0 <= margin <= 1e9
    and 63.0 * rounding * length - 1e-20 <= F64(margin) <= 65.0 * rounding * length + 1e-20
}

proof fn size_of_step(way: Vector) {
  require way.is_within(5e9)
  claim way.fine_walk() <= 2e10 and is_margin(Step.of(way).margin, way.fine_walk())

  rough.walk_error(way)
}

proof fn add_up_step(height: F64, length: F64, margin: F32, total: F32, leeway: F32) {
  spec scale = length + 1e-9

  require is_scale(scale),
    is_margin(margin, length),
    is_tame_leeway(leeway),
    is_within(height, 1.02 * scale)
  require F64(leeway) <= height + 4.0 * rounding * length - 1e-9
  require is_near(F64(total), height + F64(margin), 3.3 * rounding * (scale + 0.001 * scale))

  claim total > leeway
}

proof fn bound_covers(tiles: [SieveTile], cone: Cone, pivot: Vector, slack: F32) {
  require every tile in tiles {
    has_tame_leeways(tile) and holds_all(cone, tile.slopes, max_slop)
  }

  require pivot.is_within(max_pivot), -max_slack <= slack <= max_slack
  require every tile in tiles {
    every k in 0..lanes { slack <= slack_of(tile, k, pivot) }
  }

  claim every tile in tiles { Bound.with_slack(cone, pivot, slack).covers(tile) } by {
    prove every k in 0..lanes {
      every way: Vector {
        if may_cross(tile.slopes.at(k), tile.leeways[k], way) {
          Bound.with_slack(cone, pivot, slack).doubts(Step.of(way))
        }
      }
    } by {
      bound_margin_is_enough(cone, pivot, slack, tile.slopes.at(k), tile.leeways[k], way)
    }
  }
}

proof fn bound_margin_is_enough(
  cone: Cone,
  pivot: Vector,
  slack: F32,
  slope: Vector,
  leeway: F32,
  way: Vector,
) {
  require cone.holds(slope, max_slop),
    slope.is_small(),
    is_tame_leeway(leeway),
    may_cross(slope, leeway, way)
  require pivot.is_within(max_pivot),
    -max_slack <= slack <= max_slack,
    slack <= leeway - slope.dot(pivot)
  claim Bound.with_slack(cone, pivot, slack).doubts(Step.of(way))

  Cone { middle, spread } = cone
  (step, margin) = (Step.of(way), margin_of(pivot, slack))
  scale = scale_of(way.fine_walk(), pivot.fine_walk(), slack)
  size_of_step(way)
  size_of_pivot(pivot, slack)
  share_scale(way.fine_walk(), pivot.fine_walk(), slack, step.margin, margin, scale)
  slack_is_used_up(slope, leeway, way, pivot, slack, scale)
  looseness_error(cone, slope, way, pivot, scale)
  room_error(middle, way, pivot, slack, step.margin, margin, scale)
  add_up_bound(
    slope.fine_dot(way),
    slope.fine_dot(pivot),
    middle.fine_dot(way),
    middle.fine_dot(pivot),
    slack,
    spread.dot(way.minus(pivot).abs()),
    middle.dot(way.times(-1.0), middle.dot(pivot, slack) - margin) - step.margin,
    scale,
  )
}

spec fn scale_of(step: F64, pivot: F64, slack: F32) -> F64 {
  rough.sealed(1.001 * (step + pivot + F64(slack).abs()) + 1e-9)
}

proof fn size_of_pivot(pivot: Vector, slack: F32) {
  require pivot.is_within(max_pivot), -max_slack <= slack <= max_slack
  claim 0.0 <= pivot.fine_walk() <= 4e10
    and is_margin(margin_of(pivot, slack), pivot.fine_walk() + F64(slack).abs())

  rough.walk_error(pivot)
}

// Between them, the two margins come to nearly 64 roundings of the scale.
spec fn are_margins(a: F32, b: F32, scale: F64) -> Bool {
  0.0 <= F64(a) <= 0.001 * scale
    and 0.0 <= F64(b) <= 0.001 * scale
    and F64(a) + F64(b) >= 62.0 * rounding * scale - 1e-12
}

proof fn share_scale(step: F64, pivot: F64, slack: F32, step_margin: F32, margin: F32, scale: F64) {
  require 0.0 <= step <= 2e10, 0.0 <= pivot <= 4e10, -max_slack <= slack <= max_slack
  require is_margin(step_margin, step), is_margin(margin, pivot + F64(slack).abs())
  require identical(scale, scale_of(step, pivot, slack))
  claim 1e-9 <= scale <= 2e13
    and step <= scale
    and pivot <= scale
    and step + pivot <= scale
    and is_within(F64(slack), scale)
  claim are_margins(step_margin, margin, scale)

  rough.unseal(1.001 * (step + pivot + F64(slack).abs()) + 1e-9)
}

// From the pivot, a step that crosses the face rises by more than the slack.
proof fn slack_is_used_up(
  slope: Vector,
  leeway: F32,
  way: Vector,
  pivot: Vector,
  slack: F32,
  scale: F64,
) {
  require slope.is_small(), is_tame_leeway(leeway), may_cross(slope, leeway, way)
  require pivot.is_within(max_pivot), slack <= leeway - slope.dot(pivot)
  require 1e-9 <= scale <= 2e13,
    way.fine_walk() <= scale,
    pivot.fine_walk() <= scale,
    is_within(F64(slack), scale)
  claim is_within(slope.fine_dot(way), 1.02 * scale)
    and is_within(slope.fine_dot(pivot), 1.02 * scale)
  claim F64(slack) <= slope.fine_dot(way) - slope.fine_dot(pivot) + 12.0 * rounding * scale - 5e-10

  rough.walk_range(way)
  rough.dot_size(slope, way, scale)
  rough.dot_size(slope, pivot, scale)
  rough.height_error(slope, pivot, scale)
  add_up_slack(
    slope.fine_dot(way),
    slope.fine_dot(pivot),
    way.fine_walk(),
    slope.dot(pivot),
    leeway,
    slack,
    scale,
  )
}

proof fn add_up_slack(
  height: F64,
  base: F64,
  length: F64,
  rounded: F32,
  leeway: F32,
  slack: F32,
  scale: F64,
) {
  require is_scale(scale),
    0.0 <= length <= scale <= 2e13,
    is_tame_leeway(leeway),
    is_within(F64(slack), scale)
  require is_within(height, 1.02 * scale), is_within(base, 1.02 * scale)
  require is_near(F64(rounded), base, 3.2 * rounding * scale)
  require F64(leeway) <= height + 4.0 * rounding * length - 1e-9, slack <= leeway - rounded
  claim F64(slack) <= height - base + 12.0 * rounding * scale - 5e-10

  prove is_within(F64(rounded), 1.03 * scale)
  prove is_within(F64(leeway), 2.1 * scale)
  prove F64(leeway) <= height + 4.1 * rounding * scale - 1e-9

  rough.subtraction_error(leeway, rounded, 3.2 * scale)
  add_up_difference(
    height,
    base,
    F64(leeway),
    F64(rounded),
    F64(leeway - rounded),
    F64(slack),
    scale,
  )
}

proof fn add_up_difference(
  height: F64,
  base: F64,
  leeway: F64,
  rounded: F64,
  gap: F64,
  slack: F64,
  scale: F64,
) {
  require is_scale(scale), is_within(height, 1.02 * scale), is_within(base, 1.02 * scale)
  require is_within(leeway, 2.1 * scale),
    is_within(slack, scale),
    is_near(rounded, base, 3.2 * rounding * scale)
  require is_within(rounded, 1.03 * scale), is_within(gap, 1.01 * (3.2 * scale)), slack <= gap
  require leeway <= height + 4.1 * rounding * scale - 1e-9
  require is_near(gap, leeway - rounded, 1.01 * rounding * (3.2 * scale))
  claim slack <= height - base + 12.0 * rounding * scale - 5e-10
}

proof fn looseness_error(cone: Cone, slope: Vector, way: Vector, pivot: Vector, scale: F64) {
  spec looseness = F64(cone.spread.dot(way.minus(pivot).abs()))

  require cone.holds(slope, max_slop),
    slope.is_small(),
    way.is_within(5e9),
    pivot.is_within(max_pivot)
  require 1e-9 <= scale <= 2e13,
    way.fine_walk() <= scale,
    pivot.fine_walk() <= scale,
    way.fine_walk() + pivot.fine_walk() <= scale

  claim is_within(looseness, 1.1 * scale)
  claim slope.fine_dot(way) - slope.fine_dot(pivot)
    <= cone.middle.fine_dot(way) - cone.middle.fine_dot(pivot) + looseness + 18.0 * rounding * scale

  Cone { middle, spread } = cone
  gap = way.minus(pivot)
  rough.difference_error(slope, way, pivot, scale)
  rough.difference_error(middle, way, pivot, scale)
  rough.cone_error(cone, slope, gap, 1.01 * scale)
  rough.abs_size(gap, 1.01 * scale)
  rough.height_error(spread, gap.abs(), 1.001 * (1.01 * scale))
  rough.dot_size(spread, gap.abs(), 1.001 * (1.01 * scale))
  rough.dot_size(slope, way, scale)
  rough.dot_size(slope, pivot, scale)
  rough.dot_size(middle, way, scale)
  rough.dot_size(middle, pivot, scale)
  add_up_looseness(
    slope.fine_dot(way),
    slope.fine_dot(pivot),
    slope.fine_dot(gap),
    middle.fine_dot(way),
    middle.fine_dot(pivot),
    middle.fine_dot(gap),
    spread.fine_dot(gap.abs()),
    looseness,
    scale,
  )
}

proof fn add_up_looseness(
  height: F64,
  base: F64,
  rise: F64,
  middle_height: F64,
  middle_base: F64,
  middle_rise: F64,
  fine: F64,
  looseness: F64,
  scale: F64,
) {
  require is_scale(scale), is_within(height, 1.02 * scale), is_within(base, 1.02 * scale)
  require is_within(middle_height, 1.02 * scale), is_within(middle_base, 1.02 * scale)
  require is_near(rise, height - base, 1.3 * rounding * scale)
  require is_near(middle_rise, middle_height - middle_base, 1.3 * rounding * scale)
  require is_within(fine, 1.02 * (1.001 * (1.01 * scale))),
    is_near(looseness, fine, 3.2 * rounding * (1.001 * (1.01 * scale)))
  require rise <= middle_rise + fine + 11.2 * rounding * (1.01 * scale)
  claim is_within(looseness, 1.1 * scale)
  claim height - base <= middle_height - middle_base + looseness + 18.0 * rounding * scale
}

// This is the other side of the test in `doubts`.
proof fn room_error(
  middle: Vector,
  way: Vector,
  pivot: Vector,
  slack: F32,
  step_margin: F32,
  margin: F32,
  scale: F64,
) {
  spec room = middle.dot(way.times(-1.0), middle.dot(pivot, slack) - margin) - step_margin

  require middle.is_small(),
    way.is_within(5e9),
    pivot.is_within(max_pivot),
    are_margins(step_margin, margin, scale)
  require 1e-9 <= scale <= 2e13,
    way.fine_walk() <= scale,
    pivot.fine_walk() <= scale,
    is_within(F64(slack), scale)

  claim is_within(middle.fine_dot(way), 1.02 * scale)
    and is_within(middle.fine_dot(pivot), 1.02 * scale)
  claim F64(room)
    <= F64(slack) + middle.fine_dot(pivot) - middle.fine_dot(way) - 36.0 * rounding * scale + 1e-11

  (back, top) = (way.times(-1.0), middle.dot(pivot, slack))
  rough.dot_size(middle, way, scale)
  rough.sum_error(middle, pivot, slack, scale, scale)
  rough.reverse_error(middle, way, scale)
  margin_error(top, margin, 1.03 * (scale + scale), scale)
  total = middle.dot(back, top - margin)
  rough.sum_error(middle, back, top - margin, 1.001 * scale, 2.1 * scale)
  margin_error(total, step_margin, 1.03 * (1.001 * scale + 2.1 * scale), scale)
  add_up_room(
    middle.fine_dot(way),
    middle.fine_dot(back),
    middle.fine_dot(pivot),
    slack,
    top,
    top - margin,
    total,
    total - step_margin,
    step_margin,
    margin,
    scale,
  )
}

spec fn is_less_by(rest: F32, number: F32, margin: F32, scale: F64) -> Bool {
  is_within(F64(rest), 1.01 * (3.3 * scale))
    and is_near(F64(rest), F64(number) - F64(margin), 1.01 * rounding * (3.3 * scale))
}

proof fn margin_error(number: F32, margin: F32, most: F64, scale: F64) {
  require is_scale(scale), scale <= 2e13, is_within(F64(number), most), 0.0 <= most <= 3.2 * scale
  require 0.0 <= F64(margin) <= 0.001 * scale
  claim is_less_by(number - margin, number, margin, scale)
  claim is_within(F64(number - margin), most + 0.01 * scale)

  rough.subtraction_error(number, margin, 3.3 * scale)
}

proof fn add_up_room(
  height: F64,
  back: F64,
  base: F64,
  slack: F32,
  top: F32,
  leeway: F32,
  total: F32,
  room: F32,
  step_margin: F32,
  margin: F32,
  scale: F64,
) {
  require is_scale(scale),
    scale <= 2e13,
    are_margins(step_margin, margin, scale),
    is_within(F64(slack), scale)
  require is_within(height, 1.02 * scale),
    is_within(base, 1.02 * scale),
    is_near(back, -height, 1.1 * rounding * scale)
  require is_within(F64(top), 1.03 * (scale + scale)),
    is_near(F64(top), base + F64(slack), 3.3 * rounding * (scale + scale))
  require is_within(F64(total), 1.03 * (1.001 * scale + 2.1 * scale))
  require is_near(F64(total), back + F64(leeway), 3.3 * rounding * (1.001 * scale + 2.1 * scale))
  require is_within(back, 1.02 * (1.001 * scale)),
    is_less_by(leeway, top, margin, scale),
    is_less_by(room, total, step_margin, scale)
  claim F64(room) <= F64(slack) + base - height - 36.0 * rounding * scale + 1e-11
}

proof fn add_up_bound(
  height: F64,
  base: F64,
  middle_height: F64,
  middle_base: F64,
  slack: F32,
  looseness: F32,
  room: F32,
  scale: F64,
) {
  require is_scale(scale), is_within(height, 1.02 * scale), is_within(base, 1.02 * scale)
  require is_within(middle_height, 1.02 * scale), is_within(middle_base, 1.02 * scale)
  require is_within(F64(slack), scale), is_within(F64(looseness), 1.1 * scale)
  require F64(slack) <= height - base + 12.0 * rounding * scale - 5e-10
  require height - base <= middle_height - middle_base + F64(looseness) + 18.0 * rounding * scale
  require F64(room) <= F64(slack) + middle_base - middle_height - 36.0 * rounding * scale + 1e-11
  claim looseness > room
}
