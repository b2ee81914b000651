// Rounded tests that rule out many faces at once, and never one that a shifted gem crosses.
//
// The gem crosses a face if the shift's height along the face's slope is over the face's leeway.
// Each tile and each patch has a bound, which a shift can only clear if it crosses none of their
// faces. A leeway or a bound has to be cleared by a margin, for the rounding.

part proofs/bounds

import masks { bitmask_x16 }
import ../geometry/rough {
  Cone, Row, Vector, Vectors, greater, is_near, is_scale, is_within, lanes, least, lesser, max_slop,
  rounding,
}
import ./walls { Cones, holds_all }

// A tile's faces, as one gem meets them. A face's leeway is how far the centered gem can go along
// its slope before it crosses. Every shift clears a spare lane's.
pub data SieveTile { slopes: Vectors, leeways: Row }

// A shift, rounded. The leeways already allow for the errors that don't depend on it.
pub data Step { way: Vector, margin: F32 }

pub inline fn Step.of(way: Vector) -> Step { Step { way, margin: 64.0 * rounding * way.walk() } }

pub inline fn faces_in_doubt(tile: SieveTile, step: Step) -> u64 {
  claim every k in 0..64 { has_bit(result, k) == is_in_doubt(tile, k, step) }

  bitmask_x16(k => tile.slopes.at(k).dot(step.way, step.margin) > tile.leeways[k])
}

// It bounds the faces whose slopes are in a cone. It's exact for a shift to the pivot, and looser
// the farther a shift is from there. So any pivot gives the same answers, but the best is where the
// gem nearly touches all of those faces.
pub data Bound { cone: Cone, pivot: Vector, leeway: F32 }

pub inline fn Bound.around(tiles: [SieveTile], cone: Cone, guess: Vector) -> Bound {
  proved require every tile in tiles {
    has_tame_leeways(tile) and holds_all(cone, tile.slopes, max_slop)
  }

  claim identical(result.cone, cone)
  claim every tile in tiles { result.covers(tile) }

  pivot = Vector { x: tamed(guess.x), y: tamed(guess.y), z: tamed(guess.z) }

  // By how much a shift to the pivot would clear the faces.
  var slacks = [max_slack; lanes]
  for at, tile in tiles {
    invariant every k in 0..lanes { -max_slack <= slacks[k] <= max_slack }
    invariant every done in 0..at {
      every k in 0..lanes { slacks[k] <= slack_of(tiles[done], k, pivot) }
    }

    lessen(edit slacks, tile, pivot)
  }

  slack = least(slacks)
  proof bound_covers(tiles, cone, pivot, slack)
  Bound.with_slack(cone, pivot, slack)
}

const max_pivot: F32 = 1e10
const max_slack: F32 = 1e13

// No pivot comes near this limit, but the proof doesn't have to know how one is chosen.
inline fn tamed(part: F32) -> F32 {
  claim -max_pivot <= result <= max_pivot

  lesser(greater(part, -max_pivot), max_pivot)
}

inline fn lessen(edit slacks: Row, tile: SieveTile, pivot: Vector) {
  proved require has_tame_leeways(tile) and pivot.is_within(max_pivot)
  proved require every k in 0..lanes { -max_slack <= slacks[k] <= max_slack }
  claim every k in 0..lanes {
    -max_slack <= slacks[k] <= (old slacks)[k] and slacks[k] <= slack_of(tile, k, pivot)
  }

  for k in 0..lanes {
    invariant every j in k..lanes { identical(slacks[j], (old slacks)[j]) }

    proof slack_is_tame(tile.slopes.at(k), tile.leeways[k], pivot)
    slacks[k] = lesser(slacks[k], tile.leeways[k] - tile.slopes.at(k).dot(pivot))
  }
}

inline fn Bound.with_slack(cone: Cone, pivot: Vector, slack: F32) -> Bound {
  Bound { cone, pivot, leeway: cone.middle.dot(pivot, slack) - margin_of(pivot, slack) }
}

inline fn margin_of(pivot: Vector, slack: F32) -> F32 {
  64.0 * rounding * (pivot.walk() + slack.abs())
}

pub inline fn Bound.doubts(self, step: Step) -> Bool {
  looseness = @cone.spread.dot(step.way.minus(@pivot).abs())
  looseness > @cone.middle.dot(step.way.times(-1.0), @leeway) - step.margin
}

// A bound in each lane. Every shift clears a spare lane's.
pub data Bounds {
  cones: Cones = Cones {},
  pivots: Vectors = Vectors {},
  leeways: Row = [F32.infinity(); lanes],
}

pub inline fn Bounds.at(self, lane: Int) -> Bound {
  require 0 <= lane < lanes

  Bound { cone: @cones.at(lane), pivot: @pivots.at(lane), leeway: @leeways[lane] }
}

// The lane already has the bound's cone.
pub inline fn Bounds.set(edit self, lane: Int, bound: Bound) {
  proved require 0 <= lane < lanes and identical(bound.cone, @cones.at(lane))
  claim identical(@at(lane), bound) and identical(@cones, old @cones)
  claim every k in 0..lanes { k == lane or identical(@at(k), (old self).at(k)) }

  @pivots.set(lane, bound.pivot)
  @leeways[lane] = bound.leeway
}

pub inline fn Bounds.in_doubt(self, step: Step) -> u64 {
  claim every k in 0..64 { has_bit(result, k) == (k < lanes and @at(k).doubts(step)) }

  bitmask_x16(k => @at(k).doubts(step))
}
