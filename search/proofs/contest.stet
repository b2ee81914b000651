// Why a contest never loses a farthest corner.

part of contest

pub spec fn covers_all(frame: Frame, corners: [Point]) -> Bool {
  every corner in corners { frame.covers(corner) }
}

pub spec fn are_rows_of(rows: [Vectors], corners: [Point], frame: Frame) -> Bool {
  rows.size == corners.size.ceil_div(lanes) and every at in 0..rows.size * lanes {
    identical(rows[at / lanes].at(at % lanes), frame.place(corners[min(at, corners.size - 1)]))
  }
}

pub spec fn is_farthest(corner: Point, normal: Direction, corners: [Point]) -> Bool {
  every other in corners { normal.height(other) <= normal.height(corner) }
}

pub spec fn has_each_farthest(kept: [Point], normal: Direction, corners: [Point]) -> Bool {
  every corner in corners {
    if is_farthest(corner, normal, corners) { kept.has(corner) }
  }
}

// Every other corner is strictly lower.
pub spec fn is_only_farthest(corner: Point, normal: Direction, corners: [Point]) -> Bool {
  opaque

  every other in corners {
    other == corner or normal.height(other) < normal.height(corner)
  }
}

pub spec fn Contenders.are_among(self, corners: [Point], frame: Frame) -> Bool {
  @places.size == @corners.size and every at, corner in @corners {
    corners.has(corner) and identical(@places[at], frame.place(corner))
  }
}

pub spec fn Contenders.have_the_farthest(self, cone: Cone, corners: [Point]) -> Bool {
  opaque

  every normal: Direction {
    every corner in corners {
      if cone.holds(Vector.slope_of(normal), max_slop) and is_farthest(corner, normal, corners) {
        @corners.has(corner)
      }
    }
  }
}

proof fn none_is_lost(
  kept: Contenders,
  cone: Cone,
  corners: [Point],
  frame: Frame,
  favorite: Point,
) {
  require covers_all(frame, corners), corners.has(favorite)
  require every corner in corners {
    if may_rise(frame.place(corner).minus(frame.place(favorite)), cone, doubt_of(frame)) {
      kept.corners.has(corner)
    }
  }

  claim kept.have_the_farthest(cone, corners)

  prove every normal: Direction {
    every corner in corners {
      if cone.holds(Vector.slope_of(normal), max_slop) and is_farthest(corner, normal, corners) {
        kept.corners.has(corner)
      }
    }
  } by {
    higher_may_rise(cone, frame, normal, corner, favorite)
  }
}

// The margin in `may_rise` is enough.
proof fn higher_may_rise(cone: Cone, frame: Frame, normal: Direction, high: Point, low: Point) {
  require cone.holds(Vector.slope_of(normal), max_slop)
  require frame.covers(high), frame.covers(low), normal.height(high) >= normal.height(low)
  claim may_rise(frame.place(high).minus(frame.place(low)), cone, doubt_of(frame))

  step = frame.place(high).minus(frame.place(low))
  step_is_level(frame, normal, high, low)
  level_may_rise(cone, Vector.slope_of(normal), step, doubt_of(frame), frame.scale())
}

spec fn is_doubt(doubt: F32, scale: F64) -> Bool {
  1.0 <= scale <= 4e9
    and 0.0 <= doubt <= 1e5
    and 63.0 * rounding * scale <= F64(doubt) <= 65.0 * rounding * scale
}

proof fn doubt_is_enough(frame: Frame) { claim is_doubt(doubt_of(frame), frame.scale()) }

proof fn step_is_level(frame: Frame, normal: Direction, high: Point, low: Point) {
  spec step = frame.place(high).minus(frame.place(low))
  spec slope = Vector.slope_of(normal)

  require frame.covers(high), frame.covers(low), normal.height(high) >= normal.height(low)

  claim slope.is_small() and step.is_tame() and step.fine_walk() <= 2.1 * frame.scale()
  claim slope.fine_dot(step) >= -8.0 * rounding * frame.scale()

  rough.place_error(frame, normal, high)
  rough.place_error(frame, normal, low)
  rough.order_error(frame, normal, high, low)
  level_difference(slope, frame.place(high), frame.place(low), frame.scale())
}

proof fn level_difference(slope: Vector, high: Vector, low: Vector, scale: F64) {
  require slope.is_small(), high.is_within(5e9), low.is_within(5e9), 1.0 <= scale <= 4e9
  require high.fine_walk() <= scale, low.fine_walk() <= scale
  require is_within(slope.fine_dot(high), 1.02 * scale),
    is_within(slope.fine_dot(low), 1.02 * scale)
  require slope.fine_dot(low) <= slope.fine_dot(high) + 5.2 * rounding * scale
  claim high.minus(low).is_tame() and high.minus(low).fine_walk() <= 2.1 * scale
  claim slope.fine_dot(high.minus(low)) >= -8.0 * rounding * scale

  rough.walk_range(high)
  rough.walk_range(low)
  rough.difference_error(slope, high, low, 2.01 * scale)
  rough.dot_size(slope, high.minus(low), 2.1 * scale)
  add_up_level(slope.fine_dot(high), slope.fine_dot(low), slope.fine_dot(high.minus(low)), scale)
}

proof fn add_up_level(high: F64, low: F64, rise: F64, scale: F64) {
  require is_scale(scale), is_within(high, 1.02 * scale), is_within(low, 1.02 * scale)
  require low <= high + 5.2 * rounding * scale
  require is_within(rise, 1.02 * (2.1 * scale)),
    is_near(rise, high - low, 1.3 * rounding * (2.01 * scale))
  claim rise >= -8.0 * rounding * scale
}

proof fn level_may_rise(cone: Cone, slope: Vector, step: Vector, doubt: F32, scale: F64) {
  require cone.holds(slope, max_slop), slope.is_small(), step.is_tame(), is_doubt(doubt, scale)
  require step.fine_walk() <= 2.1 * scale, slope.fine_dot(step) >= -8.0 * rounding * scale
  claim may_rise(step, cone, doubt)

  Cone { middle, spread } = cone
  looseness = spread.dot(step.abs(), doubt)
  rough.abs_size(step, 2.1 * scale)
  rough.cone_error(cone, slope, step, 2.1 * scale)
  rough.sum_error(spread, step.abs(), doubt, 1.001 * (2.1 * scale), 0.001 * scale)

  // Without this, the search is long, and fails in a program that imports the package.
  looseness_is_bounded(looseness, scale)
  rough.sum_error(middle, step, looseness, 2.1 * scale, 2.2 * scale)
  add_up_rise(
    slope.fine_dot(step),
    middle.fine_dot(step),
    spread.fine_dot(step.abs()),
    doubt,
    looseness,
    middle.dot(step, looseness),
    scale,
  )
}

proof fn looseness_is_bounded(looseness: F32, scale: F64) {
  require 1.0 <= scale <= 4e9
  require is_within(F64(looseness), 1.03 * (1.001 * (2.1 * scale) + 0.001 * scale))
  claim is_within(F64(looseness), 2.2 * scale)
}

proof fn add_up_rise(
  rise: F64,
  middle: F64,
  spread: F64,
  doubt: F32,
  looseness: F32,
  total: F32,
  scale: F64,
) {
  require is_scale(scale), is_doubt(doubt, scale)
  require is_within(middle, 1.02 * (2.1 * scale)), is_within(spread, 1.02 * (1.001 * (2.1 * scale)))
  require -8.0 * rounding * scale <= rise <= middle + spread + 11.2 * rounding * (2.1 * scale)
  require is_near(
    F64(looseness),
    spread + F64(doubt),
    3.3 * rounding * (1.001 * (2.1 * scale) + 0.001 * scale),
  )
  require is_near(F64(total), middle + F64(looseness), 3.3 * rounding * (2.1 * scale + 2.2 * scale))
  claim total >= 0.0
}

spec fn is_among(place: Vector, places: [Vector]) -> Bool {
  any other in places { identical(place, other) }
}

pub spec fn is_listed(shortlists: Shortlists, tile: Int, at: Int) -> Bool {
  0 <= tile < lanes
    and 0 <= at < max_contenders
    and has_bit32(shortlists[at / word_size][tile], at % word_size)
}

// The tile's list has each contender that may rise above some one contender.
pub spec fn Contenders.are_shortlisted(
  self,
  shortlists: Shortlists,
  tile: Int,
  cone: Cone,
  frame: Frame,
) -> Bool {
  opaque

  any favorite in @places {
    every at, place in @places {
      if may_rise(place.minus(favorite), cone, doubt_of(frame)) { is_listed(shortlists, tile, at) }
    }
  }
}

pub spec fn are_tame(slopes: Vectors, places: [Vector]) -> Bool {
  opaque

  every k in 0..lanes {
    every place in places { -2e10 <= slopes.at(k).dot(place) <= 2e10 }
  }
}

// One lane of a contest.
spec data Lead { best: F32, second: F32, winner: u32 }

spec fn Contest.lead(self, lane: Int) -> Lead {
  require 0 <= lane < lanes

  Lead { best: @best[lane], second: @second[lane], winner: @winners[lane] }
}

spec fn Lead.after(self, pick: u32, height: F32) -> Lead {
  Lead {
    best: greater(height, @best),
    second: greater(@second, lesser(height, @best)),
    winner: if height > @best { pick } else { @winner },
  }
}

spec fn Lead.is_in_order(self) -> Bool { -far <= @second <= @best <= far }

spec fn Lead.is_sound(self, slope: Vector, places: [Vector]) -> Bool {
  @is_in_order()
    and (@best == -far or (@winner < places.size and identical(@best, slope.dot(places[@winner]))))
}

spec fn Lead.has_seen(self, at: Int, height: F32) -> Bool {
  height <= @best and (at == @winner or height <= @second)
}

pub spec fn Contest.is_sound(self, slopes: Vectors, places: [Vector]) -> Bool {
  opaque

  every k in 0..lanes { @lead(k).is_sound(slopes.at(k), places) }
}

pub spec fn Contest.has_seen(self, at: Int, slopes: Vectors, place: Vector) -> Bool {
  opaque

  every k in 0..lanes { @lead(k).has_seen(at, slopes.at(k).dot(place)) }
}

pub spec fn Contest.is_close(self, lane: Int, frame: Frame) -> Bool {
  0 <= lane < lanes and @best[lane] - @second[lane] <= doubt_of(frame)
}

proof fn entering_is_sound(
  before: Contest,
  after: Contest,
  pick: u32,
  slopes: Vectors,
  places: [Vector],
) {
  require pick < places.size, before.is_sound(slopes, places), are_tame(slopes, places)
  require every k in 0..lanes {
    identical(after.lead(k), before.lead(k).after(pick, slopes.at(k).dot(places[pick])))
  }

  claim after.is_sound(slopes, places) and after.has_seen(pick, slopes, places[pick])
  claim every at in 0..places.size {
    if before.has_seen(at, slopes, places[at]) { after.has_seen(at, slopes, places[at]) }
  }
}

pub proof fn heights_are_tame(tile: Tile, contenders: Contenders, corners: [Point], frame: Frame) {
  require tile.is_tame(), contenders.are_among(corners, frame)
  claim are_tame(tile.slopes, contenders.places)
}

pub proof fn best_is_tame(contest: Contest, slopes: Vectors, places: [Vector]) {
  require contest.is_sound(slopes, places)
  claim every k in 0..lanes { -far <= contest.best[k] <= far }
}

// The contest has seen each farthest corner along the normal.
pub spec fn Contest.is_fair(
  self,
  slopes: Vectors,
  normal: Direction,
  contenders: Contenders,
  corners: [Point],
) -> Bool {
  opaque

  every corner in corners {
    if is_farthest(corner, normal, corners) {
      any at, place in contenders.places {
        contenders.corners.get(at) == corner and @has_seen(at, slopes, place)
      }
    }
  }
}

pub proof fn shortlist_is_fair(
  contest: Contest,
  slopes: Vectors,
  normal: Direction,
  contenders: Contenders,
  corners: [Point],
  frame: Frame,
  shortlists: Shortlists,
  tile: Int,
  patch_cone: Cone,
  tile_cone: Cone,
) {
  require covers_all(frame, corners), contenders.are_among(corners, frame)
  require patch_cone.holds(Vector.slope_of(normal), max_slop),
    tile_cone.holds(Vector.slope_of(normal), max_slop)
  require contenders.have_the_farthest(patch_cone, corners)
  require contenders.are_shortlisted(shortlists, tile, tile_cone, frame)
  require every at in 0..contenders.places.size {
    if is_listed(shortlists, tile, at) { contest.has_seen(at, slopes, contenders.places[at]) }
  }

  claim contest.is_fair(slopes, normal, contenders, corners)

  prove every at, corner in contenders.corners {
    if is_farthest(corner, normal, corners) { is_listed(shortlists, tile, at) }
  } by {
    prove every other in 0..contenders.places.size {
      may_rise(contenders.places[at].minus(contenders.places[other]), tile_cone, doubt_of(frame))
    } by {
      higher_may_rise(tile_cone, frame, normal, corner, contenders.corners[other])
    }
  }
}

// A contender that wins by more than the doubt is the only farthest corner.
pub proof fn clear_win(
  contest: Contest,
  slopes: Vectors,
  lane: Int,
  normal: Direction,
  contenders: Contenders,
  corners: [Point],
  frame: Frame,
) {
  require covers_all(frame, corners), contenders.are_among(corners, frame)
  require 0 <= lane < lanes, identical(slopes.at(lane), Vector.slope_of(normal))
  require contest.is_sound(slopes, contenders.places),
    contest.is_fair(slopes, normal, contenders, corners)
  require not contest.is_close(lane, frame)
  claim contest.winners[lane] < contenders.corners.size
  claim is_only_farthest(contenders.corners[contest.winners[lane]], normal, corners)
  claim identical(
    contest.best[lane],
    Vector.slope_of(normal).dot(frame.place(contenders.corners[contest.winners[lane]])),
  )

  lead = contest.lead(lane)
  doubt_is_enough(frame)
  prove lead.is_sound(slopes.at(lane), contenders.places)
  prove lead.best != -far
  winner = contenders.corners[lead.winner]
  prove every at, corner in contenders.corners {
    if is_farthest(corner, normal, corners)
        and contest.has_seen(at, slopes, contenders.places[at]) {
      at == lead.winner
    }
  } by {
    prove lead.has_seen(at, slopes.at(lane).dot(contenders.places[at]))
    if at != lead.winner { higher_is_close(frame, normal, corner, winner, lead.second) }
  }

  prove every corner in corners {
    if is_farthest(corner, normal, corners) { corner == winner }
  }

  one_is_farthest(normal, corners)
  prove is_farthest(winner, normal, corners)
}

pub proof fn one_is_farthest(normal: Direction, corners: [Point]) {
  require corners.size > 0
  claim any corner in corners { is_farthest(corner, normal, corners) }

  if corners.size > 1 { one_is_farthest(normal, corners[1..]) }
}

// The margin in `close_calls` is enough.
proof fn higher_is_close(frame: Frame, normal: Direction, high: Point, low: Point, second: F32) {
  spec slope = Vector.slope_of(normal)

  require frame.covers(high), frame.covers(low), normal.height(high) >= normal.height(low)
  require slope.dot(frame.place(high)) <= second <= slope.dot(frame.place(low))

  claim slope.dot(frame.place(low)) - second <= doubt_of(frame)

  (up, down) = (frame.place(high), frame.place(low))
  rough.place_error(frame, normal, high)
  rough.place_error(frame, normal, low)
  rough.order_error(frame, normal, high, low)
  doubt_is_enough(frame)
  add_up_lead(
    slope.fine_dot(up),
    slope.fine_dot(down),
    slope.dot(up),
    slope.dot(down),
    second,
    doubt_of(frame),
    frame.scale(),
  )
}

proof fn add_up_lead(
  high: F64,
  low: F64,
  seen: F32,
  best: F32,
  second: F32,
  doubt: F32,
  scale: F64,
) {
  require is_scale(scale), is_doubt(doubt, scale), seen <= second <= best
  require is_within(high, 1.02 * scale), is_near(F64(seen), high, 3.2 * rounding * scale)
  require is_within(low, 1.02 * scale), is_near(F64(best), low, 3.2 * rounding * scale)
  require low <= high + 5.2 * rounding * scale
  claim best - second <= doubt
}
