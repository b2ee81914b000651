// Why the margin at the start of a search is enough.

part of hierarchy

spec fn height_at(row: EntryRow, lane: Int, direction: Direction) -> Int {
  opaque

  if 0 <= lane < lanes { row.at(lane).way().height(direction) } else { 0 }
}

// Of two corners that tie, the first is ahead.
spec fn is_ahead(row: EntryRow, lane: Int, other: Int, direction: Direction) -> Bool {
  height_at(row, other, direction) < height_at(row, lane, direction)
    or (height_at(row, other, direction) == height_at(row, lane, direction) and lane <= other)
}

spec fn is_first_highest(row: EntryRow, lane: Int, direction: Direction) -> Bool {
  0 <= lane < lanes
    and row.links[lane] != spare
    and every k in 0..lanes { row.links[k] == spare or is_ahead(row, lane, k, direction) }
}

spec fn is_highest(row: EntryRow, lane: Int, direction: Direction, count: Int) -> Bool {
  every k in 0..count {
    height_at(row, k, direction) <= height_at(row, lane, direction)
  }
}

// There's a bit for each highest corner, and for no spare lane.
spec fn has_the_highest(bits: u64, row: EntryRow, direction: Direction) -> Bool {
  (any k in 0..lanes { has_bit(bits, k) and is_highest(row, k, direction, lanes) })
    and (every k in 0..64 {
      if has_bit(bits, k) { k < lanes and row.links[k] != spare }
    })
    and every k in 0..lanes {
      if row.links[k] != spare and is_highest(row, k, direction, lanes) { has_bit(bits, k) }
    }
}

proof fn one_is_highest(row: EntryRow, direction: Direction, count: Int) {
  require 1 <= count <= lanes, row.links[0] != spare
  require every k in 0..lanes { row.links[k] != spare or row.at(k).way() == row.at(0).way() }
  claim any k in 0..count {
    row.links[k] != spare and is_highest(row, k, direction, count)
  }

  if count > 1 { one_is_highest(row, direction, count - 1) }
}

proof fn margin_is_enough(high: Way, low: Way, direction: Direction, frame: Frame) {
  spec along = Vector.along(direction)

  require high.walk() <= frame.reach,
    low.walk() <= frame.reach,
    high.height(direction) >= low.height(direction)

  claim along.dot(high.rounded()) >= along.dot(low.rounded()) - margin_of(along, frame)

  scale = scale_of(along, frame.reach)
  size_of_margin(along, frame)

  // The reach bounds the errors of both heights.
  weight_is_covered(along, high, frame.reach)
  weight_is_covered(along, low, frame.reach)
  rough.along_error(direction, high, scale)
  rough.along_error(direction, low, scale)
  rough.fine_is_in_order(low.height(direction), high.height(direction), scale)
  add_up_start(
    along.dot(high.rounded()),
    along.dot(low.rounded()),
    fine(high.height(direction)),
    fine(low.height(direction)),
    margin_of(along, frame),
    scale,
  )
}

spec fn scale_of(along: Vector, reach: Reach) -> F64 {
  rough.sealed(1.01 * F64(along.walk()) * F64(reach))
}

proof fn size_of_margin(along: Vector, frame: Frame) {
  spec scale = scale_of(along, frame.reach)

  require 0.9 <= along.walk() <= 4e19

  claim 0.5 <= scale <= 1e30
    and 15.0 * rounding * scale <= F64(margin_of(along, frame)) <= 0.001 * scale

  rough.unseal(1.01 * F64(along.walk()) * F64(frame.reach))
}

proof fn weight_is_covered(along: Vector, way: Way, reach: Reach) {
  require along.is_within(1e19), 0.9 <= along.walk() <= 4e19, way.walk() <= reach
  claim weight(along, way.rounded()) <= scale_of(along, reach)

  rough.unseal(1.01 * F64(along.walk()) * F64(reach))
  rough.unseal_dot(along.abs(), way.rounded().abs())
  prove every part in [way.x, way.y, way.z] { -reach <= part <= reach }
}

proof fn add_up_start(high: F32, low: F32, fine_high: F64, fine_low: F64, margin: F32, scale: F64) {
  require is_large_scale(scale), 15.0 * rounding * scale <= F64(margin) <= 0.001 * scale
  require is_within(F64(high), 1.1 * scale),
    is_within(fine_high, 1.1 * scale),
    is_near(F64(high), fine_high, 5.6 * rounding * scale)
  require is_within(F64(low), 1.1 * scale),
    is_within(fine_low, 1.1 * scale),
    is_near(F64(low), fine_low, 5.6 * rounding * scale)
  require fine_low <= fine_high + 0.1 * rounding * scale
  claim high >= low - margin

  prove F64(low) <= F64(high) + 11.5 * rounding * scale

  cases low >= margin
}
