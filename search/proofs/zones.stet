// Why the margin for dropping a corner from a zone is enough.
//
// Rounding may put a direction in a zone that it's just outside of. A corner that leads another by
// the margin along all four of the zone's edges still leads it there.

part of zones

// The direction, scaled so that its largest part is one unit, in ticks.
spec data Ticks { x: Int, y: Int, z: Int }

spec fn ticks_of(direction: Direction) -> Ticks {
  largest = direction.largest_part()
  Ticks {
    x: in_ticks(direction.x, largest),
    y: in_ticks(direction.y, largest),
    z: in_ticks(direction.z, largest),
  }
}

spec fn Ticks.walk(self) -> Int { @x.abs() + @y.abs() + @z.abs() }

// How far outside its zone a direction can be. It's 32 roundings of its length.
spec fn tolerance(walk: Int) -> Int { walk / (1 << 19) }

spec fn is_in_line(part: Int, walk: Int, line: Int, across: Int) -> Bool {
  (2 * line - across) * walk - across * tolerance(walk) <= across * part
    and across * part <= (2 * line + 2 - across) * walk + across * tolerance(walk)
}

spec fn Zone.is_down(self) -> Bool { @row >= @across }

spec fn Zone.line(self) -> Int {
  if @is_down() { @row - @across } else { @row }
}

spec fn Zone.has_ticks(self, ticks: Ticks) -> Bool {
  (if @is_down() { ticks.z <= 0 } else { ticks.z >= 0 })
    and is_in_line(ticks.x + ticks.y, ticks.walk(), @line(), @across)
    and is_in_line(ticks.x - ticks.y, ticks.walk(), @column, @across)
}

spec fn Zone.has(self, direction: Direction) -> Bool { @has_ticks(ticks_of(direction)) }

// A zone inherits its corners from the one that it's a quarter of.
pub proof fn quarter_is_inside(
  row: Size,
  column: Size,
  across: Size,
  at: Size,
  direction: Direction,
) {
  spec zone = Zone { row, column, across }

  require zone.is_on_the_map(), at < 4

  claim if zone.quarter(at).has(direction) { zone.has(direction) }
}

// First, that a search looks in a zone that has its direction.

proof fn ticks_are_in_range(direction: Direction) {
  spec ticks = ticks_of(direction)

  claim ticks.x.abs() <= ticks_per_unit
    and ticks.y.abs() <= ticks_per_unit
    and ticks.z.abs() <= ticks_per_unit
  claim ticks.walk() >= ticks_per_unit
  claim if direction.z < 0 { ticks.z <= 0 } else { ticks.z >= 0 }

  // The axes are all alike.
  rough.share_error(direction.x, direction.largest_part())
  rough.share_error(direction.y, direction.largest_part())
  rough.share_error(direction.z, direction.largest_part())
  whole_is_a_unit(direction.largest_part())
}

proof fn whole_is_a_unit(whole: Int) {
  require whole > 0
  claim in_ticks(whole, whole) == ticks_per_unit and in_ticks(-whole, whole) == -ticks_per_unit
}

proof fn lines_are_right(direction: Direction, across: Int) {
  spec along = Vector.along(direction)
  spec ticks = ticks_of(direction)

  require 1 <= across <= max_across

  claim is_in_line(
    ticks.x + ticks.y,
    ticks.walk(),
    line_of(along.x + along.y, along.walk(), across),
    across,
  )
  claim is_in_line(
    ticks.x - ticks.y,
    ticks.walk(),
    line_of(along.x - along.y, along.walk(), across),
    across,
  )
  claim if along.z < 0.0 { ticks.z <= 0 } else { ticks.z >= 0 }

  largest = direction.largest_part()
  ticks_are_in_range(direction)
  sign_is_kept(direction.z)
  part_error(direction.x, largest)
  part_error(direction.y, largest)
  part_error(direction.z, largest)
  sum_error(along.x, along.y, ticks.x, ticks.y, F64(largest))
  walk_error(along, ticks.x, ticks.y, ticks.z, F64(largest))
  line_is_right(
    along.x + along.y,
    along.walk(),
    ticks.x + ticks.y,
    ticks.walk(),
    F64(largest),
    across,
  )
  line_is_right(
    along.x - along.y,
    along.walk(),
    ticks.x - ticks.y,
    ticks.walk(),
    F64(largest),
    across,
  )
}

proof fn sign_is_kept(part: Component) { claim (F32(part) < 0.0) == (part < 0) }

// Divided by the largest part, the number is so many ticks, to within so many roundings.
spec fn is_share(number: F32, ticks: Span, largest: F64, roundings: F64) -> Bool {
  0.9 <= largest <= 1e19
    and -4e19 <= number <= 4e19
    and is_near(F64(number) / largest, units(ticks), roundings * rounding)
}

proof fn part_error(part: Component, largest: Component) {
  require largest > 0, -largest <= part <= largest
  claim in_ticks(part, largest).abs() <= ticks_per_unit
  claim is_share(F32(part), in_ticks(part, largest), F64(largest), 1.2)

  rough.share_error(part, largest)
  exact = F64(part) / F64(largest)
  prove exact.abs() <= 1.001
  prove (F64(F32(part)) / F64(largest) - exact).abs() <= 1.01 * rounding
  prove (F64(in_ticks(part, largest)) - exact * F64(ticks_per_unit)).abs() <= 2.0
}

proof fn sum_error(a: F32, b: F32, x: Span, y: Span, largest: F64) {
  require x.abs() <= ticks_per_unit,
    y.abs() <= ticks_per_unit,
    -1e19 <= a <= 1e19,
    -1e19 <= b <= 1e19
  require is_share(a, x, largest, 1.2), is_share(b, y, largest, 1.2)
  claim is_share(a + b, x + y, largest, 4.6) and is_share(a - b, x - y, largest, 4.6)

  adding_error(a, b, largest)
  add_shares(F64(a) / largest, F64(b) / largest, F64(a + b) / largest, F64(a - b) / largest, x, y)
}

proof fn adding_error(a: F32, b: F32, largest: F64) {
  require 0.9 <= largest <= 1e19, -1e19 <= a <= 1e19, -1e19 <= b <= 1e19
  require is_within(F64(a) / largest, 1.001), is_within(F64(b) / largest, 1.001)
  claim is_near(F64(a + b) / largest, F64(a) / largest + F64(b) / largest, 2.1 * rounding)
  claim is_near(F64(a - b) / largest, F64(a) / largest - F64(b) / largest, 2.1 * rounding)

  large_sum_error(a, b, largest)
}

proof fn large_sum_error(a: F32, b: F32, largest: F64) {
  require rough.is_large_scale(largest),
    is_within(F64(a), 1.002 * largest),
    is_within(F64(b), 1.002 * largest)
  claim is_near(F64(a + b), F64(a) + F64(b), 2.05 * rounding * largest) by { cases a + b >= 0.0 }
  claim is_near(F64(a - b), F64(a) + -F64(b), 2.05 * rounding * largest) by { cases a - b >= 0.0 }
}

proof fn add_shares(a: F64, b: F64, sum: F64, difference: F64, x: Span, y: Span) {
  require x.abs() <= ticks_per_unit,
    y.abs() <= ticks_per_unit,
    is_within(a, 1.001),
    is_within(b, 1.001)
  require is_near(a, units(x), 1.2 * rounding), is_near(b, units(y), 1.2 * rounding)
  require is_near(sum, a + b, 2.1 * rounding), is_near(difference, a - b, 2.1 * rounding)
  claim is_near(sum, units(x + y), 4.6 * rounding)
    and is_near(difference, units(x - y), 4.6 * rounding)
}

proof fn walk_error(along: Vector, x: Span, y: Span, z: Span, largest: F64) {
  require x.abs() <= ticks_per_unit,
    y.abs() <= ticks_per_unit,
    z.abs() <= ticks_per_unit,
    along.is_within(1e19)
  require is_share(along.x, x, largest, 1.2),
    is_share(along.y, y, largest, 1.2),
    is_share(along.z, z, largest, 1.2)
  claim is_share(along.walk(), x.abs() + y.abs() + z.abs(), largest, 10.0)

  // The walk's error comes from those of its three parts.
  size_error(along.x, x, largest)
  size_error(along.y, y, largest)
  size_error(along.z, z, largest)
  add_sizes(along.x.abs(), along.y.abs(), along.z.abs(), x.abs(), y.abs(), z.abs(), largest)
}

proof fn size_error(part: F32, ticks: Span, largest: F64) {
  require is_share(part, ticks, largest, 1.2)
  claim is_share(part.abs(), ticks.abs(), largest, 1.3)

  cases part >= 0.0, ticks >= 0
}

proof fn add_sizes(a: F32, b: F32, c: F32, x: Span, y: Span, z: Span, largest: F64) {
  require 0 <= x <= ticks_per_unit, 0 <= y <= ticks_per_unit, 0 <= z <= ticks_per_unit
  require 0.0 <= a <= 1e19, 0.0 <= b <= 1e19, 0.0 <= c <= 1e19
  require is_share(a, x, largest, 1.3), is_share(b, y, largest, 1.3), is_share(c, z, largest, 1.3)
  claim is_share(a + b + c, x + y + z, largest, 10.0)

  prove F64(a) / largest <= 1.001 and F64(b) / largest <= 1.001 and F64(c) / largest <= 1.001
  prove is_near(
    F64(a + b + c) / largest,
    F64(a) / largest + F64(b) / largest + F64(c) / largest,
    6.05 * rounding,
  )
}

proof fn line_is_right(part: F32, walk: F32, ticks: Span, length: Span, largest: F64, across: Int) {
  require 1 <= across <= max_across,
    ticks_per_unit <= length <= 3 * ticks_per_unit,
    -length <= ticks <= length
  require is_share(part, ticks, largest, 4.6), is_share(walk, length, largest, 10.0)
  claim is_in_line(ticks, length, line_of(part, walk, across), across)

  ratio_error(part, walk, ticks, length, largest)
  place_error(part, walk, across)
  (place, exact) = (place_on_line(part, walk, across), F64(ticks) / F64(length))
  line = line_of(part, walk, across)
  clamp_error(place, F64(part) / F64(walk), exact, across, line)
  line_in_whole_numbers(ticks, length, line, across)
}

proof fn ratio_error(part: F32, walk: F32, ticks: Span, length: Span, largest: F64) {
  require ticks_per_unit <= length <= 3 * ticks_per_unit, -length <= ticks <= length
  require is_share(part, ticks, largest, 4.6), is_share(walk, length, largest, 10.0)
  claim 0.5 <= walk and is_within(F64(ticks) / F64(length), 1.0 + 0.01 * rounding)
  claim is_near(F64(part) / F64(walk), F64(ticks) / F64(length), 15.0 * rounding)

  (top, bottom) = (F64(part) / largest, F64(walk) / largest)
  prove 0.99 <= bottom <= 3.01 and is_within(top, 3.01)
  prove 0.5 <= walk
  divide_both(top, bottom, ticks, length)
  cancel(F64(part), F64(walk), largest)
}

proof fn divide_both(top: F64, bottom: F64, ticks: Span, length: Span) {
  require ticks_per_unit <= length <= 3 * ticks_per_unit,
    -length <= ticks <= length,
    0.99 <= bottom <= 3.01,
    is_within(top, 3.01)
  require is_near(top, units(ticks), 4.6 * rounding),
    is_near(bottom, units(length), 10.0 * rounding)
  claim is_within(F64(ticks) / F64(length), 1.0 + 0.01 * rounding)
  claim is_near(top / bottom, F64(ticks) / F64(length), 14.9 * rounding)
}

proof fn cancel(part: F64, walk: F64, largest: F64) {
  require 0.9 <= largest <= 1e19, 0.5 <= walk <= 4e19, -4e19 <= part <= 4e19
  require 0.99 <= walk / largest <= 3.01, is_within(part / largest, 3.01)
  claim is_near(part / walk, (part / largest) / (walk / largest), 0.01 * rounding)
}

proof fn place_error(part: F32, walk: F32, across: Int) {
  require 1 <= across <= max_across,
    0.5 <= walk <= 4e19,
    -4e19 <= part <= 4e19,
    is_within(F64(part) / F64(walk), 1.001)
  claim -1e6 <= place_on_line(part, walk, across) <= 1e6
  claim is_near(
    2.0 * F64(place_on_line(part, walk, across)) / F64(across),
    F64(part) / F64(walk) + 1.0,
    8.0 * rounding,
  )

  half = 0.5 * F32(across)
  prove is_near(2.0 * F64(half) / F64(across), 1.0, 2.01 * rounding)
  half_error(part, walk, half)
}

proof fn half_error(part: F32, walk: F32, half: F32) {
  spec place = part.mul_add(half / walk, half)

  require 0.4 <= half <= 4e4,
    0.5 <= walk <= 4e19,
    -4e19 <= part <= 4e19,
    is_within(F64(part) / F64(walk), 1.001)

  claim is_near(F64(place), (F64(part) / F64(walk) + 1.0) * F64(half), 3.1 * rounding * F64(half))

  prove is_near(
    F64(part) * F64(half / walk),
    F64(part) / F64(walk) * F64(half),
    1.02 * rounding * F64(half),
  ) by {
    cases part >= 0.0
  }

  mul_add_error(part, half / walk, half, F64(part) / F64(walk))
}

proof fn mul_add_error(part: F32, scale: F32, half: F32, ratio: F64) {
  require 0.4 <= half <= 4e4, 0.0 <= scale <= 1e5, -4e19 <= part <= 4e19, is_within(ratio, 1.001)
  require is_near(F64(part) * F64(scale), ratio * F64(half), 1.02 * rounding * F64(half))
  claim is_near(
    F64(part.mul_add(scale, half)),
    (ratio + 1.0) * F64(half),
    3.1 * rounding * F64(half),
  )

  cases part >= 0.0, part.mul_add(scale, half) >= 0.0
}

proof fn clamp_error(place: F32, ratio: F64, exact: F64, across: Int, line: Int) {
  require 1 <= across <= max_across,
    -1e6 <= place <= 1e6,
    line == place.to_int_clamped(0, across - 1)
  require is_within(exact, 1.0 + 0.01 * rounding), is_near(ratio, exact, 15.0 * rounding)
  require is_near(2.0 * F64(place) / F64(across), ratio + 1.0, 8.0 * rounding)
  claim F64(2 * line - across) / F64(across) <= exact + 24.0 * rounding
  claim exact <= F64(2 * line + 2 - across) / F64(across) + 24.0 * rounding

  prove line == 0 or F64(line) <= F64(place) + 1e-10
  prove line == across - 1 or F64(place) <= F64(line) + 1.0 + 1e-10

  upper_border(F64(place), ratio, exact, across, line)
}

proof fn upper_border(place: F64, ratio: F64, exact: F64, across: Span, line: Span) {
  require 0 <= line < across <= max_across,
    -1e6 <= place <= 1e6,
    line == across - 1 or place <= F64(line) + 1.0 + 1e-10
  require is_within(exact, 1.0 + 0.01 * rounding), is_near(ratio, exact, 15.0 * rounding)
  require is_near(2.0 * place / F64(across), ratio + 1.0, 8.0 * rounding)
  claim exact <= F64(2 * line + 2 - across) / F64(across) + 24.0 * rounding

  if line == across - 1 {
    prove F64(2 * line + 2 - across) / F64(across) >= 1.0 - 0.01 * rounding
  } else {
    prove 2.0 * place / F64(across)
      <= F64(2 * line + 2 - across) / F64(across) + 1.0 + 0.1 * rounding
  }
}

proof fn line_in_whole_numbers(ticks: Span, length: Span, line: Int, across: Int) {
  require 0 <= line < across <= max_across,
    ticks_per_unit <= length <= 3 * ticks_per_unit,
    -length <= ticks <= length
  require F64(2 * line - across) / F64(across) <= F64(ticks) / F64(length) + 24.0 * rounding
  require F64(ticks) / F64(length) <= F64(2 * line + 2 - across) / F64(across) + 24.0 * rounding
  claim is_in_line(ticks, length, line, across)

  cross_multiply(2 * line - across, across, ticks, length, tolerance(length))
  cross_multiply(across - 2 * line - 2, across, -ticks, length, tolerance(length))
}

proof fn cross_multiply(border: Span, across: Span, ticks: Span, length: Span, slack: Span) {
  require 1 <= across <= max_across,
    -across <= border <= across,
    ticks_per_unit <= length <= 3 * ticks_per_unit,
    -length <= ticks <= length
  require F64(border) / F64(across) <= F64(ticks) / F64(length) + 24.1 * rounding,
    slack == tolerance(length)
  claim border * length - across * slack <= across * ticks

  (low, high) = (border * length, across * (ticks + slack))
  prove F64(low) + 1.0 <= F64(high)
}

// Second, that a rounded lead is a real one.

spec fn height_along(edge: Vector, corner: Entry) -> F32 { edge.dot(corner.way().rounded()) }

spec fn lead_over(other: Entry, corner: Entry, edges: [Vector; 4]) -> F32 {
  least_of(
    height_along(edges[0], other) - height_along(edges[0], corner),
    height_along(edges[1], other) - height_along(edges[1], corner),
    height_along(edges[2], other) - height_along(edges[2], corner),
    height_along(edges[3], other) - height_along(edges[3], corner),
  )
}

spec fn is_lead(lead: F32, corner: Entry, corners: [Entry], edges: [Vector; 4]) -> Bool {
  opaque

  lead == 0.0
    or (lead > 0.0 and any other in corners { identical(lead, lead_over(other, corner, edges)) })
}

// Some other corner is higher along every direction that a search may bring to the zone.
spec fn is_beaten(corner: Entry, corners: [Entry], zone: Zone) -> Bool {
  opaque

  any other in corners {
    every direction: Direction {
      if zone.has(direction) {
        other.way().height(direction) > corner.way().height(direction)
      }
    }
  }
}

proof fn lead_is_enough(lead: F32, corner: Entry, corners: [Entry], zone: Zone, frame: Frame) {
  require zone.is_on_the_map(), zone.across % 2 == 0, is_lead(lead, corner, corners, zone.edges())
  require corner.way().walk() <= frame.reach,
    every other in corners { other.way().walk() <= frame.reach }
  claim lead <= margin_of(frame) or is_beaten(corner, corners, zone)

  prove margin_of(frame) > 0.0
  prove every other in corners {
    every direction: Direction {
      if zone.has(direction) and lead_over(other, corner, zone.edges()) > margin_of(frame) {
        other.way().height(direction) > corner.way().height(direction)
      }
    }
  } by {
    leader_is_higher(other, corner, zone, frame, direction)
  }
}

// The exact height of a way along one of the square's lattice directions. Its length is 2 * across.
spec fn lattice_height(sum: Int, difference: Int, across: Int, way: Ticks) -> Int {
  (sum + difference) * way.x
    + (sum - difference) * way.y
    + 2 * (across - max(sum.abs(), difference.abs())) * way.z
}

// The way from one corner to another, turned over if the zone points down.
spec fn Zone.gap(self, high: Way, low: Way) -> Ticks {
  Ticks {
    x: high.x - low.x,
    y: high.y - low.y,
    z: if @is_down() { low.z - high.z } else { high.z - low.z },
  }
}

spec fn Zone.leads_at(self, down: Int, right: Int, gap: Ticks, reach: Int) -> Bool {
  (sum, difference) = (2 * (@line() + down) - @across, 2 * (@column + right) - @across)
  ticks_per_unit * lattice_height(sum, difference, @across, gap) >= 3000 * @across * reach
}

proof fn leader_is_higher(
  other: Entry,
  corner: Entry,
  zone: Zone,
  frame: Frame,
  direction: Direction,
) {
  require zone.is_on_the_map(), zone.across % 2 == 0, zone.has(direction)
  require other.way().walk() <= frame.reach, corner.way().walk() <= frame.reach
  require lead_over(other, corner, zone.edges()) > margin_of(frame)
  claim other.way().height(direction) > corner.way().height(direction)

  (high, low) = (other.way(), corner.way())
  edge_error(zone, 0, 0, high, low, frame)
  edge_error(zone, 0, 1, high, low, frame)
  edge_error(zone, 1, 0, high, low, frame)
  edge_error(zone, 1, 1, high, low, frame)
  ticks_are_in_range(direction)
  lead_spreads(zone, ticks_of(direction), zone.gap(high, low), frame.reach)
  ticks_decide(direction, high, low, frame.reach)
}

proof fn ticks_decide(direction: Direction, high: Way, low: Way, reach: Reach) {
  spec ticks = ticks_of(direction)

  require high.walk() <= reach, low.walk() <= reach
  require ticks.x * (high.x - low.x) + ticks.y * (high.y - low.y) + ticks.z * (high.z - low.z)
    > 2 * reach

  claim high.height(direction) > low.height(direction)

  rough.ticks_error(direction, high)
  rough.ticks_error(direction, low)
  prove (high.ticks(direction) - high.walk()) * direction.largest_part()
    > (low.ticks(direction) + low.walk()) * direction.largest_part()
}

proof fn edge_error(zone: Zone, down: Int, right: Int, high: Way, low: Way, frame: Frame) {
  require zone.is_on_the_map(),
    0 <= down <= 1,
    0 <= right <= 1,
    high.walk() <= frame.reach,
    low.walk() <= frame.reach

  spec edge = zone.edge(down, right)
  spec lead = edge.dot(high.rounded()) - edge.dot(low.rounded())
  claim lead == lead
  claim if lead > margin_of(frame) { zone.leads_at(down, right, zone.gap(high, low), frame.reach) }

  (sum, difference) =
    (2 * (zone.line() + down) - zone.across, 2 * (zone.column + right) - zone.across)
  up = 2 * (zone.across - max(sum.abs(), difference.abs()))
  (x, y, z) = (sum + difference, sum - difference, if zone.is_down() { -up } else { up })
  lattice_error(x, y, z, zone.across, high, low, frame)
}

spec fn lattice_edge(x: Span, y: Span, z: Span, across: Span) -> Vector {
  Vector { x: scaled_down(x, across), y: scaled_down(y, across), z: scaled_down(z, across) }
}

spec fn lattice_ticks(x: Int, y: Int, z: Int, across: Int, way: Way) -> Int {
  in_ticks(x, 2 * across) * way.x
    + in_ticks(y, 2 * across) * way.y
    + in_ticks(z, 2 * across) * way.z
}

proof fn lattice_error(x: Span, y: Span, z: Span, across: Span, high: Way, low: Way, frame: Frame) {
  spec edge = lattice_edge(x, y, z, across)
  spec lead = edge.dot(high.rounded()) - edge.dot(low.rounded())

  require 1 <= across <= max_across,
    x.abs() <= 2 * across,
    y.abs() <= 2 * across,
    z.abs() <= 2 * across
  require high.walk() <= frame.reach, low.walk() <= frame.reach

  claim lead == lead
  claim if lead > margin_of(frame) {
    ticks_per_unit * (x * (high.x - low.x) + y * (high.y - low.y) + z * (high.z - low.z))
      >= 3000 * across * frame.reach
  }

  lattice_height_error(x, y, z, across, high, frame.reach)
  lattice_height_error(x, y, z, across, low, frame.reach)
  (up, down) = (lattice_ticks(x, y, z, across, high), lattice_ticks(x, y, z, across, low))
  add_up_lead(
    edge.dot(high.rounded()),
    edge.dot(low.rounded()),
    up,
    down,
    margin_of(frame),
    frame.reach,
    F64(frame.reach),
  )
  if lead > margin_of(frame) {
    prove (up - down) * (2 * across) >= 1502 * frame.reach * (2 * across)
    prove (high.walk() + low.walk()) * (2 * across) <= 2 * frame.reach * (2 * across)
  }
}

spec fn is_height(height: F32, ticks: Int, reach: Reach) -> Bool {
  -reach * ticks_per_unit <= ticks <= reach * ticks_per_unit
    and is_within(F64(height), 1.1 * F64(reach))
    and is_near(F64(height), units(ticks), 10.0 * rounding * F64(reach))
}

proof fn lattice_height_error(x: Span, y: Span, z: Span, across: Span, way: Way, reach: Reach) {
  spec ticks = lattice_ticks(x, y, z, across, way)

  require 1 <= across <= max_across,
    x.abs() <= 2 * across,
    y.abs() <= 2 * across,
    z.abs() <= 2 * across,
    way.walk() <= reach

  claim is_height(lattice_edge(x, y, z, across).dot(way.rounded()), ticks, reach)
  claim (ticks * (2 * across) - ticks_per_unit * (x * way.x + y * way.y + z * way.z)).abs()
    <= way.walk() * (2 * across)

  (edge, rounded) = (lattice_edge(x, y, z, across), way.rounded())
  rough.ticks_error_on_axis(x, 2 * across, way.x)
  rough.ticks_error_on_axis(y, 2 * across, way.y)
  rough.ticks_error_on_axis(z, 2 * across, way.z)
  lattice_error_on_axis(x, across, way.x)
  lattice_error_on_axis(y, across, way.y)
  lattice_error_on_axis(z, across, way.z)
  rough.rounding_error(way, reach)
  rough.height_error(edge, rounded, 1.01 * F64(reach))
  add_up_height(
    edge.dot(rounded),
    rough.product(edge.x, rounded.x),
    rough.product(edge.y, rounded.y),
    rough.product(edge.z, rounded.z),
    in_ticks(x, 2 * across) * way.x,
    in_ticks(y, 2 * across) * way.y,
    in_ticks(z, 2 * across) * way.z,
    way.x.abs(),
    way.y.abs(),
    way.z.abs(),
    reach,
    F64(reach),
  )
}

spec fn is_term(term: F64, ticks: Int, length: Int) -> Bool {
  0 <= length <= 4_000_000_000
    and -length * ticks_per_unit <= ticks <= length * ticks_per_unit
    and is_within(term, 1.01 * F64(length) + rough.tiny)
    and is_near(term, units(ticks), 6.0 * rounding * F64(length) + rough.tiny)
}

proof fn lattice_error_on_axis(part: Span, across: Span, length: Span) {
  require 1 <= across <= max_across, part.abs() <= 2 * across
  claim -1.001 <= scaled_down(part, across) <= 1.001
  claim is_term(
    rough.product(scaled_down(part, across), F32(length)),
    in_ticks(part, 2 * across) * length,
    length.abs(),
  )

  rough.share_error(part, 2 * across)
  exact = F64(part) / F64(2 * across)
  prove exact.abs() <= 1.001
  scaling_error(part, across)
  prove (F64(in_ticks(part, 2 * across)) - exact * F64(ticks_per_unit)).abs() <= 2.0
  term_error(scaled_down(part, across), in_ticks(part, 2 * across), length)
}

proof fn scaling_error(part: Span, across: Span) {
  require 1 <= across <= max_across, -2 * across <= part <= 2 * across
  claim is_near(F64(scaled_down(part, across)), F64(part) / F64(2 * across), 4.1 * rounding)

  cases part >= 0
}

proof fn term_error(slope: F32, ticks: Span, length: Span) {
  require slope.abs() <= 1.001, ticks.abs() <= ticks_per_unit
  require (F64(slope) * F64(ticks_per_unit) - F64(ticks)).abs() <= 70.0
  claim is_term(rough.product(slope, F32(length)), ticks * length, length.abs())

  rough.unseal(F64(slope) * F64(F32(length)))
}

proof fn add_up_height(
  height: F32,
  a: F64,
  b: F64,
  c: F64,
  x: Component,
  y: Component,
  z: Component,
  i: Span,
  j: Span,
  k: Span,
  reach: Reach,
  scale: F64,
) {
  require is_term(a, x, i),
    is_term(b, y, j),
    is_term(c, z, k),
    i + j + k <= reach,
    is_scale(scale),
    scale == F64(reach)
  require is_near(F64(height), a + b + c, 3.2 * rounding * (1.01 * F64(reach)))
  claim is_height(height, x + y + z, reach)
}

proof fn add_up_lead(
  high: F32,
  low: F32,
  up: Component,
  down: Component,
  margin: F32,
  reach: Reach,
  scale: F64,
) {
  require is_scale(scale),
    scale == F64(reach),
    is_height(high, up, reach),
    is_height(low, down, reach)
  require 127.0 * rounding * scale <= F64(margin) <= scale
  claim high - low == high - low
  claim if high - low > margin { up - down >= 1502 * reach }

  rough.subtraction_error(high, low, 2.3 * scale)
  if high - low > margin { prove F64(up - down) >= 1600.0 * scale }
}

// Third, that a lead along the four edges is one throughout the zone. This is all in whole numbers.

proof fn lead_spreads(zone: Zone, ticks: Ticks, gap: Ticks, reach: Int) {
  require zone.is_on_the_map(),
    zone.across % 2 == 0,
    zone.has_ticks(ticks),
    ticks.walk() >= ticks_per_unit
  require reach >= 1, gap.walk() <= 2 * reach
  require zone.leads_at(0, 0, gap, reach), zone.leads_at(0, 1, gap, reach)
  require zone.leads_at(1, 0, gap, reach), zone.leads_at(1, 1, gap, reach)
  claim ticks.x * gap.x + ticks.y * gap.y + ticks.z.abs() * gap.z > 2 * reach

  (n, walk) = (zone.across, ticks.walk())
  (a, b) = (2 * zone.line() - n, 2 * zone.column - n)
  (sum, difference) = (n * (ticks.x + ticks.y), n * (ticks.x - ticks.y))

  // This is the nearest direction that's really in the zone.
  (s, t) = (min(max(sum, a * walk), (a + 2) * walk), min(max(difference, b * walk), (b + 2) * walk))
  mix_leads(a, b, n, walk, s, t, gap, 3000 * n * reach)
  small_move(sum, difference, s, t, n * walk, n * tolerance(walk), gap)
  same_direction(ticks, n, gap)
  add_up_spread(
    ticks.x * gap.x + ticks.y * gap.y + ticks.z.abs() * gap.z,
    lattice_height(s, t, n * walk, gap),
    n,
    walk,
    gap.walk(),
    reach,
  )
}

proof fn same_direction(ticks: Ticks, n: Int, gap: Ticks) {
  require n >= 0
  claim lattice_height(n * (ticks.x + ticks.y), n * (ticks.x - ticks.y), n * ticks.walk(), gap)
    == 2 * n * (ticks.x * gap.x + ticks.y * gap.y + ticks.z.abs() * gap.z)

  prove max((n * (ticks.x + ticks.y)).abs(), (n * (ticks.x - ticks.y)).abs())
    == n * (ticks.x.abs() + ticks.y.abs())
}

proof fn add_up_spread(height: Int, nearest: Int, n: Int, walk: Int, length: Int, reach: Int) {
  require n >= 1, reach >= 1, walk >= ticks_per_unit, 0 <= length <= 2 * reach
  require ticks_per_unit * nearest >= walk * (3000 * n * reach)
  require 2 * n * height >= nearest - 2 * (n * tolerance(walk)) * length
  claim height > 2 * reach
}

proof fn small_move(sum: Int, difference: Int, s: Int, t: Int, across: Int, most: Int, gap: Ticks) {
  require (sum - s).abs() <= most, (difference - t).abs() <= most
  claim lattice_height(sum, difference, across, gap)
    >= lattice_height(s, t, across, gap) - 2 * most * gap.walk()

  product_is_above(sum + difference - s - t, 2 * most, gap.x)
  product_is_above(sum - difference - s + t, 2 * most, gap.y)
  product_is_above(2 * (max(s.abs(), t.abs()) - max(sum.abs(), difference.abs())), 2 * most, gap.z)
}

proof fn product_is_above(factor: Int, most: Int, length: Int) {
  require -most <= factor <= most
  claim factor * length >= -most * length.abs()
}

// No fold crosses the triangle of the zone that has the direction, so its height is a mix of three.
proof fn mix_leads(a: Int, b: Int, n: Int, walk: Int, s: Int, t: Int, gap: Ticks, least: Int) {
  require a % 2 == 0,
    b % 2 == 0,
    walk > 0,
    a * walk <= s <= (a + 2) * walk,
    b * walk <= t <= (b + 2) * walk
  require ticks_per_unit * lattice_height(a, b, n, gap) >= least,
    ticks_per_unit * lattice_height(a, b + 2, n, gap) >= least
  require ticks_per_unit * lattice_height(a + 2, b, n, gap) >= least,
    ticks_per_unit * lattice_height(a + 2, b + 2, n, gap) >= least
  claim ticks_per_unit * lattice_height(s, t, n * walk, gap) >= walk * least

  // Turning the square over puts the zone where both numbers are positive.
  (p, q) = (if a >= 0 { a } else { -a - 2 }, if b >= 0 { b } else { -b - 2 })
  (along, across) = (gap.x + gap.y, gap.x - gap.y)
  (i, j) = (if a >= 0 { along } else { -along }, if b >= 0 { across } else { -across })
  prove if a >= 0 { s >= 0 } else { s <= 0 }
  prove if b >= 0 { t >= 0 } else { t <= 0 }
  prove every x in [p, p + 2] {
    every y in [q, q + 2] { ticks_per_unit * folded(x, y, n, i, j, gap.z) >= least }
  }

  if s.abs() - p * walk >= t.abs() - q * walk {
    mix_triangle(p, q, n, walk, s.abs(), t.abs(), i, j, gap.z, least)
  } else {
    mix_triangle(q, p, n, walk, t.abs(), s.abs(), j, i, gap.z, least)
  }
}

spec fn folded(s: Int, t: Int, across: Int, i: Int, j: Int, k: Int) -> Int {
  s * i + t * j + 2 * (across - max(s, t)) * k
}

proof fn mix_triangle(
  p: Int,
  q: Int,
  n: Int,
  walk: Int,
  s: Int,
  t: Int,
  i: Int,
  j: Int,
  k: Int,
  least: Int,
) {
  require p % 2 == 0, q % 2 == 0, 0 <= t - q * walk <= s - p * walk <= 2 * walk
  require ticks_per_unit * folded(p, q, n, i, j, k) >= least,
    ticks_per_unit * folded(p + 2, q, n, i, j, k) >= least
  require ticks_per_unit * folded(p + 2, q + 2, n, i, j, k) >= least
  claim ticks_per_unit * folded(s, t, n * walk, i, j, k) >= walk * least

  (u, v) = (s - p * walk, t - q * walk)
  (first, second, third) =
    (folded(p, q, n, i, j, k), folded(p + 2, q, n, i, j, k), folded(p + 2, q + 2, n, i, j, k))
  prove if p >= q { s >= t } else { s <= t }
  prove 2 * folded(s, t, n * walk, i, j, k) == (2 * walk - u) * first + (u - v) * second + v * third
}
