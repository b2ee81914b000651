// Where in the levels a search starts.
//
// Similar directions take much the same way through the coarse levels. So a large shape divides the
// directions into zones, and goes down the levels for a whole zone in advance, for as long as the
// corners that may be extreme there fit in one row. A small shape starts from its simplest level.

part proofs/zones

import masks { bitmask_x32 }
import ../geometry/rough {
  Frame, Reach, Span, Vector, Way, greater, in_ticks, is_near, is_scale, is_within, lanes, lesser,
  rounding, tick, ticks_per_unit, units,
}
import ../geometry/space { Component, Direction, Point }
import ./lists { Entry, EntryRow, Lists, end_of_list }

// A shape has at least this many corners for each zone.
const corners_per_zone = 4

// With fewer zones across than this, they'd save less time than they take to make.
const min_across = 8

// No list of corners is long enough to need this many.
const max_across = 1 << 16

// The link of a lane that only repeats a row's first corner.
pub const spare: i32 = -2

const max_survivors = 2 * lanes

// The directions that point up are a square of zones, and so are those that point down. `across` is
// 0 if there's only one zone.
pub type Zones { across: Size, starts: List<EntryRow> } where across <= max_across

pub spec fn Zones.end_among(self, points: [Point], frame: Frame) -> Bool {
  every row in @starts { row.ends_among(points, frame.center) }
}

pub spec fn Zones.are_within(self, frame: Frame) -> Bool {
  every row in @starts { is_start(row, frame) }
}

pub spec fn is_start(row: EntryRow, frame: Frame) -> Bool {
  row.links[0] != spare and every k in 0..lanes {
    row.at(k).way().walk() <= frame.reach
      and (row.links[k] != spare or row.at(k).way() == row.at(0).way())
  }
}

// Each of the row's corners is measured from the shape's center, and links to where its list goes
// on. The first of the highest is the extreme corner of some level.
pub inline fn Zones.start_for(self, direction: Direction) -> read EntryRow {
  @starts[@zone_of(direction)]
}

// Scaled to a length of 1 along the axes, a direction has an x + y and an x - y between -1 and 1.
inline fn Zones.zone_of(self, direction: Direction) -> Size {
  if @across == 0 { return 0 }
  zone = Zone.of(direction, @across)
  zone.row * @across + zone.column
}

// The rows of the square of downward directions come after those of the upward ones.
data Zone { row: Int, column: Int, across: Int }

inline fn Zone.of(direction: Direction, across: Int) -> Zone {
  require 1 <= across <= max_across
  claim result.across == across and result.is_on_the_map() and result.has(direction)

  along = Vector.along(direction)
  row = line_of(along.x + along.y, along.walk(), across)
  column = line_of(along.x - along.y, along.walk(), across)
  proof lines_are_right(direction, across)
  Zone { row: Int(along.z < 0.0) * across + row, column, across }
}

// The square's far edges belong to its last zones.
inline fn line_of(part: F32, walk: F32, across: Int) -> Int {
  require 1 <= across <= max_across

  place_on_line(part, walk, across).to_int_clamped(0, across - 1)
}

inline fn place_on_line(part: F32, walk: F32, across: Int) -> F32 {
  half = 0.5 * F32(across)
  part.mul_add(half / walk, half)
}

inline fn Zone.quarter(self, at: Int) -> Zone {
  Zone { row: 2 * @row + at / 2, column: 2 * @column + at % 2, across: 2 * @across }
}

// Each direction of a zone is a mix of these four. That takes an even number of zones across, so
// that the folds where x or y is 0 only run along zones' diagonals.
inline fn Zone.edges(self) -> [Vector; 4] {
  require @is_on_the_map()

  [@edge(0, 0), @edge(0, 1), @edge(1, 0), @edge(1, 1)]
}

inline fn Zone.is_on_the_map(self) -> Bool {
  1 <= @across <= max_across and 0 <= @row < 2 * @across and 0 <= @column < @across
}

inline fn Zone.edge(self, down: Int, right: Int) -> Vector {
  require @is_on_the_map(), 0 <= down <= 1, 0 <= right <= 1

  is_down = @row >= @across
  row = if is_down { @row - @across } else { @row }
  (sum, difference) = (2 * (row + down) - @across, 2 * (@column + right) - @across)
  up = 2 * (@across - max(sum.abs(), difference.abs()))
  Vector {
    x: scaled_down(sum + difference, @across),
    y: scaled_down(sum - difference, @across),
    z: scaled_down(if is_down { -up } else { up }, @across),
  }
}

inline fn scaled_down(part: Int, across: Int) -> F32 { F32(part) * (0.5 / F32(across)) }

// The corners of one level that may be extreme in a zone, coarsest first.
type Survivors { corners: [Entry; max_survivors], count: Size = 0, level: Int, frame: Frame }
  claim every corner in @corners { corner.way().walk() <= @frame.reach }

pub fn Zones.of(lists: Lists, corner_count: Int, frame: Frame) -> Zones {
  claim result.are_within(frame)
  claim every points: List<Point> {
    if lists.end_among(points) { result.end_among(points, frame) }
  }

  blank = Entry { x: 0, y: 0, z: 0, link: 0 }
  var top = Survivors { corners: [blank; max_survivors], level: lists.level_ends.size - 1, frame }
  center = frame.center
  for corner in lists.top { top.add(corner.measured_from(center)) }

  most_across = (corner_count / corners_per_zone / 2).isqrt()
  if most_across < min_across { return Zones { across: 0, starts: [top.row(lists)] } }

  // Zones are made by quartering larger ones, starting from 4 or 6 across.
  splits = most_across.bit_width() - 3
  first = (most_across >> splits).round_down(2)
  across = first << splits
  var zones = Zones { across, starts: List.filled(2 * across * across, EntryRow {}) }
  for row in 0..2 * first {
    for column in 0..first { zones.fill(Zone { row, column, across: first }, top, lists) }
  }

  zones
}

// allow(deep-input): each call halves the zone.
simd fn Zones.fill(edit self, zone: Zone, inherited: Survivors, lists: Lists) {
  require zone.is_on_the_map(), zone.across % 2 == 0
  decreases @across - zone.across
  spec frame = inherited.frame
  claim if (old self).are_within(frame) { @are_within(frame) }
  claim every points: List<Point> {
    if lists.end_among(points) and (old self).end_among(points, frame) { @end_among(points, frame) }
  }

  edges = zone.edges()
  var kept = copy inherited
  kept.drop_beaten(zone, edges)
  while kept.level > 0 {
    var finer = copy kept
    if not finer.refine(lists) { break }
    if finer.count > kept.count { finer.drop_beaten(zone, edges) }
    if finer.count > lanes { break }
    kept = finer
  }

  if zone.across >= @across {
    @starts[zone.row * @across + zone.column] = kept.row(lists)
    return
  }

  for at in 0..4 { @fill(zone.quarter(at), kept, lists) }
}

inline fn Survivors.add(edit self, corner: Entry) {
  @corners[@count] = checked(corner, @frame)
  @count += 1
}

// A corner is found by adding up edges, and nothing proves that those are right. But the margins
// rest on its being within the reach, so that's checked.
inline fn checked(corner: Entry, frame: Frame) -> Entry {
  walk = Int(corner.x).abs() + Int(corner.y).abs() + Int(corner.z).abs()
  if walk > frame.reach { panic("the reach covers every corner") }
  corner
}

// Goes down one level, and adds the neighbors that the corners gain there. Returns false if there
// are too many of those.
inline fn Survivors.refine(edit self, lists: Lists) -> Bool {
  @level -= 1
  level_end = lists.level_ends[@level]
  var added = [end_of_list; max_survivors]
  for at in 0..@count {
    Entry { x, y, z, link: start } = copy @corners[at]
    var link = start
    loop {
      edge = lists.entry(link)
      if edge.is_hub() { return false }
      if not (0 <= edge.link < level_end) { break }
      link += 1
      if bitmask_x32(k => added[k] == edge.link) != 0 { continue }
      if @count == max_survivors { return false }
      added[@count] = edge.link
      @add(Entry { x: x + edge.x, y: y + edge.y, z: z + edge.z, link: edge.link })
    }

    @corners[at].link = link
  }

  true
}

// Drops each corner that some other is higher than throughout a zone.
inline fn Survivors.drop_beaten(edit self, zone: Zone, edges: [Vector; 4]) {
  spec given = (old @corners)[..old @count]

  require @count <= max_survivors
  proved require zone.is_on_the_map() and zone.across % 2 == 0 and identical(edges, zone.edges())
  claim @frame == old @frame and @count <= max_survivors

  // Rounding never drops a corner that's the highest along any of the zone's directions.
  claim every corner in given {
    @corners[..@count].has(corner) or is_beaten(corner, given, zone)
  }

  leads = leads_over(@corners, @count, edges)
  margin = margin_of(@frame)
  prove every at in 0..@count { leads[at] <= margin or is_beaten(given[at], given, zone) } by {
    lead_is_enough(leads[at], given[at], given, zone, @frame)
  }

  var count = 0
  for at in 0..@count {
    invariant count <= at and every k in at..max_survivors { @corners[k] == (old @corners)[k] }

    @corners[count] = @corners[at]
    count += Int(leads[at] <= margin)
  }

  @count = count
}

inline fn margin_of(frame: Frame) -> F32 { frame.margin(128.0) }

type Heights = [F32; max_survivors]

// For each corner, the most that some other leads it by, along all four edges.
inline fn leads_over(corners: [Entry; max_survivors], count: Size, edges: [Vector; 4]) -> Heights {
  require count <= max_survivors
  claim every k in 0..count { is_lead(result[k], corners[k], corners[..count], edges) }

  var xs = [F32(0); max_survivors], ys = [F32(0); max_survivors], zs = [F32(0); max_survivors]
  for at, corner in corners[..count] {
    (xs[at], ys[at], zs[at]) = (F32(corner.x), F32(corner.y), F32(corner.z))
  }

  (a, b) = (heights_along(edges[0], xs, ys, zs), heights_along(edges[1], xs, ys, zs))
  (c, d) = (heights_along(edges[2], xs, ys, zs), heights_along(edges[3], xs, ys, zs))
  var leads = [F32(0); max_survivors]
  for other in 0..count {
    for k in 0..max_survivors {
      lead = least_of(a[other] - a[k], b[other] - b[k], c[other] - c[k], d[other] - d[k])
      prove k >= count or identical(lead, lead_over(corners[other], corners[k], edges))
      leads[k] = greater(lead, leads[k])
    }
  }

  leads
}

inline fn least_of(a: F32, b: F32, c: F32, d: F32) -> F32 { lesser(lesser(a, b), lesser(c, d)) }

inline fn heights_along(edge: Vector, xs: Heights, ys: Heights, zs: Heights) -> Heights {
  claim every k in 0..max_survivors {
    identical(result[k], edge.dot(Vector { x: xs[k], y: ys[k], z: zs[k] }))
  }

  var heights = [F32(0); max_survivors]
  for k in 0..max_survivors {
    heights[k] = edge.dot(Vector { x: xs[k], y: ys[k], z: zs[k] })
  }

  heights
}

// A corner whose list has run out is marked, which saves a search from reading the list.
inline fn Survivors.row(self, lists: Lists) -> EntryRow {
  require @count > 0
  claim is_start(result, @frame)
  claim every points: List<Point> {
    if lists.end_among(points) { result.ends_among(points, @frame.center) }
  }

  var row = EntryRow {}
  for lane, corner in @corners[..@count] {
    next = lists.entry(corner.link)
    is_over = next.link == end_of_list
    row.set(lane, if is_over { checked(next.measured_from(@frame.center), @frame) } else { corner })
  }

  for lane in @count..lanes { row.set(lane, Entry { ..row.at(0), link: spare }) }
  row
}
