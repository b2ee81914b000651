// Where in the levels a search starts.
//
// Similar directions take much the same way through the coarse levels. So a large shape divides the
// directions into zones, and goes down the levels for a whole zone in advance, for as long as the
// corners that may be extreme there fit in one row. A small shape starts from its simplest level.

import masks { bitmask_x32 }
import ../geometry/rough { Frame, Vector, greater, lanes, lesser }
import ../geometry/space { Direction, Point }
import ./lists { Entry, Lists, Row, end_of_list }

// A shape has at least this many corners for each zone.
const corners_per_zone = 4

// With fewer zones across than this, they'd save less time than they take to make.
const min_across = 8

// The link of a lane that only repeats a row's first corner.
pub const spare: i32 = -2

const max_contenders = 2 * lanes

// The directions that point up are a square of zones, and so are those that point down. `across` is
// 0 if there's only one zone.
pub type Zones { across: Size, starts: List<Row> }

pub spec fn Zones.end_among(self, points: [Point], frame: Frame) -> Bool {
  every row in @starts { row.ends_among(points, frame.center) }
}

pub spec fn Zones.are_within(self, frame: Frame) -> Bool {
  every row in @starts { is_start(row, frame) }
}

pub spec fn is_start(row: Row, frame: Frame) -> Bool {
  row.links[0] != spare and every k in 0..lanes {
    row.at(k).way().walk() <= frame.reach
      and (row.links[k] != spare or row.at(k).way() == row.at(0).way())
  }
}

// Each of the row's corners is measured from the shape's center, and links to where its list goes
// on. The first of the highest is the extreme corner of some level.
pub inline fn Zones.start_for(self, direction: Direction) -> read Row {
  @starts[@zone_of(Vector.along(direction))]
}

// Scaled to a length of 1 along the axes, a direction has an x + y and an x - y between -1 and 1.
inline fn Zones.zone_of(self, along: Vector) -> Size {
  if @across == 0 { return 0 }
  half = 0.5 * F32(@across)
  scale = half / along.walk()

  // The square's far edges belong to its last zones.
  row = (along.x + along.y).mul_add(scale, half).to_int_clamped(0, @across - 1)
  column = (along.x - along.y).mul_add(scale, half).to_int_clamped(0, @across - 1)
  (Int(along.z < 0.0) * @across + row) * @across + column
}

// The rows of the square of downward directions come after those of the upward ones.
data Zone { row: Int, column: Int, across: Int }

// Each direction of a zone is a mix of these four. That takes an even number of zones across, so
// that the folds where x or y is 0 only run along zones' diagonals.
inline fn Zone.edges(self) -> [Vector; 4] {
  is_down = @row >= @across
  row = if is_down { @row - @across } else { @row }
  var edges = [Vector { x: 0.0, y: 0.0, z: 0.0 }; 4]
  for at, edit edge in edges {
    (sum, difference) = (2 * (row + at / 2) - @across, 2 * (@column + at % 2) - @across)
    up = 2 * (@across - max(sum.abs(), difference.abs()))
    (x, y, z) = (F32(sum + difference), F32(sum - difference), F32(if is_down { -up } else { up }))
    edge = Vector { x, y, z }.times(0.5 / F32(@across))
  }

  edges
}

// The corners of one level that may be extreme in a zone, coarsest first.
type Contenders { corners: [Entry; max_contenders], count: Size = 0, level: Int, frame: Frame }
  claim every corner in @corners { corner.way().walk() <= @frame.reach }

pub fn Zones.of(lists: Lists, corner_count: Int, frame: Frame) -> Zones {
  claim result.are_within(frame)
  claim every points: List<Point> {
    if lists.end_among(points) { result.end_among(points, frame) }
  }

  blank = Entry { x: 0, y: 0, z: 0, link: 0 }
  var top = Contenders { corners: [blank; max_contenders], level: lists.level_ends.size - 1, frame }
  center = frame.center
  for corner in lists.top { top.add(corner.measured_from(center)) }

  most_across = (corner_count / corners_per_zone / 2).isqrt()
  if most_across < min_across { return Zones { across: 0, starts: [top.row(lists)] } }

  // Zones are made by quartering larger ones, starting from 4 or 6 across.
  splits = most_across.bit_width() - 3
  first = (most_across >> splits).round_down(2)
  across = first << splits
  var zones = Zones { across, starts: List.filled(2 * across * across, Row {}) }
  for row in 0..2 * first {
    for column in 0..first { zones.fill(Zone { row, column, across: first }, top, lists) }
  }

  zones
}

// allow(deep-input): each call halves the zone.
simd fn Zones.fill(edit self, zone: Zone, inherited: Contenders, lists: Lists) {
  require zone.across > 0
  decreases @across - zone.across
  spec frame = inherited.frame
  claim if (old self).are_within(frame) { @are_within(frame) }
  claim every points: List<Point> {
    if lists.end_among(points) and (old self).end_among(points, frame) { @end_among(points, frame) }
  }

  edges = zone.edges()
  var kept = copy inherited
  kept.drop_beaten(edges)
  while kept.level > 0 {
    var finer = copy kept
    if not finer.refine(lists) { break }
    if finer.count > kept.count { finer.drop_beaten(edges) }
    if finer.count > lanes { break }
    kept = finer
  }

  if zone.across >= @across {
    @starts[zone.row * @across + zone.column] = kept.row(lists)
    return
  }

  for quarter in 0..4 {
    (row, column) = (2 * zone.row + quarter / 2, 2 * zone.column + quarter % 2)
    @fill(Zone { row, column, across: 2 * zone.across }, kept, lists)
  }
}

inline fn Contenders.add(edit self, corner: Entry) {
  @corners[@count] = checked(corner, @frame)
  @count += 1
}

// A corner is found by adding up edges, and nothing proves that those are right. But the margins
// rest on its being within the reach, so that's checked.
inline fn checked(corner: Entry, frame: Frame) -> Entry {
  walk = Int(corner.x).abs() + Int(corner.y).abs() + Int(corner.z).abs()
  if walk > frame.reach { panic("the reach covers every corner") }
  corner
}

// Goes down one level, and adds the neighbors that the corners gain there. Returns false if there
// are too many of those.
inline fn Contenders.refine(edit self, lists: Lists) -> Bool {
  @level -= 1
  level_end = lists.level_ends[@level]
  var added = [end_of_list; max_contenders]
  for at in 0..@count {
    Entry { x, y, z, link: start } = copy @corners[at]
    var link = start
    loop {
      edge = lists.entry(link)
      if edge.is_hub() { return false }
      if not (0 <= edge.link < level_end) { break }
      link += 1
      if bitmask_x32(k => added[k] == edge.link) != 0 { continue }
      if @count == max_contenders { return false }
      added[@count] = edge.link
      @add(Entry { x: x + edge.x, y: y + edge.y, z: z + edge.z, link: edge.link })
    }

    @corners[at].link = link
  }

  true
}

// Drops each corner that some other is higher than throughout a zone.
inline fn Contenders.drop_beaten(edit self, edges: [Vector; 4]) {
  var xs = [F32(0); max_contenders], ys = [F32(0); max_contenders], zs = [F32(0); max_contenders]
  for at, corner in @corners[..@count] {
    (xs[at], ys[at], zs[at]) = (F32(corner.x), F32(corner.y), F32(corner.z))
  }

  var heights = [[F32(0); max_contenders]; 4], leads = [F32(0); max_contenders]
  for edge in 0..4 {
    for k in 0..max_contenders {
      heights[edge][k] = edges[edge].dot(Vector { x: xs[k], y: ys[k], z: zs[k] })
    }
  }

  for other in 0..@count {
    (a, b, c, d) = (heights[0][other], heights[1][other], heights[2][other], heights[3][other])
    for k in 0..max_contenders {
      first_two = lesser(a - heights[0][k], b - heights[1][k])
      last_two = lesser(c - heights[2][k], d - heights[3][k])
      leads[k] = greater(leads[k], lesser(first_two, last_two))
    }
  }

  // A lead is off by at most 14 roundings of the reach. Rounding may also put a direction in a zone
  // that it's just outside of, which is worth fewer than 32 more.
  margin = @frame.margin(128.0)
  var count = 0
  for at in 0..@count {
    @corners[count] = @corners[at]
    count += Int(leads[at] <= margin)
  }

  @count = count
}

// A corner whose list has run out is marked, which saves a search from reading the list.
inline fn Contenders.row(self, lists: Lists) -> Row {
  require @count > 0
  claim is_start(result, @frame)
  claim every points: List<Point> {
    if lists.end_among(points) { result.ends_among(points, @frame.center) }
  }

  var row = Row {}
  for lane, corner in @corners[..@count] {
    next = lists.entry(corner.link)
    is_over = next.link == end_of_list
    row.set(lane, if is_over { checked(next.measured_from(@frame.center), @frame) } else { corner })
  }

  for lane in @count..lanes { row.set(lane, Entry { ..row.at(0), link: spare }) }
  row
}
