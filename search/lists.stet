// The levels of a shape, packed as a list for each corner.
//
// Suppose that a corner is extreme in one level. In the next finer level, either it still is, or
// just one of its neighbors is higher, and that one is extreme. Such a neighbor has to be one of
// those that the coarser level dropped. So each corner has one list, of its edges to its dropped
// neighbors from the coarsest level to the finest. A search reads a list until it meets an edge
// that rises, goes on with that neighbor's list, and stops when a list runs out. It never needs to
// know its level.

part proofs/lists

import masks { bitmask_x16, first_set_bit }
import ../geometry/rough {
  Vector, Way, fine, is_large_scale, is_near, is_within, lanes, rounding, weight,
}
import ../geometry/space { Direction, Point }
import ./fan { Fan }
import ./levels { Levels, Loss, Tip }

// An entry is an edge, and a link to where the neighbor's list starts. An entry with a negative
// link stands for a hub, or is the end of a list and holds that list's own corner.
pub data Entry { x: i32, y: i32, z: i32, link: i32 }

pub const end_of_list: i32 = -1
const first_hub: i32 = -2  // The other hubs count down from here.

const zero = Point { x: 0, y: 0, z: 0 }

// Sixteen entries, which are read at once.
pub data EntryRow {
  x: [i32; lanes] = [0; lanes],
  y: [i32; lanes] = [0; lanes],
  z: [i32; lanes] = [0; lanes],
  links: [i32; lanes] = [0; lanes],
}

pub inline fn EntryRow.at(self, lane: Int) -> Entry {
  require 0 <= lane < lanes

  Entry { x: @x[lane], y: @y[lane], z: @z[lane], link: @links[lane] }
}

pub inline fn EntryRow.set(edit self, lane: Int, entry: Entry) {
  (@x[lane], @y[lane], @z[lane], @links[lane]) = (entry.x, entry.y, entry.z, entry.link)
}

pub inline fn EntryRow.vector(self, lane: Int) -> Vector {
  require 0 <= lane < lanes

  Vector { x: F32(@x[lane]), y: F32(@y[lane]), z: F32(@z[lane]) }
}

// Each list that ends in this row ends at one of the points, measured from the origin.
pub spec fn EntryRow.ends_among(self, points: [Point], origin: Point) -> Bool {
  every lane in 0..lanes { @at(lane).ends_among(points, origin) }
}

pub spec fn Entry.ends_among(self, points: [Point], origin: Point) -> Bool {
  @link != end_of_list or any point in points {
    point.x == origin.x + @x and point.y == origin.y + @y and point.z == origin.z + @z
  }
}

pub inline fn Entry.measured_from(self, origin: Point) -> Entry {
  Entry { x: @x - origin.x, y: @y - origin.y, z: @z - origin.z, link: @link }
}

pub inline fn Entry.is_hub(self) -> Bool { @link <= first_hub }

pub inline fn Entry.height(self, direction: Direction) -> i128 {
  i128(direction.x) * @x + i128(direction.y) * @y + i128(direction.z) * @z
}

// Of the entries between a hub and `after`, the fan picks the only one that could rise.
pub data Hub { fan: Fan, after: Size }

// The lists of coarser corners come first, so a link is below `level_ends[i]` just if its corner is
// in level i.
pub type Lists {
  pub readonly rows: List<EntryRow>,
  hubs: List<Hub>,
  pub readonly level_ends: List<Int>,
  // The corners of the simplest level, each with a link to its list.
  pub readonly top: List<Entry>,
}

pub spec fn Lists.end_among(self, points: [Point]) -> Bool {
  every row in @rows { row.ends_among(points, zero) }
}

pub inline fn Lists.entry(self, at: Size) -> Entry { @rows[at / lanes].at(at % lanes) }

pub inline fn Lists.hub_of(self, entry: Entry) -> read Hub { @hubs[first_hub - entry.link] }

pub inline fn Lists.prefetch(self, link: i32) { @rows.prefetch(link / lanes) }

inline fn Lists.put(edit self, at: u32, entry: Entry) {
  claim every points: List<Point> {
    if (old self).end_among(points) and entry.ends_among(points, zero) { @end_among(points) }
  }

  @rows[at / lanes].set(at % lanes, entry)
}

// Searches from one place in a list, for which that list's corner has to be extreme so far.
pub inline fn Lists.descend(self, start: Size, direction: Direction) -> Point {
  // Rounding never changes the way that a search goes.
  claim same as Lists.descend_exactly
  claim every points: List<Point> {
    if @end_among(points) { points.has(result) }
  }

  along = Vector.along(direction)
  var at = start
  spec var steps = 0
  loop {
    invariant Lists.descend_exactly.after(steps).at == at

    row = @rows[at / lanes]
    (rises, floors) = row.rises(along)
    unread = u64.max_value() <<% (at % lanes)
    stops = unread & bitmask_x16(k => (rises[k] > floors[k]) | (row.links[k] < 0))
    lane = min(first_set_bit(stops), lanes)
    spec skipped = lane - at % lanes
    prove every k in 0..lanes { is_judged(row.at(k), direction, rises[k], floors[k]) } by {
      rise_error(row.at(k), direction)
    }

    prove every i in at..at + skipped { @entry(i).link >= 0 and @entry(i).height(direction) <= 0 }
    prove every i in steps..steps + skipped + 1 {
      Lists.descend_exactly.after(i).at == at + i - steps
    }

    spec steps += skipped
    at += lane - at % lanes
    prove Lists.descend_exactly.after(steps).at == at
    if stops == 0 { continue }

    Entry { x, y, z, link } = row.at(lane)
    if link == end_of_list { return Point { x, y, z } }
    is_sure = (bitmask_x16(k => rises[k] > -floors[k]) >> lane) & 1 == 1
    prove @entry(at) == row.at(lane)
    prove Lists.descend_exactly.reaches(steps + 1)
    prove Lists.descend_exactly.after(steps + 1).at == @step_exactly(at, direction)
    at = if is_sure and link >= 0 { link } else { @step_exactly(at, direction) }
    spec steps += 1
  }
}

// The same search, an entry at a time and with no rounding. Only the proof and the tests use it.
fn Lists.descend_exactly(self, start: Size, direction: Direction) -> Point {
  var at = start
  loop {
    Entry { x, y, z, link } = @entry(at)
    if link == end_of_list { return Point { x, y, z } }
    at = @step_exactly(at, direction)
  }
}

// Each edge's rounded rise, and a floor. An edge that really rises is above its floor, and one that
// is as far above 0 as its floor is below does rise.
inline fn EntryRow.rises(self, along: Vector) -> ([F32; lanes], [F32; lanes]) {
  claim every k in 0..lanes {
    identical(result.0[k], along.dot(@vector(k)))
      and identical(result.1[k], floor_of(along, @vector(k)))
  }

  var rises = [F32(0); lanes], floors = [F32(0); lanes]
  for k in 0..lanes {
    (rises[k], floors[k]) = (along.dot(@vector(k)), floor_of(along, @vector(k)))
  }

  (rises, floors)
}

inline fn floor_of(along: Vector, edge: Vector) -> F32 {
  along.abs().times(-8.0 * rounding).dot(edge.abs())
}

fn Lists.step_exactly(self, at: Size, direction: Direction) -> Size {
  var entry = @entry(at), after = at + 1
  if entry.is_hub() {
    hub = @hub_of(entry)
    (entry, after) = (@entry(at + 1 + hub.fan.candidate(direction)), hub.after)
  }

  if entry.height(direction) > 0 { entry.link } else { after }
}

// A corner, and where its list starts and how far back it's been filled.
data Listed { point: Point, start: u32 = 0, filled: u32 = 0 }

inline fn Listed.edge_to(self, neighbor: Listed) -> Entry {
  (from, to) = (@point, neighbor.point)
  Entry { x: to.x - from.x, y: to.y - from.y, z: to.z - from.z, link: i32(neighbor.start) }
}

inline fn entry_of(point: Point, link: i32) -> Entry {
  Entry { x: point.x, y: point.y, z: point.z, link }
}

pub fn Lists.pack(levels: Levels, points: [Point]) -> Lists {
  claim result.end_among(points)

  // No list takes more rows than it has to.
  var corners = points.map(point => Listed { point }), size: u32 = 0
  for corner in levels.coarsest_first {
    count = levels.loss_counts[corner]
    size += (lanes - size % lanes) * u32(size % lanes + count % lanes >= lanes)
    (corners[corner].start, corners[corner].filled) = (size, size + count)
    size += count + 1
  }

  top = levels.coarsest_first[..levels.sizes[levels.sizes.size - 1]]
  var lists = Lists {
    rows: List.filled(size.ceil_div(lanes), EntryRow {}),
    hubs: [],
    level_ends: levels.sizes.map(count => Int(corners[levels.coarsest_first[count - 1]].start) + 1),
    top: top.map(corner => entry_of(points[corner], i32(corners[corner].start))),
  }

  for at, point in points { lists.put(corners[at].filled, entry_of(point, end_of_list)) }

  for Loss { corner, neighbor } in levels.losses {
    invariant lists.end_among(points)

    corners[corner].filled -= 1
    lists.put(corners[corner].filled, corners[corner].edge_to(corners[neighbor]))
  }

  // A tip's entries for one level become the first, the last, a hub and then the rest in order.
  for Tip { corner, lost, loss_count } in levels.tips {
    invariant lists.end_among(points)

    at = corners[corner].start + levels.loss_counts[corner] - loss_count
    edges = lost.map(neighbor => corners[corner].edge_to(corners[neighbor]))
    hub = Entry { x: 0, y: 0, z: 0, link: first_hub - i32(lists.hubs.size) }
    entries = [edges[0], edges[lost.size - 1], hub] + edges[1..lost.size - 1]
    for place, entry in entries { lists.put(at + u32(place), entry) }

    fan = Fan.new(points[corner], lost.map(neighbor => points[neighbor]))
    lists.hubs.push(Hub { fan, after: at + entries.size })
  }

  lists
}
