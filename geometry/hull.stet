// The convex hull of some points, by Quickhull. Heights are rounded, but any test that rounding
// could change is repeated exactly, so points that are repeated, in line or in one plane are safe.
//
// The order of a shape's faces comes from the order of these triangles, and callers can see it. So
// the order in which points are added and slots are reused has to stay that of tests/model.
//
// Quickhull can take n² steps, as where a fine rim is joined to a tiny table. So it counts its
// work, and gives way to the shuffled hull if that gets out of hand. The model never does.

import ./shuffled { shuffled_hull }
import ./space { Cuboid, Direction, Point, edge, normal_of }

// Side i of triangle t goes from corner i to the next, and is numbered 4 * t + i.
pub inline fn side_of(triangle: u32, index: u32) -> u32 { 4 * triangle + index }

// Which of its triangle's corners a side ends at.
pub inline fn following(side: u32) -> u32 { (u32(0b00_10_01) >> (2 * (side % 4))) & 3 }

pub inline fn next_side(side: u32) -> u32 { (side & ~u32(3)) | following(side) }

// The corners are positions in the list of points, and run counterclockwise as seen from outside.
// across[i] is the side that runs the other way along side i.
pub data Triangle { corners: [u32; 3], across: [u32; 3] }

// A flat face is covered by several triangles, which may meet at a point that isn't a true corner.
// Unless `may_have_flats` is set, each triangle is a whole face.
// It grew from the tetrahedron of the `anchors`.
pub data Hull { triangles: List<Triangle>, anchors: [u32; 4], may_have_flats: Bool }

pub inline fn Hull.start(self, side: u32) -> u32 { @triangles[side / 4].corners[side % 4] }

pub inline fn Hull.end(self, side: u32) -> u32 { @triangles[side / 4].corners[following(side)] }

// The side that leaves the same corner, in the triangle across this one.
pub inline fn Hull.turned(self, side: u32) -> u32 {
  next_side(@triangles[side / 4].across[side % 4])
}

// Returns none if the points all lie in one plane.
pub fn Hull.of(points: [Point]) -> Hull? {
  anchors = try find_tetrahedron(points)
  quick_hull(points, anchors, work_limit(points.size)) else shuffled_hull(points, anchors)
}

// A unit of work is to test a point against a row of planes. Making a triangle takes longer, and so
// does a close look at one point and one plane.
const work_per_triangle = 8
const work_per_close_look = 2

// About as long as the shuffled hull takes. The benchmark's stones need at most an eighth of this.
fn work_limit(point_count: Size) -> Int { 64 * point_count * point_count.bit_width() }

// Returns none if it's too much work.
simd fn quick_hull(points: [Point], anchors: [u32; 4], max_work: Size) -> Hull? {
  var builder = Builder.start(points, anchors)
  builder.work_left = max_work
  builder.share_orphans(4, 0)

  // Oldest first, so that the hull grows evenly and no new corner has a great many edges.
  while builder.waiting_start < builder.waiting_end and builder.work_left >= 0 {
    slot = builder.waiting[builder.waiting_start]
    builder.waiting_start += 1

    // The triangle may have been removed while it waited.
    if slot < builder.slot_count and builder.slots[slot].last < points.size { builder.grow(slot) }
  }

  if builder.work_left < 0 { return none }
  triangles = builder.slots[..builder.slot_count].map(slot => slot.triangle)
  Hull { triangles, anchors, may_have_flats: builder.has_met_tie }
}

// Picks four points that are far apart, with the last behind the triangle of the first three.
// Returns none if the points all lie in one plane.
fn find_tetrahedron(points: [Point]) -> [u32; 4]? {
  a = try points.find_min_by(point => (point.x, point.y, point.z))
  b = try points.find_max_by(point => (point.x, point.y, point.z))
  c = try points.find_max_by(point => normal_of(points[a], points[b], point)?.length() else 0.0)
  normal = try normal_of(points[a], points[b], points[c])
  base = normal.height(points[a])
  d = try points.find_max_by(point => (normal.height(point) - base).abs())
  height = normal.height(points[d])
  if height == base { return none }
  if height < base { [u32(a), u32(b), u32(c), u32(d)] } else { [u32(b), u32(a), u32(c), u32(d)] }
}

pub fn tetrahedron_of(anchors: [u32; 4]) -> [Triangle; 4] {
  [a, b, c, d] = anchors
  [
    Triangle { corners: [a, b, c], across: [side_of(1, 0), side_of(2, 0), side_of(3, 0)] },
    Triangle { corners: [b, a, d], across: [side_of(0, 0), side_of(3, 2), side_of(2, 1)] },
    Triangle { corners: [c, b, d], across: [side_of(0, 1), side_of(1, 2), side_of(3, 1)] },
    Triangle { corners: [a, c, d], across: [side_of(0, 2), side_of(2, 2), side_of(1, 1)] },
  ]
}

pub fn Triangle.normal(self, points: [Point]) -> Direction {
  normal_of(points[@corners[0]], points[@corners[1]], points[@corners[2]])
    else panic("a new corner is never in line with an edge that it's joined to")
}

// Positive if the point is above the triangle, and 0 if it's in the triangle's plane.
pub fn Triangle.rise(self, points: [Point], point: u32) -> i128 {
  normal = @normal(points)
  normal.height(points[point]) - normal.height(points[@corners[0]])
}

// A point, measured from the low corner of the box around all of them, and the next in its chain.
data Spot { x: F64, y: F64, z: F64, next: u32 }

const end_of_chain = u32.max_value()

data Plane { x: F64, y: F64, z: F64, depth: F64 }

inline fn Plane.through(a: Spot, b: Spot, c: Spot) -> Plane {
  (ux, uy, uz) = (a.x - c.x, a.y - c.y, a.z - c.z)
  (vx, vy, vz) = (b.x - c.x, b.y - c.y, b.z - c.z)
  (x, y, z) = (uy * vz - uz * vy, uz * vx - ux * vz, ux * vy - uy * vx)
  Plane { x, y, z, depth: -x.mul_add(c.x, y.mul_add(c.y, z * c.z)) }
}

inline fn Plane.rise(self, spot: Spot) -> F64 {
  @x.mul_add(spot.x, @y.mul_add(spot.y, @z.mul_add(spot.z, @depth)))
}

// A rounded rise is off by less than this, if all of its points are in the box. Each of its terms
// is at most the box's volume, and all of its roundings add up to fewer than 64 of that.
pub fn doubt_within(box: Cuboid) -> F64 {
  size = edge(box.low, box.high)
  F64(size.x) * F64(size.y) * F64(size.z) * 32.0 * F64.epsilon()
}

const row_size = 8

// The planes of eight of the new triangles. Every point is below a spare lane's.
data PlaneRow {
  x: [F64; row_size] = [0.0; row_size],
  y: [F64; row_size] = [0.0; row_size],
  z: [F64; row_size] = [0.0; row_size],
  depth: [F64; row_size] = [-F64.infinity(); row_size],
}

inline fn PlaneRow.set(edit self, lane: Int, plane: Plane) {
  (@x[lane], @y[lane], @z[lane], @depth[lane]) = (plane.x, plane.y, plane.z, plane.depth)
}

// A bit for each plane that the spot rises above by more than `least`.
inline fn PlaneRow.below(self, spot: Spot, least: F64) -> u32 {
  var found: u32 = 0
  for k in 0..row_size {
    rise = @x[k].mul_add(spot.x, @y[k].mul_add(spot.y, @z[k].mul_add(spot.z, @depth[k])))
    found |= if rise > least { u32(1) << k } else { 0 }
  }

  found
}

// A triangle, and a chain of some points that are above it. A point outside the hull is in just one
// chain. If the chain is empty, `last` isn't a point.
data Slot { plane: Plane, triangle: Triangle, first: u32 = 0, last: u32 = end_of_chain }

// Adding the second of these to a plane's depth marks its triangle as part of the hole. No point is
// then above it, below it or level with it.
const hole_marks = [0.0, F64.nan()]

// The lists are made large enough in advance, and most are written one past the items that count,
// so that adding an item takes no branch.
type Builder {
  points: [Point],
  // After the points' own spots, there's one to start each chain that's being made.
  spots: List<Spot>,
  doubt: F64,
  has_met_tie: Bool = false,
  // Once this is negative, points may have been lost, and the builder is of no more use.
  work_left: Int = 0,
  slots: List<Slot>,
  slot_count: Int = 4,
  waiting: List<u32> = [],
  waiting_start: Int = 0,
  waiting_end: Int = 0,
  // The rest is scratch space for `grow`.
  hole: List<u32> = [0, 1, 2, 3],
  // The sides of the triangles beyond the hole that border it.
  rim: List<u32> = [],
  new_slot_from: List<u32>,
  rows: List<PlaneRow> = [PlaneRow {}],
  tails: List<u32> = [],
}

// Every point starts in one chain, and the tetrahedron is the hole's new triangles.
fn Builder.start(points: [Point], anchors: [u32; 4]) -> Builder {
  box = Cuboid.around(points)
  var spots = List<Spot>()
  spots.reserve_exact(points.size + 64)
  for at, point in points {
    way = edge(box.low, point)
    spots.push(Spot { x: F64(way.x), y: F64(way.y), z: F64(way.z), next: u32(at + 1) })
  }

  spots[points.size - 1].next = end_of_chain
  var slots = tetrahedron_of(anchors).map(triangle => {
    [p, q, r] = triangle.corners
    Slot { plane: Plane.through(spots[p], spots[q], spots[r]), triangle }
  })

  slots.reserve_exact(2 * points.size)
  var builder = Builder {
    points,
    spots,
    doubt: doubt_within(box),
    slots,
    new_slot_from: List.filled(points.size, u32(0)),
  }

  builder.make_scratch(16)
  for at in 0..4 {
    builder.rows[0].set(at, builder.slots[at].plane)
    builder.tails[at] = u32(points.size + at)
  }

  builder
}

// Makes room for a hole and a rim of this size.
fn Builder.make_scratch(edit self, size: Int) {
  @hole.grow_to(size + row_size, 0)
  @rim.grow_to(size, 0)
  @tails.grow_to(size + row_size, 0)
  @rows.grow_to(size / row_size, PlaneRow {})
  @spots.grow_to(@points.size + size + row_size, Spot { x: 0.0, y: 0.0, z: 0.0, next: 0 })
}

// Makes a corner of the point that's highest above a triangle.
inline fn Builder.grow(edit self, slot: u32) {
  apex = @highest(slot)
  (hole_size, rim_size, orphans) = @open_hole(slot, apex)
  @close_hole(apex, hole_size, rim_size)
  @work_left -= work_per_triangle * rim_size

  // The apex is an orphan too. This keeps it from being level with every new triangle.
  x = replace(edit @spots[apex].x, F64.nan())
  @share_orphans(rim_size, orphans)
  @spots[apex].x = x
}

// The first of the highest points in a slot's chain.
inline fn Builder.highest(self, at: u32) -> u32 {
  slot = @slots[at]
  var point = slot.first, highest = point, best = slot.plane.rise(@spots[point])
  var second = -F64.infinity()
  while point != slot.last {
    point = @spots[point].next
    rise = slot.plane.rise(@spots[point])
    highest ^= (highest ^ point) * u32(rise > best)
    lower = if rise < best { rise } else { best }
    second = if lower > second { lower } else { second }
    best = if rise > best { rise } else { best }
  }

  if best - second > 2.0 * @doubt { highest } else { @exactly_highest(slot) }
}

fn Builder.exactly_highest(self, slot: Slot) -> u32 {
  normal = slot.triangle.normal(@points)
  var point = slot.first, highest = point, best = normal.height(@points[point])
  while point != slot.last {
    point = @spots[point].next
    height = normal.height(@points[point])
    if height > best { (highest, best) = (point, height) }
  }

  highest
}

// Finds all the triangles that are below the apex, starting from one of them. Returns the sizes of
// the hole and its rim, and the first of a chain of all the points that were above the hole.
inline fn Builder.open_hole(edit self, first: u32, apex: u32) -> (Int, Int, u32) {
  spot = copy @spots[apex]
  doubt = @doubt
  head = u32(@points.size)
  var at = 0, hole_size = 1, rim_size = 0, tail = head
  @hole[0] = first
  @slots[first].plane.depth = hole_marks[1]
  while at < hole_size {
    if max(hole_size, rim_size) + 4 > @rim.size { @make_scratch(2 * @rim.size) }
    Slot { triangle, first: chain, last, .. } = copy @slots[@hole[at]]
    at += 1
    @spots[tail].next = chain
    tail ^= (tail ^ last) * u32(last < head)
    for index in 0..3 {
      side = triangle.across[index]
      edit beyond = @slots[side / 4]
      var rise = beyond.plane.rise(spot)
      if rise.abs() <= doubt {
        exact = beyond.triangle.rise(@points, apex)
        @has_met_tie = @has_met_tie or exact == 0
        rise = if exact > 0 { 1.0 } else { -1.0 }
      }

      beyond.plane.depth += hole_marks[Int(rise > 0.0)]
      @hole[hole_size] = side / 4
      hole_size += Int(rise > 0.0)
      @rim[rim_size] = side
      rim_size += Int(rise < 0.0)
    }
  }

  @spots[tail].next = end_of_chain
  (hole_size, rim_size, @spots[head].next)
}

// Joins the apex to each edge of the rim. Afterward, `hole` lists the new triangles.
inline fn Builder.close_hole(edit self, apex: u32, hole_size: Int, rim_size: Int) {
  if hole_size > rim_size { @hole[..hole_size].sort() }
  for at in hole_size..rim_size {
    @hole[at] = u32(@slot_count)
    if @slot_count == @slots.size { @slots.push(@slots[0]) }
    @slot_count += 1
  }

  @rows[(rim_size - 1) / row_size].depth = [-F64.infinity(); row_size]
  tip = copy @spots[apex]
  for at, side in @rim[..rim_size] {
    slot = @hole[at]
    edit beyond = @slots[side / 4].triangle
    (to, from) = (beyond.corners[side % 4], beyond.corners[following(side)])
    beyond.across[side % 4] = side_of(slot, 0)
    plane = Plane.through(@spots[from], @spots[to], tip)
    @slots[slot] = Slot {
      plane,
      triangle: Triangle { corners: [from, to, apex], across: [side, 0, 0] },
    }

    @rows[at / row_size].set(at % row_size, plane)
    @tails[at] = u32(@points.size + at)
    @new_slot_from[from] = slot
  }

  for slot in @hole[..rim_size] {
    next = @new_slot_from[@slots[slot].triangle.corners[1]]
    @slots[slot].triangle.across[1] = side_of(next, 2)
    @slots[next].triangle.across[2] = side_of(slot, 1)
  }

  if hole_size > rim_size { @discard_spare_slots(hole_size, rim_size) }
}

// A hole that swallowed some corners may have had more triangles than replace it. The last
// triangles are moved into the slots that are left over.
fn Builder.discard_spare_slots(edit self, hole_size: Int, rim_size: Int) {
  @make_waiting_room(hole_size)

  // Spare slots are the highest of the hole's, so none of the new triangles has to move.
  for slot in reverse @hole[rim_size..hole_size] {
    @slot_count -= 1
    if slot == @slot_count { continue }
    @slots[slot] = @slots[@slot_count]
    for index, side in copy @slots[slot].triangle.across {
      @slots[side / 4].triangle.across[side % 4] = side_of(slot, u32(index))
    }

    @waiting[@waiting_end] = slot
    @waiting_end += 1
  }
}

fn Builder.make_waiting_room(edit self, count: Int) {
  if @waiting_end + count < @waiting.size { return }
  @waiting.remove_range(0, @waiting_start)
  (@waiting_start, @waiting_end) = (0, @waiting_end - @waiting_start)
  @waiting.grow_to(2 * (@waiting_end + count) + 256, 0)
}

// Gives each point of a chain to the first new triangle that it's above. The others are inside.
inline fn Builder.share_orphans(edit self, count: Int, first: u32) {
  if @waiting_end + count >= @waiting.size { @make_waiting_room(count) }
  head = u32(@points.size)
  doubt = @doubt
  var orphan = first, waiting_end = @waiting_end, work_left = @work_left

  // The points that are inside go in a chain of their own, after those of the last row.
  inside = count.round_up(row_size)
  @tails[inside] = head + u32(inside)
  while orphan != end_of_chain and work_left >= 0 {
    spot = copy @spots[orphan]
    var row = 0, maybe = @rows[0].below(spot, -doubt), surely = @rows[0].below(spot, doubt)
    while (row + 1) * row_size < count and maybe == 0 {
      row += 1
      (maybe, surely) = (@rows[row].below(spot, -doubt), @rows[row].below(spot, doubt))
    }

    var home = row * row_size + (maybe | (1 << row_size)).trailing_zeros()
    work_left -= row + 1
    if maybe != surely {
      from = home
      home = @exact_home(orphan, from, count) else inside
      work_left -= work_per_close_look * (home - from + 1)
    }

    tail = replace(edit @tails[home], orphan)
    @spots[tail].next = orphan
    @waiting[waiting_end] = @hole[home]
    waiting_end += Int((tail >= head) & (home < count))
    orphan = spot.next
  }

  (@waiting_end, @work_left) = (waiting_end, work_left)
  for at, slot in @hole[..count] {
    (@slots[slot].first, @slots[slot].last) = (@spots[head + at].next, @tails[at])
  }
}

fn Builder.exact_home(self, orphan: u32, from: Int, count: Int) -> Int? {
  for at in from..count {
    slot = @slots[@hole[at]]
    rise = slot.plane.rise(@spots[orphan])
    if rise > @doubt or (rise >= -@doubt and slot.triangle.rise(@points, orphan) > 0) { return at }
  }

  none
}
