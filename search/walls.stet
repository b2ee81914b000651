// Finds the first of many walls that a point is beyond, without testing most of them.
//
// Each wall gets a bound: a cautious copy of its test that needs only 64 bits. Each run of eight
// bounds gets one that's as cautious as any of them, and so on up. A point that clears a bound is
// within all the walls under it. Only the exact test of a wall can say that a point is beyond it.

part proofs/walls

import ../geometry/space { Direction, Edge, Point, edge }

// A point is within a wall if `normal.height(point) <= limit`.
pub data Wall { normal: Direction, limit: i128 }

pub spec fn Wall.is_crossed_by(self, point: Point) -> Bool {
  @normal.x * point.x + @normal.y * point.y + @normal.z * point.z > @limit
}

const group_size = 8

// layers[0] has a bound for each wall, and the last layer has at most one group.
pub type Walls { pub readonly walls: List<Wall>, center: Point, layers: List<List<Bound>> }
  claim @layers.size > 0 and @layers[0].size == @walls.size
  claim @layers[@layers.size - 1].size <= group_size
  claim every layer, bounds in @layers { is_sound(bounds, layer, @walls, @center) }

// It's fastest if the walls are in the order that `cluster` gives, and the center is well
// within them. Neither changes an answer.
pub fn Walls.new(take walls: List<Wall>, center: Point) -> Walls {
  claim result.walls == old walls

  var layers: List<List<Bound>> = [walls.map(wall => Bound.of(wall, center))]
  while layers[layers.size - 1].size > group_size {
    invariant every layer, bounds in layers { is_sound(bounds, layer, walls, center) }

    above = layer_above(layers[layers.size - 1])
    proof stays_sound(layers[layers.size - 1], above, layers.size - 1, walls, center)
    layers.push(above)
  }

  Walls { walls, center, layers }
}

fn layer_above(bounds: [Bound]) -> List<Bound> {
  claim is_above(result, bounds)

  var above = List<Bound>()
  for group in 0..bounds.size.ceil_div(group_size) {
    invariant above.size == group

    above.push(Bound.over(bounds[group * group_size..min((group + 1) * group_size, bounds.size)]))
  }

  above
}

pub fn Walls.first_crossed(self, point: Point) -> Int? {
  claim if result is some(found) {
    0 <= found < @walls.size and @walls[found].is_crossed_by(point)
  }

  claim every at, wall in @walls {
    if wall.is_crossed_by(point) { result is some(found) and found <= at }
  }

  @search(@layers.size - 1, 0, point, edge(@center, point))
}

// allow(deep-input): each layer is an eighth of the one below, so there are fewer than 20.
fn Walls.search(self, layer: Int, group: Int, point: Point, offset: Edge) -> Int? {
  proved require 0 <= layer < @layers.size and group >= 0 and offset == edge(@center, point)
  decreases layer
  claim terminates
  claim if result is some(found) {
    0 <= found < @walls.size
      and @walls[found].is_crossed_by(point)
      and bound_above(found, layer) / group_size == group
  }

  claim every index, wall in @walls {
    if wall.is_crossed_by(point) and bound_above(index, layer) / group_size == group {
      result is some(found) and found <= index
    }
  }

  bounds = @layers[layer][..]
  for at in group * group_size..min((group + 1) * group_size, bounds.size) {
    invariant every index, wall in @walls {
      if group * group_size <= bound_above(index, layer) < at { not wall.is_crossed_by(point) }
    }

    if bounds[at].is_cleared_by(offset) {
      proof clearing_is_safe(self, layer, at, point, offset)
      continue
    }

    if layer == 0 {
      if @walls[at].normal.height(point) > @walls[at].limit { return at }
    } else if @search(layer - 1, at, point, offset) is some(found) {
      proof order_is_kept(found, layer, @walls.size)
      return found
    }
  }

  none
}

// A normal is scaled so that its largest part is this, so that walls can be compared.
const unit = 1 << 28

type Slope = i32 where -unit <= it <= unit + 1

// The scaled normal is between `low` and `high`, and the scaled limit, measured from the center, is
// at least `limit`.
data Bound { low: [Slope; 3], high: [Slope; 3], limit: Int }

fn Bound.of(wall: Wall, center: Point) -> Bound {
  claim result.covers(wall, center)

  low = scaled(wall.normal)
  limit = ((wall.limit - wall.normal.height(center)) * unit).floor_div(wall.normal.largest_part())
  Bound { low, high: [low[0] + 1, low[1] + 1, low[2] + 1], limit: Int(limit) }
}

fn scaled(normal: Direction) -> [Slope; 3] {
  largest = normal.largest_part()
  [slope_of(normal.x, largest), slope_of(normal.y, largest), slope_of(normal.z, largest)]
}

fn slope_of(part: Int, largest: Int) -> Slope { Slope((i128(part) * unit).floor_div(largest)) }

fn Bound.over(group: [Bound]) -> Bound {
  claim every bound in group { result.includes(bound) }

  var all = group[0]
  for bound in group {
    for axis in 0..3 {
      all.low[axis] = min(all.low[axis], bound.low[axis])
      all.high[axis] = max(all.high[axis], bound.high[axis])
    }

    all.limit = min(all.limit, bound.limit)
  }

  all
}

inline fn Bound.is_cleared_by(self, offset: Edge) -> Bool {
  @most(0, offset.x) + @most(1, offset.y) + @most(2, offset.z) <= @limit
}

inline fn Bound.most(self, axis: Int, distance: Int) -> Int {
  distance * if distance < 0 { @low[axis] } else { @high[axis] }
}

// Returns the positions of the normals in an order that puts similar ones together, in runs of 8,
// 16 and so on, like the leaves of a k-d tree.
pub fn cluster(normals: [Direction]) -> List<Int> {
  var items = List.filled_by(normals.size, at => Clustered { at, slopes: scaled(normals[at]) })
  split(edit items)
  items.map(item => item.at)
}

data Clustered { at: Int, slopes: [Slope; 3] }

fn split(edit items: [Clustered]) {
  decreases items.size
  claim terminates

  if items.size <= group_size { return }

  var low = copy items[0].slopes, high = copy items[0].slopes
  for item in items {
    for axis in 0..3 {
      low[axis] = min(low[axis], item.slopes[axis])
      high[axis] = max(high[axis], item.slopes[axis])
    }
  }

  widest = [0, 1, 2].max_by(axis => high[axis] - low[axis]) else panic("there are three axes")
  items.sort_by_int(item => item.slopes[widest])
  half = 1 << (u64(items.size - 1).bit_width() - 1)
  split(edit items[..half])
  split(edit items[half..])
}
