// Puts a shape's faces in order, so that those that face the same way are together.
//
// The order is that of tests/model, which sorts the faces along the axis where their slopes differ
// most, cuts them in two, and repeats on each part. Its sorts are stable, so ties go by the axes
// that were sorted before, and then by the order that was given. Here the faces stay in the given
// order, and each cut only has to find where it falls.

import masks { bitmask_x16 }
import ../geometry/rough { lanes }
import ../geometry/space { Direction }

// This many faces aren't cut again.
const group_size = 8

// A slope is a normal that's scaled so that its largest part is this, and rounded down.
const unit = 1 << 28

const lowest_key: i32 = -2 * unit
const highest_key: i32 = 2 * unit

// A face's three slopes, and then its position in the given order.
type Item = [i32; 4]
type Axis = Int where 0 <= it <= 3

const position: Axis = 3

type Keys = [i32; lanes]

// Returns the positions of the normals in an order that puts similar ones together, in runs of 8,
// 16 and so on, like the leaves of a k-d tree.
pub simd fn cluster(normals: [Direction]) -> List<u32> {
  var items = List.filled_by(normals.size, at => item_of(normals[at], at))
  var spare = List.filled(items.size, [i32(0); 4]), order = List.filled(items.size, u32(0))
  var keys = List.filled(items.size.ceil_div(lanes), [i32(0); lanes])
  split(edit items, edit spare, edit keys, [position; 4], edit order)
  order
}

inline fn item_of(normal: Direction, at: Int) -> Item {
  largest = normal.largest_part()
  scale = F64(unit) / F64(largest)
  [
    slope_of(normal.x, largest, scale),
    slope_of(normal.y, largest, scale),
    slope_of(normal.z, largest, scale),
    i32(at),
  ]
}

inline fn slope_of(part: Int, largest: Int, scale: F64) -> i32 {
  nearest = (F64(part) * scale).round_half_even().to_int(-unit, unit)
    else panic("no part is larger than the largest")
  i32(nearest - Int(i128(nearest) * largest > i128(part) * unit))
}

// `sorted_by` has the axes that the items are to be sorted by, from the one that counts most.
simd fn split(
  edit items: [Item],
  edit spare: [Item],
  edit keys: [Keys],
  sorted_by: [Axis; 4],
  edit order: [u32],
) {
  require spare.size == items.size
  decreases items.size
  claim terminates

  axes = if items.size <= group_size { sorted_by } else { led_by(widest_axis(items), sorted_by) }
  if items.size <= lanes {
    sort_few(edit items, axes, edit order)
    return
  }

  half = 1 << (u64(items.size - 1).bit_width() - 1)
  cut = find_cut(items, axes, half, edit keys[..items.size.ceil_div(lanes)])
  var low = 0, high = half
  for at, item in items {
    is_low = Int(keys[at / lanes][at % lanes] <= cut)
    spare[high + ((low - high) & -is_low)] = item
    (low, high) = (low + is_low, high + 1 - is_low)
  }

  split(edit spare[..half], edit items[..half], edit keys, axes, edit order[..half])
  split(edit spare[half..], edit items[half..], edit keys, axes, edit order[half..])
}

inline fn widest_axis(items: [Item]) -> Axis {
  var low = copy items[0], high = copy items[0]
  for item in items {
    for k in 0..4 {
      (low[k], high[k]) = (min(low[k], item[k]), max(high[k], item[k]))
    }
  }

  (x, y, z) = (high[0] - low[0], high[1] - low[1], high[2] - low[2])
  if z > max(x, y) { 2 } else { Int(y > x) }
}

inline fn led_by(axis: Axis, axes: [Axis; 4]) -> [Axis; 4] {
  [first, second, third, _] = axes
  if axis == first {
    axes
  } else {
    [axis, first, if axis == second { third } else { second }, position]
  }
}

// Gives each item a key, and returns the greatest key of the first `half` in sorted order. Items
// that tie across the cut get new keys from the next axis, and the last axis has no ties.
inline fn find_cut(items: [Item], axes: [Axis; 4], half: Int, edit keys: [Keys]) -> i32 {
  keys[keys.size - 1] = [highest_key; lanes]
  for at, item in items { keys[at / lanes][at % lanes] = item[axes[0]] }
  for axis in axes[1..] {
    (cut, is_clean) = key_of_rank(keys, half)
    if is_clean { return cut }
    for at, item in items {
      edit key = keys[at / lanes][at % lanes]
      key = if key < cut { lowest_key } else if key > cut { highest_key } else { item[axis] }
    }
  }

  key_of_rank(keys, half).0
}

// Returns a number that exactly `rank` keys are at or below, if there is one. Otherwise it returns
// the key that ties across that rank, and false.
inline fn key_of_rank(keys: [Keys], rank: Int) -> (i32, Bool) {
  var lows = [highest_key; lanes], highs = [lowest_key; lanes]
  for row in keys {
    for k in 0..lanes {
      lows[k] = min(lows[k], if row[k] == lowest_key { highest_key } else { row[k] })
      highs[k] = max(highs[k], if row[k] == highest_key { lowest_key } else { row[k] })
    }
  }

  var low = highest_key, high = lowest_key
  for k in 0..lanes { (low, high) = (min(low, lows[k]), max(high, highs[k])) }
  while low < high {
    middle = (low + high) >> 1
    var count = 0
    for row in keys { count += bitmask_x16(k => row[k] <= middle).count_ones() }
    if count == rank { return (middle, true) }
    is_short = -i32(count < rank)
    (low, high) = (low + ((middle + 1 - low) & is_short), middle + ((high - middle) & is_short))
  }

  (low, false)
}

inline fn sort_few(edit items: [Item], axes: [Axis; 4], edit order: [u32]) {
  var keys = [highest_key; lanes], ranks = [i32(0); lanes]
  for at, item in items { keys[at] = item[axes[0]] }
  for other in 0..lanes {
    for k in 0..lanes { ranks[k] += i32(keys[k] > keys[other]) }
  }

  var taken: u32 = 0
  for at, item in items {
    order[ranks[at]] = u32(item[position])
    taken |= u32(1) << ranks[at]
  }

  if taken.count_ones() < items.size {
    items.sort_by(item => (item[axes[0]], item[axes[1]], item[axes[2]]))
    for at, item in items { order[at] = u32(item[position]) }
  }
}
