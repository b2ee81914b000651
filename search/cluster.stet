// Puts a shape's faces in order, so that those that face the same way are together.

import ../geometry/space { Direction }

const group_size = 8

// A normal is scaled so that its largest part is this, so that normals can be compared.
const unit = 1 << 28

type Slope = i32 where -unit <= it <= unit

fn scaled(normal: Direction) -> [Slope; 3] {
  largest = normal.largest_part()
  [slope_of(normal.x, largest), slope_of(normal.y, largest), slope_of(normal.z, largest)]
}

fn slope_of(part: Int, largest: Int) -> Slope { Slope((i128(part) * unit).floor_div(largest)) }

// Returns the positions of the normals in an order that puts similar ones together, in runs of 8,
// 16 and so on, like the leaves of a k-d tree.
pub fn cluster(normals: [Direction]) -> List<Int> {
  var items = List.filled_by(normals.size, at => Clustered { at, slopes: scaled(normals[at]) })
  split(edit items)
  items.map(item => item.at)
}

data Clustered { at: Int, slopes: [Slope; 3] }

fn split(edit items: [Clustered]) {
  decreases items.size
  claim terminates

  if items.size <= group_size { return }

  var low = copy items[0].slopes, high = copy items[0].slopes
  for item in items {
    for axis in 0..3 {
      low[axis] = min(low[axis], item.slopes[axis])
      high[axis] = max(high[axis], item.slopes[axis])
    }
  }

  widest = [0, 1, 2].max_by(axis => high[axis] - low[axis]) else panic("there are three axes")
  items.sort_by_int(item => item.slopes[widest])
  half = 1 << (u64(items.size - 1).bit_width() - 1)
  split(edit items[..half])
  split(edit items[half..])
}
