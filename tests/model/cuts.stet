// A slow, obvious version of a cutting list, which tries every whole point near each corner.

import ../../geometry/space { Point }
import ../../geometry/surface { Face }
import ./gaps { billion, keeps }

pub fn point_keeps(faces: [Face], point: Point, allowance: Int) -> Bool {
  keeps(faces, [point], billion, Point { x: 0, y: 0, z: 0 }, allowance)
}

// In billionths.
pub fn exact_place(corner: Point, size: Int, shift: Point) -> [i128; 3] {
  [
    i128(corner.x) * size + i128(shift.x) * billion,
    i128(corner.y) * size + i128(shift.y) * billion,
    i128(corner.z) * size + i128(shift.z) * billion,
  ]
}

pub fn squared_distance(place: [i128; 3], point: Point) -> i128 {
  var total: i128 = 0
  for axis, coordinate in [point.x, point.y, point.z] {
    length = i128(coordinate) * billion - place[axis]
    total += length * length
  }

  total
}

// The first of the nearest points that keep the allowance, if one is less than 2 units away.
pub fn nearest_keeping(faces: [Face], place: [i128; 3], allowance: Int) -> Point? {
  low = place.map(part => Int(part.floor_div(billion)) - 1)
  List
    .filled_by(64, at => at)
    .filter_map(at => Point.of(low[0] + at / 16, low[1] + at / 4 % 4, low[2] + at % 4))
    .filter(point => squared_distance(place, point) < 4 * billion * billion)
    .sorted_by(point => squared_distance(place, point))
    .first_where(point => point_keeps(faces, point, allowance))
}
