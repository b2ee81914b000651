// A slow, obvious version of a cutting list, which tries every whole point near each corner.

import big { Integer }
import ../../geometry/space { Point }
import ../../geometry/surface { Face }
import ./gaps { billion, keeps }

pub fn point_keeps(faces: [Face], point: Point, allowance: Int) -> Bool {
  keeps(faces, [point], billion, Point { x: 0, y: 0, z: 0 }, allowance)
}

// In billionths.
pub fn exact_place(corner: Point, size: Int, shift: Point) -> [i128; 3] {
  [
    i128(corner.x) * size + i128(shift.x) * billion,
    i128(corner.y) * size + i128(shift.y) * billion,
    i128(corner.z) * size + i128(shift.z) * billion,
  ]
}

pub fn squared_distance(place: [i128; 3], point: Point) -> i128 {
  var total: i128 = 0
  for axis, coordinate in [point.x, point.y, point.z] {
    length = i128(coordinate) * billion - place[axis]
    total += length * length
  }

  total
}

// The first of the nearest points that keep the allowance, if one is within 50 units.
pub fn nearest_keeping(faces: [Face], place: [i128; 3], allowance: Int) -> Point? {
  for units in [2, 10, 50] {
    if nearest_within(faces, place, allowance, units) is some(point) { return point }
  }

  none
}

fn nearest_within(faces: [Face], place: [i128; 3], allowance: Int, units: Int) -> Point? {
  // The exact test is slow, so it's skipped for a point that's plainly too near a face.
  limits = faces.map(face => {
    least = (0.999_999 * F64(allowance) * face.normal.length()).floor()
    (face.normal, face.offset - whole(least))
  })

  [x, y, z] = [0, 1, 2].map(axis => Int(place[axis].floor_div(billion))) else panic("three axes")
  var nearest: Point? = none, least = i128(units * billion) * (units * billion) + 1
  for i in -units..=units {
    for j in -units..=units {
      for k in -units..=units {
        point = Point.of(x + i, y + j, z + k) else continue
        if limits.any(((normal, most)) => normal.height(point) > most) { continue }
        distance = squared_distance(place, point)
        if distance < least and point_keeps(faces, point, allowance) {
          (nearest, least) = (point, distance)
        }
      }
    }
  }

  nearest
}

fn whole(number: F64) -> i128 {
  Integer.from_float(number)?.to_i128() else panic("too large")
}
