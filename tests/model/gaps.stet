// A slow, obvious version of a clearance, which moves every corner and measures it to every face.

import big { Integer }
import ../../geometry/space { Direction, Point }
import ../../geometry/surface { Face }

pub const billion = 1_000_000_000

// The gap to the nearest of the corners, in billionths, times the length of the face's normal.
pub fn gap(face: Face, corners: [Point], size: Int, shift: Point) -> Integer {
  var least: Integer? = none
  for corner in corners {
    scaled = Integer.from_i128(face.offset)
      .mul_int(billion)
      .sub(moved(corner.x, size, shift.x).mul_int(face.normal.x))
      .sub(moved(corner.y, size, shift.y).mul_int(face.normal.y))
      .sub(moved(corner.z, size, shift.z).mul_int(face.normal.z))
    if scaled.compare(least else scaled) <= 0 { least = scaled }
  }

  least else panic("no corners")
}

fn moved(coordinate: Int, size: Int, shift: Int) -> Integer {
  Integer.from_int(coordinate).mul_int(size).add_int(shift * billion)
}

pub fn squared_length(normal: Direction) -> Integer {
  var total = Integer.from_int(0)
  for part in [normal.x, normal.y, normal.z] { total = total.add(Integer.from_int(part).pow(2)) }
  total
}

pub fn keeps(faces: [Face], corners: [Point], size: Int, shift: Point, allowance: Int) -> Bool {
  faces.all(face => {
    scaled = gap(face, corners, size, shift)
    needed = Integer.from_int(allowance * billion).pow(2).mul(squared_length(face.normal))
    not scaled.negative and scaled.pow(2).compare(needed) >= 0
  })
}

// The first face that has the least gap.
pub fn tightest(faces: [Face], corners: [Point], size: Int, shift: Point) -> Int {
  gaps = faces.map(face => gap(face, corners, size, shift))
  var order = List.filled_by(faces.size, at => at)
  order.sort_with((a, b) => {
    if gaps[a].sign() != gaps[b].sign() { return gaps[a].sign() < gaps[b].sign() }
    left = gaps[a].pow(2).mul(squared_length(faces[b].normal))
    right = gaps[b].pow(2).mul(squared_length(faces[a].normal))
    if gaps[a].negative { left.compare(right) > 0 } else { left.compare(right) < 0 }
  })

  order[0]
}
