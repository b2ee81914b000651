// A slow, obvious search of every fractional shift. The shifts that keep an allowance make a convex
// solid, so if there are any, one of them is where three of its planes meet.

import big { Integer }
import ../../geometry/space { Point }
import ../../geometry/surface { Face }
import ./gaps { billion, gap, squared_length }

// A normal's three parts, and a bound on the shift's height along it.
type Row = [Integer; 4]

// A square root is rounded down to this many binary places, which errs toward finding a shift.
const places = 64

pub fn fits_somewhere(faces: [Face], corners: [Point], size: Int, allowance: Int) -> Bool {
  rows = faces.map(face => row_of(face, corners, size, allowance))
  for i in 0..rows.size {
    for j in 0..i {
      for k in 0..j {
        if meet_within(rows[i], rows[j], rows[k], rows) { return true }
      }
    }
  }

  false
}

fn row_of(face: Face, corners: [Point], size: Int, allowance: Int) -> Row {
  square = Integer.from_int(allowance * billion).shl(places).pow(2).mul(squared_length(face.normal))
  unshifted = gap(face, corners, size, Point { x: 0, y: 0, z: 0 }).shl(places)
  [
    Integer.from_int(face.normal.x),
    Integer.from_int(face.normal.y),
    Integer.from_int(face.normal.z),
    unshifted.sub(square.magnitude.sqrt().to_integer()),
  ]
}

// By Cramer's rule.
fn meet_within(a: Row, b: Row, c: Row, rows: [Row]) -> Bool {
  divisor = minor(a, b, c, 0, 1, 2)
  if divisor.is_zero() { return false }
  (x, y, z) = (minor(a, b, c, 3, 1, 2), minor(a, b, c, 0, 3, 2), minor(a, b, c, 0, 1, 3))
  rows.all(row => {
    height = row[0].mul(x).add(row[1].mul(y)).add(row[2].mul(z))
    height.compare(row[3].mul(divisor)) * divisor.sign() <= 0
  })
}

// The determinant of three columns.
fn minor(a: Row, b: Row, c: Row, i: Int, j: Int, k: Int) -> Integer {
  var total = Integer.from_int(0)
  for (p, q, r) in [(i, j, k), (j, k, i), (k, i, j)] {
    total = total.add(a[p].mul(b[q].mul(c[r]).sub(b[r].mul(c[q]))))
  }

  total
}
