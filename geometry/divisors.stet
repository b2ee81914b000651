// Divides normals by their greatest common divisors, by running Euclid's algorithm on many at once.

import masks { clear_first_set_bit, first_set_bit }
import ./space { Direction }

const batch_size = 32

// Up to here, an F64 holds each whole number, and a fused multiply-add gives an exact remainder.
const max_exact = 1 << 51

type Batch = [F64; batch_size]

pub simd fn put_in_lowest_terms(edit normals: [Direction]) {
  for start in 0..normals.size by batch_size {
    edit batch = normals[start..min(start + batch_size, normals.size)]
    var xs = [1.0; batch_size], ys = [0.0; batch_size], zs = [0.0; batch_size]
    for k, edit normal in batch {
      if normal.largest_part() <= max_exact {
        (xs[k], ys[k], zs[k]) = (F64(normal.x), F64(normal.y), F64(normal.z))
      } else {
        normal = divided(normal, normal.x.gcd(normal.y).gcd(normal.z))
      }
    }

    divisors = common_divisors(zs, common_divisors(xs, ys))
    var shared: u64 = 0
    for k in 0..batch_size {
      shared |= if divisors[k] > 1.0 { u64(1) << k } else { 0 }
    }

    while shared != 0 {
      k = first_set_bit(shared)
      shared = clear_first_set_bit(shared)
      batch[k] = divided(batch[k], divisors[k].to_int() else panic("a divisor is a whole number"))
    }
  }
}

inline fn divided(normal: Direction, divisor: Int) -> Direction {
  Direction { x: normal.x / divisor, y: normal.y / divisor, z: normal.z / divisor }
}

// A lane is finished when one of its two numbers is 0.
inline fn common_divisors(first: Batch, second: Batch) -> Batch {
  var a = first, b = second
  loop {
    var unfinished: u64 = 0
    for k in 0..batch_size {
      a[k] = remainder(a[k], b[k])
      b[k] = remainder(b[k], a[k])
    }

    for k in 0..batch_size {
      unfinished |= if a[k] * b[k] != 0.0 { u64(1) << k } else { 0 }
    }

    if unfinished == 0 { break }
  }

  for k in 0..batch_size { a[k] = (a[k] + b[k]).abs() }
  a
}

// What's left after taking away the nearest multiple. It may be negative.
inline fn remainder(number: F64, divisor: F64) -> F64 {
  rest = (number / divisor).round_half_even().mul_add(-divisor, number)
  if divisor == 0.0 { number } else { rest }
}
