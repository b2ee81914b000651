import random

fn expect_lowest_terms(normals: [Direction]) {
  var reduced = copy normals
  put_in_lowest_terms(edit reduced)
  for at, normal in normals {
    divisor = normal.x.gcd(normal.y).gcd(normal.z)
    Direction { x, y, z } = reduced[at]
    expect (x * divisor, y * divisor, z * divisor) == (normal.x, normal.y, normal.z)
  }
}

test "any normals are put in lowest terms" (normals: [Direction]) { expect_lowest_terms(normals) }

test "divisors of every size are found, on both sides of what an F64 holds" (seed: Int) {
  var rng = random.new(seed)
  normals = List.filled_by(70, _ => {
    bits = rng.between(1, 56)
    shared_bits = rng.below(bits)
    divisor = rng.between(1, 1 << shared_bits)
    most = 1 << (bits - shared_bits)
    parts = List.filled_by(3, _ => divisor * (rng.between(-most, most) >> (rng.below(3) * 9)))
    Direction.of(parts[0], parts[1], parts[2]) else Direction { x: 0, y: max_exact, z: 0 }
  })

  expect_lowest_terms(normals)
}
