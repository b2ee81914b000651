// How far a rounded height can be from the exact one, along a direction that isn't scaled down to a
// slope. Such a height takes up to 97 bits, and its error is counted in roundings of its `weight`.

part of rough

// Like `is_scale`, for these larger numbers.
pub spec fn is_large_scale(scale: F64) -> Bool {
  0.5 <= scale <= 1e5
    or 1e5 <= scale <= 1e10
    or 1e10 <= scale <= 1e15
    or 1e15 <= scale <= 1e20
    or 1e20 <= scale <= 1e25
    or 1e25 <= scale <= 1e30
}

const word = 1 << 40

spec fn is_wide(number: Int) -> Bool { -(1 << 100) <= number <= 1 << 100 }

spec fn joined(high: Component, low: Component) -> F64 {
  F64(high) * 1_099_511_627_776.0 + F64(low)
}

// The fine value of a number that may be too large for an Int.
pub spec fn fine(number: Int) -> F64 {
  if is_wide(number) { sealed(joined(number / word, number % word)) } else { 0.0 }
}

// The sizes of a dot product's terms, added up.
pub spec fn weight(along: Vector, way: Vector) -> F64 { along.abs().fine_dot(way.abs()) }

pub proof fn along_error(direction: Direction, way: Way, scale: F64) {
  spec height = F64(Vector.along(direction).dot(way.rounded()))

  require 0.5 <= scale <= 1e30, weight(Vector.along(direction), way.rounded()) <= scale

  claim is_within(height, 1.1 * scale) and is_within(fine(way.height(direction)), 1.1 * scale)
  claim is_near(height, fine(way.height(direction)), 5.6 * rounding * scale)
  claim is_wide(way.height(direction))

  (along, rounded) = (Vector.along(direction), way.rounded())
  (x, y, z) = (direction.x * way.x, direction.y * way.y, direction.z * way.z)
  unseal(products(along.abs(), rounded.abs()).sum())
  term_error(direction.x, way.x)
  term_error(direction.y, way.y)
  term_error(direction.z, way.z)
  large_dot_error(along, rounded, scale)
  terms = Terms { x: fine(x), y: fine(y), z: fine(z) }
  add_terms(products(along, rounded), terms, products(along.abs(), rounded.abs()), scale)
  add_wide(x, y, z, scale)
  add_up_along(
    F64(along.dot(rounded)),
    products(along, rounded).sum(),
    terms.sum(),
    fine(x + y + z),
    scale,
  )
}

spec fn is_term(rounded: F64, exact: F64, most: F64) -> Bool {
  0.0 <= most <= 1e29
    and is_within(rounded, 1.001 * most + tiny)
    and is_within(exact, 1.001 * most + tiny)
    and is_near(rounded, exact, 2.1 * rounding * most + tiny)
}

proof fn term_error(part: Component, length: Span) {
  spec most = product(F32(part).abs(), F32(length).abs())

  claim is_wide(part * length)
    and is_term(product(F32(part), F32(length)), fine(part * length), most)

  (high, low) = (part * length / word, part * length % word)
  unseal(joined(high, low))

  // There's a lemma for each pair of signs.
  if part == 0 or length == 0 { zero_term(part, length, high, low) }
  if part > 0 and length > 0 { plus_by_plus(part, length, high, low) }
  if part > 0 and length < 0 { plus_by_minus(part, length, high, low) }
  if part < 0 and length > 0 { minus_by_plus(part, length, high, low) }
  if part < 0 and length < 0 { minus_by_minus(part, length, high, low) }
}

spec fn is_term_of(part: Component, length: Span, high: Component, low: Component) -> Bool {
  is_term(
    F64(F32(part)) * F64(F32(length)),
    joined(high, low),
    F64(F32(part).abs()) * F64(F32(length).abs()),
  )
}

proof fn zero_term(part: Component, length: Span, high: Component, low: Component) {
  require part == 0 or length == 0, high == 0, low == 0
  claim is_term_of(part, length, high, low)
}

// The prover only finds these one pair of signs at a time.
proof fn plus_by_plus(part: Component, length: Span, high: Component, low: Component) {
  require part * length == high * word + low, part >= 1, length >= 1, high >= 0, low >= 0
  claim is_term_of(part, length, high, low)
}

proof fn plus_by_minus(part: Component, length: Span, high: Component, low: Component) {
  require part * length == high * word + low, part >= 1, length <= -1, high <= 0, low <= 0
  claim is_term_of(part, length, high, low)
}

proof fn minus_by_plus(part: Component, length: Span, high: Component, low: Component) {
  require part * length == high * word + low, part <= -1, length >= 1, high <= 0, low <= 0
  claim is_term_of(part, length, high, low)
}

proof fn minus_by_minus(part: Component, length: Span, high: Component, low: Component) {
  require part * length == high * word + low, part <= -1, length <= -1, high >= 0, low >= 0
  claim is_term_of(part, length, high, low)
}

proof fn large_dot_error(along: Vector, way: Vector, scale: F64) {
  require along.is_within(1e19),
    way.is_within(5e9),
    0.5 <= scale <= 1e30,
    weight(along, way) <= scale
  claim is_near(F64(along.dot(way)), products(along, way).sum(), 3.1 * rounding * scale)

  unseal(products(along, way).sum())
  unseal_dot(along, way)
  unseal_dot(along.abs(), way.abs())
}

proof fn add_terms(rounded: Terms, exact: Terms, most: Terms, scale: F64) {
  require is_large_scale(scale), most.sum() <= scale
  require is_term(rounded.x, exact.x, most.x),
    is_term(rounded.y, exact.y, most.y),
    is_term(rounded.z, exact.z, most.z)
  claim is_near(rounded.sum(), exact.sum(), 2.2 * rounding * scale)
  claim is_within(rounded.sum(), 1.01 * scale) and is_within(exact.sum(), 1.01 * scale)
  claim is_within(exact.x, 1.01 * scale)
    and is_within(exact.y, 1.01 * scale)
    and is_within(exact.z, 1.01 * scale)
}

// A number's two parts have the same sign, so neither is larger than the number.
spec fn are_parts(high: Component, low: Component, most: F64) -> Bool {
  -word < low < word
    and is_within(F64(high) * 1_099_511_627_776.0, most)
    and is_within(F64(low), most)
}

proof fn split_wide(number: Int, most: F64, scale: F64) {
  require is_wide(number),
    is_large_scale(scale),
    0.0 <= most <= 1.1 * scale,
    is_within(fine(number), most)
  claim are_parts(number / word, number % word, 1.2 * scale)
  claim identical(fine(number), joined(number / word, number % word))

  unseal(joined(number / word, number % word))
  parts_are_within(number / word, number % word, most, scale)
}

proof fn parts_are_within(high: Component, low: Component, most: F64, scale: F64) {
  require (high >= 0 and 0 <= low < word) or (high <= 0 and -word < low <= 0)
  require is_large_scale(scale), 0.0 <= most <= 1.1 * scale, is_within(joined(high, low), most)
  claim are_parts(high, low, 1.2 * scale)
}

proof fn add_wide(x: Int, y: Int, z: Int, scale: F64) {
  require is_wide(x), is_wide(y), is_wide(z), is_wide(x + y + z), is_large_scale(scale)
  require is_within(fine(x), 1.01 * scale),
    is_within(fine(y), 1.01 * scale),
    is_within(fine(z), 1.01 * scale)
  claim is_near(fine(x) + fine(y) + fine(z), fine(x + y + z), 0.2 * rounding * scale)
  claim is_within(fine(x + y + z), 4.0 * scale)

  sum = x + y + z
  split_wide(x, 1.01 * scale, scale)
  split_wide(y, 1.01 * scale, scale)
  split_wide(z, 1.01 * scale, scale)
  unseal(joined(sum / word, sum % word))
  add_parts(
    x / word,
    x % word,
    y / word,
    y % word,
    z / word,
    z % word,
    sum / word,
    sum % word,
    scale,
  )
}

proof fn add_parts(
  a: Component,
  b: Component,
  c: Component,
  d: Component,
  e: Component,
  f: Component,
  high: Component,
  low: Component,
  scale: F64,
) {
  require is_large_scale(scale),
    are_parts(a, b, 1.2 * scale),
    are_parts(c, d, 1.2 * scale),
    are_parts(e, f, 1.2 * scale)
  require is_within(joined(a, b), 1.01 * scale),
    is_within(joined(c, d), 1.01 * scale),
    is_within(joined(e, f), 1.01 * scale)
  require (high >= 0 and 0 <= low < word) or (high <= 0 and -word < low <= 0)
  require high * word + low == (a + c + e) * word + b + d + f
  claim is_near(
    joined(a, b) + joined(c, d) + joined(e, f),
    joined(high, low),
    0.2 * rounding * scale,
  )
  claim is_within(joined(high, low), 4.0 * scale)

  prove are_parts(high, low, 8.0 * scale)
}

proof fn add_up_along(height: F64, products: F64, terms: F64, exact: F64, scale: F64) {
  require is_large_scale(scale),
    is_within(products, 1.01 * scale),
    is_within(terms, 1.01 * scale),
    is_within(exact, 4.0 * scale)
  require is_near(height, products, 3.1 * rounding * scale),
    is_near(products, terms, 2.2 * rounding * scale)
  require is_near(terms, exact, 0.2 * rounding * scale)
  claim is_within(height, 1.1 * scale) and is_within(exact, 1.1 * scale)
  claim is_near(height, exact, 5.6 * rounding * scale)
}

pub proof fn fine_is_in_order(low: Int, high: Int, scale: F64) {
  require is_wide(low), is_wide(high), low <= high, is_large_scale(scale)
  require is_within(fine(low), 1.1 * scale), is_within(fine(high), 1.1 * scale)
  claim fine(low) <= fine(high) + 0.1 * rounding * scale

  split_wide(low, 1.1 * scale, scale)
  split_wide(high, 1.1 * scale, scale)
  compare_parts(low / word, low % word, high / word, high % word, scale)
}

proof fn compare_parts(a: Component, b: Component, c: Component, d: Component, scale: F64) {
  require is_large_scale(scale), are_parts(a, b, 1.2 * scale), are_parts(c, d, 1.2 * scale)
  require a * word + b <= c * word + d
  claim joined(a, b) <= joined(c, d) + 0.1 * rounding * scale
}

pub proof fn fine_keeps_sign(number: Int) {
  claim if number >= 0 { fine(number) >= 0.0 }
  claim if number <= 0 { fine(number) <= 0.0 }
}

// A term is either 0 or at least 1, and so is a weight.
pub proof fn weight_range(direction: Direction, way: Way) {
  spec most = weight(Vector.along(direction), way.rounded())
  spec is_zero = (direction.x == 0 or way.x == 0)
    and (direction.y == 0 or way.y == 0)
    and (direction.z == 0 or way.z == 0)

  claim 0.0 <= most <= 2e29 and (is_zero or most >= 0.5)

  term_range(direction.x, way.x)
  term_range(direction.y, way.y)
  term_range(direction.z, way.z)
  unseal(products(Vector.along(direction).abs(), way.rounded().abs()).sum())
}

proof fn term_range(part: Component, length: Span) {
  spec most = product(F32(part).abs(), F32(length).abs())

  claim 0.0 <= most <= 5e28 and (part == 0 or length == 0 or most >= 0.9)

  unseal(F64(F32(part).abs()) * F64(F32(length).abs()))
}
