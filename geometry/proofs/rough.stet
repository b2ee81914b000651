// How far the rounded arithmetic can be from the exact.
//
// A proof has no real numbers, so it goes in two stages. An F32 is compared with a *fine* value,
// which is the same formula in F64s, and that's compared with whole numbers. Errors are counted in
// roundings of a `scale`, which is at least the length of the vectors along the axes.

part of rough

// More than all that underflow can lose.
pub const tiny = 1e-30

// This is one range. It's written in bands, so that the prover takes one at a time. In each band
// the F64s' own errors have a fixed bound, which is far less than a rounding of the scale.
pub spec fn is_scale(scale: F64) -> Bool {
  1e-9 <= scale <= 1e-4
    or 1e-4 <= scale <= 1e1
    or 1e1 <= scale <= 1e6
    or 1e6 <= scale <= 1e11
    or 1e11 <= scale <= 1e15
}

pub spec fn is_near(a: F64, b: F64, error: F64) -> Bool { a <= b + error and b <= a + error }

pub spec fn is_within(number: F64, most: F64) -> Bool { -most <= number <= most }

pub spec fn Vector.is_within(self, most: F32) -> Bool {
  -most <= @x <= most and -most <= @y <= most and -most <= @z <= most
}

// No larger than a slope.
pub spec fn Vector.is_small(self) -> Bool { @is_within(1.01) }

// No larger than the ways between a few points.
pub spec fn Vector.is_tame(self) -> Bool { @is_within(1e11) }

// The number itself. The prover won't unfold this far, so it takes a sealed formula as one unknown,
// and isn't led off by its terms. It would look inside a function that's only `opaque`.
pub spec fn sealed(number: F64) -> F64 { wrapped(number, 1000) }

spec fn wrapped(number: F64, depth: Int) -> F64 {
  opaque

  if depth <= 0 { number } else { wrapped(number, depth - 1) }
}

pub proof fn unseal(number: F64) { claim identical(sealed(number), number) }

pub spec fn product(a: F32, b: F32) -> F64 { sealed(F64(a) * F64(b)) }

spec fn size(a: F32) -> F64 { sealed(F64(a).abs()) }

spec data Terms { x: F64, y: F64, z: F64 }

spec fn Terms.sum(self) -> F64 { @x + @y + @z }

spec fn products(a: Vector, b: Vector) -> Terms {
  Terms { x: product(a.x, b.x), y: product(a.y, b.y), z: product(a.z, b.z) }
}

spec fn sizes(vector: Vector) -> Terms {
  Terms { x: size(vector.x), y: size(vector.y), z: size(vector.z) }
}

pub spec fn Vector.fine_dot(self, other: Vector) -> F64 { sealed(products(self, other).sum()) }

pub spec fn Vector.fine_walk(self) -> F64 { sealed(sizes(self).sum()) }

pub proof fn unseal_dot(a: Vector, b: Vector) {
  claim identical(a.fine_dot(b), F64(a.x) * F64(b.x) + F64(a.y) * F64(b.y) + F64(a.z) * F64(b.z))
}

proof fn unseal_walk(vector: Vector) {
  claim identical(
    vector.fine_walk(),
    F64(vector.x).abs() + F64(vector.y).abs() + F64(vector.z).abs(),
  )
}

pub proof fn walk_range(vector: Vector) {
  require vector.is_tame()
  claim 0.0 <= vector.fine_walk() <= 4e11

  unseal_walk(vector)
}

pub proof fn walk_error(vector: Vector) {
  require vector.is_tame()
  claim is_near(F64(vector.walk()), vector.fine_walk(), 0.001 * vector.fine_walk() + tiny)
  claim 0.0 <= vector.walk() <= 4e11 and 0.0 <= vector.fine_walk() <= 4e11
  claim if vector.is_within(5e9) { vector.fine_walk() <= 2e10 }
  claim if vector.is_within(1e10) { vector.fine_walk() <= 4e10 }

  unseal_walk(vector)
}

pub proof fn height_is_tame(slope: Vector, frame: Frame, point: Point) {
  require slope.is_within(1.001)
  claim -2e10 <= slope.dot(frame.place(point)) <= 2e10
}

pub proof fn dot_size(slope: Vector, way: Vector, scale: F64) {
  require slope.is_small(), way.is_tame(), 1e-9 <= scale <= 1e15, way.fine_walk() <= scale
  claim is_within(slope.fine_dot(way), 1.02 * scale)

  unseal_dot(slope, way)
  unseal_walk(way)
}

proof fn dot_error(slope: Vector, way: Vector, plus: F32, scale: F64) {
  require slope.is_small(), way.is_tame(), -1e14 <= plus <= 1e14
  require 1e-9 <= scale <= 1e15, way.fine_walk() + F64(plus).abs() <= scale
  claim is_near(F64(slope.dot(way, plus)), slope.fine_dot(way) + F64(plus), 3.2 * rounding * scale)

  unseal_dot(slope, way)
  unseal_walk(way)
}

// The way is at most `length` long, and what's added to its height is at most `more`.
pub proof fn sum_error(slope: Vector, way: Vector, plus: F32, length: F64, more: F64) {
  require slope.is_small(), way.is_tame(), 1e-9 <= length <= 5e13, 0.0 <= more <= 5e13
  require way.fine_walk() <= length, is_within(F64(plus), more)
  claim is_within(slope.fine_dot(way), 1.02 * length)
  claim is_near(
    F64(slope.dot(way, plus)),
    slope.fine_dot(way) + F64(plus),
    3.3 * rounding * (length + more),
  )
  claim is_within(F64(slope.dot(way, plus)), 1.03 * (length + more))

  walk_range(way)
  dot_size(slope, way, length)
  dot_error(slope, way, plus, 1.01 * (length + more))
  loosen(F64(slope.dot(way, plus)), slope.fine_dot(way), F64(plus), length + more)
}

proof fn loosen(total: F64, height: F64, plus: F64, scale: F64) {
  require is_scale(scale), is_within(height, 1.03 * scale), is_within(plus, 1.03 * scale)
  require is_within(height + plus, 1.025 * scale)
  require is_near(total, height + plus, 3.2 * rounding * (1.01 * scale))
  claim is_near(total, height + plus, 3.3 * rounding * scale) and is_within(total, 1.03 * scale)
}

pub proof fn subtraction_error(a: F32, b: F32, scale: F64) {
  require 1e-9 <= scale <= 1e15,
    is_within(F64(a), scale),
    is_within(F64(b), scale),
    is_within(F64(a) - F64(b), scale)
  claim is_near(F64(a - b), F64(a) - F64(b), 1.01 * rounding * scale)
    and is_within(F64(a - b), 1.01 * scale)

  prove is_scale(scale)

  cases a >= b
}

pub proof fn height_error(slope: Vector, way: Vector, scale: F64) {
  require slope.is_small(), way.is_tame(), 1e-9 <= scale <= 1e15, way.fine_walk() <= scale
  claim is_near(F64(slope.dot(way)), slope.fine_dot(way), 3.2 * rounding * scale)

  unseal_dot(slope, way)
  unseal_walk(way)
}

pub proof fn difference_error(slope: Vector, a: Vector, b: Vector, scale: F64) {
  require slope.is_small(), a.is_within(4e10), b.is_within(4e10)
  require is_scale(scale), a.fine_walk() + b.fine_walk() <= scale
  claim a.minus(b).is_tame() and a.minus(b).fine_walk() <= 1.01 * scale
  claim is_near(
    slope.fine_dot(a.minus(b)),
    slope.fine_dot(a) - slope.fine_dot(b),
    1.3 * rounding * scale,
  )

  difference = a.minus(b)
  unseal(products(slope, difference).sum())
  unseal(products(slope, a).sum())
  unseal(products(slope, b).sum())
  unseal(sizes(a).sum())
  unseal(sizes(b).sum())
  unseal(sizes(difference).sum())
  difference_error_on_axis(slope.x, a.x, b.x)
  difference_error_on_axis(slope.y, a.y, b.y)
  difference_error_on_axis(slope.z, a.z, b.z)
  add_sizes(sizes(difference), sizes(a), sizes(b), scale)
  add_differences(
    products(slope, difference),
    products(slope, a),
    products(slope, b),
    sizes(a),
    sizes(b),
    scale,
  )
}

spec fn is_difference(term: F64, a: F64, b: F64, a_size: F64, b_size: F64) -> Bool {
  0.0 <= a_size <= 1e11
    and 0.0 <= b_size <= 1e11
    and is_within(a, 1.1 * a_size + tiny)
    and is_within(b, 1.1 * b_size + tiny)
    and is_within(term, 1.1 * (a_size + b_size) + tiny)
    and is_near(term, a - b, 1.1 * rounding * (a_size + b_size) + tiny)
}

spec fn is_at_most_both(term: F64, a: F64, b: F64) -> Bool {
  0.0 <= a <= 1e11 and 0.0 <= b <= 1e11 and 0.0 <= term <= 1.001 * (a + b) + tiny
}

proof fn add_sizes(terms: Terms, a: Terms, b: Terms, scale: F64) {
  require is_scale(scale), a.sum() + b.sum() <= scale
  require is_at_most_both(terms.x, a.x, b.x),
    is_at_most_both(terms.y, a.y, b.y),
    is_at_most_both(terms.z, a.z, b.z)
  claim terms.sum() <= 1.01 * scale
}

proof fn add_differences(
  terms: Terms,
  a: Terms,
  b: Terms,
  a_sizes: Terms,
  b_sizes: Terms,
  scale: F64,
) {
  require is_scale(scale), a_sizes.sum() + b_sizes.sum() <= scale
  require is_difference(terms.x, a.x, b.x, a_sizes.x, b_sizes.x)
  require is_difference(terms.y, a.y, b.y, a_sizes.y, b_sizes.y)
  require is_difference(terms.z, a.z, b.z, a_sizes.z, b_sizes.z)
  claim is_near(terms.sum(), a.sum() - b.sum(), 1.3 * rounding * scale)
}

proof fn difference_error_on_axis(slope: F32, a: F32, b: F32) {
  require -1.01 <= slope <= 1.01, -4e10 <= a <= 4e10, -4e10 <= b <= 4e10
  claim is_difference(product(slope, a - b), product(slope, a), product(slope, b), size(a), size(b))
  claim is_at_most_both(size(a - b), size(a), size(b))

  unseal(F64(a).abs())
  unseal(F64(b).abs())
  unseal(F64(a - b).abs())
  unseal(F64(slope) * F64(a - b))
  unseal(F64(slope) * F64(a))
  unseal(F64(slope) * F64(b))
}

pub proof fn reverse_error(slope: Vector, way: Vector, scale: F64) {
  spec back = way.times(-1.0)

  require slope.is_small(), way.is_within(5e9), 1e-9 <= scale <= 1e15, way.fine_walk() <= scale

  claim back.is_tame() and back.fine_walk() <= 1.001 * scale
  claim is_near(slope.fine_dot(back), -slope.fine_dot(way), 1.1 * rounding * scale)

  unseal_walk(way)
  unseal_walk(back)
  unseal_dot(slope, way)
  unseal_dot(slope, back)
}

pub proof fn abs_size(way: Vector, scale: F64) {
  require way.is_tame(), 1e-9 <= scale <= 1e15, way.fine_walk() <= scale
  claim way.abs().is_tame() and way.abs().fine_walk() <= 1.001 * scale

  unseal_walk(way)
  unseal_walk(way.abs())
}

// How many roundings a slope can be outside the cone that was made to hold it.
pub const max_slop = 11.0

// The slope is in the cone, or outside it by at most so many roundings.
pub spec fn Cone.holds(self, slope: Vector, roundings: F64) -> Bool {
  @middle.is_small()
    and @spread.is_small()
    and is_near(F64(slope.x), F64(@middle.x), F64(@spread.x) + roundings * rounding)
    and is_near(F64(slope.y), F64(@middle.y), F64(@spread.y) + roundings * rounding)
    and is_near(F64(slope.z), F64(@middle.z), F64(@spread.z) + roundings * rounding)
}

// A cone bounds the height of any way along each of its slopes.
pub proof fn cone_error(cone: Cone, slope: Vector, way: Vector, scale: F64) {
  require cone.holds(slope, max_slop), slope.is_small(), way.is_tame()
  require is_scale(scale), way.fine_walk() <= scale
  claim slope.fine_dot(way)
    <= cone.middle.fine_dot(way) + cone.spread.fine_dot(way.abs()) + 11.2 * rounding * scale

  Cone { middle, spread } = cone
  unseal(sizes(way).sum())
  cone_error_on_axis(slope.x, middle.x, spread.x, way.x)
  cone_error_on_axis(slope.y, middle.y, spread.y, way.y)
  cone_error_on_axis(slope.z, middle.z, spread.z, way.z)
  add_bounds(
    products(slope, way),
    products(middle, way),
    products(spread, way.abs()),
    sizes(way),
    scale,
  )
}

spec fn is_bounded(term: F64, middle: F64, spread: F64, length: F64) -> Bool {
  0.0 <= length <= 2e11
    and is_within(term, 1.1 * length + tiny)
    and is_within(middle, 1.1 * length + tiny)
    and is_within(spread, 1.1 * length + tiny)
    and term <= middle + spread + 11.1 * rounding * length + tiny
}

proof fn cone_error_on_axis(slope: F32, middle: F32, spread: F32, length: F32) {
  require -1.01 <= slope <= 1.01, -1.01 <= middle <= 1.01, -1.01 <= spread <= 1.01
  require -1e11 <= length <= 1e11,
    is_near(F64(slope), F64(middle), F64(spread) + max_slop * rounding)
  claim is_bounded(
    product(slope, length),
    product(middle, length),
    product(spread, length.abs()),
    size(length),
  )

  unseal(F64(length).abs())
  unseal(F64(slope) * F64(length))
  unseal(F64(middle) * F64(length))
  unseal(F64(spread) * F64(length.abs()))
}

proof fn add_bounds(terms: Terms, middles: Terms, spreads: Terms, lengths: Terms, scale: F64) {
  require is_scale(scale), lengths.sum() <= scale
  require is_bounded(terms.x, middles.x, spreads.x, lengths.x)
  require is_bounded(terms.y, middles.y, spreads.y, lengths.y)
  require is_bounded(terms.z, middles.z, spreads.z, lengths.z)
  claim terms.sum() <= middles.sum() + spreads.sum() + 11.2 * rounding * scale
}

pub type Span = Int where -4_000_000_000 <= it <= 4_000_000_000

// An exact vector, such as a point's place in a frame.
pub spec data Way { x: Span, y: Span, z: Span }

pub spec fn Way.rounded(self) -> Vector { Vector { x: F32(@x), y: F32(@y), z: F32(@z) } }

pub spec fn Way.walk(self) -> Int { @x.abs() + @y.abs() + @z.abs() }

pub spec fn Way.height(self, normal: Direction) -> Int {
  normal.x * @x + normal.y * @y + normal.z * @z
}

pub spec fn Frame.way_to(self, point: Point) -> Way {
  Way { x: point.x - @center.x, y: point.y - @center.y, z: point.z - @center.z }
}

pub spec fn in_ticks(part: Int, whole: Int) -> Int {
  if whole > 0 { part * ticks_per_unit / whole } else { 0 }
}

// The way's height along the normal's slope, which is off by at most a tick for each unit walked.
pub spec fn Way.ticks(self, normal: Direction) -> Int {
  opaque

  largest = normal.largest_part()
  in_ticks(normal.x, largest) * @x
    + in_ticks(normal.y, largest) * @y
    + in_ticks(normal.z, largest) * @z
}

pub proof fn ticks_error(normal: Direction, way: Way) {
  claim (way.ticks(normal) * normal.largest_part() - ticks_per_unit * way.height(normal)).abs()
    <= way.walk() * normal.largest_part()

  ticks_error_on_axis(normal.x, normal.largest_part(), way.x)
  ticks_error_on_axis(normal.y, normal.largest_part(), way.y)
  ticks_error_on_axis(normal.z, normal.largest_part(), way.z)
}

pub proof fn ticks_error_on_axis(part: Int, whole: Int, length: Int) {
  require whole > 0
  claim (in_ticks(part, whole) * length * whole - ticks_per_unit * part * length).abs()
    <= length.abs() * whole
}

pub proof fn slope_is_small(normal: Direction) {
  claim Vector.slope_of(normal).is_within(1.001)

  share_error(normal.x, normal.largest_part())
  share_error(normal.y, normal.largest_part())
  share_error(normal.z, normal.largest_part())
}

pub proof fn share_error(part: Component, whole: Component) {
  require whole > 0, -whole <= part <= whole
  claim share(part, whole).abs() <= 1.001
  claim in_ticks(part, whole).abs() <= ticks_per_unit
  claim (F64(share(part, whole)) * F64(ticks_per_unit) - F64(in_ticks(part, whole))).abs() <= 20.0

  exact = F64(part) / F64(whole)
  prove exact.abs() <= 1.001
  prove in_ticks(part, whole).abs() <= ticks_per_unit
  prove (F64(share(part, whole)) - exact).abs() <= 1.01 * rounding
  prove (F64(in_ticks(part, whole)) - exact * F64(ticks_per_unit)).abs() <= 2.0
}

// The fine value of so many ticks.
pub spec fn units(ticks: Int) -> F64 { F64(ticks) * tick }

// This is where the rounded numbers meet the whole ones.
pub proof fn slope_error(normal: Direction, way: Way, scale: F64) {
  require is_scale(scale), F64(way.walk()) <= scale
  claim way.ticks(normal).abs() <= way.walk() * ticks_per_unit
  claim is_near(
    Vector.slope_of(normal).fine_dot(way.rounded()),
    units(way.ticks(normal)),
    2.5 * rounding * scale,
  )

  (slope, largest) = (Vector.slope_of(normal), normal.largest_part())
  unseal(products(slope, way.rounded()).sum())
  (x, y, z) =
    (in_ticks(normal.x, largest), in_ticks(normal.y, largest), in_ticks(normal.z, largest))
  share_error(normal.x, largest)
  share_error(normal.y, largest)
  share_error(normal.z, largest)
  slope_error_on_axis(slope.x, x, way.x)
  slope_error_on_axis(slope.y, y, way.y)
  slope_error_on_axis(slope.z, z, way.z)
  add_ticks(
    product(slope.x, F32(way.x)),
    product(slope.y, F32(way.y)),
    product(slope.z, F32(way.z)),
    x * way.x,
    y * way.y,
    z * way.z,
    way.x.abs(),
    way.y.abs(),
    way.z.abs(),
    scale,
  )
}

spec fn is_in_ticks(term: F64, ticks: Int, length: Int) -> Bool {
  0 <= length <= 4_000_000_000
    and -length * ticks_per_unit <= ticks <= length * ticks_per_unit
    and is_within(term, 1.1 * F64(length) + tiny)
    and is_near(term, units(ticks), 2.4 * rounding * F64(length) + tiny)
}

proof fn slope_error_on_axis(slope: F32, ticks: Span, length: Span) {
  require slope.abs() <= 1.001, ticks.abs() <= ticks_per_unit
  require (F64(slope) * F64(ticks_per_unit) - F64(ticks)).abs() <= 20.0
  claim is_in_ticks(product(slope, F32(length)), ticks * length, length.abs())

  unseal(F64(slope) * F64(F32(length)))
  cases length >= 0
}

proof fn add_ticks(
  a: F64,
  b: F64,
  c: F64,
  x: Component,
  y: Component,
  z: Component,
  i: Span,
  j: Span,
  k: Span,
  scale: F64,
) {
  require is_in_ticks(a, x, i), is_in_ticks(b, y, j), is_in_ticks(c, z, k)
  require is_scale(scale), F64(i + j + k) <= scale
  claim is_near(a + b + c, units(x + y + z), 2.5 * rounding * scale)
}

pub proof fn rounding_error(way: Way, reach: Reach) {
  require way.walk() <= reach
  claim way.rounded().is_within(5e9) and way.rounded().fine_walk() <= 1.01 * F64(reach)

  unseal_walk(way.rounded())
}

// A scale for any point that the frame covers.
pub spec fn Frame.scale(self) -> F64 { 1.01 * F64(@reach) }

pub proof fn place_error(frame: Frame, normal: Direction, point: Point) {
  spec place = frame.place(point)
  spec slope = Vector.slope_of(normal)
  spec ticks = frame.way_to(point).ticks(normal)

  require frame.covers(point)

  claim slope.is_small() and place.is_within(5e9) and place.fine_walk() <= frame.scale()
  claim ticks.abs() <= frame.reach * ticks_per_unit
  claim is_near(slope.fine_dot(place), units(ticks), 2.5 * rounding * frame.scale())
  claim is_near(F64(slope.dot(place)), slope.fine_dot(place), 3.2 * rounding * frame.scale())
  claim is_within(slope.fine_dot(place), 1.02 * frame.scale())

  slope_is_small(normal)
  rounding_error(frame.way_to(point), frame.reach)
  slope_error(normal, frame.way_to(point), frame.scale())
  height_error(slope, place, frame.scale())
  dot_size(slope, place, frame.scale())
}

// Rounding can't put a lower point much above a higher one.
pub proof fn order_error(frame: Frame, normal: Direction, high: Point, low: Point) {
  spec slope = Vector.slope_of(normal)

  require frame.covers(high), frame.covers(low), normal.height(high) >= normal.height(low)

  claim slope.fine_dot(frame.place(low))
    <= slope.fine_dot(frame.place(high)) + 5.2 * rounding * frame.scale()

  (up, down) = (frame.way_to(high), frame.way_to(low))
  place_error(frame, normal, high)
  place_error(frame, normal, low)
  ticks_error(normal, up)
  ticks_error(normal, down)
  prove down.ticks(normal) <= up.ticks(normal) + up.walk() + down.walk()
  compare_ticks(
    slope.fine_dot(frame.place(high)),
    slope.fine_dot(frame.place(low)),
    up.ticks(normal),
    down.ticks(normal),
    frame.reach,
    frame.scale(),
  )
}

proof fn compare_ticks(
  high: F64,
  low: F64,
  up: Component,
  down: Component,
  reach: Reach,
  scale: F64,
) {
  require is_scale(scale), F64(reach) <= scale, down <= up + 2 * reach
  require up.abs() <= reach * ticks_per_unit, down.abs() <= reach * ticks_per_unit
  require is_within(high, 1.02 * scale), is_near(high, units(up), 2.5 * rounding * scale)
  require is_within(low, 1.02 * scale), is_near(low, units(down), 2.5 * rounding * scale)
  claim low <= high + 5.2 * rounding * scale
}

pub proof fn length_error(way: Way) {
  claim way.rounded().is_within(5e9)
  claim is_near(way.rounded().fine_walk(), F64(way.walk()), 0.001 * F64(way.walk()) + tiny)

  unseal_walk(way.rounded())
}

pub proof fn dot_by_terms(a: Vector, b: Vector) {
  claim identical(a.fine_dot(b), product(a.x, b.x) + product(a.y, b.y) + product(a.z, b.z))
}
