// Gaps are compared by their squares. These show that they're still ordered as numbers are.

part of gap

// If a < b and b <= c, then a < c.
pub proof fn less_is_transitive(a: Int, p: Direction, b: Int, q: Direction, c: Int, r: Direction) {
  claim if is_less(a, p, b, q) and not is_less(c, r, b, q) { is_less(a, p, c, r) }

  fractions_in_order(a * a.abs(), norm(p), b * b.abs(), norm(q), c * c.abs(), norm(r))
}

// If a <= b, then b is at least anything that a is.
pub proof fn greater_is_at_least(a: Int, p: Direction, b: Int, q: Direction, least: Int) {
  claim if is_at_least(a, p, least) and not is_less(b, q, a, p) { is_at_least(b, q, least) }

  fractions_in_order(b * b.abs(), norm(q), least * least, 1, a * a.abs(), norm(p))
}

pub proof fn more_is_not_less(a: Int, b: Int, along: Direction) {
  claim if a <= b { not is_less(b, along, a, along) }
}

// If `short` isn't enough, and `scaled / parts` is, then that's the greater.
pub proof fn enough_is_greater(short: Int, scaled: Int, parts: Int, along: Direction, least: Int) {
  claim if parts > 0
      and not is_at_least(short, along, least)
      and is_at_least(scaled, along, parts * least) {
    scaled > parts * short
  }

  if parts > 0 and not is_at_least(short, along, least) and 0 <= scaled <= parts * short {
    product_grows(scaled, scaled, parts * short, parts * short)
  }
}

pub proof fn gaps_add_up(a: Int, a_least: Int, b: Int, b_least: Int, along: Direction) {
  require a_least >= 0, b_least >= 0, is_at_least(a, along, a_least), is_at_least(b, along, b_least)
  claim is_at_least(a + b, along, a_least + b_least)

  product_is_enough(a, a_least, b, b_least, norm(along))
}

proof fn product_is_enough(a: Int, p: Int, b: Int, q: Int, n: Int) {
  require a >= 0, b >= 0, p >= 0, q >= 0, n > 0, a * a >= n * p * p, b * b >= n * q * q
  claim a * b >= n * p * q

  product_grows(n * p * p, n * q * q, a * a, b * b)
  root_is_ordered(n * p * q, a * b)
}

proof fn root_is_ordered(a: Int, b: Int) {
  require b >= 0, a * a <= b * b
  claim a <= b
}

pub proof fn gap_scales(scaled: Int, least: Int, factor: Int, along: Direction) {
  require factor >= 0, is_at_least(scaled, along, least)
  claim is_at_least(factor * scaled, along, factor * least)
}

pub proof fn less_is_kept(scaled: Int, least: Int, less: Int, along: Direction) {
  require 0 <= less <= least, is_at_least(scaled, along, least)
  claim is_at_least(scaled, along, less)
}

// If a/p < b/q and b/q <= c/r, then a/p < c/r.
proof fn fractions_in_order(a: Int, p: Int, b: Int, q: Int, c: Int, r: Int) {
  require p > 0, q > 0, r > 0
  claim if a * q < b * p and b * r <= c * q { a * r < c * p }
}
