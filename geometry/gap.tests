import ../tests/samples { direction, point }

fn gap(scaled: i128, along: Direction) -> Gap { Gap { scaled: Integer.from_i128(scaled), along } }

test "equal gaps along different directions tie" {
  sign = each(-1, 0, 1)
  expect gap(sign * 15, direction(3, 4, 0)).compare(gap(sign * 9, direction(-1, 2, 2))) == 0
}

// The square of the first number is one less than twice the square of the second.
test "gaps that no float can tell apart are in order, on either side of a plane" {
  sign = each(-1, 1)
  slanted = gap(sign * 2_850_877_693_509_864_481, direction(1, 1, 0))
  square = gap(sign * 2_015_874_949_414_289_041, direction(0, 0, 1))
  expect slanted.compare(square) == -sign and square.compare(slanted) == sign
}

test "a gap keeps an allowance that it equals, and a negative one keeps none" {
  along = direction(3, 4, 0)
  expect gap(35 * full_size, along).keeps(7) and not gap(35 * full_size - 1, along).keeps(7)
  expect gap(0, along).keeps(0) and not gap(-1, along).keeps(0)
  expect not gap(-99 * full_size, along).keeps(7)
}

test "the deepest gap is exact" {
  (most, far) = (Int.max_value(), max_coordinate)
  (normal, corner) = (direction(most, most, most), point(far, far, far))
  deepest = Gap.of(normal, -normal.height(corner), corner, max_size, corner)
  expect deepest.scaled
    == Integer.from_int(most).mul_int(-3 * far).mul_int(max_size + 2 * full_size)
  expect (deepest.to_float() / 1e18).to_fixed(6) == "-3.464102"
}

test "a threshold is where a gap starts to keep an allowance" (units: Allowance, along: Direction) {
  least = threshold(units, along)
  expect gap(least, along).keeps(units) and not gap(least - 1, along).keeps(units)
}

test "the greatest threshold fits" {
  most = Int.max_value()
  expect threshold(max_allowance + 1, direction(most, most, most)) < i128(1) << 124
}
