import ../tests/samples { cube, pyramid }
import ./peak { limits_of, peak_of }
import ./simplex { quad }

test "a peak rules out just the sizes that are past it" {
  limits = limits_of(cube(0, 1000), cube(-50, 50))
  peak = peak_of(limits, 10)
  expect rules_out(peak, limits, 10, 9_800_000_001)
  expect not rules_out(peak, limits, 10, 9_800_000_000)
}

test "weights that don't balance, or aren't positive, rule out nothing" {
  (weights, is_valid) = each(
    ([1, 1, 1, 1], true),
    ([2, 1, 1, 1], false),
    ([1, 2, 1, 1], false),
    ([1, 1, 2, 1], false),
    ([1, 1, 1, 2], false),
    ([0, 0, 0, 0], false),
    ([-1, -1, -1, -1], false),
  )

  peak = Peak {
    shift: none,
    faces: [0, 1, 2, 3],
    weights: quad(slot => Integer.from_int(weights[slot])),
  }

  expect rules_out(peak, limits_of(pyramid(100), pyramid(40)), 1, 9_000_000_000) == is_valid
}
