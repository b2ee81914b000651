// Checks that a list for a fine gem takes under a tenth as long as comparing every corner with
// every face does.

import gemfit { Allowance, CuttingList, Point, Shape, max_coordinate }
import random
import ../rounding/border { Border }
import ../tests/samples { ball, cone, globe }
import ../tests/stones { scanned_crystal }
import ../tests/timing { expect_quick, time_of }

data WrongPoints { shapes: Text, checksum: Int }

const max_times_as_long = 0.1

fn main() {
  stone = Shape.new(globe(40_000, max_coordinate))
  finer = Shape.new(globe(100_000, max_coordinate))
  for (name, crystal, gem, expected) in [
    ("40,000 in 40,000", stone, Shape.new(globe(40_000, 100_000_000)), 3607820785853493059),
    ("10,000 in 100,000", finer, Shape.new(globe(10_000, 100_000_000)), 6946826512441861705),
    ("a stone in itself", stone, stone, 2688290983674311541),
  ] {
    checksum = checksum_of(timed_list(name, crystal, gem, 1000).points)
    if checksum != expected { fail WrongPoints { shapes: name, checksum } }
  }

  // Nor may it depend on how evenly the corners are spread, on the units or on the allowance.
  var rng = random.new(1)
  gem = Shape.hull_of(ball(1, 20_000, max_coordinate))
  for (name, points, allowance) in [
    ("an uneven ball", ball(2, 20_000, max_coordinate), 0),
    ("a small ball", globe(20_000, 10_000), 10),
    ("a ball that's mostly allowance", globe(20_000, max_coordinate), 600_000_000),
    ("a scan", scanned_crystal(edit rng, 20_000), 50_000),
    ("a cone", cone(20_000), 1000),
  ] {
    _ = timed_list(name, Shape.hull_of(points), gem, Allowance(allowance))
  }
}

fn checksum_of(points: [Point]) -> Int {
  var sum = 0
  for point in points {
    for part in [point.x, point.y, point.z] { sum = sum *% 31 +% Int(part) }
  }

  sum
}

fn timed_list(name: Str, crystal: Shape, gem: Shape, allowance: Allowance) -> CuttingList {
  expect_quick(
    name,
    max_times_as_long,
    work: () => CuttingList.new(crystal, gem, allowance),
    yardstick: list => time_to_compare(crystal, list.points, allowance),
  )
}

// This is estimated from one point in a hundred.
fn time_to_compare(crystal: Shape, points: [Point], allowance: Allowance) -> Duration {
  borders = crystal.faces.map(face => Border.of(face, allowance))
  time = time_of(() => {
    for at in 0..points.size by 100 {
      if borders.count(border => border.cuts(points[at], 0)) > 0 {
        panic("a listed point keeps the allowance")
      }
    }
  })

  time * 100
}
