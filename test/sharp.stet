// Times lists for 150 corners that have far to go, in sharp crystals of 5,000. A script isn't
// optimized, so each is measured against its own plan, which takes about 7 ms when it is.

import gemfit { CuttingList, Plan, Point, Shape }
import ../tests/samples { circle, point, rounded }
import ../tests/timing { expect_quick, time_of }

data WrongMove { shape: Text, move: Text }

const allowance = 1
const max_times_as_long = 70.0

fn main() {
  for (height, expected) in [(3, "94906287.002"), (200, "1482908.212"), (50_000, "11581.138")] {
    name = "a lens {height} high"
    list = timed_list(name, lens(5000, 500_000_000, height), lens(148, 377_000_000, 1))
    move = list.greatest_move.to_fixed(3)
    if move != expected { fail WrongMove { shape: name, move } }
  }
}

// Its rim is exactly in a slanted plane.
fn lens(sides: Int, radius: Int, height: Int) -> List<Point> {
  [point(0, 0, height), point(0, 0, -height)] + circle(sides, 0).map(p => {
    z = p.x * radius / 1_000_000_000_000
    y = rounded((F64(radius).powi(2) - F64(1000 * z).powi(2)).sqrt())
    point(1000 * z, if p.y < 0 { -y } else { y }, z)
  })
}

fn timed_list(name: Str, crystal_points: [Point], gem_points: [Point]) -> CuttingList {
  (crystal, gem) = (Shape.hull_of(crystal_points), Shape.hull_of(gem_points))
  expect_quick(
    name,
    max_times_as_long,
    work: () => CuttingList.new(crystal, gem, allowance),
    yardstick: _ => time_of(() => { _ = Plan.new(crystal, gem, allowance) }),
  )
}
