// Checks that no shape takes far longer to build than a ball of as many points does.

import gemfit { Point, Shape, max_coordinate }
import ../tests/samples { ball, facet, spiral }
import ../tests/timing { expect_quick, time_of }
import ../tests/tops { Rim, Top, topped }

const count = 20_000

// At this size, and in a script's unoptimized build, n² steps take hundreds of times as long.
const max_times_as_long = 40.0

fn main() {
  round = ball(1, count, max_coordinate)
  usual = time_of(() => build(round))
  examine("a spiral under a small facet", spiral(count / 2) + facet(count / 2, 1_000_000), usual)

  // Each point of a small top can see much of a fine rim, which is what makes a hull hard.
  for rim in Rim.all {
    for top in Top.all {
      for size in [300, 10_000, 300_000] {
        examine("a {rim} under a {top} of {size}", topped(rim, top, count, size), usual)
      }
    }
  }
}

fn examine(name: Str, points: [Point], usual: Duration) {
  expect_quick(name, max_times_as_long, work: () => build(points), yardstick: _ => usual)
}

fn build(points: [Point]) { _ = Shape.hull_of(points) }
