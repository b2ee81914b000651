// Checks that no shape takes far longer to build than a ball of as many points does.

import gemfit { Point, Shape, max_coordinate }
import ../tests/samples { ball, facet, spiral }
import ../tests/tops { Rim, Top, topped }

data TooSlow { shape: Text, times_as_long: Int }

const count = 20_000

// At this size, and in a script's unoptimized build, n² steps take hundreds of times as long.
const max_times_as_long = 40

fn main() {
  usual = time_to_build(ball(1, count, max_coordinate))
  examine("a spiral under a small facet", spiral(count / 2) + facet(count / 2, 1_000_000), usual)

  // Each point of a small top can see much of a fine rim, which is what makes a hull hard.
  for rim in Rim.all {
    for top in Top.all {
      for size in [300, 10_000, 300_000] {
        examine("a {rim} under a {top} of {size}", topped(rim, top, count, size), usual)
      }
    }
  }
}

// A shape that's too slow is timed again, since the machine may have been busy for a moment.
fn examine(name: Str, points: [Point], usual: Duration) {
  var best = time_to_build(points)
  if best > usual * max_times_as_long { best = min(best, time_to_build(points)) }
  times_as_long = best.micros() / usual.micros()
  Console.print("{name}: {times_as_long} times as long")
  if best > usual * max_times_as_long { fail TooSlow { shape: name, times_as_long } }
}

fn time_to_build(points: [Point]) -> Duration {
  start = Clock.monotonic()
  _ = Shape.hull_of(points)
  Clock.monotonic() - start
}
