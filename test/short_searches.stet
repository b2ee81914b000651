// Counts a search's steps on gems of many sizes. Under a small top, many corners have many edges,
// but few have enough for a fan.

import gemfit { Shape, max_coordinate }
import ../tests/samples { point }
import ../tests/steps { lists_of, longest_search, step_limit }
import ../tests/tops { Rim, Top, topped }

data TooManySteps { shapes: List<Text> }

fn main() {
  var shapes = List<Text>()
  for rim in Rim.all {
    for top in Top.all {
      for size in [1_000_000, 30_000_000] {
        for count in 200..1024 by 14 {
          shape = Shape.hull_of(topped(rim, top, count, size) + [point(0, 0, -max_coordinate)])
          steps = longest_search(lists_of(shape.corners))
          if steps > step_limit(shape.corners.size) {
            shapes.push("{count} points in a {rim} and a {top} of {size} take {steps}")
          }
        }
      }
    }
  }

  if not shapes.is_empty() { fail TooManySteps { shapes } }
}
