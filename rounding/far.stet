// Finds a point of the core for a place that has none within 50 units, as in a very sharp edge.
//
// The point is proved to keep the allowance. Nothing is proved about how far away it is, and it may
// be far from the nearest.

import ../geometry/space { Point, edge }
import ./column { has_room }
import ./core { Core }
import ./cube { Cube }
import ./place { Place }

const first_box_radius = 4

// A point is looked for this far around each spot.
const spot_radius = 2

// Tries the roomiest spot in ever larger boxes around the place, until one reaches the refuge,
// which has to be a point of the core.
pub fn far_point(core: Core, place: Place, refuge: Point) -> Point {
  claim core.is_kept_by(result)

  start = place.rounded()
  way = edge(start, refuge)
  var cube = Cube.new(start, core.borders), radius = first_box_radius
  while radius < max(max(way.x.abs(), way.y.abs()), way.z.abs()) {
    // The few borders that stop the cube usually show that there's no point around it.
    if cube.grow_box(radius) is (some(spot), tightest)
        and has_room(spot, spot_radius, tightest)
        and core.nearest_around(spot, spot_radius, place) is some(point) {
      return point
    }

    radius *= 2
  }

  core.nearest_around(refuge, spot_radius, place) else panic("the refuge is in the core")
}
