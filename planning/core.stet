// The whole points of a crystal that keep an allowance, and the search for one near a place.
//
// A plan's corners only just keep the allowance, so the nearest whole point often doesn't. Another
// one beside it usually does, but a sharp tip or edge of the crystal may have none for a long way.

part proofs/core

import ../geometry/gap { Allowance, full_size }
import ../geometry/space { Direction, Point, edge }
import ../geometry/surface { Face }
import ./border { Border, is_clear, is_in_box }
import ./peak { Peak }
import ./place { Place }

pub type Core { borders: List<Border> }

pub fn Core.new(faces: [Face], allowance: Allowance) -> Core {
  claim every point: Point {
    result.holds(point) == every face in faces { is_clear(point, face, allowance) }
  }

  Core { borders: faces.map(face => Border.of(face, allowance)) }
}

// The core's nearest point, if it has one within 2 units. Otherwise this tries the roomiest spot in
// ever larger boxes, until one reaches the refuge, which has to be a point of the core.
pub fn Core.point_near(self, place: Place, refuge: Point) -> Point {
  claim @is_fair(result, place)

  start = place.rounded()
  prove every other: Point {
    if place.is_close_to(other) { is_in_box(other, start, block_radius) }
  } by {
    close_is_in_block(place, other)
  }

  if @nearest_around(start, place) is some(point) { return point }

  way = edge(start, refuge)
  var radius = 2 * block_radius
  while radius < max(max(way.x.abs(), way.y.abs()), way.z.abs()) {
    if @roomiest(start, radius) is some(spot) and @nearest_around(spot, place) is some(point) {
      return point
    }

    radius *= 2
  }

  @nearest_around(refuge, place) else panic("the refuge is in the core")
}

// The rounded middle of the largest cube that's in both the core and the box. If that cube is a
// unit wide, it holds this point.
fn Core.roomiest(self, center: Point, radius: Int) -> Point? {
  var borders = @cutting(center, radius)
  for (x, y, z) in [(1, 0, 0), (-1, 0, 0), (0, 1, 0), (0, -1, 0), (0, 0, 1), (0, 0, -1)] {
    normal = Direction { x, y, z }
    borders.push(Border { normal, top: normal.height(center) + radius })
  }

  Peak.find(borders.map(border => border.cube_limit()), 0).shift
}

fn Core.cutting(self, center: Point, radius: Int) -> List<Border> {
  @borders.filter(border => border.cuts(center, radius))
}

// A block of this radius around a rounded place has every whole point within 2 units of the place.
const block_radius = 2

// Of the core's points in the block around the center, the first that's nearest to the place.
fn Core.nearest_around(self, center: Point, place: Place) -> Point? {
  claim if result is some(point) { @holds(point) }
  claim every other: Point {
    if @holds(other) and is_in_box(other, center, block_radius) {
      result is some(point) and place.squared_move(point) <= place.squared_move(other)
    }
  }

  borders = @cutting(center, block_radius)
  block_around(center)
    .filter(point => borders.all(border => border.holds(point)))
    .min_by(point => place.squared_move(point))
}

// In order of x, then y, then z.
fn block_around(center: Point) -> List<Point> {
  claim every point: Point { is_in_box(point, center, block_radius) == result.has(point) }

  var block = List<Point>()
  for x in center.x - block_radius..center.x + block_radius + 1 {
    for y in center.y - block_radius..center.y + block_radius + 1 {
      for z in center.z - block_radius..center.z + block_radius + 1 {
        invariant is_block_before(block, center, x, y, z)

        if Point.of(x, y, z) is some(point) { block.push(point) }
      }
    }
  }

  block
}

pub spec fn Core.holds(self, point: Point) -> Bool {
  every border in @borders { border.holds(point) }
}

// The point is in the core, and no point of the core within 2 units of the place is nearer.
pub spec fn Core.is_fair(self, point: Point, place: Place) -> Bool {
  @holds(point) and every other: Point {
    if @holds(other) and place.is_close_to(other) {
      place.squared_move(point) <= place.squared_move(other)
    }
  }
}

// The block has just those of its points that come before (x, y, z).
spec fn is_block_before(block: [Point], center: Point, x: Int, y: Int, z: Int) -> Bool {
  every point: Point {
    block.has(point)
      == (is_in_box(point, center, block_radius)
        and (point.x < x or (point.x == x and (point.y < y or (point.y == y and point.z < z)))))
  }
}
