// The whole points of a crystal that keep an allowance, and the search for one near a place.
//
// A plan's corners only just keep the allowance, so the nearest whole point often doesn't.

import ../geometry/gap { Allowance, full_size, threshold }
import ../geometry/space { Direction, Point }
import ../geometry/surface { Face }
import ./place { Place }

pub type Core { borders: List<Border> }

// The greatest height along a face's normal at which a whole point keeps the allowance.
data Border { normal: Direction, top: i128 }

fn Border.of(face: Face, allowance: Allowance) -> Border {
  top = (face.offset * full_size - threshold(allowance, face.normal)).floor_div(full_size)
  Border { normal: face.normal, top }
}

fn Border.holds(self, point: Point) -> Bool { @normal.height(point) <= @top }

// Whether it cuts into the box that runs `radius` from the center along each axis.
fn Border.cuts(self, center: Point, radius: Int) -> Bool {
  slope = i128(@normal.x.abs()) + @normal.y.abs() + @normal.z.abs()
  @normal.height(center) + slope * radius > @top
}

pub fn Core.new(faces: [Face], allowance: Allowance) -> Core {
  Core { borders: faces.map(face => Border.of(face, allowance)) }
}

// A block of this radius around a rounded place has every whole point within 2 units of the place.
const block_radius = 2

// Of the core's points in the block around the center, the first that's nearest to the place.
fn Core.nearest_around(self, center: Point, place: Place) -> Point? {
  borders = @borders.filter(border => border.cuts(center, block_radius))
  block_around(center)
    .filter(point => borders.all(border => border.holds(point)))
    .min_by(point => place.squared_move(point))
}

// In order of x, then y, then z.
fn block_around(center: Point) -> List<Point> {
  var block = List<Point>()
  for x in center.x - block_radius..center.x + block_radius + 1 {
    for y in center.y - block_radius..center.y + block_radius + 1 {
      for z in center.z - block_radius..center.z + block_radius + 1 {
        if Point.of(x, y, z) is some(point) { block.push(point) }
      }
    }
  }

  block
}
