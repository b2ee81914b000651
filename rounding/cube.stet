// The largest cube that's within some borders and a box, as the box grows around its center.

import ../geometry/space { Direction, Point }
import ../planning/limit { Limit }
import ../planning/peak { Climb, Peak }
import ./border { Border, Radius }

pub type Cube {
  center: Point,
  radius: Radius,
  // Its limits are the box's sides, and then the borders that are `cutting` the box.
  climb: Climb,
  cutting: List<Border>,
  others: List<Border>,
}

const sides = [(1, 0, 0), (-1, 0, 0), (0, 1, 0), (0, -1, 0), (0, 0, 1), (0, 0, -1)]

pub fn Cube.new(center: Point, take borders: List<Border>) -> Cube {
  var climb = Climb.new(center)
  for (x, y, z) in sides {
    normal = Direction { x, y, z }
    climb.add(limit_of(Border { normal, top: normal.height(center) }))
  }

  Cube { center, radius: 0, climb, cutting: [], others: borders }
}

// Grows the box. Returns the cube's rounded middle, which the cube holds if it's a unit wide, and
// the borders that keep it from being larger.
pub fn Cube.grow_box(edit self, radius: Radius) -> (Point?, List<Border>) {
  require radius >= @radius

  for side in 0..sides.size { @climb.ease(side, radius - @radius) }
  @radius = radius
  for at in reverse 0..@others.size {
    if not @others[at].cuts(@center, radius) { continue }
    border = @others.swap_remove(at)
    @climb.add(limit_of(border))
    @cutting.push(border)
  }

  Peak { shift, faces, .. } = @climb.peak()
  (shift, faces.filter(face => face >= sides.size).map(face => @cutting[face - sides.size]))
}

// What the border allows of a cube around the origin.
fn limit_of(border: Border) -> Limit {
  Border { normal, top } = border
  corner = Point { x: i32(normal.x.sign()), y: i32(normal.y.sign()), z: i32(normal.z.sign()) }
  Limit { normal, offset: top, corner }
}
