// The largest cube that's within some borders and a box, as the box grows around its center.
//
// A cube that's a unit wide always holds a whole point, so the largest is the likeliest place for
// one. Finding it is the same job as planning a gem that's a cube, so this uses planning's search.
// The borders and the box's sides stand for the crystal, and the allowance is 0, since a border has
// already been moved in by the real one.

import ../geometry/space { Direction, Point }
import ../planning/limit { Limit }
import ../planning/peak { Climb, Peak }
import ./border { Border, Radius }

pub type Cube {
  center: Point,
  radius: Radius,
  // Its limits are the box's sides, and then the borders that are `cutting` the box.
  climb: Climb,
  cutting: List<Border>,
  others: List<Border>,
}

const sides = [(1, 0, 0), (-1, 0, 0), (0, 1, 0), (0, -1, 0), (0, 0, 1), (0, 0, -1)]

pub fn Cube.new(center: Point, take borders: List<Border>) -> Cube {
  limits = sides.map(((x, y, z)) => {
    normal = Direction { x, y, z }
    limit_of(Border { normal, top: normal.height(center) }, center)
  })

  Cube { center, radius: 0, climb: Climb.new(limits, allowance: 0), cutting: [], others: borders }
}

// Grows the box. Returns the cube's rounded middle, which the cube holds if it's a unit wide, and
// the borders that keep it from being larger.
pub fn Cube.grow_box(edit self, radius: Radius) -> (Point?, List<Border>) {
  require radius >= @radius

  for side in 0..sides.size { @climb.ease(side, radius - @radius) }
  @radius = radius
  for at in reverse 0..@others.size {
    if not @others[at].cuts(@center, radius) { continue }
    border = @others.swap_remove(at)
    @climb.add(limit_of(border, @center))
    @cutting.push(border)
  }

  Peak { shift, faces, .. } = @climb.peak(origin: @center)
  (shift, faces.filter(face => face >= sides.size).map(face => @cutting[face - sides.size]))
}

// The gem is the cube from -1 to 1, whose extreme corner has the signs of the normal. The offset is
// measured from the box's center, so that the search's floats leave few limits in doubt near there.
fn limit_of(border: Border, center: Point) -> Limit {
  Border { normal, top } = border
  corner = Point { x: i32(normal.x.sign()), y: i32(normal.y.sign()), z: i32(normal.z.sign()) }
  Limit { normal, offset: top - normal.height(center), corner }
}
