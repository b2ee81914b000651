// Plans the largest round gem in a grown crystal, with and without room for the saw. Lengths are in
// micrometers.

import gemfit { Allowance, Direction, Plan, Point, Shape, full_size }
import math { tau }

data OutOfRange {}

const full_diameter = 8000

fn point(x: Int, y: Int, z: Int) -> Point { Point.of(x, y, z) else fail OutOfRange {} }

// A slab with its corners cut off, which leaned to one side as it grew.
fn grown_crystal() -> Shape {
  var corners = List<Point>()
  for (x, y) in [(1, 1), (1, -1), (-1, 1), (-1, -1)] {
    corners.extend([point(4000 * x, 1500 * y, 0), point(1500 * x, 4000 * y, 0)])
    corners.extend([point(4000 * x, 4000 * y, 2500), point(4000 * x, 1500 * y, 5000)])
    corners.push(point(1500 * x, 4000 * y, 5000))
  }

  Shape.new(corners.map(corner => point(corner.x + corner.z / 10, corner.y, corner.z)))
}

// The tip is at the origin, with the girdle and then the table above it.
fn round_gem(diameter: Int) -> Shape {
  girdle = ring(64, diameter / 2, diameter * 43 / 100) + ring(64, diameter / 2, diameter * 46 / 100)
  top = ring(8, diameter * 28 / 100, diameter * 61 / 100)

  // Rounding could leave a point just inside the others, so this asks for the hull.
  Shape.hull_of([point(0, 0, 0)] + girdle + top)
}

fn ring(count: Int, radius: Int, z: Int) -> List<Point> {
  List.filled_by(count, i => {
    angle = tau * F64(i) / F64(count)
    point(rounded(F64(radius) * angle.cos()), rounded(F64(radius) * angle.sin()), z)
  })
}

fn rounded(x: F64) -> Int { x.round().to_int() else fail OutOfRange {} }

fn show_plan(crystal: Shape, gem: Shape, allowance: Allowance) {
  Plan { size, shift, clearance, share, .. } = Plan.new(crystal, gem, allowance)
  Direction { x, y, z } = crystal.faces[clearance.face].normal
  Console.print(
    "With {allowance} for the saw, a gem of {full_diameter * size / full_size} fits "
      + "with its tip at ({shift.x}, {shift.y}, {shift.z})."
  )
  Console.print(
    "  It's {(100.0 * share).to_fixed(1)}% of the crystal, "
      + "and {clearance.gap.to_float().to_fixed(1)} from the face toward ({x}, {y}, {z})."
  )
}

fn main() {
  crystal = grown_crystal()
  diagonal = Direction { x: 1, y: 1, z: 0 }
  Console.print(
    "The crystal is {crystal.width(diagonal).to_float().to_fixed(0)} wide on its diagonal."
  )

  gem = round_gem(full_diameter)
  Console.print("The gem's levels have {gem.level_sizes} corners.")
  show_plan(crystal, gem, 0)
  show_plan(crystal, gem, 50)
}
