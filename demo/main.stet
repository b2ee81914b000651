// Tries thousands of placements of ever smaller round gems in a grown crystal, until one fits.
// Lengths are in micrometers.

import gemfit { Direction, Point, Room, Shape }
import math { tau }

data OutOfRange {}

fn point(x: Int, y: Int, z: Int) -> Point { Point.of(x, y, z) else fail OutOfRange {} }

// A slab with its corners cut off, which leaned to one side as it grew.
fn grown_crystal() -> Shape {
  var corners = List<Point>()
  for (x, y) in [(1, 1), (1, -1), (-1, 1), (-1, -1)] {
    corners.extend([point(4000 * x, 1500 * y, 0), point(1500 * x, 4000 * y, 0)])
    corners.extend([point(4000 * x, 4000 * y, 2500), point(4000 * x, 1500 * y, 5000)])
    corners.push(point(1500 * x, 4000 * y, 5000))
  }

  Shape.new(corners.map(corner => point(corner.x + corner.z / 10, corner.y, corner.z)))
}

// The tip is at the origin, with the girdle and then the table above it.
fn round_gem(diameter: Int) -> Shape {
  girdle = ring(64, diameter / 2, diameter * 43 / 100) + ring(64, diameter / 2, diameter * 46 / 100)
  top = ring(8, diameter * 28 / 100, diameter * 61 / 100)

  // Rounding could leave a point just inside the others, so this asks for the hull.
  Shape.hull_of([point(0, 0, 0)] + girdle + top)
}

fn ring(count: Int, radius: Int, z: Int) -> List<Point> {
  List.filled_by(count, i => {
    angle = tau * F64(i) / F64(count)
    point(rounded(F64(radius) * angle.cos()), rounded(F64(radius) * angle.sin()), z)
  })
}

fn rounded(x: F64) -> Int { x.round().to_int() else fail OutOfRange {} }

fn find_placement(room: Room) -> Point? {
  for z in 0..=1000 by 50 {
    for y in -500..=500 by 50 {
      for x in -500..=500 by 50 {
        if room.check(point(x, y, z)) is :fits { return point(x, y, z) }
      }
    }
  }

  none
}

fn main() {
  crystal = grown_crystal()
  diagonal = Direction { x: 1, y: 1, z: 0 }
  Console.print(
    "The crystal is {crystal.width(diagonal).to_float().to_fixed(0)} wide on its diagonal."
  )

  for diameter in [8200, 8000, 7800] {
    gem = round_gem(diameter)
    room = Room.new(crystal, gem)
    if find_placement(room) is some(shift) {
      Console.print("A gem of {diameter} fits with its tip at ({shift.x}, {shift.y}, {shift.z}).")
      Console.print("Its levels have {gem.level_sizes} corners.")
      return
    }

    if room.check(point(0, 0, 0)) is :blocked(block) {
      Direction { x, y, z } = crystal.faces[block.face].normal
      Console.print(
        "A gem of {diameter} wasn't placed. At the origin it's {block.overshoot.to_float().to_fixed(0)} beyond the face toward ({x}, {y}, {z})."
      )
    }
  }
}
