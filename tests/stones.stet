// Crystals and gems like a planner's, for the tests and the benchmark.

import math { pi, tau }
import random { Rng }
import ../geometry/space { Point }
import ./samples { point, rounded }

const crystal_radius = 5_000_000.0

pub data Vector { x: F64, y: F64, z: F64 }

pub fn Vector.at(self, scale: F64) -> Point {
  point(rounded(@x * scale), rounded(@y * scale), rounded(@z * scale))
}

pub fn on_sphere(edit rng: Rng) -> Vector {
  loop {
    (a, b) = (between(edit rng, -1.0, 1.0), between(edit rng, -1.0, 1.0))
    square = a * a + b * b
    if square < 1.0 {
      scale = 2.0 * (1.0 - square).sqrt()
      return Vector { x: a * scale, y: b * scale, z: 1.0 - 2.0 * square }
    }
  }
}

pub fn between(edit rng: Rng, low: F64, high: F64) -> F64 { low + (high - low) * rng.float() }

// A rounded, lopsided octahedron. Up to a quarter of the points are just inside it.
pub fn scanned_crystal(edit rng: Rng, count: Int) -> List<Point> {
  power = between(edit rng, 1.2, 1.6)
  reaches = List.filled_by(6, _ => between(edit rng, 0.85, 1.15))
  lean = between(edit rng, -0.15, 0.15)
  inner_share = between(edit rng, 0.0, 0.25)
  List.filled_by(count, _ => {
    Vector { x, y, z } = on_sphere(edit rng)
    norm = (x.abs().pow(power) + y.abs().pow(power) + z.abs().pow(power)).pow(1.0 / power)
    depth = if rng.chance(inner_share) { between(edit rng, 0.99, 0.998) } else { 1.0 }
    Vector {
      x: x * reaches[Int(x < 0.0)] + lean * z,
      y: y * reaches[2 + Int(y < 0.0)],
      z: z * reaches[4 + Int(z < 0.0)],
    }.at(crystal_radius * depth / norm)
  })
}

// A leaning prism of 20 to 60 corners, whose faces are exactly flat.
pub fn sawn_block(edit rng: Rng) -> List<Point> {
  sides = 10 + rng.below(21)
  lean = rng.below(500_000)
  var corners = List<Point>()
  for side in 0..sides {
    angle = tau * (F64(side) + 0.6 * rng.float()) / F64(sides)
    Point { x, y, .. } = Vector { x: angle.cos(), y: 0.8 * angle.sin(), z: 0.0 }.at(crystal_radius)
    corners.extend([point(x - lean, y, -4_000_000), point(x + lean, y, 4_000_000)])
  }

  corners
}

// A round brilliant, an oval or a step cut of 50 to 300 corners, turned at random.
pub fn cut_gem(edit rng: Rng, radius: F64) -> List<Point> {
  count = 56 + rng.below(245)
  corners = match rng.below(3) {
    0 => brilliant(count, 1.0)
    1 => brilliant(count, between(edit rng, 0.6, 0.8))
    else => step_cut(count / 8, between(edit rng, 0.55, 0.75))
  }

  turned(edit rng, corners, radius)
}

pub fn turned(edit rng: Rng, corners: [Vector], radius: F64) -> List<Point> {
  up = on_sphere(edit rng)
  east = unit(cross(up, on_sphere(edit rng)))
  north = cross(up, east)
  corners.map(corner => {
    Vector { x: dot(corner, east), y: dot(corner, north), z: dot(corner, up) }.at(radius)
  })
}

pub fn brilliant(count: Int, breadth: F64) -> List<Vector> {
  girdle = (count - 25) / 2
  var corners: List<Vector> = [Vector { x: 0.0, y: 0.0, z: -0.7 }]
  for (sides, turn, radius, z) in [
    (8, 0.5, 0.3, -0.47),
    (girdle, 0.0, 1.0, 0.13),
    (girdle, 0.0, 1.0, 0.19),
    (8, 0.5, 0.77, 0.39),
    (8, 0.0, 0.56, 0.5),
  ] {
    for side in 0..sides {
      angle = tau * (F64(side) + turn) / F64(sides)
      corners.push(Vector { x: radius * angle.cos(), y: breadth * radius * angle.sin(), z })
    }
  }

  corners
}

// Each step is a rectangle with its corners cut off.
fn step_cut(steps: Int, breadth: F64) -> List<Vector> {
  var corners = List<Vector>()
  for step in 0..steps {
    angle = pi * (0.7 * F64(step) / F64(steps - 1) - 0.42)
    (size, z) = (0.85 * angle.cos(), 0.6 * angle.sin())
    for (x, y) in [(size, size), (size, -size), (-size, size), (-size, -size)] {
      corners.push(Vector { x, y: 0.7 * breadth * y, z })
      corners.push(Vector { x: 0.8 * x, y: breadth * y, z })
    }
  }

  corners
}

fn dot(a: Vector, b: Vector) -> F64 { a.x * b.x + a.y * b.y + a.z * b.z }

fn cross(a: Vector, b: Vector) -> Vector {
  Vector { x: a.y * b.z - a.z * b.y, y: a.z * b.x - a.x * b.z, z: a.x * b.y - a.y * b.x }
}

fn unit(a: Vector) -> Vector {
  length = dot(a, a).sqrt()
  Vector { x: a.x / length, y: a.y / length, z: a.z / length }
}
