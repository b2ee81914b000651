// Shapes for the tests and the benchmark.

import math { tau }
import random
import ../geometry/space { Direction, Point, max_coordinate }

pub fn point(x: Int, y: Int, z: Int) -> Point { Point.of(x, y, z) else panic("out of range") }

pub fn direction(x: Int, y: Int, z: Int) -> Direction {
  Direction.of(x, y, z) else panic("not a direction")
}

// On a small grid, many points are repeated, in line or in one plane. The grid can also be
// stretched to the limits of the coordinates, and its points nudged so that they only nearly line
// up.
pub type Spread = tight | stretched | nudged | anywhere

pub fn scatter(seed: Int, count: Int, spread: Spread) -> List<Point> {
  var rng = random.new(seed)
  List.filled_by(count, _ => {
    point(coordinate(edit rng, spread), coordinate(edit rng, spread), coordinate(edit rng, spread))
  })
}

fn coordinate(edit rng: random.Rng, spread: Spread) -> Int {
  step = rng.below(5) - 2
  match spread {
    :tight => step
    :stretched => step * (max_coordinate / 2)
    :nudged => step * (max_coordinate / 2 - 1) + rng.below(3) - 1
    :anywhere => rng.below(2 * max_coordinate + 1) - max_coordinate
  }
}

// Eight scattered points and a small pyramid, so that they're never flat and hold the origin.
pub fn scattered_gem(seed: Int, spread: Spread) -> List<Point> {
  scatter(seed, 8, spread) + pyramid(1)
}

// The same, but a tight one is enlarged so that it has room for an allowance.
pub fn scattered_crystal(seed: Int, spread: Spread) -> List<Point> {
  scale = if spread == :tight { 9 } else { 1 }
  scattered_gem(seed, spread).map(p => point(scale * p.x, scale * p.y, scale * p.z))
}

pub fn squash(points: [Point], by: Int) -> List<Point> {
  points.map(p => point(p.x, p.y / by, p.z))
}

pub fn box(x: Int, y: Int, z: Int) -> List<Point> {
  List.filled_by(8, i => point(x * (i & 1), y * ((i >> 1) & 1), z * (i >> 2)))
}

pub fn cube(low: Int, high: Int) -> List<Point> {
  ends = [low, high]
  box(1, 1, 1).map(p => point(ends[p.x], ends[p.y], ends[p.z]))
}

// A box that runs this far each way from the origin.
pub fn around_origin(x: Int, y: Int, z: Int) -> List<Point> {
  cube(-1, 1).map(p => point(x * p.x, y * p.y, z * p.z))
}

// The edge is at x = 0, and the back is at x = length, where z runs from low to high.
pub fn wedge(length: Int, low: Int, high: Int) -> List<Point> {
  [-length, length].flat_map(y => [point(0, y, 0), point(length, y, low), point(length, y, high)])
}

pub fn pyramid(side: Int) -> List<Point> {
  [point(0, 0, 0), point(side, 0, 0), point(0, side, 0), point(0, 0, side)]
}

// Points near a sphere. If it's large, they're all corners.
pub fn ball(seed: Int, count: Int, radius: Int) -> List<Point> {
  var rng = random.new(seed)
  List.filled_by(count, _ => {
    (x, y, z) = (rng.normal(), rng.normal(), rng.normal())
    scale = F64(radius) / (x * x + y * y + z * z).sqrt()
    point(rounded(x * scale), rounded(y * scale), rounded(z * scale))
  })
}

// Points that are spread evenly over a sphere, each a golden angle on from the last.
pub fn globe(count: Int, radius: Int) -> List<Point> {
  List.filled_by(count, i => {
    z = 1.0 - F64(2 * i + 1) / F64(count)
    (across, angle) = (F64(radius) * (1.0 - z * z).sqrt(), 2.399963229728653 * F64(i))
    point(rounded(across * angle.cos()), rounded(across * angle.sin()), rounded(F64(radius) * z))
  })
}

// A regular polygon that's as large as the coordinates allow.
pub fn circle(sides: Int, z: Int) -> List<Point> {
  List.filled_by(sides, i => {
    angle = tau * F64(i) / F64(sides)
    radius = F64(max_coordinate)
    point(rounded(radius * angle.cos()), rounded(radius * angle.sin()), z)
  })
}

// The tip is a neighbor of every other corner.
pub fn cone(sides: Int) -> List<Point> {
  circle(sides, max_coordinate) + [point(0, 0, -max_coordinate)]
}

pub fn prism(sides: Int) -> List<Point> { circle(sides, -1000) + circle(sides, 1000) }

// A square grid that's lifted onto a paraboloid.
pub fn bowl(side: Int) -> List<Point> {
  List.filled_by(side * side, i => {
    (x, y) = (i % side - side / 2, i / side - side / 2)
    point(x, y, x * x + y * y)
  })
}

// One turn of a screw, from the lowest z to the highest.
pub fn spiral(count: Int) -> List<Point> {
  rim = circle(count, 0)
  List.filled_by(count, i => {
    point(rim[i].x, rim[i].y, 2 * max_coordinate * i / count - max_coordinate)
  })
}

// A small round face, at the highest z.
pub fn facet(sides: Int, radius: Int) -> List<Point> {
  circle(sides, max_coordinate).map(p => {
    point(radius * p.x / max_coordinate, radius * p.y / max_coordinate, p.z)
  })
}

// Whichever corners are dropped, the two at the ends are neighbors of all the rest.
pub fn twisted_curve(count: Int) -> List<Point> {
  List.filled_by(count, i => {
    t = i - count / 2
    point(t * 1_000_000, t * t * 1000, t * t * t)
  })
}

pub fn rounded(x: F64) -> Int { x.round().to_int() else panic("not finite") }
