// A slow, obvious version of what the spec asks for. It shares no arithmetic with the package.

import ../geometry/space { Direction, Point }

pub type Triple = [i128; 3]

pub fn of_point(point: Point) -> Triple { [point.x, point.y, point.z] }

pub fn of_direction(direction: Direction) -> Triple { [direction.x, direction.y, direction.z] }

pub fn dot(a: Triple, b: Triple) -> i128 { a[0] * b[0] + a[1] * b[1] + a[2] * b[2] }

fn minus(a: Triple, b: Triple) -> Triple { [a[0] - b[0], a[1] - b[1], a[2] - b[2]] }

// The side from which a, b and c run counterclockwise.
pub fn normal(a: Point, b: Point, c: Point) -> Triple {
  u = minus(of_point(b), of_point(a))
  v = minus(of_point(c), of_point(a))
  [u[1] * v[2] - u[2] * v[1], u[2] * v[0] - u[0] * v[2], u[0] * v[1] - u[1] * v[0]]
}

pub data Plane { normal: Triple, offset: i128 }

// Every plane through three of the points that has none of them beyond it, in lowest terms.
pub fn faces(points: [Point]) -> Set<Plane> {
  var planes = Set<Plane>()
  for i, a in points {
    for b in points[..i] {
      for c in points[..i] {
        [x, y, z] = normal(a, b, c)
        factor = Int(x).gcd(Int(y)).gcd(Int(z))
        if factor == 0 { continue }
        outward = [x / factor, y / factor, z / factor]
        offset = dot(outward, of_point(a))
        if points.all(point => dot(outward, of_point(point)) <= offset) {
          planes.add(Plane { normal: outward, offset })
        }
      }
    }
  }

  planes
}

pub fn Plane.has(self, point: Point) -> Bool { dot(@normal, of_point(point)) == @offset }

// A corner is where at least three faces meet.
pub fn corners(points: [Point]) -> Set<Point> {
  planes = faces(points)
  Set.of(points.filter(point => planes.count(plane => plane.has(point)) >= 3))
}

// Two corners are neighbors if two faces have both.
pub fn are_neighbors(planes: Set<Plane>, a: Point, b: Point) -> Bool {
  a != b and planes.count(plane => plane.has(a) and plane.has(b)) >= 2
}

// How far along the direction the farthest of the points is.
pub fn reach(points: [Point], direction: Triple) -> i128 {
  points.map(point => dot(direction, of_point(point))).max() else panic("no points")
}

// How far beyond the plane the gem reaches once it's shifted, times the normal's length.
pub fn overshoot(plane: Plane, gem: [Point], shift: Point) -> i128 {
  heights = gem.map(corner => {
    [x, y, z] = of_point(corner)
    dot(plane.normal, [x + shift.x, y + shift.y, z + shift.z])
  })

  (heights.max() else panic("no corners")) - plane.offset
}
