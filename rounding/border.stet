// A border is one face of the crystal, moved inward by one allowance. It says which whole points
// keep that allowance from that face, and knows nothing of the gem.

import ../geometry/gap { Allowance, full_size, headroom, is_at_least, threshold }
import ../geometry/space { Coordinate, Direction, Point, max_coordinate }
import ../geometry/surface { Face }

// The greatest height along a face's normal at which a whole point keeps the allowance.
pub data Border { normal: Direction, top: i128 }

pub fn Border.of(face: Face, allowance: Allowance) -> Border {
  claim every point: Point {
    result.is_kept_by(point) == keeps_from(point, face, allowance)
  }

  least = threshold(allowance, face.normal)
  top = (face.offset * full_size - least).floor_div(full_size)
  prove every point: Point {
    (face.normal.height(point) <= top) == keeps_from(point, face, allowance)
  } by {
    spec scaled = headroom(face.normal, face.offset, point)
    gap.enough_is_greater(least - 1, scaled, 1, face.normal, allowance * full_size)
    gap.enough_is_greater(scaled, least, 1, face.normal, allowance * full_size)
  }

  Border { normal: face.normal, top }
}

// Whether the point keeps the allowance from the face.
pub fn Border.is_kept_by(self, point: Point) -> Bool { @normal.height(point) <= @top }

// How far beyond the border a point is, rounded.
pub fn Border.depth(self, point: Point) -> F64 {
  F64(@normal.height(point) - @top) / @normal.length()
}

// Roughly the nearest point on the border, or as near to that as the coordinates go.
pub fn Border.spot_near(self, point: Point) -> Point {
  share = @depth(point) / @normal.length()
  Point {
    x: clamped(F64(point.x) - share * F64(@normal.x)),
    y: clamped(F64(point.y) - share * F64(@normal.y)),
    z: clamped(F64(point.z) - share * F64(@normal.z)),
  }
}

fn clamped(part: F64) -> Coordinate { i32(part.to_int_clamped(-max_coordinate, max_coordinate)) }

// How far a box runs from its center along each axis.
pub type Radius = Int where 0 <= it <= 2 * max_coordinate

// Whether it cuts into the box.
pub fn Border.cuts(self, center: Point, radius: Radius) -> Bool {
  claim every point: Point {
    if is_in_box(point, center, radius) { result or @is_kept_by(point) }
  }

  prove every point: Point {
    if is_in_box(point, center, radius) {
      @normal.height(point)
        <= @normal.height(center) + (@normal.x.abs() + @normal.y.abs() + @normal.z.abs()) * radius
    }
  } by {
    // Each axis adds at most its own share.
    rise_is_bounded(@normal.x, point.x - center.x, radius)
    rise_is_bounded(@normal.y, point.y - center.y, radius)
    rise_is_bounded(@normal.z, point.z - center.z, radius)
  }

  slope = i128(@normal.x.abs()) + @normal.y.abs() + @normal.z.abs()
  @normal.height(center) + slope * radius > @top
}

// The point keeps the allowance from the face.
pub spec fn keeps_from(point: Point, face: Face, allowance: Int) -> Bool {
  is_at_least(headroom(face.normal, face.offset, point), face.normal, allowance * full_size)
}

pub spec fn is_in_box(point: Point, center: Point, radius: Int) -> Bool {
  (point.x - center.x).abs() <= radius
    and (point.y - center.y).abs() <= radius
    and (point.z - center.z).abs() <= radius
}

proof fn rise_is_bounded(slope: Int, run: Int, most: Int) {
  require run.abs() <= most
  claim slope * run <= slope.abs() * most
}
