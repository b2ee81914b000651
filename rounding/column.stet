// The whole points of a box, as columns along z. A border only ever takes one end off a column.

import ../geometry/gap { full_size }
import ../geometry/space { Coordinate, Point, max_coordinate }
import ./border { Border, Radius, is_in_box }
import ./place { Place }

pub data Column { x: Coordinate, y: Coordinate, low: Coordinate, high: Coordinate }
  where low <= high

pub fn columns_around(center: Point, radius: Radius) -> List<Column> {
  claim every point: Point { is_in_box(point, center, radius) == is_among(point, result) }

  (left, right) = span(center.x, radius)
  (front, back) = span(center.y, radius)
  (low, high) = span(center.z, radius)
  var columns = List<Column>()
  for x in left..right + 1 {
    for y in front..back + 1 {
      invariant every point: Point {
        is_among(point, columns)
          == (is_in_box(point, center, radius) and (point.x < x or (point.x == x and point.y < y)))
      }

      columns.push(Column { x, y, low, high })
    }
  }

  columns
}

// The first and last coordinates that are within the radius.
fn span(middle: Coordinate, radius: Radius) -> (Coordinate, Coordinate) {
  (i32(max(middle - radius, -max_coordinate)), i32(min(middle + radius, max_coordinate)))
}

// Whether any point of the box keeps all of the borders.
pub fn has_room(center: Point, radius: Radius, borders: [Border]) -> Bool {
  var columns = columns_around(center, radius)
  for border in borders { columns = trimmed(columns, border) }

  not columns.is_empty()
}

pub fn trimmed(columns: [Column], border: Border) -> List<Column> {
  claim every point: Point {
    is_among(point, result) == (is_among(point, columns) and border.is_kept_by(point))
  }

  columns.filter_map(column => column.within(border))
}

// The part that keeps the border, if there is any.
fn Column.within(self, border: Border) -> Column? {
  claim every point: Point {
    (result is some(part) and part.has(point)) == (@has(point) and border.is_kept_by(point))
  }

  if border.is_kept_by(@at(@low)) == border.is_kept_by(@at(@high)) {
    return if border.is_kept_by(@at(@low)) { self } else { none }
  }

  (spare, rise) = (border.top - border.normal.height(@at(0)), border.normal.z)
  if rise > 0 {
    Column { ..self, high: i32(spare.floor_div(rise)) }
  } else {
    Column { ..self, low: i32(-spare.floor_div(-rise)) }
  }
}

pub fn nearest_among(columns: [Column], place: Place) -> Point? {
  claim if result is some(nearest) { is_among(nearest, columns) }
  claim every point: Point {
    if is_among(point, columns) { result is some(nearest) and place.prefers(nearest, point) }
  }

  columns.map(column => column.nearest_to(place)).min_by(point => place.rank(point))
}

fn Column.nearest_to(self, place: Place) -> Point {
  claim @has(result)
  claim every point: Point {
    if @has(point) { place.prefers(result, point) }
  } by {
    // This spares the prover a long search, which an importer might not get through.
    nearer_is_preferred(place, result, point, place.nearest_z())
  }

  @at(place.nearest_z().clamp(@low, @high))
}

fn Column.at(self, z: Coordinate) -> Point { Point { x: @x, y: @y, z } }

spec fn Column.has(self, point: Point) -> Bool {
  point.x == @x and point.y == @y and @low <= point.z <= @high
}

pub spec fn is_among(point: Point, columns: [Column]) -> Bool {
  any column in columns { column.has(point) }
}

proof fn nearer_is_preferred(place: Place, point: Point, other: Point, best: Int) {
  require point.x == other.x, point.y == other.y
  require -full_size / 2 < place.z - best * full_size <= full_size / 2
  require best <= point.z <= other.z or other.z <= point.z <= best
  claim place.prefers(point, other)

  squares_are_ordered(place.z - point.z * full_size, place.z - other.z * full_size)
}

proof fn squares_are_ordered(a: Int, b: Int) {
  claim if a.abs() <= b.abs() { a * a <= b * b }
  claim if a.abs() < b.abs() { a * a < b * b }
}
