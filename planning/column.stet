// The whole points of a box, as columns along z. A border only ever takes one end off a column.

import ../geometry/space { Coordinate, Point, max_coordinate }
import ./border { Border, Radius, is_in_box }
import ./place { Place }

pub data Column { x: Coordinate, y: Coordinate, low: Coordinate, high: Coordinate }
  where low <= high

pub fn columns_around(center: Point, radius: Radius) -> List<Column> {
  claim every point: Point { is_in_box(point, center, radius) == is_among(point, result) }

  (left, right) = span(center.x, radius)
  (front, back) = span(center.y, radius)
  (low, high) = span(center.z, radius)
  var columns = List<Column>()
  for x in left..right + 1 {
    for y in front..back + 1 {
      invariant every point: Point {
        is_among(point, columns)
          == (is_in_box(point, center, radius) and (point.x < x or (point.x == x and point.y < y)))
      }

      columns.push(Column { x, y, low, high })
    }
  }

  columns
}

// The first and last coordinates that are within the radius.
fn span(middle: Coordinate, radius: Radius) -> (Coordinate, Coordinate) {
  (i32(max(middle - radius, -max_coordinate)), i32(min(middle + radius, max_coordinate)))
}

// Whether the borders hold any point of the box.
pub fn has_room(center: Point, radius: Radius, borders: [Border]) -> Bool {
  var columns = columns_around(center, radius)
  for border in borders {
    columns = columns.filter_map(column => column.within(border))
  }

  not columns.is_empty()
}

// The part that the border holds, if there is any.
pub fn Column.within(self, border: Border) -> Column? {
  claim every point: Point {
    (result is some(part) and part.has(point)) == (@has(point) and border.holds(point))
  }

  if border.holds(@at(@low)) == border.holds(@at(@high)) {
    return if border.holds(@at(@low)) { self } else { none }
  }

  (spare, rise) = (border.top - border.normal.height(@at(0)), border.normal.z)
  if rise > 0 {
    Column { ..self, high: i32(spare.floor_div(rise)) }
  } else {
    Column { ..self, low: i32(-spare.floor_div(-rise)) }
  }
}

pub fn Column.nearest(self, place: Place) -> Point {
  claim @has(result) and every point: Point {
    if @has(point) { place.prefers(result, point) }
  }

  @at(place.nearest_z().clamp(@low, @high))
}

fn Column.at(self, z: Coordinate) -> Point { Point { x: @x, y: @y, z } }

pub spec fn Column.has(self, point: Point) -> Bool {
  point.x == @x and point.y == @y and @low <= point.z <= @high
}

pub spec fn is_among(point: Point, columns: [Column]) -> Bool {
  any column in columns { column.has(point) }
}
