// These lemmas show that the search around a place overlooks no point.

part of core

proof fn close_is_in_box(place: Place, point: Point, units: Radius) {
  require place.is_within(units, point)
  claim is_in_box(point, place.rounded(), units)

  x = place.x - point.x * full_size
  y = place.y - point.y * full_size
  z = place.z - point.z * full_size
  part_is_bounded(x, y, z, units * full_size)
  part_is_bounded(y, z, x, units * full_size)
  part_is_bounded(z, x, y, units * full_size)
}

proof fn part_is_bounded(a: Int, b: Int, c: Int, most: Int) {
  require most >= 0, a * a + b * b + c * c <= most * most
  claim a.abs() <= most
}
