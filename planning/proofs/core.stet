// These lemmas show that the search around a place overlooks no point.

part of core

proof fn close_is_in_block(place: Place, point: Point) {
  require place.is_close_to(point)
  claim is_in_box(point, place.rounded(), block_radius)

  x = place.x - point.x * full_size
  y = place.y - point.y * full_size
  z = place.z - point.z * full_size
  part_is_bounded(x, y, z)
  part_is_bounded(y, z, x)
  part_is_bounded(z, x, y)
}

proof fn part_is_bounded(a: Int, b: Int, c: Int) {
  require a * a + b * b + c * c <= 4 * full_size * full_size
  claim a.abs() <= 2 * full_size
}
