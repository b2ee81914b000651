// These lemmas show that a bundle never rules out a border that cuts a box.

part of bundle

spec fn is_multiple(part: Border, border: Border) -> Bool {
  factor = factor_of(border)
  part.top == border.top * factor
    and part.normal.x == border.normal.x * factor
    and part.normal.y == border.normal.y * factor
    and part.normal.z == border.normal.z * factor
}

spec fn Bundle.spans(self, part: Border) -> Bool {
  @x.low <= part.normal.x <= @x.high
    and @y.low <= part.normal.y <= @y.high
    and @z.low <= part.normal.z <= @z.high
    and @slack <= part.top - part.normal.height(@pivot)
}

proof fn part_is_covered(bundle: Bundle, part: Border, border: Border) {
  require bundle.spans(part), is_multiple(part, border)
  claim bundle.covers(border)

  prove every center: Point {
    every radius: Radius {
      if border.cuts(center, radius) { bundle.may_cut(center, radius) }
    }
  } by {
    multiple_cuts(part, border, center, radius)
    cut_is_seen(bundle, part, center, radius)
  }
}

proof fn multiple_cuts(part: Border, border: Border, center: Point, radius: Radius) {
  require is_multiple(part, border), border.cuts(center, radius)
  claim part.cuts(center, radius)

  // Both sides of the test are multiplied by the factor.
  (normal, factor) = (border.normal, factor_of(border))
  prove part.normal.x.abs() == normal.x.abs() * factor
  prove part.normal.y.abs() == normal.y.abs() * factor
  prove part.normal.z.abs() == normal.z.abs() * factor
  slope = normal.x.abs() + normal.y.abs() + normal.z.abs()
  mul_monotonic(border.top + 1, normal.height(center) + slope * radius, factor)
}

proof fn cut_is_seen(bundle: Bundle, part: Border, center: Point, radius: Radius) {
  require bundle.spans(part), part.cuts(center, radius)
  claim bundle.may_cut(center, radius)

  way = edge(bundle.pivot, center)
  rise_is_enough(bundle.x, part.normal.x, way.x, radius)
  rise_is_enough(bundle.y, part.normal.y, way.y, radius)
  rise_is_enough(bundle.z, part.normal.z, way.z, radius)
}

proof fn rise_is_enough(range: Range, part: Int, run: Difference, radius: Radius) {
  require range.low <= part <= range.high
  claim part * run + part.abs() * radius <= range.rise(run, radius)
}
