// Why a point that clears a bound is within all the walls under it.

part of walls

// Which bound of a layer a wall is under.
spec fn bound_above(wall: Int, layer: Int) -> Int {
  claim if wall >= 0 { result >= 0 }

  if layer <= 0 { wall } else { bound_above(wall, layer - 1) / group_size }
}

spec fn is_sound(bounds: [Bound], layer: Int, walls: [Wall], center: Point) -> Bool {
  every index, wall in walls {
    bound_above(index, layer) < bounds.size
      and bounds[bound_above(index, layer)].covers(wall, center)
  }
}

spec fn is_above(above: [Bound], bounds: [Bound]) -> Bool {
  every at, bound in bounds {
    at / group_size < above.size and above[at / group_size].includes(bound)
  }
}

spec fn Bound.covers(self, wall: Wall, center: Point) -> Bool {
  normal = wall.normal
  scale = normal.largest_part()
  @low[0] * scale <= normal.x * unit <= @high[0] * scale
    and @low[1] * scale <= normal.y * unit <= @high[1] * scale
    and @low[2] * scale <= normal.z * unit <= @high[2] * scale
    and @limit * scale
      <= (wall.limit - normal.x * center.x - normal.y * center.y - normal.z * center.z) * unit
}

spec fn Bound.includes(self, other: Bound) -> Bool {
  @low[0] <= other.low[0]
    and @low[1] <= other.low[1]
    and @low[2] <= other.low[2]
    and @high[0] >= other.high[0]
    and @high[1] >= other.high[1]
    and @high[2] >= other.high[2]
    and @limit <= other.limit
}

proof fn stays_sound(bounds: [Bound], above: [Bound], layer: Int, walls: [Wall], center: Point) {
  require layer >= 0, is_sound(bounds, layer, walls, center), is_above(above, bounds)
  claim is_sound(above, layer + 1, walls, center)

  prove every index in 0..walls.size {
    bound_above(index, layer + 1) < above.size
      and above[bound_above(index, layer + 1)].covers(walls[index], center)
  }
}

proof fn one_axis(low: Int, high: Int, part: Int, scale: Int, distance: Int) {
  require low * scale <= part * unit <= high * scale
  claim part * distance * unit <= distance * (if distance < 0 { low } else { high }) * scale
}

proof fn one_wall(bound: Bound, wall: Wall, center: Point, point: Point, offset: Edge) {
  require bound.covers(wall, center), offset == edge(center, point), bound.is_cleared_by(offset)
  claim not wall.is_crossed_by(point)

  scale = wall.normal.largest_part()
  one_axis(bound.low[0], bound.high[0], wall.normal.x, scale, offset.x)
  one_axis(bound.low[1], bound.high[1], wall.normal.y, scale, offset.y)
  one_axis(bound.low[2], bound.high[2], wall.normal.z, scale, offset.z)
  mul_monotonic(
    bound.most(0, offset.x) + bound.most(1, offset.y) + bound.most(2, offset.z),
    bound.limit,
    scale,
  )
}

proof fn clearing_is_safe(all: Walls, layer: Int, at: Int, point: Point, offset: Edge) {
  require 0 <= layer < all.layers.size, 0 <= at < all.layers[layer].size
  require is_sound(all.layers[layer], layer, all.walls, all.center)
  require offset == edge(all.center, point), all.layers[layer][at].is_cleared_by(offset)
  claim every index in 0..all.walls.size {
    if bound_above(index, layer) == at { not all.walls[index].is_crossed_by(point) }
  } by {
    if bound_above(index, layer) == at {
      one_wall(all.layers[layer][at], all.walls[index], all.center, point, offset)
    }
  }
}

proof fn order_is_kept(wall: Int, layer: Int, count: Int) {
  require wall >= 0
  claim every index in 0..count {
    if index <= wall { bound_above(index, layer) <= bound_above(wall, layer) }
  }

  if layer > 0 { order_is_kept(wall, layer - 1, count) }
}
