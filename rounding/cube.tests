import ../planning/peak { peak_of }
import ../shape { Shape }
import ../tests/samples { Spread, point, pyramid, scatter }

test "a cube in a growing box is where a new search would put it" (seed: Int, spread: Spread) {
  crystal = Shape.hull_of(scatter(seed, 12, spread) + pyramid(1))
  (borders, center) = (crystal.faces.map(face => Border.of(face, 0)), crystal.corners[0])
  var cube = Cube.new(center, borders)
  for radius in [1, 4, 8, 1000, 500_000_000, 1 << 30] {
    cutting = borders.filter(border => border.cuts(center, radius))
    box = sides.map(((x, y, z)) => {
      normal = Direction { x, y, z }
      Border { normal, top: normal.height(center) + radius }
    })

    limits = (cutting + box).map(border => limit_of(border, point(0, 0, 0)))
    (middle, tightest) = cube.grow_box(radius)
    expect middle == peak_of(limits, 0).shift and tightest.all(border => cutting.has(border))
  }
}
