import ../geometry/gap { full_size }
import ../tests/samples { point }
import ./core { core_of }

// The only whole points in this sliver are its corners.
test "the search falls back on the refuge" {
  far = 1_000_000
  core = core_of([point(0, 0, 0), point(0, 1, 0), point(far, 0, 1), point(far + 1, 0, 1)], 0)
  place = Place { x: 400_000 * full_size, y: full_size / 4, z: 400_000_000 }
  expect core.nearest_within_50_units(place) is none
  expect far_point(core, place, refuge: point(0, 0, 0)) == point(0, 0, 0)
}
