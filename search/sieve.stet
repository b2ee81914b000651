// Finds the first face that a shifted gem crosses, without testing most of them.
//
// The gem crosses a face if the shift's height along the face's slope is over the face's limit.
// Each tile and each patch has a bound, which a shift can only clear if it crosses none of their
// faces. All of this is rounded, so a bound has to be cleared by a margin, and only the caller's
// exact test can say that a face is crossed.

import masks { bitmask_x16, clear_first_set_bit, first_set_bit }
import ../geometry/rough { Frame, Row, Vector, Vectors, lanes, least, lesser, rounding }
import ../geometry/space { Edge, Point, edge }
import ./contacts { Contacts, Profile }
import ./walls { Cones, Plane, Tile, Walls }

const rows_per_mask = 64 / lanes

// Each lane bounds the faces whose slopes are in a cone. It's exact for a shift to the pivot, and
// looser the farther a shift is from there. So any pivot gives the same answers, but the best is
// where the gem nearly touches all of those faces.
data Bounds { cones: Cones, pivots: Vectors = Vectors {}, limits: Row = [F32.infinity(); lanes] }

// `slacks` says by how much a shift to the pivot would clear the faces. From there to the test in
// `in_doubt`, the errors add up to fewer than 32 roundings of the pivot, the slack and the shift.
inline fn Bounds.set(edit self, lane: Int, pivot: Vector, slacks: Row) {
  @pivots.set(lane, pivot)
  slack = least(slacks)
  margin = 64.0 * rounding * (pivot.walk() + slack.abs())
  @limits[lane] = @cones.middle.at(lane).dot(pivot, slack) - margin
}

inline fn Bounds.in_doubt(self, step: Vector, margin: F32) -> u64 {
  bitmask_x16(k => {
    looseness = @cones.spread.at(k).dot(step.minus(@pivots.at(k)).abs())
    looseness > @cones.middle.at(k).dot(step.times(-1.0), @limits[k]) - margin
  })
}

pub type Sieve {
  // Shifts are measured from this one, which puts the gem's center on the crystal's.
  centering: Edge,
  patch_bounds: List<Bounds>,
  tile_bounds: List<Bounds>,
  // Here a tile's offsets are the faces' limits.
  tiles: List<Tile>,
}

pub simd fn Sieve.new(walls: Walls, gem: Frame, contacts: Contacts, profile: Profile) -> Sieve {
  centering = edge(gem.center, walls.frame.center)

  // A rounded limit is off by at most 7 roundings of the two reaches, so this much is taken off it.
  doubt = walls.frame.margin(16.0) + gem.margin(16.0)
  var patch_bounds = walls.patch_cones.map(cones => Bounds { cones })
  var tile_bounds = walls.tile_cones.map(cones => Bounds { cones }), tiles = List<Tile>()
  tiles.reserve_exact(walls.tiles.size)
  for patch, edit bounds in tile_bounds {
    first = patch * lanes
    var total = Vector { x: 0.0, y: 0.0, z: 0.0 }
    for lane, tile in walls.tiles[first..].first_items(lanes) {
      var pivot = walls.spots[patch].at(lane).minus(profile.favorites[patch].at(lane))
      heights = profile.heights[first + lane]
      var limits = [F32(0); lanes], slacks = [F32(0); lanes]
      for k in 0..lanes { limits[k] = tile.offsets[k] - heights[k] - doubt }

      // Where the centered gem all but touches, that doubt would swamp the small shifts that
      // matter.
      if bitmask_x16(k => limits[k].abs() < 16.0 * doubt) != 0 {
        limits = close_limits(walls, contacts, first + lane, centering)
        pivot = Vector { x: 0.0, y: 0.0, z: 0.0 }
      }

      for k in 0..lanes { slacks[k] = limits[k] - tile.slopes.at(k).dot(pivot) }
      tiles.push(Tile { slopes: tile.slopes, offsets: limits })
      bounds.set(lane, pivot, slacks)
      total = total.plus(pivot)
    }

    // No one shift touches all of a patch's faces. Halfway to the center rules out the most.
    pivot = total.times(0.5 / F32(tiles.size - first))
    var slacks = [F32.infinity(); lanes]
    for tile in tiles[first..] {
      for k in 0..lanes {
        slacks[k] = lesser(slacks[k], tile.offsets[k] - tile.slopes.at(k).dot(pivot))
      }
    }

    patch_bounds[patch / lanes].set(patch % lanes, pivot, slacks)
  }

  Sieve { centering, patch_bounds, tile_bounds, tiles }
}

// A tile's limits, worked out exactly and then rounded down.
fn close_limits(walls: Walls, contacts: Contacts, tile: Size, centering: Edge) -> Row {
  var limits = [F32.infinity(); lanes]
  for lane, Plane { normal, offset } in walls.planes[tile * lanes..].first_items(lanes) {
    corner = contacts.at(tile * lanes + lane)
    (x, y, z) = (centering.x + corner.x, centering.y + corner.y, centering.z + corner.z)
    scaled = offset - (i128(normal.x) * x + i128(normal.y) * y + i128(normal.z) * z)
    limit = F32(F64(scaled) / F64(normal.largest_part()))
    limits[lane] = limit - 4.0 * rounding * limit.abs()
  }

  limits
}

// Offers `test` each face that the gem may cross, in order, until it returns an answer.
pub inline fn Sieve.first<T: Plain>(self, shift: Point, test: fn(Size) -> T?) -> T? {
  step = Vector {
    x: F32(shift.x - @centering.x),
    y: F32(shift.y - @centering.y),
    z: F32(shift.z - @centering.z),
  }

  // The limits already allow for the errors that don't depend on the shift.
  margin = 64.0 * rounding * step.walk()

  // A shape with so few faces is quicker to test without its bounds.
  if @tiles.size <= rows_per_mask {
    var faces: u64 = 0
    for at, tile in @tiles { faces |= faces_in_doubt(tile, step, margin) << (lanes * at) }

    while faces != 0 {
      if test(first_set_bit(faces)) is some(answer) { return answer }
      faces = clear_first_set_bit(faces)
    }

    return none
  }

  for start in 0..@patch_bounds.size by rows_per_mask {
    var patches: u64 = 0
    for at, bounds in @patch_bounds[start..].first_items(rows_per_mask) {
      patches |= bounds.in_doubt(step, margin) << (lanes * at)
    }

    while patches != 0 {
      patch = start * lanes + first_set_bit(patches)
      patches = clear_first_set_bit(patches)
      var tiles = @tile_bounds[patch].in_doubt(step, margin)
      while tiles != 0 {
        tile = patch * lanes + first_set_bit(tiles)
        tiles = clear_first_set_bit(tiles)
        var faces = faces_in_doubt(@tiles[tile], step, margin)
        while faces != 0 {
          if test(tile * lanes + first_set_bit(faces)) is some(answer) { return answer }
          faces = clear_first_set_bit(faces)
        }
      }
    }
  }

  none
}

inline fn faces_in_doubt(tile: Tile, step: Vector, margin: F32) -> u64 {
  bitmask_x16(k => tile.slopes.at(k).dot(step, margin) > tile.offsets[k])
}
