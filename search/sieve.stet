// Finds the first face that a shifted gem crosses, without testing most of them.
//
// The gem crosses a face if the shift's height along the face's slope is over the face's limit.
// Each tile and each patch has a bound, which a shift can only clear if it crosses none of their
// faces. All of this is rounded, so a bound has to be cleared by a margin, and only the caller's
// exact test can say that a face is crossed.

import masks { bitmask_x16, clear_first_set_bit, first_set_bit }
import ../geometry/rough { Frame, Row, Vector, Vectors, lanes, least, lesser, rounding }
import ../geometry/space { Edge, Point, edge }
import ./contacts { Contacts }
import ./walls { Cones, Tile, Walls }

// In each lane, a shift to the pivot would clear every face by at least `slack`. Any pivot gives
// the same answers. The bound is tightest if the gem nearly touches all of the faces there.
data Bounds { pivots: Vectors = Vectors {}, slacks: Row = [F32.infinity(); lanes] }

pub type Sieve {
  // Shifts are measured from this one, which puts the gem's center on the crystal's.
  centering: Edge,
  reach: F32,
  limits: List<Row>,
  tile_bounds: List<Bounds>,
  patch_bounds: List<Bounds>,
}

pub simd fn Sieve.new(
  walls: Walls,
  gem: Frame,
  contacts: Contacts,
  take heights: List<Row>,
) -> Sieve {
  var limits = heights
  var tile_bounds = List.filled(walls.tile_cones.size, Bounds {})
  var patch_bounds = List.filled(walls.patch_cones.size, Bounds {})
  last_face = walls.planes.size - 1
  for patch, edit bounds in tile_bounds {
    first = patch * lanes
    end = min(first + lanes, limits.size)
    var total = Vector { x: 0.0, y: 0.0, z: 0.0 }
    for at in first..end {
      tile = walls.tiles[at]
      edit row = limits[at]
      for k in 0..lanes { row[k] = tile.offsets[k] - row[k] }
      a = gem.place(contacts.at(min(at * lanes + 3, last_face)))
      b = gem.place(contacts.at(min(at * lanes + 12, last_face)))
      pivot = walls.spots[at].minus(a.plus(b).times(0.5))
      var slacks = [F32(0); lanes]
      for k in 0..lanes { slacks[k] = row[k] - tile.slopes.at(k).dot(pivot) }
      bounds.pivots.set(at % lanes, pivot)
      bounds.slacks[at % lanes] = least(slacks)
      total = total.plus(pivot)
    }

    // No one shift touches all of a patch's faces. Halfway to the center rules out the most.
    pivot = total.times(0.5 / F32(end - first))
    var slacks = [F32.infinity(); lanes]
    for at in first..end {
      (tile, row) = (walls.tiles[at], limits[at])
      for k in 0..lanes {
        slacks[k] = lesser(slacks[k], row[k] - tile.slopes.at(k).dot(pivot))
      }
    }

    patch_bounds[patch / lanes].pivots.set(patch % lanes, pivot)
    patch_bounds[patch / lanes].slacks[patch % lanes] = least(slacks)
  }

  Sieve {
    centering: edge(gem.center, walls.frame.center),
    reach: walls.frame.reach + gem.reach,
    limits,
    tile_bounds,
    patch_bounds,
  }
}

// Offers `test` each face that the gem may cross, in order, until it returns an answer.
pub inline fn Sieve.first<T: Plain>(self, walls: Walls, shift: Point, test: fn(Size) -> T?) -> T? {
  step = Vector {
    x: F32(shift.x - @centering.x),
    y: F32(shift.y - @centering.y),
    z: F32(shift.z - @centering.z),
  }

  margin = 64.0 * rounding * (@reach + step.walk())
  for group, bounds in @patch_bounds {
    var patches = bounds.in_doubt(walls.patch_cones[group], step, margin)
    while patches != 0 {
      patch = group * lanes + first_set_bit(patches)
      patches = clear_first_set_bit(patches)
      var tiles = @tile_bounds[patch].in_doubt(walls.tile_cones[patch], step, margin)
      while tiles != 0 {
        tile = patch * lanes + first_set_bit(tiles)
        tiles = clear_first_set_bit(tiles)
        var faces = faces_in_doubt(walls.tiles[tile], @limits[tile], step, margin)
        while faces != 0 {
          if test(tile * lanes + first_set_bit(faces)) is some(answer) { return answer }
          faces = clear_first_set_bit(faces)
        }
      }
    }
  }

  none
}

inline fn Bounds.in_doubt(self, cones: Cones, step: Vector, margin: F32) -> u64 {
  bitmask_x16(k => cones.most(k, step.minus(@pivots.at(k)), margin) > @slacks[k])
}

inline fn faces_in_doubt(tile: Tile, limits: Row, step: Vector, margin: F32) -> u64 {
  bitmask_x16(k => tile.slopes.at(k).dot(step, margin) > limits[k])
}
