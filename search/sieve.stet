// Finds the first face that a shifted gem crosses, without testing most of them.
//
// The bounds of the patches, then those of the tiles, and then the faces' own leeways rule out the
// faces that the gem is clear of. All of this is rounded, so only the caller's exact test can say
// that a face is crossed.

part proofs/sieve

import masks { bitmask_x16, clear_first_set_bit, first_set_bit }
import ../geometry/rough {
  Frame, Reach, Row, Vector, Way, far, is_near, is_scale, is_within, lanes, max_slop, rounding,
  tick, ticks_per_unit, units,
}
import ../geometry/space { Component, Edge, Point, edge }
import ../shape { Shape }
import ./bounds {
  Bound, Bounds, SieveTile, Step, faces_in_doubt, has_tame_leeways, is_in_doubt, is_tame_leeway,
  may_cross,
}
import ./contacts { Contacts, Profile }
import ./walls { Plane, Walls, holds_all, patch_size }

const rows_per_mask = 64 / lanes

pub type Sieve {
  // Shifts are measured from this one, which puts the gem's center on the crystal's.
  centering: Edge,
  patch_bounds: List<Bounds>,
  tile_bounds: List<Bounds>,
  tiles: List<SieveTile>,
}
  claim @tile_bounds.size == @tiles.size.ceil_div(lanes)
  claim @patch_bounds.size == @tile_bounds.size.ceil_div(lanes)

pub simd fn Sieve.new(walls: Walls, gem: Shape, contacts: Contacts, profile: Profile) -> Sieve {
  proved require contacts.are_right(profile.heights, walls, gem)
    and profile.heights.size == walls.tiles.size

  // No rounding ever clears a face that's crossed.
  claim result.misses_nothing(walls.planes, contacts)

  centering = edge(gem.walls.frame.center, walls.frame.center)
  var patch_bounds = walls.patch_cones.map(cones => Bounds { cones })
  var tile_bounds = walls.tile_cones.map(cones => Bounds { cones }), tiles = List<SieveTile>()
  tiles.reserve_exact(walls.tiles.size)
  for patch in 0..walls.tile_cones.size {
    invariant tiles.size == min(patch * lanes, walls.tiles.size)

    // Each tile so far is under two bounds, its own and its patch's.
    invariant every at, tile in tiles { tile_bounds[at / lanes].at(at % lanes).covers(tile) }
    invariant every at, tile in tiles {
      patch_bounds[at / patch_size].at(at / lanes % lanes).covers(tile)
    }

    total = add_tiles(edit tiles, edit tile_bounds[patch], patch, walls, gem, contacts, profile)

    // No one shift touches all of a patch's faces. Halfway to the center rules out the most.
    members = tiles[patch * lanes..]
    pivot = total.times(0.5 / F32(members.size))
    cone = walls.patch_cones[patch / lanes].at(patch % lanes)
    prove every lane, tile in members {
      has_tame_leeways(tile) and holds_all(cone, tile.slopes, max_slop)
    } by {
      tile_is_held(tile, patch * lanes + lane, walls, contacts, centering)
    }

    bound = Bound.around(members, cone, pivot)
    patch_bounds[patch / lanes].set(patch % lanes, bound)
  }

  sieve = Sieve { centering, patch_bounds, tile_bounds, tiles }
  proof nothing_is_missed(sieve, walls, contacts)
  sieve
}

// Adds a patch's tiles, and sets their bounds. Returns the sum of their pivots.
inline fn add_tiles(
  edit tiles: List<SieveTile>,
  edit bounds: Bounds,
  patch: Size,
  walls: Walls,
  gem: Shape,
  contacts: Contacts,
  profile: Profile,
) -> Vector {
  spec offset = edge(gem.walls.frame.center, walls.frame.center)

  proved require contacts.are_right(profile.heights, walls, gem)
    and profile.heights.size == walls.tiles.size
  proved require patch < walls.tile_cones.size
    and tiles.size == patch * lanes
    and identical(bounds.cones, walls.tile_cones[patch])
  claim tiles.size == min((patch + 1) * lanes, walls.tiles.size)
    and identical(bounds.cones, old bounds.cones)
  claim every at in 0..patch * lanes { identical(tiles[at], (old tiles)[at]) }
  claim every at in patch * lanes..tiles.size {
    is_sieve_tile(tiles[at], at, walls, contacts, offset)
      and bounds.at(at % lanes).covers(tiles[at])
  }

  var total = Vector { x: 0.0, y: 0.0, z: 0.0 }
  for at in patch * lanes..min((patch + 1) * lanes, walls.tiles.size) {
    lane = at % lanes
    (tile, is_close) = sieve_tile(at, walls, gem, contacts, profile.heights)
    pivot = if is_close {
      Vector { x: 0.0, y: 0.0, z: 0.0 }
    } else {
      walls.spots[patch].at(lane).minus(profile.favorites[patch].at(lane))
    }

    proof tile_is_held(tile, at, walls, contacts, offset)
    bounds.set(lane, Bound.around([tile], walls.tile_cones[patch].at(lane), pivot))
    tiles.push(tile)
    total = total.plus(pivot)
  }

  total
}

// A tile with its faces' leeways, and whether the centered gem all but touches one of them.
inline fn sieve_tile(
  at: Size,
  walls: Walls,
  gem: Shape,
  contacts: Contacts,
  heights: [Row],
) -> (SieveTile, Bool) {
  proved require at < walls.tiles.size
    and contacts.are_right(heights, walls, gem)
    and heights.size == walls.tiles.size
  claim is_sieve_tile(
    result.0,
    at,
    walls,
    contacts,
    edge(gem.walls.frame.center, walls.frame.center),
  )

  tile = walls.tiles[at]
  centering = edge(gem.walls.frame.center, walls.frame.center)
  doubt = doubt_of(walls.frame, gem.walls.frame)
  var leeways = [F32(0); lanes]
  for k in 0..lanes { leeways[k] = tile.offsets[k] - heights[at][k] - doubt }

  prove every k in 0..lanes {
    is_leeway_at(leeways[k], at * lanes + k, walls.planes, contacts, centering)
  } by {
    rough_leeway_is_low(at, k, walls, gem, contacts, heights)
  }

  // Where the centered gem all but touches, that doubt would swamp the small shifts that matter.
  is_close = bitmask_x16(k => leeways[k].abs() < 16.0 * doubt) != 0
  if is_close {
    leeways = close_leeways(walls.planes, contacts, at, centering)
  }

  (SieveTile { slopes: tile.slopes, leeways }, is_close)
}

// A rounded leeway is off by less than this, so this much is taken off it.
inline fn doubt_of(crystal: Frame, gem: Frame) -> F32 { crystal.margin(16.0) + gem.margin(16.0) }

// A tile's leeways, worked out exactly and then rounded down.
fn close_leeways(planes: [Plane], contacts: Contacts, tile: Size, centering: Edge) -> Row {
  claim every k in 0..lanes {
    is_leeway_at(result[k], tile * lanes + k, planes, contacts, centering)
  }

  var leeways = [far; lanes]
  for lane in 0..min(lanes, planes.size - tile * lanes) {
    leeways[lane] =
      close_leeway(planes[tile * lanes + lane], contacts.at(tile * lanes + lane), centering)
  }

  leeways
}

inline fn close_leeway(plane: Plane, corner: Point, centering: Edge) -> F32 {
  claim is_tame_leeway(result) and is_leeway(result, plane, corner, centering)

  Plane { normal, offset } = plane
  (x, y, z) = (centering.x + corner.x, centering.y + corner.y, centering.z + corner.z)
  scaled = offset - (i128(normal.x) * x + i128(normal.y) * y + i128(normal.z) * z)
  ticks = Int((scaled * ticks_per_unit).floor_div(normal.largest_part()))
  proof rounding_is_down(ticks)
  rounded_down(ticks)
}

inline fn rounded_down(ticks: Int) -> F32 {
  leeway = F32(ticks) * tick
  leeway - 4.0 * rounding * leeway.abs()
}

// The first face that's crossed. `is_crossed` is only asked about those that the gem may cross.
pub inline fn Sieve.first(self, shift: Point, is_crossed: fn(Size) -> Bool) -> Size? {
  claim if result is some(face) { is_crossed(face) }
  claim every face in 0..(result else @face_room()) {
    if @suspects(face, @step_to(shift)) { not is_crossed(face) }
  }

  step = @step_to(shift)

  // A shape with so few faces is quicker to test without its bounds.
  if @tiles.size <= rows_per_mask {
    var faces: u64 = 0
    for at, tile in @tiles {
      invariant every face in 0..at * lanes {
        if @suspects(face, step) { has_bit(faces, face) }
      }

      faces = with_row(faces, at, faces_in_doubt(tile, step))
    }

    return first_among(faces, 0, is_crossed)
  }

  for group in 0..@patch_bounds.size.ceil_div(rows_per_mask) {
    invariant every face in 0..group * 64 * patch_size {
      if @suspects(face, step) { not is_crossed(face) }
    }

    var patches = @patches_in_doubt(group, step)
    while patches != 0 {
      invariant every face in 0..(group + 1) * 64 * patch_size {
        if @suspects(face, step) {
          has_bit(patches, face / patch_size - group * 64) or not is_crossed(face)
        }
      }

      patch = group * 64 + first_set_bit(patches)
      patches = clear_first_set_bit(patches)
      if @first_in_patch(patch, step, is_crossed) is some(face) { return face }
    }
  }

  none
}

pub inline fn Sieve.step_to(self, shift: Point) -> Step { Step.of(way_from(@centering, shift)) }

inline fn way_from(centering: Edge, shift: Point) -> Vector {
  Vector {
    x: F32(shift.x - centering.x),
    y: F32(shift.y - centering.y),
    z: F32(shift.z - centering.z),
  }
}

// A bit for each of 64 patches.
inline fn Sieve.patches_in_doubt(self, group: Size, step: Step) -> u64 {
  claim every face in group * 64 * patch_size..(group + 1) * 64 * patch_size {
    if @suspects(face, step) { has_bit(result, face / patch_size - group * 64) }
  }

  var patches: u64 = 0
  for at, bounds in @patch_bounds[group * rows_per_mask..].first_items(rows_per_mask) {
    invariant every face in group * 64 * patch_size..(group * 64 + at * lanes) * patch_size {
      if @suspects(face, step) { has_bit(patches, face / patch_size - group * 64) }
    }

    patches = with_row(patches, at, bounds.in_doubt(step))
  }

  patches
}

inline fn with_row(mask: u64, row: Int, bits: u64) -> u64 {
  require 0 <= row < rows_per_mask
  claim every k in 0..64 {
    if has_bit(mask, k) { has_bit(result, k) }
  }

  claim every k in row * lanes..64 {
    if has_bit(bits, k - row * lanes) { has_bit(result, k) }
  }

  mask | (bits <<% (lanes * row))
}

inline fn Sieve.first_in_patch(
  self,
  patch: Size,
  step: Step,
  is_crossed: fn(Size) -> Bool,
) -> Size? {
  claim if result is some(face) { is_crossed(face) and face / patch_size == patch }
  claim every face in patch * patch_size..(result else (patch + 1) * patch_size) {
    if @suspects(face, step) { not is_crossed(face) }
  }

  var tiles = @tile_bounds[patch].in_doubt(step)
  while tiles != 0 {
    invariant every k in lanes..64 { not has_bit(tiles, k) }
    invariant every face in patch * patch_size..(patch + 1) * patch_size {
      if @suspects(face, step) { has_bit(tiles, face / lanes % lanes) or not is_crossed(face) }
    }

    tile = patch * lanes + first_set_bit(tiles)
    tiles = clear_first_set_bit(tiles)
    if first_among(faces_in_doubt(@tiles[tile], step), tile * lanes, is_crossed) is some(face) {
      return face
    }
  }

  none
}

// Bit k stands for the face `start + k`.
inline fn first_among(faces: u64, start: Size, is_crossed: fn(Size) -> Bool) -> Size? {
  claim if result is some(face) { is_crossed(face) and has_bit(faces, face - start) }
  claim every face in start..(result else start + 64) {
    if has_bit(faces, face - start) { not is_crossed(face) }
  }

  var left = faces
  while left != 0 {
    invariant every k in 0..64 {
      if has_bit(left, k) { has_bit(faces, k) }
    }

    invariant every face in start..start + 64 {
      if has_bit(faces, face - start) { has_bit(left, face - start) or not is_crossed(face) }
    }

    face = start + first_set_bit(left)
    if is_crossed(face) { return face }
    left = clear_first_set_bit(left)
  }

  none
}
