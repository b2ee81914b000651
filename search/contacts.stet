// Finds a gem's extreme corner toward each face of a crystal, a patch of faces at a time.
//
// The faces of a patch face much the same way, so only a few corners can be extreme toward any of
// them, and fewer still toward any face of one tile. Those are tried against its sixteen faces at
// once. The gem's hierarchy settles close contests, and any patch that has too many contenders.

import masks { bitmask_x16, clear_first_set_bit, first_set_bit }
import ../geometry/rough { Row, Vector, Vectors, greater, greatest, lanes, lesser }
import ../geometry/space { Point }
import ../shape { Shape }
import ./walls { Cones, Walls }

// Past these, it's quicker to ask the hierarchy about each face.
const max_contenders = 256
const max_scanned_per_face = 64

const word_size = 32

// For each tile of a patch, a bit for each contender that may be extreme toward one of its faces.
type Shortlists = [[u32; lanes]; max_contenders / word_size]

const patch_size = lanes * lanes

// Each patch has its own run of `corners`, and each of its faces picks one from that run.
pub type Contacts { corners: List<Point>, starts: List<u32>, picks: List<[u8; lanes]> }

pub inline fn Contacts.at(self, face: Size) -> Point {
  @corners[Int(@starts[face / patch_size]) + @picks[face / lanes][face % lanes]]
}

// What a sieve needs to know of the gem, rounded.
pub data Profile {
  // For each tile, the height of each face's corner along its slope.
  heights: List<Row> = [],
  // For each patch, a corner that's extreme somewhere in the cone of each of its tiles.
  favorites: List<Vectors> = [],
}

pub simd fn Contacts.find(walls: Walls, gem: Shape) -> (Contacts, Profile) {
  var contacts = Contacts { corners: [], starts: [], picks: [] }, profile = Profile {}
  contacts.picks.reserve_exact(walls.tiles.size)
  profile.heights.reserve_exact(walls.tiles.size)
  profile.favorites.grow_to(walls.tile_cones.size, Vectors {})
  is_scanned = gem.corners.size <= max_scanned_per_face * min(walls.planes.size, patch_size)
  rows = if is_scanned { rows_of(gem) } else { [] }
  var contenders = List<Vector>(), shortlists: Shortlists = [[0; lanes]; max_contenders / word_size]
  for patch in 0..walls.tile_cones.size {
    start = contacts.corners.size
    contacts.starts.push(u32(start))
    contenders.clear()
    if is_scanned {
      find_contenders(walls, patch, gem, rows, edit contacts.corners, edit contenders)
    }

    is_crowded = not is_scanned or contenders.size > max_contenders
    if is_crowded {
      contacts.corners.truncate(start)
    } else {
      profile.favorites[patch] =
        shortlist(walls.tile_cones[patch], contenders, doubt_of(gem), edit shortlists)
    }

    for tile in patch * lanes..min((patch + 1) * lanes, walls.tiles.size) {
      if is_crowded {
        contacts.ask_hierarchy(walls, tile, gem, edit profile)
      } else {
        contacts.hold_contest(walls, tile, gem, contenders, shortlists, edit profile.heights)
      }
    }
  }

  (contacts, profile)
}

// A rounded height is off by at most 5 roundings of the gem's reach, and a cone's bound on the gap
// between two heights by at most 28.
inline fn doubt_of(gem: Shape) -> F32 { gem.walls.frame.margin(32.0) }

// Spare lanes repeat the last corner.
inline fn rows_of(gem: Shape) -> List<Vectors> {
  var rows = List.filled(gem.corners.size.ceil_div(lanes), Vectors {})
  for at in 0..rows.size * lanes {
    corner = gem.corners[min(at, gem.corners.size - 1)]
    rows[at / lanes].set(at % lanes, gem.walls.frame.place(corner))
  }

  rows
}

// Adds each corner that may be as high as the favorite along some slope of the patch.
inline fn find_contenders(
  walls: Walls,
  patch: Size,
  gem: Shape,
  rows: [Vectors],
  edit corners: List<Point>,
  edit contenders: List<Vector>,
) {
  cones = walls.patch_cones[patch / lanes]
  (middle, spread) = (cones.middle.at(patch % lanes), cones.spread.at(patch % lanes))
  var best = [-F32.infinity(); lanes], best_row = [u32(0); lanes]
  for at, row in rows {
    for k in 0..lanes {
      height = middle.dot(row.at(k))
      best_row[k] = if height > best[k] { u32(at) } else { best_row[k] }
      best[k] = greater(height, best[k])
    }
  }

  top = greatest(best)
  lane = bitmask_x16(k => best[k] == top).trailing_zeros()
  favorite = rows[best_row[lane]].at(lane)
  doubt = doubt_of(gem)
  for at, row in rows {
    var found = u64(bitmask_x16(k => may_rise(row.at(k).minus(favorite), middle, spread, doubt)))

    while found != 0 {
      k = first_set_bit(found)
      found = clear_first_set_bit(found)
      corners.push(gem.corners.get(at * lanes + k) else break)
      contenders.push(row.at(k))
    }
  }
}

// Does for all of a patch's tiles at once what `find_contenders` does for the patch. Returns
// their favorites.
inline fn shortlist(
  cones: Cones,
  contenders: [Vector],
  doubt: F32,
  edit shortlists: Shortlists,
) -> Vectors {
  var best = [-F32.infinity(); lanes]
  var xs = [F32(0); lanes]
  var ys = [F32(0); lanes]
  var zs = [F32(0); lanes]
  for contender in contenders {
    for k in 0..lanes {
      height = cones.middle.at(k).dot(contender)
      xs[k] = if height > best[k] { contender.x } else { xs[k] }
      ys[k] = if height > best[k] { contender.y } else { ys[k] }
      zs[k] = if height > best[k] { contender.z } else { zs[k] }
      best[k] = greater(height, best[k])
    }
  }

  for word in 0..contenders.size.ceil_div(word_size).round_up(2) {
    var bits = [u32(0); lanes]
    for at, contender in contenders[min(word * word_size, contenders.size)..].first_items(
      word_size
    ) {
      bit = u32(1) << at
      for k in 0..lanes {
        step = contender.minus(Vector { x: xs[k], y: ys[k], z: zs[k] })
        bits[k] |= if may_rise(step, cones.middle.at(k), cones.spread.at(k), doubt) {
          bit
        } else {
          0
        }
      }
    }

    shortlists[word] = bits
  }

  Vectors { x: xs, y: ys, z: zs }
}

// Whether a step may be level or rise along some slope of a cone.
inline fn may_rise(step: Vector, middle: Vector, spread: Vector, doubt: F32) -> Bool {
  middle.dot(step, spread.dot(step.abs(), doubt)) >= 0.0
}

inline fn Contacts.hold_contest(
  edit self,
  walls: Walls,
  tile: Size,
  gem: Shape,
  contenders: [Vector],
  shortlists: Shortlists,
  edit heights: List<Row>,
) {
  slopes = walls.tiles[tile].slopes
  var best = [-F32.infinity(); lanes], second = [-F32.infinity(); lanes], winners = [u32(0); lanes]
  for word in 0..contenders.size.ceil_div(2 * word_size) {
    var left = u64(shortlists[2 * word][tile % lanes])
      | (u64(shortlists[2 * word + 1][tile % lanes]) << word_size)
    while left != 0 {
      at = 2 * word * word_size + first_set_bit(left)
      left = clear_first_set_bit(left)
      (contender, pick) = (contenders[at], u32(at))
      for k in 0..lanes {
        height = slopes.at(k).dot(contender)
        winners[k] = if height > best[k] { pick } else { winners[k] }
        second[k] = greater(second[k], lesser(height, best[k]))
        best[k] = greater(height, best[k])
      }
    }
  }

  var picks = [u8(0); lanes]
  for k in 0..lanes { picks[k] = u8(winners[k]) }
  @picks.push(picks)
  heights.push(best)

  doubt = doubt_of(gem)
  close = bitmask_x16(k => best[k] - second[k] <= doubt)
  if close != 0 { @settle(walls, tile, gem, close) }
}

fn Contacts.settle(edit self, walls: Walls, tile: Size, gem: Shape, close: u16) {
  for lane, plane in walls.planes[tile * lanes..].first_items(lanes) {
    if (close >> lane) & 1 == 0 { continue }
    pick = @corners[@starts[tile / lanes]..].find(gem.extreme(plane.normal))
      else panic("an extreme corner is always a contender")
    @picks[tile][lane] = u8(pick)
  }
}

fn Contacts.ask_hierarchy(edit self, walls: Walls, tile: Size, gem: Shape, edit profile: Profile) {
  var picks = [u8(0); lanes], row = [F32(0); lanes]
  for lane, plane in walls.planes[tile * lanes..].first_items(lanes) {
    corner = gem.extreme(plane.normal)
    picks[lane] = u8(@corners.size - @starts[tile / lanes])
    row[lane] = walls.tiles[tile].slopes.at(lane).dot(gem.walls.frame.place(corner))
    @corners.push(corner)
  }

  @picks.push(picks)
  profile.heights.push(row)
  profile.favorites[tile / lanes].set(tile % lanes, gem.walls.frame.place(@at(tile * lanes)))
}
