// Finds a gem's extreme corner toward each face of a crystal, a patch of faces at a time.
//
// The faces of a patch face much the same way, so only a few corners can be extreme toward any of
// them. Those are tried against sixteen faces at once. The gem's hierarchy settles close contests,
// and any patch that has too many contenders.

import masks { bitmask_x16 }
import ../geometry/rough { Row, Vector, Vectors, greater, greatest, lanes, lesser, rounding }
import ../geometry/space { Point }
import ../shape { Shape }
import ./walls { Walls }

// Past these, it's quicker to ask the hierarchy about each face.
const max_contenders = 160
const max_scanned_per_face = 64

const patch_size = lanes * lanes

// Each patch has its own run of `corners`, and each of its faces picks one from that run.
pub type Contacts { corners: List<Point>, starts: List<u32>, picks: List<[u8; lanes]> }

pub inline fn Contacts.at(self, face: Size) -> Point {
  @corners[Int(@starts[face / patch_size]) + @picks[face / lanes][face % lanes]]
}

// Also returns a row for each tile, with the rounded height of each face's corner along its slope.
pub simd fn Contacts.find(walls: Walls, gem: Shape) -> (Contacts, List<Row>) {
  var contacts = Contacts { corners: [], starts: [], picks: [] }, heights = List<Row>()
  contacts.picks.reserve_exact(walls.tiles.size)
  heights.reserve_exact(walls.tiles.size)
  is_scanned = gem.corners.size <= max_scanned_per_face * min(walls.planes.size, patch_size)
  rows = if is_scanned { rows_of(gem) } else { [] }
  var contenders = List<Vector>()
  for patch in 0..walls.tile_cones.size {
    start = contacts.corners.size
    contacts.starts.push(u32(start))
    contenders.clear()
    if is_scanned {
      find_contenders(walls, patch, gem, rows, edit contacts.corners, edit contenders)
    }

    is_crowded = not is_scanned or contenders.size > max_contenders
    if is_crowded { contacts.corners.truncate(start) }
    for tile in patch * lanes..min((patch + 1) * lanes, walls.tiles.size) {
      if is_crowded {
        contacts.ask_hierarchy(walls, tile, gem, edit heights)
      } else {
        contacts.hold_contest(walls, tile, gem, contenders, edit heights)
      }
    }
  }

  (contacts, heights)
}

// A rounded height is off by at most 5 roundings of the gem's reach, and a cone's bound on the gap
// between two heights by at most 28.
inline fn doubt_of(gem: Shape) -> F32 { 32.0 * rounding * gem.walls.frame.reach }

// Spare lanes repeat the last corner.
inline fn rows_of(gem: Shape) -> List<Vectors> {
  var rows = List.filled(gem.corners.size.ceil_div(lanes), Vectors {})
  for at in 0..rows.size * lanes {
    corner = gem.corners[min(at, gem.corners.size - 1)]
    rows[at / lanes].set(at % lanes, gem.walls.frame.place(corner))
  }

  rows
}

// Adds each corner that may be as high as the favorite along some slope of the patch.
inline fn find_contenders(
  walls: Walls,
  patch: Size,
  gem: Shape,
  rows: [Vectors],
  edit corners: List<Point>,
  edit contenders: List<Vector>,
) {
  cones = walls.patch_cones[patch / lanes]
  (middle, spread) = (cones.middle.at(patch % lanes), cones.spread.at(patch % lanes))
  var best = [-F32.infinity(); lanes], best_row = [u32(0); lanes]
  for at, row in rows {
    for k in 0..lanes {
      height = middle.dot(row.at(k))
      best_row[k] = if height > best[k] { u32.wrap(at) } else { best_row[k] }
      best[k] = greater(height, best[k])
    }
  }

  top = greatest(best)
  lane = bitmask_x16(k => best[k] == top).trailing_zeros()
  favorite = rows[best_row[lane]].at(lane)
  doubt = doubt_of(gem)
  for at, row in rows {
    var found = u64(bitmask_x16(k => {
      step = row.at(k).minus(favorite)
      middle.dot(step, spread.dot(step.abs(), doubt)) >= 0.0
    }))

    while found != 0 {
      k = masks.first_set_bit(found)
      found = masks.clear_first_set_bit(found)
      corners.push(gem.corners.get(at * lanes + k) else break)
      contenders.push(row.at(k))
    }
  }
}

inline fn Contacts.hold_contest(
  edit self,
  walls: Walls,
  tile: Size,
  gem: Shape,
  contenders: [Vector],
  edit heights: List<Row>,
) {
  slopes = walls.tiles[tile].slopes
  var best = [-F32.infinity(); lanes], second = [-F32.infinity(); lanes], winners = [u32(0); lanes]
  for at, contender in contenders {
    for k in 0..lanes {
      height = slopes.at(k).dot(contender)
      winners[k] = if height > best[k] { u32.wrap(at) } else { winners[k] }
      second[k] = greater(second[k], lesser(height, best[k]))
      best[k] = greater(height, best[k])
    }
  }

  var picks = [u8(0); lanes]
  for k in 0..lanes { picks[k] = u8.wrap(winners[k]) }
  @picks.push(picks)
  heights.push(best)

  doubt = doubt_of(gem)
  close = bitmask_x16(k => best[k] - second[k] <= doubt)
  if close != 0 { @settle(walls, tile, gem, close) }
}

fn Contacts.settle(edit self, walls: Walls, tile: Size, gem: Shape, close: u16) {
  for lane, plane in walls.planes[tile * lanes..].first_items(lanes) {
    if (close >> lane) & 1 == 0 { continue }
    pick = @corners[@starts[tile / lanes]..].find(gem.extreme(plane.normal))
      else panic("an extreme corner is always a contender")
    @picks[tile][lane] = u8(pick)
  }
}

fn Contacts.ask_hierarchy(
  edit self,
  walls: Walls,
  tile: Size,
  gem: Shape,
  edit heights: List<Row>,
) {
  var picks = [u8(0); lanes], row = [F32(0); lanes]
  for lane, plane in walls.planes[tile * lanes..].first_items(lanes) {
    corner = gem.extreme(plane.normal)
    picks[lane] = u8(@corners.size - @starts[tile / lanes])
    row[lane] = walls.tiles[tile].slopes.at(lane).dot(gem.walls.frame.place(corner))
    @corners.push(corner)
  }

  @picks.push(picks)
  heights.push(row)
}
