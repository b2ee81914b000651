// Finds a gem's extreme corner toward each face of a crystal, a patch of faces at a time.
//
// The faces of a patch face much the same way, so only a few corners can be extreme toward any of
// them, and fewer still toward any face of one tile. Those are tried against its sixteen faces at
// once. The gem's hierarchy settles close contests, and any patch that has too many contenders.

part proofs/contacts

import ../geometry/rough { Row, Vector, Vectors, far, lanes, max_slop }
import ../geometry/space { Direction, Point }
import ../shape { Shape }
import ./contest {
  Contenders, Contest, Shortlists, has_each_farthest, is_farthest, is_only_farthest, max_contenders,
  no_shortlists, rows_of,
}
import ./walls { Walls, patch_size }

// Past this, it's quicker to ask the hierarchy about each face.
const max_scanned_per_face = 64

type Picks = [u8; lanes]

// Each patch has its own run of `corners`, and each of its faces picks one from that run.
pub type Contacts { corners: List<Point>, starts: List<u32>, picks: List<Picks> }

pub inline fn Contacts.at(self, face: Size) -> Point {
  claim @has(face) and result == @corner_for(face)

  @corners[Int(@starts[face / patch_size]) + @picks[face / lanes][face % lanes]]
}

// What a sieve needs to know of the gem, rounded.
pub data Profile {
  // For each tile, the height of each face's corner along its slope.
  heights: List<Row> = [],
  // For each patch, a corner that's extreme somewhere in the cone of each of its tiles.
  favorites: List<Vectors> = [],
}

pub simd fn Contacts.find(walls: Walls, gem: Shape) -> (Contacts, Profile) {
  claim result.0.are_right(result.1.heights, walls, gem)
    and result.1.heights.size == walls.tiles.size

  var contacts = Contacts { corners: [], starts: [], picks: [] }, profile = Profile {}
  contacts.picks.reserve_exact(walls.tiles.size)
  profile.heights.reserve_exact(walls.tiles.size)
  profile.favorites.grow_to(walls.tile_cones.size, Vectors {})
  frame = gem.walls.frame
  is_scanned =
    is_small(gem) or gem.corners.size <= max_scanned_per_face * min(walls.planes.size, patch_size)
  rows = if is_scanned { rows_of(gem.corners, frame) } else { [] }
  var contenders = Contenders {}, shortlists = no_shortlists()
  for patch in 0..walls.tile_cones.size {
    // Each face of the patches so far has its corner.
    invariant contacts.are_right(profile.heights, walls, gem)
    invariant contacts.starts.size == patch
      and profile.heights.size == min(patch * lanes, walls.tiles.size)

    if is_scanned {
      contenders.find(walls.patch_cones[patch / lanes].at(patch % lanes), gem.corners, frame, rows)
    }

    if not is_scanned or contenders.corners.size > max_contenders {
      contacts.ask_hierarchy(walls, patch, gem, edit profile)
    } else {
      profile.favorites[patch] =
        contenders.shortlist(walls.tile_cones[patch], frame, edit shortlists)
      contacts.hold_contests(walls, patch, gem, contenders, shortlists, edit profile.heights)
    }
  }

  (contacts, profile)
}

// It can never have too many contenders, so its contacts needn't rest on its hierarchy.
pub inline fn is_small(gem: Shape) -> Bool { gem.corners.size <= max_contenders }

inline fn Contacts.hold_contests(
  edit self,
  walls: Walls,
  patch: Size,
  gem: Shape,
  contenders: Contenders,
  shortlists: Shortlists,
  edit heights: List<Row>,
) {
  proved require @are_right(heights, walls, gem)
    and @starts.size == patch
    and heights.size == patch * lanes
  proved require is_ready(contenders, shortlists, walls, patch, gem)
  claim @are_right(heights, walls, gem)
  claim @starts.size == patch + 1 and heights.size == min((patch + 1) * lanes, walls.tiles.size)

  start = @corners.size
  @starts.push(u32(start))
  @corners.extend(contenders.corners)
  for tile in patch * lanes..min((patch + 1) * lanes, walls.tiles.size) {
    invariant @are_right(heights, walls, gem) and heights.size == tile

    (picks, row) = hold_contest(walls, tile, gem, contenders, shortlists)
    @add_tile(picks, row, edit heights, walls, gem)
  }
}

inline fn Contacts.add_tile(
  edit self,
  picks: Picks,
  row: Row,
  edit heights: List<Row>,
  walls: Walls,
  gem: Shape,
) {
  proved require @are_right(heights, walls, gem)
    and heights.size / lanes < @starts.size
    and @starts[heights.size / lanes] <= @corners.size
  proved require are_contacts(
    picks,
    row,
    @corners[@starts[heights.size / lanes]..],
    walls,
    heights.size,
    gem,
  )
  claim @are_right(heights, walls, gem) and heights.size == old heights.size + 1

  @picks.push(picks)
  heights.push(row)
}

inline fn hold_contest(
  walls: Walls,
  tile: Size,
  gem: Shape,
  contenders: Contenders,
  shortlists: Shortlists,
) -> (Picks, Row) {
  proved require tile < walls.tiles.size
    and is_ready(contenders, shortlists, walls, tile / lanes, gem)
  claim are_contacts(result.0, result.1, contenders.corners, walls, tile, gem)

  slopes = walls.tiles[tile].slopes
  proof contest.heights_are_tame(walls.tiles[tile], contenders, gem.corners, gem.walls.frame)
  held = Contest.hold(slopes, contenders.places, shortlists, tile % lanes)
  var picks = [u8(0); lanes], row = copy held.best
  for k in 0..lanes {
    invariant every j in 0..k { picks[j] == held.winners[j] }

    picks[k] = u8(held.winners[k])
  }

  close = held.close_calls(gem.walls.frame)
  proof contest.best_is_tame(held, slopes, contenders.places)
  prove every lane in 0..lanes {
    has_bit(close, lane)
      or is_picked(picks[lane], row[lane], contenders.corners, walls, tile * lanes + lane, gem)
  } by {
    if not has_bit(close, lane) and tile * lanes + lane < walls.planes.size {
      winner_is_contact(held, contenders, shortlists, walls, tile, lane, gem)
    }
  }

  if close != 0 {
    prove every face in tile * lanes..min((tile + 1) * lanes, walls.planes.size) {
      has_each_farthest(contenders.corners, walls.planes[face].normal, gem.corners)
    } by {
      walls.face_is_held(tile, face - tile * lanes)
    }

    settle(edit picks, edit row, close, contenders.corners, walls, tile, gem)
  }

  (picks, row)
}

fn settle(
  edit picks: Picks,
  edit row: Row,
  close: u16,
  run: [Point],
  walls: Walls,
  tile: Size,
  gem: Shape,
) {
  proved require is_tame(row) and every lane in 0..lanes {
    has_bit(close, lane) or is_picked(picks[lane], row[lane], run, walls, tile * lanes + lane, gem)
  }

  proved require every face in tile * lanes..min((tile + 1) * lanes, walls.planes.size) {
    has_each_farthest(run, walls.planes[face].normal, gem.corners)
  }

  claim are_contacts(picks, row, run, walls, tile, gem)

  for lane in 0..min(lanes, walls.planes.size - tile * lanes) {
    if (close >> lane) & 1 == 0 { continue }
    (corner, height) = ask(walls, tile * lanes + lane, gem)
    if is_small(gem)
        and not is_confirmed(corner, walls.planes[tile * lanes + lane].normal, run, gem) {
      panic("an extreme corner is the farthest")
    }

    picks[lane] = u8(run.find(corner) else panic("an extreme corner is always a contender"))
    row[lane] = height
  }
}

// Nothing proves that the hierarchy gives the farthest corner, so this checks it exactly.
inline fn is_confirmed(corner: Point, normal: Direction, run: [Point], gem: Shape) -> Bool {
  proved require gem.corners.has(corner) and has_each_farthest(run, normal, gem.corners)
  claim if result { is_farthest(corner, normal, gem.corners) }

  proof contest.one_is_farthest(normal, gem.corners)
  height = normal.height(corner)
  run.all(other => normal.height(other) <= height)
}

fn Contacts.ask_hierarchy(edit self, walls: Walls, patch: Size, gem: Shape, edit profile: Profile) {
  proved require @are_right(profile.heights, walls, gem)
    and @starts.size == patch
    and profile.heights.size == patch * lanes
  proved require patch < walls.tile_cones.size and not is_small(gem)
  claim @are_right(profile.heights, walls, gem)
  claim @starts.size == patch + 1
    and profile.heights.size == min((patch + 1) * lanes, walls.tiles.size)

  start = @corners.size
  @starts.push(u32(start))
  for tile in patch * lanes..min((patch + 1) * lanes, walls.tiles.size) {
    invariant @are_right(profile.heights, walls, gem)
      and profile.heights.size == tile
      and start <= @corners.size

    (picks, row) = ask_about_tile(edit @corners, start, walls, tile, gem)
    @add_tile(picks, row, edit profile.heights, walls, gem)
    profile.favorites[patch].set(tile % lanes, gem.walls.frame.place(@at(tile * lanes)))
  }
}

inline fn ask_about_tile(
  edit corners: List<Point>,
  start: Size,
  walls: Walls,
  tile: Size,
  gem: Shape,
) -> (Picks, Row) {
  proved require start <= corners.size and not is_small(gem)
  claim (old corners).is_prefix_of(corners)
  claim are_contacts(result.0, result.1, corners[start..], walls, tile, gem)

  var picks = [u8(0); lanes], row = [F32(0); lanes]
  for lane in 0..min(lanes, walls.planes.size - tile * lanes) {
    (corner, height) = ask(walls, tile * lanes + lane, gem)
    (picks[lane], row[lane]) = (u8(corners.size - start), height)
    corners.push(corner)
  }

  (picks, row)
}

// A face's corner, from the hierarchy, and its height.
inline fn ask(walls: Walls, face: Size, gem: Shape) -> (Point, F32) {
  require face < walls.planes.size
  claim is_found(result.0, result.1, walls.planes[face].normal, gem) and -far <= result.1 <= far

  corner = gem.extreme(walls.planes[face].normal)
  slope = walls.tiles[face / lanes].slopes.at(face % lanes)
  proof rough.height_is_tame(slope, gem.walls.frame, corner)
  (corner, slope.dot(gem.walls.frame.place(corner)))
}
