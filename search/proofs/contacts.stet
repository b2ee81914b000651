// What it means for each face to have the right corner.

part of contacts

// The corner is the gem's own. Either it's farther along the normal than every other, or it's the
// one that the hierarchy gives.
pub spec fn is_extreme(corner: Point, normal: Direction, gem: Shape) -> Bool {
  gem.corners.has(corner)
    and (is_only_farthest(corner, normal, gem.corners) or corner == gem.extreme(normal))
}

pub spec fn is_contact(corner: Point, height: F32, normal: Direction, gem: Shape) -> Bool {
  opaque

  is_found(corner, height, normal, gem)
    and (not is_small(gem) or is_farthest(corner, normal, gem.corners))
}

spec fn is_found(corner: Point, height: F32, normal: Direction, gem: Shape) -> Bool {
  is_extreme(corner, normal, gem)
    and identical(height, Vector.slope_of(normal).dot(gem.walls.frame.place(corner)))
}

pub spec fn is_tame(row: Row) -> Bool {
  every k in 0..lanes { -far <= row[k] <= far }
}

spec fn Contacts.place_of(self, face: Int) -> Int {
  require 0 <= face, face / patch_size < @starts.size, face / lanes < @picks.size

  @starts[face / patch_size] + @picks[face / lanes][face % lanes]
}

pub spec fn Contacts.has(self, face: Int) -> Bool {
  0 <= face
    and face / patch_size < @starts.size
    and face / lanes < @picks.size
    and @place_of(face) < @corners.size
}

pub spec fn Contacts.corner_for(self, face: Int) -> Point {
  if @has(face) { @corners[@place_of(face)] } else { Point { x: 0, y: 0, z: 0 } }
}

// Each tile that has a row of heights has the right corners.
pub spec fn Contacts.are_right(self, heights: [Row], walls: Walls, gem: Shape) -> Bool {
  @picks.size == heights.size
    and (every row in heights { is_tame(row) })
    and every face in 0..min(heights.size * lanes, walls.planes.size) {
      @is_right_at(face, heights, walls, gem)
    }
}

pub spec fn Contacts.is_right_at(
  self,
  face: Int,
  heights: [Row],
  walls: Walls,
  gem: Shape,
) -> Bool {
  @has(face)
    and face < min(heights.size * lanes, walls.planes.size)
    and is_contact(
      @corner_for(face),
      heights[face / lanes][face % lanes],
      walls.planes[face].normal,
      gem,
    )
}

// A spare lane needs no corner.
spec fn is_picked(
  pick: u8,
  height: F32,
  run: [Point],
  walls: Walls,
  face: Int,
  gem: Shape,
) -> Bool {
  not (0 <= face < walls.planes.size)
    or (pick < run.size and is_contact(run[pick], height, walls.planes[face].normal, gem))
}

spec fn are_contacts(
  picks: Picks,
  row: Row,
  run: [Point],
  walls: Walls,
  tile: Int,
  gem: Shape,
) -> Bool {
  is_tame(row) and every lane in 0..lanes {
    is_picked(picks[lane], row[lane], run, walls, tile * lanes + lane, gem)
  }
}

// The contenders and shortlists are those of this patch.
spec fn is_ready(
  contenders: Contenders,
  shortlists: Shortlists,
  walls: Walls,
  patch: Int,
  gem: Shape,
) -> Bool {
  0 <= patch < walls.tile_cones.size
    and contenders.corners.size <= max_contenders
    and contenders.are_among(gem.corners, gem.walls.frame)
    and contenders.have_the_farthest(
      walls.patch_cones[patch / lanes].at(patch % lanes),
      gem.corners,
    )
    and every tile in 0..lanes {
      contenders.are_shortlisted(
        shortlists,
        tile,
        walls.tile_cones[patch].at(tile),
        gem.walls.frame,
      )
    }
}

proof fn winner_is_contact(
  held: Contest,
  contenders: Contenders,
  shortlists: Shortlists,
  walls: Walls,
  tile: Int,
  lane: Int,
  gem: Shape,
) {
  require 0 <= tile, 0 <= lane < lanes, tile * lanes + lane < walls.planes.size
  require is_ready(contenders, shortlists, walls, tile / lanes, gem)
  require held.is_sound(walls.tiles[tile].slopes, contenders.places)
  require every at in 0..contenders.places.size {
    if contest.is_listed(shortlists, tile % lanes, at) {
      held.has_seen(at, walls.tiles[tile].slopes, contenders.places[at])
    }
  }

  require not held.is_close(lane, gem.walls.frame)
  claim held.winners[lane] < contenders.corners.size
  claim is_contact(
    contenders.corners[held.winners[lane]],
    held.best[lane],
    walls.planes[tile * lanes + lane].normal,
    gem,
  )

  (slopes, normal, patch) =
    (walls.tiles[tile].slopes, walls.planes[tile * lanes + lane].normal, tile / lanes)
  (patch_cone, tile_cone) =
    (walls.patch_cones[patch / lanes].at(patch % lanes), walls.tile_cones[patch].at(tile % lanes))
  contest.shortlist_is_fair(
    held,
    slopes,
    normal,
    contenders,
    gem.corners,
    gem.walls.frame,
    shortlists,
    tile % lanes,
    patch_cone,
    tile_cone,
  )
  contest.clear_win(held, slopes, lane, normal, contenders, gem.corners, gem.walls.frame)
}
