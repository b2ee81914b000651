// Narrows a gem's corners down to those that may be the farthest along the slopes of a patch, then
// of a tile, and then of one face. The numbers are rounded, but a farthest corner is never lost.

part proofs/contest

import masks { bitmask_x16, clear_first_set_bit, first_set_bit }
import ../geometry/rough {
  Cone, Frame, Row, Vector, Vectors, far, greater, greatest, is_near, is_scale, is_within, lanes,
  lesser, max_slop, rounding,
}
import ../geometry/space { Direction, Point }
import ./walls { Cones, Tile }

// Past this, it's quicker to ask the hierarchy about each face.
pub const max_contenders = 256

const word_size = 32

// For each tile of a patch, a bit for each contender that may be extreme toward one of its faces.
pub type Shortlists = [[u32; lanes]; max_contenders / word_size]

pub inline fn no_shortlists() -> Shortlists { [[0; lanes]; max_contenders / word_size] }

// The corners that may be the farthest along some slope of a patch, and their places in the frame.
pub data Contenders { corners: List<Point> = [], places: List<Vector> = [] }

// This covers the errors of a contest, and those of a cone's bound on the gap between two heights.
inline fn doubt_of(frame: Frame) -> F32 { frame.margin(64.0) }

// Spare lanes repeat the last corner.
pub inline fn rows_of(corners: [Point], frame: Frame) -> List<Vectors> {
  claim are_rows_of(result, corners, frame)

  var rows = List.filled(corners.size.ceil_div(lanes), Vectors {})
  for at in 0..rows.size * lanes {
    rows[at / lanes].set(at % lanes, frame.place(corners[min(at, corners.size - 1)]))
  }

  rows
}

// Keeps each corner that may be as high as the favorite along some slope of the cone.
pub inline fn Contenders.find(
  edit self,
  cone: Cone,
  corners: [Point],
  frame: Frame,
  rows: [Vectors],
) {
  proved require are_rows_of(rows, corners, frame) and covers_all(frame, corners)
  claim @are_among(corners, frame) and @have_the_farthest(cone, corners)
  claim @corners.size <= corners.size

  @corners.clear()
  @places.clear()
  (best_row, lane) = favorite_of(rows, cone.middle)
  favorite = rows[best_row].at(lane)
  spec favorite_corner = corners[min(best_row * lanes + lane, corners.size - 1)]
  prove identical(favorite, frame.place(favorite_corner)) by {
    prove (best_row * lanes + lane) / lanes == best_row
      and (best_row * lanes + lane) % lanes == lane
  }

  doubt = doubt_of(frame)
  for at, row in rows {
    invariant @are_among(corners, frame) and @corners.size <= min(at * lanes, corners.size)
    invariant every i in 0..min(at * lanes, corners.size) {
      if may_rise(frame.place(corners[i]).minus(favorite), cone, doubt) { @corners.has(corners[i]) }
    }

    found = bitmask_x16(k => may_rise(row.at(k).minus(favorite), cone, doubt))
    @add(found, row, at * lanes, corners, proof_only(frame))
  }

  proof none_is_lost(self, cone, corners, frame, favorite_corner)
}

// Adds the corners of one row that have a bit.
inline fn Contenders.add(
  edit self,
  bits: u16,
  row: Vectors,
  first: Size,
  corners: [Point],
  frame: ProofOnly<Frame>,
) {
  proved require @are_among(corners, frame) and @corners.size <= min(first, corners.size)
  proved require every i in first..min(first + lanes, corners.size) {
    identical(row.at(i - first), frame.place(corners[i]))
  }

  claim @are_among(corners, frame) and @corners.size <= min(first + lanes, corners.size)
  claim every corner in old @corners { @corners.has(corner) }
  claim every i in first..min(first + lanes, corners.size) {
    if has_bit(bits, i - first) { @corners.has(corners[i]) }
  }

  var left = u64(bits)
  spec var from = 0
  while left != 0 {
    invariant @are_among(corners, frame) and @corners.size <= min(first + from, corners.size)
    invariant from <= lanes and every k in 0..64 {
      if has_bit(left, k) { from <= k < lanes }
    }

    invariant every i in first..min(first + lanes, corners.size) {
      if has_bit(bits, i - first) { has_bit(left, i - first) or @corners.has(corners[i]) }
    }

    k = first_set_bit(left)
    left = clear_first_set_bit(left)
    spec from = k + 1
    @corners.push(corners.get(first + k) else continue)
    @places.push(row.at(k))
  }
}

// The row and the lane of a corner that's high along the slope. Any corner would be right.
inline fn favorite_of(rows: [Vectors], slope: Vector) -> (Size, Size) {
  var best = [-far; lanes], best_row = [u32(0); lanes]
  for at, row in rows {
    for k in 0..lanes {
      height = slope.dot(row.at(k))
      best_row[k] = if height > best[k] { u32(at) } else { best_row[k] }
      best[k] = greater(height, best[k])
    }
  }

  top = greatest(best)
  lane = bitmask_x16(k => best[k] == top).trailing_zeros()
  (best_row[lane], lane)
}

// Whether a step may be level or rise along some slope of a cone.
inline fn may_rise(step: Vector, cone: Cone, doubt: F32) -> Bool {
  cone.middle.dot(step, cone.spread.dot(step.abs(), doubt)) >= 0.0
}

// Does for all of a patch's tiles at once what `find` does for the patch. Returns their favorites.
pub inline fn Contenders.shortlist(
  self,
  cones: Cones,
  frame: Frame,
  edit shortlists: Shortlists,
) -> Vectors {
  proved require @places.size <= max_contenders
  claim every tile in 0..lanes { @are_shortlisted(shortlists, tile, cones.at(tile), frame) }

  favorites = favorites_among(@places, cones.middle)
  doubt = doubt_of(frame)
  for word in 0..@places.size.ceil_div(word_size).round_up(2) {
    invariant every tile in 0..lanes {
      every at in 0..min(word * word_size, @places.size) {
        if may_rise(@places[at].minus(favorites.at(tile)), cones.at(tile), doubt) {
          is_listed(shortlists, tile, at)
        }
      }
    }

    shortlists[word] = shortlist_word(@places, word * word_size, favorites, cones, doubt)
  }

  favorites
}

inline fn favorites_among(places: [Vector], slopes: Vectors) -> Vectors {
  claim every k in 0..lanes { is_among(result.at(k), places) }

  var best = [-far; lanes]
  var xs = [places[0].x; lanes], ys = [places[0].y; lanes], zs = [places[0].z; lanes]
  for place in places {
    for k in 0..lanes {
      height = slopes.at(k).dot(place)
      xs[k] = if height > best[k] { place.x } else { xs[k] }
      ys[k] = if height > best[k] { place.y } else { ys[k] }
      zs[k] = if height > best[k] { place.z } else { zs[k] }
      best[k] = greater(height, best[k])
    }
  }

  Vectors { x: xs, y: ys, z: zs }
}

inline fn shortlist_word(
  places: [Vector],
  first: Size,
  favorites: Vectors,
  cones: Cones,
  doubt: F32,
) -> [u32; lanes] {
  claim every tile in 0..lanes {
    every at in first..min(first + word_size, places.size) {
      if may_rise(places[at].minus(favorites.at(tile)), cones.at(tile), doubt) {
        has_bit32(result[tile], at - first)
      }
    }
  }

  var bits = [u32(0); lanes]
  for at in first..min(first + word_size, places.size) {
    mark(edit bits, at - first, places[at], favorites, cones, doubt)
  }

  bits
}

inline fn mark(
  edit bits: [u32; lanes],
  at: Int,
  place: Vector,
  favorites: Vectors,
  cones: Cones,
  doubt: F32,
) {
  require 0 <= at < word_size
  claim every tile in 0..lanes {
    every j in 0..word_size {
      if has_bit32((old bits)[tile], j) { has_bit32(bits[tile], j) }
    }
  }

  claim every tile in 0..lanes {
    if may_rise(place.minus(favorites.at(tile)), cones.at(tile), doubt) {
      has_bit32(bits[tile], at)
    }
  }

  bit = u32(1) << at
  for k in 0..lanes {
    is_in = may_rise(place.minus(favorites.at(k)), cones.at(k), doubt)
    bits[k] |= if is_in { bit } else { 0 }
  }
}

// For each face of a tile, the two greatest heights so far, and which contender has the first.
pub data Contest { best: Row, second: Row, winners: [u32; lanes] }

pub inline fn Contest.hold(
  slopes: Vectors,
  places: [Vector],
  shortlists: Shortlists,
  tile: Size,
) -> Contest {
  proved require tile < lanes and places.size <= max_contenders and are_tame(slopes, places)
  claim result.is_sound(slopes, places)
  claim every at in 0..places.size {
    if is_listed(shortlists, tile, at) { result.has_seen(at, slopes, places[at]) }
  }

  var contest = Contest { best: [-far; lanes], second: [-far; lanes], winners: [0; lanes] }
  for word in 0..places.size.ceil_div(2 * word_size) {
    // Each place that's listed in an earlier word has had its turn.
    invariant every at in 0..min(2 * word * word_size, places.size) {
      if is_listed(shortlists, tile, at) { contest.has_seen(at, slopes, places[at]) }
    }

    first = 2 * word * word_size
    var left = joined(shortlists[2 * word][tile], shortlists[2 * word + 1][tile])
    while left != 0 {
      invariant contest.is_sound(slopes, places)
      invariant every at in 0..min(first + 2 * word_size, places.size) {
        if is_listed(shortlists, tile, at) {
          has_bit(left, at - first) or contest.has_seen(at, slopes, places[at])
        }
      }

      at = first + first_set_bit(left)
      left = clear_first_set_bit(left)
      contest.enter(u32(at), slopes, places)
    }
  }

  contest
}

inline fn joined(low: u32, high: u32) -> u64 {
  claim every k in 0..32 { has_bit(result, k) == has_bit32(low, k) }
  claim every k in 32..64 { has_bit(result, k) == has_bit32(high, k - 32) }

  u64(low) | (u64(high) << word_size)
}

inline fn Contest.enter(edit self, pick: u32, slopes: Vectors, places: [Vector]) {
  require pick < places.size
  proved require @is_sound(slopes, places) and are_tame(slopes, places)
  claim @is_sound(slopes, places) and @has_seen(pick, slopes, places[pick])
  claim every at in 0..places.size {
    if (old self).has_seen(at, slopes, places[at]) { @has_seen(at, slopes, places[at]) }
  }

  place = places[pick]
  for k in 0..lanes {
    invariant every j in 0..k {
      identical(@lead(j), (old self).lead(j).after(pick, slopes.at(j).dot(place)))
    }

    height = slopes.at(k).dot(place)
    @winners[k] = if height > @best[k] { pick } else { @winners[k] }
    @second[k] = greater(@second[k], lesser(height, @best[k]))
    @best[k] = greater(height, @best[k])
  }

  proof entering_is_sound(old self, self, pick, slopes, places)
}

// A bit for each face whose winner may not be the only farthest corner.
pub inline fn Contest.close_calls(self, frame: Frame) -> u16 {
  claim every k in 0..lanes { has_bit(result, k) == @is_close(k, frame) }

  doubt = doubt_of(frame)
  bitmask_x16(k => @best[k] - @second[k] <= doubt)
}
