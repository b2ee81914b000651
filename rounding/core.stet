// The whole points of a crystal that keep an allowance, and the search for the nearest to a place.
//
// A plan's corners only just keep the allowance, so the nearest whole point often doesn't. Another
// one beside it usually does, but a sharp tip or edge of the crystal may have none for a long way.
// This search is proved, and stops at 50 units. far.stet goes on from there.

part proofs/core

import ../geometry/gap { Allowance, full_size }
import ../geometry/space { Cuboid, Point }
import ../geometry/surface { Face }
import ../search/walls { patch_size, tile_size }
import ./border { Border, Radius, is_in_box, keeps_from }
import ./bundle { Bundle }
import ./column { columns_around, is_among, nearest_among, trimmed }
import ./place { Place }

// The borders are bundled by the same tiles and patches as a shape's faces, which face much the
// same way.
pub type Core { pub readonly borders: List<Border>, tiles: List<Bundle>, patches: List<Bundle> }
  claim are_bundles_of(@tiles, @borders, tile_size)
  claim are_bundles_of(@patches, @borders, patch_size)

pub fn Core.new(faces: [Face], allowance: Allowance) -> Core {
  claim every point: Point {
    result.is_kept_by(point) == every face in faces { keeps_from(point, face, allowance) }
  }

  borders = faces.map(face => Border.of(face, allowance))
  spots = List.filled_by(faces.size, at => borders[at].spot_near(faces[at].corners[0]))
  Core {
    tiles: bundles_of(borders, spots, tile_size),
    patches: bundles_of(borders, spots, patch_size),
    borders,
  }
}

// Each border has a spot on it, beside its face.
fn bundles_of(borders: [Border], spots: [Point], size: Int) -> List<Bundle> {
  require size > 0
  claim are_bundles_of(result, borders, size)

  List.filled_by(borders.size.ceil_div(size), at => {
    pivot = Cuboid.around(spots[at * size..].first_items(size)).center()
    Bundle.of(borders[at * size..].first_items(size), pivot)
  })
}

// A corner gets the core's nearest point, if there's one within this many units.
const max_nearest = 50

// There's nearly always one within this many, and so small a box is much quicker to search.
const usual_nearest = 2

pub fn Core.nearest_within_50_units(self, place: Place) -> Point? {
  claim @is_nearest_within(max_nearest, result, place)

  @nearest_within(usual_nearest, place) else @nearest_within(max_nearest, place)
}

fn Core.cutting(self, center: Point, radius: Radius) -> List<Border> {
  claim every border: Border {
    result.has(border) == (@borders.has(border) and border.cuts(center, radius))
  }

  var near = List<Border>(), at = 0
  while at < @borders.size {
    invariant every border in near { @borders.has(border) and border.cuts(center, radius) }
    invariant every done in 0..min(at, @borders.size) {
      if @borders[done].cuts(center, radius) { near.has(@borders[done]) }
    }

    if at % patch_size == 0 and not @patches[at / patch_size].may_cut(center, radius) {
      at += patch_size
    } else if at % tile_size == 0 and not @tiles[at / tile_size].may_cut(center, radius) {
      at += tile_size
    } else {
      if @borders[at].cuts(center, radius) { near.push(@borders[at]) }
      at += 1
    }
  }

  near
}

fn Core.nearest_within(self, units: Radius, place: Place) -> Point? {
  claim @is_nearest_within(units, result, place)

  start = place.rounded()
  prove every other: Point {
    if place.is_within(units, other) { is_in_box(other, start, units) }
  } by {
    close_is_in_box(place, other, units)
  }

  point = try @nearest_around(start, units, place)
  if place.is_within(units, point) { point } else { none }
}

// Of the core's points in the box, the first that's nearest to the place. Thousands of borders may
// cut the box, so it's only trimmed by those that its nearest point turns out to be farthest
// beyond.
pub fn Core.nearest_around(self, center: Point, radius: Radius, place: Place) -> Point? {
  claim if result is some(point) { @is_kept_by(point) }
  claim every other: Point {
    if @is_kept_by(other) and is_in_box(other, center, radius) {
      result is some(point) and place.prefers(point, other)
    }
  }

  borders = @cutting(center, radius)
  var columns = columns_around(center, radius)
  loop {
    invariant every point: Point {
      if is_among(point, columns) { is_in_box(point, center, radius) }
    }

    invariant every point: Point {
      if @is_kept_by(point) and is_in_box(point, center, radius) { is_among(point, columns) }
    }

    nearest = try nearest_among(columns, place)
    broken = borders.filter(border => not border.is_kept_by(nearest))
    worst = broken.max_by(border => border.depth(nearest)) else return nearest
    columns = trimmed(columns, worst)
  }
}

spec fn are_bundles_of(bundles: [Bundle], borders: [Border], size: Int) -> Bool {
  require size > 0

  bundles.size == borders.size.ceil_div(size)
    and every at, border in borders { bundles[at / size].covers(border) }
}

// The point keeps the allowance from every face.
pub spec fn Core.is_kept_by(self, point: Point) -> Bool {
  every border in @borders { border.is_kept_by(point) }
}

// What was found is the first of the core's nearest points within so many units of the place. It's
// none just if there are no such points.
spec fn Core.is_nearest_within(self, units: Int, found: Point?, place: Place) -> Bool {
  (found is not some(near) or (@is_kept_by(near) and place.is_within(units, near)))
    and every other: Point {
      if @is_kept_by(other) and place.is_within(units, other) {
        found is some(point) and place.prefers(point, other)
      }
    }
}
