// Whether a shifted gem fits in a crystal, and how much it has to spare.
//
// Shifting or sizing a gem doesn't change which of its corners is nearest to a face of the crystal.
// So each face's corner is found once, and a placement is tested without looking at the gem again.

import ./geometry/gap { Allowance, Gap, GemSize, is_less, scaled_gap }
import ./geometry/space { Distance, Point }
import ./planning/limit { Limit }
import ./search/contacts { Contacts, is_extreme, is_small }
import ./search/contest { is_farthest }
import ./search/sieve { Sieve }
import ./search/walls { Plane }
import ./shape { Shape }

pub type Verdict = fits | blocked(Block)

pub data Block {
  // The first of the crystal's `faces` that the gem crosses.
  face: Int,
  // A corner of the gem that's as far beyond that face as any, before it's shifted.
  corner: Point,
  // How far beyond the face it ends up, which is more than 0.
  overshoot: Distance,
}

pub data Clearance {
  // The first of the crystal's `faces` that has the least gap.
  face: Int,
  // The gem's extreme corner toward that face, before it's sized or shifted.
  corner: Point,
  gap: Gap,
}

// Whether every face's gap is at least the allowance.
pub fn Clearance.keeps(self, allowance: Allowance) -> Bool { @gap.keeps(allowance) }

// The room that one gem has to move in one crystal. It has its own copy of the crystal's faces.
// Sharing them as a Frozen is quicker, but then a caller couldn't make a Shape or a Room a `const`.
pub type Room {
  internal readonly planes: List<Plane>,
  internal readonly contacts: Contacts,
  sieve: Sieve,
}
  claim every face in 0..@planes.size { @contacts.has(face) }
  claim @sieve.misses_nothing(@planes, @contacts)

pub fn Room.new(crystal: Shape, gem: Shape) -> Room {
  claim result.planes == crystal.walls.planes
  claim every face, plane in result.planes {
    corner = result.contacts.corner_for(face)
    is_extreme(corner, plane.normal, gem)
      and (not is_small(gem) or is_farthest(corner, plane.normal, gem.corners))
  }

  planes = copy crystal.walls.planes
  (contacts, profile) = Contacts.find(crystal.walls, gem)
  sieve = Sieve.new(crystal.walls, gem, contacts, profile)
  Room { planes, contacts, sieve }
}

// Tests the gem with `shift` added to each of its corners. A gem that only touches a face fits.
pub simd fn Room.check(self, shift: Point) -> Verdict {
  claim @is_right(result, shift)

  // The first face that's in doubt is nearly always crossed.
  face = @sieve.first(shift, _ => true) else return :fits
  :blocked(@block_at(face, shift) else return @check_closely(shift))
}

simd fn Room.check_closely(self, shift: Point) -> Verdict {
  claim @is_right(result, shift)

  face = @sieve.first(shift, face => @block_at(face, shift) is not none) else return :fits
  :blocked(@block_at(face, shift) else panic("the face is crossed"))
}

inline fn Room.block_at(self, face: Size, shift: Point) -> Block? {
  Plane { normal, offset } = @planes[face]
  corner = @contacts.at(face)
  (x, y, z) = (Int(corner.x) + shift.x, Int(corner.y) + shift.y, Int(corner.z) + shift.z)
  scaled = i128(normal.x) * x + i128(normal.y) * y + i128(normal.z) * z - offset
  if scaled <= 0 { return none }
  Block { face, corner, overshoot: Distance { scaled, along: normal } }
}

// Finds the tightest face, once each of the gem's corners is multiplied by the size and shifted.
pub fn Room.clearance(self, size: GemSize, shift: Point) -> Clearance {
  claim @is_tightest(result, @planes.size, size, shift)

  var tightest = @clearance_at(0, size, shift)
  for face in 1..@planes.size {
    invariant @is_tightest(tightest, face, size, shift)

    clearance = @clearance_at(face, size, shift)
    if clearance.gap.compare(tightest.gap) >= 0 { continue }
    prove every other in 0..face { @is_tighter(face, other, size, shift) } by {
      gap.less_is_transitive(
        @gap_at(face, size, shift),
        @planes[face].normal,
        @gap_at(tightest.face, size, shift),
        @planes[tightest.face].normal,
        @gap_at(other, size, shift),
        @planes[other].normal,
      )
    }

    tightest = clearance
  }

  tightest
}

fn Room.clearance_at(self, face: Size, size: GemSize, shift: Point) -> Clearance {
  claim result.face == face and @measures(result, size, shift)

  Plane { normal, offset } = @planes[face]
  corner = @contacts.at(face)
  Clearance { face, corner, gap: Gap.of(normal, offset, corner, size, shift) }
}

// One for each face. The gem has to hold the origin.
internal fn Room.limits(self) -> List<Limit> {
  claim @has_limits(result)

  List.filled_by(@planes.size, face => {
    Limit { normal: @planes[face].normal, offset: @planes[face].offset, corner: @contacts.at(face) }
  })
}

spec fn Room.is_right(self, verdict: Verdict, shift: Point) -> Bool {
  match verdict {
    :fits => @clears(@planes.size, shift)
    :blocked(block) => @explains(block, shift) and @clears(block.face, shift)
  }
}

// Whether the first so many faces each hold the gem's extreme corner toward them.
spec fn Room.clears(self, count: Int, shift: Point) -> Bool {
  every face in 0..min(count, @planes.size) {
    @planes[face].beyond(@contacts.corner_for(face), shift) <= 0
  }
}

// Whether the block's corner really is beyond its face, by just its overshoot.
spec fn Room.explains(self, block: Block, shift: Point) -> Bool {
  0 <= block.face < @planes.size
    and block.corner == @contacts.corner_for(block.face)
    and block.overshoot.along == @planes[block.face].normal
    and block.overshoot.scaled == @planes[block.face].beyond(block.corner, shift)
    and block.overshoot.scaled > 0
}

// The `scaled` of a face's gap.
internal spec fn Room.gap_at(self, face: Int, size: Int, shift: Point) -> Int {
  require 0 <= face < @planes.size

  scaled_gap(@planes[face].normal, @planes[face].offset, @contacts.corner_for(face), size, shift)
}

spec fn Room.is_tighter(self, a: Int, b: Int, size: Int, shift: Point) -> Bool {
  require 0 <= a < @planes.size, 0 <= b < @planes.size

  is_less(@gap_at(a, size, shift), @planes[a].normal, @gap_at(b, size, shift), @planes[b].normal)
}

// Whether the clearance has the right corner and gap for its face.
spec fn Room.measures(self, clearance: Clearance, size: Int, shift: Point) -> Bool {
  0 <= clearance.face < @planes.size
    and clearance.corner == @contacts.corner_for(clearance.face)
    and clearance.gap.along == @planes[clearance.face].normal
    and clearance.gap.scaled.value() == @gap_at(clearance.face, size, shift)
}

// Whether its face is the first with the least gap, among the first so many.
internal spec fn Room.is_tightest(
  self,
  clearance: Clearance,
  count: Int,
  size: Int,
  shift: Point,
) -> Bool {
  @measures(clearance, size, shift)
    and clearance.face < count <= @planes.size
    and every face in 0..count { not @is_tighter(face, clearance.face, size, shift) }
    and every face in 0..clearance.face { @is_tighter(clearance.face, face, size, shift) }
}

internal spec fn Room.has_limits(self, limits: [Limit]) -> Bool {
  limits.size == @planes.size and every face, limit in limits {
    limit.normal == @planes[face].normal
      and limit.offset == @planes[face].offset
      and limit.corner == @contacts.corner_for(face)
  }
}
