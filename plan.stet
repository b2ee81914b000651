// The largest gem that a crystal holds with room for the saw, and where it goes.
//
// This finds the best fractional placement with one more unit to spare. Rounding its shift moves
// the gem by at most √3/2, which is less than that unit, so it still keeps the allowance. The gem
// then grows as far as it can at that shift.

import big { Integer }
import ./geometry/gap { Allowance, GemSize, full_size, is_at_least, max_size }
import ./geometry/space { Point }
import ./planning/ceiling { rules_out }
import ./planning/limit { Limit, Rival }
import ./planning/peak { Climb, Peak }
import ./room { Clearance, Room }
import ./shape { Shape }

pub data Plan {
  size: GemSize,
  shift: Point,
  clearance: Clearance,
  // The sized gem's volume, and its share of the crystal's. Both are rounded.
  volume: F64,
  share: F64,
}

pub type PlanError = no_room | origin_outside

PlanError is Shown {
  fn text(self) -> Text {
    match self {
      :no_room => "no room"
      :origin_outside => "the gem doesn't hold the origin"
    }
  }
}

// No larger size than the plan's would keep the allowance plus one unit, at any shift.
pub fn Plan.new(crystal: Shape, gem: Shape, allowance: Allowance) -> Plan fails PlanError {
  claim (fails :origin_outside) == not gem.holds_origin()
  claim if succeeds { result.is_snug(Room.new(crystal, gem), allowance) }
  claim if succeeds {
    is_unbeaten(result.size, Room.new(crystal, gem), allowance + 1)
  }

  claim if fails :no_room { is_unbeaten(0, Room.new(crystal, gem), allowance + 1) }

  if not gem.holds_origin() { fail :origin_outside }
  room = Room.new(crystal, gem)
  var climb = Climb.new(room.limits(), allowance + 1)
  peak = climb.peak()
  plan = grow(crystal, gem, room, climb.limits, peak, allowance)
  too_large = (plan?.size else 0) + 1
  if not rules_out(peak, climb.limits, allowance + 1, too_large) { panic("no larger gem fits") }
  plan else fail :no_room
}

// The plan with the largest size at the peak's shift. One of the peak's own faces usually decides
// that. If another is too near, the size drops to what the tightest face allows, which is Newton's
// method.
fn grow(
  crystal: Shape,
  gem: Shape,
  room: Room,
  limits: [Limit],
  peak: Peak,
  allowance: Allowance,
) -> Plan? {
  proved require room.has_limits(limits)
  claim if result is some(plan) { plan.is_snug(room, allowance) }

  shift = try peak.shift
  var size: GemSize = max_size
  for face in peak.faces {
    size = min(size, try limits[face].largest_size(shift, allowance))
  }

  loop {
    // The face that set the size is still too near at one billionth more.
    invariant is_stopped(size, shift, room, allowance)

    clearance = room.clearance(size, shift)
    if clearance.keeps(allowance) {
      exact = exact_volume(gem.six_volumes(), size)
      volume = ratio(exact, exact_volume(6, full_size))
      share = ratio(exact, exact_volume(crystal.six_volumes(), full_size))
      return Plan { size, shift, clearance, volume, share }
    }

    size = try limits[clearance.face].largest_size(shift, allowance)
  }
}

// In sixths of a cubic billionth.
internal fn exact_volume(six_volumes: i128, size: GemSize) -> Integer {
  claim result.value() == six_volumes * size * size * size

  Integer.from_i128(six_volumes).mul_int(size).mul_int(size).mul_int(size)
}

fn ratio(volume: Integer, whole: Integer) -> F64 {
  volume.divide_to_float(whole) else panic("a shape has a volume")
}

// The plan has its own clearance and keeps the allowance, and one billionth more wouldn't.
internal spec fn Plan.is_snug(self, room: Room, allowance: Int) -> Bool {
  room.is_tightest(@clearance, room.planes.size, @size, @shift)
    and is_at_least(@clearance.gap.scaled.value(), @clearance.gap.along, allowance * full_size)
    and is_stopped(@size, @shift, room, allowance)
}

spec fn is_stopped(size: Int, shift: Point, room: Room, allowance: Int) -> Bool {
  size == max_size or any face in 0..room.planes.size {
    not is_at_least(
      room.gap_at(face, size + 1, shift),
      room.planes[face].normal,
      allowance * full_size,
    )
  }
}

// No larger size keeps the allowance, at any shift.
internal spec fn is_unbeaten(size: Int, room: Room, allowance: Int) -> Bool {
  every rival: Rival {
    if keeps_at_contacts(rival, room, allowance) { rival.size <= size }
  }
}

// Of the gem's corners, this only looks at the one that the room has for each face.
internal spec fn keeps_at_contacts(rival: Rival, room: Room, allowance: Int) -> Bool {
  every face, plane in room.planes {
    rival.keeps_from(plane.normal, plane.offset, room.contacts.corner_for(face), allowance)
  }
}
