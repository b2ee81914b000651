// These lemmas go from the one corner that a room keeps for each face to all of the gem's corners.

part of proved

spec fn is_room_for(fitted: Room, crystal: Shape, gem: Shape) -> Bool {
  fitted.planes == crystal.walls.planes and every at, face in crystal.faces {
    corner = fitted.contacts.corner_for(at)
    gem.corners.has(corner)
      and (not is_trusted(gem, crystal) or is_farthest(corner, face, gem.corners))
  }
}

proof fn tightest_is_right(
  found: Clearance,
  fitted: Room,
  crystal: Shape,
  gem: Shape,
  size: Int,
  shift: Point,
  allowance: Int,
) {
  spec least = found.gap.scaled.value()
  spec is_kept = is_at_least(least, found.gap.along, allowance * billion)

  require size >= 0, is_room_for(fitted, crystal, gem)
  require fitted.is_tightest(found, fitted.planes.size, size, shift)

  claim is_real(found, crystal, gem, size, shift)
  claim if is_trusted(gem, crystal) { is_least(found, crystal, gem, size, shift) }
  claim if is_kept and is_trusted(gem, crystal) { keeps(crystal, gem, size, shift, allowance) }

  along = found.gap.along
  if is_trusted(gem, crystal) {
    prove every at, face in crystal.faces {
      every corner in gem.corners {
        other = inside(face, corner, size, shift)
        not is_less(other, face.normal, least, along)
          and (at >= found.face or is_less(least, along, other, face.normal))
          and (not is_kept or is_at_least(other, face.normal, allowance * billion))
      }
    } by {
      farthest_is_nearest(face, fitted.contacts.corner_for(at), corner, size, shift)
      more_is_not_less(
        fitted.gap_at(at, size, shift),
        inside(face, corner, size, shift),
        face.normal,
      )
      less_is_transitive(
        inside(face, corner, size, shift),
        face.normal,
        least,
        along,
        fitted.gap_at(at, size, shift),
        face.normal,
      )
      less_is_transitive(
        least,
        along,
        fitted.gap_at(at, size, shift),
        face.normal,
        inside(face, corner, size, shift),
        face.normal,
      )
      greater_is_at_least(
        least,
        along,
        inside(face, corner, size, shift),
        face.normal,
        allowance * billion,
      )
    }
  }
}

proof fn farthest_is_nearest(face: Face, farthest: Point, other: Point, size: Int, shift: Point) {
  require size >= 0, face.normal.height(other) <= face.normal.height(farthest)
  claim gap.scaled_gap(face.normal, face.offset, farthest, size, shift)
    <= inside(face, other, size, shift)
}

proof fn negative_if_crossed(found: Clearance, fitted: Room, shift: Point) {
  spec least = found.gap.scaled.value()

  require fitted.is_tightest(found, fitted.planes.size, billion, shift)

  claim if least < 0 { fitted.planes[found.face].beyond(found.corner, shift) > 0 }
  claim if least >= 0 {
    every at, plane in fitted.planes { plane.beyond(fitted.contacts.corner_for(at), shift) <= 0 }
  }

  if least >= 0 {
    prove every at, plane in fitted.planes {
      plane.beyond(fitted.contacts.corner_for(at), shift) <= 0
    } by {
      greater_is_at_least(
        least,
        found.gap.along,
        fitted.gap_at(at, billion, shift),
        plane.normal,
        0,
      )
    }
  }
}

proof fn next_size_is_too_near(
  found: Plan,
  fitted: Room,
  crystal: Shape,
  gem: Shape,
  allowance: Int,
) {
  require is_room_for(fitted, crystal, gem)
  require found.is_snug(fitted, allowance)
  claim found.size == gap.max_size
    or not keeps(crystal, gem, found.size + 1, found.shift, allowance)

  prove every at, face in crystal.faces {
    fitted.gap_at(at, found.size + 1, found.shift)
      == inside(face, fitted.contacts.corner_for(at), found.size + 1, found.shift)
  }
}

proof fn no_rival_wins(size: Int, fitted: Room, crystal: Shape, gem: Shape, allowance: Int) {
  require is_room_for(fitted, crystal, gem), is_unbeaten(size, fitted, allowance)
  claim none_larger_keeps(crystal, gem, size, allowance)

  prove every rival: Rival {
    if rival_keeps(crystal, gem, rival, allowance) { keeps_at_contacts(rival, fitted, allowance) }
  } by {
    prove every at, plane in fitted.planes {
      rival.keeps_from(plane.normal, plane.offset, fitted.contacts.corner_for(at), allowance)
    } by {
      prove rival.gap(plane.normal, plane.offset, fitted.contacts.corner_for(at))
        == rival_inside(crystal.faces[at], fitted.contacts.corner_for(at), rival)
    }
  }
}

// A gem that's shrunk by one part in r, toward the center of its ball, has one more unit to spare.
proof fn spare_unit_costs_little(crystal: Shape, gem: Shape, size: Int, allowance: Int) {
  require size >= 0, allowance >= 0, none_larger_keeps(crystal, gem, size, allowance + 1)
  claim loses_little(crystal, gem, size, allowance)

  prove every rival: Rival {
    every ball: Ball {
      if rival_keeps(crystal, gem, rival, allowance) and holds_ball(gem, rival, ball) {
        (rival.size - size - 1) * ball.radius <= rival.size * rival.parts
      }
    }
  } by {
    if (rival.size - size - 1) * ball.radius > rival.size * rival.parts {
      shrunk_gem_keeps_more(crystal, gem, rival, ball, size + 1, allowance)
    }
  }
}

spec fn shrunk(rival: Rival, ball: Ball, size: Int) -> Rival {
  lost = rival.size - size
  Rival {
    size,
    x: size * rival.x + lost * ball.x,
    y: size * rival.y + lost * ball.y,
    z: size * rival.z + lost * ball.z,
    parts: rival.size * rival.parts,
  }
}

proof fn shrunk_gem_keeps_more(
  crystal: Shape,
  gem: Shape,
  rival: Rival,
  ball: Ball,
  size: Int,
  allowance: Int,
) {
  spec smaller = shrunk(rival, ball, size)

  require rival_keeps(crystal, gem, rival, allowance), holds_ball(gem, rival, ball)
  require size > 0, allowance >= 0, (rival.size - size) * ball.radius > rival.size * rival.parts

  claim rival_keeps(crystal, gem, smaller, allowance + 1)

  prove every face in crystal.faces {
    every corner in gem.corners {
      every far in gem.corners {
        if is_at_least(
          past_center(face.normal, far, rival, ball),
          face.normal,
          ball.radius * billion,
        ) {
          is_at_least(
            rival_inside(face, corner, smaller),
            face.normal,
            smaller.parts * ((allowance + 1) * billion),
          )
        }
      }
    }
  } by {
    shrunk_corner_keeps_more(face, corner, far, rival, ball, size, allowance)
  }
}

// The far corner shows that the ball's center has the radius to spare.
proof fn shrunk_corner_keeps_more(
  face: Face,
  corner: Point,
  far: Point,
  rival: Rival,
  ball: Ball,
  size: Int,
  allowance: Int,
) {
  spec smaller = shrunk(rival, ball, size)
  spec lost = rival.size - size
  spec least = rival.parts * (allowance * billion)
  spec reach = ball.radius * billion
  spec past = past_center(face.normal, far, rival, ball)

  require size > 0, allowance >= 0, rival.size > 0, rival.parts > 0, ball.radius > 0
  require lost * ball.radius > rival.size * rival.parts
  require is_at_least(rival_inside(face, corner, rival), face.normal, least)
  require is_at_least(rival_inside(face, far, rival), face.normal, least)
  require is_at_least(past, face.normal, reach)

  claim is_at_least(
    rival_inside(face, corner, smaller),
    face.normal,
    smaller.parts * ((allowance + 1) * billion),
  )

  (own, center) = (rival_inside(face, corner, rival), rival_inside(face, far, rival) + past)

  // The shrunk corner's gap is a blend of its own and the center's.
  prove rival_inside(face, corner, smaller) == size * own + lost * center
  gap.gaps_add_up(rival_inside(face, far, rival), least, past, reach, face.normal)
  gap.gap_scales(own, least, size, face.normal)
  gap.gap_scales(center, least + reach, lost, face.normal)

  // So it's at least the same blend of what they keep.
  gap.gaps_add_up(size * own, size * least, lost * center, lost * (least + reach), face.normal)
  gap.less_is_kept(
    size * own + lost * center,
    size * least + lost * (least + reach),
    smaller.parts * ((allowance + 1) * billion),
    face.normal,
  )
}

proof fn whole_corners_stay(list: CuttingList, crystal: Shape, gem: Shape, allowance: Int) {
  spec is_kept = keeps(crystal, gem, list.plan.size, list.plan.shift, allowance)

  require list.is_right(gem.corners, crystal.faces, allowance)

  claim if is_kept {
    every at, corner in gem.corners {
      every point: Point {
        if lands_on(point, corner, list.plan) { list.points[at] == point }
      }
    }
  }

  if is_kept {
    prove every at, corner in gem.corners {
      every point: Point {
        if lands_on(point, corner, list.plan) { list.points[at] == point }
      }
    } by {
      prove keeps_from_all(point, crystal.faces, allowance)
      prove list.moved(corner, point) == 0
      unmoved_lands_on(list, corner, list.points[at])
    }
  }
}

proof fn unmoved_lands_on(list: CuttingList, corner: Point, point: Point) {
  require list.moved(corner, point) <= 0
  claim lands_on(point, corner, list.plan)

  Plan { size, shift, .. } = list.plan
  only_zero_has_no_length(
    corner.x * size + (shift.x - point.x) * billion,
    corner.y * size + (shift.y - point.y) * billion,
    corner.z * size + (shift.z - point.z) * billion,
  )
}

proof fn only_zero_has_no_length(x: Int, y: Int, z: Int) {
  require x * x + y * y + z * z <= 0
  claim x == 0 and y == 0 and z == 0
}
