// Shows that no larger gem fits, without trusting the search that found the peak.
//
// If some faces' normals, each times a weight, add up to nothing, then no shift changes the sum of
// their gaps times those weights. So a size that leaves that sum too small fits nowhere.

import big { Integer }
import ../geometry/gap { WideAllowance }
import ./limit { Limit, Rival, is_too_large }
import ./peak { Peak }

// Whether the peak shows that neither this size nor a larger one keeps the allowance, at any shift.
pub fn rules_out(peak: Peak, limits: [Limit], allowance: WideAllowance, size: Int) -> Bool {
  claim if result { is_too_large(size, limits, allowance) }

  var blend = Blend.zero()
  for slot, weight in peak.weights {
    invariant every rival: Rival {
      if every limit in limits { limit.is_kept_by(rival, allowance) } { blend.is_met_by(rival) }
    }

    if weight.negative { return false }
    blend = blend.plus(limits[peak.faces[slot]], allowance, weight)
  }

  blend.rules_out(size)
}

// A sum of limits, each times a weight.
data Blend { reach: Integer, x: Integer, y: Integer, z: Integer, bound: Integer }

fn Blend.zero() -> Blend {
  claim every rival: Rival { result.is_met_by(rival) }

  zero = Integer.from_int(0)
  Blend { reach: zero, x: zero, y: zero, z: zero, bound: zero }
}

fn Blend.plus(self, limit: Limit, allowance: WideAllowance, weight: Integer) -> Blend {
  require not weight.negative
  claim every rival: Rival {
    if @is_met_by(rival) and limit.is_kept_by(rival, allowance) { result.is_met_by(rival) }
  }

  bound = limit.bound(allowance)
  sum = Blend {
    reach: @reach.add(weight.mul(Integer.from_i128(limit.reach()))),
    x: @x.add(weight.mul_int(limit.normal.x)),
    y: @y.add(weight.mul_int(limit.normal.y)),
    z: @z.add(weight.mul_int(limit.normal.z)),
    bound: @bound.add(weight.mul(Integer.from_i128(bound))),
  }

  prove every rival: Rival {
    if @is_met_by(rival) and limit.is_kept_by(rival, allowance) { sum.is_met_by(rival) }
  } by {
    sum_allows(rival, self, limit, bound, weight.value(), sum)
  }

  sum
}

fn Blend.rules_out(self, size: Int) -> Bool {
  claim if result {
    every rival: Rival {
      if rival.parts > 0 and @is_met_by(rival) { rival.size < size }
    }
  }

  @x.is_zero()
    and @y.is_zero()
    and @z.is_zero()
    and @reach.sign() > 0
    and @reach.mul_int(size).compare(@bound) > 0
}

spec fn Blend.height(self, rival: Rival) -> Int {
  rival.height(@reach.value(), @x.value(), @y.value(), @z.value())
}

spec fn Blend.is_met_by(self, rival: Rival) -> Bool {
  @height(rival) <= rival.parts * @bound.value()
}

proof fn sum_allows(rival: Rival, blend: Blend, limit: Limit, bound: Int, weight: Int, sum: Blend) {
  spec height = rival.height(limit.reach(), limit.normal.x, limit.normal.y, limit.normal.z)

  require sum.reach.value() == blend.reach.value() + weight * limit.reach()
  require sum.x.value() == blend.x.value() + weight * limit.normal.x
  require sum.y.value() == blend.y.value() + weight * limit.normal.y
  require sum.z.value() == blend.z.value() + weight * limit.normal.z
  require sum.bound.value() == blend.bound.value() + weight * bound
  require weight >= 0, blend.is_met_by(rival), height <= rival.parts * bound

  claim sum.is_met_by(rival)

  mul_monotonic(height, rival.parts * bound, weight)
}
